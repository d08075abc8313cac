// Which of the cars that a crew sets aside count toward each of its requests' fees. That's all of
// them for a request that's worked alone, and in a pull they're shared out by `counts_for`.
import /share/blocking
import /share/quotes { Quote }
import ./fetching { Fetchers }
import ./state { RequestKey }

// How many of the cars on all these tracks count for this request.
pub fn total(by_track: [Fetchers], key: RequestKey) -> Size {
  claim result == by_track.sum(fetchers => cars_counted(fetchers, key))

  by_track.sum(fetchers => count(fetchers, key))
}

// How many of the track's cars count for this request.
fn count(fetchers: [RequestKey?], key: RequestKey) -> Size {
  claim result == cars_counted(fetchers, key)

  (from, to) = depths(fetchers, key)
  prove every n in 0..=fetchers.size {
    range_list(0, n).count(at => counts_for(fetchers, key, at))
      == fetchers[from..n.clamp(from, to)].count(fetcher => fetcher is none)
  }

  fetchers[from..to].count(fetcher => fetcher is none)
}

// The depths between which each car that stays counts for this request. An older request takes
// every car in front of its own, which leaves this one the stretch behind.
pub fn depths(fetchers: [RequestKey?], key: RequestKey) -> (Size, Size) {
  claim result.0 <= result.1 <= fetchers.size
  claim if fetchers.has(key) {
    result.1 < fetchers.size and fetchers[result.1] == key
  } else {
    result.1 == 0
  }

  claim every at in 0..fetchers.size {
    counts_for(fetchers, key, at) == (result.0 <= at < result.1 and fetchers[at] is none)
  }

  deepest = fetchers.find_last_where(fetcher => fetcher == key) else return (0, 0)
  paid_for =
    fetchers.find_last_where(fetcher => fetcher is some(other) and is_older(other, key)) else 0
  (min(paid_for, deepest), deepest)
}

// A customer's requests are numbered in the order that they were made.
fn is_older(one: RequestKey, other: RequestKey) -> Bool { one.1 < other.1 and one.0 == other.0 }

// ## Which request a car counts for

// A car that stays counts for a customer's oldest request that has a car behind it.
pub spec fn counts_for(fetchers: [RequestKey?], key: RequestKey, at: Int) -> Bool {
  require 0 <= at < fetchers.size

  fetchers[at] is none
    and has_car_behind(fetchers, key, at)
    and every behind in at + 1..fetchers.size {
      if fetchers[behind] is some((customer_id, number)) and customer_id == key.0 {
        key.1 <= number
      }
    }
}

pub spec fn has_car_behind(fetchers: [RequestKey?], key: RequestKey, at: Int) -> Bool {
  require 0 <= at < fetchers.size

  any behind in at + 1..fetchers.size { fetchers[behind] == key }
}

pub spec fn cars_counted(fetchers: [RequestKey?], key: RequestKey) -> Int {
  range_list(0, fetchers.size).count(at => counts_for(fetchers, key, at))
}

// ## What must never happen

// Only a car that the crew really sets aside counts, and never for two requests of one customer.
pub proof fn nobody_pays_twice(
  fetchers: [RequestKey?],
  one: RequestKey,
  other: RequestKey,
  at: Int,
) {
  require 0 <= at < fetchers.size
  claim if counts_for(fetchers, one, at) {
    blocking.is_in_the_way(fetchers.map(it => it is not none), at)
  }

  claim if counts_for(fetchers, one, at) and counts_for(fetchers, other, at) and one.0 == other.0 {
    one == other
  }
}

// Whichever of the other requests had been worked before it, this one would cost at least as much
// if it were worked alone.
pub proof fn no_dearer_than_alone(
  by_track: [Fetchers],
  key: RequestKey,
  earlier: [RequestKey],
  quote: Quote,
) {
  require not earlier.has(key)

  spec in_pull = by_track.sum(fetchers => cars_counted(fetchers, key))
  spec alone =
    by_track.sum(fetchers => blocking.cars_in_the_way(wanted_after(fetchers, key, earlier)))
  claim quote.rate.units * min(quote.moved, in_pull) <= quote.rate.units * min(quote.moved, alone)

  prove every fetchers in by_track {
    cars_counted(fetchers, key) <= blocking.cars_in_the_way(wanted_after(fetchers, key, earlier))
  } by {
    no_more_than_alone(fetchers, key, earlier)
  }
}

proof fn no_more_than_alone(fetchers: [RequestKey?], key: RequestKey, earlier: [RequestKey]) {
  require not earlier.has(key)
  claim cars_counted(fetchers, key)
    <= blocking.cars_in_the_way(wanted_after(fetchers, key, earlier))

  deepest = fetchers.find_last_where(it => it == key) else return
  prove every n in 0..=fetchers.size {
    range_list(0, n).count(at => counts_for(fetchers, key, at))
      <= fetchers[..min(n, deepest)].count(it => it is none)
  }

  // The cars that the pull leaves in front of its deepest one would all still be there.
  (front, back) = (fetchers[..deepest], fetchers[deepest + 1..])
  those_that_stay_are_there(front, key, earlier)
  prove wanted_after(fetchers, key, earlier)
    == wanted_after(front, key, earlier) + [true] + wanted_after(back, key, earlier)
  all_in_front_block(wanted_after(fetchers, key, earlier), wanted_after(front, key, earlier).size)
}

proof fn those_that_stay_are_there(
  fetchers: [RequestKey?],
  key: RequestKey,
  earlier: [RequestKey],
) {
  claim fetchers.count(it => it is none) <= wanted_after(fetchers, key, earlier).count(it => not it)
}

proof fn all_in_front_block(wanted: [Bool], depth: Int) {
  require 0 <= depth < wanted.size and wanted[depth]
  claim wanted[..depth].count(it => not it) <= blocking.cars_in_the_way(wanted)
}

// The track once the `earlier` requests' cars have left, with this request's cars as the wanted
// ones.
pub spec fn wanted_after(
  fetchers: [RequestKey?],
  key: RequestKey,
  earlier: [RequestKey],
) -> [Bool] {
  fetchers.filter(it => not (it is some(other) and earlier.has(other))).map(it => it == key)
}
