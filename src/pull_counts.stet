// Who pays for the cars that a pull sets aside on one track. Throughout, `line` has each car on the
// track, from the open end, as the request in the pull that fetches it, or as none if it stays.
import /share/blocking
import /share/quotes { Quote }
import ./state { RequestKey }

// How many of the track's cars count for this request.
pub fn count(line: [RequestKey?], key: RequestKey) -> Size {
  claim result == cars_counted(line, key)

  (from, to) = depths(line, key)
  prove every n in 0..=line.size {
    range_list(0, n).count(at => counts_for(line, key, at))
      == line[from..n.clamp(from, to)].count(fetcher => fetcher is none)
  }

  line[from..to].count(fetcher => fetcher is none)
}

// The depths between which each car that stays counts for this request. An older request takes
// every car in front of its own, which leaves this one the stretch behind.
pub fn depths(line: [RequestKey?], key: RequestKey) -> (Size, Size) {
  claim result.0 <= result.1 <= line.size
  claim if line.has(key) { result.1 < line.size and line[result.1] == key } else { result.1 == 0 }
  claim every at in 0..line.size {
    counts_for(line, key, at) == (result.0 <= at < result.1 and line[at] is none)
  }

  deepest = line.find_last_where(fetcher => fetcher == key) else return (0, 0)
  paid_for = line.find_last_where(fetcher => fetcher is some(other) and is_older(other, key)) else 0
  (min(paid_for, deepest), deepest)
}

// A customer's requests are numbered in the order that they were made.
fn is_older(one: RequestKey, other: RequestKey) -> Bool { one.1 < other.1 and one.0 == other.0 }

// How many cars would be set aside if the requests were worked one at a time. Here each car is
// given as its request's turn.
pub fn one_by_one(turns: [Int?]) -> Int {
  var standing = turns.list(), total = 0
  for turn in Set.of(turns.filter_map(it => it)).keys().sorted() {
    total += blocking.count(standing.map(it => it == turn))
    standing.retain(it => it != turn)
  }

  total
}

// ## The ticket's rule

// A car that stays counts for a customer's oldest request that has a car behind it.
pub spec fn counts_for(line: [RequestKey?], key: RequestKey, at: Int) -> Bool {
  require 0 <= at < line.size

  line[at] is none and has_car_behind(line, key, at) and every behind in at + 1..line.size {
    if line[behind] is some((customer_id, number)) and customer_id == key.0 { key.1 <= number }
  }
}

pub spec fn has_car_behind(line: [RequestKey?], key: RequestKey, at: Int) -> Bool {
  require 0 <= at < line.size

  any behind in at + 1..line.size { line[behind] == key }
}

pub spec fn cars_counted(line: [RequestKey?], key: RequestKey) -> Int {
  range_list(0, line.size).count(at => counts_for(line, key, at))
}

// ## What must never happen

// Only a car that the crew really sets aside counts, and never for two requests of one customer.
pub proof fn nobody_pays_twice(line: [RequestKey?], one: RequestKey, other: RequestKey, at: Int) {
  require 0 <= at < line.size
  claim if counts_for(line, one, at) { blocking.is_in_the_way(line.map(it => it is not none), at) }
  claim if counts_for(line, one, at) and counts_for(line, other, at) and one.0 == other.0 {
    one == other
  }
}

// Whichever of the other requests had been worked before it, this one would cost at least as much
// if it were worked alone.
pub proof fn no_dearer_than_alone(
  lines: [List<RequestKey?>],
  key: RequestKey,
  earlier: [RequestKey],
  quote: Quote,
) {
  require not earlier.has(key)

  spec in_pull = lines.sum(line => cars_counted(line, key))
  spec alone = lines.sum(line => blocking.cars_in_the_way(wanted_after(line, key, earlier)))
  claim quote.rate.units * min(quote.moved, in_pull) <= quote.rate.units * min(quote.moved, alone)

  prove every line in lines {
    cars_counted(line, key) <= blocking.cars_in_the_way(wanted_after(line, key, earlier))
  } by {
    no_more_than_alone(line, key, earlier)
  }
}

proof fn no_more_than_alone(line: [RequestKey?], key: RequestKey, earlier: [RequestKey]) {
  require not earlier.has(key)
  claim cars_counted(line, key) <= blocking.cars_in_the_way(wanted_after(line, key, earlier))

  deepest = line.find_last_where(it => it == key) else return
  prove every n in 0..=line.size {
    range_list(0, n).count(at => counts_for(line, key, at))
      <= line[..min(n, deepest)].count(it => it is none)
  }

  // The cars that the pull leaves in front of its deepest one would all still be there.
  (front, back) = (line[..deepest], line[deepest + 1..])
  those_that_stay_are_there(front, key, earlier)
  prove wanted_after(line, key, earlier)
    == wanted_after(front, key, earlier) + [true] + wanted_after(back, key, earlier)
  all_in_front_block(wanted_after(line, key, earlier), wanted_after(front, key, earlier).size)
}

proof fn those_that_stay_are_there(line: [RequestKey?], key: RequestKey, earlier: [RequestKey]) {
  claim line.count(it => it is none) <= wanted_after(line, key, earlier).count(it => not it)
}

proof fn all_in_front_block(wanted: [Bool], depth: Int) {
  require 0 <= depth < wanted.size and wanted[depth]
  claim wanted[..depth].count(it => not it) <= blocking.cars_in_the_way(wanted)
}

// The track once the `earlier` requests' cars have left, with this request's cars as the wanted
// ones.
pub spec fn wanted_after(line: [RequestKey?], key: RequestKey, earlier: [RequestKey]) -> [Bool] {
  line.filter(it => not (it is some(other) and earlier.has(other))).map(it => it == key)
}
