// Who pays for the cars that a pull sets aside on one track. Throughout, `line` has each car on the
// track, from the open end, as the request in the pull that fetches it, or as none if it stays.
import /share/blocking
import ./state { RequestKey }

// How many of the track's cars count for this request.
pub fn count(line: [RequestKey?], key: RequestKey) -> Size {
  claim result == cars_counted(line, key)

  deepest = line.find_last_where(fetcher => fetcher == key) else return 0
  paid_for = line.find_last_where(fetcher => fetcher is some(other) and is_older(other, key)) else 0
  if paid_for > deepest { return 0 }
  line[paid_for..deepest].count(fetcher => fetcher is none)
}

// A customer's requests are numbered in the order that they were made.
fn is_older(one: RequestKey, other: RequestKey) -> Bool { one.1 < other.1 and one.0 == other.0 }

// How many cars would be set aside if the requests were worked one at a time. Here each car is
// given as its request's turn.
pub fn one_by_one(turns: [Int?]) -> Int {
  var standing = turns.list(), total = 0
  for turn in Set.of(turns.filter_map(it => it)).keys().sorted() {
    total += blocking.count(standing.map(it => it == turn))
    standing.retain(it => it != turn)
  }

  total
}

// ## The ticket's rule

// A car that stays counts for a customer's oldest request that has a car behind it.
pub spec fn counts_for(line: [RequestKey?], key: RequestKey, at: Int) -> Bool {
  require 0 <= at < line.size

  line[at] is none and has_car_behind(line, key, at) and every behind in at + 1..line.size {
    if line[behind] is some((customer_id, number)) and customer_id == key.0 { key.1 <= number }
  }
}

pub spec fn has_car_behind(line: [RequestKey?], key: RequestKey, at: Int) -> Bool {
  require 0 <= at < line.size

  any behind in at + 1..line.size { line[behind] == key }
}

pub spec fn cars_counted(line: [RequestKey?], key: RequestKey) -> Int {
  range_list(0, line.size).count(at => counts_for(line, key, at))
}

// ## What must never happen

// Only a car that the crew really sets aside counts, and never for two requests of one customer.
pub proof fn nobody_pays_twice(line: [RequestKey?], one: RequestKey, other: RequestKey, at: Int) {
  require 0 <= at < line.size
  claim if counts_for(line, one, at) { blocking.is_in_the_way(line.map(it => it is not none), at) }
  claim if counts_for(line, one, at) and counts_for(line, other, at) and one.0 == other.0 {
    one == other
  }
}

// Whichever of the other requests had been worked before it, this one would count at least as many
// cars if it were worked alone.
pub proof fn no_dearer_than_alone(line: [RequestKey?], key: RequestKey, earlier: [RequestKey]) {
  require not earlier.has(key)
  claim cars_counted(line, key) <= blocking.cars_in_the_way(wanted_after(line, key, earlier))
}

// The track once the `earlier` requests' cars have left, with this request's cars as the wanted
// ones.
pub spec fn wanted_after(line: [RequestKey?], key: RequestKey, earlier: [RequestKey]) -> [Bool] {
  line.filter(it => not (it is some(other) and earlier.has(other))).map(it => it == key)
}
