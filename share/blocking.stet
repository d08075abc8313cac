// Which cars are in the way on one track. Throughout, `wanted` says of each car on the track, from
// the open end, whether it's being fetched.

// The brief's rule, which the claims are stated in. A car is in the way if a car behind it is being
// fetched and it isn't, however many cars it blocks.
pub spec fn is_in_the_way(wanted: [Bool], at: Int) -> Bool {
  require 0 <= at < wanted.size

  not wanted[at] and any behind in at + 1..wanted.size { wanted[behind] }
}

pub spec fn cars_in_the_way(wanted: [Bool]) -> Int {
  range_list(0, wanted.size).count(at => is_in_the_way(wanted, at))
}

// How many cars have to come off the track, up to and including the deepest one that's wanted.
pub fn reach(wanted: [Bool]) -> Size {
  claim result <= wanted.size and (result == 0 or wanted[result - 1])
  claim every at in result..wanted.size { not wanted[at] }

  for at in reverse 0..wanted.size {
    if wanted[at] { return at + 1 }
  }

  0
}

// How many cars have to be moved aside, and so are charged for.
pub fn count(wanted: [Bool]) -> Size {
  claim result == cars_in_the_way(wanted)

  // No car is charged twice, or both charged and fetched.
  claim result + wanted.count(it => it) <= wanted.size

  proof fetched_or_in_the_way(wanted)
  reach(wanted) - wanted.count(it => it)
}

// Each car that comes off the track is one or the other.
pub proof fn fetched_or_in_the_way(wanted: [Bool]) {
  claim cars_in_the_way(wanted) + wanted.count(it => it) == reach(wanted)

  prove every n in 0..=wanted.size {
    range_list(0, n).count(at => is_in_the_way(wanted, at))
      == min(n, reach(wanted)) - wanted[..n].count(it => it)
  }
}

expect count([]) == 0 and count([false, false]) == 0 and count([true, false]) == 0
expect count([false, false, true, false]) == 2
expect count([false, true, false, true, true, false]) == 2
