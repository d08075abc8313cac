// Chooses the cars that can be fetched with the fewest others moved. On each track it's best to
// take the candidates of a type that are nearest the front, which leaves only how many to take.
import ./blocking { cars_in_the_way }
import ./cars { Kind }
import ./needs { Counts }
import ./split { Dig }

// What a request makes of a car. One that's `picked` has to be fetched, and a `candidate` may be.
pub type Part = picked | candidate(Kind) | other

// ## What's asked for

// Whether `wanted` has every picked car on a track, and nothing else but candidates.
pub spec fn fits(track: [Part], wanted: [Bool]) -> Bool {
  wanted.size == track.size and every at in 0..track.size {
    (if track[at] is :picked { wanted[at] }) and (if track[at] is :other { not wanted[at] })
  }
}

pub spec fn candidates_taken(track: [Part], wanted: [Bool], kind: Kind) -> Int {
  range_list(0, track.size).count(at => track[at] == :candidate(kind) and wanted.get(at) == true)
}

pub spec fn taken_on_first(tracks: [List<Part>], choice: [List<Bool>], n: Int, kind: Kind) -> Int {
  require 0 <= n <= tracks.size and choice.size == tracks.size

  range_list(0, n).sum(t => candidates_taken(tracks[t], choice[t], kind))
}

// Whether `choice` fetches the picked cars, and exactly as many candidates of each type as `asked`.
pub spec fn meets(tracks: [List<Part>], asked: Counts, choice: [List<Bool>]) -> Bool {
  choice.size == tracks.size
    and (every t in 0..tracks.size { fits(tracks[t], choice[t]) })
    and every kind: Kind {
      taken_on_first(tracks, choice, tracks.size, kind) == asked.of(kind)
    }
}

// How many candidates of a type are among a track's first `end` cars.
pub spec fn found_in(track: [Part], end: Int, kind: Kind) -> Int {
  require 0 <= end <= track.size

  track[..end].count(part => part == :candidate(kind))
}

pub spec fn has_enough(tracks: [List<Part>], asked: Counts) -> Bool {
  every kind: Kind {
    asked.of(kind) <= tracks.sum(track => track.count(part => part == :candidate(kind)))
  }
}

// ## The choice

// Says which cars to fetch from each track, or gives none if a type has too few candidates.
pub fn choose(tracks: [List<Part>], asked: Counts) -> List<List<Bool>>? {
  claim if result is some(choice) { meets(tracks, asked, choice) }
  claim (result is not none) == has_enough(tracks, asked)

  // If there's any way to meet the request, this finds one that moves no more cars.
  claim every rival: List<List<Bool>> {
    if meets(tracks, asked, rival) {
      result is some(choice) and choice.sum(cars_in_the_way) <= rival.sum(cars_in_the_way)
    }
  }

  best = split.cheapest(tracks, asked)
  proof digging_everything(tracks, asked)
  prove every rival: List<List<Bool>> {
    if meets(tracks, asked, rival) {
      best is some(found) and found.sum(dig => dig.cost) <= cost_of(tracks, rival)
    }
  } by {
    rival_is_a_split(tracks, asked, rival)
  }

  digs = try best
  choice = List.filled_by(tracks.size, t => from_the_front(tracks[t], digs[t]))
  proof split_is_a_choice(tracks, asked, digs, choice)
  prove every rival: List<List<Bool>> {
    if meets(tracks, asked, rival) { choice.sum(cars_in_the_way) <= rival.sum(cars_in_the_way) }
  } by {
    moves_follow_cost(tracks, asked, choice)
    moves_follow_cost(tracks, asked, rival)  // Both differ from their costs by the same amount.
  }

  choice
}

// The picked cars, and the dig's number of each type, from the front.
fn from_the_front(track: [Part], dig: Dig) -> List<Bool> {
  proved require split.is_dig_of(track, dig)
  claim carries_out(track, dig, result)

  var wanted = List<Bool>(), left = dig.counts
  for at, part in track {
    invariant wanted.size == at
    invariant every kind: Kind {
      left.of(kind) == max(0, dig.counts.of(kind) - found_in(track, at, kind))
    }

    if part is :candidate(kind) and left.of(kind) > 0 {
      left = left.with_count(kind, left.of(kind) - 1)
      wanted.push(true)
    } else {
      wanted.push(part is :picked)
    }
  }

  proof front_carries_out(track, dig, wanted)
  wanted
}

// ## Why it's the cheapest

spec fn is_in_front(track: [Part], counts: Counts, at: Int) -> Bool {
  require 0 <= at < track.size

  track[at] is :picked
    or (track[at] is :candidate(kind) and found_in(track, at, kind) < counts.of(kind))
}

// How many cars come off a track, beyond those that its picked cars need.
spec fn cost_on(track: [Part], wanted: [Bool]) -> Int {
  blocking.reach(wanted) - split.picked_reach(track)
}

spec fn cost_of(tracks: [List<Part>], choice: [List<Bool>]) -> Int {
  require choice.size == tracks.size

  range_list(0, tracks.size).sum(t => cost_on(tracks[t], choice[t]))
}

spec fn carries_out(track: [Part], dig: Dig, wanted: [Bool]) -> Bool {
  fits(track, wanted)
    and cost_on(track, wanted) <= dig.cost
    and every kind: Kind { candidates_taken(track, wanted, kind) == dig.counts.of(kind) }
}

proof fn front_carries_out(track: [Part], dig: Dig, wanted: [Bool]) {
  require split.is_dig_of(track, dig) and wanted.size == track.size
  require every at in 0..track.size { wanted[at] == is_in_front(track, dig.counts, at) }
  claim carries_out(track, dig, wanted)

  prove every kind: Kind {
    every at in dig.end..=track.size { found_in(track, at, kind) >= dig.counts.of(kind) }
  }

  prove every kind: Kind {
    every n in 0..=track.size {
      range_list(0, n).count(at => track[at] == :candidate(kind) and wanted.get(at) == true)
        == min(dig.counts.of(kind), found_in(track, n, kind))
    }
  }
}

proof fn split_is_a_choice(tracks: [List<Part>], asked: Counts, digs: [Dig], choice: [List<Bool>]) {
  require split.is_split(tracks, asked, digs) and choice.size == tracks.size
  require every t in 0..tracks.size { carries_out(tracks[t], digs[t], choice[t]) }
  claim meets(tracks, asked, choice) and has_enough(tracks, asked)
  claim cost_of(tracks, choice) <= digs.sum(dig => dig.cost)

  prove every kind: Kind {
    every n in 0..=tracks.size {
      taken_on_first(tracks, choice, n, kind) == digs[..n].sum(dig => dig.counts.of(kind))
    }
  }

  prove every kind: Kind {
    every n in 0..=tracks.size {
      digs[..n].sum(dig => dig.counts.of(kind))
        <= tracks[..n].sum(track => track.count(part => part == :candidate(kind)))
    }
  }

  prove every n in 0..=tracks.size {
    range_list(0, n).sum(t => cost_on(tracks[t], choice[t])) <= digs[..n].sum(dig => dig.cost)
  }
}

// If there are enough candidates, digging each track to its end finds them.
proof fn digging_everything(tracks: [List<Part>], asked: Counts) {
  claim if has_enough(tracks, asked) {
    any ends: List<Size> { split.finds(tracks, ends, tracks.size, asked) }
  }

  sizes = List.filled_by(tracks.size, t => Size(tracks[t].size))
  prove every kind: Kind {
    every n in 0..=tracks.size {
      range_list(0, n).sum(t => found_in(tracks[t], sizes[t], kind))
        == tracks[..n].sum(track => track.count(part => part == :candidate(kind)))
    }
  }

  prove if has_enough(tracks, asked) { split.finds(tracks, sizes, tracks.size, asked) }
}

// Any choice digs to some depth on each track, and finds its cars within that.
proof fn rival_is_a_split(tracks: [List<Part>], asked: Counts, rival: [List<Bool>]) {
  require meets(tracks, asked, rival)
  claim any ends: List<Size> {
    split.finds(tracks, ends, tracks.size, asked)
      and split.cost_of(tracks, ends, tracks.size) == cost_of(tracks, rival)
  }

  depths = List.filled_by(tracks.size, t => blocking.reach(rival[t]))
  prove every t in 0..tracks.size, kind: Kind {
    candidates_taken(tracks[t], rival[t], kind) <= found_in(tracks[t], depths[t], kind)
  } by {
    taken_within_reach(tracks[t], rival[t], kind)
  }

  prove every kind: Kind {
    every n in 0..=tracks.size {
      taken_on_first(tracks, rival, n, kind)
        <= range_list(0, n).sum(t => found_in(tracks[t], depths[t], kind))
    }
  }

  prove every t in 0..tracks.size { depths[t] >= split.picked_reach(tracks[t]) }
  prove split.finds(tracks, depths, tracks.size, asked)
    and split.cost_of(tracks, depths, tracks.size) == cost_of(tracks, rival)
}

proof fn taken_within_reach(track: [Part], wanted: [Bool], kind: Kind) {
  require fits(track, wanted)
  claim candidates_taken(track, wanted, kind) <= found_in(track, blocking.reach(wanted), kind)

  prove every n in 0..=track.size {
    range_list(0, n).count(at => track[at] == :candidate(kind) and wanted.get(at) == true)
      <= found_in(track, min(n, blocking.reach(wanted)), kind)
  }
}

// All choices fetch the same number of cars, and move the rest of those that come off. So the one
// that costs the least moves the fewest.
proof fn moves_follow_cost(tracks: [List<Part>], asked: Counts, choice: [List<Bool>]) {
  require meets(tracks, asked, choice)
  claim choice.sum(cars_in_the_way) + Kind.all.sum(kind => asked.of(kind))
    == cost_of(tracks, choice) + tracks.sum(in_front_of_picks)

  moves_on_first(tracks, choice, tracks.size)
}

proof fn moves_on_first(tracks: [List<Part>], choice: [List<Bool>], n: Int) {
  require choice.size == tracks.size and 0 <= n <= tracks.size
  require every t in 0..n { fits(tracks[t], choice[t]) }
  claim choice[..n].sum(cars_in_the_way)
      + Kind.all.sum(kind => taken_on_first(tracks, choice, n, kind))
    == range_list(0, n).sum(t => cost_on(tracks[t], choice[t])) + tracks[..n].sum(in_front_of_picks)

  if n > 0 {
    (track, wanted) = (tracks[n - 1], choice[n - 1])
    moves_on_first(tracks, choice, n - 1)
    fetched_count(track, wanted)
    blocking.fetched_or_in_the_way(wanted)
    one_more_track(tracks, choice, n, Kind.all)
  }
}

proof fn one_more_track(tracks: [List<Part>], choice: [List<Bool>], n: Int, kinds: [Kind]) {
  require choice.size == tracks.size and 0 < n <= tracks.size
  claim kinds.sum(kind => taken_on_first(tracks, choice, n, kind))
    == kinds.sum(kind => taken_on_first(tracks, choice, n - 1, kind))
      + kinds.sum(kind => candidates_taken(tracks[n - 1], choice[n - 1], kind))

  if kinds.size > 0 { one_more_track(tracks, choice, n, kinds[..kinds.size - 1]) }
}

spec fn in_front_of_picks(track: [Part]) -> Int {
  split.picked_reach(track) - track.count(part => part is :picked)
}

proof fn fetched_count(track: [Part], wanted: [Bool]) {
  require fits(track, wanted)
  claim wanted.count(it => it)
    == track.count(part => part is :picked)
      + Kind.all.sum(kind => candidates_taken(track, wanted, kind))

  prove every n in 0..=track.size {
    wanted[..n].count(it => it)
      == track[..n].count(part => part is :picked) + Kind.all.sum(
        kind => range_list(0, n)
          .count(at => track[at] == :candidate(kind) and wanted.get(at) == true)
      )
  }
}
