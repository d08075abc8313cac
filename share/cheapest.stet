// Chooses the cars that can be fetched with the fewest others moved. On each track it's best to
// take the candidates that are nearest the front, which leaves only how many to take from each.
import ./blocking { cars_in_the_way }
import ./split

// What a request makes of a car. One that's `picked` has to be fetched, and a `candidate` may be.
pub type Part = picked | candidate | other

// ## What's asked for

// Whether `wanted` has every picked car on a track, and nothing else but candidates.
pub spec fn fits(track: [Part], wanted: [Bool]) -> Bool {
  wanted.size == track.size and every at in 0..track.size {
    (if track[at] is :picked { wanted[at] }) and (if track[at] is :other { not wanted[at] })
  }
}

pub spec fn candidates_taken(track: [Part], wanted: [Bool]) -> Int {
  range_list(0, track.size).count(at => track[at] is :candidate and wanted.get(at) == true)
}

// Whether `choice` fetches the picked cars and exactly `count` candidates.
pub spec fn meets(tracks: [List<Part>], count: Int, choice: [List<Bool>]) -> Bool {
  choice.size == tracks.size
    and (every t in 0..tracks.size { fits(tracks[t], choice[t]) })
    and range_list(0, tracks.size).sum(t => candidates_taken(tracks[t], choice[t])) == count
}

// ## The choice

// Says which cars to fetch from each track, or gives none if there are too few candidates.
pub fn choose(tracks: [List<Part>], count: Size) -> List<List<Bool>>? {
  claim if result is some(choice) { meets(tracks, count, choice) }
  claim (result is none) == (count > tracks.sum(track => track.count(part => part is :candidate)))

  // If there's any way to meet the request, this finds one that moves no more cars.
  claim every rival: List<List<Bool>> {
    if meets(tracks, count, rival) {
      result is some(choice) and choice.sum(cars_in_the_way) <= rival.sum(cars_in_the_way)
    }
  }

  costs = tracks.map(costs_on)
  best = split.cheapest(costs, count)
  prove every rival: List<List<Bool>> {
    if meets(tracks, count, rival) {
      best is some(found) and found.cost <= rival.sum(cars_in_the_way)
    }
  } by {
    rival_is_a_split(tracks, costs, count, rival)
  }

  counts = (try best).counts
  choice = List.filled_by(tracks.size, t => from_the_front(tracks[t], counts[t]))
  prove every n in 0..=tracks.size {
    split.cost_of(costs, counts[..n]) == choice[..n].sum(cars_in_the_way)
  }

  prove best is some(found) and found.cost == choice.sum(cars_in_the_way)
  choice
}

// The cost of taking no candidates from a track, then one, and so on.
fn costs_on(track: [Part]) -> List<Size> {
  claim are_costs_of(track, result)

  List.filled_by(
    track.count(part => part is :candidate) + 1,
    count => blocking.count(from_the_front(track, count)),
  )
}

// The picked cars, and the `count` candidates that are nearest the front.
fn from_the_front(track: [Part], count: Size) -> List<Bool> {
  claim result.size == track.size
  claim every at in 0..track.size {
    result[at]
      == (track[at] is :picked
        or (track[at] is :candidate and candidates_before(track, at) < count))
  }

  claim candidates_taken(track, result) == min(count, candidates_before(track, track.size))

  var wanted = List<Bool>(), passed = 0
  for at, part in track {
    invariant wanted.size == at and passed == candidates_before(track, at)
    invariant every i in 0..at {
      wanted[i]
        == (track[i] is :picked or (track[i] is :candidate and candidates_before(track, i) < count))
    }

    wanted.push(part is :picked or (part is :candidate and passed < count))
    if part is :candidate { passed += 1 }
  }

  prove every n in 0..=track.size {
    range_list(0, n).count(at => track[at] is :candidate and wanted.get(at) == true)
      == min(count, candidates_before(track, n))
  }

  wanted
}

// ## Why it's the cheapest

spec fn candidates_before(track: [Part], end: Int) -> Int {
  require 0 <= end <= track.size

  track[..end].count(part => part is :candidate)
}

spec fn are_costs_of(track: [Part], costs: [Size]) -> Bool {
  costs.size == candidates_before(track, track.size) + 1 and every count in 0..costs.size {
    costs[count] == cars_in_the_way(from_the_front(track, count))
  }
}

// No other way of taking that many candidates from a track moves fewer cars.
proof fn front_is_best(track: [Part], rival: [Bool], count: Size) {
  require fits(track, rival) and count == candidates_taken(track, rival)
  claim count <= candidates_before(track, track.size)
  claim cars_in_the_way(from_the_front(track, count)) <= cars_in_the_way(rival)

  front = from_the_front(track, count)
  depth = blocking.reach(rival)

  // The rival finds all its candidates within its depth, so the front ones are there too.
  prove every n in 0..=track.size {
    range_list(0, n).count(at => track[at] is :candidate and rival.get(at) == true)
      <= candidates_before(track, min(n, depth))
  }

  prove every at in depth..=track.size { candidates_before(track, at) >= count }
  prove blocking.reach(front) <= depth

  // Both fetch the same number of cars, and all the rest within their depth are moved.
  fetched_count(track, front)
  fetched_count(track, rival)
  blocking.fetched_or_in_the_way(front)
  blocking.fetched_or_in_the_way(rival)
}

proof fn fetched_count(track: [Part], wanted: [Bool]) {
  require fits(track, wanted)
  claim wanted.count(it => it)
    == track.count(part => part is :picked) + candidates_taken(track, wanted)

  prove every n in 0..=track.size {
    wanted[..n].count(it => it)
      == track[..n].count(part => part is :picked)
        + range_list(0, n).count(at => track[at] is :candidate and wanted.get(at) == true)
  }
}

// Any choice takes some number from each track, and costs at least as much as that split.
proof fn rival_is_a_split(
  tracks: [List<Part>],
  costs: [List<Size>],
  count: Size,
  rival: [List<Bool>],
) {
  require meets(tracks, count, rival) and costs.size == tracks.size
  require every t in 0..tracks.size { are_costs_of(tracks[t], costs[t]) }
  claim any counts: List<Size> {
    split.is_split(costs, costs.size, count, counts)
      and split.cost_of(costs, counts) <= rival.sum(cars_in_the_way)
  }

  taken = List.filled_by(tracks.size, t => Size(candidates_taken(tracks[t], rival[t])))
  prove every t in 0..tracks.size {
    taken[t] < costs[t].size and costs[t][taken[t]] <= cars_in_the_way(rival[t])
  } by {
    front_is_best(tracks[t], rival[t], taken[t])
  }

  prove every n in 0..=tracks.size {
    split.cost_of(costs, taken[..n]) <= rival[..n].sum(cars_in_the_way)
  }

  prove split.is_split(costs, costs.size, count, taken)
    and split.cost_of(costs, taken) <= rival.sum(cars_in_the_way)
}
