// How many cars to take from each track. Taking the cheapest car again and again won't do, since
// digging deep on one track can pay off if several wanted cars stand together there.
//
// Throughout, `costs[track][count]` is what it costs to take `count` cars from that track.

// `counts` says how many cars to take from each of the first few tracks.
pub data Split { counts: List<Size>, cost: Int }

// Whether `counts` takes `total` cars from the first `track_count` tracks, which have that many.
pub spec fn is_split(costs: [List<Size>], track_count: Int, total: Int, counts: [Size]) -> Bool {
  counts.size == track_count
    and track_count <= costs.size
    and counts.sum() == total
    and every track in 0..counts.size { counts[track] < costs[track].size }
}

pub spec fn cost_of(costs: [List<Size>], counts: [Size]) -> Int {
  if counts.is_empty() { return 0 }
  last = counts.size - 1
  cost_of(costs, counts[..last]) + (costs.get(last)?.get(counts[last]) else 0)
}

// Whether `best` is a way to take `total` cars, and none is cheaper. It's none if there's no way.
pub spec fn is_cheapest(costs: [List<Size>], track_count: Int, total: Int, best: Split?) -> Bool {
  is_real = if best is some(split) {
    is_split(costs, track_count, total, split.counts) and split.cost == cost_of(costs, split.counts)
  } else {
    true
  }

  is_real and every rival: List<Size> {
    if is_split(costs, track_count, total, rival) {
      best is some(found) and found.cost <= cost_of(costs, rival)
    }
  }
}

// The most cars that can be taken from these tracks.
pub spec fn most_from(costs: [List<Size>]) -> Int { costs.sum(track => track.size - 1) }

// Of splits that cost the same, this gives the one that takes the fewest from the later tracks.
pub fn cheapest(costs: [List<Size>], total: Size) -> Split? {
  spec may_skip_any = every track in costs { track.size > 0 }
  claim is_cheapest(costs, costs.size, total, result)
  claim if may_skip_any { (result is none) == (total > most_from(costs)) }

  // The best way to take each number of cars from the tracks so far.
  var best =
    List.filled_by(total + 1, n => if n == 0 { some(Split { counts: [], cost: 0 }) } else { none })
  for track in 0..costs.size {
    invariant best.size == total + 1
    invariant every n in 0..=total { is_cheapest(costs, track, n, best[n]) }
    invariant if may_skip_any {
      every n in 0..=total { (best[n] is none) == (n > most_from(costs[..track])) }
    }

    best = List.filled_by(total + 1, n => with_one_more_track(costs, track, best, n))
  }

  best[total]
}

// Tries each number of cars from `track`, and takes the rest from the earlier tracks.
fn with_one_more_track(costs: [List<Size>], track: Size, earlier: [Split?], total: Size) -> Split? {
  proved require track < costs.size and total < earlier.size
  proved require every n in 0..=total { is_cheapest(costs, track, n, earlier[n]) }
  claim is_cheapest(costs, track + 1, total, result)
  claim (result is none)
    == every count in 0..min(total + 1, costs[track].size) { earlier[total - count] is none }

  var best: Split? = none
  for count in 0..min(total + 1, costs[track].size) {
    invariant if best is some(split) {
      is_split(costs, track + 1, total, split.counts) and split.cost == cost_of(costs, split.counts)
    }

    invariant every tried in 0..count {
      if earlier[total - tried] is some(start) {
        best is some(found) and found.cost <= start.cost + costs[track][tried]
      }
    }

    rest = earlier[total - count] else continue
    cost = rest.cost + costs[track][count]
    if best is some(so_far) and so_far.cost <= cost { continue }
    best = Split { counts: rest.counts + [count], cost }
  }

  best
}

test "two cars that stand together beat the single cheapest car and another" {
  costs: List<List<Size>> = [[0, 1], [0, 2, 2]]
  expect cheapest(costs, 0) == Split { counts: [0, 0], cost: 0 }
  expect cheapest(costs, 1) == Split { counts: [1, 0], cost: 1 }
  expect cheapest(costs, 2) == Split { counts: [0, 2], cost: 2 }
  expect cheapest(costs, 3) == Split { counts: [1, 2], cost: 3 }
  expect cheapest(costs, 4) is none
}

expect cheapest([[0, 3], [0, 3]], 1)?.counts == [1, 0]
