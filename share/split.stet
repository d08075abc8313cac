// How many cars to take from each track. Taking the cheapest car again and again won't do, and nor
// will one type at a time, since digging deep on a track can pay off if wanted cars stand together.
//
// A crew has to dig as far as the picked cars anyway. So throughout, a cost is how many more cars
// come off the tracks, whether they're then fetched or put back.
import ./cars { Kind }
import ./cheapest { Part, found_in }
import ./needs { Counts, Need, are_linked }

// `counts` says what to take from among a track's first `end` cars, and `cost` is that of digging
// so far.
pub data Dig { end: Size, cost: Size, counts: Counts }

// The least that it costs to meet each need from some tracks, or none if they have too few cars.
type Costs = Frozen<List<Size?>>

// ## What's asked for

// How many cars come off a track for its picked cars alone.
pub fn picked_reach(track: [Part]) -> Size {
  claim result <= track.size and (result == 0 or track[result - 1] is :picked)
  claim every at in result..track.size { track[at] is not :picked }

  (track.find_last_where(part => part is :picked) else -1) + 1
}

spec fn cost_to(track: [Part], end: Int) -> Int { max(0, end - picked_reach(track)) }

// The cost of digging to these ends, on the first `count` tracks.
pub spec fn cost_of(tracks: [List<Part>], ends: [Size], count: Int) -> Int {
  require 0 <= count <= tracks.size and ends.size == tracks.size

  range_list(0, count).sum(t => cost_to(tracks[t], ends[t]))
}

// Whether digging to these ends, on the first `count` tracks, finds enough cars of each type.
pub spec fn finds(tracks: [List<Part>], ends: [Size], count: Int, asked: Counts) -> Bool {
  0 <= count <= tracks.size
    and ends.size == tracks.size
    and (every t in 0..tracks.size { ends[t] <= tracks[t].size })
    and every kind: Kind {
      asked.of(kind) <= range_list(0, count).sum(t => found_in(tracks[t], ends[t], kind))
    }
}

// Whether `digs` takes just what's asked for, from among the cars that it finds.
pub spec fn is_split(tracks: [List<Part>], asked: Counts, digs: [Dig]) -> Bool {
  digs.size == tracks.size
    and (every t in 0..tracks.size { is_dig_of(tracks[t], digs[t]) })
    and every kind: Kind { digs.sum(dig => dig.counts.of(kind)) == asked.of(kind) }
}

pub spec fn is_dig_of(track: [Part], dig: Dig) -> Bool {
  dig.end <= track.size
    and dig.cost == cost_to(track, dig.end)
    and every kind: Kind { dig.counts.of(kind) <= found_in(track, dig.end, kind) }
}

// ## The search

// Of splits that cost the same, this gives the one that stops soonest on the later tracks.
pub fn cheapest(tracks: [List<Part>], asked: Counts) -> List<Dig>? {
  claim if result is some(digs) { is_split(tracks, asked, digs) }
  claim every rival: List<Size> {
    if finds(tracks, rival, tracks.size, asked) {
      result is some(digs) and digs.sum(dig => dig.cost) <= cost_of(tracks, rival, tracks.size)
    }
  }

  all = needs.all_from(asked)
  costs = costs_by_track(tracks, all)
  prove every rival: List<Size> {
    if finds(tracks, rival, tracks.size, asked) {
      costs[tracks.size].value[0] is some(least) and least <= cost_of(tracks, rival, tracks.size)
    }
  } by {
    none_is_cheaper(tracks, all, costs, rival, tracks.size, 0)
  }

  if costs[tracks.size].value[0] is none { return none }
  trace_back(tracks, all, costs)
}

// The costs from no tracks, then from the first, then from the first two, and so on.
fn costs_by_track(tracks: [List<Part>], all: [Need]) -> List<Costs> {
  proved require are_linked(all)
  claim are_costs(tracks, all, result, tracks.size)

  var costs: List<Costs> = [
    Frozen.of(all.map(need => if need.counts == Counts {} { some(Size(0)) } else { none })),
  ]

  // These tracks can't lower the latest costs. In a yard of many short tracks, most are alike.
  var no_help = Set<List<Part>>()
  for t, track in tracks {
    invariant are_costs(tracks, all, costs, t)
    invariant every alike in no_help { follows(alike, all, costs[t].value, costs[t].value) }

    earlier = copy costs[t]
    if no_help.has(track) {
      costs.push(earlier)
      continue
    }

    reach = picked_reach(track)
    next = List.filled_by(all.size, need => best_stop(track, reach, all, earlier.value, need)?.cost)
    if next == earlier.value { no_help.add(track) } else { no_help.clear() }
    costs.push(Frozen.of(next))
  }

  costs
}

// Works from the last track to the first, and takes all that's still needed of what each dig finds.
fn trace_back(tracks: [List<Part>], all: [Need], costs: [Costs]) -> List<Dig> {
  proved require are_linked(all) and all.size > 0 and are_costs(tracks, all, costs, tracks.size)
  proved require costs[tracks.size].value[0] is not none
  claim is_split(tracks, all[0].counts, result)
  claim costs[tracks.size].value[0] == result.sum(dig => dig.cost)

  var digs = List<Dig>(), need: Size = 0
  for t in reverse 0..tracks.size {
    invariant need < all.size and digs.size == tracks.size - t
    invariant every i in 0..digs.size { is_dig_of(tracks[tracks.size - 1 - i], digs[i]) }
    invariant every kind: Kind {
      digs.sum(dig => dig.counts.of(kind)) + all[need].counts.of(kind) == all[0].counts.of(kind)
    }

    invariant costs[t].value[need] is some(rest)
      and costs[tracks.size].value[0] == rest + digs.sum(dig => dig.cost)

    reach = picked_reach(tracks[t])
    stop = best_stop(tracks[t], reach, all, costs[t].value, need) else panic("it has a cost")
    digs.push(Dig {
      end: stop.end,
      cost: max(0, stop.end - reach),
      counts: all[need].counts.less(all[stop.left].counts),
    })

    need = stop.left
  }

  digs.reversed()
}

// Digging to `end` leaves the need `left` to the earlier tracks. `cost` includes theirs.
data Stop { end: Size, left: Size, cost: Size }

// Tries stopping at each candidate on a track. `reach` is that of its picked cars.
fn best_stop(track: [Part], reach: Size, all: [Need], earlier: [Size?], need: Size) -> Stop? {
  proved require are_linked(all) and need < all.size and earlier.size == all.size
  proved require reach == picked_reach(track)
  claim is_best(track, all, earlier, need, result, track.size)

  var best = earlier[need].map(cost => Stop { end: 0, left: need, cost }), left = need
  for at, part in track {
    invariant left == left_by(track, all, need, at)
    invariant is_best(track, all, earlier, need, best, at)

    :candidate(kind) = part else continue
    left = all[left].after[Int(kind)]
    digging = max(0, at + 1 - reach)
    if best is some(so_far) and so_far.cost <= digging { return best }
    cost = digging + (earlier[left] else continue)
    if best is some(so_far) and so_far.cost <= cost { continue }
    best = Stop { end: at + 1, left, cost }
  }

  best
}

// ## Why it's the cheapest

// The need that's left after a track's first `end` cars.
spec fn left_by(track: [Part], all: [Need], need: Size, end: Int) -> Size {
  require are_linked(all) and need < all.size and 0 <= end <= track.size
  claim result < all.size
  claim every kind: Kind {
    all[result].counts.of(kind) == max(0, all[need].counts.of(kind) - found_in(track, end, kind))
  }

  if end == 0 { return need }
  before = left_by(track, all, need, end - 1)
  if track[end - 1] is :candidate(kind) { all[before].after[Int(kind)] } else { before }
}

// Whether `best` is a real stop, and none up to `last` is cheaper. It's none if none will do.
spec fn is_best(
  track: [Part],
  all: [Need],
  earlier: [Size?],
  need: Size,
  best: Stop?,
  last: Int,
) -> Bool {
  require are_linked(all) and need < all.size and earlier.size == all.size and last <= track.size

  is_real = if best is some(stop) {
    stop.end <= track.size
      and stop.left == left_by(track, all, need, stop.end)
      and earlier[stop.left] == stop.cost - cost_to(track, stop.end)
  } else {
    true
  }

  is_real and every end in 0..=last {
    if earlier[left_by(track, all, need, end)] is some(rest) {
      best is some(found) and found.cost <= rest + cost_to(track, end)
    }
  }
}

// Whether `next` has the least costs from this track and the earlier ones.
spec fn follows(track: [Part], all: [Need], earlier: [Size?], next: [Size?]) -> Bool {
  require are_linked(all)

  earlier.size == all.size and next.size == all.size and every need in 0..all.size {
    any best: Stop? {
      is_best(track, all, earlier, need, best, track.size) and next[need] == best?.cost
    }
  }
}

spec fn are_costs(tracks: [List<Part>], all: [Need], costs: [Costs], count: Int) -> Bool {
  require are_linked(all) and 0 <= count <= tracks.size

  costs.size == count + 1
    and (every t in 0..=count { costs[t].value.size == all.size })
    and (every need in 0..all.size {
      costs[0].value[need] == if all[need].counts == Counts {} { some(0) } else { none }
    })
    and every t in 0..count { follows(tracks[t], all, costs[t].value, costs[t + 1].value) }
}

proof fn none_is_cheaper(
  tracks: [List<Part>],
  all: [Need],
  costs: [Costs],
  rival: [Size],
  count: Size,
  need: Size,
) {
  require are_linked(all) and are_costs(tracks, all, costs, tracks.size)
  require need < all.size and finds(tracks, rival, count, all[need].counts)
  claim costs[count].value[need] is some(least) and least <= cost_of(tracks, rival, count)

  if count > 0 {
    left = left_by(tracks[count - 1], all, need, rival[count - 1])
    none_is_cheaper(tracks, all, costs, rival, count - 1, left)
  }
}
