// The moves that get the wanted cars off one track. The engine takes one car at a time from the
// open end. Cars that are set aside stand in a row on the lead, so only the last of them can be
// reached.
import /share/blocking

pub type Step = set_aside | pull_out | put_back

// A car goes by the position that it had before the work began, counting from 0 at the open end.
pub data Move { step: Step, car: Size }

// `wanted` says of each car on the track whether it's being fetched.
pub fn for_track(wanted: [Bool]) -> List<Move> {
  claim do_the_job(result, wanted)

  // The cars that are set aside are as many as the fee counts.
  claim result.count(move => move.step is :set_aside) == blocking.cars_in_the_way(wanted)

  var moves = List<Move>(), lead = List<Size>()
  depth = blocking.reach(wanted)
  for car in 0..depth {
    invariant lead == staying(wanted, car)
    invariant after_moves(wanted.size, moves)
      == Ground { track: range_list(car, wanted.size), lead, out: leaving(wanted, car) }
    invariant moves.count(move => move.step is :set_aside) == car - wanted[..car].count(it => it)

    moves.push(Move { step: if wanted[car] { :pull_out } else { :set_aside }, car })
    if not wanted[car] { lead.push(car) }
  }

  for left in reverse 0..lead.size {
    invariant after_moves(wanted.size, moves) == Ground {
      track: lead[left..] + range_list(depth, wanted.size),
      lead: lead[..left],
      out: leaving(wanted, depth),
    }

    invariant moves.count(move => move.step is :set_aside)
      == depth - wanted[..depth].count(it => it)

    moves.push(Move { step: :put_back, car: lead[left] })
  }

  proof blocking.fetched_or_in_the_way(wanted)
  prove every end in depth..=wanted.size {
    staying(wanted, end) == staying(wanted, depth) + range_list(depth, end)
      and leaving(wanted, end) == leaving(wanted, depth)
  }

  moves
}

// ## What the moves mean

// Where the cars stand. `track` begins at the open end, and `lead` ends with the last car put
// there.
pub spec data Ground { track: [Int], lead: [Int], out: [Int] }

// A crew can make every move. The wanted cars are then out, and the rest are back in their order.
pub spec fn do_the_job(moves: [Move], wanted: [Bool]) -> Bool {
  after_moves(wanted.size, moves)
    == Ground { track: staying(wanted, wanted.size), lead: [], out: leaving(wanted, wanted.size) }
}

// Plays the moves on a track of `size` cars. It's none if one of them can't be made.
pub spec fn after_moves(size: Int, moves: [Move]) -> Ground? {
  move = moves.last() else return Ground { track: range_list(0, size), lead: [], out: [] }
  Ground { track, lead, out } = try after_moves(size, moves[..moves.size - 1])
  car = Int(move.car)
  match move.step {
    :set_aside if track.first() == car => Ground { track: track[1..], lead: lead + [car], out }
    :pull_out if track.first() == car => Ground { track: track[1..], lead, out: out + [car] }
    :put_back if lead.last() == car => Ground {
      track: [car] + track,
      lead: lead[..lead.size - 1],
      out,
    }
    else => none
  }
}

// Those of the first `end` cars that aren't wanted, and those that are.
pub spec fn staying(wanted: [Bool], end: Int) -> [Int] {
  range_list(0, end).filter(car => wanted.get(car) != true)
}

pub spec fn leaving(wanted: [Bool], end: Int) -> [Int] {
  range_list(0, end).filter(car => wanted.get(car) == true)
}

fn spelled(wanted: [Bool]) -> Text {
  for_track(wanted).map(move => "{move.step.name} {move.car}").join(", ")
}

expect spelled([false, false]) == ""
expect spelled([true, false]) == "pull_out 0"

expect spelled([false, true, false, true, false])
  == "set_aside 0, pull_out 1, set_aside 2, pull_out 3, put_back 2, put_back 0"
