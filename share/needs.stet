// What's still to be found of an order. Each type's number can be anything from what was asked for
// down to none, so ten cars each of three types make 1,331 needs.
import ./cars { Kind }

// A number of cars of each type. It can't say which type was asked for first, so nor can a quote.
pub data Counts { by_kind: [Size; Kind.all.size] = [0; Kind.all.size] }

pub fn Counts.of(self, kind: Kind) -> Size { @by_kind[Int(kind)] }

pub fn Counts.with_count(self, kind: Kind, count: Size) -> Counts {
  claim every other: Kind {
    result.of(other) == if other == kind { count } else { @of(other) }
  }

  var by_kind = @by_kind
  by_kind[Int(kind)] = count
  Counts { by_kind }
}

pub fn Counts.less(self, taken: Counts) -> Counts {
  require Kind.all.all(kind => taken.of(kind) <= @of(kind))
  claim every kind: Kind { result.of(kind) == @of(kind) - taken.of(kind) }

  var by_kind = @by_kind
  for at in 0..by_kind.size { by_kind[at] -= taken.by_kind[at] }
  Counts { by_kind }
}

// Needs go by their places in one list. `after` has the need that's left by a car of each type.
pub data Need { counts: Counts, after: [Size; Kind.all.size] }

pub spec fn are_linked(needs: [Need]) -> Bool {
  every need in needs {
    every kind: Kind {
      need.after[Int(kind)] < needs.size
        and is_one_less(need.counts, kind, needs[need.after[Int(kind)]].counts)
    }
  }
}

spec fn is_one_less(before: Counts, kind: Kind, after: Counts) -> Bool {
  every other: Kind {
    after.of(other) == if other == kind { max(0, before.of(other) - 1) } else { before.of(other) }
  }
}

// Every need that can be left of `asked`, which comes first.
pub fn all_from(asked: Counts) -> List<Need> {
  claim result.first()?.counts == asked and are_linked(result)

  var all: List<Counts> = [asked]
  for kind in Kind.all {
    invariant all.first() == asked

    all += all.flat_map(counts => List.filled_by(asked.of(kind), n => counts.with_count(kind, n)))
  }

  var places = Map<Counts, Size>()
  for place, counts in all { places[counts] = place }

  List.filled_by(all.size, place => linked(all, places, place))
}

fn linked(all: [Counts], places: Map<Counts, Size>, place: Size) -> Need {
  proved require place < all.size and every key, at in places { at < all.size and all[at] == key }
  claim result.counts == all[place]
  claim every kind: Kind {
    result.after[Int(kind)] < all.size
      and is_one_less(all[place], kind, all[result.after[Int(kind)]])
  }

  counts = all[place]
  var after: [Size; Kind.all.size] = [0; Kind.all.size]
  for done, kind in Kind.all {
    invariant every other: Kind {
      next = after[Int(other)]
      if Int(other) < done { next < all.size and is_one_less(counts, other, all[next]) }
    }

    after[Int(kind)] = places[counts.with_count(kind, max(0, counts.of(kind) - 1))]
  }

  Need { counts, after }
}

test "each type's number runs down to none, and stays there" {
  needs = all_from(Counts {}.with_count(:boxcar, 2).with_count(:reefer, 1))
  expect needs.size == 6
  var need = 0
  for kind in [Kind.reefer, :reefer, :boxcar, :gondola] { need = needs[need].after[Int(kind)] }
  expect needs[need].counts == Counts {}.with_count(:boxcar, 1)
}
