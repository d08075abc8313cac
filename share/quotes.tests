import ./holdings { TrackView }

// Each text is a track, from the front. A dot is someone else's car, and a mark that begins with T
// is a tank car. The rest are boxcars.
fn yard(tracks: [Str]) -> Holdings {
  views =
    tracks.map(track => TrackView { name: track, spots: track.words().list().map(spot_named) })
  Holdings { customer: "Grain", rate: 10, tracks: views }
}

fn spot_named(mark: Str) -> Spot {
  if mark == "." { return :space }
  :own(Car { mark, kind: if mark.starts_with("T") { :tank_car } else { :boxcar } })
}

fn any_tanks(count: CarCount, picks: List<Text> = []) -> Order {
  Order { picks, any_of: AnyOf { kind: :tank_car, count } }
}

fn quoted(stored: Holdings, order: Order) -> Text {
  quote = plan(stored, order).quote
  "{quote.cars.map(car => copy car.mark).join(" ")} for {quote.fee()}"
}

test "a blocking car is charged once, and not if it's fetched too" {
  stored = yard([". B1 . B2 ."])
  expect quoted(stored, Order { picks: ["B1"] }) == "B1 for 10.00"
  expect quoted(stored, Order { picks: ["B2"] }) == "B2 for 30.00"
  expect quoted(stored, Order { picks: ["B2", "B1", "B2"] }) == "B1 B2 for 20.00"
}

test "any car of a type is the cheapest one, given what else is fetched" {
  stored = yard([". T1", ". . B1 T2", "B2"])
  expect quoted(stored, any_tanks(1)) == "T1 for 10.00"
  expect quoted(stored, any_tanks(1, picks: ["B1"])) == "B1 T2 for 20.00"
  expect quoted(stored, any_tanks(1, picks: ["T1"])) == "T1 T2 for 40.00"
}

test "an order that can't be met says why" {
  stored = yard([". T1 T2"])
  expect plan(stored, Order {}) fails :nothing_asked
  expect plan(stored, Order { picks: ["T9"] }) fails e and e == :unavailable("T9")
  expect plan(stored, any_tanks(2, picks: ["T1"])) fails e
    and e.message() == "You have 1 tank car left to ask for."
}

// ## Against a search of every set of cars

type Drawn = space | boxcar | tank_car | picked_tank_car

// How many cars have to be moved to get these out, as a crew would find them.
fn moved_by_hand(stored: Holdings, marks: [Text]) -> Int {
  var moved = Set<(Int, Int)>()
  for t, track in stored.tracks {
    is_fetched = track.spots.map(spot => spot is :own(car) and marks.has(car.mark))
    for at in 0..track.spots.size {
      for ahead in 0..at {
        if is_fetched[at] and not is_fetched[ahead] { moved.add((t, ahead)) }
      }
    }
  }

  moved.size
}

fn subsets(marks: [Text]) -> List<List<Text>> {
  first = marks.first() else return [[]]
  subsets(marks[1..]).flat_map(rest => [copy rest, rest + [copy first]])
}

type TrackNumber = Int where 0 <= it < 3
type FewCars = Int where 1 <= it <= 4

test "the named cars are the cheapest of all that would do" (
  drawn: [(TrackNumber, Drawn); 12],
  count: FewCars,
) {
  var tracks: List<Text> = ["", "", ""], picks = List<Text>(), tanks = List<Text>()
  for i, (t, spot) in drawn {
    mark: Text = match spot {
      :space => "."
      :boxcar => "B{i}"
      else => "T{i}"
    }

    tracks[t].add(" {mark}")
    if spot is :picked_tank_car { picks.push(mark) } else if spot is :tank_car { tanks.push(mark) }
  }

  stored = yard(tracks.map(track => track[..]))
  choices =
    subsets(tanks).filter(choice => choice.size == count).map(choice => (choice + picks).sorted())
  least = choices.map(choice => moved_by_hand(stored, choice)).min() else {
    expect plan(stored, any_tanks(count, picks)) fails e and e == :too_few(:tank_car, tanks.size)
    return
  }

  quote = plan(stored, any_tanks(count, picks)).quote
  named = quote.cars.map(car => copy car.mark).sorted()
  expect choices.has(named) and quote.moved == least and moved_by_hand(stored, named) == least
}
