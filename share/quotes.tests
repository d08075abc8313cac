import ./holdings { TrackView }

// Each text is a track, from the front. A dot is someone else's car. A mark that begins with T is a
// tank car, one with F is a flatcar, and the rest are boxcars.
fn yard(tracks: [Str]) -> Holdings {
  views =
    tracks.map(track => TrackView { name: track, spots: track.words().list().map(spot_named) })
  Holdings { customer: "Grain", rate: 10, tracks: views }
}

fn spot_named(mark: Str) -> Spot {
  if mark == "." { return :space }
  :own(Car { mark, kind: kind_of(mark) })
}

fn kind_of(mark: Str) -> Kind {
  if mark.starts_with("T") { :tank_car } else if mark.starts_with("F") { :flatcar } else { :boxcar }
}

fn any_tanks(count: CarCount, picks: List<Text> = []) -> Order {
  Order { picks, any_of: [AnyOf { kind: :tank_car, count }] }
}

fn quoted(holdings: Holdings, order: Order) -> Text {
  quote = plan(holdings, order).quote
  "{quote.cars.map(car => copy car.mark).join(" ")} for {quote.fee()}"
}

test "a blocking car is charged once, and not if it's fetched too" {
  holdings = yard([". B1 . B2 ."])
  expect quoted(holdings, Order { picks: ["B1"] }) == "B1 for 10.00"
  expect quoted(holdings, Order { picks: ["B2"] }) == "B2 for 30.00"
  expect quoted(holdings, Order { picks: ["B2", "B1", "B2"] }) == "B1 B2 for 20.00"
}

test "any car of a type is the cheapest one, given what else is fetched" {
  holdings = yard([". T1", ". . B1 T2", "B2"])
  expect quoted(holdings, any_tanks(1)) == "T1 for 10.00"
  expect quoted(holdings, any_tanks(1, picks: ["B1"])) == "B1 T2 for 20.00"
  expect quoted(holdings, any_tanks(1, picks: ["T1"])) == "T1 T2 for 40.00"
}

test "an order that can't be met says why" {
  holdings = yard([". T1 T2"])
  expect plan(holdings, Order {}) fails :nothing_asked
  expect plan(holdings, Order { picks: ["T9"] }) fails e and e == :unavailable("T9")
  expect plan(holdings, any_tanks(2, picks: ["T1"])) fails e
    and e.message() == "You have 1 tank car left to ask for."
}

fn asking(types: [(Kind, Int)]) -> Order {
  Order { any_of: types.map(((kind, count)) => AnyOf { kind, count }) }
}

test "one type allows 200 cars, and two or three allow 30 besides the picks" {
  holdings = yard(
    ["T", "B", "F"]
      .map(letter => List.filled_by(200, n => "{letter}{n}").join(" "))
      .map(track => track[..])
  )
  expect plan(holdings, any_tanks(200)).quote.cars.size == 200
  for (tanks, boxcars) in [(1, 28), (10, 10)] {
    order = asking([(:tank_car, tanks), (:boxcar, boxcars), (:flatcar, 30 - tanks - boxcars)])
    expect plan(holdings, Order { ..order, picks: ["T0", "F0"] }).quote.cars.size == 32
  }

  expect plan(holdings, asking([
    (:tank_car, 10), (:boxcar, 10), (:flatcar, 11),
  ])) fails :too_many_cars
  expect plan(holdings, asking([(:tank_car, 30), (:boxcar, 1)])) fails :too_many_cars
  expect plan(holdings, asking([(:tank_car, 1), (:boxcar, 1), (:tank_car, 1)])) fails :repeated_type
}

test "a tie for several types stops soonest on the last track, and takes all that it can there" {
  order = asking([(:tank_car, 1), (:boxcar, 1)])
  expect quoted(yard([". T1 B1", ". T2 B2"]), order) == "T1 B1 for 10.00"
  expect quoted(yard([". B1", "T2 . B2", "T3"]), order) == "B1 T2 for 10.00"
  expect quoted(yard(["T1", "T2 B2"]), order) == "T2 B2 for 0.00"
}

// ## Against a search of every set of cars

type Drawn = space | boxcar | tank_car | picked_tank_car

// How many cars have to be moved to get these out, as a crew would find them.
fn moved_by_hand(holdings: Holdings, marks: [Text]) -> Int {
  var moved = Set<(Int, Int)>()
  for t, track in holdings.tracks {
    is_fetched = track.spots.map(spot => spot is :own(car) and marks.has(car.mark))
    for at in 0..track.spots.size {
      for ahead in 0..at {
        if is_fetched[at] and not is_fetched[ahead] { moved.add((t, ahead)) }
      }
    }
  }

  moved.size
}

fn subsets(marks: [Text]) -> List<List<Text>> {
  first = marks.first() else return [[]]
  subsets(marks[1..]).flat_map(rest => [copy rest, rest + [copy first]])
}

type TrackNumber = Int where 0 <= it < 3
type FewCars = Int where 1 <= it <= 4

test "the named cars are the cheapest of all that would do" (
  drawn: [(TrackNumber, Drawn); 12],
  count: FewCars,
) {
  var tracks: List<Text> = ["", "", ""], picks = List<Text>(), tanks = List<Text>()
  for i, (t, spot) in drawn {
    mark: Text = match spot {
      :space => "."
      :boxcar => "B{i}"
      else => "T{i}"
    }

    tracks[t].add(" {mark}")
    if spot is :picked_tank_car { picks.push(mark) } else if spot is :tank_car { tanks.push(mark) }
  }

  holdings = yard(tracks.map(track => track[..]))
  choices =
    subsets(tanks).filter(choice => choice.size == count).map(choice => (choice + picks).sorted())
  least = choices.map(choice => moved_by_hand(holdings, choice)).min() else {
    expect plan(holdings, any_tanks(count, picks)) fails e and e == :too_few(:tank_car, tanks.size)
    return
  }

  quote = plan(holdings, any_tanks(count, picks)).quote
  named = quote.cars.map(car => copy car.mark).sorted()
  expect choices.has(named) and quote.moved == least and moved_by_hand(holdings, named) == least
}

type OneOfThree = Int where 0 <= it < 3
type Standing = space | free(letter: OneOfThree) | picked(letter: OneOfThree)

const letters: List<Text> = ["T", "B", "F"]

// `shares` draws how many of each type to ask for, from none to all that there are.
test "several types cost the least that they can, in whichever order they're chosen" (
  drawn: [(TrackNumber, Standing); 12],
  shares: [u8; 3],
) {
  var tracks: List<Text> = ["", "", ""], picks = List<Text>(), free = List<Text>()
  for i, (t, spot) in drawn {
    mark: Text = if spot is :free(at) | :picked(at) { "{letters[at]}{i}" } else { "." }
    tracks[t].add(" {mark}")
    if spot is :picked(_) { picks.push(mark) } else if spot is :free(_) { free.push(mark) }
  }

  var asked = List<AnyOf>()
  for i, letter in letters {
    count = Int(shares[i]) % (free.count(mark => mark.starts_with(letter)) + 1)
    if count > 0 { asked.push(AnyOf { kind: kind_of(letter), count }) }
  }

  if asked.is_empty() { return }
  holdings = yard(tracks.map(track => track[..]))
  choices = subsets(free)
    .filter(choice => choice.size == asked.sum(it => it.count))
    .filter(choice => asked.all(it => choice.count(mark => kind_of(mark) == it.kind) == it.count))
    .map(choice => (choice + picks).sorted())
  quote = plan(holdings, Order { picks, any_of: asked }).quote
  named = quote.cars.map(car => copy car.mark).sorted()
  expect choices.has(named) and quote.moved == moved_by_hand(holdings, named)
  expect choices.map(choice => moved_by_hand(holdings, choice)).min() == quote.moved
  for first in 0..asked.size {
    turned = asked[first..] + asked[..first]
    expect plan(holdings, Order { picks, any_of: turned }).quote == quote
    expect plan(holdings, Order { picks, any_of: turned.reversed() }).quote == quote
  }
}
