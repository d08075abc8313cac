// Turns what a customer asks for into named cars and a fee. The page runs this as they choose, and
// the server runs it again when they send the request.
import ./blocking
import ./cars { Car, Kind }
import ./cheapest { Part }
import ./holdings { Holdings, Spot }
import ./money { Rate, Usd }

pub type CarCount = Int where 1 <= it <= 200, "Ask for 1 to 200 cars."

pub data AnyOf { kind: Kind, count: CarCount }

// `picks` are the marks of particular cars, and `any_of` is on top of those.
pub data Order { picks: List<Text> = [], any_of: AnyOf? = none }

// The cars that would be fetched, and how many others would be moved to reach them.
pub data Quote { cars: List<Car>, moved: Size, rate: Rate }

pub fn Quote.fee(self) -> Usd { money.fee(@rate, @moved) }

// What's charged once the work is done, by when more or fewer cars may have been in the way.
pub fn Quote.fee_after(self, really_moved: Size) -> Usd {
  claim result.units == @rate.units * min(@moved, really_moved)

  // Nobody pays more than they agreed to, or for a car that wasn't moved.
  claim 0 <= result.units <= @rate.units * @moved and result.units <= @rate.units * really_moved

  money.fee(@rate, min(@moved, really_moved))
}

// `wanted` says which spots the quote's cars are in, for each of the customer's tracks.
pub data Plan { quote: Quote, wanted: List<List<Bool>> }

pub type Problem = nothing_asked | unavailable(mark: Text) | too_few(kind: Kind, available: Int)

// A car that's someone else's gets the same words as one that isn't here.
pub fn Problem.message(self) -> Text {
  match self {
    :nothing_asked => "Choose at least one car."
    :unavailable(mark) => "{mark.first_bytes(20)} isn't one of your cars that can be asked for."
    :too_few(kind, available) => "You have {kind.counted(available)} left to ask for."
  }
}

pub fn plan(stored: Holdings, order: Order) -> Plan fails Problem {
  spec tracks = parts_of(stored, order)
  spec count = order.any_of?.count else 0

  // The quote charges for just the cars that are in the way, at the yard's rate.
  claim if succeeds {
    cheapest.meets(tracks, count, result.wanted)
      and result.quote.moved == result.wanted.sum(blocking.cars_in_the_way)
      and result.quote.rate == stored.rate
  }

  // No other choice of the customer's cars would cost less.
  claim if succeeds {
    every rival: List<List<Bool>> {
      if cheapest.meets(tracks, count, rival) {
        result.quote.moved <= rival.sum(blocking.cars_in_the_way)
      }
    }
  }

  if order.picks.is_empty() and order.any_of is none { fail Problem.nothing_asked }
  check_picks(stored, order.picks)
  parts = parts_of(stored, order)
  wanted = cheapest.choose(parts, order.any_of?.count else 0) else {
    kind = order.any_of?.kind else panic("picks alone can always be met")
    fail Problem.too_few(kind, parts.sum(track => track.count(part => part is :candidate)))
  }

  moved = wanted.sum(track => Int(blocking.count(track)))
  Plan { quote: Quote { cars: cars_at(stored, wanted), moved, rate: stored.rate }, wanted }
}

fn check_picks(stored: Holdings, picks: [Text]) fails Problem {
  available = Set.of(stored.available().map(car => copy car.mark))
  for mark in picks {
    if not available.has(mark) { fail Problem.unavailable(mark) }
  }
}

fn parts_of(stored: Holdings, order: Order) -> List<List<Part>> {
  stored.tracks.map(track => track.spots.map(spot => part_of(spot, order)))
}

fn part_of(spot: Spot, order: Order) -> Part {
  // Nobody is ever offered a car that isn't theirs to ask for.
  claim if result is not :other { spot is :own(_) }
  claim if spot is :own(own) {
    (result is :picked) == order.picks.has(own.mark)
      and (result is :candidate) == (result is not :picked and order.any_of?.kind == own.kind)
  }

  :own(car) = spot else return :other
  if order.picks.has(car.mark) { return :picked }
  if order.any_of?.kind == car.kind { :candidate } else { :other }
}

fn cars_at(stored: Holdings, wanted: [List<Bool>]) -> List<Car> {
  var found = List<Car>()
  for t, track in stored.tracks {
    for at, spot in track.spots {
      if wanted[t][at] and spot is :own(car) { found.push(car) }
    }
  }

  found
}
