// Turns what a customer asks for into named cars and a fee. The page runs this as they choose, and
// the server runs it again when they send the request.
import ./blocking
import ./cars { Car, Kind }
import ./cheapest { Part }
import ./holdings { Holdings, Spot, TrackView }
import ./money { Rate, Usd }

pub type CarCount = Int where 1 <= it <= 200, "Ask for 1 to 200 cars."

pub data AnyOf { kind: Kind, count: CarCount }

// `picks` are the marks of particular cars, and `any_of` is on top of those.
pub data Order { picks: List<Text> = [], any_of: AnyOf? = none }

// The cars that would be fetched, and how many others would be moved to reach them.
pub data Quote { cars: List<Car>, moved: Size, rate: Rate }

pub fn Quote.fee(self) -> Usd { money.fee(@rate, @moved) }

// What's charged once the work is done, by when more or fewer cars may have been in the way.
pub fn Quote.fee_after(self, really_moved: Size) -> Usd {
  claim result.units == @rate.units * min(@moved, really_moved)

  // Nobody pays more than they agreed to, or for a car that wasn't moved.
  claim 0 <= result.units <= @rate.units * @moved and result.units <= @rate.units * really_moved

  money.fee(@rate, min(@moved, really_moved))
}

// `wanted` says which spots the quote's cars are in, for each of the customer's tracks.
pub data Plan { quote: Quote, wanted: List<List<Bool>> }

pub type Problem = nothing_asked | unavailable(mark: Text) | too_few(kind: Kind, available: Int)

// A car that's someone else's gets the same words as one that isn't here.
pub fn Problem.message(self) -> Text {
  match self {
    :nothing_asked => "Choose at least one car."
    :unavailable(mark) => "{mark.first_bytes(20)} isn't one of your cars that can be asked for."
    :too_few(kind, available) => "You have {kind.counted(available)} left to ask for."
  }
}

pub fn plan(stored: Holdings, order: Order) -> Plan fails Problem {
  spec tracks = parts_of(stored, order)
  spec count = order.any_of?.count else 0

  // An order is refused if it's empty or asks for cars that aren't available, and never otherwise.
  claim succeeds == can_be_met(stored, order)

  // The quote charges for just the cars that are in the way, at the yard's rate.
  claim if succeeds {
    cheapest.meets(tracks, count, result.wanted)
      and result.quote.moved == result.wanted.sum(blocking.cars_in_the_way)
      and result.quote.rate == stored.rate
  }

  // The cars that it names are the ones whose blockers it counted.
  claim if succeeds {
    result.quote.cars == cars_in(stored.tracks, result.wanted, stored.tracks.size)
  }

  // The customer gets each car that they picked, as many more as they asked for, and no others.
  claim if succeeds { fills(stored, order, result.quote.cars) }

  // No other choice of the customer's cars would cost less.
  claim if succeeds {
    every rival: List<List<Bool>> {
      if cheapest.meets(tracks, count, rival) {
        result.quote.moved <= rival.sum(blocking.cars_in_the_way)
      }
    }
  }

  if order.picks.is_empty() and order.any_of is none { fail Problem.nothing_asked }
  check_picks(stored, order.picks)
  parts = parts_of(stored, order)
  proof candidates_would_do(stored, order, parts)
  wanted = cheapest.choose(parts, order.any_of?.count else 0) else {
    kind = order.any_of?.kind else panic("picks alone can always be met")
    fail Problem.too_few(kind, parts.sum(track => track.count(part => part is :candidate)))
  }

  moved = wanted.sum(track => Int(blocking.count(track)))
  proof choice_fills_order(stored, order, parts, wanted)
  Plan { quote: Quote { cars: cars_at(stored, wanted), moved, rate: stored.rate }, wanted }
}

fn check_picks(stored: Holdings, picks: [Text]) fails Problem {
  claim succeeds == every mark in picks { is_available(stored, mark) }

  available = Set.of(stored.available().map(car => copy car.mark))
  for mark in picks {
    if not available.has(mark) { fail Problem.unavailable(mark) }
  }
}

fn parts_of(stored: Holdings, order: Order) -> List<List<Part>> {
  claim are_parts_of(stored, order, result)

  picks = Set.of(order.picks)
  stored.tracks.map(track => track.spots.map(spot => part_of(spot, picks, order.any_of?.kind)))
}

fn part_of(spot: Spot, picks: Set<Text>, kind: Kind?) -> Part {
  // Nobody is ever offered a car that isn't theirs to ask for.
  claim if result is not :other { spot is :own(_) }
  claim if spot is :own(own) {
    (result is :picked) == picks.has(own.mark)
      and (result is :candidate) == (result is not :picked and kind == own.kind)
  }

  :own(car) = spot else return :other
  if picks.has(car.mark) { return :picked }
  if kind == car.kind { :candidate } else { :other }
}

fn cars_at(stored: Holdings, wanted: [List<Bool>]) -> List<Car> {
  claim result == cars_in(stored.tracks, wanted, stored.tracks.size)

  var found = List<Car>()
  for t, track in stored.tracks {
    invariant found == cars_in(stored.tracks, wanted, t)

    for at, spot in track.spots {
      invariant found
        == cars_in(stored.tracks, wanted, t) + cars_on(track.spots, wanted.get(t) else [], at)

      if wanted[t][at] and spot is :own(car) { found.push(car) }
    }
  }

  found
}

// ## What an order means

pub spec fn is_available(stored: Holdings, mark: Str) -> Bool {
  any track in stored.tracks {
    any spot in track.spots { spot is :own(car) and car.mark == mark }
  }
}

// Whether this car would count toward the order's `any_of`.
pub spec fn would_do(order: Order, car: Car) -> Bool {
  order.any_of?.kind == car.kind and not order.picks.has(car.mark)
}

pub spec fn can_be_met(stored: Holdings, order: Order) -> Bool {
  to_choose_from = stored.tracks.sum(
    track => track.spots.count(spot => spot is :own(car) and would_do(order, car))
  )
  (order.picks.size > 0 or order.any_of is not none)
    and (every mark in order.picks { is_available(stored, mark) })
    and (order.any_of?.count else 0) <= to_choose_from
}

// Whether `named` has each picked car, as many others as `any_of` asks for, and nothing else.
pub spec fn fills(stored: Holdings, order: Order, named: [Car]) -> Bool {
  (every mark in order.picks {
    any car in named { car.mark == mark }
  })
    and named.count(car => would_do(order, car)) == (order.any_of?.count else 0)
    and every car in named {
      (order.picks.has(car.mark) or would_do(order, car))
        and any track in stored.tracks { track.spots.has(:own(car)) }
    }
}

// Whether `quote` fills the order, counts its own cars' blockers, and has no cheaper rival.
pub spec fn is_best(stored: Holdings, order: Order, quote: Quote) -> Bool {
  fills(stored, order, quote.cars) and quote.rate == stored.rate and any tracks: List<List<Part>> {
    are_parts_of(stored, order, tracks)
      and moves_fewest(stored, tracks, order.any_of?.count else 0, quote)
  }
}

spec fn moves_fewest(stored: Holdings, tracks: [List<Part>], count: Int, quote: Quote) -> Bool {
  (any wanted: List<List<Bool>> {
    cheapest.meets(tracks, count, wanted)
      and quote.cars == cars_in(stored.tracks, wanted, stored.tracks.size)
      and quote.moved == wanted.sum(blocking.cars_in_the_way)
  })
    and every rival: List<List<Bool>> {
      if cheapest.meets(tracks, count, rival) { quote.moved <= rival.sum(blocking.cars_in_the_way) }
    }
}

// The cars in the wanted spots of the first `end` tracks, from the front of each.
pub spec fn cars_in(tracks: [TrackView], wanted: [List<Bool>], end: Int) -> [Car] {
  if not 0 < end <= tracks.size { return [] }
  spots = tracks[end - 1].spots
  cars_in(tracks, wanted, end - 1) + cars_on(spots, wanted.get(end - 1) else [], spots.size)
}

pub spec fn cars_on(spots: [Spot], wanted: [Bool], end: Int) -> [Car] {
  if not 0 < end <= spots.size { return [] }
  earlier = cars_on(spots, wanted, end - 1)
  if wanted.get(end - 1) == true and spots[end - 1] is :own(car) {
    earlier + [car]
  } else {
    earlier
  }
}

// ## Why a plan fills its order

spec fn are_parts_of(stored: Holdings, order: Order, parts: [List<Part>]) -> Bool {
  parts.size == stored.tracks.size
    and every t in 0..parts.size { are_parts_on(stored.tracks[t].spots, order, parts[t]) }
}

spec fn are_parts_on(spots: [Spot], order: Order, parts: [Part]) -> Bool {
  parts.size == spots.size and every at in 0..parts.size {
    (parts[at] is :picked) == (spots[at] is :own(car) and order.picks.has(car.mark))
      and (parts[at] is :candidate) == (spots[at] is :own(other) and would_do(order, other))
  }
}

proof fn candidates_would_do(stored: Holdings, order: Order, parts: [List<Part>]) {
  require are_parts_of(stored, order, parts)
  claim parts.sum(track => track.count(part => part is :candidate)) == stored.tracks.sum(
    track => track.spots.count(spot => spot is :own(car) and would_do(order, car))
  )

  prove every t in 0..parts.size {
    parts[t].count(part => part is :candidate)
      == stored.tracks[t].spots.count(spot => spot is :own(car) and would_do(order, car))
  }
}

proof fn track_is_filled(spots: [Spot], order: Order, parts: [Part], wanted: [Bool], end: Int) {
  require are_parts_on(spots, order, parts)
    and cheapest.fits(parts, wanted)
    and 0 <= end <= spots.size

  spec named = cars_on(spots, wanted, end)
  claim every at in 0..end {
    if spots[at] is :own(car) and order.picks.has(car.mark) { named.has(car) }
  }

  claim named.count(car => would_do(order, car))
    == range_list(0, end).count(at => parts[at] is :candidate and wanted.get(at) == true)
  claim every car in named {
    (order.picks.has(car.mark) or would_do(order, car)) and spots.has(:own(car))
  }

  if end > 0 { track_is_filled(spots, order, parts, wanted, end - 1) }
}

proof fn tracks_are_filled(
  stored: Holdings,
  order: Order,
  parts: [List<Part>],
  wanted: [List<Bool>],
  end: Int,
) {
  require are_parts_of(stored, order, parts)
    and wanted.size == parts.size
    and 0 <= end <= parts.size
  require every t in 0..parts.size { cheapest.fits(parts[t], wanted[t]) }

  spec named = cars_in(stored.tracks, wanted, end)
  claim every t in 0..end {
    every spot in stored.tracks[t].spots {
      if spot is :own(car) and order.picks.has(car.mark) { named.has(car) }
    }
  }

  claim named.count(car => would_do(order, car))
    == range_list(0, end).sum(t => cheapest.candidates_taken(parts[t], wanted[t]))
  claim every car in named {
    (order.picks.has(car.mark) or would_do(order, car))
      and any track in stored.tracks { track.spots.has(:own(car)) }
  }

  if end > 0 {
    tracks_are_filled(stored, order, parts, wanted, end - 1)
    track_is_filled(
      stored.tracks[end - 1].spots,
      order,
      parts[end - 1],
      wanted[end - 1],
      parts[end - 1].size,
    )
  }
}

proof fn choice_fills_order(
  stored: Holdings,
  order: Order,
  parts: [List<Part>],
  wanted: [List<Bool>],
) {
  require are_parts_of(stored, order, parts)
    and cheapest.meets(parts, order.any_of?.count else 0, wanted)
  require every mark in order.picks { is_available(stored, mark) }
  claim fills(stored, order, cars_in(stored.tracks, wanted, stored.tracks.size))

  tracks_are_filled(stored, order, parts, wanted, parts.size)
}
