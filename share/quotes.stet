// Turns what a customer asks for into named cars and a fee. The page runs this as they choose, and
// the server runs it again when they send the request.
import ./blocking
import ./cars { Car, Kind }
import ./cheapest { Part }
import ./holdings { Holdings, Spot, TrackView }
import ./money { Rate, Usd }
import ./needs { Counts }

pub type CarCount = Int where 1 <= it <= 200, "Ask for 1 to 200 cars."

pub data AnyOf { kind: Kind, count: CarCount }

// `picks` are the marks of particular cars, and `any_of` is on top of those.
pub data Order { picks: List<Text> = [], any_of: List<AnyOf> = [] }

// The search grows with the product of the types' numbers, so several types allow fewer cars.
pub const max_types = 3
pub const max_of_several = 30

// The cars that would be fetched, and how many others would be moved to reach them.
pub data Quote { cars: List<Car>, moved: Size, rate: Rate }

pub fn Quote.fee(self) -> Usd { money.fee(@rate, @moved) }

// What's charged once the work is done, by when more or fewer cars may have been in the way.
pub fn Quote.fee_after(self, really_moved: Size) -> Usd {
  claim result.units == @rate.units * min(@moved, really_moved)

  // Nobody pays more than they agreed to, or for a car that wasn't moved.
  claim 0 <= result.units <= @rate.units * @moved and result.units <= @rate.units * really_moved

  money.fee(@rate, min(@moved, really_moved))
}

// `wanted` says which spots the quote's cars are in, for each of the customer's tracks.
pub data Plan { quote: Quote, wanted: List<List<Bool>> }

pub type Problem =
  | nothing_asked
  | too_many_types
  | repeated_type
  | too_many_cars
  | unavailable(mark: Text)
  | too_few(kind: Kind, available: Int)

// A car that's someone else's gets the same words as one that isn't here.
pub fn Problem.message(self) -> Text {
  match self {
    :nothing_asked => "Choose at least one car."
    :too_many_types => "Ask for up to {max_types} types at once."
    :repeated_type => "Ask for each type only once."
    :too_many_cars => "Two or three types allow {max_of_several} cars in all, not counting picks."
    :unavailable(mark) => "{mark.first_bytes(20)} isn't one of your cars that can be asked for."
    :too_few(kind, available) => "You have {kind.counted(available)} left to ask for."
  }
}

pub fn plan(holdings: Holdings, order: Order) -> Plan fails Problem {
  spec counts = counts_of(order)
  spec tracks = parts_of(holdings, order.picks, counts)

  // An order is refused if it's empty, breaks a limit or asks for cars that aren't available, and
  // never otherwise.
  claim succeeds == (is_within_limits(order) and can_be_met(holdings, order))

  // The quote charges for just the cars that are in the way, at the yard's rate.
  claim if succeeds {
    cheapest.meets(tracks, counts, result.wanted)
      and result.quote.moved == result.wanted.sum(blocking.cars_in_the_way)
      and result.quote.rate == holdings.rate
  }

  // The cars that it names are the ones whose blockers it counted.
  claim if succeeds {
    result.quote.cars == cars_in(holdings.tracks, result.wanted, holdings.tracks.size)
  }

  // The customer gets each car that they picked, as many more as they asked for, and no others.
  claim if succeeds { fills(holdings, order, result.quote.cars) }

  // No other choice of the customer's cars would cost less.
  claim if succeeds {
    every rival: List<List<Bool>> {
      if cheapest.meets(tracks, counts, rival) {
        result.quote.moved <= rival.sum(blocking.cars_in_the_way)
      }
    }
  }

  if order.picks.is_empty() and order.any_of.is_empty() { fail Problem.nothing_asked }
  check_limits(order.any_of)
  check_picks(holdings, order.picks)
  asked = counts_of(order)
  parts = parts_of(holdings, order.picks, asked)
  proof candidates_would_do(holdings, order, parts)
  wanted = cheapest.choose(parts, asked) else fail shortage(parts, asked)
  moved = wanted.sum(track => Int(blocking.count(track)))
  proof choice_fills_order(holdings, order, asked, parts, wanted)
  Plan { quote: Quote { cars: cars_at(holdings, wanted), moved, rate: holdings.rate }, wanted }
}

fn check_limits(any_of: [AnyOf]) fails Problem {
  if any_of.size > max_types { fail Problem.too_many_types }
  if Kind.all.any(kind => any_of.count(it => it.kind == kind) > 1) { fail Problem.repeated_type }
  if any_of.size > 1 and any_of.sum(it => it.count) > max_of_several { fail Problem.too_many_cars }
}

fn check_picks(holdings: Holdings, picks: [Text]) fails Problem {
  claim succeeds == every mark in picks { is_available(holdings, mark) }

  available = Set.of(holdings.available().map(car => copy car.mark))
  for mark in picks {
    if not available.has(mark) { fail Problem.unavailable(mark) }
  }
}

fn counts_of(order: Order) -> Counts {
  claim are_counts_of(order, result)

  var counts = Counts {}
  for AnyOf { kind, count } in order.any_of {
    counts = counts.with_count(kind, counts.of(kind) + count)
  }

  counts
}

fn parts_of(holdings: Holdings, picks: [Text], asked: Counts) -> List<List<Part>> {
  claim every order: Order {
    if order.picks == picks and are_counts_of(order, asked) {
      are_parts_of(holdings, order, result)
    }
  }

  marks = Set.of(picks)
  holdings.tracks.map(track => track.spots.map(spot => part_of(spot, marks, asked)))
}

fn part_of(spot: Spot, picks: Set<Text>, asked: Counts) -> Part {
  // Nobody is ever offered a car that isn't theirs to ask for.
  claim if result is not :other { spot is :own(_) }
  claim if spot is :own(own) {
    (result is :picked) == picks.has(own.mark)
      and (result is :candidate(_)) == (result is not :picked and asked.of(own.kind) > 0)
      and if result is :candidate(kind) { kind == own.kind }
  }

  :own(car) = spot else return :other
  if picks.has(car.mark) { return :picked }
  if asked.of(car.kind) > 0 { :candidate(car.kind) } else { :other }
}

// Names the first type that has too few candidates.
fn shortage(parts: [List<Part>], asked: Counts) -> Problem {
  for kind in Kind.all {
    available = parts.sum(track => track.count(part => part == :candidate(kind)))
    if available < asked.of(kind) { return :too_few(kind, available) }
  }

  panic("with enough of each type, there's a choice")
}

fn cars_at(holdings: Holdings, wanted: [List<Bool>]) -> List<Car> {
  claim result == cars_in(holdings.tracks, wanted, holdings.tracks.size)

  var found = List<Car>()
  for t, track in holdings.tracks {
    invariant found == cars_in(holdings.tracks, wanted, t)

    for at, spot in track.spots {
      invariant found
        == cars_in(holdings.tracks, wanted, t) + cars_on(track.spots, wanted.get(t) else [], at)

      if wanted[t][at] and spot is :own(car) { found.push(car) }
    }
  }

  found
}

// ## The order of the types

// The same types in another sequence get the same cars and fee, or no quote either way. Nothing
// calls this.
pub fn sequence_changes_no_quote(
  holdings: Holdings,
  order: Order,
  turned: List<AnyOf>,
) -> ProofOnly<Bool> fails nothing {
  proved require is_permutation(order.any_of, turned)
  claim result

  other = Order { ..order, any_of: turned }
  prove every kind: Kind { asked_for(order, kind) == asked_for(other, kind) }
  prove identical(counts_of(order), counts_of(other))
  prove can_be_met(holdings, order) == can_be_met(holdings, other)
  first = some(plan(holdings, order)) catch _ { none }
  second = some(plan(holdings, other)) catch _ { none }
  prove (first is none) == (second is none)
  prove first?.wanted == second?.wanted
  proof_only(first == second)
}

// ## What an order means

pub spec fn is_available(holdings: Holdings, mark: Str) -> Bool {
  any track in holdings.tracks {
    any spot in track.spots { spot is :own(car) and car.mark == mark }
  }
}

// How many cars of this type the order asks for, on top of its picks.
pub spec fn asked_for(order: Order, kind: Kind) -> Int {
  order.any_of.sum(it => if it.kind == kind { it.count } else { 0 })
}

// The owner's limits, in figures, so that a slip in the constants doesn't change them too.
spec fn is_within_limits(order: Order) -> Bool {
  match order.any_of {
    [] | [_] => true
    [a, b] => a.kind != b.kind and a.count + b.count <= 30
    [a, b, c] => a.kind != b.kind
      and a.kind != c.kind
      and b.kind != c.kind
      and a.count + b.count + c.count <= 30
    else => false
  }
}

spec fn are_counts_of(order: Order, counts: Counts) -> Bool {
  every kind: Kind { counts.of(kind) == asked_for(order, kind) }
}

// Whether this car would count toward what the order asks for of this type.
pub spec fn would_do(order: Order, car: Car, kind: Kind) -> Bool {
  car.kind == kind and asked_for(order, kind) > 0 and not order.picks.has(car.mark)
}

spec fn to_choose_from(holdings: Holdings, order: Order, kind: Kind) -> Int {
  holdings.tracks.sum(
    track => track.spots.count(spot => spot is :own(car) and would_do(order, car, kind))
  )
}

pub spec fn can_be_met(holdings: Holdings, order: Order) -> Bool {
  (order.picks.size > 0 or order.any_of.size > 0)
    and (every mark in order.picks { is_available(holdings, mark) })
    and every kind: Kind {
      asked_for(order, kind) <= to_choose_from(holdings, order, kind)
    }
}

// Whether `named` has each picked car, as many others of each type as asked for, and nothing else.
pub spec fn fills(holdings: Holdings, order: Order, named: [Car]) -> Bool {
  (every mark in order.picks {
    any car in named { car.mark == mark }
  })
    and (every kind: Kind {
      named.count(car => would_do(order, car, kind)) == asked_for(order, kind)
    })
    and every car in named {
      (order.picks.has(car.mark) or would_do(order, car, car.kind))
        and any track in holdings.tracks { track.spots.has(:own(car)) }
    }
}

// Whether `quote` fills the order, counts its own cars' blockers, and has no cheaper rival.
pub spec fn is_best(holdings: Holdings, order: Order, quote: Quote) -> Bool {
  fills(holdings, order, quote.cars)
    and quote.rate == holdings.rate
    and any tracks: List<List<Part>>, asked: Counts {
      are_parts_of(holdings, order, tracks)
        and are_counts_of(order, asked)
        and moves_fewest(holdings, tracks, asked, quote)
    }
}

spec fn moves_fewest(
  holdings: Holdings,
  tracks: [List<Part>],
  asked: Counts,
  quote: Quote,
) -> Bool {
  (any wanted: List<List<Bool>> {
    cheapest.meets(tracks, asked, wanted)
      and quote.cars == cars_in(holdings.tracks, wanted, holdings.tracks.size)
      and quote.moved == wanted.sum(blocking.cars_in_the_way)
  })
    and every rival: List<List<Bool>> {
      if cheapest.meets(tracks, asked, rival) { quote.moved <= rival.sum(blocking.cars_in_the_way) }
    }
}

// The cars in the wanted spots of the first `end` tracks, from the front of each.
pub spec fn cars_in(tracks: [TrackView], wanted: [List<Bool>], end: Int) -> [Car] {
  if not 0 < end <= tracks.size { return [] }
  spots = tracks[end - 1].spots
  cars_in(tracks, wanted, end - 1) + cars_on(spots, wanted.get(end - 1) else [], spots.size)
}

pub spec fn cars_on(spots: [Spot], wanted: [Bool], end: Int) -> [Car] {
  if not 0 < end <= spots.size { return [] }
  earlier = cars_on(spots, wanted, end - 1)
  if wanted.get(end - 1) == true and spots[end - 1] is :own(car) {
    earlier + [car]
  } else {
    earlier
  }
}

// ## Why a plan fills its order

spec fn are_parts_of(holdings: Holdings, order: Order, parts: [List<Part>]) -> Bool {
  parts.size == holdings.tracks.size
    and every t in 0..parts.size { are_parts_on(holdings.tracks[t].spots, order, parts[t]) }
}

spec fn are_parts_on(spots: [Spot], order: Order, parts: [Part]) -> Bool {
  parts.size == spots.size and every at in 0..parts.size {
    (parts[at] is :picked) == (spots[at] is :own(car) and order.picks.has(car.mark))
      and every kind: Kind {
        (parts[at] == :candidate(kind))
          == (spots[at] is :own(other) and would_do(order, other, kind))
      }
  }
}

proof fn candidates_would_do(holdings: Holdings, order: Order, parts: [List<Part>]) {
  require are_parts_of(holdings, order, parts)
  claim every kind: Kind {
    parts.sum(track => track.count(part => part == :candidate(kind)))
      == to_choose_from(holdings, order, kind)
  }
}

proof fn track_is_filled(spots: [Spot], order: Order, parts: [Part], wanted: [Bool], end: Int) {
  require are_parts_on(spots, order, parts)
    and cheapest.fits(parts, wanted)
    and 0 <= end <= spots.size

  spec named = cars_on(spots, wanted, end)
  claim every at in 0..end {
    if spots[at] is :own(car) and order.picks.has(car.mark) { named.has(car) }
  }

  claim every kind: Kind {
    named.count(car => would_do(order, car, kind))
      == range_list(0, end).count(at => parts[at] == :candidate(kind) and wanted.get(at) == true)
  }

  claim every car in named {
    (order.picks.has(car.mark) or would_do(order, car, car.kind)) and spots.has(:own(car))
  }

  if end > 0 { track_is_filled(spots, order, parts, wanted, end - 1) }
}

proof fn tracks_are_filled(
  holdings: Holdings,
  order: Order,
  parts: [List<Part>],
  wanted: [List<Bool>],
  end: Int,
) {
  require are_parts_of(holdings, order, parts)
    and wanted.size == parts.size
    and 0 <= end <= parts.size
  require every t in 0..parts.size { cheapest.fits(parts[t], wanted[t]) }

  spec named = cars_in(holdings.tracks, wanted, end)
  claim every t in 0..end {
    every spot in holdings.tracks[t].spots {
      if spot is :own(car) and order.picks.has(car.mark) { named.has(car) }
    }
  }

  claim every kind: Kind {
    named.count(car => would_do(order, car, kind))
      == cheapest.taken_on_first(parts, wanted, end, kind)
  }

  claim every car in named {
    (order.picks.has(car.mark) or would_do(order, car, car.kind))
      and any track in holdings.tracks { track.spots.has(:own(car)) }
  }

  if end > 0 {
    tracks_are_filled(holdings, order, parts, wanted, end - 1)
    track_is_filled(
      holdings.tracks[end - 1].spots,
      order,
      parts[end - 1],
      wanted[end - 1],
      parts[end - 1].size,
    )
  }
}

proof fn choice_fills_order(
  holdings: Holdings,
  order: Order,
  asked: Counts,
  parts: [List<Part>],
  wanted: [List<Bool>],
) {
  require are_parts_of(holdings, order, parts) and are_counts_of(order, asked)
  require cheapest.meets(parts, asked, wanted)
  require every mark in order.picks { is_available(holdings, mark) }
  claim fills(holdings, order, cars_in(holdings.tracks, wanted, holdings.tracks.size))

  tracks_are_filled(holdings, order, parts, wanted, parts.size)
}
