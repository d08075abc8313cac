// Plays generated days against the server and against a yard that's kept on paper, which shares
// only types with it. They have to refuse the same steps, and agree on all that each person sees.
import calls { Edit, Seen }
import server/scenarios { TestClient }
import /share/cars { Car, Kind }
import /share/holdings { Holdings, Spot, TrackView }
import /share/money
import /share/quotes { AnyOf, Order, Quote }
import ./account { signed_in }
import ./charges
import ./corrections { CarDetails }
import ./customers { Firm, add_firm }
import ./gate { bring_in }
import ./main { play }
import ./moved_cars { MovedCar, MovedCars }
import ./requests { requests_of }
import ./tracks { add_track }
import ./work
import ./yard
import ./portal
import ./logbook
import ./pulls

// There are two customers, three tracks and three types of car.
type OneOfTwo = Int where 0 <= it <= 1
type OneOfThree = Int where 0 <= it <= 2
type Few = Int where 1 <= it <= 3
type Action = start | stop | finish | cancel

// A corrected car keeps its mark, gets a new one, or is given that of some car in the yard, or of
// one that's gone.
type Marking = same | fresh | like(car: u8) | former(car: u8)

// The bits of `cars` choose from the customer's cars. `also` chooses from anyone's, `place` from a
// track's, and `which` chooses a request. `counts` are for the types in turn, from `first`. The
// bits of `open` choose from the open requests, and `extra` adds any request to those. `again`
// chooses the mark of a car that's gone, and it arrives for the same customer.
type Step =
  | arrive(track: OneOfThree, firm: OneOfTwo, kind: OneOfThree)
  | come_back(track: OneOfThree, again: u8, kind: OneOfThree)
  | depart(track: OneOfThree)
  | strike_out(track: OneOfThree)
  | correct(track: OneOfThree, place: u8, marking: Marking, firm: OneOfTwo, kind: OneOfThree)
  | ask(firm: OneOfTwo, cars: u8)
  | ask_any(firm: OneOfTwo, kind: OneOfThree, count: Few, also: u8?)
  | ask_several(firm: OneOfTwo, first: OneOfThree, counts: [OneOfThree; 3], also: u8?)
  | act(which: u8, action: Action)
  | ask_one(car: u8)
  | pull(open: u8, extra: u8?)
  | end_pull(which: u8, is_finished: Bool)
  | set_rate(dollars: u8)

const capacity = 7
const firm_names: List<Text> = ["Grain", "Oil"]
const track_names: List<Text> = ["Track 2", "Track 9", "Track 10"]
const kinds: List<Kind> = [:boxcar, :tank_car, :gondola]

// `stay` tells cars apart, even those that have one mark. Only a correction of its type keeps it.
data PaperCar { mark: Text, kind: Kind, firm: Int, stay: Int }

fn PaperCar.shown(self) -> Car { Car { mark: @mark, kind: @kind } }

type Stage = waiting | working | done(moved: Int, dollars: Int) | canceled

// A car that a crew set aside, and the track that it was on.
data PaperMove { track: Int, car: PaperCar }

// `pull` is the one that it's in, or was done in.
data PaperRequest {
  firm: Int,
  number: Int,
  quote: Quote,
  rate: Int,
  cars: List<PaperCar>,
  stage: Stage = :waiting,
  pull: Text? = none,
  moves: List<PaperMove> = [],
}

fn PaperRequest.marks(self) -> List<Text> { @quote.cars.map(car => copy car.mark) }

fn PaperRequest.is_open(self) -> Bool { @stage is :waiting | :working }

fn PaperRequest.dollars(self, moved: Int) -> Int { @rate * min(@quote.moved, moved) }

data PaperLine { event: Text, mark: Text, kind: Text, track: Text, customer: Text }

type Paper {
  tracks: List<List<PaperCar>> = [[], [], []],
  requests: List<PaperRequest> = [],
  pulls: List<Text> = [],  // every one that was ever started
  log: List<(PaperLine, PaperCar)> = [],
  mistakes: Set<Int> = Set(),  // The stays that their customers are never shown again.
  rate: Int = 75,
  owed: List<Int> = [0, 0],
  marks_used: Int = 0,
  stays: Int = 0,
}

type Real { boss: TestClient, firms: List<Firm>, tracks: List<Text> }

// ## The yard on paper

fn Paper.is_requested(self, mark: Str) -> Bool {
  @requests.any(request => request.is_open() and request.marks().has(mark))
}

fn Paper.has_any(self, track: Int, marks: [Text]) -> Bool {
  @tracks[track].any(car => marks.has(car.mark))
}

fn Paper.is_worked(self, track: Int) -> Bool {
  @requests.any(request => request.stage == :working and @has_any(track, request.marks()))
}

fn Paper.new_mark(edit self) -> Text {
  @marks_used += 1
  "CAR {@marks_used}"
}

fn Paper.new_stay(edit self) -> Int {
  @stays += 1
  @stays
}

// Some car whose mark is no longer in the yard.
fn Paper.former_car(self, which: u8) -> PaperCar? {
  standing = @tracks.flatten().map(car => copy car.mark)
  gone = @log.map(it => copy it.1).filter(car => not standing.has(car.mark))
  if gone.is_empty() { none } else { copy gone[Int(which) % gone.size] }
}

// The mark of some car in the yard, whoever's it is.
fn Paper.some_mark(self, which: u8) -> Text? {
  standing = @tracks.flatten()
  if standing.is_empty() { none } else { copy standing[Int(which) % standing.size].mark }
}

fn Paper.pick(self, also: u8?) -> List<Text> {
  if also is some(which) and @some_mark(which) is some(mark) { [copy mark] } else { [] }
}

fn Paper.note(edit self, event: Str, car: PaperCar, track: Int) {
  line = PaperLine {
    event,
    mark: car.mark,
    kind: car.kind.label,
    track: track_names[track],
    customer: firm_names[car.firm],
  }

  @log.push((line, copy car))
}

// Takes cars off each track until none of these is left on it, and puts the others back. Returns
// those others, in the order that they came off.
fn Paper.fetch(edit self, marks: [Text]) -> List<PaperMove> {
  var moved = List<PaperMove>()
  for track in 0..@tracks.size {
    var lead = List<PaperCar>()
    while @has_any(track, marks) {
      car = @tracks[track].remove(0)
      if marks.has(car.mark) { @note("Fetched", car, track) } else { lead.push(car) }
    }

    moved.extend(lead.map(car => PaperMove { track, car }))
    while lead.pop() is some(car) { @tracks[track].insert(0, car) }
  }

  moved
}

fn Paper.in_the_way(self, marks: [Text]) -> Int {
  var trial = Paper { tracks: @tracks }
  trial.fetch(marks).size
}

fn Paper.marks_of(self, members: [Int]) -> List<Text> {
  members.flat_map(at => @requests[at].marks())
}

// Each car that stays goes on the list of each customer's oldest request with a car behind it.
// `members` are places in `requests`, oldest first.
fn Paper.lists(self, members: [Int]) -> List<List<PaperMove>> {
  var lists = members.map(_ => List<PaperMove>())
  for number, track in @tracks {
    for place, car in track {
      if @marks_of(members).has(car.mark) { continue }
      for firm in 0..2 {
        payer = members.find_where(at => {
          @requests[at].firm == firm
            and track[place..].any(it => @requests[at].marks().has(it.mark))
        })

        if payer is some(i) { lists[i].push(PaperMove { track: number, car }) }
      }
    }
  }

  lists
}

// How many cars each of these would have set aside, if they were worked one by one in this order.
fn Paper.one_by_one(self, members: [Int]) -> List<Int> {
  var trial = Paper { tracks: @tracks }
  members.map(at => trial.fetch(@requests[at].marks()).size)
}

// The cars that a customer can ask for.
fn Paper.free_cars(self, firm: Int) -> List<PaperCar> {
  @tracks.flatten().filter(car => car.firm == firm and not @is_requested(car.mark))
}

// Every way of choosing `count` of these, with those that take the earliest ones first.
fn choices(marks: [Text], count: Int) -> List<List<Text>> {
  if count == 0 { return [[]] }
  first = marks.first() else return []
  choices(marks[1..], count - 1).map(rest => [copy first] + rest) + choices(marks[1..], count)
}

// The marks of the cars that could be named for this part of an order.
fn Paper.would_do(self, firm: Int, order: Order, kind: Kind) -> List<Text> {
  others = @free_cars(firm).filter(car => car.kind == kind and not order.picks.has(car.mark))
  others.map(car => copy car.mark)
}

// Tries every way of filling as much of the order as there are cars for. NOTES.md's rules settle a
// tie, and leave it last to the cars that are nearest the front.
fn Paper.cheapest(self, firm: Int, order: Order) -> List<Text> {
  var ways: List<List<Text>> = [[]]
  for asked in order.any_of {
    others = @would_do(firm, order, asked.kind)
    ways = ways.flat_map(way => choices(others, min(asked.count, others.size)).map(it => way + it))
  }

  ranked = ways.sorted_by(named => {
    by_track = @tracks.reversed().map(track => {
      taken = track.count(car => named.has(car.mark))
      deepest = track.find_last_where(car => named.has(car.mark)) else -1
      if order.any_of.size == 1 { (taken, 0) } else { (deepest, -taken) }
    })

    (@in_the_way(named + order.picks), by_track)
  })

  ranked[0] + order.picks
}

// ## The steps

// Makes the call, and expects a refusal in words unless the paper allows it.
fn goes_through(is_allowed: Bool, call: fn() fails calls.CallError) -> Bool {
  call() catch refusal {
    expect refusal.kind is :invalid and not is_allowed
    return false
  }

  expect is_allowed
  true
}

fn Paper.arrive(edit self, real: Real, track: Int, firm: Int, kind: Kind, mark: Text) {
  has_room = @tracks[track].size < capacity and not @is_worked(track)
  if goes_through(
    has_room,
    () => bring_in(real.boss, real.tracks[track], real.firms[firm].id, kind, [copy mark]),
  ) {
    stay = @new_stay()
    @tracks[track].insert(0, PaperCar { mark, kind, firm, stay })
    @note("Arrived", copy @tracks[track][0], track)
  }
}

fn Paper.remove_front(edit self, real: Real, track: Int, was_there: Bool) {
  mark: Text = @tracks[track].first()?.mark else ""
  (id, front) = (real.tracks[track], Seen.of(mark))
  call = if was_there {
    Server.gate.depart(id, front)
  } else {
    Server.corrections.strike_out(id, front)
  }

  is_free = mark != "" and not @is_requested(mark) and not @is_worked(track)
  if goes_through(is_free, () => real.boss.send(call)) {
    car = @tracks[track].remove(0)
    @note(if was_there { "Departed" } else { "Struck out" }, car, track)
    if not was_there { @mistakes.add(car.stay) }
  }
}

fn Paper.correct(edit self, real: Real, track: Int, at: Int, right: PaperCar) {
  wrong = copy @tracks[track][at]
  is_taken = right.mark != wrong.mark and @tracks.flatten().any(car => car.mark == right.mark)
  is_free = not @is_requested(wrong.mark) and not @is_worked(track)
  change = Edit.of(real.details(wrong), real.details(right))
  call = Server.corrections.correct(real.tracks[track], wrong.mark, change)
  if goes_through(right == wrong or (is_free and not is_taken), () => { _ = real.boss.send(call) })
      and right != wrong {
    @tracks[track][at] = right
    if right.mark != wrong.mark or right.firm != wrong.firm {
      @mistakes.add(wrong.stay)
      @tracks[track][at].stay = @new_stay()
    }

    @note("Struck out", wrong, track)
    @note("Entered as a correction", copy @tracks[track][at], track)
  }
}

fn Real.details(self, car: PaperCar) -> CarDetails {
  CarDetails { mark: car.mark, kind: car.kind, customer_id: @firms[car.firm].id }
}

// The server is sent the paper's own quote, and so has to come to the same cars and fee. For an
// order that can't be met, it's the quote that a careless server would give.
fn Paper.ask(edit self, real: Real, firm: Int, order: Order) {
  free = @free_cars(firm)
  marks = @cheapest(firm, order)
  cars = @tracks.flatten().filter(car => marks.has(car.mark))
  quote = Quote {
    cars: cars.map(car => car.shown()),
    moved: @in_the_way(marks),
    rate: in_dollars(@rate),
  }

  can_be_met = not marks.is_empty()
    and order.any_of.all(asked => asked.count <= @would_do(firm, order, asked.kind).size)
    and order.picks.all(mark => free.any(car => car.mark == mark))
  number = @requests.count(request => request.firm == firm) + 1
  placing = Server.requests.place(real.firms[firm].id, order, Seen.of(quote), "")
  if goes_through(can_be_met, () => {
    given = real.firms[firm].clerk.send(placing)
    expect given == number
  }) {
    @requests.push(PaperRequest { firm, number, quote, rate: @rate, cars })
  }
}

fn Paper.act(edit self, real: Real, at: Int, action: Action) {
  request = copy @requests[at]
  (boss, id, number) = (real.boss, real.firms[request.firm].id, request.number)
  attempt = boss.send(Server.work.sheet(id, number)).attempt
    else work.Attempt { customer_id: id, number, started_at: Moment.epoch() }
  is_clear = [0, 1, 2].all(track => not (@has_any(track, request.marks()) and @is_worked(track)))
  (is_waiting, is_working) =
    (request.stage == :waiting, request.stage == :working and request.pull is none)
  is_done = match action {
    :start => goes_through(is_waiting and is_clear, () => boss.send(Server.work.start(id, number)))
    :stop => goes_through(is_working, () => boss.send(Server.work.stop(attempt)))
    :finish => goes_through(is_working, () => boss.send(Server.work.finish(attempt)))
    :cancel => goes_through(is_waiting, () => boss.send(Server.requests.cancel(id, number, "")))
  }

  if not is_done { return }
  match action {
    :start => @requests[at].stage = :working
    :stop => @requests[at].stage = :waiting
    :cancel => @requests[at].stage = :canceled
    :finish => {
      moves = @fetch(request.marks())
      @charge(at, moves)
    }
  }
}

fn Paper.charge(edit self, at: Int, moves: List<PaperMove>) {
  dollars = @requests[at].dollars(moves.size)
  @owed[@requests[at].firm] += dollars
  @requests[at].stage = :done(moves.size, dollars)
  @requests[at].moves = moves
}

fn Paper.start_pull(edit self, real: Real, chosen: [Int]) {
  keys = chosen.map(at => (copy real.firms[@requests[at].firm].id, @requests[at].number))
  is_pull = chosen.size >= 2
    and Set.of(chosen).size == chosen.size
    and chosen.all(at => @requests[at].stage == :waiting)
  if is_pull {
    @check_preview(real.boss.send(Server.pulls.preview(keys)), chosen.sorted())
  }

  is_clear = [0, 1, 2].all(track => not (@has_any(track, @marks_of(chosen)) and @is_worked(track)))
  var id = ""
  if goes_through(is_pull and is_clear, () => { id = real.boss.send(Server.pulls.start(keys)) }) {
    for at in chosen {
      @requests[at].stage = :working
      @requests[at].pull = id
    }

    @pulls.push(id)
  }
}

fn Paper.check_preview(self, preview: pulls.Preview, members: [Int]) {
  :ready(sheet) = preview else panic("they're all waiting")
  counts = @lists(members).map(moves => moves.size)
  expect sheet.requests.map(it => (copy it.customer, it.number, it.moved, it.fee.units / 100))
    == List.filled_by(members.size, i => {
      request = @requests[members[i]]
      (copy firm_names[request.firm], request.number, counts[i], request.dollars(counts[i]))
    })

  set_aside = sheet.list.sum(track => track.work.moves.count(move => move.step is :set_aside))
  expect set_aside == @in_the_way(@marks_of(members))
  expect sheet.one_by_one == @one_by_one(members).sum()

  // Nobody is worse off for the pull, whichever request would have gone first.
  for first in 0..members.size {
    alone = @one_by_one(members[first..] + members[..first])
    expect every i in 0..members.size { counts[(first + i) % members.size] <= alone[i] }
  }
}

fn Paper.end_pull(edit self, real: Real, id: Text, is_finished: Bool) {
  members = List
    .filled_by(@requests.size, at => at)
    .filter(at => @requests[at].pull == id and @requests[at].stage == :working)
  call = if is_finished { Server.pulls.finish(id) } else { Server.pulls.stop(id) }
  if not goes_through(not members.is_empty(), () => real.boss.send(call)) { return }
  lists = @lists(members)
  if is_finished {
    // Each line is for a car that the crew set aside, and no customer has one twice.
    set_aside = @fetch(@marks_of(members))
    var listed = Set<(Int, Text)>()
    for i, at in members {
      for move in lists[i] {
        expect set_aside.has(move) and not listed.has((@requests[at].firm, move.car.mark))
        listed.add((@requests[at].firm, copy move.car.mark))
      }
    }
  }

  for i, at in members {
    if is_finished {
      @charge(at, lists[i])
    } else {
      @requests[at].stage = :waiting
      @requests[at].pull = none
    }
  }
}

fn Paper.open_requests(self) -> List<Int> {
  List.filled_by(@requests.size, at => at).filter(at => @requests[at].is_open())
}

fn Paper.apply(edit self, real: Real, step: Step) {
  match step {
    :arrive(track, firm, kind) => @arrive(real, track, firm, kinds[kind], @new_mark())
    :come_back(track, again, kind) => if @former_car(again) is some(car) {
      @arrive(real, track, car.firm, kinds[kind], car.mark)
    }
    :depart(track) => @remove_front(real, track, was_there: true)
    :strike_out(track) => @remove_front(real, track, was_there: false)
    :correct(track, place, marking, firm, kind) => if not @tracks[track].is_empty() {
      at = Int(place) % @tracks[track].size
      mark = match marking {
        :same => copy @tracks[track][at].mark
        :fresh => @new_mark()
        :like(which) => @some_mark(which) else panic("this track has a car")
        :former(which) => @former_car(which)?.mark else @new_mark()
      }

      @correct(real, track, at, PaperCar {
        mark,
        kind: kinds[kind],
        firm,
        stay: @tracks[track][at].stay,
      })
    }
    :ask(firm, bits) => {
      var picks = List<Text>()
      for i, car in @free_cars(firm) {
        if (bits >> (i % 8)) & 1 == 1 { picks.push(car.mark) }
      }

      @ask(real, firm, Order { picks })
    }
    :ask_any(firm, kind, count, also) => {
      @ask(real, firm, Order { picks: @pick(also), any_of: [AnyOf { kind: kinds[kind], count }] })
    }
    :ask_several(firm, first, counts, also) => {
      any_of = [0, 1, 2]
        .filter(i => counts[i] > 0)
        .map(i => AnyOf { kind: kinds[(first + i) % 3], count: counts[i] })
      @ask(real, firm, Order { picks: @pick(also), any_of })
    }
    :act(which, action) => if not @requests.is_empty() {
      @act(real, Int(which) % @requests.size, action)
    }
    :ask_one(which) => if @some_mark(which) is some(mark) {
      owner = @tracks.flatten().first_where(car => car.mark == mark)?.firm else panic("it's here")
      @ask(real, owner, Order { picks: [copy mark] })
    }
    :pull(bits, extra) => if not @requests.is_empty() {
      var chosen = List<Int>()
      for i, at in @open_requests().reversed() {
        if (bits >> (i % 8)) & 1 == 0 { chosen.push(at) }
      }

      if extra is some(which) { chosen.push(Int(which) % @requests.size) }
      @start_pull(real, chosen)
    }
    :end_pull(which, is_finished) => if not @pulls.is_empty() {
      @end_pull(real, copy @pulls.reversed()[Int(which) % @pulls.size], is_finished)
    }
    :set_rate(dollars) => {
      _ = real.boss.send(Server.charges.set_rate(Edit.of(in_dollars(@rate), in_dollars(dollars))))
      @rate = dollars
    }
  }
}

fn in_dollars(amount: Int) -> money.Rate { money.Usd.units(amount * 100) }

// ## What each person sees

fn Paper.compare(self, real: Real) {
  expect real.boss.send(Server.yard.all_tracks()).map(
    track => (
      track.is_worked,
      track.cars.map(car => CarDetails {
        mark: car.mark,
        kind: car.kind,
        customer_id: car.customer_id,
      }),
    )
  ) == [0, 1, 2].map(track => (@is_worked(track), @tracks[track].map(car => real.details(car))))

  expect lines_of(real.boss.send(Server.logbook.of_yard(none))) == @log.map(it => copy it.0)

  for at, firm in real.firms {
    expect lines_of(firm.clerk.send(Server.logbook.of_customer(firm.id, none))) == @log_of(at)
    expect firm.clerk.send(Server.portal.view_of(firm.id)) == @view_of(at)
    statement = firm.clerk.send(Server.charges.of_customer(firm.id, none))
    expect statement.charges.sum(charge => charge.fee).units == @owed[at] * 100
    @compare_requests(firm, @requests.filter(request => request.firm == at))
  }

  for request in @requests {
    if request.stage is :done(..) { @compare_lists(real, request) }
  }
}

fn Paper.compare_lists(self, real: Real, request: PaperRequest) {
  firm = real.firms[request.firm]
  expect moved_lines(real.boss.send(Server.moved_cars.of_yard(firm.id, request.number)))
    == request.moves.map(it => (copy track_names[it.track], MovedCar.named(it.car.shown())))
  expect moved_lines(firm.clerk.send(Server.moved_cars.of_customer(firm.id, request.number)))
    == request.moves.map(it => (copy track_names[it.track], @line_shown(request, it.car)))
}

fn moved_lines(moved: MovedCars) -> List<(Text, MovedCar)> {
  :recorded(list) = moved else panic("every request here was finished by this build")
  list.flat_map(shown => shown.lines.map(line => (copy shown.track, copy line)))
}

fn Paper.line_shown(self, request: PaperRequest, car: PaperCar) -> MovedCar {
  if car.firm != request.firm { return :space }
  if @mistakes.has(car.stay) { :mistake } else { :named(car.shown()) }
}

fn lines_of(page: logbook.LogPage) -> List<PaperLine> {
  page.lines.map(it => PaperLine {
    event: it.event,
    mark: it.mark,
    kind: it.kind,
    track: it.track,
    customer: it.customer,
  })
}

fn Paper.log_of(self, firm: Int) -> List<PaperLine> {
  var lines = List<PaperLine>()
  for (line, car) in @log {
    if car.firm != firm { continue }
    unnamed = PaperLine { ..line, mark: "Recorded by mistake", kind: "" }
    lines.push(if @mistakes.has(car.stay) { unnamed } else { copy line })
  }

  lines
}

fn Paper.quote_shown(self, request: PaperRequest) -> Quote {
  cars = request.cars.filter(car => not @mistakes.has(car.stay)).map(car => car.shown())
  Quote { ..request.quote, cars }
}

fn Paper.view_of(self, firm: Int) -> Holdings {
  var views = List<TrackView>()
  for at, track in @tracks {
    spots = track.map(car => if car.firm != firm {
      Spot.space
    } else if @is_requested(car.mark) {
      Spot.requested(car.shown())
    } else {
      Spot.own(car.shown())
    })

    if spots.any(spot => spot != :space) { views.push(TrackView { name: track_names[at], spots }) }
  }

  Holdings { customer: firm_names[firm], rate: in_dollars(@rate), tracks: views }
}

// The open ones come first, from the oldest, and then a page of the rest, from the newest.
fn Paper.compare_requests(self, firm: Firm, made: [PaperRequest]) {
  listed = requests_of(firm)
  ended = made.filter(request => not request.is_open()).reversed()
  expected = made.filter(request => request.is_open()) + ended[..min(ended.size, 20)]
  expect (listed.open + listed.ended).map(
    shown => (shown.number, copy shown.quote, shown.mistakes, stage_of(shown.progress))
  )
    == expected.map(request => {
      quote = @quote_shown(request)
      (request.number, copy quote, request.quote.cars.size - quote.cars.size, request.stage)
    })

  expect listed.ended.map(shown => copy shown.pulled_with)
    == expected[listed.open.size..].map(request => {
      together = made.filter(other => request.pull is not none and other.pull == request.pull)
      together.map(other => other.number).filter(number => number != request.number)
    })
}

fn stage_of(progress: requests.Progress) -> Stage {
  match progress {
    :waiting => :waiting
    :working => :working
    :done(_, moved, fee) => :done(moved, fee.units / 100)
    :canceled(..) => :canceled
  }
}

fn empty_yard() -> Real {
  boss = signed_in("admin")
  firms: List<Firm> = [add_firm(boss, firm_names[0], "ann"), add_firm(boss, firm_names[1], "bo")]

  // The last track is added first, so that only their names can put them in order.
  track_ids = track_names.reversed().map(name => add_track(boss, name, capacity)).reversed()
  Real { tracks: track_ids, firms, boss }
}

test "the server agrees with a yard that's kept on paper" (steps: [Step; 66], last_pull: [u8; 6]?)
    with scenarios {
  set_time_limit(2m)
  play(() => {
    real = empty_yard()
    var paper = Paper {}
    for i in 0..15 {
      paper.arrive(real, i % 3, i / 2 % 2, kinds[i % 5 / 2], paper.new_mark())
    }

    for step in steps {
      paper.apply(real, step)
      paper.compare(real)
    }

    // Every request that's still open is then worked, so that each quote is checked.
    for at in 0..paper.requests.size { paper.act(real, at, :finish) }
    for id in copy paper.pulls { paper.end_pull(real, id, is_finished: true) }
    if last_pull is some(cars) {
      for car in cars { paper.apply(real, :ask_one(car)) }
      paper.start_pull(real, paper.open_requests())
      for id in copy paper.pulls { paper.end_pull(real, id, is_finished: true) }
    }

    for at in 0..paper.requests.size {
      for action in [Action.start, Action.finish] { paper.act(real, at, action) }
    }

    paper.compare(real)
  })
}

// One track's cars share three marks, so each mark is soon used again. A car is asked for at once,
// and its request is canceled or done.
type Mixup =
  | arrive(mark: OneOfThree, firm: OneOfTwo, kind: OneOfThree)
  | remove_front(was_there: Bool)
  | correct(place: u8, mark: OneOfThree?, firm: OneOfTwo?, kind: OneOfThree)
  | ask(car: u8, is_canceled: Bool)

fn Paper.mix_up(edit self, real: Real, step: Mixup) {
  match step {
    :arrive(number, firm, kind) => if not @has_any(0, ["CAR {number}"]) {
      @arrive(real, 0, firm, kinds[kind], "CAR {number}")
    }
    :remove_front(was_there) => @remove_front(real, 0, was_there)
    :correct(place, number, firm, kind) => if not @tracks[0].is_empty() {
      at = Int(place) % @tracks[0].size
      car = copy @tracks[0][at]
      mark = number.map(it => "CAR {it}") else copy car.mark
      @correct(real, 0, at, PaperCar { ..car, mark, kind: kinds[kind], firm: firm else car.firm })
    }
    :ask(car, is_canceled) => if not @tracks[0].is_empty() {
      @apply(real, :ask_one(car))
      actions: List<Action> = if is_canceled { [:cancel] } else { [:start, :finish] }
      for action in actions { @act(real, @requests.size - 1, action) }
    }
  }
}

test "a mistaken car is hidden for good, and no other is, however its mark is used again" (
  steps: [Mixup; 40],
) with scenarios {
  set_time_limit(2m)
  play(() => {
    real = empty_yard()
    var paper = Paper {}
    for i in 0..3 { paper.arrive(real, 0, 0, kinds[i], "CAR {i}") }
    for step in steps {
      paper.mix_up(real, step)
      paper.compare(real)
    }
  })
}
