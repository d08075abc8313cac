// Plays generated days against the server and against a yard that's kept on paper, which shares no
// code with it. They have to refuse the same steps, and agree on every track and every dollar.
import calls { Edit, Seen }
import server/scenarios { TestClient }
import /share/money
import /share/quotes { Order }
import ./account { signed_in }
import ./charges
import ./customers { Firm, add_firm }
import ./gate { bring_in, marks_on }
import ./main { play }
import ./requests { placing }
import ./tracks { add_track }
import ./work

// There are two tracks and two customers.
type OneOfTwo = Int where 0 <= it <= 1
type Action = start | stop | finish | cancel

// The bits of `cars` choose from the customer's cars, and `which` chooses a request.
type Step =
  | arrive(track: OneOfTwo, firm: OneOfTwo)
  | depart(track: OneOfTwo)
  | ask(firm: OneOfTwo, cars: u8)
  | act(which: u8, action: Action)
  | set_rate(dollars: u8)

const capacity = 6

data PaperCar { mark: Text, firm: Int }
type Stage = waiting | working | ended

data PaperRequest {
  firm: Int,
  number: Int,
  marks: List<Text>,
  rate: Int,
  quoted: Int,
  stage: Stage = :waiting,
}

type Paper {
  tracks: List<List<PaperCar>> = [[], []],
  requests: List<PaperRequest> = [],
  rate: Int = 75,
  owed: List<Int> = [0, 0],
  arrivals: Int = 0,
}

type Real { boss: TestClient, firms: List<Firm>, tracks: List<Text> }

fn Paper.is_requested(self, mark: Str) -> Bool {
  @requests.any(request => request.stage != :ended and request.marks.has(mark))
}

fn Paper.has_any(self, track: Int, marks: [Text]) -> Bool {
  @tracks[track].any(car => marks.has(car.mark))
}

fn Paper.is_worked(self, track: Int) -> Bool {
  @requests.any(request => request.stage == :working and @has_any(track, request.marks))
}

// Takes cars off each track until none of these is left on it, and puts the others back. Returns
// how many others there were.
fn Paper.fetch(edit self, marks: [Text]) -> Int {
  var moved = 0
  for track in 0..2 {
    var lead = List<PaperCar>()
    while @has_any(track, marks) {
      car = @tracks[track].remove(0)
      if not marks.has(car.mark) { lead.push(car) }
    }

    moved += lead.size
    while lead.pop() is some(car) { @tracks[track].insert(0, car) }
  }

  moved
}

// Makes the call, and expects a refusal in words unless the paper allows it.
fn goes_through(is_allowed: Bool, call: fn() fails calls.CallError) -> Bool {
  call() catch refusal {
    expect refusal.kind is :invalid and not is_allowed
    return false
  }

  expect is_allowed
  true
}

fn Paper.arrive(edit self, real: Real, track: Int, firm: Int) {
  @arrivals += 1
  mark: Text = "CAR {@arrivals}"
  has_room = @tracks[track].size < capacity and not @is_worked(track)
  if goes_through(
    has_room,
    () => bring_in(real.boss, real.tracks[track], real.firms[firm].id, :boxcar, [copy mark]),
  ) {
    @tracks[track].insert(0, PaperCar { mark, firm })
  }
}

fn Paper.depart(edit self, real: Real, track: Int) {
  mark = @tracks[track].first()?.mark else ""
  is_free = mark != "" and not @is_requested(mark) and not @is_worked(track)
  if goes_through(
    is_free,
    () => real.boss.send(Server.gate.depart(real.tracks[track], Seen.of(mark))),
  ) {
    _ = @tracks[track].remove(0)
  }
}

fn Paper.ask(edit self, real: Real, firm: Int, bits: u8) {
  var marks = List<Text>()
  for i, car in @tracks.flatten().filter(it => it.firm == firm and not @is_requested(it.mark)) {
    if (bits >> (i % 8)) & 1 == 1 { marks.push(car.mark) }
  }

  if marks.is_empty() { return }
  number = real.firms[firm].clerk.send(placing(real.firms[firm], Order { picks: marks }))
  var trial = copy self
  @requests.push(PaperRequest { firm, number, rate: @rate, quoted: trial.fetch(marks), marks })
}

fn Paper.act(edit self, real: Real, at: Int, action: Action) {
  request = copy @requests[at]
  (boss, id, number) = (real.boss, real.firms[request.firm].id, request.number)
  attempt = boss.send(Server.work.sheet(id, number)).attempt
    else work.Attempt { customer_id: id, number, started_at: Moment.epoch() }
  is_clear = [0, 1].all(track => not (@has_any(track, request.marks) and @is_worked(track)))
  (is_waiting, is_working) = (request.stage == :waiting, request.stage == :working)
  is_done = match action {
    :start => goes_through(is_waiting and is_clear, () => boss.send(Server.work.start(id, number)))
    :stop => goes_through(is_working, () => boss.send(Server.work.stop(attempt)))
    :finish => goes_through(is_working, () => boss.send(Server.work.finish(attempt)))
    :cancel => goes_through(is_waiting, () => boss.send(Server.requests.cancel(id, number, "")))
  }

  if not is_done { return }
  @requests[at].stage = match action {
    :start => :working
    :stop => :waiting
    else => :ended
  }

  if action == :finish {
    moved = @fetch(request.marks)
    @owed[request.firm] += request.rate * min(request.quoted, moved)
  }
}

fn Paper.apply(edit self, real: Real, step: Step) {
  match step {
    :arrive(track, firm) => @arrive(real, track, firm)
    :depart(track) => @depart(real, track)
    :ask(firm, bits) => @ask(real, firm, bits)
    :act(which, action) => if not @requests.is_empty() {
      @act(real, Int(which) % @requests.size, action)
    }
    :set_rate(dollars) => {
      _ = real.boss.send(Server.charges.set_rate(Edit.of(in_dollars(@rate), in_dollars(dollars))))
      @rate = dollars
    }
  }
}

fn in_dollars(amount: Int) -> money.Rate { money.Usd.units(amount * 100) }

fn Paper.compare(self, real: Real) {
  for i in 0..2 {
    expect marks_on(real.boss, real.tracks[i]) == @tracks[i].map(car => copy car.mark)
    statement = real.boss.send(Server.charges.of_customer(real.firms[i].id, none))
    expect statement.charges.sum(charge => charge.fee).units == @owed[i] * 100
  }
}

test "the server agrees with a yard that's kept on paper" (steps: [Step; 30]) with scenarios {
  set_time_limit(2m)
  play(() => {
    boss = signed_in("admin")
    firms: List<Firm> = [add_firm(boss, "Grain", "ann"), add_firm(boss, "Oil", "bo")]
    real = Real {
      tracks: [add_track(boss, "East", capacity), add_track(boss, "West", capacity)],
      firms,
      boss,
    }

    var paper = Paper {}
    for i in 0..8 { paper.arrive(real, i % 2, i / 2 % 2) }
    for step in steps { paper.apply(real, step) }
    paper.compare(real)

    // Every request that's still open is then worked, so that each quote is checked.
    for at in 0..paper.requests.size { paper.act(real, at, :finish) }
    for at in 0..paper.requests.size {
      for action in [Action.start, Action.finish] { paper.act(real, at, action) }
    }

    paper.compare(real)
  })
}
