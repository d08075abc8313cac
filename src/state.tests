// These tests break each rule on purpose. The mutations never do, so nothing else would notice if a
// rule were weakened or removed.

// Grain's cars A1 and A3 are on East, with Oil's B2 between them. Its A7 is on North, between B6
// and B8. West is empty.
fn sample_state() -> State {
  var sample = State {}
  sample.tracks.insert("west", Track { name: "West", capacity: 9 })
  for id in ["grain", "oil"] {
    sample.customers.insert(id, Private(id, Customer { name: id }))
  }

  sample.employers.insert("ann", "grain")
  set_cars(edit sample, "A1 B2 A3")
  set_cars(edit sample, "B6 A7 B8", track: "north")
  sample
}

// A boxcar, which is Grain's if its mark begins with A.
fn car_marked(mark: Str) -> StoredCar {
  Private(if mark.starts_with("A") { "grain" } else { "oil" }, Car { mark, kind: :boxcar })
}

// Replaces the cars on a track, from the front, and logs that.
fn set_cars(edit db: State, marks: Str, track: Str = "east") {
  cars = marks.words().list().map(car_marked)
  for stored in cars_on(db.tracks.get(track)) { add_entry(edit db, :departed, stored, track) }
  for stored in cars { add_entry(edit db, :arrived, stored, track) }
  db.tracks.put(track, Track { name: track, capacity: 9, cars })
}

fn entry_for(event: Event, stored: StoredCar, track: Str) -> Private<Entry> {
  Private(stored.owner, Entry { at: Moment.epoch(), event, car: opened(stored), track, by: "boss" })
}

fn add_entry(edit db: State, event: Event, stored: StoredCar, track: Str) {
  db.log.insert("{db.log.size()}", entry_for(event, stored, track))
}

// Returns the name of the rule that this edit breaks, or "" if it's allowed. "boss" is a
// yardmaster.
fn broken_rule(user_id: Str, make_edit: fn(edit State), before: State = sample_state()) -> Text {
  role = if user_id == "boss" { Role.yardmaster } else { Role.customer }
  var after = copy before, tx = saved_state.fake_tx(user_id, Moment.epoch(), role.rank())
  make_edit(edit after)
  rule_between(before, after, edit tx)
}

fn rule_between(before: State, after: State, edit tx: saved_state.Tx) -> Text {
  saved_state.run_rules(before, after, edit tx)
  if tx.broken_rule is some(rule) { "{rule.text()}" } else { "" }
}

test "only a yardmaster sets someone else's name" {
  expect broken_rule(each("ann", "boss"), db => db.names.put("ann", "Ann")) == ""
  expect broken_rule("bo", db => db.names.put("ann", "Ann"))
    == "only a yardmaster sets someone else's name"
}

test "only a yardmaster changes the yard" {
  rule = "only a yardmaster changes the yard"
  expect broken_rule("boss", db => db.tracks.remove("west")) == ""
  expect broken_rule("ann", db => db.tracks.remove("west")) == rule
  expect broken_rule("ann", db => { db.rate = 0 }) == rule
  expect broken_rule("ann", db => db.employers.put("ann", "oil")) == rule
  expect broken_rule("ann", db => db.records.put("r", [])) == rule
  expect broken_rule("ann", db => db.customers.put("new", Private("new", Customer { name: "New" })))
    == rule
}

test "a customer isn't removed, and can read its own name" {
  (rule, renamed) =
    ("a customer isn't removed, and can read its own name", Customer { name: "Corn" })
  expect broken_rule("boss", db => db.customers.put("grain", Private("grain", renamed))) == ""
  expect broken_rule("boss", db => db.customers.put("grain", Private("oil", renamed))) == rule
  expect broken_rule("boss", db => db.customers.remove("grain")) == rule
}

test "a character makes no difference to a name just if it's some kind of space" {
  for code in 0..=0xffff {
    c = Char.of(code) else continue
    is_space = c.is_space() or c is '\u{200b}'..='\u{200d}' | '\u{2060}' | '\u{feff}'
    expect (code, name_key("{c}Track{c}{c}1{c}") == name_key("track 1")) == (code, is_space)
  }
}

test "no customer or track is given another's name, but twins from before can keep theirs" {
  rule = "no customer or track is given another's name"
  (oil, west) = (Customer { name: "O\u{a0}il" }, Track { name: "We\tst", capacity: 9 })
  id: Text = each("grain", "new")
  expect broken_rule("boss", db => db.customers.put(id, Private(id, oil))) == rule
  expect broken_rule("boss", db => db.tracks.put("new", west)) == rule

  var twins = sample_state()
  twins.tracks.put("new", west)
  wider = Track { ..west, capacity: 10 }
  expect broken_rule("boss", db => db.tracks.put("new", wider), before: twins) == ""
  expect broken_rule(
    "boss",
    db => db.tracks.put("new", Track { ..west, name: "West" }),
    before: twins,
  ) == rule
}

test "no yardmaster or admin works for a customer" {
  (role, had_company) = (each(Role.all), each(true, false))
  var tx = saved_state.fake_tx("boss", Moment.epoch(), Role.admin.rank())
  id = members.add_account(edit tx, "cy@example.com", members.no_password(), database).id
  members.set_role(edit tx, id, role.rank(), members.allowed_by_app(), database)
  var after = sample_state()
  after.employers.put(id, "oil")
  before = if had_company { copy after } else { sample_state() }
  expect rule_between(before, after, edit tx)
    == if role is :customer { "" } else { "no yardmaster or admin works for a customer" }
}

test "each car is one of the customers'" {
  stray = Private("nobody", Car { mark: "C1", kind: :boxcar })
  expect broken_rule("boss", db => {
    add_entry(edit db, :arrived, stray, "West")
    db.tracks.put("west", Track { name: "West", capacity: 9, cars: [copy stray] })
  }) == "each car is one of the customers'"
}

test "a track isn't removed while it holds cars" {
  expect broken_rule("boss", db => db.tracks.remove("east"))
    == "a track isn't removed while it holds cars"
}

test "cars come and go in track order" {
  expect broken_rule(
    "boss",
    db => set_cars(edit db, each("B4 A5 A1 B2 A3", "B2 A3", "", "A1 A4 A3")),
  ) == ""
  out_of_order = each("A1 B2 A3 B4", "A1 B4 B2 A3", "B2 A1 A3", "A3 B2 A1", "A1 A3", "A1 B2")
  expect broken_rule("boss", db => set_cars(edit db, out_of_order))
    == "cars come and go in track order"
}

test "no two cars have the same mark" {
  expect broken_rule("boss", db => set_cars(edit db, "B2 A1 B2 A3"))
    == "no two cars have the same mark"

  // The store refuses a change that leaves two rows with a unique key.
  tracks = sample_state().tracks
  expect tracks.has_conflict("west", Track { name: "West", capacity: 9, cars: [car_marked("A1")] })
  expect not tracks.has_conflict("west", Track {
    name: "West",
    capacity: 9,
    cars: [car_marked("A9")],
  })
}

test "the log is never edited" {
  expect broken_rule("boss", db => db.log.put("0", entry_for(:arrived, car_marked("A9"), "east")))
    == "the log is never edited"
  expect broken_rule("boss", db => db.log.remove("0")) == "the log is never edited"
}

// The rule that's broken if A1 leaves East, and this is what's logged.
fn broken_by_entry(event: Event, stored: StoredCar, track: Str) -> Text {
  broken_rule("boss", db => {
    db.tracks.put("east", Track {
      name: "east",
      capacity: 9,
      cars: [car_marked("B2"), car_marked("A3")],
    })

    add_entry(edit db, event, stored, track)
  })
}

test "the log names each car that comes or goes, and its track" {
  (rule, gone) = ("the log names each car that comes or goes, and its track", car_marked("A1"))
  expect broken_by_entry(:departed, gone, "east") == ""
  expect broken_by_entry(:arrived, gone, "east") == rule
  expect broken_by_entry(:departed, gone, "north") == rule
  another = each(
    car_marked("A3"),
    Private("oil", opened(gone)),
    Private("grain", Car { mark: "A1", kind: :reefer }),
  )
  expect broken_by_entry(:departed, another, "east") == rule
  expect broken_rule("boss", db => add_entry(edit db, :departed, gone, "east")) == rule
  expect broken_rule("boss", db => db.tracks.put("east", Track { name: "east", capacity: 9 }))
    == rule
}

// ## Requests

// A request of Grain's. `quoted` is how many cars its quote charges for.
fn request_for(marks: Str, status: Status, quoted: Size = 2) -> Private<Request> {
  cars = marks.words().list().map(mark => Car { mark, kind: :boxcar })
  quote = Quote { cars, moved: quoted, rate: 75 }
  terms = Terms { quote, any_of: [], note: "", asked_by: "ann", asked_at: Moment.epoch() }
  Private("grain", Request { terms, status })
}

// Saves Grain's first request.
fn set_request(edit db: State, marks: Str, status: Status = :waiting, quoted: Size = 2) {
  db.requests.put(("grain", 1), request_for(marks, status, quoted: quoted))
}

fn with_request(marks: Str, status: Status = :waiting) -> State {
  var sample = sample_state()
  set_request(edit sample, marks, status: status)
  sample
}

// Saves a new request for A3, which says that it was made by this person at this time.
fn sign_request(edit db: State, asked_by: Text, asked_at: Moment) {
  terms = Terms { ..opened(request_for("A3", :waiting)).terms, asked_by, asked_at }
  db.requests.put(("grain", 1), Private("grain", Request { terms }))
}

const canceled = Status.canceled(Cancellation { at: Moment.epoch(), by: "ann", reason: "" })

test "only its customer or a yardmaster makes or changes a request" {
  rule = "only its customer or a yardmaster makes or changes a request"
  asker: Text = each("ann", "boss")
  expect broken_rule(asker, db => sign_request(edit db, asker, Moment.epoch())) == ""
  expect broken_rule("bo", db => set_request(edit db, "A3")) == rule
  expect broken_rule(
    "bo",
    db => set_request(edit db, "A3", status: canceled),
    before: with_request("A3"),
  ) == rule
}

test "a request that was saved with one type or none reads as it did" {
  terms = opened(request_for("A3", :waiting)).terms
  boxcars = AnyOf { kind: :boxcar, count: 200 }
  (saved, any_of): (AnyOf?, List<AnyOf>) = each((none, []), (boxcars, [boxcars]))
  asked_at = Moment.epoch() + 1h
  old_terms = TermsV1 { quote: terms.quote, any_of: saved, note: "Soon", asked_by: "ann", asked_at }
  expect Terms.upgrade(old_terms) == Terms { ..terms, any_of, note: "Soon", asked_at }
}

test "a request keeps its terms, and ends once" {
  rule = "a request keeps its terms, and ends once"
  expect broken_rule(
    "ann",
    db => set_request(edit db, "A3", status: canceled),
    before: with_request("A3"),
  ) == ""
  expect broken_rule("ann", db => set_request(edit db, "A3", status: canceled)) == rule
  expect broken_rule("ann", db => set_request(edit db, "A1"), before: with_request("A3")) == rule
  expect broken_rule("ann", db => set_request(edit db, "A3"), before: with_request("A3", canceled))
    == rule
}

test "a request says who made or canceled it, and when it was made and ended" {
  rule = "a request says who made or canceled it, and when it was made and ended"
  other_time = Moment.epoch() + each(-1ms, 1ms)
  (by, at): (Text, Moment) =
    each(("grain", Moment.epoch()), ("boss", Moment.epoch()), ("ann", other_time))
  expect broken_rule("ann", db => sign_request(edit db, by, at)) == rule

  cancellation = Status.canceled(Cancellation { at, by, reason: "" })
  expect broken_rule(
    "ann",
    db => set_request(edit db, "A3", status: cancellation),
    before: with_request("A3"),
  ) == rule

  expect broken_rule("boss", db => {
    set_request(edit db, "A3", status: :done(Receipt { at: other_time, moved: 2, fee: 150 }))
    set_cars(edit db, "A1 B2")
  }, before: with_request("A3", working)) == rule
}

test "a requested car is in the yard, and is that customer's" {
  rule = "a requested car is in the yard, and is that customer's"
  (mark, blockers): (Str, Size) = each(("B2", 1), ("A9", 0))
  expect broken_rule("ann", db => set_request(edit db, mark, quoted: blockers)) == rule
  expect broken_rule("boss", db => set_cars(edit db, "B2 A3"), before: with_request("A1")) == rule
  expect broken_rule("boss", db => set_cars(edit db, "B2 A3"), before: with_request("A1", canceled))
    == ""
}

test "a quote counts the cars that are in the way, at the yard's rate" {
  rule = "a quote counts the cars that are in the way, at the yard's rate"
  (marks, blockers) = each(("A1", 0), ("A3", 2), ("A1 A3", 1), ("A7", 1), ("A3 A7", 3))
  quoted = each(0..=4)
  expect broken_rule("ann", db => set_request(edit db, marks, quoted: quoted))
    == if quoted == blockers { "" } else { rule }

  var cheaper = sample_state()
  cheaper.rate = 50
  expect broken_rule("ann", db => set_request(edit db, "A3"), before: cheaper) == rule
}

// ## Work

fn working_on(track_ids: List<Text>) -> Status {
  :working(Work { started_at: Moment.epoch(), track_ids })
}

const working = working_on(["east"])

fn done(moved: Size, fee: Usd, record_id: Text? = "r") -> Status {
  :done(Receipt { at: Moment.epoch(), moved, fee, record_id })
}

// Each stretch is a place in `three_keys`, and then its two ends.
fn set_aside(track: TrackName, marks: Str, stretches: [(Int, Size, Size)]) -> SetAside {
  SetAside {
    track,
    cars: marks.words().list().map(car_marked),
    stretches: Map.of(stretches, ((i, from, to)) => (copy three_keys[i], Stretch { from, to })),
  }
}

fn moved_for_a3() -> SetAside { set_aside("east", "A1 B2", [(0, 0, 2)]) }

// Finishes the request for A3, which was quoted at $150, and leaves these cars on East.
fn finish(edit db: State, left: Str, moved: Size = 2, fee: Usd = 150) {
  set_request(edit db, "A3", status: done(moved, fee))
  db.records.put("r", [moved_for_a3()])
  set_cars(edit db, left)
}

test "a worked track loses only the fetched cars, and the rest keep their order" {
  (rule, before) = ("cars come and go in track order", with_request("A3", working))
  expect broken_rule("boss", db => finish(edit db, "A1 B2"), before: before) == ""
  expect broken_rule("boss", db => finish(edit db, each("B2 A1", "B2", "B4 A1 B2")), before: before)
    == rule
  expect broken_rule("boss", db => set_cars(edit db, each("B4 A1 B2 A3", "B2 A3")), before: before)
    == rule
}

test "work that has started can't be canceled, and work that hasn't can't be finished" {
  rule = "a request keeps its terms, and ends once"
  expect broken_rule(
    "boss",
    db => set_request(edit db, "A3", status: canceled),
    before: with_request("A3", working),
  ) == rule
  expect broken_rule("boss", db => finish(edit db, "A1 B2 A3"), before: with_request("A3")) == rule
}

test "only a yardmaster works a request" {
  rule = "only a yardmaster works a request"
  expect broken_rule(
    "ann",
    db => set_request(edit db, "A3", status: working),
    before: with_request("A3"),
  ) == rule
  expect broken_rule("ann", db => set_request(edit db, "A3"), before: with_request("A3", working))
    == rule
}

test "nobody pays more than their quote, or for a car that wasn't moved" {
  rule = "nobody pays more than their quote, or for a car that wasn't moved"
  before = with_request("A3", working)
  expect broken_rule("boss", db => finish(edit db, "A1 B2", moved: 3, fee: 225), before: before)
    == rule
  expect broken_rule("boss", db => finish(edit db, "A1 B2", moved: 1), before: before) == rule
}

// The rule that's broken by starting work on a request for A1 and A7, with these tracks.
fn broken_by_start(track_ids: Str) -> Text {
  status = working_on(track_ids.words().list().map(id => "{id}"))
  broken_rule(
    "boss",
    db => set_request(edit db, "A1 A7", status: status),
    before: with_request("A1 A7"),
  )
}

test "a crew holds just the tracks that its cars are on" {
  expect broken_by_start(each("east north", "north east")) == ""
  expect broken_by_start(
    each("", "east", "east west", "east north west", "east north east", "east north gone")
  ) == "a crew holds just the tracks that its cars are on"
}

// Whether the store would refuse a second request, beside one for A3.
fn clashes(first: Status, marks: Str, second: Status) -> Bool {
  with_request("A3", first).requests.has_conflict(("grain", 2), request_for(marks, second))
}

test "a car is in one open request, and a track has one crew" {
  expect clashes(each(:waiting, working), "A1 A3", :waiting)
  expect not clashes(each(canceled, done(2, 150)), "A1 A3", :waiting)
  expect clashes(working, "A1", working)
  expect not clashes(working, "A1", :waiting) and not clashes(working, "A7", working_on(["north"]))
}

test "a crew can't let go of a track partway" {
  expect broken_rule(
    "boss",
    db => set_request(edit db, "A1 A7", status: working),
    before: with_request("A1 A7", working_on(["east", "north"])),
  ) == "a crew holds just the tracks that its cars are on"
}

test "a worked track keeps its name and capacity" {
  (name, capacity): (TrackName, Capacity) = each(("South", 9), ("east", 8))
  edited = Track { name, capacity, cars: cars_on(sample_state().tracks.get("east")) }
  expect broken_rule("boss", db => db.tracks.put("east", edited), before: with_request("A3")) == ""
  expect broken_rule(
    "boss",
    db => db.tracks.put("east", edited),
    before: with_request("A3", working),
  ) == "a worked track keeps its name and capacity"
}

test "a finished request's cars have left the yard" {
  before = with_request("A3", working)
  expect broken_rule("boss", db => finish(edit db, "A1 B2 A3"), before: before)
    == "finishing takes a request's cars off its crew's tracks"
  expect broken_rule("boss", db => {
    finish(edit db, "A1 B2")
    set_cars(edit db, "A3", track: "west")
  }, before: before) == "a finished request's cars have left the yard"
}

const billing =
  "a receipt counts the cars that were in the way, and charges for them up to the quote"

test "a receipt counts the cars that were in the way, and charges for them up to the quote" {
  (moved, fee): (Size, Usd) = each((9, 150), (3, 150), (1, 75), (2, 0), (2, 149.99))
  expect broken_rule(
    "boss",
    db => finish(edit db, "A1 B2", moved: moved, fee: fee),
    before: with_request("A3", working),
  ) == billing
}

// Only B2 and B6 are in the way, though B2 is behind one of the request's cars and B8 is behind
// all.
test "a receipt counts each track, and no car that's fetched or that stays where it is" {
  quoted: Size = each(1, 2, 4)
  var before = sample_state()
  set_request(edit before, "A1 A3 A7", status: working_on(["east", "north"]), quoted: quoted)
  moved: Size = each(0..=4)
  broken = broken_rule("boss", db => {
    set_request(
      edit db,
      "A1 A3 A7",
      status: done(moved, Usd(75) * min(moved, quoted)),
      quoted: quoted,
    )
    set_cars(edit db, "B2")
    set_cars(edit db, "B6 B8", track: "north")
    db.records.put("r", [
      set_aside("east", "B2", [(0, 0, 1)]),
      set_aside("north", "B6", [(0, 0, 1)]),
    ])
  }, before: before)

  expect broken == if moved == 2 { "" } else { billing }
}

// ## Pulls

// Grain's first request is for A3 and its second for A1 and A7, and Oil's first is for B8. Each was
// quoted for two cars.
const three_keys: List<RequestKey> = [("grain", 1), ("grain", 2), ("oil", 1)]

fn set_statuses(edit db: State, statuses: [Status]) {
  for i, marks in ["A3", "A1 A7", "B8"] {
    db.requests.put(
      three_keys[i],
      Private(three_keys[i].0, opened(request_for(marks, statuses[i]))),
    )
  }
}

fn set_pull(edit db: State, track_ids: Str = "east north", moves_done: Size = 0) {
  ids = track_ids.words().list().map(id => "{id}")
  db.pulls.put("p", Work { started_at: Moment.epoch(), track_ids: ids, moves_done })
}

const pulled = Status.in_pull("p")

fn with_statuses(statuses: [Status], track_ids: Str = "east north") -> State {
  var sample = sample_state()
  set_statuses(edit sample, statuses)
  if statuses.has(pulled) { set_pull(edit sample, track_ids: track_ids) }
  sample
}

// The rule that's broken by going from one set of statuses to another. The pull then holds these
// tracks, or has ended if there are none.
fn broken_by_step(was: [Status], now: [Status], track_ids: Str, user_id: Str = "boss") -> Text {
  broken_rule(user_id, db => {
    set_statuses(edit db, now)
    if track_ids == "" { db.pulls.remove("p") } else { set_pull(edit db, track_ids: track_ids) }
  }, before: with_statuses(was))
}

const waiting = Status.waiting
const all_waiting = [waiting, waiting, waiting]
const two_pulled = [pulled, pulled, waiting]
const all_pulled = [pulled, pulled, pulled]

test "a pull starts and stops whole" {
  rule = "a pull starts, stops and finishes whole"
  expect broken_by_step(all_waiting, each(two_pulled, all_pulled), "east north") == ""
  expect broken_by_step(all_pulled, all_waiting, "") == ""

  expect broken_by_step(all_waiting, each(all_waiting, [waiting, pulled, waiting]), "east north")
    == rule
  expect broken_by_step(all_waiting, all_pulled, "") == rule
  expect broken_by_step(two_pulled, all_pulled, "east north") == rule
  expect broken_by_step(all_pulled, two_pulled, each("east north", "")) == rule
  expect broken_by_step(all_pulled, all_pulled, "") == rule
}

test "a request in a pull isn't canceled or worked alone" {
  expect broken_by_step(all_pulled, [each(canceled, working), waiting, waiting], "")
    == "a request keeps its terms, and ends once"
}

test "only a yardmaster works a pull" {
  rule = "only a yardmaster works a request"
  expect broken_by_step(all_waiting, two_pulled, "east north", user_id: "ann") == rule
  expect broken_by_step(two_pulled, all_waiting, "", user_id: "ann") == rule
  for (user_id, broken) in [("ann", rule), ("boss", "")] {
    expect broken_rule(
      user_id,
      db => set_pull(edit db, moves_done: 1),
      before: with_statuses(two_pulled),
    ) == broken
  }
}

test "a pull holds just the tracks that its cars are on, until it ends" {
  expect broken_by_step(
    each(all_waiting, all_pulled),
    all_pulled,
    each("east", "east north west", "east north east"),
  ) == "a crew holds just the tracks that its cars are on"
  expect broken_rule(
    "boss",
    db => set_cars(edit db, "B4 A1 B2 A3"),
    before: with_statuses(all_pulled),
  ) == "cars come and go in track order"
}

test "a pull doesn't share a track with another crew" {
  lone = working_on(["north"])
  both = [pulled, pulled, lone]
  expect broken_by_step(each(two_pulled, [waiting, waiting, lone]), both, "east north")
    == "a track has one crew"

  pulls = with_statuses(two_pulled).pulls
  expect pulls.has_conflict("q", Work { started_at: Moment.epoch(), track_ids: ["north"] })
  expect not pulls.has_conflict("q", Work { started_at: Moment.epoch(), track_ids: ["west"] })
}

fn done_in_pull(moved: Size, fee: Usd, pull_id: Text? = "p") -> Status {
  :done(Receipt { at: Moment.epoch(), moved, fee, pull_id, record_id: "r" })
}

// B2 is in front of Grain's first request. B6 is in front of its second, and of Oil's.
const one_each = done_in_pull(1, 75)

// The rule that's broken by ending the pull of all three like this, with these cars left on East.
fn broken_by_finish(
  statuses: [Status],
  left: Str = "B2",
  on_north: [(Int, Size, Size)] = [(1, 0, 1), (2, 0, 1)],
) -> Text {
  broken_rule("boss", db => {
    set_statuses(edit db, statuses)
    db.pulls.remove("p")
    set_cars(edit db, left)
    set_cars(edit db, "B6", track: "north")
    db.records.put("r", [set_aside("east", "B2", [(0, 0, 1)]), set_aside("north", "B6", on_north)])
  }, before: with_statuses(all_pulled))
}

test "a pull finishes whole, and each receipt names it" {
  rule = "a pull starts, stops and finishes whole"
  expect broken_by_finish([one_each, one_each, one_each]) == ""
  last =
    each(waiting, pulled, done_in_pull(1, 75, pull_id: none), done_in_pull(1, 75, pull_id: "q"))
  expect broken_by_finish([one_each, one_each, last]) == rule
  expect broken_by_step(all_pulled, [one_each, pulled, pulled], "east north") == rule
}

test "a pull takes out just its requests' cars" {
  all_done = [one_each, one_each, one_each]
  expect broken_by_finish(all_done, left: each("", "B2 A3", "B4 B2"))
    == "cars come and go in track order"
  expect broken_by_finish(all_waiting) == "cars come and go in track order"
  expect broken_by_step(all_pulled, all_done, "")
    == "finishing takes a request's cars off its crew's tracks"
}

test "a car that a pull sets aside counts for each customer's oldest request behind it" {
  var statuses = [one_each, one_each, one_each]
  (moved, fee): (Size, Usd) = each((0, 0), (2, 150), (2, 75), (1, 0))
  statuses[each(0..3)] = done_in_pull(moved, fee)
  expect broken_by_finish(statuses)
    == "a car that a pull sets aside counts for each customer's oldest request behind it"
}

// ## The cars that were moved

const listing = "a request lists as many cars as were moved for it, each set aside and none twice"

// The rule that's broken by finishing the request for A3 with this record.
fn broken_by_record(record: List<SetAside>) -> Text {
  broken_rule("boss", db => {
    finish(edit db, "A1 B2")
    db.records.put("r", record)
  }, before: with_request("A3", working))
}

test "a record of moved cars is never edited" {
  var before = sample_state()
  before.records.put("r", [moved_for_a3()])
  rule = "a record of moved cars is never edited"
  expect broken_rule("boss", db => db.records.put("r", []), before: before) == rule
  expect broken_rule("boss", db => db.records.remove("r"), before: before) == rule
}

test "a finished request has a new record, and nothing else does" {
  var before = with_request("A3", working)
  before.records.put("earlier", [moved_for_a3()])
  record_id: Text? = each(none, "missing", "earlier")
  expect broken_rule("boss", db => {
    set_request(edit db, "A3", status: done(2, 150, record_id: record_id))
    set_cars(edit db, "A1 B2")
  }, before: before) == listing

  expect broken_rule("boss", db => db.records.put("r", [moved_for_a3()])) == listing
}

test "a record has the cars that were set aside, in order, under their track's name" {
  expect broken_by_record([moved_for_a3()]) == ""
  marks = each("B2 A1", "A1 A1", "A1 A3", "A1 B6", "A1 B2 A3")
  expect broken_by_record([set_aside("east", marks, [(0, 0, 2)])]) == listing
  expect broken_by_record([set_aside("north", "A1 B2", [(0, 0, 2)])]) == listing
  expect broken_by_record([]) == listing
}

test "a list has just as many lines as its request's cars moved" {
  stretches: List<(Int, Size, Size)> =
    each([], [(0, 0, 1)], [(0, 1, 3)], [(0, 2, 0)], [(0, 0, 2), (2, 0, 2)])
  expect broken_by_record([set_aside("east", "A1 B2", stretches)]) == listing
  expect broken_by_finish([one_each, one_each, one_each], on_north: [(1, 0, 1)]) == listing
}

test "a pull lists no car twice for one customer" {
  expect broken_rule("boss", db => {
    set_statuses(edit db, [one_each, one_each, one_each])
    db.pulls.remove("p")
    set_cars(edit db, "B2")
    set_cars(edit db, "B6", track: "north")
    db.records.put("r", [
      set_aside("east", "B2", [(0, 0, 1), (1, 0, 1)]),
      set_aside("north", "B6", [(2, 0, 1)]),
    ])
  }, before: with_statuses(all_pulled)) == listing
}
