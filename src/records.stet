// The record of the cars that a crew has set aside, and of which count for each of its requests.
// `lines` gives each car on each of the crew's tracks as the request that fetches it, as
// pull_counts does. A request that's worked alone is the only one in its lines.
import server/backend { Staff }
import /share/blocking
import /share/cars { Car }
import ./pull_counts
import ./pull_sheet
import ./state { RequestKey, SetAside, State, StoredCar, Stretch, Track }
import ./tracks

// `db` has the tracks as the crew found them.
pub fn for_request(staff: Staff, db: State, key: RequestKey, track_ids: [Text]) -> List<SetAside> {
  spec cars = db.request(key)?.terms.quote.cars else []
  claim if succeeds { is_record_alone(db, key, track_ids, result) }
  claim if succeeds { line_count(result, key) == db.blockers(track_ids, cars) }

  lines = pull_sheet.lines_on(staff, db, [copy key], track_ids)
  record = for_tracks(db, track_ids, lines)
  proof as_many_as_counted(db, track_ids, lines, record, key)
  proof all_count_when_alone(db, track_ids, lines, key, cars)
  record
}

pub fn for_tracks(db: State, track_ids: [Text], lines: [List<RequestKey?>]) -> List<SetAside> {
  claim if succeeds { is_record(db, track_ids, lines, result) }

  var record = List<SetAside>()
  for i, track_id in track_ids {
    invariant is_record(db, track_ids[..i], lines, record)

    record.push(on_track(tracks.saved(db, track_id), lines[i]))
  }

  record
}

fn on_track(track: Track, line: [RequestKey?]) -> SetAside {
  require line.size == track.cars.size
  claim is_set_aside(track, line, result)

  var stretches = Map<RequestKey, Stretch>()
  for at, fetcher in line {
    invariant every key: RequestKey {
      stretches.get(key) == if line[..at].has(key) { some(stretch_of(line, key)) } else { none }
    }

    key = fetcher else continue
    if not stretches.has(key) { stretches[key] = stretch_of(line, key) }
  }

  deepest = line.find_last_where(fetcher => fetcher is not none) else 0
  moved = SetAside { track: track.name, cars: staying(track.cars, line, deepest), stretches }
  prove every key: RequestKey {
    identical(moved.listed_for(key), counted_cars(track.cars, line, key))
  } by {
    (from, to) = pull_counts.depths(line, key)
    counted_between(track.cars, line, key, from, to)
    if line.has(key) { stretch_is_a_slice(track.cars, line, from, to, deepest) }
  }

  moved
}

fn stretch_of(line: [RequestKey?], key: RequestKey) -> Stretch {
  (from, to) = pull_counts.depths(line, key)
  Stretch { from: line[..from].count(it => it is none), to: line[..to].count(it => it is none) }
}

// Those of the first `end` cars that aren't fetched.
fn staying(cars: [StoredCar], line: [RequestKey?], end: Size) -> List<StoredCar> {
  require end <= line.size == cars.size
  claim identical(result, staying_between(cars, line, 0, end))

  var found = List<StoredCar>()
  for at in 0..end {
    invariant identical(found, staying_between(cars, line, 0, at))

    if line[at] is none { found.push(cars[at]) }
  }

  found
}

// ## What a record should have

// The record that this request's receipt names.
pub spec fn record_for(db: State, key: RequestKey) -> List<SetAside>? {
  :done(receipt) = (try db.request(key)).status else return none
  db.records.row(try receipt.record_id)
}

pub spec fn only_grow(before: State, after: State) -> Bool {
  every id: Text {
    before.records.row(id) is none or identical(after.records.row(id), before.records.row(id))
  }
}

pub spec fn has_its_count(db: State, key: RequestKey, record: [SetAside]) -> Bool {
  db.request(key)?.status is some(:done(receipt)) and line_count(record, key) == receipt.moved
}

pub spec fn is_record_alone(
  db: State,
  key: RequestKey,
  track_ids: [Text],
  record: [SetAside],
) -> Bool {
  opaque

  any lines: List<List<RequestKey?>> {
    pull_sheet.are_lines(db, [key], track_ids, lines) and is_record(db, track_ids, lines, record)
  }
}

pub spec fn line_count(record: [SetAside], key: RequestKey) -> Int {
  opaque

  record.sum(moved => moved.listed_for(key).size)
}

pub spec fn is_record(
  db: State,
  track_ids: [Text],
  lines: [List<RequestKey?>],
  record: [SetAside],
) -> Bool {
  record.size == track_ids.size <= lines.size and every i in 0..record.size {
    db.tracks.row(track_ids[i]) is some(track) and is_set_aside(track, lines[i], record[i])
  }
}

// It has the track's name, and for each request, just the cars that count for it, from the front.
pub spec fn is_set_aside(track: Track, line: [RequestKey?], moved: SetAside) -> Bool {
  line.size == track.cars.size and moved.track == track.name and every key: RequestKey {
    identical(moved.listed_for(key), counted_cars(track.cars, line, key))
  }
}

pub spec fn counted_cars(cars: [StoredCar], line: [RequestKey?], key: RequestKey) -> [StoredCar] {
  require line.size == cars.size

  range_list(0, line.size).filter(at => pull_counts.counts_for(line, key, at)).map(at => cars[at])
}

// ## What must never happen

// Each car that's listed stood in the crew's way, and wasn't fetched.
pub proof fn only_cars_set_aside(
  track: Track,
  line: [RequestKey?],
  moved: SetAside,
  key: RequestKey,
) {
  require is_set_aside(track, line, moved)
  claim every car in moved.listed_for(key) {
    any at in 0..line.size {
      track.cars[at] == car and blocking.is_in_the_way(line.map(it => it is not none), at)
    }
  }
}

// No car is on a list twice, or on two of one customer's lists.
pub proof fn no_car_listed_twice(
  track: Track,
  line: [RequestKey?],
  moved: SetAside,
  one: RequestKey,
  other: RequestKey,
) {
  require is_set_aside(track, line, moved) and track.cars.all_distinct(car => car)
  claim moved.listed_for(one).all_distinct(car => car)
  claim if one.0 == other.0 and one != other {
    every car in moved.listed_for(one) { not moved.listed_for(other).has(car) }
  }
}

// ## Steps of the proofs

pub proof fn as_many_as_counted(
  db: State,
  track_ids: [Text],
  lines: [List<RequestKey?>],
  record: [SetAside],
  key: RequestKey,
) {
  require is_record(db, track_ids, lines, record) and lines.size == track_ids.size
  claim line_count(record, key) == lines.sum(line => pull_counts.cars_counted(line, key))

  prove every i in 0..record.size {
    record[i].listed_for(key).size == pull_counts.cars_counted(lines[i], key)
  }
}

// Every car in the way counts for a request that's worked alone.
proof fn all_count_when_alone(
  db: State,
  track_ids: [Text],
  lines: [List<RequestKey?>],
  key: RequestKey,
  cars: [Car],
) {
  require pull_sheet.are_lines(db, [key], track_ids, lines)
  require identical(cars, db.request(key)?.terms.quote.cars else [])
  claim lines.sum(line => pull_counts.cars_counted(line, key)) == db.blockers(track_ids, cars)

  prove every i in 0..lines.size {
    pull_counts.cars_counted(lines[i], key)
      == blocking.cars_in_the_way(state.wanted_on(db.tracks.row(track_ids[i])?.cars else [], cars))
  } by {
    alone_on_track(lines[i], key, state.wanted_on(db.tracks.row(track_ids[i])?.cars else [], cars))
  }
}

proof fn alone_on_track(line: [RequestKey?], key: RequestKey, wanted: [Bool]) {
  require line.size == wanted.size
  require every at in 0..line.size {
    line[at] == if wanted[at] { some(key) } else { none }
  }

  claim pull_counts.cars_counted(line, key) == blocking.cars_in_the_way(wanted)

  prove every at in 0..line.size {
    pull_counts.counts_for(line, key, at) == blocking.is_in_the_way(wanted, at)
  }
}

spec fn staying_between(cars: [StoredCar], line: [RequestKey?], from: Int, to: Int) -> [StoredCar] {
  require 0 <= from <= to <= line.size == cars.size

  range_list(from, to).filter(at => line[at] is none).map(at => cars[at])
}

proof fn counted_between(
  cars: [StoredCar],
  line: [RequestKey?],
  key: RequestKey,
  from: Int,
  to: Int,
) {
  require 0 <= from <= to <= line.size == cars.size
  require every at in 0..line.size {
    pull_counts.counts_for(line, key, at) == (from <= at < to and line[at] is none)
  }

  claim identical(counted_cars(cars, line, key), staying_between(cars, line, from, to))

  prove every n in 0..=line.size {
    range_list(0, n).filter(at => pull_counts.counts_for(line, key, at))
      == range_list(from, n.clamp(from, to)).filter(at => line[at] is none)
  }
}

proof fn stretch_is_a_slice(cars: [StoredCar], line: [RequestKey?], from: Int, to: Int, end: Int) {
  require 0 <= from <= to <= end <= line.size == cars.size

  spec all = staying_between(cars, line, 0, end)
  spec first = line[..from].count(it => it is none)
  spec last = line[..to].count(it => it is none)
  claim first <= last <= all.size
    and identical(all[first..last], staying_between(cars, line, from, to))

  prove every n in 0..=end {
    staying_between(cars, line, 0, n).size == line[..n].count(it => it is none)
  }

  staying_joins(cars, line, from, to)
  staying_joins(cars, line, to, end)
}

proof fn staying_joins(cars: [StoredCar], line: [RequestKey?], middle: Int, end: Int) {
  require 0 <= middle <= end <= line.size == cars.size
  claim identical(
    staying_between(cars, line, 0, end),
    staying_between(cars, line, 0, middle) + staying_between(cars, line, middle, end),
  )

  prove range_list(0, end) == range_list(0, middle) + range_list(middle, end)
}
