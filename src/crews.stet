// What a crew does in the same way for a pull and for a request that's worked alone. `keys` are its
// requests. work.stet and pulls.stet have what differs, which is how the work starts and stops, and
// where it's saved.
import calls { Seen }
import server/backend { Staff, Tx }
import server/private_rows { Private }
import /share/cars { Car }
import ./access
import ./fee_counts
import ./fetching { Fetchers }
import ./logbook
import ./records
import ./state { Receipt, Request, RequestKey, SetAside, State, StoredCar, Track, Work }
import ./switch_list
import ./tracks

// ## Ticking off the moves

// The work with this many moves ticked, or none if they're ticked already.
pub fn ticked(staff: Staff, db: State, keys: [RequestKey], work: Work, moves_done: Size) -> Work? {
  if moves_done <= work.moves_done { return none }
  list = switch_list.on_tracks(staff, db, work.track_ids, fetching.cars_of(staff, db, keys))
  if moves_done > switch_list.move_count(list) {
    fail calls.invalid("The list doesn't have that many moves.")
  }

  Work { ..work, moves_done }
}

// Goes back to `moves_done`, from the number that the screen showed as made.
pub fn unticked(work: Work, shown: Seen<Int>, moves_done: Size) -> Work {
  shown.check_unchanged(work.moves_done, "The ticks have just changed. Check them, and try again.")
  Work { ..work, moves_done: min(work.moves_done, moves_done) }
}

// ## Finishing

// Takes the requests' cars off their tracks, records the cars that were set aside, and charges each
// request for those that the record lists for it.
pub fn finish(
  staff: Staff,
  edit db: State,
  edit tx: Tx,
  keys: [RequestKey],
  track_ids: [Text],
  pull_id: Text?,
) {
  spec was = old db

  // Each request is settled by the tracks as the crew found them.
  claim if succeeds {
    any found: List<Fetchers> {
      fetching.are_fetchers_by_track(was, keys, track_ids, found)
        and every key in keys { is_settled(was, db, key, track_ids, found, pull_id, tx.now) }
    }
  }

  // No other request changes, and just these requests' cars leave.
  claim if succeeds {
    db.requests.has_same_origin(was.requests)
      and every key: RequestKey { keys.has(key) or is_same(was, db, key) }
  }

  claim if succeeds {
    db.are_clear(track_ids, was.cars_of(keys)) and every id: Text {
      is_cleared(was.tracks.row(id), db.tracks.row(id), track_ids.has(id), was.cars_of(keys))
    }
  }

  claim if succeeds { logbook.only_grows(was, db) and records.only_grow(was, db) }

  by_track = fetching.fetchers_by_track(staff, db, keys, track_ids)
  record = records.for_tracks(db, track_ids, by_track)
  prove every key: RequestKey {
    records.listed_count(record, key)
      == by_track.sum(fetchers => fee_counts.cars_counted(fetchers, key))
  } by {
    records.as_many_as_counted(db, track_ids, by_track, record, key)
  }

  take_out(staff, edit db, edit tx, track_ids, fetching.cars_of(staff, db, keys))
  record_id = tx.new_id()
  charge(staff, edit db, keys, record, record_id, pull_id, tx.now)
  db.records.insert(record_id, record)
  prove every key in keys {
    is_settled(was, db, key, track_ids, by_track, pull_id, tx.now)
  }
}

fn charge(
  staff: Staff,
  edit db: State,
  keys: [RequestKey],
  record: [SetAside],
  record_id: Text,
  pull_id: Text?,
  now: Moment,
) {
  spec was = old db
  claim if succeeds {
    every key: RequestKey {
      if keys.has(key) {
        is_charged(was, db, key, records.listed_count(record, key), pull_id, now)
      } else {
        is_same(was, db, key)
      }
    }
  }

  claim if succeeds {
    every key in keys { names_record(db, key, record_id) }
  }

  claim if succeeds { db.requests.has_same_origin(was.requests) }

  for done, key in keys {
    invariant every i in 0..done { names_record(db, keys[i], record_id) }
    invariant every other: RequestKey {
      if keys[..done].has(other) {
        is_charged(was, db, other, records.listed_count(record, other), pull_id, now)
      } else {
        is_same(was, db, other)
      }
    }

    request = access.staff_request(staff, db, key)
    moved = records.count_for(record, key)
    fee = request.terms.quote.fee_after(moved)
    receipt = Receipt { at: now, moved, fee, pull_id, record_id }
    prove was.request(key) is some(asked) and identical(asked.terms, request.terms)
    spec earlier = db
    db.requests.put(key, Private(key.0, Request { ..request, status: :done(receipt) }))
    prove is_charged(was, db, key, moved, pull_id, now)
    prove every other: RequestKey { other == key or is_same(earlier, db, other) }
  }
}

fn take_out(staff: Staff, edit db: State, edit tx: Tx, track_ids: [Text], cars: [Car]) {
  spec was = (old db).tracks
  claim if succeeds {
    every id: Text {
      is_cleared(was.row(id), db.tracks.row(id), track_ids.has(id), cars)
    }
  }

  // This follows from the claim above, but the rules' proofs need it said.
  claim if succeeds { db.are_clear(track_ids, cars) }
  claim if succeeds { logbook.only_grows((old db), db) }

  for done, id in track_ids {
    invariant every other: Text {
      is_cleared(was.row(other), db.tracks.row(other), track_ids[..done].has(other), cars)
    }

    invariant logbook.only_grows((old db), db)

    track = tracks.saved(db, id)
    (fetched, staying) = sort_out(staff, track.cars, cars)
    for stored in fetched {
      invariant logbook.only_grows((old db), db)

      logbook.write(staff, edit db, edit tx, :fetched, stored, track.name)
    }

    proof filter_all(staying, stored => not state.is_fetched(stored, cars))
    db.tracks.put(id, Track { ..track, cars: staying })
  }
}

// Splits a track's cars into those that are fetched and those that stay.
fn sort_out(
  staff: Staff,
  standing: [StoredCar],
  cars: [Car],
) -> (List<StoredCar>, List<StoredCar>) {
  claim identical(result.1, state.without(standing, cars))

  marks = Set.of(cars.map(car => copy car.mark))
  var fetched = List<StoredCar>(), staying = List<StoredCar>()
  for at, stored in standing {
    invariant identical(staying, state.without(standing[..at], cars))

    if marks.has(access.staff_read(staff, stored).mark) {
      fetched.push(stored)
    } else {
      staying.push(stored)
    }
  }

  (fetched, staying)
}

// ## What finishing should do

// The request is charged for the cars that count for it, and its record lists just those.
pub spec fn is_settled(
  before: State,
  after: State,
  key: RequestKey,
  track_ids: [Text],
  by_track: [Fetchers],
  pull_id: Text?,
  now: Moment,
) -> Bool {
  moved = by_track.sum(fetchers => fee_counts.cars_counted(fetchers, key))
  is_charged(before, after, key, moved, pull_id, now)
    and records.record_for(after, key) is some(saved)
    and records.is_record(before, track_ids, by_track, saved)
    and records.has_its_count(after, key, saved)
}

pub spec fn is_charged(
  before: State,
  after: State,
  key: RequestKey,
  moved: Int,
  pull_id: Text?,
  now: Moment,
) -> Bool {
  request = after.request(key) else return false
  :done(receipt) = request.status else return false
  quote = request.terms.quote
  keeps_terms(before, after, key)
    and receipt.at == now
    and receipt.pull_id == pull_id
    and receipt.moved == moved
    and receipt.fee.units == quote.rate.units * min(quote.moved, receipt.moved)
}

spec fn names_record(db: State, key: RequestKey, record_id: Text) -> Bool {
  db.request(key)?.status is some(:done(receipt)) and receipt.record_id == record_id
}

pub spec fn keeps_terms(before: State, after: State, key: RequestKey) -> Bool {
  before.request(key) is some(was)
    and after.request(key) is some(now)
    and identical(now.terms, was.terms)
    and after.requests.row(key)?.owner == key.0
}

pub spec fn is_same(before: State, after: State, key: RequestKey) -> Bool {
  identical(after.requests.row(key), before.requests.row(key))
}

pub spec fn is_cleared(before: Track?, after: Track?, is_worked: Bool, cars: [Car]) -> Bool {
  if not is_worked { return identical(after, before) }
  before is some(was)
    and after is some(now)
    and now.name == was.name
    and now.capacity == was.capacity
    and identical(now.cars, state.without(was.cars, cars))
}
