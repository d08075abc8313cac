// What a crew does in the same way for a pull and for a request that's worked alone. `keys` are its
// requests. work.stet and pulls.stet have what differs, which is how the work starts and stops, and
// where it's saved.
import calls { Seen }
import server/backend { Staff, Tx }
import /share/cars { Car }
import ./access
import ./fetching
import ./logbook
import ./state { RequestKey, State, StoredCar, Track, Work }
import ./switch_list
import ./tracks

// ## Ticking off the moves

// The work with this many moves ticked, or none if they're ticked already.
pub fn ticked(staff: Staff, db: State, keys: [RequestKey], work: Work, moves_done: Size) -> Work? {
  if moves_done <= work.moves_done { return none }
  list = switch_list.on_tracks(staff, db, work.track_ids, fetching.cars_of(staff, db, keys))
  if moves_done > switch_list.move_count(list) {
    fail calls.invalid("The list doesn't have that many moves.")
  }

  Work { ..work, moves_done }
}

// Goes back to `moves_done`, from the number that the screen showed as made.
pub fn unticked(work: Work, shown: Seen<Int>, moves_done: Size) -> Work {
  shown.check_unchanged(work.moves_done, "The ticks have just changed. Check them, and try again.")
  Work { ..work, moves_done: min(work.moves_done, moves_done) }
}

// ## Finishing

pub fn take_out(staff: Staff, edit db: State, edit tx: Tx, track_ids: [Text], cars: [Car]) {
  spec was = (old db).tracks
  claim if succeeds {
    every id: Text {
      is_cleared(was.row(id), db.tracks.row(id), track_ids.has(id), cars)
    }
  }

  claim if succeeds { db.are_clear(track_ids, cars) }
  claim if succeeds { logbook.only_grows((old db), db) }

  for done, id in track_ids {
    invariant every other: Text {
      is_cleared(was.row(other), db.tracks.row(other), track_ids[..done].has(other), cars)
    }

    invariant logbook.only_grows((old db), db)

    track = tracks.saved(db, id)
    (fetched, staying) = sort_out(staff, track.cars, cars)
    for stored in fetched {
      invariant logbook.only_grows((old db), db)

      logbook.write(staff, edit db, edit tx, :fetched, stored, track.name)
    }

    proof filter_all(staying, stored => not state.is_fetched(stored, cars))
    db.tracks.put(id, Track { ..track, cars: staying })
  }
}

// Splits a track's cars into those that are fetched and those that stay.
fn sort_out(
  staff: Staff,
  standing: [StoredCar],
  cars: [Car],
) -> (List<StoredCar>, List<StoredCar>) {
  claim identical(result.1, state.without(standing, cars))

  marks = Set.of(cars.map(car => copy car.mark))
  var fetched = List<StoredCar>(), staying = List<StoredCar>()
  for at, stored in standing {
    invariant identical(staying, state.without(standing[..at], cars))

    if marks.has(access.staff_read(staff, stored).mark) {
      fetched.push(stored)
    } else {
      staying.push(stored)
    }
  }

  (fetched, staying)
}

pub spec fn is_cleared(before: Track?, after: Track?, is_worked: Bool, cars: [Car]) -> Bool {
  if not is_worked { return identical(after, before) }
  before is some(was)
    and after is some(now)
    and now.name == was.name
    and now.capacity == was.capacity
    and identical(now.cars, state.without(was.cars, cars))
}
