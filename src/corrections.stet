// Putting right a car that was recorded wrongly. The log keeps both the mistake and its correction.
import calls { Edit, Seen }
import server/backend { Staff, Tx }
import server/private_rows { Private }
import /share/cars { Car, Kind }
import ./access
import ./customers
import ./gate
import ./logbook
import ./state { State }
import ./tracks

pub data CarDetails { mark: Text, kind: Kind, customer_id: Text }

// Changes the mark, type or customer of the car that's now marked `mark`. It stays where it stands.
export mutation correct(
  staff: Staff,
  edit db: State,
  edit tx: Tx,
  track_id: Text,
  mark: Text,
  change: Edit<CarDetails>,
) -> CarDetails {
  var track = tracks.saved(db, track_id)
  at = track.cars.find_where(stored => access.staff_read(staff, stored).mark == mark)
    else fail calls.not_found("That car is no longer on {track.name}.")
  wrong = copy track.cars[at]
  typed = change.over(CarDetails {
    mark,
    kind: access.staff_read(staff, wrong).kind,
    customer_id: wrong.owner,
  })

  details = CarDetails { ..typed, mark: gate.read_mark(typed.mark, "mark") }
  right = Private(details.customer_id, Car { mark: details.mark, kind: details.kind })
  if right == wrong { return details }

  tracks.check_not_worked(db, track_id)
  gate.check_not_requested(db, mark)
  customers.check_exists(db, details.customer_id)
  if details.mark != mark { gate.check_not_in_yard(db, details.mark, "mark") }

  logbook.write_correction(staff, edit db, edit tx, wrong, right, track.name)
  track.cars[at] = right
  db.tracks.put(track_id, track)
  details
}

// Takes back the arrival of the front car, which was never really there.
export mutation strike_out(
  staff: Staff,
  edit db: State,
  edit tx: Tx,
  track_id: Text,
  front: Seen<Text>,
) {
  gate.remove_front(staff, edit db, edit tx, track_id, front, :struck_out)
}
