// The list of the cars that were moved aside for a request that's done.
import calls
import server/backend { Staff, User }
import /share/cars { Car }
import ./access { Viewer }
import ./logbook
import ./portal
import ./state { Receipt, Request, RequestKey, State, StoredCar }

// A `space` was someone else's car. A `mistake` was put down to the customer, and may not be
// theirs.
pub type Line = named(Car) | space | mistake

// `lines` are in the order that the crew set the cars aside.
pub data TrackLines { track: Text, lines: List<Line> }

// `recorded` leaves out a track that has no lines, so it's empty if no car was moved.
pub type MovedCars = recorded(List<TrackLines>) | not_recorded

export query of_customer(user: User, db: State, customer_id: Text, number: Int) -> MovedCars {
  viewer = access.viewer(db, user, customer_id)
  receipt = receipt_of(access.request(db, viewer, number))
  id = receipt.record_id else return without_record(receipt)
  standing = portal.marks_of(db, viewer)
  :recorded(
    listed(db, id, (customer_id, number), stored => own_line(db, viewer, standing, id, stored))
  )
}

// As in the log, a car is named only if it's the customer's now, or went on to leave as theirs.
fn own_line(db: State, viewer: Viewer, standing: Set<Text>, id: Text, stored: StoredCar) -> Line {
  car = viewer.read(stored) else return :space
  is_theirs = standing.has(car.mark) or logbook.has_left_since(db, viewer, car.mark, id)
  if is_theirs { :named(car) } else { :mistake }
}

// This names every car, as it was recorded on the day.
export query of_yard(staff: Staff, db: State, customer_id: Text, number: Int) -> MovedCars {
  receipt = receipt_of(access.staff_request(staff, db, (customer_id, number)))
  id = receipt.record_id else return without_record(receipt)
  :recorded(
    listed(db, id, (customer_id, number), stored => :named(access.staff_read(staff, stored)))
  )
}

fn receipt_of(request: Request) -> Receipt {
  :done(receipt) = request.status else fail calls.not_found("That request isn't done.")
  copy receipt
}

fn without_record(receipt: Receipt) -> MovedCars {
  if receipt.moved == 0 { :recorded([]) } else { :not_recorded }
}

fn listed(
  db: State,
  id: Text,
  key: RequestKey,
  line_for: fn(StoredCar) -> Line,
) -> List<TrackLines> {
  record = db.records.get(id) else panic("the rules keep a receipt's record")
  record
    .map(moved => TrackLines { track: moved.track, lines: moved.cars_for(key).map(line_for) })
    .filter(shown => not shown.lines.is_empty())
}
