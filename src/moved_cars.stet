// The list of the cars that were moved aside for a request that's done.
import calls
import server/backend { Staff }
import /share/cars { Car }
import ./access
import ./state { Receipt, Request, RequestKey, State, StoredCar }

pub type Line = named(Car)

// `lines` are in the order that the crew set the cars aside.
pub data TrackLines { track: Text, lines: List<Line> }

// `recorded` leaves out a track that has no lines, so it's empty if no car was moved.
pub type MovedCars = recorded(List<TrackLines>) | not_recorded

// This names every car, as it was recorded on the day.
export query of_yard(staff: Staff, db: State, customer_id: Text, number: Int) -> MovedCars {
  receipt = receipt_of(access.staff_request(staff, db, (customer_id, number)))
  id = receipt.record_id else return without_record(receipt)
  :recorded(
    listed(db, id, (customer_id, number), stored => :named(access.staff_read(staff, stored)))
  )
}

fn receipt_of(request: Request) -> Receipt {
  :done(receipt) = request.status else fail calls.not_found("That request isn't done.")
  copy receipt
}

fn without_record(receipt: Receipt) -> MovedCars {
  if receipt.moved == 0 { :recorded([]) } else { :not_recorded }
}

fn listed(
  db: State,
  id: Text,
  key: RequestKey,
  line_for: fn(StoredCar) -> Line,
) -> List<TrackLines> {
  record = db.records.get(id) else panic("the rules keep a receipt's record")
  record
    .map(moved => TrackLines { track: moved.track, lines: moved.cars_for(key).map(line_for) })
    .filter(shown => not shown.lines.is_empty())
}
