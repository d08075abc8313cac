// The list of the cars that were moved aside for a request that's done.
import calls
import server/backend { Staff, User }
import server/private_rows { Private }
import /share/cars { Car }
import ./access { Viewer }
import ./mistakes
import ./records
import ./state { Receipt, Request, RequestKey, State, StoredCar }

// A `space` was someone else's car. A `mistake` was put down to the customer, and may not be
// theirs.
pub type MovedCar = named(Car) | space | mistake

// `lines` are in the order that the crew set the cars aside.
pub data MovedOnTrack { track: Text, lines: List<MovedCar> }

// `recorded` leaves out a track that has no lines, so it's empty if no car was moved.
pub type MovedCars = recorded(List<MovedOnTrack>) | not_recorded

export query of_customer(user: User, db: State, customer_id: Text, number: Int) -> MovedCars {
  claim if succeeds { access.may_view(db, user, customer_id) }
  claim if succeeds { lists_each_car(db, (customer_id, number), result) }

  // It names only cars that were recorded as this customer's.
  claim if succeeds and result is :recorded(list) {
    every shown in list {
      every line in shown.lines {
        if line is :named(car) {
          was_moved_for(db, (customer_id, number), Private(customer_id, car))
        }
      }
    }
  }

  viewer = access.viewer(db, user, customer_id)
  receipt = receipt_of(access.request(db, viewer, number))
  id = receipt.record_id else return without_record(receipt)
  prove identical(records.record_for(db, (customer_id, number)), db.records.row(id))
  :recorded(
    listed(db, id, (customer_id, number), stored => shown_to_customer(db, viewer, id, stored))
  )
}

// `id` is the record's.
fn shown_to_customer(db: State, viewer: Viewer, id: Text, stored: StoredCar) -> MovedCar {
  claim (result is :space) == (stored.owner != viewer.customer_id)
  claim if result is :named(car) { stored == Private(viewer.customer_id, car) }

  car = viewer.read(stored) else return :space
  if mistakes.is_mistake(db, viewer, car.mark, id) { :mistake } else { :named(car) }
}

// This names every car, as it was recorded on the day.
export query of_yard(staff: Staff, db: State, customer_id: Text, number: Int) -> MovedCars {
  claim if succeeds { lists_each_car(db, (customer_id, number), result) }

  receipt = receipt_of(access.staff_request(staff, db, (customer_id, number)))
  id = receipt.record_id else return without_record(receipt)
  :recorded(
    listed(db, id, (customer_id, number), stored => :named(access.staff_read(staff, stored)))
  )
}

fn receipt_of(request: Request) -> Receipt {
  :done(receipt) = request.status else fail calls.not_found("That request isn't done.")
  copy receipt
}

fn without_record(receipt: Receipt) -> MovedCars {
  if receipt.moved == 0 { :recorded([]) } else { :not_recorded }
}

fn listed(
  db: State,
  id: Text,
  key: RequestKey,
  show: fn(StoredCar) -> MovedCar,
) -> List<MovedOnTrack> {
  claim db.records.row(id) is some(saved)
    and result.sum(it => it.lines.size) == records.listed_count(saved, key)

  record = db.records.get(id) else panic("the rules keep a receipt's record")
  record
    .map(moved => MovedOnTrack { track: moved.track, lines: moved.cars_for(key).map(show) })
    .filter(shown => not shown.lines.is_empty())
}

// Whether the request is done, and `shown` has as many lines as its record has for it.
spec fn lists_each_car(db: State, key: RequestKey, shown: MovedCars) -> Bool {
  some(:done(receipt)) = db.request(key)?.status else return false
  :recorded(list) = shown else return receipt.record_id is none and receipt.moved > 0
  record = records.record_for(db, key) else return receipt.moved == 0 and list.is_empty()
  list.sum(it => it.lines.size) == records.listed_count(record, key)
}

spec fn was_moved_for(db: State, key: RequestKey, stored: StoredCar) -> Bool {
  records.record_for(db, key) is some(record)
    and any moved in record { moved.listed_for(key).has(stored) }
}
