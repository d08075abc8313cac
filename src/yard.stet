// The yard as a yardmaster sees it, with every car named.
import extra/text_order
import server/backend { Staff }
import server/private_rows { Private }
import /share/cars { Car, Kind }
import ./access
import ./customers
import ./state { State, Track }
import ./tracks { TrackDetails }

pub data YardCar {
  key mark: Text,
  kind: Kind,
  customer_id: Text,
  customer: Text,
  is_requested: Bool,
}

// `cars` begins with the one at the open end.
pub data YardTrack { key id: Text, details: TrackDetails, cars: List<YardCar>, is_worked: Bool }

export query all_tracks(staff: Staff, db: State) -> List<YardTrack> {
  var listed = db.tracks.all().to_list().map(((id, saved)) => describe(staff, db, id, saved))
  text_order.sort_by(edit listed, track => track.details.name)
  listed
}

export query track(staff: Staff, db: State, id: Text) -> YardTrack {
  describe(staff, db, id, tracks.saved(db, id))
}

pub fn describe(staff: Staff, db: State, id: Str, saved: Track) -> YardTrack {
  claim if succeeds { result.id == id and shows(result, saved) }

  cars = saved.cars.map(stored => {
    car = access.staff_read(staff, stored)
    YardCar {
      mark: car.mark,
      kind: car.kind,
      customer_id: stored.owner,
      customer: customers.name_of(staff, db, stored.owner),
      is_requested: db.is_requested(car.mark),
    }
  })

  YardTrack {
    id,
    details: TrackDetails { name: saved.name, capacity: saved.capacity },
    cars,
    is_worked: db.is_worked(id),
  }
}

// Whether `shown` has the same cars as `saved`, in the same order.
pub spec fn shows(shown: YardTrack, saved: Track) -> Bool {
  shown.cars.size == saved.cars.size and every at in 0..saved.cars.size {
    car = shown.cars[at]
    saved.cars[at] == Private(car.customer_id, Car { mark: car.mark, kind: car.kind })
  }
}
