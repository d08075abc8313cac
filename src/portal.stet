// What a customer sees of the yard.
import extra/text_order
import server/backend { User }
import server/private_rows { Private }
import /share/holdings { Holdings, Spot, TrackView }
import ./access { Viewer }
import ./state { State, StoredCar, Track }

export query view_of(user: User, db: State, customer_id: Text) -> Holdings {
  claim succeeds == access.may_view(db, user, customer_id)
  claim if succeeds { shows_yard(db, customer_id, result) }

  holdings_of(db, access.viewer(db, user, customer_id))
}

pub fn holdings_of(db: State, viewer: Viewer) -> Holdings {
  claim shows_yard(db, viewer.customer_id, result)

  used = db.tracks.all_with_key(it => it.owner, viewer.customer_id).values()
  views = used.map(track => track_view(db, viewer, track))
  tracks = views.sorted_by(track => text_order.sort_key(track.name))
  Holdings { customer: viewer.customer_name, rate: db.rate, tracks }
}

fn track_view(db: State, viewer: Viewer, track: Track) -> TrackView {
  claim shows_track(db, viewer.customer_id, track, result)

  TrackView { name: track.name, spots: track.cars.map(stored => spot_for(db, viewer, stored)) }
}

fn spot_for(db: State, viewer: Viewer, stored: StoredCar) -> Spot {
  claim shows_car(db, viewer.customer_id, stored, result)

  car = viewer.read(stored) else return :space
  if db.is_requested(car.mark) { :requested(car) } else { :own(car) }
}

// ## What a customer should see

// Whether `shown` has the yard's rate, each track that the customer has a car on, and no others.
pub spec fn shows_yard(db: State, customer_id: Str, shown: Holdings) -> Bool {
  shown.rate == db.rate
    and (every id: Text {
      if db.tracks.row(id) is some(track) and is_used_by(track, customer_id) {
        any view in shown.tracks { shows_track(db, customer_id, track, view) }
      }
    })
    and every view in shown.tracks {
      any id: Text {
        db.tracks.row(id) is some(track)
          and is_used_by(track, customer_id)
          and shows_track(db, customer_id, track, view)
      }
    }
}

pub spec fn is_used_by(track: Track, customer_id: Str) -> Bool {
  any stored in track.cars { stored.owner == customer_id }
}

pub spec fn shows_track(db: State, customer_id: Str, track: Track, view: TrackView) -> Bool {
  view.name == track.name
    and view.spots.size == track.cars.size
    and every at in 0..track.cars.size {
      shows_car(db, customer_id, track.cars[at], view.spots[at])
    }
}

spec fn shows_car(db: State, customer_id: Str, stored: StoredCar, spot: Spot) -> Bool {
  match spot {
    :space => stored.owner != customer_id
    :own(car) => stored == Private(customer_id, car) and not db.is_asked_for(car.mark)
    :requested(car) => stored == Private(customer_id, car) and db.is_asked_for(car.mark)
  }
}
