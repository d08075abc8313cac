// What a customer sees of the yard.
import extra/text_order
import server/backend { User }
import /share/holdings { Holdings, Spot, TrackView }
import ./access { Viewer }
import ./state { State, StoredCar }

export query view_of(user: User, db: State, customer_id: Text) -> Holdings {
  holdings_of(db, access.viewer(db, user, customer_id))
}

pub fn holdings_of(db: State, viewer: Viewer) -> Holdings {
  var tracks = db.tracks.all_with_key(it => it.owner, viewer.customer_id).values().map(track => {
    TrackView { name: track.name, spots: track.cars.map(stored => spot_for(db, viewer, stored)) }
  })

  text_order.sort_by(edit tracks, track => track.name)
  Holdings { customer: viewer.customer_name, rate: db.rate, tracks }
}

fn spot_for(db: State, viewer: Viewer, stored: StoredCar) -> Spot {
  claim (result is :space) == (stored.owner != viewer.customer_id)

  car = viewer.read(stored) else return :space
  if db.is_requested(car.mark) { :requested(car) } else { :own(car) }
}
