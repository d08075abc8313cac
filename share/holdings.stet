// The yard as one customer sees it. Every quote is worked out from this alone, so a quote can't
// give away anything else.
import ./cars { Car }
import ./money { Rate }

// A place on a track. A space is someone else's car, and a requested one is in an open request.
pub type Spot = space | own(Car) | requested(Car)

// `spots` begins at the open end.
pub data TrackView { key name: Text, spots: List<Spot> }

// `tracks` has only those that the customer has a car on.
pub data Holdings { customer: Text, rate: Rate, tracks: List<TrackView> }

pub fn Spot.car(self) -> Car? {
  match self {
    :space => none
    :own(car) | :requested(car) => car
  }
}

// The cars that the customer can ask for.
pub fn Holdings.available(self) -> List<Car> {
  @tracks.flat_map(track => track.spots.filter_map(spot => if spot is :own(car) {
    some(copy car)
  } else {
    none
  }))
}
