// Which cars a crew fetches, and for which of its requests. `keys` are those requests: a pull's, or
// one that's worked alone.
import server/backend { Staff }
import /share/cars { Car }
import ./access
import ./state { RequestKey, State }
import ./tracks

// Each car on one track, from the open end, as the request that fetches it, or as none if it stays.
pub type Fetchers = List<RequestKey?>

pub fn cars_of(staff: Staff, db: State, keys: [RequestKey]) -> List<Car> {
  claim if succeeds { identical(result, db.cars_of(keys)) }

  var cars = List<Car>()
  for done, key in keys {
    invariant identical(cars, db.cars_of(keys[..done]))

    cars.extend(access.staff_request(staff, db, key).terms.quote.cars)
  }

  cars
}

pub fn fetchers_by_track(
  staff: Staff,
  db: State,
  keys: [RequestKey],
  track_ids: [Text],
) -> List<Fetchers> {
  claim if succeeds { are_fetchers_by_track(db, keys, track_ids, result) }

  by_mark = fetchers_by_mark(staff, db, keys)
  track_ids.map(id => fetchers_on(staff, db, id, by_mark))
}

fn fetchers_on(staff: Staff, db: State, id: Text, by_mark: Map<Text, RequestKey>) -> Fetchers {
  claim if succeeds {
    db.tracks.row(id) is some(track)
      and result.size == track.cars.size
      and every at in 0..result.size { result[at] == by_mark.get(state.mark_of(track.cars[at])) }
  }

  tracks.saved(db, id).cars.map(stored => copy by_mark.get(access.staff_read(staff, stored).mark))
}

fn fetchers_by_mark(staff: Staff, db: State, keys: [RequestKey]) -> Map<Text, RequestKey> {
  claim if succeeds {
    every mark: Text { is_fetcher(db, keys, mark, result.get(mark)) }
  }

  var by_mark = Map<Text, RequestKey>()
  for key in keys {
    spec earlier = by_mark
    cars = access.staff_request(staff, db, key).terms.quote.cars
    for at, car in cars {
      invariant every mark: Text {
        by_mark.get(mark)
          == if any i in 0..at { cars[i].mark == mark } { some(key) } else { earlier.get(mark) }
      }

      by_mark[car.mark] = key
    }
  }

  by_mark
}

pub spec fn are_fetchers_by_track(
  db: State,
  keys: [RequestKey],
  track_ids: [Text],
  by_track: [Fetchers],
) -> Bool {
  by_track.size == track_ids.size and every i in 0..by_track.size {
    db.tracks.row(track_ids[i]) is some(track)
      and by_track[i].size == track.cars.size
      and every at in 0..track.cars.size {
        is_fetcher(db, keys, state.mark_of(track.cars[at]), by_track[i][at])
      }
  }
}

// Whether `fetcher` is the one of these requests that asks for this car, or is none if none does.
spec fn is_fetcher(db: State, keys: [RequestKey], mark: Text, fetcher: RequestKey?) -> Bool {
  if fetcher is some(key) { return keys.has(key) and asks_for(db, key, mark) }
  every key in keys { not asks_for(db, key, mark) }
}

spec fn asks_for(db: State, key: RequestKey, mark: Text) -> Bool {
  db.request(key) is some(request) and any car in request.terms.quote.cars { car.mark == mark }
}
