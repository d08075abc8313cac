// A pull's moves and fees, worked out from the tracks as they are now.
import fields
import server/backend { Staff }
import /share/cars { Car }
import /share/money { Usd }
import ./access
import ./customers
import ./pull_counts
import ./state { RequestKey, State }
import ./switch_list { TrackWork }
import ./tracks

// `cars` is how many it fetches, and `moved` how many count for it.
pub data PulledRequest {
  customer_id: Text,
  customer: Text,
  number: Int,
  note: Text,
  cars: Int,
  moved: Int,
  quoted_fee: Usd,
  fee: Usd,
}

pub PulledRequest is fields.Fields

// `numbers` has, for each of the track's cars, the number of the request that fetches it.
pub data PullTrack { work: TrackWork, numbers: List<Int?> }

// `requests` has the oldest first, and `one_by_one` is how many cars they'd set aside in that
// order.
pub data PullSheet { requests: List<PulledRequest>, list: List<PullTrack>, one_by_one: Int }

pub fn for_requests(staff: Staff, db: State, keys: [RequestKey], track_ids: [Text]) -> PullSheet {
  claim if succeeds {
    switch_list.is_list_for(db, track_ids, db.cars_of(keys), result.list.map(track => track.work))
  }

  lines = lines_on(staff, db, keys, track_ids)
  oldest_first =
    keys.sorted_by(key => (access.staff_request(staff, db, key).terms.asked_at, copy key))
  var turns = Map<RequestKey, Int>()
  for turn, key in oldest_first { turns[key] = turn }

  works = switch_list.on_tracks(staff, db, track_ids, cars_of(staff, db, keys))
  list = List.filled_by(works.size, i => PullTrack {
    work: works[i],
    numbers: lines[i].map(fetcher => fetcher?.1),
  })

  PullSheet {
    requests: oldest_first.map(key => describe(staff, db, key, count(lines, key))),
    list,
    one_by_one: lines.sum(line => pull_counts.one_by_one(line.map(it => copy turns.get(try it)))),
  }
}

fn describe(staff: Staff, db: State, key: RequestKey, moved: Size) -> PulledRequest {
  terms = access.staff_request(staff, db, key).terms
  PulledRequest {
    customer_id: key.0,
    customer: customers.name_of(staff, db, key.0),
    number: key.1,
    note: terms.note,
    cars: terms.quote.cars.size,
    moved,
    quoted_fee: terms.quote.fee(),
    fee: terms.quote.fee_after(moved),
  }
}

pub fn cars_of(staff: Staff, db: State, keys: [RequestKey]) -> List<Car> {
  claim if succeeds { identical(result, db.cars_of(keys)) }

  var cars = List<Car>()
  for done, key in keys {
    invariant identical(cars, db.cars_of(keys[..done]))

    cars.extend(access.staff_request(staff, db, key).terms.quote.cars)
  }

  cars
}

// How many of the cars that are set aside on these tracks count for this request.
pub fn count(lines: [List<RequestKey?>], key: RequestKey) -> Size {
  claim result == lines.sum(line => pull_counts.cars_counted(line, key))

  lines.sum(line => pull_counts.count(line, key))
}

// Gives each car on each track as the one of these requests that fetches it.
pub fn lines_on(
  staff: Staff,
  db: State,
  keys: [RequestKey],
  track_ids: [Text],
) -> List<List<RequestKey?>> {
  claim if succeeds { are_lines(db, keys, track_ids, result) }

  fetchers = fetchers_by_mark(staff, db, keys)
  track_ids.map(id => line_on(staff, db, id, fetchers))
}

fn line_on(
  staff: Staff,
  db: State,
  id: Text,
  fetchers: Map<Text, RequestKey>,
) -> List<RequestKey?> {
  claim if succeeds {
    db.tracks.row(id) is some(track)
      and result.size == track.cars.size
      and every at in 0..result.size { result[at] == fetchers.get(state.mark_of(track.cars[at])) }
  }

  tracks.saved(db, id).cars.map(stored => copy fetchers.get(access.staff_read(staff, stored).mark))
}

fn fetchers_by_mark(staff: Staff, db: State, keys: [RequestKey]) -> Map<Text, RequestKey> {
  claim if succeeds {
    every mark: Text { is_fetcher(db, keys, mark, result.get(mark)) }
  }

  var fetchers = Map<Text, RequestKey>()
  for key in keys {
    spec earlier = fetchers
    cars = access.staff_request(staff, db, key).terms.quote.cars
    for at, car in cars {
      invariant every mark: Text {
        fetchers.get(mark)
          == if any i in 0..at { cars[i].mark == mark } { some(key) } else { earlier.get(mark) }
      }

      fetchers[car.mark] = key
    }
  }

  fetchers
}

pub spec fn are_lines(
  db: State,
  keys: [RequestKey],
  track_ids: [Text],
  lines: [List<RequestKey?>],
) -> Bool {
  lines.size == track_ids.size and every i in 0..lines.size {
    db.tracks.row(track_ids[i]) is some(track)
      and lines[i].size == track.cars.size
      and every at in 0..track.cars.size {
        is_fetcher(db, keys, state.mark_of(track.cars[at]), lines[i][at])
      }
  }
}

// Whether `fetcher` is the one of these requests that asks for this car, or is none if none does.
spec fn is_fetcher(db: State, keys: [RequestKey], mark: Text, fetcher: RequestKey?) -> Bool {
  if fetcher is some(key) { return keys.has(key) and names(db, key, mark) }
  every key in keys { not names(db, key, mark) }
}

spec fn names(db: State, key: RequestKey, mark: Text) -> Bool {
  db.request(key) is some(request) and any car in request.terms.quote.cars { car.mark == mark }
}
