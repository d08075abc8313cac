// A pull's moves and fees, worked out from the tracks as they are now.
import fields
import server/backend { Staff }
import /share/cars { Car }
import /share/money { Usd }
import ./access
import ./customers
import ./pull_counts
import ./state { RequestKey, State }
import ./switch_list { TrackWork }
import ./tracks

// `cars` is how many it fetches, and `moved` how many count for it.
pub data PulledRequest {
  customer_id: Text,
  customer: Text,
  number: Int,
  note: Text,
  cars: Int,
  moved: Int,
  quoted_fee: Usd,
  fee: Usd,
}

pub PulledRequest is fields.Fields

// `numbers` has, for each of the track's cars, the number of the request that fetches it.
pub data PullTrack { work: TrackWork, numbers: List<Int?> }

// `requests` has the oldest first, and `one_by_one` is how many cars they'd set aside in that
// order.
pub data PullSheet { requests: List<PulledRequest>, list: List<PullTrack>, one_by_one: Int }

pub fn for_requests(staff: Staff, db: State, keys: [RequestKey], track_ids: [Text]) -> PullSheet {
  lines = lines_on(staff, db, keys, track_ids)
  oldest_first =
    keys.sorted_by(key => (access.staff_request(staff, db, key).terms.asked_at, copy key))
  var turns = Map<RequestKey, Int>()
  for turn, key in oldest_first { turns[key] = turn }

  var list = List<PullTrack>()
  for i, work in switch_list.on_tracks(staff, db, track_ids, cars_of(staff, db, keys)) {
    list.push(PullTrack { work, numbers: lines[i].map(fetcher => fetcher?.1) })
  }

  PullSheet {
    requests: oldest_first.map(key => describe(staff, db, key, count(lines, key))),
    list,
    one_by_one: lines.sum(line => pull_counts.one_by_one(line.map(it => copy turns.get(try it)))),
  }
}

fn describe(staff: Staff, db: State, key: RequestKey, moved: Size) -> PulledRequest {
  terms = access.staff_request(staff, db, key).terms
  PulledRequest {
    customer_id: key.0,
    customer: customers.name_of(staff, db, key.0),
    number: key.1,
    note: terms.note,
    cars: terms.quote.cars.size,
    moved,
    quoted_fee: terms.quote.fee(),
    fee: terms.quote.fee_after(moved),
  }
}

pub fn cars_of(staff: Staff, db: State, keys: [RequestKey]) -> List<Car> {
  keys.flat_map(key => access.staff_request(staff, db, key).terms.quote.cars)
}

// How many of the cars that are set aside on these tracks count for this request.
pub fn count(lines: [List<RequestKey?>], key: RequestKey) -> Size {
  lines.sum(line => pull_counts.count(line, key))
}

// Gives each car on each track as the one of these requests that fetches it.
pub fn lines_on(
  staff: Staff,
  db: State,
  keys: [RequestKey],
  track_ids: [Text],
) -> List<List<RequestKey?>> {
  var fetchers = Map<Text, RequestKey>()
  for key in keys {
    for car in access.staff_request(staff, db, key).terms.quote.cars { fetchers[car.mark] = key }
  }

  track_ids.map(id => {
    tracks.saved(db, id).cars
      .map(stored => copy fetchers.get(access.staff_read(staff, stored).mark))
  })
}
