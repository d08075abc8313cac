// A pull's moves and fees, worked out from the tracks as they are now.
import fields
import server/backend { Staff }
import /share/blocking
import /share/money { Usd }
import ./access
import ./customers
import ./fee_counts
import ./fetching
import ./state { RequestKey, State }
import ./switch_list { TrackWork }
import ./tracks

// `cars` is how many it fetches, and `moved` how many count for it.
pub data PulledRequest {
  customer_id: Text,
  customer: Text,
  number: Int,
  note: Text,
  cars: Int,
  moved: Int,
  quoted_fee: Usd,
  fee: Usd,
}

pub PulledRequest is fields.Fields

// `numbers` has, for each of the track's cars, the number of the request that fetches it.
pub data PullTrack { work: TrackWork, numbers: List<Int?> }

// `requests` has the oldest first, and `one_by_one` is how many cars they'd set aside in that
// order.
pub data PullSheet { requests: List<PulledRequest>, list: List<PullTrack>, one_by_one: Int }

pub fn for_requests(staff: Staff, db: State, keys: [RequestKey], track_ids: [Text]) -> PullSheet {
  claim if succeeds {
    switch_list.is_list_for(db, track_ids, db.cars_of(keys), result.list.map(track => track.work))
  }

  by_track = fetching.fetchers_by_track(staff, db, keys, track_ids)
  oldest_first =
    keys.sorted_by(key => (access.staff_request(staff, db, key).terms.asked_at, copy key))
  var turns = Map<RequestKey, Int>()
  for turn, key in oldest_first { turns[key] = turn }

  works = switch_list.on_tracks(staff, db, track_ids, fetching.cars_of(staff, db, keys))
  list = List.filled_by(works.size, i => PullTrack {
    work: works[i],
    numbers: by_track[i].map(fetcher => fetcher?.1),
  })

  PullSheet {
    requests: oldest_first.map(key => describe(staff, db, key, fee_counts.total(by_track, key))),
    list,
    one_by_one: by_track.sum(fetchers => one_by_one(fetchers.map(it => copy turns.get(try it)))),
  }
}

fn describe(staff: Staff, db: State, key: RequestKey, moved: Size) -> PulledRequest {
  terms = access.staff_request(staff, db, key).terms
  PulledRequest {
    customer_id: key.0,
    customer: customers.name_of(staff, db, key.0),
    number: key.1,
    note: terms.note,
    cars: terms.quote.cars.size,
    moved,
    quoted_fee: terms.quote.fee(),
    fee: terms.quote.fee_after(moved),
  }
}

// How many cars would be set aside if the requests were worked one at a time. Here each car is
// given as its request's turn.
fn one_by_one(turns: [Int?]) -> Int {
  var standing = turns.list(), total = 0
  for turn in Set.of(turns.filter_map(it => it)).keys().sorted() {
    total += blocking.count(standing.map(it => it == turn))
    standing.retain(it => it != turn)
  }

  total
}
