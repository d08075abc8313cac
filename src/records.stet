// The record of the cars that a crew has set aside, and of which count for each of its requests.
import /share/blocking
import /share/cars { Car }
import ./fee_counts
import ./pull_sheet
import ./state { RequestKey, SetAside, State, StoredCar, Stretch, Track }
import ./tracks
import ./fetching { Fetchers }

// `db` has the tracks as the crew found them.
pub fn for_tracks(db: State, track_ids: [Text], by_track: [Fetchers]) -> List<SetAside> {
  claim if succeeds { is_record(db, track_ids, by_track, result) }

  var record = List<SetAside>()
  for i, track_id in track_ids {
    invariant is_record(db, track_ids[..i], by_track, record)

    record.push(on_track(tracks.saved(db, track_id), by_track[i]))
  }

  record
}

fn on_track(track: Track, fetchers: [RequestKey?]) -> SetAside {
  require fetchers.size == track.cars.size
  claim is_set_aside(track, fetchers, result)

  var stretches = Map<RequestKey, Stretch>()
  for at, fetcher in fetchers {
    invariant every key: RequestKey {
      stretches.get(key)
        == if fetchers[..at].has(key) { some(stretch_of(fetchers, key)) } else { none }
    }

    key = fetcher else continue
    if not stretches.has(key) { stretches[key] = stretch_of(fetchers, key) }
  }

  deepest = fetchers.find_last_where(fetcher => fetcher is not none) else 0
  moved = SetAside { track: track.name, cars: staying(track.cars, fetchers, deepest), stretches }
  prove every key: RequestKey {
    identical(moved.listed_for(key), counted_cars(track.cars, fetchers, key))
  } by {
    (from, to) = fee_counts.depths(fetchers, key)
    counted_between(track.cars, fetchers, key, from, to)
    if fetchers.has(key) { stretch_is_a_slice(track.cars, fetchers, from, to, deepest) }
  }

  moved
}

fn stretch_of(fetchers: [RequestKey?], key: RequestKey) -> Stretch {
  (from, to) = fee_counts.depths(fetchers, key)
  Stretch {
    from: fetchers[..from].count(it => it is none),
    to: fetchers[..to].count(it => it is none),
  }
}

// Those of the first `end` cars that aren't fetched.
fn staying(cars: [StoredCar], fetchers: [RequestKey?], end: Size) -> List<StoredCar> {
  require end <= fetchers.size == cars.size
  claim identical(result, staying_between(cars, fetchers, 0, end))

  var found = List<StoredCar>()
  for at in 0..end {
    invariant identical(found, staying_between(cars, fetchers, 0, at))

    if fetchers[at] is none { found.push(cars[at]) }
  }

  found
}

// How many cars the record lists for this request.
pub fn count_for(record: [SetAside], key: RequestKey) -> Size {
  claim result == listed_count(record, key)

  record.sum(moved => moved.cars_for(key).size)
}

// ## What a record should have

// The record that this request's receipt names.
pub spec fn record_for(db: State, key: RequestKey) -> List<SetAside>? {
  :done(receipt) = (try db.request(key)).status else return none
  db.records.row(try receipt.record_id)
}

pub spec fn only_grow(before: State, after: State) -> Bool {
  every id: Text {
    before.records.row(id) is none or identical(after.records.row(id), before.records.row(id))
  }
}

pub spec fn has_its_count(db: State, key: RequestKey, record: [SetAside]) -> Bool {
  db.request(key)?.status is some(:done(receipt)) and listed_count(record, key) == receipt.moved
}

pub spec fn is_record_alone(
  db: State,
  key: RequestKey,
  track_ids: [Text],
  record: [SetAside],
) -> Bool {
  opaque

  any by_track: List<Fetchers> {
    fetching.are_fetchers_by_track(db, [key], track_ids, by_track)
      and is_record(db, track_ids, by_track, record)
  }
}

pub spec fn listed_count(record: [SetAside], key: RequestKey) -> Int {
  opaque

  record.sum(moved => moved.listed_for(key).size)
}

pub spec fn is_record(
  db: State,
  track_ids: [Text],
  by_track: [Fetchers],
  record: [SetAside],
) -> Bool {
  record.size == track_ids.size <= by_track.size and every i in 0..record.size {
    db.tracks.row(track_ids[i]) is some(track) and is_set_aside(track, by_track[i], record[i])
  }
}

// It has the track's name, and for each request, just the cars that count for it, from the front.
pub spec fn is_set_aside(track: Track, fetchers: [RequestKey?], moved: SetAside) -> Bool {
  fetchers.size == track.cars.size and moved.track == track.name and every key: RequestKey {
    identical(moved.listed_for(key), counted_cars(track.cars, fetchers, key))
  }
}

pub spec fn counted_cars(
  cars: [StoredCar],
  fetchers: [RequestKey?],
  key: RequestKey,
) -> [StoredCar] {
  require fetchers.size == cars.size

  range_list(0, fetchers.size)
    .filter(at => fee_counts.counts_for(fetchers, key, at))
    .map(at => cars[at])
}

// ## What must never happen

// Each car that's listed stood in the crew's way, and wasn't fetched.
pub proof fn only_cars_set_aside(
  track: Track,
  fetchers: [RequestKey?],
  moved: SetAside,
  key: RequestKey,
) {
  require is_set_aside(track, fetchers, moved)
  claim every car in moved.listed_for(key) {
    any at in 0..fetchers.size {
      track.cars[at] == car and blocking.is_in_the_way(fetchers.map(it => it is not none), at)
    }
  }
}

// No car is on a list twice, or on two of one customer's lists.
pub proof fn no_car_listed_twice(
  track: Track,
  fetchers: [RequestKey?],
  moved: SetAside,
  one: RequestKey,
  other: RequestKey,
) {
  require is_set_aside(track, fetchers, moved) and track.cars.all_distinct(car => car)
  claim moved.listed_for(one).all_distinct(car => car)
  claim if one.0 == other.0 and one != other {
    every car in moved.listed_for(one) { not moved.listed_for(other).has(car) }
  }
}

// ## Steps of the proofs

pub proof fn as_many_as_counted(
  db: State,
  track_ids: [Text],
  by_track: [Fetchers],
  record: [SetAside],
  key: RequestKey,
) {
  require is_record(db, track_ids, by_track, record) and by_track.size == track_ids.size
  claim listed_count(record, key)
    == by_track.sum(fetchers => fee_counts.cars_counted(fetchers, key))

  prove every i in 0..record.size {
    record[i].listed_for(key).size == fee_counts.cars_counted(by_track[i], key)
  }
}

// Every car in the way counts for a request that's worked alone.
pub proof fn all_count_when_alone(
  db: State,
  track_ids: [Text],
  by_track: [Fetchers],
  key: RequestKey,
  cars: [Car],
) {
  require fetching.are_fetchers_by_track(db, [key], track_ids, by_track)
  require identical(cars, db.request(key)?.terms.quote.cars else [])
  claim by_track.sum(fetchers => fee_counts.cars_counted(fetchers, key))
    == db.blockers(track_ids, cars)

  prove every i in 0..by_track.size {
    fee_counts.cars_counted(by_track[i], key)
      == blocking.cars_in_the_way(state.wanted_on(db.tracks.row(track_ids[i])?.cars else [], cars))
  } by {
    alone_on_track(
      by_track[i],
      key,
      state.wanted_on(db.tracks.row(track_ids[i])?.cars else [], cars),
    )
  }
}

proof fn alone_on_track(fetchers: [RequestKey?], key: RequestKey, wanted: [Bool]) {
  require fetchers.size == wanted.size
  require every at in 0..fetchers.size {
    fetchers[at] == if wanted[at] { some(key) } else { none }
  }

  claim fee_counts.cars_counted(fetchers, key) == blocking.cars_in_the_way(wanted)

  prove every at in 0..fetchers.size {
    fee_counts.counts_for(fetchers, key, at) == blocking.is_in_the_way(wanted, at)
  }
}

spec fn staying_between(
  cars: [StoredCar],
  fetchers: [RequestKey?],
  from: Int,
  to: Int,
) -> [StoredCar] {
  require 0 <= from <= to <= fetchers.size == cars.size

  range_list(from, to).filter(at => fetchers[at] is none).map(at => cars[at])
}

proof fn counted_between(
  cars: [StoredCar],
  fetchers: [RequestKey?],
  key: RequestKey,
  from: Int,
  to: Int,
) {
  require 0 <= from <= to <= fetchers.size == cars.size
  require every at in 0..fetchers.size {
    fee_counts.counts_for(fetchers, key, at) == (from <= at < to and fetchers[at] is none)
  }

  claim identical(counted_cars(cars, fetchers, key), staying_between(cars, fetchers, from, to))

  prove every n in 0..=fetchers.size {
    range_list(0, n).filter(at => fee_counts.counts_for(fetchers, key, at))
      == range_list(from, n.clamp(from, to)).filter(at => fetchers[at] is none)
  }
}

proof fn stretch_is_a_slice(
  cars: [StoredCar],
  fetchers: [RequestKey?],
  from: Int,
  to: Int,
  end: Int,
) {
  require 0 <= from <= to <= end <= fetchers.size == cars.size

  spec all = staying_between(cars, fetchers, 0, end)
  spec first = fetchers[..from].count(it => it is none)
  spec last = fetchers[..to].count(it => it is none)
  claim first <= last <= all.size
    and identical(all[first..last], staying_between(cars, fetchers, from, to))

  prove every n in 0..=end {
    staying_between(cars, fetchers, 0, n).size == fetchers[..n].count(it => it is none)
  }

  staying_joins(cars, fetchers, from, to)
  staying_joins(cars, fetchers, to, end)
}

proof fn staying_joins(cars: [StoredCar], fetchers: [RequestKey?], middle: Int, end: Int) {
  require 0 <= middle <= end <= fetchers.size == cars.size
  claim identical(
    staying_between(cars, fetchers, 0, end),
    staying_between(cars, fetchers, 0, middle) + staying_between(cars, fetchers, middle, end),
  )

  prove range_list(0, end) == range_list(0, middle) + range_list(middle, end)
}
