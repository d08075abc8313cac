// The tests for the rules in rules.stet about the records of moved cars.
part of state

fn keeps_records(before: State, after: State) -> Bool {
  after.records.all_old_rows(before.records, _ => false)
}

// Each request that this change finishes has a new record, and there are no other new ones. A
// pull's requests share theirs, so it's read only once.
fn are_moves_recorded(before: State, after: State) -> Bool {
  var finished = Map<Text, Map<RequestKey, Size>>()  // the cars moved, by record and request
  has_ids = after.requests.all_changes(before.requests, (key, _, row) => {
    :done(receipt) = opened(row else return true).status else return true
    finished.get_or_insert(receipt.record_id else return false, Map())[key] = receipt.moved
    true
  })

  has_ids
    and after.records.all_changes(before.records, (id, _, _) => finished.has(id))
    and finished.all((id, moved) => {
      record = after.records.get(id) else return false
      not before.records.has(id)
        and is_record_of(before, moved.keys(), record)
        and lists_each_once(record, moved)
    })
}

// Whether it has the crew's tracks in order, and on each, just the cars that were in the way.
fn is_record_of(db: State, keys: [RequestKey], record: [SetAside]) -> Bool {
  crew = crew_of(db, keys[0]) else return false
  marks = Set.of(cars_asked_in(db, keys).map(car => copy car.mark))
  record.size == crew.track_ids.size and every i in 0..record.size {
    track = db.tracks.get(crew.track_ids[i]) else return false
    deepest = track.cars.find_last_where(stored => marks.has(opened(stored).mark)) else 0
    record[i].track == track.name
      and record[i].cars
        == track.cars[..deepest].filter(stored => not marks.has(opened(stored).mark))
  }
}

fn crew_of(db: State, key: RequestKey) -> Work? {
  match try status_of(db, key) {
    :working(work) => copy work
    :in_pull(id) => db.pulls.get(id)
    else => none
  }
}

// Whether each request lists as many cars as were moved for it, and no customer has a car twice.
fn lists_each_once(record: [SetAside], moved: Map<RequestKey, Size>) -> Bool {
  var unlisted = Map<RequestKey, Int>()
  for key, count in moved { unlisted[key] = count }
  for set_aside in record {
    var listed_to = Map<Text, Size>()  // by customer
    for key in set_aside.stretches.keys().sorted_by(it => set_aside.stretches[it].from) {
      Stretch { from, to } = set_aside.stretches[key]
      if not from <= to <= set_aside.cars.size { return false }
      if from == to { continue }
      if from < (listed_to.get(key.0) else 0) { return false }
      listed_to[key.0] = to
      unlisted.get_or_insert(key, 0) -= to - from
    }
  }

  unlisted.values().all(count => count == 0)
}
