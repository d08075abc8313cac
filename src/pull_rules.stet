// The tests that State's `rules` applies to pulls. Like the others, they share no code with the
// mutations that they check.
part of state

fn pull_of(row: Private<Request>?) -> Text? {
  if opened(try row).status is :in_pull(id) { copy id } else { none }
}

// A request joins a pull only as that starts, and leaves it only as it ends.
fn keeps_with_its_pull(
  before: State,
  after: State,
  old_row: Private<Request>?,
  new_row: Private<Request>?,
) -> Bool {
  if pull_of(old_row) is some(id) and (not before.pulls.has(id) or after.pulls.has(id)) {
    return false
  }

  pull_of(new_row) is not some(id) or (not before.pulls.has(id) and after.pulls.has(id))
}

// A pull starts with two or more requests, and when it ends they're all waiting.
fn is_whole(before: State, after: State, id: Text) -> Bool {
  if not before.pulls.has(id) { return after.requests_in(id).size >= 2 }
  after.pulls.has(id) or before.requests_in(id).all(key => status_of(after, key) is some(:waiting))
}

fn status_of(db: State, key: RequestKey) -> Status? { opened(try db.requests.get(key)).status }

fn cars_asked_in(db: State, keys: [RequestKey]) -> List<Car> {
  keys.flat_map(key => db.requests.get(key).map(stored => opened(stored).terms.quote.cars) else [])
}

fn pull_takes_its_tracks(db: State, id: Text, before: Work?, after: Work?) -> Bool {
  work = after else return true
  if before is some(earlier) { return work.track_ids == earlier.track_ids }
  are_tracks_of(db, work.track_ids, cars_asked_in(db, db.requests_in(id)))
}

// The indexes keep two requests off one track, and two pulls, but not one of each.
fn keeps_crews_apart(before: State, after: State) -> Bool {
  are_pulls_alone = after.pulls.all_changes(before.pulls, (_, _, work) => {
    (work?.track_ids else []).all(id => after.requests.count_by(it => it.worked_track, id) == 0)
  })

  are_pulls_alone and after.requests.all_changes(before.requests, (_, _, row) => {
    :working(work) = opened(row else return true).status else return true
    work.track_ids.all(id => after.pulls.count_by(it => it.worked_track, id) == 0)
  })
}
