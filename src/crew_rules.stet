// The tests for the rules in rules.stet about the tracks that a crew holds, for a request or a
// pull.
part of state

fn are_tracks_held(before: State, after: State) -> Bool {
  after.requests.all_changes(
    before.requests,
    (_, old_row, new_row) => takes_its_tracks(after, old_row, new_row),
  )
    and after.pulls.all_changes(
      before.pulls,
      (id, old_work, new_work) => pull_takes_its_tracks(after, id, old_work, new_work),
    )
}

fn takes_its_tracks(db: State, before: Private<Request>?, after: Private<Request>?) -> Bool {
  request = opened(after else return true)
  :working(work) = request.status else return true
  if before is some(row) and opened(row).status is :working(earlier) {
    return work.track_ids == earlier.track_ids
  }

  are_tracks_of(db, work.track_ids, request.terms.quote.cars)
}

fn pull_takes_its_tracks(db: State, id: Text, before: Work?, after: Work?) -> Bool {
  work = after else return true
  if before is some(earlier) { return work.track_ids == earlier.track_ids }
  are_tracks_of(db, work.track_ids, cars_asked_in(db, db.requests_in(id)))
}

fn are_tracks_of(db: State, track_ids: [Text], cars: [Car]) -> Bool {
  claim result == db.are_tracks_for(track_ids, cars)

  marks = Set.of(cars.map(car => copy car.mark))
  var found = Set<Text>()
  for done, id in track_ids {
    invariant every mark: Text {
      found.has(mark) == any i in 0..done { db.has_on(track_ids[i], mark) }
    }

    invariant every i in 0..done {
      any car in cars { db.has_on(track_ids[i], car.mark) }
    }

    standing = marks_on(db, id)
    if not standing.any(mark => marks.has(mark)) { return false }
    found.extend(standing)
  }

  Set.of(track_ids).size == track_ids.size and cars.all(car => found.has(car.mark))
}

fn marks_on(db: State, track_id: Str) -> List<Text> {
  claim every mark: Text { result.has(mark) == db.has_on(track_id, mark) }

  cars_on(db.tracks.get(track_id)).map(stored => opened(stored).mark)
}

// The indexes keep two requests off one track, and two pulls, but not one of each.
fn keeps_crews_apart(before: State, after: State) -> Bool {
  are_pulls_alone = after.pulls.all_changes(before.pulls, (_, _, work) => {
    (work?.track_ids else []).all(id => after.requests.count_by(it => it.worked_track, id) == 0)
  })

  are_pulls_alone and after.requests.all_changes(before.requests, (_, _, row) => {
    :working(work) = opened(row else return true).status else return true
    work.track_ids.all(id => after.pulls.count_by(it => it.worked_track, id) == 0)
  })
}

fn keeps_worked_details(before: State, after: State) -> Bool {
  after.tracks.all_changes(before.tracks, (id, old_track, new_track) => {
    not before.is_worked(id)
      or old_track is none
      or (new_track?.name == old_track?.name and new_track?.capacity == old_track?.capacity)
  })
}

// ## Finishing

fn are_tracks_cleared(before: State, after: State) -> Bool {
  after.requests.all_changes(
    before.requests,
    (_, old_row, new_row) => clears_its_tracks(after, old_row, new_row),
  )
    and after.pulls.all_changes(
      before.pulls,
      (id, _, _) => pull_clears_its_tracks(before, after, id),
    )
}

fn clears_its_tracks(db: State, before: Private<Request>?, after: Private<Request>?) -> Bool {
  request = opened(after else return true)
  if request.status is not :done(_) { return true }
  previous = opened(before else return false).status
  :working(work) = previous else return previous is :in_pull(_)
  are_clear_of(db, work.track_ids, request.terms.quote.cars)
}

fn pull_clears_its_tracks(before: State, after: State, id: Text) -> Bool {
  work = before.pulls.get(id) else return true
  not is_finished(before, after, id)
    or are_clear_of(after, work.track_ids, cars_asked_in(before, before.requests_in(id)))
}

fn are_clear_of(db: State, track_ids: [Text], cars: [Car]) -> Bool {
  claim result == db.are_clear(track_ids, cars)

  marks = Set.of(cars.map(car => copy car.mark))
  track_ids.all(id => not marks_on(db, id).any(mark => marks.has(mark)))
}

fn have_cars_left(before: State, after: State) -> Bool {
  after.requests.all_changes(before.requests, (_, _, row) => {
    request = opened(row else return true)
    request.status is not :done(_)
      or request.terms.quote.cars.all(car => after.tracks.count_by(it => it.mark, car.mark) == 0)
  })
}
