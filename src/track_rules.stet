// The tests for the rules in rules.stet about tracks, their cars and the log.
part of state

fn keeps_used_tracks(before: State, after: State) -> Bool {
  after.tracks.all_changes(
    before.tracks,
    (_, old_track, new_track) => new_track is not none or cars_on(old_track).is_empty(),
  )
}

fn cars_on(track: Track?) -> List<StoredCar> { track?.cars else [] }

fn keeps_cars_in_order(before: State, after: State) -> Bool {
  after.tracks.all_changes(before.tracks, (id, _, _) => keeps_track_order(before, after, id))
}

fn keeps_track_order(before: State, after: State, id: Str) -> Bool {
  (old_cars, new_cars) = (cars_on(before.tracks.get(id)), cars_on(after.tracks.get(id)))
  if before.is_worked(id) { return new_cars == left_by_crew(before, after, id) }
  changes_only_at_the_front(old_cars, new_cars) or corrects_one_car(old_cars, new_cars)
}

// Cars go in and out at the open end, which is the start of the list.
fn changes_only_at_the_front(before: [StoredCar], after: [StoredCar]) -> Bool {
  after.ends_with(before) or before.ends_with(after)
}

fn corrects_one_car(before: [StoredCar], after: [StoredCar]) -> Bool {
  unchanged = before.common_prefix(after).size + before.common_suffix(after).size
  after.size == before.size and unchanged + 1 == before.size
}

// What a track that was being worked should now hold. That's the same cars in the same order, less
// the fetched ones if the request or the pull is now done.
fn left_by_crew(before: State, after: State, track_id: Str) -> List<StoredCar> {
  cars = cars_on(before.tracks.get(track_id))
  if before.pulls.find(it => it.worked_track, track_id) is some((id, _))
      and is_finished(before, after, id) {
    return others_than(cars, cars_asked_in(before, before.requests_in(id)))
  }

  (key, _) = before.requests.find(it => it.worked_track, track_id) else return cars
  request = opened(after.requests.get(key) else return cars)
  if request.status is not :done(_) { return cars }
  others_than(cars, request.terms.quote.cars)
}

fn others_than(cars: [StoredCar], fetched: [Car]) -> List<StoredCar> {
  claim result == without(cars, fetched)

  marks = Set.of(fetched.map(car => copy car.mark))
  cars.filter(stored => not marks.has(opened(stored).mark))
}

// The index keeps a mark off two tracks, but not off one track twice.
fn are_marks_unique(before: State, after: State) -> Bool {
  after.tracks.all_changes(before.tracks, (_, _, track) => {
    cars = cars_on(track)
    Set.of(cars.map(stored => opened(stored).mark)).size == cars.size
  })
}

fn are_owners_known(before: State, after: State) -> Bool {
  after.tracks.all_changes(
    before.tracks,
    (_, _, track) => cars_on(track).all(stored => after.customers.has(stored.owner)),
  )
}

// ## The log

fn keeps_log(before: State, after: State) -> Bool { after.log.all_old_rows(before.log, _ => false) }

// Whether each track has gained and lost just the cars that the new entries say it has.
fn is_logged(before: State, after: State) -> Bool {
  var unlogged = Map<(Text, Text, Car), Int>()  // by the track's name, the owner and the car
  _ = after.tracks.all_changes(before.tracks, (_, old_track, new_track) => {
    name = new_track?.name else ""
    for (track, change) in [(old_track, -1), (new_track, 1)] {
      for stored in cars_on(track) {
        unlogged.get_or_insert((name, stored.owner, opened(stored)), 0) += change
      }
    }

    true
  })

  _ = after.log.all_changes(before.log, (_, _, row) => {
    stored = row else return true
    entry = opened(stored)
    unlogged.get_or_insert((entry.track, stored.owner, entry.car), 0) -= entry.event.change
    true
  })

  unlogged.values().all(count => count == 0)
}
