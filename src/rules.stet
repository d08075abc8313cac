// The tests that State's `rules` and `invariants` apply to each changed row. They describe what may
// happen in a yard, and share no code with the mutations that they check.
part of state

// Nobody is both the yard's and a customer's.
fn has_one_side(db: State, people: members.Members, id: Str) -> Bool {
  not db.employers.has(id) or (people.get(id)?.role else 0) < Role.yardmaster.rank()
}

// Twins that an older release saved can keep their names.
fn are_new_names_free(before: State, after: State) -> Bool {
  after.customers.all_changes(before.customers, (_, old_row, new_row) => {
    name = opened(new_row else return true).name
    old_row.map(row => opened(row).name) == name
      or after.customers.count_by(it => it.name, name_key(name)) == 1
  })
    and after.tracks.all_changes(before.tracks, (_, old_track, new_track) => {
      name = new_track?.name else return true
      old_track?.name == name or after.tracks.count_by(it => it.name, name_key(name)) == 1
    })
}

fn cars_on(track: Track?) -> List<StoredCar> { track?.cars else [] }

fn keeps_track_order(before: State, after: State, id: Str) -> Bool {
  (old_cars, new_cars) = (cars_on(before.tracks.get(id)), cars_on(after.tracks.get(id)))
  if before.is_worked(id) { return new_cars == left_by_crew(before, after, id) }
  changes_only_at_the_front(old_cars, new_cars) or corrects_one_car(old_cars, new_cars)
}

// Cars go in and out at the open end, which is the start of the list.
fn changes_only_at_the_front(before: [StoredCar], after: [StoredCar]) -> Bool {
  after.ends_with(before) or before.ends_with(after)
}

fn corrects_one_car(before: [StoredCar], after: [StoredCar]) -> Bool {
  unchanged = before.common_prefix(after).size + before.common_suffix(after).size
  after.size == before.size and unchanged + 1 == before.size
}

// What a track that was being worked should now hold. That's the same cars in the same order, less
// the fetched ones if the request or the pull is now done.
fn left_by_crew(before: State, after: State, track_id: Str) -> List<StoredCar> {
  cars = cars_on(before.tracks.get(track_id))
  if before.pulls.find(it => it.worked_track, track_id) is some((id, _))
      and is_finished(before, after, id) {
    return others_than(cars, cars_asked_in(before, before.requests_in(id)))
  }

  (key, _) = before.requests.find(it => it.worked_track, track_id) else return cars
  request = opened(after.requests.get(key) else return cars)
  if request.status is not :done(_) { return cars }
  others_than(cars, request.terms.quote.cars)
}

fn others_than(cars: [StoredCar], fetched: [Car]) -> List<StoredCar> {
  claim result == without(cars, fetched)

  marks = Set.of(fetched.map(car => copy car.mark))
  cars.filter(stored => not marks.has(opened(stored).mark))
}

// The index keeps a mark off two tracks, but not off one track twice.
fn has_no_repeated_mark(cars: [StoredCar]) -> Bool {
  Set.of(cars.map(stored => opened(stored).mark)).size == cars.size
}

// Whether each track has gained and lost just the cars that the new entries say it has.
fn is_logged(before: State, after: State) -> Bool {
  var unlogged = Map<(Text, Text, Car), Int>()  // by the track's name, the owner and the car
  _ = after.tracks.all_changes(before.tracks, (_, old_track, new_track) => {
    name = new_track?.name else ""
    for (track, change) in [(old_track, -1), (new_track, 1)] {
      for stored in cars_on(track) {
        unlogged.get_or_insert((name, stored.owner, opened(stored)), 0) += change
      }
    }

    true
  })

  _ = after.log.all_changes(before.log, (_, _, row) => {
    stored = row else return true
    entry = opened(stored)
    unlogged.get_or_insert((entry.track, stored.owner, entry.car), 0) -= entry.event.change
    true
  })

  unlogged.values().all(count => count == 0)
}

fn is_next_step(before: Private<Request>?, after: Private<Request>?) -> Bool {
  request = opened(after else return false)
  previous = opened(before else return request.status is :waiting)
  request.terms == previous.terms and may_follow(previous.status, request.status)
}

table may_follow(before: Status, after: Status) -> Bool {
  :waiting    | :working(_) or :in_pull(_) or :canceled(_) => true
  :working(_) | :working(_) or :waiting or :done(_) => true
  :in_pull(_) | :waiting or :done(_)                => true
  _           | _                                   => false
}

// Whether a request that this change makes or ends has the change's own user and time.
fn is_signed(
  before: Private<Request>?,
  after: Private<Request>?,
  user_id: Str,
  now: Moment,
) -> Bool {
  request = opened(after else return true)
  if before is none {
    return request.terms.asked_by == user_id and request.terms.asked_at == now
  }

  match request.status {
    :done(receipt) => receipt.at == now
    :canceled(cancellation) => cancellation.by == user_id and cancellation.at == now
    :waiting | :working(_) | :in_pull(_) => true
  }
}

fn has_work(row: Private<Request>?) -> Bool {
  opened(row else return false).status is :working(_) | :in_pull(_) | :done(_)
}

fn is_fair(row: Private<Request>?) -> Bool {
  request = opened(row else return true)
  :done(receipt) = request.status else return true
  quote = request.terms.quote
  0 <= receipt.fee <= quote.fee() and receipt.fee.units <= quote.rate.units * receipt.moved
}

// This can be broken from either side, by saving a request or by changing a track.
fn holds_requested_cars(before: State, after: State) -> Bool {
  are_cars_there = after.requests.all_changes(before.requests, (_, _, row) => {
    stored = row else return true
    request = opened(stored)
    not request.is_open()
      or request.terms.quote.cars.all(car => holds(after, Private(stored.owner, car)))
  })

  are_cars_there and after.tracks.all_old_rows(before.tracks, track => {
    track.cars.all(stored => not after.is_requested(opened(stored).mark) or holds(after, stored))
  })
}

fn holds(db: State, stored: StoredCar) -> Bool {
  db.tracks.find(it => it.mark, opened(stored).mark) is some((_, track)) and track.cars.has(stored)
}

fn takes_its_tracks(db: State, before: Private<Request>?, after: Private<Request>?) -> Bool {
  request = opened(after else return true)
  :working(work) = request.status else return true
  if before is some(row) and opened(row).status is :working(earlier) {
    return work.track_ids == earlier.track_ids
  }

  are_tracks_of(db, work.track_ids, request.terms.quote.cars)
}

fn are_tracks_of(db: State, track_ids: [Text], cars: [Car]) -> Bool {
  claim result == db.are_tracks_for(track_ids, cars)

  marks = Set.of(cars.map(car => copy car.mark))
  var found = Set<Text>()
  for done, id in track_ids {
    invariant every mark: Text {
      found.has(mark) == any i in 0..done { db.has_on(track_ids[i], mark) }
    }

    invariant every i in 0..done {
      any car in cars { db.has_on(track_ids[i], car.mark) }
    }

    standing = marks_on(db, id)
    if not standing.any(mark => marks.has(mark)) { return false }
    found.extend(standing)
  }

  Set.of(track_ids).size == track_ids.size and cars.all(car => found.has(car.mark))
}

fn marks_on(db: State, track_id: Str) -> List<Text> {
  claim every mark: Text { result.has(mark) == db.has_on(track_id, mark) }

  cars_on(db.tracks.get(track_id)).map(stored => opened(stored).mark)
}

// Whether each of these cars is on one of the tracks, and each track is listed once and has one.
pub spec fn State.are_tracks_for(self, track_ids: [Text], cars: [Car]) -> Bool {
  (every car in cars {
    any id in track_ids { @has_on(id, car.mark) }
  })
    and (every id in track_ids {
      any car in cars { @has_on(id, car.mark) }
    })
    and track_ids.all_distinct(id => id)
}

pub spec fn State.has_on(self, track_id: Str, mark: Str) -> Bool {
  @tracks.row(track_id) is some(track) and any stored in track.cars { opened(stored).mark == mark }
}

fn clears_its_tracks(db: State, before: Private<Request>?, after: Private<Request>?) -> Bool {
  request = opened(after else return true)
  if request.status is not :done(_) { return true }
  previous = opened(before else return false).status
  :working(work) = previous else return previous is :in_pull(_)
  are_clear_of(db, work.track_ids, request.terms.quote.cars)
}

fn are_clear_of(db: State, track_ids: [Text], cars: [Car]) -> Bool {
  claim result == db.are_clear(track_ids, cars)

  marks = Set.of(cars.map(car => copy car.mark))
  track_ids.all(id => not marks_on(db, id).any(mark => marks.has(mark)))
}

pub spec fn State.are_clear(self, track_ids: [Text], cars: [Car]) -> Bool {
  every id in track_ids {
    every car in cars { not @has_on(id, car.mark) }
  }
}

// The id of each track that has any of these cars, once.
fn tracks_with(db: State, cars: [Car]) -> List<Text> {
  Set.of(cars.filter_map(car => db.tracks.find(it => it.mark, car.mark)?.0)).keys()
}

fn has_left(db: State, row: Private<Request>?) -> Bool {
  request = opened(row else return true)
  request.status is not :done(_)
    or request.terms.quote.cars.all(car => db.tracks.count_by(it => it.mark, car.mark) == 0)
}

fn is_quoted_right(db: State, row: Private<Request>?) -> Bool {
  quote = opened(row else return true).terms.quote
  quote.rate == db.rate and quote.moved == blockers_on(db, tracks_with(db, quote.cars), quote.cars)
}

// `db` has the tracks as the crew found them. A pull's receipts are tested together, in pull_rules.
fn is_billed_right(db: State, before: Private<Request>?, after: Private<Request>?) -> Bool {
  request = opened(after else return true)
  :done(receipt) = request.status else return true
  previous = opened(before else return false).status
  :working(work) = previous else return previous is :in_pull(_)
  quote = request.terms.quote
  receipt.moved == blockers_on(db, work.track_ids, quote.cars)
    and receipt.fee.units == quote.rate.units * min(quote.moved, receipt.moved)
}

fn blockers_on(db: State, track_ids: [Text], fetched: [Car]) -> Int {
  claim result == db.blockers(track_ids, fetched)

  marks = Set.of(fetched.map(car => copy car.mark))
  track_ids.sum(
    id => blockers_among(cars_on(db.tracks.get(id)).map(stored => marks.has(opened(stored).mark)))
  )
}

fn blockers_among(wanted: [Bool]) -> Size {
  claim result == blocking.cars_in_the_way(wanted)

  deepest = wanted.find_last_where(it => it) else return 0
  wanted[..deepest].count(it => not it)
}

// How many other cars stand in front of any of `fetched`, on these tracks.
pub spec fn State.blockers(self, track_ids: [Text], fetched: [Car]) -> Int {
  track_ids.sum(id => blocking.cars_in_the_way(wanted_on(@tracks.row(id)?.cars else [], fetched)))
}

pub spec fn is_fetched(stored: StoredCar, fetched: [Car]) -> Bool {
  any car in fetched { car.mark == opened(stored).mark }
}

pub spec fn wanted_on(cars: [StoredCar], fetched: [Car]) -> [Bool] {
  cars.map(stored => is_fetched(stored, fetched))
}

pub spec fn without(cars: [StoredCar], fetched: [Car]) -> [StoredCar] {
  cars.filter(stored => not is_fetched(stored, fetched))
}

pub spec fn mark_of(stored: StoredCar) -> Text { opened(stored).mark }

pub spec fn quote_in(stored: Private<Request>) -> Quote { opened(stored).terms.quote }

pub spec fn ticks_in(stored: Private<Request>) -> Int {
  if opened(stored).status is :working(work) { work.moves_done } else { 0 }
}

// Only the rules may call this, as the claim in main.stet says.
fn opened<T: Copy + Owned>(stored: Private<T>) -> T {
  stored.read(private_rows.read_as(stored.owner)) else panic("its owner can read it")
}
