// The tests for the rules in rules.stet about a request's steps, its cars and its fee.
part of state

fn takes_next_steps(before: State, after: State) -> Bool {
  after.requests.all_changes(before.requests, (_, old_row, new_row) => {
    request = opened(new_row else return false)
    previous = opened(old_row else return request.status is :waiting)
    request.terms == previous.terms and may_follow(previous.status, request.status)
  })
}

table may_follow(before: Status, after: Status) -> Bool {
  :waiting    | :working(_) or :in_pull(_) or :canceled(_) => true
  :working(_) | :working(_) or :waiting or :done(_) => true
  :in_pull(_) | :waiting or :done(_)                => true
  _           | _                                   => false
}

// Whether each request that this change makes or ends has the change's own user and time.
fn are_steps_signed(before: State, after: State, user_id: Str, now: Moment) -> Bool {
  after.requests.all_changes(before.requests, (_, old_row, new_row) => {
    request = opened(new_row else return true)
    if old_row is none {
      return request.terms.asked_by == user_id and request.terms.asked_at == now
    }

    match request.status {
      :done(receipt) => receipt.at == now
      :canceled(cancellation) => cancellation.by == user_id and cancellation.at == now
      :waiting | :working(_) | :in_pull(_) => true
    }
  })
}

// This can be broken from either side, by saving a request or by changing a track.
fn holds_requested_cars(before: State, after: State) -> Bool {
  are_cars_there = after.requests.all_changes(before.requests, (_, _, row) => {
    stored = row else return true
    request = opened(stored)
    not request.is_open()
      or request.terms.quote.cars.all(car => holds(after, Private(stored.owner, car)))
  })

  are_cars_there and after.tracks.all_old_rows(before.tracks, track => {
    track.cars.all(stored => not after.is_requested(opened(stored).mark) or holds(after, stored))
  })
}

fn holds(db: State, stored: StoredCar) -> Bool {
  db.tracks.find(it => it.mark, opened(stored).mark) is some((_, track)) and track.cars.has(stored)
}

// ## Fees

fn are_fees_fair(before: State, after: State) -> Bool {
  after.requests.all_changes(before.requests, (_, _, row) => {
    request = opened(row else return true)
    :done(receipt) = request.status else return true
    quote = request.terms.quote
    0 <= receipt.fee <= quote.fee() and receipt.fee.units <= quote.rate.units * receipt.moved
  })
}

fn are_quotes_right(before: State, after: State) -> Bool {
  after.requests.all_changes(before.requests, (_, old_row, new_row) => {
    if old_row is not none { return true }
    quote = opened(new_row else return true).terms.quote
    quote.rate == after.rate
      and quote.moved == blockers_on(after, tracks_with(after, quote.cars), quote.cars)
  })
}

// The id of each track that has any of these cars, once.
fn tracks_with(db: State, cars: [Car]) -> List<Text> {
  Set.of(cars.filter_map(car => db.tracks.find(it => it.mark, car.mark)?.0)).keys()
}

// `before` has the tracks as the crew found them. A pull's receipts have `are_pulls_billed_right`.
fn are_receipts_right(before: State, after: State) -> Bool {
  after.requests.all_changes(before.requests, (_, old_row, new_row) => {
    request = opened(new_row else return true)
    :done(receipt) = request.status else return true
    previous = opened(old_row else return false).status
    :working(work) = previous else return previous is :in_pull(_)
    quote = request.terms.quote
    receipt.moved == blockers_on(before, work.track_ids, quote.cars)
      and receipt.fee.units == quote.rate.units * min(quote.moved, receipt.moved)
  })
}

fn blockers_on(db: State, track_ids: [Text], fetched: [Car]) -> Int {
  claim result == db.blockers(track_ids, fetched)

  marks = Set.of(fetched.map(car => copy car.mark))
  track_ids.sum(
    id => blockers_among(cars_on(db.tracks.get(id)).map(stored => marks.has(opened(stored).mark)))
  )
}

fn blockers_among(wanted: [Bool]) -> Size {
  claim result == blocking.cars_in_the_way(wanted)

  deepest = wanted.find_last_where(it => it) else return 0
  wanted[..deepest].count(it => not it)
}
