// The tests that `State.rules` applies to each changed row. They describe what may happen in a
// yard, and share no code with the mutations that they check.
part of state

fn cars_on(track: Track?) -> List<StoredCar> { track?.cars else [] }

// Cars go in and out at the open end, which is the start of the list.
fn changes_only_at_the_front(before: [StoredCar], after: [StoredCar]) -> Bool {
  after.ends_with(before) or before.ends_with(after)
}

// The index keeps a mark off two tracks, but not off one track twice.
fn has_no_repeated_mark(cars: [StoredCar]) -> Bool {
  Set.of(cars.map(stored => opened(stored).mark)).size == cars.size
}

fn is_next_step(before: Request?, after: Request?) -> Bool {
  request = after else return false
  previous = before else return request.status is :waiting
  request.terms == previous.terms and previous.is_open()
}

// This can be broken from either side, by saving a request or by changing a track.
fn holds_requested_cars(before: State, after: State) -> Bool {
  are_cars_there = after.requests.all_changes(before.requests, (_, _, row) => {
    stored = row else return true
    request = opened(stored)
    not request.is_open()
      or request.terms.quote.cars.all(car => holds(after, Private(stored.owner, car)))
  })

  are_cars_there and after.tracks.all_old_rows(before.tracks, track => {
    track.cars.all(stored => not after.is_requested(opened(stored).mark) or holds(after, stored))
  })
}

fn holds(db: State, stored: StoredCar) -> Bool {
  db.tracks.find(it => it.mark, opened(stored).mark) is some((_, track)) and track.cars.has(stored)
}

// Only the rules may call this, as the claim in main.stet says.
fn opened<T: Copy + Owned>(stored: Private<T>) -> T {
  stored.read(private_rows.read_as(stored.owner)) else panic("its owner can read it")
}
