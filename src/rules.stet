// The tests that `State.rules` applies to each changed row. They describe what may happen in a
// yard, and share no code with the mutations that they check.
part of state

fn cars_on(track: Track?) -> List<StoredCar> { track?.cars else [] }

// Cars go in and out at the open end, which is the start of the list.
fn changes_only_at_the_front(before: [StoredCar], after: [StoredCar]) -> Bool {
  after.ends_with(before) or before.ends_with(after)
}

// The index keeps a mark off two tracks, but not off one track twice.
fn has_no_repeated_mark(cars: [StoredCar]) -> Bool {
  Set.of(cars.map(stored => opened(stored).mark)).size == cars.size
}

// Only the rules may call this, as the claim in main.stet says.
fn opened<T: Copy + Owned>(stored: Private<T>) -> T {
  stored.read(private_rows.read_as(stored.owner)) else panic("its owner can read it")
}
