// Spec functions that other files' claims use to speak of saved rows. They're never built or run.
part of state

// ## Cars and tracks

pub spec fn mark_of(stored: StoredCar) -> Text { opened(stored).mark }

pub spec fn is_fetched(stored: StoredCar, fetched: [Car]) -> Bool {
  any car in fetched { car.mark == opened(stored).mark }
}

pub spec fn wanted_on(cars: [StoredCar], fetched: [Car]) -> [Bool] {
  cars.map(stored => is_fetched(stored, fetched))
}

pub spec fn without(cars: [StoredCar], fetched: [Car]) -> [StoredCar] {
  cars.filter(stored => not is_fetched(stored, fetched))
}

pub spec fn State.has_on(self, track_id: Str, mark: Str) -> Bool {
  @tracks.row(track_id) is some(track) and any stored in track.cars { opened(stored).mark == mark }
}

// Whether each of these cars is on one of the tracks, and each track is listed once and has one.
pub spec fn State.are_tracks_for(self, track_ids: [Text], cars: [Car]) -> Bool {
  (every car in cars {
    any id in track_ids { @has_on(id, car.mark) }
  })
    and (every id in track_ids {
      any car in cars { @has_on(id, car.mark) }
    })
    and track_ids.all_distinct(id => id)
}

pub spec fn State.are_clear(self, track_ids: [Text], cars: [Car]) -> Bool {
  every id in track_ids {
    every car in cars { not @has_on(id, car.mark) }
  }
}

// How many other cars stand in front of any of `fetched`, on these tracks.
pub spec fn State.blockers(self, track_ids: [Text], fetched: [Car]) -> Int {
  track_ids.sum(id => blocking.cars_in_the_way(wanted_on(@tracks.row(id)?.cars else [], fetched)))
}

// ## Requests

pub spec fn quote_in(stored: Private<Request>) -> Quote { opened(stored).terms.quote }

pub spec fn ticks_in(stored: Private<Request>) -> Int {
  if opened(stored).status is :working(work) { work.moves_done } else { 0 }
}
