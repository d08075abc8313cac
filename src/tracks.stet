// The yardmaster's list of tracks.
import calls { Edit }
import server/backend { Staff, Tx }
import ./names
import ./state { Capacity, State, Track, TrackName }

pub data TrackDetails { name: TrackName, capacity: Capacity }

// Returns the new track's id.
export mutation add(_: Staff, edit db: State, edit tx: Tx, details: TrackDetails) -> Text {
  id = tx.new_id()
  check_name_is_free(db, id, details.name, none)
  db.tracks.insert(id, Track { name: details.name, capacity: details.capacity })
  id
}

export mutation change(
  _: Staff,
  edit db: State,
  id: Text,
  details: Edit<TrackDetails>,
) -> TrackDetails {
  track = saved(db, id)
  check_not_worked(db, id)  // The crew's list goes by the tracks' names.
  TrackDetails { name, capacity } =
    details.over(TrackDetails { name: track.name, capacity: track.capacity })
  check_name_is_free(db, id, name, track.name)
  if capacity < track.cars.size {
    fail calls.invalid("It already holds {track.cars.size} cars.", field: "capacity")
  }

  db.tracks.put(id, Track { name, capacity, cars: track.cars })
  TrackDetails { name, capacity }
}

export mutation remove(_: Staff, edit db: State, id: Text) {
  track = saved(db, id)
  check_not_worked(db, id)
  if not track.cars.is_empty() { fail calls.invalid("{track.name} still holds cars.") }
  db.tracks.remove(id)
}

pub fn saved(db: State, id: Str) -> Track {
  db.tracks.get(id) else fail calls.not_found("There's no such track. It may have been removed.")
}

pub fn check_not_worked(db: State, id: Str) {
  if db.is_worked(id) {
    job = if db.is_pulled(id) { "pull" } else { "request" }
    fail calls.invalid("A crew is working {saved(db, id).name}. Finish or stop that {job} first.")
  }
}

fn check_name_is_free(db: State, id: Str, name: Str, old_name: Text?) {
  other_id =
    names.taken_by(id, name, old_name, key => db.tracks.all_with_key(it => it.name, key).keys())
  if other_id is some(other) {
    fail calls.invalid("There's already a track called {saved(db, other).name}.", field: "name")
  }
}
