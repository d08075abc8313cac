// The yardmaster's list of tracks.
import calls
import server/backend { Staff, Tx }
import ./state { Capacity, State, Track, TrackName }

pub data TrackDetails { name: TrackName, capacity: Capacity }

// Returns the new track's id.
export mutation add(_: Staff, edit db: State, edit tx: Tx, details: TrackDetails) -> Text {
  id = tx.new_id()
  check_name_is_free(db, id, details.name)
  db.tracks.insert(id, Track { name: details.name, capacity: details.capacity })
  id
}

pub fn saved(db: State, id: Str) -> Track {
  db.tracks.get(id) else fail calls.not_found("There's no such track. It may have been removed.")
}

fn check_name_is_free(db: State, id: Str, name: Str) {
  (other_id, other) = db.tracks.find(it => it.name, state.name_key(name)) else return
  if other_id != id {
    fail calls.invalid("There's already a track called {other.name}.", field: "name")
  }
}
