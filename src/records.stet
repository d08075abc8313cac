// Records the cars that a crew has set aside, and which of them count for each of its requests.
import server/backend { Staff, Tx }
import ./pull_counts
import ./state { RequestKey, SetAside, State, StoredCar, Stretch, Track }
import ./tracks

// Saves the record for a request or a pull, before its cars are taken out, and returns its id.
// `lines` gives each car on these tracks as the request that fetches it.
pub fn write(edit db: State, edit tx: Tx, track_ids: [Text], lines: [List<RequestKey?>]) -> Text {
  var record = List<SetAside>()
  for i, track_id in track_ids { record.push(on_track(tracks.saved(db, track_id), lines[i])) }
  id = tx.new_id()
  db.records.insert(id, record)
  id
}

fn on_track(track: Track, line: [RequestKey?]) -> SetAside {
  var stretches = Map<RequestKey, Stretch>()
  for fetcher in line {
    key = fetcher else continue
    if not stretches.has(key) { stretches[key] = stretch_of(line, key) }
  }

  deepest = line.find_last_where(fetcher => fetcher is not none) else 0
  SetAside { track: track.name, cars: staying(track.cars, line, deepest), stretches }
}

fn stretch_of(line: [RequestKey?], key: RequestKey) -> Stretch {
  (from, to) = pull_counts.depths(line, key)
  Stretch { from: line[..from].count(it => it is none), to: line[..to].count(it => it is none) }
}

// Those of the first `end` cars that aren't fetched.
fn staying(cars: [StoredCar], line: [RequestKey?], end: Size) -> List<StoredCar> {
  var found = List<StoredCar>()
  for at in 0..end {
    if line[at] is none { found.push(cars[at]) }
  }

  found
}
