// The moves that fetch some cars, worked out from the tracks as they are now. A request's sheet and
// a pull's list them, and the queue counts them.
import extra/text_order
import server/backend { Staff }
import /share/blocking
import /share/cars { Car }
import ./access
import ./moves { Move }
import ./state { Request, State }
import ./tracks
import ./yard { YardTrack }

// `wanted` says which of the track's cars are being fetched.
pub data TrackWork { track: YardTrack, wanted: List<Bool>, moves: List<Move> }

// The tracks are worked one after another, in this order. There are none once a request has ended,
// or while it's in a pull, which has one list for all its requests.
pub fn for_request(staff: Staff, db: State, request: Request) -> List<TrackWork> {
  claim if succeeds and request.status is :working(crew) {
    is_list_for(db, crew.track_ids, request.terms.quote.cars, result)
  }

  claim if succeeds and request.status is :waiting {
    any ids: List<Text> {
      db.are_tracks_for(ids, request.terms.quote.cars)
        and is_list_for(db, ids, request.terms.quote.cars, result)
    }
  }

  cars = request.terms.quote.cars
  match request.status {
    :waiting => on_tracks(staff, db, tracks_for(db, cars), cars)
    :working(work) => on_tracks(staff, db, work.track_ids, cars)
    else => []
  }
}

// The ids of the tracks that these cars are on, in the order of their names.
pub fn tracks_for(db: State, cars: [Car]) -> List<Text> {
  claim db.are_tracks_for(result, cars)

  found = cars.map(car => track_of(db, car.mark))
  prove every i in 0..cars.size { db.has_on(found[i], cars[i].mark) }
  ids = in_name_order(db, Set.of(found).keys())
  prove every id: Text { ids.has(id) == found.has(id) }
  ids
}

fn in_name_order(db: State, ids: [Text]) -> List<Text> {
  claim every id: Text { result.has(id) == ids.has(id) }
  claim if ids.all_distinct(id => id) { result.all_distinct(id => id) }

  ids.sorted_by(id => text_order.sort_key(db.tracks.get(id)?.name else panic("it was just found")))
}

pub fn on_tracks(staff: Staff, db: State, ids: [Text], cars: [Car]) -> List<TrackWork> {
  claim if succeeds { is_list_for(db, ids, cars, result) }

  marks = Set.of(cars.map(car => copy car.mark))
  var list = List<TrackWork>()
  for id in ids {
    invariant every i in 0..list.size { is_work_on(db, ids[i], cars, list[i]) }

    track = yard.describe(staff, db, id, tracks.saved(db, id))
    wanted = track.cars.map(car => marks.has(car.mark))
    prove wanted == state.wanted_on(db.tracks.row(id)?.cars else [], cars)
    list.push(TrackWork { track, moves: moves.for_track(wanted), wanted })
  }

  list
}

pub spec fn is_list_for(db: State, ids: [Text], cars: [Car], list: [TrackWork]) -> Bool {
  list.size == ids.size and every i in 0..ids.size { is_work_on(db, ids[i], cars, list[i]) }
}

// Whether `work` shows this track as it's saved, with the moves that get just these cars off it.
spec fn is_work_on(db: State, id: Str, cars: [Car], work: TrackWork) -> Bool {
  saved = db.tracks.row(id) else return false
  work.track.id == id
    and yard.shows(work.track, saved)
    and work.wanted == state.wanted_on(saved.cars, cars)
    and moves.do_the_job(work.moves, work.wanted)
    and work.moves.count(move => move.step is :set_aside) == blocking.cars_in_the_way(work.wanted)
}

fn track_of(db: State, mark: Str) -> Text {
  claim db.has_on(result, mark)

  (id, _) =
    db.tracks.find(it => it.mark, mark) else panic("the rules keep a requested car in the yard")
  id
}

pub fn move_count(list: [TrackWork]) -> Size { list.sum(work => work.moves.size) }

// Where a car stands: its track's name, and how many cars are in front of it.
pub data Place { track: Text, depth: Size }

// By each car's mark.
pub fn places(staff: Staff, db: State) -> Map<Text, Place> {
  var found = Map<Text, Place>()
  for track in db.tracks.all().values() {
    for depth, stored in track.cars {
      found[access.staff_read(staff, stored).mark] = Place { track: track.name, depth }
    }
  }

  found
}

// The names of the tracks that these cars are on, in order, and how many moves would fetch them.
pub fn in_brief(places: Map<Text, Place>, cars: [Car]) -> (List<Text>, Size) {
  var wanted = Map<Text, List<Bool>>()
  for car in cars {
    Place { track, depth } = places[car.mark]
    edit on_track = wanted.get_or_insert(track, [])
    if depth >= on_track.size { on_track.grow_by(depth + 1 - on_track.size, false) }
    on_track[depth] = true
  }

  (
    wanted.keys().sorted_by(text_order.sort_key),
    wanted.values().sum(on_track => moves.for_track(on_track).size),
  )
}
