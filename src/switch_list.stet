// A request's moves, worked out from the tracks as they are now.
import extra/text_order
import server/backend { Staff }
import ./moves { Move }
import ./state { Request, State }
import ./tracks
import ./yard { YardTrack }

// `wanted` says which of the track's cars are being fetched.
pub data TrackWork { track: YardTrack, wanted: List<Bool>, moves: List<Move> }

// The tracks are worked one after another, in this order. There are none once a request has ended.
pub fn for_request(staff: Staff, db: State, request: Request) -> List<TrackWork> {
  if not request.is_open() { return [] }
  marks = Set.of(request.terms.quote.cars.map(car => copy car.mark))
  track_ids = Set.of(marks.keys().map(mark => track_of(db, mark)))
  var list = track_ids.keys().map(id => {
    track = yard.describe(staff, db, id, tracks.saved(db, id))
    wanted = track.cars.map(car => marks.has(car.mark))
    TrackWork { track, moves: moves.for_track(wanted), wanted }
  })

  text_order.sort_by(edit list, work => work.track.details.name)
  list
}

fn track_of(db: State, mark: Str) -> Text {
  (id, _) =
    db.tracks.find(it => it.mark, mark) else panic("the rules keep a requested car in the yard")
  id
}

pub fn move_count(list: [TrackWork]) -> Size { list.sum(work => work.moves.size) }

pub fn set_aside_count(list: [TrackWork]) -> Size {
  list.sum(work => work.moves.count(move => move.step is :set_aside))
}
