// The yardmaster's record of which cars have come and gone.
import calls { Seen }
import server/backend { Staff, Tx }
import server/private_rows { Private }
import /share/cars { Car, Kind, parse_mark }
import ./access
import ./customers
import ./logbook
import ./state { Event, State, Track }
import ./tracks

// One customer's cars, of one type. `marks` are in the order that they went in, so the last of them
// ends up at the front.
pub data Arrival { customer_id: Text, kind: Kind, marks: List<Text> }

// `front` is the mark of the car that the yardmaster saw at the front. If another has arrived
// meanwhile, only they can tell which came first.
export mutation arrive(
  staff: Staff,
  edit db: State,
  edit tx: Tx,
  track_id: Text,
  front: Seen<Text?>,
  arrival: Arrival,
) {
  var track = tracks.saved(db, track_id)
  tracks.check_not_worked(db, track_id)
  customers.check_exists(db, arrival.customer_id)
  front.check_unchanged(front_mark(staff, track), front_has_changed)
  marks = new_marks(db, arrival.marks)
  room = track.capacity - track.cars.size
  if marks.size > room {
    fail calls.invalid(
      "{track.name} has room for {room.with_noun("more car", "more cars")}.",
      field: "marks",
    )
  }

  arriving = marks.map(mark => Private(arrival.customer_id, Car { mark, kind: arrival.kind }))
  for stored in arriving {
    logbook.write(staff, edit db, edit tx, :arrived, stored, track.name)
  }

  track.cars = arriving.reversed() + track.cars
  db.tracks.put(track_id, track)
}

export mutation depart(
  staff: Staff,
  edit db: State,
  edit tx: Tx,
  track_id: Text,
  front: Seen<Text>,
) {
  remove_front(staff, edit db, edit tx, track_id, front, :departed)
}

pub fn remove_front(
  staff: Staff,
  edit db: State,
  edit tx: Tx,
  track_id: Str,
  front: Seen<Text>,
  event: Event,
) {
  var track = tracks.saved(db, track_id)
  tracks.check_not_worked(db, track_id)
  mark = front_mark(staff, track) else fail calls.invalid("{track.name} is empty.")
  front.check_unchanged(mark, front_has_changed)
  check_not_requested(db, mark)
  logbook.write(staff, edit db, edit tx, event, track.cars.remove(0), track.name)
  db.tracks.put(track_id, track)
}

const front_has_changed = "Another car is at the front now. Check the track, and try again."

fn front_mark(staff: Staff, track: Track) -> Text? {
  access.staff_read(staff, try track.cars.first()).mark
}

// Reads what was typed, and refuses a car that's listed twice or is already here.
fn new_marks(db: State, typed: [Text]) -> List<Text> {
  if typed.is_empty() {
    fail calls.invalid("Enter at least one car's mark.", field: "marks")
  }

  var marks = Set<Text>()
  for text in typed {
    mark = read_mark(text, "marks")
    if marks.has(mark) {
      fail calls.invalid("{mark} is listed twice.", field: "marks")
    }

    check_not_in_yard(db, mark, "marks")
    marks.add(mark)
  }

  marks.keys()
}

pub fn read_mark(typed: Str, field: Str) -> Text {
  parse_mark(typed) else fail calls.invalid(
    "“{typed.first_bytes(40)}” isn't a reporting mark. Write 2 to 4 letters and up to 6 digits, as in TILX 4021.",
    field: field,
  )
}

pub fn check_not_in_yard(db: State, mark: Str, field: Str) {
  (_, track) = db.tracks.find(it => it.mark, mark) else return
  fail calls.invalid("{mark} is already on {track.name}.", field: field)
}

pub fn check_not_requested(db: State, mark: Str) {
  if db.is_requested(mark) {
    fail calls.invalid("{mark} has been asked for. Finish or cancel that request first.")
  }
}
