// The yardmaster's side of a request. Starting one holds its tracks still, so that its list of
// moves stays true until it's finished or stopped.
import calls { Seen }
import server/backend { Staff, Tx, User }
import server/private_rows { Private }
import ./access
import ./crews
import ./fee_counts
import ./fetching { Fetchers }
import ./logbook
import ./records
import ./requests { ShownRequest, wrong_step }
import ./state { Request, RequestKey, State, Work }
import ./switch_list { TrackWork }
import ./tracks

// `tracks` and `move_count` are for working the request alone.
pub data Queued { request: ShownRequest, tracks: List<Text>, move_count: Int, pull_id: Text? }

// The open requests, oldest first. This runs after every change while the queue is on a screen, so
// it reads each track once, however many requests share it.
export query queue(staff: Staff, db: State) -> List<Queued> {
  places = switch_list.places(staff, db)
  db.requests.all_by(it => it.asked_at).keys().map(((customer_id, number)) => {
    viewer = access.viewer(db, User.of_staff(staff), customer_id)
    request = access.request(db, viewer, number)
    (tracks, move_count) = switch_list.in_brief(places, request.terms.quote.cars)
    Queued {
      request: requests.shown(db, viewer, number, request),
      tracks,
      move_count,
      pull_id: request.pull_id(),
    }
  })
}

export query open_count(_: Staff, db: State) -> Int {
  db.requests.all_by(it => it.asked_at).count()
}

// One try at a request. A late tick or finish from an earlier try mustn't count, since the tracks
// may have changed between the two.
pub data Attempt { customer_id: Text, number: Int, started_at: Moment }

fn Attempt.key(self) -> RequestKey { (copy @customer_id, @number) }

// `attempt` is there while the request is being worked alone, and `pull_id` while it's in a pull.
pub data Sheet {
  request: ShownRequest,
  list: List<TrackWork>,
  attempt: Attempt?,
  moves_done: Int,
  pull_id: Text?,
}

export query sheet(staff: Staff, db: State, customer_id: Text, number: Int) -> Sheet {
  viewer = access.viewer(db, User.of_staff(staff), customer_id)
  request = access.request(db, viewer, number)
  work = if request.status is :working(under_way) { some(copy under_way) } else { none }
  Sheet {
    request: requests.shown(db, viewer, number, request),
    list: switch_list.for_request(staff, db, request),
    attempt: work.map(it => Attempt { customer_id, number, started_at: it.started_at }),
    moves_done: work?.moves_done else 0,
    pull_id: request.pull_id(),
  }
}

export mutation start(staff: Staff, edit db: State, edit tx: Tx, customer_id: Text, number: Int) {
  var request = access.staff_request(staff, db, (customer_id, number))
  if request.status is not :waiting { fail wrong_step(request) }
  track_ids = switch_list.tracks_for(db, request.terms.quote.cars)
  for id in track_ids { tracks.check_not_worked(db, id) }
  request.status = :working(Work { started_at: tx.now, track_ids })
  db.requests.put((customer_id, number), Private(customer_id, request))
}

// Saves how far the crew has got, so that whoever takes over can see it.
export mutation tick(staff: Staff, edit db: State, attempt: Attempt, moves_done: Size) {
  // However late it comes, it ticks these moves and takes nobody's tick away.
  claim if succeeds {
    ticks(db, attempt) == max(ticks((old db), attempt), moves_done)
  }

  (request, work) = resume(staff, db, attempt)
  ticked = crews.ticked(staff, db, [attempt.key()], work, moves_done) else return
  save(edit db, attempt, Request { ..request, status: :working(ticked) })
}

export mutation untick(
  staff: Staff,
  edit db: State,
  attempt: Attempt,
  shown: Seen<Int>,
  moves_done: Size,
) {
  // It takes away only ticks that the person saw.
  claim if succeeds {
    ticks((old db), attempt) == shown.value and ticks(db, attempt) == min(shown.value, moves_done)
  }

  (request, work) = resume(staff, db, attempt)
  unticked = crews.unticked(work, shown, moves_done)
  save(edit db, attempt, Request { ..request, status: :working(unticked) })
}

spec fn ticks(db: State, attempt: Attempt) -> Int {
  stored = db.requests.row((attempt.customer_id, attempt.number)) else return 0
  state.ticks_in(stored)
}

// Puts the request back in the queue, with every car where it was.
export mutation stop(staff: Staff, edit db: State, attempt: Attempt) {
  (request, _) = resume(staff, db, attempt)
  save(edit db, attempt, Request { ..request, status: :waiting })
}

// Takes the fetched cars off their tracks, and charges the customer.
export mutation finish(staff: Staff, edit db: State, edit tx: Tx, attempt: Attempt) {
  spec was = old db
  spec own_key = (attempt.customer_id, attempt.number)

  // Just this request is charged, and just its cars leave.
  claim if succeeds {
    was.request(own_key) is some(asked)
      and asked.status is :working(held)
      and crews.is_charged(
        was,
        db,
        own_key,
        was.blockers(held.track_ids, asked.terms.quote.cars),
        none,
        tx.now,
      )
      and every id: Text {
        crews.is_cleared(
          was.tracks.row(id),
          db.tracks.row(id),
          held.track_ids.has(id),
          asked.terms.quote.cars,
        )
      }
  }

  claim if succeeds { db.requests.differs_only_at(was.requests, own_key) }
  claim if succeeds { logbook.only_grows(was, db) and records.only_grow(was, db) }

  // Its list has the cars that were in the way on the tracks as the crew found them, and has as
  // many of them as its receipt says were moved.
  claim if succeeds {
    was.request(own_key)?.status is some(:working(held))
      and records.record_for(db, own_key) is some(saved)
      and records.is_record_alone(was, own_key, held.track_ids, saved)
      and records.has_its_count(db, own_key, saved)
  }

  (request, crew) = resume(staff, db, attempt)
  crews.finish(staff, edit db, edit tx, [attempt.key()], crew.track_ids, none)

  // With no other request to share them, all the cars in the way count for this one.
  spec cars = request.terms.quote.cars
  prove every found: List<Fetchers> {
    if fetching.are_fetchers_by_track(was, [own_key], crew.track_ids, found) {
      found.sum(fetchers => fee_counts.cars_counted(fetchers, own_key))
        == was.blockers(crew.track_ids, cars)
    }
  } by {
    records.all_count_when_alone(was, crew.track_ids, found, own_key, cars)
  }
}

// Finds the work that `attempt` is about, and refuses if it's over.
fn resume(staff: Staff, db: State, attempt: Attempt) -> (Request, Work) {
  request = access.staff_request(staff, db, attempt.key())
  if request.status is :in_pull(_) {
    fail calls.invalid("That request is in a pull, and can't be worked alone.")
  }

  :working(work) = request.status else fail wrong_step(request)
  if work.started_at != attempt.started_at {
    fail calls.invalid("That work was stopped and started again. Check the new list of moves.")
  }

  (copy request, copy work)
}

fn save(edit db: State, attempt: Attempt, request: Request) {
  db.requests.put(attempt.key(), Private(attempt.customer_id, request))
}
