// Working several requests as one pull, which digs each of their tracks only once.
import calls { Seen }
import server/backend { Staff, Tx }
import server/private_rows { Private }
import ./access
import ./crews
import ./customers
import ./fee_counts
import ./pull_sheet { PullSheet }
import ./records
import ./state { Request, State, Status, Work }
import ./switch_list
import ./tracks
import ./work
import ./fetching { Fetchers }

pub type RequestKey = state.RequestKey

// A choice is outdated once any of its requests has stopped waiting. `waiting` has the others.
pub type Preview = ready(PullSheet) | outdated(reasons: List<Text>, waiting: List<RequestKey>)

// What a pull of these requests would do if it started now.
export query preview(staff: Staff, db: State, chosen: List<RequestKey>) -> Preview {
  check_choice(staff, db, chosen)
  reasons = chosen.filter_map(key => why_not_waiting(staff, db, key))
  if not reasons.is_empty() {
    return :outdated(reasons, chosen.filter(key => why_not_waiting(staff, db, key) is none))
  }

  track_ids = switch_list.tracks_for(db, fetching.cars_of(staff, db, chosen))
  :ready(pull_sheet.for_requests(staff, db, chosen, track_ids))
}

// Takes all the requests and their tracks, or nothing. Returns the pull's id.
export mutation start(staff: Staff, edit db: State, edit tx: Tx, chosen: List<RequestKey>) -> Text {
  // Each chosen request was waiting and is now in the pull, which has no ticks. No other changes.
  claim if succeeds {
    ticks(db, result) == 0
      and every key in chosen { (old db).request(key)?.status == some(:waiting) }
  }

  claim if succeeds { are_set((old db), db, chosen, :in_pull(result)) }

  // The pull is new, and holds just the tracks that its requests' cars are on.
  claim if succeeds {
    (old db).pulls.row(result) is none
      and db.pulls.differs_only_at((old db).pulls, result)
      and db.pulls.row(result) is some(crew)
      and if db.requests_in(result) returns keys {
        keys.size >= 2 and db.are_tracks_for(crew.track_ids, db.cars_of(keys))
      }
  }

  check_choice(staff, db, chosen)
  check_all_waiting(staff, db, chosen)
  id = tx.new_id()
  set_statuses(staff, edit db, chosen, :in_pull(id))
  members = db.requests_in(id)
  prove members.has(chosen[0]) and members.has(chosen[1])
  prove members.size >= 2
  track_ids = switch_list.tracks_for(db, fetching.cars_of(staff, db, members))
  for track_id in track_ids { tracks.check_not_worked(db, track_id) }
  db.pulls.insert(id, Work { started_at: tx.now, track_ids })
  id
}

// It's none once the pull has ended.
export query sheet(staff: Staff, db: State, id: Text) -> PullSheet? {
  crew = try db.pulls.get(id)
  pull_sheet.for_requests(staff, db, db.requests_in(id), crew.track_ids)
}

pub type Stage = working(moves_done: Int) | stopped | finished

// This is apart from the sheet, so that a tick doesn't make the page read a long list again.
export query stage(_: Staff, db: State, id: Text) -> Stage {
  if db.pulls.get(id) is some(crew) { return :working(crew.moves_done) }
  if was_finished(db, id) { :finished } else { :stopped }
}

export mutation tick(staff: Staff, edit db: State, id: Text, moves_done: Size) {
  // However late it comes, it ticks these moves and takes nobody's tick away.
  claim if succeeds { ticks(db, id) == max(ticks((old db), id), moves_done) }

  ticked = crews.ticked(staff, db, db.requests_in(id), resume(db, id), moves_done) else return
  db.pulls.put(id, ticked)
}

export mutation untick(_: Staff, edit db: State, id: Text, shown: Seen<Int>, moves_done: Size) {
  // It takes away only ticks that the person saw.
  claim if succeeds {
    ticks((old db), id) == shown.value and ticks(db, id) == min(shown.value, moves_done)
  }

  unticked = crews.unticked(resume(db, id), shown, moves_done)
  db.pulls.put(id, unticked)
}

spec fn ticks(db: State, id: Text) -> Int { db.pulls.row(id)?.moves_done else 0 }

// Puts each request back in its place in the queue, with every car where it was.
export mutation stop(staff: Staff, edit db: State, id: Text) {
  _ = resume(db, id)
  set_statuses(staff, edit db, db.requests_in(id), :waiting)
  db.pulls.remove(id)
}

// Takes the fetched cars off their tracks, and gives each request its own charge.
export mutation finish(staff: Staff, edit db: State, edit tx: Tx, id: Text) {
  spec was = old db
  spec members = was.requests_in(id)

  // Each request is charged by the rule, and lists the cars that count for it, on the tracks as the
  // crew found them.
  claim if succeeds {
    was.pulls.row(id) is some(held) and any found: List<Fetchers> {
      fetching.are_fetchers_by_track(was, members, held.track_ids, found) and every key in members {
        crews.is_settled(was, db, key, held.track_ids, found, id, tx.now)
      }
    }
  }

  crew = resume(db, id)
  crews.finish(staff, edit db, edit tx, db.requests_in(id), crew.track_ids, id)
  db.pulls.remove(id)
}

// Finds the pull's work, and refuses if it's over.
fn resume(db: State, id: Text) -> Work {
  db.pulls.get(id) else fail calls.invalid(
    if was_finished(db, id) {
      "That pull is already done."
    } else {
      "That pull was stopped. Check the queue."
    }
  )
}

fn was_finished(db: State, id: Text) -> Bool { db.requests.count_by(it => it.done_in_pull, id) > 0 }

fn set_statuses(staff: Staff, edit db: State, keys: [RequestKey], status: Status) {
  claim if succeeds { are_set((old db), db, keys, status) }

  for done, key in keys {
    invariant are_set((old db), db, keys[..done], status)

    request = access.staff_request(staff, db, key)
    db.requests.put(key, Private(key.0, Request { ..request, status }))
  }
}

spec fn are_set(before: State, after: State, keys: [RequestKey], status: Status) -> Bool {
  every key: RequestKey {
    if keys.has(key) {
      crews.keeps_terms(before, after, key) and after.request(key)?.status == status
    } else {
      crews.is_same(before, after, key)
    }
  }
}

fn check_choice(staff: Staff, db: State, chosen: [RequestKey]) {
  claim if succeeds { chosen.size >= 2 and chosen.all_distinct(key => key) }

  if chosen.size < 2 {
    fail calls.invalid("Choose two or more requests for a pull.")
  }

  var seen = Set<RequestKey>()
  for key in chosen {
    if not db.requests.has(key) { fail calls.not_found("There's no such request.") }
    if seen.has(key) {
      fail calls.invalid("{title(staff, db, key)} is listed twice.")
    }

    seen.add(key)
  }
}

fn check_all_waiting(staff: Staff, db: State, chosen: [RequestKey]) {
  claim if succeeds {
    every key in chosen { db.request(key)?.status == some(:waiting) }
  }

  for key in chosen {
    if why_not_waiting(staff, db, key) is some(reason) { fail calls.invalid(reason) }
  }
}

fn why_not_waiting(staff: Staff, db: State, key: RequestKey) -> Text? {
  reason = match access.staff_request(staff, db, key).status {
    :waiting => return none
    :working(_) | :in_pull(_) => "is already being worked"
    :done(_) => "is already done"
    :canceled(_) => "has been canceled"
  }

  "{title(staff, db, key)} {reason}."
}

fn title(staff: Staff, db: State, key: RequestKey) -> Text {
  "{customers.name_of(staff, db, key.0)}, request {key.1}"
}
