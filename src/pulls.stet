// Working several requests as one pull, which digs each of their tracks only once.
import calls
import server/backend { Staff }
import ./access
import ./customers
import ./pull_sheet { PullSheet }
import ./state { State }
import ./switch_list

pub type RequestKey = state.RequestKey

// A choice is outdated once any of its requests has stopped waiting. `waiting` has the others.
pub type Preview = ready(PullSheet) | outdated(reasons: List<Text>, waiting: List<RequestKey>)

// What a pull of these requests would do if it started now.
export query preview(staff: Staff, db: State, chosen: List<RequestKey>) -> Preview {
  check_choice(staff, db, chosen)
  reasons = chosen.filter_map(key => why_not_waiting(staff, db, key))
  if not reasons.is_empty() {
    return :outdated(reasons, chosen.filter(key => why_not_waiting(staff, db, key) is none))
  }

  track_ids = switch_list.tracks_for(db, pull_sheet.cars_of(staff, db, chosen))
  :ready(pull_sheet.for_requests(staff, db, chosen, track_ids))
}

fn check_choice(staff: Staff, db: State, chosen: [RequestKey]) {
  if chosen.size < 2 {
    fail calls.invalid("Choose two or more requests for a pull.")
  }

  var seen = Set<RequestKey>()
  for key in chosen {
    if not db.requests.has(key) { fail calls.not_found("There's no such request.") }
    if seen.has(key) {
      fail calls.invalid("{title(staff, db, key)} is listed twice.")
    }

    seen.add(key)
  }
}

fn why_not_waiting(staff: Staff, db: State, key: RequestKey) -> Text? {
  reason = match access.staff_request(staff, db, key).status {
    :waiting => return none
    :working(_) => "is already being worked"
    :done(_) => "is already done"
    :canceled(_) => "has been canceled"
  }

  "{title(staff, db, key)} {reason}."
}

fn title(staff: Staff, db: State, key: RequestKey) -> Text {
  "{customers.name_of(staff, db, key.0)}, request {key.1}"
}
