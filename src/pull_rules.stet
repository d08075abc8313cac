// The tests for the rules in rules.stet that are only about pulls.
part of state

fn are_pulls_whole(before: State, after: State) -> Bool {
  after.requests.all_changes(
    before.requests,
    (_, old_row, new_row) => keeps_with_its_pull(before, after, old_row, new_row),
  ) and after.pulls.all_changes(before.pulls, (id, _, _) => is_whole(before, after, id))
}

fn pull_of(row: Private<Request>?) -> Text? {
  if opened(try row).status is :in_pull(id) { copy id } else { none }
}

// A request joins a pull only as that starts, and leaves it only as it ends. Its receipt names the
// pull.
fn keeps_with_its_pull(
  before: State,
  after: State,
  old_row: Private<Request>?,
  new_row: Private<Request>?,
) -> Bool {
  if pull_of(old_row) is some(id) and (not before.pulls.has(id) or after.pulls.has(id)) {
    return false
  }

  if new_row is some(row) and opened(row).status is :done(receipt) {
    return receipt.pull_id == pull_of(old_row)
  }

  pull_of(new_row) is not some(id) or (not before.pulls.has(id) and after.pulls.has(id))
}

// A pull starts with two or more requests, and when it ends they're all waiting or all done.
fn is_whole(before: State, after: State, id: Text) -> Bool {
  if not before.pulls.has(id) { return after.requests_in(id).size >= 2 }
  after.pulls.has(id)
    or before.requests_in(id).all(key => status_of(after, key) is some(:waiting))
    or before.requests_in(id).all(key => status_of(after, key) is some(:done(_)))
}

// Whether this change finishes a pull that was under way.
fn is_finished(before: State, after: State, id: Text) -> Bool {
  not after.pulls.has(id)
    and before.requests_in(id).any(key => status_of(after, key) is some(:done(_)))
}

fn status_of(db: State, key: RequestKey) -> Status? { opened(try db.requests.get(key)).status }

fn cars_asked_in(db: State, keys: [RequestKey]) -> List<Car> {
  claim identical(result, db.cars_of(keys))

  keys.flat_map(key => db.requests.get(key).map(stored => opened(stored).terms.quote.cars) else [])
}

// ## Fees

fn are_pulls_billed_right(before: State, after: State) -> Bool {
  after.pulls.all_changes(before.pulls, (id, _, _) => is_pull_billed_right(before, after, id))
}

fn is_pull_billed_right(before: State, after: State, id: Text) -> Bool {
  work = before.pulls.get(id) else return true
  if not is_finished(before, after, id) { return true }
  keys = before.requests_in(id)
  counts = counts_in_pull(before, keys, work.track_ids)
  keys.all(key => {
    request = opened(after.requests.get(key) else return false)
    (quote, count) = (request.terms.quote, counts.get(key) else 0)
    request.status is :done(receipt)
      and receipt.moved == count
      and receipt.fee.units == quote.rate.units * min(quote.moved, count)
  })
}

// Walks each track from the buffer stop, keeping each customer's oldest request that it has passed.
fn counts_in_pull(db: State, keys: [RequestKey], track_ids: [Text]) -> Map<RequestKey, Int> {
  var fetchers = Map<Text, RequestKey>(), counts = Map<RequestKey, Int>()
  for key in keys {
    for car in cars_asked_in(db, [copy key]) { fetchers[car.mark] = key }
  }

  for id in track_ids {
    var oldest = Map<Text, Int>()
    for mark in marks_on(db, id).reversed() {
      if fetchers.get(mark) is some((customer_id, number)) {
        oldest[customer_id] = min(number, oldest.get(customer_id) else number)
      } else {
        for customer_id, number in oldest { counts.get_or_insert((customer_id, number), 0) += 1 }
      }
    }
  }

  counts
}
