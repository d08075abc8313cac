// The tests for the rules in rules.stet about who may do what, and about customers.
part of state

fn sets_only_own_name(before: State, after: State, user_id: Str) -> Bool {
  after.names.all_changes(before.names, (id, _, _) => id == user_id)
}

fn leaves_yard_alone(before: State, after: State) -> Bool {
  // A new table won't compile until it's listed here. Those with `_` have rules of their own.
  State { rate, employers, customers, tracks, records, log, names: _, requests: _, pulls: _ } =
    after
  rate == before.rate
    and tracks.all_changes(before.tracks, (_, _, _) => false)
    and customers.all_changes(before.customers, (_, _, _) => false)
    and employers.all_changes(before.employers, (_, _, _) => false)
    and records.all_changes(before.records, (_, _, _) => false)
    and log.all_changes(before.log, (_, _, _) => false)
}

fn may_change_requests(before: State, after: State, user_id: Str, is_yardmaster: Bool) -> Bool {
  after.requests.all_changes(before.requests, ((customer_id, _), _, stored) => {
    stored?.owner == customer_id and (is_yardmaster or before.employers.get(user_id) == customer_id)
  })
}

fn leaves_work_alone(before: State, after: State) -> Bool {
  after.requests.all_changes(
    before.requests,
    (_, old_row, new_row) => not has_work(old_row) and not has_work(new_row),
  ) and after.pulls.all_changes(before.pulls, (_, _, _) => false)
}

fn has_work(row: Private<Request>?) -> Bool {
  opened(row else return false).status is :working(_) | :in_pull(_) | :done(_)
}

// ## Customers

fn keeps_customers(before: State, after: State) -> Bool {
  after.customers.all_changes(before.customers, (id, _, stored) => stored?.owner == id)
}

// A company would do nothing for them until they were demoted, and would then let them back in.
fn are_staff_unattached(before: State, after: State, people: members.Members) -> Bool {
  people.new_roles().all(it => has_one_side(after, people, it.id))
    and after.employers.all_changes(before.employers, (id, _, _) => has_one_side(after, people, id))
}

// Nobody is both the yard's and a customer's.
fn has_one_side(db: State, people: members.Members, id: Str) -> Bool {
  not db.employers.has(id) or (people.get(id)?.role else 0) < Role.yardmaster.rank()
}

// Twins that an older release saved can keep their names.
fn are_new_names_free(before: State, after: State) -> Bool {
  after.customers.all_changes(before.customers, (_, old_row, new_row) => {
    name = opened(new_row else return true).name
    old_row.map(row => opened(row).name) == name
      or after.customers.count_by(it => it.name, name_key(name)) == 1
  })
    and after.tracks.all_changes(before.tracks, (_, old_track, new_track) => {
      name = new_track?.name else return true
      old_track?.name == name or after.tracks.count_by(it => it.name, name_key(name)) == 1
    })
}
