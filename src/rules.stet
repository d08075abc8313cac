// Every rule about saved data. Each names one test, and state.tests breaks each on purpose.
//
// The tests count cars and follow tracks by their own code, so that a slip in a mutation is
// refused. But like the mutations, they find rows through the indexes, and call `name_key`,
// `Quote.fee` and the lookups in request_rows.stet, such as `is_worked` and `requests_in`. They
// can't catch a slip in those.
part of state

pub State is saved_state.Stored {
  keeps_members = true
  keeps_jobs = true
  staff_role = Role.yardmaster.rank()  // The lowest rank for an export that takes `Staff`.

  // This runs after every change, and if a rule is broken, nothing is saved. A rule that's followed
  // by `proved require` is also proved of every mutation.
  fn rules(before: State, after: State, edit tx: saved_state.Tx) {
    (user_id, now) = (copy tx.user_id, tx.now)
    is_yardmaster = tx.role >= Role.yardmaster.rank()

    // ## Who may do what, in access_rules.stet

    kept_names = tx.keeps_rule(
      "only a yardmaster sets someone else's name",
      is_yardmaster or sets_only_own_name(before, after, user_id),
    )
    proved require kept_names

    kept_yard = tx.keeps_rule(
      "only a yardmaster changes the yard",
      is_yardmaster or leaves_yard_alone(before, after),
    )
    proved require kept_yard

    kept_requests = tx.keeps_rule(
      "only its customer or a yardmaster makes or changes a request",
      may_change_requests(before, after, user_id, is_yardmaster),
    )
    proved require kept_requests

    kept_work = tx.keeps_rule(
      "only a yardmaster works a request",
      is_yardmaster or leaves_work_alone(before, after),
    )
    proved require kept_work

    kept_customers = tx.keeps_rule(
      "a customer isn't removed, and can read its own name",
      keeps_customers(before, after),
    )
    proved require kept_customers

    tx.guard_rule(
      "no yardmaster or admin works for a customer",
      are_staff_unattached(before, after, tx.members),
    )

    tx.guard_rule("no customer or track is given another's name", are_new_names_free(before, after))

    // ## Tracks and the log, in track_rules.stet

    kept_tracks =
      tx.keeps_rule("a track isn't removed while it holds cars", keeps_used_tracks(before, after))
    proved require kept_tracks

    kept_order =
      tx.keeps_rule("cars come and go in track order", keeps_cars_in_order(before, after))
    proved require kept_order

    kept_log = tx.keeps_rule("the log is never edited", keeps_log(before, after))
    proved require kept_log

    tx.guard_rule(
      "the log names each car that comes or goes, and its track",
      is_logged(before, after),
    )

    // ## Requests, in request_rules.stet

    kept_steps =
      tx.keeps_rule("a request keeps its terms, and ends once", takes_next_steps(before, after))
    proved require kept_steps

    kept_signatures = tx.keeps_rule(
      "a request says who made or canceled it, and when it was made and ended",
      are_steps_signed(before, after, user_id, now),
    )
    proved require kept_signatures

    kept_fees = tx.keeps_rule(
      "nobody pays more than their quote, or for a car that wasn't moved",
      are_fees_fair(before, after),
    )
    proved require kept_fees

    tx.guard_rule(
      "a quote counts the cars that are in the way, at the yard's rate",
      are_quotes_right(before, after),
    )

    // ## Work, in crew_rules.stet and pull_rules.stet

    kept_pulls =
      tx.keeps_rule("a pull starts, stops and finishes whole", are_pulls_whole(before, after))
    proved require kept_pulls

    kept_crews = tx.keeps_rule(
      "a crew holds just the tracks that its cars are on",
      are_tracks_held(before, after),
    )
    proved require kept_crews

    tx.guard_rule("a track has one crew", keeps_crews_apart(before, after))

    kept_details = tx.keeps_rule(
      "a worked track keeps its name and capacity",
      keeps_worked_details(before, after),
    )
    proved require kept_details

    kept_fetches = tx.keeps_rule(
      "finishing takes a request's cars off its crew's tracks",
      are_tracks_cleared(before, after),
    )
    proved require kept_fetches

    tx.guard_rule("a finished request's cars have left the yard", have_cars_left(before, after))

    // ## Charges, in request_rules.stet and pull_rules.stet

    kept_receipts = tx.keeps_rule(
      "a receipt counts the cars that were in the way, and charges for them up to the quote",
      are_receipts_right(before, after),
    )
    proved require kept_receipts

    tx.guard_rule(
      "a car that a pull sets aside counts for each customer's oldest request behind it",
      are_pulls_billed_right(before, after),
    )

    // ## The cars that were moved, in record_rules.stet

    kept_records =
      tx.keeps_rule("a record of moved cars is never edited", keeps_records(before, after))
    proved require kept_records

    tx.guard_rule(
      "a request lists as many cars as were moved for it, each set aside and none twice",
      are_moves_recorded(before, after),
    )
  }

  // These run after every change too, and on all the rows that another release has saved.
  fn invariants(before: State, after: State, edit checks: saved_state.Checks) {
    checks.guard_rule("no two cars have the same mark", are_marks_unique(before, after))
    checks.guard_rule("each car is one of the customers'", are_owners_known(before, after))
    checks.guard_rule(
      "a requested car is in the yard, and is that customer's",
      holds_requested_cars(before, after),
    )
  }
}

// Only the rules may call this, as the claim in main.stet says.
fn opened<T: Copy + Owned>(stored: Private<T>) -> T {
  stored.read(private_rows.read_as(stored.owner)) else panic("its owner can read it")
}
