// What the server saves. Rows are held in memory, and each change is synced to a log on disk before
// the reply is sent.
part pull_rules
part record_rules
part request_rows
part rules

import unicode
import server/members
import server/private_rows { Private }
import server/saved_state
import server/store
import /share/blocking
import /share/cars { Car }
import /share/money { Rate, Usd }
import /share/quotes { AnyOf, Quote }
import ./roles { Role }

// A form shows the message that follows each `where`.
pub type UserName = Text
  where not it.is_blank() and it.char_count() <= 100, "Enter a name of up to 100 characters."

// Names count as the same if they differ only in capitals or spaces, of any kind. Older releases
// let some such twins in, so no index of these is unique, and a rule stops new ones.
pub fn name_key(name: Str) -> Text {
  var compact = ""
  for c in name.chars {
    if not "{c}".is_blank() { compact.push_char(c) }
  }

  unicode.name_key(compact)
}

// ## Customers

pub type CustomerName = Text
  where not it.is_blank() and it.char_count() <= 60, "Enter a name of up to 60 characters."

// A company that stores cars here. Any number of users can work for it.
pub data Customer { name: CustomerName }

pub data CustomerIndexes { name: store.Index<Text> }

pub CustomerIndexes is store.Indexes<Text, Private<Customer>> {
  fn add_keys(edit self, _id: Text, stored: Private<Customer>) {
    @name.add(name_key(stored.read_for_index(@name).name))
  }
}

// ## Tracks

pub type TrackName = Text
  where not it.is_blank() and it.char_count() <= 24, "Enter a name of up to 24 characters."

pub type Capacity = Int where 1 <= it <= 200, "A track holds from 1 to 200 cars."

// A car's owner is the id of its customer.
pub type StoredCar = Private<Car>

// `cars` begins with the one at the open end, so a car's index is the number in front of it.
pub data Track { name: TrackName, capacity: Capacity, cars: List<StoredCar> = [] }
  where cars.size <= capacity

pub data TrackIndexes { name: store.Index<Text>, mark: store.Index<Text>, owner: store.Index<Text> }

pub TrackIndexes is store.Indexes<Text, Track> {
  fn add_keys(edit self, _id: Text, track: Track) {
    claim every key: Text {
      @mark.has(key)
        == ((old self).mark.has(key) or any car in track.cars { opened(car).mark == key })
    }

    claim every key: Text {
      @owner.has(key) == ((old self).owner.has(key) or any car in track.cars { car.owner == key })
    }

    @name.add(name_key(track.name))
    for stored in track.cars {
      @mark.add_unique(stored.read_for_index(@mark).mark)
      @owner.add(stored.owner)
    }
  }
}

// ## The log

// `change` is what it does to the number of cars in the yard.
pub table Event | label: Str                | change: Int {
  arrived       | "Arrived"                 | 1
  departed      | "Departed"                | -1
  fetched       | "Fetched"                 | -1
  struck_out    | "Struck out"              | -1
  entered       | "Entered as a correction" | 1
}

// `track` is the name that the track had then, and `by` is a user's id.
pub data Entry { at: Moment, event: Event, car: Car, track: Text, by: Text }

pub data EntryIndexes {
  at: store.Index<Moment>,
  customer_at: store.Index<(Text, Moment)>,
  customer_mark: store.Index<(Text, Text)>,
}

pub EntryIndexes is store.Indexes<Text, Private<Entry>> {
  fn add_keys(edit self, _id: Text, stored: Private<Entry>) {
    entry = stored.read_for_index(@at)
    @at.add(entry.at)
    @customer_at.add((stored.owner, entry.at))
    @customer_mark.add((stored.owner, entry.car.mark))
  }
}

// ## The whole state

pub type State {
  pub rate: Rate = 75,                                     // for new requests
  pub names: store.Table<Text, UserName> = store.Table(),  // by user id

  // The id of the customer that each user works for.
  pub employers: store.Table<Text, Text> = store.Table(),
  pub customers: store.Table<Text, Private<Customer>, store.InMemory, CustomerIndexes> =
    store.Table(),
  pub tracks: store.Table<Text, Track, store.InMemory, TrackIndexes> = store.Table(),
  pub requests: store.Table<RequestKey, Private<Request>, store.InMemory, RequestIndexes> =
    store.Table(),

  // The pulls that are under way. Each try has a new id, so a late call about an earlier one
  // misses.
  pub pulls: store.Table<Text, Work, store.InMemory, PullIndexes> = store.Table(),

  // What each crew set aside, track by track, for a request or a pull that it finished.
  pub records: store.Table<Text, List<SetAside>> = store.Table(),
  pub log: store.Table<Text, Private<Entry>, store.InMemory, EntryIndexes> = store.Table(),
}

pub State is store.Tables

pub const database = saved_state.Database<State>.new()

// Users sign in with an email address that they've shown is theirs. Their session is in a cookie.
pub const store_options: saved_state.Options = saved_state.Options {
  members: members.Options {
    token_transport: :cookie,
    names: :confirmed_emails,
    top_role: Role.admin.rank(),  // So that an admin who leaves can be removed by another.
  },
}

pub State is saved_state.Stored {
  keeps_members = true
  keeps_jobs = true
  staff_role = Role.yardmaster.rank()  // The lowest rank for an export that takes `Staff`.

  // This runs after every change, and if a rule is broken, nothing is saved. A rule that's followed
  // by `proved require` is also proved of every mutation. state.tests breaks each one on purpose.
  fn rules(before: State, after: State, edit tx: saved_state.Tx) {
    State { rate, names, employers, customers, tracks, requests, pulls, records, log } = after
    is_yardmaster = tx.role >= Role.yardmaster.rank()

    // ## Who may do what

    only_own_name = names.all_changes(before.names, (user_id, _, _) => user_id == tx.user_id)
    kept_names =
      tx.keeps_rule("only a yardmaster sets someone else's name", is_yardmaster or only_own_name)
    proved require kept_names

    is_yard_unchanged = rate == before.rate
      and tracks.all_changes(before.tracks, (_, _, _) => false)
      and customers.all_changes(before.customers, (_, _, _) => false)
      and employers.all_changes(before.employers, (_, _, _) => false)
      and records.all_changes(before.records, (_, _, _) => false)
      and log.all_changes(before.log, (_, _, _) => false)
    kept_yard =
      tx.keeps_rule("only a yardmaster changes the yard", is_yardmaster or is_yard_unchanged)
    proved require kept_yard

    only_own_requests = requests.all_changes(before.requests, ((customer_id, _), _, stored) => {
      stored?.owner == customer_id
        and (is_yardmaster or before.employers.get(tx.user_id) == customer_id)
    })

    kept_requests = tx.keeps_rule(
      "only its customer or a yardmaster makes or changes a request",
      only_own_requests,
    )
    proved require kept_requests

    is_work_untouched = requests.all_changes(
      before.requests,
      (_, old_row, new_row) => not has_work(old_row) and not has_work(new_row),
    ) and pulls.all_changes(before.pulls, (_, _, _) => false)
    kept_work =
      tx.keeps_rule("only a yardmaster works a request", is_yardmaster or is_work_untouched)
    proved require kept_work

    // ## Customers

    are_customers_kept =
      customers.all_changes(before.customers, (id, _, stored) => stored?.owner == id)
    kept_customers =
      tx.keeps_rule("a customer isn't removed, and can read its own name", are_customers_kept)
    proved require kept_customers

    // A company would do nothing for them until they were demoted, and would then let them back in.
    are_staff_unattached = tx.members.new_roles().all(it => has_one_side(after, tx.members, it.id))
      and employers.all_changes(before.employers, (id, _, _) => has_one_side(after, tx.members, id))
    tx.guard_rule("no yardmaster or admin works for a customer", are_staff_unattached)

    tx.guard_rule("no customer or track is given another's name", are_new_names_free(before, after))

    // ## Tracks

    stays_while_used = tracks.all_changes(
      before.tracks,
      (_, old_track, new_track) => new_track is not none or cars_on(old_track).is_empty(),
    )
    kept_tracks = tx.keeps_rule("a track isn't removed while it holds cars", stays_while_used)
    proved require kept_tracks

    is_in_order =
      tracks.all_changes(before.tracks, (id, _, _) => keeps_track_order(before, after, id))
    kept_order = tx.keeps_rule("cars come and go in track order", is_in_order)
    proved require kept_order

    // ## The log

    kept_log = tx.keeps_rule("the log is never edited", log.all_old_rows(before.log, _ => false))
    proved require kept_log

    tx.guard_rule(
      "the log names each car that comes or goes, and its track",
      is_logged(before, after),
    )

    // ## Requests

    is_in_step =
      requests.all_changes(before.requests, (_, old_row, new_row) => is_next_step(old_row, new_row))
    kept_steps = tx.keeps_rule("a request keeps its terms, and ends once", is_in_step)
    proved require kept_steps

    are_steps_signed = requests.all_changes(
      before.requests,
      (_, old_row, new_row) => is_signed(old_row, new_row, tx.user_id, tx.now),
    )
    kept_signatures = tx.keeps_rule(
      "a request says who made or canceled it, and when it was made and ended",
      are_steps_signed,
    )
    proved require kept_signatures

    are_fees_fair = requests.all_changes(before.requests, (_, _, row) => is_fair(row))
    kept_fees = tx.keeps_rule(
      "nobody pays more than their quote, or for a car that wasn't moved",
      are_fees_fair,
    )
    proved require kept_fees

    are_quotes_right = requests.all_changes(
      before.requests,
      (_, old_row, new_row) => old_row is not none or is_quoted_right(after, new_row),
    )
    tx.guard_rule(
      "a quote counts the cars that are in the way, at the yard's rate",
      are_quotes_right,
    )

    // ## Work

    are_pulls_whole = requests.all_changes(
      before.requests,
      (_, old_row, new_row) => keeps_with_its_pull(before, after, old_row, new_row),
    ) and pulls.all_changes(before.pulls, (id, _, _) => is_whole(before, after, id))
    kept_pulls = tx.keeps_rule("a pull starts, stops and finishes whole", are_pulls_whole)
    proved require kept_pulls

    are_tracks_held = requests.all_changes(
      before.requests,
      (_, old_row, new_row) => takes_its_tracks(after, old_row, new_row),
    )
      and pulls.all_changes(
        before.pulls,
        (id, old_work, new_work) => pull_takes_its_tracks(after, id, old_work, new_work),
      )
    kept_crews = tx.keeps_rule("a crew holds just the tracks that its cars are on", are_tracks_held)
    proved require kept_crews

    tx.guard_rule("a track has one crew", keeps_crews_apart(before, after))

    are_details_held = tracks.all_changes(before.tracks, (id, old_track, new_track) => {
      not before.is_worked(id)
        or old_track is none
        or (new_track?.name == old_track?.name and new_track?.capacity == old_track?.capacity)
    })

    kept_details = tx.keeps_rule("a worked track keeps its name and capacity", are_details_held)
    proved require kept_details

    are_tracks_cleared = requests.all_changes(
      before.requests,
      (_, old_row, new_row) => clears_its_tracks(after, old_row, new_row),
    ) and pulls.all_changes(before.pulls, (id, _, _) => pull_clears_its_tracks(before, after, id))
    kept_fetches =
      tx.keeps_rule("finishing takes a request's cars off its crew's tracks", are_tracks_cleared)
    proved require kept_fetches

    have_cars_left = requests.all_changes(before.requests, (_, _, row) => has_left(after, row))
    tx.guard_rule("a finished request's cars have left the yard", have_cars_left)

    are_receipts_right = requests.all_changes(
      before.requests,
      (_, old_row, new_row) => is_billed_right(before, old_row, new_row),
    )
    kept_receipts = tx.keeps_rule(
      "a receipt counts the cars that were in the way, and charges for them up to the quote",
      are_receipts_right,
    )
    proved require kept_receipts

    tx.guard_rule(
      "a car that a pull sets aside counts for each customer's oldest request behind it",
      pulls.all_changes(before.pulls, (id, _, _) => is_pull_billed_right(before, after, id)),
    )

    // ## The cars that were moved

    are_records_kept = records.all_old_rows(before.records, _ => false)
    kept_records = tx.keeps_rule("a record of moved cars is never edited", are_records_kept)
    proved require kept_records

    tx.guard_rule(
      "a request lists as many cars as were moved for it, each set aside and none twice",
      are_moves_recorded(before, after),
    )
  }

  // These run after every change too, and on all the rows that another release has saved.
  fn invariants(before: State, after: State, edit checks: saved_state.Checks) {
    State { customers, tracks, .. } = after

    are_marks_unique =
      tracks.all_changes(before.tracks, (_, _, track) => has_no_repeated_mark(cars_on(track)))
    checks.guard_rule("no two cars have the same mark", are_marks_unique)

    are_owners_known = tracks.all_changes(
      before.tracks,
      (_, _, track) => cars_on(track).all(stored => customers.has(stored.owner)),
    )
    checks.guard_rule("each car is one of the customers'", are_owners_known)

    are_cars_held = holds_requested_cars(before, after)
    checks.guard_rule("a requested car is in the yard, and is that customer's", are_cars_held)
  }
}
