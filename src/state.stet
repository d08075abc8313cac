// What the server saves. Rows are held in memory, and each change is synced to a log on disk before
// the reply is sent.
import unicode
import server/members
import server/private_rows { Private }
import server/saved_state
import server/store
import ./roles { Role }

// A form shows the message that follows each `where`.
pub type UserName = Text
  where not it.is_blank() and it.char_count() <= 100, "Enter a name of up to 100 characters."

// Names count as the same if they differ only in capitals or spaces.
pub fn name_key(name: Str) -> Text { unicode.name_key(name).replace(" ", "") }

// ## Customers

pub type CustomerName = Text
  where not it.is_blank() and it.char_count() <= 60, "Enter a name of up to 60 characters."

// A company that stores cars here. Any number of users can work for it.
pub data Customer { name: CustomerName }

pub data CustomerIndexes { name: store.Index<Text> }

pub CustomerIndexes is store.Indexes<Text, Private<Customer>> {
  fn add_keys(edit self, _id: Text, stored: Private<Customer>) {
    @name.add_unique(name_key(stored.read_for_index(@name).name))
  }
}

// ## Tracks

pub type TrackName = Text
  where not it.is_blank() and it.char_count() <= 24, "Enter a name of up to 24 characters."

pub type Capacity = Int where 1 <= it <= 200, "A track holds from 1 to 200 cars."

pub data Track { name: TrackName, capacity: Capacity }

pub data TrackIndexes { name: store.Index<Text> }

pub TrackIndexes is store.Indexes<Text, Track> {
  fn add_keys(edit self, _id: Text, track: Track) { @name.add_unique(name_key(track.name)) }
}

// ## The whole state

pub type State {
  pub names: store.Table<Text, UserName> = store.Table(),  // by user id

  // The id of the customer that each user works for.
  pub employers: store.Table<Text, Text> = store.Table(),
  pub customers: store.Table<Text, Private<Customer>, store.InMemory, CustomerIndexes> =
    store.Table(),
  pub tracks: store.Table<Text, Track, store.InMemory, TrackIndexes> = store.Table(),
}

pub State is store.Tables

pub const database = saved_state.Database<State>.new()

// Users sign in with an email address that they've shown is theirs. Their session is in a cookie.
pub const store_options: saved_state.Options = saved_state.Options {
  members: members.Options {
    token_transport: :cookie,
    names: :confirmed_emails,
    top_role: Role.admin.rank(),  // So that an admin who leaves can be removed by another.
  },
}

pub State is saved_state.Stored {
  keeps_members = true
  keeps_jobs = true
  staff_role = Role.yardmaster.rank()  // The lowest rank for an export that takes `Staff`.

  // This runs after every change, and if a rule is broken, nothing is saved. A rule that's followed
  // by `proved require` is also proved of every mutation. state.tests breaks each one on purpose.
  fn rules(before: State, after: State, edit tx: saved_state.Tx) {
    State { names, employers, customers, tracks } = after
    is_yardmaster = tx.role >= Role.yardmaster.rank()

    only_own_name = names.all_changes(before.names, (user_id, _, _) => user_id == tx.user_id)
    tx.guard_rule("only a yardmaster sets someone else's name", is_yardmaster or only_own_name)

    is_yard_unchanged = tracks.all_changes(before.tracks, (_, _, _) => false)
      and customers.all_changes(before.customers, (_, _, _) => false)
      and employers.all_changes(before.employers, (_, _, _) => false)
    kept_yard =
      tx.keeps_rule("only a yardmaster changes the yard", is_yardmaster or is_yard_unchanged)
    proved require kept_yard
  }
}
