// What the server saves. Rows are held in memory, and each change is synced to a log on disk before
// the reply is sent. rules.stet has the rules that every change has to pass.
part access_rules
part crew_rules
part pull_rules
part record_rules
part request_rows
part request_rules
part rules
part state_specs
part track_rules

import unicode
import server/members
import server/private_rows { Private }
import server/saved_state
import server/store
import /share/blocking
import /share/cars { Car }
import /share/money { Rate, Usd }
import /share/quotes { AnyOf, Quote }
import ./roles { Role }

// A form shows the message that follows each `where`.
pub type UserName = Text
  where not it.is_blank() and it.char_count() <= 100, "Enter a name of up to 100 characters."

// Names count as the same if they differ only in capitals or spaces, of any kind. Older releases
// let some such twins in, so no index of these is unique, and a rule stops new ones.
pub fn name_key(name: Str) -> Text {
  var compact = ""
  for c in name.chars {
    if not "{c}".is_blank() { compact.push_char(c) }
  }

  unicode.name_key(compact)
}

// ## Customers

pub type CustomerName = Text
  where not it.is_blank() and it.char_count() <= 60, "Enter a name of up to 60 characters."

// A company that stores cars here. Any number of users can work for it.
pub data Customer { name: CustomerName }

pub data CustomerIndexes { name: store.Index<Text> }

pub CustomerIndexes is store.Indexes<Text, Private<Customer>> {
  fn add_keys(edit self, _id: Text, stored: Private<Customer>) {
    @name.add(name_key(stored.read_for_index(@name).name))
  }
}

// ## Tracks

pub type TrackName = Text
  where not it.is_blank() and it.char_count() <= 24, "Enter a name of up to 24 characters."

pub type Capacity = Int where 1 <= it <= 200, "A track holds from 1 to 200 cars."

// A car's owner is the id of its customer.
pub type StoredCar = Private<Car>

// `cars` begins with the one at the open end, so a car's index is the number in front of it.
pub data Track { name: TrackName, capacity: Capacity, cars: List<StoredCar> = [] }
  where cars.size <= capacity

pub data TrackIndexes { name: store.Index<Text>, mark: store.Index<Text>, owner: store.Index<Text> }

pub TrackIndexes is store.Indexes<Text, Track> {
  fn add_keys(edit self, _id: Text, track: Track) {
    claim every key: Text {
      @mark.has(key)
        == ((old self).mark.has(key) or any car in track.cars { opened(car).mark == key })
    }

    claim every key: Text {
      @owner.has(key) == ((old self).owner.has(key) or any car in track.cars { car.owner == key })
    }

    @name.add(name_key(track.name))
    for stored in track.cars {
      @mark.add_unique(stored.read_for_index(@mark).mark)
      @owner.add(stored.owner)
    }
  }
}

// ## The log

// `change` is what it does to the number of cars in the yard.
pub table Event | label: Str                | change: Int {
  arrived       | "Arrived"                 | 1
  departed      | "Departed"                | -1
  fetched       | "Fetched"                 | -1
  struck_out    | "Struck out"              | -1
  entered       | "Entered as a correction" | 1
}

// `track` is the name that the track had then, and `by` is a user's id.
pub data Entry { at: Moment, event: Event, car: Car, track: Text, by: Text }

pub data EntryIndexes {
  at: store.Index<Moment>,
  customer_at: store.Index<(Text, Moment)>,
  customer_mark: store.Index<(Text, Text)>,
}

pub EntryIndexes is store.Indexes<Text, Private<Entry>> {
  fn add_keys(edit self, _id: Text, stored: Private<Entry>) {
    entry = stored.read_for_index(@at)
    @at.add(entry.at)
    @customer_at.add((stored.owner, entry.at))
    @customer_mark.add((stored.owner, entry.car.mark))
  }
}

// ## The whole state

pub type State {
  pub rate: Rate = 75,                                     // for new requests
  pub names: store.Table<Text, UserName> = store.Table(),  // by user id

  // The id of the customer that each user works for.
  pub employers: store.Table<Text, Text> = store.Table(),
  pub customers: store.Table<Text, Private<Customer>, store.InMemory, CustomerIndexes> =
    store.Table(),
  pub tracks: store.Table<Text, Track, store.InMemory, TrackIndexes> = store.Table(),
  pub requests: store.Table<RequestKey, Private<Request>, store.InMemory, RequestIndexes> =
    store.Table(),

  // The pulls that are under way. Each try has a new id, so a late call about an earlier one
  // misses.
  pub pulls: store.Table<Text, Work, store.InMemory, PullIndexes> = store.Table(),

  // What each crew set aside, track by track, for a request or a pull that it finished.
  pub records: store.Table<Text, List<SetAside>> = store.Table(),
  pub log: store.Table<Text, Private<Entry>, store.InMemory, EntryIndexes> = store.Table(),
}

pub State is store.Tables

pub const database = saved_state.Database<State>.new()

// Users sign in with an email address that they've shown is theirs. Their session is in a cookie.
pub const store_options: saved_state.Options = saved_state.Options {
  members: members.Options {
    token_transport: :cookie,
    names: :confirmed_emails,
    top_role: Role.admin.rank(),  // So that an admin who leaves can be removed by another.
  },
}
