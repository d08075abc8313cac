// The record of every car that has come or gone.
import fields
import time { YearMonth }
import server/backend { Now, ServerZone, Staff, Tx, User }
import server/private_rows { Private }
import ./access { Viewer }
import ./account
import ./months { MonthPage }
import ./portal
import ./state { Entry, Event, State, StoredCar }

pub fn write(
  staff: Staff,
  edit db: State,
  edit tx: Tx,
  event: Event,
  stored: StoredCar,
  track: Str,
) {
  entry = Entry { at: tx.now, event, car: access.staff_read(staff, stored), track, by: staff.id }
  db.log.insert(tx.new_id(), Private(stored.owner, entry))
}

pub spec fn only_grows(before: State, after: State) -> Bool {
  every id: Text {
    before.log.row(id) is none or identical(after.log.row(id), before.log.row(id))
  }
}

// `number` counts through the month's lines, and `day` and `time` are by the yard's clock.
pub data Line {
  number: Int,
  day: time.Date,
  time: time.TimeOfDay,
  event: Text,
  mark: Text,
  kind: Text,
  track: Text,
  customer: Text,
  by: Text,
}

pub Line is fields.Fields

pub data LogPage { page: MonthPage, lines: List<Line> }

export query of_customer(
  user: User,
  db: State,
  now: Now,
  zone: ServerZone,
  customer_id: Text,
  month: YearMonth?,
) -> LogPage {
  viewer = access.viewer(db, user, customer_id)
  span = months.span(zone, now, month)
  rows = db.log
    .all_by(it => it.customer_at)
    .from((customer_id, span.start))
    .before((customer_id, span.end))
  standing = portal.marks_of(db, viewer)
  var lines = List<Line>()
  for (id, stored) in rows.to_list() {
    named = line(db, viewer, zone, lines.size, stored)

    // Any other car was struck out, and so may be someone else's.
    is_theirs = standing.has(named.mark) or has_left_since(db, viewer, named.mark, id)
    lines.push(
      if is_theirs { named } else { Line { ..named, mark: "Recorded by mistake", kind: "" } }
    )
  }

  LogPage { page: span.page, lines }
}

// Whether the car has left as this customer's since an entry or a record was given this id. Ids
// sort in the order that they were made.
pub fn has_left_since(db: State, viewer: Viewer, mark: Text, since_id: Text) -> Bool {
  last_departure(db, viewer, mark) is some(id) and id >= since_id
}

// The same, for something that has a time but no place in the log.
pub fn has_left_after(db: State, viewer: Viewer, mark: Text, at: Moment) -> Bool {
  id = last_departure(db, viewer, mark) else return false
  db.log.get(id) is some(stored) and viewer.read(stored) is some(entry) and entry.at > at
}

// The id of the last entry that has the car leaving as this customer's.
fn last_departure(db: State, viewer: Viewer, mark: Text) -> Text? {
  departures = db.log.all_with_key(it => it.left, (viewer.customer_id, mark))
  departures.reversed().limit(1).keys().first().map(id => copy id)
}

export query of_yard(
  staff: Staff,
  db: State,
  now: Now,
  zone: ServerZone,
  month: YearMonth?,
) -> LogPage {
  span = months.span(zone, now, month)
  var lines = List<Line>()
  for stored in db.log.all_by(it => it.at).from(span.start).before(span.end).values() {
    viewer = access.viewer(db, User.of_staff(staff), stored.owner)
    lines.push(line(db, viewer, zone, lines.size, stored))
  }

  LogPage { page: span.page, lines }
}

fn line(db: State, viewer: Viewer, zone: ServerZone, number: Int, stored: Private<Entry>) -> Line {
  entry = viewer.read(stored) else panic("the row was found by its owner")
  local = zone.to_local(entry.at)
  Line {
    number,
    day: local.date,
    time: local.time,
    event: entry.event.label,
    mark: entry.car.mark,
    kind: entry.car.kind.label,
    track: entry.track,
    customer: viewer.customer_name,
    by: account.name_of(db, entry.by),
  }
}
