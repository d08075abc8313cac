// The record of every car that has come or gone.
import fields
import time { YearMonth }
import server/backend { Now, ServerZone, Staff, Tx, User }
import server/private_rows { Private }
import ./access { Viewer }
import ./account
import ./mistakes
import ./months { MonthPage }
import ./state { Entry, Event, State, StoredCar }

pub fn write(
  staff: Staff,
  edit db: State,
  edit tx: Tx,
  event: Event,
  stored: StoredCar,
  track: Str,
) {
  entry = Entry { at: tx.now, event, car: access.staff_read(staff, stored), track, by: staff.id }
  db.log.insert(tx.new_id(), Private(stored.owner, entry))
}

// Nothing else ties these two entries together, so keep them next to each other and in this order.
// That's how `mistakes.corrects_only_type` tells a corrected type from a car that was never there.
pub fn write_correction(
  staff: Staff,
  edit db: State,
  edit tx: Tx,
  wrong: StoredCar,
  right: StoredCar,
  track: Str,
) {
  write(staff, edit db, edit tx, :struck_out, wrong, track)
  write(staff, edit db, edit tx, :entered, right, track)
}

pub spec fn only_grows(before: State, after: State) -> Bool {
  every id: Text {
    before.log.row(id) is none or identical(after.log.row(id), before.log.row(id))
  }
}

// `number` counts through the month's lines, and `day` and `time` are by the yard's clock.
pub data ShownEntry {
  number: Int,
  day: time.Date,
  time: time.TimeOfDay,
  event: Text,
  mark: Text,
  kind: Text,
  track: Text,
  customer: Text,
  by: Text,
}

pub ShownEntry is fields.Fields

pub data LogPage { page: MonthPage, lines: List<ShownEntry> }

export query of_customer(
  user: User,
  db: State,
  now: Now,
  zone: ServerZone,
  customer_id: Text,
  month: YearMonth?,
) -> LogPage {
  viewer = access.viewer(db, user, customer_id)
  span = months.span(zone, now, month)
  rows = db.log
    .all_by(it => it.customer_at)
    .from((customer_id, span.start))
    .before((customer_id, span.end))
  var lines = List<ShownEntry>()
  for (id, stored) in rows.to_list() {
    named = shown(db, viewer, zone, lines.size, stored)
    is_mistake = mistakes.is_mistake(db, viewer, named.mark, id)
    lines.push(
      if is_mistake {
        ShownEntry { ..named, mark: "Recorded by mistake", kind: "" }
      } else {
        named
      }
    )
  }

  LogPage { page: span.page, lines }
}

export query of_yard(
  staff: Staff,
  db: State,
  now: Now,
  zone: ServerZone,
  month: YearMonth?,
) -> LogPage {
  span = months.span(zone, now, month)
  var lines = List<ShownEntry>()
  for stored in db.log.all_by(it => it.at).from(span.start).before(span.end).values() {
    viewer = access.viewer(db, User.of_staff(staff), stored.owner)
    lines.push(shown(db, viewer, zone, lines.size, stored))
  }

  LogPage { page: span.page, lines }
}

fn shown(
  db: State,
  viewer: Viewer,
  zone: ServerZone,
  number: Int,
  stored: Private<Entry>,
) -> ShownEntry {
  entry = viewer.read(stored) else panic("the row was found by its owner")
  local = zone.to_local(entry.at)
  ShownEntry {
    number,
    day: local.date,
    time: local.time,
    event: entry.event.label,
    mark: entry.car.mark,
    kind: entry.car.kind.label,
    track: entry.track,
    customer: viewer.customer_name,
    by: account.name_of(db, entry.by),
  }
}
