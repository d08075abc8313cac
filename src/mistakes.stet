// Which cars were put down to a customer by mistake. Those may be someone else's, so the customer
// is never shown them again.
import server/private_rows { Private }
import ./access { Viewer }
import ./state { Cancellation, Entry, State }

// Whether the customer's car that had this mark when `id` was made has since been struck out, or
// corrected to another mark or customer. Ids sort in the order that they were made. The entry that
// ends that stay decides, so a later car with the same mark makes no difference.
pub fn is_mistake(db: State, viewer: Viewer, mark: Text, id: Text) -> Bool {
  for row in db.log.all_with_key(it => it.customer_mark, (viewer.customer_id, mark)).from(id) {
    match own_entry(viewer, row.value()).event {
      :arrived | :entered => {}
      :departed | :fetched => return false
      :struck_out => if not corrects_only_type(db, viewer, mark, row.key()) { return true }
    }
  }

  false
}

// The same, for a car of a request that was canceled.
pub fn is_mistake_in(db: State, viewer: Viewer, mark: Text, cancellation: Cancellation) -> Bool {
  id = cancellation.id else id_for_old_cancellation(db, viewer, mark, cancellation.at)
  is_mistake(db, viewer, mark, id)
}

// This relies on `logbook.write_correction`, which puts no other entry between its two.
fn corrects_only_type(db: State, viewer: Viewer, mark: Text, struck_out_id: Text) -> Bool {
  db.log.all().after(struck_out_id).limit(1).values().any(stored => {
    viewer.read(stored) is some(next) and next.event is :entered and next.car.mark == mark
  })
}

fn own_entry(viewer: Viewer, stored: Private<Entry>) -> Entry {
  viewer.read(stored) else panic("the row was found by its owner")
}

// ## Data from older releases

// Those saved a cancellation with its time but no id. The mark's first entry from that time on
// stands in for it, or else the mark's last.
fn id_for_old_cancellation(db: State, viewer: Viewer, mark: Text, at: Moment) -> Text {
  rows = db.log.all_with_key(it => it.customer_mark, (viewer.customer_id, mark)).to_list()
  next = rows.first_where(((_, stored)) => own_entry(viewer, stored).at >= at)
  copy (next else rows.last() else panic("the log names each car that comes")).0
}
