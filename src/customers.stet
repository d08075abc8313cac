// The yardmaster's list of the companies that store cars here.
import calls { Edit }
import fields
import extra/text_order
import server/backend { Staff, Tx }
import server/private_rows { Private }
import ./access
import ./names
import ./state { Customer, State }

pub type CustomerName = state.CustomerName

pub data ListedCustomer { key id: Text, name: CustomerName, cars: Int, people: Int }

pub ListedCustomer is fields.Fields

export query list(staff: Staff, db: State) -> List<ListedCustomer> {
  var listed = db.customers.all().map(row => ListedCustomer {
    id: row.key(),
    name: access.staff_read(staff, row.value()).name,
    cars: car_count(db, row.key()),
    people: db.employers.all().values().count(id => id == row.key()),
  })

  text_order.sort_by(edit listed, customer => customer.name)
  listed
}

fn car_count(db: State, id: Str) -> Int {
  used = db.tracks.all_with_key(it => it.owner, id).values()
  used.sum(track => track.cars.count(stored => stored.owner == id))
}

// Returns the new customer's id.
export mutation add(_: Staff, edit db: State, edit tx: Tx, name: CustomerName) -> Text {
  id = tx.new_id()
  check_name_is_free(db, id, name, none)
  db.customers.insert(id, Private(id, Customer { name }))
  id
}

export mutation rename(
  staff: Staff,
  edit db: State,
  id: Text,
  name: Edit<CustomerName>,
) -> CustomerName {
  old_name = name_of(staff, db, id)
  new_name = name.over(old_name)
  check_name_is_free(db, id, new_name, old_name)
  db.customers.put(id, Private(id, Customer { name: new_name }))
  new_name
}

pub fn name_of(staff: Staff, db: State, id: Str) -> CustomerName {
  stored = db.customers.get(id) else fail calls.not_found("There's no such customer.")
  access.staff_read(staff, stored).name
}

pub fn check_exists(db: State, id: Str) {
  if not db.customers.has(id) {
    fail calls.invalid("Choose one of the yard's customers.", field: "customer_id")
  }
}

fn check_name_is_free(db: State, id: Str, name: Str, old_name: Text?) {
  other_id =
    names.taken_by(id, name, old_name, key => db.customers.all_with_key(it => it.name, key).keys())
  if other_id is not none {
    fail calls.invalid("There's already a customer with that name.", field: "name")
  }
}
