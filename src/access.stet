// Who may see and do what. An export that takes `Staff` is only for yardmasters, and every other
// test of who the user is goes here.
//
// Each row about a customer is `Private` to that customer, and only the functions in this file
// can look inside one. So a query that finds someone else's car has nothing to show but a space.
import calls
import server/backend { Staff, User }
import server/private_rows { Private }
import ./roles { Role }
import ./state { Request, RequestKey, State }

pub fn is_yardmaster(user: User) -> Bool { user.role >= Role.yardmaster.rank() }

// Someone who may see and act for one customer. Only `viewer` can make one.
pub check Viewer { pub readonly customer_id: Text, pub readonly customer_name: Text }

// A yardmaster may act for any customer, and then sees just what that customer would.
pub fn viewer(db: State, user: User, customer_id: Str) -> Viewer {
  claim succeeds == may_view(db, user, customer_id)
  claim if succeeds { result.customer_id == customer_id }

  if not is_yardmaster(user) and employer_of(db, user) != customer_id { fail calls.not_found() }
  stored = db.customers.get(customer_id) else fail calls.not_found()
  customer = stored.read(private_rows.read_as(customer_id)) else fail calls.not_found()
  Viewer { customer_id, customer_name: customer.name }
}

pub spec fn may_view(db: State, user: User, customer_id: Str) -> Bool {
  db.customers.row(customer_id)?.owner == customer_id
    and (user.role >= Role.yardmaster.rank() or db.employers.row(user.id) == customer_id)
}

// Returns none if the row is another customer's.
pub fn Viewer.read<T: Copy + Owned>(self, stored: Private<T>) -> T? {
  claim (result is none) == (stored.owner != @customer_id)

  stored.read(private_rows.read_as(@customer_id))
}

pub fn request(db: State, viewer: Viewer, number: Int) -> Request {
  stored = db.requests.get((viewer.customer_id, number)) else fail calls.not_found()
  viewer.read(stored) else fail calls.not_found()
}

// The id of the customer that this user works for.
pub fn employer_of(db: State, user: User) -> Text? { db.employers.get(user.id) }

pub fn staff_read<T: Copy + Owned>(_: Staff, stored: Private<T>) -> T {
  stored.read(private_rows.read_as(stored.owner)) else panic("its owner can read it")
}

pub fn staff_request(staff: Staff, db: State, key: RequestKey) -> Request {
  staff_read(staff, db.requests.get(key) else fail calls.not_found())
}
