// A customer's requests for their cars. A yardmaster can do all of this on a customer's behalf.
import calls { Seen }
import server/backend { Tx, User }
import server/private_rows { Private }
import /share/holdings { Holdings }
import /share/money { Usd }
import /share/quotes { AnyOf, Order, Quote }
import ./access { Viewer }
import ./account
import ./mistakes
import ./portal
import ./state { Cancellation, Request, State, Terms }

pub type Note = state.Note

// `by` is a person's name.
pub type Progress =
  | waiting
  | working
  | done(at: Moment, moved: Int, fee: Usd)
  | canceled(at: Moment, by: Text, reason: Text)

// `mistakes` counts the cars that are left out of `quote`, since they may be someone else's.
// `pulled_with` has the numbers of the customer's own other requests that were done in its pull.
pub data ShownRequest {
  customer_id: Text,
  customer: Text,
  number: Int,
  quote: Quote,
  mistakes: Int = 0,
  any_of: List<AnyOf>,
  note: Text,
  asked_by: Text,
  asked_at: Moment,
  progress: Progress,
  pulled_with: List<Int> = [],
}

// `older` is what to pass as `before` for the next page of `ended`, if there is one.
pub data RequestList {
  customer: Text,
  open: List<ShownRequest>,
  ended: List<ShownRequest>,
  older: Text?,
}

const page_size = 20

export query list(user: User, db: State, customer_id: Text, before: Text?) -> RequestList {
  viewer = access.viewer(db, user, customer_id)
  open_keys = db.requests.all_with_key(it => it.customer, customer_id).keys()
  open =
    open_keys.map(((_, number)) => shown(db, viewer, number, access.request(db, viewer, number)))
  newest_first = db.requests.all().under(customer_id).reversed()
  ended = newest_first.page(before else "", page_size, ((_, number), stored) => {
    request = try viewer.read(stored)
    if request.is_open() { none } else { shown_ended(db, viewer, number, request) }
  })

  RequestList { customer: viewer.customer_name, open, ended: ended.items, older: ended.next }
}

// Leaves out the cars that were recorded by mistake. Only a canceled request can have any, since a
// car can't be corrected or struck out while it's asked for.
fn shown_ended(db: State, viewer: Viewer, number: Int, request: Request) -> ShownRequest {
  whole = shown(db, viewer, number, request)
  :canceled(cancellation) = request.status else return whole
  cars =
    whole.quote.cars.filter(car => not mistakes.is_mistake_in(db, viewer, car.mark, cancellation))

  // "Any 1 tank car" would give the type of a car that's left out.
  any_of = whole.any_of.filter(asked => cars.count(car => car.kind == asked.kind) >= asked.count)
  left_out = whole.quote.cars.size - cars.size
  ShownRequest { ..whole, quote: Quote { ..whole.quote, cars }, mistakes: left_out, any_of }
}

// This names every car, so a customer gets an ended request only by way of `shown_ended`.
pub fn shown(db: State, viewer: Viewer, number: Int, request: Request) -> ShownRequest {
  Terms { quote, any_of, note, asked_by, asked_at } = request.terms
  ShownRequest {
    customer_id: viewer.customer_id,
    customer: viewer.customer_name,
    number,
    quote,
    any_of,
    note,
    asked_by: account.name_of(db, asked_by),
    asked_at,
    progress: match request.status {
      :waiting => :waiting
      :working(_) | :in_pull(_) => :working
      :done(receipt) => :done(receipt.at, receipt.moved, receipt.fee)
      :canceled(Cancellation { at, by, reason, .. }) =>
        :canceled(at, account.name_of(db, by), reason)
    },
    pulled_with: done_together(db, viewer, request).filter(other => other != number),
  }
}

fn done_together(db: State, viewer: Viewer, request: Request) -> List<Int> {
  :done(receipt) = request.status else return []
  id = receipt.pull_id else return []
  own = db.requests.all_with_key(it => it.customer_done_in_pull, (viewer.customer_id, id))
  own.keys().map(((_, number)) => number)
}

// The quote is worked out afresh, and `agreed` is only compared with it. Returns the request's
// number.
export mutation place(
  user: User,
  edit db: State,
  edit tx: Tx,
  customer_id: Text,
  order: Order,
  agreed: Seen<Quote>,
  note: Note,
) -> Int {
  // What's saved is the quote that the customer saw.
  claim if succeeds {
    db.requests.row((customer_id, result)) is some(stored)
      and state.quote_in(stored) == agreed.value
  }

  // It fills their order from the cars that they have in the yard, as cheaply as can be.
  claim if succeeds {
    any shown: Holdings {
      portal.shows_yard((old db), customer_id, shown) and quotes.is_best(shown, order, agreed.value)
    }
  }

  viewer = access.viewer(db, user, customer_id)
  plan = quotes.plan(portal.holdings_of(db, viewer), order) catch problem {
    fail calls.invalid(problem.message())
  }

  agreed.check_unchanged(
    plan.quote,
    "The cars or the fee have just changed. Check them, and ask again.",
  )

  number = db.requests.count_under(customer_id) + 1
  terms = Terms {
    quote: plan.quote,
    any_of: order.any_of,
    note,
    asked_by: user.id,
    asked_at: tx.now,
  }

  db.requests.insert((customer_id, number), Private(customer_id, Request { terms }))
  number
}

export mutation cancel(
  user: User,
  edit db: State,
  edit tx: Tx,
  customer_id: Text,
  number: Int,
  reason: Note,
) {
  var request = access.request(db, access.viewer(db, user, customer_id), number)
  if request.status is not :waiting { fail wrong_step(request) }
  request.status = :canceled(Cancellation { at: tx.now, by: user.id, reason, id: tx.new_id() })
  db.requests.put((customer_id, number), Private(customer_id, request))
}

// The refusal for a step that doesn't follow from where the request is now.
pub fn wrong_step(request: Request) -> calls.CallError {
  calls.invalid(match request.status {
    :waiting => "Work on that request hasn't started."
    :working(_) | :in_pull(_) => "Work on that request has already started."
    :done(_) => "That request is already done."
    :canceled(_) => "That request has been canceled."
  })
}
