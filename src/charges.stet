// What the yard charges for a move, and what it has charged each month.
import calls { Edit }
import fields
import time { YearMonth }
import server/backend { Now, ServerZone, Staff, User }
import /share/money { Rate, Usd }
import ./access { Viewer }
import ./months { MonthPage }
import ./state { State }

export query rate(_: Staff, db: State) -> Rate { db.rate }

// Requests that have already been made keep the rate that they were quoted at.
export mutation set_rate(_: Staff, edit db: State, change: Edit<Rate>) -> Rate {
  db.rate = change.over(db.rate)
  db.rate
}

// One request that's done. `cars` lists the marks that were fetched.
pub data Charge {
  day: time.Date,
  customer_id: Text,
  customer: Text,
  number: Int,
  cars: Text,
  moved: Int,
  rate: Usd,
  fee: Usd,
}

pub Charge is fields.Fields

// `charges` has the oldest first.
pub data Statement { page: MonthPage, charges: List<Charge> }

export query of_customer(
  user: User,
  db: State,
  now: Now,
  zone: ServerZone,
  customer_id: Text,
  month: YearMonth?,
) -> Statement {
  viewer = access.viewer(db, user, customer_id)
  span = months.span(zone, now, month)
  done = db.requests
    .all_by(it => it.customer_done_at)
    .from((customer_id, span.start))
    .before((customer_id, span.end))
  Statement {
    page: span.page,
    charges: done.keys().map(((_, number)) => charge(db, viewer, zone, number)),
  }
}

export query of_yard(
  staff: Staff,
  db: State,
  now: Now,
  zone: ServerZone,
  month: YearMonth?,
) -> Statement {
  span = months.span(zone, now, month)
  done = db.requests.all_by(it => it.done_at).from(span.start).before(span.end)
  charges = done.keys().map(((customer_id, number)) => {
    charge(db, access.viewer(db, User.of_staff(staff), customer_id), zone, number)
  })

  Statement { page: span.page, charges }
}

fn charge(db: State, viewer: Viewer, zone: ServerZone, number: Int) -> Charge {
  request = access.request(db, viewer, number)
  :done(receipt) = request.status else panic("only a request that's done is in these indexes")
  Charge {
    day: zone.to_local(receipt.at).date,
    customer_id: viewer.customer_id,
    customer: viewer.customer_name,
    number,
    cars: request.terms.quote.cars.map(car => copy car.mark).join(", "),
    moved: receipt.moved,
    rate: request.terms.quote.rate,
    fee: receipt.fee,
  }
}
