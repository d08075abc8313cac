// Where a customer says which cars they want, sees the fee, and sends the request.
import calls { Seen }
import icons { Icon }
import locale
import router
import widgets/dialog
import ../../share/cars { Kind }
import ../../share/holdings { Holdings }
import ../../share/quotes { AnyOf, CarCount, Order, Plan, Problem, Quote }
import ../../src/requests { Note }
import ./drawing { Silhouette }
import ./layout { Field, dollars }

pub type Outcome = planned(Plan) | refused(Problem)

pub fn outcome_of(stored: Holdings, order: Order) -> Outcome {
  :planned(quotes.plan(stored, order) catch problem { return :refused(problem) })
}

pub view OrderPanel(customer_id: Str, stored: Holdings, outcome: Outcome, edit order: Order) {
  live unpicked = stored.available().filter(car => not @order.picks.has(car.mark))
  live named = if outcome is :planned(plan) {
    plan.quote.cars.filter(car => not @order.picks.has(car.mark))
  } else {
    []
  }

  <div class="card stack order">
    <h2>"Fetch cars"</h2>
    <p class="muted">
      "Choose a type, and we'll name the cheapest to reach. Or pick cars on the tracks."
    </p>
    <div class="kinds" role="group" aria-label="Any car of a type">
      for kind in Kind.all {
        available = @unpicked.count(car => car.kind == kind)
        is_chosen = @order.any_of?.kind == kind
        if available > 0 or is_chosen {
          <button
            class="plain"
            aria-label="Any {kind.label.lower_ascii()}"
            aria-pressed={is_chosen}
            on.click={@order.any_of = if is_chosen { none } else { AnyOf { kind, count: 1 } }}
          >
            <Silhouette kind={kind}/>
            <span>{kind.label}<small>"{available} available"</small></span>
          </button>
        }
      }
    </div>
    if @order.any_of is some(any_of) {
      <HowMany
        key={any_of.kind}
        any_of={any_of}
        available={@unpicked.count(car => car.kind == any_of.kind)}
        on.change={@order.any_of = value}
      />
    }
    if not (@named.is_empty() and @order.picks.is_empty()) {
      <ul class="list chosen" aria-label="Cars to fetch">
        for mark in @order.picks {
          <li>
            <Place stored={stored} mark={mark}/>
            <button
              class="ghost icon small"
              aria-label="Leave out {mark}"
              on.click={@order.picks.retain(other => other != mark)}
            >
              <Icon name={icons.x}/>
            </button>
          </li>
        }
        for car in @named {
          <li>
            <Place stored={stored} mark={car.mark}/><span class="badge success">"Cheapest"</span>
          </li>
        }
      </ul>
    }
    if not @named.is_empty() and @unpicked.any(car => car.kind != @order.any_of?.kind) {
      <button
        class="link"
        on.click={@order = Order { picks: @order.picks + @named.map(car => copy car.mark) }}
      >
        "Keep these, and add another type"
      </button>
    }
    match outcome {
      :planned(plan) => <SendForm customer_id={customer_id} order={@order} quote={plan.quote}/>
      :refused(:nothing_asked) => {}
      :refused(problem) => <p class="alert warning" role="status">{problem.message()}</p>
    }
  </div>
}

view HowMany(any_of: AnyOf, available: Int, on.change: AnyOf) {
  var count = any_of.count

  fn ask_for(number: Int) {
    @count = CarCount.of(number) else return
    on.change(AnyOf { kind: any_of.kind, count: @count })
  }

  <div class="row how-many">
    <label for="count">"How many {any_of.kind.plural}"</label>
    <button
      class="icon end"
      aria-label="One fewer"
      disabled={any_of.count == 1}
      on.click={ask_for(any_of.count - 1)}
    >
      <Icon name={icons.minus}/>
    </button>
    <input id="count" inputmode="numeric" value={edit @count} on.input={ask_for(@count)}/>
    <button
      class="icon"
      aria-label="One more"
      disabled={any_of.count >= available}
      on.click={ask_for(any_of.count + 1)}
    >
      <Icon name={icons.plus}/>
    </button>
  </div>
}

// A car's mark, and where it stands.
view Place(stored: Holdings, mark: Str) {
  <div>
    <strong>{mark}</strong>
    for track in stored.tracks {
      in_front = track.spots.find_where(spot => spot.car()?.mark == mark) else continue
      <small>
        "{track.name}, {if in_front == 0 { "at the front" } else { "behind {in_front}" }}"
      </small>
    }
  </div>
}

view SendForm(customer_id: Str, order: Order, quote: Quote) {
  fn send(note: Note) {
    (asked, agreed) = (copy order, copy quote)
    marks = locale.list(agreed.cars.map(car => copy car.mark))
    detail = "You'll pay less if fewer cars turn out to be in the way, and never more."
    if await dialog.confirm(
      "Fetch {marks} for {dollars(agreed.fee())}?",
      detail: detail,
      accept: "Send request",
    ) {
      // allow(unchecked-edit): this is the quote that the question named, even if it has changed since.
      _ = await Server.requests.place(customer_id, asked, Seen.of(agreed), note)
      router.push("/customers/{customer_id}/requests")
    }
  }

  <form on.submit={await send(form)}>
    <p class="total" role="status">
      <span>
        if quote.moved == 0 {
          "Nothing is in the way"
        } else {
          "{quote.moved.with_noun("car", "cars")} moved × {dollars(quote.rate)}"
        }
      </span>
      <strong>{dollars(quote.fee())}</strong>
    </p>
    <Field label="Note for the yardmaster" name="note" placeholder="Optional" autocomplete="off"/>
    <button class="primary">"Request {quote.cars.size.with_noun("car", "cars")}"</button>
  </form>
}
