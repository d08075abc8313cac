// Where a customer says which cars they want, sees the fee, and sends the request.
import icons { Icon }
import ../../share/cars { Kind }
import ../../share/holdings { Holdings }
import ../../share/quotes { AnyOf, CarCount, Order, Plan, Problem }
import ./drawing { Silhouette }
import ./layout { dollars }
import ./send_form { SendForm }

pub type Outcome = planned(Plan) | refused(Problem)

pub fn outcome_of(stored: Holdings, order: Order) -> Outcome {
  :planned(quotes.plan(stored, order) catch problem { return :refused(problem) })
}

pub view OrderPanel(customer_id: Str, stored: Holdings, outcome: Outcome, edit order: Order) {
  live unpicked = stored.available().filter(car => not @order.picks.has(car.mark))
  live fetched = if outcome is :planned(plan) {
    plan.quote.cars.map(car => copy car.mark)
  } else {
    []
  }

  live named = @fetched.filter(mark => not @order.picks.has(mark))

  <div class="card stack order">
    <h2>"Fetch cars"</h2>
    <p class="muted">
      "Choose a type, and we'll name the cheapest to reach. Or pick cars on the tracks."
    </p>
    <div class="kinds" role="group" aria-label="Any car of a type">
      for kind in Kind.all {
        <KindButton
          stored={stored}
          kind={kind}
          available={@unpicked.count(car => car.kind == kind)}
          order={edit @order}
        />
      }
    </div>
    if @order.any_of is some(any_of) {
      <HowMany
        key={any_of.kind}
        any_of={any_of}
        available={@unpicked.count(car => car.kind == any_of.kind)}
        on.change={@order.any_of = value}
      />
    }
    <ChosenCars stored={stored} named={@named} picks={edit @order.picks}/>
    if not @named.is_empty() and @unpicked.any(car => car.kind != @order.any_of?.kind) {
      <button class="link" on.click={@order = Order { picks: @order.picks + @named }}>
        "Keep these, and add another type"
      </button>
    }
    match outcome {
      :planned(plan) => <SendForm customer_id={customer_id} order={@order} quote={plan.quote}/>
      :refused(:nothing_asked) => {}
      :refused(problem) => <p class="alert warning" role="status">{problem.message()}</p>
    }
  </div>
}

view KindButton(stored: Holdings, kind: Kind, available: Int, edit order: Order) {
  live is_chosen = @order.any_of?.kind == kind
  live just_one = AnyOf { kind, count: 1 }

  if available == 0 and not @is_chosen { return }
  <button
    class="plain"
    aria-label="Any {kind.label.lower_ascii()}"
    aria-pressed={@is_chosen}
    on.click={@order.any_of = if @is_chosen { none } else { @just_one }}
  >
    <Silhouette kind={kind}/>
    <span>
      {kind.label}
      <small>
        "{available} available"
        // Once cars are picked, this wouldn't be what one more costs.
        if @order.picks.is_empty()
            and outcome_of(stored, Order { any_of: @just_one }) is :planned(plan) {
          ", from {dollars(plan.quote.fee())}"
        }
      </small>
    </span>
  </button>
}

// `named` are the marks of the cars that the app has chosen.
view ChosenCars(stored: Holdings, named: [Text], edit picks: List<Text>) {
  if named.is_empty() and @picks.is_empty() { return }
  <ul class="list chosen" aria-label="Cars to fetch">
    for mark in @picks {
      <li>
        <Place stored={stored} mark={mark}/>
        <button
          class="ghost icon small"
          aria-label="Leave out {mark}"
          on.click={@picks.retain(other => other != mark)}
        >
          <Icon name={icons.x}/>
        </button>
      </li>
    }
    for mark in named {
      <li><Place stored={stored} mark={mark}/><span class="badge success">"Cheapest"</span></li>
    }
  </ul>
}

view HowMany(any_of: AnyOf, available: Int, on.change: AnyOf) {
  var count = any_of.count

  fn ask_for(number: Int) {
    @count = CarCount.of(number) else return
    on.change(AnyOf { kind: any_of.kind, count: @count })
  }

  <div class="row how-many">
    <label for="count">"How many {any_of.kind.plural}"</label>
    <button
      class="icon end"
      aria-label="One fewer"
      disabled={any_of.count == 1}
      on.click={ask_for(any_of.count - 1)}
    >
      <Icon name={icons.minus}/>
    </button>
    <input id="count" inputmode="numeric" value={edit @count} on.input={ask_for(@count)}/>
    <button
      class="icon"
      aria-label="One more"
      disabled={any_of.count >= available}
      on.click={ask_for(any_of.count + 1)}
    >
      <Icon name={icons.plus}/>
    </button>
  </div>
}

// A car's mark, and where it stands.
view Place(stored: Holdings, mark: Str) {
  <div>
    <strong>{mark}</strong>
    for track in stored.tracks {
      in_front = track.spots.find_where(spot => spot.car()?.mark == mark) else continue
      <small>
        "{track.name}, {if in_front == 0 { "at the front" } else { "behind {in_front}" }}"
      </small>
    }
  </div>
}
