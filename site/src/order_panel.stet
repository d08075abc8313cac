// Where a customer says which cars they want, sees the fee, and sends the request.
import icons { Icon }
import ../../share/cars { Kind }
import ../../share/holdings { Holdings }
import ../../share/quotes { AnyOf, CarCount, Order, Plan, Problem }
import ./drawing { Silhouette }
import ./layout { dollars }
import ./send_form { SendForm }

// A type that the customer has chosen. `count` is none if its field holds anything else.
pub data ChosenType { key kind: Kind, count: CarCount? = 1 }

// What the customer has chosen so far.
pub data Choice { picks: List<Text> = [], types: List<ChosenType> = [] }

pub type Outcome = planned(Order, Plan) | refused(Problem) | no_count

pub fn outcome_of(holdings: Holdings, choice: Choice) -> Outcome {
  var order = Order { picks: choice.picks }
  for chosen in choice.types {
    order.any_of.push(AnyOf { kind: chosen.kind, count: chosen.count else return :no_count })
  }

  plan = quotes.plan(holdings, order) catch problem { return :refused(problem) }
  :planned(order, plan)
}

pub view OrderPanel(customer_id: Str, holdings: Holdings, outcome: Outcome, edit choice: Choice) {
  live unpicked = holdings.available().filter(car => not @choice.picks.has(car.mark))
  live fetched = if outcome is :planned(_, plan) {
    plan.quote.cars.map(car => copy car.mark)
  } else {
    []
  }

  live named = @fetched.filter(mark => not @choice.picks.has(mark))
  var note = ""

  <div class="card order">
    <div class="stack choices">
      <h2>"Fetch cars"</h2>
      <p class="muted">
        "Choose up to {quotes.max_types} types, and we'll name the cheapest set to reach. Or pick cars on the tracks."
      </p>
      <div class="kinds" role="group" aria-label="Any car of a type">
        for kind in Kind.all {
          <KindButton
            holdings={holdings}
            kind={kind}
            available={@unpicked.count(car => car.kind == kind)}
            choice={edit @choice}
          />
        }
      </div>
      for i, chosen in @choice.types {
        <HowMany
          kind={chosen.kind}
          available={@unpicked.count(car => car.kind == chosen.kind)}
          count={edit @choice.types[i].count}
          on.drop={@choice.types.retain(other => other.kind != chosen.kind)}
        />
      }
      <ChosenCars holdings={holdings} named={@named} picks={edit @choice.picks}/>
      if 0 < @named.size < @unpicked.size {
        <div class="keep">
          <button class="link" on.click={@choice = Choice { picks: @choice.picks + @named }}>
            "Keep these, and add more"
          </button>
          <small class="muted">
            "For a larger order. Kept cars aren't chosen again, so this can cost more."
          </small>
        </div>
      }
    </div>
    <div class="outcome">
      match outcome {
        :planned(order, plan) => <SendForm
          customer_id={customer_id}
          order={order}
          quote={plan.quote}
          note={edit @note}
        />
        :refused(:nothing_asked) => {}
        :refused(problem) => <p class="alert warning" role="status">
          {problem.message()}
          if problem is :too_many_types | :too_many_cars {
            " For a larger order, ask for part of it, keep those cars and go on. That can cost more."
          }
        </p>
        :no_count => <p class="alert warning" role="status">
          if @choice.types.size == 1 {
            "Ask for 1 to 200 cars."
          } else {
            "Ask for 1 or more of each type, and up to {quotes.max_of_several} in all."
          }
        </p>
      }
    </div>
  </div>
}

view KindButton(holdings: Holdings, kind: Kind, available: Int, edit choice: Choice) {
  live is_chosen = @choice.types.any(chosen => chosen.kind == kind)
  live is_alone = @choice.picks.is_empty() and @choice.types.all(chosen => chosen.kind == kind)

  if available == 0 and not @is_chosen { return }
  <button
    class="plain"
    aria-label="Any {kind.label.lower_ascii()}"
    aria-pressed={@is_chosen}
    on.click={
      if @is_chosen {
        @choice.types.retain(chosen => chosen.kind != kind)
      } else {
        @choice.types.push(ChosenType { kind })
        Window.scroll_into_view("how-many-{kind.name}")
      }
    }
  >
    <Silhouette kind={kind}/>
    <span>
      {kind.label}
      <small>
        "{available} available"
        // Beside other cars, this wouldn't be what one more costs.
        if @is_alone
            and outcome_of(holdings, Choice { types: [ChosenType { kind }] }) is :planned(_, plan) {
          ", from {dollars(plan.quote.fee())}"
        }
      </small>
    </span>
  </button>
}

// `named` are the marks of the cars that the app has chosen.
view ChosenCars(holdings: Holdings, named: [Text], edit picks: List<Text>) {
  if named.is_empty() and @picks.is_empty() { return }
  <ul class="list chosen" aria-label="Cars to fetch">
    for mark in @picks {
      <li>
        <Place holdings={holdings} mark={mark}/>
        <button
          class="ghost icon small"
          aria-label="Leave out {mark}"
          on.click={@picks.retain(other => other != mark)}
        >
          <Icon name={icons.x}/>
        </button>
      </li>
    }
    for mark in named {
      <li><Place holdings={holdings} mark={mark}/><span class="badge success">"Cheapest"</span></li>
    }
  </ul>
}

view HowMany(kind: Kind, available: Int, edit count: CarCount?, on.drop) {
  live fewer = CarCount.of((@count else 0) - 1)
  live more = CarCount.of((@count else 0) + 1)

  <div id="how-many-{kind.name}" class="row how-many" role="group" aria-label={kind.plural}>
    <label for="count-{kind.name}">"How many {kind.plural}"</label>
    <button
      class="icon end"
      aria-label="One fewer"
      disabled={@fewer is none}
      on.click={@count = @fewer}
    >
      <Icon name={icons.minus}/>
    </button>
    <input id="count-{kind.name}" inputmode="numeric" value={edit @count}/>
    <button
      class="icon"
      aria-label="One more"
      disabled={@more is none or (@count else 0) >= available}
      on.click={@count = @more}
    >
      <Icon name={icons.plus}/>
    </button>
    <button class="ghost icon small" aria-label="Leave out {kind.plural}" on.click={on.drop()}>
      <Icon name={icons.x}/>
    </button>
  </div>
}

// A car's mark, and where it stands.
view Place(holdings: Holdings, mark: Str) {
  <div>
    <strong>{mark}</strong>
    for track in holdings.tracks {
      in_front = track.spots.find_where(spot => spot.car()?.mark == mark) else continue
      <small>
        "{track.name}, {if in_front == 0 { "at the front" } else { "behind {in_front}" }}"
      </small>
    }
  </div>
}
