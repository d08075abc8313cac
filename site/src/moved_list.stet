// The cars that were moved aside for a request. The list can be long, so it's fetched when it's
// opened.
import calls { CallError }
import icons { Icon }
import widgets/dialog
import ../../src/moved_cars { MovedCar, MovedCars }

// The yard's own screens name every car. A customer's screens are the same for a yardmaster.
pub type Audience = customer | yard

pub view MovedCarsButton(customer_id: Text, number: Int, audience: Audience) {
  var is_open = false

  <button aria-label="Show cars moved for request {number}" on.click={@is_open = true}>
    "Show cars moved"
  </button>
  if @is_open {
    <MovedCarsDialog
      customer_id={customer_id}
      number={number}
      audience={audience}
      title="request {number}"
      on.close={@is_open = false}
    />
  }
}

// `title` names the request.
pub view MovedCarsDialog(customer_id: Text, number: Int, audience: Audience, title: Str, on.close) {
  <dialog.Dialog class="moved-cars" aria-label="Cars moved for {title}" on.close={on.close()}>
    <div class="heading">
      <h2>"Cars moved for {title}"</h2>
      <button class="ghost icon small screen-only" aria-label="Close" on.click={on.close()}>
        <Icon name={icons.x}/>
      </button>
    </div>
    <div class="tracks" role="group" aria-label="The cars, by track" tabindex="0">
      match audience {
        :customer => <CustomersList customer_id={customer_id} number={number}/>
        :yard => <YardsList customer_id={customer_id} number={number}/>
      }
    </div>
  </dialog.Dialog>
}

view CustomersList(customer_id: Text, number: Int) {
  live moved = Server.moved_cars.of_customer(customer_id, number)

  <MovedList moved={@moved} failure={@moved.failure}/>
}

view YardsList(customer_id: Text, number: Int) {
  live moved = Server.moved_cars.of_yard(customer_id, number)

  <MovedList moved={@moved} failure={@moved.failure}/>
}

view MovedList(moved: MovedCars?, failure: CallError?) {
  match moved {
    none => if failure is some(error) {
      <p class="alert danger" role="alert">{error.message}</p>
    } else {
      <p class="muted" aria-busy="true">"Loading…"</p>
    }
    some(:not_recorded) => <p>
      "The cars weren't recorded, since this request was finished before lists were kept."
    </p>
    some(:recorded(list)) => {
      count = list.sum(shown => shown.lines.size)
      if count == 0 {
        <p>"No cars were moved."</p>
      } else {
        <div class="muted total">"{count.with_noun("car", "cars")} in all"</div>
      }
      for shown in list key shown.track {
        <h3>{shown.track}</h3>
        <ol aria-label={shown.track}>
          for i, line in shown.lines key i {
            <li class.muted={line is not :named(_)}>{words_for(line)}</li>
          }
        </ol>
      }
    }
  }
}

fn words_for(line: MovedCar) -> Text {
  match line {
    :named(car) => "{car.mark}, {car.kind.label}"
    :space => "Someone else's car"
    :mistake => "Recorded by mistake"
  }
}
