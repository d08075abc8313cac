// The form that records cars as they're pushed onto a track.
import calls
import router
import widgets/combobox
import widgets/toasts
import ../../share/cars { Kind }
import ../../src/customers { ListedCustomer }
import ../../src/gate { Arrival }
import ../../src/yard { YardTrack }
import ./customers_screen { CustomerOptions }
import ./marks_field { MarksField }

// The customer and the type stay as they are after a save, since the next cars are often the same.
pub view ArrivalForm(
  track: YardTrack,
  companies: [ListedCustomer],
  edit marks: List<combobox.Option>,
  edit kind: Kind,
) {
  live decision = calls.deciding_on(track.cars.first()?.mark)
  live buried = track.cars.count(car => car.is_requested)
  var customer_id = ""

  // The page keeps typed text by itself, but not the marks that it has turned into.
  task guard_marks {
    run while not @marks.is_empty()

    await router.ask_before_leaving("Leave without recording these cars?")
  }

  fn record(arrival: Arrival) {
    await Server.gate.arrive(track.id, @decision.seen, arrival)
    @marks.retain(typed => not arrival.marks.has(typed.value))  // More may have been entered since.
    toasts.show("Recorded {arrival.kind.counted(arrival.marks.size)}.", kind: :success)
  }

  // allow(unchecked-edit): this adds cars, and shows nothing that it replaces.
  <form class="card" on.submit={await record(form)}>
    <h2>"Arrival"</h2>
    if companies.is_empty() {
      <p class="alert warning">
        <span><a href="/customers">"Add a customer"</a>" before you record their cars."</span>
      </p>
    }
    <label>
      "Whose cars"
      <select name="customer_id" value={edit @customer_id} required>
        <CustomerOptions listed={companies} blank="Choose a customer"/>
      </select>
    </label>
    <label>"Type of car" <select name="kind" value={edit @kind}><KindOptions/></select></label>
    <MarksField marks={edit @marks}/>
    if @buried > 0 {
      <p class="alert warning">
        "An arrival here buries {@buried.with_noun("requested car", "requested cars")}. The yard can't charge more than it quoted."
      </p>
    }
    <button class="primary" disabled={track.is_worked}>"Record arrival"</button>
  </form>
}

pub view KindOptions() {
  for kind in Kind.all { <option value={kind.name}>{kind.label}</option> }
}
