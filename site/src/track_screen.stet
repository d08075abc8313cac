// One track, where a yardmaster records what arrives and departs.
import calls
import fields
import icons { Icon }
import extra/data_table
import widgets/combobox
import widgets/dialog
import ../../share/cars { Kind, parse_mark }
import ../../src/corrections
import ../../src/customers
import ../../src/gate
import ../../src/yard { YardCar, YardTrack }
import ./arrival_form { ArrivalForm }
import ./correction_form { CorrectionForm }
import ./drawing { CarFigure, TrackFigure, YardMap }
import ./layout { Shell }
import ./track_forms { RemoveTrack, TrackEditor }
import ./yard_screen { usual_look }

view TrackScreen(id: Text) at "/tracks/{id}" in Shell {
  live track = await Server.yard.track(id)
  live companies = await Server.customers.list()
  live name = @track.details.name
  var is_editing = false
  var corrected_mark: Text? = none

  // The arrival that's being typed, which is drawn where it will stand.
  var marks = List<combobox.Option>()
  var kind = Kind.boxcar

  <title>{@name}</title>
  <main class="flow">
    <header>
      <hgroup>
        <h1>{@name}</h1>
        <p>
          "{@track.cars.size.with_noun("car", "cars")}, and room for {@track.details.capacity - @track.cars.size} more"
        </p>
      </hgroup>
      if @track.cars.is_empty() { <RemoveTrack track={@track}/> }
      <button disabled={@track.is_worked} on.click={@is_editing = true}>
        <Icon name={icons.pencil}/>"Edit track"
      </button>
    </header>
    <YardMap label="The track">
      <TrackFigure label={@name}>
        view heading() { <strong>{@name}</strong> }
        for typed in @marks.reversed() key typed.value {
          <li>
            <CarFigure mark={parse_mark(typed.value) else "?"} kind={@kind} look={:arriving}/>
          </li>
        }
        for car in @track.cars {
          <li><CarFigure mark={car.mark} kind={car.kind} look={usual_look(car)}/></li>
        }
      </TrackFigure>
    </YardMap>
    <div class="beside">
      <CarsTable track={@track} on.correct={@corrected_mark = value}/>
      <aside class="stack">
        if @track.is_worked {
          <p class="alert warning">
            <span>
              "A crew is working this track. Nothing can arrive or depart until "
              <a href="/work">"that work"</a>
              " is finished or stopped."
            </span>
          </p>
        }
        <ArrivalForm track={@track} companies={@companies} marks={edit @marks} kind={edit @kind}/>
        if @track.cars.first() is some(front) and not (front.is_requested or @track.is_worked) {
          <Departure track_id={id} front={front}/>
        }
      </aside>
    </div>
  </main>
  if @is_editing {
    <TrackEditor track={@track} on.close={@is_editing = false}/>
  }
  if @track.cars.first_where(car => car.mark == @corrected_mark) is some(car) {
    <CorrectionForm
      track_id={id}
      car={car}
      companies={@companies}
      on.close={@corrected_mark = none}
    />
  }
}

view Departure(track_id: Str, front: YardCar) {
  live decision = calls.deciding_on(front.mark)

  fn depart() {
    if await dialog.confirm("Has {front.mark} left the yard?", accept: "It has left") {
      await Server.gate.depart(track_id, @decision.seen)
    }
  }

  fn strike_out() {
    detail = "It comes off the track, and the log shows that its arrival was a mistake."
    if await dialog.confirm(
      "Strike out {front.mark}?",
      detail: detail,
      accept: "Strike it out",
      is_destructive: true,
    ) {
      await Server.corrections.strike_out(track_id, @decision.seen)
    }
  }

  <div class="card stack">
    <h2>"Departure"</h2>
    <p class="muted">"Only the front car, {front.mark}, can leave without a request."</p>
    <div class="row">
      <button on.click={await depart()}>"Record departure"</button>
      <button class="ghost" on.click={await strike_out()}>"Recorded by mistake"</button>
    </div>
  </div>
}

data CarRow { in_front: Int, car: YardCar }

CarRow is fields.Fields

view CarsTable(track: YardTrack, on.correct: Text) {
  live rows = List.filled_by(track.cars.size, at => CarRow { in_front: at, car: track.cars[at] })
  live columns = [
    data_table.column("car.mark", "Car"),
    data_table.column("car.kind", "Type"),
    data_table.column("car.customer", "Customer", cell_class: "wrap"),
    data_table.column("in_front", "Cars in front"),
    data_table.actions_column("Actions", width: 120),
  ]
  live table = data_table.table(
    @rows,
    row => row.car.mark,
    @columns,
    default_sort: "in_front",
    is_paged: false,
  )

  <data_table.Table table={@table} label="Cars on this track" empty="This track is empty.">
    view cell(row, field) {
      match field {
        "car.kind" => "{row.car.kind.label}"
        "actions" => if row.car.is_requested {
          <span class="muted">"Requested"</span>
        } else if not track.is_worked {
          <button
            class="ghost small"
            aria-label="Correct {row.car.mark}"
            on.click={on.correct(row.car.mark)}
          >
            <Icon name={icons.pencil}/>"Correct"
          </button>
        }
        else => "{@table.cell_text(row, field)}"
      }
    }
  </data_table.Table>
}
