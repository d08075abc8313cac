// The table of a customer's cars, each with its depth and its fee.
import fields
import extra/data_table
import ../../share/holdings { Holdings }
import ../../share/money { Usd }
import ./car_table { CarTable }
import ./layout { dollars }

// `fee` is for fetching this car and no other.
pub data OwnCar { mark: Text, kind: Text, track: Text, in_front: Int, fee: Usd, is_requested: Bool }

pub OwnCar is fields.Fields

pub fn own_cars(holdings: Holdings) -> List<OwnCar> {
  var rows = List<OwnCar>()
  for track in holdings.tracks {
    for in_front, spot in track.spots {
      car = spot.car() else continue
      fee = money.fee(holdings.rate, in_front)
      rows.push(OwnCar {
        mark: car.mark,
        kind: car.kind.label,
        track: track.name,
        in_front,
        fee,
        is_requested: spot is :requested(_),
      })
    }
  }

  rows
}

pub view OwnCarsTable(rows: List<OwnCar>, picks: [Text], on.toggle: Text) {
  live columns = [
    data_table.column("mark", "Car"),
    data_table.column("kind", "Type", filter: true),
    data_table.column("track", "Track", cell_class: "wide-only wrap"),
    data_table.column("in_front", "Cars in front"),
    data_table.column("fee", "Fee by itself"),
    data_table.actions_column("Fetch", width: 120),
  ]

  <CarTable
    rows={rows}
    id_of={row => row.mark}
    columns={@columns}
    default_sort="in_front"
    label="Your cars"
  >
    view cell(row, field, text) {
      match field {
        "fee" => "{dollars(row.fee)}"
        "actions" => if row.is_requested {
          <span class="muted">"Requested"</span>
        } else {
          verb = if picks.has(row.mark) { "Unpick" } else { "Pick" }
          <button class="small" aria-label="{verb} {row.mark}" on.click={on.toggle(row.mark)}>
            {verb}
          </button>
        }
        else => "{text}"
      }
    }
  </CarTable>
}
