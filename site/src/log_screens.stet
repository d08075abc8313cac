// A month of the log, for one customer or for the whole yard.
import locale
import time { YearMonth }
import extra/data_table
import ../../src/logbook { LogPage }
import ./car_table { CarTable }
import ./layout { Shell }
import ./month_switch { MonthSwitch }

view CustomerLog(
  customer_id: Text,
  edit month: YearMonth? = none,
) at "/customers/{customer_id}/log" in Shell {
  live log = await Server.logbook.of_customer(customer_id, @month)

  <LogTable log={@log} shows_customers={false} on.change={@month = value}/>
}

view YardLog(edit month: YearMonth? = none) at "/log" in Shell {
  live log = await Server.logbook.of_yard(@month)

  <LogTable log={@log} shows_customers={true} on.change={@month = value}/>
}

view LogTable(log: LogPage, shows_customers: Bool, on.change: YearMonth?) {
  live columns = [
    data_table.column("mark", "Car"),
    data_table.column("event", "What happened", filter: true),
    data_table.column("number", "When", searchable: false),
    data_table.column("kind", "Type"),
    data_table.column("track", "Track", cell_class: "wrap"),
    data_table.column("customer", "Customer", filter: true, cell_class: "wrap"),
    data_table.column("by", "Recorded by", cell_class: "wide-only wrap"),
  ].filter(column => shows_customers or column.field != "customer")

  <title>"Log"</title>
  <main class="flow">
    <header>
      <hgroup>
        <h1>"Log"</h1><p>"Every arrival, departure and correction, by the yard's clock."</p>
      </hgroup>
      <MonthSwitch page={log.page} on.change={on.change(value)}/>
    </header>
    <CarTable
      rows={log.lines}
      id_of={line => "{line.number}"}
      columns={@columns}
      default_sort="-number"
      label="Log"
      empty="No car came or went in this month."
    >
      view cell(line, field, text) {
        match field {
          "number" => "{locale.date(line.day, :month_and_day)}, {locale.time(line.time)}"
          else => "{text}"
        }
      }
    </CarTable>
  </main>
}
