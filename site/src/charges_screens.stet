// A month's charges, for one customer or for the whole yard.
import editing { Draft }
import icons { Icon }
import locale
import time { YearMonth }
import extra/data_table
import ../../share/money { Rate }
import ../../src/charges { Charge }
import ./car_table { CarTable }
import ./layout { Field, FormButtons, FormDialog, Shell, Stat, dollars }
import ./month_switch { MonthSwitch }
import ./moved_list { Audience, MovedCarsDialog }

view CustomerCharges(
  customer_id: Text,
  edit month: YearMonth? = none,
) at "/customers/{customer_id}/charges" in Shell {
  live statement = await Server.charges.of_customer(customer_id, @month)

  <title>"Charges"</title>
  <main class="flow">
    <header>
      <hgroup>
        <h1>"Charges"</h1>
        <p>"You pay for each car that was moved aside, and never more than your quote."</p>
      </hgroup>
      <MonthSwitch page={@statement.page} on.change={@month = value}/>
    </header>
    <Totals rows={@statement.charges} count_label="Cars moved aside"/>
    <ChargesTable rows={@statement.charges} audience={:customer}/>
  </main>
}

view YardCharges(edit month: YearMonth? = none) at "/charges" in Shell {
  live statement = await Server.charges.of_yard(@month)
  live rate = await Server.charges.rate()
  var is_editing = false

  <title>"Charges"</title>
  <main class="flow">
    <header>
      <hgroup>
        <h1>"Charges"</h1>
        <p>
          "The fee is {dollars(@rate)} for each car that's moved aside. "
          <button class="link" on.click={@is_editing = true}>"Change the fee"</button>
        </p>
      </hgroup>
      <MonthSwitch page={@statement.page} on.change={@month = value}/>
    </header>
    // In a pull, one car can count for several customers.
    <Totals rows={@statement.charges} count_label="Cars counted for fees"/>
    <div class="beside">
      <ChargesTable rows={@statement.charges} audience={:yard}/>
      if not @statement.charges.is_empty() { <ToBill rows={@statement.charges}/> }
    </div>
  </main>
  if @is_editing {
    <RateEditor rate={@rate} on.close={@is_editing = false}/>
  }
}

view Totals(rows: [Charge], count_label: Str) {
  <dl class="stats">
    <Stat label="Total for the month" value={dollars(rows.sum(row => row.fee))}/>
    <Stat label="Requests done" value="{rows.size}"/>
    <Stat label={count_label} value="{rows.sum(row => row.moved)}"/>
  </dl>
}

view ToBill(rows: [Charge]) {
  <aside class="card">
    <h2>"To bill"</h2>
    <ul class="list">
      for customer, theirs in rows
          .sorted_by(row => copy row.customer)
          .group_by(row => copy row.customer) {
        <li>
          <div>{customer}</div><strong class="number">{dollars(theirs.sum(row => row.fee))}</strong>
        </li>
      }
    </ul>
  </aside>
}

view ChargesTable(rows: List<Charge>, audience: Audience) {
  live columns = [
    data_table.column("day", "Date"),
    data_table.column("customer", "Customer", filter: true, cell_class: "wrap"),
    data_table.column("number", "Request"),
    data_table.column("cars", "Cars fetched", cell_class: "wrap"),
    data_table.column("moved", "Moved"),
    data_table.column("rate", "Per move"),
    data_table.column("fee", "Charged"),
  ].filter(column => audience is :yard or column.field != "customer")

  // It's kept here, since a new charge can push its row to another page.
  var opened: Charge? = none

  <div class="stack">
    <CarTable
      rows={rows}
      id_of={row => "{row.customer_id} {row.number}"}
      columns={@columns}
      label="Charges"
      empty="Nothing was fetched in this month."
    >
      view cell(row, field, text) {
        match field {
          "day" => "{locale.date(row.day)}"
          "moved" => <button
            class="link moved"
            aria-label="Show the {row.moved.with_noun("car", "cars")} moved for {title_of(row, audience)}"
            on.click={@opened = row}
          >
            "{row.moved}"<Icon name={icons.list}/>
          </button>
          "rate" => "{dollars(row.rate)}"
          "fee" => {
            "{dollars(row.fee)}"
            if row.fee < row.rate * row.moved { <small class="muted">" (as quoted)"</small> }
          }
          else => "{text}"
        }
      }
    </CarTable>
  </div>
  if @opened is some(charge) {
    <MovedCarsDialog
      customer_id={charge.customer_id}
      number={charge.number}
      audience={audience}
      title={title_of(charge, audience)}
      on.close={@opened = none}
    />
  }
}

fn title_of(charge: Charge, audience: Audience) -> Text {
  match audience {
    :customer => "request {charge.number}"
    :yard => "{charge.customer}, request {charge.number}"
  }
}

view RateEditor(rate: Rate, on.close) {
  var draft = Draft.of(rate)

  <FormDialog title="The fee" on.close={on.close()}>
    <form
      edits={edit @draft}
      key={1}
      on.submit={
        await Server.charges.set_rate(form)
        on.close()
      }
    >
      <Field
        label="Dollars for each car moved aside"
        value={edit @draft}
        inputmode="decimal"
        required
        autofocus
      />
      <p class="muted">
        "Requests that have already been made keep the fee that they were quoted."
      </p>
      <FormButtons save="Save" on.cancel={on.close()}/>
    </form>
  </FormDialog>
}
