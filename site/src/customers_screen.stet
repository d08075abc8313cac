// The yardmaster's list of customers.
import editing { Draft }
import icons { Icon }
import extra/data_table
import ../../src/customers { ListedCustomer }
import ../../src/people
import ./layout { Field, FormButtons, FormDialog, Shell }

view CustomersScreen() at "/customers" in Shell {
  live listed = await Server.customers.list()
  live everyone = await Server.people.list()
  live waiting =
    @everyone.count(it => it.role is :customer and it.employer_id is none and not it.is_disabled)
  live columns = [
    data_table.column("name", "Customer", cell_class: "wrap"),
    data_table.column("cars", "Cars stored"),
    data_table.column("people", "People"),
    data_table.actions_column("Actions", width: 110),
  ]
  live table = data_table.table(@listed, customer => customer.id, @columns)
  var is_adding = false
  var renaming_id: Text? = none

  <title>"Customers"</title>
  <main class="flow">
    <header>
      <hgroup>
        <h1>"Customers"</h1>
        <p>"Open one to see the yard as they do, or to take a request by phone."</p>
      </hgroup>
      <a class="button" href="/people"><Icon name={icons.users}/>"People"</a>
      <button class="primary" on.click={@is_adding = true}>
        <Icon name={icons.plus}/>"Add a customer"
      </button>
    </header>
    if @waiting > 0 {
      <p class="alert warning">
        <span>
          <a href="/people">{@waiting.with_noun("person is", "people are")}" waiting"</a>
          " for you to say who they work for."
        </span>
      </p>
    }
    <data_table.DataTable
      table={@table}
      label="Customers"
      empty="Add the first company that stores cars here."
    >
      view cell(customer, field) {
        match field {
          "name" => <a href="/customers/{customer.id}">{customer.name}</a>
          "actions" => <button
            class="ghost small"
            aria-label="Rename {customer.name}"
            on.click={@renaming_id = customer.id}
          >
            "Rename"
          </button>
          else => "{@table.cell_text(customer, field)}"
        }
      }
    </data_table.DataTable>
  </main>
  if @is_adding { <NewCustomer on.close={@is_adding = false}/> }
  if @listed.first_where(customer => customer.id == @renaming_id) is some(customer) {
    <RenameCustomer customer={customer} on.close={@renaming_id = none}/>
  }
}

view NewCustomer(on.close) {
  <FormDialog title="New customer" on.close={on.close()}>
    <form
      on.submit={
        _ = await Server.customers.add(form)
        on.close()
      }
    >
      <Field label="Company name" name="name" required autocomplete="off" autofocus/>
      <FormButtons save="Add customer" on.cancel={on.close()}/>
    </form>
  </FormDialog>
}

view RenameCustomer(customer: ListedCustomer, on.close) {
  var draft = Draft.of(customer.name)

  <FormDialog title="Rename customer" on.close={on.close()}>
    <form
      edits={edit @draft}
      key={customer.id}
      on.submit={
        await Server.customers.rename(customer.id, form)
        on.close()
      }
    >
      <Field label="Company name" value={edit @draft} required autofocus/>
      <FormButtons save="Save" on.cancel={on.close()}/>
    </form>
  </FormDialog>
}

// The options of a select that picks a customer. `blank` is the label for none of them.
pub view CustomerOptions(listed: [ListedCustomer], blank: Str) {
  <option value="">{blank}</option>
  for customer in listed { <option value={customer.id}>{customer.name}</option> }
}
