// The yardmaster's list of accounts. For anyone else the query is refused.
import editing { Draft }
import icons { Icon }
import extra/data_table
import ../../src/account
import ../../src/customers { ListedCustomer }
import ../../src/people { Person }
import ../../src/roles { Role }
import ./customers_screen { CustomerOptions }
import ./layout { Field, FormButtons, FormDialog, Shell }

view PeopleScreen() at "/people" in Shell {
  live everyone = await Server.people.list()
  live companies = await Server.customers.list()
  live is_admin = await Server.account.is_admin()
  live columns = [
    data_table.column("name", "Name", cell_class: "wrap"),
    data_table.column("email", "Email", cell_class: "wrap"),
    data_table.column("role", "Role", filter: true),
    data_table.column("employer", "Works for", cell_class: "wrap"),
    data_table.actions_column("Actions", width: 110),
  ]
  live table = data_table.table(@everyone, person => person.id, @columns, default_sort: "name")
  var is_inviting = false
  var managed_id: Text? = none

  <title>"People"</title>
  <main class="flow">
    <header>
      <hgroup>
        <h1>"People"</h1>
        <p>"Someone who joins sees no cars until you say which customer they work for."</p>
      </hgroup>
      <button class="primary" on.click={@is_inviting = true}>
        <Icon name={icons.plus}/>"Invite someone"
      </button>
    </header>
    <data_table.DataTable table={@table} label="People">
      view cell(person, field) {
        match field {
          "employer" => <Standing person={person}/>
          "actions" => if person.may_change {
            <button
              class="ghost small"
              aria-label="Manage {person.email}"
              on.click={@managed_id = person.id}
            >
              "Manage"
            </button>
          }
          else => "{@table.cell_text(person, field)}"
        }
      }
    </data_table.DataTable>
  </main>
  if @is_inviting {
    <Invitation companies={@companies} is_admin={@is_admin} on.close={@is_inviting = false}/>
  }
  if @everyone.first_where(person => person.id == @managed_id) is some(person) {
    <FormDialog title={person.name} on.close={@managed_id = none}>
      <div class="stack">
        <p class="muted">"{person.email}, {person.role.name}"</p>
        if person.role is :customer {
          <EmployerForm person={person} companies={@companies} on.close={@managed_id = none}/>
        }
        <AccountButtons person={person} is_admin={@is_admin}/>
        if person.role is not :customer { <button on.click={@managed_id = none}>"Close"</button> }
      </div>
    </FormDialog>
  }
}

view Standing(person: Person) {
  <span class="row">
    if person.role is not :customer {
      "The yard"
    } else if person.employer_id is none {
      <span class="badge warning">"Not set yet"</span>
    } else {
      {person.employer}
    }
    if person.is_invited { <span class="badge">"Invited"</span> }
    if person.is_disabled { <span class="badge danger">"Disabled"</span> }
  </span>
}

view EmployerForm(person: Person, companies: [ListedCustomer], on.close) {
  var draft = Draft.of(person.employer_id)

  <form
    edits={edit @draft}
    key={person.id}
    on.submit={
      await Server.people.set_employer(person.id, form)
      on.close()
    }
  >
    <label>
      "Works for"
      <select value={edit @draft}><CustomerOptions listed={companies} blank="No customer"/></select>
    </label>
    <p class="muted">
      "They'll see that customer's cars, and can ask for them. Check the address first."
    </p>
    <FormButtons save="Save" on.cancel={on.close()}/>
  </form>
}

view AccountButtons(person: Person, is_admin: Bool) {
  live verb = if person.is_disabled { "Enable" } else { "Disable" }

  <div class="row account-buttons">
    for role in Role.all.filter(it => is_admin and it != person.role) key role {
      <button class="small" on.click={await Server.people.set_role(person.id, role)}>
        "Make {role.name}"
      </button>
    }
    <button
      class="small"
      on.click={await Server.people.set_disabled(person.id, not person.is_disabled)}
    >
      {@verb}
    </button>
    if person.is_invited {
      <button class="small" on.click={await Server.people.withdraw(person.id)}>
        "Withdraw invitation"
      </button>
    }
  </div>
}

view Invitation(companies: [ListedCustomer], is_admin: Bool, on.close) {
  <FormDialog title="Send an invitation" on.close={on.close()}>
    <form
      on.submit={
        await Server.people.invite(form)
        on.close()
      }
    >
      <Field label="Their name" name="name" required autocomplete="off" autofocus/>
      <Field label="Their email" name="email" type="email" required autocomplete="off"/>
      <label>
        "Their role"
        <select name="role">
          for role in Role.all.filter(it => is_admin or it is :customer) key role {
            <option value={role}>{role.name}</option>
          }
        </select>
      </label>
      <label>
        "Their company"
        <select name="customer_id">
          <CustomerOptions listed={companies} blank="No customer"/>
        </select>
      </label>
      if is_admin {
        <p class="muted">"An admin can demote or disable any other admin, including you."</p>
      }
      <FormButtons save="Invite" on.cancel={on.close()}/>
    </form>
  </FormDialog>
}
