// The editor's list of accounts.
import fields
import icons { Icon }
import extra/data_table { DataTable }
import widgets/dialog
import widgets/menus { Menu, MenuItem }
import widgets/toasts
import ../../src/people { Person }
import ../../src/roles { Role }
import ../../src/services { ListedService }
import ./layout { Field, Layout }

// The search reads a row's fields, and not its cells. So `role` and `mark` hold the words that the
// Role cell draws.
data Row { person: Person, role: Text, mark: Text?, services: Text }

Row is fields.Fields

fn Row.new(person: Person, all_services: [ListedService]) -> Row {
  theirs = all_services.filter(service => service.staff_ids.has(person.id))
  mark: Text? = if person.is_disabled {
    "Disabled"
  } else if person.is_invited {
    "Invited"
  } else {
    none
  }

  Row {
    person,
    role: person.role.label,
    mark,
    services: theirs.map(service => service.name).join(", "),
  }
}

view PeopleScreen() at "/people" in Layout {
  live everyone = await Server.people.list()
  live all_services = await Server.services.list()
  live rows = @everyone.map(person => Row(person, @all_services))
  live columns = [
    data_table.column("person.name", "Name"),
    data_table.column("person.email", "Email"),
    data_table.column("person.role", "Role", also_shows: ["role", "mark"]),
    data_table.column("services", "Reports for", cell_class: "wrap"),
    data_table.actions_column("Actions"),
  ]
  live table = data_table.table(@rows, row => row.person.id, @columns, default_sort: "person.name")
  var is_inviting = false

  <title>"People"</title>
  <header>
    <hgroup><h1>"People"</h1><p>"Staff and editors sign in. Visitors don't need to."</p></hgroup>
    <button class="primary" on.click={@is_inviting = true}>"Invite someone"</button>
  </header>
  <DataTable table={@table} label="People">
    view cell(row, field) {
      match field {
        "person.role" => <RoleCell row={row}/>
        "services" if row.services.is_empty() => <a href="/services">"Choose a service"</a>
        "actions" => if row.person.may_change { <PersonMenu person={row.person}/> }
        else => "{@table.cell_text(row, field)}"
      }
    }
  </DataTable>
  if @is_inviting { <InviteDialog on.close={@is_inviting = false}/> }
}

view RoleCell(row: Row) {
  <span>
    "{row.role} "
    if row.mark is some(mark) {
      <span class="badge" class.danger={row.person.is_disabled}>{mark}</span>
    }
  </span>
}

view PersonMenu(person: Person) {
  <Menu class="ghost icon" aria-label="Change {person.email}">
    view label() { <Icon name={icons.ellipsis}/> }
    for role in Role.all if role != person.role {
      <MenuItem on.click={await Server.people.set_role(person.id, role)}>
        "Make {role.name}"
      </MenuItem>
    }
    <MenuItem on.click={await Server.people.set_disabled(person.id, not person.is_disabled)}>
      if person.is_disabled { "Enable" } else { "Disable" }
    </MenuItem>
    if person.is_invited {
      <MenuItem on.click={await Server.people.withdraw(person.id)}>"Withdraw invitation"</MenuItem>
    }
  </Menu>
}

view InviteDialog(on.close) {
  <dialog.Dialog aria-label="Invite someone" on.close={on.close()}>
    <form
      on.submit={
        await Server.people.invite(form)
        toasts.show("They'll get a link by email. Add them to a service next.", kind: :success)
        on.close()
      }
    >
      <h2>"Invite someone"</h2>
      <Field label="Their name" name="name" required autocomplete="off"/>
      <Field label="Their email" name="email" type="email" required autocomplete="off"/>
      <label>
        "Their role"
        <select name="role">
          for role in Role.all { <option value={role}>{role.label}</option> }
        </select>
      </label>
      <p class="muted">"An editor can demote or disable any other editor, including you."</p>
      <footer>
        <button type="button" on.click={on.close()}>"Cancel"</button>
        <button class="primary">"Invite"</button>
      </footer>
    </form>
  </dialog.Dialog>
}
