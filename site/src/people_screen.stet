// The managers' list of accounts. For an owner the query is refused, and they get the error page.
import fields
import icons { Icon }
import extra/data_table { column }
import widgets/menus
import widgets/toasts
import ../../share/direction { isolated }
import ../../src/account
import ../../src/people { Person }
import ../../src/roles { Role }
import ./forms { FormButtons, FormDialog }
import ./layout { Field, Shell }

view PeopleScreen() at "/people" in Shell {
  live everyone = await Server.people.list()
  live is_admin = await Server.account.is_admin()
  var is_inviting = false

  <title>"People"</title>
  <header>
    <hgroup>
      <h1>"People"</h1><p>"Owners see only their own houses. Managers see them all."</p>
    </hgroup>
    <button class="primary" on.click={@is_inviting = true}>"Invite someone"</button>
  </header>
  <PeopleTable everyone={@everyone} is_admin={@is_admin}/>
  if @is_inviting {
    <InvitationForm is_admin={@is_admin} on.close={@is_inviting = false}/>
  }
}

data Row { id: Text, name: Text, email: Text, role: Text, status: Text }

Row is fields.Fields

table role_label(role: Role) -> Str {
  :owner   => "Owner"
  :manager => "Manager"
  :admin   => "Admin"
}

fn row_for(person: Person) -> Row {
  status = if person.is_disabled {
    "Disabled"
  } else if person.is_invited {
    "Invited"
  } else {
    "Active"
  }

  Row {
    id: person.id,
    name: person.name,
    email: person.email,
    role: role_label(person.role),
    status,
  }
}

view PeopleTable(everyone: [Person], is_admin: Bool) {
  live columns = [
    column("name", "Name"),
    column("email", "Email"),
    column("role", "Role", filter: true),
    column("status", "Status"),
    data_table.actions_column("Actions"),
  ]
  live table =
    data_table.table(everyone.map(row_for), row => row.id, @columns, default_sort: "name")

  <data_table.DataTable table={@table} label="People">
    view cell(row, field) {
      if field != "actions" {
        {isolated(@table.cell_text(row, field))}
      } else if everyone.first_where(it => it.id == row.id) is some(person) and person.may_change {
        <PersonMenu person={person} is_admin={is_admin}/>
      }
    }
  </data_table.DataTable>
}

view PersonMenu(person: Person, is_admin: Bool) {
  fn invite_again() {
    await Server.people.invite_again(person.id)
    toasts.show("A new link is on its way to {isolated(person.email)}.", kind: :success)
  }

  <menus.Menu class="ghost icon small" aria-label="Change {person.email}">
    view label() { <Icon name={icons.ellipsis}/> }
    for role in Role.all.filter(it => is_admin and it != person.role) key role {
      <menus.MenuItem on.click={await Server.people.set_role(person.id, role)}>
        "Make {role.name}"
      </menus.MenuItem>
    }
    <menus.MenuItem on.click={await Server.people.set_disabled(person.id, not person.is_disabled)}>
      if person.is_disabled { "Enable" } else { "Disable" }
    </menus.MenuItem>
    if person.is_invited {
      <menus.MenuItem on.click={await invite_again()}>"Send a new link"</menus.MenuItem>
      <menus.MenuItem on.click={await Server.people.withdraw(person.id)}>
        "Delete invitation"
      </menus.MenuItem>
    }
  </menus.Menu>
}

view InvitationForm(is_admin: Bool, on.close) {
  <FormDialog
    title="Send an invitation"
    about="They'll be mailed a link to choose a password."
    on.close={on.close()}
  >
    <form
      on.submit={
        await Server.people.invite(form)
        on.close()
      }
    >
      <Field label="Their name" name="name" required autocomplete="off"/>
      <Field label="Their email" name="email" type="email" required autocomplete="off"/>
      <label>
        "Their role"
        <select name="role">
          for role in Role.all.filter(it => is_admin or it is :owner) key role {
            <option value={role}>{role_label(role)}</option>
          }
        </select>
      </label>
      if is_admin {
        <p class="muted">"An admin can demote or disable any other admin, including you."</p>
      }
      <FormButtons submit="Invite" on.close={on.close()}/>
    </form>
  </FormDialog>
}
