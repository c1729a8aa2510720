// Everyone who can sign in. For anyone below a clerk the query is refused, and they get the error
// page.
import extra/data_table { DataTable }
import widgets/menus
import ../../src/account
import ../../src/people { Person }
import ../../src/roles { Role }
import ./layout { Field, Shell }

view PeopleScreen() at "/people" in Shell {
  live everyone = await Server.people.list()
  live me = await Server.account.me()
  live is_admin = @me.role is :admin
  live choices = Role.all.map(it => data_table.FilterOption { value: it.name, label: it.label })
  live columns = [
    data_table.column("name", "Name"),
    data_table.column("email", "Email"),
    data_table.column("role", "Role", options: @choices),
    data_table.actions_column("Actions", width: 96),
  ]
  live table = data_table.table(@everyone, it => it.id, @columns, default_sort: "-role")

  <title>"People"</title>
  <h1>"People"</h1>
  <DataTable table={@table} label="People">
    view cell(person, field) {
      match field {
        "name" if person.is_disabled => "{person.name} (disabled)"
        "name" if person.is_invited => "{person.name} (invited)"
        "actions" => if person.may_change { <PersonMenu person={person} is_admin={@is_admin}/> }
        else => "{@table.cell_text(person, field)}"
      }
    }
  </DataTable>
  <section><h2>"Invite someone"</h2><InvitationForm is_admin={@is_admin}/></section>
}

view InvitationForm(is_admin: Bool) {
  <form
    class="inline"
    on.submit={
      await Server.people.invite(form)
      form.reset()
    }
  >
    <Field label="Their name" name="name" required autocomplete="off"/>
    <Field label="Their email" name="email" type="email" required autocomplete="off"/>
    <label>
      "Their role"
      <select name="role">
        for role in Role.all.filter(it => is_admin or it is :customer) key role {
          <option value={role}>{role.label}</option>
        }
      </select>
    </label>
    <button class="primary">"Invite"</button>
  </form>
  if is_admin {
    <p class="muted">"An admin can demote or disable any other admin, including you."</p>
  }
}

view PersonMenu(person: Person, is_admin: Bool) {
  <menus.Menu class="ghost small" aria-label="Change {person.email}">
    view label() { "Change" }
    for role in Role.all.filter(it => is_admin and it != person.role) key role {
      <menus.MenuItem on.click={await Server.people.set_role(person.id, role)}>
        "Make {role.label.lower_ascii()}"
      </menus.MenuItem>
    }
    <menus.MenuItem on.click={await Server.people.set_disabled(person.id, not person.is_disabled)}>
      if person.is_disabled { "Enable" } else { "Disable" }
    </menus.MenuItem>
    if person.is_invited {
      <menus.MenuItem on.click={await Server.people.withdraw(person.id)}>
        "Withdraw the invitation"
      </menus.MenuItem>
    }
  </menus.Menu>
}
