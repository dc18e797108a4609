// The ward office's list of accounts. For a commissioner the query is refused, and they get the
// error page.
import fields
import icons { Icon }
import time { Date }
import extra/data_table { DataTable }
import widgets/dialog
import widgets/menus
import ../../src/account
import ../../src/people { Person }
import ../../src/roles { Role }
import ./dates { month_title }
import ./layout { Shell }
import ./people_forms { DetailsDialog, InviteDialog }

pub data PersonRow {
  id: Text,
  name: Text,
  email: Text,
  role: Role,
  district: Text,
  first_day: Date?,
  last_day: Date?,
}

pub PersonRow is fields.Fields

fn row_for(person: Person) -> PersonRow {
  PersonRow {
    id: person.id,
    name: person.details.name,
    email: person.email,
    role: person.role,
    district: person.details.district,
    first_day: person.details.first_month?.first_day(),
    last_day: person.details.last_month?.last_day(),
  }
}

view PeopleScreen() at "/people" in Shell {
  live everyone = await Server.people.list()
  live me = await Server.account.me()
  live columns = [
    data_table.column("name", "Name", also_shows: ["email"]),
    data_table.column("role", "Role", filter: true),
    data_table.column("district", "District"),
    data_table.column("first_day", "Reports from"),
    data_table.column("last_day", "Last month"),
    data_table.actions_column("Actions"),
  ]
  live table =
    data_table.table(@everyone.map(row_for), row => row.id, @columns, default_sort: "name")
  var is_inviting = false
  var editing: Person? = none

  <title>"People"</title>
  <main class="flow">
    <header>
      <hgroup>
        <h1>"People"</h1>
        <p>"Everyone chooses their own password, by a link that's mailed to them."</p>
      </hgroup>
      <button class="primary" on.click={@is_inviting = true}>
        <Icon name={icons.user_plus}/>"Invite someone"
      </button>
    </header>
    <div class="card stack">
      <DataTable table={@table} label="People">
        view cell(row, field) {
          person = @everyone.first_where(it => it.id == row.id) else return
          match field {
            "name" => <NameCell person={person}/>
            "first_day" => if person.details.first_month is some(month) { {month_title(month)} }
            "last_day" => if person.details.last_month is some(month) { {month_title(month)} }
            "actions" => <PersonMenu
              person={person}
              is_admin={@me.role is :admin}
              on.edit={@editing = person}
            />
            else => "{@table.cell_text(row, field)}"
          }
        }
      </DataTable>
    </div>
  </main>
  if @is_inviting {
    <InviteDialog is_admin={@me.role is :admin} on.close={@is_inviting = false}/>
  }
  if @editing is some(opened) {
    saved = @everyone.first_where(it => it.id == opened.id)
    <DetailsDialog key={opened.id} opened={opened} saved={saved} on.close={@editing = none}/>
  }
}

view NameCell(person: Person) {
  <div class="two-lines">
    <span>
      <strong>{person.details.name}</strong>
      if person.is_invited { " " <span class="badge">"Invited"</span> }
      if person.is_disabled { " " <span class="badge danger">"Disabled"</span> }
    </span>
    <small class="muted">{person.email}</small>
  </div>
}

view PersonMenu(person: Person, is_admin: Bool, on.edit) {
  action give_role(role: Role) {
    skip if running

    question = "Change {person.details.name}'s role to {role.name}?"
    if await dialog.confirm(question, detail: meaning_of(role), accept: "Change role") {
      await Server.people.set_role(person.id, role)
    }
  }

  if person.may_edit {
    <menus.Menu class="ghost icon" aria-label="Manage {person.email}">
      view label() { <Icon name={icons.ellipsis}/> }
      <menus.MenuItem on.click={on.edit()}>"Edit details"</menus.MenuItem>
      if person.may_change {
        for role in Role.all if is_admin and role != person.role key role {
          <menus.MenuItem on.click={give_role(role)}>"Make {role.name}"</menus.MenuItem>
        }
        <menus.MenuItem
          on.click={await Server.people.set_disabled(person.id, not person.is_disabled)}
        >
          if person.is_disabled { "Enable" } else { "Disable" }
        </menus.MenuItem>
        if person.is_invited {
          <menus.MenuItem on.click={await Server.people.withdraw(person.id)}>
            "Withdraw invitation"
          </menus.MenuItem>
        }
      }
    </menus.Menu>
  }
}

table meaning_of(role: Role) -> Str {
  :commissioner => "They'll keep a diary, and see only their own returns."
  :clerk        => "They'll see everyone's totals. Any diary of theirs is kept, but they can't open it."
  :admin        => "They'll see everyone's totals, and can demote or disable any admin, including you."
}
