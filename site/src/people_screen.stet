// The list of accounts. Only a manager gets their addresses and roles, and can change them.
import avatar { Avatar }
import icons { Icon }
import extra/data_table
import widgets/menus
import ../../src/account
import ../../src/people { Person }
import ../../src/roles { Role }
import ./invitations { InvitationForm, InviteListDialog }
import ./layout { Shell }
import ./roster { AccountBadges, Roster }

view PeopleScreen() at "/people" in Shell {
  live is_manager = await Server.account.is_manager()
  live is_admin = await Server.account.is_admin()

  <title>"People"</title>
  if @is_manager { <ManagePeople is_admin={@is_admin}/> } else { <Roster/> }
}

view ManagePeople(is_admin: Bool) {
  live everyone = Server.people.list()
  var is_pasting = false

  <header>
    <hgroup>
      <h1>"People"</h1>
      <p>"Each account gets an allowance in every poll, so invite each person only once."</p>
    </hgroup>
    <button on.click={@is_pasting = true}>
      <Icon name={icons.clipboard_list}/>"Invite a list"
    </button>
  </header>
  if @is_pasting { <InviteListDialog on.close={@is_pasting = false}/> }
  <div class="with-sidebar">
    <aside><InvitationForm is_admin={is_admin}/></aside>
    <PeopleTable everyone={@everyone} is_admin={is_admin}/>
  </div>
}

view PeopleTable(everyone: List<Person>?, is_admin: Bool) {
  live columns = [
    data_table.column("name", "Name", also_shows: ["email"]),
    data_table.column("role", "Role"),
    data_table.actions_column("Actions"),
  ]

  live table = data_table.table(everyone, person => person.id, @columns, default_sort: "name")

  <div class="stack">
    <data_table.Search table={@table}/>
    <data_table.Table table={@table} label="Accounts">
      view cell(person, field) {
        match field {
          "name" => <NameAndAddress person={person}/>
          "role" => {
            {person.role.name}
            <AccountBadges is_invited={person.is_invited} is_disabled={person.is_disabled}/>
          }
          else => if person.may_change { <PersonMenu person={person} is_admin={is_admin}/> }
        }
      }
    </data_table.Table>
    <data_table.Footer table={@table}/>
  </div>
}

view NameAndAddress(person: Person) {
  <div class="row">
    <Avatar name={person.name}/>
    <div><b>{person.name}</b> <br/> <small class="muted">{person.email}</small></div>
  </div>
}

view PersonMenu(person: Person, is_admin: Bool) {
  <menus.Menu class="ghost icon" aria-label="Change {person.email}">
    view label() { <Icon name={icons.ellipsis}/> }
    for role in Role.all.filter(it => is_admin and it != person.role) key role {
      <menus.MenuItem on.click={Server.people.set_role(person.id, role)}>
        "Make {role.name}"
      </menus.MenuItem>
    }
    <menus.MenuItem on.click={Server.people.set_disabled(person.id, not person.is_disabled)}>
      if person.is_disabled { "Enable" } else { "Disable" }
    </menus.MenuItem>
    if person.is_invited {
      <menus.MenuItem on.click={Server.people.withdraw(person.id)}>
        "Withdraw invitation"
      </menus.MenuItem>
    }
  </menus.Menu>
}
