// The list of accounts as an employee sees it, so that they can notice one too many.
import extra/data_table
import ../../src/people

pub view Roster() {
  live colleagues = Server.people.roster()
  live columns = [
    data_table.column("name", "Name"),
    data_table.column("status", "Status", sortable: false, has_data: false),
  ]

  live table = data_table.table(@colleagues, it => "{it.number}", @columns, default_sort: "name")

  <hgroup>
    <h1>"People"</h1>
    <p>"Each account gets an allowance in every poll, so speak up if you see one too many."</p>
  </hgroup>
  <div class="stack">
    <data_table.Search table={@table}/>
    <data_table.Table table={@table} label="Accounts" cards={false}>
      view cell(colleague, field) {
        if field == "name" {
          <b>{colleague.name}</b>
        } else if colleague.is_invited or colleague.is_disabled {
          <AccountBadges is_invited={colleague.is_invited} is_disabled={colleague.is_disabled}/>
        } else {
          "Active"
        }
      }
    </data_table.Table>
    <data_table.Footer table={@table}/>
  </div>
}

pub view AccountBadges(is_invited: Bool, is_disabled: Bool) {
  if is_invited { " " <span class="badge warning">"Invited"</span> }
  if is_disabled { " " <span class="badge">"Disabled"</span> }
}
