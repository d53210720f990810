// The manager's list of accounts.
import avatar { Avatar }
import icons { Icon }
import extra/data_table
import ../../src/apartments
import ../../src/office
import ../../src/people { Person }
import ./people_forms { Invite, PersonEditor }
import ./shell { Shell }

view PeopleScreen() at "/people" in Shell {
  live everyone = await Server.people.list()
  live homes = await Server.apartments.list()
  live is_zone_chosen = await Server.office.is_zone_chosen()
  live columns = [
    data_table.column("profile.name", "Name"),
    data_table.column("email", "Email"),
    data_table.column("profile.role", "Role", filter: true),
    data_table.column("apartment", "Apartment"),
    data_table.column("standing", "Account"),
    data_table.actions_column("Edit"),
  ]
  live table = data_table.table(@everyone, it => it.id, @columns, default_sort: "profile.name")
  var is_inviting = false
  var edited_id = ""

  <title>"People"</title>
  <header>
    <hgroup>
      <h1>"People"</h1>
      <p>"Tenants, technicians and managers"</p>
    </hgroup>
    <button class="primary" on.click={@is_inviting = true}>
      <Icon name={icons.plus}/>"Invite someone"
    </button>
  </header>
  <data_table.DataTable table={@table} label="People">
    view cell(person, field) {
      name = person.profile.name
      match field {
        "profile.name" => <span class="person">
          <Avatar name={name} aria-hidden="true"/><strong>{name}</strong>
        </span>
        "profile.role" => "{person.profile.role.title}"
        "standing" => <Standing person={person}/>
        "actions" => <button
          class="ghost icon"
          aria-label="Edit {name}"
          on.click={@edited_id = person.id}
        >
          <Icon name={icons.pencil}/>
        </button>
        else => "{@table.cell_text(person, field)}"
      }
    }
  </data_table.DataTable>

  if @is_inviting {
    <Invite homes={@homes} is_zone_chosen={@is_zone_chosen} on.close={@is_inviting = false}/>
  }
  if @everyone.first_where(it => it.id == @edited_id) is some(edited) {
    <PersonEditor
      person={edited}
      homes={@homes}
      is_zone_chosen={@is_zone_chosen}
      on.close={@edited_id = ""}
    />
  }
}

view Standing(person: Person) {
  match person.standing {
    :active => <span class="status success">"Active"</span>
    :invited => <span class="status warning">"Invited"</span>
    :disabled => <span class="status">"Disabled"</span>
  }
}
