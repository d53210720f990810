// The manager's list of apartments.
import icons { Icon }
import extra/data_table
import ../../src/apartments { ListedApartment }
import ./apartment_forms { ApartmentEditor, NewApartments }
import ./parts { needs_paper_text }
import ./shell { Shell }

view ApartmentsScreen() at "/apartments" in Shell {
  live listed = await Server.apartments.list()
  live columns = [
    data_table.column("door.label", "Apartment"),
    data_table.column("door.floor", "Floor", width: 110),
    data_table.column("tenants", "Tenants", cell_class: "wrap"),
    data_table.column("pipes", "Pipes", cell_class: "wrap"),
    data_table.actions_column("Edit"),
  ]
  live table = data_table.table(@listed, it => it.id, @columns)
  var is_adding = false
  var edited_id = ""

  <title>"Apartments"</title>
  <header>
    <hgroup>
      <h1>"Apartments"</h1>
      <p>"{@listed.size.with_noun("apartment", "apartments")} in the building"</p>
    </hgroup>
    <button class="primary" on.click={@is_adding = true}>
      <Icon name={icons.plus}/>"Add apartments"
    </button>
  </header>
  <data_table.DataTable table={@table} label="Apartments" empty="Add them a floor at a time.">
    view cell(apartment, field) {
      match field {
        "door.label" => <strong>{apartment.door.label}</strong>
        "tenants" if apartment.needs_paper => {
          if not apartment.tenants.is_empty() { "{apartment.tenants} · " }
          <span class="muted">{needs_paper_text}</span>
        }
        "actions" => <button
          class="ghost icon"
          aria-label="Edit {apartment.door.label}"
          on.click={@edited_id = apartment.id}
        >
          <Icon name={icons.pencil}/>
        </button>
        else => "{@table.cell_text(apartment, field)}"
      }
    }
  </data_table.DataTable>

  if @is_adding { <NewApartments on.close={@is_adding = false}/> }
  if @listed.first_where(it => it.id == @edited_id) is some(edited) {
    <ApartmentEditor apartment={edited} on.close={@edited_id = ""}/>
  }
}
