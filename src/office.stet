// The building's settings, which a manager keeps.
import calls { Edit }
import tzdata
import server/backend { Staff }
import ../share/building { Building }
import ./state { State }

export query building(_: Staff, db: State) -> Building { db.building }
export query zones(_: Staff) -> List<Text> { tzdata.names() }

// allow(mass-assignment): a manager may set every field.
export mutation update(_: Staff, edit db: State, change: Edit<Building>) -> Building {
  changed = change.over(db.building)
  if tzdata.load(changed.zone) is none { fail calls.invalid("Choose a time zone from the list.") }
  db.building = changed
  changed
}
