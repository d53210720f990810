// The building's apartments, which a manager lists.
import calls { Edit, Seen }
import fields
import unicode
import extra/text_order
import server/backend { Staff, Tx }
import ../share/dates
import ./access
import ./homes
import ./posted_visits
import ./rows { Apartment }
import ./state { State }

pub type DoorLabel = rows.DoorLabel
pub type Floor = rows.Floor

pub data Door { label: DoorLabel, floor: Floor }
pub data ListedApartment { key id: Text, door: Door, tenants: Text, needs_paper: Bool, pipes: Text }

pub ListedApartment is fields.Fields

pub fn Door.new(apartment: Apartment) -> Door {
  Door { label: apartment.label, floor: apartment.floor }
}

export query list(_: Staff, db: State) -> List<ListedApartment> {
  var listed = db.apartments.all().map(row => ListedApartment {
    id: row.key(),
    door: Door(row.value()),
    tenants: homes.names_in(db, row.key()).join(", "),
    needs_paper: homes.needs_paper(db, row.key()),
    pipes: pipes_through(db, row.key()).join(", "),
  })

  listed.sort_by(it => (it.door.floor, text_order.sort_key(it.door.label)))
  listed
}

// Adds several apartments on one floor, or none of them if a number is taken.
export mutation add(_: Staff, edit db: State, edit tx: Tx, floor: Floor, labels: List<DoorLabel>) {
  if labels.is_empty() {
    fail calls.invalid("Enter at least one apartment.", field: "labels")
  }

  for label in labels {
    invariant db.apartments.has_same_origin(old db.apartments) and every key: Text {
      if (old db.apartments).row(key) is some(saved) { db.apartments.row(key) == saved }
    }

    id = tx.new_id()
    check_number_free(db, id, label)
    db.apartments.insert(id, Apartment { label, floor })
  }
}

export mutation update(staff: Staff, edit db: State, id: Text, change: Edit<Door>) -> Door {
  saved = access.apartment(db, staff, id)
  door = change.over(Door(saved))
  check_number_free(db, id, door.label)
  if door.label != saved.label { check_may_renumber(db, id) }
  db.apartments.put(id, Apartment { label: door.label, floor: door.floor })
  door
}

export mutation remove(staff: Staff, edit db: State, id: Text, seen: Seen<Door>) {
  seen.check_unchanged(Door(access.apartment(db, staff, id)))
  if not homes.tenants_of(db, id).is_empty() {
    fail calls.invalid("Someone lives here. Move them out on the People screen first.")
  }

  if pipes_through(db, id).first() is some(pipe) {
    fail calls.invalid("This apartment is on {pipe}. Take it off that pipe first.")
  }

  db.apartments.remove(id)
}

fn pipes_through(db: State, id: Str) -> List<Text> {
  db.pipes.all_with_key(it => it.apartment, id).map(row => row.value().name)
}

// Puts apartments in the order that a pipe passes them, from the top floor down.
pub fn top_down(db: State, ids: [Text]) -> List<Text> {
  ids.sorted_by(id => {
    door = door_of(db, id)
    (-door.floor, text_order.sort_key(door.label))
  })
}

// An old visit may have been to an apartment that has been removed since.
pub fn door_of(db: State, id: Str) -> Door {
  Door(db.apartments.get(id) else Apartment { label: "(removed)", floor: 0 })
}

fn check_number_free(db: State, id: Str, label: Str) {
  namesake = db.apartments.find(it => it.label, unicode.name_key(label))
  if namesake is some((other_id, other)) and other_id != id {
    fail calls.invalid("There's already an apartment {other.label}.")
  }
}

// The technician would go to the new number, and the notices were for the old one.
fn check_may_renumber(db: State, id: Str) {
  if posted_visits.matching(db, terms => terms.apartments.has(id)).first() is some((_, visit)) {
    fail calls.invalid(
      "This apartment has a visit posted for {dates.long(visit.terms.day)}. Cancel that before you change its number."
    )
  }
}
