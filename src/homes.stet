// Who lives where.
import calls
import server/backend { Staff, Tx }
import ../share/dates
import ../share/planning
import ./access
import ./account
import ./calendar
import ./notices
import ./rows { Home }
import ./state { State }

pub fn tenants_of(db: State, apartment_id: Str) -> List<Text> {
  db.homes.all_with_key(it => it.apartment, apartment_id).keys()
}

pub fn names_in(db: State, apartment_id: Str) -> List<Text> {
  tenants_of(db, apartment_id).map(id => account.name_of(db, id))
}

// Moves someone into an apartment, or with none, out of the building.
pub fn move(edit db: State, edit tx: Tx, staff: Staff, tenant_id: Str, to: Text?) {
  if db.homes.get(tenant_id)?.apartment_id == to { return }
  move_out(edit db, tenant_id)
  if to is some(apartment_id) { move_in(edit db, edit tx, staff, tenant_id, apartment_id) }
}

// The visits that are still to come are no longer their business.
fn move_out(edit db: State, tenant_id: Str) {
  db.homes.remove(tenant_id)
  for visit_id in db.visits.all_by(it => it.posted).keys() {
    db.notices.remove((tenant_id, visit_id))
  }
}

// A newcomer is owed full notice too, of any visit that's already posted.
fn move_in(edit db: State, edit tx: Tx, staff: Staff, tenant_id: Str, apartment_id: Str) {
  label = access.apartment(db, staff, apartment_id).label
  today = calendar.today(db.building, tx.now)
  db.homes.put(tenant_id, Home { apartment_id })

  for (visit_id, visit) in db.visits.all_by(it => it.posted).to_list() {
    terms = visit.terms
    if terms.day < today or not terms.apartments.has(apartment_id) { continue }
    if not planning.is_full_notice(db.building.notice_days, today, terms.day) {
      fail calls.invalid(
        "A new tenant in {label} wouldn't get full notice of the visit for {terms.pipe_name} on {dates.long(terms.day)}. Move that visit first, or add them after it."
      )
    }

    notices.give(edit db, edit tx, tenant_id, visit_id, apartment_id)
  }
}
