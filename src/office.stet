// The building's settings, which a manager keeps.
import calls { Edit }
import time { Date }
import tzdata
import server/backend { Staff, Tx }
import ../share/building { Building }
import ../share/dates
import ./calendar
import ./homes
import ./state { State }

export query building(_: Staff, db: State) -> Building { db.building }
export query zones(_: Staff) -> List<Text> { tzdata.names() }

// allow(mass-assignment): a manager may set every field.
export mutation update(_: Staff, edit db: State, edit tx: Tx, change: Edit<Building>) -> Building {
  changed = change.over(db.building)
  if tzdata.load(changed.zone) is none { fail calls.invalid("Choose a time zone from the list.") }
  if changed.zone != db.building.zone { check_nobody_missed(db, calendar.today(changed, tx.now)) }
  db.building = changed
  changed
}

// Someone who moves in after a visit's day gets no notice of it. But further west, it may still be
// that day.
fn check_nobody_missed(db: State, today: Date) {
  for (visit_id, visit) in db.visits.all_by(it => it.posted).to_list() {
    terms = visit.terms
    tenants = homes.tenants_in(db, terms.apartments)
    if terms.day >= today and not tenants.all(id => db.notices.has((id, visit_id))) {
      fail calls.invalid(
        "In that time zone, the visit for {terms.pipe_name} on {dates.long(terms.day)} isn't over, and a new tenant has no notice of it. Have it recorded or cancel it first."
      )
    }
  }
}
