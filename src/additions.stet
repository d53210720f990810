// Adding apartments to a visit that's already posted.
import calls
import time { Date }
import server/backend { Staff, Tx }
import ../share/dates
import ../share/planning
import ./calendar
import ./loads { Loads }
import ./posting
import ./rows { Addition, Terms, Visit }
import ./state { State }

// Makes a posted visit be for `apartments`, which has all those that it was for. Only the tenants
// of the new ones are told.
pub fn extend_visit(
  edit db: State,
  edit tx: Tx,
  staff: Staff,
  visit_id: Text,
  visit: Visit,
  apartments: [Text],
) {
  today = calendar.today(db.building, tx.now)
  added = apartments.filter(id => not visit.terms.apartments.has(id))
  check_may_join(db, staff, added, today, visit.terms.day)

  additions = visit.terms.additions
    + added.map(id => Addition { apartment_id: id, added_on: today, added_at: tx.now })
  db.visits.put(visit_id, Visit { ..visit, terms: Terms { ..visit.terms, apartments, additions } })
  posting.tell_tenants(edit db, edit tx, today, visit_id, added)
}

// The day isn't being chosen again. So it stands for those who are already on the visit, even if
// they've marked it since, or it's no longer a working day.
fn check_may_join(db: State, staff: Staff, added: [Text], today: Date, day: Date) {
  refusal: Text = "Nothing was saved. An added apartment would join the visit on {dates.long(day)}"
  if day < today {
    fail calls.invalid("{refusal}, which has passed. Have it recorded or cancel it first.")
  }

  if not planning.is_full_notice(db.building.notice_days, today, day) {
    fail calls.invalid("{refusal}, which is too soon for full notice. Move or cancel it first.")
  }

  objectors = posting.objectors(db, staff, added, day)
  if not objectors.is_empty() {
    fail calls.invalid(
      "{refusal}, which doesn't suit {objectors.join(", ")}. Move or cancel it first."
    )
  }

  limit = db.building.daily_limit else return
  loads = Loads(db)
  new_load = loads.with_visit(day, Set.of(added))
  if not db.building.has_room_for(new_load) {
    fail calls.invalid(
      "{refusal}, which has no room. Its load would go from {loads.of_day(day)} to {new_load}, and the limit is {limit}. Move or cancel a visit first."
    )
  }
}
