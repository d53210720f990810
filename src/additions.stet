// Adding apartments to a visit that's already posted.
import calls
import time { Date }
import server/backend { Staff, Tx }
import ../share/dates
import ../share/planning
import ./calendar
import ./homes
import ./loads { Loads }
import ./posting
import ./rows { Addition, Terms, Visit }
import ./state { State }

// Makes a posted visit be for `apartments`, and tells only the tenants of those that are new to it.
pub fn extend_visit(
  edit db: State,
  edit tx: Tx,
  staff: Staff,
  visit_id: Text,
  visit: Visit,
  apartments: [Text],
) {
  proved require db.visits.row(visit_id) == visit and visit.status is :posted

  if visit.terms.apartments.any(id => not apartments.has(id)) {
    fail calls.invalid(
      "This pipe has a visit posted for {dates.long(visit.terms.day)}. Cancel that before you take an apartment off."
    )
  }

  today = calendar.today(db.building, tx.now)
  added = apartments.filter(id => not visit.terms.apartments.has(id))
  prove every id: Text {
    added.has(id) == (apartments.has(id) and not visit.terms.apartments.has(id))
  }

  check_may_join(db, staff, added, today, visit.terms.day)

  if homes.tenants_in(db, added).any(id => db.notices.has((id, visit_id))) {
    panic("a tenant who moves off a posted visit loses its notice")
  }

  additions = visit.terms.additions
    + added.map(id => Addition { apartment_id: id, added_on: today, added_at: tx.now })
  db.visits.put(visit_id, Visit { ..visit, terms: Terms { ..visit.terms, apartments, additions } })
  posting.tell_tenants(edit db, edit tx, today, visit_id, added)
  prove every id: Text, day: Date {
    db.is_booked(id, day)
      == ((old db).is_booked(id, day) or (day == visit.terms.day and added.has(id)))
  }

  prove state.are_within_limit(db.building, id => db.is_booked(id, visit.terms.day))
}

// The day isn't being chosen again. So it stands for those who are already on the visit, even if
// they've marked it since, or it's no longer a working day.
fn check_may_join(db: State, staff: Staff, added: [Text], today: Date, day: Date) {
  // The store's rules would all hold if every addition were refused, so this says when one isn't.
  claim succeeds
    == (time.days_between(today, day) > db.building.notice_days
      and not db.is_marked(added, day)
      and db.has_room(added, day))

  refusal: Text = "Nothing was saved. An added apartment would join the visit on {dates.long(day)}"
  if day < today {
    fail calls.invalid("{refusal}, which has passed. Have it recorded or cancel it first.")
  }

  if not planning.is_full_notice(db.building.notice_days, today, day) {
    fail calls.invalid("{refusal}, which is too soon for full notice. Move or cancel it first.")
  }

  objectors = posting.objectors(db, staff, added, day)
  if not objectors.is_empty() {
    fail calls.invalid(
      "{refusal}, which doesn't suit {objectors.join(", ")}. Move or cancel it first."
    )
  }

  limit = db.building.daily_limit else return
  loads = Loads(db)
  new_load = loads.with_visit(day, Set.of(added))
  if not db.building.has_room_for(new_load) {
    fail calls.invalid(
      "{refusal}, which has no room. Its load would go from {loads.of_day(day)} to {new_load}, and the limit is {limit}. Move or cancel a visit first."
    )
  }
}
