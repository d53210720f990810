// The building's settings, which a manager keeps.
import calls { Edit }
import time { Date }
import tzdata
import server/backend { Staff, Tx }
import ../share/building { Building }
import ../share/dates
import ../share/planning
import ./access
import ./calendar
import ./homes
import ./rows { Terms, Visit }
import ./state { State }

export query building(_: Staff, db: State) -> Building { db.building }
export query zones(_: Staff) -> List<Text> { tzdata.names() }

// allow(mass-assignment): a manager may set every field.
export mutation update(
  staff: Staff,
  edit db: State,
  edit tx: Tx,
  change: Edit<Building>,
) -> Building {
  changed = change.over(db.building)
  if tzdata.load(changed.zone) is none { fail calls.invalid("Choose a time zone from the list.") }
  is_new_zone = changed.zone != db.building.zone
  db.building = changed
  if is_new_zone {
    check_nobody_missed(db, calendar.today(changed, tx.now))
    check_nobody_rushed(db, staff, tx.now)
  }

  changed
}

// Further east, it may already have been the next day when a notice was given.
fn check_nobody_rushed(db: State, staff: Staff, now: Moment) {
  for (visit_id, visit) in db.visits.all_by(it => it.posted).to_list() {
    terms = visit.terms
    if terms.day < calendar.today(db.building, now) { continue }

    // The visit's own date counts too, for those who were given a paper notice.
    stamps = homes.tenants_in(db, terms.apartments)
        .filter_map(id => access.answer(db, access.as_crew(staff), id, visit_id))
        .map(it => (it.given_on else terms.posted_on, it.given_at))
      + [(terms.posted_on, terms.posted_at)]

    // A notice with no time saved may have been given as late as now.
    if stamps.any(((dated, at)) => is_cut_short(db.building, terms.day, dated, at else now)) {
      fail calls.invalid(
        "In that time zone, the visit for {terms.pipe_name} on {dates.long(terms.day)} wouldn't have full notice. Cancel it first, and post it again afterward."
      )
    }
  }
}

// A notice that loses no day stands, even if the notice period has grown since it was given.
fn is_cut_short(settings: Building, day: Date, dated: Date, given_at: Moment) -> Bool {
  given_on = calendar.today(settings, given_at)
  given_on > dated and not planning.is_full_notice(settings.notice_days, given_on, day)
}

// Someone who moves in after a visit's day gets no notice of it. But further west, it may still be
// that day.
fn check_nobody_missed(db: State, today: Date) {
  claim succeeds == db.is_nobody_surprised(today)

  posted = db.visits.all_by(it => it.posted).keys()
  for done, visit_id in posted {
    invariant every id in posted[..done] { unannounced(db, id, today) is none }

    terms = unannounced(db, visit_id, today) else continue
    fail calls.invalid(
      "In that time zone, the visit for {terms.pipe_name} on {dates.long(terms.day)} isn't over, and a new tenant has no notice of it. Have it recorded or cancel it first."
    )
  }

  // Without these steps, the proof takes over a minute.
  prove every visit_id: Text { unannounced(db, visit_id, today) is none }
  prove every visit_id: Text, id: Text {
    if db.homes.row(id) is some(home) and db.is_coming_to(visit_id, home.apartment_id, today) {
      db.notices.row((id, visit_id)) is not none
    }
  }
}

// Returns the visit's terms if it's still to come, and a tenant has no notice of it.
fn unannounced(db: State, visit_id: Text, today: Date) -> Terms? {
  claim (result is not none) == any id: Text {
    db.homes.row(id) is some(home)
      and db.is_coming_to(visit_id, home.apartment_id, today)
      and db.notices.row((id, visit_id)) is none
  }

  Visit { terms, status } = try db.visits.get(visit_id)
  if status is not :posted or terms.day < today { return none }
  tenants = homes.tenants_in(db, terms.apartments)
  if tenants.all(id => db.notices.has((id, visit_id))) { none } else { terms }
}
