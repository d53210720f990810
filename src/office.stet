// The building's settings, which a manager keeps.
import calls { Edit }
import time { Date }
import tzdata
import server/backend { Staff, Tx }
import ../share/building { Building }
import ../share/dates
import ../share/planning
import ./access
import ./calendar
import ./homes
import ./loads { Loads }
import ./posted_visits
import ./rows { Terms, Visit }
import ./state { State }

export query building(_: Staff, db: State) -> Building { db.building }
export query zones(_: Staff) -> List<Text> { tzdata.names() }
export query is_zone_chosen(_: Staff, db: State) -> Bool { db.is_zone_chosen() }

// Says that UTC, in which a building starts, is its real zone.
export mutation confirm_utc(_: Staff, edit db: State) {
  claim succeeds == (db.building.zone == "UTC")
  claim if succeeds { db.is_zone_chosen() }

  if db.building.zone != "UTC" {
    fail calls.invalid("The time zone has just been changed to {db.building.zone}.")
  }

  db.has_chosen_zone = true
}

// allow(mass-assignment): a manager may set every field.
export mutation update(
  staff: Staff,
  edit db: State,
  edit tx: Tx,
  change: Edit<Building>,
) -> Building {
  claim if succeeds {
    db.is_zone_chosen() == (old db.is_zone_chosen() or db.building.zone != old db.building.zone)
  }

  spec earlier = db.building
  changed = change.over(db.building)
  if tzdata.load(changed.zone) is none { fail calls.invalid("Choose a time zone from the list.") }
  is_new_zone = changed.zone != db.building.zone
  is_longer = changed.notice_days > db.building.notice_days
  db.building = changed
  today = calendar.today(changed, tx.now)
  if is_longer { check_period_met(db, staff, today) }
  check_limit_met(db, today)
  if is_new_zone {
    check_nobody_missed(db, today)
    check_nobody_rushed(db, staff, today, tx.now)
    db.has_chosen_zone = true
  }

  prove db.all_coming_notices(today, (day, dated, at) => {
    state.is_full_by(changed, day, dated, at) or not state.is_full_by(earlier, day, dated, at)
  })

  changed
}

// A new zone can break the limit too, by bringing back a day that had passed when it was lowered.
fn check_limit_met(db: State, today: Date) {
  claim succeeds == db.is_no_day_overloaded(today)

  limit = db.building.daily_limit else return
  loads = Loads(db)
  over =
    loads.days().filter(day => day >= today and not db.building.has_room_for(loads.of_day(day)))
  if over.is_empty() { return }

  prove not state.are_within_limit(db.building, id => db.is_booked(id, over[0]))
  names = over.sorted().map(day => "{dates.long(day)} has {loads.of_day(day)}")
  fail calls.invalid(
    "Nothing was saved. With a limit of {limit}, too many apartments are posted: {names.join("; ")}. Move or cancel visits first."
  )
}

fn check_period_met(db: State, staff: Staff, today: Date) {
  claim if succeeds {
    db.all_coming_notices(today, (day, dated, at) => state.is_full_by(db.building, day, dated, at))
  }

  short =
    posted_visits.coming(db, today).filter(((id, visit)) => is_short(db, staff, id, visit.terms))
  if short.is_empty() { return }

  (these, them) = if short.size == 1 { ("this visit", "it") } else { ("these visits", "them") }
  fail calls.invalid(
    "Nothing was saved. With {db.building.notice_days} days of notice, {these} wouldn't have full notice: {posted_visits.listed(short)}. Move or cancel {them} first."
  )
}

fn is_short(db: State, staff: Staff, visit_id: Text, terms: Terms) -> Bool {
  claim result
    or db.all_notices_of(
      visit_id,
      terms,
      (dated, at) => state.is_full_by(db.building, terms.day, dated, at),
    )

  stamps(db, staff, visit_id, terms).any(stamp => {
    // If the zone has changed since, a notice may have been given on a later day than its date.
    given_on = stamp.at.map(at => calendar.today(db.building, at)) else stamp.dated
    not planning.is_full_notice(db.building.notice_days, max(stamp.dated, given_on), terms.day)
  })
}

// Further east, it may already have been the next day when a notice was given.
fn check_nobody_rushed(db: State, staff: Staff, today: Date, now: Moment) {
  claim if succeeds {
    db.all_coming_notices(
      today,
      (day, dated, at) => is_as_good_as_dated(db.building, day, dated, at),
    )
  }

  rushed = posted_visits.coming(db, today)
    .filter(((id, visit)) => is_rushed(db, staff, id, visit.terms, now))
  if rushed.first() is some((_, Visit { terms, .. })) {
    fail calls.invalid(
      "In that time zone, the visit for {terms.pipe_name} on {dates.long(terms.day)} wouldn't have full notice. Cancel it first, and post it again afterward."
    )
  }
}

// A notice that's in time by its date is in time by the zone's calendar too.
spec fn is_as_good_as_dated(settings: Building, day: Date, dated: Date, at: Moment?) -> Bool {
  if planning.is_full_notice(settings.notice_days, dated, day) {
    state.is_full_by(settings, day, dated, at)
  }
}

// A notice that loses no day stands, even if it was already short.
fn is_rushed(db: State, staff: Staff, visit_id: Text, terms: Terms, now: Moment) -> Bool {
  claim result
    or db.all_notices_of(
      visit_id,
      terms,
      (dated, at) => is_as_good_as_dated(db.building, terms.day, dated, at),
    )

  stamps(db, staff, visit_id, terms).any(stamp => {
    // A notice with no time saved may have been given as late as now.
    given_on = calendar.today(db.building, stamp.at else now)
    given_on > stamp.dated
      and not planning.is_full_notice(db.building.notice_days, given_on, terms.day)
  })
}

// When a notice was given. `at` is none if an earlier release saved it.
data Stamp { dated: Date, at: Moment? }

// The dates of the visit and of its additions count too, for those who were given a paper notice.
fn stamps(db: State, staff: Staff, visit_id: Text, terms: Terms) -> List<Stamp> {
  claim db.all_notices_of(visit_id, terms, (dated, at) => result.has(Stamp { dated, at }))

  homes.tenants_in(db, terms.apartments)
      .filter_map(id => access.answer(db, access.as_crew(staff), id, visit_id))
      .map(it => Stamp { dated: it.given_on else terms.posted_on, at: it.given_at })
    + terms.additions.map(it => Stamp { dated: it.added_on, at: it.added_at })
    + [Stamp { dated: terms.posted_on, at: terms.posted_at }]
}

// Someone who moves in after a visit's day gets no notice of it. But further west, it may still be
// that day.
fn check_nobody_missed(db: State, today: Date) {
  claim succeeds == db.is_nobody_surprised(today)

  posted = posted_visits.ids(db)
  for done, visit_id in posted {
    invariant every id in posted[..done] { unannounced(db, id, today) is none }

    terms = unannounced(db, visit_id, today) else continue
    fail calls.invalid(
      "In that time zone, the visit for {terms.pipe_name} on {dates.long(terms.day)} isn't over, and a new tenant has no notice of it. Have it recorded or cancel it first."
    )
  }

  // Without these steps, the proof takes over a minute.
  prove every visit_id: Text { unannounced(db, visit_id, today) is none }
  prove every visit_id: Text, id: Text {
    if db.homes.row(id) is some(home) and db.is_coming_to(visit_id, home.apartment_id, today) {
      db.notices.row((id, visit_id)) is not none
    }
  }
}

// Returns the visit's terms if it's still to come, and a tenant has no notice of it.
fn unannounced(db: State, visit_id: Text, today: Date) -> Terms? {
  claim (result is not none) == any id: Text {
    db.homes.row(id) is some(home)
      and db.is_coming_to(visit_id, home.apartment_id, today)
      and db.notices.row((id, visit_id)) is none
  }

  Visit { terms, status } = try db.visits.get(visit_id)
  if status is not :posted or terms.day < today { return none }
  tenants = homes.tenants_in(db, terms.apartments)
  if tenants.all(id => db.notices.has((id, visit_id))) { none } else { terms }
}
