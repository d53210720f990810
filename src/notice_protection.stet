// Refuses a longer notice period or another time zone that would cost a tenant their notice of a
// coming visit. Each check is given a State that already has the new settings.
import calls
import time { Date }
import server/backend { Staff }
import ../share/building { Building }
import ../share/dates
import ../share/planning
import ./access
import ./calendar
import ./homes
import ./posted_visits
import ./rows { Terms, Visit }
import ./state { State }

// ## A longer period

pub fn check_period_met(db: State, staff: Staff, today: Date) {
  claim if succeeds {
    db.all_coming_notices(today, (day, dated, at) => state.is_full_by(db.building, day, dated, at))
  }

  // If the zone has changed since, a notice may have been given on a later day than its date.
  short = short_visits(db, staff, today, (day, dated, given_on) => {
    not planning.is_full_notice(db.building.notice_days, max(dated, given_on else dated), day)
  })

  if short.is_empty() { return }

  (these, them) = if short.size == 1 { ("this visit", "it") } else { ("these visits", "them") }
  fail calls.invalid(
    "Nothing was saved. With {db.building.notice_days} days of notice, {these} wouldn't have full notice: {posted_visits.listed(short)}. Move or cancel {them} first."
  )
}

// ## Another zone

// Further east, it may already have been the next day when a notice was given.
pub fn check_nobody_rushed(db: State, staff: Staff, today: Date) {
  claim if succeeds {
    db.all_coming_notices(
      today,
      (day, dated, at) => is_as_good_as_dated(db.building, day, dated, at),
    )
  }

  // A notice that loses no day stands, even if it was already short. One with no time saved may
  // have been given as late as today.
  rushed = short_visits(db, staff, today, (day, dated, given_on) => {
    latest = given_on else today
    latest > dated and not planning.is_full_notice(db.building.notice_days, latest, day)
  })

  if rushed.first() is some((_, Visit { terms, .. })) {
    fail calls.invalid(
      "In that time zone, the visit for {terms.pipe_name} on {dates.long(terms.day)} wouldn't have full notice. Cancel it first, and post it again afterward."
    )
  }
}

// A notice that's in time by its date is in time by the zone's calendar too.
spec fn is_as_good_as_dated(settings: Building, day: Date, dated: Date, at: Moment?) -> Bool {
  if planning.is_full_notice(settings.notice_days, dated, day) {
    state.is_full_by(settings, day, dated, at)
  }
}

// Someone who moves in after a visit's day gets no notice of it. But further west, it may still be
// that day.
pub fn check_nobody_missed(db: State, today: Date) {
  claim succeeds == db.is_nobody_surprised(today)

  posted = posted_visits.ids(db)
  for done, visit_id in posted {
    invariant every id in posted[..done] { unannounced(db, id, today) is none }

    terms = unannounced(db, visit_id, today) else continue
    fail calls.invalid(
      "In that time zone, the visit for {terms.pipe_name} on {dates.long(terms.day)} isn't over, and a new tenant has no notice of it. Have it recorded or cancel it first."
    )
  }

  // Without these steps, the proof takes over a minute.
  prove every visit_id: Text { unannounced(db, visit_id, today) is none }
  prove every visit_id: Text, id: Text {
    if db.homes.row(id) is some(home) and db.is_coming_to(visit_id, home.apartment_id, today) {
      db.notices.row((id, visit_id)) is not none
    }
  }
}

// Returns the visit's terms if it's still to come, and a tenant has no notice of it.
fn unannounced(db: State, visit_id: Text, today: Date) -> Terms? {
  claim (result is not none) == any id: Text {
    db.homes.row(id) is some(home)
      and db.is_coming_to(visit_id, home.apartment_id, today)
      and db.notices.row((id, visit_id)) is none
  }

  Visit { terms, status } = try db.visits.get(visit_id)
  if status is not :posted or terms.day < today { return none }
  tenants = homes.tenants_in(db, terms.apartments)
  if tenants.all(id => db.notices.has((id, visit_id))) { none } else { terms }
}

// ## When notices were given

// The coming visits that have a notice which is short. The test is given the visit's day, the
// notice's date, and the day that it was given by the zone's calendar, if its time was saved.
fn short_visits(
  db: State,
  staff: Staff,
  today: Date,
  is_short: fn(Date, Date, Date?) -> Bool,
) -> List<(Text, Visit)> {
  claim if result.is_empty() {
    db.all_coming_notices(today, (day, dated, at) => passes(db.building, is_short, day, dated, at))
  }

  posted_visits.coming(db, today)
    .filter(((id, visit)) => has_short_notice(db, staff, id, visit.terms, is_short))
}

fn has_short_notice(
  db: State,
  staff: Staff,
  visit_id: Text,
  terms: Terms,
  is_short: fn(Date, Date, Date?) -> Bool,
) -> Bool {
  claim result
    or db.all_notices_of(
      visit_id,
      terms,
      (dated, at) => passes(db.building, is_short, terms.day, dated, at),
    )

  stamps(db, staff, visit_id, terms).any(stamp => {
    is_short(terms.day, stamp.dated, stamp.at.map(at => calendar.today(db.building, at)))
  })
}

spec fn passes(
  settings: Building,
  is_short: fn(Date, Date, Date?) -> Bool,
  day: Date,
  dated: Date,
  at: Moment?,
) -> Bool {
  moment = at else return not is_short(day, dated, none)
  calendar.try_today(settings, moment) is some(given_on) and not is_short(day, dated, given_on)
}

// When a notice was given. `at` is none if an earlier release saved it.
data Stamp { dated: Date, at: Moment? }

// The dates of the visit and of its additions count too, for those who were given a paper notice.
fn stamps(db: State, staff: Staff, visit_id: Text, terms: Terms) -> List<Stamp> {
  claim db.all_notices_of(visit_id, terms, (dated, at) => result.has(Stamp { dated, at }))

  homes.tenants_in(db, terms.apartments)
      .filter_map(id => access.answer(db, access.as_crew(staff), id, visit_id))
      .map(it => Stamp { dated: it.given_on else terms.posted_on, at: it.given_at })
    + terms.additions.map(it => Stamp { dated: it.added_on, at: it.added_at })
    + [Stamp { dated: terms.posted_on, at: terms.posted_at }]
}
