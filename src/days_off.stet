// The days on which the technician doesn't work, which a manager closes and reopens.
import calls
import time { Date }
import server/backend { Now, Staff, Tx }
import ../share/dates
import ./calendar
import ./office
import ./state { State }

export query list(_: Staff, db: State, now: Now) -> List<Date> {
  closed_from(db, calendar.today(db.building, now))
}

// The earliest comes first.
pub fn closed_from(db: State, today: Date) -> List<Date> {
  claim every day: Date { result.has(day) == (day >= today and db.is_closed(day)) }

  db.days_off.all().keys().filter(day => day >= today)
}

// Closes or reopens every day from `first` through `last`.
export mutation set(
  _: Staff,
  edit db: State,
  edit tx: Tx,
  first: Date,
  last: Date,
  is_closed: Bool,
) {
  claim if succeeds {
    every day: Date {
      db.is_closed(day) == if first <= day <= last { is_closed } else { (old db).is_closed(day) }
    }
  }

  today = calendar.today(db.building, tx.now)
  if last < first {
    fail calls.invalid("The last day can't be before the first.")
  }

  if first < today {
    fail calls.invalid("{dates.long(first)} has already passed.")
  }

  if last > dates.horizon(today) {
    fail calls.invalid("Days can be closed or reopened up to a year ahead.")
  }

  if is_closed { check_nothing_posted(db, first, last) }
  span = first.through(last)
  for done, day in span {
    invariant db.days_off.has_same_origin(old db.days_off) and every it: Date {
      db.is_closed(it) == if span[..done].has(it) { is_closed } else { (old db).is_closed(it) }
    }

    if is_closed { db.days_off.put(day, ()) } else { db.days_off.remove(day) }
  }
}

fn check_nothing_posted(db: State, first: Date, last: Date) {
  posted = office.coming_visits(db, first).filter(((_, visit)) => visit.terms.day <= last)
  if posted.is_empty() { return }

  (these, them) = if posted.size == 1 {
    ("This visit is", "it")
  } else {
    ("These visits are", "them")
  }

  fail calls.invalid(
    "Nothing was closed. {these} posted: {office.listed(posted)}. Move or cancel {them} first."
  )
}
