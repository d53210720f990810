// The days on which the technician doesn't work, which a manager closes and reopens.
import calls
import time { Date }
import server/backend { Now, Staff, Tx }
import ./calendar
import ./posted_visits
import ./state { State }

export query list(_: Staff, db: State, now: Now) -> List<Date> {
  closed_from(db, calendar.today(db.building, now))
}

// The earliest comes first.
pub fn closed_from(db: State, today: Date) -> List<Date> {
  claim every day: Date { result.has(day) == (day >= today and db.is_closed(day)) }

  db.days_off.all().keys().filter(day => day >= today)
}

// Closes or reopens every day from `first` through `last`.
export mutation set(
  _: Staff,
  edit db: State,
  edit tx: Tx,
  first: Date,
  last: Date,
  is_closed: Bool,
) {
  claim if succeeds {
    every day: Date {
      db.is_closed(day) == if first <= day <= last { is_closed } else { (old db).is_closed(day) }
    }
  }

  calendar.check_span(first, last, calendar.today(db.building, tx.now), verb: "closed or reopened")
  if is_closed { check_may_close(db, first, last) }
  span = first.through(last)
  for done, day in span {
    invariant db.days_off.has_same_origin(old db.days_off) and every it: Date {
      db.is_closed(it) == if span[..done].has(it) { is_closed } else { (old db).is_closed(it) }
    }

    if is_closed { db.days_off.put(day, ()) } else { db.days_off.remove(day) }
  }
}

fn check_may_close(db: State, first: Date, last: Date) {
  posted = posted_visits.matching(db, terms => first <= terms.day <= last)
  if posted.is_empty() { return }

  (these, them) = if posted.size == 1 {
    ("This visit is", "it")
  } else {
    ("These visits are", "them")
  }

  fail calls.invalid(
    "Nothing was closed. {these} posted: {posted_visits.listed(posted)}. Move or cancel {them} first."
  )
}
