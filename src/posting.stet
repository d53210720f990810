// Posting a visit's date, moving it and canceling it.
import calls { Seen }
import time { Date }
import server/backend { Staff, Tx }
import ../share/building { Hours, Remark }
import ../share/dates
import ../share/planning { Planner }
import ./access
import ./apartments
import ./calendar
import ./completion
import ./days_off
import ./homes
import ./loads { Loads, of_visit }
import ./notice_mail
import ./notices
import ./pipes { Details }
import ./rows { Pipe, Terms, Visit }
import ./state { State }

// A pipe as a manager saw it when they chose a date. Tenants' days are left out, since a new mark
// only matters if it's on that date, which is tested afresh.
pub data SeenPipe { pipe_id: Text, details: Details, posted_id: Text? }

pub fn SeenPipe.new(db: State, pipe_id: Str, pipe: Pipe) -> SeenPipe {
  SeenPipe { pipe_id, details: Details(pipe), posted_id: db.posted_visit(pipe_id)?.0 }
}

// Posts a visit, in place of any that the pipe already has.
export mutation post(
  staff: Staff,
  edit db: State,
  edit tx: Tx,
  seen: Seen<SeenPipe>,
  day: Date,
  hours: Hours,
  message: Remark,
) {
  pipe_id = seen.value.pipe_id
  pipe = access.pipe(db, staff, pipe_id)
  seen.check_unchanged(SeenPipe(db, pipe_id, pipe))
  if pipe.completion is :complete(_) {
    fail calls.invalid("This pipe's check is already complete.")
  }

  today = calendar.today(db.building, tx.now)
  check_day(db, staff, pipe, today, day)

  if db.posted_visit(pipe_id) is some((earlier_id, earlier)) {
    if earlier.terms.day < today {
      fail calls.invalid(
        "The last visit hasn't been recorded. If it didn't take place, cancel it first."
      )
    }

    call_off(edit db, edit tx, earlier_id, earlier)
  }

  announce(
    edit db,
    edit tx,
    today,
    terms_for(pipe_id, Details(pipe), day, hours, message, today, tx.now),
  )
}

pub fn terms_for(
  pipe_id: Str,
  pipe: Details,
  day: Date,
  hours: Hours,
  message: Str,
  today: Date,
  now: Moment,
) -> Terms {
  Terms {
    pipe_id,
    pipe_name: pipe.name,
    place: pipe.place,
    apartments: pipe.apartments,
    day,
    hours,
    message,
    posted_on: today,
    posted_at: now,
  }
}

// Saves a visit that has passed its tests, and gives its notices.
fn announce(edit db: State, edit tx: Tx, today: Date, terms: Terms) {
  visit_id = tx.new_id()
  db.visits.insert(visit_id, Visit { terms })
  completion.note_posting(edit db, terms.pipe_id)
  tell_tenants(edit db, edit tx, today, visit_id, terms.apartments)
}

pub fn announce_all(edit db: State, edit tx: Tx, today: Date, all: [Terms]) {
  claim are_added(old db, db, all) and are_told_of_new_visits(old db, db, today)
  claim are_only_opened(old db, db)

  for done, terms in all {
    invariant are_added(old db, db, all[..done])
    invariant are_told_of_new_visits(old db, db, today)
    invariant are_only_opened(old db, db)

    announce(edit db, edit tx, today, terms)
  }
}

// Whether just these visits were posted, and no other changed.
spec fn are_added(before: State, after: State, all: [Terms]) -> Bool {
  after.visits.has_same_origin(before.visits)
    and (every terms in all {
      any id: Text {
        before.visits.row(id) is none and after.visits.row(id) == Visit { terms }
      }
    })
    and every id: Text {
      if before.visits.row(id) is none and after.visits.row(id) is some(visit) {
        visit.status is :posted and all.has(visit.terms)
      } else {
        identical(after.visits.row(id), before.visits.row(id))
      }
    }
}

// Whether the pipes are as they were, except that one with a visit may no longer be reopened.
spec fn are_only_opened(before: State, after: State) -> Bool {
  after.pipes.has_same_origin(before.pipes) and every id: Text {
    identical(after.pipes.row(id), before.pipes.row(id))
      or (before.pipes.row(id) is some(pipe)
        and identical(after.pipes.row(id), some(Pipe { ..pipe, completion: :open }))
        and any visit_id: Text { after.is_posted_for(visit_id, id) })
  }
}

spec fn are_told_of_new_visits(before: State, after: State, today: Date) -> Bool {
  notices.are_given(before, after, today, key => {
    before.visits.row(key.1) is none
      and after.visits.row(key.1) is some(visit)
      and after.homes.row(key.0) is some(home)
      and visit.terms.apartments.has(home.apartment_id)
  })
}

pub fn tell_tenants(
  edit db: State,
  edit tx: Tx,
  today: Date,
  visit_id: Text,
  apartment_ids: [Text],
) {
  claim notices.are_given(old db, db, today, key => {
    key.1 == visit_id and db.homes.row(key.0) is some(home) and apartment_ids.has(home.apartment_id)
  })

  tenants = homes.tenants_in(db, apartment_ids)
  owed = tenants.map(id => (copy id, copy visit_id))
  prove every key: (Text, Text) { owed.has(key) == (key.1 == visit_id and tenants.has(key.0)) }
  notices.give(edit db, edit tx, today, owed)
}

export mutation cancel(staff: Staff, edit db: State, edit tx: Tx, visit_id: Text) {
  visit = access.visit(db, access.as_crew(staff), visit_id)
  match visit.status {
    :posted => call_off(edit db, edit tx, visit_id, visit)
    :canceled => fail calls.invalid("That visit has already been canceled or moved.")
    :recorded(_) => fail calls.invalid("The technician has already recorded that visit.")
  }
}

fn call_off(edit db: State, edit tx: Tx, visit_id: Str, visit: Visit) {
  db.visits.put(visit_id, Visit { ..visit, status: :canceled })
  for tenant_id in homes.tenants_in(db, visit.terms.apartments) {
    notice_mail.queue(edit tx, tenant_id, visit_id, :canceled)
  }
}

pub fn planner_for(db: State, staff: Staff, loads: Loads, pipe: Pipe, today: Date) -> Planner {
  claim result.building == db.building and result.today == today
  claim every day: Date { result.marked.has(day) == db.is_marked(pipe.apartments, day) }
  claim every day: Date {
    result.allows(day) == is_postable(db, loads, pipe, today, day)
  }

  claim result.is_too_large() != state.are_within_limit(db.building, id => pipe.apartments.has(id))

  marked = pipe.apartments.flat_map(id => access.marked_days(db, staff, id))
  Planner {
    building: db.building,
    today,
    closed: days_off.closed_from(db, today),
    marked,
    door_count: of_visit(pipe.apartments),
    full: loads.without_room(db.building, pipe.apartments),
  }
}

// Whether a visit could be posted for a day, if the day had room.
pub spec fn is_suitable(db: State, apartments: [Text], today: Date, day: Date) -> Bool {
  db.building.notice_days < time.days_between(today, day) <= 365
    and db.building.workdays.has(day.weekday())
    and not db.is_closed(day)
    and not db.is_marked(apartments, day)
}

pub spec fn is_postable(db: State, loads: Loads, pipe: Pipe, today: Date, day: Date) -> Bool {
  is_suitable(db, pipe.apartments, today, day) and loads.has_room(db.building, pipe.apartments, day)
}

// The numbers of the apartments that a day doesn't suit.
pub fn objectors(db: State, staff: Staff, apartment_ids: [Text], day: Date) -> List<Text> {
  claim result.is_empty() == not db.is_marked(apartment_ids, day)

  ids = apartment_ids.filter(id => access.marked_days(db, staff, id).has(day))
  apartments.top_down(db, ids).map(id => apartments.door_of(db, id).label)
}

fn check_day(db: State, staff: Staff, pipe: Pipe, today: Date, day: Date) {
  // The store's rules would all hold if every day were refused, so this says when one is accepted.
  claim succeeds
    == (is_suitable(db, pipe.apartments, today, day) and db.has_room(pipe.apartments, day))

  loads = Loads(db)
  reason = objection(db, staff, loads, pipe, today, day) else return
  advice = match planner_for(db, staff, loads, pipe, today).earliest() {
    some(earliest) => " The earliest date is {dates.long(earliest)}."
    none => ""
  }

  fail calls.invalid("Nothing was posted: {reason}{advice}")
}

// Says why a visit can't be posted for a day, or returns none if it can.
pub fn objection(
  db: State,
  staff: Staff,
  loads: Loads,
  pipe: Pipe,
  today: Date,
  day: Date,
) -> Text? {
  claim (result is none) == is_postable(db, loads, pipe, today, day)

  verdict = planner_for(db, staff, loads, pipe, today).verdict(day)
  if verdict is :open { return none }

  reason = "{dates.long(day)} {verdict.text(objectors(db, staff, pipe.apartments, day))}."
  if verdict is :full and db.building.daily_limit is some(limit) {
    (load, overload) = (loads.of_day(day), loads.with_visit(day, Set.of(pipe.apartments)))
    return "{reason} Its load would go from {load} to {overload}, and the limit is {limit}."
  }

  reason
}
