// The pipes, which a manager lists with their apartments and the day that each check is due.
import calls { Edit, Seen }
import time { Date }
import unicode
import server/backend { Staff, Tx }
import ../share/building { Name, Remark }
import ../share/dates
import ./access
import ./additions
import ./calendar
import ./completion
import ./notice_mail
import ./notices
import ./rows { Pipe }
import ./state { State }

pub type ApartmentIds = rows.ApartmentIds

pub data Details { name: Name, place: Remark = "", apartments: ApartmentIds, due: Date }

pub fn Details.new(pipe: Pipe) -> Details {
  Details { name: pipe.name, place: pipe.place, apartments: pipe.apartments, due: pipe.due }
}

export query details(staff: Staff, db: State, id: Text) -> Details {
  Details(access.pipe(db, staff, id))
}

// The day of the visit that an added apartment would join, if the pipe has one posted.
export query posted_day(staff: Staff, db: State, id: Text) -> Date? {
  _ = access.pipe(db, staff, id)
  db.posted_visit(id)?.1.terms.day
}

// If the check is complete, the apartments that an edit can tick without reopening it.
export query covered_apartments(staff: Staff, db: State, id: Text) -> List<Text>? {
  completion.covered_apartments(db, id, access.pipe(db, staff, id))
}

export mutation add(staff: Staff, edit db: State, edit tx: Tx, details: Details) -> Text {
  id = tx.new_id()
  check(db, staff, id, details)
  Details { name, place, apartments, due } = details
  db.pipes.insert(id, Pipe { name, place, apartments, due })
  id
}

export mutation update(
  staff: Staff,
  edit db: State,
  edit tx: Tx,
  id: Text,
  change: Edit<Details>,
) -> Details {
  // Whoever held a notice still does, with their answer on it.
  claim if succeeds {
    every key: (Text, Text) {
      (old db).notices.row(key) is none or identical(db.notices.row(key), (old db).notices.row(key))
    }
  }

  // Notices go to just the tenants of the apartments that join the pipe's visit.
  claim if succeeds and (old db).are_pipes_covered() {
    notices.are_given(old db, db, calendar.today(db.building, tx.now), key => {
      (old db).is_posted_for(key.1, id)
        and (old db).visits.row(key.1) is some(visit)
        and db.homes.row(key.0) is some(home)
        and result.apartments.has(home.apartment_id)
        and not visit.terms.apartments.has(home.apartment_id)
    })
  }

  // Each of those is a fresh one, for its tenant's own door and with full notice.
  claim if succeeds {
    every key: (Text, Text) {
      identical(db.notices.row(key), (old db).notices.row(key))
        or (db.may_be_told(key, tx.now)
          and db.has_fresh_notice(key, calendar.today(db.building, tx.now)))
    }
  }

  // Nobody who was already on that visit is mailed.
  claim before notice_mail.queue(tenant_id: told) {
    (old db).posted_visit(id) is some((_, visit))
      and (old db).homes.row(told) is some(home)
      and not visit.terms.apartments.has(home.apartment_id)
  }

  // That visit isn't canceled or replaced, and no other changes.
  claim if succeeds {
    every visit_id: Text {
      if (old db).is_posted_for(visit_id, id) {
        db.is_posted_for(visit_id, id)
      } else {
        db.visits.row(visit_id) == (old db).visits.row(visit_id)
      }
    }
  }

  saved = access.pipe(db, staff, id)
  edited = change.over(Details(saved))
  check(db, staff, id, edited)
  Details { name, place, due, .. } = edited

  // Clearing a box and ticking it again only changes the list's order.
  is_same_list = edited.apartments.sorted() == saved.apartments.sorted()
  apartments = if is_same_list { copy saved.apartments } else { copy edited.apartments }

  pipe = completion.after_edit(db, id, saved, Pipe { name, place, apartments, due })

  if not is_same_list and db.posted_visit(id) is some((visit_id, visit)) {
    additions.extend_visit(edit db, edit tx, staff, visit_id, visit, apartments)
  }

  db.pipes.put(id, pipe)
  Details(pipe)
}

// Starts a pipe's next check, once the visit `completed_by` has completed its last.
export mutation plan_next(
  staff: Staff,
  edit db: State,
  edit tx: Tx,
  id: Text,
  completed_by: Text,
  due: Date,
) {
  pipe = completion.with_next_check(access.pipe(db, staff, id), completed_by, due)
  if due < calendar.today(db.building, tx.now) {
    fail calls.invalid("That day has already passed.", field: "due")
  }

  db.pipes.put(id, pipe)
}

export mutation remove(staff: Staff, edit db: State, id: Text, seen: Seen<Details>) {
  seen.check_unchanged(Details(access.pipe(db, staff, id)))
  check_may_remove(db, id)
  db.pipes.remove(id)
}

fn check_may_remove(db: State, id: Str) {
  if db.posted_visit(id) is some((_, visit)) {
    fail calls.invalid(
      "This pipe has a visit posted for {dates.long(visit.terms.day)}. Cancel that before you remove it."
    )
  }
}

fn check(db: State, staff: Staff, id: Str, details: Details) {
  for apartment_id in details.apartments { _ = access.apartment(db, staff, apartment_id) }
  if Set.of(details.apartments).size < details.apartments.size {
    fail calls.invalid("An apartment is listed twice.")
  }

  namesake = db.pipes.find(it => it.name, unicode.name_key(details.name))
  if namesake is some((other_id, other)) and other_id != id {
    fail calls.invalid("There's already a pipe called {other.name}.")
  }
}
