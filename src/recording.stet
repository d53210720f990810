// Recording which doors opened, which is the only way to complete a check.
import calls
import server/backend { Tx, User }
import ../share/building { Remark }
import ../share/dates
import ../share/doors { Outcome }
import ../share/roles { Role }
import ./access
import ./apartments
import ./calendar
import ./completion
import ./rows { DoorResult, Report, Visit }
import ./state { State }

// What a technician fills in. A door's outcome is none until they've been to it.
pub data Sheet { doors: List<Line>, note: Remark = "" }
pub data Line { key apartment_id: Text, outcome: Outcome? }

// Returns whether that completed the check.
export mutation record(
  user: User,
  edit db: State,
  edit tx: Tx,
  visit_id: Text,
  sheet: Sheet,
) -> Bool {
  // The store's rules would hold if every record were refused, or saved with the wrong outcomes.
  claim succeeds == old is_ready(db, tx, visit_id, sheet)
  claim if succeeds {
    db.visits.row(visit_id) is some(saved)
      and saved.status is :recorded(found)
      and sheet.is_copied_in(found.doors)
      and db.pipes.row(saved.terms.pipe_id) is some(its_pipe)
      and result == found.entered_all(its_pipe.apartments)
  }

  visit = access.visit_to_record(db, tx.role, visit_id)
  match visit.status {
    :posted => {}
    :canceled => fail calls.invalid("The manager has canceled this visit, so it can't be recorded.")
    :recorded(_) => fail calls.invalid("This visit has already been recorded.")
  }

  if calendar.today(db.building, tx.now) < visit.terms.day {
    fail calls.invalid("This visit isn't until {dates.long(visit.terms.day)}.")
  }

  report = Report {
    doors: results(db, visit.terms.apartments, sheet),
    note: sheet.note,
    technician_id: user.id,
  }

  db.visits.put(visit_id, Visit { terms: visit.terms, status: :recorded(report) })
  completion.note_record(edit db, visit.terms.pipe_id, visit_id, report)
}

// Whether a technician has an outcome for each door of a posted visit whose day has come.
spec fn is_ready(db: State, tx: Tx, visit_id: Str, sheet: Sheet) -> Bool {
  tx.role == Role.technician.rank
    and db.visits.row(visit_id) is some(visit)
    and visit.status is :posted
    and visit.terms.day <= calendar.today(db.building, tx.now)
    and sheet.doors.map(line => line.apartment_id).sorted() == visit.terms.apartments.sorted()
    and sheet.doors.all(line => line.outcome is not none)
}

spec fn Sheet.is_copied_in(self, doors: [DoorResult]) -> Bool {
  doors.map(it => Line { apartment_id: it.apartment_id, outcome: it.outcome }) == @doors
}

fn results(db: State, apartment_ids: [Text], sheet: Sheet) -> List<DoorResult> {
  if sheet.doors.map(line => line.apartment_id).sorted() != apartment_ids.sorted() {
    fail calls.invalid("Those aren't this visit's doors. Reload the page, and try again.")
  }

  sheet.doors.map(line => DoorResult {
    apartment_id: line.apartment_id,
    outcome: line.outcome else fail calls.invalid(
      "Say what happened at {apartments.door_of(db, line.apartment_id).label}."
    ),
  })
}
