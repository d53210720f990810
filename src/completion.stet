// When a pipe's check is complete, reopened or open for good. Nothing else changes that.
//
// - An open check is complete once one visit enters all of its apartments, and in no other way.
// - An apartment that this visit didn't enter reopens it, until that's taken off again.
// - It's open for good once the next check is planned, its due date changes or another visit is
//   posted.
import calls
import time { Date }
import ./rows { Pipe, Report }
import ./state { State }

// Returns whether the visit completed the check.
pub fn note_record(edit db: State, pipe_id: Str, visit_id: Str, report: Report) -> Bool {
  pipe = db.pipes.get(pipe_id) else panic("a posted visit's pipe isn't removed")
  if not report.entered_all(pipe.apartments) { return false }
  db.pipes.put(pipe_id, Pipe { ..pipe, completion: :complete(visit_id) })
  true
}

// Call this when a visit is posted. Canceling that doesn't bring the last one back.
pub fn note_posting(edit db: State, pipe_id: Str) {
  if db.pipes.get(pipe_id) is some(pipe) and pipe.completion is :reopened(_) {
    db.pipes.put(pipe_id, Pipe { ..pipe, completion: :open })
  }
}

// Gives an edited pipe the completion that it's left with.
pub fn after_edit(db: State, pipe_id: Str, saved: Pipe, edited: Pipe) -> Pipe {
  claim if succeeds { result == Pipe { ..edited, completion: result.completion } }

  (visit_id, report) = completing_visit(db, pipe_id, saved)
    else return Pipe { ..edited, completion: :open }
  is_all_entered = report.entered_all(edited.apartments)
  if edited.due != saved.due and saved.completion is :complete(_) and is_all_entered {
    fail calls.invalid(
      `Nothing was saved. This check is complete, so its due date can't change. To start the next check, use "Plan it" on the pipe's screen.`
    )
  }

  Pipe {
    ..edited,
    completion: if edited.due != saved.due {
      :open
    } else if is_all_entered {
      :complete(visit_id)
    } else {
      :reopened(visit_id)
    },
  }
}

// Gives a pipe its next check, once the visit `completed_by` has completed its last.
pub fn with_next_check(pipe: Pipe, completed_by: Str, due: Date) -> Pipe {
  if pipe.completion != :complete(completed_by) {
    fail calls.invalid("This pipe already has a check under way.")
  }

  Pipe { ..pipe, due, completion: :open }
}

// If the check is complete, the apartments that its pipe can have without reopening it.
pub fn covered_apartments(db: State, pipe_id: Str, pipe: Pipe) -> List<Text>? {
  if pipe.completion is not :complete(_) { return none }
  (_, report) = try completing_visit(db, pipe_id, pipe)
  report.doors.filter(it => it.outcome is :entered).map(it => it.apartment_id)
}

// The id and the report of the visit that completed the check, unless that's open for good.
fn completing_visit(db: State, pipe_id: Str, pipe: Pipe) -> (Text, Report)? {
  claim every id: Text, found: Report {
    (result == (id, found)) == db.still_counts(pipe_id, pipe, id, found)
  }

  (:complete(visit_id) | :reopened(visit_id)) = pipe.completion else return none
  visit = try db.visits.get(visit_id)
  :recorded(report) = visit.status else return none

  // An earlier release left a check `reopened` when it posted another visit, whose id is greater.
  // `Pipe.upgrade` can't mend that, since it doesn't see the visits.
  is_latest = db.visits.all_with_key(it => it.pipe, pipe_id).keys().all(id => id <= visit_id)
  if is_latest and visit.terms.pipe_id == pipe_id { (visit_id, report) } else { none }
}
