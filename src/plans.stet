// One plan for all the checks that need a date.
import calls
import time { Date }
import extra/text_order
import server/backend { Now, Staff, Tx }
import ../share/building { Building, Hours, Remark }
import ../share/dates
import ../share/planning { Obstacle }
import ./access
import ./apartments
import ./calendar
import ./homes
import ./loads { Loads }
import ./pipes { Details }
import ./posting
import ./rows { Pipe }
import ./state { State }

const usual_days_ahead = 60

// One check of a plan, and the day that it gets. The page sends these back to post the plan.
pub data Entry {
  key pipe_id: Text,
  details: Details,
  visit_count: Int,  // how many visits the pipe has ever had, which tells if it's posted meanwhile
  day: Date?,
  obstacle: Obstacle?,  // why it gets no day
}

pub data DayLoad { day: Date, load: Int }
pub data LeftOut { key pipe_id: Text, name: Text, due: Date }
pub data Unreached { key apartment_id: Text, label: Text }

pub data Plan {
  building: Building,
  due_by: Date,
  entries: List<Entry>,  // in the order that they were taken
  days: List<DayLoad>,   // those that an entry has, in order
  left_out: List<LeftOut>,
  unreached: List<Unreached>,  // the building's apartments that have no tenant in the app
}

// Plans the checks that are due by a day, apart from the pipes that are left out.
export query draft(staff: Staff, db: State, now: Now, due_by: Date?, left_out: List<Text>) -> Plan {
  today = calendar.today(db.building, now)
  last_due = due_by else dates.plus(today, usual_days_ahead)
  (waiting, unwanted) = (needing_dates(db, last_due), Set.of(left_out))
  var loads = Loads(db)
  entries = arrange(db, staff, edit loads, waiting.filter(((id, _)) => not unwanted.has(id)), today)
  days = Set.of(entries.filter_map(it => it.day)).keys().sorted()
  empty = db.apartments.all().keys().filter(id => homes.tenants_of(db, id).is_empty())
  Plan {
    building: db.building,
    due_by: last_due,
    entries,
    days: days.map(day => DayLoad { day, load: loads.of_day(day) }),
    left_out: waiting
      .filter(((id, _)) => unwanted.has(id))
      .map(((id, pipe)) => LeftOut { pipe_id: id, name: pipe.name, due: pipe.due }),
    unreached: apartments.top_down(db, empty)
      .map(id => Unreached { apartment_id: id, label: apartments.door_of(db, id).label }),
  }
}

// A check that a plan would make late. `day` is none if it would get no day at all.
pub data Miss { key pipe_id: Text, day: Date? }

// The checks that would miss their due dates in a plan of all those due within a year.
pub fn misses(db: State, staff: Staff, take loads: Loads, today: Date) -> List<Miss> {
  arrange(db, staff, edit loads, needing_dates(db, dates.horizon(today)), today)
    .filter(it => not (it.day is some(day) and day <= it.details.due))
    .map(it => Miss { pipe_id: it.pipe_id, day: it.day })
}

// By due date and then by name, as on the overview.
fn needing_dates(db: State, due_by: Date) -> List<(Text, Pipe)> {
  db.pipes.all()
    .to_list()
    .filter(((id, pipe)) => pipe.due <= due_by and needs_date(db, id, pipe))
    .sorted_by(((_, pipe)) => (pipe.due, text_order.sort_key(pipe.name)))
}

fn needs_date(db: State, id: Str, pipe: Pipe) -> Bool {
  pipe.completed_by is none and db.posted_visit(id) is none
}

fn visit_count(db: State, id: Str) -> Int { db.visits.count_by(it => it.pipe, id) }

// Gives each pipe the earliest day that could be posted if those before it had been.
fn arrange(
  db: State,
  staff: Staff,
  edit loads: Loads,
  waiting: [(Text, Pipe)],
  today: Date,
) -> List<Entry> {
  var entries = List<Entry>()
  for (id, pipe) in waiting {
    planner = posting.planner_for(db, staff, loads, pipe, today)
    day = planner.earliest()
    if day is some(found) { loads.add(found, pipe.apartments) }
    entries.push(Entry {
      pipe_id: id,
      details: Details(pipe),
      visit_count: visit_count(db, id),
      day,
      obstacle: if day is none { planner.obstacle(dates.horizon(today)) } else { none },
    })
  }

  entries
}

// ## Posting

// Posts each entry that has a day, on that day, or else none of them.
export mutation post(
  staff: Staff,
  edit db: State,
  edit tx: Tx,
  entries: List<Entry>,
  hours: Hours,
  message: Remark,
) {
  if entries.all(it => it.day is none) { fail calls.invalid("This plan has nothing to post.") }
  if Set.of(entries.map(it => it.pipe_id)).size < entries.size {
    fail calls.invalid("A pipe is listed twice.")
  }

  today = calendar.today(db.building, tx.now)
  check_still_possible(db, staff, entries, today)
  for entry in entries {
    day = entry.day else continue
    pipe = access.pipe(db, staff, entry.pipe_id)
    posting.announce(edit db, edit tx, today, entry.pipe_id, pipe, day, hours, message)
  }
}

// This tests the days that were shown, and doesn't plan again, so other changes don't stop it.
fn check_still_possible(db: State, staff: Staff, entries: [Entry], today: Date) {
  var loads = Loads(db), reasons = List<Text>()
  for entry in entries {
    if objection(db, staff, loads, entry, today) is some(reason) {
      reasons.push("{entry.details.name}: {reason}")
    } else if entry.day is some(day) {
      loads.add(day, entry.details.apartments)
    }
  }

  if not reasons.is_empty() {
    fail calls.invalid("Nothing was posted. {reasons.join(" ")}").with_code("stale-plan")
  }
}

fn objection(db: State, staff: Staff, loads: Loads, entry: Entry, today: Date) -> Text? {
  pipe = db.pipes.get(entry.pipe_id) else return "It has been removed."
  if not needs_date(db, entry.pipe_id, pipe)
      or visit_count(db, entry.pipe_id) != entry.visit_count {
    return "It has been posted since the plan was made."
  }

  if Details(pipe) != entry.details { return "It has been changed since the plan was made." }
  posting.objection(db, staff, loads, pipe, today, try entry.day)
}
