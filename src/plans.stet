// One plan for all the checks that need a date.
import time { Date }
import extra/text_order
import server/backend { Now, Staff }
import ../share/building { Building }
import ../share/dates
import ../share/planning { Obstacle }
import ./access
import ./calendar
import ./loads { Loads }
import ./pipes { Details }
import ./posting
import ./rows { Pipe }
import ./state { State }

const usual_days_ahead = 60

// One check of a plan, and the day that it gets.
pub data Entry {
  key pipe_id: Text,
  details: Details,
  day: Date?,
  obstacle: Obstacle?,  // why it gets no day
}

pub data DayLoad { day: Date, load: Int }
pub data LeftOut { key pipe_id: Text, name: Text, due: Date }

pub data Plan {
  building: Building,
  due_by: Date,
  entries: List<Entry>,  // in the order that they were taken
  days: List<DayLoad>,   // those that an entry has, in order
  left_out: List<LeftOut>,
}

// Plans the checks that are due by a day, apart from the pipes that are left out.
export query draft(staff: Staff, db: State, now: Now, due_by: Date?, left_out: List<Text>) -> Plan {
  today = calendar.today(db.building, now)
  last_due = due_by else dates.plus(today, usual_days_ahead)
  (waiting, unwanted) = (needing_dates(db, last_due), Set.of(left_out))
  var loads = Loads(db)
  entries = arrange(db, staff, edit loads, waiting.filter(((id, _)) => not unwanted.has(id)), today)
  days = Set.of(entries.filter_map(it => it.day)).keys().sorted()
  Plan {
    building: db.building,
    due_by: last_due,
    entries,
    days: days.map(day => DayLoad { day, load: loads.of_day(day) }),
    left_out: waiting
      .filter(((id, _)) => unwanted.has(id))
      .map(((id, pipe)) => LeftOut { pipe_id: id, name: pipe.name, due: pipe.due }),
  }
}

// A check that a plan would make late. `day` is none if it would get no day at all.
pub data Miss { key pipe_id: Text, day: Date? }

// The checks that would miss their due dates in a plan of all those due within a year.
pub fn misses(db: State, staff: Staff, take loads: Loads, today: Date) -> List<Miss> {
  arrange(db, staff, edit loads, needing_dates(db, dates.horizon(today)), today)
    .filter(it => not (it.day is some(day) and day <= it.details.due))
    .map(it => Miss { pipe_id: it.pipe_id, day: it.day })
}

// By due date and then by name, as on the overview.
fn needing_dates(db: State, due_by: Date) -> List<(Text, Pipe)> {
  db.pipes.all()
    .to_list()
    .filter(((id, pipe)) => pipe.due <= due_by and needs_date(db, id, pipe))
    .sorted_by(((_, pipe)) => (pipe.due, text_order.sort_key(pipe.name)))
}

fn needs_date(db: State, id: Str, pipe: Pipe) -> Bool {
  pipe.completed_by is none and db.posted_visit(id) is none
}

// Gives each pipe the earliest day that could be posted if those before it had been.
fn arrange(
  db: State,
  staff: Staff,
  edit loads: Loads,
  waiting: [(Text, Pipe)],
  today: Date,
) -> List<Entry> {
  var entries = List<Entry>()
  for (id, pipe) in waiting {
    planner = posting.planner_for(db, staff, loads, pipe, today)
    day = planner.earliest()
    if day is some(found) { loads.add(found, pipe.apartments) }
    entries.push(Entry {
      pipe_id: id,
      details: Details(pipe),
      day,
      obstacle: if day is none { planner.obstacle(dates.horizon(today)) } else { none },
    })
  }

  entries
}
