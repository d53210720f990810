// How each pipe's check stands, for the manager.
import fields
import time { Date }
import extra/text_order
import server/backend { Now, Staff }
import ../share/building { Building }
import ../share/dates
import ../share/planning { Lateness, Obstacle, Planner }
import ./access
import ./apartments { Door }
import ./calendar
import ./days_off
import ./homes
import ./loads { Loads }
import ./plans { Miss }
import ./posting { SeenPipe }
import ./rows { Pipe }
import ./state { State }
import ./visits { FullVisit, Summary }

pub type Progress = needs_date | posted | unrecorded | complete

pub data Check {
  key id: Text,
  name: Text,
  doors: List<Door>,
  due: Date,
  progress: Progress,
  day: Date?,  // the suggested date, or else that of the visit that's posted or that completed it
  obstacle: Obstacle?,  // why there's no date to suggest
  lateness: Lateness?,
  objectors: List<Text>,  // the apartments that have marked the posted day since
  attempt: Int,
}

pub Check is fields.Fields

pub data Overview {
  today: Date,
  building: Text,
  is_zone_chosen: Bool,
  checks: List<Check>,
  crowded_out: List<Miss>,  // the checks that aren't flagged, but that a plan wouldn't do on time
}

// The checks that are still to do come first, by when they're due.
export query overview(staff: Staff, db: State, now: Now) -> Overview {
  // Every pipe is listed, with its true date and flag.
  claim if succeeds {
    result.checks.size == db.pipes.entries().size
      and (every (id, _) in db.pipes.entries() { result.checks.any(it => it.id == id) })
      and every check in result.checks { is_accurate(check, db, calendar.today(db.building, now)) }
  }

  claim if succeeds { result.is_zone_chosen == db.is_zone_chosen() }

  today = calendar.today(db.building, now)
  loads = Loads(db)
  checks = db.pipes.all().to_list().map(((id, pipe)) => standing(db, staff, loads, id, pipe, today))

  // With no limit, a plan gives each check the day that it's suggested anyway.
  misses = if db.building.daily_limit is none { [] } else { plans.misses(db, staff, loads, today) }

  Overview {
    today,
    building: db.building.name,
    is_zone_chosen: db.is_zone_chosen(),
    checks: checks.sorted_by(
      it => (it.progress is :complete, it.due, text_order.sort_key(it.name))
    ),
    crowded_out: misses.filter(
      miss => checks.any(it => it.id == miss.pipe_id and it.lateness is none)
    ),
  }
}

pub data ApartmentDays {
  key id: Text,
  label: Text,
  tenants: Text,
  needs_paper: Bool,
  marked: List<Date>,
}

pub data CheckPage {
  today: Date,
  building: Building,
  is_zone_chosen: Bool,
  check: Check,
  seen: SeenPipe,
  rows: List<ApartmentDays>,  // from the top floor down
  closed: List<Date>,
  full: List<Date>,  // the days whose other visits leave no room for it
  posted: FullVisit?,
  completed_by: Text?,
  history: List<Summary>,  // the newest first
}

export query one(staff: Staff, db: State, now: Now, id: Text) -> CheckPage {
  claim if succeeds {
    result.check.id == id and is_accurate(result.check, db, calendar.today(db.building, now))
  }

  // The page draws its grid of days from these.
  claim if succeeds {
    result.today == calendar.today(db.building, now)
      and result.building == db.building
      and db.pipes.row(id) is some(saved)
      and (every door in saved.apartments { result.rows.any(row => row.id == door) })
      and every row in result.rows {
        saved.apartments.has(row.id) and has_its_marks(row, db, result.today)
      }
  }

  claim if succeeds {
    db.pipes.row(id) is some(saved) and every day: Date {
      result.closed.has(day) == (day >= result.today and db.is_closed(day))
        and if result.full.has(day) { not db.has_room(saved.apartments, day) }
    }
  }

  claim if succeeds { result.is_zone_chosen == db.is_zone_chosen() }

  (pipe, today) = (access.pipe(db, staff, id), calendar.today(db.building, now))
  over = access.visits_to(db, staff, id).filter(((_, visit)) => visit.status is not :posted)
  loads = Loads(db)
  CheckPage {
    today,
    building: db.building,
    is_zone_chosen: db.is_zone_chosen(),
    check: standing(db, staff, loads, id, pipe, today),
    seen: SeenPipe(db, id, pipe),
    rows: apartments.top_down(db, pipe.apartments).map(it => apartment_days(db, staff, it, today)),
    closed: days_off.closed_from(db, today),
    full: loads.without_room(db.building, pipe.apartments),
    posted: db.posted_visit(id).map(
      ((visit_id, visit)) => visits.in_full(db, access.as_crew(staff), visit_id, visit, today)
    ),
    completed_by: if pipe.completion is :complete(visit_id) { visit_id } else { none },
    history: over.reversed().map(((visit_id, visit)) => visits.summary(db, visit_id, visit, today)),
  }
}

fn apartment_days(db: State, staff: Staff, id: Text, today: Date) -> ApartmentDays {
  claim result.id == id and has_its_marks(result, db, today)

  ApartmentDays {
    id,
    label: apartments.door_of(db, id).label,
    tenants: homes.names_in(db, id).join(", "),
    needs_paper: homes.needs_paper(db, id),
    marked: access.marked_days(db, staff, id).filter(day => day >= today).sorted(),
  }
}

fn standing(db: State, staff: Staff, loads: Loads, id: Str, pipe: Pipe, today: Date) -> Check {
  proved require db.pipes.row(id) == pipe and loads.are_those_of(db)
  claim if succeeds { result.id == id and is_accurate(result, db, today) }

  planner = posting.planner_for(db, staff, loads, pipe, today)
  prove every day: Date {
    loads.has_room(db.building, pipe.apartments, day) == db.has_room(pipe.apartments, day)
  }

  prove every day: Date { planner.allows(day) == is_open(day, db, pipe, today) }
  posted_day = db.posted_visit(id)?.1.terms.day
  (progress, day) = progress_of(db, staff, pipe, posted_day, planner)
  Check {
    id,
    name: pipe.name,
    doors: apartments.top_down(db, pipe.apartments).map(it => apartments.door_of(db, it)),
    due: pipe.due,
    progress,
    day,
    obstacle: if day is none { planner.obstacle(dates.horizon(today)) } else { none },
    lateness: if progress is :complete { none } else { planner.lateness(pipe.due, posted_day) },
    objectors: if progress is :posted and day is some(coming) {
      posting.objectors(db, staff, pipe.apartments, coming)
    } else {
      []
    },
    attempt: attempt_number(db, staff, id),
  }
}

fn progress_of(
  db: State,
  staff: Staff,
  pipe: Pipe,
  posted_day: Date?,
  planner: Planner,
) -> (Progress, Date?) {
  if pipe.completion is :complete(visit_id) {
    return (:complete, access.visit(db, access.as_crew(staff), visit_id).terms.day)
  }

  day = posted_day else return (:needs_date, planner.earliest())
  (if day < planner.today { :unrecorded } else { :posted }, day)
}

// Each visit at which a door stayed shut is an attempt, until one gets in everywhere.
fn attempt_number(db: State, staff: Staff, pipe_id: Str) -> Int {
  var attempt = 1
  for (_, visit) in access.visits_to(db, staff, pipe_id) {
    if visit.status is :recorded(report) {
      attempt = if report.entered_all(visit.terms.apartments) { 1 } else { attempt + 1 }
    }
  }

  attempt
}

// ## What the manager has to be shown
// These go by the saved rows, and share nothing with the planner.

spec fn is_accurate(check: Check, db: State, today: Date) -> Bool {
  pipe = db.pipes.row(check.id) else return false
  if check.due != pipe.due { return false }
  if check.progress is not :posted and not check.objectors.is_empty() { return false }
  if pipe.completion is :complete(_) {
    return check.progress is :complete and check.lateness is none
  }

  match check.progress {
    :complete => false
    :needs_date => (every id: Text { not db.is_posted_for(id, check.id) })
      and is_earliest(check.day, db, pipe, today)
      and (check.lateness is not none) == is_out_of_days(db, pipe, today)
    :posted | :unrecorded => check.day is some(day)
      and (any id: Text {
        db.is_posted_for(id, check.id) and db.visits.row(id)?.terms.day == day
      })
      and (check.progress is :unrecorded) == (day < today)
      and (check.lateness is not none) == (pipe.due < today or pipe.due < day)
      and check.objectors.is_empty() == (day < today or not db.is_marked(pipe.apartments, day))
  }
}

spec fn is_earliest(suggested: Date?, db: State, pipe: Pipe, today: Date) -> Bool {
  (if suggested is some(day) { is_open(day, db, pipe, today) }) and every day: Date {
    if is_open(day, db, pipe, today) { suggested is some(first) and first <= day }
  }
}

// A check that's due over a year from now can wait for the days that aren't open yet, unless
// it's too large for any day.
spec fn is_out_of_days(db: State, pipe: Pipe, today: Date) -> Bool {
  (time.days_between(today, pipe.due) <= 365
      or not state.are_within_limit(db.building, id => pipe.apartments.has(id)))
    and every day: Date { day > pipe.due or not is_open(day, db, pipe, today) }
}

spec fn is_open(day: Date, db: State, pipe: Pipe, today: Date) -> Bool {
  db.building.notice_days < time.days_between(today, day) <= 365
    and db.building.workdays.has(day.weekday())
    and not db.is_closed(day)
    and not db.is_marked(pipe.apartments, day)
    and db.has_room(pipe.apartments, day)
}

spec fn has_its_marks(row: ApartmentDays, db: State, today: Date) -> Bool {
  every day: Date {
    row.marked.has(day) == (day >= today and db.is_marked([row.id], day))
  }
}
