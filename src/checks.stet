// How each pipe's check stands, for the manager.
import fields
import time { Date }
import extra/text_order
import server/backend { Now, Staff }
import ../share/building { Building }
import ../share/planning { Lateness, Planner }
import ./access
import ./apartments { Door }
import ./calendar
import ./homes
import ./posting { Plan }
import ./rows { Pipe }
import ./state { State }
import ./visits { FullVisit, Summary }

pub type Progress = needs_date | posted | unrecorded | complete

pub data Check {
  key id: Text,
  name: Text,
  doors: List<Door>,
  due: Date,
  progress: Progress,
  day: Date?,  // the suggested date, or else that of the visit that's posted or that completed it
  lateness: Lateness?,
  objectors: List<Text>,  // the apartments that have marked the posted day since
  attempt: Int,
}

pub Check is fields.Fields

pub data Overview { today: Date, building: Text, has_settings: Bool, checks: List<Check> }

// The checks that are still to do come first, by when they're due.
export query overview(staff: Staff, db: State, now: Now) -> Overview {
  today = calendar.today(db.building, now)
  checks = db.pipes.all().to_list().map(((id, pipe)) => {
    standing(db, staff, id, pipe, posting.planner_for(db, staff, pipe, today))
  })

  Overview {
    today,
    building: db.building.name,
    has_settings: db.building != Building {},
    checks: checks.sorted_by(
      it => (it.progress is :complete, it.due, text_order.sort_key(it.name))
    ),
  }
}

pub data ApartmentDays { key id: Text, label: Text, tenants: Text, marked: List<Date> }

pub data CheckPage {
  today: Date,
  building: Building,
  check: Check,
  plan: Plan,
  rows: List<ApartmentDays>,  // from the top floor down
  posted: FullVisit?,
  completed_by: Text?,
  history: List<Summary>,  // the newest first
}

export query one(staff: Staff, db: State, now: Now, id: Text) -> CheckPage {
  (pipe, today) = (access.pipe(db, staff, id), calendar.today(db.building, now))
  over = access.visits_to(db, staff, id).filter(((_, visit)) => visit.status is not :posted)
  CheckPage {
    today,
    building: db.building,
    check: standing(db, staff, id, pipe, posting.planner_for(db, staff, pipe, today)),
    plan: Plan(db, id, pipe),
    rows: apartments.top_down(db, pipe.apartments).map(it => apartment_days(db, staff, it, today)),
    posted: db.posted_visit(id).map(
      ((visit_id, visit)) => visits.in_full(db, access.as_crew(staff), visit_id, visit, today)
    ),
    completed_by: pipe.completed_by,
    history: over.reversed().map(((visit_id, visit)) => visits.summary(db, visit_id, visit, today)),
  }
}

fn apartment_days(db: State, staff: Staff, id: Text, today: Date) -> ApartmentDays {
  ApartmentDays {
    id,
    label: apartments.door_of(db, id).label,
    tenants: homes.names_in(db, id).join(", "),
    marked: access.marked_days(db, staff, id).filter(day => day >= today).sorted(),
  }
}

fn standing(db: State, staff: Staff, id: Str, pipe: Pipe, planner: Planner) -> Check {
  posted_day = db.posted_visit(id)?.1.terms.day
  (progress, day) = progress_of(db, staff, pipe, posted_day, planner)
  Check {
    id,
    name: pipe.name,
    doors: apartments.top_down(db, pipe.apartments).map(it => apartments.door_of(db, it)),
    due: pipe.due,
    progress,
    day,
    lateness: if progress is :complete { none } else { planner.lateness(pipe.due, posted_day) },
    objectors: if progress is :posted and day is some(coming) {
      posting.objectors(db, staff, pipe, coming)
    } else {
      []
    },
    attempt: attempt_number(db, staff, id),
  }
}

fn progress_of(
  db: State,
  staff: Staff,
  pipe: Pipe,
  posted_day: Date?,
  planner: Planner,
) -> (Progress, Date?) {
  if pipe.completed_by is some(visit_id) {
    return (:complete, access.visit(db, access.as_crew(staff), visit_id).terms.day)
  }

  day = posted_day else return (:needs_date, planner.earliest())
  (if day < planner.today { :unrecorded } else { :posted }, day)
}

// Each visit at which a door stayed shut is an attempt, until one gets in everywhere.
fn attempt_number(db: State, staff: Staff, pipe_id: Str) -> Int {
  var attempt = 1
  for (_, visit) in access.visits_to(db, staff, pipe_id) {
    if visit.status is :recorded(report) {
      attempt = if report.entered_all(visit.terms.apartments) { 1 } else { attempt + 1 }
    }
  }

  attempt
}
