// Visits, as technicians and managers see them.
import time { Date }
import server/backend { Now, User }
import ../share/building { Hours }
import ../share/doors { Outcome }
import ./access { Crew }
import ./account
import ./apartments { Door }
import ./calendar
import ./homes
import ./invitations
import ./rows { Report, Visit }
import ./state { State }

pub type Stage = coming | today | unrecorded | canceled | all_entered | some_missed

pub data Summary {
  key id: Text,
  pipe_name: Text,
  place: Text,
  day: Date,
  hours: Hours,
  stage: Stage,
  door_count: Int,
  missed: List<Text>,  // the numbers of the doors that didn't open
}

pub data Resident { key id: Text, name: Text, has_accepted: Bool, is_read: Bool, note: Text }

// `residents` are those who have a notice, and are only shown while the visit is posted.
pub data Stop {
  key apartment_id: Text,
  door: Door,
  residents: List<Resident>,
  needs_paper: Bool,
  outcome: Outcome?,
  added_on: Date?,  // if it joined the visit after the posting
}

pub data FullVisit {
  summary: Summary,
  stops: List<Stop>,
  message: Text,
  posted_on: Date,
  technician: Text?,
  note: Text,
}

pub data Schedule { today: Date, posted: List<Summary>, recent: List<Summary> }
pub data VisitPage { today: Date, visit: FullVisit, may_record: Bool }

const recent_count = 15

export query schedule(user: User, db: State, now: Now) -> Schedule {
  crew = access.crew(user)
  today = calendar.today(db.building, now)
  summaries = access.all_visits(db, crew)
    .map(((id, visit)) => summary(db, id, visit, today))
    .sorted_by(it => (it.day, it.hours.from))

  var recent =
    summaries.filter(it => it.stage is :canceled | :all_entered | :some_missed).reversed()
  recent.truncate(recent_count)
  Schedule {
    today,
    posted: summaries.filter(it => it.stage is :coming | :today | :unrecorded),
    recent,
  }
}

export query one(user: User, db: State, now: Now, id: Text) -> VisitPage {
  crew = access.crew(user)
  today = calendar.today(db.building, now)
  visit = in_full(db, crew, id, access.visit(db, crew, id), today)
  is_due = visit.summary.stage is :today | :unrecorded
  VisitPage { today, visit, may_record: is_due and access.may_record(user.role) }
}

pub fn summary(db: State, id: Str, visit: Visit, today: Date) -> Summary {
  // A technician is only sent in on the day and at the hours that the notices gave.
  claim result.day == visit.terms.day and result.hours == visit.terms.hours
  claim (result.stage is :today) == (visit.status is :posted and visit.terms.day == today)

  terms = visit.terms
  report = report_of(visit)
  missed = terms.apartments.filter(it => report is some(found) and not found.entered_all([it]))
  Summary {
    id,
    pipe_name: terms.pipe_name,
    place: terms.place,
    day: terms.day,
    hours: terms.hours,
    stage: match visit.status {
      :posted if terms.day > today => :coming
      :posted => if terms.day == today { :today } else { :unrecorded }
      :canceled => :canceled
      :recorded(_) => if missed.is_empty() { :all_entered } else { :some_missed }
    },
    door_count: terms.apartments.size,
    missed: apartments.top_down(db, missed).map(it => apartments.door_of(db, it).label),
  }
}

pub fn in_full(db: State, crew: Crew, id: Str, visit: Visit, today: Date) -> FullVisit {
  report = report_of(visit)
  FullVisit {
    summary: summary(db, id, visit, today),
    stops: apartments.top_down(db, visit.terms.apartments).map(apartment_id => Stop {
      apartment_id,
      door: apartments.door_of(db, apartment_id),
      residents: if visit.status is :posted { residents(db, crew, id, apartment_id) } else { [] },
      needs_paper: homes.needs_paper(db, apartment_id),
      outcome: report?.outcome_at(apartment_id),
      added_on: visit.terms.additions.first_where(it => it.apartment_id == apartment_id)?.added_on,
    }),
    message: visit.terms.message,
    posted_on: visit.terms.posted_on,
    technician: report.map(it => account.name_of(db, it.technician_id)),
    note: report?.note else "",
  }
}

fn residents(db: State, crew: Crew, visit_id: Str, apartment_id: Str) -> List<Resident> {
  homes.tenants_of(db, apartment_id).filter_map(id => {
    notice = try access.answer(db, crew, id, visit_id)
    Resident {
      id,
      name: account.name_of(db, id),
      has_accepted: invitations.has_accepted(db, id),
      is_read: notice.is_read,
      note: notice.note,
    }
  })
}

fn report_of(visit: Visit) -> Report? {
  if visit.status is :recorded(report) { report } else { none }
}
