// One plan for all the checks that need a date.
import calls
import time { Date }
import extra/text_order
import server/backend { Now, Staff, Tx }
import ../share/building { Building, Hours, Remark }
import ../share/dates
import ../share/planning { Obstacle }
import ./access
import ./apartments
import ./calendar
import ./homes
import ./loads { Loads }
import ./pipes { Details }
import ./posting
import ./rows { Pipe, Visit }
import ./state { State }

const usual_days_ahead = 60

// One check of a plan, and the day that it gets. The page sends these back to post the plan.
pub data Entry {
  key pipe_id: Text,
  details: Details,
  visit_count: Int,  // how many visits the pipe has ever had, which tells if it's posted meanwhile
  day: Date?,
  obstacle: Obstacle?,  // why it gets no day
}

pub data DayLoad { day: Date, load: Int }
pub data LeftOut { key pipe_id: Text, name: Text, due: Date }
pub data PaperDoor { key apartment_id: Text, label: Text }

pub data Plan {
  building: Building,
  due_by: Date,
  entries: List<Entry>,  // in the order that they were taken
  days: List<DayLoad>,   // those that an entry has, in order
  left_out: List<LeftOut>,
  needs_paper: List<PaperDoor>,  // in the whole building, from the top floor down
}

// Plans the checks that are due by a day, apart from the pipes that are left out.
export query draft(staff: Staff, db: State, now: Now, due_by: Date?, left_out: List<Text>) -> Plan {
  claim if succeeds {
    are_earliest(db, result.entries, calendar.today(db.building, now))
  }

  claim if succeeds {
    every i in 1..result.entries.size {
      result.entries[i - 1].details.due <= result.entries[i].details.due
    }
  }

  claim if succeeds {
    every it in result.entries {
      db.pipes.row(it.pipe_id) is some(pipe) and Details(pipe) == it.details
    }
  }

  // It has just the checks that need a date, are due by then and aren't left out.
  claim if succeeds {
    every id: Text {
      result.entries.any(it => it.pipe_id == id)
        == (db.pipes.row(id) is some(pipe)
          and is_waiting(db, id, pipe)
          and pipe.due <= result.due_by
          and not left_out.has(id))
    }
  }

  today = calendar.today(db.building, now)
  last_due = due_by else dates.plus(today, usual_days_ahead)
  (waiting, unwanted) = (needing_dates(db, last_due), Set.of(left_out))
  wanted = waiting.filter(((id, _)) => not unwanted.has(id))
  var loads = Loads(db)
  entries = arrange(db, staff, edit loads, wanted, today)
  prove every id: Text {
    entries.any(it => it.pipe_id == id) == wanted.any(it => it.0 == id)
  }

  days = Set.of(entries.filter_map(it => it.day)).keys().sorted()
  on_paper = db.apartments.all().keys().filter(id => homes.needs_paper(db, id))
  Plan {
    building: db.building,
    due_by: last_due,
    entries,
    days: days.map(day => DayLoad { day, load: loads.of_day(day) }),
    left_out: waiting
      .filter(((id, _)) => unwanted.has(id))
      .map(((id, pipe)) => LeftOut { pipe_id: id, name: pipe.name, due: pipe.due }),
    needs_paper: apartments.top_down(db, on_paper)
      .map(id => PaperDoor { apartment_id: id, label: apartments.door_of(db, id).label }),
  }
}

// A check that a plan would make late. `day` is none if it would get no day at all.
pub data Miss { key pipe_id: Text, day: Date? }

// The checks that would miss their due dates in a plan of all those due within a year.
pub fn misses(db: State, staff: Staff, take loads: Loads, today: Date) -> List<Miss> {
  proved require loads.are_those_of(db)

  arrange(db, staff, edit loads, needing_dates(db, dates.horizon(today)), today)
    .filter(it => not (it.day is some(day) and day <= it.details.due))
    .map(it => Miss { pipe_id: it.pipe_id, day: it.day })
}

// By due date and then by name, as on the overview.
fn needing_dates(db: State, due_by: Date) -> List<(Text, Pipe)> {
  claim every id: Text, pipe: Pipe {
    result.has((id, pipe))
      == (db.pipes.row(id) == pipe and is_waiting(db, id, pipe) and pipe.due <= due_by)
  }

  claim every i in 0..result.size {
    every j in 0..i { result[j].1.due <= result[i].1.due }
  }

  all = db.pipes.all().to_list()
  prove every id: Text, pipe: Pipe { all.has((id, pipe)) == (db.pipes.row(id) == pipe) }
  all
    .filter(((id, pipe)) => pipe.due <= due_by and needs_date(db, id, pipe))
    .sorted_by(((_, pipe)) => (pipe.due, text_order.sort_key(pipe.name)))
}

fn needs_date(db: State, id: Str, pipe: Pipe) -> Bool {
  claim result == is_waiting(db, id, pipe)

  pipe.completion is not :complete(_) and db.posted_visit(id) is none
}

fn visit_count(db: State, id: Str) -> Int { db.visits.count_by(it => it.pipe, id) }

// Gives each pipe the earliest day that could be posted if those before it had been.
fn arrange(
  db: State,
  staff: Staff,
  edit loads: Loads,
  waiting: [(Text, Pipe)],
  today: Date,
) -> List<Entry> {
  proved require loads.are_those_of(db)
  claim are_earliest(db, result, today) and are_counted(loads, db, result)
  claim are_for(result, waiting)

  var entries = List<Entry>()
  for done, (id, pipe) in waiting {
    invariant are_earliest(db, entries, today)
    invariant are_counted(loads, db, entries)
    invariant are_for(entries, waiting[..done])

    entry = entry_for(db, staff, loads, id, pipe, today)
    prove is_earliest(db, entries, entry, today)
    if entry.day is some(day) { loads.add(day, pipe.apartments) }
    spec earlier = entries
    entries.push(entry)
    prove every i in 0..=earlier.size { identical(entries[..i], earlier[..i]) }
  }

  entries
}

fn entry_for(db: State, staff: Staff, loads: Loads, id: Str, pipe: Pipe, today: Date) -> Entry {
  claim result.pipe_id == id and result.details == Details(pipe)
  claim every earlier: [Entry] {
    if are_counted(loads, db, earlier) { is_earliest(db, earlier, result, today) }
  }

  planner = posting.planner_for(db, staff, loads, pipe, today)
  day = planner.earliest()
  Entry {
    pipe_id: id,
    details: Details(pipe),
    visit_count: visit_count(db, id),
    day,
    obstacle: if day is none { planner.obstacle(dates.horizon(today)) } else { none },
  }
}

// ## Posting

// Posts each entry that has a day, on that day, or else none of them.
export mutation post(
  staff: Staff,
  edit db: State,
  edit tx: Tx,
  entries: List<Entry>,
  hours: Hours,
  message: Remark,
) {
  claim if succeeds {
    is_possible(old db, entries, calendar.today(db.building, tx.now))
  }

  // Each entry gets a visit on its day, and no other visit is posted, moved or canceled.
  claim if succeeds {
    (every entry in entries {
      entry.day is none or any id: Text {
        (old db).visits.row(id) is none and is_as_shown(db.visits.row(id), entry, hours, message)
      }
    })
      and every id: Text {
        db.visits.row(id) == (old db).visits.row(id)
          or ((old db).visits.row(id) is none
            and any entry in entries { is_as_shown(db.visits.row(id), entry, hours, message) })
      }
  }

  claim if succeeds and (old db).is_no_day_overloaded(calendar.today(db.building, tx.now)) {
    db.is_no_day_overloaded(calendar.today(db.building, tx.now))
  }

  if entries.all(it => it.day is none) { fail calls.invalid("This plan has nothing to post.") }
  if Set.of(entries.map(it => it.pipe_id)).size < entries.size {
    fail calls.invalid("A pipe is listed twice.")
  }

  today = calendar.today(db.building, tx.now)
  check_still_possible(db, staff, entries, today)
  now = tx.now
  all_terms = entries.filter_map(it => {
    posting.terms_for(it.pipe_id, it.details, try it.day, hours, message, today, now)
  })

  prove every terms in all_terms { posting.is_suitable(db, terms.apartments, today, terms.day) }
  posting.announce_all(edit db, edit tx, today, all_terms)

  // The proofs of the store's rules, and of the claims above, rest on these.
  prove every id: Text {
    db.pipes.row(id)?.apartments == (old db).pipes.row(id)?.apartments
  }

  prove if (old db).are_pipes_covered() { db.are_pipes_covered() }
  prove every id: Text {
    if (old db).visits.row(id) is none and db.visits.row(id) is some(visit) {
      posting.is_suitable(old db, visit.terms.apartments, today, visit.terms.day)
    }
  }

  prove every key: (Text, Text) {
    identical(db.notices.row(key), (old db).notices.row(key))
      or (db.may_be_told(key, tx.now) and db.has_fresh_notice(key, today))
  }

  prove every id: Text, day: Date {
    db.is_booked(id, day) == is_entered(old db, entries, id, day)
  }

  prove every day: Date {
    if entries.any(it => it.day == day) {
      state.are_within_limit(db.building, id => db.is_booked(id, day))
    }
  }
}

// This tests the days that were shown, and doesn't plan again, so other changes don't stop it.
fn check_still_possible(db: State, staff: Staff, entries: [Entry], today: Date) {
  claim succeeds == is_possible(db, entries, today)

  var loads = Loads(db), reasons = List<Text>()
  for done, entry in entries {
    invariant reasons.is_empty() == is_possible(db, entries[..done], today)
    invariant if reasons.is_empty() { are_counted(loads, db, entries[..done]) }

    if objection(db, staff, loads, entry, today) is some(reason) {
      reasons.push("{entry.details.name}: {reason}")
    } else if entry.day is some(day) {
      loads.add(day, entry.details.apartments)
    }
  }

  if not reasons.is_empty() {
    fail calls.invalid("Nothing was posted. {reasons.join(" ")}").with_code("stale-plan")
  }
}

fn objection(db: State, staff: Staff, loads: Loads, entry: Entry, today: Date) -> Text? {
  claim (result is none)
    == (is_current(db, entry)
      and if entry.day is some(day) {
        posting.is_suitable(db, entry.details.apartments, today, day)
          and loads.has_room(db.building, entry.details.apartments, day)
      })

  pipe = db.pipes.get(entry.pipe_id) else return "It has been removed."
  if db.posted_visit(entry.pipe_id) is not none
      or visit_count(db, entry.pipe_id) != entry.visit_count {
    return "It has been posted since the plan was made."
  }

  if Details(pipe) != entry.details or pipe.completion is :complete(_) {
    return "It has been changed since the plan was made."
  }

  posting.objection(db, staff, loads, pipe, today, try entry.day)
}

// ## What a plan has to be

// Whether the technician would enter an apartment on a day, once these entries were posted.
spec fn is_entered(db: State, entries: [Entry], apartment_id: Text, day: Date) -> Bool {
  db.is_booked(apartment_id, day)
    or any it in entries { it.day == day and it.details.apartments.has(apartment_id) }
}

spec fn are_counted(loads: Loads, db: State, entries: [Entry]) -> Bool {
  every day: Date, id: Text { loads.has(id, day) == is_entered(db, entries, id, day) }
}

spec fn are_for(entries: [Entry], waiting: [(Text, Pipe)]) -> Bool {
  entries.size == waiting.size and every i in 0..entries.size {
    entries[i].pipe_id == waiting[i].0 and entries[i].details == Details(waiting[i].1)
  }
}

spec fn are_earliest(db: State, entries: [Entry], today: Date) -> Bool {
  every i in 0..entries.size { is_earliest(db, entries[..i], entries[i], today) }
}

spec fn is_earliest(db: State, earlier: [Entry], entry: Entry, today: Date) -> Bool {
  doors = entry.details.apartments
  (if entry.day is some(day) { is_open(db, earlier, doors, today, day) }) and every day: Date {
    if is_open(db, earlier, doors, today, day) { entry.day is some(first) and first <= day }
  }
}

// Whether a visit could be posted for a day, if the earlier entries had been.
spec fn is_open(db: State, earlier: [Entry], doors: [Text], today: Date, day: Date) -> Bool {
  posting.is_suitable(db, doors, today, day)
    and state.are_within_limit(db.building, id => doors.has(id) or is_entered(db, earlier, id, day))
}

spec fn is_waiting(db: State, pipe_id: Str, pipe: Pipe) -> Bool {
  pipe.completion is not :complete(_) and every id: Text { not db.is_posted_for(id, pipe_id) }
}

// Whether the pipe is as the entry has it, and still needs a date.
spec fn is_current(db: State, entry: Entry) -> Bool {
  db.pipes.row(entry.pipe_id) is some(pipe)
    and Details(pipe) == entry.details
    and is_waiting(db, entry.pipe_id, pipe)
    and visit_count(db, entry.pipe_id) == entry.visit_count
}

spec fn is_possible(db: State, entries: [Entry], today: Date) -> Bool {
  every entry in entries {
    is_current(db, entry)
      and if entry.day is some(day) {
        posting.is_suitable(db, entry.details.apartments, today, day)
          and state.are_within_limit(db.building, id => is_entered(db, entries, id, day))
      }
  }
}

spec fn is_as_shown(row: Visit?, entry: Entry, hours: Hours, message: Str) -> Bool {
  row is some(Visit { terms, status: :posted })
    and terms.pipe_id == entry.pipe_id
    and terms.apartments == entry.details.apartments
    and entry.day == terms.day
    and terms.hours == hours
    and terms.message == message
}
