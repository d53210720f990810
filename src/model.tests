// Compares the server with a plain model of NOTES.md, on generated steps. The model does its own
// arithmetic, and counts days from Monday, March 1, which is day 1.
import calls { CallError, Edit }
import time
import server/scenarios { TestClient, wait }
import ../share/building { Building }
import ../share/dates { march }
import ../share/planning { Lateness }
import ./checks { Progress }
import ./days
import ./days_off
import ./main { play }
import ./notices { Fate }
import ./pipes { Details }
import ./plans { Entry }
import ./helpers/accounts { move_to, signed_in, technician }
import ./helpers/buildings { house, House }
import ./helpers/steps {
  add_pipe, call_to_record, cancel_visit, check_of, close, mark, plan_of, post_for, set_apartments,
  set_building, set_due, set_limit, set_notice,
}

with scenarios

type Tenant = ann | bo | cy
type Line = kitchen | bath            // Both pipes pass through 1A at first.
type Offset = Int where 0 <= it <= 8  // days from today
type Period = Int where 1 <= it <= 5
type Pause = Int where 1 <= it <= 36  // hours
type Spare = Int where 0 <= it <= 2   // days beyond full notice
type Limit = Int where 1 <= it <= 4   // The building's pipes have four apartments between them.

// From the top floor down.
table Flat | label: Str {
  a3       | "3A"
  a2       | "2A"
  a1       | "1A"
  b1       | "1B"
}

table Zone   | title: Str           | hours_ahead: Int {
  utc        | "UTC"                | 0
  chicago    | "America/Chicago"    | -6
  honolulu   | "Pacific/Honolulu"   | -10
  kiritimati | "Pacific/Kiritimati" | 14
}

type Week = weekdays | every_day | tuesday_and_saturday

table working_days(week: Week) -> List<building.Weekday> {
  :weekdays             => [1, 2, 3, 4, 5]
  :every_day            => [1, 2, 3, 4, 5, 6, 7]
  :tuesday_and_saturday => [2, 6]
}

// What people do from day to day.
type Step =
  | mark(Tenant, Offset, Bool)
  | post(Line, Offset)
  | post_suggested(Line)
  | cancel(Line)
  | move(Tenant, Flat?)
  | pause(Pause)
  | record_now(Line)
  | record_on_the_day(Line, Flat?)  // with the door that stays shut

// What a manager changes now and then.
type Change =
  | set_notice(Period)
  | set_zone(Zone)
  | set_both(Zone, Period)
  | set_week(Week)
  | add_or_drop(Line, Flat)
  | set_due(Line, Offset)  // counted from two days ago
  | plan_next(Line, Offset)

// What a manager does about the technician's days.
type Planning =
  | set_limit(Limit?)
  | close(Offset, Spare, Bool)  // the first day, how many more, and whether they're closed
  | draft(Line?)                // with the pipe that's left out
  | post_draft

type Pipe { id: Text, doors: List<Flat>, due: Int, success: Success? = none, attempt: Int = 1 }
type Success { day: Int, entered: List<Flat> }  // a visit that completed the check, while it counts
type Ending = posted | canceled | recorded(Flat?)
type Stamp { hour: Int, day: Int }  // The day is by the zone that was set at that hour.

type Visit {
  line: Line,
  day: Int,
  posted: Stamp,
  joined: List<Stamp> = [],
  ending: Ending = :posted,
}

type Notice { tenant: Tenant, visit: Int, door: Flat, given: Stamp }

// A check as a plan showed it, with how many visits its pipe had had.
type Shown { line: Line, day: Int?, doors: List<Flat>, due: Int, visit_count: Int }

type Model {
  place: House,
  tess: TestClient,
  hour: Int = 9,  // since March began in UTC
  zone: Zone = :utc,
  notice_days: Period = 2,
  week: Week = :weekdays,
  limit: Limit? = none,
  closed: List<Int> = [],
  draft: (List<Shown>, List<Entry>) = ([], []),  // the model's and the server's
  homes: List<Flat?> = [:a1, :a2, :b1],          // by tenant
  marks: List<(Tenant, Int)> = [],
  pipes: List<Pipe>,  // by line
  visits: List<Visit> = [],
  notices: List<Notice> = [],
}

fn Model.new() -> Model {
  place = house()
  pipes: List<Pipe> = [
    Pipe { id: place.kitchen, doors: [:a1, :a2, :a3], due: 12 },
    Pipe { id: add_pipe(place.manager, "Bath", ["1A", "1B"], due: 5), doors: [:a1, :b1], due: 5 },
  ]

  Model { place, tess: technician(), pipes }
}

// ## The rules

fn Zone.day_at(self, hour: Int) -> Int {
  is_summer = self is :chicago and hour >= 13 * 24 + 8  // Its clocks go forward on March 14.
  (hour + @hours_ahead + (if is_summer { 1 } else { 0 })).floor_div(24) + 1
}

fn Pipe.completed_on(self) -> Int? {
  success = try @success
  if @doors.all(flat => success.entered.has(flat)) { success.day } else { none }
}

fn Model.today(self) -> Int { @zone.day_at(@hour) }
fn Model.stamp(self) -> Stamp { Stamp { hour: @hour, day: @today() } }

fn Model.tenants_on(self, line: Line) -> List<Tenant> {
  Tenant.all.filter(who => @homes[Int(who)] is some(flat) and @pipes[Int(line)].doors.has(flat))
}

fn Model.tenants_in(self, flat: Flat) -> List<Tenant> {
  Tenant.all.filter(who => @homes[Int(who)] == flat)
}

fn Model.posted(self, line: Line) -> Int? {
  @visits.find_where(visit => visit.line == line and visit.ending is :posted)
}

fn Model.posted_day(self, line: Line) -> Int? { @visits[try @posted(line)].day }

fn Model.can_be_announced(self, day: Int) -> Bool {
  day > @today() + @notice_days
    and working_days(@week).any(it => it % 7 == day.floor_mod(7))
    and not @closed.has(day)
}

// The pipes that are posted for a day.
fn Model.lines_on(self, day: Int) -> List<Line> { Line.all.filter(it => @posted_day(it) == day) }

fn Model.load(self, lines: [Line]) -> Int {
  Flat.all.count(flat => lines.any(line => @pipes[Int(line)].doors.has(flat)))
}

fn Model.fits(self, lines: [Line]) -> Bool { not (@limit is some(limit) and @load(lines) > limit) }

fn Model.is_free(self, line: Line, day: Int) -> Bool {
  @suits(line, day) and @fits(@lines_on(day) + [line])
}

fn Model.suits(self, line: Line, day: Int) -> Bool {
  @can_be_announced(day) and not @tenants_on(line).any(who => @marks.has((who, day)))
}

fn Model.earliest(self, line: Line) -> Int? {
  if not @fits([line]) { return none }
  var day = @today()
  while not @is_free(line, day) { day += 1 }
  day
}

fn Model.progress(self, line: Line) -> (Progress, Int?) {
  if @pipes[Int(line)].completed_on() is some(day) { return (:complete, day) }
  day = @posted_day(line) else return (:needs_date, @earliest(line))
  (if day < @today() { :unrecorded } else { :posted }, day)
}

fn Model.lateness(self, line: Line) -> Lateness? {
  ((progress, day), due) = (@progress(line), @pipes[Int(line)].due)
  if progress is :complete { return none }
  if due < @today() { return :overdue }
  if (day else return :too_large) <= due { return none }
  if progress is :posted { return :posted_late }
  for other in @today()..=due {
    if @suits(line, other) { return :days_full }
  }

  for other in @today()..=due {
    if @can_be_announced(other) { return :no_day_suits }
  }

  :notice_too_short
}

fn Model.objectors(self, line: Line) -> List<Text> {
  (:posted, some(day)) = @progress(line) else return []
  marked = @tenants_on(line).filter(who => @marks.has((who, day)))
  Flat.all.filter(flat => marked.any(who => @homes[Int(who)] == flat)).map(it => Text(it.label))
}

fn Model.fate(self, notice: Notice) -> Fate {
  visit = @visits[notice.visit]
  match visit.ending {
    :posted => if visit.day < @today() { :unrecorded } else { :coming }
    :canceled => :canceled
    :recorded(shut) => if shut == notice.door { :not_entered } else { :entered }
  }
}

// ## Taking a step on both

fn Model.take_step(edit self, step: Step) {
  match step {
    :mark(who, offset, is_on) => @mark(who, @today() + offset, is_on)
    :post(line, offset) => @post(line, @today() + offset)
    :post_suggested(line) => @post(line, @earliest(line) else @today() + 7)
    :cancel(line) => if @posted(line) is some(at) {
      cancel_visit(@place.manager, @pipes[Int(line)].id)
      @visits[at].ending = :canceled
    }
    :move(who, to) => @move(who, to)
    :pause(hours) => @pause(hours)
    :record_now(line) => @record(line, none)
    :record_on_the_day(line, shut) => {
      while @posted_day(line) is some(day) and @today() < day { @pause(24) }
      @record(
        line,
        if shut is some(flat) and @pipes[Int(line)].doors.has(flat) { shut } else { none },
      )
    }
  }

  @compare()
}

fn Model.pause(edit self, hours: Int) {
  wait(1h * hours)
  is_new_fortnight = (@hour + hours) / 336 > @hour / 336
  @hour += hours

  // A long run outlasts a session.
  if is_new_fortnight {
    (@place.manager, @tess) = (signed_in("manager"), signed_in("tess"))
    (@place.ann, @place.bo, @place.cy) = (signed_in("ann"), signed_in("bo"), signed_in("cy"))
  }
}

fn Model.mark(edit self, who: Tenant, day: Int, is_on: Bool) {
  call = Server.days.mark(march(day), march(day), is_on)
  if @homes[Int(who)] is none {
    expect @client(who).send(call) fails e and e.kind is :forbidden
    return
  }

  @client(who).send(call)
  today = @today()
  @marks.retain(((tenant, marked)) => tenant != who or (marked != day and marked >= today))
  if is_on { @marks.push((who, day)) }
}

fn Model.post(edit self, line: Line, day: Int) {
  is_allowed = @is_free(line, day) and @progress(line).0 is :needs_date | :posted
  expect is_refused(() => post_for(@place.manager, @pipes[Int(line)].id, day)) != is_allowed
  if is_allowed { @announce(line, day) }
}

fn Model.announce(edit self, line: Line, day: Int) {
  if @posted(line) is some(at) { @visits[at].ending = :canceled }
  @pipes[Int(line)].success = none
  @visits.push(Visit { line, day, posted: @stamp() })
  for who in @tenants_on(line) { @tell(who, @visits.size - 1) }
}

fn Model.tell(edit self, tenant: Tenant, visit: Int) {
  door = @homes[Int(tenant)] else panic("they live somewhere")
  @notices.push(Notice { tenant, visit, door, given: @stamp() })
}

fn Model.move(edit self, who: Tenant, to: Flat?) {
  is_a_move = to != @homes[Int(who)]
  lines = Line.all.filter(line => to is some(flat) and @pipes[Int(line)].doors.has(flat))
  coming = lines.filter_map(line => @posted(line)).filter(at => @visits[at].day >= @today())
  is_too_late = is_a_move and coming.any(at => @visits[at].day <= @today() + @notice_days)
  expect is_refused(() => move_to(@place.manager, who.name, to?.label)) == is_too_late
  if is_too_late or not is_a_move { return }

  @homes[Int(who)] = to
  @notices = @notices.filter(it => it.tenant != who or @visits[it.visit].ending is not :posted)
  for at in coming { @tell(who, at) }
}

fn Model.record(edit self, line: Line, shut: Flat?) {
  at = @posted(line) else return
  (day, id) = (@visits[at].day, copy @pipes[Int(line)].id)
  call = match shut {
    some(flat) => call_to_record(@place.manager, id, shut: [flat.label])
    none => call_to_record(@place.manager, id)
  }

  if @today() < day {
    expect is_refused(() => { _ = @tess.send(call) })
    return
  }

  expect @tess.send(call) == (shut is none)
  @visits[at].ending = :recorded(shut)
  edit pipe = @pipes[Int(line)]
  if shut is none { pipe.success = Success { day, entered: pipe.doors } }
  pipe.attempt = if shut is none { 1 } else { pipe.attempt + 1 }
}

fn Model.make_change(edit self, change: Change) {
  match change {
    :set_notice(period) => @set_calendar(@zone, period)
    :set_week(week) => @week = week
    :set_zone(zone) => @set_calendar(zone, @notice_days)
    :set_both(zone, period) => @set_calendar(zone, period)
    :add_or_drop(line, flat) => @add_or_drop(line, flat)
    :set_due(line, offset) => @set_due(line, @today() - 2 + offset)
    :plan_next(line, offset) => @plan_next(line, @today() + offset)
  }

  set_building(@place.manager, @building())
  @compare()
}

fn Model.building(self) -> Building {
  Building {
    zone: @zone.title,
    notice_days: @notice_days,
    workdays: working_days(@week),
    daily_limit: @limit,
  }
}

fn Model.set_calendar(edit self, zone: Zone, period: Period) {
  coming =
    Line.all.filter_map(line => @posted(line)).filter(at => @visits[at].day >= zone.day_at(@hour))
  is_harmful = coming.any(at => {
    (zone != @zone and (@is_unannounced(at) or @is_rushed(at, zone, period)))
      or (period > @notice_days and @is_short(at, zone, period))
      or not @fits(@lines_on(@visits[at].day))
  })

  changed = Building { ..@building(), zone: zone.title, notice_days: period }
  expect is_refused(() => set_building(@place.manager, changed)) == is_harmful
  if not is_harmful { (@zone, @notice_days) = (zone, period) }
}

fn Model.is_unannounced(self, at: Int) -> Bool {
  @tenants_on(@visits[at].line)
    .any(who => not @notices.any(it => it.tenant == who and it.visit == at))
}

fn Model.stamps(self, at: Int) -> List<Stamp> {
  @notices.filter(it => it.visit == at).map(it => it.given)
    + @visits[at].joined
    + [@visits[at].posted]
}

// Whether this zone's calendar takes a day of notice from someone who had none to spare.
fn Model.is_rushed(self, at: Int, zone: Zone, period: Int) -> Bool {
  @stamps(at).any(it => zone.day_at(it.hour) > max(it.day, @visits[at].day - period - 1))
}

fn Model.is_short(self, at: Int, zone: Zone, period: Int) -> Bool {
  last_day_to_tell = @visits[at].day - period - 1
  @stamps(at).any(it => it.day > last_day_to_tell or zone.day_at(it.hour) > last_day_to_tell)
}

fn Model.add_or_drop(edit self, line: Line, flat: Flat) {
  pipe = copy @pipes[Int(line)]
  doors = if pipe.doors.has(flat) {
    pipe.doors.filter(it => it != flat)
  } else {
    pipe.doors + [flat]
  }

  if doors.is_empty() { return }
  is_allowed = @posted(line) is none or (doors.has(flat) and @may_join(line, flat))
  expect is_refused(() => set_apartments(@place.manager, pipe.id, doors.map(it => it.label)))
    != is_allowed
  if not is_allowed { return }

  @pipes[Int(line)].doors = doors
  at = @posted(line) else return
  @visits[at].joined.push(@stamp())
  for who in @tenants_in(flat) { @tell(who, at) }
}

fn Model.may_join(self, line: Line, flat: Flat) -> Bool {
  day = @posted_day(line) else return false
  var trial = copy self
  trial.pipes[Int(line)].doors.push(flat)
  day > @today() + @notice_days
    and not @tenants_in(flat).any(who => @marks.has((who, day)))
    and trial.fits(@lines_on(day))
}

fn Model.set_due(edit self, line: Line, due: Int) {
  pipe = copy @pipes[Int(line)]
  saved = @place.manager.send(Server.pipes.details(pipe.id))
  call = Server.pipes.update(pipe.id, Edit.of(saved, Details { ..saved, due: march(due) }))
  is_allowed = pipe.completed_on() is none or due == pipe.due
  expect is_refused(() => { _ = @place.manager.send(call) }) != is_allowed
  if is_allowed and due != pipe.due { @pipes[Int(line)] = Pipe { ..pipe, due, success: none } }
}

fn Model.plan_next(edit self, line: Line, due: Int) {
  pipe = copy @pipes[Int(line)]
  visit_id = copy @place.manager.send(Server.checks.one(pipe.id)).completed_by else ""
  call = Server.pipes.plan_next(pipe.id, visit_id, march(due))
  expect is_refused(() => @place.manager.send(call)) == (pipe.completed_on() is none)
  if pipe.completed_on() is not none { @pipes[Int(line)] = Pipe { ..pipe, due, success: none } }
}

// ## The limit, the days off and plans

fn Model.do_planning(edit self, planning: Planning) {
  match planning {
    :set_limit(limit) => @set_limit(limit)
    :close(offset, more, is_closed) =>
      @close(@today() + offset, @today() + offset + more, is_closed)
    :draft(left_out) => @make_draft(left_out)
    :post_draft => @post_draft()
  }

  @compare()
}

fn Model.set_limit(edit self, limit: Limit?) {
  days = Line.all.filter_map(line => @posted_day(line)).filter(day => day >= @today())
  is_too_low = limit is some(most) and days.any(day => @load(@lines_on(day)) > most)
  changed = Building { ..@building(), daily_limit: limit }
  expect is_refused(() => set_building(@place.manager, changed)) == is_too_low
  if not is_too_low { @limit = limit }
}

fn Model.close(edit self, first: Int, last: Int, is_closed: Bool) {
  has_visit =
    is_closed and Line.all.any(it => @posted_day(it) is some(day) and first <= day <= last)
  call = Server.days_off.set(march(first), march(last), is_closed)
  expect is_refused(() => @place.manager.send(call)) == has_visit
  if has_visit { return }

  @closed.retain(day => day < first or day > last)
  if is_closed {
    for day in first..=last { @closed.push(day) }
  }
}

fn Model.shown(self, line: Line, day: Int?) -> Shown {
  Pipe { doors, due, .. } = @pipes[Int(line)]
  visit_count = @visits.count(it => it.line == line)
  Shown { line, day, doors, due, visit_count }
}

// Posts each check in turn, on a copy of the model.
fn Model.plan(self, left_out: Line?) -> List<Shown> {
  var trial = copy self, plan = List<Shown>()
  for line in Line.all.sorted_by(it => (@pipes[Int(it)].due, it.name)) {
    if line == left_out or @progress(line).0 is not :needs_date { continue }
    day = trial.earliest(line)
    plan.push(@shown(line, day))
    if day is some(found) { trial.announce(line, found) }
  }

  plan
}

fn Model.make_draft(edit self, left_out: Line?) {
  ids = Line.all.filter(it => it == left_out).map(it => @pipes[Int(it)].id)
  (plan, sent) = (@plan(left_out), plan_of(@place.manager, left_out: ids))
  expect sent.entries.map(it => (it.pipe_id, it.day))
    == plan.map(it => (@pipes[Int(it.line)].id, it.day.map(day => march(day))))
  for it in sent.days {
    day = time.days_between(march(0), it.day)
    expect it.load
      == @load(@lines_on(day) + plan.filter(one => one.day == day).map(one => one.line))
  }

  @draft = (plan, sent.entries)
}

// Anything may have happened since the draft was made.
fn Model.post_draft(edit self) {
  var trial = copy self, is_allowed = @draft.0.any(it => it.day is not none)
  for it in @draft.0 {
    if it != @shown(it.line, it.day) { is_allowed = false }
    day = it.day else continue
    if not trial.is_free(it.line, day) { is_allowed = false }
    trial.announce(it.line, day)
  }

  call = Server.plans.post(@draft.1, Building {}.hours, "")
  expect is_refused(() => @place.manager.send(call)) != is_allowed
  if is_allowed { self = trial }
}

// A refusal has to be the mutation's own, with words for the person, and not a rule's 500.
fn is_refused(call: fn() fails CallError) -> Bool {
  call() catch refusal {
    expect refusal.kind is :invalid
    return true
  }

  false
}

// ## Comparing

fn Model.compare(self) {
  overview = @place.manager.send(Server.checks.overview())
  expect overview.today == march(@today()) and overview.checks.size == 2
  for line in Line.all {
    (pipe, (progress, day)) = (@pipes[Int(line)], @progress(line))
    check = check_of(@place.manager, pipe.id)
    expect overview.checks.has(check)
    expect (check.progress, check.day, check.due)
      == (progress, day.map(it => march(it)), march(pipe.due))
    expect (check.lateness, check.objectors, check.attempt)
      == (@lateness(line), @objectors(line), pipe.attempt)
  }

  crowded_out = @plan(none)
    .filter(it => @lateness(it.line) is none and not (it.day is some(day) and day <= it.due))
  expect overview.crowded_out.map(it => it.pipe_id)
    == crowded_out.map(it => @pipes[Int(it.line)].id)

  for who in Tenant.all {
    expect notices_sent_to(@client(who)) == @notices_of(who)
    marked = @marks.filter(it => it.0 == who and it.1 >= @today()).map(it => march(it.1))
    expect @client(who).send(Server.days.mine()).marked == marked.sorted()
  }
}

fn notices_sent_to(tenant: TestClient) -> List<Text> {
  tenant.send(Server.notices.mine()).notices
    .map(it => "{it.day} {it.pipe_name.lower_ascii()} {it.apartment} {it.posted_on} {it.fate.name}")
    .sorted()
}

fn Model.notices_of(self, who: Tenant) -> List<Text> {
  @notices
    .filter(it => it.tenant == who)
    .map(it => {
      visit = @visits[it.visit]
      "{march(visit.day)} {visit.line.name} {it.door.label} {march(it.given.day)} {@fate(it).name}"
    })
    .sorted()
}

fn Model.client(self, who: Tenant) -> TestClient {
  match who {
    :ann => @place.ann
    :bo => @place.bo
    :cy => @place.cy
  }
}

// ## The tests

test "dates, notices and flags agree with a plain model, whatever people do" (steps: [Step; 16]) {
  set_time_limit(5m)
  play(() => {
    var model = Model()
    for step in steps { model.take_step(step) }
  })
}

test "they still agree while the settings and the pipes change" (
  rounds: [(Change, Step, Step); 10],
) {
  set_time_limit(5m)
  play(() => {
    var model = Model()
    for (change, first, second) in rounds {
      model.make_change(change)
      model.take_step(first)
      model.take_step(second)
    }
  })
}

test "they still agree under a limit, with days off and plans" (
  limit: Limit,
  rounds: [(Planning, Change, Step); 8],
) {
  set_time_limit(5m)
  play(() => {
    var model = Model()
    model.do_planning(:set_limit(limit))
    for (planning, change, step) in rounds {
      model.do_planning(planning)
      model.make_change(change)
      model.take_step(step)
    }
  })
}

type Event = step(Step) | change(Change) | planning(Planning)

test "a plan is posted exactly when nothing that it depends on has happened since" (
  limit: Limit?,
  rounds: [(Line?, Event); 4],
) {
  set_time_limit(5m)
  play(() => {
    var model = Model()
    model.do_planning(:set_limit(limit))
    for (left_out, event) in rounds {
      for line in Line.all { model.take_step(:cancel(line)) }
      model.do_planning(:draft(left_out))
      match event {
        :step(step) => model.take_step(step)
        :change(change) => model.make_change(change)
        :planning(planning) => model.do_planning(planning)
      }

      model.do_planning(:post_draft)
    }
  })
}

// Both pipes are posted, with few days to spare, and the mark is on the first one's day.
test "an apartment joins a visit exactly when it has full notice, suits the day and has room" (
  limit: Limit?,
  spare_days: (Spare, Spare),
  marker: Tenant?,
  pause: Pause,
  rounds: [(Line, Flat, Step); 3],
) {
  set_time_limit(5m)
  play(() => {
    var model = Model()
    model.do_planning(:set_limit(limit))
    model.make_change(:set_week(:every_day))
    model.take_step(:post(:bath, 3 + spare_days.0))
    model.take_step(:post(:kitchen, 3 + spare_days.1))
    if marker is some(who) { model.take_step(:mark(who, 3 + spare_days.0, true)) }
    model.pause(pause)
    for (line, flat, step) in rounds {
      model.make_change(:add_or_drop(line, flat))
      model.take_step(step)
    }
  })
}

type Aftermath =
  | nothing
  | set_due(Offset)
  | plan_next(Offset)
  | post_and_cancel
  | plan_and_cancel
  | visit(Flat?)  // with the door that stays shut

// In each round a box is ticked or cleared, something else may happen, and the box is put back.
test "a check is complete exactly when a visit that still counts entered all its apartments" (
  rounds: [(Flat, Aftermath, Flat?); 3],
) {
  set_time_limit(5m)
  play(() => {
    var model = Model()
    model.take_step(:post_suggested(:kitchen))
    model.take_step(:record_on_the_day(:kitchen, none))
    for (flat, aftermath, other) in rounds {
      model.make_change(:add_or_drop(:kitchen, flat))
      match aftermath {
        :nothing => {}
        :set_due(offset) => model.make_change(:set_due(:kitchen, offset))
        :plan_next(offset) => model.make_change(:plan_next(:kitchen, offset))
        :post_and_cancel => model.take_step(:post_suggested(:kitchen))
        :plan_and_cancel => for it in [Planning.draft(:bath), :post_draft] { model.do_planning(it) }
        :visit(shut) => {
          model.take_step(:post_suggested(:kitchen))
          model.take_step(:record_on_the_day(:kitchen, shut))
        }
      }

      model.take_step(:cancel(:kitchen))
      if other is some(box) { model.make_change(:add_or_drop(:kitchen, box)) }
      model.make_change(:add_or_drop(:kitchen, flat))
    }
  })
}

// The visit is posted with few days to spare, and Cy may move onto its pipe before the zone is set.
test "a zone is refused exactly when it would cost someone their notice" (
  zones: (Zone, Zone),
  pauses: [Pause; 3],
  has_spare_day: Bool,
  has_newcomer: Bool,
) {
  set_time_limit(5m)
  play(() => {
    var model = Model()
    model.make_change(:set_week(:every_day))
    model.make_change(:set_zone(zones.0))
    model.pause(pauses[0])
    model.take_step(:post(:kitchen, if has_spare_day { 4 } else { 3 }))
    model.pause(pauses[1])
    if has_newcomer { model.take_step(:move(:cy, :a3)) }
    model.pause(pauses[2])
    model.make_change(:set_zone(zones.1))
  })
}

// The same, with the period too, and then a save of the period alone.
test "a longer period is refused exactly when a coming visit would be short of it" (
  zones: (Zone, Zone),
  periods: [Period; 3],
  pauses: [Pause; 3],
  spare_days: Spare,
  has_newcomer: Bool,
) {
  set_time_limit(5m)
  play(() => {
    var model = Model()
    model.make_change(:set_week(:every_day))
    model.make_change(:set_both(zones.0, periods[0]))
    model.pause(pauses[0])
    model.take_step(:post(:kitchen, periods[0] + 1 + spare_days))
    model.pause(pauses[1])
    if has_newcomer { model.take_step(:move(:cy, :a3)) }
    model.make_change(:set_both(zones.1, periods[1]))
    model.pause(pauses[2])
    model.make_change(:set_notice(periods[2]))
  })
}

// The same, for an apartment that joins the visit. Nobody lives in 3A.
test "an added apartment's notice counts in a change of the zone or the period" (
  zone: Zone,
  period: Period,
  pauses: [Pause; 2],
  spare_days: Spare,
  has_tenant: Bool,
) {
  set_time_limit(5m)
  play(() => {
    var model = Model()
    model.make_change(:set_week(:every_day))
    model.take_step(:post(:bath, 4 + spare_days))
    model.pause(pauses[0])
    model.make_change(:add_or_drop(:bath, if has_tenant { :a2 } else { :a3 }))
    model.pause(pauses[1])
    model.make_change(:set_zone(zone))
    model.make_change(:set_notice(period))
  })
}

// Generated steps seldom get this far.
test "they agree through a second attempt, a change of zone, a new door and the next check" {
  play(() => {
    var model = Model()
    model.take_step(:post_suggested(:bath))
    model.take_step(:post(:kitchen, 3))

    // It's 1 on Friday morning in UTC when Cy moves, and still Thursday in Chicago.
    for hours in [36, 36, 16] { model.pause(hours) }
    model.take_step(:move(:cy, :a1))
    model.make_change(:set_zone(:chicago))
    model.take_step(:record_on_the_day(:kitchen, :a1))
    model.take_step(:record_now(:bath))
    expect model.zone is :utc
    model.make_change(:set_zone(:chicago))
    model.make_change(:set_notice(5))

    model.take_step(:mark(:cy, 6, true))
    model.take_step(:post_suggested(:kitchen))
    model.take_step(:record_on_the_day(:kitchen, none))
    model.make_change(:add_or_drop(:kitchen, :a3))
    model.make_change(:add_or_drop(:bath, :a2))
    expect model.progress(:kitchen) == (:complete, some(11)) and model.lateness(:bath) == :overdue
    model.make_change(:set_due(:kitchen, 8))
    model.make_change(:plan_next(:kitchen, 5))
    expect model.zone is :chicago and model.lateness(:kitchen) == :notice_too_short
  })
}
