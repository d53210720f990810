// Which days a visit can be posted for, the earliest of them, and whether that's in time.
import time { Date }
import ./building { Building }
import ./dates

// What one pipe's choice of day depends on. `marked` has every day that any of its tenants marked,
// and `full` each day whose other visits leave no room for its `door_count` apartments.
pub data Planner {
  building: Building,
  today: Date,
  closed: List<Date>,
  marked: List<Date>,
  door_count: Int,
  full: List<Date>,
}

pub fn Planner.is_too_large(self) -> Bool { not @building.has_room_for(@door_count) }

pub type Verdict = open | closed | too_soon | too_far | day_off | full | unsuitable

// What to say after a day's name. `objectors` are the numbers of the apartments that marked it.
pub fn Verdict.text(self, objectors: [Text]) -> Text {
  match self {
    :open => "suits everyone"
    :closed => "is closed"
    :too_soon => "is too soon for full notice"
    :too_far => "is over a year away"
    :day_off => "isn't a working day"
    :full => "has no room for this pipe"
    :unsuitable => "doesn't suit {objectors.join(", ")}"
  }
}

// Neither the day of posting nor the day of the visit counts as notice.
pub fn is_full_notice(notice_days: Int, posted_on: Date, day: Date) -> Bool {
  time.days_between(posted_on, day) > notice_days
}

// However late a notice is posted, and however early the technician knocks, the tenant has had 24
// hours on the clock for each day of notice.
pub proof fn nobody_is_rushed(
  notice_days: building.NoticeDays,
  posted_on: Date,
  posted_at: time.TimeOfDay,
  day: Date,
  knock: time.TimeOfDay,
) {
  claim if is_full_notice(notice_days, posted_on, day) {
    day.at(knock).ms() - posted_on.at(posted_at).ms() > notice_days * 24h.ms()
  }
}

pub fn Planner.verdict(self, day: Date) -> Verdict {
  claim (result is :open) == @allows(day)

  if @closed.has(day) { return :closed }
  if not is_full_notice(@building.notice_days, @today, day) { return :too_soon }
  if time.days_between(@today, day) > dates.days_ahead { return :too_far }
  if not @building.workdays.has(day.weekday()) { return :day_off }
  if @is_too_large() or @full.has(day) { return :full }
  if @marked.has(day) { :unsuitable } else { :open }
}

// The same rule as the brief has it, for the claims.
pub spec fn Planner.allows(self, day: Date) -> Bool {
  whole_days_between = day.day_number() - @today.day_number() - 1
  whole_days_between >= @building.notice_days
    and whole_days_between < 365
    and @building.workdays.has(day.weekday())
    and not @closed.has(day)
    and not @marked.has(day)
    and not @full.has(day)
    and if @building.daily_limit is some(limit) { @door_count <= limit }
}

pub fn Planner.earliest(self) -> Date? {
  claim if result is some(found) { @allows(found) }
  claim every day: Date {
    if @allows(day) { result is some(found) and found <= day }
  }

  last = @today.plus_days(dates.days_ahead) else Date { year: 9999, month: 12, day: 31 }
  @today.through(last).first_where(day => @verdict(day) is :open)
}

// Why no day can be posted.
pub type Obstacle = too_large | no_working_day | no_day_suits | days_full

// Says what's in the way, for a pipe that has no day by `last`.
pub fn Planner.obstacle(self, last: Date) -> Obstacle {
  if @is_too_large() { return :too_large }
  roomy = Planner { ..self, full: [] }
  if not @full.is_empty() and roomy.has_day_by(last) { return :days_full }
  if (Planner { ..roomy, marked: [] }).has_day_by(last) { :no_day_suits } else { :no_working_day }
}

// Why a check can't be on time.
pub type Lateness = overdue | posted_late | too_large | notice_too_short | no_day_suits | days_full

// Flags a check that isn't complete. `posted` is the day of its visit, if it has one.
pub fn Planner.lateness(self, due: Date, posted: Date?) -> Lateness? {
  claim if due < @today { result == :overdue }
  claim if posted is some(day) and @today <= due { (result is none) == (day <= due) }

  // With no visit posted, it's flagged exactly when no day up to the due date is allowed. A check
  // that's due over a year from now can still wait for the days that aren't open yet, unless
  // it's too large for any day.
  claim if posted is none and time.days_between(@today, due) <= 365 {
    (result is none) == (any day: Date { day <= due and @allows(day) })
  }

  claim if posted is none and time.days_between(@today, due) > 365 {
    (result is none) == (if @building.daily_limit is some(limit) { @door_count <= limit })
  }

  if due < @today { return :overdue }
  if posted is some(day) {
    return if day <= due { none } else { :posted_late }
  }

  can_wait = time.days_between(@today, due) > dates.days_ahead and not @is_too_large()
  if can_wait or @has_day_by(due) { return none }

  match @obstacle(due) {
    :too_large => :too_large
    :no_working_day => :notice_too_short
    :no_day_suits => :no_day_suits
    :days_full => :days_full
  }
}

fn Planner.has_day_by(self, due: Date) -> Bool {
  claim result == (any day: Date { day <= due and @allows(day) })

  @earliest() is some(day) and day <= due
}
