// How a check's standing is put into words.
import icons { Icon }
import locale
import ../../share/dates
import ../../share/planning { Obstacle }
import ../../src/checks { Check }

pub data Concern { is_late: Bool, text: Text }

// What a manager ought to know about a check, with the worst first.
pub fn concerns(check: Check) -> List<Concern> {
  var found = List<Concern>()
  if why_late(check) is some(text) { found.push(Concern { is_late: true, text }) }
  if check.lateness == :overdue and check.obstacle == :too_large {
    found.push(Concern { is_late: true, text: "{why_no_day(:too_large)}." })
  }

  day = dates.short(check.day else return found)
  if check.progress is :unrecorded {
    found.push(Concern { is_late: false, text: "The visit on {day} hasn't been recorded." })
  }

  if not check.objectors.is_empty() {
    found.push(Concern {
      is_late: false,
      text: "{day} is posted, but no longer suits {locale.list(check.objectors)}.",
    })
  }

  found
}

fn why_late(check: Check) -> Text? {
  due = dates.short(check.due)
  match try check.lateness {
    :overdue => "It was due on {dates.with_year(check.due)}."
    :posted_late => "Its visit is posted for after the due date, {due}."
    :notice_too_short => "No working day by {due} allows full notice."
    :no_day_suits => "No day by {due} allows full notice and suits everyone."
    :days_full => "Every day by {due} that allows full notice and suits everyone is full."
    :too_large => "{why_no_day(:too_large)}."
  }
}

pub table why_no_day(obstacle: Obstacle) -> Str {
  :too_large      => "This pipe alone is larger than the daily limit"
  :no_working_day => "No working day in the coming year allows full notice"
  :no_day_suits   => "No day in the coming year suits everyone"
  :days_full      => "Every day in the coming year that suits everyone is full"
}

pub view ProgressBadge(check: Check) {
  match check.progress {
    :needs_date => <span class="badge warning">
      if check.attempt > 1 { "Needs attempt {check.attempt}" } else { "Needs a date" }
    </span>
    :posted => <span class="badge primary">"Posted"</span>
    :unrecorded => <span class="badge warning">"Not recorded"</span>
    :complete => <span class="badge success">
      if check.day is some(day) and day > check.due { "Completed late" } else { "Complete" }
    </span>
  }
}

pub view LateFlag(check: Check) {
  if check.lateness is some(lateness) {
    <span class="badge danger">
      <Icon name={icons.flag}/>
      if lateness is :overdue { "Overdue" } else { "Can't be on time" }
    </span>
  }
}
