// Small things that several screens show.
import locale
import time { Date }

pub const needs_paper_text = "Needs paper: no tenant has accepted an invitation"

pub fn in_days(day: Date, today: Date) -> Text {
  count = time.days_between(today, day)
  match count {
    -1 => "yesterday"
    0 => "today"
    1 => "tomorrow"
    else => if count > 0 { "in {count} days" } else { "{-count} days ago" }
  }
}

// A leaf from a calendar. The date is always written out beside it too.
pub view DateTile(day: Date) {
  <div class="date-tile" aria-hidden="true">
    <small>{locale.date(day, :short_month)}</small>
    <strong>"{day.day}"</strong>
  </div>
}
