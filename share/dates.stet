// Days, as the server and the page both count and write them.
import time { Date }
import zone

// Days can be marked, and visits posted, this far ahead.
pub const days_ahead = 365

pub fn plus(day: Date, count: Int) -> Date {
  day.plus_days(count) else panic("the calendar runs to the year 9999")
}

pub fn horizon(today: Date) -> Date { plus(today, days_ahead) }

pub fn short(day: Date) -> Text { zone.format("%a, %b %-d", day.start_of_day()) }
pub fn long(day: Date) -> Text { zone.format("%A, %B %-d", day.start_of_day()) }
pub fn with_year(day: Date) -> Text { zone.format("%b %-d, %Y", day.start_of_day()) }

// Groups sorted days into stretches with no gaps, each given by its first day and its last.
pub fn stretches(days: [Date]) -> List<(Date, Date)> {
  var found = List<(Date, Date)>()
  for day in days {
    if found.last() is some((_, last)) and time.days_between(last, day) == 1 {
      found[found.size - 1].1 = day
    } else {
      found.push((day, day))
    }
  }

  found
}
