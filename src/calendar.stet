// Days are the building's own, wherever the server and the people are.
import calls
import time { Date }
import tzdata
import ../share/building { Building }
import ../share/dates

pub fn today(building: Building, now: Moment) -> Date {
  try_today(building, now) else panic("a zone is checked before it's saved")
}

// Returns none if there's no such zone.
pub fn try_today(building: Building, now: Moment) -> Date? {
  (try tzdata.load(building.zone)).to_local(now).date
}

// Refuses a span unless it runs forward, from today at the earliest to a year ahead at the latest.
// `verb` says what's being done to its days, as in "marked".
pub fn check_span(first: Date, last: Date, today: Date, verb: Str) {
  if last < first {
    fail calls.invalid("The last day can't be before the first.")
  }

  if first < today {
    fail calls.invalid("{dates.long(first)} has already passed.")
  }

  if last > dates.horizon(today) { fail calls.invalid("Days can be {verb} up to a year ahead.") }
}

test "the day turns at the building's midnight" {
  now = time.parse("2027-03-02T03:00:00Z") else never
  expect "{today(Building {}, now)}" == "2027-03-02"
  expect "{today(Building { zone: "America/Chicago" }, now)}" == "2027-03-01"
  expect "{today(Building { zone: "Pacific/Auckland" }, now + 9h)}" == "2027-03-03"
}
