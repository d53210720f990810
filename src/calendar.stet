// Days are the building's own, wherever the server and the people are.
import time { Date }
import tzdata
import ../share/building { Building }

pub fn today(building: Building, now: Moment) -> Date {
  try_today(building, now) else panic("a zone is checked before it's saved")
}

// Returns none if there's no such zone.
pub fn try_today(building: Building, now: Moment) -> Date? {
  (try tzdata.load(building.zone)).to_local(now).date
}

test "the day turns at the building's midnight" {
  now = time.parse("2027-03-02T03:00:00Z") else never
  expect "{today(Building {}, now)}" == "2027-03-02"
  expect "{today(Building { zone: "America/Chicago" }, now)}" == "2027-03-01"
  expect "{today(Building { zone: "Pacific/Auckland" }, now + 9h)}" == "2027-03-03"
}
