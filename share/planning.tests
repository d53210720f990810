import ./dates { march }

fn planner(today: Int, marked: [Int] = [], notice_days: building.NoticeDays = 2) -> Planner {
  Planner {
    building: Building { notice_days },
    today: march(today),
    closed: [],
    marked: marked.map(march),
    door_count: 3,
    full: [],
  }
}

test "two days' notice on a Monday allows Thursday, and on a Wednesday the next Monday" {
  expect planner(1).earliest() == march(4)
  expect planner(3).earliest() == march(8)
  expect planner(1, notice_days: 30).earliest() == march(32)
}

test "marked days are skipped, in any order and however often they're marked" {
  expect planner(1, marked: [8, 4, 5, 4, 10]).earliest() == march(9)
}

test "each day that can't be chosen has its reason" {
  verdicts = [0, 3, 4, 5, 6, 366, 367].map(day => planner(1, marked: [5]).verdict(march(day)))
  expect verdicts == [:too_soon, :too_soon, :open, :unsuitable, :day_off, :open, :too_far]
}

test "there's no suggestion if a whole year is marked" {
  full = Planner { ..planner(1), marked: march(1).through(march(366)) }
  expect full.earliest() is none
  expect full.lateness(march(366), none) == :no_day_suits
  expect full.lateness(march(400), none) is none
}

test "a visit on the due date is on time, and a flag says what's in the way" {
  expect planner(1).lateness(march(4), none) is none
  expect planner(1).lateness(march(3), none) == :notice_too_short
  expect planner(3).lateness(march(7), none) == :notice_too_short
  expect planner(1, marked: [4, 5]).lateness(march(7), none) == :no_day_suits
  expect planner(4).lateness(march(4), march(4)) is none
  expect planner(1).lateness(march(4), march(5)) == :posted_late
  expect planner(5).lateness(march(4), each(none, some(march(4)))) == :overdue
}

test "full days are skipped, and are only blamed if one of them would otherwise do" {
  full = Planner { ..planner(1), full: [march(5), march(4)] }
  expect full.earliest() == march(8) and full.verdict(march(4)) is :full
  expect full.lateness(march(8), none) is none
  expect full.lateness(march(7), none) == :days_full
  expect full.lateness(march(3), none) == :notice_too_short
  expect Planner { ..full, marked: [march(4)] }.lateness(march(7), none) == :days_full
  expect Planner { ..full, marked: full.full }.lateness(march(7), none) == :no_day_suits
}

test "a pipe that's larger than the limit has no day, and is flagged however far off it's due" {
  expect Planner { ..planner(1), building: Building { daily_limit: 3 } }.earliest() == march(4)

  large = Planner { ..planner(1), building: Building { daily_limit: 2 } }
  expect large.earliest() is none and large.verdict(march(4)) is :full
  expect large.lateness(march(each(1, 12, 400)), none) == :too_large
  expect large.lateness(march(0), none) == :overdue
}

test "a closed day isn't a working day" {
  closed = Planner { ..planner(1), closed: march(4).through(march(8)) }
  expect closed.earliest() == march(9) and closed.verdict(march(5)) is :closed
  expect closed.lateness(march(8), none) == :notice_too_short

  all_year = Planner { ..closed, closed: march(1).through(march(366)) }
  expect all_year.earliest() is none and all_year.obstacle(march(366)) is :no_working_day
}
