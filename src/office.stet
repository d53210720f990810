// The building's settings, which a manager keeps.
import calls { Edit }
import time { Date }
import tzdata
import server/backend { Staff, Tx }
import ../share/building { Building }
import ../share/dates
import ./calendar
import ./loads { Loads }
import ./notice_protection
import ./state { State }

export query building(_: Staff, db: State) -> Building { db.building }
export query zones(_: Staff) -> List<Text> { tzdata.names() }
export query is_zone_chosen(_: Staff, db: State) -> Bool { db.is_zone_chosen() }

// Says that UTC, in which a building starts, is its real zone.
export mutation confirm_utc(_: Staff, edit db: State) {
  claim succeeds == (db.building.zone == "UTC")
  claim if succeeds { db.is_zone_chosen() }

  if db.building.zone != "UTC" {
    fail calls.invalid("The time zone has just been changed to {db.building.zone}.")
  }

  db.has_chosen_zone = true
}

// allow(mass-assignment): a manager may set every field.
export mutation update(
  staff: Staff,
  edit db: State,
  edit tx: Tx,
  change: Edit<Building>,
) -> Building {
  claim if succeeds {
    db.is_zone_chosen() == (old db.is_zone_chosen() or db.building.zone != old db.building.zone)
  }

  spec earlier = db.building
  changed = change.over(db.building)
  if tzdata.load(changed.zone) is none { fail calls.invalid("Choose a time zone from the list.") }
  is_new_zone = changed.zone != db.building.zone
  is_longer = changed.notice_days > db.building.notice_days
  db.building = changed
  today = calendar.today(changed, tx.now)
  if is_longer { notice_protection.check_period_met(db, staff, today) }
  check_limit_met(db, today)
  if is_new_zone {
    notice_protection.check_nobody_missed(db, today)
    notice_protection.check_nobody_rushed(db, staff, today)
    db.has_chosen_zone = true
  }

  prove db.all_coming_notices(today, (day, dated, at) => {
    state.is_full_by(changed, day, dated, at) or not state.is_full_by(earlier, day, dated, at)
  })

  changed
}

// A new zone can break the limit too, by bringing back a day that had passed when it was lowered.
fn check_limit_met(db: State, today: Date) {
  claim succeeds == db.is_no_day_overloaded(today)

  limit = db.building.daily_limit else return
  loads = Loads(db)
  over =
    loads.days().filter(day => day >= today and not db.building.has_room_for(loads.of_day(day)))
  if over.is_empty() { return }

  prove not state.are_within_limit(db.building, id => db.is_booked(id, over[0]))
  names = over.sorted().map(day => "{dates.long(day)} has {loads.of_day(day)}")
  fail calls.invalid(
    "Nothing was saved. With a limit of {limit}, too many apartments are posted: {names.join("; ")}. Move or cancel visits first."
  )
}
