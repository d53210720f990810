// These tests break each rule on purpose. The mutations never do, so nothing else would notice if
// one were weakened or removed.
import ../share/dates { march }
import ./rows { ApartmentIds }

const kitchen = Pipe { name: "Kitchen", place: "", apartments: ["1A", "2A"], due: march(20) }

fn sample() -> State {
  var sample = State {}
  sample.apartments.insert("1A", Apartment { label: "1A", floor: 1 })
  sample.apartments.insert("2A", Apartment { label: "2A", floor: 2 })
  sample.apartments.insert("3A", Apartment { label: "3A", floor: 3 })
  sample.homes.insert("ann", Home { apartment_id: "1A" })
  sample.homes.insert("bo", Home { apartment_id: "2A" })
  sample.pipes.insert("kitchen", kitchen)
  sample.diaries.insert("bo", Private("bo", Diary { days: [march(9)] }))
  sample
}

// Posts a visit to the kitchen pipe, without any of the mutation's checks.
fn force_post(
  edit db: State,
  day: Int,
  told: [Str] = ["ann", "bo"],
  apartments: List<Text> = ["1A", "2A"],
  posted_on: Int = 1,
) {
  terms = Terms {
    pipe_id: "kitchen",
    pipe_name: "Kitchen",
    place: "",
    apartments,
    day: march(day),
    hours: db.building.hours,
    message: "",
    posted_on: march(posted_on),
  }

  db.visits.put("visit", Visit { terms })
  for id in told { force_give(edit db, id, given_on: march(posted_on)) }
}

fn notice_for(door: Str) -> Notice {
  Notice { apartment_id: door, apartment: door, given_on: march(1) }
}

// Gives a notice of the visit, which names the tenant's own door unless another is given.
fn force_give(edit db: State, id: Str, door: Str? = none, given_on: Date? = march(1)) {
  own_door = db.homes.get(id)?.apartment_id else ""
  db.notices.put((id, "visit"), Private(id, Notice { ..notice_for(door else own_door), given_on }))
}

fn force_move(edit db: State, id: Str, door: Str) { db.homes.put(id, Home { apartment_id: door }) }

fn with_visit(day: Int, status: rows.Status = :posted) -> State {
  var db = sample()
  force_post(edit db, day)
  _ = db.visits.update("visit", visit => { visit.status = status })
  db
}

// Returns the name of the rule that this edit breaks on Monday, March 1, if any. Max is a manager,
// Tess is a technician, and anyone else is a tenant.
fn broken_by(user_id: Str, make_edit: fn(edit State), before: State = sample()) -> Text? {
  role: Role = match user_id {
    "max" => :manager
    "tess" => :technician
    else => :tenant
  }

  var after = copy before
  var tx = saved_state.fake_tx(user_id, march(1).start_of_day() + 9h, role.rank)
  make_edit(edit after)
  saved_state.run_rules(before, after, edit tx)
  tx.broken_rule.map(rule => "{rule.text()}")
}

test "only a manager can name someone else" {
  expect broken_by(each("ann", "max"), db => db.names.put("ann", "Ann")) is none
  expect broken_by(each("bo", "tess"), db => db.names.put("ann", "Ann"))
    == "only a manager can name someone else"
}

test "no link outlasts its sender's time as a manager" {
  expect broken_by("max", db => db.invitations.put("flo", :ended)) is none
  expect broken_by("max", db => db.invitations.put("flo", :sent_by("someone who has left")))
    == "no link outlasts its sender's time as a manager"
}

test "only a manager changes the building" {
  expect broken_by("max", db => db.apartments.remove("3A")) is none
  expect broken_by(each("ann", "tess"), db => { db.building.notice_days = 1 })
    == "only a manager changes the building"
  expect broken_by("ann", db => db.homes.put("ann", Home { apartment_id: "2A" }))
    == "only a manager changes the building"
  expect broken_by(each("ann", "tess"), db => db.days_off.put(march(4), ()))
    == "only a manager changes the building"
  expect broken_by(each("ann", "tess"), db => db.pipes.remove("kitchen"))
    == "only a manager changes the building"
  expect broken_by(each("ann", "tess"), db => db.apartments.remove("3A"))
    == "only a manager changes the building"
}

test "only a manager chooses the time zone, and it stays chosen" {
  expect broken_by("max", db => { db.has_chosen_zone = true }) is none
  expect broken_by(each("ann", "tess"), db => { db.has_chosen_zone = true })
    == "only a manager changes the building"

  var chosen = sample()
  if each(true, false) {
    chosen.has_chosen_zone = true
  } else {
    chosen.building.zone = "Europe/Paris"
  }

  expect broken_by("max", db => {
    (db.has_chosen_zone, db.building.zone) = (false, "UTC")
  }, before: chosen) == "a time zone that was chosen stays chosen"
}

test "nothing refers to an apartment that isn't there" {
  expect broken_by("max", db => db.homes.put("ann", Home { apartment_id: "9Z" }))
    == "a tenant's apartment exists"
  expect broken_by("max", db => db.pipes.put("kitchen", Pipe { ..kitchen, apartments: ["9Z"] }))
    == "a pipe's apartments exist"

  is_in_use = "an apartment that's in use isn't removed"
  expect broken_by("max", db => {
    db.homes.remove("ann")
    db.apartments.remove("1A")
  }) == is_in_use

  expect broken_by("max", db => {
    db.pipes.remove("kitchen")
    db.apartments.remove("1A")
  }) == is_in_use
}

test "only a tenant changes their days" {
  (diary, rule) = (Diary { days: [march(9)] }, "only a tenant changes their days")
  expect broken_by("ann", db => db.diaries.put("ann", Private("ann", diary))) is none
  expect broken_by(each("bo", "max"), db => db.diaries.put("ann", Private("ann", diary))) == rule
  expect broken_by("ann", db => db.diaries.put("ann", Private("bo", diary))) == rule
}

test "a visit is posted by a manager, with full notice, for a day that nobody has marked" {
  expect broken_by("max", db => force_post(edit db, 4)) is none
  expect broken_by(each("ann", "tess"), db => force_post(edit db, 4)) is not none
  expect broken_by("max", db => force_post(edit db, each(-5, 1, 3)))
    == "no visit is posted without full notice"
  expect broken_by("max", db => force_post(edit db, 9))
    == "no visit is posted for a day that a tenant has marked"
}

test "a visit is dated the day that it's posted, by the building's own calendar" {
  rule = "a visit is dated the day that it's posted"
  expect broken_by("max", db => force_post(edit db, 8, posted_on: each(0, 2))) == rule

  var in_hawaii = sample()  // It's still Sunday there.
  in_hawaii.building.zone = "Pacific/Honolulu"
  expect broken_by("max", db => force_post(edit db, 8, posted_on: 0), before: in_hawaii) is none
  expect broken_by("max", db => force_post(edit db, 8, posted_on: 1), before: in_hawaii) == rule
}

test "no day from today on has a load over the limit" {
  rule = "no day from today on has a load over the limit"
  var limited = sample()
  limited.building.daily_limit = 1
  expect broken_by("max", db => force_post(edit db, 4), before: limited) == rule
  limited.building.daily_limit = 2
  expect broken_by("max", db => force_post(edit db, 4), before: limited) is none

  expect broken_by("max", db => { db.building.daily_limit = 1 }, before: with_visit(1)) == rule
  harmless = each(with_visit(0), with_visit(4, status: :canceled))
  expect broken_by("max", db => { db.building.daily_limit = 1 }, before: harmless) is none

  var passed = with_visit(0)  // It's still that day in Hawaii.
  passed.building.daily_limit = 1
  expect broken_by("max", db => { db.building.zone = "Pacific/Honolulu" }, before: passed) == rule
}

test "no visit is posted for a day that's closed" {
  rule = "no visit is posted for a day that's closed"
  var closed = sample()
  closed.days_off.put(march(4), ())
  expect broken_by("max", db => force_post(edit db, 4), before: closed) == rule
  expect broken_by("max", db => force_post(edit db, 5), before: closed) is none

  expect broken_by("max", db => db.days_off.put(march(4), ()), before: with_visit(4)) == rule
  harmless = each(with_visit(5), with_visit(4, status: :canceled))
  expect broken_by("max", db => db.days_off.put(march(4), ()), before: harmless) is none
}

test "every tenant on the pipe gets full notice" {
  rule = "every tenant on the pipe gets full notice"
  expect broken_by("max", db => force_post(edit db, 4, told: ["ann"])) == rule
  expect broken_by(
    "max",
    db => db.homes.put("cy", Home { apartment_id: "1A" }),
    before: with_visit(4),
  ) == rule
  expect broken_by(
    "max",
    db => db.homes.put("ann", Home { apartment_id: "2A" }),
    before: with_visit(3),
  ) == rule

  var yesterday = with_visit(0)
  yesterday.homes.put("cy", Home { apartment_id: "1A" })
  expect broken_by("max", db => { db.building.zone = "Europe/Paris" }, before: yesterday) is none
  expect broken_by("max", db => { db.building.zone = "Pacific/Honolulu" }, before: yesterday)
    == rule
}

test "no change of settings cuts a coming visit's notice short" {
  rule = "no change of settings cuts a coming visit's notice short"
  expect broken_by("max", db => { db.building.notice_days = 3 }, before: with_visit(4)) == rule

  var yesterday = sample()
  force_post(edit yesterday, 0, posted_on: -3)
  already_short = with_visit(3)
  spared = each(with_visit(5), with_visit(4, :canceled), yesterday, already_short)
  expect broken_by("max", db => { db.building.notice_days = 3 }, before: spared) is none

  var told_later = with_visit(5)
  force_give(edit told_later, "bo", given_on: march(2))
  expect broken_by("max", db => { db.building.notice_days = 3 }, before: told_later) == rule

  var joined_later = with_visit(5)
  force_doors(edit joined_later, told: [], additions: [addition_on(2)])
  expect broken_by("max", db => { db.building.notice_days = 3 }, before: joined_later) == rule

  var late_at_night = with_visit(4)  // It was already Tuesday in Auckland.
  _ = late_at_night.visits.update("visit", visit => {
    visit.terms.posted_at = march(1).start_of_day() + 21h
  })

  expect broken_by("max", db => { db.building.zone = "Pacific/Auckland" }, before: late_at_night)
    == rule
}

test "a posted visit is for all of its pipe's apartments" {
  rule = "a posted visit is for all of its pipe's apartments"
  expect broken_by("max", db => force_post(edit db, 4, told: ["ann"], apartments: ["1A"])) == rule
  longer = Pipe { ..kitchen, apartments: ["1A", "2A", "3A"] }
  expect broken_by("max", db => db.pipes.put("kitchen", longer), before: with_visit(4)) == rule
}

// Cy lives in 3A, which isn't on the visit.
fn with_forgotten_door(day: Int, status: rows.Status = :posted) -> State {
  var db = with_visit(day, status)
  force_move(edit db, "cy", "3A")
  db
}

fn addition_on(day: Int) -> Addition {
  Addition { apartment_id: "3A", added_on: march(day), added_at: march(day).start_of_day() + 9h }
}

// Puts these apartments on the kitchen pipe and its visit, without any of the mutation's checks.
fn force_doors(
  edit db: State,
  apartments: ApartmentIds = ["1A", "2A", "3A"],
  told: [Str] = ["cy"],
  additions: List<Addition> = [addition_on(1)],
) {
  db.pipes.put("kitchen", Pipe { ..kitchen, apartments })
  _ = db.visits.update("visit", visit => {
    visit.terms = Terms { ..visit.terms, apartments, additions }
  })

  for id in told { force_give(edit db, id) }
}

test "an apartment joins a visit with full notice, on a day that suits it and has room" {
  // Bo has marked March 9, but was already on the visit.
  expect broken_by("max", db => force_doors(edit db), before: with_forgotten_door(each(4, 9)))
    is none
  expect broken_by("max", db => force_doors(edit db, told: []), before: with_visit(each(0, 3)))
    == "no apartment joins a visit without full notice"
  expect broken_by("max", db => force_doors(edit db, told: []), before: with_forgotten_door(4))
    == "every tenant on the pipe gets full notice"

  var marked = with_forgotten_door(4)
  marked.diaries.put("cy", Private("cy", Diary { days: [march(4)] }))
  expect broken_by("max", db => force_doors(edit db), before: marked)
    == "no visit is posted for a day that a tenant has marked"

  var full = with_forgotten_door(4)
  full.building.daily_limit = 2
  expect broken_by("max", db => force_doors(edit db), before: full)
    == "no day from today on has a load over the limit"
}

test "an added apartment is dated the day that it joins, and keeps that date" {
  additions: List<Addition> = each([], [addition_on(0)], [addition_on(2)])
  expect broken_by(
    "max",
    db => force_doors(edit db, told: [], additions: additions),
    before: with_visit(8),
  ) == "an added apartment is dated the day that it joins"

  var joined = with_visit(8)
  force_doors(edit joined, told: [])
  expect broken_by(
    "max",
    db => force_doors(edit db, told: [], additions: additions),
    before: joined,
  ) == "a visit is posted, and then canceled or recorded once"
}

test "a visit only gains apartments while it's posted, loses none, and changes in no other way" {
  rule = "a visit is posted, and then canceled or recorded once"
  fewer: ApartmentIds = each(["1A"], ["1A", "3A"])
  expect broken_by("max", db => force_doors(edit db, fewer, told: []), before: with_visit(4))
    == rule
  ended = with_visit(4, each(rows.Status.canceled, report(["1A"])))
  expect broken_by("max", db => force_doors(edit db, told: []), before: ended) == rule
  expect broken_by("max", db => {
    force_doors(edit db, told: [])
    _ = db.visits.update("visit", visit => { visit.terms.pipe_name = "Sink" })
  }, before: with_visit(4)) == rule
}

test "a posted visit's doors keep their numbers" {
  renumbered = Apartment { label: "4C", floor: 2 }
  expect broken_by("max", db => db.apartments.put("2A", renumbered), before: with_visit(each(0, 4)))
    == "a posted visit's doors keep their numbers"
  expect broken_by("max", db => db.apartments.put("3A", renumbered), before: with_visit(4)) is none
  expect broken_by(
    "max",
    db => db.apartments.put("2A", renumbered),
    before: with_visit(4, :canceled),
  ) is none
}

test "a visit is never edited, removed or brought back" {
  rule = "a visit is posted, and then canceled or recorded once"
  expect broken_by("max", db => force_post(edit db, 5), before: with_visit(4)) == rule
  expect broken_by("max", db => db.visits.remove("visit"), before: with_visit(4)) == rule
  expect broken_by("max", db => force_post(edit db, 4), before: with_visit(4, :canceled)) == rule
}

test "a manager gives a notice, and only its tenant answers it" {
  rule = "a manager gives a notice, and only its tenant answers it"
  answer = Private("ann", Notice { ..notice_for("1A"), is_read: true })
  expect broken_by("ann", db => db.notices.put(("ann", "visit"), answer), before: with_visit(4))
    is none
  expect broken_by(
    each("bo", "max"),
    db => db.notices.put(("ann", "visit"), answer),
    before: with_visit(4),
  ) == rule
  expect broken_by(
    each("ann", "max"),
    db => db.notices.put(("ann", "another"), answer),
    before: with_visit(4),
  ) == rule
}

test "an answer doesn't change what a notice says, or whose it is" {
  forged = each(
    Private("ann", notice_for("2A")),
    Private("bo", notice_for("1A")),
    Private("ann", Notice { ..notice_for("1A"), apartment: "2A" }),
    Private("ann", Notice { ..notice_for("1A"), given_on: march(3) }),
  )
  expect broken_by("ann", db => db.notices.put(("ann", "visit"), forged), before: with_visit(4))
    == "a manager gives a notice, and only its tenant answers it"
}

test "a notice is for a tenant's own door, on a visit that's still to come there" {
  rule = "a manager gives a notice, and only its tenant answers it"
  expect move_in_cy("1A", "1A", with_visit(4)) is none
  expect move_in_cy("1A", "2A", with_visit(4)) == rule
  expect move_in_cy("3A", each("1A", "3A"), with_visit(4)) == rule
  over = each(with_visit(0), with_visit(4, :canceled), with_visit(4, report(["1A"])))
  expect move_in_cy("1A", "1A", over) == rule
  expect broken_by("max", db => force_give(edit db, "cy", door: "1A"), before: with_visit(4))
    == rule
}

test "a notice is dated the day that it's given" {
  expect broken_by("max", db => {
    force_move(edit db, "cy", "1A")
    force_give(edit db, "cy", given_on: each(none, some(march(0)), some(march(2))))
  }, before: with_visit(8)) == "a manager gives a notice, and only its tenant answers it"
}

fn move_in_cy(home: Str, notice_door: Str, before: State) -> Text? {
  broken_by("max", db => {
    force_move(edit db, "cy", home)
    force_give(edit db, "cy", door: notice_door)
  }, before: before)
}

test "a tenant keeps a notice unless they move before its visit ends" {
  rule = "a tenant keeps a notice unless they move before its visit ends"
  ended = each(with_visit(4, :canceled), with_visit(0, report(["1A"])))
  for before in [with_visit(4), with_visit(0), copy ended] {
    expect broken_by("max", db => db.notices.remove(("ann", "visit")), before: before) == rule
    expect broken_by("ann", db => db.notices.remove(("ann", "visit")), before: before) is not none
  }

  expect broken_by("max", db => move_out_ann(edit db), before: with_visit(4)) is none
  expect broken_by("max", db => move_out_ann(edit db), before: ended) == rule

  var answered = with_visit(4)
  answered.notices.put(("ann", "visit"), Private("ann", Notice { ..notice_for("1A"), note: "Cat" }))
  expect broken_by("max", db => force_give(edit db, "ann"), before: answered) == rule
}

fn move_out_ann(edit db: State) {
  db.homes.remove("ann")
  db.notices.remove(("ann", "visit"))
}

fn report(entered: [Str]) -> rows.Status {
  doors = ["1A", "2A"].map(id => rows.DoorResult {
    apartment_id: id,
    outcome: if entered.has(id) { :entered } else { :refused },
  })

  :recorded(rows.Report { doors, note: "", technician_id: "tess" })
}

fn force_record(edit db: State, entered: [Str]) {
  _ = db.visits.update("visit", visit => { visit.status = report(entered) })
}

fn force_complete(edit db: State) {
  db.pipes.put("kitchen", Pipe { ..kitchen, completion: :complete("visit") })
}

test "a visit is recorded once, by a technician, and not before its day" {
  rule = "a visit is posted, and then canceled or recorded once"
  expect broken_by("tess", db => force_record(edit db, ["1A"]), before: with_visit(1)) is none
  expect broken_by("tess", db => force_record(edit db, ["1A"]), before: with_visit(2)) == rule
  expect broken_by(each("max", "ann"), db => force_record(edit db, ["1A"]), before: with_visit(1))
    == rule
  closed = with_visit(1, each(rows.Status.canceled, report([])))
  expect broken_by("tess", db => force_record(edit db, ["1A"]), before: closed) == rule
}

test "a check is complete only when one visit entered all its apartments" {
  rule = "a check is complete only when one visit entered all its apartments"
  expect broken_by("tess", db => {
    force_record(edit db, ["1A", "2A"])
    force_complete(edit db)
  }, before: with_visit(1)) is none

  expect broken_by("tess", db => {
    force_record(edit db, ["1A"])
    force_complete(edit db)
  }, before: with_visit(1)) == rule

  var done = with_visit(1, report(["1A", "2A"]))
  expect broken_by("max", db => force_complete(edit db), before: done) == rule
  force_complete(edit done)
  longer = Pipe { ..kitchen, apartments: ["1A", "2A", "3A"], completion: :complete("visit") }
  expect broken_by("max", db => db.pipes.put("kitchen", longer), before: done) == rule
}

test "a visit that entered all its pipe's apartments completes the check" {
  expect broken_by("tess", db => force_record(edit db, ["1A", "2A"]), before: with_visit(1))
    == "a visit that entered all its pipe's apartments completes the check"
}

test "a check's due date doesn't change while it stays complete" {
  var done = with_visit(1, report(["1A", "2A"]))
  force_complete(edit done)
  next_check = Pipe { ..kitchen, due: march(each(19, 21)) }
  expect broken_by("max", db => db.pipes.put("kitchen", next_check), before: done) is none

  still_complete = Pipe { ..next_check, completion: :complete("visit") }
  expect broken_by("max", db => db.pipes.put("kitchen", still_complete), before: done)
    == "a check's due date doesn't change while it stays complete"
}

const reopened = Pipe { ..kitchen, apartments: ["1A", "2A", "3A"], completion: :reopened("visit") }
const restored = Pipe { ..kitchen, completion: :complete("visit") }

// The visit entered 1A and 2A, and the kitchen is now as it's given.
fn after_success(pipe: Pipe) -> State {
  var db = with_visit(1, report(["1A", "2A"]))
  db.pipes.put("kitchen", pipe)
  db
}

fn broken_by_edit(before: State, pipe: Pipe) -> Text? {
  broken_by("max", db => db.pipes.put("kitchen", pipe), before: before)
}

test "a check that a visit completed is complete whenever that entered all its apartments" {
  rule = "a check that a visit completed is complete whenever that entered all its apartments"
  expect broken_by_edit(after_success(restored), reopened) is none
  expect broken_by_edit(after_success(reopened), restored) is none
  expect broken_by_edit(after_success(restored), Pipe { ..reopened, completion: :open }) == rule
  still_open = each(kitchen, Pipe { ..kitchen, completion: :reopened("visit") })
  expect broken_by_edit(after_success(reopened), still_open) == rule
}

test "a reopened check is only made open for good with a visit that's posted, or a new due date" {
  opened = Pipe { ..reopened, completion: :open }
  expect broken_by_edit(after_success(reopened), opened)
    == "a check that a visit completed is complete whenever that entered all its apartments"
  expect broken_by_edit(after_success(reopened), Pipe { ..opened, due: march(21) }) is none
}

test "a visit no longer counts once the due date has changed, or another has been posted" {
  rule = "a check is complete only when one visit entered all its apartments"
  expect broken_by_edit(after_success(kitchen), each(reopened, restored)) == rule

  var posted_again = after_success(reopened)
  visit = posted_again.visits.get("visit") else never
  posted_again.visits.put("visit 2", Visit { ..visit, status: :canceled })
  expect broken_by_edit(posted_again, restored) == rule

  expect broken_by_edit(after_success(reopened), Pipe {
    ..each(reopened, restored),
    due: march(21),
  }) == "a check's due date doesn't change while it stays complete"
}
