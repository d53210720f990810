// These tests break each rule on purpose. The mutations never do, so nothing else would notice if
// one were weakened or removed.
import ../share/dates { march }

const kitchen = Pipe { name: "Kitchen", place: "", apartments: ["1A", "2A"], due: march(20) }

fn sample() -> State {
  var sample = State {}
  sample.apartments.insert("1A", Apartment { label: "1A", floor: 1 })
  sample.apartments.insert("2A", Apartment { label: "2A", floor: 2 })
  sample.apartments.insert("3A", Apartment { label: "3A", floor: 3 })
  sample.homes.insert("ann", Home { apartment_id: "1A" })
  sample.homes.insert("bo", Home { apartment_id: "2A" })
  sample.pipes.insert("kitchen", kitchen)
  sample
}

// Returns the name of the rule that this edit breaks, if any. Max is a manager, Tess is a
// technician, and anyone else is a tenant.
fn broken_by(user_id: Str, make_edit: fn(edit State)) -> Text? {
  role: Role = match user_id {
    "max" => :manager
    "tess" => :technician
    else => :tenant
  }

  before = sample()
  var after = copy before, tx = saved_state.fake_tx(user_id, Moment.epoch(), role.rank)
  make_edit(edit after)
  saved_state.run_rules(before, after, edit tx)
  tx.broken_rule.map(rule => "{rule.text()}")
}

test "only a manager can name someone else" {
  expect broken_by(each("ann", "max"), db => db.names.put("ann", "Ann")) is none
  expect broken_by(each("bo", "tess"), db => db.names.put("ann", "Ann"))
    == "only a manager can name someone else"
}

test "only a manager changes the building" {
  expect broken_by("max", db => db.apartments.remove("3A")) is none
  expect broken_by(each("ann", "tess"), db => { db.building.notice_days = 1 })
    == "only a manager changes the building"
  expect broken_by("ann", db => db.homes.put("ann", Home { apartment_id: "2A" }))
    == "only a manager changes the building"
  expect broken_by(each("ann", "tess"), db => db.pipes.remove("kitchen"))
    == "only a manager changes the building"
  expect broken_by(each("ann", "tess"), db => db.apartments.remove("3A"))
    == "only a manager changes the building"
}

test "nothing refers to an apartment that isn't there" {
  expect broken_by("max", db => db.homes.put("ann", Home { apartment_id: "9Z" }))
    == "a tenant's apartment exists"
  expect broken_by("max", db => db.pipes.put("kitchen", Pipe { ..kitchen, apartments: ["9Z"] }))
    == "a pipe's apartments exist"

  is_in_use = "an apartment that's in use isn't removed"
  expect broken_by("max", db => {
    db.homes.remove("ann")
    db.apartments.remove("1A")
  }) == is_in_use

  expect broken_by("max", db => {
    db.pipes.remove("kitchen")
    db.apartments.remove("1A")
  }) == is_in_use
}

test "only a tenant changes their days" {
  (diary, rule) = (Diary { days: [march(9)] }, "only a tenant changes their days")
  expect broken_by("ann", db => db.diaries.put("ann", Private("ann", diary))) is none
  expect broken_by(each("bo", "max"), db => db.diaries.put("ann", Private("ann", diary))) == rule
  expect broken_by("ann", db => db.diaries.put("ann", Private("bo", diary))) == rule
}
