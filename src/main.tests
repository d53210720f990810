// Scenes run the real main on a simulated network, disk and clock.
import calls { CallError }
import server/scenarios { TestClient, wait }
import ../share/dates { march }
import ./checks
import ./days
import ./notices { fates }
import ./people { move_to }
import ./posting { House, house, post_for, posted_id }
import ./recording { recording, technician }

// Starts the server and runs a scene.
pub fn play(scene: fn()) {
  settings: [Str] = [
    "ADMIN_EMAIL=manager@example.com",
    "ADMIN_PASSWORD=a-password",
    "SMTP={scenarios.mail_relay_address("smtp")}",
    "MAIL_FROM=app@example.com",
    "SITE_URL=https://app.example",
  ]

  scenarios.run(main, settings: settings, scene)
}

// ## Against a plain model
// Days are counted from Monday, March 1, which is day 1.

type Tenant = ann | bo | cy
type Offset = Int where 0 <= it <= 8  // days from today
type Story = Int where 1 <= it <= 3

type Step =
  | mark(Tenant, Offset, Bool)
  | post(Offset)
  | post_suggested
  | cancel
  | move(Tenant, Story?)  // onto the kitchen pipe, or with none, off it
  | next_day
  | record_on_the_day(Story?)  // with the floor whose door stays shut

type Model {
  today: Int = 1,
  floors: List<Int?> = [1, 2, none],  // by tenant
  marks: List<(Tenant, Int)> = [],
  posted: Int? = none,
  is_complete: Bool = false,
}

fn Model.is_free(self, day: Int) -> Bool {
  is_marked = Tenant.all.any(who => @floors[Int(who)] is not none and @marks.has((who, day)))
  day >= @today + 3 and day % 7 != 6 and day % 7 != 0 and not is_marked
}

fn Model.earliest(self) -> Int {
  var day = @today
  while not @is_free(day) { day += 1 }
  day
}

fn Model.post(edit self, place: House, day: Int) {
  is_allowed = @is_free(day) and not @is_complete and (@posted else @today) >= @today
  expect is_refused(() => post_for(place.manager, place.kitchen, day)) != is_allowed
  if is_allowed { @posted = day }
}

fn Model.move(edit self, place: House, who: Tenant, floor: Int?) {
  is_too_late = floor is not none
    and floor != @floors[Int(who)]
    and @posted is some(day)
    and @today <= day < @today + 3
  label = if floor is some(number) { "{number}A" } else { "1B" }
  expect is_refused(() => move_to(place.manager, who.name, label)) == is_too_late
  if not is_too_late { @floors[Int(who)] = floor }
}

fn Model.record(edit self, place: House, tess: TestClient, shut: Int?) {
  day = @posted else return
  if day > @today { wait(24h * (day - @today)) }
  call = match shut {
    some(floor) => recording(place.manager, place.kitchen, shut: ["{floor}A"])
    none => recording(place.manager, place.kitchen)
  }

  (@today, @posted, @is_complete) = (max(day, @today), none, shut is none)
  expect tess.send(call) == @is_complete
}

fn Model.play_step(edit self, place: House, tess: TestClient, step: Step) {
  match step {
    :mark(who, offset, is_on) => {
      day = @today + offset
      client_of(place, who).send(Server.days.mark(march(day), march(day), is_on))
      @marks.retain(it => it != (who, day))
      if is_on { @marks.push((who, day)) }
    }
    :post(offset) => @post(place, @today + offset)
    :post_suggested => @post(place, @earliest())
    :cancel => if @posted.take() is not none {
      place.manager.send(Server.posting.cancel(posted_id(place.manager, place.kitchen)))
    }
    :move(who, floor) => @move(place, who, floor.map(it => Int(it)))
    :next_day => {
      wait(24h)
      @today += 1
    }
    :record_on_the_day(shut) => @record(place, tess, shut.map(it => Int(it)))
  }
}

fn Model.compare(self, place: House) {
  check = copy place.manager.send(Server.checks.one(place.kitchen)).check
  expect (check.progress is :complete) == @is_complete
  day = @posted else @earliest()
  if not @is_complete { expect check.day == march(day) }
  expect (check.lateness is not none) == (not @is_complete and max(day, @today) > 12)

  for who in Tenant.all {
    has_notice = @floors[Int(who)] is not none and @posted is some(coming) and coming >= @today
    notices = fates(client_of(place, who)).filter(it => it.ends_with("coming"))
    expect notices.size == if has_notice { 1 } else { 0 }
  }
}

fn client_of(place: House, who: Tenant) -> TestClient {
  match who {
    :ann => place.ann
    :bo => place.bo
    :cy => place.cy
  }
}

// A refusal has to be the mutation's own, with words for the person, and not a rule's 500.
fn is_refused(call: fn() fails CallError) -> Bool {
  call() catch refusal {
    expect refusal.kind is :invalid
    return true
  }

  false
}

test "dates, notices and flags agree with a plain model, whatever people do" (steps: [Step; 12])
    with scenarios {
  set_time_limit(5m)
  play(() => {
    (place, tess) = (house(), technician())
    var model = Model {}
    for step in steps {
      model.play_step(place, tess, step)
      model.compare(place)
    }
  })
}
