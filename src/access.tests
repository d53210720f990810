import calls { Edit }
import server/access_test { Customer }
import server/scenarios { anonymous, wait }
import server/two_worlds
import ../share/dates { march }
import ./apartments
import ./days
import ./main { play }
import ./notices
import ./people { Profile }
import ./pipes { Details }
import ./plans
import ./posting
import ./helpers/accounts { id_of, invited, move_to, signed_in, technician }
import ./helpers/buildings { house, House }
import ./helpers/steps {
  add_pipe, apartment_id, call_to_post, call_to_post_plan, call_to_record, mark, plan_of, post_for,
  posted_id, set_apartments,
}

// This fails if a user can see or change what's another's, or use what's only for a manager. It
// finds each export by itself.
test "each route keeps users apart" with scenarios {
  set_time_limit(5m)
  access_test.run(play, set_up_users, [
    :shared("/_calls/account/join"),
    :shared("/_calls/reset/*"),
  ])
}

// The test above lets a `:shared` route send anything. This one plays a scene twice, changing only
// a secret, and fails if any route then sends an outsider something different.
test "only a manager can tell what a tenant's email address is" with scenarios {
  set_time_limit(5m)
  two_worlds.run(play, worlds => {
    (manager, (bo, _)) = (signed_in("manager"), invited("bo"))
    ann = Profile { name: "Ann", role: :tenant }
    _ = worlds.secretly_either(
      owner: manager,
      outsiders: [bo, anonymous()],
      () => manager.post_call(Server.people.invite("ann@example.com", ann)),
      () => manager.post_call(Server.people.invite("amy@example.com", ann)),
    )

    manager.send(Server.apartments.add(1, ["1A"]))
    _ = add_pipe(manager, "Kitchen", ["1A"], due: 12)
    for outsider in [bo, anonymous()] {
      _ = outsider.post_call(Server.plans.draft(none, []))
      _ = outsider.post_call(call_to_post_plan(plan_of(manager)))
    }
  })
}

test "no other tenant, even at home, and no technician can tell which days a tenant marked"
    with scenarios {
  set_time_limit(5m)
  two_worlds.run(play, worlds => {
    signed_in("manager").send(Server.apartments.add(1, ["1A", "1B"]))
    ((ann, _), (al, _)) = (invited("ann", home: "1A"), invited("al", home: "1A"))
    ((bo, _), (tess, _)) = (invited("bo", home: "1B"), invited("tess", :technician))
    _ = add_pipe(signed_in("manager"), "Kitchen", ["1A", "1B"], due: 12)
    call = call_to_post_plan(plan_of(signed_in("manager")))
    _ = worlds.secretly(
      owner: ann,
      outsiders: [al, bo, tess, anonymous()],
      () => ann.post_call(Server.days.mark(march(4), march(9), true)),
    )

    // A plan's refusal says whom a day doesn't suit.
    for outsider in [al, bo, tess, anonymous()] { _ = outsider.post_call(call) }
  })
}

test "a tenant can't tell that another pipe has a visit" with scenarios {
  set_time_limit(5m)
  two_worlds.run(play, worlds => {
    House { manager, cy, kitchen, .. } = house()
    (call, plan) = (call_to_post(manager, kitchen, 4), plan_of(manager))
    _ = worlds.secretly(owner: manager, outsiders: [cy, anonymous()], () => manager.post_call(call))
    for outsider in [cy, anonymous()] {
      _ = outsider.post_call(Server.pipes.plan_next(kitchen, "a visit", march(40)))
      _ = outsider.post_call(Server.plans.draft(none, []))
      _ = outsider.post_call(call_to_post_plan(plan))
    }
  })
}

test "a tenant can't tell how a neighbor answered their notice" with scenarios {
  set_time_limit(5m)
  two_worlds.run(play, worlds => {
    House { manager, ann, bo, kitchen, .. } = house()
    post_for(manager, kitchen, 4)
    call =
      Server.notices.set_note(posted_id(manager, kitchen), Edit.of("", "The key is under the mat"))
    _ = worlds.secretly(owner: ann, outsiders: [bo], () => ann.post_call(call))
  })
}

test "a tenant on a visit can't tell that another apartment has joined it" with scenarios {
  set_time_limit(5m)
  two_worlds.run(play, worlds => {
    House { manager, ann, kitchen, .. } = house()
    plan = plan_of(manager)
    post_for(manager, kitchen, 4)
    saved = manager.send(Server.pipes.details(kitchen))
    longer = Details { ..saved, apartments: saved.apartments + [apartment_id(manager, "1B")] }
    call = Server.pipes.update(kitchen, Edit.of(saved, longer))
    _ = worlds.secretly(owner: manager, outsiders: [ann], () => manager.post_call(call))
    _ = ann.post_call(Server.pipes.plan_next(kitchen, "a visit", march(40)))
    _ = ann.post_call(Server.plans.draft(none, []))
    _ = ann.post_call(call_to_post_plan(plan))
  })
}

test "a tenant can't tell which neighbor's door stayed shut" with scenarios {
  set_time_limit(5m)
  two_worlds.run(play, worlds => {
    (House { manager, ann, kitchen, .. }, tess) = (house(), technician())
    post_for(manager, kitchen, 4)
    wait(72h)
    (first, second) = (
      call_to_record(manager, kitchen, shut: ["2A"]),
      call_to_record(manager, kitchen, shut: ["3A"]),
    )
    _ = worlds.secretly_either(
      owner: tess,
      outsiders: [ann],
      () => tess.post_call(first),
      () => tess.post_call(second),
    )
  })
}

// ## People who move

test "a newcomer can't tell the last tenant's days, their note or that they had a notice"
    with scenarios {
  set_time_limit(5m)
  two_worlds.run(play, worlds => {
    House { manager, ann, cy, kitchen, .. } = house()
    _ = worlds.secretly(owner: ann, outsiders: [cy], () => {
      mark(ann, 9)
      post_for(manager, kitchen, 4)
      visit_id = posted_id(manager, kitchen)
      _ = ann.send(Server.notices.set_note(visit_id, Edit.of("", "The key is under the mat")))
      manager.post_call(Server.posting.cancel(visit_id))
    })

    move_to(manager, "ann", none)
    move_to(manager, "cy", "1A")
  })
}

test "a newcomer's notice of a visit has nothing of the last tenant's answer to it" with scenarios {
  set_time_limit(5m)
  two_worlds.run(play, worlds => {
    House { manager, ann, cy, kitchen, .. } = house()
    post_for(manager, kitchen, 4)
    visit_id = posted_id(manager, kitchen)
    call = Server.notices.set_note(visit_id, Edit.of("", "The key is under the mat"))
    _ = worlds.secretly(owner: ann, outsiders: [cy], () => ann.post_call(call))

    // Cy lives with Ann at first, while her note is still saved, and then alone.
    move_to(manager, "cy", "1A")
    for tenant in [copy ann, copy cy] { _ = tenant.post_call(Server.notices.mine()) }
    move_to(manager, "ann", none)
  })
}

test "neither one who left before a visit nor one who came after it can tell if the door opened"
    with scenarios {
  set_time_limit(5m)
  two_worlds.run(play, worlds => {
    (House { manager, ann, cy, kitchen, .. }, tess) = (house(), technician())
    (di, _) = invited("di")
    post_for(manager, kitchen, 4)
    move_to(manager, "ann", "3B")
    wait(96h)

    // Cy moves in before the visit is recorded, and Di after.
    move_to(manager, "cy", "1A")
    (opened, shut) =
      (call_to_record(manager, kitchen), call_to_record(manager, kitchen, shut: ["1A"]))
    _ = worlds.secretly_either(
      owner: tess,
      outsiders: [ann, cy, di],
      () => tess.post_call(opened),
      () => tess.post_call(shut),
    )

    move_to(manager, "di", "1A")
  })
}

test "one who has moved out can't tell the next tenant's days, notices or note" with scenarios {
  set_time_limit(5m)
  two_worlds.run(play, worlds => {
    House { manager, ann, bo, cy, kitchen } = house()

    // Ann and Bo each keep a canceled notice, and lose the one that's posted.
    for day in [4, 5] { post_for(manager, kitchen, day) }
    move_to(manager, "ann", none)
    move_to(manager, "bo", "2B")
    move_to(manager, "cy", "1A")
    _ = worlds.secretly(owner: cy, outsiders: [ann, bo], () => {
      mark(cy, 5)
      post_for(manager, kitchen, 8)
      cy.post_call(
        Server.notices.set_note(posted_id(manager, kitchen), Edit.of("", "Mind the cat"))
      )
    })
  })
}

// ## Every route

// A route that's added later is refused to a technician unless it's listed after `except`.
const not_for_technicians = """
  /_calls/* except /_calls/account/* /_calls/reset/* /_calls/session /_calls/sign_out
  /_calls/days/mine /_calls/notices/mine /_calls/recording/* /_calls/visits/*
  """

// This is called for each of two tenants, on one server.
fn set_up_users(name: Str) -> Customer {
  (signed_out, manager) = (invited("old-{name}").0, signed_in("manager"))
  manager.send(Server.apartments.add(1, [name, "{name} 2"]))
  (tenant, _) = invited(name, home: name)
  tenant.send(Server.days.mark(march(9), march(9), true))
  pipe = add_pipe(manager, "{name}'s pipe", [name, "{name} 2"], due: 20)
  set_apartments(manager, pipe, ["{name} 2", name])
  post_for(manager, pipe, day: 4)
  expect signed_out.post("/_calls/sign_out", "").status() == 204
  ((worker, _), (leaver, leaver_id)) =
    (invited("tech-{name}", :technician), invited("left-{name}", :manager))
  manager.send(Server.people.invite("gone-{name}@example.com", Profile { name, role: :tenant }))
  manager.send(Server.people.withdraw(id_of(manager, "gone-{name}")))
  Customer {
    people: [tenant],
    staff: [copy manager, copy worker],
    staff_only: [
      "/_calls/people/*", "/_calls/apartments/*", "/_calls/office/*", "/_calls/pipes/*",
      "/_calls/posting/*", "/_calls/checks/*", "/_calls/recording/*", "/_calls/visits/*",
      "/_calls/days_off/*", "/_calls/plans/*",
    ],
    refused: [(signed_out, "/_calls/account/me"), (worker, not_for_technicians)],
    leavers: [(leaver, manager.new_call(Server.people.set_disabled(leaver_id, true)))],
  }
}
