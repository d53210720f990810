import calls { Edit, Seen }
import tasks
import test_tabs { BrowserTab, css }
import server/scenarios { TestClient, becomes_true, checkpoint, kill, start, wait }
import ../share/dates { march }
import ./apartments
import ./checks
import ./days_off
import ./main { play }
import ./notices
import ./office
import ./people { Profile }
import ./pipes
import ./visits
import ./helpers/accounts { invited, move_to, signed_in, technician }
import ./helpers/buildings { Block, block, house, House }
import ./helpers/inbox { all_mail, mail_counts }
import ./helpers/steps {
  add_pipe, call_to_post, call_to_post_plan, cancel_visit, check_of, close, fates, mark, plan_of,
  post_for, reopen, set_apartments, set_building, set_due, set_limit,
}

with scenarios

// Each visit that's posted, as in "4 Bath A".
fn posted(manager: TestClient) -> List<Text> {
  manager.send(Server.visits.schedule()).posted.map(it => "{it.day.day} {it.pipe_name}").sorted()
}

// Each day of March with its load and its pipes, as in "4 (3): Bath A, Kitchen A".
fn by_day(plan: Plan) -> List<Text> {
  plan.days.map(it => {
    names = plan.entries.filter(entry => entry.day == it.day).map(entry => entry.details.name)
    "{it.day.day} ({it.load}): {names.join(", ")}"
  })
}

// Each day's heading, load and pipes, with their marks.
fn days_on(tab: BrowserTab) -> List<Text> {
  List.filled_by(tab.count(css(".planned-day")), at => {
    tab.texts(css(".planned-day:nth-child({at + 1}) :is(h2, p, a, .badge)")).join("; ")
  })
}

test "checks are planned by due date and name, and afresh when one is left out" with test_tabs {
  play(() => {
    Block { manager, tenants, kitchen_c, .. } = block(3)
    set_due(manager, kitchen_c, 5)
    mark(tenants["2B"], 8)
    tab = manager.open_tab("/")
    tab.click("Plan the checks")
    whole: List<Text> = [
      "Thursday, March 4; 3 of 3 apartments; Kitchen C",
      "Friday, March 5; 3 of 3 apartments; Bath A; Kitchen A",
      "Tuesday, March 9; 3 of 3 apartments; Kitchen B",
    ]
    expect days_on(tab) == whole

    tab.click("Leave out Kitchen C")
    expect days_on(tab) == [
      "Thursday, March 4; 3 of 3 apartments; Bath A; Kitchen A",
      "Friday, March 5; 3 of 3 apartments; Kitchen B",
    ]
    expect tab.texts(css(".left-out a")) == ["Kitchen C"]
    tab.click("Put back Kitchen C")
    expect days_on(tab) == whole and tab.count(css(".left-out")) == 0
  })
}

test "a plan has the checks that are due within 60 days, or by a day that's picked" with test_tabs {
  play(() => {
    Block { manager, kitchen_b, kitchen_c, .. } = block(none)
    set_due(manager, kitchen_b, 62)
    set_due(manager, kitchen_c, 61)
    tab = manager.open_tab("/checks/plan")
    expect tab.value("Checks due by") == "2027-04-30"
    expect days_on(tab) == ["Thursday, March 4; 6 apartments; Bath A; Kitchen A; Kitchen C"]

    tab.type("Checks due by", "2027-05-01")
    expect days_on(tab)
      == ["Thursday, March 4; 9 apartments; Bath A; Kitchen A; Kitchen C; Kitchen B"]
    tab.type("Checks due by", "2027-03-11")
    expect days_on(tab).is_empty() and tab.is_visible("This plan has nothing to post.")
    expect tab.is_disabled("Post the plan")
  })
}

test "a plan goes around posted visits and closed days, and takes numbers by their value" {
  play(() => {
    Block { manager, kitchen_a, .. } = block(4)
    post_for(manager, kitchen_a, 5)
    close(manager, 8)
    _ = add_pipe(manager, "Drain 10", ["1B"], due: 11)
    _ = add_pipe(manager, "Drain 9", ["1C", "2B", "3B", "3C"], due: 11)
    expect by_day(plan_of(manager))
      == ["4 (4): Drain 9", "5 (4): Drain 10, Bath A", "9 (3): Kitchen B", "10 (3): Kitchen C"]
  })
}

test "a plan marks the checks that would be late, and says why others get no day" with test_tabs {
  play(() => {
    Block { manager, tenants, .. } = block(3, due: 4)
    _ = add_pipe(manager, "Roof", ["1A", "1B", "1C", "2C"], due: 5)
    _ = add_pipe(manager, "Stairs", ["1A", "1B"], due: 5)
    mark(tenants["3C"], 1, last: 366)
    close(manager, 6, last: 366)
    tab = manager.open_tab("/checks/plan")
    expect days_on(tab) == [
      "Thursday, March 4; 3 of 3 apartments; Bath A; Kitchen A",
      "Friday, March 5; 3 of 3 apartments; Kitchen B; Late",
    ]
    expect tab.texts(css(".dayless li > div")) == [
      "Kitchen C Due Mar 4, 2027 · No day in the coming year suits everyone",
      "Roof Due Mar 5, 2027 · This pipe alone is larger than the daily limit",
      "Stairs Due Mar 5, 2027 · Every day in the coming year that suits everyone is full",
    ]

    close(manager, 4, last: 5)
    expect becomes_true(15s, () => tab.is_visible("This plan has nothing to post."))
    expect tab.has_text(css(".dayless"), "No working day in the coming year allows full notice")
  })
}

type Flat = Int where 0 <= it <= 5
type Soon = Int where 3 <= it <= 6  // a day of March
type Limit = Int where 2 <= it <= 5

// The model in model.tests has only two pipes.
test "a plan has the days that posting each suggestion in the overview's order would give" (
  limit: Limit,
  drawn: [([Flat; 3], Soon); 7],
  marked: Soon,
) {
  set_time_limit(5m)
  play(() => {
    House { manager, ann, kitchen, .. } = house()
    labels = ["1A", "1B", "2A", "2B", "3A", "3B"]
    for at, (flats, due) in drawn {
      _ = add_pipe(manager, "Pipe {13 - at}", Set.of(flats).map(it => labels[it]), due: due)
    }

    set_limit(manager, limit)
    if limit >= 3 { post_for(manager, kitchen, 5) }
    mark(ann, marked)
    plan = plan_of(manager)

    var by_hand = List<(Text, Date?)>()
    for check in manager.send(Server.checks.overview()).checks {
      if check.progress is not :needs_date { continue }
      day = check_of(manager, check.id).day
      if day is some(found) { post_for(manager, check.id, found.day) }
      by_hand.push((check.id, day))
    }

    expect plan.entries.map(it => (it.pipe_id, it.day)) == by_hand
  })
}

// ## The overview's warning

test "the overview warns of a check that's on time alone, but not in a plan" with test_tabs {
  play(() => {
    Block { manager, kitchen_b, .. } = block(3, due: 5)
    expect manager.send(Server.checks.overview()).checks.map(it => (it.day, it.lateness))
      == List.filled(4, (some(march(4)), none))
    tab = manager.open_tab("/")
    warning = "Kitchen C It's due on Fri, Mar 5, but a plan of all the checks would give it"
    expect tab.texts(css(".trouble")) == ["{warning} Mon, Mar 8."]
    tab.click(css(".trouble"))
    expect tab.value("Checks due by") == "2028-02-29"
    expect days_on(tab) == [
      "Thursday, March 4; 3 of 3 apartments; Bath A; Kitchen A",
      "Friday, March 5; 3 of 3 apartments; Kitchen B",
      "Monday, March 8; 3 of 3 apartments; Kitchen C; Late",
    ]

    // A check that's flagged takes its place in the plan, but needs no warning.
    close(manager, 6, last: 366)
    set_due(manager, kitchen_b, 3)
    tab.visit("/checks")
    expect tab.texts(css(".trouble"))
      == ["Kitchen B No working day by Wed, Mar 3 allows full notice.", "{warning} no day."]
  })
}

test "the warning covers the checks that are due within 365 days, and no later ones" {
  play(() => {
    Block { manager, kitchen_b, kitchen_c, .. } = block(3)
    close(manager, 5, last: 366)
    set_due(manager, kitchen_b, 366)
    set_due(manager, kitchen_c, 367)
    expect manager.send(Server.checks.overview()).crowded_out
      == [Miss { pipe_id: kitchen_b, day: none }]
  })
}

// ## Posting a plan

const as_shown: List<Text> = ["4 Bath A", "4 Kitchen A", "5 Kitchen B", "8 Kitchen C"]

test "each check of a plan becomes an ordinary visit, with its own notices and mail" {
  play(() => {
    Block { manager, tenants, kitchen_b, kitchen_c, .. } = block(3)
    set_due(manager, kitchen_c, 5)
    mark(tenants["2B"], 8)
    since = checkpoint()
    manager.send(call_to_post_plan(plan_of(manager, left_out: [kitchen_c])))
    expect posted(manager) == ["4 Bath A", "4 Kitchen A", "5 Kitchen B"]
    expect ["1A", "1B", "1C"].map(it => fates(tenants[it]).join(", "))
      == ["4 coming, 4 coming", "5 coming", ""]
    expect mail_counts(["t1a", "t1b", "t1c"], since) == [2, 1, 0]

    post_for(manager, kitchen_b, 9)
    expect fates(tenants["1B"]) == ["5 canceled", "9 coming"]
  })
}

test "a late check is posted too, and one that's left out is flagged for the full days" {
  play(() => {
    Block { manager, kitchen_c, .. } = block(3, due: 5)
    _ = add_pipe(manager, "Roof", ["1A", "1B", "1C", "2C"], due: 5)
    is_left_out = each(true, false)
    manager.send(
      call_to_post_plan(plan_of(manager, left_out: if is_left_out { [copy kitchen_c] } else { [] }))
    )
    expect posted(manager) == as_shown[..if is_left_out { 3 } else { 4 }]
    check = check_of(manager, kitchen_c)
    expect check.day == march(8)
    expect check.lateness == if is_left_out { :days_full } else { :posted_late }
  })
}

type Upset = marked | midnight | closed | filled | edited | removed | posted | canceled

test "a plan that has gone stale posts and mails nothing, and names each pipe with the reason" {
  play(() => {
    Block { manager, tenants, bath_a, kitchen_b, kitchen_c, .. } = block(3)
    call = call_to_post_plan(plan_of(manager))
    (too_soon, no_room) =
      ("is too soon for full notice.", "has no room for this pipe. Its load would go")
    reasons: List<Text> = match each(Upset.all) {
      :marked => {
        mark(tenants["3C"], 8)
        expect by_day(plan_of(manager)).last() == "9 (3): Kitchen C"
        ["Kitchen C: Monday, March 8 doesn't suit 3C."]
      }
      :midnight => {
        wait(15h)
        ["Bath A: Thursday, March 4 {too_soon}", "Kitchen A: Thursday, March 4 {too_soon}"]
      }
      :closed => {
        close(manager, 5, last: 8)
        ["Kitchen B: Friday, March 5 is closed.", "Kitchen C: Monday, March 8 is closed."]
      }
      :filled => {
        post_for(manager, add_pipe(manager, "Drain", ["1A"], due: 12), 5)
        ["Kitchen B: Friday, March 5 {no_room} from 1 to 4, and the limit is 3."]
      }
      :edited => {
        set_due(manager, bath_a, 11)
        set_apartments(manager, kitchen_c, ["1C"])
        ["Bath A", "Kitchen C"].map(it => "{it}: It has been changed since the plan was made.")
      }
      :removed => {
        manager.send(
          Server.pipes.remove(bath_a, Seen.of(manager.send(Server.pipes.details(bath_a))))
        )
        ["Bath A: It has been removed."]
      }
      :posted => {
        post_for(manager, kitchen_b, 5)
        ["Kitchen B: It has been posted since the plan was made."]
      }
      :canceled => {
        post_for(manager, kitchen_b, 10)
        cancel_visit(manager, kitchen_b)
        ["Kitchen B: It has been posted since the plan was made."]
      }
    }

    wait(1m)
    (before, since) = (posted(manager), checkpoint())
    expect manager.send(call) fails e and e.message == "Nothing was posted. {reasons.join(" ")}"
    wait(1m)
    expect posted(manager) == before and all_mail(since).is_empty()
  })
}

test "under a lower limit, the checks that share a day count against each other" {
  play(() => {
    Block { manager, .. } = block(6)
    call = call_to_post_plan(plan_of(manager))
    set_limit(manager, 5)
    expect manager.send(call) fails e
      and e.message
        == "Nothing was posted. Kitchen B: Thursday, March 4 has no room for this pipe. Its load would go from 3 to 6, and the limit is 5."
  })
}

test "other changes don't stop a plan or move its days, and it's only posted once" {
  play(() => {
    Block { manager, tenants, .. } = block(3)
    drain = add_pipe(manager, "Drain", ["1B"], due: 12)
    call = call_to_post_plan(plan_of(manager, left_out: [copy drain]))
    mark(tenants["3C"], 4)
    set_due(manager, drain, 4)
    _ = add_pipe(manager, "Attic", ["3B"], due: 4)
    set_building(manager, Building { name: "Elm Court", notice_days: 1, daily_limit: 9 })
    move_to(manager, "t1a", "1C")

    same_call = manager.with_header("idempotency-key", "k1")
    same_call.send(call)
    kill()
    start([])
    same_call.send(call)
    expect manager.send(call) fails e and e.message.contains("Bath A: It has been posted")
    expect posted(manager) == as_shown and fates(tenants["1A"]) == ["8 coming"]
  })
}

test "a plan with nothing to post, or with a pipe listed twice, is refused" {
  play(() => {
    Block { manager, .. } = block(3)
    plan = plan_of(manager)
    expect manager.send(call_to_post_plan(Plan {
      ..plan,
      entries: plan.entries + plan.entries,
    })) fails e and e.message == "A pipe is listed twice."

    set_limit(manager, 2)
    expect manager.send(call_to_post_plan(plan_of(manager))) fails e
      and e.message == "This plan has nothing to post."
  })
}

test "a change to a check that got no day stops the plan too" {
  play(() => {
    Block { manager, .. } = block(3)
    roof = add_pipe(manager, "Roof", ["1A", "1B", "1C", "2C"], due: 5)
    call = call_to_post_plan(plan_of(manager))
    set_apartments(manager, roof, ["1A"])
    expect manager.send(call) fails e and e.message.contains("Roof: It has been changed")
  })
}

test "of two managers who post a plan and a visit that crosses it, only one does" {
  play(() => {
    Block { manager, kitchen_b, kitchen_c, .. } = block(3)
    managers = [copy manager, invited("max", :manager).0]
    rival = if each(true, false) {
      call_to_post(manager, kitchen_c, 5)
    } else {
      call_to_post_plan(plan_of(manager, left_out: [kitchen_b]))
    }

    posts = [call_to_post_plan(plan_of(manager, left_out: [kitchen_c])), rival]
    simulate(only: [], () => {
      replies = tasks.map_index(2, i => managers[i].post_call(posts[i]))
      expect replies.count(reply => reply.status() == 200) == 1
      expect posted(manager).has("5 Kitchen B") == (replies[0].status() == 200)
      expect posted(manager).has("5 Kitchen C") == (replies[1].status() == 200)
    })
  })
}

test "a plan is posted whole or not at all, even if the server crashes or its disk fails" {
  set_time_limit(5m)
  play(() => {
    Block { manager, tenants, .. } = block(3)
    (same_call, call) =
      (manager.with_header("idempotency-key", "k1"), call_to_post_plan(plan_of(manager)))

    // The server waits a day on a silent relay, which notice_mail.tests covers.
    _ = simulate(except: [:silence], () => same_call.post_call(call))
    expect posted(manager).is_empty() or posted(manager) == as_shown
    same_call.send(call)
    expect posted(manager) == as_shown and fates(tenants["3C"]) == ["8 coming"]
  })
}

test "one post makes the 24 visits and 480 notices of a building with 160 apartments" {
  set_time_limit(5m)
  play(() => {
    (manager, letters) = (signed_in("manager"), ["A", "B", "C", "D", "E", "F", "G", "H"])
    for floor in 1..=20 {
      manager.send(Server.apartments.add(floor, letters.map(it => "{floor}{it}")))
    }

    listed = manager.send(Server.apartments.list())
    for it in listed {
      profile = Profile { name: it.door.label, role: :tenant, apartment_id: it.id }
      manager.send(Server.people.invite("t{it.door.label.lower_ascii()}@example.com", profile))
    }

    for letter in letters {
      apartments = listed.filter(it => it.door.label.ends_with(letter)).map(it => it.id)
      for kind in ["Kitchen", "Heating", "Bath"] {
        _ = manager.send(Server.pipes.add(Details {
          name: "{kind} {letter}",
          apartments,
          due: march(31),
        }))
      }
    }

    set_limit(manager, 40)
    plan = plan_of(manager)
    expect by_day(plan)
      == [(4, "A", "B"), (5, "C", "D"), (8, "E", "F"), (9, "G", "H")].map(((day, a, b)) => {
        "{day} (40): Bath {a}, Bath {b}, Heating {a}, Heating {b}, Kitchen {a}, Kitchen {b}"
      })

    wait(10m)
    since = checkpoint()
    manager.send(call_to_post_plan(plan))
    expect posted(manager)
      == plan.entries.map(it => "{it.day?.day else 0} {it.details.name}").sorted()
    wait(10m)
    expect all_mail(since).size == 480
  })
}

test "only a manager sees or posts a plan, or changes the limit or the days off" {
  play(() => {
    Block { manager, tenants, .. } = block(3)
    close(manager, 9)
    (plan, other) =
      (plan_of(manager), if each(true, false) { copy tenants["1A"] } else { technician() })
    raising = Server.office.update(Edit.of(plan.building, Building { daily_limit: 9 }))
    expect plan_of(other) fails e and e.kind is :forbidden
    expect other.send(call_to_post_plan(plan)) fails e and e.kind is :forbidden
    expect other.send(raising) fails e and e.kind is :forbidden
    expect other.send(Server.days_off.list()) fails e and e.kind is :forbidden
    expect close(other, 4) fails e and e.kind is :forbidden
    expect reopen(other, 9) fails e and e.kind is :forbidden
    expect plan_of(manager) == plan and posted(manager).is_empty()
  })
}

// ## The dialog

test "a manager is warned about UTC and paper notices, and posts with one set of hours"
    with test_tabs {
  play(() => {
    Block { manager, tenants, .. } = block(3, due: 5)
    for name in ["t2b", "t3c"] { move_to(manager, name, none) }
    tab = manager.open_tab("/checks/plan")
    tab.click("Post the plan")
    expect tab.texts(css("dialog dd")) == ["Bath A and Kitchen A", "Kitchen B", "Kitchen C (late)"]
    expect tab.has_text(css("dialog"), "Days are counted in UTC")
    expect tab.has_text(css("dialog"), "No tenant has accepted an invitation for 3C and 2B.")
    tab.click("Cancel")

    tab.click("Leave out Kitchen C")
    tab.click("Post the plan")
    manager.send(Server.office.confirm_utc())
    move_to(manager, "t1a", none)
    expect becomes_true(15s, () => tab.has_text(css("dialog"), "an invitation for 2B and 1A."))
    expect not tab.has_text(css("dialog"), "Days are counted in UTC")

    tab.type("Until", "08:00")
    tab.click("Post the notices")
    expect tab.is_visible("The visit has to end after it starts.")
    tab.type("Until", "11:30")
    tab.type("Message to the tenants", "The water will be off.")
    tab.set_network(each(:ok, :lost_reply(1)))
    tab.click("Post the notices")
    expect becomes_true(45s, () => tab.is_visible("The plan is posted, with 3 visits."))
    expect posted(manager) == as_shown[..3] and tab.address() == "/checks"
    expect told(tenants["2A"]) + told(tenants["1B"])
      == List.filled(3, "9:00 AM to 11:30 AM: The water will be off.")
  })
}

fn told(tenant: TestClient) -> List<Text> {
  tenant.send(Server.notices.mine()).notices.map(it => "{it.hours.text()}: {it.message}")
}

test "the dialog posts the days that it shows, and a refusal brings a fresh plan" with test_tabs {
  play(() => {
    Block { manager, tenants, .. } = block(3)
    tab = manager.open_tab("/checks/plan")
    tab.click("Post the plan")
    tab.type("Message to the tenants", "The water will be off.")

    // The mark overtakes the post, or else the screen behind the dialog has time to follow it.
    if each(true, false) {
      tab.set_network(:late_request(2s))
      tab.click("Post the notices")
      mark(tenants["3C"], 8)
    } else {
      mark(tenants["3C"], 8)
      wait(15s)
      expect tab.texts(css("dialog dt")) == ["Thu, Mar 4", "Fri, Mar 5", "Mon, Mar 8"]
      tab.click("Post the notices")
    }

    wait(15s)
    expect tab.texts(css("[role=alert]")).filter(it => not it.is_empty())
      == ["Nothing was posted. Kitchen C: Monday, March 8 doesn't suit 3C. Here is a fresh plan."]
    expect days_on(tab).last() == "Tuesday, March 9; 3 of 3 apartments; Kitchen C"
    expect tab.texts(css("dialog dt")) == ["Thu, Mar 4", "Fri, Mar 5", "Tue, Mar 9"]
    expect posted(manager).is_empty() and tab.is_disabled("Post the notices")

    tab.set_network(:ok)
    tab.click("Use the fresh plan")
    tab.click("Post the notices")
    expect posted(manager).last() == "9 Kitchen C"
    expect told(tenants["3C"]) == ["9:00 AM to 1:00 PM: The water will be off."]
  })
}

test "a plan that's refused at midnight is shown afresh, though nothing was saved" with test_tabs {
  play(() => {
    Block { manager, .. } = block(3)
    wait(14h + 58m)
    tab = manager.open_tab("/checks/plan")
    tab.click("Post the plan")
    wait(3m)
    tab.click("Post the notices")
    expect tab.has_text(css(".alert.danger"), "Bath A: Thursday, March 4 is too soon")
    expect days_on(tab)[0] == "Friday, March 5; 3 of 3 apartments; Bath A; Kitchen A"
  })
}
