// When a check is complete, reopened or open for good.
import calls { Edit }
import test_tabs { BrowserTab, css }
import server/scenarios { checkpoint, kill, start, stored_rows, wait }
import ../share/dates { march }
import ./main { play }
import ./pipes { Details }
import ./helpers/accounts { signed_in, technician }
import ./helpers/buildings { house, House, Tower, tower }
import ./helpers/inbox { all_mail }
import ./helpers/screens { expect_complete_without_4a }
import ./helpers/steps {
  apartment_id, call_to_post, call_to_post_plan, call_to_record, cancel_visit, check_of, plan_of,
  post_for, posted_id, set_apartments, set_due,
}

with scenarios

// ## The due date of a complete check

const plan_it_instead = `Nothing was saved. This check is complete, so its due date can't change. To start the next check, use "Plan it" on the pipe's screen.`

// It's Thursday, March 4, and the kitchen's check has just been completed.
fn completed_house() -> House {
  (place, tess) = (house(), technician())
  post_for(place.manager, place.kitchen, 4)
  wait(72h)
  expect tess.send(call_to_record(place.manager, place.kitchen))
  place
}

test "a complete check can be renamed, but only Plan it gives it a new due date" with test_tabs {
  play(() => {
    House { manager, kitchen, .. } = completed_house()
    saved = manager.send(Server.pipes.details(kitchen))
    tab = manager.open_tab("/checks/{kitchen}/edit")
    tab.type("Name", "Galley")
    tab.type("Check due by", "2027-03-20")
    tab.click("Save")
    expect manager.send(Server.pipes.details(kitchen)) == saved
    expect tab.is_visible(plan_it_instead)

    tab.type("Check due by", "2027-03-12")
    tab.click("Save")
    expect tab.texts(css("h1")) == ["Galley"] and tab.texts(css("header .badge")) == ["Complete"]

    tab.type("Next check due by", "2027-03-20")
    tab.click("Plan it")
    tab.close()
    wait(24h * 17)
    expect signed_in("manager").open_tab("/checks/{kitchen}").texts(css("header .badge"))
      == ["Needs a date", "Overdue"]
  })
}

test "an edit may change the due date if it adds an apartment, but not if it only takes one off" {
  play(() => {
    House { manager, kitchen, .. } = completed_house()
    saved = manager.send(Server.pipes.details(kitchen))
    shorter = Details { ..saved, apartments: saved.apartments[..2], due: march(19) }
    expect manager.send(Server.pipes.update(kitchen, Edit.of(saved, shorter))) fails e
      and e.message == plan_it_instead
    expect manager.send(Server.pipes.details(kitchen)) == saved

    apartments = saved.apartments + [apartment_id(manager, "1B")]
    longer = Details { ..saved, apartments, due: march(19) }
    _ = manager.send(Server.pipes.update(kitchen, Edit.of(saved, longer)))
    check = check_of(manager, kitchen)
    expect check.due == march(19) and check.progress is :needs_date
  })
}

test "a new due date goes by how the check stands when it's saved" with test_tabs {
  play(() => {
    (House { manager, kitchen, .. }, tess) = (house(), technician())
    post_for(manager, kitchen, 4)
    wait(72h)
    tab = manager.open_tab("/checks/{kitchen}/edit")
    tab.type("Check due by", "2027-03-19")

    has_opened = each(true, false)
    _ = tess.send(call_to_record(manager, kitchen, shut: if has_opened { [] } else { ["2A"] }))
    tab.click("Save")
    expect manager.send(Server.pipes.details(kitchen)).due
      == march(if has_opened { 12 } else { 19 })
    expect tab.is_visible(plan_it_instead) == has_opened
  })
}

// ## Reopening a complete check

const reopens = "Saving reopens this check"

// It's March 18 in the tower, and Kitchen A's visit has just been recorded.
fn visited_tower(shut: [Str] = []) -> Tower {
  (Tower { kitchen, .. }, _) = (tower(), technician())
  wait(24h * 17)
  manager = signed_in("manager")
  _ = signed_in("tess").send(call_to_record(manager, kitchen, shut: shut))
  Tower { manager, kitchen }
}

// Ticks or clears a box and saves. Returns whether the edit warned that it reopens the check.
fn toggle(tab: BrowserTab, label: Str) -> Bool {
  tab.click("Edit")
  expect not tab.has_text(css("form"), reopens)
  tab.click(label)
  has_warned = tab.has_text(css("form"), reopens)
  tab.click("Save")
  has_warned
}

test "a box that's ticked or cleared by mistake can be put right, and the check is complete again"
    with test_tabs {
  play(() => {
    (Tower { manager, kitchen }, since) = (visited_tower(), checkpoint())
    tab = manager.open_tab("/checks/{kitchen}")
    warned_of_4a = toggle(tab, "4A")
    expect tab.texts(css("header .badge")) == ["Needs a date"]

    kill()
    start([])
    tab.reload()
    expect not toggle(tab, "4A")
    expect tab.is_visible("Completed on Mar 18, 2027") and warned_of_4a
    for _ in 0..2 {
      expect not toggle(tab, "3A")
      expect tab.is_visible("Completed on Mar 18, 2027")
    }

    tab.close()
    wait(24h * 15)
    check = check_of(signed_in("manager"), kitchen)
    expect (check.progress, check.day, check.lateness) == (:complete, some(march(18)), none)
    expect all_mail(since).is_empty()
  })
}

test "after another visit is posted or the due date changes, only a new visit completes a check" {
  play(() => {
    Tower { manager, kitchen } = visited_tower()
    set_apartments(manager, kitchen, ["1A", "2A", "3A", "4A"])
    match each("post", "plan", "due", "due and back") {
      "post" => post_for(manager, kitchen, 25)
      "plan" => manager.send(call_to_post_plan(plan_of(manager)))
      "due" => set_due(manager, kitchen, 61)
      else => for due in [61, 31] { set_due(manager, kitchen, due) }
    }

    if posted_id(manager, kitchen) != "" { cancel_visit(manager, kitchen) }
    set_apartments(manager, kitchen, ["1A", "2A", "3A"])
    expect check_of(manager, kitchen).progress is :needs_date
  })
}

test "a reopened check is saved as open once another visit is posted, singly or in a plan" {
  play(() => {
    Tower { manager, kitchen } = visited_tower()
    set_apartments(manager, kitchen, ["1A", "2A", "3A", "4A"])
    expect stored_rows("pipes")[0].value.contains("reopened")
    manager.send(each(call_to_post(manager, kitchen, 25), call_to_post_plan(plan_of(manager))))
    expect not stored_rows("pipes")[0].value.contains("reopened")
  })
}

test "taking off an apartment that stayed shut completes nothing" {
  play(() => {
    Tower { manager, kitchen } = visited_tower(shut: ["3A"])
    set_apartments(manager, kitchen, ["1A", "2A"])
    expect check_of(manager, kitchen).progress is :needs_date
  })
}

test "an edit that puts the boxes right and changes the due date never leaves a check complete" {
  play(() => {
    Tower { manager, kitchen } = visited_tower()
    original = manager.send(Server.pipes.details(kitchen))
    later = Details { ..original, due: march(61) }
    set_apartments(manager, kitchen, ["1A", "2A"])
    shorter = manager.send(Server.pipes.details(kitchen))
    expect manager.send(Server.pipes.update(kitchen, Edit.of(shorter, later))) fails e
      and e.message == plan_it_instead

    set_apartments(manager, kitchen, ["1A", "2A", "4A"])
    longer = manager.send(Server.pipes.details(kitchen))
    _ = manager.send(Server.pipes.update(kitchen, Edit.of(longer, later)))
    expect check_of(manager, kitchen).progress is :needs_date
  })
}

test "a plan isn't posted for a check that's complete again, and says why" {
  play(() => {
    Tower { manager, kitchen } = visited_tower()
    set_apartments(manager, kitchen, ["1A", "2A", "3A", "4A"])
    call = call_to_post_plan(plan_of(manager))
    set_apartments(manager, kitchen, ["1A", "2A", "3A"])
    expect manager.send(call) fails e
      and e.message == "Nothing was posted. Kitchen A: It has been changed since the plan was made."
  })
}

test "an edit that's open as the check is completed then warns that it would reopen it"
    with test_tabs {
  play(() => {
    (House { manager, kitchen, .. }, tess) = (house(), technician())
    post_for(manager, kitchen, 4)
    wait(72h)
    tab = manager.open_tab("/checks/{kitchen}/edit")
    for label in ["1B", "2B"] { tab.click(label) }
    expect not tab.has_text(css("form"), reopens) and tess.send(call_to_record(manager, kitchen))
    wait(5s)
    expect tab.is_visible(
      "{reopens}, since the visit that completed it didn't enter 1B and 2B. The whole pipe will need another visit."
    )
  })
}

test "a reopened check stays so through other edits, until all that was added is taken off"
    with test_tabs {
  play(() => {
    Tower { manager, kitchen } = visited_tower()
    set_apartments(manager, kitchen, ["1A", "2A", "3A", "4A"])
    expect_complete_without_4a(manager, kitchen)
  })
}

test "only the last visit that completed a check counts, and Plan it ends that for good" {
  play(() => {
    Tower { manager, kitchen } = visited_tower()
    (three, four) = (["1A", "2A", "3A"], ["1A", "2A", "3A", "4A"])
    set_apartments(manager, kitchen, four)
    post_for(manager, kitchen, 25)
    visit_id = posted_id(manager, kitchen)
    wait(24h * 7)
    expect signed_in("tess").send(call_to_record(manager, kitchen))
    set_apartments(manager, kitchen, three)
    check = check_of(manager, kitchen)
    expect check.progress is :complete and check.day == march(25)

    manager.send(Server.pipes.plan_next(kitchen, visit_id, march(31)))
    expect check_of(manager, kitchen).progress is :needs_date
    set_apartments(manager, kitchen, four)
    set_apartments(manager, kitchen, three)
    expect check_of(manager, kitchen).progress is :needs_date
  })
}
