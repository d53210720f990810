import test_tabs { BrowserTab, css }
import server/scenarios { TestClient, becomes_true }
import ./checks
import ./days_off { close }
import ./loads { Block, block }
import ./main { play }
import ./pipes { add_pipe, set_due }
import ./posting { mark, post_for }
import ../share/dates { march }

with scenarios

fn plan_of(manager: TestClient, left_out: List<Text> = []) -> Plan {
  manager.send(Server.plans.draft(none, left_out))
}

// Each day of March with its load and its pipes, as in "4 (3): Bath A, Kitchen A".
fn by_day(plan: Plan) -> List<Text> {
  plan.days.map(it => {
    names = plan.entries.filter(entry => entry.day == it.day).map(entry => entry.details.name)
    "{it.day.day} ({it.load}): {names.join(", ")}"
  })
}

// Each day's heading, load and pipes, with their marks.
fn days_on(tab: BrowserTab) -> List<Text> {
  List.filled_by(tab.count(css(".planned-day")), at => {
    tab.texts(css(".planned-day:nth-child({at + 1}) :is(h2, p, a, .badge)")).join("; ")
  })
}

test "checks are planned by due date and name, and afresh when one is left out" with test_tabs {
  play(() => {
    Block { manager, tenants, kitchen_c, .. } = block(3)
    set_due(manager, kitchen_c, 5)
    mark(tenants["2B"], 8)
    tab = manager.open_tab("/")
    tab.click("Plan the checks")
    whole: List<Text> = [
      "Thursday, March 4; 3 of 3 apartments; Kitchen C",
      "Friday, March 5; 3 of 3 apartments; Bath A; Kitchen A",
      "Tuesday, March 9; 3 of 3 apartments; Kitchen B",
    ]
    expect days_on(tab) == whole

    tab.click("Leave out Kitchen C")
    expect days_on(tab) == [
      "Thursday, March 4; 3 of 3 apartments; Bath A; Kitchen A",
      "Friday, March 5; 3 of 3 apartments; Kitchen B",
    ]
    expect tab.texts(css(".left-out a")) == ["Kitchen C"]
    tab.click("Put back Kitchen C")
    expect days_on(tab) == whole and tab.count(css(".left-out")) == 0
  })
}

test "a plan has the checks that are due within 60 days, or by a day that's picked" with test_tabs {
  play(() => {
    Block { manager, kitchen_b, kitchen_c, .. } = block(none)
    set_due(manager, kitchen_b, 62)
    set_due(manager, kitchen_c, 61)
    tab = manager.open_tab("/checks/plan")
    expect tab.value("Checks due by") == "2027-04-30"
    expect days_on(tab) == ["Thursday, March 4; 6 apartments; Bath A; Kitchen A; Kitchen C"]

    tab.type("Checks due by", "2027-05-01")
    expect days_on(tab)
      == ["Thursday, March 4; 9 apartments; Bath A; Kitchen A; Kitchen C; Kitchen B"]
    tab.type("Checks due by", "2027-03-11")
    expect days_on(tab).is_empty() and tab.is_visible("This plan has nothing to post.")
  })
}

test "a plan goes around posted visits and closed days, and takes numbers by their value" {
  play(() => {
    Block { manager, kitchen_a, .. } = block(4)
    post_for(manager, kitchen_a, 5)
    close(manager, 8)
    _ = add_pipe(manager, "Drain 10", ["1B"], due: 11)
    _ = add_pipe(manager, "Drain 9", ["1C", "2B", "3B", "3C"], due: 11)
    expect by_day(plan_of(manager))
      == ["4 (4): Drain 9", "5 (4): Drain 10, Bath A", "9 (3): Kitchen B", "10 (3): Kitchen C"]
  })
}

test "a plan marks the checks that would be late, and says why others get no day" with test_tabs {
  play(() => {
    Block { manager, tenants, .. } = block(3, due: 4)
    _ = add_pipe(manager, "Roof", ["1A", "1B", "1C", "2C"], due: 5)
    _ = add_pipe(manager, "Stairs", ["1A", "1B"], due: 5)
    mark(tenants["3C"], 1, last: 366)
    close(manager, 6, last: 366)
    tab = manager.open_tab("/checks/plan")
    expect days_on(tab) == [
      "Thursday, March 4; 3 of 3 apartments; Bath A; Kitchen A",
      "Friday, March 5; 3 of 3 apartments; Kitchen B; Late",
    ]
    expect tab.texts(css(".dayless li > div")) == [
      "Kitchen C Due Mar 4, 2027 · No day in the coming year suits everyone",
      "Roof Due Mar 5, 2027 · This pipe alone is larger than the daily limit",
      "Stairs Due Mar 5, 2027 · Every day in the coming year that suits everyone is full",
    ]

    close(manager, 4, last: 5)
    expect becomes_true(15s, () => tab.is_visible("This plan has nothing to post."))
    expect tab.has_text(css(".dayless"), "No working day in the coming year allows full notice")
  })
}

// ## The overview's warning

test "the overview warns of a check that's on time alone, but not in a plan" with test_tabs {
  play(() => {
    Block { manager, kitchen_b, .. } = block(3, due: 5)
    expect manager.send(Server.checks.overview()).checks.map(it => (it.day, it.lateness))
      == List.filled(4, (some(march(4)), none))
    tab = manager.open_tab("/")
    warning = "Kitchen C It's due on Fri, Mar 5, but a plan of all the checks would give it"
    expect tab.texts(css(".trouble")) == ["{warning} Mon, Mar 8."]
    tab.click(css(".trouble"))
    expect tab.value("Checks due by") == "2028-02-29"
    expect days_on(tab) == [
      "Thursday, March 4; 3 of 3 apartments; Bath A; Kitchen A",
      "Friday, March 5; 3 of 3 apartments; Kitchen B",
      "Monday, March 8; 3 of 3 apartments; Kitchen C; Late",
    ]

    // A check that's flagged takes its place in the plan, but needs no warning.
    close(manager, 6, last: 366)
    set_due(manager, kitchen_b, 3)
    tab.visit("/checks")
    expect tab.texts(css(".trouble"))
      == ["Kitchen B No working day by Wed, Mar 3 allows full notice.", "{warning} no day."]
  })
}

test "the warning covers the checks that are due within 365 days, and no later ones" {
  play(() => {
    Block { manager, kitchen_b, kitchen_c, .. } = block(3)
    close(manager, 5, last: 366)
    set_due(manager, kitchen_b, 366)
    set_due(manager, kitchen_c, 367)
    expect manager.send(Server.checks.overview()).crowded_out
      == [Miss { pipe_id: kitchen_b, day: none }]
  })
}
