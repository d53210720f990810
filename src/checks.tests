import test_tabs { css }
import server/scenarios { becomes_true, wait }
import ./account { signed_in }
import ./main { play }
import ./pipes { add_pipe, set_apartments }
import ./posting { House, house, mark, post_for }
import ./recording { recording, technician }

with scenarios

test "a new building's manager is shown where to start" with test_tabs {
  play(() => {
    expect signed_in("manager").open_tab("/").is_visible("Set up your building")
  })
}

test "each check shows its date and status, and those that can't be on time say why"
    with test_tabs {
  play(() => {
    House { manager, ann, bo, cy, kitchen } = house()
    mark(ann, 4, last: 8)
    mark(bo, 9, last: 12)
    _ = add_pipe(manager, "Gas", ["2B", "3B"], due: -3)
    _ = add_pipe(manager, "Heat", ["2B"], due: 3)
    _ = add_pipe(manager, "Roof", ["1A"], due: 9)
    post_for(manager, add_pipe(manager, "Bath", ["3B"], due: 5), 8)
    post_for(manager, add_pipe(manager, "Drain", ["1B"], due: 20), 5)
    mark(cy, 5)

    tab = manager.open_tab("/")
    expect tab.texts(css(".stats dd")) == ["4", "4", "2", "0 of 6"]
    expect tab.texts(css("tbody tr")) == [
      "Gas 2B, 3B Feb 25, 2027 Earliest: Thu, Mar 4 Needs a date Overdue",
      "Heat 2B Mar 3, 2027 Earliest: Thu, Mar 4 Needs a date Can't be on time",
      "Bath 3B Mar 5, 2027 Mon, Mar 8 Posted Can't be on time",
      "Roof 1A Mar 9, 2027 Earliest: Tue, Mar 9 Needs a date",
      "Kitchen 1A, 2A, 3A Mar 12, 2027 Earliest: Mon, Mar 15 Needs a date Can't be on time",
      "Drain 1B Mar 20, 2027 Fri, Mar 5 Posted",
    ]
    expect tab.texts(css(".trouble span")) == [
      "It was due on Feb 25, 2027.",
      "No working day by Wed, Mar 3 allows full notice.",
      "Its visit is posted for after the due date, Fri, Mar 5.",
      "No day by Fri, Mar 12 allows full notice and suits everyone.",
      "Fri, Mar 5 is posted, but no longer suits 1B.",
    ]

    set_apartments(manager, kitchen, ["1A", "3A"])
    expect becomes_true(15s, () => tab.texts(css(".stats dd"))[0] == "3")
  })
}

test "a check is flagged when time runs out, on a screen that's been left open" with test_tabs {
  play(() => {
    manager = signed_in("manager")
    manager.send(Server.apartments.add(1, ["1A"]))
    _ = add_pipe(manager, "Kitchen", ["1A"], due: 4)
    wait(14h + 50m)
    tab = manager.open_tab("/")
    expect tab.texts(css("tbody .badge")) == ["Needs a date"]
    wait(20m)
    expect tab.texts(css("tbody .badge")) == ["Needs a date", "Can't be on time"]
  })
}

test "a check's status follows it through a missed door to a late finish" with test_tabs {
  play(() => {
    (House { manager, kitchen, .. }, tess) = (house(), technician())
    post_for(manager, kitchen, 9)
    wait(216h)
    expect status(manager) == ["Tue, Mar 9 Not recorded", "0 0 1 0 of 1"]
    _ = tess.send(recording(manager, kitchen, shut: ["2A"]))
    expect status(manager)
      == ["Earliest: Mon, Mar 15 Needs attempt 2 Can't be on time", "1 1 0 0 of 1"]

    // Leaving out the door that stayed shut doesn't turn that visit into a success.
    set_apartments(manager, kitchen, ["1A", "3A"])
    post_for(manager, kitchen, 15)
    wait(120h)
    expect status(manager) == ["Mon, Mar 15 Posted Overdue", "1 0 1 0 of 1"]
    _ = tess.send(recording(manager, kitchen))
    expect status(manager) == ["Mon, Mar 15 Completed late", "0 0 0 1 of 1"]
  })
}

// The only pipe's visit and status, and the totals.
fn status(manager: scenarios.TestClient) -> List<Text> {
  tab = manager.open_tab("/checks")
  shown: List<Text> = [
    tab.texts(css("tbody td:nth-last-child(-n+2)")).join(" "),
    tab.texts(css(".stats dd")).join(" "),
  ]
  tab.close()
  shown
}
