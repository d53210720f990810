import test_tabs { css }
import server/scenarios { becomes_true, wait }
import ./apartments
import ./main { play }
import ./notices
import ./helpers/accounts { signed_in, technician }
import ./helpers/buildings { house, House }
import ./helpers/steps {
  add_pipe, call_to_record, fates, mark, post_for, posted_id, set_apartments,
}

with scenarios

test "a new building's manager is shown where to start" with test_tabs {
  play(() => {
    expect signed_in("manager").open_tab("/").is_visible("Set up your building")
  })
}

test "each check shows its date and status, and those that can't be on time say why"
    with test_tabs {
  play(() => {
    House { manager, ann, bo, cy, kitchen } = house()
    mark(ann, 4, last: 8)
    mark(bo, 9, last: 12)
    _ = add_pipe(manager, "Gas", ["2B", "3B"], due: -3)
    _ = add_pipe(manager, "Heat", ["2B"], due: 3)
    _ = add_pipe(manager, "Roof", ["1A"], due: 9)
    post_for(manager, add_pipe(manager, "Bath", ["3B"], due: 5), 8)
    post_for(manager, add_pipe(manager, "Drain", ["1B"], due: 20), 5)
    mark(cy, 5)

    tab = manager.open_tab("/")
    expect tab.texts(css(".stats dd")) == ["4", "4", "2", "0 of 6"]
    expect tab.texts(css("tbody tr")) == [
      "Gas 2B, 3B Feb 25, 2027 Earliest: Thu, Mar 4 Needs a date Overdue",
      "Heat 2B Mar 3, 2027 Earliest: Thu, Mar 4 Needs a date Can't be on time",
      "Bath 3B Mar 5, 2027 Mon, Mar 8 Posted Can't be on time",
      "Roof 1A Mar 9, 2027 Earliest: Tue, Mar 9 Needs a date",
      "Kitchen 1A, 2A, 3A Mar 12, 2027 Earliest: Mon, Mar 15 Needs a date Can't be on time",
      "Drain 1B Mar 20, 2027 Fri, Mar 5 Posted",
    ]
    expect tab.texts(css(".trouble span")) == [
      "It was due on Feb 25, 2027.",
      "No working day by Wed, Mar 3 allows full notice.",
      "Its visit is posted for after the due date, Fri, Mar 5.",
      "No day by Fri, Mar 12 allows full notice and suits everyone.",
      "Fri, Mar 5 is posted, but no longer suits 1B.",
    ]

    set_apartments(manager, kitchen, ["1A", "3A"])
    expect becomes_true(15s, () => tab.texts(css(".stats dd"))[0] == "3")
  })
}

test "the drawing has each pipe at its own floors, in the color of its status" with test_tabs {
  play(() => {
    House { manager, kitchen, .. } = house()
    post_for(manager, kitchen, 4)
    _ = add_pipe(manager, "Gas", ["1B", "3B", "3A"], due: 2)
    _ = add_pipe(manager, "Heat", ["2B"], due: 20)
    tab = manager.open_tab("/")
    expect tab.texts(css(".stories small")) == ["Floor 3", "Floor 2", "Floor 1"]
    expect tab.texts(css(".pipe.late .story:nth-child(1) b")) == ["3A", "3B"]
    expect tab.texts(css(".pipe .story:nth-child(2) b")) == ["2A", "2B"]
    expect tab.texts(css(".pipe.posted b")) == ["3A", "2A", "1A"]
    expect tab.count(css(".pipe.late .passed")) == 3
      and tab.count(css(".pipe:last-child .passed")) == 1
  })
}

test "a check is flagged when time runs out, on a screen that's been left open" with test_tabs {
  play(() => {
    manager = signed_in("manager")
    manager.send(Server.apartments.add(1, ["1A"]))
    _ = add_pipe(manager, "Kitchen", ["1A"], due: 4)
    wait(14h + 50m)
    tab = manager.open_tab("/")
    expect tab.texts(css("tbody .badge")) == ["Needs a date"]
    wait(20m)
    expect tab.texts(css("tbody .badge")) == ["Needs a date", "Can't be on time"]
  })
}

test "a check's status follows it through a missed door to a late finish" with test_tabs {
  play(() => {
    (House { manager, kitchen, .. }, tess) = (house(), technician())
    post_for(manager, kitchen, 9)
    wait(216h)
    expect status(manager) == ["Tue, Mar 9 Not recorded", "0 0 1 0 of 1"]
    _ = tess.send(call_to_record(manager, kitchen, shut: ["2A"]))
    expect status(manager)
      == ["Earliest: Mon, Mar 15 Needs attempt 2 Can't be on time", "1 1 0 0 of 1"]

    // Leaving out the door that stayed shut doesn't turn that visit into a success.
    set_apartments(manager, kitchen, ["1A", "3A"])
    post_for(manager, kitchen, 15)
    wait(120h)
    expect status(manager) == ["Mon, Mar 15 Posted Overdue", "1 0 1 0 of 1"]
    _ = tess.send(call_to_record(manager, kitchen))
    expect status(manager) == ["Mon, Mar 15 Completed late", "0 0 0 1 of 1"]
  })
}

// The only pipe's visit and status, and the totals.
fn status(manager: scenarios.TestClient) -> List<Text> {
  tab = manager.open_tab("/checks")
  shown: List<Text> = [
    tab.texts(css("tbody td:nth-last-child(-n+2)")).join(" "),
    tab.texts(css(".stats dd")).join(" "),
  ]
  tab.close()
  shown
}

// ## One pipe's screen

test "the manager sees whom each day doesn't suit, and posts the earliest that suits all"
    with test_tabs {
  play(() => {
    House { manager, ann, bo, cy, .. } = house()
    mark(ann, 4, last: 5)
    mark(bo, 5)
    mark(cy, 8)
    tab = manager.open_tab("/")
    tab.click("Kitchen")
    expect tab.texts(css(".doors .cell")) == ["3A Needs paper", "2A bo", "1A ann"]
    expect tab.texts(css(".column.open strong"))
      == ["8", "9", "10", "11", "12", "15", "16", "17", "18", "19"]
    expect tab.texts(css(".column.due strong")) == ["12"]
    expect tab.texts(css(".column:has(.marked:last-child) strong")) == ["4", "5"]
    expect tab.count(css(".column .marked")) == 3
    expect tab.is_disabled("Friday, March 5 doesn't suit 2A, 1A")
    expect tab.texts(css(".lead h2")) == ["Monday, March 8"]
    expect tab.is_visible("It's on time, with room for another attempt.")

    tab.click("Post this date")
    expect tab.has_text(css("dialog"), "No tenant has accepted an invitation for 3A.")
    tab.type("Until", "08:00")
    tab.click("Post the notice")
    expect tab.is_visible("The visit has to end after it starts.")
    tab.type("Until", "11:30")
    tab.type("Message to the tenants", "The water will be off.")
    tab.set_network(each(:ok, :lost_reply(1)))
    tab.click("Post the notice")
    expect becomes_true(45s, () => tab.count(css("dialog")) == 0)
    expect tab.texts(css(".lead h2")) == ["Monday, March 8, 9:00 AM to 11:30 AM"]
    expect fates(ann) == ["8 coming"]
      and ann.open_tab("/", browser: "phone").is_visible("The water will be off.")
  })
}

test "a day that a tenant has just marked isn't posted, whether or not the screen knew"
    with test_tabs {
  play(() => {
    House { manager, ann, bo, kitchen, .. } = house()
    tab = manager.open_tab("/checks/{kitchen}")
    tab.click("Post this date")

    // The manager presses first, on a slow connection, and Ann's mark overtakes that.
    if each(true, false) {
      tab.set_network(:late_request(2s))
      tab.click("Post the notice")
      mark(ann, 4)
      expect becomes_true(
        15s,
        () => tab.is_visible(
          "Nothing was posted: Thursday, March 4 doesn't suit 1A. The earliest date is Friday, March 5."
        ),
      )
    } else {
      mark(ann, 4)
    }

    expect becomes_true(15s, () => tab.is_visible("This day now doesn't suit 1A. Choose another."))
    expect tab.is_disabled("Post the notice") and fates(bo).is_empty()
  })
}

test "a manager sees who has read a notice, moves the visit, and cancels it" with test_tabs {
  play(() => {
    House { manager, ann, kitchen, .. } = house()
    post_for(manager, kitchen, 4)
    ann.send(Server.notices.confirm(posted_id(manager, kitchen)))
    tab = manager.open_tab("/checks/{kitchen}")
    expect tab.is_visible("Posted on Mon, Mar 1 · read by 1 of 2")

    tab.click("Monday, March 15 suits everyone")
    expect tab.is_visible("That's 3 days after the check is due.")
    tab.click("Cancel")
    tab.click("Wednesday, March 10 suits everyone")
    expect tab.is_visible("It's on time, but another attempt wouldn't be.")
    expect tab.is_visible("This cancels the visit on Thursday, March 4.")
    tab.click("Post the notice")
    expect tab.is_visible("Posted on Mon, Mar 1 · read by 0 of 2")

    tab.click("Cancel the visit")
    tab.click("Cancel it")
    expect tab.texts(css(".history li")) == ["Mar 10, 2027 Canceled", "Mar 4, 2027 Canceled"]
    expect fates(ann) == ["4 canceled", "10 canceled"]
  })
}

test "once a check is complete, the next is offered for a year later" with test_tabs {
  play(() => {
    (House { manager, kitchen, .. }, tess) = (house(), technician())
    post_for(manager, kitchen, 4)
    wait(72h)
    _ = tess.send(call_to_record(manager, kitchen, shut: ["3A"]))
    post_for(manager, kitchen, 8)
    wait(96h)
    _ = tess.send(call_to_record(manager, kitchen))

    tab = manager.open_tab("/checks/{kitchen}")
    expect tab.is_visible("Completed on Mar 8, 2027") and tab.count(css(".picker")) == 0
    expect tab.texts(css(".history li"))
      == ["Mar 8, 2027 All entered", "Mar 4, 2027 Not entered: 3A"]
    tab.click("Plan it")
    expect tab.is_visible("Due Mar 8, 2028 · in 366 days")
    expect tab.texts(css("header .badge")) == ["Needs a date"]
  })
}

test "a visit on the due date is on time" with test_tabs {
  play(() => {
    (House { manager, kitchen, .. }, tess) = (house(), technician())
    tab = manager.open_tab("/checks/{kitchen}")
    tab.click("Friday, March 12 suits everyone")
    expect tab.is_visible("It's on time, but another attempt wouldn't be.")
    tab.click("Post the notice")
    tab.close()
    wait(264h)
    _ = tess.send(call_to_record(manager, kitchen))
    expect status(manager) == ["Fri, Mar 12 Complete", "0 0 0 1 of 1"]
  })
}

test "the days open near a far-off suggestion, and page with no gaps back to today" with test_tabs {
  play(() => {
    House { manager, ann, kitchen, .. } = house()
    mark(ann, 1, last: 29)
    tab = manager.open_tab("/checks/{kitchen}")
    expect tab.is_visible("Sat, Mar 20 to Fri, Apr 9")
    expect tab.texts(css(".column.current strong")) == ["30"]
    tab.click("Later days")
    expect tab.is_visible("Sat, Apr 3 to Fri, Apr 23")
    for _ in 0..3 { tab.click("Earlier days") }
    expect tab.is_visible("Mon, Mar 1 to Sun, Mar 21") and tab.is_disabled("Earlier days")
  })
}
