import tasks
import test_tabs { css }
import server/scenarios { TestClient, kill, start, wait }
import ../share/building { Building }
import ../share/dates { march }
import ./checks
import ./main { play }
import ./helpers/accounts { invited, signed_in }
import ./helpers/buildings { block, Block, House, house, tower }
import ./helpers/steps {
  call_to_post, cancel_visit, check_of, close, mark, post_for, reopen, set_building,
}

with scenarios

fn closed_days(manager: TestClient) -> List<Int> {
  manager.send(Server.days_off.list()).map(day => time.days_between(march(0), day))
}

test "closed days are skipped and refused, and a day with a visit can't be closed" {
  play(() => {
    Block { manager, kitchen_a, kitchen_b, .. } = block(none)
    close(manager, 4, last: 8)
    expect manager.send(Server.checks.overview()).checks.map(it => it.day)
      == List.filled(4, some(march(9)))
    expect post_for(manager, kitchen_a, 5) fails e
      and e.message
        == "Nothing was posted: Friday, March 5 is closed. The earliest date is Tuesday, March 9."

    reopen(manager, 5)
    post_for(manager, kitchen_a, 5)
    expect close(manager, 5, last: 10) fails e
      and e.message
        == "Nothing was closed. This visit is posted: Kitchen A on Friday, March 5. Move or cancel it first."
    kill()
    start([])
    expect closed_days(manager) == [4, 6, 7, 8]

    post_for(manager, kitchen_b, 9)
    expect close(manager, 1, last: 9) fails e
      and e.message.contains("Kitchen A on Friday, March 5; Kitchen B on Tuesday, March 9.")
    cancel_visit(manager, kitchen_a)
    close(manager, 1, last: 8)
    expect check_of(manager, kitchen_a).day == march(9)
  })
}

test "days are closed and reopened from today to 365 days ahead" {
  play(() => {
    (manager, is_closed) = (signed_in("manager"), each(true, false))
    refusals: List<(Int, Int, Text)> = [
      (0, 4, "Sunday, February 28 has already passed."),
      (5, 4, "The last day can't be before the first."),
      (4, 367, "Days can be closed or reopened up to a year ahead."),
    ]

    for (first, last, reason) in refusals {
      expect manager.send(Server.days_off.set(march(first), march(last), is_closed)) fails e
        and e.message == reason
    }

    manager.send(Server.days_off.set(march(1), march(366), is_closed))
    expect closed_days(manager).size == if is_closed { 366 } else { 0 }
  })
}

test "a span with two faults is refused for the first, whether it's marked or closed" {
  play(() => {
    manager = tower().manager
    refusals: List<(Int, Int, Text)> = [
      (-1, -2, "The last day can't be before the first."),
      (0, 400, "Sunday, February 28 has already passed."),
    ]

    for (first, last, reason) in refusals {
      expect mark(signed_in("ann"), first, last: last) fails e and e.message == reason
      expect close(manager, first, last: last) fails e and e.message == reason
    }
  })
}

test "the days on either side of a visit can be closed, but not a span across it" {
  play(() => {
    manager = tower().manager
    close(manager, 15, last: 17)
    close(manager, 19, last: 22)
    expect close(manager, 17, last: 19) fails e
      and e.message.contains("This visit is posted: Kitchen A on Thursday, March 18.")
  })
}

test "a closed day that has passed isn't listed, unless another zone brings it back" {
  play(() => {
    manager = signed_in("manager")
    close(manager, 1)
    wait(16h)  // It's 1 on Tuesday morning in UTC, and still Monday in Chicago.
    close(manager, 4)
    expect closed_days(manager) == [4]
    set_building(manager, Building { zone: "America/Chicago" })
    expect closed_days(manager) == [1, 4]
  })
}

test "when one manager closes a day as another posts for it, only one of them does" {
  play(() => {
    (House { manager, kitchen, .. }, (max, _)) = (house(), invited("max", :manager))
    (call, closing) =
      (call_to_post(manager, kitchen, 4), Server.days_off.set(march(4), march(4), true))
    simulate(only: [], () => {
      replies = tasks.map_index(2, i => if i == 0 {
        manager.post_call(call)
      } else {
        max.post_call(closing)
      })

      expect replies.count(reply => reply.status() == 200) == 1
      expect replies[0].contains("is closed") or replies[1].contains("Nothing was closed")
    })
  })
}

test "a manager closes a span, reopens part of it, and sees the rest on a pipe's grid"
    with test_tabs {
  play(() => {
    House { manager, kitchen, .. } = house()
    tab = manager.open_tab("/settings")
    expect tab.is_visible("No days are closed.")
    tab.type("First day", "2027-03-04")
    tab.type("Last day", "2027-03-10")
    tab.click("Close these days")
    expect tab.texts(css(".days-off p")) == ["Mar 4, 2027 to Mar 10, 2027"]

    tab.type("First day", "2027-03-05")
    tab.click("Reopen these days")
    expect tab.texts(css(".days-off p")) == ["Mar 4, 2027", "Mar 6, 2027 to Mar 10, 2027"]
    tab.click("Reopen Mar 4, 2027")

    tab.visit("/checks/{kitchen}")
    expect tab.texts(css(".column.closed strong")) == ["6", "7", "8", "9", "10"]
    expect tab.is_disabled("Monday, March 8 is closed")
  })
}
