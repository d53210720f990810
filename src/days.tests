import test_tabs { css }
import server/scenarios { TestClient, wait }
import ../share/dates { march }
import ./apartments
import ./main { play }
import ./helpers/accounts { invited, signed_in }

with scenarios

fn moved_in(name: Str) -> TestClient {
  signed_in("manager").send(Server.apartments.add(1, ["1A"]))
  invited(name, home: "1A").0
}

test "a tenant marks a day and a trip, and clears part of them" with test_tabs {
  play(() => {
    ann = moved_in("ann")
    tab = ann.open_tab("/")
    expect tab.is_visible("Apartment 1A")
    tab.click("Thursday, March 4")
    tab.type("First day", "2027-03-30")
    tab.type("Last day", "2027-04-02")
    tab.click("Mark these days")
    tab.click("Wednesday, March 31")
    expect tab.texts(css(".day[aria-pressed=true]")) == ["4", "30", "1", "2"]
    expect tab.texts(css(".stretches p"))
      == ["Thu, Mar 4", "Tue, Mar 30", "Thu, Apr 1 to Fri, Apr 2"]

    tab.click("Clear Thu, Apr 1 to Fri, Apr 2")
    expect ann.send(Server.days.mine()).marked == [march(4), march(30)]
  })
}

test "a mark that can't be saved goes back, and the tenant is told" with test_tabs {
  play(() => {
    tab = moved_in("ann").open_tab("/")
    tab.set_network(:offline)
    tab.click("Thursday, March 4")
    expect tab.count(css(".day[aria-pressed=true]")) == 1
    wait(1m)
    expect tab.count(css(".day[aria-pressed=true]")) == 0
    expect tab.has_text(css("body"), "The server can't be reached")
  })
}

test "days can be marked from today to a year ahead, and past ones aren't shown" {
  play(() => {
    ann = moved_in("ann")
    expect ann.send(Server.days.mark(march(0), march(2), true)) fails e
      and e.message == "Sunday, February 28 has already passed."
    expect ann.send(Server.days.mark(march(5), march(4), true)) fails e
      and e.message == "The last day can't be before the first."
    expect ann.send(Server.days.mark(march(1), march(367), true)) fails e
      and e.message == "Days can be marked up to a year ahead."

    ann.send(Server.days.mark(march(1), march(366), true))
    wait(24h)
    expect ann.send(Server.days.mine()).marked == march(2).through(march(366))
  })
}

test "someone who lives in no apartment can't mark a day" with test_tabs {
  play(() => {
    (bo, _) = invited("bo", each(:tenant, :technician, :manager))
    expect bo.open_tab("/home").count(css(".day")) == 0
    expect bo.send(Server.days.mark(march(4), march(4), true)) fails e and e.kind is :forbidden
  })
}

test "a day is under its weekday, and the calendar pages on through the year" with test_tabs {
  play(() => {
    tab = moved_in("ann").open_tab("/")
    heading = tab.bounding_box(css(".month:nth-child(2) small", text: "Thu"))
    expect tab.bounding_box("Thursday, April 1").x == heading.x

    for _ in 0..11 { tab.click("Later months") }
    expect tab.texts(css(".month h3")) == ["February 2028", "March 2028"]
    expect tab.is_enabled("Tuesday, February 29") and tab.is_disabled("Wednesday, March 1")
  })
}
