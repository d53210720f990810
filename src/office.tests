import test_tabs
import server/scenarios { TestClient, wait }
import ./account { signed_in }
import ./main { play }
import ./people { move_to }
import ./posting { House, house, post_for, posted_id }

with scenarios

pub fn set_building(manager: TestClient, changed: Building) {
  _ = manager.send(Server.office.update(Edit.of(manager.send(Server.office.building()), changed)))
}

test "a manager changes the notice, the working days and the zone" with test_tabs {
  play(() => {
    manager = signed_in("manager")
    tab = manager.open_tab("/settings")
    tab.type("Days of notice", "0")
    tab.click("Save")
    expect tab.is_visible("Enter from 1 to 60 days.")

    tab.type("Days of notice", "7")
    tab.type("Time zone", "America/Chicago")
    tab.click("Mon")
    tab.click("Sat")
    tab.click("Save")
    expect manager.send(Server.office.building())
      == Building { notice_days: 7, zone: "America/Chicago", workdays: [2, 3, 4, 5, 6] }
  })
}

test "a zone that doesn't exist is refused" {
  play(() => {
    expect set_building(signed_in("manager"), Building { zone: each("", "Mars/Olympus") }) fails e
      and e.message == "Choose a time zone from the list."
  })
}

test "a new zone can't bring back a visit that a newcomer has no notice of" {
  play(() => {
    House { manager, kitchen, .. } = house()
    (chicago, paris) = (Building { zone: "America/Chicago" }, Building { zone: "Europe/Paris" })
    post_for(manager, kitchen, 4)
    wait(88h)  // It's 1 on Friday morning in UTC, and still Thursday in Chicago.
    set_building(manager, chicago)
    set_building(manager, Building {})

    move_to(manager, "cy", "3A")
    expect set_building(manager, chicago) fails e
      and e.message
        == "In that time zone, the visit for Kitchen on Thursday, March 4 isn't over, and a new tenant has no notice of it. Have it recorded or cancel it first."
    set_building(manager, paris)
    manager.send(Server.posting.cancel(posted_id(manager, kitchen)))
    set_building(manager, chicago)
  })
}

test "a new zone can't leave a posted visit short of notice" {
  play(() => {
    House { manager, kitchen, .. } = house()
    auckland = Building { zone: "Pacific/Auckland" }
    wait(12h)  // It's still Monday in UTC, but 10 on Tuesday morning in Auckland.
    post_for(manager, kitchen, 4)
    wait(each(0h, 24h))
    expect set_building(manager, auckland) fails e
      and e.message
        == "In that time zone, the visit for Kitchen on Thursday, March 4 wouldn't have full notice. Cancel it first, and post it again afterward."
    manager.send(Server.posting.cancel(posted_id(manager, kitchen)))
    set_building(manager, auckland)
  })
}

test "a newcomer's notice counts too, and a zone that costs nobody a day is accepted" {
  play(() => {
    House { manager, kitchen, .. } = house()
    auckland = Building { zone: "Pacific/Auckland" }
    post_for(manager, kitchen, 5)
    wait(36h)  // It's Tuesday in UTC, and Wednesday in Auckland.
    set_building(manager, Building { ..auckland, notice_days: 7 })
    set_building(manager, Building {})

    move_to(manager, "cy", "3A")
    expect set_building(manager, auckland) fails e and e.message.contains("wouldn't have full")
    set_building(manager, Building { zone: "Europe/Paris" })
  })
}
