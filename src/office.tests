import test_tabs
import server/scenarios
import ./main { play }
import ./helpers/accounts { signed_in }
import ./helpers/steps { set_building }

with scenarios

test "a manager changes the notice, the working days and the zone" with test_tabs {
  play(() => {
    manager = signed_in("manager")
    tab = manager.open_tab("/settings")
    tab.type("Days of notice", "0")
    tab.click("Save")
    expect tab.is_visible("Enter from 1 to 60 days.")

    tab.type("Days of notice", "7")
    tab.type("Time zone", "America/Chicago")
    tab.click("Mon")
    tab.click("Sat")
    tab.click("Save")
    expect manager.send(Server.office.building())
      == Building { notice_days: 7, zone: "America/Chicago", workdays: [2, 3, 4, 5, 6] }
  })
}

test "a zone that doesn't exist is refused" {
  play(() => {
    expect set_building(signed_in("manager"), Building { zone: each("", "Mars/Olympus") }) fails e
      and e.message == "Choose a time zone from the list."
  })
}
