import test_tabs { css }
import server/scenarios
import ./main { play }
import ./helpers/accounts { signed_in }
import ./helpers/buildings { house, House }
import ./helpers/steps { cancel_visit, post_for, set_door }

with scenarios

test "a manager adds a floor of apartments, edits one and removes another" with test_tabs {
  play(() => {
    tab = signed_in("manager").open_tab("/apartments")
    tab.click("Add apartments")
    tab.type("Floor", "2")
    tab.paste("Apartment numbers", "10, 9, 11")
    tab.click("Add")
    expect tab.texts(css("tbody strong")) == ["9", "10", "11"]

    tab.click("Edit 11")
    tab.type("Number", "11a")
    tab.type(css("dialog input[type=number]"), "1")
    tab.click("Save")
    tab.click("Edit 9")
    tab.click("Remove")
    expect tab.texts(css("tbody strong")) == ["11a", "10"]
    expect tab.is_visible("2 apartments in the building")
  })
}

test "two apartments can't have one number, however it's written" {
  play(() => {
    manager = signed_in("manager")
    manager.send(Server.apartments.add(1, ["1A"]))
    expect manager.send(Server.apartments.add(2, ["2A", each("1A", "1a", " 1A")])) fails e
      and e.message == "There's already an apartment 1A."
    expect manager.send(Server.apartments.list()).size == 1
  })
}

test "the technician isn't sent to a door that wasn't on the notices" {
  play(() => {
    House { manager, kitchen, .. } = house()
    post_for(manager, kitchen, 4)
    expect set_door(manager, "3A", Door { label: "4C", floor: 4 }) fails e
      and e.message
        == "This apartment has a visit posted for Thursday, March 4. Cancel that before you change its number."
    set_door(manager, "3A", Door { label: "3A", floor: 4 })
    set_door(manager, "3B", Door { label: "4B", floor: 4 })
    cancel_visit(manager, kitchen)
    set_door(manager, "3A", Door { label: "4C", floor: 4 })
  })
}
