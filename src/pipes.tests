import test_tabs
import server/scenarios { TestClient }
import ../share/dates { march }
import ./apartments
import ./main { play }
import ./helpers/accounts { signed_in }
import ./helpers/steps { add_pipe }

with scenarios

fn pipes_by_apartment(manager: TestClient) -> List<Text> {
  manager.send(Server.apartments.list()).map(it => "{it.door.label}: {it.pipes}")
}

test "a manager adds a pipe, which needs an apartment" with test_tabs {
  play(() => {
    manager = signed_in("manager")
    for floor in 1..=2 {
      manager.send(Server.apartments.add(floor, ["{floor}A", "{floor}B"]))
    }

    tab = manager.open_tab("/checks/new")
    tab.type("Name", "Kitchen")
    tab.type("Check due by", "2027-03-20")
    tab.click("Add the pipe")
    expect tab.is_visible("Choose from 1 to 250 apartments.")

    tab.click("1A")
    tab.click("2A")
    tab.click("Add the pipe")
    expect pipes_by_apartment(manager) == ["1A: Kitchen", "1B: ", "2A: Kitchen", "2B: "]
  })
}

test "a manager changes a pipe's apartments, and removes it" with test_tabs {
  play(() => {
    manager = signed_in("manager")
    manager.send(Server.apartments.add(1, ["1A", "1B"]))
    editor = "/checks/{add_pipe(manager, "Kitchen", ["1A"], due: 20)}/edit"
    tab = manager.open_tab(editor)
    tab.click("1A")
    tab.click("1B")
    tab.click("Save")
    expect pipes_by_apartment(manager) == ["1A: ", "1B: Kitchen"]

    tab.visit(editor)
    tab.click("Remove the pipe")
    tab.click("Remove")
    expect pipes_by_apartment(manager) == ["1A: ", "1B: "]
  })
}

test "a pipe has its own name and real apartments, which then stay" {
  play(() => {
    manager = signed_in("manager")
    manager.send(Server.apartments.add(1, ["1A"]))
    _ = add_pipe(manager, "Kitchen", ["1A"], due: 20)
    expect add_pipe(manager, "KITCHEN", ["1A"], due: 20) fails e
      and e.message == "There's already a pipe called Kitchen."
    expect add_pipe(manager, "Bath", ["1A", "1A"], due: 20) fails e
      and e.message == "An apartment is listed twice."
    unknown = Details { name: "Bath", apartments: ["9Z"], due: march(20) }
    expect manager.send(Server.pipes.add(unknown)) fails e and e.kind is :not_found

    home = copy manager.send(Server.apartments.list())[0]
    expect manager.send(Server.apartments.remove(home.id, Seen.of(home.door))) fails e
      and e.message == "This apartment is on Kitchen. Take it off that pipe first."
  })
}
