import calls { Edit }
import test_tabs { css }
import server/scenarios { becomes_true, wait }
import ../share/building { Building }
import ../share/dates { march }
import ./main { play }
import ./notices
import ./posting
import ./helpers/accounts { technician }
import ./helpers/buildings { house, House }
import ./helpers/steps {
  add_pipe, call_to_record, cancel_visit, fates, post_for, posted_id, set_building,
}

with scenarios

test "the technician's visits are grouped, and in the order of their days" with test_tabs {
  play(() => {
    (House { manager, kitchen, .. }, tess) = (house(), technician())
    post_for(manager, kitchen, 4)
    for (name, day) in [("Bath", 10), ("Roof", 9), ("Gas", 5), ("Heat", 5)] {
      pipe = add_pipe(manager, name, ["1B", "2B"], due: 20)
      post_for(manager, pipe, day)
      if name == "Heat" { cancel_visit(manager, pipe) }
    }

    wait(96h)
    tab = tess.open_tab("/")
    expect tab.texts(css("section[aria-label='Today'] .visit"))
      == ["Mar 5 Gas Fri, Mar 5, 9:00 AM to 1:00 PM 2 doors · today"]
    expect tab.texts(css("section[aria-label='Still to record'] .visit"))
      == ["Mar 4 Kitchen Thu, Mar 4, 9:00 AM to 1:00 PM 3 doors · yesterday Not recorded"]
    expect tab.texts(css("section[aria-label='Coming up'] .visit > div > strong:first-child"))
      == ["Roof", "Bath"]
    expect tab.texts(css("section[aria-label^='Recorded'] .badge")) == ["Canceled"]
  })
}

test "a technician sees the doors from the top down, and records them once, whatever the network does"
    with test_tabs {
  play(() => {
    (House { manager, ann, bo, kitchen, .. }, tess) = (house(), technician())
    post_for(manager, kitchen, 4)
    id = posted_id(manager, kitchen)
    _ = ann.send(Server.notices.set_note(id, Edit.of("", "Mind the cat")))
    wait(72h)
    tab = tess.open_tab("/visits/{id}")
    expect tab.texts(css(".residents")) == [
      "Needs paper: no tenant has accepted an invitation",
      "bo Not read yet",
      "ann Read Mind the cat",
    ]

    tab.click("3A: Entered")
    tab.click("2A: Refused")
    expect tab.is_visible("2 of 3 doors marked") and tab.is_disabled("Save the record")
    tab.reload()
    tab.click("1A: Entered")
    tab.type("Note for the manager", "Bo was asleep")
    tab.click("Save the record")
    expect tab.has_text(css("dialog"), "1 door didn't open")
    tab.set_network(each(:ok, :lost_request(1), :lost_reply(1)))
    tab.click("Save")
    expect becomes_true(45s, () => tab.is_visible("The visit is recorded."))

    expect tab.texts(css(".riser li"))
      == ["3A Floor 3 Entered", "2A Floor 2 Refused", "1A Floor 1 Entered"]
    expect tab.is_visible("Not entered: 2A") and tab.is_visible("Bo was asleep")
    expect fates(ann) == ["4 entered"]
    expect bo.open_tab("/").texts(css(".past .badge")) == ["The technician couldn't get in"]
  })
}

test "the doors are only offered to a technician, from the day of the visit until it's canceled"
    with test_tabs {
  play(() => {
    (House { manager, ann, kitchen, .. }, tess) = (house(), technician())
    post_for(manager, kitchen, 4)
    (id, call) = (posted_id(manager, kitchen), call_to_record(manager, kitchen))
    expect not tess.send(Server.visits.one(id)).may_record
    wait(72h)
    expect not manager.send(Server.visits.one(id)).may_record
    expect ann.send(Server.visits.one(id)) fails e and e.kind is :forbidden
    expect ann.send(Server.visits.schedule()) fails e and e.kind is :forbidden

    tab = tess.open_tab("/visits/{id}")
    tab.click("3A: Entered")
    manager.send(Server.posting.cancel(id))
    expect becomes_true(15s, () => tab.has_text(css("main"), "Don't enter any apartment"))
    expect not tab.is_visible("Save the record")
    expect tess.send(call) fails e and e.message.contains("has canceled this visit")
  })
}

test "a manager can print a notice for each door, until the visit is canceled" with test_tabs {
  play(() => {
    House { manager, kitchen, .. } = house()
    post_for(manager, kitchen, 4)
    tab = manager.open_tab("/checks/{kitchen}")
    tab.click("Paper notices")
    expect tab.texts(css(".paper hgroup p"))
      == ["3A", "2A", "1A"].map(it => "Our building, apartment {it}")
    expect tab.texts(css(".paper strong"))[0] == "Thursday, March 4, 2027, 9:00 AM to 1:00 PM"

    cancel_visit(manager, kitchen)
    expect becomes_true(15s, () => tab.count(css(".paper")) == 0)
  })
}

test "a technician is told when a record completes the check, and it's then listed first"
    with test_tabs {
  play(() => {
    (House { manager, kitchen, .. }, tess) = (house(), technician())
    for day in [4, 5] { post_for(manager, kitchen, day) }
    wait(96h)
    tab = tess.open_tab("/visits/{posted_id(manager, kitchen)}")
    for door in ["1A", "2A", "3A"] { tab.click("{door}: Entered") }
    tab.click("Save the record")
    expect tab.has_text(css("dialog"), "this completes the check")
    tab.click("Save")
    expect tab.is_visible("The check is complete.")
    tab.click("Visits")
    expect tab.texts(css(".visit .badge")) == ["All entered", "Canceled"]
  })
}

test "a paper notice that's printed the day before doesn't claim to be from Monday" with test_tabs {
  play(() => {
    House { manager, kitchen, .. } = house()
    post_for(manager, kitchen, 4)
    wait(48h)
    tab = manager.open_tab("/visits/{posted_id(manager, kitchen)}/paper")
    expect tab.texts(css(".paper:first-child dd"))
      == ["Pipe check: Kitchen", "Under the sink", "Wednesday, March 3"]
  })
}

test "on any day, paper has that day's date, and the manager is told if it's too late"
    with test_tabs {
  play(() => {
    House { manager, kitchen, .. } = house()
    (notice_days, today) = (each(1, 3), each(1..=5))
    set_building(manager, Building { notice_days })
    post_for(manager, kitchen, 5)
    wait(24h * (today - 1))
    tab = manager.open_tab("/visits/{posted_id(manager, kitchen)}/paper")
    expect tab.texts(css(".paper dd:last-child")) == List.filled(3, dates.long(march(today)))
    whole_days_left = 5 - today - 1
    expect tab.has_text(css("main"), "too late for full notice") == (whole_days_left < notice_days)
  })
}

test "once its day has passed, a visit can be recorded but is no reason to enter" with test_tabs {
  play(() => {
    (House { manager, kitchen, .. }, tess) = (house(), technician())
    post_for(manager, kitchen, 4)
    hours = each(86, 87)  // Thursday ends between the two.
    wait(1h * hours)
    tab = tess.open_tab("/visits/{posted_id(manager, kitchen)}")
    expect tab.has_text(css("main"), "The notice was only for Thursday, March 4.") == (hours == 87)
    expect tab.is_visible("Save the record")
  })
}
