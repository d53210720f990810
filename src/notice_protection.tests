import test_tabs
import server/scenarios { wait }
import ./main { play }
import ./office
import ./helpers/accounts { move_to, technician }
import ./helpers/buildings { house, House }
import ./helpers/steps {
  add_pipe, call_to_record, cancel_visit, post_for, set_building, set_notice,
}

with scenarios

// ## Another zone

test "a new zone can't bring back a visit that a newcomer has no notice of" {
  play(() => {
    House { manager, kitchen, .. } = house()
    (chicago, paris) = (Building { zone: "America/Chicago" }, Building { zone: "Europe/Paris" })
    post_for(manager, kitchen, 4)
    wait(88h)  // It's 1 on Friday morning in UTC, and still Thursday in Chicago.
    set_building(manager, chicago)
    set_building(manager, Building {})

    move_to(manager, "cy", "3A")
    expect set_building(manager, chicago) fails e
      and e.message
        == "In that time zone, the visit for Kitchen on Thursday, March 4 isn't over, and a new tenant has no notice of it. Have it recorded or cancel it first."
    set_building(manager, paris)
    cancel_visit(manager, kitchen)
    set_building(manager, chicago)
  })
}

test "a new zone can't leave a posted visit short of notice" {
  play(() => {
    House { manager, kitchen, .. } = house()
    auckland = Building { zone: "Pacific/Auckland" }
    wait(12h)  // It's still Monday in UTC, but 10 on Tuesday morning in Auckland.
    post_for(manager, kitchen, 4)
    wait(each(0h, 24h))
    expect set_building(manager, auckland) fails e
      and e.message
        == "In that time zone, the visit for Kitchen on Thursday, March 4 wouldn't have full notice. Cancel it first, and post it again afterward."
    cancel_visit(manager, kitchen)
    set_building(manager, auckland)
  })
}

test "a newcomer's notice counts too, and a zone that costs nobody a day is accepted" {
  play(() => {
    House { manager, kitchen, .. } = house()
    auckland = Building { zone: "Pacific/Auckland" }
    post_for(manager, kitchen, 5)
    wait(36h)  // It's Tuesday in UTC, and Wednesday in Auckland.
    set_building(manager, Building { ..auckland, notice_days: 3 })
    set_building(manager, Building {})

    move_to(manager, "cy", "3A")
    expect set_building(manager, auckland) fails e and e.message.contains("wouldn't have full")
    set_building(manager, Building { zone: "Europe/Paris" })
  })
}

// ## A longer notice period

test "a longer period is refused until each visit that it would leave short is moved"
    with test_tabs {
  play(() => {
    House { manager, kitchen, .. } = house()
    bath = add_pipe(manager, "Bath", ["1B", "2B", "3B"], due: 12)
    post_for(manager, bath, 5)
    post_for(manager, kitchen, 4)
    tab = manager.open_tab("/settings")
    tab.type("Building", "Elm Court")
    tab.type("Days of notice", "7")
    tab.click("Save")
    expect manager.send(Server.office.building()) == Building {}
    expect tab.is_visible(
      "Nothing was saved. With 7 days of notice, these visits wouldn't have full notice: Kitchen on Thursday, March 4; Bath on Friday, March 5. Move or cancel them first."
    )
    expect set_notice(manager, 3) fails e
      and e.message
        == "Nothing was saved. With 3 days of notice, this visit wouldn't have full notice: Kitchen on Thursday, March 4. Move or cancel it first."

    for pipe in [kitchen, bath] { post_for(manager, pipe, 9) }
    expect set_notice(manager, 8) fails e and e.message.contains("Bath on Tuesday, March 9")
    tab.click("Save")
    expect manager.send(Server.office.building()) == Building { name: "Elm Court", notice_days: 7 }
  })
}

test "a longer period counts from the day of posting, and from a newcomer's notice" {
  play(() => {
    House { manager, kitchen, .. } = house()
    post_for(manager, kitchen, 8)
    wait(48h)
    (homes, longest): (List<Text>, Int) = each(([], 6), (["3A"], 4), (["3A", "1B"], 6))
    for home in homes { move_to(manager, "cy", home) }
    expect set_notice(manager, longest + 1) fails e
      and e.message.contains("Kitchen on Monday, March 8")
    set_notice(manager, longest)
  })
}

test "a visit holds up a longer period until its day is over, or it's canceled or recorded" {
  play(() => {
    (House { manager, kitchen, .. }, tess) = (house(), technician())
    post_for(manager, kitchen, 4)
    wait(72h)
    expect set_notice(manager, 3) fails e and e.message.contains("Kitchen on Thursday, March 4")
    match each("passed", "canceled", "recorded") {
      "passed" => wait(24h)
      "canceled" => cancel_visit(manager, kitchen)
      else => _ = tess.send(call_to_record(manager, kitchen, shut: ["2A"]))
    }

    set_notice(manager, 3)
  })
}

test "a longer period that comes with a new zone goes by that zone's today" {
  play(() => {
    House { manager, kitchen, .. } = house()
    post_for(manager, kitchen, 4)
    if each(true, false) {
      wait(88h)  // It's 1 on Friday morning in UTC, and still Thursday in Chicago.
      expect set_building(manager, Building { zone: "America/Chicago", notice_days: 3 }) fails e
        and e.message.contains("Kitchen on Thursday, March 4")
    } else {
      wait(84h)  // It's still Thursday in UTC, but 10 on Friday morning in Auckland.
      set_building(manager, Building { zone: "Pacific/Auckland", notice_days: 3 })
    }
  })
}

test "a day that a new zone takes from a notice is lost to a longer period, then or later" {
  play(() => {
    House { manager, kitchen, .. } = house()
    auckland = Building { zone: "Pacific/Auckland" }
    wait(12h)  // It's still Monday in UTC, but 10 on Tuesday morning in Auckland.
    post_for(manager, kitchen, 5)
    if each(true, false) { set_building(manager, auckland) }
    expect set_building(manager, Building { ..auckland, notice_days: 3 }) fails e
      and e.message.contains("Kitchen on Friday, March 5")
    set_building(manager, Building { notice_days: 3 })
  })
}
