// Every screen's warning that days are counted in UTC, and what ends it.
import calls { Edit }
import tasks
import test_tabs { BrowserTab, css }
import server/scenarios { checkpoint, kill, start, wait }
import ../share/building { Building }
import ./checks
import ./main { play }
import ./office
import ./helpers/accounts { invited, person, signed_in, technician }
import ./helpers/buildings { house, House, tower }
import ./helpers/inbox { all_mail, subject_of }
import ./helpers/screens { utc_warning, utc_warnings }
import ./helpers/steps { add_pipe, fates, post_for, posted_id, set_building, set_notice }

with scenarios

test "saving other settings doesn't end the warning about UTC, which doesn't stop a post"
    with test_tabs {
  play(() => {
    House { manager, kitchen, .. } = house()
    set_building(manager, Building { name: "Elm Court", notice_days: 3 })
    expect utc_warnings(manager) == (true, true)

    tab = manager.open_tab("/checks/{kitchen}")
    tab.click("Friday, March 5 suits everyone")
    tab.click("Post the notice")
    expect posted_id(manager, kitchen) != ""
  })
}

test "a manager follows the warning to Settings, and ends it for everyone and for good"
    with test_tabs {
  play(() => {
    (House { manager, kitchen, .. }, (max, _)) = (house(), invited("max", :manager))
    tab = manager.open_tab("/checks/{kitchen}")
    tab.click("Post this date")
    tab.click("Choose the time zone in Settings")
    tab.click("Save")
    expect tab.has_text(css("main"), utc_warning)

    if each(true, false) {
      tab.click("UTC is right")
    } else {
      for zone in ["America/Chicago", "UTC"] {
        tab.type("Time zone", zone)
        tab.click("Save")
      }
    }

    expect not tab.has_text(css("main"), utc_warning)
    expect manager.send(Server.office.building()) == Building {}
    tab.close()
    kill()
    start([])
    expect utc_warnings(max) == (false, false)
  })
}

test "the dialogs that invite a tenant and edit one warn about UTC, and still save" with test_tabs {
  play(() => {
    _ = (tower(), invited("flo"))
    wait(24h * 14 + 12h + 2m)  // It's 21:02 on March 15 in UTC, and the next morning in Auckland.
    tab = signed_in("manager").open_tab("/people")
    is_chosen = each(false, true)
    if is_chosen {
      for target in ["Settings", "UTC is right", "People"] { tab.click(target) }
    }

    tab.click("Edit flo")
    tab.type("Apartment", "1A")
    expect tab.has_text(css("dialog"), utc_warning) != is_chosen
    tab.click("Save")
    expect fates(signed_in("flo")) == ["18 coming"]

    tab.click("Invite someone")
    for (label, text) in [("Email", "gil@example.com"), ("Name", "gil"), ("Apartment", "2A")] {
      tab.type(label, text)
    }

    expect tab.has_text(css("dialog"), utc_warning) != is_chosen
    tab.click("Send invitation")
    expect person(signed_in("manager"), "gil").apartment == "2A"
  })
}

test "the dialog that invites someone only warns about UTC for a tenant" with test_tabs {
  play(() => {
    tab = signed_in("manager").open_tab("/people")
    tab.click("Invite someone")
    expect tab.has_text(css("dialog"), utc_warning)
    tab.type("Role", "technician")
    expect not tab.has_text(css("dialog"), utc_warning)
  })
}

type Way = post | move_visit | plan | add_apartment | invite | move_in | move_along | make_tenant

// Fills in a form that gives notices, and returns the button that saves it.
fn prepare(tab: BrowserTab, way: Way, kitchen: Str, bath: Str) -> Str {
  match way {
    :post | :move_visit => {
      tab.visit("/checks/{if way is :post { bath } else { kitchen }}")
      tab.click("Friday, March 19 suits everyone")
      return "Post the notice"
    }
    :plan => {
      tab.visit("/checks/plan")
      tab.click("Post the plan")
      return "Post the notices"
    }
    :add_apartment => {
      tab.visit("/checks/{kitchen}/edit")
      tab.click("1B")
    }
    :invite => {
      tab.click("Invite someone")
      tab.type("Email", "flo@example.com")
      tab.type("Name", "flo")
      tab.type("Apartment", "3A")
      return "Send invitation"
    }
    :move_in | :move_along | :make_tenant => {
      tab.click(match way {
        :move_in => "Edit cy"
        :move_along => "Edit ann"
        else => "Edit tess"
      })

      tab.type("Role", "tenant")
      tab.type("Apartment", "3A")
    }
  }

  "Save"
}

// main.stet lists the calls that can give a notice. Each needs a Way here.
test "every form that gives a notice warns about UTC until a zone is chosen" with test_tabs {
  set_time_limit(5m)
  play(() => {
    (House { manager, kitchen, .. }, _) = (house(), technician())
    bath = add_pipe(manager, "Bath", ["1B"], due: 31)
    post_for(manager, kitchen, 18)
    wait(1m)
    (tab, since, is_chosen) = (manager.open_tab("/people"), checkpoint(), each(false, true))
    button = prepare(tab, Way.all[each(0..Way.all.size)], kitchen, bath)
    if is_chosen { set_building(manager, Building { zone: "Europe/Paris" }) }
    wait(5s)
    expect tab.has_text(css("form"), utc_warning) != is_chosen

    tab.click(button)
    wait(1m)
    expect all_mail(since).any(it => subject_of(it).starts_with("Notice"))
  })
}

test "the overview warns before there are any pipes" with test_tabs {
  play(() => {
    tab = signed_in("manager").open_tab("/checks")
    expect tab.has_text(css("main"), utc_warning) and tab.is_visible("Set up your building")
  })
}

test "saying that UTC is right never undoes a zone that another manager sets at once" {
  play(() => {
    managers = [signed_in("manager"), invited("max", :manager).0]
    chicago = Server.office.update(Edit.of(Building {}, Building { zone: "America/Chicago" }))
    simulate(only: [], () => {
      replies = tasks.map_index(2, i => if i == 0 {
        managers[0].post_call(chicago)
      } else {
        managers[1].post_call(Server.office.confirm_utc())
      })

      expect replies[0].status() == 200
      expect replies[1].status() == 200 or replies[1].contains("just been changed to America")
      expect managers[0].send(Server.office.building()).zone == "America/Chicago"
    })
  })
}

type Deed =
  | rename
  | lengthen
  | add_saturday
  | set_chicago
  | set_utc
  | confirm_utc
  | set_no_such_zone
  | restart

test "both screens warn every manager until a zone is chosen, and never again" (deeds: [Deed; 5])
    with test_tabs {
  set_time_limit(5m)
  play(() => {
    (manager, max) = (house().manager, invited("max", :manager).0)
    var is_chosen = false
    for deed in deeds {
      saved = manager.send(Server.office.building())
      match deed {
        :rename => set_building(manager, Building { ..saved, name: "Elm Court" })
        :lengthen => set_notice(manager, saved.notice_days + 1)
        :add_saturday => set_building(manager, Building { ..saved, workdays: [1, 2, 3, 4, 5, 6] })
        :set_chicago => set_building(manager, Building { ..saved, zone: "America/Chicago" })
        :set_utc => set_building(manager, Building { ..saved, zone: "UTC" })
        :confirm_utc => expect (manager.post_call(Server.office.confirm_utc()).status() == 200)
          == (saved.zone == "UTC")
        :set_no_such_zone =>
          expect set_building(manager, Building { ..saved, zone: "Mars" }) fails _
        :restart => {
          kill()
          start([])
        }
      }

      is_chosen = is_chosen or deed is :set_chicago | :confirm_utc
      expect max.send(Server.checks.overview()).is_zone_chosen == is_chosen
    }

    expect utc_warnings(max) == (not is_chosen, not is_chosen)
  })
}
