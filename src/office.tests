import tasks
import test_tabs { BrowserTab, css }
import server/scenarios { TestClient, checkpoint, kill, start, wait }
import ../share/dates { march }
import ./apartments
import ./checks
import ./days_off
import ./main { play, play_on }
import ./people
import ./pipes { Details }
import ./helpers/accounts { accepts, id_of, invited, move_to, person, signed_in, technician }
import ./helpers/buildings { House, house, tower }
import ./helpers/inbox { all_mail, subject_of }
import ./helpers/steps {
  add_pipe, call_to_record, cancel_visit, check_of, fates, post_for, posted_id, set_apartments,
  set_building, set_limit, set_notice,
}

with scenarios

test "a manager changes the notice, the working days and the zone" with test_tabs {
  play(() => {
    manager = signed_in("manager")
    tab = manager.open_tab("/settings")
    tab.type("Days of notice", "0")
    tab.click("Save")
    expect tab.is_visible("Enter from 1 to 60 days.")

    tab.type("Days of notice", "7")
    tab.type("Time zone", "America/Chicago")
    tab.click("Mon")
    tab.click("Sat")
    tab.click("Save")
    expect manager.send(Server.office.building())
      == Building { notice_days: 7, zone: "America/Chicago", workdays: [2, 3, 4, 5, 6] }
  })
}

test "a zone that doesn't exist is refused" {
  play(() => {
    expect set_building(signed_in("manager"), Building { zone: each("", "Mars/Olympus") }) fails e
      and e.message == "Choose a time zone from the list."
  })
}

test "a new zone can't bring back a visit that a newcomer has no notice of" {
  play(() => {
    House { manager, kitchen, .. } = house()
    (chicago, paris) = (Building { zone: "America/Chicago" }, Building { zone: "Europe/Paris" })
    post_for(manager, kitchen, 4)
    wait(88h)  // It's 1 on Friday morning in UTC, and still Thursday in Chicago.
    set_building(manager, chicago)
    set_building(manager, Building {})

    move_to(manager, "cy", "3A")
    expect set_building(manager, chicago) fails e
      and e.message
        == "In that time zone, the visit for Kitchen on Thursday, March 4 isn't over, and a new tenant has no notice of it. Have it recorded or cancel it first."
    set_building(manager, paris)
    cancel_visit(manager, kitchen)
    set_building(manager, chicago)
  })
}

test "a new zone can't leave a posted visit short of notice" {
  play(() => {
    House { manager, kitchen, .. } = house()
    auckland = Building { zone: "Pacific/Auckland" }
    wait(12h)  // It's still Monday in UTC, but 10 on Tuesday morning in Auckland.
    post_for(manager, kitchen, 4)
    wait(each(0h, 24h))
    expect set_building(manager, auckland) fails e
      and e.message
        == "In that time zone, the visit for Kitchen on Thursday, March 4 wouldn't have full notice. Cancel it first, and post it again afterward."
    cancel_visit(manager, kitchen)
    set_building(manager, auckland)
  })
}

test "a newcomer's notice counts too, and a zone that costs nobody a day is accepted" {
  play(() => {
    House { manager, kitchen, .. } = house()
    auckland = Building { zone: "Pacific/Auckland" }
    post_for(manager, kitchen, 5)
    wait(36h)  // It's Tuesday in UTC, and Wednesday in Auckland.
    set_building(manager, Building { ..auckland, notice_days: 3 })
    set_building(manager, Building {})

    move_to(manager, "cy", "3A")
    expect set_building(manager, auckland) fails e and e.message.contains("wouldn't have full")
    set_building(manager, Building { zone: "Europe/Paris" })
  })
}

// ## A longer notice period

test "a longer period is refused until each visit that it would leave short is moved"
    with test_tabs {
  play(() => {
    House { manager, kitchen, .. } = house()
    bath = add_pipe(manager, "Bath", ["1B", "2B", "3B"], due: 12)
    post_for(manager, bath, 5)
    post_for(manager, kitchen, 4)
    tab = manager.open_tab("/settings")
    tab.type("Building", "Elm Court")
    tab.type("Days of notice", "7")
    tab.click("Save")
    expect manager.send(Server.office.building()) == Building {}
    expect tab.is_visible(
      "Nothing was saved. With 7 days of notice, these visits wouldn't have full notice: Kitchen on Thursday, March 4; Bath on Friday, March 5. Move or cancel them first."
    )
    expect set_notice(manager, 3) fails e
      and e.message
        == "Nothing was saved. With 3 days of notice, this visit wouldn't have full notice: Kitchen on Thursday, March 4. Move or cancel it first."

    for pipe in [kitchen, bath] { post_for(manager, pipe, 9) }
    expect set_notice(manager, 8) fails e and e.message.contains("Bath on Tuesday, March 9")
    tab.click("Save")
    expect manager.send(Server.office.building()) == Building { name: "Elm Court", notice_days: 7 }
  })
}

test "a longer period counts from the day of posting, and from a newcomer's notice" {
  play(() => {
    House { manager, kitchen, .. } = house()
    post_for(manager, kitchen, 8)
    wait(48h)
    (homes, longest): (List<Text>, Int) = each(([], 6), (["3A"], 4), (["3A", "1B"], 6))
    for home in homes { move_to(manager, "cy", home) }
    expect set_notice(manager, longest + 1) fails e
      and e.message.contains("Kitchen on Monday, March 8")
    set_notice(manager, longest)
  })
}

test "a visit holds up a longer period until its day is over, or it's canceled or recorded" {
  play(() => {
    (House { manager, kitchen, .. }, tess) = (house(), technician())
    post_for(manager, kitchen, 4)
    wait(72h)
    expect set_notice(manager, 3) fails e and e.message.contains("Kitchen on Thursday, March 4")
    match each("passed", "canceled", "recorded") {
      "passed" => wait(24h)
      "canceled" => cancel_visit(manager, kitchen)
      else => _ = tess.send(call_to_record(manager, kitchen, shut: ["2A"]))
    }

    set_notice(manager, 3)
  })
}

test "a longer period that comes with a new zone goes by that zone's today" {
  play(() => {
    House { manager, kitchen, .. } = house()
    post_for(manager, kitchen, 4)
    if each(true, false) {
      wait(88h)  // It's 1 on Friday morning in UTC, and still Thursday in Chicago.
      expect set_building(manager, Building { zone: "America/Chicago", notice_days: 3 }) fails e
        and e.message.contains("Kitchen on Thursday, March 4")
    } else {
      wait(84h)  // It's still Thursday in UTC, but 10 on Friday morning in Auckland.
      set_building(manager, Building { zone: "Pacific/Auckland", notice_days: 3 })
    }
  })
}

test "a day that a new zone takes from a notice is lost to a longer period, then or later" {
  play(() => {
    House { manager, kitchen, .. } = house()
    auckland = Building { zone: "Pacific/Auckland" }
    wait(12h)  // It's still Monday in UTC, but 10 on Tuesday morning in Auckland.
    post_for(manager, kitchen, 5)
    if each(true, false) { set_building(manager, auckland) }
    expect set_building(manager, Building { ..auckland, notice_days: 3 }) fails e
      and e.message.contains("Kitchen on Friday, March 5")
    set_building(manager, Building { notice_days: 3 })
  })
}

// ## The warning about UTC

const utc_warning = "Days are counted in UTC"

// Whether the overview warns about UTC, and whether the dialog that posts does.
fn warnings(manager: TestClient) -> (Bool, Bool) {
  tab = manager.open_tab("/checks")
  on_overview = tab.has_text(css("main"), utc_warning)
  tab.click("Kitchen")
  tab.click("Friday, March 19 suits everyone")
  in_dialog = tab.has_text(css("dialog"), utc_warning)
  tab.close()
  (on_overview, in_dialog)
}

test "saving other settings doesn't end the warning about UTC, which doesn't stop a post"
    with test_tabs {
  play(() => {
    House { manager, kitchen, .. } = house()
    set_building(manager, Building { name: "Elm Court", notice_days: 3 })
    expect warnings(manager) == (true, true)

    tab = manager.open_tab("/checks/{kitchen}")
    tab.click("Friday, March 5 suits everyone")
    tab.click("Post the notice")
    expect posted_id(manager, kitchen) != ""
  })
}

test "a manager follows the warning to Settings, and ends it for everyone and for good"
    with test_tabs {
  play(() => {
    (House { manager, kitchen, .. }, (max, _)) = (house(), invited("max", :manager))
    tab = manager.open_tab("/checks/{kitchen}")
    tab.click("Post this date")
    tab.click("Choose the time zone in Settings")
    tab.click("Save")
    expect tab.has_text(css("main"), utc_warning)

    if each(true, false) {
      tab.click("UTC is right")
    } else {
      for zone in ["America/Chicago", "UTC"] {
        tab.type("Time zone", zone)
        tab.click("Save")
      }
    }

    expect not tab.has_text(css("main"), utc_warning)
    expect manager.send(Server.office.building()) == Building {}
    tab.close()
    kill()
    start([])
    expect warnings(max) == (false, false)
  })
}

test "the dialogs that invite a tenant and edit one warn about UTC, and still save" with test_tabs {
  play(() => {
    _ = (tower(), invited("flo"))
    wait(24h * 14 + 12h + 2m)  // It's 21:02 on March 15 in UTC, and the next morning in Auckland.
    tab = signed_in("manager").open_tab("/people")
    is_chosen = each(false, true)
    if is_chosen {
      for target in ["Settings", "UTC is right", "People"] { tab.click(target) }
    }

    tab.click("Edit flo")
    tab.type("Apartment", "1A")
    expect tab.has_text(css("dialog"), utc_warning) != is_chosen
    tab.click("Save")
    expect fates(signed_in("flo")) == ["18 coming"]

    tab.click("Invite someone")
    for (label, text) in [("Email", "gil@example.com"), ("Name", "gil"), ("Apartment", "2A")] {
      tab.type(label, text)
    }

    expect tab.has_text(css("dialog"), utc_warning) != is_chosen
    tab.click("Send invitation")
    expect person(signed_in("manager"), "gil").apartment == "2A"
  })
}

type Way = post | move_visit | plan | add_apartment | invite | move_in | move_along | make_tenant

// Fills in a form that gives notices, and returns the button that saves it.
fn prepare(tab: BrowserTab, way: Way, kitchen: Str, bath: Str) -> Str {
  match way {
    :post | :move_visit => {
      tab.visit("/checks/{if way is :post { bath } else { kitchen }}")
      tab.click("Friday, March 19 suits everyone")
      return "Post the notice"
    }
    :plan => {
      tab.visit("/checks/plan")
      tab.click("Post the plan")
      return "Post the notices"
    }
    :add_apartment => {
      tab.visit("/checks/{kitchen}/edit")
      tab.click("1B")
    }
    :invite => {
      tab.click("Invite someone")
      tab.type("Email", "flo@example.com")
      tab.type("Name", "flo")
      tab.type("Apartment", "3A")
      return "Send invitation"
    }
    :move_in | :move_along | :make_tenant => {
      tab.click(match way {
        :move_in => "Edit cy"
        :move_along => "Edit ann"
        else => "Edit tess"
      })

      tab.type("Role", "tenant")
      tab.type("Apartment", "3A")
    }
  }

  "Save"
}

// main.stet lists the calls that can give a notice. Each needs a Way here.
test "every form that gives a notice warns about UTC until a zone is chosen" with test_tabs {
  set_time_limit(5m)
  play(() => {
    (House { manager, kitchen, .. }, _) = (house(), technician())
    bath = add_pipe(manager, "Bath", ["1B"], due: 31)
    post_for(manager, kitchen, 18)
    wait(1m)
    (tab, since, is_chosen) = (manager.open_tab("/people"), checkpoint(), each(false, true))
    button = prepare(tab, Way.all[each(0..Way.all.size)], kitchen, bath)
    if is_chosen { set_building(manager, Building { zone: "Europe/Paris" }) }
    wait(5s)
    expect tab.has_text(css("form"), utc_warning) != is_chosen

    tab.click(button)
    wait(1m)
    expect all_mail(since).any(it => subject_of(it).starts_with("Notice"))
  })
}

test "the overview warns before there are any pipes" with test_tabs {
  play(() => {
    tab = signed_in("manager").open_tab("/checks")
    expect tab.has_text(css("main"), utc_warning) and tab.is_visible("Set up your building")
  })
}

test "saying that UTC is right never undoes a zone that another manager sets at once" {
  play(() => {
    managers = [signed_in("manager"), invited("max", :manager).0]
    chicago = Server.office.update(Edit.of(Building {}, Building { zone: "America/Chicago" }))
    simulate(only: [], () => {
      replies = tasks.map_index(2, i => if i == 0 {
        managers[0].post_call(chicago)
      } else {
        managers[1].post_call(Server.office.confirm_utc())
      })

      expect replies[0].status() == 200
      expect replies[1].status() == 200 or replies[1].contains("just been changed to America")
      expect managers[0].send(Server.office.building()).zone == "America/Chicago"
    })
  })
}

type Deed =
  | rename
  | lengthen
  | add_saturday
  | set_chicago
  | set_utc
  | confirm_utc
  | set_no_such_zone
  | restart

test "both screens warn every manager until a zone is chosen, and never again" (deeds: [Deed; 5])
    with test_tabs {
  set_time_limit(5m)
  play(() => {
    (manager, max) = (house().manager, invited("max", :manager).0)
    var is_chosen = false
    for deed in deeds {
      saved = manager.send(Server.office.building())
      match deed {
        :rename => set_building(manager, Building { ..saved, name: "Elm Court" })
        :lengthen => set_notice(manager, saved.notice_days + 1)
        :add_saturday => set_building(manager, Building { ..saved, workdays: [1, 2, 3, 4, 5, 6] })
        :set_chicago => set_building(manager, Building { ..saved, zone: "America/Chicago" })
        :set_utc => set_building(manager, Building { ..saved, zone: "UTC" })
        :confirm_utc => expect (manager.post_call(Server.office.confirm_utc()).status() == 200)
          == (saved.zone == "UTC")
        :set_no_such_zone =>
          expect set_building(manager, Building { ..saved, zone: "Mars" }) fails _
        :restart => {
          kill()
          start([])
        }
      }

      is_chosen = is_chosen or deed is :set_chicago | :confirm_utc
      expect max.send(Server.checks.overview()).is_zone_chosen == is_chosen
    }

    expect warnings(max) == (not is_chosen, not is_chosen)
  })
}

// ## Data from an earlier release

// Stores that a scene saved on the release that accepted any period. On March 1 it set the zone,
// posted Kitchen for March 4, and then set 7 days of notice.
const saved_in_utc: [u8] = embed "../test/earlier_release/utc.journal"
const saved_in_chicago: [u8] = embed "../test/earlier_release/chicago.journal"

fn play_upgraded(journal: [u8], scene: fn()) {
  play_on([("data/state.1", journal)], () => {
    wait(48h)  // Every scene draws the same idempotency keys, so the saved ones have to expire.
    scene()
  })
}

test "a visit that's already short stands, and holds up only a longer period" {
  play_upgraded(each(saved_in_utc, saved_in_chicago), () => {
    manager = signed_in("manager")
    saved = manager.send(Server.office.building())
    expect saved.notice_days == 7
    set_building(manager, Building { ..saved, name: "Elm Court" })
    set_notice(manager, 5)
    expect set_notice(manager, 6) fails e and e.message.contains("Kitchen on Thursday, March 4")

    // Paris takes no day from its notice.
    set_building(manager, Building { zone: "Europe/Paris", notice_days: 5 })
    check = copy manager.send(Server.checks.overview()).checks[0]
    expect check.progress is :posted and check.day == march(4)
  })
}

test "in saved data, UTC counts as not chosen, and any other zone as chosen for good"
    with test_tabs {
  is_utc = each(true, false)
  play_upgraded(if is_utc { saved_in_utc } else { saved_in_chicago }, () => {
    manager = signed_in("manager")
    expect warnings(manager) == (is_utc, is_utc)
    set_building(manager, Building { zone: "UTC" })
    expect warnings(manager) == (is_utc, is_utc)
  })
}

// A store that a scene saved on the last release with no limit and no days off. On March 1 it
// posted Kitchen and Bath for March 4, which between them have five apartments.
const saved_before_limit: [u8] = embed "../test/earlier_release/before_limit.journal"

test "saved data opens with no limit and no days off, and its visits stand and count" {
  play_upgraded(saved_before_limit, () => {
    manager = signed_in("manager")
    expect manager.send(Server.office.building())
      == Building { name: "Elm Court", zone: "Europe/Paris", daily_limit: none }
    expect manager.send(Server.days_off.list()).is_empty()
    expect manager.send(Server.checks.overview()).checks.map(it => (it.progress, it.day))
      == List.filled(2, (checks.Progress.posted, some(march(4))))
    expect fates(signed_in("ann")) == ["4 coming", "4 coming"]

    expect set_limit(manager, 4) fails e and e.message.contains("Thursday, March 4 has 5")
    set_limit(manager, 5)
  })
}

// A store that a scene saved on the last release that didn't keep who sent a link. On March 1, Max
// invited Flo to 3A, with this code. On March 4, Kitchen's check of 1A, 2A and 3A was completed.
const saved_before_senders: [u8] = embed "../test/earlier_release/before_senders.journal"
const code_to_flo = "a2ceee12bc57844fcac961cdab8a6bfn"

fn play_before_senders(scene: fn()) {
  play_upgraded(saved_before_senders, () => {
    wait(72h)  // It's now March 6.
    scene()
  })
}

test "an earlier release's invitation needs paper until it's accepted, and runs its course" {
  play_before_senders(() => {
    manager = signed_in("manager")
    expect on_paper(manager) == ["2B", "3A", "3B"]
    manager.send(Server.people.set_disabled(id_of(manager, "max"), true))
    expect accepts(code_to_flo)
    expect on_paper(manager) == ["2B", "3B"]
  })
}

test "a check that an earlier release completed is complete again once a mistake is undone" {
  play_before_senders(() => {
    manager = signed_in("manager")
    id = copy manager.send(Server.checks.overview()).checks[0].id
    set_apartments(manager, id, ["1A", "2A", "3A", "1B"])
    expect check_of(manager, id).progress is :needs_date
    set_apartments(manager, id, ["1A", "2A", "3A"])
    expect check_of(manager, id).progress is :complete
  })
}

fn on_paper(manager: TestClient) -> List<Text> {
  manager.send(Server.apartments.list()).filter(it => it.needs_paper).map(it => it.door.label)
}

test "an apartment can join a visit that an earlier release saved" {
  play_on([("data/state.1", saved_before_limit)], () => {
    manager = signed_in("manager")
    id = copy manager.send(Server.checks.overview()).checks[0].id
    saved = manager.send(Server.pipes.details(id))
    apartments = manager.send(Server.apartments.list()).map(it => it.id)
    call = Server.pipes.update(id, Edit.of(saved, Details { ..saved, apartments }))
    _ = manager.with_header("idempotency-key", "not-a-saved-key").send(call)
    visit = manager.send(Server.checks.one(id)).posted
    expect visit?.summary.day == march(4) and visit?.summary.door_count == 6
  })
}
