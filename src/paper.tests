// Which apartments the manager is told to give a paper notice.
import test_tabs { BrowserTab, css }
import server/scenarios { TestClient, start, checkpoint, wait }
import ../share/dates { march }
import ./apartments
import ./main { play }
import ./notices
import ./people
import ./helpers/accounts {
  accepts, id_of, invitation, invited, move_to, new_link, signed_in, technician,
}
import ./helpers/buildings { Tower, tower }
import ./helpers/inbox { mail_to, subject_of }
import ./helpers/steps { add_pipe, post_for, posted_id }

with scenarios, test_tabs

const labels: List<Text> = ["1A", "2A", "3A", "4A", "5A"]

// The apartments that a reminder on this screen names.
fn reminded(tab: BrowserTab) -> List<Text> {
  reminders = tab.texts(css("p")).filter(it => it.contains("give them a paper notice today"))
  labels.filter(label => reminders.any(it => it.contains(label)))
}

test "an apartment needs paper until one of its tenants accepts their invitation" {
  play(() => {
    (Tower { manager, kitchen }, tess) = (tower(), technician())
    _ = (invitation(manager, "flo", home: "5A"), invitation(manager, "gil", home: "4A"))
    bath = add_pipe(manager, "Bath A", ["4A", "5A"], due: 31)
    wait(24h * 8)

    (tab, since) = (manager.open_tab("/checks/plan"), checkpoint())
    tab.click("Post the plan")
    expect reminded(tab) == ["5A"]
    tab.visit("/checks/{kitchen}/edit")
    for label in ["4A", "5A"] { tab.click(label) }
    expect reminded(tab) == ["5A"]
    tab.visit("/checks/{bath}")
    tab.click("Friday, March 19 suits everyone")
    expect reminded(tab) == ["5A"]

    tab.click("Post the notice")
    sheet = tess.open_tab("/visits/{posted_id(manager, bath)}")
    for screen in [tab, sheet] {
      expect screen.texts(css(".residents")) == [
        "Needs paper: no tenant has accepted an invitation flo Hasn't accepted their invitation",
        "di Not read yet ed Not read yet gil Hasn't accepted their invitation",
      ]
      screen.close()
    }

    expect mail_to("flo", since).map(subject_of) == ["Notice of entry on Friday, March 19"]

    wait(24h)
    later = manager.open_tab("/checks/{bath}")
    expect accepts(new_link(manager, "flo"))
    expect signed_in("flo").send(Server.notices.mine()).notices.map(it => it.posted_on)
      == [march(9)]
    wait(5s)
    expect later.texts(css(".residents"))[0] == "flo Not read yet"
    later.click("Monday, March 22 suits everyone")
    expect reminded(later).is_empty() and not later.screen().contains("Needs paper")
  })
}

test "someone whose link has ended is still listed as invited, and still needs paper" {
  play(() => {
    (manager, (max, max_id)) = (tower().manager, invited("max", :manager))
    _ = invitation(max, "flo", home: "5A")
    manager.send(Server.people.set_disabled(max_id, true))
    tab = manager.open_tab("/people")
    expect tab.texts(css("tbody tr")).any(it => it.ends_with("flo@example.com Tenant 5A Invited"))
    tab.visit("/apartments")
    expect tab.texts(css("tbody tr")).last()
      == "5A 5 flo · Needs paper: no tenant has accepted an invitation"
  })
}

// ## Whatever happens

type Guest = flo | gil | hal
type Floor = Int where 2 <= it <= 3
type Step = accept(Guest) | move(Guest, Floor?) | send_new_link(Guest) | leave(Guest) | restart

type Tenant { guest: Guest, floor: Floor?, code: Text, has_accepted: Bool = false }

// The apartments whose rows on this screen say that they need paper.
fn marked(tab: BrowserTab, row: Str) -> List<Text> {
  rows = tab.texts(css(row)).filter(it => it.contains("Needs paper"))
  labels.filter(label => rows.any(it => it.starts_with(label)))
}

test "every screen asks for paper for just the apartments where no tenant has accepted" (
  floors: [Floor; 3],
  steps: [Step; 5],
) {
  set_time_limit(5m)
  play(() => {
    (manager, tess) = (signed_in("manager"), technician())
    for floor in 1..=3 { manager.send(Server.apartments.add(floor, ["{floor}A"])) }
    _ = invited("ann", home: "1A")
    kitchen = add_pipe(manager, "Kitchen", ["1A"], due: 31)
    bath = add_pipe(manager, "Bath", ["1A", "2A", "3A"], due: 31)
    post_for(manager, kitchen, 18)
    var tenants = Guest.all.map(guest => {
      floor = floors[Int(guest)]
      Tenant { guest, floor, code: invitation(manager, guest.name, home: "{floor}A") }
    })

    for step in steps { take_step(manager, edit tenants, step) }
    on_paper = labels[1..3].filter(label => {
      not tenants.any(it => it.has_accepted and it.floor is some(floor) and "{floor}A" == label)
    })

    tab = manager.open_tab("/apartments")
    expect marked(tab, "tbody tr") == on_paper
    tab.visit("/checks/plan")
    tab.click("Post the plan")
    expect reminded(tab) == on_paper
    tab.visit("/checks/{bath}")
    expect marked(tab, ".doors .cell") == on_paper
    tab.click("Post this date")
    expect reminded(tab) == on_paper
    tab.visit("/checks/{kitchen}/edit")
    for label in ["2A", "3A"] { tab.click(label) }
    expect reminded(tab) == on_paper
    tab.click("Save")
    expect reminded(tab) == on_paper

    waiting = tenants.filter(it => it.floor is not none and not it.has_accepted)
    for screen in [tab, tess.open_tab("/visits/{posted_id(manager, kitchen)}")] {
      expect marked(screen, ".riser li") == on_paper
      expect screen.texts(css(".residents p")).filter(it => it.contains("Hasn't")).sorted()
        == waiting.map(it => "{it.guest.name} Hasn't accepted their invitation")
    }
  })
}

fn take_step(manager: TestClient, edit tenants: List<Tenant>, step: Step) {
  guest = match step {
    :accept(who) | :move(who, _) | :send_new_link(who) | :leave(who) => who
    :restart => return start([])
  }

  at = tenants.find_where(it => it.guest == guest) else return
  edit tenant = tenants[at]
  match step {
    :accept(_) if not tenant.has_accepted => {
      expect accepts(tenant.code)
      tenant.has_accepted = true
    }
    :send_new_link(_) if not tenant.has_accepted => tenant.code = new_link(manager, guest.name)
    :move(_, floor) => {
      move_to(manager, guest.name, if floor is some(it) { some(labels[it - 1][..]) } else { none })
      tenant.floor = floor
    }
    :leave(_) => {
      id = id_of(manager, guest.name)
      manager.send(
        if tenant.has_accepted {
          Server.people.set_disabled(id, true)
        } else {
          Server.people.withdraw(id)
        }
      )
      _ = tenants.remove(at)
    }
    else => {}
  }
}
