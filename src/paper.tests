// Which apartments the manager is told to give a paper notice.
import test_tabs { BrowserTab, css }
import server/scenarios { checkpoint, wait }
import ../share/dates { march }
import ./account { signed_in }
import ./additions { Tower, tower }
import ./main { play }
import ./notices
import ./people { accepts, invitation, new_link }
import ./pipes { add_pipe }
import ./posting { posted_id }
import ./recording { technician }

with scenarios, test_tabs

const labels: List<Text> = ["1A", "2A", "3A", "4A", "5A"]

// The apartments that a reminder on this screen names.
fn reminded(tab: BrowserTab) -> List<Text> {
  reminders = tab.texts(css("p")).filter(it => it.contains("give them a paper notice today"))
  labels.filter(label => reminders.any(it => it.contains(label)))
}

test "an apartment needs paper until one of its tenants accepts their invitation" {
  play(() => {
    (Tower { manager, kitchen }, tess) = (tower(), technician())
    _ = (invitation(manager, "flo", home: "5A"), invitation(manager, "gil", home: "4A"))
    bath = add_pipe(manager, "Bath A", ["4A", "5A"], due: 31)
    wait(24h * 8)

    (tab, since) = (manager.open_tab("/checks/plan"), checkpoint())
    tab.click("Post the plan")
    expect reminded(tab) == ["5A"]
    tab.visit("/checks/{kitchen}/edit")
    for label in ["4A", "5A"] { tab.click(label) }
    expect reminded(tab) == ["5A"]
    tab.visit("/checks/{bath}")
    tab.click("Friday, March 19 suits everyone")
    expect reminded(tab) == ["5A"]

    tab.click("Post the notice")
    sheet = tess.open_tab("/visits/{posted_id(manager, bath)}")
    for screen in [tab, sheet] {
      expect screen.texts(css(".residents")) == [
        "Needs paper: nobody here can read the notice in the app flo Hasn't accepted their invitation",
        "di Not read yet ed Not read yet gil Hasn't accepted their invitation",
      ]
      screen.close()
    }

    expect since.outgoing_calls("MAIL flo@example.com").map(it => it.header("Subject"))
      == ["Notice of entry on Friday, March 19"]

    wait(24h)
    later = manager.open_tab("/checks/{bath}")
    expect accepts(new_link(manager, "flo"))
    expect signed_in("flo").send(Server.notices.mine()).notices.map(it => it.posted_on)
      == [march(9)]
    wait(5s)
    expect later.texts(css(".residents"))[0] == "flo Not read yet"
    later.click("Monday, March 22 suits everyone")
    expect reminded(later).is_empty() and not later.screen().contains("Needs paper")
  })
}
