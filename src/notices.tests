import test_tabs { css }
import server/scenarios { becomes_true, checkpoint, wait }
import ../share/building { Building }
import ./main { play }
import ./helpers/accounts { move_to, signed_in }
import ./helpers/buildings { house, House, Tower, tower }
import ./helpers/inbox { mail_counts }
import ./helpers/steps { add_pipe, cancel_visit, fates, mark, post_for, posted_id, set_building }

with scenarios

test "a notice appears on the open screens of the pipe's tenants, and no others" with test_tabs {
  play(() => {
    House { manager, ann, bo, cy, kitchen } = house()
    (anns, cys) = (ann.open_tab("/"), cy.open_tab("/"))
    post_for(manager, kitchen, 4)
    expect becomes_true(15s, () => anns.count(css(".notice")) == 1)
    expect anns.texts(css(".notice h2")) == ["Thursday, March 4, 9:00 AM to 1:00 PM"]
    expect anns.texts(css(".notice dd"))
      == ["Pipe check: Kitchen", "Under the sink", "Monday, March 1"]
    expect anns.has_text(css(".notice"), "in 3 days")
    expect anns.texts(css(".day.visit")) == ["4"]
    expect fates(bo) == ["4 coming"]
    expect cys.is_visible("No visit is planned for your apartment.")
    expect cy.send(Server.notices.confirm(posted_id(manager, kitchen))) fails e
      and e.kind is :not_found
  })
}

test "a tenant reads a notice, leaves a note, and is told that a late mark doesn't stop it"
    with test_tabs {
  play(() => {
    House { manager, ann, bo, kitchen, .. } = house()
    post_for(manager, kitchen, 4)
    tab = ann.open_tab("/")
    tab.click("I've read this")
    expect tab.is_visible("The manager knows that you've read this")
    tab.click("Leave a note")
    tab.type("Note for the technician and the manager", "Mind the cat")
    tab.click("Save the note")
    expect tab.is_visible("Mind the cat")
    expect not bo.send(Server.notices.mine()).notices[0].is_read

    tab.click("Thursday, March 4, which has a visit")
    expect tab.has_text(css(".notice"), "it stands unless they move it")
  })
}

test "a moved visit shows as a canceled notice and a new one" with test_tabs {
  play(() => {
    House { manager, ann, kitchen, .. } = house()
    post_for(manager, kitchen, 4)
    first_id = posted_id(manager, kitchen)
    post_for(manager, kitchen, 9)
    tab = ann.open_tab("/")
    expect tab.texts(css(".canceled"))
      == ["The notice for Kitchen on Thursday, March 4, 9:00 AM to 1:00 PM, has been canceled."]
    expect tab.texts(css(".notice h2")) == ["Tuesday, March 9, 9:00 AM to 1:00 PM"]
    expect ann.send(Server.notices.confirm(first_id)) fails e
      and e.message == "That visit has been canceled."

    tab.close()
    wait(240h)
    expect ann.open_tab("/").texts(css(".past .badge")) == ["Not recorded yet", "Canceled"]
    expect ann.send(Server.notices.confirm(posted_id(manager, kitchen))) fails e
      and e.message == "That visit is over."
  })
}

test "a visit that's posted again for the same day isn't called canceled" with test_tabs {
  play(() => {
    House { manager, ann, kitchen, .. } = house()
    for _ in 0..2 { post_for(manager, kitchen, 4) }
    tab = ann.open_tab("/")
    expect tab.count(css(".notice")) == 1 and tab.count(css(".canceled")) == 0
  })
}

test "a notice and a say in the date go with the apartment when tenants move" {
  play(() => {
    House { manager, ann, cy, kitchen, .. } = house()
    mark(ann, 5)
    mark(cy, 8)
    post_for(manager, kitchen, 4)
    move_to(manager, "ann", "2B")
    move_to(manager, "cy", "1A")
    expect fates(ann).is_empty() and fates(cy) == ["4 coming"]
    expect post_for(manager, kitchen, 8) fails e and e.message.contains("doesn't suit 1A")
    post_for(manager, kitchen, 5)
  })
}

test "a newcomer's notice is dated the day that they got it, and not the visit's" {
  play(() => {
    House { manager, ann, cy, kitchen, .. } = house()
    post_for(manager, kitchen, 9)
    wait(48h)
    move_to(manager, "cy", "3A")
    wait(24h)
    for tenant in [copy ann, copy cy] {
      tenant.send(Server.notices.confirm(posted_id(manager, kitchen)))
    }

    expect [ann, cy].map(it => it.send(Server.notices.mine()).notices[0].posted_on.day) == [1, 3]
  })
}

test "a tenant who moves along the same pipe gets a notice for their new apartment" {
  play(() => {
    House { manager, ann, kitchen, .. } = house()
    post_for(manager, kitchen, 4)
    ann.send(Server.notices.confirm(posted_id(manager, kitchen)))
    move_to(manager, "ann", "3A")
    expect ann.send(Server.notices.mine()).notices.map(it => (it.apartment, it.is_read))
      == [("3A", false)]
  })
}

test "a notice and a cancellation both stay at the top on the day itself" with test_tabs {
  play(() => {
    House { manager, ann, kitchen, .. } = house()
    bath = add_pipe(manager, "Bath", ["1A"], due: 20)
    for pipe in [copy kitchen, copy bath] { post_for(manager, pipe, 4) }
    cancel_visit(manager, bath)
    wait(86h)  // It's 11 at night on Thursday.
    tab = ann.open_tab("/")
    expect tab.texts(css(".kind")) == ["Notice of entry · today"]
    expect tab.count(css(".canceled")) == 1 and tab.count(css(".past")) == 0
  })
}

test "a notice's contact follows Settings, on screen and on paper, and isn't mailed"
    with test_tabs {
  play(() => {
    Tower { manager, kitchen } = tower()
    wait(1m)
    since = checkpoint()
    set_building(manager, Building { contact: "555 0100" })
    expect signed_in("ann").open_tab("/").texts(css(".notice dd")).last() == "555 0100"
    paper = manager.open_tab("/visits/{posted_id(manager, kitchen)}/paper")
    expect paper.texts(css(".paper dd:last-child")) == List.filled(3, "555 0100")
    expect mail_counts(["ann"], since) == [0]
  })
}
