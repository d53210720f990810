import calls { Seen }
import test_tabs { css }
import server/scenarios { TestClient, anonymous, checkpoint, wait }
import ./apartments
import ./main { play }
import ./reset
import ./helpers/accounts { id_of, invited, move_to, person, signed_in }
import ./helpers/inbox { all_mail, mailed_code }
import ./helpers/steps { apartment_id }

fn tenants(manager: TestClient) -> List<Text> {
  manager.send(Server.apartments.list()).map(it => "{it.door.label}: {it.tenants}")
}

test "a manager invites another, demotes them, and disables them" with scenarios, test_tabs {
  play(() => {
    (office, since) = (signed_in("manager").open_tab("/people"), checkpoint())
    office.click("Invite someone")
    office.type("Email", "ann@example.com")
    office.type("Name", "ann")
    office.type("Role", "manager")
    office.click("Send invitation")
    anonymous().send(Server.reset.set_password(mailed_code("ann", since), "a-password"))

    ann = signed_in("ann")
    expect ann.send(Server.people.list()).size == 2
    office.click("Edit ann")
    office.type("Role", "technician")
    office.click("Save")
    expect ann.send(Server.people.list()) fails e and e.kind is :forbidden
    office.click("Edit ann")
    office.click("Disable account")
    office.click("Disable")
    expect ann.send(Server.people.list()) fails e and e.kind is :signed_out
  })
}

test "a tenant is invited to an apartment, and the invitation is withdrawn"
    with scenarios, test_tabs {
  play(() => {
    manager = signed_in("manager")
    manager.send(Server.apartments.add(1, ["1A", "1B"]))
    office = manager.open_tab("/people")
    office.click("Invite someone")
    office.type("Email", "ann@example.com")
    office.type("Name", "Ann Lee")
    office.type("Apartment", "1B")
    office.click("Send invitation")
    expect office.texts(css("tbody tr"))[0] == "AL Ann Lee ann@example.com Tenant 1B Invited"
    expect tenants(manager) == ["1A: ", "1B: Ann Lee"]

    office.click("Edit Ann Lee")
    office.click("Withdraw invitation")
    expect tenants(manager) == ["1A: ", "1B: "]
  })
}

test "tenants move, and one who is disabled or given another role lives nowhere" with scenarios {
  play(() => {
    manager = signed_in("manager")
    manager.send(Server.apartments.add(1, ["1A", "1B"]))
    ((_, ann_id), (_, bo_id)) = (invited("ann", home: "1A"), invited("bo", home: "1B"))
    move_to(manager, "bo", "1A")
    expect tenants(manager) == ["1A: ann, bo", "1B: "]
    home = copy manager.send(Server.apartments.list())[0]
    expect manager.send(Server.apartments.remove(home.id, Seen.of(home.door))) fails e
      and e.message.contains("Someone lives here")

    manager.send(Server.people.set_disabled(ann_id, true))
    expect move_to(manager, "ann", "1B") fails e and e.message.contains("Enable their account")
    bo = copy person(manager, "bo").profile
    _ = manager.send(Server.people.update(bo_id, Edit.of(bo, Profile { ..bo, role: :technician })))
    expect tenants(manager) == ["1A: ", "1B: "]
  })
}

test "only a manager can invite someone, give a role or disable an account" with scenarios {
  play(() => {
    role = each(Role.tenant, Role.technician)
    ((ann, ann_id), (_, bo_id)) = (invited("ann", role), invited("bo"))
    profile = Profile { name: "ann", role }
    promotion = Edit.of(profile, Profile { ..profile, role: :manager })
    expect ann.send(Server.people.invite("cy@example.com", profile)) fails e
      and e.kind is :forbidden
    expect ann.send(Server.people.update(ann_id, promotion)) fails e and e.kind is :forbidden
    expect ann.send(Server.people.set_disabled(bo_id, true)) fails e and e.kind is :forbidden
  })
}

test "a manager can disable another, even the first, but not themselves" with scenarios {
  play(() => {
    ((ann, ann_id), first) = (invited("ann", :manager), signed_in("manager"))
    ann.send(Server.people.set_disabled(id_of(ann, "manager"), true))
    expect first.send(Server.people.list()) fails e and e.kind is :signed_out
    expect ann.send(Server.people.set_disabled(ann_id, true)) fails e and e.kind is :forbidden
  })
}

test "a new link from a stale screen doesn't give back a role that was taken away"
    with scenarios, test_tabs {
  play(() => {
    (manager, (max, _)) = (signed_in("manager"), invited("max", :manager))
    di = Profile { name: "di", role: :manager }
    manager.send(Server.people.invite("di@example.com", di))
    tab = max.open_tab("/people")
    tab.click("Edit di")
    tab.set_network(:late_request(2s))
    since = checkpoint()
    tab.click("Send a new link")

    demotion = Edit.of(di, Profile { ..di, role: :tenant })
    _ = manager.send(Server.people.update(id_of(manager, "di"), demotion))
    wait(10s)
    expect person(manager, "di").profile.role is :tenant
    anonymous().send(Server.reset.set_password(mailed_code("di", since), "a-password"))
    expect signed_in("di").send(Server.people.list()) fails e and e.kind is :forbidden
  })
}

test "a new link is only sent while an invitation is open" with scenarios {
  play(() => {
    (manager, (_, ann_id)) = (signed_in("manager"), invited("ann"))
    expect manager.send(Server.people.send_new_link(ann_id)) fails e
      and e.message == "They've already chosen a password."

    manager.send(Server.people.invite("di@example.com", Profile { name: "di", role: :manager }))
    di_id = id_of(manager, "di")
    manager.send(Server.people.withdraw(di_id))
    expect manager.send(Server.people.send_new_link(di_id)) fails e and e.kind is :not_found
  })
}

test "an invitation never changes anyone who's listed, whatever it says" with scenarios {
  play(() => {
    manager = signed_in("manager")
    manager.send(Server.apartments.add(1, ["1A", "1B"]))
    di = Profile { name: "di", role: :tenant, apartment_id: apartment_id(manager, "1A") }
    has_accepted = each(false, true)
    if has_accepted {
      _ = invited("di", home: "1A")
    } else {
      manager.send(Server.people.invite("di@example.com", di))
    }

    wait(1m)
    (listed, since) = (manager.send(Server.people.list()), checkpoint())
    again = each(
      Profile { ..di, name: "Dee" },
      Profile { name: "di", role: :manager },
      Profile { ..di, apartment_id: none },
      Profile { ..di, apartment_id: apartment_id(manager, "1B") },
      copy di,
    )
    reply = manager.post_call(Server.people.invite(each("di@example.com", "Di@Example.com"), again))
    wait(1m)
    expect manager.send(Server.people.list()) == listed
    expect reply.contains(if has_accepted { "taken" } else { "already been invited" })
    expect all_mail(since).is_empty()
  })
}
