// Data that earlier releases saved, which is in test/earlier_release.
import calls { Edit }
import test_tabs
import server/scenarios { TestClient, wait }
import ../share/building { Building }
import ../share/dates { march }
import ./apartments
import ./checks
import ./days_off
import ./main { play_on }
import ./office
import ./people
import ./pipes { Details }
import ./helpers/accounts { accepts, id_of, signed_in }
import ./helpers/screens { expect_complete_without_4a, utc_warnings }
import ./helpers/steps {
  cancel_visit, check_of, fates, set_apartments, set_building, set_limit, set_notice,
}

with scenarios

// Stores that a scene saved on the release that accepted any period. On March 1 it set the zone,
// posted Kitchen for March 4, and then set 7 days of notice.
const saved_in_utc: [u8] = embed "../test/earlier_release/utc.journal"
const saved_in_chicago: [u8] = embed "../test/earlier_release/chicago.journal"

fn play_upgraded(journal: [u8], scene: fn()) {
  play_on([("data/state.1", journal)], () => {
    wait(48h)  // Every scene draws the same idempotency keys, so the saved ones have to expire.
    scene()
  })
}

test "a visit that's already short stands, and holds up only a longer period" {
  play_upgraded(each(saved_in_utc, saved_in_chicago), () => {
    manager = signed_in("manager")
    saved = manager.send(Server.office.building())
    expect saved.notice_days == 7
    set_building(manager, Building { ..saved, name: "Elm Court" })
    set_notice(manager, 5)
    expect set_notice(manager, 6) fails e and e.message.contains("Kitchen on Thursday, March 4")

    // Paris takes no day from its notice.
    set_building(manager, Building { zone: "Europe/Paris", notice_days: 5 })
    check = copy manager.send(Server.checks.overview()).checks[0]
    expect check.progress is :posted and check.day == march(4)
  })
}

test "in saved data, UTC counts as not chosen, and any other zone as chosen for good"
    with test_tabs {
  is_utc = each(true, false)
  play_upgraded(if is_utc { saved_in_utc } else { saved_in_chicago }, () => {
    manager = signed_in("manager")
    expect utc_warnings(manager) == (is_utc, is_utc)
    set_building(manager, Building { zone: "UTC" })
    expect utc_warnings(manager) == (is_utc, is_utc)
  })
}

// A store that a scene saved on the last release with no limit and no days off. On March 1 it
// posted Kitchen and Bath for March 4, which between them have five apartments.
const saved_before_limit: [u8] = embed "../test/earlier_release/before_limit.journal"

test "saved data opens with no limit and no days off, and its visits stand and count" {
  play_upgraded(saved_before_limit, () => {
    manager = signed_in("manager")
    expect manager.send(Server.office.building())
      == Building { name: "Elm Court", zone: "Europe/Paris", daily_limit: none }
    expect manager.send(Server.days_off.list()).is_empty()
    expect manager.send(Server.checks.overview()).checks.map(it => (it.progress, it.day))
      == List.filled(2, (checks.Progress.posted, some(march(4))))
    expect fates(signed_in("ann")) == ["4 coming", "4 coming"]

    expect set_limit(manager, 4) fails e and e.message.contains("Thursday, March 4 has 5")
    set_limit(manager, 5)
  })
}

// A store that a scene saved on the last release that didn't keep who sent a link. On March 1, Max
// invited Flo to 3A, with this code. On March 4, Kitchen's check of 1A, 2A and 3A was completed.
const saved_before_senders: [u8] = embed "../test/earlier_release/before_senders.journal"
const code_to_flo = "a2ceee12bc57844fcac961cdab8a6bfn"

fn play_before_senders(scene: fn()) {
  play_upgraded(saved_before_senders, () => {
    wait(72h)  // It's now March 6.
    scene()
  })
}

test "an earlier release's invitation needs paper until it's accepted, and runs its course" {
  play_before_senders(() => {
    manager = signed_in("manager")
    expect on_paper(manager) == ["2B", "3A", "3B"]
    manager.send(Server.people.set_disabled(id_of(manager, "max"), true))
    expect accepts(code_to_flo)
    expect on_paper(manager) == ["2B", "3B"]
  })
}

test "a check that an earlier release completed is complete again once a mistake is undone" {
  play_before_senders(() => {
    manager = signed_in("manager")
    id = copy manager.send(Server.checks.overview()).checks[0].id
    set_apartments(manager, id, ["1A", "2A", "3A", "1B"])
    expect check_of(manager, id).progress is :needs_date
    set_apartments(manager, id, ["1A", "2A", "3A"])
    expect check_of(manager, id).progress is :complete
  })
}

fn on_paper(manager: TestClient) -> List<Text> {
  manager.send(Server.apartments.list()).filter(it => it.needs_paper).map(it => it.door.label)
}

test "an apartment can join a visit that an earlier release saved" {
  play_on([("data/state.1", saved_before_limit)], () => {
    manager = signed_in("manager")
    id = copy manager.send(Server.checks.overview()).checks[0].id
    saved = manager.send(Server.pipes.details(id))
    apartments = manager.send(Server.apartments.list()).map(it => it.id)
    call = Server.pipes.update(id, Edit.of(saved, Details { ..saved, apartments }))
    _ = manager.with_header("idempotency-key", "not-a-saved-key").send(call)
    visit = manager.send(Server.checks.one(id)).posted
    expect visit?.summary.day == march(4) and visit?.summary.door_count == 6
  })
}

// Stores that scenes saved in the tower, on the last release whose pipes had `reopened_from`. In
// the first, Kitchen A was completed on March 18, and 4A was then added. In the second, so were
// Bath A and Gas A, and each was then posted again. By March 22, Bath A's visit was canceled, Gas
// A's had found 4A shut, and Kitchen A's was still to come.
const saved_reopened: [u8] = embed "../test/earlier_release/reopened.journal"
const saved_posted_again: [u8] = embed "../test/earlier_release/posted_again.journal"

test "a check that an earlier release reopened is complete again once its additions are taken off"
    with test_tabs {
  play_upgraded(saved_reopened, () => {
    wait(24h * 18)
    manager = signed_in("manager")
    expect_complete_without_4a(manager, manager.send(Server.checks.overview()).checks[0].id)
  })
}

test "a reopened check that an earlier release posted again is open for good" {
  play_upgraded(saved_posted_again, () => {
    wait(24h * 22)
    manager = signed_in("manager")
    listed = manager.send(Server.checks.overview()).checks
    expect listed.map(it => "{it.name} {it.progress.name}")
      == ["Bath A needs_date", "Gas A needs_date", "Kitchen A posted"]
    cancel_visit(manager, listed[2].id)
    for check in listed {
      set_apartments(manager, check.id, ["1A", "2A", "3A"])
      expect check_of(manager, check.id).progress is :needs_date
    }
  })
}
