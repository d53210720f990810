import calls { Edit, ExportCall }
import tasks
import test_tabs { css }
import server/scenarios { Checkpoint, TestClient, becomes_true, checkpoint, kill, start, wait }
import ../share/building { Building }
import ../share/dates { march }
import ./apartments
import ./checks
import ./days
import ./main { play }
import ./notices
import ./office
import ./pipes { Details }
import ./visits
import ./helpers/accounts { invited, signed_in, technician }
import ./helpers/buildings { Tower, tower, tower_tenants }
import ./helpers/inbox { lines_of, mail_counts, mail_to }
import ./helpers/steps {
  add_pipe, apartment_id, call_to_cancel, call_to_post, call_to_post_plan, call_to_record,
  cancel_visit, check_of, close, fates, mark, plan_of, post_for, posted_id, set_building, set_limit,
  set_notice,
}

with scenarios

// Waits from March 1 until March 3, when the edits are made.
fn two_days_later() -> Checkpoint {
  wait(48h)
  checkpoint()
}

fn adding(
  manager: TestClient,
  pipe_id: Str,
  labels: [Str],
  without: Str? = none,
  name: building.Name? = none,
) -> ExportCall<Details> {
  saved = manager.send(Server.pipes.details(pipe_id))
  dropped = without.map(label => apartment_id(manager, label))
  apartments =
    saved.apartments.filter(id => id != dropped) + labels.map(label => apartment_id(manager, label))
  Server.pipes.update(pipe_id, Edit.of(saved, Details {
    ..saved,
    apartments,
    name: name else saved.name,
  }))
}

fn add(manager: TestClient, pipe_id: Str, labels: [Str]) {
  _ = manager.send(adding(manager, pipe_id, labels))
}

fn notices_of(name: Str) -> List<notices.MyNotice> {
  signed_in(name).send(Server.notices.mine()).notices
}

fn doors_of(manager: TestClient, pipe_id: Str) -> List<Text> {
  manager.send(Server.visits.one(posted_id(manager, pipe_id))).visit.stops.map(it => it.door.label)
}

// The edit is refused for this reason, and nothing is saved or mailed.
fn expect_refused(manager: TestClient, pipe_id: Str, call: ExportCall<Details>, reason: Str) {
  wait(1m)
  (page, held) = (manager.send(Server.checks.one(pipe_id)), tower_tenants.map(it => notices_of(it)))
  since = checkpoint()
  expect manager.send(call) fails e and e.message == reason
  expect manager.send(Server.checks.one(pipe_id)) == page
  expect tower_tenants.map(it => notices_of(it)) == held
    and mail_counts(tower_tenants, since) == [0, 0, 0, 0, 0]
}

test "an added apartment's tenants get the visit's notice, and nothing changes for the others"
    with test_tabs {
  play(() => {
    (Tower { manager, kitchen }, tess) = (tower(), technician())
    visit_id = posted_id(manager, kitchen)
    since = two_days_later()
    _ = signed_in("ann").send(Server.notices.set_note(visit_id, Edit.of("", "Dog inside")))
    held = tower_tenants[..3].map(it => notices_of(it))
    add(manager, kitchen, ["4A"])

    for is_restarted in [false, true] {
      if is_restarted {
        kill()
        start([])
      }

      expect mail_counts(tower_tenants, since) == [0, 0, 0, 1, 1]
      expect tower_tenants[..3].map(it => notices_of(it)) == held
      expect tower_tenants.flat_map(name => notices_of(name)).map(it => it.posted_on.day)
        == [1, 1, 1, 3, 3]
      for name in ["di", "ed"] {
        expect lines_of(mail_to(name, since)[0])[..4] == [
          "A technician will enter your apartment at Our building on Thursday, March 18, 9:00 AM to 1:00 PM.",
          "Pipe check: Kitchen A",
          "Where: Under the sink",
          "Message: Clear under the sink",
        ]

        tab = signed_in(name).open_tab("/")
        expect tab.texts(css(".notice h2")) == ["Thursday, March 18, 9:00 AM to 1:00 PM"]
        expect tab.texts(css(".notice dd")) == [
          "Pipe check: Kitchen A",
          "Under the sink",
          "Clear under the sink",
          "Wednesday, March 3",
        ]
        tab.close()
      }

      (office, sheet) = (manager.open_tab("/checks/{kitchen}"), tess.open_tab("/visits/{visit_id}"))
      expect office.is_visible("Posted on Mon, Mar 1 · read by 1 of 5")
      expect not office.is_visible("Earlier visits") and posted_id(manager, kitchen) == visit_id
      expect sheet.texts(css(".door strong")) == ["4A", "3A", "2A", "1A"]
      expect sheet.texts(css("q")) == ["Dog inside"]
      for tab in [office, sheet] { tab.close() }
    }
  })
}

test "a record needs the added door, and the check is only complete if it opened" {
  play(() => {
    Tower { manager, kitchen } = tower()
    _ = (technician(), two_days_later())
    three_doors = call_to_record(manager, kitchen)
    add(manager, kitchen, ["4A"])
    wait(24h * 15)

    (office, tess, has_opened) = (signed_in("manager"), signed_in("tess"), each(true, false))
    expect tess.send(three_doors) fails e and e.message.contains("aren't this visit's doors")
    expect tess.send(call_to_record(office, kitchen, shut: if has_opened { [] } else { ["4A"] }))
      == has_opened
    check = check_of(office, kitchen)
    expect (check.progress, check.attempt)
      == if has_opened { (:complete, 1) } else { (:needs_date, 2) }
  })
}

test "an edit that also takes an apartment off is refused, and a new name isn't on the notices" {
  play(() => {
    (Tower { manager, kitchen }, _) = (tower(), two_days_later())
    expect_refused(
      manager,
      kitchen,
      adding(manager, kitchen, ["4A"], without: "3A", name: "Sink A"),
      "This pipe has a visit posted for Thursday, March 18. Cancel that before you take an apartment off.",
    )

    _ = manager.send(adding(manager, kitchen, ["4A"], name: "Sink A"))
    expect check_of(manager, kitchen).name == "Sink A"
    expect tower_tenants.flat_map(name => notices_of(name)).map(it => it.pipe_name)
      == List.filled(5, "Kitchen A")
  })
}

test "an apartment joins a plan's visit and no other, and hears of its cancellation" {
  play(() => {
    Tower { manager, kitchen } = tower()
    bath = add_pipe(manager, "Bath A", ["1A", "2A", "3A"], due: 31)
    close(manager, 4, 17)
    manager.send(call_to_post_plan(plan_of(manager)))
    _ = two_days_later()
    add(manager, bath, ["4A"])
    expect doors_of(manager, bath) == ["4A", "3A", "2A", "1A"]
    expect doors_of(manager, kitchen) == ["3A", "2A", "1A"]
    expect ["di", "ed"].all(name => fates(signed_in(name)) == ["18 coming"])

    wait(1m)
    since = checkpoint()
    cancel_visit(manager, bath)
    expect mail_counts(tower_tenants, since) == [1, 1, 1, 1, 1]
    expect tower_tenants.all(name => {
      notices_of(name).any(it => it.pipe_name == "Bath A" and it.fate is :canceled)
    })
  })
}

test "only a manager adds an apartment, and an edit that's sent again tells nobody twice" {
  play(() => {
    (Tower { manager, kitchen }, tess, since) = (tower(), technician(), two_days_later())
    call = adding(manager, kitchen, ["4A"])
    for other in [signed_in("di"), tess] {
      expect other.send(call) fails e and e.kind is :forbidden
    }

    same_call = manager.with_header("idempotency-key", "k1")
    expect same_call.send(call) == same_call.send(call)
    expect manager.post_call(call).contains("changed_elsewhere")
    expect tower_tenants.all(name => notices_of(name).size == 1)
      and mail_counts(tower_tenants, since) == [0, 0, 0, 1, 1]
  })
}

// ## The rules that an added apartment has to keep

const would_join =
  "Nothing was saved. An added apartment would join the visit on Thursday, March 18"

test "no apartment joins too late for full notice, even one with no tenant in the app" {
  play(() => {
    kitchen = tower().kitchen
    (label, hours) = (each("4A", "5A"), each(350, 351, 422, 423))  // as March 15 and March 18 end
    wait(1h * hours)
    manager = signed_in("manager")
    if hours == 350 {
      add(manager, kitchen, [label])
      expect doors_of(manager, kitchen)[0] == label
      return
    }

    reason = if hours == 423 {
      "which has passed. Have it recorded or cancel it first."
    } else {
      "which is too soon for full notice. Move or cancel it first."
    }

    expect_refused(manager, kitchen, adding(manager, kitchen, [label]), "{would_join}, {reason}")

    // An edit that adds nothing is still saved.
    expect manager.send(adding(manager, kitchen, [], name: "Sink A")).name == "Sink A"
  })
}

test "only a mark from an added apartment stops it, and a change of working days doesn't" {
  play(() => {
    Tower { manager, kitchen } = tower()
    for name in ["ann", "ed"] { mark(signed_in(name), 18) }
    expect_refused(
      manager,
      kitchen,
      adding(manager, kitchen, ["5A", "4A"], name: "Sink A"),
      "{would_join}, which doesn't suit 4A. Move or cancel it first.",
    )

    signed_in("ed").send(Server.days.mark(march(18), march(18), false))
    set_building(manager, Building { workdays: [1] })
    add(manager, kitchen, ["5A", "4A"])
    expect doors_of(manager, kitchen).size == 5 and check_of(manager, kitchen).objectors == ["1A"]
  })
}

test "an added apartment counts toward the day's limit, unless another visit already enters it" {
  play(() => {
    Tower { manager, kitchen } = tower()
    set_limit(manager, 4)
    post_for(manager, add_pipe(manager, "Roof", ["5A"], due: 31), 18)
    expect_refused(
      manager,
      kitchen,
      adding(manager, kitchen, ["4A", "5A"]),
      "{would_join}, which has no room. Its load would go from 4 to 5, and the limit is 4. Move or cancel a visit first.",
    )

    add(manager, kitchen, ["5A"])
    set_limit(manager, 5)
    add(manager, kitchen, ["4A"])
    expect set_limit(manager, 4) fails e and e.message.contains("Thursday, March 18 has 5")
  })
}

test "a longer period counts from the day that an apartment joined, even one that's told on paper" {
  play(() => {
    (Tower { manager, kitchen }, _) = (tower(), two_days_later())
    add(manager, kitchen, [each("4A", "5A")])
    expect set_notice(manager, 15) fails e and e.message.contains("Kitchen A on Thursday, March 18")
    set_notice(manager, 14)
  })
}

test "a new zone can't leave an added apartment's paper notice short" {
  play(() => {
    kitchen = tower().kitchen
    wait(24h * 14 + 12h)  // It's still March 15 in UTC, but the next morning in Auckland.
    manager = signed_in("manager")
    add(manager, kitchen, ["5A"])
    expect set_building(manager, Building { zone: "Pacific/Auckland" }) fails e
      and e.message.contains("Kitchen A on Thursday, March 18 wouldn't have full notice")
    set_building(manager, Building { zone: "Europe/Paris" })
  })
}

// ## The edit's screen

const joins_on_the_18th = "An apartment that you add joins the visit that's posted for Thursday, March 18. Nobody who's already on it is told again."

const paper_for_5a = "No tenant has accepted an invitation for 5A. If anyone lives there, give them a paper notice today."

test "the manager is told which added apartment needs a paper notice, and prints it"
    with test_tabs {
  play(() => {
    (Tower { manager, kitchen }, since) = (tower(), two_days_later())
    tab = manager.open_tab("/checks/{kitchen}/edit")
    expect tab.is_visible(joins_on_the_18th)
    tab.click("4A")
    expect not tab.has_text(css("main"), "paper notice")
    tab.click("5A")
    expect tab.is_visible(paper_for_5a)

    tab.click("Save")
    expect tab.texts(css("h1")) == ["Kitchen A"] and tab.is_visible(paper_for_5a)
    tab.click("Paper notices")
    expect tab.texts(css(".paper hgroup p"))
      == ["5A", "4A", "3A", "2A", "1A"].map(it => "Our building, apartment {it}")
    expect tab.texts(css(".paper strong"))[0] == "Thursday, March 18, 2027, 9:00 AM to 1:00 PM"
    expect mail_counts(tower_tenants, since) == [0, 0, 0, 1, 1]

    // Neither screen asks for it again on a later day.
    tab.close()
    wait(24h)
    for path in ["/checks/{kitchen}", "/checks/{kitchen}/edit"] {
      expect not manager.open_tab(path).is_visible(paper_for_5a)
    }
  })
}

test "the edit follows the visit as it's moved and canceled, and shows a refusal" with test_tabs {
  play(() => {
    Tower { manager, kitchen } = tower()
    mark(signed_in("di"), 18)
    tab = manager.open_tab("/checks/{kitchen}/edit")
    for label in ["4A", "5A"] { tab.click(label) }
    tab.click("Save")
    expect tab.is_visible("{would_join}, which doesn't suit 4A. Move or cancel it first.")

    post_for(manager, kitchen, 19)
    expect becomes_true(15s, () => tab.has_text(css("form"), "posted for Friday, March 19."))
    cancel_visit(manager, kitchen)
    expect becomes_true(15s, () => not tab.has_text(css("form"), "joins the visit"))
    expect not tab.is_visible(paper_for_5a)

    tab.click("Save")
    expect check_of(manager, kitchen).doors.size == 5 and notices_of("di").is_empty()
  })
}

test "an edit that can give notices warns about UTC until a zone is chosen" with test_tabs {
  play(() => {
    Tower { manager, kitchen } = tower()
    (is_posted, is_chosen) = (each(true, false), each(true, false))
    if not is_posted { cancel_visit(manager, kitchen) }
    if is_chosen { manager.send(Server.office.confirm_utc()) }
    tab = manager.open_tab("/checks/{kitchen}/edit")
    expect tab.has_text(css("form"), "Days are counted in UTC") == (is_posted and not is_chosen)
  })
}

test "an edit whose reply is lost gives each new tenant one notice and one mail" with test_tabs {
  play(() => {
    (Tower { manager, kitchen }, since) = (tower(), two_days_later())
    tab = manager.open_tab("/checks/{kitchen}/edit")
    tab.click("4A")
    tab.set_network(each(:lost_reply(1), :lost_request(1)))
    tab.click("Save")
    expect becomes_true(45s, () => tab.is_visible("Posted on Mon, Mar 1 · read by 0 of 5"))
    expect tower_tenants.all(name => notices_of(name).size == 1)
    expect mail_counts(tower_tenants, since) == [0, 0, 0, 1, 1]
  })
}

// ## Crashes, people acting at once, and the largest edit

test "an edit is saved whole or not at all, even if the server crashes or its disk fails" {
  set_time_limit(5m)
  play(() => {
    Tower { manager, kitchen } = tower()
    same_call = manager.with_header("idempotency-key", "k1")
    call = adding(manager, kitchen, ["4A"], name: "Sink A")

    // The server waits a day on a silent relay, which notice_mail.tests covers.
    _ = simulate(except: [:silence], () => same_call.post_call(call))
    is_saved = check_of(manager, kitchen).name == "Sink A"
    expect doors_of(manager, kitchen).has("4A") == is_saved
    expect ["di", "ed"].all(name => notices_of(name).is_empty() != is_saved)

    _ = same_call.send(call)
    expect tower_tenants.all(name => notices_of(name).size == 1)
  })
}

type Rival = mark | cancel | move | take_last_room | add_another

test "an edit that crosses another change ends as if one of them had come first" {
  set_time_limit(5m)
  play(() => {
    (Tower { manager, kitchen }, (max, _), di) =
      (tower(), invited("max", :manager), signed_in("di"))
    set_limit(manager, 4)
    roof = add_pipe(manager, "Roof", ["5A"], due: 31)
    (call, other_edit) = (adding(manager, kitchen, ["4A"]), adding(max, kitchen, ["5A"]))
    (moving, filling) = (call_to_post(max, kitchen, 19), call_to_post(max, roof, 18))
    canceling = call_to_cancel(max, kitchen)
    rival = each(Rival.mark, :cancel, :move, :take_last_room, :add_another)
    simulate(only: [], () => {
      worked = tasks.map_index(2, i => {
        reply = match rival {
          _ if i == 0 => manager.post_call(call)
          :mark => di.post_call(Server.days.mark(march(18), march(18), true))
          :cancel => max.post_call(canceling)
          :move => max.post_call(moving)
          :take_last_room => max.post_call(filling)
          :add_another => max.post_call(other_edit)
        }

        expect reply.status() < 500
        reply.status() == 200
      })

      held = fates(di)
      match rival {
        :mark => expect worked[1] and check_of(manager, kitchen).objectors.has("4A") == worked[0]
        :cancel => expect worked == [true, true] and held is [] | ["18 canceled"]
        :move => expect worked[0] and held == [if worked[1] { "19 coming" } else { "18 coming" }]
        :take_last_room | :add_another => expect worked[0] != worked[1]
      }

      if rival is not :cancel { expect held.is_empty() != worked[0] }
    })
  })
}

test "one edit takes a posted pipe to 250 apartments" {
  set_time_limit(5m)
  play(() => {
    Tower { manager, kitchen } = tower()
    manager.send(Server.apartments.add(6, List.filled_by(245, i => "6-{i}")))
    set_limit(manager, 250)
    (saved, since) = (manager.send(Server.pipes.details(kitchen)), two_days_later())
    apartments = manager.send(Server.apartments.list()).map(it => it.id)
    _ = manager.send(Server.pipes.update(kitchen, Edit.of(saved, Details { ..saved, apartments })))
    expect doors_of(manager, kitchen).size == 250
      and mail_counts(tower_tenants, since) == [0, 0, 0, 1, 1]
  })
}
