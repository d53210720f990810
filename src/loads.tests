import json
import tasks
import test_tabs { css }
import server/scenarios { becomes_true, wait }
import ../share/dates { march }
import ./main { play }
import ./office
import ./helpers/accounts { invited, signed_in, technician }
import ./helpers/buildings { block, Block }
import ./helpers/steps {
  add_pipe, call_to_post, call_to_record, cancel_visit, check_of, fates, mark, post_for,
  set_building, set_due, set_limit,
}

with scenarios

test "a manager sets a limit from 1 to 1,000, or none" with test_tabs {
  play(() => {
    manager = signed_in("manager")
    tab = manager.open_tab("/settings")
    expect tab.value("Apartments a day") == ""
    for refused in ["0", "1001"] {
      tab.type("Apartments a day", refused)
      tab.click("Save")
      expect tab.is_visible("Enter from 1 to 1,000, or leave it blank.")
      expect manager.send(Server.office.building()).daily_limit is none
    }

    for accepted in ["1", "1000", ""] {
      tab.type("Apartments a day", accepted)
      tab.click("Save")
      expect manager.send(Server.office.building()).daily_limit == accepted.to_int()
    }
  })
}

test "the server refuses a limit of 0 or 1,001, whatever the page does" {
  play(() => {
    (manager, limit) = (signed_in("manager"), each(0, 1001, 1000))
    was = json.encode(Building {})
    now = json.encode(Building { daily_limit: 7 }).replace(":7", ":{limit}")
    reply = manager.with_header("idempotency-key", "k1")
      .post("/_calls/office/update", `{"change":{"was":` + was + `,"now":` + now + `}}`)
    expect reply.status() == if limit == 1000 { 200 } else { 400 }
  })
}

test "a day takes visits up to the limit, and an apartment on two of them counts once" {
  play(() => {
    Block { manager, bath_a, kitchen_a, kitchen_b, kitchen_c, .. } = block(4)
    post_for(manager, kitchen_a, 4)
    expect check_of(manager, kitchen_b).day == march(5)
    refusal = "Nothing was posted: Thursday, March 4 has no room for this pipe. Its load would go"
    advice = "and the limit is 4. The earliest date is Friday, March 5."
    expect post_for(manager, kitchen_b, 4) fails e
      and e.message == "{refusal} from 3 to 6, {advice}"

    expect check_of(manager, bath_a).day == march(4)
    post_for(manager, bath_a, 4)
    expect post_for(manager, kitchen_b, 4) fails e
      and e.message == "{refusal} from 3 to 6, {advice}"
    post_for(manager, add_pipe(manager, "Drain", ["1A", "1B"], due: 12), 4)
    expect post_for(manager, kitchen_b, 4) fails e
      and e.message == "{refusal} from 4 to 6, {advice}"

    for pipe in [kitchen_a, bath_a] { cancel_visit(manager, pipe) }
    expect post_for(manager, kitchen_c, 4) fails e
      and e.message == "{refusal} from 2 to 5, {advice}"
    expect check_of(manager, kitchen_b).day == march(4)
    expect check_of(manager, kitchen_c).day == march(5)
  })
}

test "a move or a lower limit that would overload a day is refused, and changes nothing" {
  play(() => {
    Block { manager, tenants, kitchen_a, kitchen_b, kitchen_c, .. } = block(6)
    for (pipe, day) in [(kitchen_a, 4), (copy kitchen_b, 4), (copy kitchen_c, 5)] {
      post_for(manager, pipe, day)
    }

    expect post_for(manager, kitchen_c, 4) fails e
      and e.message.contains("from 6 to 9, and the limit is 6.")
    expect check_of(manager, kitchen_c).day == march(5) and fates(tenants["1C"]) == ["5 coming"]

    // A visit isn't in its own way when it's posted again for its day.
    post_for(manager, kitchen_b, 4)

    expect set_building(manager, Building { name: "Elm Court", daily_limit: 5 }) fails e
      and e.message
        == "Nothing was saved. With a limit of 5, too many apartments are posted: Thursday, March 4 has 6. Move or cancel visits first."
    expect set_limit(manager, 2) fails e
      and e.message.contains(": Thursday, March 4 has 6; Friday, March 5 has 3.")
    expect manager.send(Server.office.building()) == Building { daily_limit: 6 }

    wait(96h)
    expect set_limit(manager, 2) fails e and e.message.contains(": Friday, March 5 has 3.")
    set_limit(manager, 3)
    _ = technician().send(call_to_record(manager, kitchen_c))
    set_limit(manager, 2)
  })
}

test "a new zone can't bring back a day that's over the limit" {
  play(() => {
    Block { manager, kitchen_a, kitchen_b, .. } = block(6)
    for pipe in [kitchen_a, kitchen_b] { post_for(manager, pipe, 4) }
    wait(88h)  // It's 1 on Friday morning in UTC, and still Thursday in Chicago.
    set_limit(manager, 3)
    expect set_building(manager, Building { zone: "America/Chicago", daily_limit: 3 }) fails e
      and e.message.contains("Thursday, March 4 has 6")
    set_building(manager, Building { zone: "America/Chicago", daily_limit: 6 })
  })
}

test "of two managers who post different pipes for a day with room for one, only one does" {
  play(() => {
    Block { manager, kitchen_b, kitchen_c, .. } = block(3)
    managers = [copy manager, invited("max", :manager).0]
    posts = [call_to_post(manager, kitchen_b, 4), call_to_post(manager, kitchen_c, 4)]
    simulate(only: [], () => {
      replies = tasks.map_index(2, i => managers[i].post_call(posts[i]))
      expect replies.count(reply => reply.status() == 200) == 1
      expect replies.count(reply => reply.contains("has no room")) == 1
    })
  })
}

// ## Dates and flags

test "a pipe's grid shows the days with no room, and its flag blames them" with test_tabs {
  play(() => {
    Block { manager, tenants, bath_a, kitchen_a, kitchen_b, kitchen_c } = block(3, due: 5)
    post_for(manager, kitchen_a, 4)
    mark(tenants["2C"], 4)
    tab = manager.open_tab("/checks/{kitchen_c}")
    expect tab.texts(css(".column.full strong")) == ["4"] and tab.count(css(".full .marked")) == 1
    expect tab.is_disabled("Thursday, March 4 has no room for this pipe")

    tab.click("Post this date")
    post_for(manager, kitchen_b, 5)
    expect becomes_true(
      15s,
      () => tab.is_visible("This day now has no room for this pipe. Choose another."),
    )
    tab.click("Cancel")
    expect tab.texts(css(".column.full strong")) == ["4", "5"]
    expect tab.texts(css(".lead h2")) == ["Monday, March 8"]
    expect tab.texts(css(".concern"))
      == ["Every day by Fri, Mar 5 that allows full notice and suits everyone is full."]

    tab.visit("/checks/{bath_a}")
    expect tab.texts(css(".column.full strong")) == ["5"] and tab.count(css(".concern")) == 0
  })
}

test "a pipe that's larger than the limit has no date, and its flag says so" with test_tabs {
  play(() => {
    Block { manager, bath_a, kitchen_c, .. } = block(2)
    set_due(manager, bath_a, 0)
    tab = manager.open_tab("/")
    too_large = "This pipe alone is larger than the daily limit"
    expect tab.texts(css("tbody td:nth-child(4)")) == List.filled(4, "No day has room")
    expect tab.texts(css(".trouble span"))
      == ["It was due on Feb 28, 2027. {too_large}."] + List.filled(3, "{too_large}.")

    tab.visit("/checks/{kitchen_c}")
    expect tab.texts(css(".lead h2")) == [too_large] and tab.count(css(".column.open")) == 0
    expect post_for(manager, kitchen_c, 4) fails e
      and e.message.ends_with("Its load would go from 0 to 3, and the limit is 2.")
  })
}
