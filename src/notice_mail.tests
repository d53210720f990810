import server/scenarios { Checkpoint, checkpoint, last_as_reply, set_peer, wait }
import ../share/building { Building, Hours, on_the_hour }
import ./main { play }
import ./office { set_building }
import ./people { move_to }
import ./pipes { add_pipe, set_apartments }
import ./posting { House, house, post_for, posted_id }

with scenarios

expect Hours { from: on_the_hour(0), until: on_the_hour(12) }.text() == "12:00 AM to 12:00 PM"

// The first line of each mail that someone has been sent.
fn mail_to(name: Str, since: Checkpoint) -> List<Text> {
  wait(1m)
  since.outgoing_calls("MAIL {name}@example.com")
    .map(call => copy last_as_reply([call]).body.lines()[0])
}

const on_thursday =
  "A technician will enter your apartment at Our building on Thursday, March 4, 9:00 AM to 1:00 PM."

test "a notice and its cancellation are mailed to the pipe's tenants, and to no others" {
  play(() => {
    (House { manager, kitchen, .. }, since) = (house(), checkpoint())
    post_for(manager, kitchen, 4)
    expect mail_to("ann", since) == [on_thursday]
    manager.send(Server.posting.cancel(posted_id(manager, kitchen)))
    expect mail_to("bo", since)
      == [on_thursday, "The visit for Kitchen on Thursday, March 4 has been canceled."]
    expect mail_to("cy", since).is_empty()
  })
}

test "a visit that's posted again for the same day isn't mailed as canceled" {
  play(() => {
    House { manager, kitchen, .. } = house()
    post_for(manager, kitchen, 4)
    wait(1m)
    since = checkpoint()
    post_for(manager, kitchen, 4)
    expect mail_to("ann", since) == [on_thursday]
  })
}

test "mail follows the apartment when one tenant takes another's place" {
  play(() => {
    House { manager, kitchen, .. } = house()
    post_for(manager, kitchen, 4)
    wait(1m)
    since = checkpoint()
    move_to(manager, "ann", each(none, some("3B")))
    move_to(manager, "cy", "1A")
    expect mail_to("cy", since) == [on_thursday]
    post_for(manager, kitchen, 5)
    expect mail_to("cy", since).size == 3 and mail_to("ann", since).is_empty()
  })
}

// The subject of each mail that someone has been sent, once the relay has had time to catch up.
fn subjects_to(name: Str, since: Checkpoint) -> List<Text> {
  wait(30m)
  since.outgoing_calls("MAIL {name}@example.com").map(call => call.header("Subject"))
}

test "a cancellation doesn't call off the day's entry while another pipe's visit is coming" {
  play(() => {
    House { manager, kitchen, .. } = house()
    bath = add_pipe(manager, "Bath", ["1A", "1B"], due: 20)
    for pipe in [copy kitchen, copy bath] { post_for(manager, pipe, 4) }
    wait(1m)
    since = checkpoint()
    manager.send(Server.posting.cancel(posted_id(manager, bath)))
    expect subjects_to("cy", since) == ["Canceled: entry on Thursday, March 4"]
    expect subjects_to("ann", since) == ["Changed: entry on Thursday, March 4"]
    expect mail_to("ann", since) == [
      "The visit for Bath on Thursday, March 4 has been canceled. A technician will still enter your apartment that day, for Kitchen (9:00 AM to 1:00 PM).",
    ]
  })
}

test "a tenant hears of a cancellation when the same day is posted again without them" {
  play(() => {
    House { manager, kitchen, .. } = house()
    post_for(manager, kitchen, 4)
    wait(1m)
    set_peer("smtp", :down)
    since = checkpoint()
    manager.send(Server.posting.cancel(posted_id(manager, kitchen)))
    set_apartments(manager, kitchen, ["2A", "3A"])
    post_for(manager, kitchen, 4)
    set_peer("smtp", :ok)
    expect subjects_to("ann", since) == ["Canceled: entry on Thursday, March 4"]
  })
}

test "after a long outage, a visit that's still coming is mailed, and one that's over isn't" {
  play(() => {
    (House { manager, kitchen, .. }, since) = (house(), checkpoint())
    set_building(manager, Building { notice_days: 1 })
    set_peer("smtp", :down)
    post_for(manager, kitchen, 19)
    post_for(manager, add_pipe(manager, "Bath", ["1B"], due: 20), 3)
    wait(each(66h, 240h))
    set_peer("smtp", :ok)
    expect subjects_to("ann", since) == ["Notice of entry on Friday, March 19"]
    expect subjects_to("cy", since).is_empty()
  })
}
