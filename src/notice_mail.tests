import server/scenarios { Checkpoint, checkpoint, last_as_reply, wait }
import ../share/building { Hours, on_the_hour }
import ./main { play }
import ./people { move_to }
import ./posting { House, house, post_for, posted_id }

with scenarios

expect Hours { from: on_the_hour(0), until: on_the_hour(12) }.text() == "12:00 AM to 12:00 PM"

// The first line of each mail that someone has been sent.
fn mail_to(name: Str, since: Checkpoint) -> List<Text> {
  wait(1m)
  since.outgoing_calls("MAIL {name}@example.com")
    .map(call => copy last_as_reply([call]).body.lines()[0])
}

const on_thursday =
  "A technician will enter your apartment at Our building on Thursday, March 4, 9:00 AM to 1:00 PM."

test "a notice and its cancellation are mailed to the pipe's tenants, and to no others" {
  play(() => {
    (House { manager, kitchen, .. }, since) = (house(), checkpoint())
    post_for(manager, kitchen, 4)
    expect mail_to("ann", since) == [on_thursday]
    manager.send(Server.posting.cancel(posted_id(manager, kitchen)))
    expect mail_to("bo", since)
      == [on_thursday, "The visit for Kitchen on Thursday, March 4 has been canceled."]
    expect mail_to("cy", since).is_empty()
  })
}

test "a visit that's posted again for the same day isn't mailed as canceled" {
  play(() => {
    House { manager, kitchen, .. } = house()
    post_for(manager, kitchen, 4)
    wait(1m)
    since = checkpoint()
    post_for(manager, kitchen, 4)
    expect mail_to("ann", since) == [on_thursday]
  })
}

test "mail follows the apartment when one tenant takes another's place" {
  play(() => {
    House { manager, kitchen, .. } = house()
    post_for(manager, kitchen, 4)
    wait(1m)
    since = checkpoint()
    move_to(manager, "ann", each(none, some("3B")))
    move_to(manager, "cy", "1A")
    expect mail_to("cy", since) == [on_thursday]
    post_for(manager, kitchen, 5)
    expect mail_to("cy", since).size == 3 and mail_to("ann", since).is_empty()
  })
}
