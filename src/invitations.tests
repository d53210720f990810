import server/scenarios { Checkpoint, anonymous, checkpoint, kill, last_as_reply, start, wait }
import ./account { signed_in }
import ./additions { tower }
import ./main { play }
import ./people { accepts, invitation, invited, new_link, person, set_role }
import ./reset

with scenarios

// The code in each link that someone has been mailed.
fn codes_to(name: Str, since: Checkpoint) -> List<Text> {
  since.outgoing_calls("MAIL {name}@example.com")
    .filter_map(mail => Text(try last_as_reply([mail]).body.lines()[0].cut('#').1))
}

// Asks to reset a forgotten password, and returns the codes that come of it.
fn reset_codes(name: Str) -> List<Text> {
  wait(11m)  // At most one is sent every ten minutes.
  since = checkpoint()
  anonymous().send(Server.reset.send_link("{name}@example.com"))
  wait(1m)
  codes_to(name, since)
}

test "a manager's unused links end for good when they're disabled or demoted" {
  play(() => {
    (manager, (max, max_id)) = (tower().manager, invited("max", :manager))
    (alt, flo) = (invitation(max, "alt", :manager), invitation(max, "flo", home: "5A"))
    gus = invitation(manager, "gus", :technician)
    expect accepts(invitation(max, "hal", :manager))

    is_disabled = each(true, false)
    if is_disabled {
      manager.send(Server.people.set_disabled(max_id, true))
    } else {
      set_role(manager, "max", :technician)
    }

    expect not accepts(alt) and not accepts(flo)
    kill()
    start([])
    expect not accepts(alt) and not accepts(flo)
    if is_disabled {
      manager.send(Server.people.set_disabled(max_id, false))
    } else {
      set_role(manager, "max", :manager)
    }

    expect not accepts(alt) and not accepts(flo)
    expect reset_codes("alt").is_empty()

    expect accepts(gus) and signed_in("hal").send(Server.account.me()).role is :manager
    expect person(manager, "flo").apartment == "5A" and person(manager, "flo").standing is :invited
    expect accepts(new_link(manager, "flo")) and accepts(new_link(manager, "alt"))
  })
}
