import tasks
import server/scenarios { anonymous, checkpoint, kill, start, wait }
import ../share/building { Building }
import ../share/dates { march }
import ./apartments { Door }
import ./checks
import ./days
import ./main { play }
import ./pipes
import ./helpers/accounts { invited, move_to, signed_in, technician }
import ./helpers/buildings { house, House, tower }
import ./helpers/inbox { mail_counts }
import ./helpers/steps {
  call_to_cancel, call_to_post, cancel_visit, check_of, close, fates, mark, post_for, posted_id,
  set_apartments, set_building, set_door,
}

with scenarios

test "a date that can't be posted is refused, with the reason and the earliest that can" {
  play(() => {
    House { manager, ann, bo, cy, kitchen } = house()
    mark(ann, 4)
    mark(bo, 4)
    mark(cy, 5)
    refusals: List<(Int, Text)> = [
      (-2, "Friday, February 26 is too soon for full notice"),
      (3, "Wednesday, March 3 is too soon for full notice"),
      (4, "Thursday, March 4 doesn't suit 2A, 1A"),
      (6, "Saturday, March 6 isn't a working day"),
      (367, "Wednesday, March 1 is over a year away"),
    ]

    for (day, reason) in refusals {
      expect post_for(manager, kitchen, day) fails e
        and e.message == "Nothing was posted: {reason}. The earliest date is Friday, March 5."
    }

    post_for(manager, kitchen, 5)
  })
}

test "notice is counted from the building's own midnight, when the call arrives" {
  play(() => {
    House { manager, kitchen, .. } = house()
    set_building(manager, Building { zone: "America/Chicago" })
    wait(20h)  // It's 11 at night on Monday in Chicago, and Tuesday in UTC.
    post_for(manager, kitchen, 4)
    same_day_again = call_to_post(manager, kitchen, 4)
    wait(1h)
    expect manager.send(same_day_again) fails e and e.message.contains("too soon")
  })
}

test "of two managers who post at once, only one does" {
  play(() => {
    House { manager, kitchen, .. } = house()
    managers = [copy manager, invited("max", :manager).0]
    posts = [call_to_post(manager, kitchen, 4), call_to_post(manager, kitchen, 5)]
    simulate(only: [], () => {
      replies = tasks.map_index(2, i => managers[i].post_call(posts[i]))
      expect replies.count(reply => reply.status() == 200) == 1
      expect replies.count(reply => reply.contains("changed_elsewhere")) == 1
    })
  })
}

test "a visit that's sent again after the server is killed isn't posted twice" {
  play(() => {
    House { manager, kitchen, .. } = house()
    (same_call, call) =
      (manager.with_header("idempotency-key", "k1"), call_to_post(manager, kitchen, 4))
    same_call.send(call)
    first_id = posted_id(manager, kitchen)
    kill()
    start([])
    same_call.send(call)
    expect first_id != "" and posted_id(manager, kitchen) == first_id
  })
}

test "everyone gets one notice, or nobody does, even if the server crashes or its disk fails" {
  set_time_limit(5m)
  play(() => {
    House { manager, ann, bo, kitchen, .. } = house()
    (same_call, call) =
      (manager.with_header("idempotency-key", "k1"), call_to_post(manager, kitchen, 4))

    // The server waits a day on a silent relay, which notice_mail.tests covers.
    _ = simulate(except: [:silence], () => same_call.post_call(call))
    expect fates(ann) == fates(bo)
    same_call.send(call)
    expect fates(ann) == ["4 coming"] and fates(bo) == ["4 coming"]
  })
}

test "a mark that crosses a post either stops it or is shown to the manager" {
  play(() => {
    House { manager, ann, bo, kitchen, .. } = house()
    (call, marking) =
      (call_to_post(manager, kitchen, 4), Server.days.mark(march(4), march(4), true))
    simulate(only: [], () => {
      replies = tasks.map_index(2, i => if i == 0 {
        manager.post_call(call)
      } else {
        ann.post_call(marking)
      })

      expect replies[1].status() == 200
      if replies[0].status() == 200 {
        expect check_of(manager, kitchen).objectors == ["1A"]
      } else {
        expect replies[0].contains("doesn't suit 1A") and fates(bo).is_empty()
      }
    })
  })
}

test "only a manager can post, cancel or see whom a day doesn't suit" {
  play(() => {
    House { manager, ann, kitchen, .. } = house()
    post_for(manager, kitchen, 4)
    for other in [ann, technician()] {
      expect other.send(call_to_post(manager, kitchen, 5)) fails e and e.kind is :forbidden
      expect other.send(call_to_cancel(manager, kitchen)) fails e and e.kind is :forbidden
      expect other.send(Server.checks.one(kitchen)) fails e
        and e.message == "You don't have permission to do that."
    }

    expect anonymous().send(call_to_post(manager, kitchen, 5)) fails e and e.kind is :signed_out
  })
}

test "a pipe keeps its apartments until its visit is canceled" {
  play(() => {
    House { manager, kitchen, .. } = house()
    post_for(manager, kitchen, 4)
    set_apartments(manager, kitchen, ["3A", "2A", "1A"])
    expect set_apartments(manager, kitchen, ["1A"]) fails e
      and e.message.contains("Cancel that before")
    removing = Server.pipes.remove(kitchen, Seen.of(manager.send(Server.pipes.details(kitchen))))
    expect manager.send(removing) fails e and e.message.contains("Cancel that before you remove it")

    canceling = call_to_cancel(manager, kitchen)
    manager.send(canceling)
    expect manager.send(canceling) fails e and e.message.contains("already been canceled")
    set_apartments(manager, kitchen, ["1A"])
  })
}

test "nobody moves in too late for full notice of a visit" {
  play(() => {
    House { manager, kitchen, .. } = house()
    post_for(manager, kitchen, 4)
    wait(each(24h, 72h))
    expect move_to(manager, "cy", "3A") fails e and e.message.contains("wouldn't get full notice")
    move_to(manager, "cy", "3B")
    wait(72h)
    move_to(manager, "cy", "3A")
  })
}

test "a visit whose day has passed isn't replaced until it's canceled" {
  play(() => {
    House { manager, kitchen, .. } = house()
    post_for(manager, kitchen, 4)
    wait(96h)
    expect post_for(manager, kitchen, 9) fails e and e.message.contains("hasn't been recorded")
    cancel_visit(manager, kitchen)
    post_for(manager, kitchen, 9)
  })
}

test "a visit whose day has passed keeps its pipe and its numbers, and holds up nothing else" {
  play(() => {
    kitchen = tower().kitchen
    wait(24h * 18)
    (manager, since) = (signed_in("manager"), checkpoint())
    is_posted = "has a visit posted for Thursday, March 18. Cancel that before you"
    expect set_door(manager, "2A", Door { label: "2B", floor: 2 }) fails e
      and e.message == "This apartment {is_posted} change its number."
    removing = Server.pipes.remove(kitchen, Seen.of(manager.send(Server.pipes.details(kitchen))))
    expect manager.send(removing) fails e and e.message == "This pipe {is_posted} remove it."

    set_building(manager, Building { notice_days: 30, daily_limit: 1 })
    close(manager, 19, last: 22)
    move_to(manager, "di", "1A")
    expect fates(signed_in("di")).is_empty() and mail_counts(["di"], since) == [0]
  })
}
