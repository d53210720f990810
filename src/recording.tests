import tasks
import server/scenarios { wait }
import ../share/dates { march }
import ./main { play }
import ./pipes
import ./helpers/accounts { technician }
import ./helpers/buildings { house, House }
import ./helpers/steps {
  apartment_id, call_to_cancel, call_to_record, fates, post_for, posted_id, set_apartments,
}

with scenarios

test "doors from two visits don't add up, and each attempt needs full notice again" {
  play(() => {
    (House { manager, ann, bo, kitchen, .. }, tess) = (house(), technician())
    post_for(manager, kitchen, 4)
    wait(72h)
    expect not tess.send(call_to_record(manager, kitchen, shut: ["2A"]))
    expect post_for(manager, kitchen, 5) fails e and e.message.contains("too soon")

    post_for(manager, kitchen, 8)
    wait(96h)
    expect not tess.send(call_to_record(manager, kitchen, shut: ["1A"]))

    post_for(manager, kitchen, 11)
    wait(72h)
    expect tess.send(call_to_record(manager, kitchen))
    expect fates(ann) == ["4 entered", "8 not_entered", "11 entered"]
    expect fates(bo) == ["4 not_entered", "8 entered", "11 entered"]
    expect post_for(manager, kitchen, 16) fails e and e.message.contains("already complete")
  })
}

test "a visit is recorded once, by a technician, and not before its day" {
  play(() => {
    (House { manager, ann, kitchen, .. }, tess) = (house(), technician())
    post_for(manager, kitchen, 4)
    (call, canceling) = (call_to_record(manager, kitchen), call_to_cancel(manager, kitchen))
    wait(62h)  // It's 11 at night on Wednesday.
    expect tess.send(call) fails e and e.message == "This visit isn't until Thursday, March 4."
    wait(1h)
    for other in [copy manager, ann] {
      expect other.send(call) fails e and e.message == "Only a technician can record a visit."
    }

    expect tess.send(call)
    expect tess.send(call) fails e and e.message == "This visit has already been recorded."
    expect manager.send(canceling) fails e and e.message.contains("already recorded")
  })
}

test "a record has an outcome for each of the visit's doors, and no others" {
  play(() => {
    (House { manager, kitchen, .. }, tess) = (house(), technician())
    post_for(manager, kitchen, 4)
    wait(72h)
    id = posted_id(manager, kitchen)
    labels = each("1A 2A", "1A 2A 2A", "1A 2A 3B", "1A 2A 3A 3B").words().list()
    doors = labels.map(it => Line { apartment_id: apartment_id(manager, it), outcome: :entered })
    expect tess.send(Server.recording.record(id, Sheet { doors })) fails e
      and e.message.contains("aren't this visit's doors")

    blank =
      ["1A", "2A", "3A"].map(it => Line { apartment_id: apartment_id(manager, it), outcome: none })
    expect tess.send(Server.recording.record(id, Sheet { doors: blank })) fails e
      and e.message == "Say what happened at 1A."
  })
}

test "of a record and a cancellation that cross, just one counts" {
  play(() => {
    (House { manager, ann, kitchen, .. }, tess) = (house(), technician())
    post_for(manager, kitchen, 4)
    wait(72h)
    (call, canceling) = (call_to_record(manager, kitchen), call_to_cancel(manager, kitchen))
    simulate(only: [], () => {
      worked = tasks.map_index(2, i => {
        (if i == 0 { tess.post_call(call) } else { manager.post_call(canceling) }).status() == 200
      })

      expect worked[0] != worked[1]
      expect fates(ann) == [if worked[0] { "4 entered" } else { "4 canceled" }]
    })
  })
}

test "a complete check is reopened by a new apartment, or followed by the next" {
  play(() => {
    (House { manager, kitchen, .. }, tess) = (house(), technician())
    post_for(manager, kitchen, 4)
    visit_id = posted_id(manager, kitchen)
    wait(72h)
    expect tess.send(call_to_record(manager, kitchen))
    set_apartments(manager, kitchen, ["1A", "2A"])
    expect post_for(manager, kitchen, 9) fails e and e.message.contains("already complete")
    expect manager.send(Server.pipes.plan_next(kitchen, visit_id, march(3))) fails e
      and e.message == "That day has already passed."

    planning_next = Server.pipes.plan_next(kitchen, visit_id, march(200))
    if each(true, false) {
      manager.send(planning_next)
    } else {
      set_apartments(manager, kitchen, ["1A", "2A", "1B"])
    }

    expect manager.send(planning_next) fails e
      and e.message.contains("already has a check under way")
    post_for(manager, kitchen, 9)
  })
}
