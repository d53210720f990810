import time
import zone
import server/scenarios { OutgoingCall, TestClient, checkpoint, set_peer, wait }
import ../share/building { Building, Hours, on_the_hour }
import ../share/dates { march }
import ./days
import ./main { play }
import ./helpers/accounts { move_to, technician }
import ./helpers/buildings { house, House, Tower, tower }
import ./helpers/inbox { first_lines_to, mail_to, subject_of, subjects_to }
import ./helpers/relay { Desk, play_with_relay, Relay, restart_on_relay, Treatment }
import ./helpers/steps {
  add_pipe, call_to_record, cancel_visit, fates, post_for, posted_id, set_apartments, set_building,
}

with scenarios

expect Hours { from: on_the_hour(0), until: on_the_hour(12) }.text() == "12:00 AM to 12:00 PM"

const on_thursday =
  "A technician will enter your apartment at Our building on Thursday, March 4, 9:00 AM to 1:00 PM."

test "a notice and its cancellation are mailed to the pipe's tenants, and to no others" {
  play(() => {
    (House { manager, kitchen, .. }, since) = (house(), checkpoint())
    post_for(manager, kitchen, 4)
    expect first_lines_to("ann", since) == [on_thursday]
    cancel_visit(manager, kitchen)
    expect first_lines_to("bo", since)
      == [on_thursday, "The visit for Kitchen on Thursday, March 4 has been canceled."]
    expect first_lines_to("cy", since).is_empty()
  })
}

test "a visit that's posted again for the same day isn't mailed as canceled" {
  play(() => {
    House { manager, kitchen, .. } = house()
    post_for(manager, kitchen, 4)
    wait(1m)
    since = checkpoint()
    post_for(manager, kitchen, 4)
    expect first_lines_to("ann", since) == [on_thursday]
  })
}

test "mail follows the apartment when one tenant takes another's place" {
  play(() => {
    House { manager, kitchen, .. } = house()
    post_for(manager, kitchen, 4)
    wait(1m)
    since = checkpoint()
    move_to(manager, "ann", each(none, some("3B")))
    move_to(manager, "cy", "1A")
    expect first_lines_to("cy", since) == [on_thursday]
    post_for(manager, kitchen, 5)
    expect first_lines_to("cy", since).size == 3 and first_lines_to("ann", since).is_empty()
  })
}

test "a cancellation doesn't call off the day's entry while another pipe's visit is coming" {
  play(() => {
    House { manager, kitchen, .. } = house()
    bath = add_pipe(manager, "Bath", ["1A", "1B"], due: 20)
    for pipe in [copy kitchen, copy bath] { post_for(manager, pipe, 4) }
    wait(1m)
    since = checkpoint()
    cancel_visit(manager, bath)
    expect subjects_to("cy", since) == ["Canceled: entry on Thursday, March 4"]
    expect subjects_to("ann", since) == ["Changed: entry on Thursday, March 4"]
    expect first_lines_to("ann", since) == [
      "The visit for Bath on Thursday, March 4 has been canceled. A technician will still enter your apartment that day, for Kitchen (9:00 AM to 1:00 PM).",
    ]
  })
}

test "a tenant hears of a cancellation when the same day is posted again without them" {
  play(() => {
    House { manager, kitchen, .. } = house()
    post_for(manager, kitchen, 4)
    wait(1m)
    set_peer("smtp", :down)
    since = checkpoint()
    cancel_visit(manager, kitchen)
    set_apartments(manager, kitchen, ["2A", "3A"])
    post_for(manager, kitchen, 4)
    set_peer("smtp", :ok)
    expect subjects_to("ann", since) == ["Canceled: entry on Thursday, March 4"]
  })
}

test "after a long outage, a visit that's still coming is mailed, and one that's over isn't" {
  play(() => {
    (House { manager, kitchen, .. }, since) = (house(), checkpoint())
    set_building(manager, Building { notice_days: 1 })
    set_peer("smtp", :down)
    post_for(manager, kitchen, 19)
    post_for(manager, add_pipe(manager, "Bath", ["1B"], due: 20), 3)
    wait(each(66h, 240h))
    set_peer("smtp", :ok)
    expect subjects_to("ann", since) == ["Notice of entry on Friday, March 19"]
    expect subjects_to("cy", since).is_empty()
  })
}

// ## A slow relay

const notice_18 = "Notice of entry on Thursday, March 18"
const canceled_18 = "Canceled: entry on Thursday, March 18"

// The tower's first notices have been mailed, and the server now uses the relay in
// helpers/relay.tests.
fn tower_on_relay() -> Tower {
  place = tower()
  wait(1m)
  restart_on_relay()
  place
}

test "a slow cancellation doesn't follow a new notice, nor a slow notice its cancellation"
    with Relay = Desk {} {
  play_with_relay(() => {
    (Tower { manager, kitchen }, delay) = (tower_on_relay(), each(20s, 90s, 11m, 23h))
    Relay.treat("", "Canceled", :accept_after(delay))
    cancel_visit(manager, kitchen)
    wait(10s)
    post_for(manager, kitchen, 18)
    wait(delay)
    for name in ["ann", "bo", "cy"] { expect Relay.subjects_to(name) == [canceled_18, notice_18] }

    Relay.treat("", "Canceled", :accept_after(0s))
    Relay.treat("", "Notice", :accept_after(delay))
    post_for(manager, kitchen, 25)
    wait(10s)
    cancel_visit(manager, kitchen)
    wait(delay)
    for name in ["ann", "bo", "cy"] {
      expect Relay.subjects_to(name).filter(it => it.ends_with("March 25"))
        == ["Notice of entry on Thursday, March 25", "Canceled: entry on Thursday, March 25"]
    }
  })
}

test "a new notice waits for a cancellation that the relay still has after a crash or a hang-up"
    with Relay = Desk {} {
  play_with_relay(() => {
    (Tower { manager, kitchen }, crashes) = (tower_on_relay(), each(true, false))
    Relay.treat(
      "ann",
      "Canceled",
      if crashes { :accept_after(9m) } else { :hang_up_and_accept_after(9m) },
    )
    cancel_visit(manager, kitchen)
    wait(10s)
    if crashes { restart_on_relay() }
    post_for(manager, kitchen, 18)
    wait(10s)
    expect Relay.subjects_to("bo") == [canceled_18, notice_18]
    wait(10m)
    expect Relay.subjects_to("ann") == [canceled_18, notice_18]
  })
}

test "a mail that the relay never answers is sent again after a day" {
  play(() => {
    (House { manager, kitchen, .. }, since) = (house(), checkpoint())
    set_peer("smtp", :stall)
    post_for(manager, kitchen, 4)
    wait(1m)
    set_peer("smtp", :ok)
    wait(23h)
    expect first_lines_to("ann", since) == [on_thursday]
    wait(75m)
    expect first_lines_to("ann", since) == [on_thursday, on_thursday]
  })
}

test "a mail that's refused or deferred holds up neither the tenant's next nor anyone else's"
    with Relay = Desk {} {
  play_with_relay(() => {
    Tower { manager, kitchen } = tower_on_relay()
    Relay.treat("ann", "Canceled", each(Treatment.refuse, :defer))
    cancel_visit(manager, kitchen)
    wait(10s)
    post_for(manager, kitchen, 18)
    wait(10s)
    expect Relay.subjects_to("bo") == [canceled_18, notice_18]
    expect Relay.subjects_to("ann") == [notice_18]

    Relay.treat("", "", :accept_after(0s))
    wait(1h)
    expect Relay.subjects_to("ann") == [notice_18]
  })
}

test "one tenant's slow mail holds up nobody else's, however much they have, even after failures"
    with Relay = Desk {} {
  play_with_relay(() => {
    Tower { manager, kitchen } = tower_on_relay()
    Relay.treat("ann", "", each(Treatment.refuse, :defer, :hang_up_and_accept_after(0s)))
    for i in 0..20 {
      post_for(manager, add_pipe(manager, "Pipe {i}", ["1A"], due: 31), 19)
    }

    wait(2h)
    Relay.treat("ann", "", :accept_after(3h))
    for i in 20..40 {
      post_for(manager, add_pipe(manager, "Pipe {i}", ["1A"], due: 31), 19)
    }

    wait(15m)
    cancel_visit(manager, kitchen)
    wait(10s)
    expect Relay.subjects_to("bo") == [canceled_18]
  })
}

test "a slow mail holds up nobody else's while the relay recovers from trouble"
    with Relay = Desk {} {
  play_with_relay(() => {
    Tower { manager, kitchen } = tower_on_relay()
    Relay.treat("", "", each(Treatment.be_busy, :defer, :refuse, :hang_up_and_accept_after(0s)))
    slow_one = each("ann", "bo", "cy")
    if each(true, false) { Relay.treat(slow_one, "", :accept_after(5h)) }
    cancel_visit(manager, kitchen)
    wait(1h)
    Relay.treat("", "", :accept_after(0s))
    Relay.treat(slow_one, "", :accept_after(5h))
    wait(30m)
    post_for(manager, kitchen, 18)
    wait(10s)
    for name in ["ann", "bo", "cy"].filter(it => it != slow_one) {
      expect Relay.subjects_to(name).last() == notice_18
    }
  })
}

test "a cancellation that's held up for days doesn't follow a visit that has since taken place"
    with Relay = Desk {} {
  play_with_relay(() => {
    (House { manager, kitchen, .. }, tess) = (house(), technician())
    restart_on_relay()
    bath = add_pipe(manager, "Bath", ["1A"], due: 20)
    post_for(manager, bath, 4)
    for subject in subjects_of(:cancellation) { Relay.treat("", subject, :defer) }
    is_canceled_on_the_day = each(false, true)
    if not is_canceled_on_the_day { cancel_visit(manager, bath) }
    post_for(manager, kitchen, 4)
    wait(72h)
    expect tess.send(call_to_record(manager, kitchen))
    if is_canceled_on_the_day { cancel_visit(manager, bath) }
    Relay.treat("", "", :accept_after(0s))
    wait(1h)
    expect (Relay.subjects_to("ann").last() == "Canceled: entry on Thursday, March 4")
      == is_canceled_on_the_day
  })
}

// ## Whatever happens

type Day = Int where 11 <= it <= 12
type Line = Int where 0 <= it <= 1
type Step = post(Line, Day) | cancel(Line) | post_without_ann(Line, Day) | relay(Bool) | pause

test "the last mail about a day agrees with the tenant's screen, and none announces a past visit" (
  steps: [Step; 8],
) {
  set_time_limit(5m)
  play(() => {
    (House { manager, ann, kitchen, .. }, since) = (house(), checkpoint())
    pipes = [kitchen, add_pipe(manager, "Bath", ["1A", "1B"], due: 20)]
    for pipe in pipes { post_for(manager, pipe, 11) }
    for step in steps {
      // A step that no longer makes sense is refused, which the tests of posting cover.
      take_step(manager, pipes, step) catch refusal { expect refusal.kind is :invalid | :not_found }

      wait(1m)
    }

    set_peer("smtp", :ok, optional: true)
    wait(30m)
    mails = mail_to("ann", since)
    (today, on_screen) = (ann.send(Server.days.mine()).today, fates(ann))
    for day in 11..=12 {
      about = mails.filter(it => subject_of(it).ends_with(dates.long(march(day))))
      expect about.all(it => not announces_entry(it) or day_sent(it) <= march(day))
      if march(day) >= today {
        expect (about.last() is some(mail) and announces_entry(mail))
          == on_screen.has("{day} coming")
      }
    }
  })
}

type Kind = notice | cancellation
type Habit = prompt | slow | slower | slowest | hangs_up | defers
type Event = post(Line, Day) | cancel(Line) | treat_ann(Kind, Habit) | crash

// Once a connection is lost, no sender can tell when the relay is done. So a run that loses any has
// a relay that keeps within SMTP's ten minutes, and the others have one that takes hours.
table treatment(habit: Habit, loses_connections: Bool) -> Treatment {
  :prompt   | _     => :accept_after(0s)
  :slow     | _     => :accept_after(25s)
  :slower   | _     => :accept_after(90s)
  :slowest  | true  => :accept_after(9m)
  :slowest  | false => :accept_after(3h)
  :hangs_up | true  => :hang_up_and_accept_after(5m)
  :hangs_up | false => :accept_after(11m)
  :defers   | _     => :defer
}

test "whatever the relay does, a tenant's mail stays in order, and holds up nobody else's" (
  loses_connections: Bool,
  habits: (Habit, Habit),
  events: [Event; 8],
) with Relay = Desk {} {
  set_time_limit(5m)
  play_with_relay(() => {
    House { manager, ann, bo, kitchen, .. } = house()
    pipes = [kitchen, add_pipe(manager, "Bath", ["1A", "2A"], due: 20)]
    restart_on_relay()
    opening: List<Event> = [
      :treat_ann(:notice, habits.0),
      :treat_ann(:cancellation, habits.1),
      :post(0, 11),
    ]
    for event in opening + events {
      match event {
        :post(line, day) => post_for(manager, pipes[line], day)
        :cancel(line) => if posted_id(manager, pipes[line]) != "" {
          cancel_visit(manager, pipes[line])
        }
        :treat_ann(kind, habit) => for subject in subjects_of(kind) {
          Relay.treat("ann", subject, treatment(habit, loses_connections))
        }
        :crash => if loses_connections { restart_on_relay() }
      }

      wait(10s)
      expect_up_to_date("bo", bo)
    }

    Relay.treat("", "", :accept_after(0s))
    wait(4h)
    expect_up_to_date("ann", ann)
  })
}

fn subjects_of(kind: Kind) -> List<Text> {
  if kind is :notice { ["Notice"] } else { ["Canceled", "Changed"] }
}

fn expect_up_to_date(name: Text, tenant: TestClient) {
  on_screen = fates(tenant)
  for day in 11..=12 {
    about = Relay.mail_to(name).filter(it => it.subject.ends_with(dates.long(march(day))))
    expect about == about.sorted_by(it => it.arrived_at)
    expect (about.last() is some(mail) and not mail.subject.starts_with("Canceled"))
      == on_screen.has("{day} coming")
  }
}

fn take_step(manager: TestClient, pipes: [Text], step: Step) {
  match step {
    :post(line, day) => post_for(manager, pipes[line], day)
    :cancel(line) => cancel_visit(manager, pipes[line])
    :post_without_ann(line, day) => {
      cancel_visit(manager, pipes[line])
      set_apartments(manager, pipes[line], ["2A"])
      post_for(manager, pipes[line], day)
    }
    :relay(is_up) => set_peer("smtp", if is_up { :ok } else { :down }, optional: true)
    :pause => wait(78h)
  }
}

fn announces_entry(mail: OutgoingCall) -> Bool { not subject_of(mail).starts_with("Canceled") }

fn day_sent(mail: OutgoingCall) -> time.Date {
  time.date(zone.parse_email_date(mail.header("Date"))?.moment() else panic("a mail has a date"))
}
