import tasks
import server/scenarios {
  PeerResponse, TestClient, set_peer, anonymous, checkpoint, kill, start, wait,
}
import ../share/roles { Role }
import ./account
import ./main { play }
import ./people { Profile }
import ./reset
import ./helpers/accounts {
  accepts, id_of, invitation, invited, new_link, person, set_role, signed_in,
}
import ./helpers/buildings { tower }
import ./helpers/inbox { codes_to }

with scenarios

// Asks to reset a forgotten password, and returns the codes that come of it.
fn reset_codes(name: Str) -> List<Text> {
  wait(11m)  // At most one is sent every ten minutes.
  since = checkpoint()
  anonymous().send(Server.reset.send_link("{name}@example.com"))
  wait(1m)
  codes_to(name, since)
}

test "a manager's unused links end for good when they're disabled or demoted" {
  play(() => {
    (manager, (max, max_id)) = (tower().manager, invited("max", :manager))
    (alt, flo) = (invitation(max, "alt", :manager), invitation(max, "flo", home: "5A"))
    gus = invitation(manager, "gus", :technician)
    expect accepts(invitation(max, "hal", :manager))

    is_disabled = each(true, false)
    if is_disabled {
      manager.send(Server.people.set_disabled(max_id, true))
    } else {
      set_role(manager, "max", :technician)
    }

    expect not accepts(alt) and not accepts(flo)
    kill()
    start([])
    expect not accepts(alt) and not accepts(flo)
    if is_disabled {
      manager.send(Server.people.set_disabled(max_id, false))
    } else {
      set_role(manager, "max", :manager)
    }

    expect not accepts(alt) and not accepts(flo)
    expect reset_codes("alt").is_empty()

    expect accepts(gus) and signed_in("hal").send(Server.account.me()).role is :manager
    expect person(manager, "flo").apartment == "5A" and person(manager, "flo").standing is :invited
    expect accepts(new_link(manager, "flo")) and accepts(new_link(manager, "alt"))
  })
}

test "a link that's on its way ends too, and so does one that a forgotten password brought" {
  play(() => {
    (manager, (max, max_id), since) = (signed_in("manager"), invited("max", :manager), checkpoint())
    relay: PeerResponse = each(:ok, :down, :drop, :slow(30s))
    set_peer("smtp", relay)
    max.send(Server.people.invite("alt@example.com", Profile { name: "alt", role: :manager }))
    if each(false, true) { _ = reset_codes("alt") }
    manager.send(Server.people.set_disabled(max_id, true))
    wait(5s)

    set_peer("smtp", :ok, optional: true)
    _ = reset_codes("alt")
    expect not codes_to("alt", since).any(code => accepts(code))
    expect accepts(new_link(manager, "alt"))
    expect reset_codes("alt").any(code => accepts(code))
  })
}

test "a link that's sent or used just as its sender is disabled doesn't outlast them" {
  set_time_limit(5m)
  play(() => {
    (manager, (max, max_id), since) = (signed_in("manager"), invited("max", :manager), checkpoint())
    code = invitation(max, "alt", :manager)
    simulate(only: [], () => {
      worked = tasks.map_index(3, i => {
        reply = match i {
          0 => manager.post_call(Server.people.set_disabled(max_id, true))
          1 => anonymous().post_call(Server.reset.set_password(code, "a-password"))
          else => max.post_call(Server.people.invite("flo@example.com", Profile {
            name: "flo",
            role: :manager,
          }))
        }

        expect reply.status() < 500
        reply.status() == 200
      })

      expect worked[0] and (person(manager, "alt").standing is :active) == worked[1]
      _ = reset_codes("flo")
      expect not codes_to("flo", since).any(it => accepts(it))
    })
  })
}

// ## Whatever happens

type Sender = max | mia
type Guest = alt | flo

type Step =
  | send_link(Sender, Guest)
  | set_disabled(Sender, Bool)
  | set_role(Sender, Role)
  | withdraw(Guest)
  | forget_password(Guest)
  | relay(Bool)
  | restart

// `links` has the sender of each guest's last link, for as long as it should work.
type Office {
  manager: TestClient,
  roles: List<Role> = [:manager, :manager],  // by sender
  disabled: List<Bool> = [false, false],
  listed: List<Bool> = [false, false],  // by guest
  links: List<Sender?> = [none, none],
}

fn Office.is_manager(self, who: Sender) -> Bool {
  @roles[Int(who)] is :manager and not @disabled[Int(who)]
}

fn Office.take_step(edit self, step: Step) {
  match step {
    :send_link(who, guest) => if @is_manager(who) { @send_link(who, guest) }
    :set_disabled(who, is_disabled) => {
      @manager.send(Server.people.set_disabled(id_of(@manager, who.name), is_disabled))
      @disabled[Int(who)] = is_disabled
    }
    :set_role(who, role) => {
      set_role(@manager, who.name, role)
      @roles[Int(who)] = role
    }
    :withdraw(guest) => if @listed[Int(guest)] {
      @manager.send(Server.people.withdraw(id_of(@manager, guest.name)))
      (@listed[Int(guest)], @links[Int(guest)]) = (false, none)
    }
    :forget_password(guest) => _ = reset_codes(guest.name)
    :relay(is_up) => set_peer("smtp", if is_up { :ok } else { :down }, optional: true)
    :restart => {
      kill()
      start([])
    }
  }

  @links = @links.map(link => if link is some(who) and @is_manager(who) { link } else { none })
  wait(1m)
}

fn Office.send_link(edit self, who: Sender, guest: Guest) {
  profile = Profile { name: guest.name, role: if guest is :alt { :manager } else { :tenant } }
  if @listed[Int(guest)] {
    signed_in(who.name).send(Server.people.send_new_link(id_of(@manager, guest.name)))
  } else {
    signed_in(who.name).send(Server.people.invite("{guest.name}@example.com", profile))
  }

  (@listed[Int(guest)], @links[Int(guest)]) = (true, some(who))
}

test "someone gets in exactly when their last link's sender has been a manager ever since" (
  is_relay_up: Bool,
  steps: [Step; 6],
) {
  set_time_limit(5m)
  play(() => {
    var office = Office { manager: signed_in("manager") }
    for who in Sender.all { _ = invited(who.name, :manager) }
    since = checkpoint()
    office.take_step(:relay(is_relay_up))
    office.take_step(:send_link(:max, :alt))
    office.take_step(:send_link(:mia, :flo))
    for step in steps { office.take_step(step) }

    set_peer("smtp", :ok, optional: true)
    wait(1h)
    for guest in Guest.all {
      gets_in = codes_to(guest.name, since).any(code => accepts(code))
        or reset_codes(guest.name).any(code => accepts(code))
      expect gets_in == (office.links[Int(guest)] is not none)
    }
  })
}
