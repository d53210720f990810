// A mail relay that can treat each tenant and each kind of mail differently, which a scene's own
// can't. Like a real one, it goes on with a mail that it has in full even if the sender hangs up.
import net
import streams
import tasks
import server/scenarios { kill, start }
import ../main { play_beside }

// What the relay does once it has the whole of a mail. If it's busy for everyone, it says so at
// once.
pub type Treatment =
  | accept_after(Duration)
  | hang_up_and_accept_after(Duration)
  | defer
  | refuse
  | be_busy

pub data Mail { to: Text, subject: Text, arrived_at: Moment }

// It's for the mail whose address and subject start with these.
pub data Habit { to: Text, subject: Text, treatment: Treatment }

pub data Desk { habits: List<Habit> = [], accepted: List<Mail> = [] }

pub shared port Relay = Desk { treat, treatment_of, accept, mail_to, subjects_to }

// A later call overrides an earlier one.
pub fn Desk.treat(edit self, to: Text, subject: Text, treatment: Treatment) {
  @habits.push(Habit { to, subject, treatment })
}

pub fn Desk.treatment_of(self, mail: Mail) -> Treatment {
  @habits.last_where(
    it => mail.to.starts_with(it.to) and mail.subject.starts_with(it.subject)
  )?.treatment else :accept_after(0s)
}

pub fn Desk.accept(edit self, mail: Mail) { @accepted.push(mail) }

// In the order that they were accepted.
pub fn Desk.mail_to(self, name: Text) -> List<Mail> {
  @accepted.filter(it => it.to == "{name}@example.com")
}

pub fn Desk.subjects_to(self, name: Text) -> List<Text> { @mail_to(name).map(it => it.subject) }

pub fn play_with_relay(scene: fn()) { play_beside(serve, scene) }

// Restarts the server, which then sends its mail here.
pub fn restart_on_relay() {
  kill()
  start(["SMTP=127.0.0.1:2525"])
}

fn serve() {
  listener = net.listen("127.0.0.1", 2525) catch e { panic("the relay can't listen: {e}") }
  tasks.workers(
    max_tasks: 100,
    () => listener.next_client(),
    client => {
      converse(client) catch _ { return }  // The server has hung up.
    },
  )
}

fn converse(client: net.Conn) {
  var lines = streams.LineReader.new(1000)
  var mail = Mail { to: "", subject: "", arrived_at: Clock.now() }
  var is_in_body = false
  if Relay.treatment_of(mail) is :be_busy { return finish(client, mail) }
  client.add("220 relay\r\n")
  while client.next_line(edit lines) {
    line = Text(lines.line().utf8_lossy().trim())
    if is_in_body {
      if line.strip_prefix("Subject: ") is some(subject) { mail.subject = subject }
      if line == "." { return finish(client, mail) }
      continue
    }

    if line.strip_prefix("RCPT TO:<") is some(address) { mail.to = address.cut('>').0 }
    is_in_body = line == "DATA"
    client.add(if is_in_body { "354 go on\r\n" } else { "250 ok\r\n" })
  }
}

fn finish(client: net.Conn, mail: Mail) {
  match Relay.treatment_of(mail) {
    :accept_after(delay) => {
      _ = tasks.sleep(delay)
      Relay.accept(mail)
      client.add("250 accepted\r\n")
    }
    :hang_up_and_accept_after(delay) => {
      _ = Net.close(client)
      _ = tasks.sleep(delay)
      Relay.accept(mail)
    }
    :defer => client.add("451 4.3.0 try later\r\n")
    :be_busy => client.add("421 4.3.2 not now\r\n")
    :refuse => client.add("550 5.1.1 no such user\r\n")
  }
}
