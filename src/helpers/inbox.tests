// The mail that the server has sent since a checkpoint. For a relay that's slow or unwilling, see
// relay.tests.
import server/scenarios { Checkpoint, OutgoingCall, becomes_true, last_as_reply, wait }

// These two don't wait for mail that's still to be sent. The oldest comes first.
pub fn all_mail(since: Checkpoint) -> List<OutgoingCall> { since.outgoing_calls("MAIL") }

pub fn mail_to(name: Str, since: Checkpoint) -> List<OutgoingCall> {
  since.outgoing_calls("MAIL {name}@example.com")
}

pub fn subject_of(mail: OutgoingCall) -> Text { mail.header("Subject") }

pub fn lines_of(mail: OutgoingCall) -> List<Text> {
  last_as_reply([mail]).body.lines().map(line => Text(line))
}

// ## Notices

// How many mails each of these people has been sent, a minute from now.
pub fn mail_counts(names: [Str], since: Checkpoint) -> List<Int> {
  wait(1m)
  names.map(name => mail_to(name, since).size)
}

// The first line of each mail that someone has been sent, a minute from now.
pub fn first_lines_to(name: Str, since: Checkpoint) -> List<Text> {
  wait(1m)
  mail_to(name, since).map(mail => copy lines_of(mail)[0])
}

// The subject of each mail that someone has been sent, once the relay has had time to catch up.
pub fn subjects_to(name: Str, since: Checkpoint) -> List<Text> {
  wait(30m)
  mail_to(name, since).map(subject_of)
}

// ## Links

// The code in each link that someone has been mailed.
pub fn codes_to(name: Str, since: Checkpoint) -> List<Text> {
  mail_to(name, since).filter_map(mail => Text(try lines_of(mail)[0].cut('#').1))
}

// Waits for a link to someone, and returns the code in their newest.
pub fn mailed_code(name: Str, since: Checkpoint) -> Text {
  expect becomes_true(20s, () => not codes_to(name, since).is_empty())
  copy codes_to(name, since).last() else panic("no link was mailed")
}
