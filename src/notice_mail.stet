// Tenants don't open the app every day, so each notice and each cancellation is mailed to them too.
import error
import json { Json }
import smtp
import server/backend { Tx }
import server/jobs
import server/mail
import ../share/dates
import ./mail_settings
import ./rows { Terms }
import ./state { database, State }

pub type News = posted | canceled

data Letter { tenant_id: Text, visit_id: Text, news: News }
Letter is Json { is_saved = true }

data Letters {}

Letters is jobs.Queue {
  name = "notice_mail"
  Value = Letter
}

// The mail is queued in the change that causes it, so a crash can't come between the two.
pub fn queue(edit tx: Tx, tenant_id: Str, visit_id: Str, news: News) {
  Letters {}.add(edit tx, tenant_id, Letter { tenant_id, visit_id, news })
}

// Sends the mail until the server stops. account_mail logs what's wrong with the settings, if any.
pub fn send_queued() {
  (mailer, site_url) = (mail_settings.mailer(), mail_settings.site_url()) catch _ { return }
  Letters {}.run_calls(database, :one_peer, job => send(mailer, site_url, job.value))
}

fn send(mailer: mail_settings.Mailer, site_url: Href, letter: Letter) {
  (subject, text) = compose(database.state(), letter) else return
  member = database.members().get(letter.tenant_id) else return
  address =
    smtp.Address.parse_international(member.name) else fail jobs.give_up(error.other("bad address"))
  message = smtp.Mail {
    sender: smtp.Mailbox { name: "", address: mailer.sender },
    to: [smtp.Mailbox { name: "", address }],
    subject,
    text: "{text}\n\nYour notices are at {site_url}\n",
  }

  with mail.Transport = mailer.relay { jobs.require_sent(mail.try_send("", message)) }
}

// Returns none if the letter is out of date, as it may be after the relay has been down.
fn compose(db: State, letter: Letter) -> (Text, Text)? {
  visit = try db.visits.get(letter.visit_id)
  if not db.notices.has((letter.tenant_id, letter.visit_id)) { return none }

  (terms, day) = (visit.terms, dates.long(visit.terms.day))
  match (letter.news, visit.status) {
    (:posted, :posted) => ("Notice of entry on {day}", notice_text(db, terms))
    (:canceled, :canceled) if db.posted_visit(terms.pipe_id)?.1.terms.day != terms.day =>
      ("Canceled: entry on {day}", "The visit for {terms.pipe_name} on {day} has been canceled.")
    else => none
  }
}

fn notice_text(db: State, terms: Terms) -> Text {
  var lines: List<Text> = [
    "A technician will enter your apartment at {db.building.name} on {dates.long(terms.day)}, {terms.hours.text()}.",
    "Pipe check: {terms.pipe_name}",
  ]

  for (label, words) in [
    ("Where", terms.place),
    ("Message", terms.message),
    ("Contact", db.building.contact),
  ] {
    if not words.is_blank() { lines.push("{label}: {words}") }
  }

  lines.join("\n")
}
