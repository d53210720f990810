// Tenants don't open the app every day, so each notice and each cancellation is mailed to them too.
import error
import json { Json }
import smtp
import time { Date }
import server/backend { Tx }
import server/jobs
import server/mail
import ../share/dates
import ./calendar
import ./mail_settings
import ./rows { Terms }
import ./state { database, State }

pub type News = posted | canceled

data Letter { tenant_id: Text, visit_id: Text, news: News }
Letter is Json { is_saved = true }

data Letters {}

Letters is jobs.Queue {
  name = "notice_mail"
  Value = Letter
}

// The mail is queued in the change that causes it, so a crash can't come between the two.
pub fn queue(edit tx: Tx, tenant_id: Str, visit_id: Str, news: News) {
  Letters {}.add(edit tx, tenant_id, Letter { tenant_id, visit_id, news })
}

// Sends the mail until the server stops. account_mail logs what's wrong with the settings, if any.
pub fn send_queued() {
  (mailer, site_url) = (mail_settings.mailer(), mail_settings.site_url()) catch _ { return }

  // A notice is worth sending until its visit's day, however long the relay has been down.
  options = jobs.Options { give_up: :after(24h * (dates.days_ahead + 1)) }
  Letters {}.run_calls(
    database,
    :one_peer,
    job => send(mailer, site_url, job.value),
    options: options,
  )
}

fn send(mailer: mail_settings.Mailer, site_url: Href, letter: Letter) {
  (subject, text) = compose(database.state(), letter, Clock.now()) else return
  member = database.members().get(letter.tenant_id) else return
  address =
    smtp.Address.parse_international(member.name) else fail jobs.give_up(error.other("bad address"))
  message = smtp.Mail {
    sender: smtp.Mailbox { name: "", address: mailer.sender },
    to: [smtp.Mailbox { name: "", address }],
    subject,
    text: "{text}\n\nYour notices are at {site_url}\n",
  }

  with mail.Transport = mailer.relay { jobs.require_sent(mail.try_send("", message)) }
}

// Returns none if the letter is out of date, as it may be after the relay has been down.
fn compose(db: State, letter: Letter, now: Moment) -> (Text, Text)? {
  visit = try db.visits.get(letter.visit_id)
  if not db.notices.has((letter.tenant_id, letter.visit_id)) { return none }

  (terms, day) = (visit.terms, dates.long(visit.terms.day))
  is_over = terms.day < calendar.today(db.building, now)
  match (letter.news, visit.status) {
    (:posted, :posted) if not is_over => ("Notice of entry on {day}", notice_text(db, terms))
    (:canceled, :canceled) => {
      others = posted_for(db, letter.tenant_id, terms.day)
      if is_over and not others.is_empty() { none } else { cancellation(terms, others) }
    }
    else => none
  }
}

// The visits that a tenant holds notices of, and that are still posted for this day.
fn posted_for(db: State, tenant_id: Str, day: Date) -> List<Terms> {
  db.notices.keys_in(:under(tenant_id))
    .filter_map(key => db.visits.get(key.1))
    .filter(visit => visit.status is :posted and visit.terms.day == day)
    .map(visit => visit.terms)
}

// Nobody may be left thinking that they won't be entered while `others` are coming that day.
fn cancellation(terms: Terms, others: [Terms]) -> (Text, Text)? {
  if others.any(it => it.pipe_id == terms.pipe_id) { return none }  // Its new notice says it all.

  day = dates.long(terms.day)
  news: Text = "The visit for {terms.pipe_name} on {day} has been canceled."
  if others.is_empty() { return ("Canceled: entry on {day}", news) }

  checks = others.map(it => "{it.pipe_name} ({it.hours.text()})").join(" and ")
  (
    "Changed: entry on {day}",
    "{news} A technician will still enter your apartment that day, for {checks}.",
  )
}

fn notice_text(db: State, terms: Terms) -> Text {
  var lines: List<Text> = [
    "A technician will enter your apartment at {db.building.name} on {dates.long(terms.day)}, {terms.hours.text()}.",
    "Pipe check: {terms.pipe_name}",
  ]

  for (label, words) in [
    ("Where", terms.place),
    ("Message", terms.message),
    ("Contact", db.building.contact),
  ] {
    if not words.is_blank() { lines.push("{label}: {words}") }
  }

  lines.join("\n")
}
