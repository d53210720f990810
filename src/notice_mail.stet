// Tenants don't open the app every day, so each notice and each cancellation is mailed to them too.
//
// Older news never follows newer, since a mail is written from what's saved just as it's sent, and
// a tenant's next mail isn't begun until the relay is done with their last.
import error
import json { Json }
import smtp
import time { Date }
import server/backend { Tx }
import server/jobs
import server/mail
import server/rules
import ../share/dates
import ./calendar
import ./mail_settings
import ./rows { Handover, Terms, Visit }
import ./state { database, State }

// A slow relay can't be told from a connection that has gone silent, and waiting on that for good
// would end the tenant's mail. So one that has had no answer for this long counts as lost.
const answer_wait = 24h

// How long a relay may go on with a mail after its connection is lost. It's the time that SMTP
// gives a relay to answer (RFC 5321, 4.5.3.2.6).
const lost_mail_wait = 10m

pub type News = posted | canceled

data Letter { tenant_id: Text, visit_id: Text, news: News }
Letter is Json { is_saved = true }

data Letters {}

Letters is jobs.Queue {
  name = "notice_mail"
  Value = Letter
}

// The mail is queued in the change that causes it, so a crash can't come between the two.
pub fn queue(edit tx: Tx, tenant_id: Str, visit_id: Str, news: News) {
  Letters {}.add(edit tx, tenant_id, Letter { tenant_id, visit_id, news })
}

// Sends the mail until the server stops. account_mail logs what's wrong with the settings, if any.
pub fn send_queued() {
  (mailer, site_url) = (mail_settings.mailer(), mail_settings.site_url()) catch _ { return }

  // A notice is worth sending until its visit's day, however long the relay has been down.
  give_up: jobs.GiveUp = :after(24h * (dates.days_ahead + 1))
  Letters {}.run(
    database,
    :one_peer,
    job => send(mailer, site_url, job.value, job.added_at),
    (db, _, letter, _) => { db.handovers.remove(letter.tenant_id) },
    options: jobs.Options { give_up, max_concurrent_per_owner: 1 },
  )
}

fn send(mailer: mail_settings.Mailer, site_url: Href, letter: Letter, queued_at: Moment) {
  wait_out_lost_mail(letter.tenant_id)
  (subject, text) = compose(database.state(), letter, queued_at, Clock.now()) else return
  member = database.members().get(letter.tenant_id) else return
  address =
    smtp.Address.parse_international(member.name) else fail jobs.give_up(error.other("bad address"))
  message = smtp.Mail {
    sender: smtp.Mailbox { name: "", address: mailer.sender },
    to: [smtp.Mailbox { name: "", address }],
    subject,
    text: "{text}\n\nYour notices are at {site_url}\n",
  }

  options = mail.Options { final_reply_timeout: answer_wait, timeout: answer_wait }
  verdict = mail.try_send_smtp_if(mailer.relay, "", message, options: options, confirm: () => {
    set_handover(letter.tenant_id, :under_way)
    true
  })

  if verdict is :retry(_) | :busy(_) | :give_up(_, _) { set_handover(letter.tenant_id, none) }
  jobs.require_sent(verdict)
}

// Puts the job off while the relay may yet accept an earlier mail to this tenant.
fn wait_out_lost_mail(tenant_id: Str) {
  handover = database.state().handovers.get(tenant_id) else return
  :lost(found_at) = handover else {
    set_handover(tenant_id, :lost(Clock.now()))  // The try that began it is over.
    fail jobs.again_in(lost_mail_wait)
  }

  time_left = found_at + lost_mail_wait - Clock.now()
  if time_left > 0s { fail jobs.again_in(time_left) }
}

fn set_handover(tenant_id: Str, to: Handover?) {
  database.change(rules.no_caller(), (db, tx) => {
    tx.allow_when_full()
    if to is some(handover) {
      db.handovers.put(tenant_id, handover)
    } else {
      db.handovers.remove(tenant_id)
    }
  })
}

// Returns none if the letter is out of date, as it may be after the relay has been down.
fn compose(db: State, letter: Letter, queued_at: Moment, now: Moment) -> (Text, Text)? {
  visit = try db.visits.get(letter.visit_id)
  if not db.notices.has((letter.tenant_id, letter.visit_id)) { return none }

  (terms, day) = (visit.terms, dates.long(visit.terms.day))
  is_over = terms.day < calendar.today(db.building, now)
  match (letter.news, visit.status) {
    (:posted, :posted) if not is_over => ("Notice of entry on {day}", notice_text(db, terms))
    (:canceled, :canceled) => {
      that_day = visits_on(db, letter.tenant_id, terms.day)
      others = that_day.filter(it => it.status is :posted).map(it => it.terms)

      // If it has waited since before the day, the notice of a visit that took place may be newer.
      is_overtaken = that_day.any(it => it.status is :recorded(_))
        and calendar.today(db.building, queued_at) < terms.day
      if is_overtaken or (is_over and not others.is_empty()) { return none }
      cancellation(terms, others)
    }
    else => none
  }
}

// The visits of this day that a tenant holds notices of.
fn visits_on(db: State, tenant_id: Str, day: Date) -> List<Visit> {
  db.notices.keys_in(:under(tenant_id))
    .filter_map(key => db.visits.get(key.1))
    .filter(visit => visit.terms.day == day)
}

// Nobody may be left thinking that they won't be entered while `others` are coming that day.
fn cancellation(terms: Terms, others: [Terms]) -> (Text, Text)? {
  if others.any(it => it.pipe_id == terms.pipe_id) { return none }  // Its new notice says it all.

  day = dates.long(terms.day)
  news: Text = "The visit for {terms.pipe_name} on {day} has been canceled."
  if others.is_empty() { return ("Canceled: entry on {day}", news) }

  checks = others.map(it => "{it.pipe_name} ({it.hours.text()})").join(" and ")
  (
    "Changed: entry on {day}",
    "{news} A technician will still enter your apartment that day, for {checks}.",
  )
}

fn notice_text(db: State, terms: Terms) -> Text {
  var lines: List<Text> = [
    "A technician will enter your apartment at {db.building.name} on {dates.long(terms.day)}, {terms.hours.text()}.",
    "Pipe check: {terms.pipe_name}",
  ]

  for (label, words) in [
    ("Where", terms.place),
    ("Message", terms.message),
    ("Contact", db.building.contact),
  ] {
    if not words.is_blank() { lines.push("{label}: {words}") }
  }

  lines.join("\n")
}
