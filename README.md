# Apartment Entry Notices

Checking a vertical pipe means getting into every apartment along it on the same day. This web app finds that day.

- **A manager** lists the apartments on each pipe and when its check is due. The app suggests the earliest date that allows full notice and suits everyone, and flags the checks that can't be on time.
- **A plan** spreads all the checks that need a date over the technician's days, and is posted in one go. It keeps to the "Apartments a day" and the days off in Settings.
- **A forgotten apartment** can be ticked in the pipe's edit while its visit is posted. It joins that visit if there's still full notice, the day suits it and has room. Nobody else is told again.
- **Tenants** mark the days that don't suit them, and get their notices on screen and by mail.
- **Paper notices** are asked for wherever no tenant has accepted their invitation, since its address may be wrong.
- **A technician** records which doors opened. If one stayed shut, the whole pipe needs a new notice and another visit.
- **A box that's ticked by mistake** reopens a complete check, with a warning first. Clearing it makes the check complete again, unless its due date has changed or another visit has been posted.

A plan takes the checks by due date and then by name, and gives each the earliest day that's left. Another order might make fewer checks late, and the app doesn't look for one. To try another, leave some checks out, or post some singly first.

NOTES.md has the rules, and any question that's still open. REVIEWS.md has what reviews have found.

## Starting it

    ADMIN_EMAIL=you@example.com ADMIN_PASSWORD=a-long-password stet run --watch

Open http://127.0.0.1:8081 and sign in with those, as the first manager. The first screen says what to set up. Everyone else is invited by a manager, and until mail is set up, each invitation's link is printed in the terminal. Any manager can demote or disable any other.

When a manager is demoted or disabled, every invitation link that they sent and that hasn't been used ends. Those people stay listed, and need "Send a new link" on the People screen. There are two limits, so look through that screen when a manager leaves:
- An account that was already accepted stays, even another manager's.
- A link that was sent before the app saved who sends each one runs its course, which is a week. Withdraw it to end it sooner.

`stet test` runs the tests and `stet prove` the proofs. The tests and `--watch` need Node 22.15 or later. Run `stet accept` after changing a saved type.

## What's proved
Here a tenant is one who's listed in the app, whether or not they've accepted their invitation. Nothing is proved about anyone getting a paper notice. A visit is "coming" while it's posted and its day isn't over.

For every call that can change the data, including any that's added later:
- No visit is posted without the building's full notice, whether it's a first attempt, a second or a move. No apartment joins one without it either.
- No change of settings leaves a coming visit short of notice, if it had full notice just before. That counts from its posting, from each apartment that joined it and from each tenant's notice.
- No visit is posted for a day that a tenant in one of its apartments has marked, and no apartment joins one on a day that its own tenant has.
- No day from today on has more different apartments posted than the limit, and no visit is posted for a day while it's closed.
- A posted visit is for all of its pipe's apartments, and none of them is renumbered. While it's coming, each of their tenants holds a notice of it.
- A notice is only given with full notice, for its tenant's own door, and with no answer on it. Only that tenant answers it, and an answer changes nothing else.
- A notice is only taken away or replaced when its tenant moves, and never once its visit is canceled or recorded.
- A visit is dated the day that it's posted, an added apartment the day that it joins, and a notice the day that it's given.
- Recording a visit that entered all of a pipe's apartments completes its check. Any other change only leaves a check complete if that same visit entered all the apartments that the pipe now has, its due date is the same, and it has had no later visit. "Later" goes by the visits' ids, which the store gives out in order.
- Within those limits, a change of a pipe's apartments, name or place leaves its check complete exactly when that visit entered them all, even if an earlier edit reopened it.
- Only a manager posts a visit, adds apartments to it or cancels it. Only a technician records one, from its day on. A cancellation or a record is final.
- A visit never loses an apartment, and its date, hours, message, name and place never change.
- Only a manager changes the settings, the days off, the apartments, who lives where and the pipes' details. Nobody changes anyone else's days.

For what a manager sees and does:
- A day is open to a pipe if it's a working day in the next 365 that allows full notice, isn't closed, has room for the pipe and that none of its tenants has marked. The server's test of a date passes exactly those days.
- The overview lists every pipe. There and on the pipe's own screen, a check that needs a date is offered its earliest open day, whenever it has one.
- On both screens, an unfinished check is flagged exactly when one of these is true:
  - It's overdue, or its visit is posted for after the due date.
  - It has no visit, and the pipe alone is larger than the limit.
  - It has no visit, is due within 365 days, and has no open day by then.
- The manager is alerted exactly when a tenant on a coming visit has marked its day.
- A plan has just the checks that need a date, are due by its day and aren't left out, in order of due date. Each has the earliest day that would be open if those before it had been posted, and none only if there's no such day.
- When a plan is posted, each of its checks that has a day gets a visit on that day, with the hours and the message that were given. No other visit changes.
- The server's test of a plan passes exactly when its pipes are as they were shown and still need a date, and all its days can be posted together.
- When an edit of a pipe is saved, its posted visit stays posted, and no other visit changes. Every notice stays as it was, with its answer. Only the tenants of the apartments that joined get new ones, and no mail is queued for anyone who was already on the visit.
- The server's test of the added apartments passes exactly when they'd have full notice, none of their tenants has marked the day, and the day has room.
- When days are closed or reopened, just those days change.
- The server's test of a new limit passes exactly when no day from today on would be over it.
- The overview and a pipe's screen are told truly whether a time zone has been chosen. Saving the settings chooses one exactly when it changes the zone, and once chosen, it stays so.

For what a tenant or a technician sees and does, mostly in src/privacy.stet:
- A tenant's screen depends only on the settings, their own name, apartment, days and notices, and what became of those visits at their own door. So does the reply when they mark a day or answer a notice, even a refusal. That holds for someone who has moved in or out too.
- The technician's screens tell a tenant nothing, and don't depend on anyone's days.
- A tenant's screen gets each notice that they hold, with its day, its hours and its date, and whether its visit is coming or canceled.
- When a tenant's mark is accepted, those days count as marked for their apartment.
- The summary of a visit that a technician gets has the day and hours of its notices, and says "today" exactly when it's posted for today.
- A technician's record is accepted exactly when it has an outcome for each door of a posted visit whose day has come, and those outcomes are the ones that are saved.

Where the proofs stop:
- They take today's date and each caller's role as given. Working out the date from the time zone, signing in and giving roles are only tested.
- They end at the server's reply. Drawing it on the screen, the warning about UTC, and writing and sending the mail are only tested.
- Where a rule is about "the server's test", that test is proved. Beyond the rules above, it's only tested that a single post, an edit or a save of the settings obeys it. That matters for one rule: a single visit is refused on a day that isn't a working day or is over 365 days away.
- The proofs of privacy cover the calls that src/privacy.stet lists, and say nothing of timing. For a call that's added later, the compiler checks that only three functions in src/access.stet and the store's rules can look inside days and notices.
- They cover this version's changes. When the server starts, it tests that saved visits match their pipes, but not that their tenants hold notices. A notice that was saved before notices had dates shows its visit's date. For a notice with no saved time of day, the proofs go by its date alone, whatever the zone.

## What isn't
These are checked as a change is made, and it isn't saved if it breaks one: a pipe has only one visit posted, a tenant who moves along a pipe still has full notice, a tenant whose apartment joins a visit holds no notice of it yet, a tenant's or a pipe's apartments exist, only a manager names someone else, and no invitation stays open once its sender isn't a manager.

These are only tested:
- That each screen's data loads, and that a valid post, plan, move, edit, closing, mark or answer is accepted.
- That what's saved is what was entered: a single visit's day, hours and message, the apartments that are ticked in an edit, the settings and a tenant's note.
- That marking or clearing some days keeps a tenant's other marks.
- The rest of a notice on a tenant's screen, such as its message and whether their door opened, and which visits and doors the technician's screens list.
- The reason that a flag gives, which apartments an alert names, and which days, visits or pipes a refusal names.
- That a plan goes by the due date that the manager picked, and breaks ties by name. The loads and the reasons that it shows, and the overview's warning of the checks that it would make late.
- That the page posts the plan that it showed, and that a grid shows every day with no room.
- That a refused plan or edit saves and mails nothing.
- That an added apartment's tenants are mailed, and what the manager is told about its visit.
- Which apartments need paper, and who is shown as not having accepted.
- That a harmless change of the notice period or the time zone is accepted.
- That an edit which changes nothing leaves a check complete, and the warning that an edit would reopen one.
- That tenants and technicians are refused a manager's calls.
- That a tenant's mail stays in order, and holds up nobody else's.
- That an ended invitation lets nobody in, and a new link does.
- Stale screens, people acting at once, lost replies, crashes and restarts.

src/access.tests plays scenes with a secret and without it, and compares all that the others are sent by every route. They include neighbors, and people who move in or out. src/model.tests compares the server with a plain model on generated steps, with two pipes through one apartment, and changes to the notice period, the working days, the time zone, the limit, the days off and the pipes, apartments that join a posted visit, and plans that may have gone stale. src/plans.tests compares generated plans with posting each pipe's suggestion in turn. src/notice_mail.tests compares a tenant's mail with their screen on generated steps, while the relay comes and goes, or is slow, defers or hangs up. src/invitations.tests tries every link that was mailed on generated steps, as their senders come and go. src/paper.tests reads every screen that asks for paper, as generated tenants accept, move and leave. src/earlier_releases.tests opens six small stores that earlier releases saved, which are in test/earlier_release.

## The code
- src/ is the server. Start with state.stet, which has the tables and their rules, and access.stet, which says who may see what.
- src/loads.stet counts each day's apartments, and src/plans.stet makes and posts a plan. One post can be up to 2 MB, which is about 55,000 notices, and 50,000 took 3 seconds. A larger plan has to be posted in parts, by picking an earlier due date.
- src/invitations.stet keeps who hasn't accepted, and who sent their link.
- src/additions.stet adds apartments to a posted visit, for the edit in src/pipes.stet.
- share/ is for both sides. planning.stet finds the dates and the flags.
- site/ is the page, which starts in site/src/app.stet.

The page uses Stet's look, data tables, dialogs, toasts, avatars and icons, and MultiSelect for new apartments. It leaves out these parts:
- extra/data_table, for the grid of days and the drawing of the building. In each, a whole column is one button, and sorting the rows would put the floors out of order.
- extra/data_table's groups, for the plan. It's a short list under each day, in an order that means something and mustn't be sorted.
- MultiSelect, for a pipe's apartments. Boxes that are laid out by floor show at a glance whether one has been skipped.
- The combobox's searchable selects, for the time zone and a tenant's apartment. Both are set once, and a plain select gets a phone's own picker.

## Putting it online
Stet's pages are experimental.

For a hosting service, run `stet release --verify --target x86_64-linux-gnu` and then `stet deploy docker`, which adds a Dockerfile and out/backup. Ship everything in out/, and give it these settings. `stet doc DEPLOY BACKUPS` has the rest.
- HOST=0.0.0.0 serves other machines, and PORT is 8080 by default. HOSTS lists the names that people call it by, separated by commas, such as notes.example.com or a router's nas.lan or nas.fritz.box. The server refuses any other, apart from an address or a local name such as localhost.
- STET_BEHIND_PROXY=https says that a proxy in front of it handles TLS. With no proxy, as on a local network, set it to `none`. Passwords and cookies then travel unencrypted.
- DATA is the folder that it saves in, which has to be on a disk that lasts. After the first start, set DATA_THERE=1, so that it won't start empty if that disk is missing. Back it up with `out/backup --from FOLDER --to NEW_FOLDER`, and never with cp.
- ADMIN_EMAIL and ADMIN_PASSWORD add a manager. Use an address that's yours, since its mail can reset the password. If no manager can sign in, a new address adds another.
- SMTP is the mail relay's HOST:PORT, and SMTP_LOGIN is user:password@HOST if it needs a login. MAIL_FROM is the sender's address, and SITE_URL is where a mail's links lead. Invitations, forgotten passwords and copies of notices go by mail.

Notices are mailed to eight tenants at a time. To keep a tenant's mail in order, the server waits up to a day for the relay's answer, so restart a relay that hangs. If no answer comes, because that day is up, the connection breaks or the server stops, that tenant's mail waits ten more minutes, which is what SMTP allows a relay. One that accepts the mail later still could put it out of order.
