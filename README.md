# Apartment Entry Notices

Checking a vertical pipe means getting into every apartment along it on the same day. This web app finds that day, and gives the tenants proper notice of it.

A property manager lists the apartments on each pipe and when its check is due, and tenants mark the days that don't suit them. The app suggests the earliest date that allows full notice and suits everyone, and flags the checks that can't be on time. The manager posts a date, or a plan for all the checks at once, and the tenants get their notices on screen and by mail. Where no tenant has accepted an invitation, the manager is asked to hand out a paper notice. A technician then records which doors opened.

## From starting it to a notice
Start the server from this folder:

    ADMIN_EMAIL=you@example.com ADMIN_PASSWORD=a-long-password stet run

It saves its data in data/, and prints each mail in the terminal until mail is set up.

1. Open http://127.0.0.1:8080, and sign in with that address and password. You're the first manager.
2. In **Settings**, choose your time zone and press **Save**, or press **UTC is right**.
3. In **Apartments**, press **Add apartments**. Enter the floor `1` and the number `1A`, and press **Add**. Add `2A` on floor `2` in the same way.
4. In **People**, press **Invite someone**. Enter `ann@example.com` and the name `Ann`, choose the apartment 1A, and press **Send invitation**. The terminal prints her link, which starts with `http://127.0.0.1:8080/reset#`.
5. In **Checks**, press **Add a pipe**. Name it `Kitchen A`, make it due a month from today, tick 1A and 2A, and press **Add the pipe**.
6. The pipe's screen suggests a date, which is Thursday if today is Monday. Press **Post this date**, and then **Post the notice**. The dialog asks for paper notices for 1A and 2A, since nobody there has accepted an invitation yet.
7. Open Ann's link in a private window. Choose a password, press **Set password** and **Sign in with it**, and sign in as `ann@example.com`.

Her screen now shows "Notice of entry" with that day, "9:00 AM to 1:00 PM" and "Pipe check: Kitchen A". On the calendar below it, she can mark the days that don't suit her.

Only a technician can record the visit, so invite one as in step 4, with the role Technician. From the visit's day on, they open it in **Visits**, mark each door Entered, No answer or Refused, and press **Save the record** and **Save**. A record can't be corrected. If every door opened, the check is complete, and **Plan it** on the pipe's screen starts the next. Otherwise the whole pipe needs a new notice and another visit.

With many pipes, **Plan the checks** spreads those that need a date over the technician's days, within the "Apartments a day" and the days off in Settings. NOTES.md has the rules in full.

## What's proved
`stet prove` proves these of the server, for every input. A tenant here is anyone who's listed as one, whether or not they've accepted their invitation. A visit is "coming" while it's posted and its day isn't over.

**Tenants get full notice.** No visit is posted or moved, and no apartment joins one, without the building's full notice. No change of settings leaves a coming visit short of it, if it had full notice just before. A posted visit is for all of its pipe's apartments, none of them is renumbered, and while it's coming, each of their tenants holds a notice. That notice is for their own door, is dated the day that it's given, and is only taken away or replaced if they move before the visit is canceled or recorded. It's sent to their screen with its day, its hours and whether the visit is coming or canceled. A visit never loses an apartment, and its date, hours, message, name and place never change. An edit of its pipe leaves every notice and answer as it was, and queues no mail for anyone who was already on it.

**Marked days and the technician's days are respected.** When a tenant's mark is accepted, those days count as marked for their apartment. No visit is posted for a day that's marked in one of its apartments, and no apartment joins one on a day that it has marked. The manager is alerted exactly when a tenant on a coming visit has marked its day. No day from today on has more different apartments posted than the limit, and no visit is posted for a day that's closed.

**Dates and flags are right.** A day is open to a pipe if it's a working day in the next 365 that allows full notice, isn't closed, has room and suits all its tenants. The overview lists every pipe, and a check that needs a date is offered its earliest open day. An unfinished check is flagged exactly when it's overdue, or its visit is posted for after the due date, or it has no visit and either is too large for the limit or is due within 365 days with no open day by then.

**A plan is posted as it was made.** It has just the checks that need a date, are due by its day and aren't left out, in order of due date. Each gets the earliest day that would be open if those before it had been posted. A plan is only posted if its pipes are unchanged and all its days can still be posted together. Each check that has a day then gets a visit on it, with the hours and the message that were given, and no other visit changes.

**A complete check was really done.** A record is accepted exactly when a technician gives an outcome for each door of a posted visit whose day has come, and those outcomes are what's saved. A visit that entered all of a pipe's apartments completes its check. After any other change, a check is only complete if that same visit entered all the apartments that the pipe now has, its due date is the same, and it has had no later visit. Within those limits, a check that an edit reopened is complete again once that visit covers its pipe.

**Each person keeps to their role.** Only a manager changes the settings, the days off, the apartments, who lives where and the pipes' details, or posts or cancels a visit. Only a tenant changes their own days or answers their own notice. A cancellation or a record is final.

**Tenants' days and notices are private.** What a tenant is sent, even in a refusal, depends only on the settings, their own name, apartment, days and notices, and what became of those visits at their own door. The technician's screens tell a tenant nothing, and don't depend on anyone's days.

The proofs take today's date and each caller's role as given, and "later" goes by the visits' ids, which the store gives out in order. They end at the server's reply, so they say nothing of the page, the mail or paper. Those of privacy cover the calls that src/privacy.stet lists, and not their timing. They cover this version's changes, and not what an earlier release saved. For a notice that was saved with no time of day, they go by its date alone.

## What's only tested
Some rules are checked on every change, which isn't saved if it breaks one. A pipe has only one visit posted, and a tenant who moves along a pipe still has full notice. A tenant whose apartment joins a visit holds no notice of it yet. A tenant's or a pipe's apartments exist, only a manager names someone else, and no invitation stays open once its sender isn't a manager.

`stet test` covers the rest:
- **Accounts and dates.** Signing in, giving roles, ending links, refusing a manager's screens to others, and working out today from the time zone are only tested.
- **Accepting what's valid.** It's only tested that a valid post, move, plan, edit, mark, answer or change of settings is accepted and saved as it was entered, and that a refused one saves and mails nothing. The same goes for a mark keeping a tenant's other marks, and for refusing a single visit on a day that isn't a working day or is over 365 days away.
- **The page.** All that it draws is only tested, including the warnings about UTC and reopening, and which apartments need paper. So are the reasons that flags and refusals give, the technician's lists, a plan's loads and its order by name, and that the page posts the plan that it showed.
- **Mail.** It's only tested that notices are mailed, that a tenant's mail stays in order, and that it holds up nobody else's.
- **Trouble.** Stale screens, people acting at once, lost replies, crashes and opening earlier releases' data are only tested.

src/model.tests compares the server with a plain model of the rules on generated steps. src/access.tests plays scenes with a secret and without it, and compares all that the other people are sent.

## Known limits
Links:
- When a manager is demoted or disabled, the unused links that they sent end, and those people need "Send a new link" in People. Any manager can demote or disable any other. An account that was already accepted stays, even another manager's, so look through People when a manager leaves.
- A link lasts a week. One that was sent before the app saved who sends each one runs its course, unless it's withdrawn.
- People says "Invited" even when the link has ended or expired.

Mail:
- Notices are mailed to eight tenants at a time. To keep a tenant's mail in order, the server waits up to a day for the relay's answer, so restart a relay that hangs. If that day is up, the connection breaks or the server stops, that tenant's mail waits ten more minutes. A relay that accepts it later still could put it out of order.
- A mail that the relay refuses, as for a full mailbox, isn't tried again, and only the log says so.
- A notice's mail gives no year. If a visit is posted again for the same day, the new mail doesn't say that it replaces the first.
- A tenant who moves off a pipe isn't mailed about that, or about a later cancellation. Nothing reminds the manager to tell those with paper notices of a cancellation.

Visits:
- Moving a visit starts again with the usual hours, no message and none of the tenants' notes. It can be moved on its own day, even if it has taken place, and can't then be recorded.
- A tenant who's moved out by mistake loses their notice and note. If it's too late for full notice, they can't be moved back until the visit is moved or over. A new tenant's marked day doesn't stop their move, and only alerts the manager.
- If the notice period is made longer just after a visit's day ends, a later change of time zone can bring that visit back with only the old period's notice.
- The technician isn't warned once a notice's hours are over, but only the next day.
- "Recorded or canceled lately" has the 15 such visits with the latest days, so one that was just recorded may be missing.
- If a visit was posted again for the same day, its tenants see the first notice as canceled for the rest of that day, once the visit is recorded.
- A technician's note for the manager is only on that visit's own screen. Renumbering an apartment changes its number in earlier records too.

Pipes and plans:
- Nothing prompts the next check, so a pipe says "Complete" until someone plans it.
- A pipe's edit says that an added apartment joins the posted visit even when it's too late, and the save is then refused. If an apartment is removed while it's ticked in a pipe's form, reload the page to save that.
- A plan takes the checks by due date and then by name, and doesn't look for an order that would make fewer late. To try another, leave some out or post some singly first. It forgets which were left out when you reload or leave its screen.
- One plan can post about 55,000 notices, and 50,000 took 3 seconds. Post a larger one in parts, by picking an earlier due date.

## Putting it online
Stet's pages are experimental.

For a hosting service, run `stet release --verify --target x86_64-linux-gnu` and then `stet deploy docker`, which adds a Dockerfile and out/backup. Ship everything in out/, and give it these settings. `stet doc DEPLOY BACKUPS` has the rest.
- HOST=0.0.0.0 serves other machines, and PORT is 8080 by default. HOSTS lists the names that people call it by, separated by commas, such as notes.example.com or a router's nas.lan or nas.fritz.box. The server refuses any other, apart from an address or a local name such as localhost.
- STET_BEHIND_PROXY=https says that a proxy in front of it handles TLS. With no proxy, as on a local network, set it to `none`. Passwords and cookies then travel unencrypted.
- DATA is the folder that it saves in, which has to be on a disk that lasts. After the first start, set DATA_THERE=1, so that it won't start empty if that disk is missing. Back it up with `out/backup --from FOLDER --to NEW_FOLDER`, and never with cp.
- ADMIN_EMAIL and ADMIN_PASSWORD add a manager. Use an address that's yours, since its mail can reset the password. If no manager can sign in, a new address adds another.
- SMTP is the mail relay's HOST:PORT, and SMTP_LOGIN is user:password@HOST if it needs a login. MAIL_FROM is the sender's address, and SITE_URL is where a mail's links lead. Invitations, forgotten passwords and copies of notices go by mail.

Take a backup before an upgrade. This release saves pipes in a new form, so an earlier one won't start on its data.

## The code
The server is in src/, the page in site/, and what both use in share/.
- Start with src/state.stet, which has the tables and their rules, and src/access.stet, which says who may see what. The page starts in site/src/app.stet.
- share/planning.stet finds the dates and the flags. src/posting.stet posts a visit, src/plans.stet posts many, and src/additions.stet adds apartments to one.
- src/completion.stet says when a check is complete, reopened or open for good. src/notice_protection.stet refuses the settings that would cut a notice short.
- src/rules.stet, the spec functions and the tests' models check the rest, so they're kept apart from it even where they look like copies.
- The tests of x.stet are in x.tests, and those of a wider subject have its name, such as src/paper.tests. Their shared helpers are in src/helpers.

`stet run --watch` rebuilds the app as you edit, and serves it at http://127.0.0.1:8081. That and the tests need Node 22.15 or later. Run `stet accept` after changing a saved type.

The page uses Stet's look, data tables, dialogs, toasts, avatars and icons, and MultiSelect for new apartments. It leaves out these parts:
- extra/data_table, for the grid of days and the drawing of the building. In each, a whole column is one button, and sorting the rows would put the floors out of order.
- extra/data_table's groups, for the plan. It's a short list under each day, in an order that means something and mustn't be sorted.
- MultiSelect, for a pipe's apartments. Boxes that are laid out by floor show at a glance whether one has been skipped.
- The combobox's searchable selects, for the time zone and a tenant's apartment. Both are set once, and a plain select gets a phone's own picker.
