# Notes

## Open questions
The ticket doesn't settle these. Each says what the app does for now.

- **How long should a tenant's mail wait behind one that the relay never answers?** A day while the connection is open, and ten minutes once it's lost, as in a crash. A relay that accepted the mail later still could put older news last. The ticket says "however slow", but the server can't tell such a relay from a dead connection, and waiting for good would end that tenant's mail.

## Rules that always hold
Who may see and do what:
- **A manager** keeps the building's settings, days off, apartments, people and pipes, sees and posts plans, and posts, moves and cancels visits. Nobody else can. They see which apartments a day doesn't suit, but never why.
- **A tenant** sees only their own notices and their own days, and not even those of someone they live with. Only they can change their days.
- **A technician** sees the visits, with their doors and who lives behind them, and never a tenant's days. Only a technician records which doors opened.
- **Anyone else** sees nothing. People get in by a manager's invitation.
- Nobody gets in by a link whose sender has since stopped being a manager. README.md gives the two limits.

Notices:
- No visit is posted without full notice. A second attempt or a moved visit needs it all over again.
- No visit is posted for a day that a tenant on the pipe has marked, however recently. There's no override of a mark, and no emergency entry.
- A posted visit is for all of its pipe's apartments, and each of their tenants gets a notice.
- An apartment only joins a posted visit with full notice, even if it's told on paper. It never joins on a day that one of its tenants has marked, or over the day's limit.
- Adding an apartment changes nothing for the tenants who were already on the visit. They keep their notices and answers, and get no mail.
- A tenant's mail about a day is never followed by older news of it, within the limit in the open question.
- An edit of a pipe is saved whole, or nothing is saved or mailed.
- No change of settings leaves a coming visit short of notice, if it had full notice before.
- A pipe has only one visit posted at a time.
- A notice is dated the day that its tenant got it. They keep it, unless they move before its visit is canceled or recorded.
- What a notice says never changes. Its visit can only gain apartments, or be canceled or recorded, and either ending is final.
- The suggested date is the earliest working day that allows full notice, suits everyone and has room.
- No manager is shown a dialog that posts, or an edit or an invitation that gives notices, without either a chosen time zone or the warning that days are counted in UTC.

The technician's days:
- No day from today on has a load over the limit, or a visit posted while it's closed.
- A plan is posted whole, on the days that the manager saw, or not at all.
- Every rule for a single visit holds for each visit of a plan.

Checks:
- No check is complete unless all its apartments were entered on one visit. Doors from different visits don't add up.
- A visit that enters all of its apartments completes the check. The check is then complete whenever all of the pipe's apartments were entered on that visit, until its due date changes, the next check is planned or another visit is posted for it.
- A check's due date never changes while it stays complete.
- No visit is recorded before its day.
- A check that can't be on time is flagged.

## Other rules
- A day is the building's own, by the time zone in Settings, which starts as UTC.
- The overview, the dialogs that post, the edit of a pipe with a posted visit, and the dialogs that invite or edit a tenant warn about UTC until a manager saves another zone, or presses "UTC is right" in Settings. Saving other settings doesn't count, and posting or saving is still allowed. The choice is the building's, and the warning never returns. In data that an earlier release saved, UTC counts as not chosen, and any other zone as chosen.
- A manager sets the notice period. It starts at two whole days, counting neither the day of posting nor the day of the visit: posted on Monday, entry on Thursday. Weekends and holidays count.
- A mark that's made after posting alerts the manager. The notice stands, and the tenant is told so.
- A tenant who marks every day holds up a check. It's flagged, and the manager sees which apartment to talk to.
- Two apartments can't have the same number. One that has a tenant or is on a pipe can't be removed.
- An apartment can have several tenants, and a day has to suit them all. Disabling a tenant, or giving them another role, moves them out.
- An address that's already listed can't be invited again. Sending a new link changes nothing else about its person.
- When a manager is disabled or given another role, each unused link that they sent ends for good, whatever its role. Its person stays listed, with their apartment and notices, and only a manager's new link lets them in. Asking to reset the password mails them nothing. A link's sender is whoever sent the last one.
- Days can be marked, and visits posted, up to 365 days ahead. A tenant's past days are forgotten when they next mark one.
- Visits are only posted for working days, which start as Monday to Friday. A closed day isn't one.
- A manager can close or reopen a day or a span, from today to 365 days ahead. Closing a span that has a posted visit is refused whole, and each such visit is named.
- "Apartments a day" is from 1 to 1,000, or no limit, which is how it starts. A day's load is the number of different apartments on the visits that are posted for it. A visit that's canceled or recorded no longer counts.
- A post or a move that would take its day over the limit is refused, with the load and the limit.
- A save of the settings that would leave a day from today on over the limit is refused whole, and each such day is named. That goes by the new zone's today, so a zone that brings back such a day is refused too.
- A change to the working days, or to a pipe's name or place, doesn't affect a visit that's already posted, even for an apartment that joins it.
- A longer notice period is refused while a visit that's posted for today or later would be short of it. None of the settings is saved, and each such visit is named. A save that keeps or shortens the period is never refused for this, so a visit that's already short stands.
- That period counts from the day of posting, from each day that an apartment joined the visit, and from the date of each notice that a tenant holds. If the zone has changed, and its calendar puts one of those on a later day, it counts from that day. A save that also changes the zone goes by the new zone's today.
- A change of time zone is refused if it would bring back the day of a posted visit that a new tenant has no notice of, or if its calendar would leave a coming visit short of notice. Where an earlier release saved no time of day, the notice counts from now. Otherwise visits and notices keep their dates.
- A change of time zone may bring back a visit that a longer period passed over just after its day ended. It's then coming again, with only the old period's notice. Doing both in one save is refused.
- While a visit is posted, its pipe can't be removed or lose an apartment, even in an edit that also adds one, and its apartments can't be renumbered.
- An apartment that's added to a pipe joins the visit that's posted at the save, which keeps its day, hours and message. The edit says so, and gives the day. Its tenants get their notices on screen and by mail, and its door counts like the rest.
- That edit is refused, with the reason, if it's too late for full notice, if a tenant of an added apartment has marked the day, or if the day would go over the limit. A mark by a tenant who was already on the visit doesn't stop it.
- If an added apartment needs paper, the manager is told to give it a paper notice, in the edit and for the rest of that day on the pipe's screen.
- A tenant who moves in gets a notice of each visit that's posted. If it's too late for full notice, the move is refused until that visit is moved or over. They may move in with a mark on a posted day, and the manager is alerted.
- A tenant who moves out before a visit is canceled or recorded loses its notice, even after its day.
- A visit whose day has passed has to be recorded or canceled before another is posted.
- A tenant can say that they've read a notice, and leave a note for the technician. The visit doesn't wait for either.
- A record needs an outcome for every door. It can be made on the visit's day or any time after, and can't be corrected. The technician is told not to enter once that day has passed.
- Adding an apartment that the completing visit didn't enter reopens a check, and the edit warns of that before it's saved. Taking it off again makes the check complete while that visit counts, unless an earlier release reopened it. Taking off the apartment that stayed shut doesn't complete one.
- An edit that changes the due date and would leave the check complete is refused, and none of it is saved. That goes by how the check stands at the save. One that also reopens the check may change the date, and so may any edit of a reopened check. Only a new visit then completes it, even if that edit put the apartments right.
- A visit on the due date is on time. A check is flagged once it's overdue, if its visit is posted for after the due date, or if it has none and no day by then can be posted. A late date can still be posted.
- A pipe that alone is larger than the limit is flagged even when it's due over a year from now, and its flag says why. A flag blames full days when a day by the due date would do if it had room.
- A plan has each check that needs a date and is due by a day that the manager picks, at first 60 days from today. They're taken by due date and then by name, and each gets the earliest day that could be posted if those before it had been. Posted visits never move.
- A plan shows each day's load, which includes the visits that are already posted. It marks the checks that would be late, and lists those with no day, with the reason. Checks can be left out, and the rest are planned afresh.
- The overview warns of each unflagged check that a plan of all those due within 365 days would make late or give no day.
- Posting a plan posts each check that has a day, late or not, with one set of hours and one message. The manager is first told which apartments need paper notices.
- A plan is refused if one of its pipes has since been changed, removed or posted, even if that visit was then canceled, or if one of its days can no longer be posted. Each such pipe is named with the reason, and a fresh plan is shown, which the manager has to tick before posting it. No other change stops it, and the dialog keeps the days that it opened with.
- A check that got no day is one of the plan's pipes, so a change to it stops the plan. A change to one that was left out doesn't.
- An apartment needs paper unless one of its tenants has accepted their invitation. It still has to be entered, and posting is allowed. The manager is told in the dialogs that post, the grid of days, the list of apartments and at a posted visit's door, and can print the notice.
- A posted visit's doors show the manager and the technician each tenant who hasn't accepted. Such a tenant still gets their notices and mail.
- A paper notice has the day that it's printed. If that's too late for full notice, the manager is told, and can still print it.
- Each notice and cancellation is also mailed to the tenant. Notice runs from when it's posted, whether or not the mail arrives or an invited tenant has signed in yet.
- If the relay is down, a notice is mailed once it's back, unless the visit's day has passed. A cancellation names any other visit that's still coming that day.
- A tenant's mails go one at a time, each as things stand when it's sent, and one that's out of date is dropped. That includes a cancellation that has waited since before its day, once another of their visits that day is recorded.
- A tenant's next mail waits while the relay is slow over their last, and nobody else's does. A mail that's refused or deferred holds up no other.
