# Notes
No question about the spec is open. A visit is "coming" while it's posted and its day isn't over. README.md has the app's limits.

## Rules that always hold
Who may see and do what:
- **A manager** keeps the settings, days off, apartments, people and pipes, makes plans, and posts, moves and cancels visits. Nobody else can. They see which apartments a day doesn't suit, but never why.
- **A tenant** sees only their own notices and days, and not even those of someone they live with. Only they can change their days.
- **A technician** sees the visits, with their doors and who lives behind them, and never a tenant's days. Only a technician records a visit, and never before its day.
- **Anyone else** sees nothing. People only get in by a manager's invitation, and not by a link whose sender has since stopped being a manager, within README.md's limits on links.

Visits, whether they're posted singly, moved or part of a plan:
- No visit is posted, and no apartment joins one, without full notice, even if it's told on paper. A second attempt or a move needs it all over again. There's no emergency entry.
- No visit is posted for a day that a tenant on the pipe has marked, however recently, and no apartment joins one on a day that its own tenant has. There's no override.
- No day from today on has a load over the limit, or a visit posted while it's closed.
- A pipe has one visit posted at most. It's for all of the pipe's apartments, and each of their tenants gets a notice.
- A visit keeps the day, hours, message, name and place that it was posted with. It can only gain apartments, or be canceled or recorded, and either ending is final.
- A plan is posted whole, on the days that the manager saw, or not at all. An edit of a pipe is saved whole, or nothing is saved or mailed.

Notices:
- A notice is dated the day that its tenant got it. They keep it, unless they move before its visit is canceled or recorded.
- What a notice says of its visit never changes. The contact on it follows Settings, on screen and on paper, and nobody is mailed when that changes.
- Adding an apartment changes nothing for the tenants who were already on the visit. They keep their notices and answers, and get no mail.
- No change of settings leaves a coming visit short of notice, if it had full notice before.
- No manager is shown a form that gives notices without either a chosen time zone or the warning that days are counted in UTC.
- A tenant's mail about a day is never followed by older news of it. The limit is a relay that never answers: their next mail waits a day while the connection is open, and ten minutes once it's lost.

Checks:
- A check is complete exactly when one visit entered all the apartments that its pipe has now, and that visit still counts. A visit counts only if it entered all of its own apartments, and only until the due date changes, the next check is planned or another visit is posted. Doors from different visits don't add up.
- A check's due date never changes while it stays complete.
- The suggested date is the earliest working day that allows full notice, suits everyone and has room. A check that can't be on time is flagged.

## Other rules
Days:
- A day is the building's own, by the time zone in Settings, which starts as UTC. The overview, the plan and the forms that give notices warn about that until a manager saves another zone or presses "UTC is right", and the warning never returns. It stops nothing. In data from before that choice was saved, any zone but UTC counts as chosen.
- The notice period starts at two whole days, counting neither the day of posting nor the day of the visit. Weekends and holidays count. Notice runs from the posting, whether or not the mail arrives or the tenant has signed in yet.
- Days can be marked, closed and reopened from today on. That, and posting, go up to 365 days ahead. A tenant's past days are forgotten when they next mark one.
- Visits are only posted for working days, which start as Monday to Friday. Closing a span that has a posted visit is refused whole, and each such visit is named.
- "Apartments a day" is from 1 to 1,000, or no limit, which is how it starts. A day's load is the number of different apartments on the visits that are posted for it, and not canceled or recorded. A refusal for want of room gives the load and the limit.

Changing the settings, which are saved whole or not at all, and go by the new zone's today:
- A longer notice period is refused while a coming visit would be short of it, and each such visit is named. A save that keeps or shortens the period is never refused for this.
- That period counts from the day of posting, from each day that an apartment joined, and from each tenant's notice. If the zone's calendar puts one of those on a later day than its date, it counts from that day.
- A new time zone is refused if its calendar would leave a coming visit short of notice, or if it would bring back the day of a visit that a new tenant has no notice of. A notice that an earlier release saved with no time of day counts as given now.
- A save that would leave a day from today on over the limit is refused, and each such day is named.
- A change of working days doesn't affect a posted visit, even for an apartment that joins it.

People and apartments:
- Two apartments can't have the same number. One that has a tenant or is on a pipe can't be removed.
- An apartment can have several tenants, and a day has to suit them all. Disabling a tenant, or giving them another role, moves them out.
- A tenant who moves in gets a notice of each coming visit. If it's too late for full notice, the move is refused until that visit is moved or over.
- An address that's already listed can't be invited again. A link's sender is whoever sent the last one. Once it has ended, only a manager's new link lets its person in, and asking to reset the password mails them nothing. They keep their apartment and notices meanwhile.

A posted visit:
- Until it's canceled or recorded, even after its day, its pipe can't be removed or lose an apartment, and its apartments can't be renumbered. Once its day has passed, the technician is told not to enter, and it has to be recorded or canceled before another is posted.
- An apartment that's added to its pipe joins it, and the edit says so and gives the day. If the apartment can't join, the edit is refused with the reason. A mark by a tenant who was already on the visit doesn't stop it.
- A mark on its day that's made after posting, or that a new tenant brings, alerts the manager. The notice stands, and the tenant is told so.
- A tenant can say that they've read a notice, and leave a note for the technician. The visit doesn't wait for either.

Checks and plans:
- Adding an apartment that the completing visit didn't enter reopens a check, and the edit warns of that first. Taking it off again makes the check complete while that visit counts, unless it was reopened before the app kept that visit.
- An edit that changes the due date of a check that's complete at the save is refused, unless it also reopens the check. Any edit of a reopened check may change the date.
- A visit on the due date is on time. A check is flagged once it's overdue, if its visit is posted for after the due date, or if it has none and no day by then can be posted. A late date can be posted.
- A check that's due over a year from now is flagged only if its pipe alone is larger than the limit. A flag blames full days when a day by the due date would do if it had room.
- A plan has the checks that need a date and are due by a day that the manager picks, at first 60 days from today. It shows each day's load with the visits that are already posted, marks the late checks, and says why any gets no day.
- Posting a plan posts each check that has a day, late or not, with one set of hours and one message.
- A plan is refused only if one of its days can no longer be posted, or one of its pipes has since been changed, removed or posted, even if that visit was then canceled. That includes a pipe that got no day, but not one that was left out. Each is named with the reason, and the manager has to tick a fresh plan before posting it.
- The overview warns of each unflagged check that a plan of all those due within 365 days would make late or give no day.

Paper and mail:
- An apartment needs paper unless one of its tenants has accepted their invitation. The manager is told in the dialogs that post, the grid of days, the list of apartments and at a posted visit's doors, which also name each tenant who hasn't accepted. For an added apartment, they're told in the edit, and on the pipe's screen for the rest of that day.
- A paper notice has the day that it's printed. If that's too late for full notice, the manager is told, and can still print it.
- Each notice is mailed to its tenant, accepted or not. So is each cancellation, unless the pipe is posted again for the same day, when only the new notice is. A cancellation names any other visit that's still coming that day.
- A tenant's mails go one at a time, each as things stand when it's sent, and one that's out of date is dropped. That's a notice whose day has passed while the relay was down, or a cancellation that has waited since before its day, once another of their visits that day is recorded. A mail that's refused or deferred holds up no other.
