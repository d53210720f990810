# Notes

## Open questions
The brief doesn't settle this. It says what the app does for now.

- **May a change of time zone bring back a visit that a longer period passed over?** Just after a visit's day ends, a manager can lengthen the period, and then set a zone further west, where it's still that day. The visit is coming again, with only the old period's notice. That's accepted, since a save that keeps the period is never refused for it. Doing both in one save is refused.

## Rules that always hold
Who may see and do what:
- **A manager** keeps the building's settings, apartments, people and pipes, and posts, moves and cancels visits. Nobody else can. They see which apartments a day doesn't suit, but never why.
- **A tenant** sees only their own notices and their own days, and not even those of someone they live with. Only they can change their days.
- **A technician** sees the visits, with their doors and who lives behind them, and never a tenant's days. Only a technician records which doors opened.
- **Anyone else** sees nothing. People get in by a manager's invitation.

Notices:
- No visit is posted without full notice. A second attempt or a moved visit needs it all over again.
- No visit is posted for a day that a tenant on the pipe has marked, however recently. There's no override of a mark, and no emergency entry.
- A visit is for all of its pipe's apartments, and each of their tenants gets a notice.
- No change of settings leaves a coming visit short of notice, if it had full notice before.
- A pipe has only one visit posted at a time.
- A notice is dated the day that its tenant got it. They keep it, unless they move before its visit is canceled or recorded.
- What a notice says never changes. Its visit can only be canceled or recorded, and either is final.
- The suggested date is the earliest working day that allows full notice and suits everyone.
- No manager is shown the dialog that posts without either a chosen time zone or the warning that days are counted in UTC.

Checks:
- A check is complete exactly when all its apartments were entered on one visit. Doors from different visits don't add up.
- A check's due date never changes while it stays complete.
- No visit is recorded before its day.
- A check that can't be on time is flagged.

## Other rules
- A day is the building's own, by the time zone in Settings, which starts as UTC.
- The overview and the dialog that posts warn about UTC until a manager saves another zone, or presses "UTC is right" in Settings. Saving other settings doesn't count, and posting is still allowed. The choice is the building's, and the warning never returns. In data that an earlier release saved, UTC counts as not chosen, and any other zone as chosen.
- A manager sets the notice period. It starts at two whole days, counting neither the day of posting nor the day of the visit: posted on Monday, entry on Thursday. Weekends and holidays count.
- A mark that's made after posting alerts the manager. The notice stands, and the tenant is told so.
- A tenant who marks every day holds up a check. It's flagged, and the manager sees which apartment to talk to.
- Two apartments can't have the same number. One that has a tenant or is on a pipe can't be removed.
- An apartment can have several tenants, and a day has to suit them all. Disabling a tenant, or giving them another role, moves them out.
- An address that's already listed can't be invited again. Sending a new link changes nothing else about its person.
- Days can be marked, and visits posted, up to 365 days ahead. A tenant's past days are forgotten when they next mark one.
- Visits are only posted for working days, which start as Monday to Friday. Any number may share a day.
- A change to the working days or a pipe's name doesn't affect a visit that's already posted.
- A longer notice period is refused while a visit that's posted for today or later would be short of it. None of the settings is saved, and each such visit is named. A save that keeps or shortens the period is never refused for this, so a visit that's already short stands.
- That period counts from the day of posting, and from the date of each notice that a tenant holds. If the zone has changed, and its calendar puts one of those on a later day, it counts from that day. A save that also changes the zone goes by the new zone's today.
- A change of time zone is refused if it would bring back the day of a posted visit that a new tenant has no notice of, or if its calendar would leave a coming visit short of notice. Where an earlier release saved no time of day, the notice counts from now. Otherwise visits and notices keep their dates.
- While a visit is posted, its pipe can't be removed or have its apartments changed, and they can't be renumbered.
- A tenant who moves in gets a notice of each visit that's posted. If it's too late for full notice, the move is refused until that visit is moved or over. They may move in with a mark on a posted day, and the manager is alerted.
- A tenant who moves out before a visit is canceled or recorded loses its notice, even after its day.
- A visit whose day has passed has to be recorded or canceled before another is posted.
- A tenant can say that they've read a notice, and leave a note for the technician. The visit doesn't wait for either.
- A record needs an outcome for every door. It can be made on the visit's day or any time after, and can't be corrected. The technician is told not to enter once that day has passed.
- A complete check stays complete until a manager plans the next, or adds an apartment to the pipe. Taking off the apartment that stayed shut doesn't complete one.
- An edit that changes the due date and would leave the check complete is refused, and none of it is saved. That goes by how the check stands at the save. One that also adds an apartment reopens the check, so it may change the date.
- A visit on the due date is on time. A check is flagged once it's overdue, if its visit is posted for after the due date, or if it has none and no day by then can be posted. A late date can still be posted.
- An apartment with no tenant in the app still has to be entered, and gets a paper notice. The manager is told that nobody there got one, and can print it.
- A paper notice has the day that it's printed. If that's too late for full notice, the manager is told, and can still print it.
- Each notice and cancellation is also mailed to the tenant. Notice runs from when it's posted, whether or not the mail arrives or an invited tenant has signed in yet.
- If the relay is down, a notice is mailed once it's back, unless the visit's day has passed. A cancellation names any other visit that's still coming that day.
