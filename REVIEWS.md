# Reviews

## January 9, 2027, of 4b336e1
Tried on the built server, with a stand-in mail relay: a stranger, a tenant and a technician on a manager's calls; twelve copies of one edit at once; a restart; control characters and 500 emoji in a message; due dates in the years 0 and 9999; every time zone; and a relay that's slow, defers or refuses. With 1,000 apartments and 200 pipes, a plan of 14,000 notices was posted in 0.7 seconds, and no call that was timed took longer.

Tried on the page: two managers in one edit, an edit whose replies are all lost, a reload and a change of floor in a half-filled sheet, printing, a neighbor's mark beside a tenant's open screen, and 300 random steps. Adding an apartment to a posted visit held up throughout. The four bugs are elsewhere.

### Bugs, worst first
The building is the one in TICKET.md's cases, with Kitchen A posted on March 1 for March 18, unless it says otherwise.

1. **With a slow relay, a tenant's last mail can call off an entry that's still coming.** (Since fixed.)
   - Input: on the built server, a visit is posted for January 19. The manager cancels it, and posts it again for the same day 10 seconds later. The relay takes 20 seconds to accept the cancellation, and accepts the new notice at once.
   - Right: the tenant's last mail about that day says that they'll be entered. NOTES.md has a cancellation name any visit that's still coming that day, and someone who goes by their mail won't expect the technician.
   - Seen: the relay accepted "Notice of entry on Tuesday, January 19", and then "Canceled: entry on Tuesday, January 19". Nothing followed, and the tenant's notice was still coming.

2. **The People screen gives notices with no warning about UTC.** (Since fixed.)
   - Input: no zone has been chosen. At 21:02 UTC on March 15, the manager opens People, edits a tenant who has no apartment, picks 1A and saves. They also invite someone to 2A.
   - Right: the warning is shown. NOTES.md says that it always holds that no manager is shown "an edit that gives notices" without a chosen zone or that warning. Its later list of the screens that warn leaves these two out, so the owner may prefer to narrow the rule.
   - Seen: "UTC" is nowhere on the page with either dialog open, though it's in the pipe's edit at that moment. Both tenants were mailed, and the first one's notice is for March 18, dated March 15. In Auckland it was already March 16, so that's one whole day of notice and not two.

3. **A visit that was just recorded can vanish from the technician's screen.**
   - Input: on March 1, 15 other pipes are posted for March 25 and moved to March 26. On March 18, the technician records Kitchen A and opens Visits.
   - Right: Kitchen A is under "Recorded or canceled lately", since nothing was recorded or canceled more lately.
   - Seen: that list has only the 15 visits that were moved 17 days before, and Kitchen A is nowhere on the screen. The technician has no other link to it.

4. **After a visit, a tenant can be told that its notice was canceled.**
   - Input: Kitchen A is posted again for the same day, March 18. On that day, the technician records every door as entered, and the tenant of 1A looks at their screen.
   - Right: no cancellation at the top, as there was none a minute before the record. The visit took place.
   - Seen: "The notice for Kitchen A on Thursday, March 18, 9:00 AM to 1:00 PM, has been canceled." appears at the top, while "Earlier notices" says "Your apartment was entered".

### For the owner to decide
Each of these was seen, and may be deliberate.
- **Nobody tells a paper tenant of a cancellation.** With 5A on the visit, the dialog says "Its tenants will be told", and neither it nor the screen after it mentions paper. Someone in 5A would wait in for nothing.
- **A full mailbox loses a notice's mail for good.** After one "552 5.2.2 Mailbox full", the mail was given up, which only the log says. A deferral or a sending limit was retried five minutes later.
- **A move by mistake can't be undone close to a visit.** A tenant who's moved out on March 16 loses their notice and their note, and can't be moved back in until the visit is moved or over, though they'd had notice since March 1.
- **A tenant who moves off the pipe gets no mail.** Their last mail still says that their apartment will be entered, and they aren't mailed if the visit is then canceled.
- **A new tenant's marked day doesn't stop their move,** though it stops their apartment from joining a visit. The manager is alerted, and the notice stands.
- **A visit can be coming with less than the building's notice.** At 01:00 UTC on March 19, a period of 30 days and then the zone America/Los_Angeles were both saved. The visit of March 18 was coming again, with 16 days of notice.
- **Renumbering an apartment rewrites earlier records.** After 2A stayed shut, it was renumbered, and 3A became 2A. The record then said that 2A was entered.
- **The edit offers an addition that it will refuse.** On March 19, with the visit not yet recorded, it says that 5A joins the visit of March 18, and to "give them a paper notice today".

## January 9, 2027, second review, of 11a7bd3
The code is the same as in the review above, so its bugs are still open. This one looked elsewhere, and found no entry without full notice, no leak of a tenant's days or notices, and no panic.

Tried on the built server: a journal cut short, a data folder that's missing or reached through a link, and two servers on one folder; a restart with ADMIN_EMAIL naming a tenant, a disabled manager or someone new; posting while mail isn't set up; unusual and international addresses; and two managers disabling each other at once. With 200 pipes, and 250 tenants who had each marked half a year, the overview took 0.07 seconds.

Tried in Chromium: typing dates and apartment numbers a key at a time, printing in dark mode, and a phone's width. Tried in scenes: two half-filled sheets, two technicians on one visit, a sheet while offline or as its session ends, a manager who's demoted with a screen open, two tenants on one browser, marks on a slow network, a dialog left open past midnight as the clocks change, sorting the tables, and undoing an edit. Backups and the Docker image weren't tried.

### Bugs, worst first
The building is the one in TICKET.md's cases, with Kitchen A posted on March 1 for March 18.

1. **A box that's ticked by mistake wipes out a completed check, and clearing it doesn't bring the check back.** (Since fixed.)
   - Input: on March 18, the technician records 1A, 2A and 3A as entered, which completes the check. The manager edits the pipe, ticks 4A and saves. They then edit it again, clear 4A and save that too.
   - Right: the check is complete, since the pipe and its due date are as they were. NOTES.md says that it always holds that "a check is complete exactly when all its apartments were entered on one visit". It lets an addition reopen a check, but its only exception for taking an apartment off is for one "that stayed shut", and none did. The owner may prefer to widen that exception, and warn before the first save.
   - Seen: the edit gave no warning. The pipe's screen then said "Needs a date", above "Mar 18, 2027, All entered", and on April 2 it said "Overdue". Only entering all three homes again can complete it.

2. **A pipe's form can't be saved once an apartment that's ticked in it is removed.** This one is small.
   - Input: in Kitchen A's edit, or in "Add a pipe", the manager ticks 4A and 5A. In another tab, 5A is removed. They go back and save.
   - Right: the form saves the boxes that it shows, or lets the manager clear the one that's in the way.
   - Seen: 5A's box vanished, and each save was refused with "That apartment has been removed.", which names none. Nothing was left to clear. Reloading the page got past it, but nothing says so.

### For the owner to decide
Each of these was seen, and may be deliberate. Those most likely to hurt come first.
- **A mistyped address leaves a tenant with no notice at all.** (Since fixed.) 5A's only tenant was invited eight days earlier and never used the link, which lasts a week. The dialog that posts didn't ask for a paper notice, and the visit said only "Not read yet", as for anyone else. NOTES.md allows this.
- **Moving a visit drops its hours, its message and the tenants' notes.** For a visit from 2:00 to 5:00 PM with the message "Water off", the dialog offered 9:00 AM to 1:00 PM and no message. After a move, "Dog inside" was on neither visit's screen, and nobody was told that it had gone.
- **A visit that has taken place can be moved before it's recorded.** At 3:00 PM on March 18, with every door marked as entered on the technician's unsaved sheet, the manager moved it to March 25. The record was then refused, and the tenants were mailed that the visit of March 18 was canceled. Such a move is only stopped from the next day.
- **The technician isn't warned once a notice's hours are over.** At 9:00 PM, the visit for 9:00 AM to 1:00 PM still said "Today". "Don't enter" only appears the next day.
- **A disabled manager can come back by an invitation that they sent.** (Since fixed.) One invited a second address as a manager, and was then disabled. The link still worked, and made a manager.
- **Posting again for the same day mails no cancellation,** though NOTES.md says that each is mailed. With new hours, the second mail doesn't say that it replaces the first. If the pipe was renamed too, the two read as two visits, while the tenant's screen says that one is canceled.
- **A "Note for the manager" is easy to miss.** After a record with the note "Leak in 2A", there was no sign of it on the overview, the pipe's screen or the list of visits. It's only on that visit's own screen.
- **Nothing prompts the next check.** With none planned, the overview still said "Complete" 800 days later, beside "Thu, Mar 18".
- **A notice's mail has no year.** One that was sent on March 1, 2027 said only "Tuesday, February 29".
- **A posted notice's contact follows Settings,** though NOTES.md says that what a notice says never changes. Clearing it took it off a tenant's notice.
- **A plan forgets which checks were left out** after a reload, or a look at one of its pipes and Back.
