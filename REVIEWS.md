# Reviews

## January 9, 2027, of 4b336e1
Tried on the built server, with a stand-in mail relay: a stranger, a tenant and a technician on a manager's calls; twelve copies of one edit at once; a restart; control characters and 500 emoji in a message; due dates in the years 0 and 9999; every time zone; and a relay that's slow, defers or refuses. With 1,000 apartments and 200 pipes, a plan of 14,000 notices was posted in 0.7 seconds, and no call that was timed took longer.

Tried on the page: two managers in one edit, an edit whose replies are all lost, a reload and a change of floor in a half-filled sheet, printing, a neighbor's mark beside a tenant's open screen, and 300 random steps. Adding an apartment to a posted visit held up throughout. The four bugs are elsewhere.

### Bugs, worst first
The building is the one in TICKET.md's cases, with Kitchen A posted on March 1 for March 18, unless it says otherwise.

1. **With a slow relay, a tenant's last mail can call off an entry that's still coming.**
   - Input: on the built server, a visit is posted for January 19. The manager cancels it, and posts it again for the same day 10 seconds later. The relay takes 20 seconds to accept the cancellation, and accepts the new notice at once.
   - Right: the tenant's last mail about that day says that they'll be entered. NOTES.md has a cancellation name any visit that's still coming that day, and someone who goes by their mail won't expect the technician.
   - Seen: the relay accepted "Notice of entry on Tuesday, January 19", and then "Canceled: entry on Tuesday, January 19". Nothing followed, and the tenant's notice was still coming.

2. **The People screen gives notices with no warning about UTC.**
   - Input: no zone has been chosen. At 21:02 UTC on March 15, the manager opens People, edits a tenant who has no apartment, picks 1A and saves. They also invite someone to 2A.
   - Right: the warning is shown. NOTES.md says that it always holds that no manager is shown "an edit that gives notices" without a chosen zone or that warning. Its later list of the screens that warn leaves these two out, so the owner may prefer to narrow the rule.
   - Seen: "UTC" is nowhere on the page with either dialog open, though it's in the pipe's edit at that moment. Both tenants were mailed, and the first one's notice is for March 18, dated March 15. In Auckland it was already March 16, so that's one whole day of notice and not two.

3. **A visit that was just recorded can vanish from the technician's screen.**
   - Input: on March 1, 15 other pipes are posted for March 25 and moved to March 26. On March 18, the technician records Kitchen A and opens Visits.
   - Right: Kitchen A is under "Recorded or canceled lately", since nothing was recorded or canceled more lately.
   - Seen: that list has only the 15 visits that were moved 17 days before, and Kitchen A is nowhere on the screen. The technician has no other link to it.

4. **After a visit, a tenant can be told that its notice was canceled.**
   - Input: Kitchen A is posted again for the same day, March 18. On that day, the technician records every door as entered, and the tenant of 1A looks at their screen.
   - Right: no cancellation at the top, as there was none a minute before the record. The visit took place.
   - Seen: "The notice for Kitchen A on Thursday, March 18, 9:00 AM to 1:00 PM, has been canceled." appears at the top, while "Earlier notices" says "Your apartment was entered".

### For the owner to decide
Each of these was seen, and may be deliberate.
- **Nobody tells a paper tenant of a cancellation.** With 5A on the visit, the dialog says "Its tenants will be told", and neither it nor the screen after it mentions paper. Someone in 5A would wait in for nothing.
- **A full mailbox loses a notice's mail for good.** After one "552 5.2.2 Mailbox full", the mail was given up, which only the log says. A deferral or a sending limit was retried five minutes later.
- **A move by mistake can't be undone close to a visit.** A tenant who's moved out on March 16 loses their notice and their note, and can't be moved back in until the visit is moved or over, though they'd had notice since March 1.
- **A tenant who moves off the pipe gets no mail.** Their last mail still says that their apartment will be entered, and they aren't mailed if the visit is then canceled.
- **A new tenant's marked day doesn't stop their move,** though it stops their apartment from joining a visit. The manager is alerted, and the notice stands.
- **A visit can be coming with less than the building's notice.** At 01:00 UTC on March 19, a period of 30 days and then the zone America/Los_Angeles were both saved. The visit of March 18 was coming again, with 16 days of notice.
- **Renumbering an apartment rewrites earlier records.** After 2A stayed shut, it was renumbered, and 3A became 2A. The record then said that 2A was entered.
- **The edit offers an addition that it will refuse.** On March 19, with the visit not yet recorded, it says that 5A joins the visit of March 18, and to "give them a paper notice today".
