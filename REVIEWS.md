# Reviews

## January 9, 2027, at 2bafaa2

One bug, and it's small. No lost data, panic, or recovery day that breaks the rules was found.

### What was tried
- **In scenes:** corrections of place against failures, retirement, expiry and a colleague's correction; lost replies; Back with a dialog open; a form left open overnight; two leads editing one application; a clock set back across a restart; odd periods, targets, searches and addresses; markup and long names.
- **On the built server:** a stranger and an engineer calling what isn't theirs; 16 callers recording one backup; one call repeated 8 times at once; odd places, days and zones; kills and restarts; an ADMIN_EMAIL that's already a member's; a data file cut short, which it refuses to open.
- **Size:** five years of 30 databases at two places (109,500 backups), with 20 applications. The slowest read took 0.2 s, and a change of period 1 s.

The cases below start on March 1, 2027, with an application that needs Drill holes and Assays.

### Bugs
1. **"Test next" doesn't flag a failure.**
   - **Input:** Drill holes of February 24 is proven. Ann records Assays of February 24 at "NAS", and Bo's trial of it fails. She records another from that day at "Tape". Open the overview.
   - **Right answer:** the backup that's offered is flagged. NOTES.md: "If a copy from that day has failed, even a retired one, the day's tile, the backups to restore or test, and the backup's own screen all flag it." The application's screen does say "another copy has a failure on record".
   - **What it did:** "Assays, Feb 24. At Tape (no last day). Would prove that day for Resource model", with no word of a failure. It's the same if the failed copy is retired. If Bo withdraws his trial, it offers the one at NAS unmarked, where the application's screen says "1 failure on record". The failure does show once "Record trial" is followed.

### For the owner to decide
Each was seen, and NOTES.md or README.md allows it. The first three can show a day as proven after a failure, with no new restore. The failure stays on show.

1. **Moving a failed backup aside gets round its failure.** Bo's trial of Assays at NAS fails on March 1. Ann corrects its place to "Old", doesn't retire it, records Assays at NAS again, and writes up a success dated February 25. The day counts, with the note "another copy has a failure on record". Had she retired the first record, the new one would be failed. And if the move comes just before Bo saves his failure, a new record at NAS inherits nothing even once the old one is retired. Should a failure bear on every place that its backup has had?
2. **An old success can be redated past a colleague's failure.** On March 1, Ann writes up a success of February 25, and Bo a failure of February 26. On March 6 she changes her day to February 27, and the backup is proven. NOTES.md allows that "within a trial's day of recording", which limits the day that she may give, and not when she may do it. Is that what was meant?
3. **A clock that's set back makes expired backups count again.** Also, a backup that's corrected to "Tape" while a fast clock has it expired keeps NAS's last day once the clock is put right, though Tape has no period. README.md only warns of that for a change of period.
4. **One wrong correction can cost a recovery day, unannounced, and correcting it back doesn't help** (open question 2). Assays of February 22 is proven at "NSA". Bo once had a copy at "Tape", which failed later and was retired. Ann picks "Tape" by mistake, and is told nothing. Her backup is failed, and the recovery day goes back to February 10. Both stay so when she puts "NSA" back, until there's a new trial. Should the dialog warn, as it does of expiry?
5. **Retiring one copy can fail another, unannounced.** After the first case in item 1, the screen of the record at "Old" shows nothing resting on it. Retiring it fails the copy at NAS, and the application is left with no recovery day.
6. **A backup that expired at the wrong place can't be saved by a correction** (open question 1). Corrected to "Tape", which has no period, it's still "Expired". The cure is to retire it, which loses its successful trial: the loss that the ticket set out to end.

### Too small to call bugs
- If a place drops off "Places" while a lead has its period's dialog open, the dialog closes, and opens again by itself when the place comes back.
- A dropped place keeps its spelling. After a backup is corrected to "CLOUD" and away again, a new one at "Cloud" is listed under "CLOUD".
- A place whose name is just U+3164, U+2800 or a NUL is accepted, though it looks blank.

## January 9, 2027, at b68caa4

A second look at the same code, where the review above didn't go. One more bug, also small. No lost data, panic, or recovery day that breaks the rules was found.

### What was tried
- **Accounts:** invitations that have expired, or whose sender or invitee is disabled; odd addresses; being demoted or disabled with a page open; a session that ends mid-form, and a colleague who then signs in; mail that's down or half set up.
- **Pages:** searching for what a row shows; sorting and paging 60 databases; the zone picker; ten minutes offline; a reload mid-form, and after a lost reply; a colleague's change under an open dialog; a browser in another language and zone; a two-digit year.
- **In Chromium:** pictures of the eight main screens at 1,280 and 390 pixels wide, with twelve databases and long places, and up to 720 random steps as a lead.
- **Earlier releases:** four were built from the history, and each wrote a log that this one read the same. Each refused to open, and lost nothing, once the log had a period or a correction that it couldn't keep. A second server on the same data didn't start.
- **Load:** five years of twelve databases, with a trial of every backup (21,900) and 1,825 places. With 30 callers asking every two seconds while trials were recorded, the slowest answer took 0.1 s.
- **Not tried:** `out/backup`, since `stet deploy docker` needs a tool that wasn't installed.

The cases below start as TICKET.md's do.

### Bugs
1. **Searching for a backup by the name that the app gives it finds nothing.**
   - **Input:** Bo's trial of Assays of February 22 fails. Under Trials, two rows now read "Assays, Feb 22, 2027", as does the heading of the backup's screen. Search for that text.
   - **Right answer:** those two trials, since it's exactly what their rows show. Someone who pastes a backup's name is otherwise led to think that it has no trials, and so no failure.
   - **What it did:** "No results". "Assays Feb 22, 2027", without the first comma, finds both. Under Backups, "Assays, Feb 22" also finds nothing, and that's how "Test next" writes a name.

### For the owner to decide
Each was seen, and nothing in NOTES.md or README.md rules it out.

1. **A backup can be retired over a correction that's just been made.** Lena opens "Retire" on Assays of February 22, because there's no such place as "NSA". While she types her reason, Ann corrects it to "NAS". Ten seconds later Lena presses "Retire it", and isn't stopped. That can't be undone: the successful trial no longer counts, and the recovery day goes back to February 10. Had a trial changed its standing in the meantime, she would have been stopped. Should a change of place stop her too?
2. **Disabling an admin leaves their invitations working.** Eve, an admin, invites a second address of her own as an admin, and is then disabled. Two days later she follows the link, signs in, disables the first admin and enables herself. People lists the invitation, but not who sent it. Should disabling someone end the invitations that they sent?

### Too small to call bugs
- People cuts off the role, "invited" and "disabled" when the address is long. At 1,280 pixels an admin sees none of them for an invitation to catherine.nguyen@westernminerals.example, and on a phone even ann@example.com's role is hidden.
- A long database name with no spaces, such as "Block_model_production_archive_2027_north_pit_extension_v2", is drawn over the place in the backups to restore and to test.
- The search under Backups doesn't look at "Recorded by", though the one under Trials does look at "By".
- If a lead removes a database that's ticked in an open "Record backups", its box goes but it stays chosen, so the form is refused with "That database has been removed."
- The zone picker finds nothing for "Perth" with a space before or after it.
