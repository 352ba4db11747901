# Reviews

## January 9, 2027, at 2bafaa2

One bug, and it's small. No lost data, panic, or recovery day that breaks the rules was found.

### What was tried
- **In scenes:** corrections of place against failures, retirement, expiry and a colleague's correction; lost replies; Back with a dialog open; a form left open overnight; two leads editing one application; a clock set back across a restart; odd periods, targets, searches and addresses; markup and long names.
- **On the built server:** a stranger and an engineer calling what isn't theirs; 16 callers recording one backup; one call repeated 8 times at once; odd places, days and zones; kills and restarts; an ADMIN_EMAIL that's already a member's; a data file cut short, which it refuses to open.
- **Size:** five years of 30 databases at two places (109,500 backups), with 20 applications. The slowest read took 0.2 s, and a change of period 1 s.

The cases below start on March 1, 2027, with an application that needs Drill holes and Assays.

### Bugs
1. **"Test next" doesn't flag a failure.**
   - **Input:** Drill holes of February 24 is proven. Ann records Assays of February 24 at "NAS", and Bo's trial of it fails. She records another from that day at "Tape". Open the overview.
   - **Right answer:** the backup that's offered is flagged. NOTES.md: "If a copy from that day has failed, even a retired one, the day's tile, the backups to restore or test, and the backup's own screen all flag it." The application's screen does say "another copy has a failure on record".
   - **What it did:** "Assays, Feb 24. At Tape (no last day). Would prove that day for Resource model", with no word of a failure. It's the same if the failed copy is retired. If Bo withdraws his trial, it offers the one at NAS unmarked, where the application's screen says "1 failure on record". The failure does show once "Record trial" is followed.

### For the owner to decide
Each was seen, and NOTES.md or README.md allows it. The first three can show a day as proven after a failure, with no new restore. The failure stays on show.

1. **Moving a failed backup aside gets round its failure.** Bo's trial of Assays at NAS fails on March 1. Ann corrects its place to "Old", doesn't retire it, records Assays at NAS again, and writes up a success dated February 25. The day counts, with the note "another copy has a failure on record". Had she retired the first record, the new one would be failed. And if the move comes just before Bo saves his failure, a new record at NAS inherits nothing even once the old one is retired. Should a failure bear on every place that its backup has had?
2. **An old success can be redated past a colleague's failure.** On March 1, Ann writes up a success of February 25, and Bo a failure of February 26. On March 6 she changes her day to February 27, and the backup is proven. NOTES.md allows that "within a trial's day of recording", which limits the day that she may give, and not when she may do it. Is that what was meant?
3. **A clock that's set back makes expired backups count again.** Also, a backup that's corrected to "Tape" while a fast clock has it expired keeps NAS's last day once the clock is put right, though Tape has no period. README.md only warns of that for a change of period.
4. **One wrong correction can cost a recovery day, unannounced, and correcting it back doesn't help** (open question 2). Assays of February 22 is proven at "NSA". Bo once had a copy at "Tape", which failed later and was retired. Ann picks "Tape" by mistake, and is told nothing. Her backup is failed, and the recovery day goes back to February 10. Both stay so when she puts "NSA" back, until there's a new trial. Should the dialog warn, as it does of expiry?
5. **Retiring one copy can fail another, unannounced.** After the first case in item 1, the screen of the record at "Old" shows nothing resting on it. Retiring it fails the copy at NAS, and the application is left with no recovery day.
6. **A backup that expired at the wrong place can't be saved by a correction** (open question 1). Corrected to "Tape", which has no period, it's still "Expired". The cure is to retire it, which loses its successful trial: the loss that the ticket set out to end.

### Too small to call bugs
- If a place drops off "Places" while a lead has its period's dialog open, the dialog closes, and opens again by itself when the place comes back.
- A dropped place keeps its spelling. After a backup is corrected to "CLOUD" and away again, a new one at "Cloud" is listed under "CLOUD".
- A place whose name is just U+3164, U+2800 or a NUL is accepted, though it looks blank.
