# Notes

## Open questions
There are none.

## Rules that always hold

### Who may do what
| | Visitor | Engineer | Lead | Admin |
|-|-|-|-|-|
| See the applications, databases, places, backups and trials | no | yes | yes | yes |
| Record backups and trials | no | yes | yes | yes |
| Correct or withdraw a trial | no | their own | their own | their own |
| Retire a backup, or correct its place | no | one they recorded | any | any |
| Change the databases, the applications, the periods or the time zone | no | no | yes | yes |
| Invite and disable people | no | no | engineers | anyone else |
| Give roles | no | no | no | yes |

Nobody gets an account without an invitation. No change gives someone another person's name, and nobody who has accepted an invitation is renamed.

### Invitations
- No invitation outlasts its sender's being disabled, or lowered to a role that couldn't send it. That goes by the role that the invitation has then.
- Its sender is whoever last sent it, and not someone who only changed its role.
- Enabling or promoting the sender again brings none back. People who have accepted stay.

### Recovery
- A day counts for an application only if every database that it needs has a backup from that very day that hasn't expired, and whose latest trial worked. One such copy is enough, even if another failed.
- A failure is only overtaken by a success from a later day, or one from its day that was recorded after it and not written up late. A success is *written up late* if the day it was run, as it now reads, is before its day of recording.
- So the latest trial is one from the latest day. Of that day's, successes that were written up late count as the earliest, and otherwise the order of recording decides. Inherited failures count here too.
- A change of time zone changes no backup's standing, except that a move east may expire one.
- An application's recovery day is the latest day that counts. If none does, the app says so, and shows no figure for the work lost.
- The work lost is the number of days from the recovery day to today. If a wrong clock has left that day in the future, the loss is unknown, and the application needs attention.
- An untested backup could improve the recovery day if it's from a later day, its database isn't yet proven for that day, and every other needed database has a proven or untested backup from that day. No other backup is suggested.

### Expiry
- A backup's *last day* is its own day plus its place's period, and with no period it has none. It's *expired* once the team's today is after that.
- No expired backup makes a day count, or is offered to restore or test. Nor is it a database's latest or latest proven backup.
- No change makes an expired record count again, or hides its failures. It keeps its last day whatever becomes of the period or of its place, and no change of zone brings it back, even if it's retired.
- Setting, changing or clearing a period applies to later backups, and to all in the log that haven't expired, even retired ones.
- No backup is recorded that would already be expired, and an expired one takes no new trials. Its old ones can still be corrected or withdrawn.
- If nothing changes, a recovery day counts through exactly the day shown, and then falls back to the one shown. Of a database's proven copies, the longest kept decides. If no day is shown, it never stops counting.

### The log
- Nobody can edit or withdraw a colleague's trial, not even an admin.
- No trial is ever deleted, and a correction keeps what the trial said before. So a failure stays visible after a later success.
- A backup that has been deleted, or was recorded by mistake, can be retired. It then proves nothing, and stays in the log with its trials.
- Retiring a backup and recording it again doesn't shed a failure. With the same database, day and place it's the same backup, and the failures of its retired records count among its trials. Their successes don't.
- Nobody records, corrects or retires a backup, records or withdraws a trial, or changes a period, under someone else's account.
- A new backup isn't retired or corrected, and a new trial has no corrections and isn't withdrawn.
- A trial's day of recording is the team's day when it was first recorded, and never changes.
- No change dates a trial after the day it was first recorded. A correction that leaves the day alone isn't refused for that.
- A retired backup takes no new trials.
- No backup is deleted, or moved to another day or database.
- No backup or trial is given a day that hasn't come by the server's clock, or left in the future by a change of time zone. No trial is dated before its backup.
- Every application needs at least one database, and a database can't be removed while it's needed or has backups.

### Correcting a place, and retiring
- Every place that a backup had before stays on show, with who changed it and when.
- A correction changes no trial, and never a backup's database, day or recorder. A retired backup can't be corrected.
- The backup's last day then goes by the new place's period, unless it had already expired.
- Correcting an expired backup's place doesn't bring it back. It keeps its last day, and if it does still exist, it has to be retired and recorded again.
- A correction leaves no failure behind. The backup keeps those that it had inherited, and inherits those of the retired records at its new place. So one that's put at the wrong place may inherit a failure, and need a new trial even once it's put back.
- If it has a failure on record when it's corrected, each record that has failed is from then on a record of that database and day at both places. So once that's retired, a backup at either place inherits its failures.
- No correction of place or retirement turns a backup to failed unless the person has accepted that, for that backup.
- No backup is retired over a correction that the person hasn't seen.

## Other rules
- "Today" is the day in the team's time zone, which is UTC until a lead chooses another.
- A move west waits: it's refused while the log has a backup or a trial from a day that hasn't begun there, or an expired backup whose last day hasn't ended there, even a retired one.
- A success that a fast clock dated in the future stands until it's corrected or withdrawn, or its backup is retired. A failure from an earlier day is shown, but doesn't decide. The time zone can't be changed until the log's last day has come.
- A lead says how many days of work each application can afford to lose. Losing exactly that many is within the target.
- An application is "Expiring", and needs attention, if its recovery day stops counting at most 3 days from today. That mark goes beside the one for its target. The overview counts it once, and puts it before those that need no attention.
- Changing what an application needs changes its recovery day at once.
- A period is a whole number of days from 1 to 36,500. A place starts with none, and can only be given one while it's listed.
- "Places" lists every place that has a period or a backup, even a retired or expired one. A place keeps its first spelling as backups come and go, unless that's corrected on the first recorded of those that are there.
- Before a period is saved, the lead is told how many backups would expire at once, not counting retired ones, and how each recovery day would change. If that or the period changes in the meantime, nothing is saved until they've seen it. Saving the period that a place already has isn't shown as a change.
- An expired backup is marked "Expired", unless it's retired. So is its tile, if no other copy is still kept, and that day then has a backup missing. Its failures still show, and flag that day's other copies.
- Recording an expired backup again means retiring it first. The new record goes by the place's present period.
- A backup's last day, or that it has none, is on its screen and wherever it's offered to restore or test. "Test next" gives that of the copy that it leads to.
- No two databases have the same name, nor two applications. Names and places are the same if they differ only in capitals, or in what a page doesn't show, such as a second space or a soft hyphen.
- An invitation is refused if someone else has its name, compared in the same way. People who are disabled, or who haven't accepted, hold their names. Withdrawing an invitation frees its name, and it can be sent again to the same address. Two people who already shared a name keep it.
- People shows each invitation's role, and its sender if that's known, in full however long its address.
- An admin who's added from the server's settings is called "Admin", or else the first that's free of "Admin 2", "Admin 3" and so on.
- A backup can't be recorded twice: two of one database and day have to be kept in different places, unless the first is retired.
- A correction is refused at the field if that database has another backup from that day there, unless that one is retired. If it would expire the backup at once, the person is told first, and can cancel.
- Before a correction or a retirement that would turn any backup to "Failed", even an untested one, the person is told each such backup and its place, and that only a new trial will prove it. They can cancel. If another would turn by the time that they accept, nothing is saved, they're told which, and they can try again. If none would, there's no such warning.
- A backup's place can be corrected 20 times, and it can still be retired after that. A change of spelling counts. Saving exactly the same text changes nothing, and isn't refused at the limit.
- A backup at another place is another copy, and inherits nothing unless a correction has linked the two. If a copy from that day has failed, even a retired one, the day's tile, the backups to restore or test, and the backup's own screen all flag it.
- When backups of several databases are recorded together and one is refused, none is saved.
- A correction of a trial, whenever it's made, may overtake a colleague's failure with no new restore: a success can be moved to a later day, up to its day of recording, and a failure can become a success. What the trial said before stays on show.
- A trial's author may correct it 20 times, or withdraw it. Once it has had its 20 corrections, they can still withdraw it, and record another.
- A retirement is stopped by a change of the backup's standing, and by any correction of its place that the page hadn't shown when the dialog was opened, even one of spelling or one that was put back. The person is told that it has changed, the dialog shows its present place, and they can try again.
- Retiring a backup and withdrawing a trial each take a reason, and can't be undone. A withdrawn trial doesn't count.
- An application lists its 30 latest days that untested backups could prove. Earlier ones are marked in its day-by-day log.
- "Test next" takes two of those days for each application: the latest, and the one that needs the fewest trials. Trials that are closest to proving a day come first, and then those that help more applications.
- "Test next" gives the number of failures on record of the copy that it leads to. If that has none and another from that day has, even a retired one, it says "another copy has a failure on record".
- A trial that has ever said it failed is a "failure on record", even once it's corrected or withdrawn.
- Someone who has been disabled keeps their name on their trials, which still count. Nobody can correct those.
- A backup's name, as any screen writes it, finds it under Backups and its trials under Trials, whatever the database is called. More words after it narrow that down.
- A search goes by its first 20 words, not counting a database's name and comma that it begins with. A filter is refused if it's over 50 KB, which is more than a thousand databases.
- The time at which something was recorded is shown in the reader's own time zone.
- A backup's history is in the same order that decides its latest trial. While a failure decides, each late success from that day says why it lost, and that it takes a new trial to prove the backup. A withdrawn trial, or a retired or expired backup, doesn't say that.
- A backup whose latest trial failed isn't suggested, since it isn't untested. It can still be tried again.
