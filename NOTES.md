# Notes

Each subject has one heading. Its rules under **Always** must always hold. Those under **Also** are the others that a user would notice, and that neither SPEC.md nor README.md gives. README.md explains the terms.

## People
**Always**

| | Visitor | Engineer | Lead | Admin |
|-|-|-|-|-|
| See the applications, databases, places, backups and trials | no | yes | yes | yes |
| Record backups and trials | no | yes | yes | yes |
| Correct or withdraw a trial | no | their own | their own | their own |
| Retire a backup, or correct its place | no | one they recorded | any | any |
| Change the databases, the applications, the periods or the time zone | no | no | yes | yes |
| Invite and disable people | no | no | engineers | anyone else |
| Give roles | no | no | no | yes |

- Nobody records, corrects or retires a backup, records or withdraws a trial, or changes a period, under someone else's account.
- Nobody gets an account without an invitation.
- No invitation outlasts its sender's being disabled, or lowered to a role that couldn't send it. That goes by the role that the invitation has then. Enabling or promoting the sender again brings none back, and people who have accepted stay.
- An invitation's sender is whoever last sent it, and not someone who only changed its role.
- No change gives someone another person's name, and nobody who has accepted an invitation is renamed.

**Also**
- An invitation is refused if someone else has its name, even someone who's disabled or hasn't accepted. It can be sent again to the same address, and withdrawing it frees its name.
- Someone who has been disabled keeps their name on their trials, which still count.
- People shows each invitation's role, and its sender if that's known, in full however long its address.

## Databases, applications and places
**Always**
- Every application needs at least one database, and a database can't be removed while it's needed or has backups.

**Also**
- No two databases have the same name, nor two applications.
- Two names, even people's or places', are the same if they differ only in capitals, or in what a page doesn't show, such as a second space or a soft hyphen.
- "Places" lists every place that has a period or a backup, even a retired or expired one. A place keeps its first spelling as backups come and go, unless that's corrected on the first recorded of those that are there.

## Days and the time zone
**Always**
- No backup or trial is given a day that hasn't come by the server's clock, or left in the future by a change of time zone. No trial is dated before its backup.
- A change of time zone changes no backup's standing, except that a move east may expire one. It never brings an expired one back, even if that's retired.

**Also**
- A change of zone that would break either of those rules is refused, until that zone has caught up with the log's last day, and with every expiry.
- A success that a fast clock dated in the future stands until it's corrected or withdrawn, or its backup is retired. A failure from an earlier day is shown, but doesn't decide.
- The time at which something was recorded is shown in the reader's own time zone.

## Backups
**Always**
- No backup is deleted, or given another database, day or recorder. A new one isn't retired or corrected.
- A backup that no longer exists, or was recorded by mistake, can be retired. It then proves nothing, takes no new trials and can't be corrected, but stays in the log with its trials.
- No backup is retired over a correction that the person hasn't seen.

**Also**
- Two backups of one database and day have to be kept at different places, unless one is retired. Recording a second there is refused, and so is correcting one to there, at the field.
- When backups of several databases are recorded together and one is refused, none is saved.
- Retiring a backup takes a reason, and can't be undone.
- A retirement is stopped by a change of the backup's standing, and by any correction that the page hadn't shown when the dialog was opened, even one of spelling or one that was put back. The person is told that it has changed, the dialog shows its present place, and they can try again.

## Trials
**Always**
- No trial is deleted, and a correction keeps what it said before. So a failure stays visible after a later success.
- A new trial has no corrections and isn't withdrawn.
- A trial's *day of recording* is the team's day when it was first recorded, and never changes. No change dates the trial after that day, though a correction that leaves its day alone isn't refused for that.
- The latest trial is one from the latest day. Of that day's, the successes that were *written up late* count as the earliest, and otherwise the order of recording decides. A success is written up late if the day it was run, as it now reads, is before its day of recording. So a failure is only overtaken by a success from a later day, or an on-time one from its day that was recorded after it.

**Also**
- Withdrawing a trial takes a reason, and can't be undone. A trial that has had all of its corrections can still be withdrawn.
- A backup's history is in the order that decides its latest trial. While a failure decides, each late success from that day says why it lost, and that it takes a new trial to prove the backup. A withdrawn trial, or a retired or expired backup, doesn't say that.

## Recovery
**Always**
- A day counts for an application only if every database that it needs has a backup from that very day that isn't retired or expired, and whose latest trial worked. One such copy is enough, even if another failed.
- An application's recovery day is the latest day that counts, and the work lost is the number of days from then to today. If no day counts, the app says so and shows no figure. If a wrong clock has left that day in the future, the loss is unknown, and the application needs attention.
- An untested backup could improve the recovery day if it's from a later day, its database isn't yet proven for that day, and every other needed database has a proven or untested backup from that day. No other backup is suggested.

**Also**
- Changing what an application needs changes its recovery day at once.
- "Test next" takes two days for each application: the latest that untested backups could prove, and the one that needs the fewest trials. Trials that are closest to proving a day come first, and then those that help more applications.
- A backup whose latest trial failed isn't suggested, but can still be tried again.
- If any copy from a day has a failure on record, even a retired or expired copy, that day's tile, the backups to restore or test, and each copy's own screen flag it. "Test next" gives the number of failures of the copy that it leads to, or if that has none, says "another copy has a failure on record".

## Expiry
**Always**
- A backup's *last day* is its own day plus its place's period, and with no period it has none. It's *expired* once the team's today is after that.
- Until a backup has expired, even a retired one, its last day follows any change of the period, and any correction of its place. Once it has expired it keeps its last day, and no change makes it count again or hides its failures.
- No expired backup makes a day count, or is offered to restore or test. Nor is it a database's latest or latest proven backup.
- No backup is recorded that would already be expired, and an expired one takes no new trials. Its old ones can still be corrected or withdrawn.
- If nothing changes, a recovery day counts through exactly the day shown, and then falls back to the one shown. Of a database's proven copies, the longest kept decides. If no day is shown, it never stops counting.

**Also**
- A period is a whole number of days from 1 to 36,500. A place starts with none, and can only be given one while it's listed.
- Before a period is saved, the lead is told how many backups would expire at once, not counting retired ones, and how each recovery day would change. If that or the period changes in the meantime, nothing is saved until they've seen it. Saving the period that a place already has isn't shown as a change.
- If a correction would expire a backup at once, the person is told first, and can cancel.
- An expired backup is marked "Expired", unless it's retired. So is its tile, if no other copy is still kept, and that day then has a backup missing.
- A backup's last day, or that it has none, is on its screen and wherever it's offered to restore or test. "Test next" gives that of the copy that it leads to.
- An application that's "Expiring" needs attention, and has that mark beside the one for its target. The overview counts it once, and puts it before those that need no attention.

## Correcting a place
**Always**
- A correction changes no trial. Every place that the backup had before stays on show, with who changed it and when.

**Also**
- A change of spelling counts toward the limit on corrections. Saving exactly the same text changes nothing, and isn't refused at the limit, where the backup can also still be retired.

## Inherited failures
**Always**
- Neither retiring a backup and recording it again nor correcting its place sheds a failure. A backup inherits the failures of the retired records of its database and day at its place, and they count among its trials. Their successes don't.
- If a backup has a failure on record when it's corrected, each record that has failed is from then on a record at both places. So the backup keeps what it had inherited, and once such a record is retired, a backup at either place inherits from it. One that's put at the wrong place may therefore need a new trial even once it's put back.
- No correction or retirement turns a backup to failed unless the person has accepted that, for that backup.

**Also**
- The person is told each backup that would turn, even an untested one, with its place, and that only a new trial will prove it. They can cancel. If another would turn by the time that they accept, nothing is saved, they're told which, and they can try again. If none would, there's no warning.
- A backup at another place is another copy, and inherits nothing unless a correction has linked the two.

## Search
**Also**
- A backup's name, as any screen writes it, finds it under Backups and its trials under Trials, whatever the database is called. More words after it narrow that down.
- A search goes by its first 20 words, not counting a database's name and comma that it begins with. A filter is refused if it's over 50 KB, which is more than a thousand databases.
