# Restore Log: backups that belong together

A geology application draws on several databases, which only agree if they're restored to the same day. Here a lead lists the ones that each application needs, and engineers record backups and trial restores. The app shows each application's latest proven recovery day, the days of work that would be lost, and the untested backups that could improve on that. It's a log: it doesn't make or restore backups itself.

Under Places, a lead can say for how many days each place keeps its backups. They then expire by themselves, and each application says until when its recovery day will count, and what it falls back to.

If a backup was recorded at the wrong place, its recorder or a lead can use "Correct place" on its screen. It keeps its trials and its failures, and its last day then goes by the new place. One that has already expired stays expired, so if it does still exist, retire it and record it again.

A backup inherits the failures of retired records that were kept where it is. So a correction or a retirement can turn one to "Failed", and the person is then asked first.

Disabling someone withdraws the invitations of theirs that haven't been accepted, and lowering their role withdraws those that they could no longer send.

Expiry trusts the server's clock. If that's fast, backups expire early, and if it's slow or is set back, ones that are gone count again. A change of period also goes by the clock to tell which have already expired, so put the clock right first. If one was saved while it was fast, save it again afterward, so that it reaches the backups that it skipped.

The log doesn't know a trial's hour, so a success that's written up after the day it was run counts as that day's earliest trial. A success that really did follow that day's failure, but was written up late, has to be run again.

[NOTES.md](NOTES.md) has the rules.

## Starting it

    ADMIN_EMAIL=you@example.com ADMIN_PASSWORD='a long password' stet run --watch

Open http://127.0.0.1:8081 and sign in with those. Add the databases, then an application, and invite your team under People. Until mail is set up, each invitation's link is printed where the server runs. The server also starts with no settings, but nobody can sign in until it has an admin. It needs Node 22.15 or later.

## Data from earlier releases

An invitation that an earlier release saved has no known sender, so it stays whoever is disabled or demoted. Look through those under People, and delete each one or send it again.

Backups start with no corrections, and places with no period, so nothing expires until a lead gives one. The release before this one can't open the data once an invitation has been sent, nor earlier ones once a place has been corrected or a period saved, so take a backup first.

A trial that was saved before trials had a day of recording counts as recorded on the day that it was saved in UTC, or on the day that it first gave if that's later. One that had already been corrected to a still later day keeps that day, and two people who already had one name keep it. Late write-ups that are already saved follow the rule above, so a recovery day may go back when you upgrade. A release from before then can't open the data once this one has saved a trial.

## What's proved

The proofs take Stet's store on trust, and say nothing of a call that panics. They also rest on these, which are only tested:
- which spellings are the same name or place
- working out the team's today from its time zone and the server's clock, which may be wrong
- that trials' ids are in the order in which they were recorded

### How the log may change
`stet prove` shows these for every mutation, including any that's added later. They're about changes, and not about rows that an earlier release saved.

**Who may do what**
- Backups are recorded, corrected and retired, trials recorded and withdrawn, and periods changed, under one's own account. Nobody can save someone else as an invitation's sender.
- Nobody can change a colleague's trial.
- Only its recorder, a lead or an admin can retire a backup or correct its place.
- Only a lead or an admin can change the databases, the applications, the periods or the time zone, or set or remove someone else's name.
- Nobody is given another person's name.

**What stays**
- No trial is deleted, and a correction keeps what it said before.
- No backup is deleted, or given another database, day or recorder.
- Correcting a backup's place keeps every place that it had before, with who changed it and when, and changes no trial. A retired backup can't be corrected.
- A database that's needed, or has backups, isn't removed.
- A new backup isn't retired, corrected or expired, and a new trial isn't corrected or withdrawn.
- No trial or backup is corrected past the limit. That the limit is 20 is only tested.

**Days**
- No backup or trial is dated after today, or left in the future by a change of time zone. No trial is dated before its backup.
- A trial's day of recording is the team's day when it's first recorded, and never changes. No change dates the trial after that day.
- When a backup is recorded or corrected, or its last day changes, that day goes by its place's period. With no period it has none.
- The exception is a backup that has expired. It keeps its last day, and no change of zone brings it back.
- A retired or expired backup takes no new trials.

### What the server sends
These hold for any saved log. src/brief.stet says what each term means. Putting the answers on the screen is only tested, and so is the person's name beside each backup, trial and correction.

**When a backup is proven**
- A backup is proven exactly when it isn't retired or expired, and its latest trial worked. Withdrawn trials don't count.
- It inherits the failures of retired records of its database and day, if they're at its place or a correction has linked them there. So retiring it and recording it again at the same place sheds no failure.
- Nothing is inherited from a record that isn't retired. If a failed backup is corrected to another place, a new record at its old place starts untested.
- The latest trial is one from the latest day. Of that day's, successes that were written up late count as the earliest, and otherwise the order of recording decides.
- So a failure is only overtaken by a success from a later day, or one from its day that was recorded after it and not written up late. This goes by what the trials say now, so correcting a trial can overtake a failure with no new restore.
- A change of zone changes no backup's standing, except that a move east may expire it.

The answers about applications, below, are proved to follow these rules. The standing on a backup's own screen, in the lists of backups and trials, and under Databases comes from the same code, but passing it on is only tested.

**An application**
- Its recovery day is the latest day on which every needed database has a proven backup. It has none only if there's no such day. The overview has every application.
- No expired backup makes a day count, or is offered to restore or test.
- If the log stays as it is, the recovery day counts through exactly the day given, and then falls back to the one given. If no day is given, it never stops counting.
- The backups to restore are exactly the needed databases' proven ones from that day.
- The backups to test are exactly those that could improve the recovery day, by day, the latest first. A day is only left out if there are 30 later ones. If all of a day's come to be proven, that day counts.
- Each backup to restore or test is sent with its own database, day, place and last day. It's flagged exactly when it or another copy from that day has ever failed, even a retired one. The number of failures is only tested.
- In the day-by-day log and the overview's strips, a day is proven exactly when it counts, and untested exactly when trying its untested backups could make it count. Every application has a strip. Which days and columns are shown, and whether any other day is called failed or missing, are only tested.
- Each tile of that log leads to its database's best backup from that day, and is flagged exactly when one of that day's copies has failed.

**A backup's screen**
- It has each of the backup's own trials and inherited failures: what it says, what it said before, whether it's withdrawn and whether it's the latest. That it has no others is only tested.
- It has every application that needs the database, with its recovery day, and whether that rests on this backup or could be improved by it.
- It has every place that the backup had before, and when that was changed.

### Changing a period
- Saving a period sets the last day of each of that place's backups that hasn't expired. It changes no other backup, and no trial.
- Working out beforehand which recovery days would change, from what and to what, is proved. Showing that to the lead, counting the backups that would expire, and saving nothing if the answer has since changed, are only tested.

### Correcting a place, and retiring
- A correction rewrites no other backup, and only expires this one if the person has accepted that. Warning them and asking is only tested.
- The backup keeps its trials and its inherited failures, and isn't proven afterward unless it was before. A proven one may become failed, by inheriting a failure at its new place.
- Each record whose failure it had at the time is linked to both places for good. Once that record is retired, a backup at either place inherits the failure. That nothing else is linked is only tested.
- No correction or retirement turns any backup to failed, unless the call lists that backup as accepted.
- A backup is only retired if the call gives the number of corrections that it has.
- That the page warns of just the backups that would turn, and only sends what the person has seen and accepted, is only tested.

### The work lost
The page works these out, with code that's proved too. Counting and ordering the applications that need attention is only tested.
- The work lost is the number of days since the recovery day, or unknown if that day is in the future.
- An application is within its target exactly when its recovery day has come, and it can afford to lose that many days.
- It's expiring exactly when its recovery day stops counting at most 3 days from today.

## What's checked at run time

- The store refuses a second database or application of the same name, and a backup that's in the log twice, whatever the capitals. Refusing one that differs only in its spacing or in invisible characters is up to the mutations, and is only tested.
- The rules on how the log may change are also checked on every change. When a release changes the invariants, it checks them on all of the saved rows before it starts.
- A query panics, and gives no answer, if a database that it needs isn't in the log.

## What's only tested

- That the mutations accept what they should and save what was sent, and what their refusals say.
- That visitors and people who have left see nothing, and that engineers don't see email addresses. The whole team shares the log, so its rows have no owners and don't use `Private`. It's one private field, which src/access.stet hands out only for a signed-in user.
- Who may invite and disable people, and give roles, and which invitations are then withdrawn. src/invitations.tests compares that with a model, in drawn orders of events. The compiler checks that no other code invites, demotes or disables anyone.
- Every screen, "Test next", the order of a backup's history and its note on a late success, the searches, the list of places and how each is spelled, each database's latest backups, and that open pages follow when the day turns.
- Two plain models, against the real server. src/model.tests tries generated histories of one application. src/long_run.tests has three people and three applications, and runs 200 steps in which backups are recorded afresh or have their places corrected, calls are refused, and the needs, the periods, the zone and the day change.
- That data from an earlier release opens with no periods, corrections or senders, and the day of recording that its trials are given (src/earlier_release.tests and src/records.tests).
- People acting at once, screens that are out of date, lost replies, restarts and a clock that goes back. The gate tries only about ten orders of each race, so run `stet test --for 2m src/together.tests` after changing one.
- Five years of nightly backups of twelve databases (test/five_years.py), where each screen's answer took under a tenth of a second. To follow the clock, a page that's in view asks again every two seconds. The overview then reads every backup that hasn't expired, which took about 50 ms with no period, and under 10 ms with one of 30 days. The lists of backups and trials read the whole log.
- Giving a period to a year of those backups (test/a_year_expires.py), which took 0.03 s, and to all five, which took 0.3 s. It rewrites the place's unexpired backups in one change, so the store's limits apply. By hand, 200,000 took 2 s and 400,000 were refused, as were 80,000 at a place with the longest name.
- The largest searches and filters on that log, and thousands of trials or copies of one backup (test/crowded.py). That corrects each pile's place 20 times, to the longest names, and each correction took under a tenth of a second. It then retires each onto a copy at every one of those places, which took up to 0.15 s. Nothing limits how many backups or trials someone may record.

The gate is `stet prove --thorough`, and then `stet test --thorough --scripts`. Two tests of layout need Chromium.

## Reading the code

Start with src/records.stet and src/rules.stet, which say what's saved and how it may change. src/brief.stet says what the answers should be. src/standing.stet and src/recovery.stet are the calculation, and src/evidence.stet feeds it from the log. src/effect.stet says what a new period would do, and src/failing.stet which backups a correction or a retirement would turn to failed. Most other files in src/ export what the screens in site/src/ call.

The page uses Stet's look, data tables, dialogs, toasts, tooltips and comboboxes. Databases are picked with checkboxes and not a MultiSelect, since there are few of them and a lead needs to see which were left out. The two-week strips are drawn by hand, as there's no part for charts.

## Putting it online
Stet's pages are experimental. Any admin can demote or disable any other.

For a hosting service, run `stet release --verify --target x86_64-linux-gnu` and then `stet deploy docker`, which adds a Dockerfile and out/backup. Ship everything in out/, and give it these settings. `stet doc DEPLOY BACKUPS` has the rest.
- HOST=0.0.0.0 serves other machines, and PORT is 8080 by default. HOSTS lists the names that people call it by, separated by commas, such as notes.example.com or a router's nas.lan or nas.fritz.box. The server refuses any other, apart from an address or a local name such as localhost.
- STET_BEHIND_PROXY=https says that a proxy in front of it handles TLS. With no proxy, as on a local network, set it to `none`. Passwords and cookies then travel unencrypted.
- DATA is the folder that it saves in, which has to be on a disk that lasts. After the first start, set DATA_THERE=1, so that it won't start empty if that disk is missing. Back it up with `out/backup --from FOLDER --to NEW_FOLDER`, and never with cp.
- ADMIN_EMAIL and ADMIN_PASSWORD add an admin. Use an address that's yours, since its mail can reset the password. If no admin can sign in, a new address adds another, who is called "Admin 2" or the next that's free.
- SMTP is the mail relay's HOST:PORT, and SMTP_LOGIN is user:password@HOST if it needs a login. MAIL_FROM is the sender's address, and SITE_URL is where a mail's links lead.
