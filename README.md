# Restore Log: backups that belong together

A geology application draws on several databases, which only agree if they're restored to the same day. Here a lead lists the ones that each application needs, and engineers record backups and trial restores. The app shows each application's latest proven recovery day, the days of work that would be lost, and the untested backups that could improve on that. It's a log: it doesn't make or restore backups itself.

Under Places, a lead can say for how many days each place keeps its backups. They then expire by themselves, and each application says until when its recovery day will count, and what it falls back to.

If a backup was recorded at the wrong place, its recorder or a lead can use "Correct place" on its screen. It keeps its trials and its failures, and its last day then goes by the new place. One that has already expired stays expired, so if it does still exist, retire it and record it again.

Expiry trusts the server's clock. If that's fast, backups expire early, and if it's slow or is set back, ones that are gone count again. A change of period also goes by the clock to tell which have already expired, so put the clock right first. If one was saved while it was fast, save it again afterward, so that it reaches the backups that it skipped.

The log doesn't know a trial's hour, so a success that's written up after the day it was run counts as that day's earliest trial. A success that really did follow that day's failure, but was written up late, has to be run again.

[NOTES.md](NOTES.md) has the rules, and the questions that are still open.

## Starting it

    ADMIN_EMAIL=you@example.com ADMIN_PASSWORD='a long password' stet run --watch

Open http://127.0.0.1:8081 and sign in with those. Add the databases, then an application, and invite your team under People. Until mail is set up, each invitation's link is printed where the server runs. The server also starts with no settings, but nobody can sign in until it has an admin. It needs Node 22.15 or later.

## Data from earlier releases

Backups start with no corrections, and places with no period, so nothing expires until a lead gives one. The release before this one can't open the data once a place has been corrected, nor the one before that once a period has been saved, so take a backup first.

A trial that was saved before trials had a day of recording counts as recorded on the day that it was saved in UTC, or on the day that it first gave if that's later. One that had already been corrected to a still later day keeps that day, and two people who already had one name keep it. Late write-ups that are already saved follow the rule above, so a recovery day may go back when you upgrade. A release from before then can't open the data once this one has saved a trial.

## What's proved

The proofs take Stet's store on trust, and say nothing of a call that panics.

### How the log may change
`stet prove` shows these for every mutation, including any that's added later. They're about changes, and not about rows that an earlier release saved.
- Nobody can change a colleague's trial. No trial is deleted, and a correction keeps what it said before. No change takes a trial past 20 corrections.
- Backups are recorded, corrected and retired, trials recorded and withdrawn, and periods changed, under one's own account.
- No change gives someone a name that reads the same as another person's. Which spellings read the same is only tested.
- A trial's day of recording is the team's day when it's first recorded, and nothing changes it. No change dates a trial after that day.
- A new backup isn't retired, corrected or expired, a new trial has no corrections and isn't withdrawn, and a retired or expired backup takes no new trials.
- A backup is only ever given the last day that its place's period makes it, or none if there's no period. One whose place is corrected is given that place's, unless it has expired. One that has expired keeps its last day, and no change of zone brings it back.
- No change dates a backup or a trial after today, or moves to a time zone where one would be. No trial is dated before its backup. Working out today's date from the zone is only tested, and nothing stops the server's clock from being set back.
- No backup is deleted or rewritten, apart from its place and its last day, and only its recorder, a lead or an admin can retire it or correct its place.
- A change of a backup's place keeps every place that it had before, with who changed it and when. It changes no trial, and never the backup's database, day or recorder. No retired backup is corrected, and none more than 20 times.
- Only a lead or an admin can change the databases, the applications, the periods or the time zone, or set or remove someone else's name. A database that's needed, or has backups, isn't removed.

### What the server sends
It shows these for any saved log, on the team's day by the server's clock. src/brief.stet says what each term means. The proofs end at a query's result, so putting that on the screen is only tested.
- A backup is proven exactly when it isn't retired or expired, and its latest trial that hasn't been withdrawn worked. That includes the failures of its retired records, which are those at its place or linked to it by a correction, so recording it afresh at the same place sheds none. The latest goes by the day that each trial gives, which its author may correct. Of one day's trials, successes that were written up late come first, and otherwise they go by their ids. That a later trial gets a later id, and which spellings are the same place, are only tested.
- So a failure is only overtaken by a success from a later day, or one from its day that has a later id and wasn't written up late. A change of zone can do nothing to a standing but expire it, by moving to a later day.
- The recovery day is the latest day on which every needed database has a proven backup, and there's none only if no day has that. The overview has every application.
- No expired backup makes a day count, or is offered to restore or test.
- If the log stays as it is, the recovery day stays the same through exactly the day given, and on the next is the fallback that's given. If no day is given, it stays the same for ever.
- The backups to restore are exactly the needed databases' proven ones from that day. Each has its own database, day, place and last day, and is marked exactly when it has a failure on record. How many failures is only tested. A database's backups to restore or test are also flagged exactly when any copy from that day has ever failed, even a retired one.
- The suggested backups are exactly those that could improve the recovery day, under their own days, the latest first. A day is only left out if there are 30 later ones. If all of a day's suggestions come to be proven, that day counts.
- In the day-by-day log and the strips, a day is proven exactly when it counts, and untested exactly when trials of untested backups could make it count. Each tile of the log leads to its database's best backup from that day, and is flagged exactly when one of that day's copies has failed. Every application has a strip. Which days and columns are shown, and whether any other day is called failed or missing, are only tested.
- A backup's history has every trial on its record, with what it says, what it said before, whether it's withdrawn and whether it's the latest. Its screen has every application that needs its database, and is right about each one's recovery day, and about whether that rests on the backup or could be improved by it.

Saving a period gives its last day to each of that place's backups that hasn't expired, and changes no other backup and no trial. The recovery days that a lead is told of beforehand are exactly those that it would change, and are right before and after. How many backups would expire, and that nothing is saved if the answer has changed since, are only tested.

Correcting a backup's place changes no other backup's record, and only expires it if the call says that this was accepted. Every trial on its record stays there, and it isn't proven afterward unless it was before. Each record whose failure it had is linked to both places, and no change removes a link. Its screen is sent every place that it had before, with the time. The name beside each, the warning that it would expire, and that nothing else is linked are only tested.

The page works out the loss, with code that's proved too. The work lost is the number of days since the recovery day, or unknown if that day is in the future. An application is within its target exactly when it has a recovery day that has come, and can afford that many. It's expiring exactly when that day stops counting at most 3 days from today. Counting and ordering those that need attention is only tested.

## What's checked at run time

- The store refuses a second database or application of the same name, and a backup that's in the log twice, whatever the capitals. Refusing one that differs only in its spacing or in invisible characters is up to the mutations, and is only tested.
- The rules on how the log may change are also checked on every change. When a release changes the invariants, it checks them on all of the saved rows before it starts.
- A query panics, and gives no answer, if a database that it needs isn't in the log.

## What's only tested

- That the mutations accept what they should and save what was sent, and what their refusals say.
- That visitors and people who have left see nothing, and that engineers don't see email addresses. The whole team shares the log, so its rows have no owners and don't use `Private`. It's one private field, which src/access.stet hands out only for a signed-in user.
- Who may invite and disable people, and give roles.
- Every screen, "Test next", the order of a backup's history and its note on a late success, the searches, the list of places and how each is spelled, each database's latest backups, and that open pages follow when the day turns.
- Two plain models, against the real server. src/model.tests tries generated histories of one application. src/long_run.tests has three people and three applications, and runs 200 steps in which backups are recorded afresh or have their places corrected, calls are refused, and the needs, the periods, the zone and the day change.
- That data from an earlier release opens with no periods or corrections, and the day of recording that its trials are given (src/earlier_release.tests and src/records.tests).
- People acting at once, screens that are out of date, lost replies, restarts and a clock that goes back. The gate tries only about ten orders of each race, so run `stet test --for 2m src/together.tests` after changing one.
- Five years of nightly backups of twelve databases (test/five_years.py), where each screen's answer took under a tenth of a second. To follow the clock, a page that's in view asks again every two seconds. The overview then reads every backup that hasn't expired, which took about 50 ms with no period, and under 10 ms with one of 30 days. The lists of backups and trials read the whole log.
- Giving a period to a year of those backups (test/a_year_expires.py), which took 0.03 s, and to all five, which took 0.3 s. It rewrites the place's unexpired backups in one change, so the store's limits apply. By hand, 200,000 took 2 s and 400,000 were refused, as were 80,000 at a place with the longest name.
- The largest searches and filters on that log, and thousands of trials or copies of one backup (test/crowded.py). That corrects each pile's place 20 times, to the longest names, and each correction took under a tenth of a second. Nothing limits how many backups or trials someone may record.

The gate is `stet prove --thorough`, and then `stet test --thorough --scripts`.

## Reading the code

Start with src/records.stet and src/rules.stet, which say what's saved and how it may change. src/brief.stet says what the answers should be. src/standing.stet and src/recovery.stet are the calculation, and src/evidence.stet feeds it from the log. src/effect.stet says what a new period would do. Most other files in src/ export what the screens in site/src/ call.

The page uses Stet's look, data tables, dialogs, toasts, tooltips and comboboxes. Databases are picked with checkboxes and not a MultiSelect, since there are few of them and a lead needs to see which were left out. The two-week strips are drawn by hand, as there's no part for charts.

## Putting it online
Stet's pages are experimental. Any admin can demote or disable any other.

For a hosting service, run `stet release --verify --target x86_64-linux-gnu` and then `stet deploy docker`, which adds a Dockerfile and out/backup. Ship everything in out/, and give it these settings. `stet doc DEPLOY BACKUPS` has the rest.
- HOST=0.0.0.0 serves other machines, and PORT is 8080 by default. HOSTS lists the names that people call it by, separated by commas, such as notes.example.com or a router's nas.lan or nas.fritz.box. The server refuses any other, apart from an address or a local name such as localhost.
- STET_BEHIND_PROXY=https says that a proxy in front of it handles TLS. With no proxy, as on a local network, set it to `none`. Passwords and cookies then travel unencrypted.
- DATA is the folder that it saves in, which has to be on a disk that lasts. After the first start, set DATA_THERE=1, so that it won't start empty if that disk is missing. Back it up with `out/backup --from FOLDER --to NEW_FOLDER`, and never with cp.
- ADMIN_EMAIL and ADMIN_PASSWORD add an admin. Use an address that's yours, since its mail can reset the password. If no admin can sign in, a new address adds another, who is called "Admin 2" or the next that's free.
- SMTP is the mail relay's HOST:PORT, and SMTP_LOGIN is user:password@HOST if it needs a login. MAIL_FROM is the sender's address, and SITE_URL is where a mail's links lead.
