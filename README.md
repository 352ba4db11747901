# Restore Log: backups that belong together

A geology application draws on several databases, such as drill holes and laboratory results, which only agree if they're restored to the same day. Restore Log is a web app that tells a team the latest day to which each application can be recovered, how many days of work that would lose, and which backups to test next to lose fewer.

A lead lists the databases that each application needs. Engineers record each backup, and whether a trial restore of it worked. The app is only a log, and doesn't make or restore backups itself.

## An example

You need Stet, and Node 22.15 or later. Start an empty server from this folder, which saves its log in data/:

    ADMIN_EMAIL=you@example.com ADMIN_PASSWORD='a long password' stet run --watch

When it prints "Open http://127.0.0.1:8081", open that address, and sign in with that email and password. You're an admin, who can do all that leads and engineers can. The dates below are for March 1, 2027, so count back from the date that your Overview shows.

1. Under **Databases**, use **Add a database** to add "Drill holes", and then "Assays".
2. Under **Overview**, press **Add an application**. Call it "Resource model", tick both databases, say that it can afford to lose 3 days, and press **Add**.
3. Press **Record backups**. Leave both databases ticked, set the day to five days ago (February 24), say that they're kept at "NAS", and press **Record**. Do the same for yesterday (February 28).
4. Under **Backups**, open Assays of five days ago, choose **It worked**, and press **Record trial**. Do the same for both backups of Drill holes.
5. Go back to **Overview**, which now reads:

       Resource model    Over target
       Recovers to       Feb 24, 2027
       Would lose        5 days
       Can afford        3 days

       Test next
       Assays, Feb 28
       At NAS (no last day)
       Would prove that day for Resource model

Yesterday doesn't count yet, because nobody has shown that its backup of Assays can be restored. Press **Record trial** beside that one, and record that it worked. The Overview then says that Resource model recovers to yesterday, would lose 1 day, and is within its target.

To bring in your team, invite them under **People**. Until mail is set up, each invitation's link is printed where the server runs.

## What the words mean

- **Today** is the day in the team's time zone, which is UTC until a lead chooses another.
- A backup holds one database's work as of one day, and is kept at one **place**, such as a server or a tape. One from the same day at another place is another **copy**.
- A **trial** is an attempt to restore a backup. Only its author can correct it, or **withdraw** it so that it doesn't count. A trial that has ever said it failed stays on show as a **failure on record**.
- A backup's **standing** goes by its latest trial. It's **proven** if that worked, **failed** if it didn't, and **untested** if there's none. Once it has expired or been retired, that's its standing instead, and it counts for nothing.
- A day **counts** for an application if every database that it needs has a proven backup from that day. Its **recovery day** is the latest such day, and the **work lost** is the number of days since. Its **target** is how many it can afford to lose.
- Under **Places**, a lead can give a place a **period**, which is how many days it keeps a backup. A backup there then has a **last day**, after which it has **expired**. Each application says until when its recovery day will count, and what it then falls back to.
- A backup's recorder or a lead can **retire** it, if it no longer exists or was recorded by mistake. Its record stays in the log, and the backup can be recorded again. If only its place was wrong, they can **correct** that, and it keeps its trials.
- A backup **inherits** the failures of retired records of the same database, day and place, and they count among its own trials. So nobody can be rid of a failure by recording the backup again. Correcting a failed backup's place **links** its record to both places, so that either inherits from it once it's retired.
- A success is **written up late** if it's recorded on a later day than it was run. The log doesn't know a trial's hour, so such a success counts as that day's earliest trial, and can't overtake a failure from the same day.

[NOTES.md](NOTES.md) has the rules in full.

## What's proved

It's proved that, for any log, the server gives each application the right recovery day and the right backups to test. It's also proved that no change deletes a backup or a trial, or alters a colleague's trial. The screens, signing in, invitations and the searches are only tested. The rest of this section says exactly where the line falls.

The proofs take Stet's store on trust, and say nothing of a call that panics, which means that it's stopped by a bug. They also rest on these, which are only tested:
- which spellings are the same name or place
- working out the team's today from its time zone and the server's clock, which may be wrong
- that trials' ids are in the order in which they were recorded

### How the log may change
`stet prove` shows these for every call that changes the log, including any that's added later. They're about changes, and not about rows that an earlier release saved.

**Who may do what**
- Backups are recorded, corrected and retired, trials recorded and withdrawn, and periods changed, under one's own account. Nobody can save someone else as an invitation's sender.
- Nobody can change a colleague's trial.
- Only its recorder, a lead or an admin can retire a backup or correct its place.
- Only a lead or an admin can change the databases, the applications, the periods or the time zone, or set or remove someone else's name.
- Nobody is given another person's name.

**What stays**
- No trial is deleted, and a correction keeps what it said before.
- No backup is deleted, or given another database, day or recorder.
- Correcting a backup's place keeps every place that it had before, with who changed it and when, and changes no trial. A retired backup can't be corrected.
- A database that's needed, or has backups, isn't removed.
- A new backup isn't retired, corrected or expired, and a new trial isn't corrected or withdrawn.
- There's a limit on how often one trial, or one backup's place, is corrected. That the limit is 20 is only tested.

**Days**
- No backup or trial is dated after today, or left in the future by a change of time zone. No trial is dated before its backup.
- Each trial keeps the team's day on which it was first recorded. No change dates the trial after that day.
- When a backup is recorded or corrected, or its last day changes, that day goes by its place's period. With no period it has none.
- The exception is a backup that has expired. It keeps its last day, and no change of zone brings it back.
- A retired or expired backup takes no new trials.

### What the server sends
These hold for any saved log. src/brief.stet states them for the prover. Putting the answers on the screen is only tested, and so is the person's name beside each backup, trial and correction.

**When a backup is proven**
- A backup is proven exactly when it isn't retired or expired, and its latest trial worked. Withdrawn trials don't count.
- It inherits the failures of retired records of its database and day, if they're at its place or a correction has linked them there. So retiring it and recording it again at the same place sheds no failure.
- Nothing is inherited from a record that isn't retired. If a failed backup is corrected to another place, a new record at its old place starts untested.
- The latest trial is one from the latest day. Of that day's, successes that were written up late count as the earliest, and otherwise the order of recording decides.
- So a failure is only overtaken by a success from a later day, or one from its day that was recorded after it and not written up late. This goes by what the trials say now, so correcting a trial can overtake a failure with no new restore.
- A change of zone changes no backup's standing, except that a move east may expire it.

The answers about applications, below, are proved to follow these rules. The standing on a backup's own screen, in the lists of backups and trials, and under Databases comes from the same code, but passing it on is only tested.

**An application**
- Its recovery day is the latest day on which every needed database has a proven backup. It has none only if there's no such day. The overview has every application.
- No expired backup makes a day count, or is offered to restore or test.
- If the log stays as it is, the recovery day counts through exactly the day given, and then falls back to the one given. If no day is given, it never stops counting.
- The backups to restore are exactly the needed databases' proven ones from that day.
- The backups to test are exactly those that could improve the recovery day, by day, the latest first. A day is only left out if there are 30 later ones, and is still marked in the application's day-by-day log. If all of a day's come to be proven, that day counts.
- Each backup to restore or test is sent with its own database, day, place and last day. It's flagged exactly when it or another copy from that day has ever failed, even a retired one. The number of failures is only tested.
- In its day-by-day log, and in its two-week strip on the overview, a day is proven exactly when it counts, and untested exactly when trying its untested backups could make it count. Every application has a strip. Which days and columns are shown, and whether any other day is called failed or missing, are only tested.
- Each tile of that log leads to its database's best backup from that day, and is flagged exactly when one of that day's copies has failed.

**A backup's screen**
- It has each of the backup's own trials and inherited failures: what it says, what it said before, whether it's withdrawn and whether it's the latest. That it has no others is only tested.
- It has every application that needs the database, with its recovery day, and whether that rests on this backup or could be improved by it.
- It has every place that the backup had before, and when that was changed.

### Changing a period
- Saving a period sets the last day of each of that place's backups that hasn't expired. It changes no other backup, and no trial.
- Working out beforehand which recovery days would change, from what and to what, is proved. Showing that to the lead, counting the backups that would expire, and saving nothing if the answer has since changed, are only tested.

### Correcting a place, and retiring
- A correction rewrites no other backup, and only expires this one if the person has accepted that. Warning them and asking is only tested.
- The backup keeps its trials and its inherited failures, and isn't proven afterward unless it was before. A proven one may become failed, by inheriting a failure at its new place.
- Each record whose failure it had at the time is linked to both places for good. Once that record is retired, a backup at either place inherits the failure. That nothing else is linked is only tested.
- No correction or retirement turns any backup to failed, unless the call lists that backup as accepted.
- A backup is only retired if the call gives the number of corrections that it has.
- That the page warns of just the backups that would turn, and only sends what the person has seen and accepted, is only tested.

### The work lost
The page works these out, with code that's proved too. Counting and ordering the applications that need attention is only tested.
- The work lost is the number of days since the recovery day, or unknown if that day is in the future.
- An application is within its target exactly when its recovery day has come, and it can afford to lose that many days.
- It's "Expiring" exactly when its recovery day stops counting at most 3 days from today.

## What's checked at run time

- The store refuses a second database or application of the same name, and a backup that's in the log twice, whatever the capitals. Refusing one that differs only in its spacing or in invisible characters is up to the calls that save it, and is only tested.
- The rules on how the log may change are also checked on every change. When a release changes the rules that every row has to meet, it checks those on all of the saved rows before it starts.
- A query panics, and gives no answer, if a database that it needs isn't in the log.

## What's only tested

- The tests check that each call accepts what it should and saves what was sent, and what its refusals say.
- They check that visitors and people who have left see nothing, and that engineers don't see email addresses.
- They check who may invite and disable people and give roles, and which invitations are then withdrawn. src/invitations.tests compares that with a model, in drawn orders of events. The compiler checks that no other code invites, demotes or disables anyone.
- They open every screen, and src/readme.tests follows the example above. That covers "Test next", the order of a backup's history and its note on a late success, the searches, the list of places and how each is spelled, each database's latest backups, and that open pages follow when the day turns.
- They compare the real server with two plain models. src/model.tests tries generated histories of one application. src/long_run.tests has three people and three applications, and runs 200 steps in which backups are recorded afresh or have their places corrected, calls are refused, and the needs, the periods, the zone and the day change.
- They try people acting at once, screens that are out of date, lost replies, restarts and a clock that goes back. Only about ten orders of each race are tried, so run `stet test --for 2m src/together.tests` after changing one.
- They check that data from an earlier release opens as described under "Upgrading" (src/earlier_release.tests and src/records.tests).
- The scripts in test/ time the built server. With five years of nightly backups of twelve databases, each screen's answer took under a tenth of a second, and giving them all a period took 0.3 s. With thousands of trials or copies of one backup, correcting its place took under a tenth of a second, and retiring it up to 0.15 s.

To check all of this, run `stet prove --thorough`, and then `stet test --thorough --scripts`. A few of the tests need Chromium.

## Known limits

- Expiry trusts the server's clock. If that's fast, backups expire early, and if it's slow or is set back, ones that are gone count again. A change of period or of place also goes by the clock to tell which have already expired, so put the clock right first. If a period was saved while it was fast, save it again afterward, so that it reaches the backups that it skipped.
- A backup that has expired stays expired, even if its place is corrected or the period is made longer. If it does still exist, retire it and record it again. The new record goes by the place's present period, and needs a new trial.
- A success that really did follow that day's failure, but was written up late, has to be run again.
- Correcting a trial, at any time, can overtake a colleague's failure with no new restore. A success can be moved to a later day, up to the day on which it was first recorded, and a failure can become a success. What it said before stays on show.
- Nothing limits how many backups or trials someone may record. The lists of them read the whole log. To follow the clock, a page that's in view asks again every two seconds, and the overview then reads every backup that hasn't expired. With five years of them that took about 50 ms, or under 10 ms with a period of 30 days.
- Saving a period rewrites the place's unexpired backups in one change, so the store's limits apply. By hand, 200,000 took 2 s and 400,000 were refused, as were 80,000 at a place with the longest name.

## Upgrading

Back up the data first. An earlier release can't open it once it has something that's new to that release: an invitation's sender, a corrected place, a period, or the day on which a trial was first recorded.

- An invitation from before senders were saved stays whoever is disabled or demoted. Look through those under People, and delete each one or send it again.
- Backups from before corrections and periods have neither, so nothing expires until a lead gives a place a period.
- A trial from before its day of recording was saved counts as recorded on the day that it was saved in UTC, or on the day that it first gave if that's later. One that had already been corrected to a still later day keeps that day. Some old successes may turn out to have been written up late, so a recovery day may go back.
- Two people who already had one name both keep it.

## Putting it online

Stet's pages are experimental. Any admin can demote or disable any other.

For a hosting service, run `stet release --verify --target x86_64-linux-gnu` and then `stet deploy docker`, which adds a Dockerfile and out/backup. Ship everything in out/, and give it these settings. `stet doc DEPLOY BACKUPS` has the rest.
- HOST=0.0.0.0 serves other machines, and PORT is 8080 by default. HOSTS lists the names that people call it by, separated by commas, such as notes.example.com or a router's nas.lan or nas.fritz.box. The server refuses any other, apart from an address or a local name such as localhost.
- STET_BEHIND_PROXY=https says that a proxy in front of it handles TLS. With no proxy, as on a local network, set it to `none`. Passwords and cookies then travel unencrypted.
- DATA is the folder that it saves in, which has to be on a disk that lasts. After the first start, set DATA_THERE=1, so that it won't start empty if that disk is missing. Back it up with `out/backup --from FOLDER --to NEW_FOLDER`, and never with cp.
- ADMIN_EMAIL and ADMIN_PASSWORD add an admin, without whom nobody can sign in. Use an address that's yours, since its mail can reset the password. If no admin can sign in, a new address adds another. Each is called "Admin", or else the first that's free of "Admin 2", "Admin 3" and so on.
- SMTP is the mail relay's HOST:PORT, and SMTP_LOGIN is user:password@HOST if it needs a login. MAIL_FROM is the sender's address, and SITE_URL is where a mail's links lead.

## Reading the code

[AGENTS.md](AGENTS.md) says what to keep in mind when you change it.

| To see | Read, in src/ |
|-|-|
| What's saved, how it may change, and who may change it | records.stet, state.stet, rules.stet and access.stet |
| What the answers should be | brief.stet |
| How they're worked out | standing.stet and recovery.stet, which evidence.stet feeds from the log |
| How failures are inherited, and which backups a change would turn to failed | inheritance.stet and failing.stet |
| Recording, correcting, retiring and listing backups | backups.stet, and its parts in backups/ |
| Places, their names, and what a new period would do | places.stet, place_names.stet and effect.stet |
| Searching | search.stet and day_words.stet, with ../share/backup_name.stet |
| The helpers that tests share | helpers.tests |

Most other files there export what the screens in site/src/ call. The whole team shares the log, so its rows have no owners and don't use Stet's `Private`. It's one private field, which src/access.stet hands out only for a signed-in user.

The page uses Stet's look, data tables, dialogs, toasts, tooltips and comboboxes. Databases are picked with checkboxes and not a MultiSelect, since there are few of them and a lead needs to see which were left out. The two-week strips are drawn by hand, as there's no part for charts.
