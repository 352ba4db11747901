// One backup, with every trial of it and a form for the next.
import locale
import ../../src/backups
import ../../src/calendar
import ../../src/trials
import ./layout { Shell }
import ./marks { PastFailures, StandingBadge }
import ./trial_forms { NewTrial }
import ./trial_history { TrialHistory }

view BackupScreen(id: Text) at "/backups/{id}" in Shell {
  live backup = await Server.backups.one(id)
  live history = await Server.trials.history(id)
  live today = await Server.calendar.today()
  live name = "{@backup.database}, {locale.date(@backup.day)}"

  <title>{@name}</title>
  <header>
    <hgroup>
      <h1>{@name}</h1>
      <p>"Recorded by {@backup.recorded.name} on {locale.date_time(@backup.recorded.at)}"</p>
    </hgroup>
  </header>
  <dl class="facts">
    <div>
      <dt>"Standing"</dt>
      <dd>
        <StandingBadge standing={@backup.standing}/>
        <PastFailures standing={@backup.standing} count={@backup.failures}/>
      </dd>
    </div>
    <div><dt>"Kept at"</dt><dd><code>{@backup.location}</code></dd></div>
  </dl>
  <div class="two-columns">
    <section>
      <h2>"Trial restores"</h2>
      <TrialHistory history={@history}/>
    </section>
    <NewTrial backup_id={id} today={@today}/>
  </div>
}
