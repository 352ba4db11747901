// One backup, with every trial of it and a form for the next.
import calls { Seen }
import locale
import ../../share/backup_name
import ../../src/backups { InFull, Listed, ShownCorrection }
import ../../src/bearing { Bearing }
import ../../src/calendar
import ../../src/records { Reason }
import ../../src/trials
import ./failure_warning { confirm_failing }
import ./layout { Shell }
import ./marks { PastFailures, StandingBadge }
import ./place_editor { CorrectPlace }
import ./reason_dialog { ReasonDialog }
import ./trial_forms { NewTrial }
import ./trial_history { TrialHistory }

view BackupScreen(id: Text) at "/backups/{id}" in Shell {
  live found = await Server.backups.one(id)
  live history = await Server.trials.history(id)
  live bearings = await Server.bearing.of(id)
  live today = await Server.calendar.today()
  live backup = @found.backup
  live name = backup_name.write(@backup.database, @backup.day)

  <title>{@name}</title>
  <header>
    <hgroup>
      <h1>{@name}</h1>
      <p>"Backup recorded by {@backup.recorded.name} on {locale.date_time(@backup.recorded.at)}"</p>
    </hgroup>
    if @found.may_correct { <CorrectPlace backup={@backup}/> }
    if @found.may_retire {
      <Retire backup={@backup} corrections={@found.corrections.size}/>
    }
  </header>
  <Facts found={@found}/>
  <div class="two-columns">
    <div class="sections">
      <section>
        <h2>"Trial restores"</h2>
        <TrialHistory history={@history} is_expired={@backup.standing is :expired}/>
      </section>
      if not @found.corrections.is_empty() { <Corrections all={@found.corrections}/> }
      if not @bearings.is_empty() { <Bearings all={@bearings}/> }
    </div>
    if @found.retirement is some(retirement) {
      <p class="alert">
        "Retired by {retirement.signature.name} on {locale.date_time(retirement.signature.at)}, so it counts for nothing: {retirement.reason}"
      </p>
    } else if @backup.standing is :expired {
      <p class="alert">
        "This backup has expired, so it counts for nothing and takes no new trials."
      </p>
    } else {
      <NewTrial backup_id={id} today={@today}/>
    }
  </div>
}

view Facts(found: InFull) {
  live backup = found.backup

  <dl class="facts">
    <div>
      <dt>"Standing"</dt>
      <dd>
        <StandingBadge standing={@backup.standing}/>
        <PastFailures standing={@backup.standing} count={@backup.failures}/>
      </dd>
    </div>
    <div><dt>"Kept at"</dt><dd>{@backup.location}</dd></div>
    <div>
      <dt>"Last day"</dt><dd>{@backup.last_day.map(day => locale.date(day)) else "None"}</dd>
    </div>
    if not found.copies.is_empty() {
      <div>
        <dt>"Other copies from that day"</dt>
        for other in found.copies {
          <dd class="copy">
            <a href="/backups/{other.id}">{other.location}</a>
            " "
            <StandingBadge standing={other.standing}/>
            <PastFailures standing={other.standing} count={other.failures}/>
          </dd>
        }
      </div>
    }
  </dl>
}

view Corrections(all: List<ShownCorrection>) {
  <section class="corrections">
    <h2>"Corrections of its place"</h2>
    for i, it in all.reversed() key i {
      <p class="amendment">
        "Changed from “{it.was}” by {it.signature.name} on {locale.date_time(it.signature.at)}"
      </p>
    }
  </section>
}

view Bearings(all: List<Bearing>) {
  <section class="bearings">
    <h2>"Applications that need this database"</h2>
    <ul class="list">
      for it in all {
        <li>
          <div>
            <a href="/applications/{it.application_id}">{it.application}</a>
            <small>
              if it.recovery_day is some(day) {
                "Recovers to {locale.date(day)}"
              } else {
                "No recovery day yet"
              }
            </small>
          </div>
          match it.part {
            :relied_on => <span class="badge is-proven">"Rests on this backup"</span>
            :could_improve => <span class="badge is-untested">"This backup could improve it"</span>
            :no_part => {}
          }
        </li>
      }
    </ul>
  </section>
}

view Retire(backup: Listed, corrections: Int) {
  live decision = calls.deciding_on(backup.standing)
  var is_asking = false

  // This isn't part of the decision, which would take a colleague's correction for the person's own
  // if it came with the answer to a save.
  var seen_corrections = 0

  fn retire(reason: Reason) {
    would_fail = await Server.backups.failing_if_retired(backup.id, reason)
    if not await confirm_failing(would_fail, "Retire anyway") { return }
    await Server.backups.retire(
      backup.id,
      @decision.seen,
      // allow(unchecked-edit): no refresh changes this var
      Seen.of(@seen_corrections),
      would_fail,
      reason,
    ) catch e {
      // They're about to be told that it has changed, and can then try again.
      if e.code == "changed_elsewhere" {
        @seen_corrections = (await Server.backups.one(backup.id)).corrections.size
      }

      fail e
    }

    @is_asking = false
  }

  <button
    on.click={
      @seen_corrections = corrections
      @is_asking = true
    }
  >
    "Retire"
  </button>
  if @is_asking {
    <ReasonDialog
      title="Retire this backup?"
      verb="Retire it"
      on.confirm={await retire(value)}
      on.close={@is_asking = false}
    >
      "It's recorded as kept at “{backup.location}”. "
      "Retire it if it has been deleted, or was recorded by mistake. It will stay in the log with its trials, but won't count toward any recovery day. If it's recorded again, its failures go with it. This can't be undone."
    </ReasonDialog>
  }
}
