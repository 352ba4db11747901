// Trial restores, and the record of them.
import calls { Edit, Seen }
import time { Date }
import server/backend { Tx, User }
import ./brief
import ./inheritance
import ./records { Backup, Correction, Reason, Report, Retraction, Trial, max_corrections }
import ./signatures { Signature, SignedReason }
import ./standing
import ./state { State }

// `is_too_late` marks a success that was written up late, while a failure from its own day decides.
pub data ShownTrial {
  key id: Text,
  report: Report,
  recorded: Signature,
  recorded_on: Date,
  corrections: List<Correction>,
  withdrawal: SignedReason?,
  is_latest: Bool,
  is_too_late: Bool,
  is_inherited: Bool,
  may_change: Bool,
}

// Gives every trial on a backup's record, the latest first.
export query history(user: User, db: State, backup_id: Text) -> List<ShownTrial> {
  claim succeeds == (db.logbook(user).backups.row(backup_id) is not none)

  // A failure stays visible, whatever has happened since.
  claim every id: Text {
    if succeeds
        and db.logbook(user).trials.row(id) is some(trial)
        and db.logbook(user).backups.row(backup_id) is some(backup)
        and brief.is_on_record(db.logbook(user), backup_id, backup, trial) {
      any shown in result {
        shown.id == id
          and shown.report == trial.report
          and shown.corrections == trial.corrections
          and (shown.withdrawal is none) == (trial.withdrawal is none)
          and shown.is_latest == brief.is_latest(db.logbook(user), backup_id, backup, id)
      }
    }
  }

  book = db.logbook(user)
  backup = book.backup(backup_id)
  weighed = inheritance.own_and_inherited_to_weigh(book, backup_id, backup)
  latest = standing.latest(weighed.map(((_, trial)) => copy trial)).map(at => copy weighed[at])
  all = inheritance.own_and_inherited_trials(book, backup_id, backup)
  all.sorted_by(((_, trial)) => trial.rank()).reversed().map(((id, trial)) => {
    could_prove =
      backup.retirement is none and trial.backup_id == backup_id and trial.withdrawal is none
    ShownTrial {
      id,
      report: trial.report,
      recorded: Signature(db, trial.recorded),
      recorded_on: trial.recorded_on,
      corrections: trial.corrections,
      withdrawal: trial.withdrawal.map(withdrawal => SignedReason(db, withdrawal)),
      is_latest: id == latest?.0,
      is_too_late: could_prove and latest is some((_, it)) and is_too_late(trial, it.report),
      is_inherited: trial.backup_id != backup_id,
      may_change: state.trial_refusal(user, trial) is none,
    }
  })
}

fn is_too_late(trial: Trial, latest: Report) -> Bool {
  trial.is_late_success() and latest.outcome is :failed and latest.tried_on == trial.report.tried_on
}

export mutation record(
  user: User,
  edit db: State,
  edit tx: Tx,
  backup_id: Text,
  report: Report,
) -> Text {
  edit book = db.logbook_to_edit(user)
  backup = book.backup(backup_id)
  if backup.retirement is not none {
    fail calls.invalid("This backup has been retired, so it takes no more trials.")
  }

  today = book.today(tx.now)
  if backup.is_expired(today) {
    fail calls.invalid("This backup has expired, so it takes no more trials.")
  }

  check_day(report, backup, today)
  id = tx.new_id()
  book.trials.insert(id, Trial { backup_id, report, recorded: state.stamp(tx), recorded_on: today })
  id
}

export mutation correct(
  user: User,
  edit db: State,
  edit tx: Tx,
  id: Text,
  change: Edit<Report>,
) -> Report {
  edit book = db.logbook_to_edit(user)
  var trial = book.trial_to_change(user, id)
  report = change.over(trial.report)
  if report == trial.report { return report }
  if trial.corrections.size >= max_corrections {
    fail calls.invalid(
      "A trial can only be corrected {max_corrections} times. Withdraw it, and record a new one."
    )
  }

  check_day(report, book.backup(trial.backup_id), book.today(tx.now))
  check_move(trial, report.tried_on)
  trial.corrections.push(Correction { was: trial.report, at: tx.now })
  trial.report = report
  book.trials.put(id, trial)
  report
}

// For a trial that was recorded by mistake, as against the wrong backup.
export mutation withdraw(
  user: User,
  edit db: State,
  edit tx: Tx,
  id: Text,
  seen: Seen<Report>,
  reason: Reason,
) {
  edit book = db.logbook_to_edit(user)
  var trial = book.trial_to_change(user, id)
  seen.check_unchanged(trial.report)
  trial.withdrawal = Retraction { reason, made: state.stamp(tx) }
  book.trials.put(id, trial)
}

fn check_day(report: Report, backup: Backup, today: Date) {
  claim succeeds == (backup.day <= report.tried_on <= today)

  if report.tried_on > today {
    fail calls.invalid("That day hasn't come yet. Today is {today}.", field: "tried_on")
  }

  if report.tried_on < backup.day {
    fail calls.invalid("This backup wasn't made until {backup.day}.", field: "tried_on")
  }
}

// An earlier release may have moved a trial too far, and its notes or outcome can still be put
// right.
fn check_move(trial: Trial, day: Date) {
  claim succeeds == (day == trial.report.tried_on or day <= trial.recorded_on)

  if day != trial.report.tried_on and day > trial.recorded_on {
    fail calls.invalid(
      "This trial was first recorded on {trial.recorded_on}, so it wasn't run after that. If you've tried the restore again, record a new trial.",
      field: "tried_on",
    )
  }
}
