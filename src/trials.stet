// Trial restores, and the record of them.
import calls
import fields
import time { Date }
import server/backend { Tx, User }
import ./account
import ./records { Backup, Report, Stamp, Trial }
import ./standing
import ./state { Logbook, State }

// A Stamp as the page shows it.
pub data Signature { name: Text, at: Moment }

pub Signature is fields.Fields

pub fn Signature.new(db: State, stamp: Stamp) -> Signature {
  Signature { name: account.name_of(db, stamp.user_id), at: stamp.at }
}

pub data ShownTrial { key id: Text, report: Report, recorded: Signature, is_latest: Bool }

// Gives every trial of a backup, the latest first.
export query history(user: User, db: State, backup_id: Text) -> List<ShownTrial> {
  book = db.logbook(user)
  rows = book.trials.all_with_key(it => it.backup, backup_id).to_list()
  latest = standing.latest(book.trials_of(backup_id))
  var shown = List<ShownTrial>()
  for i, (id, trial) in rows {
    recorded = Signature(db, trial.recorded)
    shown.push(ShownTrial { id, report: trial.report, recorded, is_latest: i == latest })
  }

  shown.sorted_by(trial => trial.report.tried_on).reversed()
}

export mutation record(
  user: User,
  edit db: State,
  edit tx: Tx,
  backup_id: Text,
  report: Report,
) -> Text {
  edit book = db.logbook_to_edit(user)
  check_day(report, book.backup(backup_id), book.today(tx.now))
  id = tx.new_id()
  book.trials.insert(id, Trial { backup_id, report, recorded: state.stamp(tx) })
  id
}

fn check_day(report: Report, backup: Backup, today: Date) {
  claim succeeds == (backup.day <= report.tried_on <= today)

  if report.tried_on > today {
    fail calls.invalid("That day hasn't come yet. Today is {today}.", field: "tried_on")
  }

  if report.tried_on < backup.day {
    fail calls.invalid("This backup wasn't made until {backup.day}.", field: "tried_on")
  }
}
