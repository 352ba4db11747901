// The backups that a correction or a retirement turns to failed, by what they then inherit. Only a
// new trial can undo that, so the person is asked first.
import calls
import time { Date }
import ./brief
import ./evidence
import ./records { Backup }
import ./state { Logbook }

pub data Failing { key id: Text, database: Text, day: Date, location: Text }

// Whether `found` has just the backups that have turned, each as the log now has it.
pub spec fn are_all(found: [Failing], before: Logbook, after: Logbook, today: Date) -> Bool {
  (every it in found {
    brief.turns_failed(before, after, today, it.id)
      and after.backups.row(it.id) is some(backup)
      and after.databases.row(backup.database_id)?.name == it.database
      and (it.day, it.location) == (backup.day, backup.location)
  })
    and every id: Text {
      if brief.turns_failed(before, after, today, id) { found.any(it => it.id == id) }
    }
}

// Reading every backup would be slow, so the caller says which ones its change could reach.
pub fn among(
  before: Logbook,
  after: Logbook,
  today: Date,
  reached: [(Text, Backup)],
) -> List<Failing> {
  proved require every (id, backup) in reached { after.backups.row(id) == backup }
  proved require every id: Text {
    if brief.turns_failed(before, after, today, id) { reached.any(row => row.0 == id) }
  }

  claim are_all(result, before, after, today)

  turned = reached.filter(((id, _)) => has_turned(before, after, today, id))
  turned.map(((id, backup)) => Failing {
    id,
    database: after.database_name(backup.database_id),
    day: backup.day,
    location: backup.location,
  })
}

fn has_turned(before: Logbook, after: Logbook, today: Date, id: Text) -> Bool {
  claim result == brief.turns_failed(before, after, today, id)

  after.backups.get(id) is some(backup)
    and evidence.standing_of(after, today, id, backup) is :failed
    and before.backups.get(id) is some(was)
    and evidence.standing_of(before, today, id, was) is not :failed
}

pub fn check_accepted(found: [Failing], accepted: [Failing]) {
  claim succeeds == every it in found { accepted.has(it) }

  if found.all(it => accepted.has(it)) { return }
  names = found.map(it => "{it.database} of {it.day} at {it.location}").join(" and ")
  fail calls.invalid(
    "{names} would now be failed until there's a new trial, so nothing was saved. Try again if you accept that."
  )
}
