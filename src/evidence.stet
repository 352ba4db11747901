// Reads the logbook into the plain values that recovery.stet works on.
import time { Date }
import ./records { Backup, Trial }
import ./recovery { Evidence }
import ./standing { Standing }
import ./state { Logbook }

pub fn for_databases(book: Logbook, database_ids: [Text]) -> List<Evidence> {
  var found = List<Evidence>()
  for database_id in database_ids {
    for row in book.backups.all_with_key(it => it.database, database_id) {
      found.push(weigh(book, row.key(), row.value()))
    }
  }

  found
}

pub fn for_day(book: Logbook, day: Date) -> List<Evidence> {
  book.backups.all_with_key(it => it.day, day).map(row => weigh(book, row.key(), row.value()))
}

fn weigh(book: Logbook, id: Str, backup: Backup) -> Evidence {
  standing = standing_of(book, id, backup)
  Evidence { id, database_id: backup.database_id, day: backup.day, standing }
}

pub fn standing_of(book: Logbook, id: Str, backup: Backup) -> Standing {
  Standing(backup, trials_to_weigh(book, id, backup).map(((_, trial)) => copy trial))
}

pub fn failures_of(book: Logbook, id: Str, backup: Backup) -> Int {
  trials_on_record(book, id, backup).count(((_, trial)) => trial.ever_failed())
}

// An inherited failure that has been corrected to a success stays on record, but proves nothing.
pub fn trials_to_weigh(book: Logbook, id: Str, backup: Backup) -> List<(Text, Trial)> {
  all = trials_on_record(book, id, backup)
  all.filter(((_, trial)) => trial.backup_id == id or trial.report.outcome is :failed)
}

// Returns a backup's own trials, and the failures that it inherits from its retired records. Ids
// sort in the order that they were made, so these are in the order that they were recorded.
pub fn trials_on_record(book: Logbook, id: Str, backup: Backup) -> List<(Text, Trial)> {
  var found = book.trials_of(id)

  // Most have nothing to inherit, and it's quicker to count an index's rows than to walk them.
  if backup.retirement is not none or book.backups.count_by(it => it.retired, backup.day) == 0 {
    return found
  }

  for row in book.backups.all_with_key(it => it.retired, backup.day) {
    if backup.replaces(row.value()) {
      found.append(book.trials_of(row.key()).filter(((_, trial)) => trial.ever_failed()))
    }
  }

  found.sort_by(((trial_id, _)) => trial_id[..])
  found
}
