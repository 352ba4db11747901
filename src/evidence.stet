// Reads the logbook into the plain values that recovery.stet works on.
import time { Date }
import ./records { Backup }
import ./recovery { Evidence }
import ./standing { Standing }
import ./state { Logbook }

pub fn for_databases(book: Logbook, database_ids: [Text]) -> List<Evidence> {
  var found = List<Evidence>()
  for database_id in database_ids {
    for row in book.backups.all_with_key(it => it.database, database_id) {
      found.push(weigh(book, row.key(), row.value()))
    }
  }

  found
}

pub fn for_day(book: Logbook, day: Date) -> List<Evidence> {
  book.backups.all_with_key(it => it.day, day).map(row => weigh(book, row.key(), row.value()))
}

fn weigh(book: Logbook, id: Str, backup: Backup) -> Evidence {
  standing = Standing(backup, book.trials_of(id))
  Evidence { id, database_id: backup.database_id, day: backup.day, standing }
}
