// Reads the logbook into the plain values that recovery.stet works on.
import ./records { Backup }
import ./recovery { Evidence }
import ./standing { Standing }
import ./state { Logbook }

pub fn for_databases(book: Logbook, database_ids: [Text]) -> List<Evidence> {
  var found = List<Evidence>()
  for database_id in database_ids {
    for row in book.backups.all_with_key(it => it.database, database_id) {
      found.push(weigh(book, row.key(), row.value()))
    }
  }

  found
}

fn weigh(book: Logbook, id: Str, backup: Backup) -> Evidence {
  standing = Standing(backup, book.trials_of(id))
  Evidence { id, database_id: backup.database_id, day: backup.day, standing }
}
