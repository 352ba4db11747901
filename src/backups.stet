// The calls about backups, with a part for each job. They're parts of one module since a call's
// address, such as backups/retire, has its module's name.
part backups/recording
part backups/correcting
part backups/retiring
part backups/listing

import calls { Edit, Seen }
import fields
import time { Date }
import unicode
import extra/data_table { Query, ServerPage }
import server/backend { Now, Tx, User }
import ./account
import ./brief
import ./evidence
import ./failing { Failing }
import ./inheritance
import ./place_names
import ./records {
  Backup, Location, Period, PlaceCorrection, Reason, Retraction, Stamp, max_corrections,
}
import ./search { Search }
import ./signatures { Signature, SignedReason }
import ./standing { Standing }
import ./state { Logbook, State }

spec fn is_taken(book: Logbook, id: Str, backup: Backup) -> Bool {
  any other_id: Text {
    other_id != id
      and book.backups.row(other_id) is some(other)
      and other.retirement is none
      and other.identity() == backup.identity()
  }
}

// Whether saving `backup` under `id` would put it in the log twice. Neither recording nor
// correcting may do that.
fn is_duplicate(book: Logbook, id: Str, backup: Backup) -> Bool {
  claim result == is_taken(book, id, backup)

  for row in book.backups.all_with_key(it => it.identity, backup.identity()) {
    if row.key() != id and row.value().retirement is none { return true }
  }

  false
}
