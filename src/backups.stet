// The calls about backups, with a part for each job. They're parts of one module since a call's
// address, such as backups/retire, has its module's name.
part backups/recording
part backups/correcting
part backups/retiring
part backups/listing

import calls { Edit, Seen }
import fields
import time { Date }
import unicode
import extra/data_table { Query, ServerPage }
import server/backend { Now, Tx, User }
import ./account
import ./brief
import ./evidence
import ./failing { Failing }
import ./records {
  Backup, Link, Location, Period, PlaceCorrection, Reason, Retraction, Stamp, max_corrections,
}
import ./search
import ./signatures { Signature, SignedReason }
import ./standing { Standing }
import ./state { Logbook, State }

fn is_in_log(book: Logbook, backup: Backup) -> Bool {
  claim result == any id: Text {
    book.backups.row(id) is some(other)
      and other.retirement is none
      and other.identity() == backup.identity()
  }

  book.backups
    .all_with_key(it => it.identity, backup.identity())
    .values()
    .any(it => it.retirement is none)
}
