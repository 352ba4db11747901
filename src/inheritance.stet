// How a failure stays with a backup, whatever is done to its record.
//
// A backup can have several records, since one can be retired and the backup recorded again.
// Records are of one backup if they have the same identity: the database, the day and the place.
//
// 1. A record that isn't retired inherits the failures of the retired records of its identity. So
//    recording a backup again sheds none. Successes are never inherited.
// 2. Correcting a place changes a record's identity, which would get round that. So the correction
//    saves links, which make each record that has failed count as being at both places for good.
// 3. Nothing is copied. What a backup inherits is looked up each time, by place and by link. So it
//    follows if an author corrects or withdraws the trial, and a link does nothing until its record
//    is retired.
//
// Say that a backup at NAS fails, and is corrected to Tape. That links its record to both places.
// A new record at NAS starts untested, and inherits the failure once the one at Tape is retired.
//
// So a correction or a retirement can turn a backup to failed, which failing.stet asks about first.
// brief.stet states these rules apart from this code, which is proved to follow them.
import ./brief
import ./records { Backup, Identity, Link, LinkKey, Location, Stamp, Trial }
import ./state { Logbook }

// ## What a backup has on record

// Returns a backup's own trials, and the failures that it inherits from its retired records.
pub fn own_and_inherited_trials(book: Logbook, id: Str, backup: Backup) -> List<(Text, Trial)> {
  claim book.are_trials(result, trial => brief.is_on_record(book, id, backup, trial))
  claim state.is_in_order(result)

  var found = book.own_trials_of(id)

  // Most have nothing to inherit, and it's quicker to count an index's rows than to walk them.
  if backup.retirement is none and book.backups.count_by(it => it.retired, backup.day) > 0 {
    found.append(inherited_failures(book, backup))
    found.sort_by(((trial_id, _)) => trial_id[..])
  }

  found
}

// Returns those of them that bear on its standing. An inherited failure that has been corrected to
// a success stays on record, but proves nothing.
pub fn own_and_inherited_to_weigh(book: Logbook, id: Str, backup: Backup) -> List<(Text, Trial)> {
  claim book.are_trials(result, trial => brief.bears_on(book, id, backup, trial))
  claim state.is_in_order(result)

  all = own_and_inherited_trials(book, id, backup)
  all.filter(((_, trial)) => trial.backup_id == id or trial.report.outcome is :failed)
}

pub fn count_own_and_inherited_failures(book: Logbook, id: Str, backup: Backup) -> Int {
  claim (result > 0) == brief.has_failure(book, id, backup)

  own_and_inherited_trials(book, id, backup).count(((_, trial)) => trial.ever_failed())
}

// ## Looking up what it inherits

fn inherited_failures(book: Logbook, backup: Backup) -> List<(Text, Trial)> {
  claim book.are_trials(
    result,
    trial => brief.is_of_earlier_record(book, backup, trial) and brief.is_failure(trial),
  )

  same = records_at_or_linked_to(book, backup)
  var found = List<(Text, Trial)>()
  for done, (id, other) in same {
    invariant every (key, trial) in found {
      book.trials.row(key) == trial and brief.is_of_earlier_record(book, backup, trial)
    }

    invariant every key: Text {
      if book.trials.row(key) is some(trial)
          and brief.is_of_earlier_record(book, backup, trial)
          and same[..done].any(row => row.0 == trial.backup_id) {
        found.any(row => row.0 == key)
      }
    }

    if backup.retirement is none and other.retirement is not none {
      found.append(book.own_trials_of(id))
    }
  }

  prove every key: Text {
    if book.trials.row(key) is some(trial) and brief.is_of_earlier_record(book, backup, trial) {
      same.any(row => row.0 == trial.backup_id)
    }
  }

  found.filter(((_, trial)) => trial.ever_failed())
}

// Returns the records that are at the backup's place or are linked to it, each once.
fn records_at_or_linked_to(book: Logbook, backup: Backup) -> List<(Text, Backup)> {
  claim every (id, record) in result {
    book.backups.row(id) == record and brief.is_record_of(book, backup, id, record)
  }

  claim every id: Text {
    if book.backups.row(id) is some(record) and brief.is_record_of(book, backup, id, record) {
      result.any(row => row.0 == id)
    }
  }

  identity = backup.identity()
  kept_there = book.backups.all_with_key(it => it.identity, identity).to_list()
  elsewhere = records_linked_to(book, identity).filter(((_, it)) => {
    it.database_id == backup.database_id and it.day == backup.day and it.identity() != identity
  })

  kept_there + elsewhere
}

// This doesn't use `Link.key`, so that the claims check that too.
spec fn has_link(book: Logbook, identity: Identity, record_id: Text) -> Bool {
  (database_id, day, place_id) = identity
  book.links.row((database_id, day, place_id, record_id)) is not none
}

fn records_linked_to(book: Logbook, identity: Identity) -> List<(Text, Backup)> {
  claim every (id, record) in result {
    book.backups.row(id) == record and has_link(book, identity, id)
  }

  claim every id: Text {
    if book.backups.row(id) is not none and has_link(book, identity, id) {
      result.any(row => row.0 == id)
    }
  }

  var found = List<(Text, Backup)>()
  for key in book.links.all_with_key(it => it.identity, identity).keys() {
    Link { record_id, .. } = Link.from_key(key)
    record = book.backups.get(record_id) else panic("no backup is deleted")
    found.push((record_id, record))
  }

  found
}

// ## Saving links

// For a backup that's about to be corrected to `location`. Each record that gives it a failure,
// whether that's its own or a retired one, is linked to the place before and the place after.
pub fn link_failures(edit book: Logbook, id: Str, backup: Backup, location: Location, made: Stamp) {
  claim identical(book, Logbook { ..old book, links: book.links })
  claim every key: LinkKey {
    if (old book).links.row(key) is some(row) { book.links.row(key) == row }
  }

  claim brief.links_no_more(old book, book, id, backup, location)
  claim brief.links_failures(old book, book, id, backup, backup.location)
  claim brief.links_failures(old book, book, id, backup, location)

  spec before = book
  (from, to) = (backup.identity(), Backup { ..backup, location }.identity())
  trials = own_and_inherited_trials(book, id, backup)
  for done, (_, trial) in trials {
    invariant every key: LinkKey {
      if before.links.row(key) is some(row) { book.links.row(key) == row }
    }

    invariant every (_, it) in trials[..done] {
      if it.ever_failed() {
        has_link(book, from, it.backup_id) and has_link(book, to, it.backup_id)
      }
    }

    if not trial.ever_failed() { continue }
    add_link(edit book, Link { identity: from, record_id: trial.backup_id }, made)
    add_link(edit book, Link { identity: to, record_id: trial.backup_id }, made)
  }
}

fn add_link(edit book: Logbook, take link: Link, made: Stamp) {
  key = link.key()
  if not book.links.has(key) { book.links.insert(key, made) }
}
