// Correcting a backup's place, and asking beforehand what that would do.
part of backups

pub data Whereabouts { location: Location }

// Whether that correction would expire the backup at once. It's refused if the correction would be.
export query would_expire(user: User, db: State, now: Now, id: Text, to: Whereabouts) -> Bool {
  book = db.logbook(user)
  today = book.today(now)
  backup = book.backup_to_change(user, id, :correct)
  to.location != backup.location
    and moved(book, today, id, backup, to.location).is_expired(today)
    and not backup.is_expired(today)
}

// The backups that that correction would turn to failed, found by making it in a copy of the log.
export query failing_if_corrected(
  user: User,
  db: State,
  now: Now,
  id: Text,
  to: Whereabouts,
) -> List<Failing> {
  var book = copy db.logbook(user)
  today = book.today(now)
  backup = book.backup_to_change(user, id, :correct)
  if to.location == backup.location { return [] }
  there = moved(book, today, id, backup, to.location)

  // allow(lost-edit): this only asks
  save_correction(edit book, today, id, backup, there, Stamp { user_id: user.id, at: now })
}

// Expiry can't be undone, and only a new trial undoes a failure. So `may_expire` and `may_fail` say
// what the person has been told, and has accepted.
export mutation correct_place(
  user: User,
  edit db: State,
  edit tx: Tx,
  id: Text,
  may_expire: Bool,
  may_fail: List<Failing>,
  change: Edit<Whereabouts>,
) -> Whereabouts {
  claim if succeeds {
    (before, after, today) =
      ((old db).logbook(user), db.logbook(user), (old db).logbook(user).today(old tx.now))
    before.backups.row(id) is some(was)
      and after.backups.row(id) is some(backup)
      and brief.follows_correction(before, after, today, id, result.location)
      and identical(after.trials, before.trials)
      and (may_expire or brief.is_expired(was, today) or not brief.is_expired(backup, today))
      and if was.location == backup.location {
        identical(after, before)
      } else {
        brief.links_failures(before, after, id, was, was.location)
          and brief.links_failures(before, after, id, was, backup.location)
      }
  }

  // No backup at all is turned to failed, unless the person has accepted that.
  claim every any_id: Text {
    (before, after) = ((old db).logbook(user), db.logbook(user))
    if succeeds and brief.turns_failed(before, after, before.today(old tx.now), any_id) {
      may_fail.any(it => it.id == any_id)
    }
  }

  edit book = db.logbook_to_edit(user)
  today = book.today(tx.now)
  backup = book.backup_to_change(user, id, :correct)
  Whereabouts { location } = change.over(Whereabouts { location: backup.location })
  if location == backup.location { return Whereabouts { location } }

  there = moved(book, today, id, backup, location)
  if there.is_expired(today) and not backup.is_expired(today) and not may_expire {
    fail calls.invalid("This backup would now expire at once there, so nothing was saved.")
  }

  turned = save_correction(edit book, today, id, backup, there, state.stamp(tx))
  failing.check_accepted(turned, may_fail)
  Whereabouts { location }
}

// Returns the backups that it has turned to failed.
fn save_correction(
  edit book: Logbook,
  today: Date,
  id: Str,
  backup: Backup,
  there: Backup,
  made: Stamp,
) -> List<Failing> {
  proved require book.backups.row(id) == backup
  proved require there == Backup { ..backup, location: there.location, last_day: there.last_day }
  proved require backup.retirement is none and not is_taken(book, id, there)
  claim if succeeds { failing.are_all(result, old book, book, today) }
  claim if succeeds {
    brief.links_failures(old book, book, id, backup, backup.location)
  }

  claim if succeeds {
    brief.links_failures(old book, book, id, backup, there.location)
  }

  before = copy book
  var corrected = copy there
  corrected.corrections.push(PlaceCorrection { was: backup.location, made })
  link_failures(edit book, id, backup, there.location, made)
  save_spellings(edit book, id, backup.location, there.location)
  book.backups.put(id, corrected)
  proof brief.correction_fails_no_other(before, book, today, id, backup, corrected)
  failing.among(before, book, today, [(id, corrected)])
}

// Returns the backup as it would be at that place, or refuses the correction.
fn moved(book: Logbook, today: Date, id: Str, backup: Backup, location: Location) -> Backup {
  if backup.corrections.size >= max_corrections {
    fail calls.invalid(
      "A backup's place can only be corrected {max_corrections} times. Retire it, and record it again."
    )
  }

  there = Backup { ..backup, location }
  check_free(book, id, there)

  // One that has expired keeps its last day, since nothing may bring it back.
  if backup.is_expired(today) { return there }
  Backup { ..there, last_day: records.last_day_of(backup.day, book.period_at(location)) }
}

// Otherwise a backup would shed the failures that it has inherited, and one that has failed could
// be moved aside, retired and recorded afresh.
fn link_failures(edit book: Logbook, id: Str, backup: Backup, location: Str, made: Stamp) {
  claim identical(book, Logbook { ..old book, links: book.links })
  claim every link: Link {
    if (old book).links.row(link) is some(row) { book.links.row(link) == row }
  }

  claim brief.links_no_more(old book, book, id, backup, location)
  claim brief.links_failures(old book, book, id, backup, backup.location)
  claim brief.links_failures(old book, book, id, backup, location)

  spec before = book
  (from, to) = (records.reading_of(backup.location), records.reading_of(location))
  trials = evidence.trials_on_record(book, id, backup)
  for done, (_, trial) in trials {
    invariant every link: Link {
      if before.links.row(link) is some(row) { book.links.row(link) == row }
    }

    invariant every (_, it) in trials[..done] {
      if it.ever_failed() {
        book.links.row((backup.database_id, backup.day, from, it.backup_id)) is not none
          and book.links.row((backup.database_id, backup.day, to, it.backup_id)) is not none
      }
    }

    if not trial.ever_failed() { continue }
    add_link(edit book, (backup.database_id, backup.day, from, trial.backup_id), made)
    add_link(edit book, (backup.database_id, backup.day, to, trial.backup_id), made)
  }
}

fn add_link(edit book: Logbook, link: Link, made: Stamp) {
  if not book.links.has(link) { book.links.insert(link, made) }
}

// A place isn't respelled by a backup that comes or goes, and may still be listed once all have
// gone. Correcting the spelling on its first backup does respell it.
fn save_spellings(edit book: Logbook, id: Str, was: Str, location: Str) {
  claim identical(book, Logbook { ..old book, spellings: book.spellings })

  (from, to) = (records.reading_of(was), records.reading_of(location))
  book.spellings.put(from, book.place_name(from))
  if book.listed_name(to) is some(name) and book.first_backup_at(to)?.0 != id {
    book.spellings.put(to, name)
  } else {
    book.spellings.put(to, unicode.trim(location))
  }
}

spec fn is_taken(book: Logbook, id: Str, backup: Backup) -> Bool {
  any other_id: Text {
    other_id != id
      and book.backups.row(other_id) is some(other)
      and other.retirement is none
      and other.identity() == backup.identity()
  }
}

fn check_free(book: Logbook, id: Str, backup: Backup) {
  claim fails == is_taken(book, id, backup)

  same = book.backups.all_with_key(it => it.identity, backup.identity()).to_list()
  if same.any(((other_id, other)) => other_id != id and other.retirement is none) {
    fail calls.invalid(
      "This database already has another backup from that day there.",
      field: "location",
    )
  }
}
