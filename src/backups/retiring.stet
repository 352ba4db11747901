// Retiring a backup, and asking beforehand what that would do.
part of backups

// The backups that retiring this one would turn to failed.
export query failing_if_retired(
  user: User,
  db: State,
  now: Now,
  id: Text,
  reason: Reason,
) -> List<Failing> {
  var book = copy db.logbook(user)
  (today, backup) = (book.today(now), book.backup_to_change(user, id, :retire))
  made = Stamp { user_id: user.id, at: now }

  // allow(lost-edit): this only asks
  save_retirement(edit book, today, id, backup, Retraction { reason, made })
}

// For a backup that no longer exists, or never did. `seen` keeps someone from retiring one that a
// colleague has only just proven, and `seen_corrections` one whose place they've corrected. That's
// a count, since the place itself may have been changed and changed back.
export mutation retire(
  user: User,
  edit db: State,
  edit tx: Tx,
  id: Text,
  seen: Seen<Standing>,
  seen_corrections: Seen<Int>,
  may_fail: List<Failing>,
  reason: Reason,
) {
  // rules.stet has each change of place add a correction, and never lets one go.
  claim if succeeds {
    (old db).logbook(user).backups.row(id)?.corrections.size == seen_corrections.value
  }

  // No backup at all is turned to failed, unless the person has accepted that.
  claim every any_id: Text {
    (before, after) = ((old db).logbook(user), db.logbook(user))
    if succeeds and brief.turns_failed(before, after, before.today(old tx.now), any_id) {
      may_fail.any(it => it.id == any_id)
    }
  }

  edit book = db.logbook_to_edit(user)
  (today, backup) = (book.today(tx.now), book.backup_to_change(user, id, :retire))
  seen.check_unchanged(evidence.standing_of(book, today, id, backup))
  seen_corrections.check_unchanged(backup.corrections.size)
  retirement = Retraction { reason, made: state.stamp(tx) }
  turned = save_retirement(edit book, today, id, backup, retirement)
  failing.check_accepted(turned, may_fail)
}

// Returns the backups that it has turned to failed.
fn save_retirement(
  edit book: Logbook,
  today: Date,
  id: Str,
  backup: Backup,
  retirement: Retraction,
) -> List<Failing> {
  proved require book.backups.row(id) == backup
  claim failing.are_all(result, old book, book, today)

  before = copy book
  book.backups.put(id, Backup { ..backup, retirement })

  // Most have no failure to pass on, which saves reading their copies.
  if not evidence.has_own_failure(book, id) { return [] }
  proof brief.retirement_fails_only_copies(before, book, today, id, backup)
  same_day = book.backups.all_with_key(it => it.day, backup.day).to_list()
  copies =
    same_day.filter(((_, it)) => it.database_id == backup.database_id and it.retirement is none)
  prove every other_id: Text {
    if brief.turns_failed(before, book, today, other_id) { same_day.any(row => row.0 == other_id) }
  }

  failing.among(before, book, today, copies)
}
