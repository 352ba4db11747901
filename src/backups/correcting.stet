// Correcting a backup's place, and asking beforehand what that would do.
part of backups

pub data Whereabouts { location: Location }

// A correction that has been allowed, and isn't yet saved. The warnings and the save all start from
// one of these, so they agree, and are refused alike.
data Proposal { id: Text, today: Date, was: Backup, there: Backup }

// `choose` is given where the backup is now, and returns where it should be.
fn Proposal.new<E>(
  book: Logbook,
  user: User,
  now: Moment,
  id: Str,
  choose: fn(Whereabouts) -> Whereabouts fails E,
) -> Proposal {
  (today, was) = (book.today(now), book.backup_to_change(user, id, :correct))
  Whereabouts { location } = choose(Whereabouts { location: was.location })
  if location == was.location { return Proposal { id, today, was, there: was } }
  if was.corrections.size >= max_corrections {
    fail calls.invalid(
      "A backup's place can only be corrected {max_corrections} times. Retire it, and record it again."
    )
  }

  var there = Backup { ..was, location }
  if is_duplicate(book, id, there) {
    fail calls.invalid(
      "This database already has another backup from that day there.",
      field: "location",
    )
  }

  // One that has expired keeps its last day, since nothing may bring it back.
  if not was.is_expired(today) {
    there.last_day = records.last_day_of(was.day, book.period_at(location))
  }

  Proposal { id, today, was, there }
}

fn Proposal.expires_it(self) -> Bool { @there.is_expired(@today) and not @was.is_expired(@today) }

// Returns the backups that it has turned to failed.
fn Proposal.save(self, edit book: Logbook, made: Stamp) -> List<Failing> {
  proved require book.backups.row(@id) == @was and @was.retirement is none
  proved require @there == Backup { ..@was, location: @there.location, last_day: @there.last_day }
  proved require @there.location == @was.location or not is_taken(book, @id, @there)
  claim if succeeds { failing.are_all(result, old book, book, @today) }
  claim if succeeds and @there.location != @was.location {
    brief.links_failures(old book, book, @id, @was, @was.location)
  }

  claim if succeeds and @there.location != @was.location {
    brief.links_failures(old book, book, @id, @was, @there.location)
  }

  if @there.location == @was.location { return [] }
  before = copy book
  var corrected = copy @there
  corrected.corrections.push(PlaceCorrection { was: @was.location, made })
  inheritance.link_failures(edit book, @id, @was, @there.location, made)
  place_names.save_spellings(edit book, @id, @was.location, @there.location)
  book.backups.put(@id, corrected)
  proof brief.correction_fails_no_other(before, book, @today, @id, @was, corrected)
  failing.among(before, book, @today, [(@id, corrected)])
}

// Whether that correction would expire the backup at once.
export query would_expire(user: User, db: State, now: Now, id: Text, to: Whereabouts) -> Bool {
  Proposal(db.logbook(user), user, now, id, _ => copy to).expires_it()
}

// The backups that that correction would turn to failed, found by making it in a copy of the log.
export query failing_if_corrected(
  user: User,
  db: State,
  now: Now,
  id: Text,
  to: Whereabouts,
) -> List<Failing> {
  var book = copy db.logbook(user)
  proposal = Proposal(book, user, now, id, _ => copy to)

  // allow(lost-edit): this only asks
  proposal.save(edit book, Stamp { user_id: user.id, at: now })
}

// Expiry can't be undone, and only a new trial undoes a failure. So `may_expire` and `may_fail` say
// what the person has been told, and has accepted.
export mutation correct_place(
  user: User,
  edit db: State,
  edit tx: Tx,
  id: Text,
  may_expire: Bool,
  may_fail: List<Failing>,
  change: Edit<Whereabouts>,
) -> Whereabouts {
  claim if succeeds {
    (before, after, today) =
      ((old db).logbook(user), db.logbook(user), (old db).logbook(user).today(old tx.now))
    before.backups.row(id) is some(was)
      and after.backups.row(id) is some(backup)
      and brief.follows_correction(before, after, today, id, result.location)
      and identical(after.trials, before.trials)
      and (may_expire or brief.is_expired(was, today) or not brief.is_expired(backup, today))
      and if was.location == backup.location {
        identical(after, before)
      } else {
        brief.links_failures(before, after, id, was, was.location)
          and brief.links_failures(before, after, id, was, backup.location)
      }
  }

  // No backup at all is turned to failed, unless the person has accepted that.
  claim every any_id: Text {
    (before, after) = ((old db).logbook(user), db.logbook(user))
    if succeeds and brief.turns_failed(before, after, before.today(old tx.now), any_id) {
      may_fail.any(it => it.id == any_id)
    }
  }

  edit book = db.logbook_to_edit(user)
  proposal = Proposal(book, user, tx.now, id, saved => change.over(saved))
  if proposal.expires_it() and not may_expire {
    fail calls.invalid("This backup would now expire at once there, so nothing was saved.")
  }

  turned = proposal.save(edit book, state.stamp(tx))
  failing.check_accepted(turned, may_fail)
  Whereabouts { location: proposal.there.location }
}
