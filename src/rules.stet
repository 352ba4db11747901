// The rules that every change has to follow, whichever mutation makes it. `stet prove` shows that
// none can break one, and state.tests shows that each rule refuses a bad change.
part of state

pub State is saved_state.Stored {
  keeps_members = true
  keeps_jobs = true
  staff_role = Role.lead.rank()  // The lowest rank for an export that takes `Staff`.

  fn rules(before: State, after: State, edit tx: saved_state.Tx) {
    // A new table won't compile until it's listed here.
    State { names, senders, book } = after
    Logbook { time_zone, databases, applications, places, spellings: _, backups, links, trials } =
      book
    was = before.book
    today = book.today(tx.now)
    is_lead = tx.role >= Role.lead.rank()

    only_own_name = names.all_changes(before.names, (member_id, _, _) => member_id == tx.user_id)
    kept_names = tx.keeps_rule("only a lead can set someone else's name", only_own_name or is_lead)
    proved require kept_names

    // This isn't an invariant, since an earlier release let two people have one name.
    is_unshared = names.all_new_values(
      before.names,
      name => records.reading_of(name),
      reading => names.count_by(it => it.reading, reading) == 1,
    )
    kept_unshared = tx.keeps_rule("nobody is given another person's name", is_unshared)
    proved require kept_unshared

    is_sender = senders.all_new_values(before.senders, id => copy id, id => id == tx.user_id)
    kept_sender = tx.keeps_rule("an invitation is sent in one's own name", is_sender)
    proved require kept_sender

    is_same_setup = time_zone == was.time_zone
      and databases.all_changes(was.databases, (_, _, _) => false)
      and applications.all_changes(was.applications, (_, _, _) => false)
      and places.all_changes(was.places, (_, _, _) => false)
    kept_setup = tx.keeps_rule("only a lead can change what's tracked", is_same_setup or is_lead)
    proved require kept_setup

    is_signed = places.all_changes(was.places, (_, _, place) => place?.changed == stamp(tx))
    kept_signed = tx.keeps_rule("a period is changed in one's own name", is_signed)
    proved require kept_signed

    // Moving west can turn today into yesterday. A success that was left in the future couldn't be
    // overtaken by any failure.
    has_caught_up = time_zone == was.time_zone or book.ends_by(today)
    kept_zone = tx.keeps_rule("a change of zone leaves nothing in the future", has_caught_up)
    proved require kept_zone

    // ## Backups

    is_recorder = backups.all_new_values(was.backups, it => it.recorded, it => it == stamp(tx))
    kept_recorder = tx.keeps_rule("a backup is recorded in one's own name", is_recorder)
    proved require kept_recorder

    is_past = backups.all_new_values(was.backups, it => it.day, day => day <= today)
    kept_past = tx.keeps_rule("no backup is dated in the future", is_past)
    proved require kept_past

    starts_kept = backups.all_changes(was.backups, (_, old_backup, new_backup) => {
      added = new_backup else return true
      old_backup is not none or (added.retirement is none and added.corrections.is_empty())
    })

    kept_new_backups = tx.keeps_rule("a new backup isn't retired or corrected", starts_kept)
    proved require kept_new_backups

    may_change =
      backups.all_old_rows(was.backups, it => is_lead or it.recorded.user_id == tx.user_id)
    kept_may_change = tx.keeps_rule("only its recorder or a lead can change a backup", may_change)
    proved require kept_may_change

    backups_stay = backups.all_changes(was.backups, (_, old_backup, new_backup) => {
      earlier = old_backup else return true
      later = new_backup else return false
      only_retires(earlier, later, stamp(tx))
        or only_corrects(earlier, later, stamp(tx))
        or Backup { ..earlier, last_day: later.last_day } == later
    })

    kept_backups = tx.keeps_rule("no backup is deleted or rewritten", backups_stay)
    proved require kept_backups

    is_within_limit = backups.all_new_values(
      was.backups,
      backup => backup.corrections.size,
      count => count <= records.max_corrections,
    )
    kept_limit = tx.keeps_rule("a backup doesn't grow without limit", is_within_limit)
    proved require kept_limit

    leaves_trials = trials.all_changes(was.trials, (_, _, _) => false)
      or backups.all_changes(was.backups, (_, old_backup, new_backup) => {
        old_backup is none or new_backup?.location == old_backup?.location
      })

    kept_apart = tx.keeps_rule("correcting a place changes no trial", leaves_trials)
    proved require kept_apart

    links_stay = links.all_changes(was.links, (_, old_link, _) => old_link is none)
    kept_links = tx.keeps_rule("a failure stays linked to its places", links_stay)
    proved require kept_links

    // ## Expiry

    // One that has expired is left to the rule that it keeps its last day, even at another place.
    today_before = was.today(tx.now)
    follows_period = backups.all_changes(was.backups, (_, old_backup, new_backup) => {
      later = new_backup else return true
      if old_backup is some(earlier)
          and earlier.last_day == later.last_day
          and (earlier.location == later.location or earlier.is_expired(today_before)) {
        return true
      }

      later.last_day == records.last_day_of(later.day, book.period_at(later.location))
    })

    kept_period = tx.keeps_rule("a last day goes by its place's period", follows_period)
    proved require kept_period

    starts_unexpired = backups.all_changes(was.backups, (_, old_backup, new_backup) => {
      added = new_backup else return true
      old_backup is not none or not added.is_expired(today)
    })

    kept_unexpired = tx.keeps_rule("a new backup hasn't expired", starts_unexpired)
    proved require kept_unexpired

    stays_gone = backups.all_changes(was.backups, (_, old_backup, new_backup) => {
      earlier = old_backup else return true
      not earlier.is_expired(today_before) or new_backup?.last_day == earlier.last_day
    })

    kept_gone = tx.keeps_rule("an expired backup keeps its last day", stays_gone)
    proved require kept_gone

    none_revived = time_zone == was.time_zone or not was.would_revive(today_before, today)
    kept_revived = tx.keeps_rule("a change of zone brings no expired backup back", none_revived)
    proved require kept_revived

    // ## Trials

    is_author = trials.all_new_values(was.trials, it => it.recorded, it => it == stamp(tx))
    kept_author = tx.keeps_rule("a trial is recorded in one's own name", is_author)
    proved require kept_author

    is_today = trials.all_new_values(was.trials, it => it.recorded_on, day => day == today)
    kept_today = tx.keeps_rule("a trial's day of recording is the team's day", is_today)
    proved require kept_today

    was_run = trials.all_new_values(was.trials, it => it.report.tried_on, day => day <= today)
    kept_was_run = tx.keeps_rule("no trial is dated in the future", was_run)
    proved require kept_was_run

    // This isn't an invariant, since an earlier release let a correction break it.
    ran_first = trials.all_new_values(
      was.trials,
      trial => (trial.report.tried_on, trial.recorded_on),
      ((tried_on, recorded_on)) => tried_on <= recorded_on,
    )
    kept_ran_first = tx.keeps_rule("no trial is dated after it was first recorded", ran_first)
    proved require kept_ran_first

    starts_plain = trials.all_changes(was.trials, (_, old_trial, new_trial) => {
      added = new_trial else return true
      old_trial is not none or (added.corrections.is_empty() and added.withdrawal is none)
    })

    kept_new_trials = tx.keeps_rule("a new trial isn't corrected or withdrawn", starts_plain)
    proved require kept_new_trials

    is_open = trials.all_new_values(
      was.trials,
      trial => trial.backup_id,
      id => backups.get(id)?.retirement is none,
    )
    kept_open = tx.keeps_rule("a retired backup takes no new trials", is_open)
    proved require kept_open

    is_still_kept = trials.all_new_values(
      was.trials,
      trial => trial.backup_id,
      id => backups.get(id)?.is_expired(today) != true,
    )
    kept_still = tx.keeps_rule("an expired backup takes no new trials", is_still_kept)
    proved require kept_still

    is_withdrawer = trials.all_new_values(
      was.trials,
      trial => trial.withdrawal?.made,
      made => made is none or made == stamp(tx),
    )
    kept_withdrawer = tx.keeps_rule("a trial is withdrawn in one's own name", is_withdrawer)
    proved require kept_withdrawer

    only_own = trials.all_old_rows(was.trials, trial => trial.recorded.user_id == tx.user_id)
    kept_only_own = tx.keeps_rule("nobody can change a colleague's trial", only_own)
    proved require kept_only_own

    trials_stay = trials.all_changes(was.trials, (_, old_trial, new_trial) => {
      earlier = old_trial else return true
      new_trial is some(later) and keeps_history(earlier, later, tx.now)
    })

    kept_trials = tx.keeps_rule("a trial stays, with all that it has ever said", trials_stay)
    proved require kept_trials

    stays_small = trials.all_new_values(
      was.trials,
      trial => trial.corrections.size,
      count => count <= records.max_corrections,
    )
    kept_small = tx.keeps_rule("a trial doesn't grow without limit", stays_small)
    proved require kept_small
  }

  // A start tests these on all of the saved rows too.
  fn invariants(before: State, after: State, edit checks: saved_state.Checks) {
    Logbook { databases, applications, backups, trials, .. } = after.book
    was = before.book

    needs_exist = applications.all_new_values(
      was.applications,
      application => application.needs,
      needs => needs.all(id => databases.has(id)),
    )
    kept_needs = checks.keeps_rule("an application's databases exist", needs_exist)
    proved require kept_needs

    has_database =
      backups.all_new_values(was.backups, it => it.database_id, id => databases.has(id))
    kept_database = checks.keeps_rule("a backup's database exists", has_database)
    proved require kept_database

    follows_backup = trials.all_new_values(
      was.trials,
      trial => (trial.backup_id, trial.report.tried_on),
      ((id, tried_on)) => backups.get(id) is some(backup) and backup.day <= tried_on,
    )
    kept_order = checks.keeps_rule("a trial is of a backup that had been made", follows_backup)
    proved require kept_order

    only_unused = databases.all_changes(was.databases, (id, _, _) => {
      databases.has(id) or not (after.book.is_needed(id) or after.book.has_backups(id))
    })

    kept_databases = checks.keeps_rule("a database that's in use isn't removed", only_unused)
    proved require kept_databases
  }
}

fn only_retires(earlier: Backup, later: Backup, made: Stamp) -> Bool {
  later.retirement?.made == made and Backup { ..later, retirement: none } == earlier
}

fn only_corrects(earlier: Backup, later: Backup, made: Stamp) -> Bool {
  var corrections = copy earlier.corrections
  corrections.push(PlaceCorrection { was: earlier.location, made })
  earlier.retirement is none
    and later.location != earlier.location
    and later
      == Backup { ..earlier, location: later.location, last_day: later.last_day, corrections }
}

fn keeps_history(earlier: Trial, later: Trial, now: Moment) -> Bool {
  // So a failure can't be made to vanish, even by its author.
  claim if result and earlier.ever_failed() { later.ever_failed() }

  var corrections = copy earlier.corrections
  if later.report != earlier.report {
    corrections.push(Correction { was: earlier.report, at: now })
  }

  earlier.withdrawal is none
    and later.backup_id == earlier.backup_id
    and later.recorded == earlier.recorded
    and later.recorded_on == earlier.recorded_on
    and later.corrections == corrections
}
