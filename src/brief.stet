// What the brief and NOTES.md say, in terms of the rows that are saved. None of this runs. The
// queries are proved to agree with it, so it's written plainly. The only code of theirs that it
// uses is `reading_of`, which spelling.tests covers.
import time { Date }
import ./records { Backup, LinkKey, Period, Trial }
import ./recovery { Lapse }
import ./standing { Standing }
import ./state { Logbook }

// ## A backup and its trials

pub spec fn is_failure(trial: Trial) -> Bool {
  trial.report.outcome is :failed
    or any correction in trial.corrections { correction.was.outcome is :failed }
}

// Whether the trial was of a retired record, of which `backup` is a fresh one.
pub spec fn is_of_earlier_record(book: Logbook, backup: Backup, trial: Trial) -> Bool {
  backup.retirement is none
    and book.backups.row(trial.backup_id) is some(earlier)
    and earlier.retirement is not none
    and is_record_of(book, backup, trial.backup_id, earlier)
}

// A record is of the same backup if it's at the same place, or a correction has linked it there.
pub spec fn is_record_of(book: Logbook, backup: Backup, id: Text, record: Backup) -> Bool {
  record.database_id == backup.database_id
    and record.day == backup.day
    and (is_same_place(record.location, backup.location)
      or is_linked(book, id, backup.database_id, backup.day, backup.location))
}

spec fn is_linked(book: Logbook, id: Text, database_id: Text, day: Date, place: Str) -> Bool {
  opaque
  book.links.row((database_id, day, records.reading_of(place), id)) is not none
}

spec fn is_same_place(one: Str, other: Str) -> Bool {
  opaque
  records.reading_of(one) == records.reading_of(other)
}

pub spec fn is_on_record(book: Logbook, id: Str, backup: Backup, trial: Trial) -> Bool {
  trial.backup_id == id or (is_of_earlier_record(book, backup, trial) and is_failure(trial))
}

// Whether the trial says something about the backup, unless it has been withdrawn.
pub spec fn bears_on(book: Logbook, id: Str, backup: Backup, trial: Trial) -> Bool {
  trial.backup_id == id
    or (is_of_earlier_record(book, backup, trial) and trial.report.outcome is :failed)
}

pub spec fn has_say(book: Logbook, id: Str, backup: Backup, trial_id: Text) -> Bool {
  book.trials.row(trial_id) is some(trial)
    and trial.withdrawal is none
    and bears_on(book, id, backup, trial)
}

pub spec fn is_late_success(trial: Trial) -> Bool {
  trial.report.outcome is :worked and trial.report.tried_on < trial.recorded_on
}

// Of one day's trials, the successes that were written up late count as the earliest. Otherwise
// they go in the order of recording, which is that of their ids.
spec fn is_no_later(id: Text, trial: Trial, other_id: Text, other: Trial) -> Bool {
  if trial.report.tried_on != other.report.tried_on {
    trial.report.tried_on < other.report.tried_on
  } else if is_late_success(trial) != is_late_success(other) {
    is_late_success(trial)
  } else {
    id <= other_id
  }
}

pub spec fn is_latest(book: Logbook, id: Str, backup: Backup, trial_id: Text) -> Bool {
  has_say(book, id, backup, trial_id) and every other_id: Text {
    if has_say(book, id, backup, other_id)
        and book.trials.row(other_id) is some(other)
        and book.trials.row(trial_id) is some(trial) {
      is_no_later(other_id, other, trial_id, trial)
    }
  }
}

pub spec fn has_failure(book: Logbook, id: Str, backup: Backup) -> Bool {
  opaque
  any trial_id: Text {
    book.trials.row(trial_id) is some(trial)
      and is_on_record(book, id, backup, trial)
      and is_failure(trial)
  }
}

pub spec fn is_expired(backup: Backup, today: Date) -> Bool {
  backup.last_day is some(last) and today > last
}

pub spec fn standing(book: Logbook, today: Date, id: Str, backup: Backup) -> Standing {
  opaque
  if backup.retirement is not none { return :retired }
  if is_expired(backup, today) { return :expired }
  is_tried = any trial_id: Text { has_say(book, id, backup, trial_id) }
  has_worked = any trial_id: Text {
    is_latest(book, id, backup, trial_id) and book.trials.row(trial_id)?.report.outcome == :worked
  }

  if has_worked { :proven } else if is_tried { :failed } else { :untested }
}

// Nobody is told to rely on a backup that has failed, under this record or an earlier one, unless
// the log shows that this record of it has worked since. That takes a success from a later day, or
// one that was recorded after the failure and before their day was over.
pub proof fn no_failure_is_shed(
  book: Logbook,
  today: Date,
  id: Str,
  backup: Backup,
  failure_id: Text,
  failure: Trial,
) {
  require book.trials.row(failure_id) == failure
  require failure.report.outcome is :failed and failure.withdrawal is none
  require failure.backup_id == id or is_of_earlier_record(book, backup, failure)
  require standing(book, today, id, backup) is :proven

  claim any success_id: Text {
    book.trials.row(success_id) is some(success)
      and success.backup_id == id
      and success.report.outcome is :worked
      and success.withdrawal is none
      and (success.report.tried_on > failure.report.tried_on
        or (success.report.tried_on == failure.report.tried_on
          and success_id > failure_id
          and success.recorded_on <= failure.report.tried_on))
  }
}

// A change of zone may change the day, and all that a later day can do to a backup is expire it.
pub proof fn zone_can_only_expire(
  book: Logbook,
  time_zone: Text,
  today: Date,
  today_there: Date,
  id: Str,
  backup: Backup,
) {
  spec there = standing(Logbook { ..book, time_zone }, today_there, id, backup)

  require if is_expired(backup, today) { is_expired(backup, today_there) }

  claim there == standing(book, today, id, backup) or (there is :expired and today_there > today)
}

// ## An application

pub spec fn has_backup(
  book: Logbook,
  today: Date,
  database_id: Str,
  day: Date,
  wanted: Standing,
) -> Bool {
  any id: Text {
    book.backups.row(id) is some(backup)
      and backup.database_id == database_id
      and backup.day == day
      and standing(book, today, id, backup) == wanted
  }
}

// Whether any of the database's backups from that day, wherever it's kept, has ever failed.
pub spec fn has_failure_from(book: Logbook, database_id: Str, day: Date) -> Bool {
  any trial_id: Text {
    book.trials.row(trial_id) is some(trial)
      and is_failure(trial)
      and book.backups.row(trial.backup_id) is some(backup)
      and backup.database_id == database_id
      and backup.day == day
  }
}

// A day counts only if every needed database has a backup from that day whose latest trial worked.
pub spec fn counts(book: Logbook, today: Date, needs: [Text], day: Date) -> Bool {
  every database_id in needs { has_backup(book, today, database_id, day, :proven) }
}

// Whether trying the day's untested backups could be enough to make it count.
pub spec fn could_count(book: Logbook, today: Date, needs: [Text], day: Date) -> Bool {
  every database_id in needs {
    has_backup(book, today, database_id, day, :proven)
      or has_backup(book, today, database_id, day, :untested)
  }
}

// Whether `found` is the latest day that counts, or is none because no day does.
pub spec fn is_recovery_day(book: Logbook, today: Date, needs: [Text], found: Date?) -> Bool {
  (if found is some(day) { counts(book, today, needs, day) }) and every day: Date {
    if counts(book, today, needs, day) { found is some(latest) and day <= latest }
  }
}

// Whether, if the log stays as it is, `found` is the recovery day from today through the lapse's
// last day, or for ever if there's no lapse, and on the day after that the earlier day that's
// given.
pub spec fn is_lapse(
  book: Logbook,
  today: Date,
  needs: [Text],
  found: Date?,
  lapse: Lapse?,
) -> Bool {
  opaque
  (every later: Date {
    if today <= later and (if lapse is some(it) { later <= it.last_day }) {
      is_recovery_day(book, later, needs, found)
    }
  })
    and if lapse is some(it) {
      today <= it.last_day
        and found is some(day)
        and every later: Date {
          if later > it.last_day { not counts(book, later, needs, day) }
        }
        and every next: Date {
          if next.day_number() == it.last_day.day_number() + 1 {
            is_recovery_day(book, next, needs, it.falls_back_to)
          }
        }
    }
}

pub spec fn is_to_restore(
  book: Logbook,
  today: Date,
  needs: [Text],
  recovery_day: Date?,
  id: Text,
) -> Bool {
  book.backups.row(id) is some(backup)
    and needs.has(backup.database_id)
    and backup.day == recovery_day
    and standing(book, today, id, backup) is :proven
}

pub spec fn could_improve(book: Logbook, today: Date, needs: [Text], id: Text) -> Bool {
  book.backups.row(id) is some(backup)
    and needs.has(backup.database_id)
    and standing(book, today, id, backup) is :untested
    and not has_backup(book, today, backup.database_id, backup.day, :proven)
    and could_count(book, today, needs, backup.day)
    and every day: Date {
      if counts(book, today, needs, day) { day < backup.day }
    }
}

// Nobody is sent to a backup that its place has deleted, and no day counts on the strength of one.
pub proof fn nothing_rests_on_expired(book: Logbook, today: Date, needs: [Text], day: Date) {
  claim every id: Text {
    if book.backups.row(id)?.last_day is some(last) and last < today {
      not is_to_restore(book, today, needs, day, id) and not could_improve(book, today, needs, id)
    }
  }

  claim every database_id in needs {
    if counts(book, today, needs, day) {
      any id: Text {
        book.backups.row(id) is some(backup)
          and backup.database_id == database_id
          and backup.day == day
          and if backup.last_day is some(last) { today <= last }
      }
    }
  }
}

// ## A new period

pub spec fn is_kept_at(backup: Backup, place_id: Str) -> Bool {
  records.reading_of(backup.location) == place_id
}

pub spec fn with_period(backup: Backup, today: Date, place_id: Str, period: Period?) -> Backup {
  if is_expired(backup, today) or not is_kept_at(backup, place_id) { return backup }
  Backup { ..backup, last_day: records.last_day_of(backup.day, period) }
}

// Whether `after` has the backups of `before`, once that place has been given that period.
pub spec fn follows_period(
  before: Logbook,
  after: Logbook,
  today: Date,
  place_id: Str,
  period: Period?,
) -> Bool {
  every id: Text {
    after.backups.row(id)
      == before.backups.row(id).map(it => with_period(it, today, place_id, period))
  }
}

// Whether a backup that still counts for something would be expired under that period.
pub spec fn would_expire(backup: Backup, today: Date, place_id: Str, period: Period?) -> Bool {
  is_kept_at(backup, place_id)
    and backup.retirement is none
    and not is_expired(backup, today)
    and period is some(days)
    and backup.day.day_number() + days < today.day_number()
}

pub spec fn would_be_proven(
  book: Logbook,
  today: Date,
  database_id: Str,
  day: Date,
  place_id: Str,
  period: Period?,
) -> Bool {
  any id: Text {
    book.backups.row(id) is some(backup)
      and backup.database_id == database_id
      and backup.day == day
      and standing(book, today, id, backup) is :proven
      and not would_expire(backup, today, place_id, period)
  }
}

pub spec fn would_count(
  book: Logbook,
  today: Date,
  needs: [Text],
  day: Date,
  place_id: Str,
  period: Period?,
) -> Bool {
  every database_id in needs {
    would_be_proven(book, today, database_id, day, place_id, period)
  }
}

pub spec fn would_recover_to(
  book: Logbook,
  today: Date,
  needs: [Text],
  found: Date?,
  place_id: Str,
  period: Period?,
) -> Bool {
  (if found is some(day) { would_count(book, today, needs, day, place_id, period) })
    and every day: Date {
      if would_count(book, today, needs, day, place_id, period) {
        found is some(latest) and day <= latest
      }
    }
}

// What a lead is told beforehand is what happens.
pub proof fn effect_comes_true(
  before: Logbook,
  after: Logbook,
  today: Date,
  needs: [Text],
  place_id: Str,
  period: Period?,
) {
  require follows_period(before, after, today, place_id, period)
  require every id: Text { after.trials.row(id) == before.trials.row(id) }
  require identical(after.links, before.links)

  claim every day: Date {
    counts(after, today, needs, day) == would_count(before, today, needs, day, place_id, period)
  }

  prove every id: Text {
    every trial: Trial {
      if before.backups.row(id) is some(was) and after.backups.row(id) is some(backup) {
        bears_on(after, id, backup, trial) == bears_on(before, id, was, trial)
      }
    }
  }

  prove every id: Text {
    if before.backups.row(id) is some(was) and after.backups.row(id) is some(backup) {
      standing(after, today, id, backup)
        == if would_expire(was, today, place_id, period) {
          :expired
        } else {
          standing(before, today, id, was)
        }
    }
  }
}

// ## A corrected place

// Whether `after` has the backups of `before`, once that one has been corrected to that place.
pub spec fn follows_correction(
  before: Logbook,
  after: Logbook,
  today: Date,
  id: Text,
  location: Str,
) -> Bool {
  before.backups.row(id) is some(was)
    and after.backups.row(id) is some(backup)
    and backup.location == location
    and (backup.database_id, backup.day, backup.recorded)
      == (was.database_id, was.day, was.recorded)
    and was.retirement is none
    and backup.retirement is none
    and backup.last_day
      == (if is_expired(was, today) or was.location == location {
        was.last_day
      } else {
        records.last_day_of(was.day, before.places.row(records.reading_of(location))?.period)
      })
    and every other_id: Text {
      if other_id != id { after.backups.row(other_id) == before.backups.row(other_id) }
    }
}

// Whether each record that had a failure on this one's record is linked to that place.
pub spec fn links_failures(
  before: Logbook,
  after: Logbook,
  id: Text,
  was: Backup,
  place: Str,
) -> Bool {
  every trial_id: Text {
    if before.trials.row(trial_id) is some(trial)
        and is_failure(trial)
        and is_on_record(before, id, was, trial) {
      is_linked(after, trial.backup_id, was.database_id, was.day, place)
    }
  }
}

// Nobody can make a backup look better by correcting its place. It loses no failure, and isn't
// proven afterward unless it was before.
pub proof fn correction_proves_nothing(
  before: Logbook,
  after: Logbook,
  today: Date,
  id: Text,
  was: Backup,
  backup: Backup,
) {
  require before.backups.row(id) == was and after.backups.row(id) == backup
  require follows_correction(before, after, today, id, backup.location)
  require identical(after.trials, before.trials)
  require links_failures(before, after, id, was, backup.location)

  claim every trial_id: Text {
    if before.trials.row(trial_id) is some(trial) and is_on_record(before, id, was, trial) {
      is_on_record(after, id, backup, trial)
    }
  }

  claim if standing(after, today, id, backup) is :proven {
    standing(before, today, id, was) is :proven
  }
}

// ## Turning a backup to failed

pub spec fn turns_failed(before: Logbook, after: Logbook, today: Date, id: Text) -> Bool {
  before.backups.row(id) is some(was)
    and after.backups.row(id) is some(backup)
    and standing(before, today, id, was) is not :failed
    and standing(after, today, id, backup) is :failed
}

// Whether the only new links are to those two places, of this record or of ones that it already
// had.
pub spec fn links_no_more(
  before: Logbook,
  after: Logbook,
  id: Text,
  was: Backup,
  place: Str,
) -> Bool {
  every key: LinkKey {
    (database_id, day, place_id, record_id) = key
    after.links.row(key) == before.links.row(key)
      or (before.links.row(key) is none
        and (database_id, day) == (was.database_id, was.day)
        and (is_kept_at(was, place_id) or records.reading_of(place) == place_id)
        and (record_id == id
          or (before.backups.row(record_id) is some(record)
            and is_record_of(before, was, record_id, record))))
  }
}

pub proof fn correction_fails_no_other(
  before: Logbook,
  after: Logbook,
  today: Date,
  id: Text,
  was: Backup,
  backup: Backup,
) {
  require before.backups.row(id) == was and after.backups.row(id) == backup
  require was.retirement is none and backup.retirement is none
  require every other_id: Text {
    if other_id != id { after.backups.row(other_id) == before.backups.row(other_id) }
  }

  require identical(after.trials, before.trials)
  require links_no_more(before, after, id, was, backup.location)
  require every other_id: Text {
    if other_id != id and before.backups.row(other_id) is some(other) and other.retirement is none {
      not ((other.database_id, other.day) == (was.database_id, was.day)
        and is_same_place(other.location, backup.location))
    }
  }

  claim every other_id: Text {
    if turns_failed(before, after, today, other_id) { other_id == id }
  }

  prove every other_id: Text {
    every trial: Trial {
      if other_id != id and before.backups.row(other_id) is some(other) {
        bears_on(after, other_id, other, trial) == bears_on(before, other_id, other, trial)
      }
    }
  }
}

pub proof fn retirement_fails_only_copies(
  before: Logbook,
  after: Logbook,
  today: Date,
  id: Text,
  was: Backup,
) {
  require before.backups.row(id) == was and after.backups.row(id)?.retirement is not none
  require after.backups.row(id)?.database_id == was.database_id
    and after.backups.row(id)?.day == was.day
  require every other_id: Text {
    if other_id != id { after.backups.row(other_id) == before.backups.row(other_id) }
  }

  require identical(after.trials, before.trials) and identical(after.links, before.links)

  claim every other_id: Text {
    if turns_failed(before, after, today, other_id) {
      after.backups.row(other_id) is some(other)
        and (other.database_id, other.day) == (was.database_id, was.day)
        and other.retirement is none
    }
  }
}
