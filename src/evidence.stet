// Reads the logbook into the plain values that recovery.stet works on.
import time { Date }
import ./brief
import ./inheritance
import ./records { Application, Backup }
import ./recovery { Evidence }
import ./standing { Standing }
import ./state { Logbook }

// Whether `known` says what the log does of every saved backup that's wanted, and of no others.
pub spec fn describes(
  book: Logbook,
  today: Date,
  known: [Evidence],
  is_wanted: fn(Backup) -> Bool,
) -> Bool {
  (every it in known {
    is_true(book, today, it) and book.backups.row(it.id) is some(backup) and is_wanted(backup)
  })
    and every id: Text {
      if book.backups.row(id) is some(backup) and is_wanted(backup) { known.any(it => it.id == id) }
    }
}

// Whether it has every backup of those databases that hasn't expired. Open pages ask for this every
// two seconds, so it leaves out the others, which pile up and have no bearing on recovery.
pub spec fn covers(book: Logbook, today: Date, known: [Evidence], database_ids: [Text]) -> Bool {
  describes(
    book,
    today,
    known,
    it => database_ids.has(it.database_id) and not brief.is_expired(it, today),
  )
}

pub spec fn is_true(book: Logbook, today: Date, it: Evidence) -> Bool {
  book.backups.row(it.id) is some(backup)
    and it.database_id == backup.database_id
    and it.day == backup.day
    and it.last_day == backup.last_day
    and it.standing == brief.standing(book, today, it.id, backup)
}

// So what recovery.stet proves of the evidence is true of the log.
pub proof fn stands_for_log(book: Logbook, today: Date, needs: [Text], known: [Evidence]) {
  require covers(book, today, known, needs)

  claim every day: Date {
    recovery.counts(needs, known, day) == brief.counts(book, today, needs, day)
  }

  claim every it in known {
    recovery.could_improve(needs, known, it) == brief.could_improve(book, today, needs, it.id)
  }

  prove every database_id in needs {
    every day: Date {
      every standing: Standing {
        if standing is :proven | :untested {
          recovery.has_backup(known, database_id, day, standing)
            == brief.has_backup(book, today, database_id, day, standing)
        }
      }
    }
  }

  // The second claim rests on the first.
  prove every day: Date {
    recovery.counts(needs, known, day) == brief.counts(book, today, needs, day)
  }
}

// And today's evidence tells which days will count later, if the log stays as it is.
pub proof fn foretells_log(book: Logbook, today: Date, needs: [Text], known: [Evidence]) {
  require covers(book, today, known, needs)

  claim every later: Date {
    every day: Date {
      if today <= later {
        recovery.still_counts(needs, known, day, later) == brief.counts(book, later, needs, day)
      }
    }
  }
}

pub fn for_databases(book: Logbook, today: Date, database_ids: [Text]) -> List<Evidence> {
  claim covers(book, today, result, database_ids)

  database_ids.flat_map(id => for_database(book, today, id))
}

// Gives each application's evidence. A database that several of them need is only read once.
pub fn for_applications(
  book: Logbook,
  today: Date,
  applications: [(Text, Application)],
) -> List<List<Evidence>> {
  claim result.size == applications.size and every i, (_, application) in applications {
    covers(book, today, result[i], application.needs)
  }

  needed = book.named(applications.flat_map(((_, it)) => copy it.needs)).map(((id, _)) => copy id)
  prove every (_, application) in applications {
    every id in application.needs { needed.has(id) }
  }

  known = for_databases(book, today, needed)
  applications.map(((_, application)) => known.filter(it => application.needs.has(it.database_id)))
}

fn for_database(book: Logbook, today: Date, database_id: Str) -> List<Evidence> {
  claim covers(book, today, result, [database_id])

  unexpired(book, today, database_id).map(((id, backup)) => weigh(book, today, id, backup))
}

fn unexpired(book: Logbook, today: Date, database_id: Text) -> List<(Text, Backup)> {
  claim every (id, backup) in result {
    book.backups.row(id) == backup
      and backup.database_id == database_id
      and not brief.is_expired(backup, today)
  }

  claim every id: Text {
    if book.backups.row(id) is some(backup)
        and backup.database_id == database_id
        and not brief.is_expired(backup, today) {
      result.any(row => row.0 == id)
    }
  }

  first = (copy database_id, Int(today.day_number()))
  rows = book.backups.all_by(it => it.kept_through).under(database_id).from(first).to_list()

  // The walk has the rows under each key in its range, and each backup is under its own key.
  prove every key: (Text, Int) {
    every id: Text {
      if key.0 == database_id
          and key.1 >= first.1
          and book.backups.rows_with(it => it.kept_through, key).has(id) {
        rows.any(row => row.0 == id)
      }
    }
  }

  prove every id: Text {
    if book.backups.row(id) is some(backup) {
      book.backups.rows_with(it => it.kept_through, backup.expiry_key()).has(id)
    }
  }

  rows
}

pub fn for_day(book: Logbook, today: Date, day: Date) -> List<Evidence> {
  claim describes(book, today, result, backup => backup.day == day)

  rows = book.backups.all_with_key(it => it.day, day).to_list()
  rows.map(((id, backup)) => weigh(book, today, id, backup))
}

fn weigh(book: Logbook, today: Date, id: Str, backup: Backup) -> Evidence {
  claim result.id == id and result.database_id == backup.database_id and result.day == backup.day
  claim result.standing == brief.standing(book, today, id, backup)
  claim result.last_day == backup.last_day

  standing = standing_of(book, today, id, backup)
  Evidence {
    id,
    database_id: backup.database_id,
    day: backup.day,
    standing,
    last_day: backup.last_day,
  }
}

pub fn standing_of(book: Logbook, today: Date, id: Str, backup: Backup) -> Standing {
  claim result == brief.standing(book, today, id, backup)

  weighed = inheritance.own_and_inherited_to_weigh(book, id, backup)
  trials = weighed.map(((_, trial)) => copy trial)

  // The list and the log agree on which trial is the latest.
  spec found = standing.latest(trials)
  prove if found is some(at) { brief.is_latest(book, id, backup, weighed[at].0) }
  prove every trial_id: Text {
    if brief.is_latest(book, id, backup, trial_id) {
      found is some(at) and weighed[at].0 == trial_id
    }
  }

  Standing(backup, trials, today)
}

// This goes by the database and the day alone, so no choice of a place's name can hide a failure.
// It counts retired records too, so any failure that a copy inherits is found as its record's own.
pub fn any_copy_has_own_failure(book: Logbook, database_id: Str, day: Date) -> Bool {
  claim result == brief.has_failure_from(book, database_id, day)

  rows = book.backups.all_with_key(it => it.day, day).to_list()
  prove every id: Text {
    if book.backups.row(id)?.day == day { rows.any(row => row.0 == id) }
  }

  rows.any(((id, backup)) => backup.database_id == database_id and has_own_failure(book, id))
}

pub fn has_own_failure(book: Logbook, id: Str) -> Bool {
  claim result == any trial_id: Text {
    book.trials.row(trial_id) is some(trial) and trial.backup_id == id and brief.is_failure(trial)
  }

  book.own_trials_of(id).any(((_, it)) => it.ever_failed())
}
