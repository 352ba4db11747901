// What a new period would do at once. That can't be undone, so a lead is shown it first.
import time { Date }
import ./brief
import ./evidence
import ./records { Application, Backup, Period, last_day_of }
import ./recovery { Evidence }
import ./state { Logbook }

// How an application's recovery day would change.
pub data Move { key application_id: Text, application: Text, before: Date?, after: Date? }

// `expiring` leaves out retired backups, and `moves` is in the order of the applications' names.
pub data Effect { old_period: Period?, expiring: Int, moves: List<Move> }

spec fn Move.is_right(self, book: Logbook, today: Date, place_id: Str, period: Period?) -> Bool {
  opaque
  book.applications.row(@application_id) is some(application)
    and @application == application.name
    and brief.is_recovery_day(book, today, application.needs, @before)
    and brief.would_recover_to(book, today, application.needs, @after, place_id, period)
}

pub fn Effect.new(book: Logbook, today: Date, place_id: Str, period: Period?) -> Effect {
  claim every it in result.moves {
    it.is_right(book, today, place_id, period) and it.before != it.after
  }

  // An application is only left out if its recovery day would stay.
  claim every id: Text {
    if book.applications.row(id) is not none {
      result.moves.any(it => it.application_id == id) or any it: Move {
        it.application_id == id
          and it.is_right(book, today, place_id, period)
          and it.before == it.after
      }
    }
  }

  expiring = expiring_ids(book, today, place_id, period)
  applications = book.applications.all_by(it => it.name).to_list()
  known = evidence.for_applications(book, today, applications)
  all = List.filled_by(applications.size, i => {
    Move(book, today, place_id, period, applications[i].0, applications[i].1, known[i], expiring)
  })

  Effect {
    old_period: book.places.get(place_id)?.period,
    expiring: expiring.size,
    moves: all.filter(it => it.before != it.after),
  }
}

fn Move.new(
  book: Logbook,
  today: Date,
  place_id: Str,
  period: Period?,
  application_id: Str,
  application: Application,
  known: [Evidence],
  expiring: Set<Text>,
) -> Move {
  proved require book.applications.row(application_id) == application
  proved require evidence.covers(book, today, known, application.needs)
  proved require are_expiring(book, today, place_id, period, expiring)
  claim result.application_id == application_id and result.is_right(book, today, place_id, period)

  Application { name, needs, .. } = application
  proof evidence.stands_for_log(book, today, needs, known)
  left = known.filter(it => not expiring.has(it.id))
  prove every it in known {
    book.backups.row(it.id) is some(backup)
      and expiring.has(it.id) == brief.would_expire(backup, today, place_id, period)
  }

  prove every database_id in needs {
    every day: Date {
      recovery.has_backup(left, database_id, day, :proven)
        == brief.would_be_proven(book, today, database_id, day, place_id, period)
    }
  }

  prove every day: Date {
    recovery.counts(needs, left, day)
      == brief.would_count(book, today, needs, day, place_id, period)
  }

  (before, after) = (recovery.recovery_day(needs, known), recovery.recovery_day(needs, left))
  Move { application_id, application: name, before, after }
}

spec fn are_expiring(
  book: Logbook,
  today: Date,
  place_id: Str,
  period: Period?,
  ids: Set<Text>,
) -> Bool {
  every id: Text {
    ids.has(id)
      == (book.backups.row(id) is some(backup)
        and brief.would_expire(backup, today, place_id, period))
  }
}

fn expiring_ids(book: Logbook, today: Date, place_id: Str, period: Period?) -> Set<Text> {
  claim are_expiring(book, today, place_id, period, result)

  kept_there = book.backups_at(place_id)
  prove every (_, backup) in kept_there {
    would_expire(backup, period, today) == brief.would_expire(backup, today, place_id, period)
  }

  expiring = kept_there.filter(((_, backup)) => would_expire(backup, period, today))
  prove every id: Text {
    if book.backups.row(id) is some(backup)
        and brief.would_expire(backup, today, place_id, period) {
      kept_there.any(row => row.0 == id) and expiring.any(row => row.0 == id)
    }
  }

  Set.of(expiring.map(((id, _)) => copy id))
}

fn would_expire(backup: Backup, period: Period?, today: Date) -> Bool {
  backup.retirement is none
    and not backup.is_expired(today)
    and last_day_of(backup.day, period) is some(last)
    and last < today
}
