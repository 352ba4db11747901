// What a new period would do at once. That can't be undone, so a lead is shown it first.
import time { Date }
import ./evidence
import ./records { Backup, Period, last_day_of }
import ./recovery
import ./state { Logbook }

// How an application's recovery day would change.
pub data Move { key application_id: Text, application: Text, before: Date?, after: Date? }

// `expiring` leaves out retired backups, and `moves` is in the order of the applications' names.
pub data Effect { old_period: Period?, expiring: Int, moves: List<Move> }

pub fn Effect.new(book: Logbook, today: Date, place_id: Str, period: Period?) -> Effect {
  kept_there = book.backups.all_with_key(it => it.kept_at, place_id).to_list()
  expiring = kept_there.filter(((_, backup)) => would_expire(backup, period, today))
  lost = Set.of(expiring.map(((id, _)) => copy id))

  applications = book.applications.all_by(it => it.name).to_list()
  known = evidence.for_applications(book, today, applications)
  moves = List.filled_by(applications.size, i => {
    (application_id, application) = applications[i]
    Move {
      application_id,
      application: application.name,
      before: recovery.recovery_day(application.needs, known[i]),
      after: recovery.recovery_day(application.needs, known[i].filter(it => not lost.has(it.id))),
    }
  })

  Effect {
    old_period: book.places.get(place_id)?.period,
    expiring: expiring.size,
    moves: moves.filter(it => it.before != it.after),
  }
}

fn would_expire(backup: Backup, period: Period?, today: Date) -> Bool {
  backup.retirement is none
    and not backup.is_expired(today)
    and last_day_of(backup.day, period) is some(last)
    and last < today
}
