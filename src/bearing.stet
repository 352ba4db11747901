// What one backup means for each application that needs its database.
import time { Date }
import server/backend { User }
import ./evidence
import ./records { Application }
import ./recovery
import ./state { State }

pub type Part =
  | relied_on  // The recovery day rests on it, or on it and another good copy.
  | could_improve
  | no_part

pub data Bearing { key application_id: Text, application: Text, recovery_day: Date?, part: Part }

export query of(user: User, db: State, backup_id: Text) -> List<Bearing> {
  book = db.logbook(user)
  backup = book.backup(backup_id)
  is_proven = evidence.standing_of(book, backup_id, backup) is :proven
  var found = List<Bearing>()
  for row in book.applications.all_by(it => it.name) {
    Application { name, needs, .. } = row.value()
    if not needs.has(backup.database_id) { continue }
    known = evidence.for_databases(book, needs)
    recovery_day = recovery.recovery_day(needs, known)
    part: Part = if is_proven and backup.day == recovery_day {
      :relied_on
    } else if recovery.worth_testing(needs, known).any(it => it.id == backup_id) {
      :could_improve
    } else {
      :no_part
    }

    found.push(Bearing { application_id: row.key(), application: name, recovery_day, part })
  }

  found
}
