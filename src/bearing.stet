// What one backup means for each application that needs its database.
import time { Date }
import server/backend { Now, User }
import ./brief
import ./evidence
import ./records { Application, Backup }
import ./recovery { Evidence }
import ./state { Logbook, State }

pub type Part =
  | relied_on  // The recovery day rests on it, or on it and another good copy.
  | could_improve
  | no_part

pub data Bearing { key application_id: Text, application: Text, recovery_day: Date?, part: Part }

spec fn Bearing.is_right(self, book: Logbook, today: Date, backup_id: Text) -> Bool {
  book.applications.row(@application_id) is some(application)
    and brief.is_recovery_day(book, today, application.needs, @recovery_day)
    and (@part is :relied_on)
      == brief.is_to_restore(book, today, application.needs, @recovery_day, backup_id)
    and (@part is :could_improve) == brief.could_improve(book, today, application.needs, backup_id)
}

export query of(user: User, db: State, now: Now, backup_id: Text) -> List<Bearing> {
  claim succeeds == (db.logbook(user).backups.row(backup_id) is not none)
  claim if succeeds {
    every bearing in result {
      bearing.is_right(db.logbook(user), db.logbook(user).today(now), backup_id)
    }
  }

  // Whoever is about to retire a backup sees every application that could rest on it.
  claim every id: Text {
    if succeeds
        and db.logbook(user).backups.row(backup_id) is some(backup)
        and db.logbook(user).applications.row(id) is some(application)
        and application.needs.has(backup.database_id) {
      result.any(bearing => bearing.application_id == id)
    }
  }

  book = db.logbook(user)
  today = book.today(now)
  backup = book.backup(backup_id)
  all = book.applications.all_by(it => it.name).to_list()
  needing = all.filter(((_, application)) => application.needs.has(backup.database_id))
  known = evidence.for_applications(book, today, needing)
  List.filled_by(
    needing.size,
    i => Bearing(book, today, needing[i].0, needing[i].1, backup_id, backup, known[i]),
  )
}

fn Bearing.new(
  book: Logbook,
  today: Date,
  application_id: Str,
  application: Application,
  backup_id: Str,
  backup: Backup,
  known: [Evidence],
) -> Bearing {
  proved require book.applications.row(application_id) == application
  proved require book.backups.row(backup_id) == backup and application.needs.has(backup.database_id)
  proved require evidence.covers(book, today, known, application.needs)
  claim result.application_id == application_id and result.is_right(book, today, backup_id)

  Application { name, needs, .. } = application
  proof evidence.stands_for_log(book, today, needs, known)
  recovery_day = recovery.recovery_day(needs, known)
  is_proven = evidence.standing_of(book, today, backup_id, backup) is :proven
  part: Part = if is_proven and backup.day == recovery_day {
    :relied_on
  } else if recovery.worth_testing(needs, known).any(it => it.id == backup_id) {
    :could_improve
  } else {
    :no_part
  }

  Bearing { application_id, application: name, recovery_day, part }
}
