// Where one application stands: its recovery day, what to restore, and what to test next.
import time { Date }
import server/backend { User }
import ./applications { Details }
import ./backups { Listed }
import ./brief
import ./evidence
import ./records { Application }
import ./recovery { Evidence }
import ./state { Logbook, State }

// One database's backups from one day. Any one of them will do.
pub data Copies { key database: Text, backups: List<Listed> }

// A day that would count if one trial worked for each of `to_test`.
pub data Chance { key day: Date, to_test: List<Copies> }

// `chances` has the latest first, and leaves out the `earlier_chances` that come after those.
pub data Outlook {
  details: Details,
  recovery_day: Date?,
  to_restore: List<Copies>,
  chances: List<Chance>,
  earlier_chances: Int,
}

const max_chances = 30

pub data Named { key id: Text, outlook: Outlook }

spec fn lists(all: [Copies], id: Text) -> Bool {
  any copies in all { copies.backups.any(backup => backup.id == id) }
}

// Whether each backup is shown as the log has it, under its own database's name.
spec fn are_true(all: [Copies], book: Logbook) -> Bool {
  every copies in all {
    not copies.backups.is_empty() and every backup in copies.backups {
      backup.is_true(book) and backup.database == copies.database
    }
  }
}

spec fn Outlook.is_right(self, book: Logbook, application: Application) -> Bool {
  needs = application.needs
  @details.name == application.name
    and @details.target_days == application.target_days
    and brief.is_recovery_day(book, needs, @recovery_day)
    and are_true(@to_restore, book)
    and every id: Text {
      lists(@to_restore, id) == brief.is_to_restore(book, needs, @recovery_day, id)
    }
}

export query of(user: User, db: State, application_id: Text) -> Outlook {
  claim if succeeds {
    db.logbook(user).applications.row(application_id) is some(application)
      and result.is_right(db.logbook(user), application)
  }

  book = db.logbook(user)
  Outlook(db, book, book.application(application_id))
}

// Gives them in the order of their names.
export query all(user: User, db: State) -> List<Named> {
  claim if succeeds {
    every named in result {
      db.logbook(user).applications.row(named.id) is some(application)
        and named.outlook.is_right(db.logbook(user), application)
    }
  }

  claim every id: Text {
    if succeeds and db.logbook(user).applications.row(id) is not none {
      result.any(named => named.id == id)
    }
  }

  book = db.logbook(user)
  by_name = book.applications.all_by(it => it.name).to_list()
  by_name.map(((id, application)) => Named { id, outlook: Outlook(db, book, application) })
}

fn Outlook.new(db: State, book: Logbook, application: Application) -> Outlook {
  claim if succeeds { result.is_right(book, application) }

  known = evidence.for_databases(book, application.needs)
  proof evidence.stands_for_log(book, application.needs, known)
  recovery_day = recovery.recovery_day(application.needs, known)
  proven = known.filter(backup => backup.day == recovery_day and backup.standing is :proven)

  suggested = recovery.worth_testing(application.needs, known)
  var days = days_of(suggested)
  earlier_chances = max(0, days.size - max_chances)
  days.truncate(max_chances)
  chances = days.map(day => Chance {
    day,
    to_test: by_database(db, book, suggested.filter(backup => backup.day == day)),
  })

  to_restore = by_database(db, book, proven)
  Outlook { details: Details(application), recovery_day, to_restore, chances, earlier_chances }
}

// Gives each day once, the latest first.
fn days_of(found: [Evidence]) -> List<Date> {
  var days = List<Date>()
  for day in found.map(backup => backup.day).sorted().reversed() {
    if days.last() != day { days.push(day) }
  }

  days
}

fn by_database(db: State, book: Logbook, found: [Evidence]) -> List<Copies> {
  proved require every it in found { evidence.is_true(book, it) }
  claim if succeeds { are_true(result, book) }
  claim every id: Text {
    if succeeds { lists(result, id) == found.any(it => it.id == id) }
  }

  book.named(found.map(backup => copy backup.database_id)).map(((id, name)) => {
    own = found.filter(backup => backup.database_id == id)
    Copies { database: name, backups: own.map(backup => backups.listed(db, book, backup.id)) }
  })
}
