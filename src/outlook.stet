// Where one application stands: its recovery day, what to restore, and what to test next.
import time { Date }
import server/backend { Now, User }
import ./applications { Details }
import ./backups { Listed }
import ./brief
import ./evidence
import ./records { Application, Needs }
import ./recovery { Evidence, Lapse }
import ./state { Logbook, State }

// One database's backups from one day. Any one of them will do. `has_failure` is about all of that
// day's, including those that aren't listed, since two places' names may mean the same place.
pub data Copies { key database: Text, backups: List<Listed>, has_failure: Bool }

// A day that would count if one trial worked for each of `to_test`.
pub data Chance { key day: Date, to_test: List<Copies> }

// `chances` has the latest first, and leaves out the `earlier_chances` that come after those.
pub data Outlook {
  details: Details,
  recovery_day: Date?,
  lapse: Lapse?,
  to_restore: List<Copies>,
  chances: List<Chance>,
  earlier_chances: Int,
}

const max_chances = 30

pub data Named { key id: Text, outlook: Outlook }

spec fn lists(all: [Copies], id: Text) -> Bool {
  any copies in all { copies.backups.any(backup => backup.id == id) }
}

// Whether each backup is shown as the log has it, under its own database's name, and with a warning
// exactly if that database's backups from that day have ever failed.
spec fn are_true(all: [Copies], book: Logbook, today: Date) -> Bool {
  every copies in all {
    not copies.backups.is_empty() and every backup in copies.backups {
      backup.is_true(book, today)
        and backup.database == copies.database
        and book.backups.row(backup.id) is some(saved)
        and copies.has_failure == brief.has_failure_from(book, saved.database_id, saved.day)
    }
  }
}

spec fn restores_right(
  book: Logbook,
  today: Date,
  needs: [Text],
  day: Date?,
  to_restore: [Copies],
) -> Bool {
  opaque
  brief.is_recovery_day(book, today, needs, day)
    and are_true(to_restore, book, today)
    and every id: Text {
      lists(to_restore, id) == brief.is_to_restore(book, today, needs, day, id)
    }
}

// Whether it has just those of its day's backups that could improve the recovery day.
spec fn Chance.is_right(self, book: Logbook, today: Date, needs: [Text]) -> Bool {
  opaque
  not @to_test.is_empty() and are_true(@to_test, book, today) and every id: Text {
    lists(@to_test, id)
      == (brief.could_improve(book, today, needs, id) and book.backups.row(id)?.day == @day)
  }
}

// A day is only left out if there are 30 later ones, and the page is then told that there's more.
spec fn suggests_right(
  book: Logbook,
  today: Date,
  needs: [Text],
  chances: [Chance],
  earlier: Int,
) -> Bool {
  opaque
  (every chance in chances { chance.is_right(book, today, needs) })
    and (every i in 1..chances.size { chances[i].day < chances[i - 1].day })
    and every id: Text {
      if brief.could_improve(book, today, needs, id) and book.backups.row(id) is some(backup) {
        chances.any(chance => chance.day == backup.day)
          or (earlier > 0 and chances.size == 30 and backup.day < chances[29].day)
      }
    }
}

spec fn Outlook.is_right(self, book: Logbook, today: Date, application: Application) -> Bool {
  @details.name == application.name
    and @details.target_days == application.target_days
    and restores_right(book, today, application.needs, @recovery_day, @to_restore)
    and brief.is_lapse(book, today, application.needs, @recovery_day, @lapse)
    and suggests_right(book, today, application.needs, @chances, @earlier_chances)
}

export query of(user: User, db: State, now: Now, application_id: Text) -> Outlook {
  claim succeeds == (db.logbook(user).applications.row(application_id) is not none)
  claim if succeeds {
    db.logbook(user).applications.row(application_id) is some(application)
      and result.is_right(db.logbook(user), db.logbook(user).today(now), application)
  }

  book = db.logbook(user)
  today = book.today(now)
  application = book.application(application_id)
  Outlook(db, book, today, application, evidence.for_databases(book, today, application.needs))
}

// Gives them in the order of their names.
export query all(user: User, db: State, now: Now) -> List<Named> {
  claim succeeds
  claim if succeeds {
    every named in result {
      db.logbook(user).applications.row(named.id) is some(application)
        and named.outlook.is_right(db.logbook(user), db.logbook(user).today(now), application)
    }
  }

  claim every id: Text {
    if succeeds and db.logbook(user).applications.row(id) is not none {
      result.any(named => named.id == id)
    }
  }

  book = db.logbook(user)
  today = book.today(now)
  by_name = book.applications.all_by(it => it.name).to_list()
  known = evidence.for_applications(book, today, by_name)
  List.filled_by(by_name.size, i => Named {
    id: by_name[i].0,
    outlook: Outlook(db, book, today, by_name[i].1, known[i]),
  })
}

fn Outlook.new(
  db: State,
  book: Logbook,
  today: Date,
  application: Application,
  known: [Evidence],
) -> Outlook {
  proved require evidence.covers(book, today, known, application.needs)
  claim succeeds
  claim if succeeds { result.is_right(book, today, application) }

  needs = application.needs
  proof evidence.stands_for_log(book, today, needs, known)
  recovery_day = recovery.recovery_day(needs, known)
  proven = known.filter(backup => backup.day == recovery_day and backup.standing is :proven)
  to_restore: List<Copies> = if recovery_day is some(day) {
    by_database(db, book, today, day, proven)
  } else {
    []
  }

  prove restores_right(book, today, needs, recovery_day, to_restore)

  (chances, earlier_chances) =
    chances_among(db, book, today, needs, recovery.worth_testing(needs, known))
  lapse = lapse_among(book, today, needs, known, recovery_day)
  Outlook {
    details: Details(application),
    recovery_day,
    lapse,
    to_restore,
    chances,
    earlier_chances,
  }
}

fn lapse_among(
  book: Logbook,
  today: Date,
  needs: Needs,
  known: [Evidence],
  recovery_day: Date?,
) -> Lapse? {
  proved require evidence.covers(book, today, known, needs)
  proved require brief.is_recovery_day(book, today, needs, recovery_day)
  claim brief.is_lapse(book, today, needs, recovery_day, result)

  proof evidence.foretells_log(book, today, needs, known)
  recovery.lapse_of(needs, known, try recovery_day)
}

// Returns the latest chances, and how many it left out.
fn chances_among(
  db: State,
  book: Logbook,
  today: Date,
  needs: [Text],
  suggested: [Evidence],
) -> (List<Chance>, Int) {
  proved require are_suggestions(book, today, needs, suggested)
  claim succeeds
  claim if succeeds { suggests_right(book, today, needs, result.0, result.1) }

  days = days_of(suggested)
  shown = min(days.size, max_chances)
  chances = days[..shown].map(day => chance_on(db, book, today, needs, suggested, day))
  prove every i in 0..shown { chances[i].day == days[i] }
  prove every id: Text {
    if brief.could_improve(book, today, needs, id) and book.backups.row(id) is some(backup) {
      days.has(backup.day)
    }
  }

  (chances, days.size - shown)
}

spec fn are_suggestions(book: Logbook, today: Date, needs: [Text], found: [Evidence]) -> Bool {
  (every it in found {
    evidence.is_true(book, today, it) and brief.could_improve(book, today, needs, it.id)
  })
    and every id: Text {
      if brief.could_improve(book, today, needs, id) { found.any(it => it.id == id) }
    }
}

fn chance_on(
  db: State,
  book: Logbook,
  today: Date,
  needs: [Text],
  suggested: [Evidence],
  day: Date,
) -> Chance {
  proved require are_suggestions(book, today, needs, suggested)
    and suggested.any(it => it.day == day)
  claim succeeds
  claim if succeeds { result.day == day and result.is_right(book, today, needs) }

  Chance {
    day,
    to_test: by_database(db, book, today, day, suggested.filter(backup => backup.day == day)),
  }
}

// Gives each day once, the latest first.
fn days_of(found: [Evidence]) -> List<Date> {
  claim every day in result { found.any(it => it.day == day) }
  claim every it in found { result.has(it.day) }
  claim every j in 0..result.size {
    every i in 0..j { result[j] < result[i] }
  }

  all = found.map(backup => backup.day).sorted().reversed()
  prove every j in 0..all.size {
    every i in 0..j { all[j] <= all[i] }
  }

  prove every day in all { found.any(it => it.day == day) }
  prove every it in found { all.has(it.day) }
  var days = List<Date>()
  for done, day in all {
    invariant every kept in days { all.has(kept) }
    invariant every i in 0..done { days.has(all[i]) }
    invariant if done == 0 { days.is_empty() } else { days.last() == all[done - 1] }
    invariant every j in 0..days.size {
      every i in 0..j { days[j] < days[i] }
    }

    if days.last() != day { days.push(day) }
  }

  days
}

fn by_database(
  db: State,
  book: Logbook,
  today: Date,
  day: Date,
  found: [Evidence],
) -> List<Copies> {
  proved require every it in found { evidence.is_true(book, today, it) and it.day == day }
  claim succeeds
  claim if succeeds { are_true(result, book, today) }
  claim every id: Text {
    if succeeds { lists(result, id) == found.any(it => it.id == id) }
  }

  databases = book.named(found.map(backup => copy backup.database_id))
  all = databases.map(((id, name)) => Copies {
    database: name,
    backups: listed_of(db, book, today, found, id),
    has_failure: evidence.any_copy_has_own_failure(book, id, day),
  })

  prove every it in found { databases.any(database => database.0 == it.database_id) }
  prove every i, database in databases {
    every it in found {
      if it.database_id == database.0 { all[i].backups.any(backup => backup.id == it.id) }
    }
  }

  all
}

fn listed_of(
  db: State,
  book: Logbook,
  today: Date,
  found: [Evidence],
  database_id: Str,
) -> List<Listed> {
  proved require every it in found { evidence.is_true(book, today, it) }
  claim succeeds
  claim if succeeds {
    every backup in result {
      backup.is_true(book, today)
        and found.any(it => it.id == backup.id and it.database_id == database_id)
    }
  }

  claim if succeeds {
    every it in found {
      if it.database_id == database_id { result.any(backup => backup.id == it.id) }
    }
  }

  own = found.filter(backup => backup.database_id == database_id).sorted_by(it => it.id[..])
  own.map(backup => backups.listed(db, book, today, backup.id))
}
