// An application's backups laid out by day and database, so that it's plain why a day doesn't
// count.
import fields
import time { Date }
import server/backend { Now, User }
import ./brief
import ./evidence
import ./recovery { Evidence }
import ./standing { Standing }
import ./state { Logbook, State }

// What keeps a day from counting, if anything. Where several things do, the last one here wins.
pub type Verdict = proven | untested | failed | incomplete

// A database's most useful backup from one day, if it has any. `has_failure` is about all of them.
pub data Cell { backup_id: Text, standing: Standing, has_failure: Bool }

pub data Day { key day: Date, cells: List<Cell?>, verdict: Verdict }

pub Cell is fields.Fields
pub Day is fields.Fields

// `databases` names each day's cells. `earlier` and `later` are what to pass as `until` for the
// pages on either side.
pub data DayLog { databases: List<Text>, days: List<Day>, earlier: Date?, later: Date? }

const days_shown = 14

// The verdict is worked out apart from the recovery day, and has to go by the same rule.
spec fn Day.is_right(self, book: Logbook, today: Date, needs: [Text]) -> Bool {
  (@verdict is :proven) == brief.counts(book, today, needs, @day)
    and (@verdict is :proven | :untested) == brief.could_count(book, today, needs, @day)
}

spec fn Day.has_cells(self, book: Logbook, today: Date, database_ids: [Text]) -> Bool {
  @cells.size == database_ids.size
    and every i, id in database_ids { is_right(book, today, id, @day, @cells[i]) }
}

spec fn is_right(book: Logbook, today: Date, database_id: Str, day: Date, cell: Cell?) -> Bool {
  is_best(book, today, database_id, day, cell)
    and (cell?.has_failure == true) == brief.has_failure_from(book, database_id, day)
}

// Gives the latest day first.
export query of(user: User, db: State, now: Now, application_id: Text, until: Date?) -> DayLog {
  claim succeeds == (db.logbook(user).applications.row(application_id) is not none)
  claim if succeeds {
    db.logbook(user).applications.row(application_id) is some(application)
      and every row in result.days {
        row.is_right(db.logbook(user), db.logbook(user).today(now), application.needs)
      }
  }

  claim if succeeds {
    every row in result.days {
      row.cells.size == result.databases.size and every i, name in result.databases {
        any id: Text {
          db.logbook(user).databases.row(id)?.name == name
            and is_right(db.logbook(user), db.logbook(user).today(now), id, row.day, row.cells[i])
        }
      }
    }
  }

  book = db.logbook(user)
  databases = book.named(book.application(application_id).needs)
  today = book.today(now)
  last = min(until else today, today)
  DayLog {
    databases: databases.map(((_, name)) => copy name),
    days: days_up_to(book, today, databases.map(((id, _)) => copy id), last),
    earlier: last.plus_days(-days_shown),
    later: if last < today { last.plus_days(days_shown) else today } else { none },
  }
}

pub data Strip { key application_id: Text, days: List<Day> }

// Gives every application's most recent days, the earliest first.
export query strips(user: User, db: State, now: Now) -> List<Strip> {
  claim succeeds and every strip in result {
    db.logbook(user).applications.row(strip.application_id) is some(application)
      and every row in strip.days {
        row.is_right(db.logbook(user), db.logbook(user).today(now), application.needs)
      }
  }

  claim every id: Text {
    if succeeds and db.logbook(user).applications.row(id) is not none {
      result.any(strip => strip.application_id == id)
    }
  }

  book = db.logbook(user)
  today = book.today(now)
  book.applications.all().to_list().map(((id, application)) => {
    Strip { application_id: id, days: days_up_to(book, today, application.needs, today).reversed() }
  })
}

fn days_up_to(book: Logbook, today: Date, database_ids: [Text], last: Date) -> List<Day> {
  proved require not database_ids.is_empty()
  claim every row in result {
    row.is_right(book, today, database_ids) and row.has_cells(book, today, database_ids)
  }

  var days = List<Day>()
  for back in 0..days_shown {
    invariant every row in days {
      row.is_right(book, today, database_ids) and row.has_cells(book, today, database_ids)
    }

    day = last.plus_days(-back) else break
    days.push(Day(book, today, database_ids, day))
  }

  days
}

fn Day.new(book: Logbook, today: Date, database_ids: [Text], day: Date) -> Day {
  proved require not database_ids.is_empty()
  claim result.day == day and result.is_right(book, today, database_ids)
  claim result.has_cells(book, today, database_ids)

  known = evidence.for_day(book, today, day)
  cells = database_ids.map(id => best_of(book, today, known, id, day))
  prove every i, id in database_ids { is_best(book, today, id, day, cells[i]) }
  verdicts = cells.map(verdict_on)
  prove every i, id in database_ids {
    (verdicts[i] is :proven) == brief.has_backup(book, today, id, day, :proven)
      and (verdicts[i] is :proven | :untested)
        == (brief.has_backup(book, today, id, day, :proven)
          or brief.has_backup(book, today, id, day, :untested))
  }

  Day { day, cells, verdict: verdicts.max_by(it => Int(it)) else :incomplete }
}

// Whether the cell leads to a backup of that database and day, and none of the others stands
// better.
spec fn is_best(book: Logbook, today: Date, database_id: Str, day: Date, cell: Cell?) -> Bool {
  (if cell is some(best) {
    book.backups.row(best.backup_id) is some(backup)
      and backup.database_id == database_id
      and backup.day == day
      and best.standing == brief.standing(book, today, best.backup_id, backup)
  })
    and every standing: Standing {
      if brief.has_backup(book, today, database_id, day, standing) {
        cell is some(best) and Int(best.standing) <= Int(standing)
      }
    }
}

fn best_of(book: Logbook, today: Date, known: [Evidence], database_id: Str, day: Date) -> Cell? {
  proved require evidence.describes(book, today, known, backup => backup.day == day)
  claim is_right(book, today, database_id, day, result)

  copies = known.filter(backup => backup.database_id == database_id)
  best = try copies.min_by(backup => Int(backup.standing))
  has_failure = evidence.any_copy_has_own_failure(book, database_id, day)
  Cell { backup_id: best.id, standing: best.standing, has_failure }
}

fn verdict_on(cell: Cell?) -> Verdict {
  match cell?.standing {
    some(:proven) => :proven
    some(:untested) => :untested
    some(:failed) => :failed
    some(:expired) | some(:retired) | none => :incomplete
  }
}
