// An application's backups laid out by day and database, so that it's plain why a day doesn't
// count.
import fields
import time { Date }
import server/backend { Now, User }
import ./evidence
import ./recovery { Evidence }
import ./standing { Standing }
import ./state { Logbook, State }

// What keeps a day from counting, if anything. Where several things do, the last one here wins.
pub type Verdict = proven | untested | failed | incomplete

// A database's most useful backup from one day, if it has any. `has_failure` is about all of them.
pub data Cell { backup_id: Text, standing: Standing, has_failure: Bool }

pub data Day { key day: Date, cells: List<Cell?>, verdict: Verdict }

pub Cell is fields.Fields
pub Day is fields.Fields

// `databases` names each day's cells. `earlier` and `later` are what to pass as `until` for the
// pages on either side.
pub data DayLog { databases: List<Text>, days: List<Day>, earlier: Date?, later: Date? }

const days_shown = 14

// Gives the latest day first.
export query of(user: User, db: State, now: Now, application_id: Text, until: Date?) -> DayLog {
  book = db.logbook(user)
  databases = book.named(book.application(application_id).needs)
  today = book.today(now)
  last = min(until else today, today)
  DayLog {
    databases: databases.map(((_, name)) => copy name),
    days: days_up_to(book, databases.map(((id, _)) => copy id), last),
    earlier: last.plus_days(-days_shown),
    later: if last < today { last.plus_days(days_shown) else today } else { none },
  }
}

pub data Strip { key application_id: Text, days: List<Day> }

// Gives every application's most recent days, the earliest first.
export query strips(user: User, db: State, now: Now) -> List<Strip> {
  book = db.logbook(user)
  today = book.today(now)
  book.applications.all().map(row => {
    Strip { application_id: row.key(), days: days_up_to(book, row.value().needs, today).reversed() }
  })
}

fn days_up_to(book: Logbook, database_ids: [Text], last: Date) -> List<Day> {
  var days = List<Day>()
  for back in 0..days_shown {
    day = last.plus_days(-back) else break
    known = evidence.for_day(book, day)
    cells = database_ids.map(id => best_of(book, known, id))
    days.push(Day {
      day,
      cells,
      verdict: cells.map(verdict_on).max_by(it => Int(it)) else :incomplete,
    })
  }

  days
}

fn best_of(book: Logbook, known: [Evidence], database_id: Str) -> Cell? {
  copies = known.filter(backup => backup.database_id == database_id)
  best = try copies.min_by(backup => Int(backup.standing))
  has_failure =
    copies.any(backup => book.trials_of(backup.id).any(((_, trial)) => trial.ever_failed()))
  Cell { backup_id: best.id, standing: best.standing, has_failure }
}

fn verdict_on(cell: Cell?) -> Verdict {
  match cell?.standing {
    some(:proven) => :proven
    some(:untested) => :untested
    some(:failed) => :failed
    some(:retired) | none => :incomplete
  }
}
