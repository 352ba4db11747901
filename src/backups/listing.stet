// Backups as the page shows them: one in full, or a page of those that a search finds.
part of backups

// `failures` includes those that have since been overtaken, corrected or withdrawn, and those
// that it inherits from its retired records.
pub data Listed {
  key id: Text,
  database: Text,
  day: Date,
  location: Text,
  last_day: Date?,
  standing: Standing,
  failures: Int,
  recorded: Signature,
}

pub Listed is fields.Fields

// Whether this says what the log does.
pub spec fn Listed.is_true(self, book: Logbook, today: Date) -> Bool {
  book.backups.row(@id) is some(backup)
    and book.databases.row(backup.database_id)?.name == @database
    and @day == backup.day
    and @location == backup.location
    and @last_day == backup.last_day
    and @standing == brief.standing(book, today, @id, backup)
    and (@failures > 0) == brief.has_failure(book, @id, backup)
}

pub fn listed(db: State, book: Logbook, today: Date, id: Str) -> Listed {
  claim succeeds == (book.backups.row(id) is not none)
  claim if succeeds { result.id == id and result.is_true(book, today) }

  backup = book.backup(id)
  Listed {
    id,
    database: book.database_name(backup.database_id),
    day: backup.day,
    location: backup.location,
    last_day: backup.last_day,
    standing: evidence.standing_of(book, today, id, backup),
    failures: inheritance.count_own_and_inherited_failures(book, id, backup),
    recorded: Signature(db, backup.recorded),
  }
}

pub data ShownCorrection { was: Text, signature: Signature }

pub data InFull {
  backup: Listed,
  corrections: List<ShownCorrection>,  // oldest first
  retirement: SignedReason?,
  copies: List<Listed>,
  may_correct: Bool,
  may_retire: Bool,
}

// `copies` has the database's other backups from the same day.
export query one(user: User, db: State, now: Now, id: Text) -> InFull {
  claim if succeeds {
    db.logbook(user).backups.row(id) is some(backup)
      and result.backup.location == backup.location
      and result.corrections.map(it => (it.was[..], it.signature.at))
        == backup.corrections.map(it => (it.was[..], it.made.at))
  }

  book = db.logbook(user)
  today = book.today(now)
  backup = book.backup(id)
  var copies = List<Listed>()
  for row in book.backups.all_with_key(it => it.day, backup.day) {
    if row.key() != id and row.value().database_id == backup.database_id {
      copies.push(listed(db, book, today, row.key()))
    }
  }

  InFull {
    backup: listed(db, book, today, id),
    corrections: backup.corrections.map(it => ShownCorrection {
      was: it.was,
      signature: Signature(db, it.made),
    }),
    retirement: backup.retirement.map(retirement => SignedReason(db, retirement)),
    copies,
    may_correct: state.backup_refusal(user, backup, :correct) is none,
    may_retire: state.backup_refusal(user, backup, :retire) is none,
  }
}

// Gives the latest day's first, unless the query asks for the earliest.
export query list(user: User, db: State, now: Now, query: Query) -> ServerPage<Listed> {
  search.check_size(query)
  book = db.logbook(user)
  today = book.today(now)
  var ids = matching_ids(book, today, query)
  if query.order("-day").is_descending { ids.reverse() }
  page = query.page_of(ids)
  ServerPage {
    rows: page.rows.map(id => listed(db, book, today, id)),
    total: page.total,
    query: page.query,
  }
}

fn matching_ids(book: Logbook, today: Date, query: Query) -> List<Text> {
  (database_ids, standings) = (query.filter_values("database"), query.filter_values("standing"))
  wanted = Search(book, query)
  var ids = List<Text>()
  for row in book.backups.all_by(it => it.day) {
    backup = row.value()
    if not database_ids.is_empty() and not database_ids.has(backup.database_id) { continue }
    if not standings.is_empty()
        and not standings.has(evidence.standing_of(book, today, row.key(), backup).name) {
      continue
    }

    if wanted.finds(backup, backup.location) { ids.push(row.key()) }
  }

  ids
}
