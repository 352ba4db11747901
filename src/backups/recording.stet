// Recording a day's backups.
part of backups

// One night's job usually backs up several databases to the same place.
pub data Batch { day: Date, database_ids: Chosen, location: Location }
pub type Chosen = List<Text> where not it.is_empty(), "Choose at least one database."

// Returns the new backups' ids, in the order of their databases.
export mutation record(user: User, edit db: State, edit tx: Tx, batch: Batch) -> List<Text> {
  edit book = db.logbook_to_edit(user)
  Batch { day, database_ids, location } = batch
  today = book.today(tx.now)
  if day > today {
    fail calls.invalid("That day hasn't come yet. Today is {today}.", field: "day")
  }

  last_day = check_last_day(day, book.period_at(location), today)
  ids = database_ids.map(_ => tx.new_id())
  add_all(edit book, ids, batch, state.stamp(tx), last_day)
  ids
}

// The proofs of the rules go by these claims.
fn add_all(edit book: Logbook, ids: [Text], batch: Batch, recorded: Stamp, last_day: Date?) {
  claim identical(book, Logbook { ..old book, backups: book.backups })
  claim every id: Text {
    book.backups.row(id) == (old book).backups.row(id)
      or ((old book).backups.row(id) is none
        and book.backups.row(id) is some(added)
        and book.databases.has(added.database_id)
        and added == Backup {
          database_id: added.database_id,
          day: batch.day,
          location: batch.location,
          recorded,
          last_day,
        })
  }

  Batch { day, database_ids, location } = batch
  for i, database_id in database_ids {
    name = book.database(database_id).name
    (id, backup) = (ids[i], Backup { database_id, day, location, recorded, last_day })
    if is_duplicate(book, id, backup) {
      fail calls.invalid("That backup of {name} is already in the log, so nothing was recorded.")
    }

    book.backups.insert(id, backup)
  }
}

// Returns the last day of a new backup, and refuses one that would already be expired.
fn check_last_day(day: Date, period: Period?, today: Date) -> Date? {
  claim fails == (records.last_day_of(day, period) is some(last) and last < today)
  claim if succeeds { result == records.last_day_of(day, period) }

  last_day = records.last_day_of(day, period)
  if period is some(days) and last_day is some(last) and last < today {
    fail calls.invalid(
      "That place keeps backups for {days.with_noun("day", "days")}, so one from that day has already expired.",
      field: "day",
    )
  }

  last_day
}

// The places that the last hundred backups went to, to save typing them again.
export query recent_locations(user: User, db: State) -> List<Text> {
  var locations = List<Text>()
  for row in db.logbook(user).backups.all().reversed().limit(100) {
    location = unicode.trim(row.value().location)
    if not locations.has(Text(location)) { locations.push(location) }
  }

  locations
}
