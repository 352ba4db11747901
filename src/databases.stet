// The databases that the team backs up. Everyone sees them, and a lead keeps the list.
import calls { Edit, Seen }
import fields
import time { Date }
import server/backend { Now, Staff, Tx, User }
import ./evidence
import ./records { Database, Description, Name, reading_of }
import ./state { Logbook, State }

pub data Details { name: Name, description: Description }
pub data Listed { key id: Text, details: Details }

pub data Summary {
  key id: Text,
  details: Details,
  needed_by: List<Text>,
  latest_backup: Date?,
  latest_proven: Date?,
  is_in_use: Bool,
}

pub Details is fields.Fields
pub Summary is fields.Fields

fn Listed.new(id: Str, saved: Database) -> Listed {
  Listed { id, details: Details { name: saved.name, description: saved.description } }
}

// Gives them in the order of their names.
export query list(user: User, db: State) -> List<Listed> {
  db.logbook(user).databases.all_by(it => it.name).map(row => Listed(row.key(), row.value()))
}

export query summaries(user: User, db: State, now: Now) -> List<Summary> {
  book = db.logbook(user)
  today = book.today(now)
  applications = book.applications.all_by(it => it.name).values()
  book.databases.all_by(it => it.name).map(row => {
    Listed { id, details } = Listed(row.key(), row.value())
    kept =
      evidence.for_databases(book, today, [id]).filter(backup => backup.standing is not :retired)
    Summary {
      id,
      details,
      needed_by: applications.filter(it => it.needs.has(id)).map(it => Text(it.name)),
      latest_backup: kept.map(backup => backup.day).max(),
      latest_proven: kept.filter(backup => backup.standing is :proven).map(it => it.day).max(),
      is_in_use: book.is_needed(id) or book.has_backups(id),
    }
  })
}

export mutation add(lead: Staff, edit db: State, edit tx: Tx, details: Details) -> Text {
  id = tx.new_id()
  save(edit db.logbook_to_edit(User.of_staff(lead)), id, details)
  id
}

export mutation update(lead: Staff, edit db: State, id: Text, change: Edit<Details>) -> Details {
  edit book = db.logbook_to_edit(User.of_staff(lead))
  details = change.over(Listed(id, book.database(id)).details)
  save(edit book, id, details)
  details
}

export mutation remove(lead: Staff, edit db: State, id: Text, seen: Seen<Details>) {
  edit book = db.logbook_to_edit(User.of_staff(lead))
  seen.check_unchanged(Listed(id, book.database(id)).details)
  if book.is_needed(id) {
    fail calls.invalid("An application still needs that database.")
  }

  if book.has_backups(id) {
    fail calls.invalid("That database has backups, so it stays in the log.")
  }

  book.databases.remove(id)
}

fn save(edit book: Logbook, id: Str, details: Details) {
  database = Database { name: details.name, description: details.description }
  others = book.databases.all().to_list().filter(((other_id, _)) => other_id != id)
  if others.any(((_, other)) => reading_of(other.name) == reading_of(database.name)) {
    fail calls.invalid("Another database has that name.", field: "name")
  }

  book.databases.put(id, database)
}
