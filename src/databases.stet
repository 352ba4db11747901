// The databases that the team backs up. Everyone sees them, and a lead keeps the list.
import calls { Edit, Seen }
import fields
import server/backend { Staff, Tx, User }
import ./records { Database, Description, Name }
import ./state { Logbook, State }

pub data Details { name: Name, description: Description }
pub data Listed { key id: Text, details: Details }

pub Details is fields.Fields
pub Listed is fields.Fields

fn Listed.new(id: Str, saved: Database) -> Listed {
  Listed { id, details: Details { name: saved.name, description: saved.description } }
}

// Gives them in the order of their names.
export query list(user: User, db: State) -> List<Listed> {
  db.logbook(user).databases.all_by(it => it.name).map(row => Listed(row.key(), row.value()))
}

export mutation add(lead: Staff, edit db: State, edit tx: Tx, details: Details) -> Text {
  id = tx.new_id()
  save(edit db.logbook_to_edit(User.of_staff(lead)), id, details)
  id
}

export mutation update(lead: Staff, edit db: State, id: Text, change: Edit<Details>) -> Details {
  edit book = db.logbook_to_edit(User.of_staff(lead))
  details = change.over(Listed(id, book.database(id)).details)
  save(edit book, id, details)
  details
}

export mutation remove(lead: Staff, edit db: State, id: Text, seen: Seen<Details>) {
  edit book = db.logbook_to_edit(User.of_staff(lead))
  seen.check_unchanged(Listed(id, book.database(id)).details)
  if book.is_needed(id) {
    fail calls.invalid("An application still needs that database.")
  }

  if book.has_backups(id) {
    fail calls.invalid("That database has backups, so it stays in the log.")
  }

  book.databases.remove(id)
}

fn save(edit book: Logbook, id: Str, details: Details) {
  database = Database { name: details.name, description: details.description }
  if book.databases.has_conflict(id, database) {
    fail calls.invalid("Another database has that name.", field: "name")
  }

  book.databases.put(id, database)
}
