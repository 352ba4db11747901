// The applications, and which databases each one needs. A lead keeps the list.
import calls { Edit, Seen }
import server/backend { Staff, Tx, User }
import ./records { Application, Description, Name, Needs, Target, reading_of }
import ./state { Logbook, State }

pub data Details { name: Name, description: Description, needs: Needs, target_days: Target = 7 }

pub fn Details.new(saved: Application) -> Details {
  Application { name, description, needs, target_days } = saved
  Details { name, description, needs, target_days }
}

export mutation add(lead: Staff, edit db: State, edit tx: Tx, details: Details) -> Text {
  id = tx.new_id()
  save(edit db.logbook_to_edit(User.of_staff(lead)), id, details)
  id
}

export mutation update(lead: Staff, edit db: State, id: Text, change: Edit<Details>) -> Details {
  edit book = db.logbook_to_edit(User.of_staff(lead))
  details = change.over(Details(book.application(id)))
  save(edit book, id, details)
  details
}

// Its databases stay, with their backups and trials.
export mutation remove(lead: Staff, edit db: State, id: Text, seen: Seen<Details>) {
  edit book = db.logbook_to_edit(User.of_staff(lead))
  seen.check_unchanged(Details(book.application(id)))
  book.applications.remove(id)
}

fn save(edit book: Logbook, id: Str, details: Details) {
  Details { name, description, needs, target_days } = details
  if not needs.all(database_id => book.databases.has(database_id)) {
    fail calls.invalid("One of those databases has been removed.")
  }

  if Set.of(needs).size < needs.size { fail calls.invalid("Choose each database only once.") }

  others = book.applications.all().to_list().filter(((other_id, _)) => other_id != id)
  if others.any(((_, other)) => reading_of(other.name) == reading_of(name)) {
    fail calls.invalid("Another application has that name.", field: "name")
  }

  book.applications.put(id, Application { name, description, needs, target_days })
}
