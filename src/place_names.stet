// Which places are listed, and how each is spelled. A place's id is the `reading_of` its name, so
// its backups may spell it in several ways.
//
// It goes by the spelling of its first backup. A correction could change which that is, or leave it
// with none, so each correction saves the spellings of both places, and those then come first.
import calls
import unicode
import ./records { Backup, reading_of }
import ./state { Logbook }

// Returns none if the place isn't listed. It's listed while it has a backup or a period.
fn listed_name(book: Logbook, id: Str) -> Text? {
  first = first_backup_at(book, id)
  if first is none and book.places.get(id)?.period is none { return none }
  book.spellings.get(id) else first.map(((_, backup)) => unicode.trim(backup.location))
}

fn first_backup_at(book: Logbook, id: Str) -> (Text, Backup)? {
  book.backups.all_with_key(it => it.kept_at, id).limit(1).to_list().first()
}

pub fn check_listed(book: Logbook, id: Str) {
  if listed_name(book, id) is none { fail calls.not_found("No backup is kept there.") }
}

// Returns each listed place's id and name, in the order of the ids.
pub fn all_listed(book: Logbook) -> List<(Text, Text)> {
  var ids = List<Text>()
  while next_with_backups(book, ids.last()) is some(id) { ids.push(id) }
  ids.retain(id => not book.places.has(id))
  (ids + book.places.all().keys()).sorted().filter_map(id => (copy id, try listed_name(book, id)))
}

// This skips the rest of a place's backups without reading them.
fn next_with_backups(book: Logbook, id: Text?) -> Text? {
  next = try book.backups.all_by(it => it.kept_at).after(id).limit(1).values().first()
  reading_of(next.location)
}

// For a backup that's about to be corrected from `was` to `location`. Neither place is respelled by
// its going or coming, unless it's the first backup there and only its spelling changes.
pub fn save_spellings(edit book: Logbook, backup_id: Str, was: Str, location: Str) {
  claim identical(book, Logbook { ..old book, spellings: book.spellings })

  (from, to) = (reading_of(was), reading_of(location))
  book.spellings.put(from, listed_name(book, from) else panic("the backup is still there"))
  if listed_name(book, to) is some(name) and first_backup_at(book, to)?.0 != backup_id {
    book.spellings.put(to, name)
  } else {
    book.spellings.put(to, unicode.trim(location))
  }
}
