// Matching the words of a search against a row of the log.
import calls
import text_search
import time { Date }
import unicode
import extra/data_table { Query }
import ../share/backup_name
import ./day_words
import ./records { Backup, reading_of }
import ./state { Logbook }

const max_words = 20

// This is room to tick over a thousand databases.
const max_choice_bytes = 50_000

// The time that it takes to read a filter grows with the square of its length.
pub fn check_size(query: Query) {
  if query.filter.size + query.sort.size > max_choice_bytes {
    fail calls.invalid("That's too many filters.")
  }
}

// A search finds a row if all of its words do. One that begins as a backup's name does may instead
// find that database's rows by the words that follow. Those are tried apart from the database's
// name, or "Pit 3, Feb 3" would find all of February.
pub type Search {
  words: List<Text>,
  databases: Map<Text, ForDatabase>,  // by id
}

data ForDatabase { name: Text, words_after_name: List<Text>? }

pub fn Search.new(book: Logbook, query: Query) -> Search {
  typed = text_search.fold(reading_of(query.search))
  var databases = Map<Text, ForDatabase>()
  for row in book.databases.all() {
    name = row.value().name
    rest = backup_name.after_database(typed, text_search.fold(reading_of(name)))
    words_after_name = rest.map(it => words_of(day_words.spell_out(it)))
    databases[row.key()] = ForDatabase { name, words_after_name }
  }

  Search { words: words_of(query.search), databases }
}

// The row is about that backup, and `details` is what it has besides the backup's name. A trial's
// row has a day of its own too, which is no part of that name.
pub fn Search.finds(self, backup: Backup, details: Str, tried_on: Date? = none) -> Bool {
  if @words.is_empty() { return true }
  database = @databases.get(backup.database_id) else panic("a database that's in use isn't removed")
  text = "{database.name} {details}"
  all_match(@words, text, backup.day)
    or (tried_on is some(day) and all_match(@words, text, day))
    or (database.words_after_name is some(words) and all_match(words, details, backup.day))
}

// Every word is tried on every row, so there's a limit. Leaving some out can only find more rows.
fn words_of(search: Str) -> List<Text> {
  var typed = unicode.words(search)
  typed.truncate(max_words)
  Query { search: typed.join(" ") }.search_words()
}

// `words` come from `words_of`, so they're in lower case and have no accents.
fn all_match(words: [Text], text: Str, day: Date) -> Bool {
  if words.is_empty() { return true }
  folded = text_search.fold(text)
  words.all(word => folded.contains(word) or day_words.names(word, day))
}

test "a day is found as it's shown, and not by a part of its year" {
  day = Date.of(2027, 2, 3) else never
  expect all_match(["assay", "feb", "3,", "2027"], "Assays", day)
  expect all_match([each("2027-02", "2027-02-03", "february")], "Assays", day)
  expect not all_match(["assay", each("27", "mar", "2027-03")], "Assays", day)
}

test "a search goes by its first 20 words, whatever the row's capitals and accents" {
  day = Date.of(2027, 2, 3) else never
  count = each(19, 20)
  words = words_of("{"Depot ".repeat(count)}tape")
  expect all_match(words, "DÉPÔT", day) == (count == 20)
}
