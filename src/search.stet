// Matching the words of a search against a row of the log.
import calls
import text_search
import time { Date }
import unicode
import zone
import extra/data_table { Query }
import ./records { Backup, reading_of }
import ./state { Logbook }

const max_words = 20
const longest_day_word = 20

// This is room to tick over a thousand databases.
const max_choice_bytes = 50_000

// The time that it takes to read a filter grows with the square of its length.
pub fn check_size(query: Query) {
  if query.filter.size + query.sort.size > max_choice_bytes {
    fail calls.invalid("That's too many filters.")
  }
}

// Every word is tried on every row, so there's a limit. Leaving some out can only find more rows.
pub fn words_of(query: Query) -> List<Text> {
  var typed = unicode.words(query.search)
  typed.truncate(max_words)
  Query { search: typed.join(" ") }.search_words()
}

// `words` come from `words_of`, so they're in lower case and have no accents.
pub fn finds(words: [Text], text: Str, day: Date) -> Bool {
  if words.is_empty() { return true }
  folded = text_search.fold(text)
  words.all(word => {
    folded.contains(word)
      or (word.size <= longest_day_word and names_day(word.replace(",", ""), day))
  })
}

// A search that begins as a backup's name does, with its database and a comma. This has the words
// that follow, by the database's id. They're tried apart from its name, or "Pit 3, Feb 3" would
// find all of February.
pub type ByName { words_after: Map<Text, List<Text>> }

pub fn ByName.new(book: Logbook, query: Query) -> ByName {
  typed = text_search.fold(reading_of(query.search))
  var words_after = Map<Text, List<Text>>()
  for row in book.databases.all() {
    name = text_search.fold(reading_of(row.value().name))
    rest = typed.strip_prefix(name)?.trim().strip_prefix(",") else continue
    words_after[row.key()] =
      words_of(Query { search: rest.split(' ').list().map(plain_day).join(" ") })
  }

  ByName { words_after }
}

// `text` is what the row has besides its backup's name.
pub fn ByName.finds(self, backup: Backup, text: Str) -> Bool {
  @words_after.get(backup.database_id) is some(words) and finds(words, text, backup.day)
}

// In some regions a page writes a day as 27-Feb-2027, 27-02-2027 or 27 Feb,2027.
fn plain_day(word: Str) -> Text {
  match word.split('-').list() {
    [day, month, year] if day.size <= 2 => {
      if month.to_int() is none { "{day} {month} {year}" } else { "{year}-{month}-{day}" }
    }
    else => word.replace(",", " ")
  }
}

// People type a day as the page shows it, as in "Feb 27, 2027", or as 2027-02-27.
fn names_day(word: Str, day: Date) -> Bool {
  if word.to_int() is some(number) { return number == day.day or number == day.year }
  month = zone.format("%B", day.start_of_day()).lower_ascii()
  month.starts_with(word) or "{day}".starts_with(word)
}

test "a day is found as it's shown, and not by a part of its year" {
  day = Date.of(2027, 2, 3) else never
  expect finds(["assay", "feb", "3,", "2027"], "Assays", day)
  expect finds([each("2027-02", "2027-02-03", "february")], "Assays", day)
  expect not finds(["assay", each("27", "mar", "2027-03")], "Assays", day)
}

test "a search goes by its first 20 words, whatever the row's capitals and accents" {
  day = Date.of(2027, 2, 3) else never
  count = each(19, 20)
  words = words_of(Query { search: "{"Depot ".repeat(count)}tape" })
  expect finds(words, "DÉPÔT", day) == (count == 20)
}
