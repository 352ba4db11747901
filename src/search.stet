// Matching the words of a search against a row of the log.
import text_search
import time { Date }
import zone

// `words` are in lower case, as a table's query gives them.
pub fn finds(words: [Text], text: Str, day: Date) -> Bool {
  words.all(word => text_search.contains(text, word) or names_day(word.replace(",", ""), day))
}

// People type a day as the page shows it, as in "Feb 27, 2027", or as 2027-02-27.
fn names_day(word: Str, day: Date) -> Bool {
  if word.to_int() is some(number) { return number == day.day or number == day.year }
  month = zone.format("%B", day.start_of_day()).lower_ascii()
  month.starts_with(word) or "{day}".starts_with(word)
}

test "a day is found as it's shown, and not by a part of its year" {
  day = Date.of(2027, 2, 3) else never
  expect finds(["assay", "feb", "3,", "2027"], "Assays", day)
  expect finds([each("2027-02", "2027-02-03", "february")], "Assays", day)
  expect not finds(["assay", each("27", "mar", "2027-03")], "Assays", day)
}
