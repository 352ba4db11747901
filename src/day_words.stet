// Every way in which a search may write a day. Words are in lower case here.
import time { Date }
import zone

const longest_word = 20

// Whether the word gives the day, or a part of it. Each of these is made of such words:
//
//     feb 27, 2027      27 february      2027-02-27      2027-02
pub fn names(typed: Str, day: Date) -> Bool {
  if typed.size > longest_word { return false }
  word = typed.replace(",", "")
  if word.to_int() is some(number) { return number == day.day or number == day.year }
  month = zone.format("%B", day.start_of_day()).lower_ascii()
  month.starts_with(word) or "{day}".starts_with(word)
}

// In some regions, the day in a backup's name runs together. This rewrites it in the words above:
//
//     27-feb-2027       27-02-2027       27 feb,2027
pub fn spell_out(text: Str) -> Text { text.split(' ').list().map(spell_out_word).join(" ") }

fn spell_out_word(word: Str) -> Text {
  match word.split('-').list() {
    [day, month, year] if day.size <= 2 => {
      if month.to_int() is none { "{day} {month} {year}" } else { "{year}-{month}-{day}" }
    }
    else => word.replace(",", " ")
  }
}

expect spell_out("27-feb-2027 nas") == "27 feb 2027 nas"
expect spell_out("27-02-2027") == "2027-02-27" and spell_out("2027-02-27") == "2027-02-27"
expect spell_out("27 feb,2027") == "27 feb 2027"
