// A backup's name is its database's, a comma and its day, as in "Assays, Feb 22, 2027". The screens
// write it and the search reads it, so both are here.
import locale
import time { Date }

pub fn write(database: Str, day: Date) -> Text { "{database}, {locale.date(day)}" }

pub fn write_without_year(database: Str, day: Date) -> Text {
  "{database}, {locale.date(day, :month_and_day)}"
}

// Returns what follows the comma, if `typed` begins as the names of that database's backups do.
pub fn after_database(typed: Str, database: Str) -> Str? {
  from typed

  typed.strip_prefix(database)?.trim().strip_prefix(",")
}
