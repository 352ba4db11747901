// Asks before a correction or a retirement that would turn backups to failed.
import locale
import widgets/dialog
import ../../share/backup_name
import ../../src/failing { Failing }

// With none, there's nothing to ask.
pub fn confirm_failing(all: List<Failing>, accept: Str) -> Bool {
  if all.is_empty() { return true }
  names = locale.list(all.map(it => "{backup_name.write(it.database, it.day)} (at {it.location})"))
  await dialog.confirm(
    "{all.size.with_noun("backup", "backups")} would be failed",
    detail: "{names} would be failed, by inheriting a retired record's failure. Only a new trial will prove {if all.size == 1 { "it" } else { "each" }}.",
    accept: accept,
    is_destructive: true,
  )
}
