// Every trial of every backup, the last recorded first.
import fields
import time { Date }
import extra/data_table { Query, ServerPage }
import server/backend { Now, User }
import ./account
import ./evidence
import ./records { Backup, Outcome, Trial }
import ./search { Search }
import ./standing { Standing }
import ./state { Logbook, State }

// `standing` is the backup's, as it is now.
pub data Entry {
  key id: Text,
  backup_id: Text,
  database: Text,
  backup_day: Date,
  standing: Standing,
  outcome: Outcome,
  tried_on: Date,
  engineer: Text,
  notes: Text,
  is_corrected: Bool,
  is_withdrawn: Bool,
}

pub Entry is fields.Fields

export query list(user: User, db: State, now: Now, query: Query) -> ServerPage<Entry> {
  search.check_size(query)
  book = db.logbook(user)
  today = book.today(now)
  (wanted, outcomes) = (Search(book, query), query.filter_values("outcome"))
  var found = List<Entry>()

  // Working out a standing reads all of its backup's trials, so it's only done once for each.
  var standings = Map<Text, Standing>()
  for row in book.trials.all().reversed() {
    trial = row.value()
    if not has_outcome(trial, outcomes) { continue }
    (id, backup) = (trial.backup_id, book.backup(trial.backup_id))
    if not standings.has(id) {
      standings[id] = evidence.standing_of(book, today, id, backup)
    }

    entry = Entry(db, book, row.key(), trial, backup, standings[id])
    if wanted.finds(backup, "{entry.engineer} {entry.notes}", entry.tried_on) { found.push(entry) }
  }

  query.page_of(found)
}

// A search for failures also finds one that has been corrected to a success.
fn has_outcome(trial: Trial, wanted: [Text]) -> Bool {
  wanted.is_empty()
    or wanted.has(trial.report.outcome.name)
    or (wanted.has(Outcome.failed.name) and trial.ever_failed())
}

fn Entry.new(
  db: State,
  book: Logbook,
  id: Str,
  trial: Trial,
  backup: Backup,
  standing: Standing,
) -> Entry {
  Entry {
    id,
    backup_id: trial.backup_id,
    database: book.database_name(backup.database_id),
    backup_day: backup.day,
    standing,
    outcome: trial.report.outcome,
    tried_on: trial.report.tried_on,
    engineer: account.name_of(db, trial.recorded.user_id),
    notes: trial.report.notes,
    is_corrected: not trial.corrections.is_empty(),
    is_withdrawn: trial.withdrawal is not none,
  }
}
