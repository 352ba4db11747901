// Recording backups, correcting their places, and finding them again.
import calls { Edit, Seen }
import fields
import time { Date }
import unicode
import extra/data_table { Query, ServerPage }
import server/backend { Now, Tx, User }
import ./account
import ./brief
import ./evidence
import ./failing { Failing }
import ./records {
  Backup, Link, Location, Period, PlaceCorrection, Reason, Retraction, Stamp, max_corrections,
}
import ./search
import ./signatures { Signature, SignedReason }
import ./standing { Standing }
import ./state { Logbook, State }

// One night's job usually backs up several databases to the same place.
pub data Batch { day: Date, database_ids: Chosen, location: Location }
pub type Chosen = List<Text> where not it.is_empty(), "Choose at least one database."

// `failures` includes those that have since been overtaken, corrected or withdrawn, and those
// that it inherits from its retired records.
pub data Listed {
  key id: Text,
  database: Text,
  day: Date,
  location: Text,
  last_day: Date?,
  standing: Standing,
  failures: Int,
  recorded: Signature,
}

pub Listed is fields.Fields

pub data ShownCorrection { was: Text, signature: Signature }

pub data InFull {
  backup: Listed,
  corrections: List<ShownCorrection>,  // oldest first
  retirement: SignedReason?,
  copies: List<Listed>,
  may_correct: Bool,
  may_retire: Bool,
}

// Returns the new backups' ids, in the order of their databases.
export mutation record(user: User, edit db: State, edit tx: Tx, batch: Batch) -> List<Text> {
  edit book = db.logbook_to_edit(user)
  Batch { day, database_ids, location } = batch
  today = book.today(tx.now)
  if day > today {
    fail calls.invalid("That day hasn't come yet. Today is {today}.", field: "day")
  }

  last_day = check_last_day(day, book.period_at(location), today)
  ids = database_ids.map(_ => tx.new_id())
  add_all(edit book, ids, batch, state.stamp(tx), last_day)
  ids
}

// The proofs of the rules go by these claims.
fn add_all(edit book: Logbook, ids: [Text], batch: Batch, recorded: Stamp, last_day: Date?) {
  claim identical(book, Logbook { ..old book, backups: book.backups })
  claim every id: Text {
    book.backups.row(id) == (old book).backups.row(id)
      or ((old book).backups.row(id) is none
        and book.backups.row(id) is some(added)
        and book.databases.has(added.database_id)
        and added == Backup {
          database_id: added.database_id,
          day: batch.day,
          location: batch.location,
          recorded,
          last_day,
        })
  }

  Batch { day, database_ids, location } = batch
  for i, database_id in database_ids {
    name = book.database(database_id).name
    (id, backup) = (ids[i], Backup { database_id, day, location, recorded, last_day })
    if is_in_log(book, backup) {
      fail calls.invalid("That backup of {name} is already in the log, so nothing was recorded.")
    }

    book.backups.insert(id, backup)
  }
}

// Returns the last day of a new backup, and refuses one that would already be expired.
fn check_last_day(day: Date, period: Period?, today: Date) -> Date? {
  claim fails == (records.last_day_of(day, period) is some(last) and last < today)
  claim if succeeds { result == records.last_day_of(day, period) }

  last_day = records.last_day_of(day, period)
  if period is some(days) and last_day is some(last) and last < today {
    fail calls.invalid(
      "That place keeps backups for {days.with_noun("day", "days")}, so one from that day has already expired.",
      field: "day",
    )
  }

  last_day
}

fn is_in_log(book: Logbook, backup: Backup) -> Bool {
  claim result == any id: Text {
    book.backups.row(id) is some(other)
      and other.retirement is none
      and other.identity() == backup.identity()
  }

  book.backups
    .all_with_key(it => it.identity, backup.identity())
    .values()
    .any(it => it.retirement is none)
}

pub data Whereabouts { location: Location }

// Whether that correction would expire the backup at once. It's refused if the correction would be.
export query would_expire(user: User, db: State, now: Now, id: Text, to: Whereabouts) -> Bool {
  book = db.logbook(user)
  today = book.today(now)
  backup = book.backup_to_change(user, id, :correct)
  to.location != backup.location
    and moved(book, today, id, backup, to.location).is_expired(today)
    and not backup.is_expired(today)
}

// The backups that that correction would turn to failed, found by making it in a copy of the log.
export query failing_if_corrected(
  user: User,
  db: State,
  now: Now,
  id: Text,
  to: Whereabouts,
) -> List<Failing> {
  var book = copy db.logbook(user)
  today = book.today(now)
  backup = book.backup_to_change(user, id, :correct)
  if to.location == backup.location { return [] }
  there = moved(book, today, id, backup, to.location)

  // allow(lost-edit): this only asks
  save_correction(edit book, today, id, backup, there, Stamp { user_id: user.id, at: now })
}

// Expiry can't be undone, and only a new trial undoes a failure. So `may_expire` and `may_fail` say
// what the person has been told, and has accepted.
export mutation correct_place(
  user: User,
  edit db: State,
  edit tx: Tx,
  id: Text,
  may_expire: Bool,
  may_fail: List<Failing>,
  change: Edit<Whereabouts>,
) -> Whereabouts {
  claim if succeeds {
    (before, after, today) =
      ((old db).logbook(user), db.logbook(user), (old db).logbook(user).today(old tx.now))
    before.backups.row(id) is some(was)
      and after.backups.row(id) is some(backup)
      and brief.follows_correction(before, after, today, id, result.location)
      and identical(after.trials, before.trials)
      and (may_expire or brief.is_expired(was, today) or not brief.is_expired(backup, today))
      and if was.location == backup.location {
        identical(after, before)
      } else {
        brief.links_failures(before, after, id, was, was.location)
          and brief.links_failures(before, after, id, was, backup.location)
      }
  }

  // No backup at all is turned to failed, unless the person has accepted that.
  claim every any_id: Text {
    (before, after) = ((old db).logbook(user), db.logbook(user))
    if succeeds and brief.turns_failed(before, after, before.today(old tx.now), any_id) {
      may_fail.any(it => it.id == any_id)
    }
  }

  edit book = db.logbook_to_edit(user)
  today = book.today(tx.now)
  backup = book.backup_to_change(user, id, :correct)
  Whereabouts { location } = change.over(Whereabouts { location: backup.location })
  if location == backup.location { return Whereabouts { location } }

  there = moved(book, today, id, backup, location)
  if there.is_expired(today) and not backup.is_expired(today) and not may_expire {
    fail calls.invalid("This backup would now expire at once there, so nothing was saved.")
  }

  turned = save_correction(edit book, today, id, backup, there, state.stamp(tx))
  failing.check_accepted(turned, may_fail)
  Whereabouts { location }
}

// Returns the backups that it has turned to failed.
fn save_correction(
  edit book: Logbook,
  today: Date,
  id: Str,
  backup: Backup,
  there: Backup,
  made: Stamp,
) -> List<Failing> {
  proved require book.backups.row(id) == backup
  proved require there == Backup { ..backup, location: there.location, last_day: there.last_day }
  proved require backup.retirement is none and not is_taken(book, id, there)
  claim if succeeds { failing.are_all(result, old book, book, today) }
  claim if succeeds {
    brief.links_failures(old book, book, id, backup, backup.location)
  }

  claim if succeeds {
    brief.links_failures(old book, book, id, backup, there.location)
  }

  before = copy book
  var corrected = copy there
  corrected.corrections.push(PlaceCorrection { was: backup.location, made })
  link_failures(edit book, id, backup, there.location, made)
  save_spellings(edit book, id, backup.location, there.location)
  book.backups.put(id, corrected)
  proof brief.correction_fails_no_other(before, book, today, id, backup, corrected)
  failing.among(before, book, today, [(id, corrected)])
}

// Returns the backup as it would be at that place, or refuses the correction.
fn moved(book: Logbook, today: Date, id: Str, backup: Backup, location: Location) -> Backup {
  if backup.corrections.size >= max_corrections {
    fail calls.invalid(
      "A backup's place can only be corrected {max_corrections} times. Retire it, and record it again."
    )
  }

  there = Backup { ..backup, location }
  check_free(book, id, there)

  // One that has expired keeps its last day, since nothing may bring it back.
  if backup.is_expired(today) { return there }
  Backup { ..there, last_day: records.last_day_of(backup.day, book.period_at(location)) }
}

// Otherwise a backup would shed the failures that it has inherited, and one that has failed could
// be moved aside, retired and recorded afresh.
fn link_failures(edit book: Logbook, id: Str, backup: Backup, location: Str, made: Stamp) {
  claim identical(book, Logbook { ..old book, links: book.links })
  claim every link: Link {
    if (old book).links.row(link) is some(row) { book.links.row(link) == row }
  }

  claim brief.links_no_more(old book, book, id, backup, location)
  claim brief.links_failures(old book, book, id, backup, backup.location)
  claim brief.links_failures(old book, book, id, backup, location)

  spec before = book
  (from, to) = (records.reading_of(backup.location), records.reading_of(location))
  trials = evidence.trials_on_record(book, id, backup)
  for done, (_, trial) in trials {
    invariant every link: Link {
      if before.links.row(link) is some(row) { book.links.row(link) == row }
    }

    invariant every (_, it) in trials[..done] {
      if it.ever_failed() {
        book.links.row((backup.database_id, backup.day, from, it.backup_id)) is not none
          and book.links.row((backup.database_id, backup.day, to, it.backup_id)) is not none
      }
    }

    if not trial.ever_failed() { continue }
    add_link(edit book, (backup.database_id, backup.day, from, trial.backup_id), made)
    add_link(edit book, (backup.database_id, backup.day, to, trial.backup_id), made)
  }
}

fn add_link(edit book: Logbook, link: Link, made: Stamp) {
  if not book.links.has(link) { book.links.insert(link, made) }
}

// A place isn't respelled by a backup that comes or goes, and may still be listed once all have
// gone. Correcting the spelling on its first backup does respell it.
fn save_spellings(edit book: Logbook, id: Str, was: Str, location: Str) {
  claim identical(book, Logbook { ..old book, spellings: book.spellings })

  (from, to) = (records.reading_of(was), records.reading_of(location))
  book.spellings.put(from, book.place_name(from))
  if book.listed_name(to) is some(name) and book.first_backup_at(to)?.0 != id {
    book.spellings.put(to, name)
  } else {
    book.spellings.put(to, unicode.trim(location))
  }
}

spec fn is_taken(book: Logbook, id: Str, backup: Backup) -> Bool {
  any other_id: Text {
    other_id != id
      and book.backups.row(other_id) is some(other)
      and other.retirement is none
      and other.identity() == backup.identity()
  }
}

fn check_free(book: Logbook, id: Str, backup: Backup) {
  claim fails == is_taken(book, id, backup)

  same = book.backups.all_with_key(it => it.identity, backup.identity()).to_list()
  if same.any(((other_id, other)) => other_id != id and other.retirement is none) {
    fail calls.invalid(
      "This database already has another backup from that day there.",
      field: "location",
    )
  }
}

// The backups that retiring this one would turn to failed.
export query failing_if_retired(
  user: User,
  db: State,
  now: Now,
  id: Text,
  reason: Reason,
) -> List<Failing> {
  var book = copy db.logbook(user)
  (today, backup) = (book.today(now), book.backup_to_change(user, id, :retire))
  made = Stamp { user_id: user.id, at: now }

  // allow(lost-edit): this only asks
  save_retirement(edit book, today, id, backup, Retraction { reason, made })
}

// For a backup that no longer exists, or never did. `seen` keeps someone from retiring one that a
// colleague has only just proven, and `seen_corrections` one whose place they've corrected. That's
// a count, since the place itself may have been changed and changed back.
export mutation retire(
  user: User,
  edit db: State,
  edit tx: Tx,
  id: Text,
  seen: Seen<Standing>,
  seen_corrections: Seen<Int>,
  may_fail: List<Failing>,
  reason: Reason,
) {
  // rules.stet has each change of place add a correction, and never lets one go.
  claim if succeeds {
    (old db).logbook(user).backups.row(id)?.corrections.size == seen_corrections.value
  }

  // No backup at all is turned to failed, unless the person has accepted that.
  claim every any_id: Text {
    (before, after) = ((old db).logbook(user), db.logbook(user))
    if succeeds and brief.turns_failed(before, after, before.today(old tx.now), any_id) {
      may_fail.any(it => it.id == any_id)
    }
  }

  edit book = db.logbook_to_edit(user)
  (today, backup) = (book.today(tx.now), book.backup_to_change(user, id, :retire))
  seen.check_unchanged(evidence.standing_of(book, today, id, backup))
  seen_corrections.check_unchanged(backup.corrections.size)
  retirement = Retraction { reason, made: state.stamp(tx) }
  turned = save_retirement(edit book, today, id, backup, retirement)
  failing.check_accepted(turned, may_fail)
}

// Returns the backups that it has turned to failed.
fn save_retirement(
  edit book: Logbook,
  today: Date,
  id: Str,
  backup: Backup,
  retirement: Retraction,
) -> List<Failing> {
  proved require book.backups.row(id) == backup
  claim failing.are_all(result, old book, book, today)

  before = copy book
  book.backups.put(id, Backup { ..backup, retirement })

  // Most have no failure to pass on, which saves reading their copies.
  if not evidence.has_failed(book, id) { return [] }
  proof brief.retirement_fails_only_copies(before, book, today, id, backup)
  same_day = book.backups.all_with_key(it => it.day, backup.day).to_list()
  copies =
    same_day.filter(((_, it)) => it.database_id == backup.database_id and it.retirement is none)
  prove every other_id: Text {
    if brief.turns_failed(before, book, today, other_id) { same_day.any(row => row.0 == other_id) }
  }

  failing.among(before, book, today, copies)
}

// The places that the last hundred backups went to, to save typing them again.
export query recent_locations(user: User, db: State) -> List<Text> {
  var locations = List<Text>()
  for row in db.logbook(user).backups.all().reversed().limit(100) {
    location = unicode.trim(row.value().location)
    if not locations.has(Text(location)) { locations.push(location) }
  }

  locations
}

// `copies` has the database's other backups from the same day.
export query one(user: User, db: State, now: Now, id: Text) -> InFull {
  claim if succeeds {
    db.logbook(user).backups.row(id) is some(backup)
      and result.backup.location == backup.location
      and result.corrections.map(it => (it.was[..], it.signature.at))
        == backup.corrections.map(it => (it.was[..], it.made.at))
  }

  book = db.logbook(user)
  today = book.today(now)
  backup = book.backup(id)
  var copies = List<Listed>()
  for row in book.backups.all_with_key(it => it.day, backup.day) {
    if row.key() != id and row.value().database_id == backup.database_id {
      copies.push(listed(db, book, today, row.key()))
    }
  }

  InFull {
    backup: listed(db, book, today, id),
    corrections: backup.corrections.map(it => ShownCorrection {
      was: it.was,
      signature: Signature(db, it.made),
    }),
    retirement: backup.retirement.map(retirement => SignedReason(db, retirement)),
    copies,
    may_correct: state.backup_refusal(user, backup, :correct) is none,
    may_retire: state.backup_refusal(user, backup, :retire) is none,
  }
}

// Gives the latest day's first, unless the query asks for the earliest.
export query list(user: User, db: State, now: Now, query: Query) -> ServerPage<Listed> {
  search.check_size(query)
  book = db.logbook(user)
  today = book.today(now)
  var ids = matching_ids(book, today, query)
  if query.order("-day").is_descending { ids.reverse() }
  page = query.page_of(ids)
  ServerPage {
    rows: page.rows.map(id => listed(db, book, today, id)),
    total: page.total,
    query: page.query,
  }
}

fn matching_ids(book: Logbook, today: Date, query: Query) -> List<Text> {
  (words, database_ids) = (search.words_of(query), query.filter_values("database"))
  (by_name, standings) = (search.ByName(book, query), query.filter_values("standing"))
  var ids = List<Text>()
  for row in book.backups.all_by(it => it.day) {
    backup = row.value()
    if not database_ids.is_empty() and not database_ids.has(backup.database_id) { continue }
    if not standings.is_empty()
        and not standings.has(evidence.standing_of(book, today, row.key(), backup).name) {
      continue
    }

    text = "{book.database_name(backup.database_id)} {backup.location}"
    if search.finds(words, text, backup.day) or by_name.finds(backup, backup.location) {
      ids.push(row.key())
    }
  }

  ids
}

// Whether this says what the log does.
pub spec fn Listed.is_true(self, book: Logbook, today: Date) -> Bool {
  book.backups.row(@id) is some(backup)
    and book.databases.row(backup.database_id)?.name == @database
    and @day == backup.day
    and @location == backup.location
    and @last_day == backup.last_day
    and @standing == brief.standing(book, today, @id, backup)
    and (@failures > 0) == brief.has_failure(book, @id, backup)
}

pub fn listed(db: State, book: Logbook, today: Date, id: Str) -> Listed {
  claim succeeds == (book.backups.row(id) is not none)
  claim if succeeds { result.id == id and result.is_true(book, today) }

  backup = book.backup(id)
  Listed {
    id,
    database: book.database_name(backup.database_id),
    day: backup.day,
    location: backup.location,
    last_day: backup.last_day,
    standing: evidence.standing_of(book, today, id, backup),
    failures: evidence.failures_of(book, id, backup),
    recorded: Signature(db, backup.recorded),
  }
}
