// The rows that the server saves. A form shows the message that follows each `where`.
import time { Date }
import unicode
import server/store

pub type Name = Text
  where not it.is_blank() and it.char_count() <= 60, "Enter a name of up to 60 characters."

// Names and places are compared by this. It ignores capitals, and whatever a page doesn't show,
// such as a second space or a soft hyphen.
//
// The unique indexes below go by the stricter `name_key`, so that a log that already has two such
// names still opens. The mutations refuse any more.
pub fn reading_of(name: Str) -> Text {
  visible = unicode.split_where(name, unicode.is_default_ignorable).join("")
  unicode.name_key(unicode.words(visible).join(" "))
}

pub type Description = Text where it.char_count() <= 300, "Keep this to 300 characters."

pub data Database { name: Name, description: Description }

pub data DatabaseIndexes { name: store.Index<Text> }

pub DatabaseIndexes is store.Indexes<Text, Database> {
  fn add_keys(edit self, _id: Text, database: Database) {
    @name.add_unique(unicode.name_key(database.name))
  }
}

// The ids of an application's databases. With none, every day would count as a recovery day.
pub type Needs = List<Text> where not it.is_empty(), "Choose at least one database."

// How many days of work an application can afford to lose.
pub type Target = Int where it >= 0, "Enter a number of days, from 0 up."

pub data Application { name: Name, description: Description, needs: Needs, target_days: Target }

pub data ApplicationIndexes { name: store.Index<Text> }

pub ApplicationIndexes is store.Indexes<Text, Application> {
  fn add_keys(edit self, _id: Text, application: Application) {
    @name.add_unique(unicode.name_key(application.name))
  }
}

pub type Location = Text
  where not it.is_blank() and it.char_count() <= 200,
    "Say where it's kept, in up to 200 characters."

// Who did something, and when.
pub data Stamp { user_id: Text, at: Moment }

pub type Reason = Text
  where not it.is_blank() and it.char_count() <= 300, "Give a reason, in up to 300 characters."

// Nothing is deleted from the log. A record that shouldn't count any more is given one of these.
pub data Retraction { reason: Reason, made: Stamp }

// How many days a place keeps a backup for.
pub type Period = Int where 1 <= it <= 36_500, "Enter a whole number of days, from 1 to 36,500."

// A place only has one of these once a lead has given it a period.
pub data Place { period: Period?, changed: Stamp }

pub const end_of_calendar = Date.of(9999, 12, 31) else never

// A day past the end of the calendar would never come, so that gives none too.
pub fn last_day_of(day: Date, period: Period?) -> Date? {
  claim if result is some(last) {
    period is some(days) and last.day_number() == day.day_number() + days
  }

  claim if result is none and period is some(days) {
    day.day_number() + days > end_of_calendar.day_number()
  }

  day.plus_days(try period)
}

// Where a backup was said to be kept until its place was corrected.
pub data PlaceCorrection { was: Location, made: Stamp }

// `day` is the day whose work the backup holds. `last_day` follows its place's period until it
// expires, and then stays as it is.
pub data Backup {
  database_id: Text,
  day: Date,
  location: Location,
  recorded: Stamp,
  retirement: Retraction? = none,
  last_day: Date? = none,
  corrections: List<PlaceCorrection> = [],  // oldest first
}

pub fn Backup.is_expired(self, today: Date) -> Bool { @last_day is some(last) and last < today }

// Two records with the same identity are of one backup.
pub type Identity = (Text, Date, Text)

pub fn Backup.identity(self) -> Identity { (@database_id, @day, reading_of(@location)) }

// This has a day's number, since a proof doesn't know how an index orders dates.
pub fn Backup.expiry_key(self) -> (Text, Int) {
  (@database_id, (@last_day else end_of_calendar).day_number())
}

// Says that a record which has failed also counts as one of that identity. See inheritance.stet.
pub data Link { identity: Identity, record_id: Text }

// A link is saved as this flat key, and a key of another type would need a migration.
pub type LinkKey = (Text, Date, Text, Text)

pub fn Link.key(take self) -> LinkKey {
  Link { identity: (database_id, day, place_id), record_id } = take self
  (database_id, day, place_id, record_id)
}

pub fn Link.from_key(take key: LinkKey) -> Link {
  (database_id, day, place_id, record_id) = take key
  Link { identity: (database_id, day, place_id), record_id }
}

pub data LinkIndexes { identity: store.Index<Identity> }

// A link's row says who made it.
pub LinkIndexes is store.Indexes<LinkKey, Stamp> {
  fn add_keys(edit self, key: LinkKey, _made: Stamp) { @identity.add(Link.from_key(key).identity) }
}

pub data BackupIndexes {
  day: store.Index<Date>,
  database: store.Index<Text>,
  identity: store.Index<Identity>,
  kept_at: store.Index<Text>,
  kept_through: store.Index<(Text, Int)>,
  place: store.Index<(Text, Date, Text)>,
  retired: store.Index<Date>,
}

pub BackupIndexes is store.Indexes<Text, Backup> {
  fn add_keys(edit self, _id: Text, backup: Backup) {
    @day.add(backup.day)
    @database.add(backup.database_id)
    @identity.add(backup.identity())
    @kept_at.add(reading_of(backup.location))
    @kept_through.add(backup.expiry_key())

    // A retired backup makes way for a new record of the same one.
    if backup.retirement is none {
      @place.add_unique((backup.database_id, backup.day, unicode.name_key(backup.location)))
    } else {
      @retired.add(backup.day)
    }
  }
}

pub type Outcome = worked | failed
pub type Notes = Text where it.char_count() <= 2_000, "Keep the notes to 2,000 characters."

// What an engineer says about a trial restore. `tried_on` may be earlier than the day it's
// recorded.
pub data Report { outcome: Outcome, tried_on: Date, notes: Notes }

// What a trial said until its author corrected it.
pub data Correction { was: Report, at: Moment }

// Each correction saves all of the earlier ones again, so with no limit they could fill the disk.
// This goes for a backup's place too.
pub const max_corrections = 20

// `recorded_on` was the team's day when it was first recorded. That's saved, and not worked out
// from the stamp, since the time zone may change.
pub data Trial {
  backup_id: Text,
  report: Report,
  recorded: Stamp,
  recorded_on: Date,
  corrections: List<Correction> = [],  // oldest first
  withdrawal: Retraction? = none,
}

pub Trial is store.Row {
  version = 2

  // The zone at the time wasn't saved, so this goes by UTC. A team that's east of there may have
  // been a day ahead, and it shows if the trial first gave that day.
  fn upgrade(take old: TrialV1) -> Trial {
    first_given = old.corrections.first()?.was.tried_on else old.report.tried_on
    Trial {
      backup_id: old.backup_id,
      report: old.report,
      recorded: old.recorded,
      recorded_on: max(time.date(old.recorded.at), first_given),
      corrections: old.corrections,
      withdrawal: old.withdrawal,
    }
  }
}

// A trial as it was saved before it had a day of recording.
data TrialV1 {
  backup_id: Text,
  report: Report,
  recorded: Stamp,
  corrections: List<Correction> = [],
  withdrawal: Retraction? = none,
}

pub TrialV1 is store.Row

// This stays true if the failure is corrected or withdrawn.
pub fn Trial.ever_failed(self) -> Bool {
  @report.outcome is :failed or @corrections.any(correction => correction.was.outcome is :failed)
}

pub fn Trial.is_late_success(self) -> Bool {
  @report.outcome is :worked and @report.tried_on < @recorded_on
}

// Trials are taken to have been run in this order, and those that tie in the order of recording.
// The log has no hours, so a success that's written up late may have been its day's first trial.
pub fn Trial.rank(self) -> (Date, Int) {
  (@report.tried_on, if @is_late_success() { 0 } else { 1 })
}

pub data TrialIndexes { backup: store.Index<Text> }

pub TrialIndexes is store.Indexes<Text, Trial> {
  fn add_keys(edit self, _id: Text, trial: Trial) { @backup.add(trial.backup_id) }
}
