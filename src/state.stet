// What the server saves. Rows are held in memory, and each change is synced to a log on disk before
// the reply is sent. rules.stet says how they may change, and access.stet says who may see them.
part access
part rules

import calls
import time { Date }
import tzdata
import server/backend { Staff, User }
import server/members
import server/saved_state
import server/store
import ./brief
import ./records {
  Application, ApplicationIndexes, Backup, BackupIndexes, Correction, Database, DatabaseIndexes,
  LinkIndexes, LinkKey, Period, Place, PlaceCorrection, Stamp, Trial, TrialIndexes,
}
import ./roles { Role }

pub type UserName = Text
  where not it.is_blank() and it.char_count() <= 100, "Enter a name of up to 100 characters."

pub data NameIndexes { reading: store.Index<Text> }

// This isn't unique, so that data which already has two people of one name still opens.
pub NameIndexes is store.Indexes<Text, UserName> {
  fn add_keys(edit self, _id: Text, name: UserName) { @reading.add(records.reading_of(name)) }
}

pub data SenderIndexes { sender: store.Index<Text> }

pub SenderIndexes is store.Indexes<Text, Text> {
  fn add_keys(edit self, _invitee_id: Text, sender_id: Text) { @sender.add(sender_id) }
}

// Each table's key is its rows' id, apart from a link's. A place's id is the `reading_of` its name.
pub data Logbook {
  time_zone: Text = "UTC",
  databases: store.Table<Text, Database, store.InMemory, DatabaseIndexes> = store.Table(),
  applications: store.Table<Text, Application, store.InMemory, ApplicationIndexes> = store.Table(),
  places: store.Table<Text, Place> = store.Table(),
  // of the places that corrections have touched (place_names.stet)
  spellings: store.Table<Text, Text> = store.Table(),
  backups: store.Table<Text, Backup, store.InMemory, BackupIndexes> = store.Table(),
  links: store.Table<LinkKey, Stamp, store.InMemory, LinkIndexes> = store.Table(),
  trials: store.Table<Text, Trial, store.InMemory, TrialIndexes> = store.Table(),
}

pub Logbook is store.Tables

// The whole team goes by one calendar, wherever each of them is.
pub fn Logbook.today(self, now: Moment) -> Date { date_in(@time_zone, now) }

fn date_in(time_zone: Str, now: Moment) -> Date {
  zone = tzdata.load(time_zone) else panic("only a known zone is saved, and IANA drops no name")
  zone.to_local(now).date
}

// Returns whether no backup or trial is dated after `day`. This reads the whole log.
pub fn Logbook.ends_by(self, day: Date) -> Bool {
  claim result == every id: Text {
    (if @backups.row(id) is some(backup) { backup.day <= day })
      and (if @trials.row(id) is some(trial) { trial.report.tried_on <= day })
  }

  @backups.all().values().all(backup => backup.day <= day)
    and @trials.all().values().all(trial => trial.report.tried_on <= day)
}

// Returns whether a backup that has expired by `today` hadn't on `day`. This reads the whole log.
pub fn Logbook.would_revive(self, today: Date, day: Date) -> Bool {
  claim result == any id: Text {
    @backups.row(id)?.last_day is some(last) and day <= last < today
  }

  @backups.all().values().any(backup => backup.is_expired(today) and not backup.is_expired(day))
}

// Returns every record of a backup at that place, each with its id.
pub fn Logbook.backups_at(self, place_id: Str) -> List<(Text, Backup)> {
  claim every (id, backup) in result {
    @backups.row(id) == backup and brief.is_kept_at(backup, place_id)
  }

  claim every id: Text {
    if @backups.row(id) is some(backup) and brief.is_kept_at(backup, place_id) {
      result.any(row => row.0 == id)
    }
  }

  @backups.all_with_key(it => it.kept_at, place_id).to_list()
}

pub fn Logbook.period_at(self, location: Str) -> Period? {
  @places.get(records.reading_of(location))?.period
}

// The invariants and the code both call this and `has_backups`, so only their claims would notice a
// mistake in them.
pub fn Logbook.is_needed(self, database_id: Str) -> Bool {
  claim result == any id: Text {
    @applications.row(id) is some(row) and row.needs.has(database_id)
  }

  @applications.all().values().any(application => application.needs.has(database_id))
}

pub fn Logbook.has_backups(self, database_id: Str) -> Bool {
  claim result == any id: Text { @backups.row(id)?.database_id == database_id }

  @backups.count_by(it => it.database, database_id) > 0
}

// Returns each database's id and name, in the order of the names.
pub fn Logbook.named(self, database_ids: [Text]) -> List<(Text, Text)> {
  claim every (id, name) in result { database_ids.has(id) and @databases.row(id)?.name == name }
  claim every id in database_ids { result.any(it => it.0 == id) }

  // A day would seem to count if a database that it needs were left out.
  if not database_ids.all(id => @databases.has(id)) {
    panic("a database that's in use isn't removed")
  }

  all = @databases.all_by(it => it.name).to_list().map(((id, row)) => (copy id, Text(row.name)))
  all.filter(((id, _)) => database_ids.has(id))
}

// Whether `found` has every saved trial that's wanted, and no others.
pub spec fn Logbook.are_trials(self, found: [(Text, Trial)], is_wanted: fn(Trial) -> Bool) -> Bool {
  (every (id, trial) in found { @trials.row(id) == trial and is_wanted(trial) })
    and every id: Text {
      if @trials.row(id) is some(trial) and is_wanted(trial) { found.any(row => row.0 == id) }
    }
}

// Ids sort in the order that they were made, so this is the order in which they were recorded.
pub spec fn is_in_order(trials: [(Text, Trial)]) -> Bool {
  every j in 0..trials.size {
    every i in 0..j { trials[i].0 <= trials[j].0 }
  }
}

// Returns a backup's own trials, each with its id.
pub fn Logbook.own_trials_of(self, backup_id: Str) -> List<(Text, Trial)> {
  claim @are_trials(result, trial => trial.backup_id == backup_id) and is_in_order(result)

  @trials.all_with_key(it => it.backup, backup_id).to_list()
}

// Marks something as done now, by the person who is making the change.
pub fn stamp(tx: saved_state.Tx) -> Stamp {
  claim result.user_id == tx.user_id and result.at == tx.now

  Stamp { user_id: tx.user_id, at: tx.now }
}

pub type State {
  // By user id. Show these to others, and not email addresses.
  pub names: store.Table<Text, UserName, store.InMemory, NameIndexes> = store.Table(),

  // The id of whoever last sent each invitation, by the invitee's id. It stays once they accept.
  // An invitation from before senders were saved has none.
  pub senders: store.Table<Text, Text, store.InMemory, SenderIndexes> = store.Table(),

  // This is private, so that other modules have to ask access.stet for it.
  book: Logbook = Logbook {},
}

pub State is store.Tables

pub const database = saved_state.Database<State>.new()

// Users sign in with an email address that they've shown is theirs. Their session is in a cookie.
pub const store_options: saved_state.Options = saved_state.Options {
  members: members.Options {
    token_transport: :cookie,
    names: :confirmed_emails,
    top_role: Role.admin.rank(),  // so that an admin who leaves can be removed by another
  },
}
