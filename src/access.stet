// Who may see and do what. Queries and mutations get their rows from these functions, and don't
// test the user themselves. What's only for leads takes a `Staff`.
part of state

// The logbook says where a company's backups are kept, so reading it takes a User, which only
// signing in gives. Everyone who has an account was invited, and may read all of it.
pub fn State.logbook(self, _user: User) -> read Logbook {
  from self

  @book
}

// What's written here still has to pass rules.stet.
pub fn State.logbook_to_edit(edit self, _user: User) -> edit Logbook { @book }

pub fn Logbook.database(self, id: Str) -> Database {
  @databases.get(id) else fail calls.not_found("That database has been removed.")
}

pub fn Logbook.application(self, id: Str) -> Application {
  @applications.get(id) else fail calls.not_found("That application has been removed.")
}

// For a row that refers to a database, which the invariants then keep from being removed.
pub fn Logbook.database_name(self, id: Str) -> Text {
  @databases.get(id)?.name else panic("a database that's in use isn't removed")
}

pub fn Logbook.backup(self, id: Str) -> Backup {
  @backups.get(id) else fail calls.not_found("There's no such backup.")
}

// Returns why `user` may not correct or withdraw a trial, or none if they may. The page is told
// this too, so it offers only what the server would allow.
pub fn trial_refusal(user: User, trial: Trial) -> Str? {
  claim (result is none) == (trial.recorded.user_id == user.id and trial.withdrawal is none)

  if trial.recorded.user_id != user.id {
    return "That's a colleague's trial, which only they can change. You can add one of your own."
  }

  if trial.withdrawal is not none { return "That trial has been withdrawn." }
  none
}

pub fn Logbook.trial_to_change(self, user: User, id: Str) -> Trial {
  trial = @trials.get(id) else fail calls.not_found("There's no such trial.")
  if trial_refusal(user, trial) is some(reason) { fail calls.forbidden(reason) }
  trial
}

// The same people may make either change to a backup, and only the wording differs.
pub type BackupChange = correct | retire

table BackupChange.if_retired(self) -> Str {
  :correct => "A retired backup can't be corrected."
  :retire  => "That backup has already been retired."
}

table BackupChange.if_not_theirs(self) -> Str {
  :correct => "Only a lead, or the person who recorded it, can correct a backup's place."
  :retire  => "Only a lead, or the person who recorded it, can retire a backup."
}

// Returns why `user` may not make that change to a backup, or none if they may.
pub fn backup_refusal(user: User, backup: Backup, change: BackupChange) -> Str? {
  claim (result is none)
    == (backup.retirement is none
      and (backup.recorded.user_id == user.id or user.role >= Role.lead.rank()))

  if backup.retirement is not none { return change.if_retired() }
  if backup.recorded.user_id == user.id or user.role >= Role.lead.rank() { return none }
  change.if_not_theirs()
}

pub fn Logbook.backup_to_change(self, user: User, id: Str, change: BackupChange) -> Backup {
  backup = @backup(id)
  if backup_refusal(user, backup, change) is some(reason) { fail calls.forbidden(reason) }
  backup
}
