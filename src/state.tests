// These tests break each rule in rules.stet on purpose. The mutations never do, so nothing else
// would notice if a rule were weakened or removed.
import ./records { Report, Retraction }

const assays = Database { name: "Assays", description: "" }
const model = Application { name: "Model", description: "", needs: ["assays"], target_days: 3 }

// Each change is made at the start of January 1, 1970.
fn day(offset: Int) -> Date { Date.from_day_number(offset) }
fn by(user_id: Str) -> Stamp { Stamp { user_id, at: Moment.epoch() } }

fn backup_by(user_id: Str, database_id: Str = "assays", offset: Int = -5) -> Backup {
  Backup { database_id, day: day(offset), location: "NAS of {user_id}", recorded: by(user_id) }
}

fn failure_by(user_id: Str, backup_id: Str = "anns", offset: Int = -2) -> Trial {
  report = Report { outcome: :failed, tried_on: day(offset), notes: "" }
  Trial { backup_id, report, recorded: by(user_id), recorded_on: day(0) }
}

fn sample_state() -> State {
  var sample = State {}
  sample.book.databases.insert("assays", assays)
  sample.book.databases.insert("spare", Database { ..assays, name: "Spare" })
  sample.book.applications.insert("model", model)
  sample.book.backups.insert("anns", backup_by("ann"))
  sample.book.trials.insert("anns", failure_by("ann"))
  sample.book.backups.insert("retired", Backup {
    ..backup_by("di"),
    retirement: retraction_by("di"),
  })

  sample.book.trials.insert("dis", failure_by("di", "retired"))
  sample
}

// Returns the name of the rule that `user_id` would break by making this edit.
fn broken_by(
  user_id: Str,
  role: Role,
  before: State = sample_state(),
  make_edit: fn(edit State),
) -> Text? {
  var after = copy before, tx = saved_state.fake_tx(user_id, Moment.epoch(), role.rank())
  make_edit(edit after)
  saved_state.run_rules(before, after, edit tx)
  tx.broken_rule.map(broken => "{broken.text()}")
}

fn is_allowed(user_id: Str, role: Role = :engineer, make_edit: fn(edit State)) -> Bool {
  broken_by(user_id, role, make_edit) is none
}

test "only a lead can set someone else's name" {
  expect is_allowed("ann", it => it.names.put("ann", "Ann"))
  expect not is_allowed("bo", it => it.names.put("ann", "Ann"))
  expect is_allowed("bo", :lead, it => it.names.put("ann", "Ann"))
}

test "nobody is given another person's name, but two who already share one can keep it" {
  var before = sample_state()
  for (id, name) in [("ann", "Ann"), ("twin", "Ann"), ("bo", "Bo")] { before.names.put(id, name) }
  shared = "nobody is given another person's name"
  taker = each("bo", "new")
  expect broken_by("lena", :admin, before, it => it.names.put(taker, " ANN\u{ad}")) == shared
  expect broken_by("lena", :admin, before, it => it.names.put(taker, "Ann K")) is none
  expect broken_by("lena", :admin, before, it => it.names.put("twin", "ann")) is none
  expect broken_by("lena", :admin, before, it => {
    it.names.put(taker, "Cy")
    it.names.put("other", "Cy")
  }) == shared
}

test "an invitation is sent in one's own name" {
  sender = each("lena", "eve")
  expect broken_by("lena", :admin, it => it.senders.put("cy", sender))
    == if sender == "lena" { none } else { "an invitation is sent in one's own name" }
}

test "only a lead can change the databases" {
  role = each(Role.engineer, Role.lead)
  renamed = Database { ..assays, name: "Lab" }
  expect is_allowed("bo", role, it => it.book.databases.put(each("assays", "new"), renamed))
    == (role is :lead)
}

test "only a lead can change the applications" {
  role = each(Role.engineer, Role.lead)
  relaxed = Application { ..model, target_days: 99 }
  expect is_allowed("bo", role, it => it.book.applications.put("model", relaxed)) == (role is :lead)
  expect is_allowed("bo", role, it => it.book.applications.remove("model")) == (role is :lead)
}

test "an application's databases exist, and stay" {
  broken = Application { ..model, needs: ["assays", "gone"] }
  expect not is_allowed("lena", :lead, it => it.book.applications.put("model", broken))
  expect not is_allowed("lena", :lead, it => it.book.databases.remove("assays"))
  expect is_allowed("lena", :lead, it => it.book.databases.remove("spare"))
}

test "only a lead can change a period, in their own name" {
  (role, name) = (each(Role.engineer, Role.lead), each("bo", "cy"))
  place = Place { period: 7, changed: by(name) }
  expect is_allowed("bo", role, it => it.book.places.put("tape", place))
    == (role is :lead and name == "bo")

  var before = sample_state()
  before.book.places.put("tape", place)
  expect broken_by("bo", :lead, before, it => it.book.places.remove("tape"))
    == "a period is changed in one's own name"
}

test "only a lead can change the time zone" {
  role = each(Role.engineer, Role.lead)
  expect is_allowed("bo", role, it => it.book.time_zone = "Asia/Tokyo") == (role is :lead)
}

test "a change of zone can't leave a backup or a trial in the future" {
  // It's still December 31 in Honolulu.
  offset = each(-1, 0)
  var before = sample_state()
  if each(true, false) {
    before.book.backups.put("new", backup_by("bo", offset: offset))
  } else {
    before.book.trials.put("new", failure_by("bo", offset: offset))
  }

  broken = broken_by("lena", :lead, before, it => it.book.time_zone = "Pacific/Honolulu")
  expect broken == if offset == 0 { "a change of zone leaves nothing in the future" } else { none }
}

test "a backup is recorded in one's own name, of a database that exists, and not in advance" {
  expect is_allowed("bo", it => it.book.backups.put("new", backup_by("bo", offset: 0)))
  expect not is_allowed("bo", it => it.book.backups.put("new", backup_by("cy")))
  expect not is_allowed("bo", it => it.book.backups.put("new", backup_by("bo", "gone")))
  expect not is_allowed("bo", it => it.book.backups.put("new", backup_by("bo", offset: 1)))
}

test "no backup is deleted or moved, and its database stays" {
  expect not is_allowed("ann", :admin, it => it.book.backups.remove("anns"))
  moved = each(backup_by("ann", "spare"), backup_by("ann", offset: -4))
  expect not is_allowed("ann", :admin, it => it.book.backups.put("anns", moved))
  expect not is_allowed("ann", :admin, it => {
    it.book.applications.remove("model")
    it.book.databases.remove("assays")
  })
}

test "a trial is recorded in one's own name, between its backup's day and today" {
  expect is_allowed("bo", it => it.book.trials.put("new", failure_by("bo", offset: each(-5, 0))))
  expect not is_allowed(
    "bo",
    it => it.book.trials.put("new", failure_by("bo", offset: each(-6, 1))),
  )
  expect not is_allowed("bo", it => it.book.trials.put("new", failure_by("cy")))
  expect not is_allowed("bo", it => it.book.trials.put("new", failure_by("bo", "gone")))
}

test "a trial's day of recording is the team's day at the time, and stays" {
  var before = sample_state()
  before.book.time_zone = "Pacific/Honolulu"  // where it's still December 31
  offset = each(-2, -1, 0)
  added = Trial { ..failure_by("bo"), recorded_on: day(offset) }
  expect broken_by("bo", :admin, before, it => it.book.trials.put("new", added))
    == if offset == -1 { none } else { "a trial's day of recording is the team's day" }

  redated = Trial { ..failure_by("ann"), recorded_on: day(-1) }
  expect broken_by("ann", :admin, before, it => it.book.trials.put("anns", redated))
    == "a trial stays, with all that it has ever said"
}

test "no trial is deleted" {
  expect not is_allowed(each("ann", "bo"), :admin, it => it.book.trials.remove("anns"))
}

fn retraction_by(user_id: Str) -> Retraction { Retraction { reason: "Oops", made: by(user_id) } }

// Ann's failure, turned into a success in the proper way.
fn corrected() -> Trial {
  var trial = failure_by("ann")
  trial.corrections.push(Correction { was: trial.report, at: Moment.epoch() })
  trial.report.outcome = :worked
  trial
}

test "nobody can change a colleague's trial" {
  changed = each(corrected(), Trial { ..failure_by("ann"), withdrawal: retraction_by("ann") })
  expect is_allowed("ann", it => it.book.trials.put("anns", changed))
  expect not is_allowed("bo", :admin, it => it.book.trials.put("anns", changed))

  withdrawn_by_bo = Trial { ..failure_by("ann"), withdrawal: retraction_by("bo") }
  expect broken_by("bo", :admin, it => it.book.trials.put("anns", withdrawn_by_bo))
    == "nobody can change a colleague's trial"
}

test "a trial keeps all that it has ever said" {
  expect not is_allowed("ann", it => it.book.trials.put("anns", Trial {
    ..corrected(),
    corrections: [],
  }))

  expect not is_allowed("ann", it => {
    it.book.backups.put("other", backup_by("ann", "spare"))
    it.book.trials.put("anns", failure_by("ann", "other"))
  })

  withdrawn = Trial { ..failure_by("ann"), withdrawal: retraction_by("ann") }
  expect not keeps_history(withdrawn, failure_by("ann"), Moment.epoch())
  expect not keeps_history(corrected(), Trial { ..corrected(), corrections: [] }, Moment.epoch())
}

test "no change dates a trial after it was first recorded, but one that's so dated can stay there" {
  (from, to) = (each(-4, -1), each(-4, -3, -2, -1))
  trial = Trial { ..failure_by("ann", offset: from), recorded_on: day(-3) }
  var before = sample_state()
  before.book.trials.put("anns", trial)

  moved = Trial {
    ..trial,
    report: Report { ..trial.report, tried_on: day(to), notes: "Slow" },
    corrections: [Correction { was: trial.report, at: Moment.epoch() }],
  }

  expect broken_by("ann", :admin, before, it => it.book.trials.put("anns", moved))
    == if to <= -3 or to == from { none } else { "no trial is dated after it was first recorded" }
}

test "a trial gets no more than 20 corrections, but an older one with more can be withdrawn" {
  count = each(19, 20, 30)
  correction = Correction { was: failure_by("ann").report, at: Moment.epoch() }
  trial = Trial { ..failure_by("ann"), corrections: List.filled(count, correction) }
  var before = sample_state()
  before.book.trials.put("anns", trial)

  once_more = Trial { ..corrected(), corrections: List.filled(count + 1, correction) }
  expect broken_by("ann", :engineer, before, it => it.book.trials.put("anns", once_more))
    == if count < 20 { none } else { "a trial doesn't grow without limit" }
  withdrawn = Trial { ..trial, withdrawal: retraction_by("ann") }
  expect broken_by("ann", :engineer, before, it => it.book.trials.put("anns", withdrawn)) is none
}

test "only its recorder or a lead can retire a backup, in their own name" {
  by_ann = Backup { ..backup_by("ann"), retirement: retraction_by("ann") }
  by_bo = Backup { ..backup_by("ann"), retirement: retraction_by("bo") }
  expect is_allowed("ann", it => it.book.backups.put("anns", by_ann))
  expect is_allowed("bo", :lead, it => it.book.backups.put("anns", by_bo))
  expect not is_allowed("bo", it => it.book.backups.put("anns", by_bo))
  expect not is_allowed("bo", :lead, it => it.book.backups.put("anns", by_ann))
  expect not only_retires(by_ann, each(by_bo, backup_by("ann")), by("bo"))
}

test "a trial is withdrawn in its author's name, at the time of the change" {
  backdated = Retraction { reason: "Oops", made: Stamp { ..by("ann"), at: Moment.epoch() - 1h } }
  withdrawn = Trial { ..failure_by("ann"), withdrawal: each(retraction_by("bo"), backdated) }
  expect broken_by("ann", :admin, it => it.book.trials.put("anns", withdrawn))
    == "a trial is withdrawn in one's own name"
}

test "a new backup starts with no retirement" {
  retired = Backup { ..backup_by("bo"), retirement: retraction_by(each("bo", "cy")) }
  expect broken_by("bo", :admin, it => it.book.backups.put("new", retired))
    == "a new backup isn't retired or corrected"
}

fn moved(backup: Backup, location: Str, user_id: Str = "ann") -> Backup {
  var corrections = copy backup.corrections
  corrections.push(PlaceCorrection { was: backup.location, made: by(user_id) })
  Backup { ..backup, location, corrections }
}

test "only its recorder or a lead can correct a backup's place, in their own name" {
  (user_id, role, name) = (each("ann", "bo"), each(Role.engineer, Role.lead), each("ann", "bo"))
  changed = moved(backup_by("ann"), "Tape", name)
  expect is_allowed(user_id, role, it => it.book.backups.put("anns", changed))
    == (name == user_id and (user_id == "ann" or role is :lead))
}

test "a correction keeps each earlier place, and the backup's database, day and recorder" {
  once = moved(backup_by("ann"), "Tape")
  var before = sample_state()
  before.book.backups.put("anns", once)
  twice = moved(once, "Cloud")
  expect broken_by("ann", :admin, before, it => it.book.backups.put("anns", twice)) is none

  wrong = each(
    Backup { ..once, location: "Cloud" },
    Backup { ..once, corrections: [] },
    moved(once, "Tape"),
    moved(Backup { ..once, corrections: [] }, "Cloud"),
    moved(Backup { ..once, location: "Disk" }, "Cloud"),
    Backup { ..twice, database_id: "spare" },
    Backup { ..twice, day: day(-4) },
    Backup { ..twice, recorded: by("lena") },
  )
  expect broken_by("ann", :admin, before, it => it.book.backups.put("anns", wrong)) is not none
  expect not only_corrects(once, wrong, by("ann"))
}

test "neither a retired backup nor a new one is corrected" {
  retired = Backup { ..backup_by("di"), retirement: retraction_by("di") }
  expect broken_by("di", :admin, it => it.book.backups.put("retired", moved(retired, "Tape", "di")))
    == "no backup is deleted or rewritten"
  expect broken_by("ann", :admin, it => it.book.backups.put("new", moved(backup_by("ann"), "Tape")))
    == "a new backup isn't retired or corrected"
}

test "a backup's place gets no more than 20 corrections" {
  count = each(19, 20)
  var before = sample_state(), backup = backup_by("ann")
  for i in 0..count { backup = moved(backup, "Tape {i}") }
  before.book.backups.put("anns", backup)
  expect broken_by("ann", :admin, before, it => it.book.backups.put("anns", moved(backup, "Disk")))
    == if count < 20 { none } else { "a backup doesn't grow without limit" }
}

test "correcting a place changes no trial" {
  expect broken_by("ann", :admin, it => {
    it.book.backups.put("anns", moved(backup_by("ann"), "Tape"))
    it.book.trials.put("anns", corrected())
  }) == "correcting a place changes no trial"
}

test "a failure stays linked to its places" {
  link: LinkKey = ("assays", day(-5), "nas of ann", "retired")
  var before = sample_state()
  before.book.links.put(link, by("ann"))
  expect broken_by("ann", :admin, before, it => it.book.links.remove(link))
    == "a failure stays linked to its places"
}

// Ann's backup is five days old, and her NAS has this period.
fn with_period(period: Period?) -> State {
  var sample = sample_state()
  sample.book.places.put("nas of ann", Place { period, changed: by("di") })
  sample.book.backups.put("anns", Backup {
    ..backup_by("ann"),
    last_day: period.map(it => day(it - 5)),
  })

  sample
}

test "a backup's last day is its day plus its place's period" {
  last_day: Date? = each(none, some(day(1)), some(day(2)))
  changed = Backup { ..backup_by("ann", offset: each(-5, -4)), last_day }
  id = if changed.day == day(-5) { "anns" } else { "new" }
  expect broken_by("ann", :admin, with_period(6), it => it.book.backups.put(id, changed))
    == if last_day == changed.day.plus_days(6) {
      none
    } else {
      "a last day goes by its place's period"
    }
}

test "a new backup hasn't expired" {
  offset = each(-7, -6)
  added = Backup { ..backup_by("ann", offset: offset), last_day: day(offset + 6) }
  expect broken_by("ann", :admin, with_period(6), it => it.book.backups.put("new", added))
    == if offset == -6 { none } else { "a new backup hasn't expired" }
}

test "an expired backup keeps its last day, whatever becomes of the period" {
  was: Period = each(4, 5)
  period: Period? = each(none, some(1), some(30))
  changed = Backup { ..backup_by("ann"), last_day: records.last_day_of(day(-5), period) }
  expect broken_by("lena", :lead, with_period(was), it => {
    it.book.places.put("nas of ann", Place { period, changed: by("lena") })
    it.book.backups.put("anns", changed)
  }) == if was == 5 { none } else { "an expired backup keeps its last day" }
}

test "a corrected backup's last day goes by its new place, unless it has expired" {
  period: Period = each(4, 5)
  last_day: Date? = each(none, some(day(period - 5)))
  changed = Backup { ..moved(backup_by("ann"), "Tape"), last_day }
  expect broken_by("ann", :admin, with_period(period), it => it.book.backups.put("anns", changed))
    == match (period, last_day) {
      (4, none) => "an expired backup keeps its last day"
      (5, some(_)) => "a last day goes by its place's period"
      else => none
    }
}

test "a change of zone brings no expired backup back" {
  // It's still December 31 in Honolulu, which is the backup's last day if the period is 4.
  period: Period = each(3, 4, 5)
  expect broken_by("lena", :lead, with_period(period), it => it.book.time_zone = "Pacific/Honolulu")
    == if period == 4 { "a change of zone brings no expired backup back" } else { none }
}

test "an expired backup takes no new trials, but an author can still correct one that it has" {
  period: Period = each(4, 5)
  expect broken_by(
    "bo",
    :admin,
    with_period(period),
    it => it.book.trials.put("new", failure_by("bo")),
  ) == if period == 5 { none } else { "an expired backup takes no new trials" }
  expect broken_by(
    "ann",
    :admin,
    with_period(period),
    it => it.book.trials.put("anns", corrected()),
  ) is none
}

test "a new trial starts with no corrections or withdrawal" {
  added = each(corrected(), Trial { ..failure_by("ann"), withdrawal: retraction_by("ann") })
  expect broken_by("ann", :admin, it => it.book.trials.put("new", added))
    == "a new trial isn't corrected or withdrawn"
}

test "a retired backup takes no new trials, but an author can still withdraw one that it has" {
  expect broken_by("di", :admin, it => it.book.trials.put("new", failure_by("di", "retired")))
    == "a retired backup takes no new trials"
  withdrawn = Trial { ..failure_by("di", "retired"), withdrawal: retraction_by("di") }
  expect is_allowed("di", it => it.book.trials.put("dis", withdrawn))
}
