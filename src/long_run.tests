// Three people use the real server for a few days, and it's compared with a plain model of
// NOTES.md. Unlike model.tests, the steps come in any order, some are refused, and the
// applications' needs, the backups' places, the periods, the time zone and the day all change on
// the way.
import calls { Edit, Seen }
import random
import time { Date }
import server/scenarios { TestClient, wait }
import ./applications { Details }
import ./backups { Whereabouts }
import ./calendar
import ./databases
import ./day_log { Verdict }
import ./failing { Failing }
import ./helpers { Team, add_application, add_backup, add_trial, backup_in_full, february, moving }
import ./main { play }
import ./outlook { Copies }
import ./places
import ./records { Outcome, Period, Report, reading_of }
import ./recovery { Lapse }
import ./standing { Standing }
import ./trials

// ## The model

// A day is a day of February, and a person is a position in `people`.
data Kept {
  id: Text,
  database: Text,
  day: Int,
  place: Text,
  by: Int,
  is_retired: Bool = false,
  last_day: Int? = none,
  places_before: List<Text> = [],
  linked_to: List<Text> = [],  // places
}

data Tried {
  id: Text,
  of: Kept,
  by: Int,
  outcome: Outcome,
  day: Int,
  recorded_on: Int,
  has_failed: Bool,
  is_withdrawn: Bool = false,
}

data Model {
  needs: Map<Text, List<Text>>,         // by the application's id
  periods: Map<Text, Period?> = Map(),  // by the place
  backups: List<Kept> = [],
  trials: List<Tried> = [],
  utc_hour: Int = 29 * 24 + 9,
  zone_hours: Int = 0,
}

const lead = 0

fn Model.today(self) -> Int { (@utc_hour + @zone_hours) / 24 }

fn Model.is_expired(self, backup: Kept) -> Bool {
  backup.last_day is some(last) and @today() > last
}

fn Model.with_last_day(self, backup: Kept) -> Kept {
  period = @periods.get(backup.place) else none
  Kept { ..backup, last_day: period.map(days => backup.day + days) }
}

fn Model.is_listed(self, place: Str) -> Bool {
  @backups.any(it => it.place == place) or (@periods.get(place) else none) is not none
}

fn is_same(a: Kept, b: Kept) -> Bool {
  (a.database, a.day, a.place) == (b.database, b.day, b.place)
}

fn Model.on_record(self, backup: Kept) -> List<Tried> {
  earlier = @backups.filter(it => {
    places: List<Text> = [it.place]
    it.is_retired and (places + it.linked_to).any(place => is_same(Kept { ..it, place }, backup))
  })

  @trials.filter(it => {
    is_inherited = it.has_failed and earlier.any(record => record.id == it.of.id)
    it.of.id == backup.id or (not backup.is_retired and is_inherited)
  })
}

// Gives the earliest first. The trials come in the order that they were recorded.
fn in_order(trials: [Tried]) -> List<Tried> {
  late = trials.filter(it => it.outcome is :worked and it.day < it.recorded_on)
  (late + trials.filter(it => not late.has(it))).sorted_by(it => it.day)
}

fn Model.standing(self, backup: Kept) -> Standing {
  if backup.is_retired { return :retired }
  if @is_expired(backup) { return :expired }
  counted = @on_record(backup).filter(it => {
    not it.is_withdrawn and (it.of.id == backup.id or it.outcome is :failed)
  })

  latest = in_order(counted).last() else return :untested
  if latest.outcome is :worked { :proven } else { :failed }
}

fn Model.find(self, database: Str, day: Int, standing: Standing) -> List<Kept> {
  @backups.filter(it => it.database == database and it.day == day and @standing(it) == standing)
}

fn Model.verdict(self, needs: [Text], day: Int) -> Verdict {
  var left: List<Text> = copy needs
  for (standing, verdict) in [
    (Standing.proven, Verdict.proven),
    (:untested, :untested),
    (:failed, :failed),
  ] {
    left.retain(id => @find(id, day, standing).is_empty())
    if left.is_empty() { return verdict }
  }

  :incomplete
}

fn Model.recovery_day(self, needs: [Text]) -> Date? {
  days = @backups.map(it => it.day).filter(day => @verdict(needs, day) is :proven)
  days.max().map(day => february(day))
}

// Lets the days pass until the recovery day changes. No period is as long as a week.
fn Model.lapse(self, needs: [Text]) -> Lapse? {
  var later = copy self
  for _ in 0..7 {
    last_day = february(later.today())
    later.utc_hour += 24
    falls_back_to = later.recovery_day(needs)
    if falls_back_to != @recovery_day(needs) { return Lapse { last_day, falls_back_to } }
  }

  none
}

// ## The steps

type Step =
  | record
  | try_out
  | correct
  | withdraw
  | retire
  | correct_place
  | change_needs
  | set_period
  | move_zone
  | wait

table Step.weight(self) -> Int {
  :record             => 8
  :try_out            => 9
  :correct or :retire => 3
  :correct_place      => 5
  _                   => 1
}

const zones: List<(Text, Int)> = [
  ("UTC", 0), ("Pacific/Kiritimati", 14), ("Pacific/Pago_Pago", -11),
]

fn report_of(outcome: Outcome, day: Int) -> Report {
  Report { outcome, tried_on: february(day), notes: "" }
}

fn Model.take_step(edit self, team: Team, edit rng: random.Rng) {
  steps = Step.all.flat_map(step => List.filled(step.weight(), step))
  (step, by) = (steps[rng.below(steps.size)], rng.below(3))
  person = copy [team.lena, team.ann, team.bo][by]
  databases: List<Text> = [team.holes, team.assays, team.surveys]
  outcome: Outcome = if rng.below(3) == 0 { :failed } else { :worked }
  day = @today() + 1 - rng.below(5)
  match step {
    :record => {
      place = if rng.below(4) == 0 { "Tape" } else { "NAS" }
      backup = @with_last_day(Kept { id: "", database: databases[rng.below(3)], day, place, by })
      @record(person, backup)
    }
    :try_out | :retire | :correct_place if @backups.is_empty() => {}
    :try_out => @try_out(person, by, copy @backups[rng.below(@backups.size)], outcome, day)
    :retire => @retire(person, by, rng.below(@backups.size))
    :correct_place => {
      @correct_place(person, by, rng.below(@backups.size), ["NAS", "Tape", "Cloud"][rng.below(3)])
    }
    :correct | :withdraw if @trials.is_empty() => {}
    :correct => @correct(person, by, rng.below(@trials.size), outcome, day)
    :withdraw => @withdraw(person, by, rng.below(@trials.size))
    :change_needs => {
      id = copy @needs.keys()[rng.below(@needs.size)]
      left_out = [rng.below(3), rng.below(4)].filter_map(i => copy databases.get(i))
      @change_needs(team.lena, id, databases.filter(it => not left_out.has(it)))
    }
    :set_period => {
      place = if rng.below(3) == 0 { "Tape" } else { "NAS" }
      if @is_listed(place) { @set_period(team.lena, place, Period.of(rng.below(6))) }
    }
    :move_zone => @move_zone(team.lena, zones[rng.below(zones.size)])
    :wait => {
      wait(5h)
      @utc_hour += 5
    }
  }
}

fn Model.record(edit self, person: TestClient, backup: Kept) {
  is_new = not @backups.any(it => is_same(it, backup) and not it.is_retired)
  is_valid = is_new and backup.day <= @today() and not @is_expired(backup)
  id = add_backup(person, backup.database, february(backup.day), backup.place) catch e {
    expect not is_valid and e.kind is :invalid
    return
  }

  expect is_valid
  @backups.push(Kept { ..backup, id })
}

fn Model.try_out(edit self, person: TestClient, by: Int, of: Kept, outcome: Outcome, day: Int) {
  is_valid = not of.is_retired and not @is_expired(of) and of.day <= day <= @today()
  id = add_trial(person, of.id, outcome, february(day)) catch e {
    expect not is_valid and e.kind is :invalid
    return
  }

  expect is_valid
  @trials.push(Tried {
    id,
    of,
    by,
    outcome,
    day,
    recorded_on: @today(),
    has_failed: outcome is :failed,
  })
}

// Gives the id and place of each backup that's failed, and wasn't before.
fn Model.failed_since(self, before: Model) -> List<(Text, Text)> {
  was_failed = before.backups.filter(it => before.standing(it) is :failed).map(it => copy it.id)
  turned = @backups.filter(it => @standing(it) is :failed and not was_failed.has(it.id))
  turned.map(it => (copy it.id, copy it.place))
}

fn named(told: [Failing]) -> List<(Text, Text)> { told.map(it => (copy it.id, copy it.location)) }

fn Model.retire(edit self, person: TestClient, by: Int, at: Int) {
  (before, backup) = (copy self, copy @backups[at])
  is_valid = not backup.is_retired and (by == backup.by or by == lead)
  (seen, count) = (Seen.of(@standing(backup)), Seen.of(Int(backup.places_before.size)))
  told = person.send(Server.backups.failing_if_retired(backup.id, "Gone")) catch e {
    expect not is_valid and e.kind is :forbidden
    expect person.send(Server.backups.retire(backup.id, seen, count, [], "Gone")) fails again
      and again.kind is :forbidden
    return
  }

  expect is_valid
  if not told.is_empty() {
    expect person.send(Server.backups.retire(backup.id, seen, count, told[1..], "Gone")) fails e
      and e.kind is :invalid
  }

  person.send(Server.backups.retire(backup.id, seen, count, told, "Gone"))
  @backups[at].is_retired = true
  expect named(told) == @failed_since(before)
}

// What the person is told beforehand has to be what then happens.
fn Model.correct_place(edit self, person: TestClient, by: Int, at: Int, place: Str) {
  backup = copy @backups[at]
  may_change = not backup.is_retired and (by == backup.by or by == lead)
  there = Kept { ..backup, place }
  is_taken = @backups.any(it => it.id != backup.id and is_same(it, there) and not it.is_retired)
  told = person.send(Server.backups.would_expire(backup.id, Whereabouts {
    location: place,
  })) catch e {
    expect (is_taken or not may_change) and e.kind == if may_change { :invalid } else { :forbidden }
    expect person.send(
      Server.backups.correct_place(backup.id, true, [], moving(backup.place, place))
    ) fails again and again.message == e.message
    return
  }

  expect may_change and not is_taken
  (before, change) = (copy self, moving(backup.place, place))
  would_fail =
    person.send(Server.backups.failing_if_corrected(backup.id, Whereabouts { location: place }))
  if not would_fail.is_empty() {
    expect person.send(Server.backups.correct_place(backup.id, true, [], change)) fails e
      and e.kind is :invalid
  }

  _ = person.send(Server.backups.correct_place(backup.id, told, would_fail, change))
  if place != backup.place {
    failures = @on_record(backup).filter(it => it.has_failed)
    @backups[at] = if @is_expired(backup) { there } else { @with_last_day(there) }
    @backups[at].places_before.push(backup.place)
    for edit record in @backups {
      if failures.any(it => it.of.id == record.id) {
        record.linked_to.extend([backup.place, place])
      }
    }
  }

  expect told == (@is_expired(@backups[at]) and not @is_expired(backup))
  expect named(would_fail) == @failed_since(before)
}

fn Model.correct(edit self, person: TestClient, by: Int, at: Int, outcome: Outcome, day: Int) {
  trial = copy @trials[at]
  may_change = by == trial.by and not trial.is_withdrawn
  is_valid = may_change and trial.of.day <= day <= min(@today(), trial.recorded_on)
  change = Edit.of(report_of(trial.outcome, trial.day), report_of(outcome, day))
  _ = person.send(Server.trials.correct(trial.id, change)) catch e {
    expect not is_valid and e.kind == if may_change { :invalid } else { :forbidden }
    return
  }

  expect is_valid
  @trials[at] = Tried { ..trial, outcome, day, has_failed: trial.has_failed or outcome is :failed }
}

fn Model.withdraw(edit self, person: TestClient, by: Int, at: Int) {
  trial = copy @trials[at]
  is_valid = by == trial.by and not trial.is_withdrawn
  seen = Seen.of(report_of(trial.outcome, trial.day))
  person.send(Server.trials.withdraw(trial.id, seen, "Oops")) catch e {
    expect not is_valid and e.kind is :forbidden
    return
  }

  expect is_valid
  @trials[at].is_withdrawn = true
}

fn Model.change_needs(edit self, person: TestClient, id: Str, needs: [Text]) {
  was = person.send(Server.outlook.of(id)).details
  _ = person.send(Server.applications.update(id, Edit.of(was, Details { ..was, needs })))
  @needs[id] = needs
}

// What the lead is told beforehand has to be what then happens.
fn Model.set_period(edit self, person: TestClient, place: Str, period: Period?) {
  told = person.send(Server.places.effect_of(reading_of(place), period))
  person.send(Server.places.set_period(reading_of(place), period, Seen.of(told)))

  before = copy self
  @periods[place] = period
  @backups = before.backups.map(it => if @is_expired(it) { copy it } else { @with_last_day(it) })

  expect told.expiring
    == @backups.count(it => @standing(it) is :expired)
      - before.backups.count(it => before.standing(it) is :expired)
  days = @needs.map((id, needs) => (copy id, before.recovery_day(needs), @recovery_day(needs)))
  expect told.moves
      .map(it => (copy it.application_id, it.before, it.after))
      .sorted_by(it => copy it.0)
    == days.filter(it => it.1 != it.2).sorted_by(it => copy it.0)
}

fn Model.move_zone(edit self, person: TestClient, zone: (Text, Int)) {
  today = (@utc_hour + zone.1) / 24
  is_valid = @backups.all(it => it.day <= today)
    and @trials.all(it => it.day <= today)
    and @backups.filter(it => @is_expired(it)).all(it => it.last_day is some(last) and today > last)
  person.send(Server.calendar.set_zone(zone.0)) catch e {
    expect not is_valid and e.kind is :invalid
    return
  }

  expect is_valid
  @zone_hours = zone.1
}

// ## The comparison

// Gives each backup's id and its number of failures on record.
fn shown(all: [Copies]) -> List<(Text, Int)> {
  all.flat_map(copies => copies.backups.map(it => (copy it.id, it.failures))).sorted()
}

fn Model.expected(self, needs: [Text], day: Int, standing: Standing) -> List<(Text, Int)> {
  found = needs.flat_map(id => @find(id, day, standing))
  found.map(it => (copy it.id, @on_record(it).count(trial => trial.has_failed))).sorted()
}

fn Model.compare(self, reader: TestClient) {
  expect reader.send(Server.calendar.today()) == february(@today())
  days = List.filled_by(14, back => @today() - back)
  (outlooks, strips) = (reader.send(Server.outlook.all()), reader.send(Server.day_log.strips()))
  expect outlooks.size == @needs.size and strips.size == @needs.size
  for id, needs in @needs {
    verdicts = days.map(day => (february(day), @verdict(needs, day)))
    strip = strips.first_where(it => it.application_id == id) else panic("each has a strip")
    for rows in [strip.days.reversed(), reader.send(Server.day_log.of(id, none)).days] {
      expect rows.map(row => (row.day, row.verdict)) == verdicts
    }

    found = outlooks.first_where(it => it.id == id)?.outlook else panic("each has an outlook")
    best = days.first_where(day => @verdict(needs, day) is :proven) else 0
    expect found.recovery_day == if best == 0 { none } else { february(best) }
    expect found.lapse == @lapse(needs)
    expect shown(found.to_restore) == @expected(needs, best, :proven)

    open_days = days.filter(day => day > best and @verdict(needs, day) is :untested)
    expect found.chances.map(it => (it.day, shown(it.to_test))) == open_days.map(day => {
      unproven = needs.filter(database => @find(database, day, :proven).is_empty())
      (february(day), @expected(unproven, day, :untested))
    })
  }

  names: List<Text> = ["Cloud", "NAS", "Tape"]
  expect reader.send(Server.places.list()).map(it => copy it.name)
    == names.filter(it => @is_listed(it))

  for summary in reader.send(Server.databases.summaries()) {
    kept =
      @backups.filter(it => it.database == summary.id and not it.is_retired and not @is_expired(it))
    expect summary.latest_backup == kept.map(it => february(it.day)).max()
    expect summary.latest_proven
      == kept.filter(it => @standing(it) is :proven).map(it => february(it.day)).max()
  }
}

test "the server agrees with a plain model through a long run" (seed: u32) with scenarios {
  set_time_limit(5m)
  play(() => {
    team = Team()
    var model = Model { needs: Map() }, rng = random.new(seed)
    model.needs[team.model] = [team.holes, team.assays]
    others: [List<Text>] = [[team.assays], [team.surveys, team.holes, team.assays]]
    for i, needs in others {
      model.needs[add_application(team.lena, "App {i}", needs)] = needs
    }

    for _ in 0..20 {
      for _ in 0..10 { model.take_step(team, edit rng) }
      model.compare(team.bo)
    }

    for backup in model.backups {
      found = backup_in_full(team.ann, backup.id)
      listed = found.backup
      expect listed.location == backup.place
      expect found.corrections.map(it => copy it.was) == backup.places_before
      expect listed.standing == model.standing(backup)
      expect listed.last_day == backup.last_day.map(day => february(day))
      history = team.ann.send(Server.trials.history(backup.id))
      expect history.map(it => (it.id, it.report)).reversed()
        == in_order(model.on_record(backup)).map(it => (it.id, report_of(it.outcome, it.day)))
    }
  })
}
