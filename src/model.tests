// The proofs begin with the saved rows. This covers the way there too: it sends generated histories
// through the real server, and compares what it reports with a plain model of the brief.
import calls { Edit, Seen }
import time
import server/scenarios
import ./day_log
import ./helpers { Team, add_backup, february, retire }
import ./main { play }
import ./outlook
import ./records { Outcome, Report }
import ./standing { Standing }
import ./trials

// There are few days and databases, so that backups and trials often coincide.
type Few = Int where 0 <= it <= 2
type Change = no_change | flipped | withdrawn

// A trial that wasn't run today is written up late.
data PlannedTrial { outcome: Outcome, is_today: Bool, change: Change }

// Databases 0 and 1 are the ones that are needed.
data PlannedBackup { database: Few, day: Few, trials: [PlannedTrial?; 3], is_retired: Bool }
type History = [PlannedBackup?; 14]

fn opposite(outcome: Outcome) -> Outcome {
  if outcome is :worked { :failed } else { :worked }
}

fn outcome_of(trial: PlannedTrial) -> Outcome {
  if trial.change is :flipped { opposite(trial.outcome) } else { trial.outcome }
}

fn last_outcome(backup: PlannedBackup) -> Outcome? {
  counted = backup.trials.filter_map(it => it).filter(trial => trial.change is not :withdrawn)
  if counted.last_where(trial => trial.is_today) is some(last) { return outcome_of(last) }
  if counted.is_empty() { return none }
  if counted.any(trial => outcome_of(trial) is :failed) { :failed } else { :worked }
}

fn has(kept: [PlannedBackup], database: Int, day: Int, outcome: Outcome?) -> Bool {
  kept.any(it => it.database == database and it.day == day and last_outcome(it) == outcome)
}

fn best_standing(planned: [PlannedBackup], database: Int, day: Int) -> Standing? {
  kept = planned.filter(backup => not backup.is_retired)
  if has(kept, database, day, :worked) { return :proven }
  if has(kept, database, day, none) { return :untested }
  if has(kept, database, day, :failed) { return :failed }
  if planned.any(it => it.database == database and it.day == day) { :retired } else { none }
}

fn enter(team: Team, backup: PlannedBackup, location: Str) {
  database_id = copy [team.holes, team.assays, team.surveys][backup.database]
  id = add_backup(team.ann, database_id, february(20 + backup.day), location)
  for trial in backup.trials.filter_map(it => it) {
    tried_on = february(if trial.is_today { 29 } else { 25 })
    report = Report { outcome: trial.outcome, tried_on, notes: "" }
    trial_id = team.bo.send(Server.trials.record(id, report))
    flip = Edit.of(report, Report { ..report, outcome: opposite(trial.outcome) })
    match trial.change {
      :no_change => {}
      :flipped => _ = team.bo.send(Server.trials.correct(trial_id, flip))
      :withdrawn => team.bo.send(Server.trials.withdraw(trial_id, Seen.of(report), "Oops"))
    }
  }

  if backup.is_retired { retire(team.ann, id) }
}

test "the server reports what a plain model would" (history: History) with scenarios {
  set_time_limit(5m)
  planned = history.filter_map(it => it)
  kept = planned.filter(backup => not backup.is_retired)
  proven_days = [0, 1, 2].filter(day => [0, 1].all(it => has(kept, it, day, :worked)))

  var chances = List<(time.Date, Int)>()
  for day in reverse (proven_days.max() else -1) + 1..3 {
    unproven = [0, 1].filter(it => not has(kept, it, day, :worked))
    if unproven.all(it => has(kept, it, day, none)) {
      chances.push((february(20 + day), unproven.size))
    }
  }

  play(() => {
    team = Team()
    for i, backup in planned { enter(team, backup, "Tape {i}") }
    found = team.lena.send(Server.outlook.of(team.model))
    expect found.recovery_day == proven_days.max().map(day => february(20 + day))
    expect found.chances.map(chance => (chance.day, chance.to_test.size)) == chances

    days = team.lena.send(Server.day_log.of(team.model, none)).days
    expect days.filter(row => row.verdict is :proven).map(row => row.day.day - 20).reversed()
      == proven_days

    // The columns go by name, so Assays comes first.
    for row in days.filter(it => 20 <= it.day.day <= 22) {
      expect row.cells.map(cell => cell?.standing)
        == [1, 0].map(it => best_standing(planned, it, row.day.day - 20))
    }
  })
}
