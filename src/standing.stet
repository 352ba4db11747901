// What a backup's trials say about it. Trials are given in the order that they were recorded.
import time { Date }
import ./records { Backup, Trial }

// The most useful comes first.
pub type Standing = proven | untested | failed | expired | retired

// The latest trial is the last recorded of those that rank highest. Withdrawn ones are passed over.
spec fn is_latest(trials: [Trial], at: Int) -> Bool {
  0 <= at < trials.size and trials[at].withdrawal is none and every i, other in trials {
    other.withdrawal is not none
      or other.rank() < trials[at].rank()
      or (other.rank() == trials[at].rank() and i <= at)
  }
}

spec fn none_counts(trials: [Trial]) -> Bool {
  every trial in trials { trial.withdrawal is not none }
}

// Returns the position of the trial that decides the backup's standing.
pub fn latest(trials: [Trial]) -> Size? {
  claim if result is some(at) { is_latest(trials, at) } else { none_counts(trials) }

  var found: Size? = none
  for i, trial in trials {
    if trial.withdrawal is not none { continue }
    if found is some(at) and trial.rank() < trials[at].rank() { continue }
    found = i
  }

  found
}

pub fn Standing.new(backup: Backup, trials: [Trial], today: Date) -> Standing {
  spec is_kept = backup.retirement is none and not backup.is_expired(today)
  claim (result is :retired) == (backup.retirement is not none)
  claim (result is :expired) == (backup.retirement is none and not is_kept)
  claim (result is :untested) == (is_kept and none_counts(trials))
  claim every i, trial in trials {
    if is_kept and is_latest(trials, i) {
      result == if trial.report.outcome is :worked { :proven } else { :failed }
    }
  }

  // Nobody is told to rely on a backup that has failed, unless it has worked again since.
  claim every i, failure in trials {
    day = failure.report.tried_on
    if result is :proven and failure.report.outcome is :failed and failure.withdrawal is none {
      any j, success in trials {
        success.report.outcome is :worked
          and (success.report.tried_on > day
            or (success.report.tried_on == day and j > i and success.recorded_on <= day))
      }
    }
  }

  if backup.retirement is not none { return :retired }
  if backup.is_expired(today) { return :expired }
  at = latest(trials) else return :untested
  if trials[at].report.outcome is :worked { :proven } else { :failed }
}
