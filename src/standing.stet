// What a backup's trials say about it. Trials are given in the order that they were recorded.
import ./records { Trial }

pub type Standing = proven | untested | failed

// The latest trial is the one that was run on the latest day. Of that day's, it's the last
// recorded.
spec fn is_latest(trials: [Trial], at: Int) -> Bool {
  0 <= at < trials.size and every i, other in trials {
    other.report.tried_on < trials[at].report.tried_on
      or (other.report.tried_on == trials[at].report.tried_on and i <= at)
  }
}

// Returns the position of the trial that decides the backup's standing.
pub fn latest(trials: [Trial]) -> Size? {
  claim if result is some(at) { is_latest(trials, at) } else { trials.is_empty() }

  var found: Size? = none
  for i, trial in trials {
    invariant if found is some(at) { is_latest(trials[..i], at) } else { i == 0 }

    if found is some(at) and trial.report.tried_on < trials[at].report.tried_on { continue }
    found = i
  }

  found
}

pub fn Standing.new(trials: [Trial]) -> Standing {
  claim (result is :untested) == trials.is_empty()
  claim every i, trial in trials {
    if is_latest(trials, i) {
      result == if trial.report.outcome is :worked { :proven } else { :failed }
    }
  }

  // Nobody is told to rely on a backup that has failed, unless it has worked again since.
  claim every failure in trials {
    if result is :proven and failure.report.outcome is :failed {
      any success in trials {
        success.report.outcome is :worked and success.report.tried_on >= failure.report.tried_on
      }
    }
  }

  at = latest(trials) else return :untested
  if trials[at].report.outcome is :worked { :proven } else { :failed }
}
