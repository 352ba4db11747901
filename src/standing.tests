import ./records { Outcome, Report, Retraction, Stamp }
import ./team { february }

fn trial(outcome: Outcome, day: Int) -> Trial {
  Trial {
    backup_id: "backup",
    report: Report { outcome, tried_on: february(day), notes: "" },
    recorded: Stamp { user_id: "ann", at: Moment.epoch() },
  }
}

test "the latest trial decides" {
  expect Standing([]) is :untested
  expect Standing([trial(:failed, 1), trial(:worked, 2)]) is :proven
  expect Standing([trial(:worked, 1), trial(:worked, 2), trial(:failed, 3)]) is :failed
}

test "a success that's written up late doesn't hide a failure that came after it" {
  expect Standing([trial(:failed, 5), trial(:worked, 4)]) is :failed
}

test "of one day's trials, the one that was recorded last decides" {
  expect Standing([trial(:failed, 5), trial(:worked, 5)]) is :proven
  expect Standing([trial(:worked, 5), trial(:failed, 5)]) is :failed
}

test "a withdrawn trial doesn't count" {
  mistake = trial(:worked, 9)
  withdrawn = Trial { ..mistake, withdrawal: Retraction { reason: "Oops", made: mistake.recorded } }
  expect Standing([withdrawn]) is :untested
  expect Standing([trial(:failed, 5), withdrawn]) is :failed
}
