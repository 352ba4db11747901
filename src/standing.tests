import ./records { Outcome, Report, Retraction, Stamp }
import ./team { february }

const by_ann = Stamp { user_id: "ann", at: Moment.epoch() }
const oops = Retraction { reason: "Oops", made: by_ann }
const backup = Backup { database_id: "assays", day: february(1), location: "NAS", recorded: by_ann }

fn trial(outcome: Outcome, day: Int) -> Trial {
  Trial {
    backup_id: "backup",
    report: Report { outcome, tried_on: february(day), notes: "" },
    recorded: by_ann,
    recorded_on: february(day),
  }
}

test "the latest trial decides" {
  expect Standing(backup, []) is :untested
  expect Standing(backup, [trial(:failed, 1), trial(:worked, 2)]) is :proven
  expect Standing(backup, [trial(:worked, 1), trial(:worked, 2), trial(:failed, 3)]) is :failed
}

test "a success that's written up late doesn't hide a failure that came after it" {
  expect Standing(backup, [trial(:failed, 5), trial(:worked, 4)]) is :failed
}

test "of one day's trials, the one that was recorded last decides" {
  expect Standing(backup, [trial(:failed, 5), trial(:worked, 5)]) is :proven
  expect Standing(backup, [trial(:worked, 5), trial(:failed, 5)]) is :failed
}

test "of one day's trials, a success that's written up late counts as the earliest" {
  late = Trial { ..trial(:worked, 5), recorded_on: february(6) }
  failure = Trial { ..trial(:failed, 5), recorded_on: february(each(5, 6)) }
  expect Standing(backup, [failure, late]) is :failed
  expect Standing(backup, [late, failure]) is :failed
  expect Standing(backup, [trial(:failed, 4), late]) is :proven
  expect latest([trial(:worked, 5), late]) == 0 and latest([late, late]) == 1
}

test "a withdrawn trial doesn't count" {
  withdrawn = Trial { ..trial(:worked, 9), withdrawal: oops }
  expect Standing(backup, [withdrawn]) is :untested
  expect Standing(backup, [trial(:failed, 5), withdrawn]) is :failed
}

test "a retired backup proves nothing" {
  expect Standing(Backup { ..backup, retirement: oops }, [trial(:worked, 2)]) is :retired
}
