import ./helpers { february }
import ./records { Outcome, Report, Retraction, Stamp }

const by_ann = Stamp { user_id: "ann", at: Moment.epoch() }
const today = february(29)
const oops = Retraction { reason: "Oops", made: by_ann }
const backup = Backup { database_id: "assays", day: february(1), location: "NAS", recorded: by_ann }

fn trial(outcome: Outcome, day: Int) -> Trial {
  Trial {
    backup_id: "backup",
    report: Report { outcome, tried_on: february(day), notes: "" },
    recorded: by_ann,
    recorded_on: february(day),
  }
}

test "the latest trial decides" {
  expect Standing(backup, [], today) is :untested
  expect Standing(backup, [trial(:failed, 1), trial(:worked, 2)], today) is :proven
  expect Standing(backup, [trial(:worked, 1), trial(:worked, 2), trial(:failed, 3)], today)
    is :failed
}

test "a success that's written up late doesn't hide a failure that came after it" {
  expect Standing(backup, [trial(:failed, 5), trial(:worked, 4)], today) is :failed
}

test "of one day's trials, the one that was recorded last decides" {
  expect Standing(backup, [trial(:failed, 5), trial(:worked, 5)], today) is :proven
  expect Standing(backup, [trial(:worked, 5), trial(:failed, 5)], today) is :failed
}

test "of one day's trials, a success that's written up late counts as the earliest" {
  late = Trial { ..trial(:worked, 5), recorded_on: february(6) }
  failure = Trial { ..trial(:failed, 5), recorded_on: february(each(5, 6)) }
  expect Standing(backup, [failure, late], today) is :failed
  expect Standing(backup, [late, failure], today) is :failed
  expect Standing(backup, [trial(:failed, 4), late], today) is :proven
  expect latest([trial(:worked, 5), late]) == 0 and latest([late, late]) == 1
}

test "a withdrawn trial doesn't count" {
  withdrawn = Trial { ..trial(:worked, 9), withdrawal: oops }
  expect Standing(backup, [withdrawn], today) is :untested
  expect Standing(backup, [trial(:failed, 5), withdrawn], today) is :failed
}

test "a retired backup proves nothing" {
  expect Standing(Backup { ..backup, retirement: oops }, [trial(:worked, 2)], today) is :retired
}

test "a backup expires on the day after its last, whatever its trials say, unless it's retired" {
  (outcome, standing) = each((Outcome.worked, Standing.proven), (:failed, :failed))
  kept = Backup { ..backup, last_day: february(8) }
  expect Standing(kept, [trial(outcome, 2)], february(8)) == standing
  expect Standing(kept, [trial(outcome, 2)], february(9)) is :expired
  expect Standing(Backup { ..kept, retirement: oops }, [], february(9)) is :retired
}
