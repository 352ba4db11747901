import ./helpers { february }

// This was saved at 23:00 UTC on March 1, which is March 2 in Perth.
fn saved_earlier(first_given: Int, corrected_to: Int) -> TrialV1 {
  at = time.parse("2027-03-01T23:00:00Z") else panic("that's a time")
  first = Report { outcome: :failed, tried_on: february(first_given), notes: "Truncated" }
  TrialV1 {
    backup_id: "backup",
    report: Report { ..first, tried_on: february(corrected_to) },
    recorded: Stamp { user_id: "ann", at },
    corrections: if corrected_to == first_given { [] } else { [Correction { was: first, at }] },
    withdrawal: Retraction { reason: "Oops", made: Stamp { user_id: "ann", at } },
  }
}

test "an older trial was recorded on its day in UTC, or on the day that it first gave if that's later" {
  (first_given, recorded_on) = each((27, 29), (29, 29), (30, 30))
  saved = saved_earlier(first_given, each(27, 29, 30, 31))
  expect Trial.upgrade(saved) == Trial {
    backup_id: saved.backup_id,
    report: saved.report,
    recorded: saved.recorded,
    recorded_on: february(recorded_on),
    corrections: saved.corrections,
    withdrawal: saved.withdrawal,
  }
}
