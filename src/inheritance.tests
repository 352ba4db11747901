// What a backup that's recorded afresh owes to the trials of its retired records.
import calls { Edit, Seen }
import test_tabs { css }
import server/scenarios
import ./backups { Whereabouts }
import ./day_log
import ./helpers {
  Team, add_backup, add_tested, add_trial, correct_place, february, retire, standing_and_failures,
}
import ./main { play }
import ./records { Report }
import ./trials

with scenarios

test "a colleague's failure can't be shed by retiring the backup and recording it again"
    with test_tabs {
  play(() => {
    team = Team()
    Team { ann, bo, holes, assays, model, .. } = team
    _ = add_tested(ann, holes, 25, :worked)
    first = add_backup(ann, assays, february(25), "NAS")
    _ = add_trial(bo, first, :failed, february(29), "Truncated")
    retire(ann, first)
    second = add_backup(ann, assays, february(25), "nas ")
    _ = add_trial(ann, second, :worked, february(28))
    expect team.recovery_day() is none
    expect bo.send(Server.day_log.of(model, february(25))).days[0].verdict is :failed

    tab = ann.open_tab("/backups/{second}")
    expect tab.texts(css(".history .summary"))
      == ["Failed Mar 1, 2027, by bo Latest", "Worked Feb 28, 2027, by ann"]
    expect tab.texts(css(".amendment")) == ["From an earlier record of this backup, now retired."]
    expect tab.is_visible("Truncated")

    // A success that really is later proves it, and the failure stays in sight.
    tab.click("It worked")
    tab.click("Record trial")
    tab.visit("/applications/{model}")
    expect tab.texts(css(".restore-set li"))
      == ["Assays nas (no last day) 1 failure on record", "Drill holes NAS (no last day)"]
  })
}

test "nor by typing its place with a second space, which the page doesn't show" {
  play(() => {
    Team { ann, bo, assays, .. } = Team()
    first = add_backup(ann, assays, february(25), "Perth NAS")
    _ = add_trial(bo, first, :failed, february(29))
    retire(ann, first)
    second = add_backup(ann, assays, february(25), "Perth  NAS")
    _ = add_trial(ann, second, :worked, february(28))
    expect standing_and_failures(bo, second) == (:failed, 1)
  })
}

test "failures are inherited through any number of retirements, and successes never are" {
  play(() => {
    Team { ann, bo, assays, .. } = Team()
    retire(ann, add_tested(ann, assays, 25, :worked))
    second = add_backup(ann, assays, february(25))
    expect standing_and_failures(bo, second) == (:untested, 0)

    _ = (add_trial(bo, second, :failed, february(26)), add_trial(ann, second, :worked))
    retire(ann, second)
    retire(ann, add_backup(ann, assays, february(25)))
    expect standing_and_failures(bo, add_backup(ann, assays, february(25))) == (:failed, 1)
  })
}

test "a backup of another place, day or database inherits nothing" {
  play(() => {
    Team { ann, bo, holes, assays, .. } = Team()
    tape = add_tested(ann, assays, 25, :worked, "Tape")
    failed = add_backup(ann, assays, february(25))
    _ = add_trial(bo, failed, :failed)
    retire(ann, failed)
    expect standing_and_failures(bo, tape) == (:proven, 0)
    expect standing_and_failures(bo, add_backup(ann, assays, february(26))) == (:untested, 0)
    expect standing_and_failures(bo, add_backup(ann, holes, february(25))) == (:untested, 0)
  })
}

test "whoever restores a backup is told that a copy under another name has failed" with test_tabs {
  play(() => {
    Team { ann, bo, holes, assays, model, .. } = Team()
    _ = add_tested(ann, holes, 25, :worked)
    first = add_backup(ann, assays, february(25), "NAS")
    _ = add_trial(bo, first, :failed, february(29))
    retire(ann, first)
    second = add_backup(ann, assays, february(25), "The NAS")
    tab = bo.open_tab("/applications/{model}")
    expect tab.texts(css(".chance li"))
      == ["Assays The NAS (no last day) another copy has a failure on record"]

    _ = add_trial(ann, second, :worked, february(28))
    tab.reload()
    expect tab.texts(css(".restore-set li")) == [
      "Assays The NAS (no last day) another copy has a failure on record",
      "Drill holes NAS (no last day)",
    ]
    tab.visit("/backups/{second}")
    expect tab.texts(css(".copy")) == ["NAS Retired 1 failure on record"]
  })
}

test "an inherited failure that its author takes back stays on record, and decides nothing" {
  play(() => {
    Team { ann, bo, assays, .. } = Team()
    first = add_backup(ann, assays, february(25))
    id = add_trial(bo, first, :failed)
    retire(ann, first)
    second = add_backup(ann, assays, february(25))
    failure = Report { outcome: :failed, tried_on: february(29), notes: "" }
    if each(true, false) {
      bo.send(Server.trials.withdraw(id, Seen.of(failure), "It was Surveys"))
    } else {
      _ = bo.send(Server.trials.correct(id, Edit.of(failure, Report {
        ..failure,
        outcome: :worked,
      })))
    }

    expect standing_and_failures(ann, second) == (:untested, 1)
    expect ann.send(Server.trials.history(second)).map(it => (it.id, it.is_latest)) == [(id, false)]
  })
}

test "a correction keeps an inherited failure, and so does recording the backup again after it" {
  play(() => {
    Team { ann, bo, assays, .. } = Team()
    first = add_backup(ann, assays, february(25))
    failure = add_trial(bo, first, :failed)
    retire(ann, first)
    second = add_tested(ann, assays, 25, :worked)

    longest = "\u{fdfa}".repeat(200)
    for place in ["nas", "Cloud", "NAS", "Tape", longest[..]] {
      correct_place(ann, second, place)
      expect standing_and_failures(bo, second) == (:failed, 1)
    }

    retire(ann, second)
    third = add_tested(ann, assays, 25, :worked, longest)
    expect standing_and_failures(bo, third) == (:failed, 1)
    expect bo.send(Server.trials.history(third))[0].id == failure
    _ = add_trial(ann, third, :worked)
    expect standing_and_failures(bo, third) == (:proven, 1)
  })
}

test "a failure can't be shed by moving its backup aside, retiring it and recording it again" {
  play(() => {
    Team { ann, bo, assays, .. } = Team()
    first = add_backup(ann, assays, february(25))
    _ = add_trial(bo, first, :failed)
    correct_place(ann, first, "Bin")
    expect standing_and_failures(bo, first) == (:failed, 1)
    retire(ann, first)
    expect standing_and_failures(bo, add_tested(ann, assays, 25, :worked, each("NAS", "Bin")))
      == (:failed, 1)
    expect standing_and_failures(bo, add_backup(ann, assays, february(25), "Tape"))
      == (:untested, 0)
    expect standing_and_failures(bo, add_backup(ann, assays, february(26))) == (:untested, 0)
  })
}

test "a backup inherits the failures of the retired records at the place that it's corrected to" {
  play(() => {
    Team { ann, bo, assays, .. } = Team()
    first = add_backup(ann, assays, february(25))
    _ = add_trial(bo, first, :failed)
    retire(ann, first)
    second = add_tested(ann, assays, 25, :worked, "NSA")
    told = ann.send(Server.backups.failing_if_corrected(second, Whereabouts { location: "NAS" }))
    correct_place(ann, second, "NAS", may_fail: told)
    expect standing_and_failures(bo, second) == (:failed, 1)
  })
}

test "a backup that was moved before anything failed shares no failures with its old place" {
  play(() => {
    Team { ann, bo, assays, .. } = Team()
    tape = add_tested(ann, assays, 25, :worked, "NAS")
    correct_place(ann, tape, "Tape")
    nas = add_tested(ann, assays, 25, :worked, "NAS")
    (broken, sound) = each((tape, nas), (nas, tape))
    _ = add_trial(bo, broken, :failed)
    retire(ann, broken)
    expect standing_and_failures(bo, sound) == (:proven, 0)
  })
}
