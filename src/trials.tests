import test_tabs { css }
import server/scenarios { becomes_true }
import ./helpers { Team, add_backup, add_trial, facts, february, signed_in }
import ./main { play }

with scenarios

test "a failure stays in sight after a colleague's success" with test_tabs {
  play(() => {
    team = Team()
    backup = add_backup(team.ann, team.assays, february(25))
    _ = add_trial(team.ann, backup, :failed, february(26), "Checksum mismatch")
    (tab, list) = (team.bo.open_tab("/backups/{backup}"), team.ann.open_tab("/backups"))
    expect facts(tab)[0] == "Failed"

    tab.click("It worked")
    tab.click("Record trial")
    expect tab.texts(css(".history .summary"))
      == ["Worked Mar 1, 2027, by bo Latest", "Failed Feb 26, 2027, by ann"]
    expect tab.is_visible("Checksum mismatch")
    expect facts(tab)[0] == "Proven 1 failure on record"
    expect becomes_true(10s, () => list.texts(css("td")).has("Proven 1 failure on record"))
  })
}

test "a trial needs an outcome, and a day between its backup's and today" with test_tabs {
  play(() => {
    team = Team()
    backup = add_backup(team.ann, team.assays, february(25))
    tab = team.bo.open_tab("/backups/{backup}")
    tab.click("Record trial")
    expect tab.count(css(".field-error")) == 1
    tab.click("It failed")
    tab.type("Day of the trial", "2027-03-02")
    tab.click("Record trial")
    expect tab.is_visible("That day hasn't come yet. Today is 2027-03-01.")
    tab.type("Day of the trial", "2027-02-24")
    tab.click("Record trial")
    expect tab.is_visible("This backup wasn't made until 2027-02-25.")
    expect tab.is_visible("Nobody has tried to restore this backup yet.")

    tab.type("Day of the trial", "2027-02-25")
    tab.click("Record trial")
    expect tab.texts(css(".history .summary")) == ["Failed Feb 25, 2027, by bo Latest"]
    expect add_trial(team.bo, "gone", :worked) fails e and e.message == "There's no such backup."
  })
}

test "the history goes by the day of each trial, and then by when it was recorded" {
  play(() => {
    team = Team()
    backup = add_backup(team.ann, team.assays, february(20))
    second = add_trial(team.ann, backup, :worked, february(25))
    third = add_trial(team.bo, backup, :failed, february(25))
    first = add_trial(team.ann, backup, :worked, february(22))
    history = team.lena.send(Server.trials.history(backup))
    expect history.map(trial => (trial.id, trial.is_latest))
      == [(third, true), (second, false), (first, false)]
  })
}

test "an engineer corrects their trial, and the failure that it reported stays on show"
    with test_tabs {
  play(() => {
    team = Team()
    backup = add_backup(team.ann, team.assays, february(25))
    _ = add_trial(team.ann, backup, :failed, february(26), "Checksum mismatch")
    tab = team.ann.open_tab("/backups/{backup}")
    tab.click("Correct your trial of Feb 26, 2027")
    tab.click(css("dialog [value=worked]"))
    tab.type(css("dialog textarea"), "I had used the wrong checksum")
    tab.click("Save correction")

    leads = team.lena.open_tab("/backups/{backup}")
    expect leads.texts(css(".history .summary")) == ["Worked Feb 26, 2027, by ann Latest"]
    expect leads.texts(css(".amendment")) == [
      "Until it was corrected on Mar 1, 2027, 9:00 AM, this said: Failed on Feb 26, 2027 Checksum mismatch",
    ]
    expect facts(leads)[0] == "Proven 1 failure on record"
  })
}

test "an engineer withdraws their trial, and the one before it decides again" with test_tabs {
  play(() => {
    team = Team()
    backup = add_backup(team.ann, team.assays, february(25))
    _ = add_trial(team.bo, backup, :failed, february(26))
    _ = add_trial(team.ann, backup, :worked, february(27))
    tab = team.ann.open_tab("/backups/{backup}")
    tab.click("Withdraw your trial of Feb 27, 2027")
    tab.type("Reason", "It was Surveys")
    tab.click("Withdraw it")
    expect tab.texts(css(".history .summary"))
      == ["Worked Feb 27, 2027, by ann", "Failed Feb 26, 2027, by bo Latest"]
    expect tab.is_visible("Withdrawn on Mar 1, 2027, 9:00 AM, so it doesn't count: It was Surveys")
    expect facts(tab)[0] == "Failed" and tab.count(css(".history button")) == 0
  })
}

test "nobody can change a colleague's trial, not even an admin" with test_tabs {
  play(() => {
    team = Team()
    backup = add_backup(team.bo, team.assays, february(25))
    id = add_trial(team.ann, backup, :failed)
    failure = Report { outcome: :failed, tried_on: february(29), notes: "" }
    change = Edit.of(failure, Report { ..failure, outcome: :worked })
    for colleague in [team.bo, team.lena, signed_in("admin")] {
      expect colleague.open_tab("/backups/{backup}").count(css(".history button")) == 0
      expect colleague.send(Server.trials.correct(id, change)) fails e
        and e.message.starts_with("That's a colleague's trial")
      expect colleague.send(Server.trials.withdraw(id, Seen.of(failure), "Untidy")) fails e
        and e.message.starts_with("That's a colleague's trial")
    }
  })
}

test "a change to a trial is refused if it's out of date, misdated or too late" {
  play(() => {
    Team { ann, assays, .. } = Team()
    backup = add_backup(ann, assays, february(25))
    id = add_trial(ann, backup, :failed)
    first = Report { outcome: :failed, tried_on: february(29), notes: "" }
    misdated = Report { ..first, tried_on: february(each(24, 30)) }
    expect ann.send(Server.trials.correct(id, Edit.of(first, misdated))) fails e
      and e.kind is :invalid

    // Saving the form as it was isn't a correction.
    _ = ann.send(Server.trials.correct(id, Edit.of(first, first)))
    second = ann.send(Server.trials.correct(id, Edit.of(first, Report { ..first, notes: "Slow" })))
    expect ann.send(Server.trials.history(backup))[0].corrections.map(it => it.was) == [first]
    expect ann.send(Server.trials.withdraw(id, Seen.of(first), "Oops")) fails e
      and e.code == "changed_elsewhere"

    ann.send(Server.trials.withdraw(id, Seen.of(second), "Oops"))
    expect ann.send(Server.trials.correct(id, Edit.of(second, first))) fails e
      and e.message == "That trial has been withdrawn."
  })
}

test "a trial takes 20 corrections, and can then still be withdrawn and recorded again" {
  play(() => {
    Team { ann, assays, .. } = Team()
    backup = add_backup(ann, assays, february(25))
    id = add_trial(ann, backup, :worked)
    var report = Report { outcome: :worked, tried_on: february(29), notes: "" }
    for i in 0..20 {
      report =
        ann.send(Server.trials.correct(id, Edit.of(report, Report { ..report, notes: "{i}" })))
    }

    one_more = Edit.of(report, Report { ..report, outcome: :failed })
    expect ann.send(Server.trials.correct(id, one_more)) fails e
      and e.message == "A trial can only be corrected 20 times. Withdraw it, and record a new one."
    ann.send(Server.trials.withdraw(id, Seen.of(report), "It didn't work after all"))
    _ = add_trial(ann, backup, :failed)
    expect ann.send(Server.trials.history(backup)).map(it => it.corrections.size) == [0, 20]
  })
}
