import test_tabs { css }
import server/scenarios { becomes_true }
import ./main { play }
import ./team { Team, add_backup, add_trial, february }

with scenarios

test "a failure stays in sight after a colleague's success" with test_tabs {
  play(() => {
    team = Team()
    backup = add_backup(team.ann, team.assays, february(25))
    _ = add_trial(team.ann, backup, :failed, february(26), "Checksum mismatch")
    (tab, list) = (team.bo.open_tab("/backups/{backup}"), team.ann.open_tab("/backups"))
    expect tab.texts(css(".facts dd"))[0] == "Failed"

    tab.click("It worked")
    tab.click("Record trial")
    expect tab.texts(css(".history .summary"))
      == ["Worked Mar 1, 2027, by bo Latest", "Failed Feb 26, 2027, by ann"]
    expect tab.is_visible("Checksum mismatch")
    expect tab.texts(css(".facts dd"))[0] == "Proven 1 past failure"
    expect becomes_true(10s, () => list.texts(css("td")).has("Proven 1 past failure"))
  })
}

test "a trial needs an outcome, and a day between its backup's and today" with test_tabs {
  play(() => {
    team = Team()
    backup = add_backup(team.ann, team.assays, february(25))
    tab = team.bo.open_tab("/backups/{backup}")
    tab.click("Record trial")
    expect tab.count(css(".field-error")) == 1
    tab.click("It failed")
    tab.type("Day of the trial", "2027-03-02")
    tab.click("Record trial")
    expect tab.is_visible("That day hasn't come yet. Today is 2027-03-01.")
    tab.type("Day of the trial", "2027-02-24")
    tab.click("Record trial")
    expect tab.is_visible("This backup wasn't made until 2027-02-25.")
    expect tab.is_visible("Nobody has tried to restore this backup yet.")

    tab.type("Day of the trial", "2027-02-25")
    tab.click("Record trial")
    expect tab.texts(css(".history .summary")) == ["Failed Feb 25, 2027, by bo Latest"]
    expect add_trial(team.bo, "gone", :worked) fails e and e.message == "There's no such backup."
  })
}

test "the history goes by the day of each trial, and then by when it was recorded" {
  play(() => {
    team = Team()
    backup = add_backup(team.ann, team.assays, february(20))
    second = add_trial(team.ann, backup, :worked, february(25))
    third = add_trial(team.bo, backup, :failed, february(25))
    first = add_trial(team.ann, backup, :worked, february(22))
    history = team.lena.send(Server.trials.history(backup))
    expect history.map(trial => (trial.id, trial.is_latest))
      == [(third, true), (second, false), (first, false)]
  })
}
