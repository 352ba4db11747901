import calls { Edit }
import test_tabs { BrowserTab, css }
import server/scenarios { becomes_true, wait }
import ./helpers { Team, add_backup, add_tested, add_trial, february }
import ./main { play }

with scenarios

fn figures(tab: BrowserTab) -> List<Text> { tab.texts(css(".stats dd")) }

test "an application shows its recovery day, the work lost, and what could improve it"
    with test_tabs {
  play(() => {
    team = Team()
    team.add_history()
    tab = team.bo.open_tab("/applications/{team.model}")
    expect figures(tab) == [
      "Feb 23, 2027",
      "Over target",
      "6 days",
      "It can afford 3 days",
      "Feb 27, 2027",
      "If 2 trials work",
    ]
    expect tab.texts(css(".chance")) == [
      "Feb 27, 2027 If 2 trials work, 2 days would be lost. Assays NAS (no last day) or Tape (no last day) Drill holes NAS (no last day)",
      "Feb 25, 2027 If 1 trial works, 4 days would be lost. Assays NAS (no last day)",
    ]
    expect tab.texts(css(".restore-set li")) == [
      "Assays NAS (no last day)",
      "Drill holes Tape (no last day) another copy has a failure on record",
    ]
  })
}

test "a trial that works moves the recovery day on, and a later failure moves it back"
    with test_tabs {
  play(() => {
    team = Team()
    team.add_history()
    (watcher, tab) = (
      team.lena.open_tab("/applications/{team.model}"),
      team.bo.open_tab("/applications/{team.model}"),
    )
    tab.click("Assays, Feb 25, 2027, at NAS")
    tab.click("It worked")
    tab.click("Record trial")
    expect becomes_true(10s, () => figures(watcher)[0] == "Feb 25, 2027")
    expect figures(watcher)[2] == "4 days"

    tab.click("It failed")
    tab.click("Record trial")
    expect becomes_true(10s, () => figures(watcher)[0] == "Feb 23, 2027")
    expect watcher.texts(css(".chance h3")) == ["Feb 27, 2027"]
  })
}

test "an application with no recovery day shows no figure for its loss" with test_tabs {
  play(() => {
    team = Team()
    tab = team.bo.open_tab("/applications/{team.model}")
    expect figures(tab) == ["None yet", "Not proven", "Unknown", "It can afford 3 days"]
    expect tab.count(css(".restore-set")) == 0 and tab.has_text(css(".chances"), "None could.")

    // The form for its backups starts with its databases ticked.
    tab.click("Record backups")
    expect tab.is_checked("Assays") and not tab.is_checked("Surveys")
    tab.type("Where they're kept", "NAS")
    tab.click("Record")
    expect figures(tab)[4..] == ["Mar 1, 2027", "If 2 trials work"]
  })
}

test "the loss grows as days pass, until it's over the target" with test_tabs {
  play(() => {
    team = Team()
    for id in [team.holes, team.assays] { _ = add_tested(team.ann, id, 26, :worked) }
    tab = team.bo.open_tab("/applications/{team.model}")
    expect figures(tab)[1..3] == ["Within target", "3 days"]
    tab.hide()
    wait(15h)
    tab.show()
    expect figures(tab)[1..3] == ["Over target", "4 days"]
  })
}

test "needing one more database takes away a recovery day that it has no part in" {
  play(() => {
    team = Team()
    team.add_history()
    was = team.lena.send(Server.outlook.of(team.model)).details
    more = Details { ..was, needs: [team.holes, team.assays, team.surveys] }
    _ = team.lena.send(Server.applications.update(team.model, Edit.of(was, more)))
    found = team.bo.send(Server.outlook.of(team.model))
    expect found.recovery_day is none
    expect found.chances.map(it => (it.day, it.to_test.size)) == [(february(27), 3)]
  })
}

test "a long run of untested days is shown a few at a time" with test_tabs {
  play(() => {
    team = Team()
    for day in -2..30 {
      for id in [team.holes, team.assays] { _ = add_backup(team.ann, id, february(day)) }
    }

    tab = team.bo.open_tab("/applications/{team.model}")
    expect tab.texts(css(".chance h3")) == ["Mar 1, 2027", "Feb 28, 2027", "Feb 27, 2027"]
    tab.click("Show 27 earlier days")
    expect tab.count(css(".chance")) == 30 and tab.is_visible("The day-by-day log has 2 more.")
  })
}

test "of one day's trials the last recorded decides, unless it's a late success" {
  play(() => {
    team = Team()
    _ = add_tested(team.ann, team.holes, 20, :worked)
    backup = add_tested(team.ann, team.assays, 20, :worked)
    _ = add_trial(team.bo, backup, :failed, february(25))
    _ = add_trial(team.ann, backup, :worked, february(24))
    expect team.recovery_day() is none
    _ = add_trial(team.ann, backup, :worked, february(25))
    expect team.recovery_day() is none
    _ = add_trial(team.bo, backup, :failed, february(29))
    _ = add_trial(team.ann, backup, :worked, february(29))
    expect team.recovery_day() == february(20)
  })
}
