import calls { Edit, Seen }
import test_tabs { css, role }
import server/scenarios
import ./backups
import ./helpers { Team, add_backup, add_trial, facts, february }
import ./main { play }
import ./records { Report }
import ./trials

with scenarios

test "each day says what keeps it from counting" with test_tabs {
  play(() => {
    team = Team()
    team.add_history()
    tab = team.bo.open_tab("/applications/{team.model}")
    expect tab.texts(css(".day-log th")) == ["Day", "Assays", "Drill holes", "Together"]
    expect tab.texts(css(".day-log tbody tr"))[..10] == [
      "Mon Mar 1 Backup missing",
      "Sun Feb 28 Backup missing",
      "Sat Feb 27 2 to test",
      "Fri Feb 26 Trial failed",
      "Thu Feb 25 1 to test",
      "Wed Feb 24 Backup missing",
      "Tue Feb 23 Recovery day",
      "Mon Feb 22 Backup missing",
      "Sun Feb 21 Backup missing",
      "Sat Feb 20 Untested",
    ]

    for tile in [
      role(:img, "Assays, Feb 28, 2027: No backup"),
      "Assays, Feb 23, 2027: Proven",
      "Assays, Feb 26, 2027: Failed",
      "Drill holes, Feb 26, 2027: Untested",
    ] {
      expect tab.is_visible(tile)
    }

    // Of a database's copies, the tile leads to the one that works.
    tab.click("Drill holes, Feb 23, 2027: Proven, with a failure on record")
    expect facts(tab) == ["Proven", "Tape", "None", "NAS Failed"]
  })
}

test "the log pages through the days with no gap, and stops at today" with test_tabs {
  play(() => {
    team = Team()
    team.add_history()
    tab = team.bo.open_tab("/applications/{team.model}?until=2030-01-01")
    expect tab.is_visible("Up to Mar 1, 2027") and not tab.is_visible("Later")
    expect tab.texts(css(".day-log tbody tr"))[13] == "Tue Feb 16 Backup missing"
    tab.click("Earlier")
    expect tab.is_visible("Up to Feb 15, 2027")
    tab.click("Find the recovery day")
    expect tab.texts(css(".day-log tbody tr"))[0] == "Tue Feb 23 Recovery day"
    tab.click("Later")
    expect tab.is_visible("Up to Mar 1, 2027")

    expect team.bo.send(Server.day_log.of(team.model, february(1))).later == february(15)
    oldest = team.bo.send(Server.day_log.of(team.model, Date.of(0, 1, 2)))
    expect oldest.days.size == 2 and oldest.earlier is none
  })
}

test "a retired backup leaves a gap, and a corrected failure is still flagged" with test_tabs {
  play(() => {
    team = Team()
    retired = add_backup(team.ann, team.holes, february(29))
    team.ann.send(
      Server.backups.retire(retired, Seen.of(Standing.untested), Seen.of(0), [], "Deleted")
    )
    id = add_trial(team.ann, add_backup(team.ann, team.assays, february(29)), :failed)
    failure = Report { outcome: :failed, tried_on: february(29), notes: "" }
    _ = team.ann.send(Server.trials.correct(id, Edit.of(failure, Report {
      ..failure,
      outcome: :worked,
    })))

    tab = team.bo.open_tab("/applications/{team.model}")
    expect tab.texts(css(".day-log tbody tr"))[0] == "Mon Mar 1 Backup missing"
    expect tab.is_visible("Drill holes, Mar 1, 2027: Retired")
    expect tab.is_visible("Assays, Mar 1, 2027: Proven, with a failure on record")
  })
}
