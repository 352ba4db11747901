// Finding a backup by the name that the screens give it.
import test_tabs { css }
import server/scenarios { wait }
import ./main { play }
import ./team { add_database, add_tested, add_trial, find_backup, with_a_slip }

test "a backup's name finds it under Backups, and its trials under Trials"
    with scenarios, test_tabs {
  play(() => {
    team = with_a_slip()
    _ = add_trial(team.bo, find_backup(team.bo, "Assays", 22, "NSA"), :failed)
    _ = add_tested(team.ann, add_database(team.lena, "Pit 3, north (v2)"), 20, :worked)
    cases: [(Text, List<Text>, Int)] = [
      ("Assays, Feb 22, 2027", ["Assays Feb 22, 2027"], 2),
      ("Assays, Feb 22", ["Assays Feb 22, 2027"], 2),
      ("Drill holes, Feb 10, 2027", ["Drill holes Feb 10, 2027"], 1),
      ("Assays, Feb 23, 2027", [], 0),
      ("Pit 3, north (v2), Feb 20, 2027", ["Pit 3, north (v2) Feb 20, 2027"], 1),
    ]

    (backups, trials) = (team.bo.open_tab("/backups"), team.bo.open_tab("/trials"))
    for (search, found, trial_count) in cases {
      for tab in [backups, trials] { tab.type(css("input[type=search]"), search) }
      wait(1s)
      cells = backups.texts(css("tbody tr:has(.row-link) > :nth-child(-n+2)"))
      expect cells.chunks(2).map(it => it.join(" ")) == found
      expect trials.texts(css("tbody .row-link"))
        == found.flat_map(it => List.filled(trial_count, it.replace(" Feb", ", Feb")))
    }
  })
}
