// What becomes of a backup once its last day has passed.
import test_tabs { css }
import server/scenarios { becomes_true, move_clock, set_disk_fault, wait }
import ./calendar
import ./helpers {
  add_backup, add_tested, add_trial, backup_in_full, facts, february, find_backup, march, retire,
  set_period, with_nas_and_tape,
}
import ./main { play }
import ./outlook

with scenarios

test "a page that was left open follows when the day turns" with test_tabs {
  play(() => {
    team = with_nas_and_tape()
    set_period(team.lena, "NAS", 7)
    (address, target, before, after) = each(
      ("/", ".application dd", "Feb 22, 2027", "Feb 10, 2027"),
      ("/applications/{team.model}", ".stats dd", "7 days", "20 days"),
      ("/backups/{find_backup(team.bo, "Assays", 22)}", ".facts dd", "Proven", "Expired"),
      (
        "/backups/{find_backup(team.bo, "Assays", 10, "Tape")}",
        ".bearings small",
        "Recovers to Feb 22, 2027",
        "Recovers to Feb 10, 2027",
      ),
      ("/backups?search=22", ".badge", "Proven", "Expired"),
      ("/trials?search=22", ".verdict", "Proven", "Expired"),
      ("/databases", "td", "Feb 22, 2027", "Feb 10, 2027"),
    )

    move_clock(14h + 59m)
    tab = team.bo.open_tab(address)
    expect tab.texts(css(target)).has(before) and not tab.texts(css(target)).has(after)
    wait(65s)
    expect tab.texts(css(target)).has(after) and not tab.texts(css(target)).has(before)
  })
}

test "a backup expires on time even while nothing can be saved" {
  play(() => {
    team = with_nas_and_tape()
    set_period(team.lena, "NAS", 7)
    set_disk_fault(:full)
    move_clock(15h)
    expect team.lena.post_call(Server.calendar.set_zone("Europe/London")).status() == 507
    expect team.recovery_day() == february(10)
  })
}

test "an expired backup takes no new trials, but an old one can be corrected" with test_tabs {
  play(() => {
    team = with_nas_and_tape()
    set_period(team.lena, "NAS", 7)
    move_clock(24h)
    for database in ["Assays", "Drill holes"] {
      expect add_trial(team.bo, find_backup(team.bo, database, 22), :worked, march(1)) fails e
        and e.message == "This backup has expired, so it takes no more trials."
    }

    tab = team.ann.open_tab("/applications/{team.model}")
    expect tab.is_visible("Drill holes, Feb 22, 2027: Expired")
    tab.click("Assays, Feb 22, 2027: Expired")
    expect not tab.is_visible("Record trial")
    tab.click("Correct your trial of Feb 22, 2027")
    tab.type("Notes", "All rows were there")
    tab.click("Save correction")
    expect tab.texts(css(".history .notes")) == ["All rows were there"]
    tab.click("Withdraw your trial of Feb 22, 2027")
    tab.type("Reason", "It was Surveys")
    tab.click("Withdraw it")
    expect tab.count(css(".withdrawn")) == 1 and facts(tab)[0] == "Expired"
  })
}

test "an expired backup isn't suggested, and isn't its database's latest" with test_tabs {
  play(() => {
    team = with_nas_and_tape()
    set_period(team.lena, "NAS", 7)
    move_clock(48h)
    [chance] = team.bo.send(Server.outlook.of(team.model)).chances else panic("one day is left")
    expect chance.day == february(24)
    expect chance.to_test.map(it => it.backups[0].last_day) == [march(3), march(3)]

    move_clock(24h)
    tab = team.bo.open_tab("/")
    expect tab.is_visible("No untested backup could improve a recovery day.")
    tab.visit("/backups?filter=standing:expired")
    expect tab.texts(css("tbody tr")) == [
      "Assays Feb 24, 2027 Expired NAS ann",
      "Drill holes Feb 24, 2027 Expired NAS ann",
      "Assays Feb 22, 2027 Expired NAS ann",
      "Drill holes Feb 22, 2027 Expired NAS ann",
    ]
    tab.click("Databases")
    expect tab.texts(css("tbody tr"))[0] == "Assays Resource model Feb 10, 2027 Feb 10, 2027"
  })
}

test "a tile is only expired if no copy is kept, and an expired copy's failure flags the others"
    with test_tabs {
  play(() => {
    team = with_nas_and_tape()
    _ = add_trial(team.bo, find_backup(team.bo, "Assays", 22), :failed)
    _ = add_tested(team.ann, team.assays, 22, :worked, "Tape")
    _ = add_backup(team.ann, team.holes, february(22), "Tape")
    _ = add_tested(team.ann, team.holes, 24, :failed, "Tape")
    retire(team.ann, add_backup(team.ann, team.assays, february(24), "Tape"))
    set_period(team.lena, "NAS", 1)

    tab = team.bo.open_tab("/applications/{team.model}")
    for tile in [
      "Assays, Feb 22, 2027: Proven, with a failure on record",
      "Drill holes, Feb 22, 2027: Untested",
      "Assays, Feb 24, 2027: Expired",
      "Drill holes, Feb 24, 2027: Failed",
    ] {
      expect tab.is_visible(tile)
    }

    expect tab.texts(css(".day-log tbody tr"))[5] == "Wed Feb 24 Backup missing"
  })
}

test "an expired backup keeps its failure, and is only recorded again once it's retired"
    with test_tabs {
  play(() => {
    team = with_nas_and_tape()
    (assays, holes) = (find_backup(team.bo, "Assays", 24), find_backup(team.bo, "Drill", 22))
    _ = add_trial(team.bo, assays, :failed)
    set_period(team.lena, "NAS", 4)
    set_period(team.lena, "NAS", 30)
    tab = team.lena.open_tab("/applications/{team.model}")
    tab.click("Assays, Feb 24, 2027: Expired, with a failure on record")
    expect facts(tab)[0] == "Expired 1 failure on record"
    expect tab.texts(css(".history .summary")) == ["Failed Mar 1, 2027, by bo Latest"]
    expect add_backup(team.lena, team.assays, february(24)) fails e
      and e.message == "That backup of Assays is already in the log, so nothing was recorded."

    for id in [assays, holes] { retire(team.lena, id) }
    expect becomes_true(5s, () => facts(tab)[0] == "Retired 1 failure on record")
    afresh = [(team.assays, 24), (team.holes, 22)].map(((database_id, day)) => {
      backup_in_full(team.bo, add_backup(team.lena, database_id, february(day))).backup
    })

    expect afresh.map(it => (it.standing, it.last_day))
      == [(:failed, march(26)), (:untested, march(24))]
    expect team.recovery_day() == february(10)
  })
}

test "a late success doesn't ask for a new trial of a backup that has expired" with test_tabs {
  play(() => {
    team = with_nas_and_tape()
    backup = find_backup(team.bo, "Assays", 24)
    _ = add_trial(team.bo, backup, :failed, february(25))
    _ = add_trial(team.ann, backup, :worked, february(25))
    period = each(4, 5)
    set_period(team.lena, "NAS", period)
    tab = team.ann.open_tab("/backups/{backup}")
    expect tab.has_text(css(".history"), "It takes a new trial") == (period == 5)
  })
}

test "a backup's last day is shown on its screen, and wherever it's offered" with test_tabs {
  play(() => {
    team = with_nas_and_tape()
    set_period(team.lena, "NAS", 7)
    move_clock(24h)
    tab = team.bo.open_tab("/applications/{team.model}")
    expect tab.texts(css(".restore-set li"))
      == ["Assays Tape (no last day)", "Drill holes Tape (no last day)"]
    expect tab.texts(css(".chance li"))
      == ["Assays NAS (last day Mar 3, 2027)", "Drill holes NAS (last day Mar 3, 2027)"]
    tab.click("Overview")
    expect tab.texts(css(".test-next li > div")) == [
      "Assays, Feb 24 At NAS (last day Mar 3, 2027) One of 2 trials for Resource model",
      "Drill holes, Feb 24 At NAS (last day Mar 3, 2027) One of 2 trials for Resource model",
    ]
    tab.click("Record a trial of Assays, Feb 24")
    expect facts(tab) == ["Untested", "NAS", "Mar 3, 2027"]
  })
}

test "a database's copies are offered in the order of recording, whatever their last days"
    with test_tabs {
  play(() => {
    team = with_nas_and_tape()
    _ = add_backup(team.ann, team.assays, february(24), "Cloud")
    set_period(team.lena, "Cloud", 7)
    expect team.bo.open_tab("/applications/{team.model}").texts(css(".chance li"))[0]
      == "Assays NAS (no last day) or Cloud (last day Mar 3, 2027)"
  })
}
