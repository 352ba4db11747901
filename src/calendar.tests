import test_tabs { css, role }
import server/scenarios { kill, move_clock, start, wait }
import ./helpers {
  Team, add_backup, add_tested, add_trial, backup_in_full, february, retire, set_period,
  with_nas_and_tape,
}
import ./main { play }

with scenarios

test "the day changes at midnight in the zone that a lead chooses" with test_tabs {
  play(() => {
    team = Team()
    (tab, anns) = (team.lena.open_tab("/"), team.ann.open_tab("/"))
    expect anns.texts(css(".today")) == ["Monday, March 1, 2027 · UTC"]
    tab.click("Change the time zone, UTC")
    tab.type("Time zone", "perth")
    tab.click(role(:option, "Australia/Perth"))
    tab.click("Save")
    tab.close()

    // It's just after 17:00 there.
    anns.hide()
    wait(6h + 58m)
    anns.show()
    expect anns.texts(css(".today")) == ["Monday, March 1, 2027 · Australia/Perth"]
    wait(3m)
    expect anns.texts(css(".today")) == ["Tuesday, March 2, 2027 · Australia/Perth"]
  })
}

test "only a lead sets the time zone, and only to a real one" {
  play(() => {
    team = Team()
    expect team.ann.send(Server.calendar.set_zone("Asia/Tokyo")) fails e and e.kind is :forbidden
    expect team.lena.send(Server.calendar.set_zone("Mars/Olympus")) fails e
      and e.message == "There's no such time zone."
  })
}

test "the zone can't move west while that would put a backup in the future" with test_tabs {
  play(() => {
    team = Team()
    team.lena.send(Server.calendar.set_zone("Pacific/Kiritimati"))
    _ = add_tested(team.ann, team.holes, 29, :worked)
    backup = add_tested(team.ann, team.assays, 29, :worked)

    // It's 23:00 on March 1 in Kiritimati, and 22:00 on February 28 in Pago Pago.
    tab = team.lena.open_tab("/")
    tab.click("Change the time zone, Pacific/Kiritimati")
    tab.type("Time zone", "pago")
    tab.click(role(:option, "Pacific/Pago_Pago"))
    tab.click("Save")
    expect tab.is_visible(
      "It's still 2027-02-28 there, and the log has entries from a later day. Try again once that zone has caught up."
    )
    tab.close()
    expect team.bo.send(Server.calendar.today()) == february(29)

    wait(2h)
    team.lena.send(Server.calendar.set_zone("Pacific/Pago_Pago"))
    expect team.recovery_day() == february(29)
    _ = add_trial(team.bo, backup, :failed, team.bo.send(Server.calendar.today()))
    expect team.recovery_day() is none
  })
}

test "nor while that would put a success in the future, where no failure could overtake it" {
  play(() => {
    team = Team()
    backup = add_tested(team.ann, team.assays, 28, :worked)
    team.lena.send(Server.calendar.set_zone("Pacific/Honolulu"))
    team.lena.send(Server.calendar.set_zone("UTC"))
    _ = add_trial(team.ann, backup, :worked, february(29))
    expect team.lena.send(Server.calendar.set_zone("Pacific/Honolulu")) fails e
      and e.kind is :invalid
    expect team.lena.send(Server.calendar.zone()) == "UTC"
  })
}

test "a move east may expire a backup, and the move back waits until it's expired there too" {
  play(() => {
    team = with_nas_and_tape()
    set_period(team.lena, "NAS", 7)
    move_clock(11h)
    expect team.recovery_day() == february(22)
    team.lena.send(Server.calendar.set_zone("Australia/Perth"))
    expect team.recovery_day() == february(10)
    expect team.lena.send(Server.calendar.set_zone("UTC")) fails e
      and e.message
        == "It's still 2027-03-01 there, so a backup that has expired would come back. Try again once that zone has caught up."

    move_clock(4h + 30m)
    team.lena.send(Server.calendar.set_zone("UTC"))
    expect team.recovery_day() == february(10)
  })
}

test "a retired backup that has expired holds up a move west too" {
  play(() => {
    team = Team()
    retire(team.ann, add_backup(team.ann, team.assays, february(22)))
    set_period(team.lena, "NAS", 6)
    expect team.lena.send(Server.calendar.set_zone("Pacific/Honolulu")) fails e
      and e.message.contains("a backup that has expired would come back")
    move_clock(1h)
    team.lena.send(Server.calendar.set_zone("Pacific/Honolulu"))
  })
}

test "a recovery day that a fast clock left in the future isn't taken for no loss" with test_tabs {
  play(() => {
    team = Team()
    move_clock(48h)
    for id in [team.holes, team.assays] { _ = add_tested(team.ann, id, 31, :worked) }
    move_clock(-48h)

    tab = team.bo.open_tab("/")
    expect tab.texts(css("h1")) == ["1 application needs attention"]
    expect tab.texts(css(".application dd")) == ["Mar 3, 2027", "Unknown", "3 days"]
    tab.click("Resource model")
    expect tab.texts(css(".stats dd"))
      == ["Mar 3, 2027", "Dated in the future", "Unknown", "It can afford 3 days"]
    expect tab.has_text(css(".chances"), "Check the server's clock")
  })
}

test "no gain is promised from untested backups that a fast clock left in the future"
    with test_tabs {
  play(() => {
    team = Team()
    move_clock(48h)
    for id in [team.holes, team.assays] { _ = add_backup(team.ann, id, february(31)) }
    move_clock(-48h)
    expect team.bo.open_tab("/applications/{team.model}").texts(css(".chance p")) == [
      "That day hasn't come yet. Check the server's clock, and if it's right, retire that day's backups.",
    ]
  })
}

test "of one day's trials the last recorded decides, even if the clock went back between them" {
  play(() => {
    team = Team()
    backup = add_backup(team.ann, team.assays, february(25))
    move_clock(2h)
    _ = add_trial(team.ann, backup, :worked)
    kill()
    move_clock(-2h)
    start([])
    _ = add_trial(team.bo, backup, :failed)
    expect backup_in_full(team.bo, backup).backup.standing is :failed
  })
}

test "a lead can be rid of a success that a fast clock left in the future, and keep the failure" {
  play(() => {
    team = Team()
    backup = add_backup(team.ann, team.assays, february(25))
    move_clock(48h)
    _ = add_trial(team.ann, backup, :worked, february(31))
    move_clock(-48h)
    _ = add_trial(team.bo, backup, :failed)
    expect backup_in_full(team.bo, backup).backup.failures == 1

    retire(team.lena, backup)
    afresh = add_backup(team.lena, team.assays, february(25))
    expect backup_in_full(team.bo, afresh).backup.standing is :failed
  })
}
