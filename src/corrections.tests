// Correcting a backup's place.
import test_tabs { BrowserTab, css, role }
import server/scenarios { TestClient, anonymous, checkpoint, kill, move_clock, start, wait }
import ./backups
import ./helpers {
  add_backup, add_trial, backup_in_full, correct_place, correct_place_by_form, facts, february,
  find_backup, march, moving, place_field, retire, set_period, signed_in, with_a_slip,
}
import ./main { play }
import ./outlook
import ./trials
import ./recovery { Lapse }

with scenarios

fn listed_corrections(tab: BrowserTab) -> List<Text> { tab.texts(css(".corrections p")) }

test "a corrected backup is at its new place everywhere, with the same trial" with test_tabs {
  play(() => {
    team = with_a_slip()
    id = find_backup(team.bo, "Assays", 22, "NSA")
    history = team.bo.send(Server.trials.history(id))
    tab = team.ann.open_tab("/backups/{id}")
    tab.click("Correct place")
    expect tab.value(place_field) == "NSA"
    tab.type(place_field, "na")
    tab.click(role(:option, "NAS"))
    tab.click("Save correction")
    expect not tab.is_visible("Save correction")

    for _ in 0..2 {
      expect facts(tab) == ["Proven", "NAS", "Mar 8, 2027"]
      expect listed_corrections(tab) == ["Changed from “NSA” by ann on Mar 1, 2027, 9:00 AM"]
      expect team.bo.send(Server.trials.history(id)) == history
      tab.visit("/applications/{team.model}")
      expect tab.texts(css(".restore-set li"))
        == ["Assays NAS (last day Mar 8, 2027)", "Drill holes NAS (last day Mar 8, 2027)"]
      for (search, count) in [("NSA", 0), ("NAS", 2)] {
        tab.visit("/backups?search={search}")
        expect tab.count(css("tbody .badge")) == count
      }

      tab.visit("/places")
      expect tab.texts(css("tbody strong")) == ["NAS", "Tape"]
      kill()
      start([])
      tab.visit("/backups/{id}")
    }
  })
}

test "only its recorder and the leads are offered a correction, until it's retired" with test_tabs {
  play(() => {
    team = with_a_slip()
    address = "/backups/{find_backup(team.bo, "Assays", 22, "NSA")}"
    expect not team.bo.open_tab(address).is_visible("Correct place")
    tab = team.lena.open_tab(address)
    correct_place_by_form(tab, "NAS")
    expect listed_corrections(tab) == ["Changed from “NSA” by lena on Mar 1, 2027, 9:00 AM"]
    expect tab.is_visible("Backup recorded by ann on Mar 1, 2027, 9:00 AM")

    retired = find_backup(team.bo, "Drill holes", 10, "Tape")
    retire(team.ann, retired)
    for person in [team.ann, team.lena] {
      expect not person.open_tab("/backups/{retired}").is_visible("Correct place")
    }
  })
}

test "someone is told that a backup would expire at once, and can cancel" with test_tabs {
  play(() => {
    team = with_a_slip()
    id = find_backup(team.bo, "Assays", 10, "Tape")
    before = backup_in_full(team.bo, id)
    tab = team.ann.open_tab("/backups/{id}")
    correct_place_by_form(tab, "NAS")
    expect tab.is_visible("This backup would expire at once")

    // So a second Enter doesn't save it unread.
    expect tab.is_focused("Cancel")
    tab.click("Cancel")
    expect backup_in_full(team.bo, id) == before and tab.value(place_field) == "NAS"
    tab.click("Cancel")
    expect facts(tab) == ["Proven", "Tape", "None"]

    correct_place_by_form(tab, "NAS")
    tab.click("Save anyway")
    expect facts(tab) == ["Expired", "NAS", "Feb 24, 2027"] and not tab.is_visible(place_field)
    expect not tab.screen().contains("may not have been saved")
    overview = team.bo.send(Server.outlook.of(team.model))
    expect overview.recovery_day == february(22)
    expect overview.lapse == Lapse { last_day: march(8), falls_back_to: none }

    tab.click("Correct place")
    expect tab.has_text(css("dialog[open]"), "stays expired wherever it's kept")
    correct_place_by_form(tab, "Tape")
    expect facts(tab) == ["Expired", "Tape", "Feb 24, 2027"]
  })
}

test "a colleague's correction isn't overwritten by one that waited at the warning" with test_tabs {
  play(() => {
    team = with_a_slip()
    id = find_backup(team.bo, "Assays", 10, "Tape")
    tab = team.ann.open_tab("/backups/{id}")
    correct_place_by_form(tab, "NAS")
    correct_place(team.lena, id, "Cloud")
    wait(each(0s, 5s))
    tab.click("Save anyway")
    expect backup_in_full(team.bo, id).backup.location == "Cloud"
    expect tab.value(place_field) == "NAS" and tab.has_text(css("dialog[open]"), "Cloud")
  })
}

test "a blank is refused at the field, and so is another copy's place until that's retired"
    with test_tabs {
  play(() => {
    team = with_a_slip()
    untried = add_backup(team.ann, team.assays, february(22), "NAS")
    tab = team.ann.open_tab("/backups/{find_backup(team.bo, "Assays", 22, "NSA")}")
    for (typed, message) in [
      (" nas ", "This database already has another backup from that day there."),
      (" ", "Say where it's kept, in up to 200 characters."),
    ] {
      correct_place_by_form(tab, typed)
      expect tab.attribute(place_field, "aria-invalid") == "true"
      expect tab.texts(css(".field-error")) == [message]
    }

    tab.click("Cancel")
    expect listed_corrections(tab).is_empty()
    retire(team.ann, untried)
    correct_place_by_form(tab, "NAS")
    expect facts(tab) == ["Proven", "NAS", "Mar 8, 2027", "NAS Retired"]
  })
}

test "a spelling is a correction, the same text isn't, and there can be 20" with test_tabs {
  play(() => {
    team = with_a_slip()
    tab = team.ann.open_tab("/backups/{find_backup(team.bo, "Drill holes", 22)}")
    for _ in 0..2 {
      correct_place_by_form(tab, "nas")
      expect facts(tab) == ["Proven", "nas", "Mar 8, 2027"] and listed_corrections(tab).size == 1
    }

    spellings = ["NAS", "nas"]
    for i in 0..19 { correct_place_by_form(tab, spellings[i % 2]) }
    all = List.filled_by(
      20,
      i => "Changed from “{spellings[i % 2]}” by ann on Mar 1, 2027, 9:00 AM",
    )
    expect listed_corrections(tab) == all.reversed()

    correct_place_by_form(tab, "nas")
    expect tab.is_visible(
      "A backup's place can only be corrected 20 times. Retire it, and record it again."
    )
    correct_place_by_form(tab, "NAS")
    expect not tab.is_visible("Save correction")
    tab.click("Retire")
    tab.type("Reason", "Too many slips")
    tab.click("Retire it")
    expect facts(tab) == ["Retired", "NAS", "Mar 8, 2027"] and listed_corrections(tab).size == 20
  })
}

test "only its recorder, a lead or an admin corrects a place, under their own name" {
  play(() => {
    team = with_a_slip()
    id = find_backup(team.bo, "Assays", 22, "NSA")
    call = Server.backups.correct_place(id, false, [], moving("NSA", "NAS"))
    expect team.bo.send(call) fails e
      and e.message == "Only a lead, or the person who recorded it, can correct a backup's place."
    expect anonymous().send(call) fails e and e.kind is :signed_out

    correct_place(team.lena, id, "NAS")
    correct_place(signed_in("admin"), id, "Cloud")
    correct_place(team.ann, id, "Tape")
    expect backup_in_full(team.bo, id).corrections.map(it => "{it.signature.name}: {it.was}")
      == ["lena: NSA", "Admin: NAS", "ann: Cloud"]
    expect backup_in_full(team.bo, id).backup.recorded.name == "ann"

    retire(team.ann, id)
    expect correct_place(each(team.ann, team.lena), id, "NAS") fails e
      and e.message == "A retired backup can't be corrected."
  })
}

test "a correction only expires a backup once that has been accepted, and not on its last day" {
  play(() => {
    team = with_a_slip()
    id = add_backup(team.ann, team.assays, february(15), "Tape")
    correct_place(team.ann, id, "NAS")
    expect backup_in_full(team.bo, id).backup.last_day == march(1)
    correct_place(team.ann, id, "Tape")
    expect backup_in_full(team.bo, id).backup.last_day is none

    move_clock(15h)
    before = backup_in_full(team.bo, id)
    expect correct_place(team.ann, id, "NAS") fails e
      and e.message == "This backup would now expire at once there, so nothing was saved."
    expect backup_in_full(team.bo, id) == before
    correct_place(team.ann, id, "NAS", may_expire: true)
    expect backup_in_full(team.bo, id).backup.standing is :expired
  })
}

test "an expired backup's place can be corrected, and that doesn't bring it back" {
  play(() => {
    team = with_a_slip()
    id = find_backup(team.bo, "Drill holes", 22)
    _ = add_trial(team.bo, id, :failed, february(22))
    _ = add_trial(team.bo, id, :worked)
    set_period(team.lena, "NAS", 6)
    set_period(team.lena, each("NAS", "NSA"), 30)

    place = each("nas", "NSA", "Cloud")
    correct_place(team.ann, id, place)
    backup = backup_in_full(team.bo, id).backup
    expect (backup.location, backup.standing, backup.last_day, backup.failures)
      == (place, :expired, february(28), 1)
    expect team.recovery_day() == february(10)
  })
}

test "a corrected backup follows its new place's period from then on, and not its old one's" {
  play(() => {
    team = with_a_slip()
    id = find_backup(team.bo, "Drill holes", 22)
    correct_place(team.ann, id, "nsa")
    _ = add_backup(team.ann, team.holes, february(22), "NAS")
    expect add_backup(team.ann, team.holes, february(22), "NSA") fails e and e.kind is :invalid
    set_period(team.lena, "NSA", 20)
    set_period(team.lena, "NAS", 1)
    expect backup_in_full(team.bo, id).backup.last_day == march(14)
  })
}

test "a place is taken by another backup from that day that reads the same, even an expired one" {
  play(() => {
    team = with_a_slip()
    _ = add_backup(team.bo, team.assays, february(22), "Perth NAS")
    set_period(team.lena, "Perth NAS", each(1, 30))
    id = find_backup(team.bo, "Assays", 22, "NSA")
    expect correct_place(team.ann, id, "perth  n\u{ad}as") fails e and e.field == "location"
  })
}

test "the server's log doesn't say where a backup was moved to" {
  play(() => {
    team = with_a_slip()
    id = find_backup(team.bo, "Assays", 22, "NSA")
    since = checkpoint()
    correct_place(team.ann, id, "vault seven")
    wait(5s)
    expect since.was_logged("/_calls/backups/correct_place") and not since.was_logged("vault")
  })
}
