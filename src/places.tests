import test_tabs { BrowserTab, css }
import time { Date }
import extra/data_table { Query }
import server/scenarios { TestClient, checkpoint, kill, start, wait }
import ./backups
import ./helpers {
  Team, add_backup, backup_in_full, correct_place, february, find_backup, march, retire, set_period,
  signed_in, with_a_slip, with_nas_and_tape,
}
import ./main { play }
import ./outlook

with scenarios

const field = "Days that a backup is kept"

fn rows(tab: BrowserTab) -> List<Text> { tab.texts(css("tbody tr")) }

fn periods(reader: TestClient) -> List<(Text, Period?)> {
  reader.send(Server.places.list()).map(place => (copy place.name, place.period))
}

// Gives the last days of a day's backups, in the order that they were recorded.
fn last_days(reader: TestClient, day: Int) -> List<Date?> {
  rows = reader.send(Server.backups.list(Query { sort: "day" })).rows
  rows.filter(it => it.day == february(day)).map(it => it.last_day)
}

test "everyone sees the places, and a lead sets and clears a period" with test_tabs {
  play(() => {
    team = with_nas_and_tape()
    anns = team.ann.open_tab("/")
    anns.click("Places")
    expect rows(anns) == ["NAS None Never", "Tape None Never"]
    expect not anns.is_visible("Change the period of NAS")
    seen = Seen.of(team.lena.send(Server.places.effect_of("nas", 11)))
    expect team.ann.send(Server.places.set_period("nas", 11, seen)) fails e and e.kind is :forbidden

    tab = team.lena.open_tab("/places")
    tab.click("Change the period of NAS")
    tab.type(field, "11")
    tab.click("Continue")
    tab.click("Save")
    wait(1s)
    expect rows(anns) == ["NAS 11 days By lena on Mar 1, 2027, 9:00 AM", "Tape None Never"]

    tab.click("Change the period of NAS")
    expect tab.value(field) == "11"
    tab.type(field, "")
    tab.click("Continue")
    tab.click("Save")
    expect rows(tab)[0] == "NAS None By lena on Mar 1, 2027, 9:00 AM"
  })
}

test "a period is a whole number of days from 1 to 36,500" with test_tabs {
  play(() => {
    team = with_nas_and_tape()
    tab = team.lena.open_tab("/places")
    tab.click("Change the period of NAS")
    for wrong in ["0", "2.5", "36501", "36,501", "-1"] {
      tab.type(field, wrong)
      tab.click("Continue")
      expect tab.attribute(field, "aria-invalid") == "true"
    }

    expect tab.is_visible("Enter a whole number of days, from 1 to 36,500.")
    expect periods(team.bo) == [("NAS", none), ("Tape", none)]
    set_period(team.lena, "NAS", 1)
    set_period(signed_in("admin"), "Tape", 36_500)
    expect periods(team.bo) == [("NAS", 1), ("Tape", 36_500)]
  })
}

test "each place that has a backup is listed once, as it was first spelled" with test_tabs {
  play(() => {
    team = Team()
    expect team.bo.open_tab("/places").is_visible("No backups have been recorded yet.")
    expect set_period(team.lena, "NAS", 7) fails e and e.message == "No backup is kept there."

    // One of these reads as nothing, and one as the start of another.
    longest = "\u{fdfa}".repeat(200)
    for i, place in [" Perth NAS", "perth  n\u{ad}as", "Perth", "\u{ad}", longest[..]] {
      retire(team.ann, add_backup(team.ann, team.holes, february(20 + i), place))
      set_period(team.lena, place, Period.of(30 + i))
    }

    expect periods(team.bo) == [("\u{ad}", 33), ("Perth", 32), ("Perth NAS", 31), (longest, 34)]
  })
}

test "a place that's left with no backups is only listed while it has a period" with test_tabs {
  play(() => {
    team = with_a_slip()
    id = find_backup(team.bo, "Drill holes", 22)
    correct_place(team.ann, id, "Cloud")
    backup = backup_in_full(team.bo, id).backup
    expect backup.standing is :proven and backup.last_day is none
    overview = team.bo.send(Server.outlook.of(team.model))
    expect overview.recovery_day == february(22) and overview.lapse is none
    kill()
    start([])
    expect periods(team.bo) == [("Cloud", none), ("NAS", 14), ("NSA", none), ("Tape", none)]

    tab = team.lena.open_tab("/places")
    for (typed, listed) in [("20", 4), ("", 3)] {
      expect rows(tab)[1].starts_with("NAS")
      tab.click("Change the period of NAS")
      tab.type(field, typed)
      tab.click("Continue")
      tab.click("Save")
      expect rows(tab).size == listed and not tab.is_visible("Save")
    }

    expect rows(tab) == ["Cloud None Never", "NSA None Never", "Tape None Never"]
    expect set_period(team.lena, "NAS", 7) fails e and e.message == "No backup is kept there."
  })
}

test "a place is only respelled by correcting the spelling on its first backup" {
  play(() => {
    team = Team()
    older = add_backup(team.ann, team.holes, february(20), "NSA")
    newer = add_backup(team.ann, team.holes, february(21), "NAS")
    steps: [(Text, Text, List<Text>)] = [
      (older, " nas ", ["NAS"]),
      (newer, "nAs", ["NAS"]),
      (older, " Nas", ["Nas"]),
      (older, " nsa", ["Nas", "nsa"]),
    ]

    for (id, place, names) in steps {
      correct_place(team.ann, id, place)
      expect periods(team.bo).map(it => copy it.0) == names
    }
  })
}

test "saving the period that a place already has isn't shown as a change" {
  play(() => {
    team = with_nas_and_tape()
    set_period(team.lena, "NAS", 11)
    set_period(signed_in("admin"), "NAS", 11)
    set_period(signed_in("admin"), "Tape", none)
    expect team.bo.send(Server.places.list()).map(it => copy it.changed?.name) == ["lena", none]
  })
}

test "a backup that has expired keeps its last day, and the others follow the period" {
  play(() => {
    team = with_nas_and_tape()
    set_period(team.lena, "NAS", 6)
    set_period(team.lena, "NAS", 30)
    expect last_days(team.bo, 22) == [february(28), february(28)]
    expect last_days(team.bo, 24) == [march(26), march(26)]

    set_period(team.lena, "NAS", none)
    for _ in 0..2 {
      expect last_days(team.bo, 22) == [february(28), february(28)]
      expect last_days(team.bo, 24) == [none, none] and last_days(team.bo, 10) == [none, none]
      kill()
      start([])
    }
  })
}

test "a backup can still be given longer on its last day, even if it's retired" {
  play(() => {
    team = with_nas_and_tape()
    retire(team.ann, add_backup(team.ann, team.surveys, february(22)))
    set_period(team.lena, "NAS", 7)
    set_period(team.lena, "NAS", 8)
    expect last_days(team.bo, 22) == [march(2), march(2), march(2)]
  })
}

test "a backup that would already be expired is refused at its day" with test_tabs {
  play(() => {
    team = with_nas_and_tape()
    set_period(team.lena, "NAS", 7)
    tab = team.ann.open_tab("/backups")
    tab.click("Record backups")
    tab.type("Day of the backups", "2027-02-21")
    tab.click("Assays")
    tab.type("Where they're kept", " nas ")
    tab.click("Record")
    expect tab.attribute("Day of the backups", "aria-invalid") == "true"
    expect tab.is_visible(
      "That place keeps backups for 7 days, so one from that day has already expired."
    )

    _ = add_backup(team.ann, team.surveys, february(22), " nas ")
    expect last_days(team.bo, 22) == [march(1), march(1), march(1)]
    expect periods(team.bo) == [("NAS", 7), ("Tape", none)]
    _ = add_backup(team.ann, team.assays, february(21), "Tape")
    expect last_days(team.bo, 21) == [none]
  })
}

test "the server's log doesn't say where backups are kept" {
  play(() => {
    team = Team()
    since = checkpoint()
    _ = add_backup(team.ann, team.holes, february(22), "vault seven")
    set_period(team.lena, "vault seven", 7)
    wait(5s)
    expect since.was_logged("/_calls/places/set_period") and not since.was_logged("vault")
  })
}
