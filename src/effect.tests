import calls { Seen }
import test_tabs { BrowserTab, css }
import server/scenarios { move_clock, wait }
import ./helpers {
  add_application, add_backup, add_tested, february, retire, set_period, signed_in,
  with_nas_and_tape,
}
import ./main { play }
import ./outlook
import ./places

with scenarios

// Returns what the lead is told.
fn propose(tab: BrowserTab, place: Str, period: Str) -> List<Text> {
  tab.click("Change the period of {place}")
  tab.type("Days that a backup is kept", period)
  tab.click("Continue")
  tab.texts(css(".effect h2")) + tab.texts(css(".effect p"))
}

test "a lead is told what a period would do, and can cancel" with test_tabs {
  play(() => {
    team = with_nas_and_tape()
    before = (team.bo.send(Server.outlook.all()), team.bo.send(Server.places.list()))
    tab = team.lena.open_tab("/places")
    expect propose(tab, "NAS", "6") == [
      "Change NAS from no period to 6 days?",
      "2 backups would expire at once. A longer period won't undo that.",
      "Resource model would go from Feb 22, 2027 to Feb 10, 2027.",
    ]
    tab.click("Cancel")
    expect (team.bo.send(Server.outlook.all()), team.bo.send(Server.places.list())) == before

    _ = propose(tab, "NAS", "6")
    tab.click("Save")
    expect team.recovery_day() == february(10)
    expect propose(tab, "NAS", "") == [
      "Change NAS from 6 days to no period?",
      "No backup would expire at once.",
      "No recovery day would change.",
    ]
  })
}

test "that leaves out backups that are retired or already expired, and days that stay"
    with test_tabs {
  play(() => {
    team = with_nas_and_tape()
    _ = add_application(team.lena, "Survey map", [team.surveys])
    _ = add_application(team.lena, "Core logger", [team.holes])
    _ = add_tested(team.ann, team.holes, 22, :worked, "Cloud")
    _ = add_tested(team.ann, team.surveys, 20, :worked, " nas")
    _ = add_backup(team.ann, team.surveys, february(1))
    retire(team.ann, add_backup(team.ann, team.surveys, february(21)))
    set_period(team.lena, "NAS", 20)
    expect propose(team.lena.open_tab("/places"), "NAS", "5")[1..] == [
      "3 backups would expire at once. A longer period won't undo that.",
      "Resource model would go from Feb 22, 2027 to Feb 10, 2027.",
      "Survey map would go from Feb 20, 2027 to no recovery day.",
    ]
  })
}

test "a period isn't saved if it would no longer do what the lead was told" {
  play(() => {
    team = with_nas_and_tape()
    seen = Seen.of(team.lena.send(Server.places.effect_of("nas", 7)))
    match each("recorded", "changed", "midnight") {
      "recorded" => _ = add_backup(team.ann, team.surveys, february(1))
      "changed" => set_period(signed_in("admin"), "NAS", 30)
      else => move_clock(15h)
    }

    expect team.lena.send(Server.places.set_period("nas", 7, seen)) fails e
      and e.code == "changed_elsewhere"
    expect team.recovery_day() == february(22)
  })
}

test "if the day turns while a lead is deciding, they see the new effect before it's saved"
    with test_tabs {
  play(() => {
    team = with_nas_and_tape()
    tab = team.lena.open_tab("/places")
    expect propose(tab, "NAS", "7")[1] == "No backup would expire at once."
    move_clock(15h)
    wait(each(0s, 5s))
    tab.click("Save")
    expect tab.has_text(css(".effect"), "2 backups would expire at once.")
    expect team.bo.send(Server.places.list())[0].period is none

    wait(1s)
    tab.click("Save")
    expect team.bo.send(Server.places.list())[0].period == 7
  })
}

test "a second Enter doesn't save a period before its effect has been read" with test_tabs {
  play(() => {
    team = with_nas_and_tape()
    tab = team.lena.open_tab("/places")
    tab.click("Change the period of NAS")
    tab.type("Days that a backup is kept", "6")
    tab.press_in("Days that a backup is kept", "enter")
    expect tab.is_visible("Change NAS from no period to 6 days?") and tab.is_focused("Cancel")
    tab.press("enter")
    expect team.bo.send(Server.places.list())[0].period is none
  })
}
