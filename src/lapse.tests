// The warning that a recovery day will stop counting.
import test_tabs { BrowserTab, css }
import server/scenarios { move_clock, wait }
import ./helpers {
  add_application, add_backup, add_tested, february, set_period, with_nas_and_tape,
}
import ./main { play }

with scenarios

fn warnings(tab: BrowserTab) -> List<Text> { tab.texts(css(".lapse")) }

fn counts_until(day: Str, then: Str) -> Text {
  "If nothing more is recorded, the recovery day counts until {day}, 2027. {then}"
}

const to_tape = "It then falls back to Feb 10, 2027."

test "an application says until when its day counts, and is expiring for the last 3 days"
    with test_tabs {
  play(() => {
    team = with_nas_and_tape()
    (overview, screen) = (team.bo.open_tab("/"), team.ann.open_tab("/applications/{team.model}"))
    expect screen.texts(css(".stats dd"))[0] == "Feb 22, 2027"
    expect warnings(overview).is_empty() and warnings(screen).is_empty()

    for (period, last_day, marks, headline) in [
      (11, "Mar 5", "Within target", "Every application is within its target"),
      (10, "Mar 4", "Within target Expiring", "1 application needs attention"),
      (7, "Mar 1", "Within target Expiring", "1 application needs attention"),
    ] {
      set_period(team.lena, "NAS", period)
      wait(3s)
      expect overview.texts(css("h1")) == [headline]
      for tab in [overview, screen] {
        expect warnings(tab) == [counts_until(last_day, to_tape)]
        expect tab.texts(css(".health")) == [marks]
      }
    }

    move_clock(24h)
    wait(3s)
    expect screen.texts(css(".stats dd"))[..3] == ["Feb 10, 2027", "Within target", "20 days"]
    expect warnings(overview).is_empty() and warnings(screen).is_empty()
  })
}

test "of a database's proven copies, the longest kept decides" with test_tabs {
  play(() => {
    team = with_nas_and_tape()
    _ = add_tested(team.ann, team.assays, 22, :worked, "Tape")
    _ = add_tested(team.ann, team.holes, 22, :worked, "Cloud")
    _ = add_backup(team.ann, team.holes, february(22), "Tape")
    for (place, period) in [("NAS", 7), ("Cloud", 14), ("Tape", 20)] {
      set_period(team.lena, place, period)
    }

    tab = team.bo.open_tab("/applications/{team.model}")
    expect warnings(tab) == [counts_until("Mar 8", "There's then no day to fall back to.")]

    for days in [1, 6] {
      move_clock(24h * days)
      tab.reload()
      expect tab.texts(css(".restore-set li"))
        == ["Assays Tape (last day Mar 14, 2027)", "Drill holes Cloud (last day Mar 8, 2027)"]
    }

    move_clock(24h)
    tab.reload()
    expect tab.texts(css(".stats dd"))[..2] == ["None yet", "Not proven"]
    expect warnings(tab).is_empty() and tab.texts(css(".chance h3")) == ["Feb 22, 2027"]
    expect tab.texts(css(".chance li")) == ["Drill holes Tape (last day Mar 14, 2027)"]
  })
}

test "the overview counts an expiring application once, and puts it before those that are well"
    with test_tabs {
  play(() => {
    team = with_nas_and_tape()
    _ = add_tested(team.ann, team.surveys, 28, :worked, "Tape")
    _ = add_application(team.lena, "Atlas", [team.surveys])
    _ = add_application(team.lena, "Well logger", [team.holes])
    set_period(team.lena, "NAS", 10)
    tab = team.bo.open_tab("/")
    expect tab.texts(css("h1")) == ["2 applications need attention"]
    expect tab.texts(css(".application > .row")) == [
      "Well logger Over target Expiring",
      "Resource model Within target Expiring",
      "Atlas Within target",
    ]
  })
}
