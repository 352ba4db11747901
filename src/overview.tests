// The first screen, which draws on outlook.stet and day_log.stet.
import calls { Edit, Seen }
import test_tabs { css, role }
import server/scenarios
import ./helpers {
  Team, add_application, add_backup, add_person, add_tested, add_trial, february, retire,
  with_a_slip,
}
import ./main { play }
import ./records { Report }
import ./trials

with scenarios

test "the overview puts first the applications that need attention" with test_tabs {
  play(() => {
    team = Team()
    team.add_history()
    _ = add_application(team.lena, "Core logger", [team.holes], target_days: 1)
    _ = add_application(team.lena, "Survey map", [team.surveys, team.holes])
    tab = team.bo.open_tab("/")
    expect tab.texts(css("h1")) == ["2 applications need attention"]
    expect tab.texts(css(".application > .row"))
      == ["Survey map Not proven", "Resource model Over target", "Core logger Within target"]
    expect tab.texts(css(".application dd")).chunks(3).map(figures => figures.join(" | ")) == [
      "None yet | Unknown | 3 days",
      "Feb 23, 2027 | 6 days | 3 days",
      "Feb 28, 2027 | 1 day | 1 day",
    ]
  })
}

test "an application's strip has its last two weeks, ending today" with test_tabs {
  play(() => {
    team = Team()
    team.add_history()
    tab = team.bo.open_tab("/")
    expect tab.texts(css(".strip small")).join(" ") == "16 17 18 19 20 21 22 23 24 25 26 27 28 1"
    expect tab.count(css(".strip .is-proven")) == 1 and tab.count(css(".strip .is-untested")) == 3
    for day in [
      "Feb 23: Proven",
      "Feb 26: Trial failed",
      "Feb 27: Not fully tested",
      "Feb 28: Backup missing",
    ] {
      expect tab.is_visible(role(:img, day))
    }
  })
}

test "the trials to do next are each application's latest and quickest, merged" with test_tabs {
  play(() => {
    team = Team()
    team.add_history()
    _ = add_application(team.lena, "Survey map", [team.surveys, team.holes])

    // This day is neither the latest nor the quickest.
    for id in [team.holes, team.assays] { _ = add_backup(team.ann, id, february(24)) }
    tab = team.bo.open_tab("/")
    expect tab.texts(css(".test-next li > div")) == [
      "Assays, Feb 25 At NAS (no last day) Would prove that day for Resource model",
      "Drill holes, Feb 27 At NAS (no last day) One of 2 trials for Resource model One of 2 trials for Survey map",
      "Assays, Feb 27 At NAS (no last day) One of 2 trials for Resource model",
      "Surveys, Feb 27 At NAS (no last day) One of 2 trials for Survey map",
    ]
    tab.click("Record a trial of Assays, Feb 25")
    expect tab.texts(css("h1")) == ["Assays, Feb 25, 2027"]
  })
}

test "the overview says so when all is well" with test_tabs {
  play(() => {
    team = Team()
    expect team.bo.open_tab("/").texts(css("h1")) == ["1 application needs attention"]
    for id in [team.holes, team.assays] { _ = add_tested(team.ann, id, 29, :worked) }
    tab = team.bo.open_tab("/")
    expect tab.texts(css("h1")) == ["Every application is within its target"]
    expect tab.is_visible("0 days")
      and tab.is_visible("No untested backup could improve a recovery day.")
  })
}

test "a new log explains how to begin" with test_tabs {
  play(() => {
    tab = add_person("ann").0.open_tab("/")
    expect tab.texts(css("h1")) == ["Nothing is tracked yet"]
      and tab.is_visible("List the databases")
  })
}

test "of trials that are otherwise as useful, the later day's comes first" with test_tabs {
  play(() => {
    team = Team()
    _ = add_application(team.lena, "Core logger", [team.holes])
    _ = add_application(team.lena, "Survey map", [team.surveys])
    _ = (
      add_backup(team.ann, team.holes, february(20)),
      add_backup(team.ann, team.surveys, february(27)),
    )
    expect team.bo.open_tab("/").texts(css(".test-next strong"))
      == ["Surveys, Feb 27", "Drill holes, Feb 20"]
  })
}

test "the backup to test next is flagged if it or another copy has failed" with test_tabs {
  play(() => {
    team = with_a_slip()
    _ = add_tested(team.ann, team.holes, 24, :worked)
    nas = add_backup(team.ann, team.assays, february(24))
    expect offered(team) == ["At NAS (last day Mar 10, 2027)"]

    trial = add_trial(team.bo, nas, :failed)
    _ = add_backup(team.ann, team.assays, february(24), "Tape")
    expect offered(team) == ["At Tape (no last day) another copy has a failure on record"]

    failure = Report { outcome: :failed, tried_on: february(29), notes: "" }
    team.bo.send(Server.trials.withdraw(trial, Seen.of(failure), "It was Surveys"))
    expect offered(team) == ["At NAS (last day Mar 10, 2027) 1 failure on record"]

    retire(team.ann, nas)
    expect offered(team) == ["At Tape (no last day) another copy has a failure on record"]
  })
}

// Gives what "Test next" says of each copy that it offers for Assays of February 24.
fn offered(team: Team) -> List<Text> {
  team.bo.open_tab("/").texts(css(".test-next li > div")).map(row => {
    Text(
      row.strip_prefix("Assays, Feb 24 ")?.strip_suffix(" Would prove that day for Resource model")
        else row
    )
  })
}

// ## Any copies of one day

// A failure that's taken back stays on record, and leaves its backup untested.
type Failure = stands | withdrawn | corrected_and_withdrawn
data PlannedCopy { failures: [Failure?; 2], is_retired: Bool }

fn PlannedCopy.count(self) -> Int { @failures.count(it => it is not none) }

fn PlannedCopy.enter(self, team: Team, place: Str) {
  id = add_backup(team.ann, team.assays, february(24), place)
  for failure in @failures.filter_map(it => it) {
    trial = add_trial(team.bo, id, :failed)
    var report = Report { outcome: :failed, tried_on: february(29), notes: "" }
    if failure is :corrected_and_withdrawn {
      change = Edit.of(report, Report { ..report, outcome: :worked })
      report = team.bo.send(Server.trials.correct(trial, change))
    }

    if failure is not :stands {
      team.bo.send(Server.trials.withdraw(trial, Seen.of(report), "Oops"))
    }
  }

  if @is_retired { retire(team.ann, id) }
}

test "no screen offers a backup to test without a word of its day's failures" (
  planned: [PlannedCopy?; 4],
) with test_tabs {
  set_time_limit(5m)
  copies = planned.filter_map(it => it)
  play(() => {
    team = Team()
    for i, it in copies { it.enter(team, "Shelf {i}") }

    // These failures are of another database and another day.
    _ = (
      add_tested(team.ann, team.holes, 24, :failed),
      add_tested(team.ann, team.assays, 23, :failed),
    )
    _ = add_tested(team.ann, team.holes, 24, :worked, "Tape")

    first = copies.find_where(it => not it.is_retired and not it.failures.has(:stands))
    at = first else {
      expect offered(team).is_empty()
      return
    }

    has_failed = copies.any(it => it.count() > 0)
    flag = match copies[at].count() {
      0 if has_failed => " another copy has a failure on record"
      0 => ""
      1 => " 1 failure on record"
      else => " 2 failures on record"
    }

    expect offered(team) == ["At Shelf {at} (no last day){flag}"]
    tab = team.bo.open_tab("/applications/{team.model}")
    expect tab.has_text(css(".chance li"), " on record") == has_failed
  })
}
