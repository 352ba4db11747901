// How the day on which a trial was written up bears on what it can prove.
import calls { Edit, Seen }
import test_tabs { css }
import server/scenarios { kill, start, wait }
import ./calendar
import ./helpers {
  Team, add_backup, add_tested, add_trial, facts, february, march, retire, standing_and_failures,
}
import ./main { play }
import ./records { Report }
import ./trials

with scenarios

const success = Report { outcome: :worked, tried_on: march(1), notes: "" }
const not_after_march_1 = "This trial was first recorded on 2027-03-01, so it wasn't run after that. If you've tried the restore again, record a new trial."

// Gives the untested backup of Assays on which February 27 depends.
fn add_deciding_backup(team: Team) -> Text {
  _ = add_tested(team.ann, team.holes, 27, :worked)
  add_backup(team.ann, team.assays, february(27))
}

test "a success that's written up late doesn't overtake that day's failure" with test_tabs {
  play(() => {
    team = Team()
    backup = add_deciding_backup(team)
    _ = add_trial(team.bo, backup, :failed, march(1))
    wait(48h)
    _ = add_trial(team.ann, backup, :worked, march(1))
    tab = team.ann.open_tab("/backups/{backup}")
    expect facts(tab)[0] == "Failed"
    expect tab.texts(css(".history .summary"))
      == ["Failed Mar 1, 2027, by bo Latest", "Worked Mar 1, 2027, by ann"]
    expect tab.texts(css(".ended-worked .amendment")) == [
      "This wasn't written up until Mar 3, 2027, so it counts as earlier than the failure on the day it was run. It takes a new trial to prove this backup.",
    ]
    expect team.recovery_day() is none

    tab.click("It worked")
    tab.type("Day of the trial", "2027-03-02")
    tab.click("Record trial")
    expect facts(tab)[0] == "Proven 1 failure on record"
    expect tab.texts(css(".history .summary")) == [
      "Worked Mar 2, 2027, by ann Latest",
      "Failed Mar 1, 2027, by bo",
      "Worked Mar 1, 2027, by ann",
    ]
    expect tab.count(css(".amendment")) == 0
    expect team.recovery_day() == february(27)
  })
}

test "a success that was recorded on its day stays on time, until a later failure overtakes it" {
  play(() => {
    team = Team()
    backup = add_deciding_backup(team)
    _ = add_trial(team.bo, backup, :failed, march(1))
    id = add_trial(team.ann, backup, :worked, march(1))
    expect standing_and_failures(team.lena, backup) == (:proven, 1)

    wait(48h)
    noted = Report { ..success, notes: "Row counts match" }
    _ = team.ann.send(Server.trials.correct(id, Edit.of(success, noted)))
    expect standing_and_failures(team.lena, backup) == (:proven, 1)
    _ = add_trial(team.bo, backup, :failed, march(1))
    expect standing_and_failures(team.lena, backup) == (:failed, 2)
  })
}

test "a late success loses to a failure that's as late, and counts once that's withdrawn" {
  play(() => {
    team = Team()
    backup = add_deciding_backup(team)
    wait(48h)
    id = add_trial(team.bo, backup, :failed, march(1))
    _ = add_trial(team.ann, backup, :worked, march(1))
    expect standing_and_failures(team.lena, backup) == (:failed, 1)

    failure = Report { ..success, outcome: :failed }
    team.bo.send(Server.trials.withdraw(id, Seen.of(failure), "It was Surveys"))
    expect standing_and_failures(team.lena, backup) == (:proven, 1)
  })
}

test "a late success loses to an inherited failure" {
  play(() => {
    team = Team()
    backup = add_deciding_backup(team)
    _ = add_trial(team.bo, backup, :failed, march(1))
    wait(48h)
    retire(team.lena, backup)
    afresh = add_backup(team.lena, team.assays, february(27))
    _ = add_trial(team.ann, afresh, :worked, march(1))
    expect standing_and_failures(team.lena, afresh) == (:failed, 1)
  })
}

test "a new trial is only asked for beside a late success that would otherwise count" {
  play(() => {
    team = Team()
    backup = add_deciding_backup(team)
    _ = add_trial(team.ann, backup, :worked, march(1))
    _ = add_trial(team.bo, backup, :failed, march(1))
    wait(48h)
    _ = add_trial(team.ann, backup, :worked, february(28))
    late = add_trial(team.ann, backup, :worked, march(1))
    withdrawn = add_trial(team.ann, backup, :worked, march(1))
    team.ann.send(Server.trials.withdraw(withdrawn, Seen.of(success), "Entered twice"))
    history = Server.trials.history(backup)
    expect team.bo.send(history).filter(it => it.is_too_late).map(it => it.id) == [late]

    retire(team.lena, backup)
    expect not team.bo.send(history).any(it => it.is_too_late)
  })
}

test "a change of time zone doesn't change the day on which a trial was recorded" {
  play(() => {
    team = Team()
    backup = add_deciding_backup(team)
    wait(14h)  // to 23:00, which is 07:00 on March 2 in Perth
    _ = add_trial(team.bo, backup, :failed, march(1))
    id = add_trial(team.ann, backup, :worked, march(1))
    wait(34h)
    team.lena.send(Server.calendar.set_zone("Australia/Perth"))
    expect standing_and_failures(team.lena, backup) == (:proven, 1)
    kill()
    start([])
    expect standing_and_failures(team.lena, backup) == (:proven, 1)

    moved = Edit.of(success, Report { ..success, tried_on: march(2) })
    expect team.ann.send(Server.trials.correct(id, moved)) fails e
      and e.message == not_after_march_1
  })
}

test "a success is late by the team's day, even if it's still on time in UTC" {
  play(() => {
    team = Team()
    backup = add_deciding_backup(team)
    team.lena.send(Server.calendar.set_zone("Australia/Perth"))
    _ = add_trial(team.bo, backup, :failed, march(1))
    wait(14h)
    _ = add_trial(team.ann, backup, :worked, march(1))
    expect standing_and_failures(team.lena, backup) == (:failed, 1)
    team.lena.send(Server.calendar.set_zone("UTC"))
    expect standing_and_failures(team.lena, backup) == (:failed, 1)
  })
}

test "a correction can't move a trial past the day on which it was first recorded" with test_tabs {
  play(() => {
    team = Team()
    backup = add_deciding_backup(team)
    _ = add_trial(team.ann, backup, :worked, february(28))
    wait(24h)
    _ = add_trial(team.bo, backup, :failed, march(2))
    wait(24h)
    tab = team.ann.open_tab("/backups/{backup}")
    tab.click("Correct your trial of Feb 28, 2027")
    day_field = css("dialog [type=date]")
    for day in [march(3), march(2)] {
      tab.type(day_field, "{day}")
      tab.click("Save correction")
      expect tab.texts(css("dialog .field-error")) == [not_after_march_1]
      expect tab.attribute(day_field, "aria-invalid") == "true"
      expect team.ann.send(Server.trials.history(backup)).all(it => it.corrections.is_empty())
      expect standing_and_failures(team.lena, backup) == (:failed, 1)
    }

    tab.type(day_field, "2027-03-01")
    tab.click("Save correction")
    expect tab.texts(css(".history .summary"))
      == ["Failed Mar 2, 2027, by bo Latest", "Worked Mar 1, 2027, by ann"]
    expect standing_and_failures(team.lena, backup) == (:failed, 1)
  })
}
