// The warning before a correction or a retirement that would turn a backup to "Failed".
import calls { Seen }
import test_tabs { BrowserTab, css }
import server/scenarios { wait }
import ./helpers {
  Team, add_backup, add_tested, add_trial, backup_in_full, correct_place, correct_place_by_form,
  facts, february, find_backup, march, open_retire_dialog, retire, set_period, with_a_slip,
}
import ./main { play }
import ./records { Report }
import ./trials

with scenarios, test_tabs

fn warning(backup: Str) -> Text {
  "{backup} would be failed, by inheriting a retired record's failure. Only a new trial will prove it."
}

fn refusal(backups: Str) -> Text {
  "{backups} would now be failed until there's a new trial, so nothing was saved. Try again if you accept that."
}

// Bo had a copy of Assays of February 22 at Tape, which failed on February 26 and was retired.
fn with_a_failure_at_tape() -> Team {
  team = with_a_slip()
  id = add_backup(team.bo, team.assays, february(22), "Tape")
  _ = add_trial(team.bo, id, :failed, february(26))
  tab = team.bo.open_tab("/backups/{id}")
  open_retire_dialog(tab)
  tab.click("Retire it")
  expect facts(tab)[0] == "Retired 1 failure on record"
  team
}

test "someone is told that a correction would fail their backup, and can cancel" {
  play(() => {
    team = with_a_failure_at_tape()
    id = find_backup(team.bo, "Assays", 22, "NSA")
    before = backup_in_full(team.bo, id)
    tab = team.ann.open_tab("/backups/{id}")
    correct_place_by_form(tab, "Tape")
    expect tab.is_visible(warning("Assays, Feb 22, 2027 (at Tape)"))

    // So a second Enter doesn't save it unread.
    expect tab.is_focused("Cancel")
    tab.click("Cancel")
    expect correct_place(team.ann, id, "Tape", may_expire: each(false, true)) fails e
      and e.message == refusal("Assays of 2027-02-22 at Tape")
    expect backup_in_full(team.bo, id) == before and before.backup.standing is :proven

    correct_place_by_form(tab, "Tape")
    tab.click("Save anyway")
    expect facts(tab)[..2] == ["Failed", "Tape"] and team.recovery_day() == february(10)
  })
}

test "there's no warning if the backup has worked since the failure that it would inherit" {
  play(() => {
    team = with_a_failure_at_tape()
    id = find_backup(team.bo, "Assays", 22, "NSA")
    _ = add_trial(team.ann, id, :worked, february(27))
    tab = team.ann.open_tab("/backups/{id}")
    correct_place_by_form(tab, "Tape")
    expect facts(tab)[..2] == ["Proven 1 failure on record", "Tape"]
    expect team.recovery_day() == february(22)
  })
}

test "someone is told that a retirement would fail a copy, even one that's only just been recorded" {
  play(() => {
    team = with_a_slip()
    old_id = find_backup(team.bo, "Drill holes", 22)
    _ = add_trial(team.bo, old_id, :failed)
    tab = team.ann.open_tab("/backups/{old_id}")
    correct_place_by_form(tab, "Old")
    expect facts(tab)[..2] == ["Failed", "Old"]
    open_retire_dialog(tab)

    new_id = add_backup(team.bo, team.holes, february(22))
    _ = add_trial(team.bo, new_id, :worked, february(25))
    wait(each(0s, 10s))
    tab.click("Retire it")
    expect tab.is_visible(warning("Drill holes, Feb 22, 2027 (at NAS)"))
    tab.click("Cancel")
    expect backup_in_full(team.bo, old_id).retirement is none
      and team.recovery_day() == february(22)
    expect tab.value("Reason") == "It's gone"

    tab.click("Retire it")
    tab.click("Retire anyway")
    expect [old_id, new_id].map(id => backup_in_full(team.bo, id).backup.standing)
      == [:retired, :failed]
    expect team.recovery_day() == february(10) and tab.count(css("dialog[open]")) == 0
  })
}

test "a backup that would expire at once wouldn't be failed, so there's only that warning" {
  play(() => {
    team = with_a_failure_at_tape()
    set_period(team.lena, "Tape", 3)
    tab = team.ann.open_tab("/backups/{find_backup(team.bo, "Assays", 22, "NSA")}")
    correct_place_by_form(tab, "Tape")
    expect tab.is_visible("This backup would expire at once")
    tab.click("Save anyway")
    expect facts(tab)[..2] == ["Expired 1 failure on record", "Tape"]
  })
}

test "accepting that one copy will be failed doesn't cover another that's recorded meanwhile" {
  play(() => {
    team = Team()
    longest = "W".repeat(200)
    id = add_tested(team.ann, team.assays, 29, :failed, "NAS")
    for place in [longest[..], "Old"] { correct_place(team.ann, id, place) }
    (first, elsewhere) = (
      add_backup(team.bo, team.assays, february(29)),
      add_backup(team.bo, team.assays, february(29), "Tape"),
    )
    tab = team.ann.open_tab("/backups/{id}")
    tab.resize(390, 800)
    open_retire_dialog(tab)
    tab.click("Retire it")
    expect tab.is_visible(warning("Assays, Mar 1, 2027 (at NAS)"))

    second = add_backup(team.bo, team.assays, february(29), longest)
    tab.click("Retire anyway")
    expect tab.is_visible(
      refusal("Assays of 2027-03-01 at NAS and Assays of 2027-03-01 at {longest}")
    )
    expect backup_in_full(team.bo, id).retirement is none

    tab.click("Retire it")
    expect tab.is_visible(
      "Assays, Mar 1, 2027 (at NAS) and Assays, Mar 1, 2027 (at {longest}) would be failed, by inheriting a retired record's failure. Only a new trial will prove each."
    )
    expect not tab.overflows_horizontally(css("dialog[open]"))
    tab.click("Retire anyway")
    expect [id, first, second, elsewhere].map(it => backup_in_full(team.bo, it).backup.standing)
      == [:retired, :failed, :failed, :untested]
  })
}

test "a copy that's corrected to a retired failure's place is failed, until it's tried again" {
  play(() => {
    team = with_a_slip()
    _ = add_tested(team.ann, team.holes, 24, :worked)
    tape = add_backup(team.bo, team.assays, february(24), "Tape")
    _ = add_trial(team.bo, tape, :failed, february(26))
    retire(team.bo, tape)
    id = add_backup(team.ann, team.assays, february(24), "Cloud")
    expect team.ann.open_tab("/").texts(css(".test-next li > div")) == [
      "Assays, Feb 24 At Cloud (no last day) another copy has a failure on record Would prove that day for Resource model",
    ]

    tab = team.ann.open_tab("/backups/{id}")
    correct_place_by_form(tab, "tape")
    expect tab.is_visible(warning("Assays, Feb 24, 2027 (at tape)"))
    tab.click("Save anyway")
    expect facts(tab)[..2] == ["Failed", "tape"] and team.recovery_day() == february(22)
    tab.click("Overview")
    expect tab.is_visible("No untested backup could improve a recovery day.")
    tab.click("Places")
    expect tab.texts(css("tbody strong")) == ["NAS", "NSA", "Tape"]

    _ = add_trial(team.ann, id, :worked, march(1))
    expect team.recovery_day() == february(24)
  })
}

test "there's no warning if the failure that it would inherit has been withdrawn" {
  play(() => {
    team = with_a_slip()
    tape = add_backup(team.bo, team.assays, february(22), "Tape")
    trial = add_trial(team.bo, tape, :failed, february(26))
    retire(team.bo, tape)
    failure = Report { outcome: :failed, tried_on: february(26), notes: "" }
    team.bo.send(Server.trials.withdraw(trial, Seen.of(failure), "It was Surveys"))

    tab = team.ann.open_tab("/backups/{find_backup(team.bo, "Assays", 22, "NSA")}")
    correct_place_by_form(tab, "Tape")
    expect tab.count(css("dialog[open]")) == 0
    expect facts(tab)[..2] == ["Proven 1 failure on record", "Tape"]
    expect team.recovery_day() == february(22)
  })
}
