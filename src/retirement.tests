// Retiring a backup that a colleague has just changed.
import test_tabs { BrowserTab, css }
import server/scenarios { wait }
import ./helpers {
  Team, add_backup, add_trial, backup_in_full, correct_place, facts, february, find_backup,
  open_retire_dialog, with_a_slip,
}
import ./main { play }

with scenarios, test_tabs

fn is_told_of_change(tab: BrowserTab) -> Bool { tab.has_text(css("dialog[open]"), "has changed") }

test "a colleague's correction stops a retirement once, even if it has been put back" {
  play(() => {
    team = with_a_slip()
    id = find_backup(team.bo, "Assays", 22, "NSA")
    tab = team.lena.open_tab("/backups/{id}")
    open_retire_dialog(tab)
    correct_place(team.ann, id, "NAS")
    if each(false, true) { correct_place(team.ann, id, "NSA") }
    wait(each(10s, 0s))
    tab.click("Retire it")
    expect backup_in_full(team.bo, id).backup.standing is :proven
      and team.recovery_day() == february(22)
    expect is_told_of_change(tab)
    expect tab.has_text(
      css("dialog[open]"),
      "kept at “{backup_in_full(team.bo, id).backup.location}”",
    )

    tab.click("Retire it")
    expect facts(tab)[0] == "Retired" and team.recovery_day() == february(10)
  })
}

test "so does one that reaches the page with the answer to the person's own save" {
  play(() => {
    team = with_a_slip()
    id = find_backup(team.bo, "Assays", 22, "NSA")
    tab = team.lena.open_tab("/backups/{id}")
    tab.click("It worked")
    tab.set_network(:late_reply(5s))
    tab.click("Record trial")
    open_retire_dialog(tab)
    correct_place(team.ann, id, "NAS")
    wait(10s)
    tab.click("Retire it")
    expect backup_in_full(team.bo, id).retirement is none and is_told_of_change(tab)
  })
}

test "a correction that changes the standing too only stops it once" {
  play(() => {
    team = with_a_slip()
    id = find_backup(team.bo, "Assays", 10, "Tape")
    tab = team.lena.open_tab("/backups/{id}")
    open_retire_dialog(tab)
    correct_place(team.ann, id, "NAS", may_expire: true)
    wait(each(10s, 0s))
    tab.click("Retire it")
    expect facts(tab)[0] == "Expired" and is_told_of_change(tab)
    tab.click("Retire it")
    expect facts(tab)[0] == "Retired"
  })
}

test "a correction that the page showed before the dialog was opened doesn't stop it" {
  play(() => {
    team = with_a_slip()
    id = find_backup(team.bo, "Assays", 22, "NSA")
    tab = team.lena.open_tab("/backups/{id}")
    correct_place(team.ann, id, "NAS")
    wait(10s)
    open_retire_dialog(tab)
    tab.click("Retire it")
    expect facts(tab)[..2] == ["Retired", "NAS"]
  })
}

// "nsa" only respells the place, and the place that it already has changes nothing.
table Place | spelling: Str {
  same      | "NSA"
  respelt   | "nsa"
  nas       | "NAS"
  cloud     | "Cloud"
}

// A page that's offline doesn't hear of a correction, so only the server can stop it.
data Meanwhile { places: [Place?; 3], is_online: Bool }

// Returns whether that made any correction.
fn Meanwhile.happen(self, team: Team, tab: BrowserTab, id: Str) -> Bool {
  before = backup_in_full(team.bo, id).corrections
  if not @is_online { tab.set_network(:offline) }
  for place in @places.filter_map(it => it) { correct_place(team.ann, id, place.spelling) }
  wait(5s)
  tab.set_network(:ok)
  backup_in_full(team.bo, id).corrections != before
}

test "a retirement is stopped exactly if the place has been corrected since its dialog was opened" (
  at_reason: Meanwhile,
  at_warning: Meanwhile?,
) {
  set_time_limit(5m)
  play(() => {
    team = with_a_slip()
    id = add_backup(team.ann, team.assays, february(25), "Tape")
    _ = add_trial(team.bo, id, :failed)
    correct_place(team.ann, id, "NSA")

    // This copy would inherit the failure, which brings the warning.
    if at_warning is not none { _ = add_backup(team.bo, team.assays, february(25), "Tape") }
    tab = team.lena.open_tab("/backups/{id}")
    open_retire_dialog(tab)
    var is_corrected = at_reason.happen(team, tab, id)
    tab.click("Retire it")
    if at_warning is some(meanwhile) {
      if meanwhile.happen(team, tab, id) { is_corrected = true }
      tab.click("Retire anyway")
    }

    expect (backup_in_full(team.bo, id).retirement is none) == is_corrected
    if is_corrected {
      expect is_told_of_change(tab)
      tab.click("Retire it")
      if at_warning is not none { tab.click("Retire anyway") }
      expect facts(tab)[0] == "Retired 1 failure on record"
    }
  })
}
