// Retiring a backup that a colleague has just changed.
import test_tabs { BrowserTab, css }
import server/scenarios { wait }
import ./corrections { facts, found }
import ./failing { open_retire, recovery_day }
import ./main { play }
import ./team { correct_place, february, find_backup, with_a_slip }

with scenarios, test_tabs

fn is_told_of_change(tab: BrowserTab) -> Bool { tab.has_text(css("dialog[open]"), "has changed") }

test "a colleague's correction stops a retirement once, even if it has been put back" {
  play(() => {
    team = with_a_slip()
    id = find_backup(team.bo, "Assays", 22, "NSA")
    tab = team.lena.open_tab("/backups/{id}")
    open_retire(tab)
    correct_place(team.ann, id, "NAS")
    if each(false, true) { correct_place(team.ann, id, "NSA") }
    wait(each(10s, 0s))
    tab.click("Retire it")
    expect found(team.bo, id).backup.standing is :proven and recovery_day(team) == february(22)
    expect is_told_of_change(tab)

    tab.click("Retire it")
    expect facts(tab)[0] == "Retired" and recovery_day(team) == february(10)
  })
}
