import test_tabs { css, role }
import server/scenarios { wait }
import ./main { play }
import ./team { Team }

with scenarios

test "the day changes at midnight in the zone that a lead chooses" with test_tabs {
  play(() => {
    team = Team()
    (tab, anns) = (team.lena.open_tab("/"), team.ann.open_tab("/"))
    expect anns.texts(css(".today")) == ["Monday, March 1, 2027 · UTC"]
    tab.click("Change the time zone, UTC")
    tab.type("Time zone", "perth")
    tab.click(role(:option, "Australia/Perth"))
    tab.click("Save")
    tab.close()

    // It's just after 17:00 there.
    anns.hide()
    wait(6h + 58m)
    anns.show()
    expect anns.texts(css(".today")) == ["Monday, March 1, 2027 · Australia/Perth"]
    wait(3m)
    expect anns.texts(css(".today")) == ["Tuesday, March 2, 2027 · Australia/Perth"]
  })
}

test "only a lead sets the time zone, and only to a real one" {
  play(() => {
    team = Team()
    expect team.ann.send(Server.calendar.set_zone("Asia/Tokyo")) fails e and e.kind is :forbidden
    expect team.lena.send(Server.calendar.set_zone("Mars/Olympus")) fails e
      and e.message == "There's no such time zone."
  })
}
