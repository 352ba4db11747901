import test_tabs { css }
import server/scenarios
import ./helpers { Team, add_application, add_backup, add_tested, february }
import ./main { play }

with scenarios

test "a backup's screen shows what a trial, or retiring it, does for each application"
    with test_tabs {
  play(() => {
    team = Team()
    _ = add_application(team.lena, "Lab portal", [team.assays, team.surveys])
    _ = add_application(team.lena, "Core logger", [team.holes])
    for id in [team.holes, team.assays] { _ = add_tested(team.ann, id, 20, :worked) }
    _ = add_tested(team.ann, team.holes, 25, :worked)
    tab = team.ann.open_tab("/backups/{add_backup(team.ann, team.assays, february(25))}")
    expect tab.texts(css(".bearings li")) == [
      "Lab portal No recovery day yet",
      "Resource model Recovers to Feb 20, 2027 This backup could improve it",
    ]

    tab.click("It worked")
    tab.click("Record trial")
    expect tab.texts(css(".bearings li"))[1]
      == "Resource model Recovers to Feb 25, 2027 Rests on this backup"

    // A copy that fails has no part in it, though it's from the recovery day.
    spare = add_tested(team.bo, team.assays, 25, :failed, "Tape")
    expect team.bo.send(Server.bearing.of(spare)).all(it => it.part is :no_part)

    tab.click("Retire")
    tab.type("Reason", "Expired")
    tab.click("Retire it")
    expect tab.texts(css(".bearings li"))[1] == "Resource model Recovers to Feb 20, 2027"
  })
}
