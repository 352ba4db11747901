import test_tabs { css }
import server/scenarios
import ./databases
import ./helpers { Team, add_application }
import ./main { play }
import ./outlook

with scenarios

test "a lead lists an application's databases, changes them, and removes it" with test_tabs {
  play(() => {
    team = Team()
    tab = team.lena.open_tab("/")
    tab.click("Add an application")
    tab.type("Name", "Pit planner")
    tab.click("Add")
    expect tab.is_visible("Choose at least one database.")
    tab.click("Surveys")
    tab.click("Add")
    expect tab.texts(css("h1")) == ["Pit planner"]

    id = Text(tab.address().cut_last('/').1 else "")
    expect team.ann.send(Server.outlook.of(id)).details.needs == [team.surveys]
    tab.click("Edit")
    tab.click("Surveys")
    tab.click("Assays")
    tab.type("Days of work it can afford to lose", "0")
    tab.click("Save")
    expect team.ann.send(Server.outlook.of(id)).details
      == Details { name: "Pit planner", description: "", needs: [team.assays], target_days: 0 }

    tab.click("Remove")
    tab.click("Remove it")
    expect tab.address() == "/" and not tab.is_visible("Pit planner")
    expect team.ann.open_tab("/applications/{id}").is_visible("That application has been removed.")
  })
}

test "an application needs a name of its own, and databases that exist, each once" {
  play(() => {
    team = Team()
    expect add_application(team.lena, "resource MODEL", [team.holes]) fails e
      and e.message == "Another application has that name."
    expect add_application(team.lena, "Maps", [team.holes, "gone"]) fails e
      and e.message == "One of those databases has been removed."
    expect add_application(team.lena, "Maps", [team.holes, team.holes]) fails e
      and e.message == "Choose each database only once."
  })
}

test "a database can't be removed while an application needs it" {
  play(() => {
    team = Team()
    seen = Seen.of(databases.Details { name: "Assays", description: "" })
    expect team.lena.send(Server.databases.remove(team.assays, seen)) fails e
      and e.message == "An application still needs that database."
  })
}

test "an engineer isn't offered changes to applications, and is refused them" with test_tabs {
  play(() => {
    Team { ann, model, holes, .. } = Team()
    expect not ann.open_tab("/").is_visible("Add an application")
    tab = ann.open_tab("/applications/{model}")
    expect not tab.is_visible("Edit") and not tab.is_visible("Remove")

    saved = ann.send(Server.outlook.of(model)).details
    change = Edit.of(saved, Details { ..saved, needs: [holes] })
    expect add_application(ann, "Maps", [holes]) fails e and e.kind is :forbidden
    expect ann.send(Server.applications.update(model, change)) fails e and e.kind is :forbidden
    expect ann.send(Server.applications.remove(model, Seen.of(saved))) fails e
      and e.kind is :forbidden
  })
}

test "a lead can't undo or remove another's change without having seen it" {
  play(() => {
    Team { lena, model, holes, .. } = Team()
    saved = lena.send(Server.outlook.of(model)).details
    _ = lena.send(Server.applications.update(model, Edit.of(saved, Details {
      ..saved,
      needs: [holes],
    })))

    late = Edit.of(saved, Details { ..saved, target_days: 9 })
    expect lena.send(Server.applications.update(model, late)) fails e
      and e.code == "changed_elsewhere"
    expect lena.send(Server.applications.remove(model, Seen.of(saved))) fails e
      and e.code == "changed_elsewhere"
  })
}
