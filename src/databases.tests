import test_tabs { css }
import server/scenarios { anonymous }
import ./helpers { Team, add_person, add_tested }
import ./main { play }
import ./standing { Standing }
import ./backups

with scenarios

test "a lead adds databases, which everyone sees in the order of their names" with test_tabs {
  play(() => {
    (tab, engineer) = (add_person("lena", :lead).0.open_tab("/databases"), add_person("ann").0)
    expect tab.is_visible("A lead hasn't added any databases yet.")
    for name in ["Drill holes", "assays"] {
      tab.click("Add a database")
      tab.type("Name", name)
      tab.click("Add")
    }

    expect engineer.open_tab("/databases").texts(css("td strong")) == ["assays", "Drill holes"]
  })
}

test "a second database can't have the first one's name" with test_tabs {
  play(() => {
    (lead, _) = add_person("lena", :lead)
    _ = lead.send(Server.databases.add(Details { name: "Assays", description: "" }))
    tab = lead.open_tab("/databases")
    tab.click("Add a database")
    tab.type("Name", " ASSAYS")
    tab.click("Add")
    expect tab.is_visible("Another database has that name.")
  })
}

test "an engineer can't add a database, and a visitor can't see any" with test_tabs {
  play(() => {
    ann = add_person("ann").0
    expect not ann.open_tab("/databases").is_visible("Add a database")
    expect ann.send(Server.databases.add(Details { name: "Assays", description: "" })) fails e
      and e.kind is :forbidden
      and e.message == "You don't have permission to do that."
    expect anonymous().send(Server.databases.list()) fails e and e.kind is :signed_out
  })
}

test "a lead renames a database, and then removes it" with test_tabs {
  play(() => {
    (lead, _) = add_person("lena", :lead)
    _ = lead.send(Server.databases.add(Details { name: "Asays", description: "" }))
    tab = lead.open_tab("/databases")
    tab.click("Edit Asays")
    tab.type("Name", "Assays")
    tab.click("Save")
    expect tab.texts(css("td strong")) == ["Assays"]
    tab.click("Remove Assays")
    tab.click("Remove")
    expect lead.send(Server.databases.list()).is_empty()
  })
}

test "a database isn't edited or removed by an engineer, or from a screen that's out of date" {
  play(() => {
    ((lead, _), ann) = (add_person("lena", :lead), add_person("ann").0)
    (first, second) =
      (Details { name: "Lab", description: "" }, Details { name: "Assays", description: "" })
    id = lead.send(Server.databases.add(first))
    (renaming, removing) = (
      Server.databases.update(id, Edit.of(first, second)),
      Server.databases.remove(id, Seen.of(first)),
    )
    expect ann.send(renaming) fails e and e.kind is :forbidden
    expect ann.send(removing) fails e and e.kind is :forbidden

    _ = lead.send(renaming)
    late = Edit.of(first, Details { name: "Samples", description: "" })
    expect lead.send(Server.databases.update(id, late)) fails e and e.code == "changed_elsewhere"
    expect lead.send(removing) fails e and e.code == "changed_elsewhere"
  })
}

test "each database shows what needs it, and its latest backups that are still kept"
    with test_tabs {
  play(() => {
    team = Team()
    tab = team.lena.open_tab("/databases")
    expect tab.is_visible("Remove Surveys") and not tab.is_visible("Remove Assays")

    team.add_history()
    gone = add_tested(team.ann, team.assays, 29, :worked)
    team.ann.send(Server.backups.retire(gone, Seen.of(Standing.proven), Seen.of(0), [], "Deleted"))
    tab.reload()
    expect tab.texts(css("tbody tr")) == [
      "Assays Resource model Feb 27, 2027 Feb 23, 2027",
      "Drill holes Resource model Feb 28, 2027 Feb 28, 2027",
      "Surveys Nothing Feb 27, 2027 None",
    ]
    expect not tab.is_visible("Remove Surveys")
    tab.click("Surveys")
    expect tab.texts(css("tbody tr")) == ["Surveys Feb 27, 2027 Untested NAS ann"]
  })
}
