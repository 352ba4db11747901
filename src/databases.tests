import test_tabs { css }
import server/scenarios { anonymous }
import ./account { joined }
import ./main { play }
import ./people { invited }

with scenarios

test "a lead adds databases, which everyone sees in the order of their names" with test_tabs {
  play(() => {
    (tab, engineer) = (invited("lena", :lead).0.open_tab("/"), joined("ann"))
    expect tab.is_visible("A lead hasn't added any databases yet.")
    for name in ["Drill holes", "assays"] {
      tab.click("Add a database")
      tab.type("Name", name)
      tab.click("Add")
    }

    expect engineer.open_tab("/").texts(css("td strong")) == ["assays", "Drill holes"]
  })
}

test "a second database can't have the first one's name" with test_tabs {
  play(() => {
    (lead, _) = invited("lena", :lead)
    _ = lead.send(Server.databases.add(Details { name: "Assays", description: "" }))
    tab = lead.open_tab("/")
    tab.click("Add a database")
    tab.type("Name", " ASSAYS")
    tab.click("Add")
    expect tab.is_visible("Another database has that name.")
  })
}

test "an engineer can't add a database, and a visitor can't see any" with test_tabs {
  play(() => {
    ann = joined("ann")
    expect not ann.open_tab("/").is_visible("Add a database")
    expect ann.send(Server.databases.add(Details { name: "Assays", description: "" })) fails e
      and e.kind is :forbidden
      and e.message == "You don't have permission to do that."
    expect anonymous().send(Server.databases.list()) fails e and e.kind is :signed_out
  })
}
