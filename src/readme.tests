// The example in README.md, step by step.
import test_tabs { BrowserTab, css, open_tab }
import server/scenarios
import ./helpers { february, sign_in_by_form }
import ./main { play }

fn record_success(tab: BrowserTab) {
  tab.click("It worked")
  tab.click("Record trial")
}

test "README.md's example goes from an empty server to a recovery day" with scenarios, test_tabs {
  set_time_limit(2m)
  play(() => {
    tab = open_tab("/")
    sign_in_by_form(tab, "admin", "a-password")

    tab.click("Databases")
    for name in ["Drill holes", "Assays"] {
      tab.click("Add a database")
      tab.type("Name", name)
      tab.click("Add")
    }

    tab.click("Overview")
    tab.click("Add an application")
    tab.type("Name", "Resource model")
    for name in ["Drill holes", "Assays"] { tab.click(name) }
    tab.type("Days of work it can afford to lose", "3")
    tab.click("Add")

    for days_ago in [5, 1] {
      tab.click("Record backups")
      tab.type("Day of the backups", "{february(29 - days_ago)}")
      tab.type("Where they're kept", "NAS")
      tab.click("Record")
    }

    for row in ["Assays Feb 24", "Drill holes Feb 24", "Drill holes Feb 28"] {
      tab.click("Backups")
      at = tab.texts(css("tbody tr")).find_where(it => it.starts_with(row)) else panic("not listed")
      tab.click(css("tbody tr:nth-child({at + 1}) .row-link"))
      record_success(tab)
    }

    tab.click("Overview")
    expect tab.texts(css(".application > .row")) == ["Resource model Over target"]
    expect tab.texts(css(".application dl > div"))
      == ["Recovers to Feb 24, 2027", "Would lose 5 days", "Can afford 3 days"]
    expect tab.texts(css(".test-next li > div"))
      == ["Assays, Feb 28 At NAS (no last day) Would prove that day for Resource model"]

    tab.click("Record a trial of Assays, Feb 28")
    record_success(tab)
    tab.click("Overview")
    expect tab.texts(css(".application > .row")) == ["Resource model Within target"]
    expect tab.texts(css(".application dd")) == ["Feb 28, 2027", "1 day", "3 days"]
  })
}
