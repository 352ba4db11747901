import test_tabs { css, role }
import server/scenarios
import ./databases
import ./helpers {
  Team, add_backup, add_trial, correct_place, facts, february, find_backup, retire, with_a_slip,
}
import ./main { play }
import ./calendar

with scenarios

test "an engineer records a night's backups together, in a place that was used before"
    with test_tabs {
  play(() => {
    team = Team()
    tab = team.ann.open_tab("/backups")
    expect tab.is_visible("No backups have been recorded yet.")
    _ = add_backup(team.bo, team.holes, february(27), "Perth NAS")
    tab.click("Record backups")
    expect tab.value("Day of the backups") == "2027-03-01"
    tab.click("Record")
    expect tab.is_visible("Choose at least one database.")

    tab.click("Tick all")
    tab.click("Surveys")
    tab.type("Where they're kept", "per")
    tab.click(role(:option, "Perth NAS"))
    tab.click("Record")
    expect tab.is_visible("Recorded 2 backups.")
    expect tab.texts(css("tbody tr")) == [
      "Drill holes Mar 1, 2027 Untested Perth NAS ann",
      "Assays Mar 1, 2027 Untested Perth NAS ann",
      "Drill holes Feb 27, 2027 Untested Perth NAS bo",
    ]
  })
}

test "a backup can't be from a day that hasn't come in the team's time zone" {
  play(() => {
    team = Team()
    expect add_backup(team.ann, team.holes, february(30)) fails e
      and e.message == "That day hasn't come yet. Today is 2027-03-01."

    // It's 23:00 on February 28 in Honolulu.
    team.lena.send(Server.calendar.set_zone("Pacific/Honolulu"))
    expect add_backup(team.ann, team.holes, february(29)) fails e and e.kind is :invalid
    _ = add_backup(team.ann, team.holes, february(28))
  })
}

test "a batch with a backup that's already in the log is refused whole, but a second copy isn't" {
  play(() => {
    team = Team()
    _ = add_backup(team.ann, team.assays, february(27), "NAS")
    batch = Batch { day: february(27), database_ids: [team.holes, team.assays], location: "nas " }
    expect team.bo.send(Server.backups.record(batch)) fails e
      and e.message == "That backup of Assays is already in the log, so nothing was recorded."
    expect team.bo.send(Server.backups.list(Query {})).total == 1
    expect team.bo.send(Server.backups.record(Batch { ..batch, location: "Tape" })).size == 2
  })
}

test "a backup's database has to exist, and then stays" {
  play(() => {
    team = Team()
    expect add_backup(team.ann, "gone", february(27)) fails e
      and e.message == "That database has been removed."
    _ = add_backup(team.ann, team.surveys, february(27))
    seen = Seen.of(databases.Details { name: "Surveys", description: "" })
    expect team.lena.send(Server.databases.remove(team.surveys, seen)) fails e
      and e.message == "That database has backups, so it stays in the log."
  })
}

test "the list goes by the backups' days, and can be searched, filtered and paged" {
  play(() => {
    team = Team()
    middle = add_backup(team.ann, team.holes, february(20), "Tape 7")
    last = add_backup(team.ann, team.assays, february(25))
    first = add_backup(team.ann, team.holes, february(3))
    _ = add_trial(team.bo, first, :failed)
    cases: [(Query, List<Text>)] = [
      (Query {}, [last, middle, first]),
      (Query { sort: "day" }, [first, middle, last]),
      (Query { filter: "database:{team.holes}" }, [middle, first]),
      (Query { filter: "standing:untested" }, [last, middle]),
      (Query { search: "drill tape" }, [middle]),
      (Query { search: "Feb 20" }, [middle]),
      (Query { search: "2027-02-25" }, [last]),
      (Query { page: 2, page_size: 2 }, [first]),
    ]

    for (query, ids) in cases {
      expect team.bo.send(Server.backups.list(query)).rows.map(backup => backup.id) == ids
    }
  })
}

test "a retired backup keeps its trials, takes no more, and can be recorded afresh" with test_tabs {
  play(() => {
    team = Team()
    backup = add_backup(team.ann, team.assays, february(25))
    _ = (add_trial(team.bo, backup, :failed), add_backup(team.ann, team.holes, february(25)))
    tab = team.ann.open_tab("/backups/{backup}")
    tab.click("Retire")
    tab.type("Reason", "The disk died")
    tab.click("Retire it")
    expect tab.is_visible(
      "Retired by ann on Mar 1, 2027, 9:00 AM, so it counts for nothing: The disk died"
    )
    expect tab.texts(css(".history .summary")) == ["Failed Mar 1, 2027, by bo Latest"]
    expect not tab.is_visible("Record trial") and not tab.is_visible("Retire")
    expect add_trial(team.bo, backup, :worked) fails e
      and e.message == "This backup has been retired, so it takes no more trials."

    tab.visit("/backups/{add_backup(team.ann, team.assays, february(25))}")
    expect facts(tab) == ["Failed", "NAS", "None", "NAS Retired 1 failure on record"]
  })
}

test "only its recorder or a lead retires a backup, once, and knowing its standing" with test_tabs {
  play(() => {
    team = Team()
    backup = add_backup(team.ann, team.assays, february(25))
    unaware = Server.backups.retire(backup, Seen.of(Standing.untested), Seen.of(0), [], "Expired")
    expect not team.bo.open_tab("/backups/{backup}").is_visible("Retire")
    expect team.bo.send(unaware) fails e
      and e.message == "Only a lead, or the person who recorded it, can retire a backup."

    _ = add_trial(team.bo, backup, :worked)
    expect team.lena.send(unaware) fails e and e.code == "changed_elsewhere"
    aware = Server.backups.retire(backup, Seen.of(Standing.proven), Seen.of(0), [], "Expired")
    team.lena.send(aware)
    expect team.ann.send(aware) fails e and e.message == "That backup has already been retired."
  })
}

test "asking what a change would do is refused as the change is, and being retired is said first" {
  play(() => {
    Team { lena, bo, .. } = with_a_slip()
    (id, to) = (find_backup(bo, "Assays", 22, "NSA"), Whereabouts { location: "NAS" })
    expect bo.send(Server.backups.failing_if_retired(id, "Gone")) fails e
      and e.message == "Only a lead, or the person who recorded it, can retire a backup."

    not_his = "Only a lead, or the person who recorded it, can correct a backup's place."
    expect bo.send(Server.backups.would_expire(id, to)) fails e and e.message == not_his
    expect bo.send(Server.backups.failing_if_corrected(id, to)) fails e and e.message == not_his

    retire(lena, id)
    expect retire(bo, id) fails e and e.message == "That backup has already been retired."
    expect correct_place(bo, id, "NAS") fails e
      and e.message == "A retired backup can't be corrected."
  })
}
