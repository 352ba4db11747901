// Finding a backup by the name that the screens give it.
import calls { Edit }
import test_tabs { css }
import zone
import server/scenarios { TestClient, wait }
import ./backups
import ./databases
import ./helpers {
  add_backup, add_database, add_person, add_tested, add_trial, february, find_backup, with_a_slip,
}
import ./main { play }
import ./records { Name }
import ./trial_log

test "a backup's name finds it under Backups, and its trials under Trials"
    with scenarios, test_tabs {
  play(() => {
    team = with_a_slip()
    _ = add_trial(team.bo, find_backup(team.bo, "Assays", 22, "NSA"), :failed)
    _ = add_tested(team.ann, add_database(team.lena, "Pit 3, north (v2)"), 20, :worked)
    cases: [(Text, List<Text>, Int)] = [
      ("Assays, Feb 22, 2027", ["Assays Feb 22, 2027"], 2),
      ("Assays, Feb 22", ["Assays Feb 22, 2027"], 2),
      ("Drill holes, Feb 10, 2027", ["Drill holes Feb 10, 2027"], 1),
      ("Assays, Feb 23, 2027", [], 0),
      ("Pit 3, north (v2), Feb 20, 2027", ["Pit 3, north (v2) Feb 20, 2027"], 1),
    ]

    (backups, trials) = (team.bo.open_tab("/backups"), team.bo.open_tab("/trials"))
    for (search, found, trial_count) in cases {
      for tab in [backups, trials] { tab.type(css("input[type=search]"), search) }
      wait(1s)
      cells = backups.texts(css("tbody tr:has(.row-link) > :nth-child(-n+2)"))
      expect cells.chunks(2).map(it => it.join(" ")) == found
      expect trials.texts(css("tbody .row-link"))
        == found.flat_map(it => List.filled(trial_count, it.replace(" Feb", ", Feb")))
    }
  })
}

test "a name finds no other day's backup, and more words narrow it down" with scenarios {
  play(() => {
    (lena, _) = add_person("lena", :lead)
    pit = add_database(lena, "Pit 3")
    (third, tape) = (add_tested(lena, pit, 3, :worked), add_tested(lena, pit, 3, :worked, "Tape"))

    _ = add_tested(lena, pit, 20, :worked)
    cases: [(Text, List<Text>)] = [
      ("Pit 3, Feb 3, 2027", [tape, third]),
      ("Feb 3, 2027", [tape, third]),
      ("pit 3, feb 3 tape", [tape]),
      ("Pit 3, Feb 3, 2026", []),
    ]
    for (search, ids) in cases {
      expect lena.send(Server.backups.list(Query { search })).rows.map(it => copy it.id) == ids
    }

    trials = lena.send(Server.trial_log.list(Query { search: "Pit 3, Feb 20, 2027" })).rows
    expect trials.map(it => it.backup_day) == [february(20)]
  })
}

// Gives how many rows a search finds under Backups, and how many under Trials.
fn totals(reader: TestClient, search: Str) -> (Int, Int) {
  query = Query { search }
  (reader.send(Server.backups.list(query)).total, reader.send(Server.trial_log.list(query)).total)
}

test "a backup's name follows its database's" with scenarios {
  play(() => {
    team = with_a_slip()
    was = databases.Details { name: "Assays", description: "" }
    renaming = Edit.of(was, databases.Details { ..was, name: "Lab results" })
    _ = team.lena.send(Server.databases.update(team.assays, renaming))
    expect totals(team.bo, "Lab results, Feb 22, 2027") == (1, 1)
    expect totals(team.bo, "lab results, 22-Feb-2027") == (1, 1)
    expect totals(team.bo, "Lab results, 2027-02-22") == (1, 1)
    expect totals(team.bo, "Lab results, Feb") == (2, 2)
    expect totals(team.bo, "Assays, Feb 22, 2027") == (0, 0)
  })
}

test "the day in a name is the backup's, and with no comma it may be a trial's" with scenarios {
  play(() => {
    team = with_a_slip()
    _ = add_trial(team.bo, find_backup(team.bo, "Assays", 22, "NSA"), :failed, february(26))
    expect totals(team.bo, "Assays Feb 26") == (0, 1)
    expect totals(team.bo, "Assays, Feb 26") == (0, 0)
    expect totals(team.bo, "Assays Feb 22") == (1, 2)
    expect totals(team.bo, "Assays, Feb 22 Bo") == (0, 1)
    expect totals(team.bo, "Assays, Feb 22 NSA") == (1, 0)
  })
}

// ## Any name

// How Chromium writes a day in each region's English, as `locale.date` has it do.
fn as_written(day: Date) -> List<Text> {
  (d, dd, year) = (day.day, Int(day.day).zero_pad(2), day.year)
  (month, mm) = (zone.format("%b", day.start_of_day()), zone.format("%m", day.start_of_day()))
  longer = month.replace("Sep", "Sept").replace("Jun", "June").replace("Jul", "July")
  [
    "{month} {d}, {year}", "{month} {d}", "{d} {longer} {year}", "{d} {longer}",
    "{dd} {month} {year}", "{dd}-{longer}-{year}", "{dd}-{mm}-{year}", "{dd} {longer},{year}",
  ]
}

// A page doesn't show a second space or a zero-width one, so nobody types those.
table Piece  | saved: Str | seen: Str {
  word       | "Pit"      | "Pit"
  accented   | "DÉPÔTΣ"   | "DÉPÔTΣ"
  number     | "22"       | "22"
  month      | "Feb"      | "Feb"
  comma      | ","        | ","
  bracket    | "("        | "("
  space      | " "        | " "
  wide_space | " \u{a0} " | " "
  zero_width | "\u{200b}" | ""
}

fn expect_found(name: Name, typed: [Text], days_ago: u16) {
  play(() => {
    (lena, _) = add_person("lena", :lead)
    day = february(29 - Int(days_ago))
    id = add_backup(lena, add_database(lena, name), day)
    trials = [add_trial(lena, id, :failed), add_trial(lena, id, :worked, day)]
    for database in typed {
      for written in as_written(day) {
        query = Query { search: "{database}, {written}" }
        expect lena.send(Server.backups.list(query)).rows.map(it => copy it.id) == [id]
        expect lena.send(Server.trial_log.list(query)).rows.map(it => copy it.id)
          == trials.reversed()
      }
    }
  })
}

test "a backup's name finds it, whatever its database is called" (name: Name, days_ago: u16)
    with scenarios {
  set_time_limit(5m)
  expect_found(name, [name], days_ago)
}

test "and whether it's pasted or typed as it looks" (pieces: [Piece; 9], days_ago: u16)
    with scenarios {
  set_time_limit(5m)
  name = Name.of(pieces.map(it => it.saved).join("")) else return
  seen = pieces.map(it => it.seen).join("")
  expect_found(name, [name, seen, seen.trim()], days_ago)
}
