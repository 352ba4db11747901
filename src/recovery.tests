import ./helpers { february }

fn backup(database_id: Str, day: Int, standing: Standing) -> Evidence {
  Evidence { id: "{database_id} {day}", database_id, day: february(day), standing, last_day: none }
}

const both: Needs = ["holes", "assays"]

fn suggested(backups: [Evidence]) -> List<Text> { worth_testing(both, backups).map(it => it.id) }

test "proven backups from different days don't make a recovery day" {
  expect recovery_day(both, []) is none
  expect recovery_day(both, [backup("holes", 9, :proven), backup("assays", 8, :proven)]) is none
}

test "the latest day that counts wins, whatever the order" {
  backups = [
    backup("holes", 5, :proven),
    backup("assays", 9, each(:untested, :failed, :expired, :retired)),
    backup("holes", 2, :proven),
    backup("assays", 5, :proven),
    backup("holes", 9, :proven),
    backup("assays", 2, :proven),
  ]
  expect recovery_day(both, backups) == february(5)
  expect recovery_day(["holes"], backups) == february(9)
}

test "one good copy is enough, and a database that isn't needed doesn't matter" {
  backups = [backup("holes", 5, :failed), backup("holes", 5, :proven), backup("maps", 5, :failed)]
  expect recovery_day(["holes"], backups) == february(5)
}

test "a backup is only suggested if its day is later, and could be completed" {
  backups = [
    backup("holes", 1, :untested), backup("assays", 1, :untested),  // too early
    backup("holes", 2, :proven), backup("assays", 2, :proven), backup("assays", 2, :untested),
    backup("holes", 3, :proven), backup("assays", 3, :untested), backup("holes", 3, :untested),
    backup("holes", 4, :untested), backup("assays", 4, :failed),
    backup("holes", 5, :untested), backup("assays", 5, :retired),
    backup("holes", 6, :untested),
    backup("holes", 7, :untested), backup("assays", 7, :untested), backup("maps", 7, :untested),
  ]
  expect suggested(backups) == ["assays 3", "holes 7", "assays 7"]
}

test "with no recovery day, any day that could be completed is suggested" {
  expect suggested([backup("holes", 1, :untested), backup("assays", 1, :proven)]) == ["holes 1"]
}

fn kept(database_id: Str, day: Int, last_day: Int, standing: Standing = :proven) -> Evidence {
  Evidence { ..backup(database_id, day, standing), last_day: february(last_day) }
}

test "a day counts until the first database loses its longest kept proven copy" {
  backups = [
    kept("holes", 9, 12), kept("holes", 9, 15), kept("holes", 9, 25, :untested),
    kept("assays", 9, 20), kept("assays", 9, 11), kept("maps", 9, 10),
  ]
  expect lapse_of(both, backups, february(9))
    == Lapse { last_day: february(15), falls_back_to: none }
}

test "it falls back past any day that goes no later than it does" {
  backups = [
    kept("holes", 9, 15), kept("assays", 9, 15),
    kept("holes", 8, 15), backup("assays", 8, :proven),
    kept("holes", 5, 16), backup("assays", 5, :proven),
    backup("holes", 2, :proven), backup("assays", 2, :proven),
  ]
  expect lapse_of(both, backups, february(9))?.falls_back_to == february(5)
}

test "a day never lapses if each database has a proven copy with no last day" {
  backups = [kept("holes", 9, 15), backup("holes", 9, :proven), backup("assays", 9, :proven)]
  expect lapse_of(both, backups, february(9)) is none
}
