// Correcting a backup's place.
import server/scenarios { TestClient, anonymous, checkpoint, move_clock, wait }
import ./account { signed_in }
import ./backups { InFull }
import ./main { play }
import ./outlook
import ./team {
  add_backup, add_trial, correct_place, february, find_backup, march, moving, retire, set_period,
  with_a_slip,
}

with scenarios

fn found(reader: TestClient, id: Str) -> InFull { reader.send(Server.backups.one(id)) }

test "only its recorder, a lead or an admin corrects a place, under their own name" {
  play(() => {
    team = with_a_slip()
    id = find_backup(team.bo, "Assays", 22, "NSA")
    call = Server.backups.correct_place(id, false, moving("NSA", "NAS"))
    expect team.bo.send(call) fails e
      and e.message == "Only a lead, or the person who recorded it, can correct a backup's place."
    expect anonymous().send(call) fails e and e.kind is :signed_out

    correct_place(team.lena, id, "NAS")
    correct_place(signed_in("admin"), id, "Cloud")
    correct_place(team.ann, id, "Tape")
    expect found(team.bo, id).corrections.map(it => "{it.signature.name}: {it.was}")
      == ["lena: NSA", "Admin: NAS", "ann: Cloud"]
    expect found(team.bo, id).backup.recorded.name == "ann"

    retire(team.ann, id)
    expect correct_place(each(team.ann, team.lena), id, "NAS") fails e
      and e.message == "A retired backup can't be corrected."
  })
}

test "a correction only expires a backup once that has been accepted, and not on its last day" {
  play(() => {
    team = with_a_slip()
    id = add_backup(team.ann, team.assays, february(15), "Tape")
    correct_place(team.ann, id, "NAS")
    expect found(team.bo, id).backup.last_day == march(1)
    correct_place(team.ann, id, "Tape")
    expect found(team.bo, id).backup.last_day is none

    move_clock(15h)
    before = found(team.bo, id)
    expect correct_place(team.ann, id, "NAS") fails e and e.code == "would_expire"
    expect found(team.bo, id) == before
    correct_place(team.ann, id, "NAS", may_expire: true)
    expect found(team.bo, id).backup.standing is :expired
  })
}

test "an expired backup's place can be corrected, and that doesn't bring it back" {
  play(() => {
    team = with_a_slip()
    id = find_backup(team.bo, "Drill holes", 22)
    _ = add_trial(team.bo, id, :failed, february(22))
    _ = add_trial(team.bo, id, :worked)
    set_period(team.lena, "NAS", 6)
    set_period(team.lena, each("NAS", "NSA"), 30)

    place = each("nas", "NSA", "Cloud")
    correct_place(team.ann, id, place)
    backup = found(team.bo, id).backup
    expect (backup.location, backup.standing, backup.last_day, backup.failures)
      == (place, :expired, february(28), 1)
    expect team.bo.send(Server.outlook.of(team.model)).recovery_day == february(10)
  })
}

test "a corrected backup follows its new place's period from then on, and not its old one's" {
  play(() => {
    team = with_a_slip()
    id = find_backup(team.bo, "Drill holes", 22)
    correct_place(team.ann, id, "nsa")
    _ = add_backup(team.ann, team.holes, february(22), "NAS")
    expect add_backup(team.ann, team.holes, february(22), "NSA") fails e and e.kind is :invalid
    set_period(team.lena, "NSA", 20)
    set_period(team.lena, "NAS", 1)
    expect found(team.bo, id).backup.last_day == march(14)
  })
}

test "a place is taken by another backup from that day that reads the same, even an expired one" {
  play(() => {
    team = with_a_slip()
    _ = add_backup(team.bo, team.assays, february(22), "Perth NAS")
    set_period(team.lena, "Perth NAS", each(1, 30))
    id = find_backup(team.bo, "Assays", 22, "NSA")
    expect correct_place(team.ann, id, "perth  n\u{ad}as") fails e and e.field == "location"
  })
}

test "the server's log doesn't say where a backup was moved to" {
  play(() => {
    team = with_a_slip()
    id = find_backup(team.bo, "Assays", 22, "NSA")
    since = checkpoint()
    correct_place(team.ann, id, "vault seven")
    wait(5s)
    expect since.was_logged("/_calls/backups/correct_place") and not since.was_logged("vault")
  })
}
