// earlier_release/ has the data that a build saved on January 8, 2027, before trials had a day of
// recording. Two people called Ann are invited, and the admin has three backups, all then proven:
//
//     Late      a failure and then a success, both dated January 6
//     On time   a failure and then a success, both dated January 8
//     Moved     a success dated January 8, and corrected to January 9
import calls { Edit }
import time { Date }
import extra/data_table { Query }
import server/scenarios { TestClient, anonymous, checkpoint, kill, start }
import ./backups { Listed }
import ./helpers {
  add_person, backup_in_full, code_mailed_to, correct_place, follow_link, id_of, set_period,
  signed_in,
}
import ./main { play_on }
import ./people
import ./places
import ./records { Report }
import ./reset
import ./trials

with scenarios

const saved = embed "earlier_release/"

fn play(scene: fn()) {
  paths: List<Text> = saved.map(((name, _)) => "data/{name}")
  play_on(List.filled_by(saved.size, i => (paths[i][..], saved[i].1)), scene)
}

// A scene can't match a password that a real server hashed, so this sets a new one.
fn returning_admin() -> TestClient {
  since = checkpoint()
  anonymous().send(Server.reset.send_link("admin@example.com"))
  follow_link(code_mailed_to("admin@example.com", since))
  signed_in("admin")
}

fn backups_of(admin: TestClient) -> List<Listed> { admin.send(Server.backups.list(Query {})).rows }

fn january(day: Int) -> Date { Date.of(2027, 1, day) else panic("that's a date") }

test "a late success that an earlier release saved no longer overtakes that day's failure" {
  play(() => {
    admin = returning_admin()
    for _ in 0..2 {
      expect backups_of(admin).map(it => "{it.location}: {it.standing.name}")
        == ["Moved: proven", "On time: proven", "Late: failed"]
      kill()
      start([])
    }
  })
}

test "a trial that an earlier release moved too far can keep its day, or go back" {
  play(() => {
    admin = returning_admin()
    trial = copy admin.send(Server.trials.history(backups_of(admin)[0].id))[0]
    expect (trial.report.tried_on, trial.recorded_on) == (january(9), january(8))
    day = each(8, 9, 10)
    change = Edit.of(trial.report, Report { ..trial.report, tried_on: january(day), notes: "Slow" })
    expect admin.post_call(Server.trials.correct(trial.id, change)).status()
      == if day == 10 { 400 } else { 200 }
  })
}

test "two people of one name keep it, even when they're invited again, but get no third" {
  play(() => {
    admin = returning_admin()
    admin.send(Server.people.invite("Ann", "ann2@example.com", :engineer))
    expect admin.send(Server.people.invite("Ann", "ann3@example.com", :engineer)) fails e
      and e.message == "Someone else has that name."
    expect admin.send(Server.people.list()).map(it => it.name).sorted() == ["Admin", "Ann", "Ann"]
  })
}

test "an earlier release's invitation has no sender, and stays until it's sent again" {
  play(() => {
    (admin, (eve, _)) = (returning_admin(), add_person("eve", :admin))
    admin.send(Server.people.invite("Ann", "ann2@example.com", :engineer))
    eve.send(Server.people.set_disabled(id_of(eve, "admin"), true))
    expect eve.send(Server.people.list())
        .filter(it => it.is_invited)
        .map(it => (copy it.email, copy it.sender))
      == [("ann@example.com", none)]
  })
}

test "an earlier release's places have no period until a lead gives them one" {
  play(() => {
    admin = returning_admin()
    expect admin.send(Server.places.list()).map(it => (copy it.name, it.period))
      == [("Late", none), ("Moved", none), ("On time", none)]
    expect backups_of(admin).all(it => it.last_day is none)
    set_period(admin, "Moved", 90)
    expect backups_of(admin).map(it => it.last_day)
      == [backups_of(admin)[0].day.plus_days(90), none, none]
  })
}

test "an earlier release's backups have no corrections, and can be given one" {
  play(() => {
    admin = returning_admin()
    id = copy backups_of(admin)[2].id
    expect backup_in_full(admin, id).corrections.is_empty()
    correct_place(admin, id, "Tape")
    kill()
    start([])
    found = backup_in_full(admin, id)
    expect found.corrections.map(it => copy it.was) == ["Late"] and found.backup.standing is :failed
    expect admin.send(Server.places.list()).map(it => copy it.name) == ["Moved", "On time", "Tape"]
  })
}
