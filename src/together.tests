// What happens between people, and when the network or the server lets them down.
import calls { Edit, Seen }
import tasks
import test_tabs { css }
import server/scenarios { anonymous, kill, start, wait }
import ./backups { Batch }
import ./calendar
import ./databases
import ./helpers {
  Team, add_backup, add_person, add_tested, add_trial, backup_in_full, correct_place, february,
  find_backup, invite, moving, signed_in, with_a_slip, with_nas_and_tape,
}
import ./main { play }
import ./outlook
import ./places
import ./records { Period, Report }
import ./reset
import ./standing { Standing }
import ./trials
import ./account
import ./people

with scenarios

const success = Report { outcome: :worked, tried_on: february(29), notes: "" }
const failure = Report { ..success, outcome: :failed }

test "two trials that are recorded at once are both kept, and the one shown as latest decides" {
  play(() => {
    team = Team()
    _ = add_tested(team.ann, team.holes, 25, :worked)
    backup = add_backup(team.ann, team.assays, february(25))
    senders = [(team.ann, success), (team.bo, failure)]
    _ = simulate(only: [], () => tasks.map_index(2, i => {
      senders[i].0.post_call(Server.trials.record(backup, senders[i].1))
    }))

    [latest, other] = team.lena.send(Server.trials.history(backup)) else panic("two were sent")
    expect latest.is_latest and latest.report.outcome != other.report.outcome
    expect (team.recovery_day() == february(25)) == (latest.report.outcome is :worked)
  })
}

test "of three people who record the same backups at once, just one succeeds" {
  play(() => {
    team = Team()
    batch = Batch { day: february(29), database_ids: [team.holes, team.assays], location: "NAS" }
    everyone = [team.ann, team.bo, team.lena]
    replies = simulate(only: [], () => {
      tasks.map_index(3, i => everyone[i].post_call(Server.backups.record(batch)))
    })

    expect replies.count(reply => reply.status() == 200) == 1
    expect team.ann.send(Server.outlook.of(team.model)).chances[0].to_test
        .map(it => it.backups.size)
      == [1, 1]
  })
}

test "a database is either removed or backed up, when both are tried at once" {
  play(() => {
    team = Team()
    seen = Seen.of(databases.Details { name: "Surveys", description: "" })
    batch = Batch { day: february(29), database_ids: [team.surveys], location: "NAS" }
    requests = [
      team.lena.new_call(Server.databases.remove(team.surveys, seen)),
      team.ann.new_call(Server.backups.record(batch)),
    ]
    replies = simulate(only: [], () => tasks.map_index(2, i => requests[i].send()))
    expect replies.count(reply => reply.status() < 300) == 1
    expect replies.all(reply => reply.status() < 500)
  })
}

test "either the zone moves west or today's backup is recorded, when both are tried at once" {
  play(() => {
    team = Team()
    batch = Batch { day: february(29), database_ids: [team.holes], location: "NAS" }
    requests = [
      team.lena.new_call(Server.calendar.set_zone("Pacific/Honolulu")),
      team.ann.new_call(Server.backups.record(batch)),
    ]
    replies = simulate(only: [], () => tasks.map_index(2, i => requests[i].send()))
    has_moved = team.bo.send(Server.calendar.today()) == february(28)
    expect replies.map(reply => reply.status() < 300) == [has_moved, not has_moved]
    expect replies.all(reply => reply.status() < 500)
    expect team.bo.send(Server.databases.summaries()).all(it => it.latest_backup is none)
      == has_moved
  })
}

test "a backup isn't retired over a failure that's recorded at the same moment" {
  play(() => {
    team = Team()
    backup = add_backup(team.ann, team.assays, february(25))
    requests = [
      team.ann.new_call(
        Server.backups.retire(backup, Seen.of(Standing.untested), Seen.of(0), [], "Expired")
      ),
      team.bo.new_call(Server.trials.record(backup, failure)),
    ]
    replies = simulate(only: [], () => tasks.map_index(2, i => requests[i].send()))
    found = backup_in_full(team.lena, backup).backup
    is_retired = replies[0].status() < 300
    expect (replies[1].status() < 300) != is_retired and replies.all(reply => reply.status() < 500)
    expect (found.standing, found.failures) == if is_retired { (:retired, 0) } else { (:failed, 1) }
  })
}

test "a backup isn't retired over a correction that's saved at the same moment" {
  play(() => {
    team = Team()
    id = add_backup(team.ann, team.assays, february(25), "NSA")
    requests = [
      team.lena.new_call(
        Server.backups.retire(id, Seen.of(Standing.untested), Seen.of(0), [], "No such place")
      ),
      team.ann.new_call(Server.backups.correct_place(id, false, [], moving("NSA", "NAS"))),
    ]
    replies = simulate(only: [], () => tasks.map_index(2, i => requests[i].send()))
    found = backup_in_full(team.bo, id).backup
    is_retired = replies[0].status() < 300
    expect (replies[1].status() < 300) != is_retired and replies.all(reply => reply.status() < 500)
    expect (found.standing, found.location)
      == if is_retired { (:retired, "NSA") } else { (:untested, "NAS") }
  })
}

test "either a period is saved or a backup that it would expire is recorded, when both are tried at once" {
  play(() => {
    team = with_nas_and_tape()
    seen = Seen.of(team.lena.send(Server.places.effect_of("nas", 7)))
    batch = Batch { day: february(21), database_ids: [team.holes], location: "NAS" }
    requests = [
      team.lena.new_call(Server.places.set_period("nas", 7, seen)),
      team.ann.new_call(Server.backups.record(batch)),
    ]
    replies = simulate(only: [], () => tasks.map_index(2, i => requests[i].send()))
    has_period = team.bo.send(Server.places.list())[0].period == 7
    expect replies.map(reply => reply.status() < 300) == [has_period, not has_period]
    expect replies.all(reply => reply.status() < 500)
  })
}

test "of two leads who change a period at once, just one succeeds" {
  play(() => {
    team = with_nas_and_tape()
    periods: [Period] = [20, 30]
    leads = [team.lena, signed_in("admin")]
    requests = List.filled_by(2, i => {
      seen = Seen.of(leads[i].send(Server.places.effect_of("nas", periods[i])))
      leads[i].new_call(Server.places.set_period("nas", periods[i], seen))
    })

    replies = simulate(only: [], () => tasks.map_index(2, i => requests[i].send()))
    saved = team.bo.send(Server.places.list())[0].period
    expect replies.map(reply => reply.status() < 300) == periods.map(period => period == saved)
    expect team.bo.send(Server.outlook.of(team.model)).lapse?.last_day
      == february(22 + (saved else panic("one was saved")))
  })
}

test "of two corrections of one backup and a new record, all at once, one place gets one backup" {
  play(() => {
    team = Team()
    id = add_backup(team.ann, team.assays, february(22), "NSA")
    batch = Batch { day: february(22), database_ids: [team.assays], location: "nas" }
    requests = [
      team.ann.new_call(Server.backups.correct_place(id, false, [], moving("NSA", "NAS"))),
      team.lena.new_call(Server.backups.correct_place(id, false, [], moving("NSA", "Tape"))),
      team.bo.new_call(Server.backups.record(batch)),
    ]
    replies = simulate(only: [], () => tasks.map_index(3, i => requests[i].send()))
    found = backup_in_full(team.bo, id)
    is_at_nas = found.backup.location == "NAS"
    expect replies.map(reply => reply.status() < 300) == [is_at_nas, not is_at_nas, not is_at_nas]
    expect replies.all(reply => reply.status() < 500)
    expect found.corrections.map(it => "{it.signature.name}: {it.was}")
      == [if is_at_nas { "ann: NSA" } else { "lena: NSA" }]
  })
}

test "a correction and a period that are saved at once don't expire a backup unannounced" {
  play(() => {
    team = with_a_slip()
    id = find_backup(team.bo, "Assays", 22, "NSA")
    seen = Seen.of(team.lena.send(Server.places.effect_of("nas", 6)))
    requests = [
      team.lena.new_call(Server.places.set_period("nas", 6, seen)),
      team.ann.new_call(Server.backups.correct_place(id, false, [], moving("NSA", "NAS"))),
    ]
    replies = simulate(only: [], () => tasks.map_index(2, i => requests[i].send()))
    backup = backup_in_full(team.bo, id).backup
    has_moved = backup.location == "NAS"
    expect replies.map(reply => reply.status() < 300) == [not has_moved, has_moved]
    expect replies.all(reply => reply.status() < 500) and backup.standing is :proven
  })
}

test "a correction and a retirement that are saved at once don't fail a backup unannounced" {
  play(() => {
    team = with_a_slip()
    id = find_backup(team.bo, "Assays", 22, "NSA")
    tape = add_backup(team.bo, team.assays, february(22), "Tape")
    _ = add_trial(team.bo, tape, :failed)
    correct_place(team.bo, tape, "Old")
    requests = [
      team.bo.new_call(
        Server.backups.retire(tape, Seen.of(Standing.failed), Seen.of(1), [], "Gone")
      ),
      team.ann.new_call(Server.backups.correct_place(id, false, [], moving("NSA", "Tape"))),
    ]
    replies = simulate(only: [], () => tasks.map_index(2, i => requests[i].send()))
    expect replies.count(reply => reply.status() < 300) == 1
    expect replies.count(reply => reply.contains("would now be failed")) == 1
    expect backup_in_full(team.bo, id).backup.standing is :proven
  })
}

test "of two admins who disable or demote each other at once, one is left" {
  play(() => {
    ((ann, ann_id), (bo, bo_id)) = (add_person("ann", :admin), add_person("bo", :admin))
    is_disabling = each(true, false)
    requests = [(ann, bo_id), (bo, ann_id)].map(((admin, other)) => {
      if is_disabling {
        admin.new_call(Server.people.set_disabled(other, true))
      } else {
        admin.new_call(Server.people.set_role(other, :lead))
      }
    })

    replies = simulate(only: [], () => tasks.map_index(2, i => requests[i].send()))
    expect replies.count(reply => reply.status() < 300) == 1
    expect replies.all(reply => reply.status() < 500)
  })
}

test "an invitation that's sent as its sender is disabled or demoted doesn't outlast that" {
  play(() => {
    ((eve, eve_id), admin) = (add_person("eve", :admin), signed_in("admin"))
    requests = [
      eve.new_call(Server.people.invite("Eva", "eva@example.com", :admin)),
      if each(true, false) {
        admin.new_call(Server.people.set_disabled(eve_id, true))
      } else {
        admin.new_call(Server.people.set_role(eve_id, :lead))
      },
    ]
    replies = simulate(only: [], () => tasks.map_index(2, i => requests[i].send()))
    expect replies[0].status() < 500 and replies[1].status() < 300
    expect admin.send(Server.people.list()).map(it => it.name).sorted() == ["Admin", "eve"]
  })
}

test "an invitation is either accepted or withdrawn, if its sender is disabled at that moment" {
  play(() => {
    ((eve, eve_id), admin) = (add_person("eve", :admin), signed_in("admin"))
    code = invite(eve, "Cy")
    requests = [
      anonymous().new_call(Server.reset.set_password(code, "a-password")),
      admin.new_call(Server.people.set_disabled(eve_id, true)),
    ]
    replies = simulate(only: [], () => tasks.map_index(2, i => requests[i].send()))
    expect replies[0].status() < 500 and replies[1].status() < 300
    cy = admin.send(Server.people.list()).first_where(it => it.name == "Cy")
    expect cy?.is_invited == if replies[0].status() < 300 { some(false) } else { none }
  })
}

test "of two people who invite the same name at once, just one succeeds" {
  play(() => {
    ((lena, _), admin) = (add_person("lena", :lead), signed_in("admin"))
    requests = [
      lena.new_call(Server.people.invite("Cy", "cy@example.com", :engineer)),
      admin.new_call(Server.people.invite("Cy", "cyril@example.com", :engineer)),
    ]
    replies = simulate(only: [], () => tasks.map_index(2, i => requests[i].send()))
    expect replies.count(reply => reply.status() < 300) == 1
    expect replies.count(reply => reply.contains("Someone else has that name.")) == 1
    expect admin.send(Server.people.list()).map(it => it.name).sorted() == ["Admin", "Cy", "lena"]
  })
}

test "an engineer is told if the backup is retired while their trial is on its way" with test_tabs {
  play(() => {
    team = Team()
    backup = add_backup(team.ann, team.assays, february(25))
    tab = team.bo.open_tab("/backups/{backup}")
    tab.click("It worked")
    tab.set_network(:late_request(3s))
    tab.click("Record trial")
    team.lena.send(
      Server.backups.retire(backup, Seen.of(Standing.untested), Seen.of(0), [], "Expired")
    )
    wait(10s)
    expect tab.has_text(css("body"), "This backup has been retired, so it takes no more trials.")
    expect team.bo.send(Server.trials.history(backup)).is_empty()
  })
}

test "a trial is recorded once, whatever the network does" with test_tabs {
  play(() => {
    team = Team()
    tab = team.bo.open_tab("/backups/{add_backup(team.ann, team.assays, february(25))}")
    tab.click("It failed")
    tab.type("Notes", "Truncated")
    tab.set_network(each(:lost_request(1), :lost_reply(1), :repeat(5s)))
    tab.click("Record trial")
    wait(45s)
    expect tab.texts(css(".history .notes")) == ["Truncated"]
    expect tab.value("Notes") == "" and not tab.is_checked("It failed")
  })
}

test "the log, and the order of one day's trials, last through restarts" {
  play(() => {
    team = Team()
    team.add_history()
    backup = add_backup(team.ann, team.assays, february(28))
    corrected = add_trial(team.ann, backup, :failed)
    _ = team.ann.send(Server.trials.correct(corrected, Edit.of(failure, success)))
    before = team.bo.send(Server.outlook.all())
    expect before[0].outlook.recovery_day == february(28)
    kill()
    start([])
    expect team.bo.send(Server.outlook.all()) == before

    // This is sent again after a crash, as a page would if the reply were lost.
    same_call = team.bo.with_header("idempotency-key", "k1")
    id = add_trial(same_call, backup, :failed)
    kill()
    start([])
    expect add_trial(same_call, backup, :failed) == id
    expect team.bo.send(Server.trials.history(backup)).map(it => it.corrections.size) == [0, 1]
    expect team.recovery_day() == february(23)
  })
}

test "someone who has left is shut out, and their trials still count, under their name" {
  play(() => {
    (team, (cy, cy_id)) = (Team(), add_person("cy"))
    _ = add_tested(cy, team.holes, 25, :worked)
    backup = add_tested(cy, team.assays, 25, :worked)
    team.lena.send(Server.people.set_disabled(cy_id, true))
    expect add_trial(cy, backup, :failed) fails e and e.kind is :signed_out
    expect team.lena.send(
      Server.people.invite("Somebody else", "cy@example.com", :engineer)
    ) fails _
    expect team.lena.send(Server.people.withdraw(cy_id)) fails _
    expect team.ann.send(Server.trials.history(backup))[0].recorded.name == "cy"
    expect team.recovery_day() == february(25)
  })
}

test "a stranger gets the sign-in form at every address, and can't join" with test_tabs {
  play(() => {
    team = Team()
    backup = add_tested(team.ann, team.assays, 25, :worked)
    tab = anonymous().open_tab("/")
    addresses: [Text] = [
      "/backups",
      "/trials",
      "/databases",
      "/places",
      "/backups/{backup}",
      "/applications/{team.model}",
    ]
    for address in addresses {
      tab.visit(address)
      expect tab.is_visible("Sign in") and not tab.received_text().contains("Assays")
    }

    expect add_trial(anonymous(), backup, :failed) fails e and e.kind is :signed_out
    expect anonymous()
        .send(Server.account.join("Mal", "mal@example.com", "a-password", none)) fails e
      and e.message == "You need an invitation to join."
  })
}
