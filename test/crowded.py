#!/usr/bin/env python3
"""Piles up rows in each way that an engineer can, and checks that every screen still opens.

Each pile is large enough that work which grows with its square takes too long.
"""
from served import call, running, timed

DATABASES, PLACES, RECORDS, TRIALS = 12, 500, 2_000, 8_000


def record(database_ids, location):
    return call("backups/record", batch={"day": day, "database_ids": database_ids, "location": location})


def fail(backup):
    call("trials/record", backup_id=backup, report={"outcome": "failed", "tried_on": day, "notes": ""})


def retire(backup, standing):
    call("backups/retire", id=backup, seen=standing, seen_corrections=0, may_fail=[], reason="Expired")


# Each of these returns a backup from its pile, and how many failures that has on record.


def trials_of_one_backup():
    [backup] = record(ids[:1], "NAS")
    for _ in range(TRIALS):
        fail(backup)
    return backup, TRIALS


def records_of_one_backup():
    for _ in range(RECORDS):
        [backup] = record(ids[1:2], "NAS")
        fail(backup)
        retire(backup, "failed")
    return record(ids[1:2], "NAS")[0], RECORDS


def copies_from_one_day():
    for place in range(PLACES):
        kept, gone = record(ids, f"Tape {place}"), record(ids, f"Old tape {place}")
        fail(kept[0])
        for backup in gone:
            retire(backup, "untested")
    return kept[0], 1


def correct_place_to_the_limit(backup):
    """Each correction links the pile's failures to another place, with the longest name."""
    was = call("backups/one", id=backup)["backup"]["location"]
    for i in range(20):
        to = {"location": f"{backup} {i}".ljust(200, "\ufdfa")}
        assert timed("backups/would_expire", id=backup, to=to) is False
        assert timed("backups/failing_if_corrected", id=backup, to=to) == []
        change = {"was": {"location": was}, "now": to}
        was = timed("backups/correct_place", id=backup, may_expire=False, may_fail=[], change=change)["location"]


def retire_onto_copies(backup):
    """A new copy at each place that it has had inherits all of its failures."""
    found = call("backups/one", id=backup)
    database_id = ids[int(found["backup"]["database"].split()[1])]
    copies = [record([database_id], it["was"])[0] for it in found["corrections"]]
    turning = [it for it in copies if call("backups/one", id=it)["backup"]["standing"] != "failed"]
    failing = timed("backups/failing_if_retired", id=backup, reason="Gone")
    assert [it["id"] for it in failing] == turning
    timed("backups/retire", id=backup, seen="failed", seen_corrections=20, may_fail=failing, reason="Gone")


def read_everything(backup, failures):
    assert timed("backups/one", id=backup)["backup"]["failures"] == failures
    assert len(timed("trials/history", backup_id=backup)) == failures
    timed("bearing/of", backup_id=backup)
    timed("outlook/of", application_id=application)
    timed("day_log/of", application_id=application, until=None)
    for path in ["outlook/all", "day_log/strips", "databases/summaries", "backups/recent_locations"]:
        timed(path)
    timed("places/list")
    effect = timed("places/effect_of", place_id="nas", period=30)
    timed("places/set_period", place_id="nas", period=30, seen=effect)
    timed("backups/list", query={"filter": "standing:failed", "page_size": 1_000})
    timed("trial_log/list", query={"page_size": 1_000})


with running() as today:
    day = str(today)
    ids = [
        call("databases/add", details={"name": f"Database {i}", "description": ""})
        for i in range(DATABASES)
    ]
    details = {"name": "App", "description": "", "needs": ids, "target_days": 7}
    application = call("applications/add", details=details)
    piled = []
    for pile in [trials_of_one_backup, records_of_one_backup, copies_from_one_day]:
        print(pile.__name__)
        backup, failures = pile()
        read_everything(backup, failures)
        correct_place_to_the_limit(backup)
        read_everything(backup, failures)
        piled.append(backup)
    for backup in piled:
        retire_onto_copies(backup)
