#!/usr/bin/env python3
"""Piles rows onto one backup and one day, and checks that the screens still open."""
from served import call, running, timed

DATABASES, PLACES, TRIALS = 12, 500, 8_000

with running() as today:
    day = str(today)
    ids = [
        call("databases/add", details={"name": f"Database {i}", "description": ""})
        for i in range(DATABASES)
    ]
    call("applications/add", details={"name": "App", "description": "", "needs": ids, "target_days": 7})

    [backup] = call("backups/record", batch={"day": day, "database_ids": ids[:1], "location": "NAS"})
    for _ in range(TRIALS):
        call("trials/record", backup_id=backup, report={"outcome": "failed", "tried_on": day, "notes": ""})
    assert timed("trial_log/list", query={})["total"] == TRIALS

    for place in range(PLACES):
        backups = call("backups/record", batch={"day": day, "database_ids": ids, "location": f"Tape {place}"})
        for id in backups if place % 2 else []:
            call("backups/retire", id=id, seen="untested", reason="Expired")
    assert len(timed("outlook/all")) == 1
