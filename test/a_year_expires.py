#!/usr/bin/env python3
"""Gives a period to a NAS that has a year of nightly backups of twelve databases."""
import datetime, time
from served import call, running, timed

DAYS, DATABASES, PROVEN_DAYS_AGO, PERIOD = 365, 12, 40, 30


def ago(days):
    return str(today - datetime.timedelta(days))


with running() as today:
    ids = [
        call("databases/add", details={"name": f"Database {i}", "description": ""})
        for i in range(DATABASES)
    ]
    details = {"name": "Resource model", "description": "", "needs": ids[:2], "target_days": 30}
    model = call("applications/add", details=details)
    for back in reversed(range(DAYS)):
        day = ago(back)
        backups = call("backups/record", batch={"day": day, "database_ids": ids, "location": "NAS"})
        for backup in backups if back == PROVEN_DAYS_AGO else []:
            report = {"outcome": "worked", "tried_on": day, "notes": ""}
            call("trials/record", backup_id=backup, report=report)

    effect = timed("places/effect_of", place_id="nas", period=PERIOD)
    assert effect["expiring"] == 4_008
    moves = [(it["application"], it["before"], it.get("after")) for it in effect["moves"]]
    assert moves == [("Resource model", ago(PROVEN_DAYS_AGO), None)]

    start = time.monotonic()
    timed("places/set_period", place_id="nas", period=PERIOD, seen=effect)
    assert time.monotonic() - start < 2
    assert timed("backups/list", query={"filter": "standing:expired"})["total"] == 4_008

    # Trials could prove 31 days. The latest 30 are listed, and the other is in the day-by-day log.
    outlook = timed("outlook/of", application_id=model)
    assert outlook.get("recovery_day") is None
    assert [it["day"] for it in outlook["chances"]] == [ago(back) for back in range(30)]
    assert outlook["earlier_chances"] == 1
    days = call("day_log/of", application_id=model, until=ago(PERIOD))["days"]
    assert [it["verdict"] for it in days[:2]] == ["untested", "incomplete"]
