#!/usr/bin/env python3
"""Gives the built server five years of nightly backups, and checks its answers and their speed."""
import datetime
from served import call, running, timed

DAYS, DATABASES, APPLICATIONS = 5 * 365, 12, 8


def fill(today):
    """Every 30th day's backups are proven, the latest of them 10 days ago. Returns a backup's id."""
    ids = [
        call("databases/add", details={"name": f"Database {i}", "description": ""})
        for i in range(DATABASES)
    ]
    for i in range(APPLICATIONS):
        details = {"name": f"App {i}", "description": "", "needs": ids[i : i + 5], "target_days": 7}
        call("applications/add", details=details)
    for back in reversed(range(DAYS)):
        day = str(today - datetime.timedelta(back))
        backups = call("backups/record", batch={"day": day, "database_ids": ids, "location": "NAS"})
        for backup in backups if back % 30 == 10 else []:
            report = {"outcome": "worked", "tried_on": day, "notes": ""}
            call("trials/record", backup_id=backup, report=report)
    return backups[5]


def largest_queries():
    """Makes each part of a table's query about as large as is allowed, and says if every row fits."""
    yield {"search": " ".join("," * count for count in range(1, 1_900))}, True
    yield {"search": " ".join(f"word{i}" for i in range(150_000))}, False
    yield {"search": "é" * 300_000}, False
    yield {"search": " ".join("," * (90_000 + i) + "x" for i in range(20))}, False
    yield {"search": "Database 1, " + "x-x-x " * 300_000}, False
    yield {"search": "\ufdfa" * 300_000}, False
    for field in ["database", "standing", "outcome"]:
        yield {"filter": ",".join(f"{field}:{i}" for i in range(3_600))}, field == "outcome"
    yield {"sort": ",".join(f"field{i}" for i in range(5_000))}, True
    yield {"page": 2**62, "page_size": 2**62}, True


with running() as today:
    backup = fill(today)

    outlooks = [named["outlook"] for named in timed("outlook/all")]
    expected = (str(today - datetime.timedelta(10)), 10)
    assert [(it["recovery_day"], len(it["chances"])) for it in outlooks] == [expected] * APPLICATIONS
    assert len(timed("day_log/strips")) == APPLICATIONS
    assert len(timed("databases/summaries")) == DATABASES
    assert {it["part"] for it in timed("bearing/of", backup_id=backup)} == {"could_improve"}
    assert timed("backups/list", query={"search": "nas"})["total"] == DAYS * DATABASES
    assert timed("trial_log/list", query={})["total"] == len(range(10, DAYS, 30)) * DATABASES

    tried = today - datetime.timedelta(10)
    name = {"search": f"Database 0, {tried:%b} {tried.day}, {tried.year}"}
    assert timed("backups/list", query=name)["total"] == 1
    assert timed("trial_log/list", query=name)["total"] == 1

    for query, finds_all in largest_queries():
        assert timed("backups/list", query=query)["total"] == DAYS * DATABASES * finds_all
        timed("trial_log/list", query=query)

    for query in [{"filter": "database:1," * 100_000}, {"sort": "day," * 100_000}]:
        for path in ["backups/list", "trial_log/list"]:
            assert timed(path, status=400, query=query)["message"] == "That's too many filters."

    # A thousand databases can all be ticked.
    ids = [it["id"] for it in call("databases/list")] + [f"{i:032}" for i in range(1_000)]
    ticked = ",".join(f"database:{id}" for id in ids)
    assert timed("backups/list", query={"filter": ticked})["total"] == DAYS * DATABASES

    # The longest period rewrites every backup. After the other, only one proven day is left.
    assert [it["name"] for it in timed("places/list")] == ["NAS"]
    for period, expiring in [(36_500, 0), (30, (DAYS - 31) * DATABASES)]:
        effect = timed("places/effect_of", place_id="nas", period=period)
        assert (effect["expiring"], effect["moves"]) == (expiring, [])
        timed("places/set_period", place_id="nas", period=period, seen=effect)
        lapses = [named["outlook"]["lapse"] for named in timed("outlook/all")]
        last_day = str(today + datetime.timedelta(period - 10))
        assert lapses == [{"last_day": last_day}] * APPLICATIONS  # with no day to fall back to

    timed("calendar/set_zone", zone="Pacific/Kiritimati")
