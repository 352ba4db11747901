#!/usr/bin/env python3
"""Gives the built server five years of nightly backups, and checks its answers and their speed."""
import datetime, http.client, json, os, subprocess, time, uuid

PORT = int(os.environ["PORT"])
DAYS, DATABASES, APPLICATIONS = 5 * 365, 12, 8
MAX_SECONDS = 5  # An answer takes well under a second. This leaves room for a busy machine.
cookie = ""


def call(path, **arguments):
    global cookie
    headers = {
        "content-type": "application/json",
        "cookie": cookie,
        "origin": f"http://127.0.0.1:{PORT}",
        "idempotency-key": str(uuid.uuid4()),
    }
    connection.request("POST", f"/_calls/{path}", json.dumps(arguments), headers)
    reply = connection.getresponse()
    body = reply.read()
    assert reply.status == 200, (path, reply.status, body)
    cookie = (reply.getheader("set-cookie") or cookie).split(";")[0]
    return json.loads(body)


def timed(path, **arguments):
    start = time.monotonic()
    result = call(path, **arguments)
    seconds = time.monotonic() - start
    print(f"{path}: {seconds * 1000:.0f} ms")
    assert seconds < MAX_SECONDS, path
    return result


def connect():
    for _ in range(300):
        try:
            opened = http.client.HTTPConnection("127.0.0.1", PORT, timeout=60)
            opened.connect()
            return opened
        except ConnectionRefusedError:
            time.sleep(0.1)
    raise SystemExit("the server didn't start")


def fill(today):
    """Every 30th day's backups are proven, the latest of them 10 days ago. Returns a backup's id."""
    ids = [
        call("databases/add", details={"name": f"Database {i}", "description": ""})
        for i in range(DATABASES)
    ]
    for i in range(APPLICATIONS):
        details = {"name": f"App {i}", "description": "", "needs": ids[i : i + 5], "target_days": 7}
        call("applications/add", details=details)
    for back in reversed(range(DAYS)):
        day = str(today - datetime.timedelta(back))
        backups = call("backups/record", batch={"day": day, "database_ids": ids, "location": "NAS"})
        for backup in backups if back % 30 == 10 else []:
            report = {"outcome": "worked", "tried_on": day, "notes": ""}
            call("trials/record", backup_id=backup, report=report)
    return backups[5]


settings = {"ADMIN_EMAIL": "admin@example.com", "ADMIN_PASSWORD": "a-long-password"}
server = subprocess.Popen([os.environ["PROGRAM"]], env=os.environ | settings, stderr=subprocess.DEVNULL)
try:
    connection = connect()
    call("account/sign_in", email=settings["ADMIN_EMAIL"], password=settings["ADMIN_PASSWORD"])
    today = datetime.date.fromisoformat(call("calendar/today"))
    backup = fill(today)

    outlooks = [named["outlook"] for named in timed("outlook/all")]
    expected = (str(today - datetime.timedelta(10)), 10)
    assert [(it["recovery_day"], len(it["chances"])) for it in outlooks] == [expected] * APPLICATIONS
    assert len(timed("day_log/strips")) == APPLICATIONS
    assert len(timed("databases/summaries")) == DATABASES
    assert {it["part"] for it in timed("bearing/of", backup_id=backup)} == {"could_improve"}
    assert timed("backups/list", query={"search": "nas"})["total"] == DAYS * DATABASES
    assert timed("trial_log/list", query={})["total"] == len(range(10, DAYS, 30)) * DATABASES
finally:
    server.terminate()
    server.wait()
