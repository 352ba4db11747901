"""Starts the built server and calls it as the admin, for the scripts beside this file."""
import contextlib, datetime, http.client, json, os, subprocess, time, uuid

PORT = int(os.environ["PORT"])
MAX_SECONDS = 5  # An answer takes well under a second. This leaves room for a busy machine.
connection, cookie = None, ""


def call(path, status=200, **arguments):
    global cookie
    headers = {
        "content-type": "application/json",
        "cookie": cookie,
        "origin": f"http://127.0.0.1:{PORT}",
        "idempotency-key": str(uuid.uuid4()),
    }
    connection.request("POST", f"/_calls/{path}", json.dumps(arguments), headers)
    reply = connection.getresponse()
    body = reply.read()
    assert reply.status == status, (path, reply.status, body)
    cookie = (reply.getheader("set-cookie") or cookie).split(";")[0]
    return json.loads(body)


def timed(path, **arguments):
    start = time.monotonic()
    result = call(path, **arguments)
    seconds = time.monotonic() - start
    print(f"{path}: {seconds * 1000:.0f} ms")
    assert seconds < MAX_SECONDS, path
    return result


def connect():
    for _ in range(300):
        try:
            opened = http.client.HTTPConnection("127.0.0.1", PORT, timeout=60)
            opened.connect()
            return opened
        except ConnectionRefusedError:
            time.sleep(0.1)
    raise SystemExit("the server didn't start")


@contextlib.contextmanager
def running():
    """Gives today's date."""
    global connection
    settings = {"ADMIN_EMAIL": "admin@example.com", "ADMIN_PASSWORD": "a-long-password"}
    program = os.environ["PROGRAM"]
    server = subprocess.Popen([program], env=os.environ | settings, stderr=subprocess.DEVNULL)
    try:
        connection = connect()
        call("account/sign_in", email=settings["ADMIN_EMAIL"], password=settings["ADMIN_PASSWORD"])
        yield datetime.date.fromisoformat(call("calendar/today"))
    finally:
        server.terminate()
        server.wait()
