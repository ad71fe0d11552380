"""What the scripts share: the built server, its database, and the calls that set a scene up.

This has no #! line, so it isn't run as a test.
"""
import collections
import concurrent.futures
import contextlib
import datetime
import json
import os
import subprocess
import sys
import time
import urllib.error
import urllib.request

URL = os.environ["URL"]
ADMIN = "the-admin-token-for-this-script"
MAX_CENTS = 100_000_000

Account = collections.namedtuple("Account", "id token")

# The longest that each route has taken in this scene.
slowest = {}


@contextlib.contextmanager
def running_server():
    """Runs the server for the length of a block, and prints the end of its log if that fails."""
    with open("server.log", "a") as log:
        environment = {**os.environ, "ADMIN_TOKEN": ADMIN}
        server = subprocess.Popen([os.environ["PROGRAM"]], env=environment, stdout=log, stderr=log)
    try:
        wait_until_ready(server)
        yield
    except BaseException:
        with open("server.log") as log:
            print("".join([line for line in log if "audit" not in line][-20:]), file=sys.stderr)
        raise
    finally:
        server.terminate()
        server.wait()


def wait_until_ready(server):
    while server.poll() is None:
        try:
            return urllib.request.urlopen(URL + "/healthz", timeout=5)
        except OSError:
            time.sleep(0.05)
    sys.exit("the server stopped as it started")


def run(*scenes):
    """Gives each scene the tokens of dispatch and payroll, and prints how long it took."""
    with running_server():
        staff = add_account("dispatch").token, add_account("payroll").token
        for scene in scenes:
            began = time.monotonic()
            slowest.clear()
            scene(*staff)
            worst = sorted(slowest.items(), key=lambda pair: -pair[1])[:4]
            print(f"{scene.__name__}: {time.monotonic() - began:.1f} s;", ", ".join(f"{r} {s:.2f} s" for r, s in worst))


def sql(statement):
    command = ["psql", "-XqAt", "-v", "ON_ERROR_STOP=1", "-c", statement, os.environ["DATABASE_URL"]]
    return subprocess.run(command, check=True, stdout=subprocess.PIPE, text=True).stdout.strip()


def call(token, path, body=None, status=None, may_conflict=False):
    """Sends a GET, or a POST if there's a body, and returns the reply's JSON.

    It has to succeed, or get `status` if that's given. With `may_conflict`, a 409 returns None.
    """
    data = None if body is None else json.dumps(body).encode()
    headers = {"authorization": f"Bearer {token}", "content-type": "application/json"}
    began = time.monotonic()
    try:
        reply = urllib.request.urlopen(urllib.request.Request(URL + path, data, headers), timeout=60)
    except urllib.error.HTTPError as refusal:
        reply = refusal
    text = reply.read()
    route = ("GET " if body is None else "POST ") + "".join(c for c in path.split("?")[0] if not c.isdigit())
    slowest[route] = max(slowest.get(route, 0), time.monotonic() - began)
    if may_conflict and reply.status == 409:
        return None
    assert reply.status == status if status else reply.status < 300, (path, reply.status, text)
    return json.loads(text) if text else None


def all_items(token, path):
    items, page = [], {"next": ""}
    while "next" in page:
        page = call(token, f"{path}&after={page['next']}")
        items += page["items"]
    return items


def race(callers, events):
    """Calls each event, which takes no arguments, from that many threads. Returns their results in order."""
    with concurrent.futures.ThreadPoolExecutor(callers) as pool:
        return list(pool.map(lambda event: event(), events))


def now():
    return datetime.datetime.now(datetime.timezone.utc)


def next_monday():
    return (now().date() + datetime.timedelta(days=7 - now().weekday())).isoformat()


def add_account(role):
    account = call(ADMIN, "/accounts", {"name": role, "role": role})["id"]
    return Account(account, call(ADMIN, f"/accounts/{account}/token", {})["token"])


def add_orders(dispatch, name, count):
    return [call(dispatch, "/orders", {"reference": f"{name} {n}"})["id"] for n in range(count)]


def tip(dispatch, order, reference, cents, **expected):
    return call(dispatch, f"/orders/{order}/tips", {"reference": reference, "cents": cents}, **expected)


def route_of(orders, cents, place="x"):
    """Every order's pickup, and then every drop-off."""
    return [
        {"order_id": order, "kind": kind, "place": place, "cents": cents}
        for kind in ("pickup", "dropoff")
        for order in orders
    ]


def offer(dispatch, courier, stops, rate=20, **optional):
    terms = {"courier_id": courier.id, "wait_cents_per_minute": rate, "lost_stop_percent": 50}
    return call(dispatch, "/trips", {**terms, **optional, "stops": stops})["id"]


def revise(dispatch, trip, stops, **expected):
    return call(dispatch, f"/trips/{trip}/offers", {"stops": stops}, **expected)


def accept(courier, trip, version, **expected):
    call(courier.token, f"/trips/{trip}/offers/{version}/accept", {}, **expected)


def start_trip(dispatch, courier, stops, **terms):
    """Offers a trip, which the courier accepts."""
    trip = offer(dispatch, courier, stops, **terms)
    accept(courier, trip, 1)
    return trip


def visit(dispatch, trip, order, action, arrived, left, from_trip=None, **expected):
    times = {"arrived_at": arrived.isoformat(), "left_at": left.isoformat()}
    report = {"order_id": order, "action": action, "from_trip_id": from_trip, **times}
    return call(dispatch, f"/trips/{trip}/visits", report, **expected)


def deliver(dispatch, trip, orders, at):
    """Reports each order's pickup and drop-off, which took no time."""
    for order in orders:
        for action in ("picked_up", "dropped_off"):
            visit(dispatch, trip, order, action, at, at)


def pay(payroll, courier, cents):
    """Checks what the courier is due by adding up every page of their items, and pays it."""
    week = next_monday()
    path = f"/statements/{week}/items?courier_id={courier.id}"
    due = sum(-item["cents"] if item["kind"] == "approved_overpayment" else item["cents"] for item in all_items(payroll, path))
    assert due == cents, (due, cents)
    call(payroll, f"/statements/{week}")
    call(payroll, "/payments", {"courier_id": courier.id, "week": week, "cents": cents, "reference": "all"})
    assert call(payroll, path)["items"] == []
