#!/usr/bin/env python3
"""Runs the built server on the largest trip that it allows, and then under many callers at once."""
import concurrent.futures
import datetime
import json
import os
import random
import subprocess
import sys
import time
import urllib.error
import urllib.request

URL = os.environ["URL"]
ADMIN = "the-admin-token-for-this-script"
MAX_CENTS = 100_000_000
slowest = {}


def call(token, path, body=None, status=None, may_conflict=False):
    """Sends a GET, or a POST if there's a body, and returns the reply's JSON."""
    data = None if body is None else json.dumps(body).encode()
    headers = {"authorization": f"Bearer {token}", "content-type": "application/json"}
    began = time.monotonic()
    try:
        reply = urllib.request.urlopen(urllib.request.Request(URL + path, data, headers), timeout=60)
    except urllib.error.HTTPError as refusal:
        reply = refusal
    text = reply.read()
    route = ("GET " if body is None else "POST ") + "".join(c for c in path.split("?")[0] if not c.isdigit())
    slowest[route] = max(slowest.get(route, 0), time.monotonic() - began)
    if may_conflict and reply.status == 409:
        return None
    assert reply.status == status if status else reply.status < 300, (path, reply.status, text)
    return json.loads(text) if text else None


def add_account(role):
    account = call(ADMIN, "/accounts", {"name": role, "role": role})["id"]
    return account, call(ADMIN, f"/accounts/{account}/token", {})["token"]


def now():
    return datetime.datetime.now(datetime.timezone.utc)


def route_of(orders, place, cents):
    return [
        {"order_id": order, "kind": kind, "place": place, "cents": cents}
        for kind in ("pickup", "dropoff")
        for order in orders
    ]


def offer(dispatch, courier, stops, rate, **optional):
    terms = {"courier_id": courier, "wait_cents_per_minute": rate, "lost_stop_percent": 50}
    return call(dispatch, "/trips", {**terms, **optional, "stops": stops})["id"]


def visit(dispatch, trip, order, action, arrived, left):
    times = {"arrived_at": arrived.isoformat(), "left_at": left.isoformat()}
    call(dispatch, f"/trips/{trip}/visits", {"order_id": order, "action": action, **times})


def all_items(token, path):
    items, page = [], {"next": ""}
    while "next" in page:
        page = call(token, f"{path}&after={page['next']}")
        items += page["items"]
    return items


def next_monday():
    return (now().date() + datetime.timedelta(days=7 - now().weekday())).isoformat()


def pay(payroll, courier, cents):
    """Checks what the courier is due by adding up every page of their items, and pays it."""
    week = next_monday()
    path = f"/statements/{week}/items?courier_id={courier}"
    due = sum(-item["cents"] if item["kind"] == "approved_overpayment" else item["cents"] for item in all_items(payroll, path))
    assert due == cents, (due, cents)
    call(payroll, f"/statements/{week}")
    call(payroll, "/payments", {"courier_id": courier, "week": week, "cents": cents, "reference": "all"})
    assert call(payroll, path)["items"] == []


def largest_trip(dispatch, payroll):
    """100 stops, in 100 versions that each raise the pay, with a day's wait for every order."""
    courier, token = add_account("courier")
    orders = [call(dispatch, "/orders", {"reference": f"large {n}"})["id"] for n in range(51)]
    spare, place = orders.pop(), "\U0001f35c" * 200
    trip = offer(dispatch, courier, route_of(orders, place, MAX_CENTS - 99), 10_000)
    call(token, f"/trips/{trip}/offers/1/accept", {})
    refusal = call(dispatch, f"/trips/{trip}/offers", {"stops": route_of([spare], "x", 1)}, 409)
    assert refusal["code"] == "too_many_stops"

    for n in range(100):
        call(dispatch, f"/orders/{orders[0]}/tips", {"reference": str(n), "cents": MAX_CENTS})
    refusal = call(dispatch, f"/orders/{orders[0]}/tips", {"reference": "more", "cents": 1}, 409)
    assert refusal["code"] == "too_many_tips"

    left = now()
    for order in orders:
        visit(dispatch, trip, order, "picked_up", left - datetime.timedelta(days=1), left)
        visit(dispatch, trip, order, "dropped_off", left, left)

    for version in range(2, 101):
        stops = route_of(orders, place, MAX_CENTS - 100 + version)
        call(dispatch, f"/trips/{trip}/offers", {"stops": stops})
        if version % 10 == 0:
            call(token, f"/trips/{trip}/offers/{version}/accept", {})
    assert call(dispatch, f"/trips/{trip}/offers", {"stops": []}, 409)["code"] == "too_many_versions"

    assert len(call(token, f"/trips/{trip}")["stops"]) == 100
    assert call(token, f"/trips/{trip}/offers/100")["promised_cents"] == 100 * MAX_CENTS
    pay(payroll, courier, 200 * MAX_CENTS + 24 * 60 * 10_000)


def withdrawn_typos(dispatch, payroll):
    """100 stops are mistyped in 99 versions, and only reported once the last has been accepted."""
    courier, token = add_account("courier")
    orders = [call(dispatch, "/orders", {"reference": f"typo {n}"})["id"] for n in range(50)]
    at = now() - datetime.timedelta(minutes=1)
    trip = offer(dispatch, courier, route_of(orders, "x", MAX_CENTS), 20)
    for version in range(2, 101):
        stops = route_of(orders, "x", 300 if version == 100 else MAX_CENTS)
        call(dispatch, f"/trips/{trip}/offers", {"stops": stops})
    call(token, f"/trips/{trip}/offers/100/accept", {})
    for order in orders:
        for action in ("picked_up", "dropped_off"):
            visit(dispatch, trip, order, action, at, at)
    pay(payroll, courier, 100 * 300)


def late_carriers(dispatch, payroll):
    """100 couriers carry an order with 100 tips, and are reported last to first.

    Each first accepts three trips for it at once, and has to get just one.
    """
    order = call(dispatch, "/orders", {"reference": "relay"})["id"]
    for n in range(100):
        call(dispatch, f"/orders/{order}/tips", {"reference": str(n), "cents": 1001})

    carriers = []
    with concurrent.futures.ThreadPoolExecutor(3) as pool:
        for _ in range(100):
            courier, token = add_account("courier")
            trips = [offer(dispatch, courier, route_of([order], "x", 400), 20) for _ in range(3)]
            list(pool.map(lambda trip: call(token, f"/trips/{trip}/offers/1/accept", {}, may_conflict=True), trips))
            [accepted] = [trip["id"] for trip in call(token, "/trips")["items"] if "accepted_at" in trip]
            carriers.append((courier, accepted))

    time.sleep(0.2)  # So that every pickup is dated after the acceptances.
    delivered = now()
    for n, (courier, trip) in enumerate(carriers):
        at = delivered - datetime.timedelta(milliseconds=n)
        visit(dispatch, trip, order, "picked_up", at, at)
        if n == 0:
            visit(dispatch, trip, order, "dropped_off", at, at)
        # Each is the first of the carriers who are known by then, so their share is rounded up.
        pay(payroll, courier, (200 if n else 400) + 400 + 100 * -(-1001 // (n + 1)))


def busy_evening(dispatch, payroll):
    """100 couriers each make 3 trips, all at once."""

    def shift(_):
        courier, token = add_account("courier")
        for n in range(3):
            order = call(dispatch, "/orders", {"reference": f"{courier} {n}"})["id"]
            trip = offer(dispatch, courier, route_of([order], "Elm Street", 400), 20)
            call(token, f"/trips/{trip}/offers/1/accept", {})
            call(dispatch, f"/orders/{order}/tips", {"reference": "tip", "cents": 150})
            at = now()
            visit(dispatch, trip, order, "picked_up", at, at)
            visit(dispatch, trip, order, "dropped_off", at, at)
        pay(payroll, courier, 3 * 950)

    with concurrent.futures.ThreadPoolExecutor(100) as pool:
        list(pool.map(shift, range(100)))


def scramble(dispatch, payroll):
    """Every kind of event races on two orders that three trips share. None may break a rule."""
    couriers = [add_account("courier") for _ in range(3)]
    rng = random.Random(1)
    for n in range(20):
        orders = [call(dispatch, "/orders", {"reference": f"shared {n} {i}"})["id"] for i in range(2)]
        trips = [offer(dispatch, courier, route_of(orders, "x", 400), 20) for courier, _ in couriers]
        left = now()
        times = {"arrived_at": (left - datetime.timedelta(minutes=n)).isoformat(), "left_at": left.isoformat()}
        events = []
        for trip, (_, token) in zip(trips, couriers):
            call(token, f"/trips/{trip}/offers/1/accept", {})
            call(dispatch, f"/trips/{trip}/offers", {"stops": route_of(orders, "x", rng.randrange(800))})
            events.append((dispatch, f"/trips/{trip}/offers", {"stops": route_of(orders[::-1], "x", rng.randrange(800))}))
            events.append((token, f"/trips/{trip}/offers/2/accept", {}))
            for order in orders:
                # In every other round, the pickups' times differ, so some are reported late.
                ended = left - datetime.timedelta(seconds=n % 2 * rng.randrange(3))
                for giver in [None, *trips]:
                    report = {"order_id": order, "action": "picked_up", "from_trip_id": giver, **times}
                    report["left_at"] = ended.isoformat()
                    events.append((dispatch, f"/trips/{trip}/visits", report))
                events.append((dispatch, f"/trips/{trip}/visits", {"order_id": order, "action": "dropped_off", **times}))
        for order in orders:
            tip = call(dispatch, f"/orders/{order}/tips", {"reference": "first", "cents": 101})["id"]
            events.append((payroll, f"/tips/{tip}/refund", {}))
            events.append((dispatch, f"/orders/{order}/tips", {"reference": "second", "cents": 70}))
            events.append((dispatch, f"/orders/{order}/cancel", {}))

        rng.shuffle(events)
        with concurrent.futures.ThreadPoolExecutor(8) as pool:
            list(pool.map(lambda event: call(*event, may_conflict=True), events))

        # Each order has ended, so no stop is open, and each carrier has a share of both tips.
        for trip in trips:
            stops = call(dispatch, f"/trips/{trip}")["stops"]
            assert all(stop["settlement"]["status"] != "promised" for stop in stops), stops
            carried = [stop["order_id"] for stop in stops if stop["kind"] == "pickup" and "left_at" in stop]
            lines = call(payroll, f"/lines?trip_id={trip}")["items"]
            assert sorted(line["order_id"] for line in lines if "tip_id" in line) == sorted(carried * 2), lines


def wait_until_ready(server):
    while server.poll() is None:
        try:
            return urllib.request.urlopen(URL + "/healthz", timeout=5)
        except OSError:
            time.sleep(0.1)
    sys.exit("the server stopped as it started")


def run(*scenes):
    with open("server.log", "w") as log:
        environment = {**os.environ, "ADMIN_TOKEN": ADMIN}
        server = subprocess.Popen([os.environ["PROGRAM"]], env=environment, stdout=log, stderr=log)
    try:
        wait_until_ready(server)
        staff = add_account("dispatch")[1], add_account("payroll")[1]
        for scene in scenes:
            began = time.monotonic()
            slowest.clear()
            scene(*staff)
            worst = sorted(slowest.items(), key=lambda pair: -pair[1])[:4]
            print(f"{scene.__name__}: {time.monotonic() - began:.1f} s;", ", ".join(f"{r} {s:.2f} s" for r, s in worst))
    except BaseException:
        with open("server.log") as log:
            print("".join([line for line in log if "audit" not in line][-20:]), file=sys.stderr)
        raise
    finally:
        server.terminate()
        server.wait()


if __name__ == "__main__":
    run(busy_evening, scramble, largest_trip, withdrawn_typos, late_carriers)
