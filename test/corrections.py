#!/usr/bin/env python3
"""Runs the built server on corrections that race, and on the most that a trip can have."""
import concurrent.futures
import datetime
import random

from largest import add_account, all_items, call, next_monday, now, offer, pay, route_of, run, visit


def correction(stop, arrived, left, reason="Mistyped."):
    return {"stop_id": stop, "arrived_at": arrived.isoformat(), "left_at": left.isoformat(), "reason": reason}


def most_corrections(dispatch, payroll):
    """100 pickups wait through the same day, and each is corrected 20 times, with the longest reason.

    The first correction leaves it 10 minutes of its own, and each of the others takes 30 s away.
    """
    courier, token = add_account("courier")
    orders = [call(dispatch, "/orders", {"reference": f"corrected {n}"})["id"] for n in range(100)]
    trip = offer(dispatch, courier, route_of(orders, "x", 300)[:100], 10_000)
    call(token, f"/trips/{trip}/offers/1/accept", {})
    left, step, text = now(), datetime.timedelta(seconds=30), "\U0001f35c" * 4000
    for order in orders:
        visit(dispatch, trip, order, "picked_up", left - datetime.timedelta(days=1), left)

    stops = [stop["id"] for stop in call(token, f"/trips/{trip}")["stops"]]
    for steps in range(20, 0, -1):
        for n, stop in enumerate(stops):
            ended = left - n * 20 * step
            call(dispatch, f"/trips/{trip}/corrections", correction(stop, ended - steps * step, ended, text))
    assert [len(stop["corrections"]) for stop in call(token, f"/trips/{trip}")["stops"]] == [20] * 100

    overpayments = all_items(token, "/overpayments?limit=100")
    assert len(overpayments) == 1 + 19 * 100
    for overpayment in overpayments:
        call(payroll, f"/overpayments/{overpayment['id']}/decision", {"status": "approved", "note": text})
    pay(payroll, courier, 100 * (300 + 5000))


def racing_corrections(dispatch, payroll):
    """A courier's reports, corrections, decisions and payments race. Their pay still has to add up."""
    courier, token = add_account("courier")
    rng, week, left = random.Random(1), next_monday(), now().replace(microsecond=0)
    stops = []

    def random_wait():
        ended = left - datetime.timedelta(seconds=rng.randrange(600))
        return ended - datetime.timedelta(seconds=rng.randrange(100)), ended

    def try_to_pay(reference):
        page = call(payroll, f"/statements/{week}?limit=100")["couriers"]["items"]
        due = sum(one["totals"]["due_cents"] for one in page if one["courier_id"] == courier)
        payment = {"courier_id": courier, "week": week, "cents": due, "reference": reference}
        call(payroll, "/payments", payment, may_conflict=True)

    for n in range(15):
        events = [(try_to_pay, f"{n} {i}") for i in range(3)]
        for trip, stop in rng.choices(stops, k=6) if stops else []:
            events.append((call, dispatch, f"/trips/{trip}/corrections", correction(stop, *random_wait()), None, True))
        for overpayment in call(token, "/overpayments?limit=100")["items"][-6:]:
            decision = {"status": rng.choice(["approved", "approved", "waived"]), "note": "Checked."}
            events.append((call, payroll, f"/overpayments/{overpayment['id']}/decision", decision, None, True))
        for i in range(2):
            order = call(dispatch, "/orders", {"reference": f"racing {n} {i}"})["id"]
            trip = offer(dispatch, courier, route_of([order], "x", 300)[:1], 20)
            call(token, f"/trips/{trip}/offers/1/accept", {})
            stops.append((trip, call(token, f"/trips/{trip}")["stops"][0]["id"]))
            events.append((visit, dispatch, trip, order, "picked_up", *random_wait()))

        rng.shuffle(events)
        with concurrent.futures.ThreadPoolExecutor(8) as pool:
            list(pool.map(lambda event: event[0](*event[1:]), events))

    # With no time left in any wait, even a cent of rounding would show.
    for trip, stop in stops:
        call(dispatch, f"/trips/{trip}/corrections", correction(stop, left, left), may_conflict=True)
    lines, overpayments = all_items(token, "/lines?"), all_items(token, "/overpayments?")
    assert sum(line["cents"] for line in lines if line["kind"] == "waiting") == sum(one["cents"] for one in overpayments)
    for one in overpayments:
        recovered = -sum(line["cents"] for line in lines if line.get("overpayment_id") == one["id"])
        assert recovered == one["recovered_cents"] <= one["cents"] and (one["notes"] or not recovered), one


run(racing_corrections, most_corrections)
