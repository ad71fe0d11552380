#!/usr/bin/env python3
"""Runs the built server on corrections that race, and on the most that a trip can have."""
import datetime
import random
from functools import partial

from harness import add_account, add_orders, all_items, call, next_monday, now, pay, race, route_of, run, start_trip, visit


def correct(dispatch, trip, stop, arrived, left, reason="Mistyped.", **expected):
    correction = {"stop_id": stop, "arrived_at": arrived.isoformat(), "left_at": left.isoformat(), "reason": reason}
    call(dispatch, f"/trips/{trip}/corrections", correction, **expected)


def decide(payroll, overpayment, status, note, **expected):
    call(payroll, f"/overpayments/{overpayment['id']}/decision", {"status": status, "note": note}, **expected)


def most_corrections(dispatch, payroll):
    """100 pickups wait through the same day, and each is corrected 20 times, with the longest reason.

    The first correction leaves it 10 minutes of its own, and each of the others takes 30 s away.
    """
    courier = add_account("courier")
    orders = add_orders(dispatch, "corrected", 100)
    trip = start_trip(dispatch, courier, route_of(orders, 300)[:100], rate=10_000)
    left, step, text = now(), datetime.timedelta(seconds=30), "\U0001f35c" * 4000
    for order in orders:
        visit(dispatch, trip, order, "picked_up", left - datetime.timedelta(days=1), left)

    stops = [stop["id"] for stop in call(courier.token, f"/trips/{trip}")["stops"]]
    for steps in range(20, 0, -1):
        for n, stop in enumerate(stops):
            ended = left - n * 20 * step
            correct(dispatch, trip, stop, ended - steps * step, ended, text)
    assert [len(stop["corrections"]) for stop in call(courier.token, f"/trips/{trip}")["stops"]] == [20] * 100

    overpayments = all_items(courier.token, "/overpayments?limit=100")
    assert len(overpayments) == 1 + 19 * 100
    for overpayment in overpayments:
        decide(payroll, overpayment, "approved", text)
    pay(payroll, courier, 100 * (300 + 5000))


def racing_corrections(dispatch, payroll):
    """A courier's reports, corrections, decisions and payments race. Their pay still has to add up."""
    courier = add_account("courier")
    rng, week, left = random.Random(1), next_monday(), now().replace(microsecond=0)
    stops = []

    def random_wait():
        ended = left - datetime.timedelta(seconds=rng.randrange(600))
        return ended - datetime.timedelta(seconds=rng.randrange(100)), ended

    def try_to_pay(reference):
        page = call(payroll, f"/statements/{week}?limit=100")["couriers"]["items"]
        due = sum(one["totals"]["due_cents"] for one in page if one["courier_id"] == courier.id)
        payment = {"courier_id": courier.id, "week": week, "cents": due, "reference": reference}
        call(payroll, "/payments", payment, may_conflict=True)

    for n in range(15):
        events = [partial(try_to_pay, f"{n} {i}") for i in range(3)]
        for trip, stop in rng.choices(stops, k=6) if stops else []:
            events.append(partial(correct, dispatch, trip, stop, *random_wait(), may_conflict=True))
        for overpayment in call(courier.token, "/overpayments?limit=100")["items"][-6:]:
            status = rng.choice(["approved", "approved", "waived"])
            events.append(partial(decide, payroll, overpayment, status, "Checked.", may_conflict=True))
        for order in add_orders(dispatch, f"racing {n}", 2):
            trip = start_trip(dispatch, courier, route_of([order], 300)[:1])
            stops.append((trip, call(courier.token, f"/trips/{trip}")["stops"][0]["id"]))
            events.append(partial(visit, dispatch, trip, order, "picked_up", *random_wait()))

        rng.shuffle(events)
        race(8, events)

    # With no time left in any wait, even a cent of rounding would show.
    for trip, stop in stops:
        correct(dispatch, trip, stop, left, left, may_conflict=True)
    lines, overpayments = all_items(courier.token, "/lines?"), all_items(courier.token, "/overpayments?")
    assert sum(line["cents"] for line in lines if line["kind"] == "waiting") == sum(one["cents"] for one in overpayments)
    for one in overpayments:
        recovered = -sum(line["cents"] for line in lines if line.get("overpayment_id") == one["id"])
        assert recovered == one["recovered_cents"] <= one["cents"] and (one["notes"] or not recovered), one


run(racing_corrections, most_corrections)
