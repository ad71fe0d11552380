#!/usr/bin/env python3
"""Runs the built server on the most pickups that follow a delivery, and the most offers that follow a report."""
import concurrent.futures
import datetime

from largest import MAX_CENTS, add_account, call, now, offer, pay, route_of, run, visit


def tied_carriers(dispatch, payroll):
    """100 couriers' pickups of an order with 100 tips all have one time, from before they accepted.

    All but the one who delivered it are reported afterward, and race to name the carrier before them.
    """
    order = call(dispatch, "/orders", {"reference": "tied relay"})["id"]
    for n in range(100):
        call(dispatch, f"/orders/{order}/tips", {"reference": str(n), "cents": 1001})

    at, waiting = now() - datetime.timedelta(minutes=1), []
    for _ in range(100):
        courier, token = add_account("courier")
        trip = offer(dispatch, courier, route_of([order], "x", 400), 20)
        call(token, f"/trips/{trip}/offers/1/accept", {})
        waiting.append((courier, trip))

    _, last = waiting.pop()
    for action in ("picked_up", "dropped_off"):
        visit(dispatch, last, order, action, at, at)

    report = {"order_id": order, "action": "picked_up", "arrived_at": at.isoformat(), "left_at": at.isoformat()}
    with concurrent.futures.ThreadPoolExecutor(3) as pool:
        for known in range(2, 101):
            replies = pool.map(lambda one: call(dispatch, f"/trips/{one[1]}/visits", report, may_conflict=True), waiting[:3])
            [taken] = [i for i, reply in enumerate(replies) if reply]
            courier, report["from_trip_id"] = waiting.pop(taken)
            # Each is last but one of those who are known by then, so only gets an odd cent if all before do.
            pay(payroll, courier, 400 + 200 + 100 * (1001 // known + (1001 % known == known - 1)))


def largest_late_typo(dispatch, payroll):
    """100 stops are made without being agreed, and then mistyped in 98 versions that aren't accepted."""
    courier, token = add_account("courier")
    orders = [call(dispatch, "/orders", {"reference": f"late typo {n}"})["id"] for n in range(50)]
    at = now() - datetime.timedelta(minutes=1)
    trip = offer(dispatch, courier, route_of(orders, "x", 300), 20)
    call(token, f"/trips/{trip}/offers/1/accept", {})
    for order in orders:
        for action in ("picked_up", "dropped_off"):
            visit(dispatch, trip, order, action, at, at)
    for version in range(2, 101):
        call(dispatch, f"/trips/{trip}/offers", {"stops": route_of(orders, "x", 350 if version == 100 else MAX_CENTS)})
    call(token, f"/trips/{trip}/offers/100/accept", {})
    pay(payroll, courier, 100 * 350)


run(tied_carriers, largest_late_typo)
