#!/usr/bin/env python3
"""Runs the built server on orders with 100 tips and 100 carriers, who are reported after the delivery."""
import datetime
import time
from functools import partial

from harness import accept, add_account, add_orders, call, deliver, now, offer, pay, race, route_of, run, start_trip, tip, visit


def relay(dispatch, name, get_trip):
    """Adds such an order, and returns it with each courier and their trip, which `get_trip` has them accept."""
    [order] = add_orders(dispatch, name, 1)
    for n in range(100):
        tip(dispatch, order, str(n), 1001)

    couriers = [add_account("courier") for _ in range(100)]
    return order, [(courier, get_trip(dispatch, courier, route_of([order], 400))) for courier in couriers]


def accept_three_at_once(dispatch, courier, stops):
    """Returns the one trip that the courier gets."""
    trips = [offer(dispatch, courier, stops) for _ in range(3)]
    race(3, [partial(accept, courier, trip, 1, may_conflict=True) for trip in trips])
    [accepted] = [trip["id"] for trip in call(courier.token, "/trips")["items"] if "accepted_at" in trip]
    return accepted


def late_carriers(dispatch, payroll):
    """The carriers are reported last to first. Each first accepts three trips for the order at once."""
    order, carriers = relay(dispatch, "relay", accept_three_at_once)
    time.sleep(0.2)  # So that every pickup is dated after the acceptances.
    delivered = now()
    for n, (courier, trip) in enumerate(carriers):
        at = delivered - datetime.timedelta(milliseconds=n)
        visit(dispatch, trip, order, "picked_up", at, at)
        if n == 0:
            visit(dispatch, trip, order, "dropped_off", at, at)
        # Each is the first of the carriers who are known by then, so their share is rounded up.
        pay(payroll, courier, (200 if n else 400) + 400 + 100 * -(-1001 // (n + 1)))


def tied_carriers(dispatch, payroll):
    """The pickups all have one time, from before their couriers accepted.

    All but the one who delivered it are reported afterward, and race to name the carrier before them.
    """
    at = now() - datetime.timedelta(minutes=1)
    order, unreported = relay(dispatch, "tied relay", start_trip)
    _, last = unreported.pop()
    deliver(dispatch, last, [order], at)

    giver = None
    for known in range(2, 101):
        reports = [partial(visit, dispatch, trip, order, "picked_up", at, at, giver, may_conflict=True) for _, trip in unreported[:3]]
        [taken] = [i for i, reply in enumerate(race(3, reports)) if reply]
        courier, giver = unreported.pop(taken)
        # Each is last but one of those who are known by then, so only gets an odd cent if all before do.
        pay(payroll, courier, 400 + 200 + 100 * (1001 // known + (1001 % known == known - 1)))


run(late_carriers, tied_carriers)
