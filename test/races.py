#!/usr/bin/env python3
"""Runs the built server under many callers at once."""
import datetime
import random
from functools import partial

from harness import (
    accept, add_account, add_orders, call, deliver, now, offer, pay, race, revise, route_of, run, start_trip, tip, visit,
)


def busy_evening(dispatch, payroll):
    """100 couriers each make 3 trips, all at once."""

    def shift():
        courier = add_account("courier")
        for order in add_orders(dispatch, f"evening {courier.id}", 3):
            trip = start_trip(dispatch, courier, route_of([order], 400))
            tip(dispatch, order, "tip", 150)
            deliver(dispatch, trip, [order], now())
        pay(payroll, courier, 3 * 950)

    race(100, [shift] * 100)


def scramble(dispatch, payroll):
    """Every kind of event races on two orders that three trips share. None may break a rule."""
    couriers = [add_account("courier") for _ in range(3)]
    rng = random.Random(1)
    for n in range(20):
        orders = add_orders(dispatch, f"shared {n}", 2)
        trips = [offer(dispatch, courier, route_of(orders, 400)) for courier in couriers]
        left = now()
        arrived, events = left - datetime.timedelta(minutes=n), []
        for trip, courier in zip(trips, couriers):
            accept(courier, trip, 1)
            revise(dispatch, trip, route_of(orders, rng.randrange(800)))
            events.append(partial(revise, dispatch, trip, route_of(orders[::-1], rng.randrange(800))))
            events.append(partial(accept, courier, trip, 2))
            for order in orders:
                # In every other round, the pickups' times differ, so some are reported late.
                ended = left - datetime.timedelta(seconds=n % 2 * rng.randrange(3))
                for giver in [None, *trips]:
                    events.append(partial(visit, dispatch, trip, order, "picked_up", arrived, ended, giver))
                events.append(partial(visit, dispatch, trip, order, "dropped_off", arrived, left))
        for order in orders:
            first = tip(dispatch, order, "first", 101)["id"]
            events.append(partial(call, payroll, f"/tips/{first}/refund", {}))
            events.append(partial(tip, dispatch, order, "second", 70))
            events.append(partial(call, dispatch, f"/orders/{order}/cancel", {}))

        rng.shuffle(events)
        race(8, [partial(event, may_conflict=True) for event in events])

        # Each order has ended, so no stop is open, and each carrier has a share of both tips.
        for trip in trips:
            stops = call(dispatch, f"/trips/{trip}")["stops"]
            assert all(stop["settlement"]["status"] != "promised" for stop in stops), stops
            carried = [stop["order_id"] for stop in stops if stop["kind"] == "pickup" and "left_at" in stop]
            lines = call(payroll, f"/lines?trip_id={trip}")["items"]
            assert sorted(line["order_id"] for line in lines if "tip_id" in line) == sorted(carried * 2), lines


run(busy_evening, scramble)
