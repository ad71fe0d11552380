#!/usr/bin/env python3
"""Runs the built server on events that race to finish trips, and on the largest trips with a minimum."""
import datetime
import random
from functools import partial

from harness import (
    MAX_CENTS, accept, add_account, add_orders, call, next_monday, now, pay, race, revise, route_of, run, sql, start_trip, visit,
)


def racing_finishes(dispatch, payroll):
    """Four couriers each carry one of four orders, and have been turned away from the others.

    Then each order is delivered or canceled, and a raise is accepted, all at once. Meanwhile they
    report waits on other trips, where each pair of them shares an order and only one has a minimum.
    """
    couriers = [add_account("courier") for _ in range(4)]
    rng = random.Random(1)
    for n in range(25):
        orders, events, trips = add_orders(dispatch, f"racing {n}", 4), [], []
        for courier in rng.sample(couriers, 4):
            trip = start_trip(dispatch, courier, route_of(orders, 400), minimum_cents=5000)
            revise(dispatch, trip, route_of(orders, 402))
            events.append(partial(accept, courier, trip, 2))
            trips.append(trip)

        at = now()
        for carrier, order in zip(trips, orders):
            visit(dispatch, carrier, order, "picked_up", at, at)
            for trip in trips:
                if trip != carrier:
                    visit(dispatch, trip, order, "turned_away", at, at)
            cancel = partial(call, dispatch, f"/orders/{order}/cancel", {})
            events.append(rng.choice([cancel, partial(visit, dispatch, carrier, order, "dropped_off", at, at)]))

        for i, order in enumerate(add_orders(dispatch, f"waiting {n}", 4)):
            for courier, minimum in [(couriers[i ^ 1], 1000), (couriers[i], 0)]:
                trip = start_trip(dispatch, courier, route_of([order], 400), minimum_cents=minimum)
            events.append(partial(visit, dispatch, trip, order, "picked_up", at - datetime.timedelta(minutes=1), at))

        rng.shuffle(events)
        race(12, events)

        # Only the acceptance writes lines of a cent or two. They're on top if the trip was finished first.
        for trip in trips:
            lines = call(payroll, f"/lines?trip_id={trip}")["items"]
            [top_up] = [line for line in lines if line["kind"] == "minimum"]
            raises = [line for line in lines if line["cents"] <= 2]
            on_top = sum(line["cents"] for line in raises) if raises[-1]["id"] > top_up["id"] else 0
            assert sum(line["cents"] for line in lines) == 5000 + on_top, lines
            assert top_up["order_id"] == orders[0], lines


def largest_minimum(dispatch, payroll):
    """A trip with the most stops and the highest minimum is finished by its last report, and then raised."""
    courier = add_account("courier")
    orders = add_orders(dispatch, "large", 50)
    trip = start_trip(dispatch, courier, route_of(orders, 1), minimum_cents=MAX_CENTS)
    at, open_minimums = now(), f"/statements/{next_monday()}/items?kind=open_minimum&courier_id={courier.id}"
    for order in orders:
        for action in ("picked_up", "dropped_off"):
            assert [item["cents"] for item in call(payroll, open_minimums)["items"]] == [MAX_CENTS - 100]
            visit(dispatch, trip, order, action, at, at)
    revise(dispatch, trip, route_of(orders, MAX_CENTS))
    accept(courier, trip, 2)
    pay(payroll, courier, MAX_CENTS - 100 + 100 * MAX_CENTS)


def many_finishes(dispatch, payroll):
    """100 couriers go for the same order, and its delivery finishes all of their trips."""
    [order] = add_orders(dispatch, "wanted", 1)
    trips = []
    for _ in range(100):
        courier = add_account("courier")
        trip = start_trip(dispatch, courier, route_of([order], 400), minimum_cents=1000)
        trips.append((courier, trip))

    at = now()
    for n, (_, trip) in enumerate(trips):
        visit(dispatch, trip, order, "turned_away" if n else "picked_up", at, at)
    visit(dispatch, trips[0][1], order, "dropped_off", at, at)
    for courier, _ in trips:
        pay(payroll, courier, 1000)


run(racing_finishes, largest_minimum, many_finishes)

# A transaction that deadlocks is run again, so its reply doesn't show that.
deadlocks = int(sql("select deadlocks from pg_stat_database where datname = current_database()"))
assert deadlocks == 0, f"there were {deadlocks} deadlocks"
