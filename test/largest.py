#!/usr/bin/env python3
"""Runs the built server on the largest trips that it allows: 100 stops, in 100 versions."""
import datetime

from harness import (
    MAX_CENTS, accept, add_account, add_orders, call, deliver, now, offer, pay, revise, route_of, run, start_trip, tip, visit,
)


def largest_trip(dispatch, payroll):
    """Each version raises the pay, and there's a day's wait for every order."""
    courier = add_account("courier")
    orders = add_orders(dispatch, "large", 51)
    spare, place = orders.pop(), "\U0001f35c" * 200
    trip = start_trip(dispatch, courier, route_of(orders, MAX_CENTS - 99, place), rate=10_000)
    assert revise(dispatch, trip, route_of([spare], 1), status=409)["code"] == "too_many_stops"

    for n in range(100):
        tip(dispatch, orders[0], str(n), MAX_CENTS)
    assert tip(dispatch, orders[0], "more", 1, status=409)["code"] == "too_many_tips"

    left = now()
    for order in orders:
        visit(dispatch, trip, order, "picked_up", left - datetime.timedelta(days=1), left)
        visit(dispatch, trip, order, "dropped_off", left, left)

    for version in range(2, 101):
        revise(dispatch, trip, route_of(orders, MAX_CENTS - 100 + version, place))
        if version % 10 == 0:
            accept(courier, trip, version)
    assert revise(dispatch, trip, [], status=409)["code"] == "too_many_versions"

    assert len(call(courier.token, f"/trips/{trip}")["stops"]) == 100
    assert call(courier.token, f"/trips/{trip}/offers/100")["promised_cents"] == 100 * MAX_CENTS
    pay(payroll, courier, 200 * MAX_CENTS + 24 * 60 * 10_000)


def mistype_until_last_version(dispatch, courier, trip, orders, cents):
    """Offers typos in versions 2 to 99. Version 100 has the right amount, and the courier accepts that."""
    for version in range(2, 101):
        revise(dispatch, trip, route_of(orders, cents if version == 100 else MAX_CENTS))
    accept(courier, trip, 100)


def withdrawn_typos(dispatch, payroll):
    """The stops are mistyped in 99 versions, and only reported once the last has been accepted."""
    courier = add_account("courier")
    orders = add_orders(dispatch, "typo", 50)
    at = now() - datetime.timedelta(minutes=1)
    trip = offer(dispatch, courier, route_of(orders, MAX_CENTS))
    mistype_until_last_version(dispatch, courier, trip, orders, 300)
    deliver(dispatch, trip, orders, at)
    pay(payroll, courier, 100 * 300)


def typos_after_the_reports(dispatch, payroll):
    """The stops are made without being agreed, and then mistyped in 98 versions that aren't accepted."""
    courier = add_account("courier")
    orders = add_orders(dispatch, "late typo", 50)
    at = now() - datetime.timedelta(minutes=1)
    trip = start_trip(dispatch, courier, route_of(orders, 300))
    deliver(dispatch, trip, orders, at)
    mistype_until_last_version(dispatch, courier, trip, orders, 350)
    pay(payroll, courier, 100 * 350)


run(largest_trip, withdrawn_typos, typos_after_the_reports)
