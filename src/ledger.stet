// Writes couriers' lines. Each event calls this in its own transaction, so the lines are always up
// to date. A line is never changed: a stop that earns more gets another line. Only a recovery is
// negative. This file has the steps of an event on a trip or an order, and each part does one job.
//
// Locks are taken in this order: a trip, for its offer; then orders, by id, for their journeys,
// stops and tips; and then couriers, by id, for their minimums, waits, overpayments and payments.
// Each is `for no key update`, so that it doesn't hold up a new row that refers to it.
part ledger/lines
part ledger/history
part ledger/stops
part ledger/minimums
part ledger/waits
part ledger/tips
part ledger/payroll
part ledger/oldest_visits

import error
import sql { Row }
import server/db { Tx }
import server/row
import ./access
import ./journey { Action, Journey, Pickup }
import ./minimum
import ./promises { Newest, Promise }
import ./settlement { Facts, Settlement }
import ./tip_shares { Share }
import ./values { Cents, LineKind, Percent, StopKind }
import ./waiting { Rate, Wait }

// Call this after a trip's offer has been revised or accepted. Fails with 409 if that opens a stop
// which the courier has open on another trip.
pub fn settle_trip(edit tx: Tx, trip_id: Int) {
  order_ids =
    tx.all<Int>("select distinct order_id from stop where trip_id = {trip_id} order by order_id")
  var settled = List<Stop>()
  for order_id in order_ids {
    journey = lock_order(edit tx, order_id)
    stops = tx.all<Stop>("""
      select * from {stops_of_accepted_trips()} stop
      where trip_id = {trip_id} and order_id = {order_id} order by id
      """)
    for stop in stops {
      facts = facts_of(edit tx, stop, journey)
      after = settle_stop(edit tx, stop, facts)
      if settlement.was_opened(stop.settlement, after, facts) {
        refuse_if_doubled(edit tx, stop, after)
      }
    }

    settled.append(stops)
  }

  lock_event_couriers(edit tx, settled)
  pay_minimums(edit tx, settled)
}

// Call this after anything has happened to an order.
pub fn settle_order(edit tx: Tx, order_id: Int) {
  journey = lock_order(edit tx, order_id)
  stops = tx.all<Stop>(
    "select * from {stops_of_accepted_trips()} stop where order_id = {order_id} order by id"
  )
  for stop in stops {
    facts = facts_of(edit tx, stop, journey)
    _ = settle_stop(edit tx, stop, facts)
  }

  share_tips(edit tx, order_id, journey)
  lock_event_couriers(edit tx, stops)
  pay_minimums(edit tx, stops)
}

// An event needs the lock of each courier who has a minimum, and may go on to price the wait of any
// other. That would be too late to lock them in order, so it locks them all now. With no minimum,
// the wait's lock is the only one, and is taken then.
fn lock_event_couriers(edit tx: Tx, settled: [Stop]) {
  if settled.any(stop => stop.minimum_cents > 0) {
    access.lock_couriers(edit tx, settled.map(stop => stop.courier_id))
  }
}
