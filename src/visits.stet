// Dispatch reports what really happened at each stop.
import error
import json { Json }
import sql { Row }
import server/db { Tx }
import server/http { Created }
import server/row
import server/verbs { Verbs }
import ./access { Dispatch }
import ./journey { Action, Refusal, Report }
import ./ledger
import ./values { Added }

pub fn add_routes(edit router: http.Router<Text>) {
  router.change("POST /trips/:id/visits", report_visit)
}

// A longer visit is a mistyped date.
const max_visit = 24h

// A handover may be arranged by phone and entered later, but an earlier arrival is a mistyped date.
const max_time_before_offer = 24h

// How far the reporter's clock may be ahead of ours.
const max_clock_skew = 1m

data NewVisit is Json {
  order_id: Int,
  action: Action,
  from_trip_id: Int?,
  arrived_at: Moment,
  left_at: Moment,
}

// Fails with 400 unless a visit on that trip could have had these times.
pub fn check_times(edit tx: Tx, trip_id: Int, arrived_at: Moment, left_at: Moment) {
  if not (arrived_at <= left_at <= Clock.now() + max_clock_skew)
      or left_at - arrived_at > max_visit {
    fail error.bad_request("A visit is in the past, and lasts 0 to 24 hours.", code: "bad_times")
  }

  offered_at = row.required(
    tx.one<Moment>("select offered_at from offer where trip_id = {trip_id} and version = 1")
  )
  if offered_at - arrived_at > max_time_before_offer {
    fail error.bad_request("That's over 24 hours before the trip was offered.", code: "bad_times")
  }
}

fn refused(refusal: Refusal) -> error.Error {
  match refusal {
    :delivered => error.conflict("That order has been delivered.", code: "delivered")
    :wrong_carrier => error.conflict("That isn't who has the order.", code: "wrong_carrier")
    :out_of_order => error.conflict("That's before the order's last step.", code: "out_of_order")
    :still_available =>
      error.conflict("That order is neither canceled nor gone.", code: "still_available")
  }
}

data Trip is Row { id: Int, courier_id: Int, accepted_at: Moment? }

fn report_visit(dispatch: Dispatch, edit tx: Tx, id: Int, new: NewVisit) -> Created<Added> {
  trip = error.found(tx.find<Trip>(dispatch.trips(), id))
  check_times(edit tx, id, new.arrived_at, new.left_at)
  if new.from_trip_id is not none and new.action is not :picked_up {
    fail error.bad_request("Only picked_up takes a from_trip_id.", code: "bad_handover")
  }

  // An order may be offered to several couriers, so this catches a report on the wrong trip.
  if trip.accepted_at is none {
    fail error.conflict("The courier hasn't accepted this trip.", code: "not_accepted")
  }

  stop_id = offered_stop(edit tx, id, new)
  journey = ledger.lock_order(edit tx, new.order_id)
  if tx.one<Int>("select id from visit where stop_id = {stop_id}") is not none {
    fail error.conflict("That stop has been reported already.", code: "duplicate")
  }

  report = Report {
    trip_id: id,
    action: new.action,
    from_trip_id: new.from_trip_id,
    left_at: new.left_at,
  }

  if journey.refusal(report) is some(refusal) { fail refused(refusal) }

  visit = row.required(tx.execute_one<Added>("""
    insert into visit (stop_id, trip_id, order_id, courier_id, action, arrived_at, left_at, newest_version)
    values ({stop_id}, {id}, {new.order_id}, {trip.courier_id}, {new.action}, {new.arrived_at}, {new.left_at},
      (select max(version) from offer where trip_id = {id}))
    returning id
    """))
  ledger.settle_order(edit tx, new.order_id)
  if new.action is :picked_up and journey.has_ended() {
    ledger.pay_late_carrier(edit tx, new.order_id, trip.courier_id)
  }

  if new.action.stop_kind is :pickup { ledger.pay_waiting(edit tx, visit.id) }
  Created(visit)
}

fn offered_stop(edit tx: Tx, trip_id: Int, new: NewVisit) -> Int {
  tx.one<Int>("""
    select id from stop
    where trip_id = {trip_id} and order_id = {new.order_id} and kind = {new.action.stop_kind}
    """)
    else fail error.conflict("No version of the offer lists that stop.", code: "not_offered")
}
