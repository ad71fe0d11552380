// Reads an order's history from its visits.
part of ledger

// When a visit ended, for comparing with acceptances, cancellations and the order's other steps.
// The reporter's clock may be ahead of ours, but a visit is over by the time that its end is
// reported or corrected. Waits keep the reported times, so that two reports of the same wait still
// overlap.
const ended_at: Sql = "least(visit.left_at, coalesce(visit.end_corrected_at, visit.reported_at))"

data Order is Row { canceled_at: Moment? }
data Step is Row { action: Action, leg: Leg, position: Int? }

// Locks the order, and returns its journey so far. Fails with 404 if there's no such order.
pub fn lock_order(edit tx: Tx, order_id: Int) -> Journey {
  order = error.found(
    tx.one<Order>("select canceled_at from orders where id = {order_id} for no key update")
  )

  // A pickup's place depends on whether the drop-off had been reported, so that takes its turn too.
  steps = tx.all<Step>("""
    select action, trip_id, courier_id, {ended_at} as began_at, left_at, position from visit
    where order_id = {order_id} and action <> 'turned_away' order by position nulls last, id
    """)
  var journey = Journey { canceled_at: order.canceled_at }
  for step in steps {
    if step.action is :dropped_off {
      journey.delivered_at = step.leg.began_at
    } else if step.position is none {
      journey.add_leg(step.leg)
    } else {
      journey.legs.push(step.leg)
    }
  }

  journey
}

// Call this when a pickup's end is corrected, with the journey from before. It saves the order of
// the legs so far, since placing them again by their new times could break a tie the other way.
pub fn pin_legs(edit tx: Tx, order_id: Int, journey: Journey) {
  trip_ids = journey.legs.map(leg => leg.trip_id)
  tx.execute("""
    update visit set position = array_position({trip_ids}::bigint[], trip_id)
    where order_id = {order_id} and action = 'picked_up'
    """)
}
