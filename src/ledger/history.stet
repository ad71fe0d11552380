// Reads an order's history from its visits.
part of ledger

// When a visit counts as done, for comparing with acceptances, cancellations and the order's other
// steps. The reporter's clock may be ahead of ours, but a visit is done by the time that its end is
// reported or corrected. Waits keep the reported times, so that two reports of the same wait still
// overlap.
const done_at: Sql = "least(visit.left_at, coalesce(visit.end_corrected_at, visit.reported_at))"

data Order is Row { canceled_at: Moment? }

// A pickup or a drop-off. It has a `position` once `pin_pickups` has given it one.
data Step is Row {
  action: Action,
  trip_id: Int,
  courier_id: Int,
  done_at: Moment,
  left_at: Moment,
  position: Int?,
}

fn Step.as_pickup(self) -> Pickup {
  Pickup { trip_id: @trip_id, courier_id: @courier_id, done_at: @done_at, left_at: @left_at }
}

// Locks the order, and returns its journey so far. Fails with 404 if there's no such order.
pub fn lock_order(edit tx: Tx, order_id: Int) -> Journey {
  order = error.found(
    tx.one<Order>("select canceled_at from orders where id = {order_id} for no key update")
  )

  // A pickup's place depends on whether the drop-off had been reported, so that takes its turn too.
  steps = tx.all<Step>("""
    select action, trip_id, courier_id, {done_at} as done_at, left_at, position from visit
    where order_id = {order_id} and action <> 'turned_away' order by position nulls last, id
    """)
  var journey = Journey { canceled_at: order.canceled_at }
  for step in steps {
    if step.action is :dropped_off {
      journey.delivered_at = step.done_at
    } else if step.position is none {
      journey.add_pickup(step.as_pickup())
    } else {
      journey.pickups.push(step.as_pickup())
    }
  }

  journey
}

// Call this when a pickup's end is corrected, with the journey from before. It saves the order of
// the pickups so far, since placing them again by their new times could break a tie the other way.
pub fn pin_pickups(edit tx: Tx, order_id: Int, journey: Journey) {
  trip_ids = journey.pickups.map(pickup => pickup.trip_id)
  tx.execute("""
    update visit set position = array_position({trip_ids}::bigint[], trip_id)
    where order_id = {order_id} and action = 'picked_up'
    """)
}
