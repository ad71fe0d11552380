// Pays for waiting, and prices it again when a visit is corrected.
part of ledger

// The courier may have picked the order up, or been turned away.
data PickupVisit is Row {
  id: Int,
  stop_id: Int,
  trip_id: Int,
  order_id: Int,
  courier_id: Int,
  arrived_at: Moment,
  left_at: Moment,
  rate: Rate,
}

fn PickupVisit.wait(self) -> Wait {
  Wait { start: @arrived_at.seconds(), end: @left_at.seconds(), rate: @rate }
}

fn PickupVisit.waiting_line(self, cents: Int) -> NewLine {
  payee = Payee { courier_id: @courier_id, trip_id: @trip_id, order_id: @order_id }
  NewLine { payee, kind: :waiting, cents, stop_id: @stop_id }
}

fn pickup_visits() -> sql.Rows<PickupVisit> {
  """
    select visit.id, stop_id, trip_id, order_id, visit.courier_id, arrived_at, left_at,
      trip.wait_cents_per_minute as rate
    from visit join {access.trips_for_ledger()} trip on trip.id = visit.trip_id
    where action <> 'dropped_off'
    """
}

fn overlapping_pickups(edit tx: Tx, visit: PickupVisit) -> List<PickupVisit> {
  tx.all<PickupVisit>("""
    select * from {pickup_visits()} other
    where courier_id = {visit.courier_id} and id <> {visit.id}
      and left_at > {visit.arrived_at} and arrived_at < {visit.left_at}
    """)
}

// Call this once for each visit to a pickup. It looks at all of the courier's trips, and at every
// place, so it doesn't matter how orders were grouped or how a restaurant was spelled.
pub fn pay_waiting(edit tx: Tx, visit_id: Int) {
  visit = row.required(tx.find<PickupVisit>(pickup_visits(), visit_id))
  if visit.arrived_at == visit.left_at { return }

  access.lock_courier(edit tx, visit.courier_id)
  overlapping = overlapping_pickups(edit tx, visit)
  extra = waiting.extra(overlapping.map(other => other.wait()), visit.wait())
  line = visit.waiting_line(extra.cents)
  write_line(edit tx, NewLine { ..line, waited_seconds: extra.seconds })
}

// A wait is rounded up after those before it, so their order matters. Reports that raced may have
// been priced in another order than their ids', so this goes by the lines that they wrote.
const pricing_turn: Sql = """
  coalesce(
    min(line.id) filter (where line.kind = 'waiting' and line.correction_id is null),
    min(line.id) filter (where line.kind = 'base'))
  """

// Returns what a visit with these times adds to the price of all of its courier's waits. It can
// only change the price of those that it overlaps, and theirs only depends on those that they
// overlap.
fn cents_added_by(edit tx: Tx, visit: PickupVisit) -> Int {
  var from = visit.arrived_at, until = visit.left_at
  for other in overlapping_pickups(edit tx, visit) {
    from = min(from, other.arrived_at)
    until = max(until, other.left_at)
  }

  nearby = tx.all<PickupVisit>("""
    select * from {pickup_visits()} other
    where courier_id = {visit.courier_id}
      and (id = {visit.id} or (left_at > {from} and arrived_at < {until}))
    order by (select {pricing_turn} from {access.lines_for_ledger()} line where line.stop_id = other.stop_id)
    """)
  own = nearby.find_where(other => other.id == visit.id) else panic("a visit is never deleted")
  waits = nearby.map(other => other.wait())
  waiting.added_between(waits[..own], visit.wait(), waits[own + 1..])
}

// Call this after a visit to a pickup has been corrected, with the times that it had before.
pub fn reprice_waiting(
  edit tx: Tx,
  visit_id: Int,
  correction_id: Int,
  old_arrived_at: Moment,
  old_left_at: Moment,
) {
  visit = row.required(tx.find<PickupVisit>(pickup_visits(), visit_id))
  access.lock_courier(edit tx, visit.courier_id)
  as_it_was = PickupVisit { ..visit, arrived_at: old_arrived_at, left_at: old_left_at }
  rise = cents_added_by(edit tx, visit) - cents_added_by(edit tx, as_it_was)
  if rise > 0 {
    write_line(edit tx, NewLine { ..visit.waiting_line(rise), correction_id })
  } else if rise < 0 {
    reported_at = first_reported_at(edit tx, visit.stop_id)
    tx.execute("""
      insert into {access.overpayments_for_ledger()} (correction_id, courier_id, trip_id, order_id, cents, reported_at)
      values ({correction_id}, {visit.courier_id}, {visit.trip_id}, {visit.order_id}, {-rise}, {reported_at})
      """)
  }
}
