// Writes couriers' lines. Each event calls this in its own transaction, so the lines are always up
// to date. A line is never changed: a stop that earns more gets another line. Only a recovery is
// negative.
//
// Locks are taken in this order: a trip, for its offer; then orders, by id, for their journeys,
// stops and tips; and then couriers, by id, for their minimums, waits, overpayments and payments.
// Each is `for no key update`, so that it doesn't hold up a new row that refers to it.
import error
import sql { Row }
import server/db { Tx }
import server/row
import ./access
import ./journey { Action, Journey, Leg }
import ./minimum
import ./promises { Newest, Promise }
import ./settlement { Facts, Settlement }
import ./tip_shares { Share }
import ./values { Cents, LineKind, Percent, StopKind }
import ./waiting { Rate, Wait }

// When a visit ended, for comparing with acceptances, cancellations and the order's other steps.
// The reporter's clock may be ahead of ours, but a visit is over by the time that its end is
// reported or corrected. Waits keep the reported times, so that two reports of the same wait still
// overlap.
const ended_at: Sql = "least(visit.left_at, coalesce(visit.end_corrected_at, visit.reported_at))"

data Order is Row { canceled_at: Moment? }
data Step is Row { action: Action, leg: Leg, position: Int? }

// Locks the order, and returns its journey so far. Fails with 404 if there's no such order.
pub fn lock_order(edit tx: Tx, order_id: Int) -> Journey {
  order = error.found(
    tx.one<Order>("select canceled_at from orders where id = {order_id} for no key update")
  )

  // A pickup's place depends on whether the drop-off had been reported, so that takes its turn too.
  steps = tx.all<Step>("""
    select action, trip_id, courier_id, {ended_at} as began_at, left_at, position from visit
    where order_id = {order_id} and action <> 'turned_away' order by position nulls last, id
    """)
  var journey = Journey { canceled_at: order.canceled_at }
  for step in steps {
    if step.action is :dropped_off {
      journey.delivered_at = step.leg.began_at
    } else if step.position is none {
      journey.add_leg(step.leg)
    } else {
      journey.legs.push(step.leg)
    }
  }

  journey
}

// Call this when a pickup's end is corrected, with the journey from before. It saves the order of
// the legs so far, since placing them again by their new times could break a tie the other way.
pub fn pin_legs(edit tx: Tx, order_id: Int, journey: Journey) {
  trip_ids = journey.legs.map(leg => leg.trip_id)
  tx.execute("""
    update visit set position = array_position({trip_ids}::bigint[], trip_id)
    where order_id = {order_id} and action = 'picked_up'
    """)
}

data Stop is Row {
  id: Int,
  trip_id: Int,
  order_id: Int,
  kind: StopKind,
  courier_id: Int,
  lost_stop_percent: Percent,
  minimum_cents: Cents,
  done_at: Moment?,
  newest_when_done: Int?,
  newest_when_reported: Int,  // It's 0 until there's a visit.
  was_turned_away: Bool,
  settlement: Settlement,
}

// A trip that was never accepted has nothing to settle. The oldest visits have no `newest_version`,
// so theirs is found from the base line that their report wrote.
fn stops_of_accepted_trips() -> sql.Rows<Stop> {
  """
    select stop.id, stop.trip_id, stop.order_id, stop.kind, trip.courier_id, trip.lost_stop_percent,
      trip.minimum_cents, {ended_at} as done_at,
      stop.status, stop.version, stop.promised_cents, stop.earned_cents,
      (select max(offer.version) from offer
        where offer.trip_id = visit.trip_id and offer.offered_at <= {ended_at}) as newest_when_done,
      coalesce(visit.newest_version, (
        select (
          select max(offer.version) from offer
          where offer.trip_id = line.trip_id
            and (offer.offered_at <= line.created_at or offer.version = line.version))
        from {access.lines_for_ledger()} line
        where line.stop_id = visit.stop_id and line.kind = 'base'
        order by line.id limit 1), 0) as newest_when_reported,
      exists (
        select 1 from stop pickup join visit attempt on attempt.stop_id = pickup.id
        where pickup.trip_id = stop.trip_id and pickup.order_id = stop.order_id
          and attempt.action = 'turned_away') as was_turned_away
    from stop
    join {access.trips_for_ledger()} trip on trip.id = stop.trip_id
    left join visit on visit.stop_id = stop.id
    where trip.accepted_at is not null
    """
}

// Call this after a trip's offer has been revised or accepted. Fails with 409 if that opens a stop
// which the courier has open on another trip.
pub fn settle_trip(edit tx: Tx, trip_id: Int) {
  order_ids =
    tx.all<Int>("select distinct order_id from stop where trip_id = {trip_id} order by order_id")
  var settled = List<Stop>()
  for order_id in order_ids {
    journey = lock_order(edit tx, order_id)
    stops = tx.all<Stop>("""
      select * from {stops_of_accepted_trips()} stop
      where trip_id = {trip_id} and order_id = {order_id} order by id
      """)
    for stop in stops {
      (after, facts) = settle_stop(edit tx, stop, journey)
      if settlement.was_opened(stop.settlement, after, facts) {
        refuse_if_doubled(edit tx, stop, after)
      }
    }

    settled.append(stops)
  }

  pay_minimums(edit tx, settled)
}

// The order's lock makes two acceptances take turns. If this stop was lost as soon as it was
// opened, another that was lost in the same way was open beside it.
fn refuse_if_doubled(edit tx: Tx, stop: Stop, after: Settlement) {
  other_trip_id = tx.one<Int>("""
    select other.trip_id from stop other
    join {access.trips_for_ledger()} trip on trip.id = other.trip_id
    where other.order_id = {stop.order_id} and other.kind = {stop.kind} and other.id <> {stop.id}
      and trip.courier_id = {stop.courier_id} and other.status in ('promised', {after.status})
    order by other.trip_id limit 1
    """)
    else return
  fail error.conflict(
    "You've already agreed to one of these stops, on trip {other_trip_id}.",
    code: "already_agreed",
  )
}

// Call this after anything has happened to an order.
pub fn settle_order(edit tx: Tx, order_id: Int) {
  journey = lock_order(edit tx, order_id)
  stops = tx.all<Stop>(
    "select * from {stops_of_accepted_trips()} stop where order_id = {order_id} order by id"
  )
  for stop in stops { _ = settle_stop(edit tx, stop, journey) }
  share_tips(edit tx, order_id, journey)
  pay_minimums(edit tx, stops)
}

// Returns how the stop stands now, and on what facts.
fn settle_stop(edit tx: Tx, stop: Stop, journey: Journey) -> (Settlement, Facts) {
  promises = tx.all<Promise>("""
    select version, cents, accepted_at, replaced_at from promise join offer using (trip_id, version)
    where stop_id = {stop.id} order by version
    """)
  facts = Facts {
    promises,
    done_at: stop.done_at,
    newest: Newest { when_done: stop.newest_when_done, when_reported: stop.newest_when_reported },
    loss: journey.loss(stop.trip_id),
    was_turned_away: stop.was_turned_away,
    lost_stop_percent: stop.lost_stop_percent,
  }

  after = settlement.settle(stop.settlement, facts)
  if after != stop.settlement { save_stop(edit tx, stop, after) }
  (after, facts)
}

fn save_stop(edit tx: Tx, stop: Stop, after: Settlement) {
  tx.execute("""
    update stop set status = {after.status}, version = {after.version},
      promised_cents = {after.promised_cents}, earned_cents = {after.earned_cents}
    where id = {stop.id}
    """)
  (kind, cents) = settlement.line_between(stop.settlement, after) else return
  tx.execute("""
    insert into {access.lines_for_ledger()} (courier_id, trip_id, order_id, kind, cents, stop_id, version)
    values ({stop.courier_id}, {stop.trip_id}, {stop.order_id}, {kind}, {cents}, {stop.id}, {after.version})
    """)
}

// Call this once an event has settled all of its stops, since a trip may look finished partway.
// Events on different orders can finish a trip together. The courier's lock makes them take turns,
// so the last sees what the others did.
fn pay_minimums(edit tx: Tx, settled: [Stop]) {
  if settled.all(stop => stop.minimum_cents == 0) { return }

  var one_for_each_trip = settled.sorted_by(stop => (stop.courier_id, stop.trip_id))
  one_for_each_trip.dedup_by(stop => stop.trip_id)
  for stop in one_for_each_trip {
    // Even with no minimum, this courier's wait may be priced next, which is too late to lock them
    // in order.
    access.lock_courier(edit tx, stop.courier_id)
    if stop.minimum_cents > 0 {
      pay_minimum(edit tx, stop.courier_id, stop.trip_id, stop.minimum_cents)
    }
  }
}

fn pay_minimum(edit tx: Tx, courier_id: Int, trip_id: Int, minimum_cents: Cents) {
  stops = tx.all<Settlement>("select * from stop where trip_id = {trip_id}")
  earlier_line = tx.one<Int>(
    "select id from {access.lines_for_ledger()} where trip_id = {trip_id} and kind = 'minimum'"
  )
  cents = minimum.top_up(minimum_cents, stops, earlier_line is not none) else return
  order_id = row.required(tx.one<Int>("""
    select visit.order_id from stop join visit on visit.stop_id = stop.id
    where stop.trip_id = {trip_id} order by visit.id limit 1
    """))
  tx.execute("""
    insert into {access.lines_for_ledger()} (courier_id, trip_id, order_id, kind, cents)
    values ({courier_id}, {trip_id}, {order_id}, 'minimum', {cents})
    """)
}

data Pickup is Row {
  id: Int,
  stop_id: Int,
  trip_id: Int,
  order_id: Int,
  courier_id: Int,
  arrived_at: Moment,
  left_at: Moment,
  rate: Rate,
}

fn Pickup.wait(self) -> Wait {
  Wait { start: @arrived_at.seconds(), end: @left_at.seconds(), rate: @rate }
}

fn pickups() -> sql.Rows<Pickup> {
  """
    select visit.id, stop_id, trip_id, order_id, visit.courier_id, arrived_at, left_at,
      trip.wait_cents_per_minute as rate
    from visit join {access.trips_for_ledger()} trip on trip.id = visit.trip_id
    where action <> 'dropped_off'
    """
}

fn overlapping_pickups(edit tx: Tx, visit: Pickup) -> List<Pickup> {
  tx.all<Pickup>("""
    select * from {pickups()} other
    where courier_id = {visit.courier_id} and id <> {visit.id}
      and left_at > {visit.arrived_at} and arrived_at < {visit.left_at}
    """)
}

// Call this once for each visit to a pickup. It looks at all of the courier's trips, and at every
// place, so it doesn't matter how orders were grouped or how a restaurant was spelled.
pub fn pay_waiting(edit tx: Tx, visit_id: Int) {
  visit = row.required(tx.find<Pickup>(pickups(), visit_id))
  if visit.arrived_at == visit.left_at { return }

  access.lock_courier(edit tx, visit.courier_id)
  overlapping = overlapping_pickups(edit tx, visit)
  extra = waiting.extra(overlapping.map(other => other.wait()), visit.wait())
  tx.execute("""
    insert into {access.lines_for_ledger()} (courier_id, trip_id, order_id, kind, cents, stop_id, waited_seconds)
    values ({visit.courier_id}, {visit.trip_id}, {visit.order_id}, 'waiting', {extra.cents}, {visit.stop_id}, {extra.seconds})
    """)
}

// A wait is rounded up after those before it, so their order matters. Reports that raced may have
// been priced in another order than their ids', so this goes by the lines that they wrote.
const pricing_turn: Sql = """
  coalesce(
    min(line.id) filter (where line.kind = 'waiting' and line.correction_id is null),
    min(line.id) filter (where line.kind = 'base'))
  """

// Returns what a visit with these times adds to the price of all of its courier's waits. It can
// only change the price of those that it overlaps, and theirs only depends on those that they
// overlap.
fn cents_added_by(edit tx: Tx, visit: Pickup) -> Int {
  var from = visit.arrived_at, until = visit.left_at
  for other in overlapping_pickups(edit tx, visit) {
    from = min(from, other.arrived_at)
    until = max(until, other.left_at)
  }

  nearby = tx.all<Pickup>("""
    select * from {pickups()} other
    where courier_id = {visit.courier_id}
      and (id = {visit.id} or (left_at > {from} and arrived_at < {until}))
    order by (select {pricing_turn} from {access.lines_for_ledger()} line where line.stop_id = other.stop_id)
    """)
  own = nearby.find_where(other => other.id == visit.id) else panic("a visit is never deleted")
  waits = nearby.map(other => other.wait())
  waiting.added_between(waits[..own], visit.wait(), waits[own + 1..])
}

// Call this after a visit to a pickup has been corrected, with the times that it had before.
pub fn reprice_waiting(
  edit tx: Tx,
  visit_id: Int,
  correction_id: Int,
  old_arrived_at: Moment,
  old_left_at: Moment,
) {
  visit = row.required(tx.find<Pickup>(pickups(), visit_id))
  access.lock_courier(edit tx, visit.courier_id)
  as_it_was = Pickup { ..visit, arrived_at: old_arrived_at, left_at: old_left_at }
  rise = cents_added_by(edit tx, visit) - cents_added_by(edit tx, as_it_was)
  if rise > 0 {
    tx.execute("""
      insert into {access.lines_for_ledger()} (courier_id, trip_id, order_id, kind, cents, stop_id, correction_id)
      values ({visit.courier_id}, {visit.trip_id}, {visit.order_id}, 'waiting', {rise}, {visit.stop_id}, {correction_id})
      """)
  } else if rise < 0 {
    // The oldest visits have no `reported_at`, but every report has written a base line.
    reported_at = row.required(tx.one<Moment>("""
      select created_at from {access.lines_for_ledger()}
      where stop_id = {visit.stop_id} and kind = 'base' order by id limit 1
      """))
    tx.execute("""
      insert into {access.overpayments_for_ledger()} (correction_id, courier_id, trip_id, order_id, cents, reported_at)
      values ({correction_id}, {visit.courier_id}, {visit.trip_id}, {visit.order_id}, {-rise}, {reported_at})
      """)
  }
}

data Tip is Row { id: Int, cents: Cents }

// Gives out the order's held tips, if it has ended and so its carriers are known.
pub fn share_tips(edit tx: Tx, order_id: Int, journey: Journey) {
  if not journey.has_ended() or journey.legs.is_empty() { return }

  tips = tx.execute_all<Tip>(
    "update tip set status = 'shared' where order_id = {order_id} and status = 'held' returning id, cents"
  )
  for tip in tips {
    for share in tip_shares.divide(tip.cents, journey.legs) {
      pay_share(edit tx, order_id, tip.id, :tip, share)
    }
  }
}

// Call this after a courier's pickup is added to an order that has ended. Its tips may have been
// shared or refunded by then. Nothing is taken back, so the company pays that courier's shares.
pub fn pay_late_carrier(edit tx: Tx, order_id: Int, courier_id: Int) {
  journey = lock_order(edit tx, order_id)
  missed = tx.all<Tip>("""
    select id, cents from tip
    where order_id = {order_id} and status <> 'held' and not exists (
      select 1 from {access.lines_for_ledger()} line
      where line.tip_id = tip.id and line.courier_id = {courier_id})
    order by id
    """)
  for tip in missed {
    share = tip_shares.share_of(courier_id, tip.cents, journey.legs)
    pay_share(edit tx, order_id, tip.id, :late_tip, share)
  }
}

fn pay_share(edit tx: Tx, order_id: Int, tip_id: Int, kind: LineKind, share: Share) {
  tx.execute("""
    insert into {access.lines_for_ledger()} (courier_id, trip_id, order_id, kind, cents, tip_id)
    values ({share.courier_id}, {share.trip_id}, {order_id}, {kind}, {share.cents}, {tip_id})
    """)
}

data Line is Row { id: Int, courier_id: Int, trip_id: Int, order_id: Int }

// Pays what a challenge to a line has won.
pub fn award(edit tx: Tx, challenge_id: Int, line_id: Int, cents: Cents) {
  line = row.required(tx.find<Line>(access.lines_for_ledger(), line_id))
  tx.execute("""
    insert into {access.lines_for_ledger()} (courier_id, trip_id, order_id, kind, cents, challenge_id)
    values ({line.courier_id}, {line.trip_id}, {line.order_id}, 'adjustment', {cents}, {challenge_id})
    """)
}

data Overpayment is Row { courier_id: Int, trip_id: Int, order_id: Int }

// Takes back some of an approved overpayment. Returns the line's id, which has to go into a
// payment.
pub fn recover(edit tx: Tx, overpayment_id: Int, cents: Int) -> Int {
  from = row.required(tx.execute_one<Overpayment>("""
    update {access.overpayments_for_ledger()}
    set recovered_cents = recovered_cents + {cents},
      status = case when recovered_cents + {cents} = cents then 'recovered' else status end
    where id = {overpayment_id} returning *
    """))
  row.required(tx.execute_one<Int>("""
    insert into {access.lines_for_ledger()} (courier_id, trip_id, order_id, kind, cents, overpayment_id)
    values ({from.courier_id}, {from.trip_id}, {from.order_id}, 'recovery', {-cents}, {overpayment_id})
    returning id
    """))
}
