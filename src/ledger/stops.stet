// Pays for stops, whether they're completed or lost.
part of ledger

data Stop is Row {
  id: Int,
  trip_id: Int,
  order_id: Int,
  kind: StopKind,
  courier_id: Int,
  lost_stop_percent: Percent,
  minimum_cents: Cents,
  done_at: Moment?,
  newest_when_done: Int?,
  newest_when_reported: Int,  // It's 0 until there's a visit.
  was_turned_away: Bool,
  settlement: Settlement,
}

// A trip that was never accepted has nothing to settle.
fn stops_of_accepted_trips() -> sql.Rows<Stop> {
  """
    select stop.id, stop.trip_id, stop.order_id, stop.kind, trip.courier_id, trip.lost_stop_percent,
      trip.minimum_cents, {done_at} as done_at,
      stop.status, stop.version, stop.promised_cents, stop.earned_cents,
      (select max(offer.version) from offer
        where offer.trip_id = visit.trip_id and offer.offered_at <= {done_at}) as newest_when_done,
      coalesce(visit.newest_version,
        (select report.newest_version from {first_reports()} report where report.stop_id = visit.stop_id),
        0) as newest_when_reported,
      exists (
        select 1 from stop pickup join visit attempt on attempt.stop_id = pickup.id
        where pickup.trip_id = stop.trip_id and pickup.order_id = stop.order_id
          and attempt.action = 'turned_away') as was_turned_away
    from stop
    join {access.trips_for_ledger()} trip on trip.id = stop.trip_id
    left join visit on visit.stop_id = stop.id
    where trip.accepted_at is not null
    """
}

fn facts_of(edit tx: Tx, stop: Stop, journey: Journey) -> Facts {
  promises = tx.all<Promise>("""
    select version, cents, accepted_at, replaced_at from promise join offer using (trip_id, version)
    where stop_id = {stop.id} order by version
    """)
  Facts {
    promises,
    done_at: stop.done_at,
    newest: Newest { when_done: stop.newest_when_done, when_reported: stop.newest_when_reported },
    loss: journey.loss(stop.trip_id),
    was_turned_away: stop.was_turned_away,
    lost_stop_percent: stop.lost_stop_percent,
  }
}

// Returns how the stop stands now.
fn settle_stop(edit tx: Tx, stop: Stop, facts: Facts) -> Settlement {
  after = settlement.settle(stop.settlement, facts)
  if after != stop.settlement { save_stop(edit tx, stop, after) }
  after
}

fn save_stop(edit tx: Tx, stop: Stop, after: Settlement) {
  tx.execute("""
    update stop set status = {after.status}, version = {after.version},
      promised_cents = {after.promised_cents}, earned_cents = {after.earned_cents}
    where id = {stop.id}
    """)
  (kind, cents) = settlement.line_between(stop.settlement, after) else return
  payee = Payee { courier_id: stop.courier_id, trip_id: stop.trip_id, order_id: stop.order_id }
  write_line(edit tx, NewLine { payee, kind, cents, stop_id: stop.id, version: after.version })
}

// The order's lock makes two acceptances take turns. If this stop was lost as soon as it was
// opened, another that was lost in the same way was open beside it.
fn refuse_if_doubled(edit tx: Tx, stop: Stop, after: Settlement) {
  other_trip_id = tx.one<Int>("""
    select other.trip_id from stop other
    join {access.trips_for_ledger()} trip on trip.id = other.trip_id
    where other.order_id = {stop.order_id} and other.kind = {stop.kind} and other.id <> {stop.id}
      and trip.courier_id = {stop.courier_id} and other.status in ('promised', {after.status})
    order by other.trip_id limit 1
    """)
    else return
  fail error.conflict(
    "You've already agreed to one of these stops, on trip {other_trip_id}.",
    code: "already_agreed",
  )
}
