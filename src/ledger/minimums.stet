// Tops finished trips up to their minimums.
part of ledger

// Call this once an event has settled all of its stops, since a trip may look finished partway.
// Events on different orders can finish a trip together. The courier's lock makes them take turns,
// so the last sees what the others did.
fn pay_minimums(edit tx: Tx, settled: [Stop]) {
  for stop in one_for_each_trip(settled) {
    if stop.minimum_cents == 0 { continue }
    pay_minimum(edit tx, stop.courier_id, stop.trip_id, stop.minimum_cents)
  }
}

fn one_for_each_trip(stops: [Stop]) -> List<Stop> {
  claim every stop in result { stops.has(stop) }

  var sorted = stops.sorted_by(stop => (stop.courier_id, stop.trip_id))
  sorted.dedup_by(stop => stop.trip_id)
  sorted
}

fn pay_minimum(edit tx: Tx, courier_id: Int, trip_id: Int, minimum_cents: Cents) {
  stops = tx.all<Settlement>("select * from stop where trip_id = {trip_id}")
  earlier_line = tx.one<Int>(
    "select id from {access.lines_for_ledger()} where trip_id = {trip_id} and kind = 'minimum'"
  )
  cents = minimum.top_up(minimum_cents, stops, earlier_line is not none) else return
  order_id = row.required(tx.one<Int>("""
    select visit.order_id from stop join visit on visit.stop_id = stop.id
    where stop.trip_id = {trip_id} order by visit.id limit 1
    """))
  payee = Payee { courier_id, trip_id, order_id }
  write_line(edit tx, NewLine { payee, kind: :minimum, cents })
}
