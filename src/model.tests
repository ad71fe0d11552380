// A plain model of NOTES.md, for ledger.tests. It shares no code with the server, and knows nothing
// of versions. It counts time in ticks, and remembers what was offered and agreed at each.
// Couriers, trips and orders go by their positions.

pub type Kind = pickup | dropoff

// Names one of a trip's stops.
pub data StopKey { order: Int, kind: Kind }

pub fn stop_visited(order: Int, action: Str) -> StopKey {
  StopKey { order, kind: if action == "dropped_off" { :dropoff } else { :pickup } }
}

// Each order's pickup, and then its drop-off.
pub fn stop_keys(order_count: Int) -> List<StopKey> {
  var keys = List<StopKey>()
  for order in 0..order_count {
    for kind in Kind.all { keys.push(StopKey { order, kind }) }
  }

  keys
}

pub data Stop {
  offered: List<Int?> = [none],  // One for each tick so far.
  agreed: List<Int?> = [none],
  best_accepted: Int? = none,
  best_offer: Int? = none,  // Of those that were accepted, or offered since one last was.
  reported_at: Int? = none,
  done_at: Int? = none,
  left_at: Moment? = none,  // As it was reported or corrected, so it may be after `done_at`.
  corrections: Int = 0,
  earned: Int = 0,
}

fn Stop.offered_now(self) -> Int? { @offered[@offered.size - 1] }
fn Stop.agreed_now(self) -> Int? { @agreed[@agreed.size - 1] }

// It has both of each order's stops, even those that it has never been offered.
pub data Trip {
  courier: Int,
  rate: Int,
  percent: Int,
  minimum: Int,
  stops: Map<StopKey, Stop>,
  accepted_week: Int? = none,
  first_reported_order: Int? = none,
}

fn Trip.pickup_of(self, order: Int) -> read Stop { @stops[StopKey { order, kind: :pickup }] }

pub data Order {
  pickups: List<(Int, Int)> = [],  // The trip and the tick, in the order that they carried it.
  delivered_at: Int? = none,
  canceled_at: Int? = none,
}

pub fn Order.holder(self) -> Int? { @pickups.last().map(((trip, _)) => trip) }

// Returns the pickups that come before one which ended at that tick, and is reported now.
fn Order.pickups_before(self, at: Int) -> List<(Int, Int)> {
  var earlier = copy @pickups
  while earlier.last() is some((_, tick)) and at < tick { _ = earlier.pop() }
  if @delivered_at is not none and earlier.size == @pickups.size { _ = earlier.pop() }
  earlier
}

pub fn Order.holder_at(self, at: Int) -> Int? {
  @pickups_before(at).last().map(((trip, _)) => trip)
}

pub data Tip { order: Int, cents: Int, week: Int, is_held: Bool = true }

// A line, or a challenge to one.
pub data Entry { trip: Int, order: Int, kind: Text, cents: Int, week: Int, is_open: Bool = true }

// The times are in seconds, and the week is that of its first report.
pub data Wait { trip: Int, order: Int, start: Int, end: Int, week: Int }

pub data Overpayment {
  trip: Int,
  order: Int,
  cents: Int,
  week: Int,
  status: Text = "open",
  recovered: Int = 0,
}

pub data Model {
  trips: List<Trip>,
  orders: List<Order>,
  tips: List<Tip> = [],
  lines: List<Entry> = [],
  challenges: List<Entry> = [],
  waits: List<Wait> = [],
  overpayments: List<Overpayment> = [],
  tick: Int = 0,
  week: Int = 0,
}

pub fn Model.pass_time(edit self) {
  @tick += 1
  for edit trip in @trips {
    for _, edit stop in trip.stops {
      stop.offered.push(stop.offered_now())
      stop.agreed.push(stop.agreed_now())
    }
  }
}

fn Model.write(edit self, trip: Int, order: Int, kind: Str, cents: Int) {
  if cents > 0 { @lines.push(Entry { trip, order, kind, cents, week: @week }) }
}

pub fn Model.offer(edit self, trip: Int, amounts: Map<StopKey, Int>) {
  for key, edit stop in @trips[trip].stops {
    cents: Int? = amounts.get(key)
    stop.offered[@tick] = cents
    if stop.reported_at is not none { continue }
    if cents is some(amount) { stop.best_offer = max(stop.best_offer else 0, amount) }
  }
}

// Returns false if it would open a stop that the courier has open on another trip.
pub fn Model.accept(edit self, trip: Int) -> Bool {
  for key, stop in @trips[trip].stops {
    would_open =
      stop.offered_now() is not none and stop.agreed_now() is none and @outcome(trip, key) is none
    for other in 0..@trips.size {
      is_own = @trips[other].courier == @trips[trip].courier
      if would_open and is_own and @is_open(other, key) { return false }
    }
  }

  if @trips[trip].accepted_week is none { @trips[trip].accepted_week = @week }
  for _, edit stop in @trips[trip].stops {
    stop.agreed[@tick] = stop.offered_now()
    cents = stop.offered_now() else continue
    stop.best_accepted = max(stop.best_accepted else 0, cents)
    stop.best_offer = stop.best_accepted
  }

  true
}

fn Model.is_open(self, trip: Int, key: StopKey) -> Bool {
  @trips[trip].stops[key].agreed_now() is not none and @outcome(trip, key) is none
}

// Each trip that first brought a courier to the order.
fn Model.carriers(self, order: Int) -> List<Int> {
  var found = List<Int>()
  for (trip, _) in @orders[order].pickups {
    if found.all(other => @trips[other].courier != @trips[trip].courier) { found.push(trip) }
  }

  found
}

// Deals a tip out a cent at a time, and returns each carrier's trip and share.
fn Model.shares(self, tip: Tip) -> List<(Int, Int)> {
  var shares = @carriers(tip.order).map(trip => (trip, 0))
  for cent in 0..tip.cents { shares[cent % shares.size].1 += 1 }
  shares
}

// Returns false if the report can't be true. `giver` is the trip that a pickup is said to be from.
pub fn Model.visit(
  edit self,
  trip: Int,
  order: Int,
  action: Str,
  giver: Int?,
  at: Int,
  left_at: Moment,
) -> Bool {
  key = stop_visited(order, action)
  (stop, was) = (@trips[trip].stops[key], @orders[order])
  is_late = was.pickups.any(((_, tick)) => at < tick)
  is_after_delivering_pickup = was.delivered_at is not none
    and was.holder() is some(holder)
    and @trips[holder].pickup_of(order).left_at is some(last)
    and left_at > last
  is_possible = match action {
    "picked_up" => giver == was.holder_at(at) and not is_after_delivering_pickup
    "dropped_off" => not is_late and was.delivered_at is none and was.holder() == some(trip)
    else => was.canceled_at is not none or was.holder() is not none
  }

  is_listed = @trips[trip].accepted_week is not none and stop.best_offer is not none
  if not is_possible or not is_listed or stop.done_at is not none { return false }

  @trips[trip].stops[key].done_at = at
  @trips[trip].stops[key].left_at = left_at
  @trips[trip].stops[key].reported_at = @tick
  if @trips[trip].first_reported_order is none { @trips[trip].first_reported_order = order }
  if action == "dropped_off" { @orders[order].delivered_at = at }
  if action == "picked_up" {
    has_share = was.pickups.any(((other, _)) => @trips[other].courier == @trips[trip].courier)
    @orders[order].pickups.insert(was.pickups_before(at).size, (trip, at))
    for tip in copy @tips {
      if tip.order != order or tip.is_held or has_share { continue }
      for (carrier, cents) in @shares(tip) {
        if carrier == trip { @write(trip, order, "late_tip", cents) }
      }
    }
  }

  true
}

// What all of the courier's waits are worth, in the order that they were first reported.
pub fn Model.waiting_pay(self, courier: Int) -> Int {
  var rates_paid = Map<Int, Int>(), cents = 0
  for wait in @waits.filter(one => @trips[one.trip].courier == courier) {
    rate = @trips[wait.trip].rate
    var sixtieths = 0
    for second in wait.start..wait.end {
      edit paid = rates_paid.get_or_insert(second, 0)
      sixtieths += max(rate - paid, 0)
      paid = max(paid, rate)
    }

    cents += (sixtieths + 59) / 60
  }

  cents
}

// Reports a wait, or corrects it if it has been reported. The times are in seconds.
pub fn Model.wait(edit self, trip: Int, order: Int, start: Int, end: Int) {
  before = @waiting_pay(@trips[trip].courier)
  at = @waits.find_where(one => (one.trip, one.order) == (trip, order)) else @waits.size
  if at == @waits.size { @waits.push(Wait { trip, order, start, end, week: @week }) }
  @waits[at] = Wait { ..@waits[at], start, end }

  rise = @waiting_pay(@trips[trip].courier) - before
  @write(trip, order, "waiting", rise)
  if rise < 0 {
    @overpayments.push(Overpayment { trip, order, cents: -rise, week: @waits[at].week })
  }
}

// Moves the end of a visit to that tick. Returns false if a new end would be out of order with the
// steps on either side of it, or it has been corrected too often.
pub fn Model.correct(edit self, trip: Int, key: StopKey, at: Int, left_at: Moment) -> Bool {
  var order = @orders[key.order], step: Int? = none
  if key.kind is :dropoff {
    order.delivered_at = at
    step = order.pickups.size
  } else if order.pickups.find_where(((carrier, _)) => carrier == trip) is some(own) {
    order.pickups[own].1 = at
    step = own
  }

  var ticks = order.pickups.map(((_, tick)) => tick)
  if order.delivered_at is some(tick) { ticks.push(tick) }
  stop = @trips[trip].stops[key]
  is_out_of_order = stop.left_at != some(left_at)
    and step is some(own)
    and not ticks[max(own - 1, 0)..].first_items(min(own, 1) + 2).is_sorted()
  if is_out_of_order or stop.corrections == 20 { return false }

  @orders[key.order] = order
  @trips[trip].stops[key].done_at = at
  @trips[trip].stops[key].left_at = left_at
  @trips[trip].stops[key].corrections += 1
  true
}

// Returns false if it's too late for that decision.
pub fn Model.decide_overpayment(edit self, overpayment: Int, status: Str) -> Bool {
  edit decided = @overpayments[overpayment]
  if decided.status != "open" and (decided.status, status) != ("approved", "waived") {
    return false
  }

  decided.status = status
  true
}

// Returns false if the order has been delivered.
pub fn Model.cancel(edit self, order: Int) -> Bool {
  if @orders[order].delivered_at is not none { return false }
  if @orders[order].canceled_at is none { @orders[order].canceled_at = @tick }
  true
}

// Returns false if the tip is owed to couriers, or still may be.
pub fn Model.refund(edit self, tip: Int) -> Bool {
  order = @orders[@tips[tip].order]
  if order.canceled_at is none or order.holder() is not none { return false }
  @tips[tip].is_held = false
  true
}

// Returns false if that's more than was claimed.
pub fn Model.decide(edit self, challenge: Int, cents: Int) -> Bool {
  if cents > @challenges[challenge].cents { return false }
  @challenges[challenge].is_open = false
  @write(@challenges[challenge].trip, @challenges[challenge].order, "adjustment", cents)
  true
}

// Returns what was due, and what was recovered. That's a cent for each cent of waiting, from the
// first approved overpayment.
pub fn Model.pay(edit self, courier: Int, week: Int) -> (Int, Int) {
  var due = 0, waiting = 0, recovered = 0
  for edit line in @lines {
    if line.is_open and line.week <= week and @trips[line.trip].courier == courier {
      due += line.cents
      if line.kind == "waiting" { waiting += line.cents }
      line.is_open = false
    }
  }

  for edit owed in @overpayments {
    if owed.week > week or @trips[owed.trip].courier != courier { continue }
    while owed.status == "approved" and recovered < waiting {
      recovered += 1
      owed.recovered += 1
      if owed.recovered == owed.cents { owed.status = "recovered" }
    }
  }

  (due - recovered, recovered)
}

// Returns the kind of line for the stop's outcome, and all that it's worth. It's none while open.
fn Model.outcome(self, trip: Int, key: StopKey) -> (Text, Int)? {
  (stop, order) = (@trips[trip].stops[key], @orders[key.order])
  if stop.done_at is some(done_at) and stop.reported_at is some(reported_at) {
    if stop.agreed[done_at] is none {
      offered_then = if done_at <= reported_at { stop.offered[done_at] } else { none }
      return ("base", max(stop.best_offer else 0, offered_then else 0))
    }

    return ("base", stop.agreed[done_at..].map(cents => cents else 0).max() else 0)
  }

  own = order.pickups.find_where(((carrier, _)) => carrier == trip)
  for tick, agreed in stop.agreed {
    share = ((agreed else 0) * @trips[trip].percent + 99) / 100
    if order.canceled_at == some(tick) { return ("cancellation", share) }
    if own is none and order.delivered_at == some(tick) {
      // A trip that was at the pickup, and didn't carry the order, was turned away.
      did_turn_up = @trips[trip].pickup_of(key.order).done_at is not none
      return ("handover", if did_turn_up { share } else { 0 })
    }

    if own is some(at) and order.pickups.get(at + 1) is some((_, taken_at)) and taken_at == tick {
      if stop.agreed[..tick + 1].any(cents => cents is not none) { return ("handover", share) }

      first = stop.agreed.filter_map(cents => cents).first() else 0
      return ("handover", (first * @trips[trip].percent + 99) / 100)
    }
  }

  none
}

// This counts an earlier top-up as pay, and so never writes a second.
fn Model.top_up(edit self, trip: Int) {
  order = @trips[trip].first_reported_order else return
  for key in stop_keys(@orders.size) {
    if @is_open(trip, key) { return }
  }

  @write(trip, order, "minimum", @lacking(trip))
}

fn Model.lacking(self, trip: Int) -> Int {
  on_top = ["waiting", "adjustment", "tip", "late_tip"]
  counted = @lines.filter(line => line.trip == trip and not on_top.has(line.kind))
  @trips[trip].minimum - counted.sum(line => line.cents)
}

// Call this after each event.
pub fn Model.settle(edit self) {
  for trip in 0..@trips.size {
    for key in stop_keys(@orders.size) {
      (kind, worth) = @outcome(trip, key) else continue
      earned = @trips[trip].stops[key].earned
      @write(trip, key.order, kind, worth - earned)
      @trips[trip].stops[key].earned = max(earned, worth)
    }

    @top_up(trip)
  }

  for at in 0..@tips.size {
    tip = @tips[at]
    (order, carriers) = (@orders[tip.order], @carriers(tip.order))
    has_ended = order.delivered_at is not none or order.canceled_at is not none
    if not tip.is_held or not has_ended or carriers.is_empty() { continue }

    for (trip, cents) in @shares(tip) { @write(trip, tip.order, "tip", cents) }
    @tips[at].is_held = false
  }
}

pub data Item { kind: Text, line_kind: Text?, trip: Int?, order: Int?, cents: Int }

// Returns what the statement for that week has to list.
pub fn Model.unsettled(self, week: Int) -> List<Item> {
  var items = List<Item>()
  for (kind, entries) in [("unpaid_line", @lines), ("open_challenge", @challenges)] {
    for entry in entries.filter(one => one.is_open and one.week <= week) {
      (trip, order, cents) = (entry.trip, entry.order, entry.cents)
      items.push(Item { kind, line_kind: entry.kind, trip, order, cents })
    }
  }

  for owed in @overpayments.filter(one => one.week <= week) {
    if owed.status != "open" and owed.status != "approved" { continue }
    (trip, order, cents) = (owed.trip, owed.order, owed.cents - owed.recovered)
    items.push(Item { kind: "{owed.status}_overpayment", line_kind: none, trip, order, cents })
  }

  for tip in @tips.filter(one => one.is_held and one.week <= week) {
    items.push(Item {
      kind: "held_tip",
      line_kind: none,
      trip: none,
      order: tip.order,
      cents: tip.cents,
    })
  }

  for trip in 0..@trips.size {
    if (@trips[trip].accepted_week else continue) > week { continue }
    for key, stop in @trips[trip].stops {
      if stop.agreed_now() is some(cents) and @outcome(trip, key) is none {
        items.push(Item { kind: "open_stop", line_kind: none, trip, order: key.order, cents })
      }
    }

    open = items.filter(item => item.kind == "open_stop" and item.trip == some(trip))
    cents = @lacking(trip) - open.sum(item => item.cents)
    if not open.is_empty() and cents > 0 {
      items.push(Item { kind: "open_minimum", line_kind: none, trip, order: none, cents })
    }
  }

  items
}
