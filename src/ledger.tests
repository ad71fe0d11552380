// Runs generated shifts on the server and on a plain model, and compares their statements after
// each event. The database is new, so ids count from 1 in the order that rows were added.
import json { Json }
import keys
import random
import server/scenarios { move_clock, wait }
import ./model { Entry, Item, Model, StopKey }
import ./scene { Company, Person, add_person, dropoff, new_company, pickup, with_server }

const order_count = 4

// Which courier has each trip.
const owners: List<Int> = [0, 1, 2, 3, 0, 1]

data OpenChallenge { id: Int, line_id: Int, position: Int }

data Reported { trip: Int, stop: StopKey, arrived_at: Moment, left_at: Moment }

data Shift {
  rng: random.Rng,
  company: Company,
  couriers: List<Person>,
  model: Model,
  trips: List<scene.Trip> = [],
  versions: List<Int> = [],
  step_times: List<Moment> = [],
  open_challenges: List<OpenChallenge> = [],
  visits: List<Reported> = [],
}

// The scene begins in week 0, and March has five Mondays.
fn monday(week: Int) -> Text { "2027-03-{(1 + week * 7).zero_pad(2)}" }

// Makes up a route, and offers it in the model. A third are short, so that a courier's two trips
// don't always clash.
fn Shift.new_route(edit self, trip: Int) -> List<scene.Stop> {
  var amounts = Map<StopKey, Int>(), route = List<scene.Stop>()
  stops = model.stop_keys(order_count)
  (fifths_left_out, always_listed) = ([1, 1, 4][@rng.below(3)], stops[@rng.below(stops.size)])
  for key in stops {
    if key != always_listed and @rng.below(5) < fifths_left_out { continue }
    cents = @rng.below(500)
    amounts[key] = cents
    route.push(match key.kind {
      :pickup => pickup(key.order + 1, cents)
      :dropoff => dropoff(key.order + 1, cents)
    })
  }

  @model.offer(trip, amounts)
  route
}

fn Shift.revise(edit self, trip: Int) {
  route = @new_route(trip)
  @versions[trip] = @company.revise(@trips[trip], route).int_at("version")
}

fn Shift.accept(edit self, trip: Int) {
  expect @trips[trip].accept(@versions[trip]).status()
    == if @model.accept(trip) { 204 } else { 409 }
}

fn begin_shift(seed: u32) -> Shift {
  var shift = Shift {
    rng: random.new(seed),
    company: new_company(),
    couriers: List.filled_by(4, i => add_person("courier {i}", "courier")),
    model: Model { trips: [], orders: List.filled(order_count, model.Order {}) },
  }

  for i in 0..order_count { _ = shift.company.add_order("order {i}") }
  for trip, courier in owners {
    rate = [0, 20, 35, 61][shift.rng.below(4)]
    percent = [0, 33, 50, 99, 100][shift.rng.below(5)]
    minimum = [0, 400, 1500, 3000][shift.rng.below(4)]
    stops = Map.of(model.stop_keys(order_count), key => (key, model.Stop {}))
    shift.model.trips.push(model.Trip { courier, rate, percent, minimum, stops })
    route = shift.new_route(trip)
    person = shift.couriers[courier]
    id = shift.company.try_offer(person.id, route, rate, percent, minimum).int_at("id")
    shift.trips.push(scene.Trip { id, courier: person })
    shift.versions.push(1)
    if shift.rng.below(5) > 0 { shift.accept(trip) }
  }

  shift
}

// A step takes two ticks. Most visits end on the first, and all else happens on the second.
fn Shift.begin_step(edit self) {
  wait(700ms)
  @model.pass_time()
  @step_times.push(Clock.now())
  wait(700ms)
  @model.pass_time()
}

// Returns the time and the tick of a visit that ends in that step.
fn Shift.ending_in(self, step: Int) -> (Moment, Int) { (@step_times[step], step * 2 + 1) }

// Returns when a report says that its visit ended, and the tick at which it really did. A third of
// reports are late, and some of the rest come from a clock that's up to a minute ahead.
fn Shift.draw_ending(edit self) -> (Moment, Int) {
  lateness = if @rng.below(3) == 0 { @rng.below(min(@step_times.size, 12)) } else { 0 }
  if lateness == 0 and @rng.below(3) == 0 {
    return (Clock.now() + 1s * (1 + @rng.below(60)), @model.tick)
  }

  step = @step_times.size - 1 - lateness
  @ending_in(step)
}

// Half of the visits took time, and some tie with the order's last pickup. Most pickups name
// whoever had the order then.
fn Shift.report(edit self, trip: Int, order: Int, action: Str) {
  history = @model.orders[order]
  (left_at, tick) = if history.pickups.last() is some((_, last)) and @rng.below(4) == 0 {
    step = (last - 1) / 2
    @ending_in(step)
  } else {
    @draw_ending()
  }

  arrived_at = left_at - 1ms * (@rng.below(2) * @rng.below(90_000))
  givers = [history.holder_at(tick), history.holder(), none]
  giver = if action == "picked_up" { givers[[0, 0, 0, 0, 1, 2][@rng.below(6)]] } else { none }
  visit = Reported { trip, stop: model.stop_visited(order, action), arrived_at, left_at }
  @send_report(visit, action, giver, tick)
}

// Reports the visit to the server and to the model, which have to agree on whether it's possible.
// `tick` is when it really ended.
fn Shift.send_report(edit self, visit: Reported, action: Str, giver: Int?, tick: Int) {
  reply = @company.send(@trips[visit.trip], scene.Visit {
    order_id: visit.stop.order + 1,
    action,
    from_trip_id: giver.map(at => @trips[at].id),
    arrived_at: visit.arrived_at,
    left_at: visit.left_at,
  })

  is_possible = @model.visit(visit.trip, visit.stop.order, action, giver, tick, visit.left_at)
  expect reply.status() == if is_possible { 201 } else { 409 }
  if not is_possible { return }

  @visits.push(visit)
  @model_wait(visit)
}

fn Shift.model_wait(edit self, visit: Reported) {
  if visit.stop.kind is :dropoff { return }
  @model.wait(visit.trip, visit.stop.order, visit.arrived_at.seconds(), visit.left_at.seconds())
}

// A third of corrections leave the end as it was, and a third take that of any visit, for ties.
fn Shift.correct(edit self) {
  at = @rng.below(@visits.size)
  was = @visits[at]
  (left_at, tick) = match @rng.below(3) {
    0 => (was.left_at, @ending_tick(was))
    1 => @draw_ending()
    else => {
      step = @step_times.find(@visits[@rng.below(@visits.size)].left_at) else 0
      @ending_in(step)
    }
  }

  arrived_at = left_at - 1ms * (min(@rng.below(4), 1) * @rng.below(90_000))
  trip = @trips[was.trip]
  shown = json.decode<ShownTrip>(trip.get().body)
  key = (was.stop.order + 1, was.stop.kind.name[..])
  stop =
    shown.stops.find_where(one => (one.order_id, one.kind[..]) == key) else panic("it's listed")
  is_possible = (arrived_at, left_at) != (was.arrived_at, was.left_at)
    and @model.correct(was.trip, was.stop, tick, left_at)
  expect @company.correct(trip, stop, arrived_at, left_at).status()
    == if is_possible { 201 } else { 409 }
  if not is_possible { return }

  @visits[at] = Reported { ..was, arrived_at, left_at }
  @model_wait(@visits[at])
}

fn Shift.ending_tick(self, visit: Reported) -> Int {
  @model.trips[visit.trip].stops[visit.stop].done_at else panic("it was reported")
}

data ShownStop is Json { order_id: Int, kind: Text }
data ShownTrip is Json { stops: List<ShownStop> }

fn Shift.challenge(edit self, trip: Int) {
  courier = @trips[trip].courier
  lines = courier.client.get("/lines?trip_id={@trips[trip].id}")
  if lines.int_at("items.size") == 0 { return }

  (line, cents) = ("items.{@rng.below(lines.int_at("items.size"))}", 1 + @rng.below(99))
  id = lines.int_at("{line}.id")
  is_duplicate = @open_challenges.any(open => open.line_id == id)
  reply = courier.challenge(id, cents)
  expect reply.status() == if is_duplicate { 409 } else { 201 }
  if is_duplicate { return }

  position = @model.challenges.size
  @open_challenges.push(OpenChallenge { id: reply.int_at("id"), line_id: id, position })
  (order, kind) = (lines.int_at("{line}.order_id") - 1, lines.text_at("{line}.kind"))
  @model.challenges.push(Entry { trip, order, kind, cents, week: @model.week })
}

type Event =
  | revise
  | accept
  | pick_up
  | turn_away
  | drop_off
  | cancel
  | tip
  | refund
  | challenge
  | decide
  | correct
  | decide_overpayment
  | pay
  | end_week

table weight(event: Event) -> Int {
  :pick_up                               => 6
  :revise or :accept or :tip or :correct => 4
  :drop_off or :refund                   => 3
  :end_week                              => 1
  else                                   => 2
}

fn Shift.take_step(edit self, kinds: [Event]) {
  @begin_step()
  events = kinds.flat_map(event => List.filled(weight(event), event))
  (trip, order) = (@rng.below(owners.size), @rng.below(order_count))
  match events[@rng.below(events.size)] {
    :revise => @revise(trip)
    :accept => @accept(trip)
    :pick_up => @report(trip, order, "picked_up")
    :turn_away => @report(trip, order, "turned_away")
    :drop_off => {
      holder = @model.orders[order].holder() else trip
      @report(if @rng.below(4) == 0 { trip } else { holder }, order, "dropped_off")
    }
    :cancel => expect @company.cancel(order + 1).status()
      == if @model.cancel(order) { 204 } else { 409 }
    :tip => {
      cents = 1 + @rng.below(200)
      expect @company.tip(order + 1, "charge {@model.tick}", cents).status() == 201
      @model.tips.push(model.Tip { order, cents, week: @model.week })
    }
    :refund => for at, tip in copy @model.tips {
      if not tip.is_held { continue }
      expect @company.payroll.post("/tips/{at + 1}/refund", "").status()
        == if @model.refund(at) { 204 } else { 409 }
    }
    :challenge => @challenge(trip)
    :decide => if not @open_challenges.is_empty() {
      open = @open_challenges[0]
      claimed = @model.challenges[open.position].cents
      cents = [0, 40, 80, claimed, claimed + 1][@rng.below(5)]
      is_decided = @model.decide(open.position, cents)
      expect @company.decide(open.id, cents).status() == if is_decided { 204 } else { 409 }
      if is_decided { _ = @open_challenges.remove(0) }
    }
    :correct => if not @visits.is_empty() { @correct() }
    :decide_overpayment => for at in 0..@model.overpayments.size {
      status = ["approved", "approved", "waived"].get(@rng.below(5)) else continue
      expect @company.decide_overpayment(at + 1, status).status()
        == if @model.decide_overpayment(at, status) { 204 } else { 409 }
    }
    :pay => {
      week = @rng.below(@model.week + 2)
      (due, recovered) = @model.pay(owners[trip], week)
      reply = @company.pay(@trips[trip].courier, monday(week), due, "transfer {@model.tick}")
      expect reply.status() == if due > 0 or recovered > 0 { 201 } else { 409 }
    }
    :end_week => if @model.week < 3 {
      move_clock(24h * 7)
      @model.week += 1
    }
  }

  @model.settle()
}

data Shown is Json {
  kind: Text,
  line_kind: Text?,
  courier_id: Int?,
  trip_id: Int?,
  order_id: Int?,
  cents: Int,
}

data ShownPage is Json { items: List<Shown>, next: Text? }

fn Shift.as_shown(self, item: Item) -> Shown {
  Shown {
    kind: item.kind,
    line_kind: item.line_kind,
    courier_id: item.trip.map(at => @trips[at].courier.id),
    trip_id: item.trip.map(at => @trips[at].id),
    order_id: item.order.map(at => at + 1),
    cents: item.cents,
  }
}

// `payments` has what's due and what's recovered, for each of the items' couriers.
fn totals_of(items: [Shown], payments: [(Int, Int)]) -> Text {
  var totals = json.object()
    .put("items", items.size)
    .put("due_cents", payments.sum(((due, _)) => due))
    .put("recovery_cents", payments.sum(((_, recovered)) => recovered))
  for (name, kind) in [
    ("open_stop_cents", "open_stop"),
    ("open_minimum_cents", "open_minimum"),
    ("challenged_cents", "open_challenge"),
  ] {
    totals = totals.put(name, items.filter(item => item.kind == kind).sum(item => item.cents))
  }

  totals.finish()
}

fn Shift.statement_items(self, week: Int) -> List<Shown> {
  path = "/statements/{monday(week)}"
  var shown = List<Shown>(), after = ""
  loop {
    page = json.decode<ShownPage>(@company.payroll.get("{path}/items?limit=40&after={after}").body)
    shown.append(page.items)
    after = page.next else return shown
  }
}

fn Shift.compare_statements(self, week: Int) {
  (shown, expected) = (@statement_items(week), @model.unsettled(week).map(item => @as_shown(item)))
  expect shown.map(item => json.encode(item)).sorted()
    == expected.map(item => json.encode(item)).sorted()

  // Whatever the model says, nobody is promised more than an order's one pickup and one drop-off.
  open =
    shown.filter(item => item.kind == "open_stop").map(item => (item.courier_id, item.order_id))
  expect open.all(key => open.count(other => other == key) <= 2)

  var once_paid = copy @model, payments = List<(Int, Int)>()
  for courier in 0..@couriers.size { payments.push(once_paid.pay(courier, week)) }

  statement = @company.payroll.get("/statements/{monday(week)}")
  expect statement.json_at("totals") == totals_of(expected, payments)
  expect statement.int_at("held_tip_cents")
    == expected.filter(item => item.kind == "held_tip").sum(item => item.cents)

  owed = @couriers.filter(courier => expected.any(item => item.courier_id == some(courier.id)))
  expect statement.int_at("couriers.items.size") == owed.size
  for i, courier in owed {
    at = @couriers.find_where(one => one.id == courier.id) else panic("they're in the shift")
    expect statement.int_at("couriers.items.{i}.courier_id") == courier.id
    expect statement.json_at("couriers.items.{i}.totals")
      == totals_of(expected.filter(item => item.courier_id == some(courier.id)), [payments[at]])
  }
}

fn Shift.compare_waiting(self) {
  for at, courier in @couriers {
    expect courier.net_waiting_cents() == @model.waiting_pay(at)
    own = @model.overpayments.filter(one => owners[one.trip] == at)
    expect courier.overpayments()
      == own.map(one => "{one.status} {one.recovered} of {one.cents}").join(", ")
  }
}

test "the server's statements agree with a plain model" (seed: u32)
    with scenarios, Keys, KeyChecks = scene.test_keys() {
  set_time_limit(5m)
  with_server(() => {
    var shift = begin_shift(seed)
    for _ in 0..70 {
      shift.take_step(Event.all)
      shift.compare_statements(shift.model.week)
    }

    for week in 0..shift.model.week { shift.compare_statements(week) }
    shift.compare_waiting()
  })
}

// Few of a whole shift's waits are corrected, and then recovered. Here most are.
test "waits that are corrected again and again are paid and recovered as in the plain model" (
  seed: u32,
) with scenarios, Keys, KeyChecks = scene.test_keys() {
  set_time_limit(5m)
  with_server(() => {
    var shift = begin_shift(seed)
    for _ in 0..25 { shift.take_step([:pick_up, :turn_away, :accept, :revise]) }
    for _ in 0..50 {
      shift.take_step([:correct, :correct, :turn_away, :decide_overpayment, :pay, :pay, :end_week])
      shift.compare_statements(shift.rng.below(shift.model.week + 1))
    }

    shift.compare_waiting()
  })
}

// Few of a whole shift's pickups are reported once their order has been delivered. Here many are.
test "orders that pass through many hands are paid as in the plain model" (seed: u32)
    with scenarios, Keys, KeyChecks = scene.test_keys() {
  set_time_limit(5m)
  with_server(() => {
    var shift = begin_shift(seed)
    for _ in 0..7 {
      for _ in 0..10 {
        shift.take_step([
          :pick_up,
          :pick_up,
          :drop_off,
          :drop_off,
          :tip,
          :correct,
          :revise,
          :accept,
        ])
      }

      shift.compare_statements(0)
    }
  })
}

// This doesn't ask the model what a statement should list, or know which kinds of item there are.
test "a trip that goes on as agreed earns just what the statement showed as still promised" (
  seed: u32,
) with scenarios, Keys, KeyChecks = scene.test_keys() {
  set_time_limit(5m)
  with_server(() => {
    var shift = begin_shift(seed)
    for _ in 0..shift.rng.below(30) {
      shift.take_step([:revise, :accept, :pick_up, :turn_away, :drop_off, :cancel])
    }

    // Each courier agrees to end their trip with just a pickup, of a new order.
    company = shift.company
    for trip in shift.trips {
      order = company.add_order("last of {trip.id}")
      company.agree(trip, [pickup(order, shift.rng.below(1000))])
      promised = shift.statement_items(0).filter(item => item.trip_id == some(trip.id))

      expect company.report(trip, order, "picked_up").status() == 201
      earned = shift.statement_items(0).filter(item => item.trip_id == some(trip.id))
      expect earned.all(item => item.kind == "unpaid_line")
      expect earned.sum(item => item.cents) == promised.sum(item => item.cents)
    }
  })
}

// Few of a shift's visits come after a withdrawn offer. Here one trip is revised and accepted at
// random, and then each of its pickups is reported, dated at any step. Then it's revised and
// corrected some more.
test "stops that are reported after many revisions are paid as in the plain model" (seed: u32)
    with scenarios, Keys, KeyChecks = scene.test_keys() {
  set_time_limit(5m)
  with_server(() => {
    var shift = begin_shift(seed)
    for _ in 0..10 {
      shift.begin_step()
      if shift.rng.below(3) == 0 { shift.accept(2) } else { shift.revise(2) }
    }

    for order in 0..order_count {
      step = shift.rng.below(shift.step_times.size)
      (at, tick) = shift.ending_in(step)
      stop = StopKey { order, kind: :pickup }
      visit = Reported { trip: 2, stop, arrived_at: at, left_at: at }
      shift.send_report(visit, "picked_up", none, tick)
      shift.model.settle()
    }

    shift.compare_statements(0)
    for _ in 0..12 {
      shift.begin_step()
      match shift.rng.below(5) {
        0 => shift.accept(2)
        1 | 2 if not shift.visits.is_empty() => shift.correct()
        else => shift.revise(2)
      }

      shift.model.settle()
      shift.compare_statements(0)
    }
  })
}
