import keys
import tasks
import server/scenarios { wait }
import ./scene { Company, Trip, add_person, dropoff, new_company, pickup, route, with_server }

with scenarios
with Keys, KeyChecks = scene.test_keys()

const week: Str = "2027-03-01"

// Ann accepts a trip for a new order, with a minimum of 1000.
fn begin() -> (Company, Trip, Int) {
  company = new_company()
  order = company.add_order("soup")
  (company, company.start(add_person("ann", "courier"), route([order]), minimum: 1000), order)
}

fn Trip.line_field(self, position: Int, field: Str) -> Int {
  @courier.client.get("/lines?trip_id={@id}").int_at("items.{position}.{field}")
}

test "a finished trip is topped up beside its waiting, in a line that's paid and challenged" {
  with_server(() => {
    (company, trip, order) = begin()
    now = Clock.now()
    _ = company.report_at(trip, order, "picked_up", now - 10m, now)
    expect trip.lines() == "base 300, waiting 200"
    _ = company.report(trip, order, "dropped_off")
    expect trip.lines() == "base 300, waiting 200, base 500, minimum 200"
    expect trip.line_field(3, "order_id") == order

    expect company.payroll.get("/statements/{week}").int_at("totals.due_cents") == 1200
    expect company.pay(trip.courier, week, 1200).status() == 201
    challenge = trip.courier.challenge(trip.line_field(3, "id"), 40)
    expect challenge.status() == 201
    expect company.decide(challenge.int_at("id"), 40).status() == 204
    expect company.statement_items() == "unpaid_line 40"
  })
}

test "a trip whose pay is enough gets no line" {
  with_server(() => {
    (company, ann) = (new_company(), add_person("ann", "courier"))
    cases: List<(Int?, Text)> = [(801, ", minimum 1"), (800, ""), (none, "")]
    for i, (minimum, top_up) in cases {
      order = company.add_order("soup {i}")
      trip = company.start(ann, route([order]), minimum)
      company.deliver(trip, order)
      expect trip.lines() == "base 300, base 500{top_up}"
      expect trip.get().int_at("minimum_cents") == (minimum else 0)
    }
  })
}

test "a canceled trip is only finished once the courier has turned up" {
  with_server(() => {
    (company, trip, order) = begin()
    _ = company.cancel(order)
    expect trip.lines() == "cancellation 150, cancellation 250"
    _ = company.report(trip, order, "turned_away")
    expect trip.lines() == "cancellation 150, cancellation 250, base 150, minimum 450"
  })
}

test "a cancellation finishes each trip that has a visit" {
  with_server(() => {
    (company, trip, order) = begin()
    bobs = company.start(add_person("bob", "courier"), route([order]), minimum: 700)
    cys = company.start(add_person("cy", "courier"), route([order]), minimum: 700)
    _ = company.report(trip, order, "picked_up")
    _ = company.report(bobs, order, "turned_away")
    _ = company.cancel(order)
    expect trip.lines() == "base 300, cancellation 250, minimum 450"
    expect bobs.lines() == "base 300, cancellation 250, minimum 150"
    expect cys.lines() == "cancellation 150, cancellation 250"
  })
}

test "another trip's report finishes a trip" {
  with_server(() => {
    (company, trip, order) = begin()
    bobs = company.start(add_person("bob", "courier"), route([order]))
    _ = company.report(trip, order, "picked_up")
    _ = company.hand_over(order, trip, bobs)
    expect trip.lines() == "base 300, handover 250, minimum 450"
    expect bobs.lines() == "base 300"
  })
}

test "an acceptance finishes a trip, unless it opens another stop" {
  with_server(() => {
    (company, ann) = (new_company(), add_person("ann", "courier"))
    (a, b, c) = (company.add_order("a"), company.add_order("b"), company.add_order("c"))
    trip = company.start(ann, route([a, b]), minimum: 2000)
    company.deliver(trip, b)
    if each(false, true) { company.agree(trip, route([b, c])) }
    version = company.revise(trip, route([b])).int_at("version")
    expect trip.lines() == "base 300, base 500"
    expect trip.accept(version).status() == 204
    expect trip.lines() == "base 300, base 500, minimum 1200"
    expect trip.line_field(2, "order_id") == b
  })
}

test "a stop that's only offered isn't open, and what's earned later is paid on top" {
  with_server(() => {
    (company, trip, soup) = begin()
    pie = company.add_order("pie")
    _ = company.revise(trip, route([soup, pie]))
    company.deliver(trip, soup)
    expect trip.lines() == "base 300, base 500, minimum 200"

    expect trip.accept(2).status() == 204
    wait(1s)
    company.deliver(trip, pie)
    expect trip.lines() == "base 300, base 500, minimum 200, base 300, base 500"
  })
}

test "a trip whose stops are still short of its minimum isn't topped up again" {
  with_server(() => {
    (company, trip, order) = begin()
    company.deliver(trip, order)
    company.agree(trip, [pickup(order, 310), dropoff(order, 500)])
    expect trip.lines() == "base 300, base 500, minimum 200, base 10"
  })
}

test "nothing is recovered from a minimum" {
  with_server(() => {
    (company, trip, order) = begin()
    (ann, now) = (trip.courier, Clock.now())
    earlier = company.wait_for(ann, "pie", now - 50m, now)
    _ = company.report(earlier, earlier.get().int_at("stops.0.order_id"), "dropped_off")
    expect company.pay(ann, week, 1800, "earlier").status() == 201
    _ = company.correct(earlier, 0, now, now)
    _ = company.decide_overpayment(1, "approved")

    company.deliver(trip, order)
    expect company.pay(ann, week, 1000).status() == 201
    expect ann.overpayments() == "approved 0 of 1000"
  })
}

test "tips, late tips and awards don't count toward a minimum" {
  with_server(() => {
    (company, ann) = (new_company(), add_person("ann", "courier"))
    (soup, pie, tea) =
      (company.add_order("soup"), company.add_order("pie"), company.add_order("tea"))
    trip = company.start(ann, route([soup, tea]) + [pickup(pie, 0)], minimum: 2000)
    _ = company.tip(soup, "a", 700)
    company.deliver(trip, soup)
    _ = company.decide(ann.challenge(1, 40).int_at("id"), 40)

    tip = company.tip(pie, "a", 60).int_at("id")
    _ = company.cancel(pie)
    _ = company.payroll.post("/tips/{tip}/refund", "")
    _ = company.report(trip, pie, "picked_up")
    company.deliver(trip, tea)
    expect trip.lines()
      == "base 300, base 500, tip 700, adjustment 40, cancellation 0, base 0, late_tip 60, "
        + "base 300, base 500, minimum 400"
  })
}

test "the line's order is that of the first report, and not of the earliest visit" {
  with_server(() => {
    (company, ann) = (new_company(), add_person("ann", "courier"))
    (soup, pie) = (company.add_order("soup"), company.add_order("pie"))
    trip = company.start(ann, [pickup(soup, 300), pickup(pie, 300)], minimum: 1000)
    _ = company.report(trip, pie, "picked_up")
    _ = company.pick_up_at(trip, soup, Clock.now() - 500ms)
    expect trip.lines() == "base 300, base 300, minimum 400"
    expect trip.line_field(2, "order_id") == pie
  })
}

test "a statement lists the rest of an open trip's minimum, until the trip is finished" {
  with_server(() => {
    (company, ann) = (new_company(), add_person("ann", "courier"))
    order = company.add_order("soup")
    trip = company.offer(ann, route([order]), minimum: 5000)
    expect company.statement_items() == ""
    expect trip.accept(1).status() == 204
    expect company.statement_items() == "open_stop 300, open_stop 500, open_minimum 4200"

    item = company.payroll.get("/statements/{week}/items?kind=open_minimum")
    expect scene.amounts(item) == "open_minimum 4200" and not item.contains("order_id")
    expect item.int_at("items.0.id") == trip.id and item.int_at("items.0.trip_id") == trip.id
    expect item.int_at("items.0.courier_id") == ann.id
    expect item.text_at("items.0.since") == trip.get().text_at("accepted_at")
    statement = company.payroll.get("/statements/{week}")
    for totals in ["totals", "couriers.items.0.totals"] {
      expect statement.int_at("{totals}.items") == 3 and statement.int_at("{totals}.due_cents") == 0
      expect statement.int_at("{totals}.open_minimum_cents") == 4200
    }

    wait(10m)
    _ = company.report_at(trip, order, "picked_up", Clock.now() - 10m, Clock.now())
    expect company.pay(ann, week, 500).status() == 201
    for monday in [week, "2027-03-08"] {
      expect company.statement_items(monday) == "open_stop 500, open_minimum 4200"
    }

    expect company.statement_items("2027-02-22") == ""
    _ = company.cancel(order)
    expect company.statement_items() == "unpaid_line 250, unpaid_line 4450"
    expect trip.lines().ends_with("minimum 4450")
  })
}

fn Company.open_minimums(self, query: Str = "") -> Text {
  scene.amounts(@payroll.get("/statements/{week}/items?kind=open_minimum{query}"))
}

test "an open minimum is only listed if it's above 0, and is filtered and paged like any item" {
  with_server(() => {
    (company, ann, bo) = (new_company(), add_person("ann", "courier"), add_person("bo", "courier"))
    orders = List.filled_by(3, i => company.add_order("soup {i}"))
    _ = company.start(ann, [pickup(orders[0], 0), dropoff(orders[0], 0)], minimum: 1500)
    _ = company.start(ann, route([orders[1]]), minimum: 800)
    _ = company.start(bo, route([orders[2]]), minimum: 801)
    expect company.open_minimums() == "open_minimum 1500, open_minimum 1"
    expect company.open_minimums("&courier_id={bo.id}") == "open_minimum 1"

    first = company.payroll.get("/statements/{week}/items?limit=7")
    expect scene.amounts(first).ends_with("open_stop 500, open_minimum 1500")
    expect company.open_minimums("&after={first.text_at("next")}") == "open_minimum 1"
  })
}

test "an open minimum grows as stops are lost, and goes with the last of them" {
  with_server(() => {
    (company, ann) = (new_company(), add_person("ann", "courier"))
    orders = ["soup", "pie"].map(name => company.add_order(name))
    _ = company.start(ann, route(orders), minimum: 2000)
    expect company.open_minimums() == "open_minimum 400"
    _ = company.cancel(orders[0])
    expect company.open_minimums() == "open_minimum 800"
    _ = company.cancel(orders[1])
    expect company.open_minimums() == ""
  })
}

test "a trip that has been topped up has no open minimum, even once it's opened again" {
  with_server(() => {
    (company, trip, soup) = begin()
    company.deliver(trip, soup)
    company.agree(trip, route([soup]) + [pickup(company.add_order("pie"), 1)])
    expect trip.statuses() == "completed, completed, promised" and company.open_minimums() == ""
  })
}

fn Trip.top_ups(self) -> List<Text> {
  @lines().split(',').map(line => copy line.trim()).filter(line => line.starts_with("minimum"))
}

test "events on different orders that finish a trip together top it up once" {
  with_server(() => {
    (company, ann, bob) =
      (new_company(), add_person("ann", "courier"), add_person("bob", "courier"))
    for round in 0..4 {
      orders = List.filled_by(4, i => company.add_order("{round} {i}"))
      trip = company.start(ann, route(orders), minimum: 3000)
      bobs = company.start(bob, route([orders[2]]))
      for order in orders[..3] { _ = company.report(trip, order, "picked_up") }
      _ = company.revise(trip, route(orders[..3]))

      // In every other round, only the orders' own events are left to race.
      if round % 2 == 0 { _ = trip.accept(2) }
      statuses = tasks.map_index(4, i => match i {
        0 => company.report(trip, orders[0], "dropped_off").status()
        1 => company.cancel(orders[1]).status()
        2 => company.hand_over(orders[2], trip, bobs).status()
        else => trip.accept(2).status()
      })

      expect statuses == [201, 204, 201, 204] and trip.top_ups() == ["minimum 1100"]
    }
  })
}

test "of reports that could each finish a trip, one tops it up and the other is paid on top" {
  with_server(() => {
    (company, ann) = (new_company(), add_person("ann", "courier"))
    orders = ["soup", "pie"].map(name => company.add_order(name))
    trip = company.start(ann, route(orders), minimum: 1000)
    for order in orders { _ = company.cancel(order) }
    statuses = tasks.map_index(2, i => company.report(trip, orders[i], "turned_away").status())
    expect statuses == [201, 201] and trip.top_ups() == ["minimum 50"]
    expect company.pay(ann, week, 1150).status() == 201
  })
}

test "whatever fails, a retried report tops a trip up once" {
  set_time_limit(5m)
  with_server(() => {
    (company, trip, order) = begin()
    _ = company.report(trip, order, "picked_up")
    simulate(() => { _ = company.report(trip, order, "dropped_off") })
    _ = company.report(trip, order, "dropped_off")
    expect trip.lines() == "base 300, base 500, minimum 200"
  })
}
