import keys
import server/scenarios { wait }
import ./scene { add_person, dropoff, new_company, pickup, route, with_server }

with scenarios
with Keys, KeyChecks = scene.test_keys()

test "after a flat tire, each courier is paid for their own part" {
  with_server(() => {
    (company, ann, bo) = (new_company(), add_person("ann", "courier"), add_person("bo", "courier"))
    order = company.add_order("soup")
    first = company.start(ann, route([order]))
    _ = company.report(first, order, "picked_up")
    second = company.start(bo, [pickup(order, 200), dropoff(order, 400)])
    expect first.statuses() == "completed, promised" and second.statuses() == "promised, promised"

    expect company.hand_over(order, first, second).status() == 201
    expect first.statuses() == "completed, handed_over"
    expect company.report(first, order, "dropped_off").text_at("code") == "wrong_carrier"
    expect company.report(second, order, "dropped_off").status() == 201
    expect first.lines() == "base 300, handover 250"
    expect second.lines() == "base 200, base 400"
  })
}

test "a handover has to name the trip that has the order" {
  with_server(() => {
    company = new_company()
    order = company.add_order("soup")
    trips = company.start_each(["ann", "bo", "cy"], order)
    expect company.hand_over(order, trips[0], trips[1]).text_at("code") == "wrong_carrier"
    _ = company.report(trips[0], order, "picked_up")
    expect company.report(trips[1], order, "picked_up").text_at("code") == "wrong_carrier"
    expect company.hand_over(order, trips[1], trips[2]).text_at("code") == "wrong_carrier"
    _ = company.report(trips[0], order, "dropped_off")
    expect company.hand_over(order, trips[0], trips[1]).text_at("code") == "delivered"
  })
}

test "a trip can't take an order over until a version lists a pickup, which needn't be accepted" {
  with_server(() => {
    company = new_company()
    order = company.add_order("soup")
    ann = company.start(add_person("ann", "courier"), route([order]))
    _ = company.report(ann, order, "picked_up")
    bob = company.start(add_person("bob", "courier"), [dropoff(order, 500)])
    takeover = company.hand_over(order, ann, bob)
    expect takeover.status() == 409 and takeover.text_at("code") == "not_offered"
    delivery = company.report(bob, order, "dropped_off")
    expect delivery.status() == 409 and delivery.text_at("code") == "wrong_carrier"

    _ = company.revise(bob, [pickup(order, 0), dropoff(order, 500)])
    expect company.hand_over(order, ann, bob).status() == 201
    expect company.report(bob, order, "dropped_off").status() == 201
    expect ann.lines() == "base 300, handover 250" and bob.lines() == "base 0, base 500"
  })
}

test "a courier who never carried the order gets lines of nothing once another delivers it" {
  with_server(() => {
    (company, ann, bo) = (new_company(), add_person("ann", "courier"), add_person("bo", "courier"))
    order = company.add_order("soup")
    first = company.start(ann, route([order]))
    company.deliver(company.start(bo, route([order])), order)
    expect first.statuses() == "reassigned, reassigned"
    expect first.lines() == "handover 0, handover 0"
  })
}

test "a courier who was turned away earns a share of the drop-off once another delivers it" {
  with_server(() => {
    company = new_company()
    (order, other) = (company.add_order("soup"), company.add_order("pie"))
    stops = [pickup(order, 300), dropoff(order, 505), pickup(other, 100), dropoff(other, 100)]
    ann = company.start(add_person("ann", "courier"), stops)
    [bob, cy] = company.start_each(["bob", "cy"], order) else panic("two")
    _ = company.report(bob, order, "picked_up")

    if each(true, false) {
      expect company.report(ann, order, "turned_away").status() == 201
      expect ann.lines() == "base 300"
      _ = company.report(bob, order, "dropped_off")
      expect ann.lines() == "base 300, handover 253"
    } else {
      // What counts is what was agreed at the delivery.
      _ = company.report(bob, order, "dropped_off")
      company.agree(ann, [dropoff(order, 900)] + stops[2..])
      expect company.report(ann, order, "turned_away").status() == 201
      expect ann.lines() == "handover 0, handover 0, base 300, handover 253"
    }

    expect cy.lines() == "handover 0, handover 0"

    // She didn't turn up for her other order.
    company.deliver(company.start_each(["di"], other)[0], other)
    expect ann.statuses() == "completed, reassigned, reassigned, reassigned"
    expect ann.lines().ends_with("handover 253, handover 0, handover 0")
  })
}

test "a handover and then a cancellation pay for the lost drop-off once" {
  with_server(() => {
    (company, ann, bo) = (new_company(), add_person("ann", "courier"), add_person("bo", "courier"))
    order = company.add_order("soup")
    trips = [ann, bo].map(one => company.start(one, route([order])))
    _ = company.report(trips[0], order, "picked_up")
    _ = company.hand_over(order, trips[0], trips[1])
    wait(1m)
    _ = company.cancel(order)
    expect trips[0].lines() == "base 300, handover 250"
    expect trips[1].lines() == "base 300, cancellation 250"
  })
}

test "a handover that's reported by a fast clock comes before whatever happens next" {
  with_server(() => {
    (company, ann, bo) = (new_company(), add_person("ann", "courier"), add_person("bo", "courier"))
    order = company.add_order("soup")
    trips = [ann, bo].map(one => company.start(one, route([order])))
    _ = company.report(trips[0], order, "picked_up")
    ahead = Clock.now() + 30s
    _ = company.send(trips[1], scene.Visit {
      order_id: order,
      action: "picked_up",
      from_trip_id: trips[0].id,
      arrived_at: ahead,
      left_at: ahead,
    })

    company.agree(trips[0], [])
    _ = company.cancel(order)
    expect trips[0].statuses() == "completed, handed_over"
    expect trips[0].lines() == "base 300, handover 250"
  })
}

test "a carrier who is reported after the next pickup is paid, and shares the tip" {
  with_server(() => {
    company = new_company()
    order = company.add_order("soup")
    trips = company.start_each(["ann", "bob"], order)
    _ = company.tip(order, "a", 301)
    arrived = Clock.now()
    wait(20m)
    _ = company.report(trips[1], order, "picked_up")

    is_delivered = each(true, false)
    if is_delivered { _ = company.report(trips[1], order, "dropped_off") }
    expect company.report_at(trips[0], order, "picked_up", arrived, arrived + 5m).status() == 201
    expect trips[0].statuses() == "completed, handed_over"
    if is_delivered {
      expect trips[0].lines()
        == "handover 0, handover 0, base 300, handover 250, late_tip 151, waiting 100"
      expect trips[1].lines() == "base 300, base 500, tip 301"
    } else {
      expect company.report(trips[0], order, "dropped_off").text_at("code") == "wrong_carrier"
      expect company.report(trips[1], order, "dropped_off").status() == 201
      expect trips[0].lines() == "base 300, handover 250, waiting 100, tip 151"
      expect trips[1].lines() == "base 300, base 500, tip 150"
    }
  })
}

test "a late pickup has to name whoever had the order then" {
  with_server(() => {
    company = new_company()
    order = company.add_order("soup")
    [ann, bob, cy, di] = company.start_each(["ann", "bob", "cy", "di"], order) else panic("four")
    _ = company.tip(order, "a", 100)
    began = Clock.now()
    wait(1h)
    _ = company.pick_up_at(ann, order, began)
    _ = company.pick_up_at(cy, order, began + 20m, ann.id)
    _ = company.report(cy, order, "dropped_off")

    expect company.pick_up_at(bob, order, began + 10m).text_at("code") == "delivered"
    expect company.pick_up_at(bob, order, began + 10m, cy.id).text_at("code") == "delivered"
    expect company.pick_up_at(bob, order, began + 10m, ann.id).status() == 201
    expect company.pick_up_at(di, order, began + 30m, cy.id).text_at("code") == "delivered"
    expect ann.lines() == "base 300, handover 250, tip 50"
    expect bob.lines() == "handover 0, handover 0, base 300, handover 250, late_tip 33"
    expect cy.lines() == "base 300, base 500, tip 50"
    expect di.lines() == "handover 0, handover 0"
  })
}

test "a late pickup goes after any that ended at the same moment" {
  with_server(() => {
    company = new_company()
    order = company.add_order("soup")
    [ann, bob, cy] = company.start_each(["ann", "bob", "cy"], order) else panic("three")
    _ = company.tip(order, "a", 100)
    began = Clock.now()
    wait(1m)
    _ = company.pick_up_at(ann, order, began)
    _ = company.hand_over(order, ann, cy)

    expect company.pick_up_at(bob, order, began).text_at("code") == "wrong_carrier"
    expect company.pick_up_at(bob, order, began, cy.id).text_at("code") == "out_of_order"
    expect company.pick_up_at(bob, order, began, ann.id).status() == 201
    expect company.report(cy, order, "dropped_off").status() == 201
    expect ann.lines() == "base 300, handover 250, tip 34"
    expect bob.lines() == "base 300, handover 250, tip 33"
  })
}

test "a carrier whose pickup ended no later than the delivering trip's is paid, and shares tips" {
  with_server(() => {
    company = new_company()
    order = company.add_order("soup")
    [ann, bob] = company.start_each(["ann", "bob"], order) else panic("two")
    _ = company.tip(order, "a", 1000)
    now = Clock.now()
    (hers, his, delivered) = each((now, now, now), (now + 20s, now + 40s, now + 50s))
    _ = company.pick_up_at(bob, order, his)
    _ = company.report_at(bob, order, "dropped_off", delivered, delivered)

    for too_late in [his + 1us, his + 1s] {
      expect company.pick_up_at(ann, order, too_late).text_at("code") == "delivered"
    }

    expect company.pick_up_at(ann, order, hers).status() == 201
    _ = company.tip(order, "b", 301)
    expect ann.lines() == "handover 0, handover 0, base 300, handover 250, late_tip 500, tip 151"
    expect bob.lines() == "base 300, base 500, tip 1000, tip 150"
  })
}

test "a pickup that ties with the delivering trip's has to name the carrier before that" {
  with_server(() => {
    company = new_company()
    order = company.add_order("soup")
    [ann, bob, cy] = company.start_each(["ann", "bob", "cy"], order) else panic("three")
    _ = company.tip(order, "a", 100)
    _ = company.report(cy, order, "picked_up")
    tie = Clock.now()
    _ = company.pick_up_at(bob, order, tie, cy.id)
    _ = company.report(bob, order, "dropped_off")

    expect company.pick_up_at(ann, order, tie).text_at("code") == "delivered"
    expect company.pick_up_at(ann, order, tie, bob.id).text_at("code") == "delivered"
    expect company.pick_up_at(ann, order, tie, cy.id).status() == 201
    expect ann.lines() == "handover 0, handover 0, base 300, handover 250, late_tip 33"
    expect bob.lines() == "base 300, base 500, tip 50"
    expect cy.lines() == "base 300, handover 250, tip 50"
  })
}

test "a late pickup is compared with the delivering trip's as that was corrected" {
  with_server(() => {
    company = new_company()
    order = company.add_order("soup")
    [ann, bob, cy] = company.start_each(["ann", "bob", "cy"], order) else panic("three")
    noon = Clock.now()
    wait(1h)
    _ = company.pick_up_at(bob, order, noon + 10m)
    _ = company.report(bob, order, "dropped_off")
    tie = noon + each(5m, 15m)
    expect company.correct(bob, 0, tie, tie).status() == 201

    expect company.pick_up_at(ann, order, tie + 1s).text_at("code") == "delivered"
    expect company.pick_up_at(ann, order, tie).status() == 201
    expect company.correct(ann, 0, noon, noon).status() == 201
    expect company.pick_up_at(cy, order, tie, ann.id).status() == 201
    _ = company.tip(order, "a", 302)
    for trip in [ann, cy] {
      expect trip.lines().ends_with("base 300, handover 250, tip 101")
    }

    expect bob.lines() == "base 300, base 500, tip 100"
  })
}

test "a handover before the courier's acceptance pays a share of the first amount that they accept" {
  with_server(() => {
    company = new_company()
    order = company.add_order("soup")
    bob = company.start_each(["bob"], order)[0]
    ann = company.offer(add_person("ann", "courier"), [pickup(order, 300), dropoff(order, 505)])
    noon = Clock.now()
    wait(20m)

    is_bob_first = each(false, true)
    if is_bob_first {
      expect company.pick_up_at(bob, order, noon + 10m).status() == 201
    }

    expect ann.accept(1).status() == 204
    expect company.pick_up_at(ann, order, noon).status() == 201
    if not is_bob_first {
      expect company.pick_up_at(bob, order, noon + 10m, ann.id).status() == 201
    }

    expect ann.lines() == "base 300, handover 253"
    company.agree(ann, [pickup(order, 300), dropoff(order, 900)])
    expect ann.lines() == "base 300, handover 253"
  })
}

test "a drop-off that was given up only earns a share if that came after the handover" {
  with_server(() => {
    company = new_company()
    order = company.add_order("soup")
    bob = company.start_each(["bob"], order)[0]
    noon = Clock.now()
    ann = company.start_each(["ann"], order)[0]
    _ = company.pick_up_at(ann, order, noon - 1m)
    company.agree(ann, [])

    (taken_at, share) = each((Clock.now(), ""), (noon, ", handover 250"))
    expect company.pick_up_at(bob, order, taken_at, ann.id).status() == 201
    expect ann.lines() == "base 300{share}"

    // Accepting it again isn't accepting it first.
    company.agree(ann, [dropoff(order, 900)])
    expect ann.lines() == "base 300{if share == "" { ", handover 0" } else { share }}"
  })
}

test "a drop-off that's first accepted once it's handed over isn't a second open promise" {
  with_server(() => {
    (company, ann) = (new_company(), add_person("ann", "courier"))
    order = company.add_order("soup")
    first = company.start(ann, [pickup(order, 300)])
    bob = company.start_each(["bob"], order)[0]
    _ = company.report(first, order, "picked_up")
    _ = company.hand_over(order, first, bob)

    // She's to take it back on a new trip, when the first is given its drop-off.
    second = company.start(ann, route([order]))
    company.agree(first, route([order]))
    expect first.lines() == "base 300, handover 250"
    expect second.statuses() == "promised, promised"
  })
}

test "an order that was canceled before its handover pays nothing for a drop-off accepted later" {
  with_server(() => {
    company = new_company()
    order = company.add_order("soup")
    bob = company.start_each(["bob"], order)[0]
    ann = company.start(add_person("ann", "courier"), [pickup(order, 300)])
    _ = company.report(ann, order, "picked_up")
    _ = company.cancel(order)
    wait(1s)
    expect company.hand_over(order, ann, bob).status() == 201
    company.agree(ann, [dropoff(order, 500)])
    expect ann.lines() == "base 300, cancellation 0"
  })
}

// Two reports from a fast clock may reach the order's lock in another order than they began in.
test "a handover stays after the pickup that it named, even if it counts as done sooner" {
  (now, ahead) = (Moment.epoch(), Moment.epoch() + 30s)
  var journey = Journey {}
  journey.add_pickup(Pickup { trip_id: 1, courier_id: 1, done_at: now, left_at: ahead })
  journey.add_pickup(Pickup { trip_id: 2, courier_id: 2, done_at: now - 1ms, left_at: ahead })
  expect journey.pickups.map(one => one.trip_id) == [1, 2]
}

fn minute(n: Int) -> Moment { Moment.epoch() + 1m * n }

test "a step can be corrected to any time from the one before it to the one after" {
  pickups = [1, 2, 3].map(n => {
    Pickup { trip_id: n, courier_id: n, done_at: minute(n * 10), left_at: minute(n * 10) }
  })

  journey = Journey { pickups, delivered_at: minute(40) }
  for n in 0..=50 {
    expect journey.keeps_its_place(1, :picked_up, minute(n)) == (n <= 20)
    expect journey.keeps_its_place(2, :picked_up, minute(n)) == (10 <= n <= 30)
    expect journey.keeps_its_place(3, :picked_up, minute(n)) == (20 <= n <= 40)
    expect journey.keeps_its_place(3, :dropped_off, minute(n)) == (30 <= n)
    expect journey.keeps_its_place(4, :turned_away, minute(n))

    // A cancellation isn't a step.
    canceled = Journey { pickups, canceled_at: minute(40) }
    expect canceled.keeps_its_place(3, :picked_up, minute(n)) == (20 <= n)
  }
}
