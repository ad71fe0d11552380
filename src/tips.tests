import keys
import tasks
import server/scenarios { wait }
import ./scene { add_person, dropoff, new_company, pickup, route, with_server }

with scenarios
with Keys, KeyChecks = scene.test_keys()

test "a tip is held until delivery, and then every cent goes to the carriers" {
  with_server(() => {
    (company, ann, bo) = (new_company(), add_person("ann", "courier"), add_person("bo", "courier"))
    order = company.add_order("soup")
    trips = [ann, bo, add_person("cy", "courier")].map(courier => {
      company.start(courier, route([order]))
    })

    expect company.tip(order, "at checkout", 501).status() == 201
    _ = company.report(trips[0], order, "picked_up")
    _ = company.hand_over(order, trips[0], trips[1])
    expect trips[0].lines() == "base 300, handover 250"

    _ = company.report(trips[1], order, "dropped_off")
    expect company.tip(order, "afterward", 100).status() == 201
    expect company.tip(order, "afterward", 100).text_at("code") == "duplicate"
    expect trips[0].lines() == "base 300, handover 250, tip 251, tip 50"
    expect trips[1].lines() == "base 300, base 500, tip 250, tip 50"
    expect trips[2].lines() == "handover 0, handover 0"
  })
}

test "a courier who carries an order twice gets one share" {
  with_server(() => {
    (company, ann, bo) = (new_company(), add_person("ann", "courier"), add_person("bo", "courier"))
    order = company.add_order("soup")
    var trips = [ann, bo].map(one => company.start(one, [pickup(order, 0), dropoff(order, 0)]))
    _ = company.report(trips[0], order, "picked_up")
    _ = company.hand_over(order, trips[0], trips[1])
    trips.push(company.start(ann, [pickup(order, 0), dropoff(order, 0)]))
    _ = company.hand_over(order, trips[1], trips[2])
    _ = company.report(trips[2], order, "dropped_off")
    _ = company.tip(order, "a", 600)
    expect trips[0].lines().ends_with("tip 300") and trips[1].lines().ends_with("tip 300")
    expect not trips[2].lines().contains("tip")
  })
}

test "a tip doesn't offset pay that's promised afterward" {
  with_server(() => {
    (company, ann) = (new_company(), add_person("ann", "courier"))
    order = company.add_order("soup")
    trip = company.start(ann, route([order]))
    _ = company.tip(order, "a", 5000)
    company.deliver(trip, order)
    company.agree(trip, [pickup(order, 300), dropoff(order, 600)])
    expect trip.lines() == "base 300, base 500, tip 5000, base 100"
  })
}

test "a canceled order's tip goes to its carrier, and can only be refunded if it had none" {
  with_server(() => {
    (company, ann) = (new_company(), add_person("ann", "courier"))
    (soup, pie) = (company.add_order("soup"), company.add_order("pie"))
    trip = company.start(ann, [pickup(soup, 300), pickup(pie, 100)])
    refunds = [soup, pie].map(order => "/tips/{company.tip(order, "a", 70).int_at("id")}/refund")
    expect company.payroll.post(refunds[1], "").text_at("code") == "owed_to_couriers"
    _ = company.report(trip, soup, "picked_up")
    for order in [soup, pie] { _ = company.cancel(order) }

    expect company.payroll.post(refunds[0], "").text_at("code") == "owed_to_couriers"
    expect company.dispatch.post(refunds[1], "").status() == 403
    expect company.payroll.post(refunds[1], "").status() == 204
    expect trip.lines() == "base 300, tip 70, cancellation 50"
  })
}

test "tips that arrive with the delivery are each shared once" {
  with_server(() => {
    (company, ann) = (new_company(), add_person("ann", "courier"))
    order = company.add_order("soup")
    trip = company.start(ann, route([order]))
    _ = company.report(trip, order, "picked_up")
    statuses = tasks.map_index(4, i => {
      if i == 1 { return company.report(trip, order, "dropped_off").status() }
      company.tip(order, "charge {i}", 70).status()
    })

    expect statuses.all(status => status == 201)
    expect trip.lines() == "base 300, base 500, tip 70, tip 70, tip 70"
  })
}

test "a courier whose pickup is reported after the refund still gets the tip" {
  with_server(() => {
    (company, ann) = (new_company(), add_person("ann", "courier"))
    order = company.add_order("soup")
    trip = company.start(ann, route([order]))
    tip = company.tip(order, "a", 70).int_at("id")
    _ = company.cancel(order)
    expect company.payroll.post("/tips/{tip}/refund", "").status() == 204

    company.deliver(trip, order)
    expect trip.lines() == "cancellation 150, cancellation 250, base 150, late_tip 70, base 250"
  })
}

test "a courier whose handover is reported after the cancellation still gets a share" {
  with_server(() => {
    (company, ann, bo) = (new_company(), add_person("ann", "courier"), add_person("bo", "courier"))
    order = company.add_order("soup")
    var trips = [ann, bo].map(one => company.start(one, [pickup(order, 0)]))
    _ = company.tip(order, "a", 601)
    _ = company.report(trips[0], order, "picked_up")
    trips.push(company.start(ann, [pickup(order, 0)]))
    _ = company.cancel(order)
    for i in 0..2 {
      expect company.hand_over(order, trips[i], trips[i + 1]).status() == 201
    }

    _ = company.tip(order, "b", 100)

    expect trips[0].lines() == "base 0, tip 601, tip 50"
    expect trips[1].lines() == "cancellation 0, base 0, late_tip 300, tip 50"
    expect trips[2].lines() == "cancellation 0, base 0"
  })
}

test "whichever way a refund and a pickup race, the courier gets the tip once" {
  with_server(() => {
    (company, ann) = (new_company(), add_person("ann", "courier"))
    for head_start in [0ms, 1ms, 2ms, 4ms, 8ms] {
      order = company.add_order("soup {head_start}")
      trip = company.start(ann, [pickup(order, 0)])
      tip = company.tip(order, "a", 70).int_at("id")
      _ = company.cancel(order)
      statuses = tasks.map_index(2, i => {
        if i == 0 { return company.report(trip, order, "picked_up").status() }
        wait(head_start)
        company.payroll.post("/tips/{tip}/refund", "").status()
      })

      expect statuses is [201, 204 | 409]
      kind = if statuses[1] == 204 { "late_tip" } else { "tip" }
      expect trip.lines() == "cancellation 0, base 0, {kind} 70"
    }
  })
}

test "each carrier gets a share, in whatever order the pickups are reported" {
  with_server(() => {
    company = new_company()
    couriers = ["ann", "bo", "cy"].map(name => add_person(name, "courier"))
    ending = each("canceled first", "delivered at once", "delivered last")
    for n, reported in [[0, 1, 2], [0, 2, 1], [1, 0, 2], [1, 2, 0], [2, 0, 1], [2, 1, 0]] {
      order = company.add_order("soup {n}")
      trips = couriers.map(one => company.start(one, [pickup(order, 0), dropoff(order, 0)]))
      _ = company.tip(order, "a", 302)
      began = Clock.now()
      wait(10s)
      if ending == "canceled first" { _ = company.cancel(order) }

      for at, i in reported {
        giver = reported[..at].filter(other => other < i).max().map(other => trips[other].id)
        expect company.pick_up_at(trips[i], order, began + 1s * i, giver).status() == 201
        if (ending == "delivered at once" and i == 2) or (ending == "delivered last" and at == 2) {
          expect company.report(trips[2], order, "dropped_off").status() == 201
        }
      }

      // However many were known when it was shared, nobody gets less than if all three had been.
      for i, trip in trips {
        [_, share] = trip.lines().split_text("tip ") else panic("each carrier has one share")
        expect (share.cut(',').0.to_int() else 0) >= [101, 101, 100][i]
      }

      for trip in trips[..2] { expect trip.statuses() == "completed, handed_over" }
    }
  })
}
