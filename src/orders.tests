import keys
import tasks
import server/scenarios { wait }
import ./scene { add_person, dropoff, new_company, pickup, route, with_server }

with scenarios
with Keys, KeyChecks = scene.test_keys()

test "a cancellation leaves completed stops paid, and pays a share of the rest" {
  with_server(() => {
    (company, ann) = (new_company(), add_person("ann", "courier"))
    (soup, pie) = (company.add_order("soup"), company.add_order("pie"))
    trip = company.start(ann, [pickup(soup, 300), pickup(pie, 100), dropoff(soup, 501)])
    _ = company.report(trip, soup, "picked_up")
    _ = company.revise(trip, [pickup(pie, 100)])
    expect company.cancel(soup).status() == 204 and company.cancel(soup).status() == 204
    expect trip.statuses() == "completed, promised, canceled"
    expect trip.lines() == "base 300, cancellation 251"

    // Accepting the route that's left doesn't give that up.
    wait(1s)
    _ = trip.accept(2)
    expect trip.statuses() == "completed, promised, canceled"
  })
}

test "a courier who is turned away is paid for the pickup and the wait" {
  with_server(() => {
    (company, ann) = (new_company(), add_person("ann", "courier"))
    order = company.add_order("soup")
    trip = company.start(ann, route([order]))
    expect company.report(trip, order, "turned_away").text_at("code") == "still_available"
    arrived = Clock.now()
    wait(10m)
    _ = company.cancel(order)
    expect company.report_at(trip, order, "turned_away", arrived, arrived + 10m).status() == 201
    expect trip.lines() == "cancellation 150, cancellation 250, base 150, waiting 200"
    expect company.report(trip, order, "dropped_off").text_at("code") == "wrong_carrier"
  })
}

test "stops that are reported after a cancellation are paid in full, and only once" {
  with_server(() => {
    (company, ann) = (new_company(), add_person("ann", "courier"))
    order = company.add_order("soup")
    trip = company.start(ann, route([order]))
    _ = company.cancel(order)
    company.deliver(trip, order)
    expect trip.lines() == "cancellation 150, cancellation 250, base 150, base 250"
    expect company.cancel(order).text_at("code") == "delivered"
  })
}

test "accepting an order that's already canceled earns nothing, but leaves a line to challenge" {
  with_server(() => {
    (company, ann) = (new_company(), add_person("ann", "courier"))
    order = company.add_order("soup")
    trip = company.offer(ann, [pickup(order, 300)])
    _ = company.cancel(order)
    expect trip.statuses() == "not_accepted"
    wait(1s)
    _ = trip.accept(1)
    expect trip.lines() == "cancellation 0"
  })
}

test "a delivered order can't be canceled" {
  with_server(() => {
    (company, ann) = (new_company(), add_person("ann", "courier"))
    order = company.add_order("soup")
    company.deliver(company.start(ann, route([order])), order)
    expect company.cancel(order).text_at("code") == "delivered"
    expect company.cancel(order + 1).status() == 404
  })
}

test "whichever way an acceptance and a cancellation race, no promise is left open" {
  with_server(() => {
    (company, ann) = (new_company(), add_person("ann", "courier"))
    for head_start in [0ms, 1ms, 2ms, 4ms, 8ms] {
      order = company.add_order("soup {head_start}")
      trip = company.offer(ann, route([order]))
      statuses = tasks.map_index(2, i => {
        if i == 0 { return trip.accept(1).status() }
        wait(head_start)
        company.cancel(order).status()
      })

      expect statuses == [204, 204] and trip.statuses() == "canceled, canceled"
    }
  })
}
