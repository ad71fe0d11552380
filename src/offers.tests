import json
import keys
import tasks
import server/db
import server/scenarios { wait }
import server/test_db
import ./scene { add_person, dropoff, new_company, pickup, route, with_server }

with scenarios
with Keys, KeyChecks = scene.test_keys()

test "a courier accepts only their own trip's newest version" {
  with_server(() => {
    (company, ann, bo) = (new_company(), add_person("ann", "courier"), add_person("bo", "courier"))
    order = company.add_order("soup")
    trip = company.offer(ann, route([order]))
    expect company.revise(trip, [pickup(order, 300), dropoff(order, 600)]).int_at("version") == 2

    expect trip.accept(1).text_at("code") == "superseded"
    expect trip.accept(3).status() == 404
    expect bo.client.post("/trips/{trip.id}/offers/2/accept", "").status() == 404
    expect bo.client.get("/trips/{trip.id}/offers/2").status() == 404
    expect company.dispatch.post("/trips/{trip.id}/offers/2/accept", "").status() == 403
    expect trip.accept(2).status() == 204 and trip.accept(2).status() == 204

    (first, second) = (trip.get("/offers/1"), trip.get("/offers/2"))
    expect first.int_at("promised_cents") == 800 and not first.contains("accepted_at")
    expect second.int_at("promised_cents") == 900 and second.contains("accepted_at")
    expect second.text_at("stops.1.kind") == "dropoff" and not second.contains("replaced_at")

    _ = company.revise(trip, [])
    expect not trip.get("/offers/2").contains("replaced_at")
    expect trip.accept(3).status() == 204 and trip.get("/offers/2").contains("replaced_at")
  })
}

test "an offer that makes no sense is refused" {
  with_server(() => {
    (company, ann) = (new_company(), add_person("ann", "courier"))
    order = company.add_order("soup")
    (up, off) = (pickup(order, 300), dropoff(order, 500))
    expect company.try_offer(ann.id, []).text_at("code") == "no_stops"
    expect company.try_offer(ann.id, [off, up]).text_at("code") == "bad_route"
    expect company.try_offer(ann.id, [up, off, off]).text_at("code") == "bad_route"
    expect company.try_offer(ann.id, [up, pickup(99, 1)]).text_at("code") == "unknown_order"
    expect company.try_offer(1, [up]).text_at("code") == "unknown_courier"
    expect company.try_offer(ann.id, [pickup(order, -1)]).status() == 400
    expect company.dispatch.post("/orders", `{"reference":"soup"}`).status() == 409
  })
}

test "a courier sees a trip's minimum before accepting it" {
  with_server(() => {
    (company, ann) = (new_company(), add_person("ann", "courier"))
    order = company.add_order("soup")
    minimums: List<Int?> = [none, 0, 1000, 100_000_000]
    for minimum in minimums {
      trip = company.offer(ann, [pickup(order, 300)], minimum)
      expect trip.get().int_at("minimum_cents") == (minimum else 0)
      expect ann.client.get("/trips").int_at("items.0.minimum_cents") == (minimum else 0)

      _ = company.revise(trip, route([order]))
      for (version, cents) in [(1, 300), (2, 800)] {
        offer = trip.get("/offers/{version}")
        expect offer.int_at("minimum_cents") == (minimum else 0)
        expect offer.int_at("promised_cents") == cents
      }
    }
  })
}

test "a minimum is whole cents within the limit, and can't be revised" {
  with_server(() => {
    (company, ann) = (new_company(), add_person("ann", "courier"))
    order = company.add_order("soup")
    stops = `"stops":` + json.encode(route([order]))
    terms = `"wait_cents_per_minute":20,"lost_stop_percent":50,"courier_id":` + "{ann.id}"
    for bad in ["-1", "1.5", "100000001"] {
      refusal = company.dispatch.post("/trips", "\{{terms},{stops},\"minimum_cents\":{bad}}")
      expect refusal.status() == 400 and refusal.contains("minimum_cents")
    }

    expect ann.client.get("/trips").int_at("items.size") == 0

    trip = company.start(ann, route([order]), minimum: 1000)
    revision = json.object().put("stops", route([order])).put("minimum_cents", 900).finish()
    expect company.dispatch.post("/trips/{trip.id}/offers", revision).status() == 400
    expect trip.get().int_at("minimum_cents") == 1000 and trip.get().int_at("versions.size") == 1
  })
}

test "revisions that arrive together each get a version" {
  with_server(() => {
    (company, ann) = (new_company(), add_person("ann", "courier"))
    order = company.add_order("soup")
    trip = company.start(ann, [pickup(order, 300)])
    versions = tasks.map_index(3, i => company.revise(trip, [pickup(order, i)]).int_at("version"))
    expect versions.sorted() == [2, 3, 4]
  })
}

test "a courier can't accept one order on two trips, and is paid for it once" {
  with_server(() => {
    (company, ann, bob) =
      (new_company(), add_person("ann", "courier"), add_person("bob", "courier"))
    order = company.add_order("soup")
    first = company.start(ann, route([order]))
    second = company.offer(ann, route([order]))
    offered = second.get().body

    refusal = second.accept(1)
    expect refusal.status() == 409 and refusal.text_at("code") == "already_agreed"
    expect refusal.text_at("error").contains("trip {first.id}.")
    expect second.get().body == offered
    expect company.payroll.get("/statements/2027-03-01").int_at("totals.open_stop_cents") == 800

    expect company.offer(bob, route([order])).accept(1).status() == 204
    company.agree(first, [])
    expect second.accept(1).status() == 204
    wait(1s)
    _ = company.cancel(order)
    expect scene.amounts(ann.client.get("/lines")) == "cancellation 150, cancellation 250"
  })
}

test "of acceptances that arrive together, just one opens a stop" {
  with_server(() => {
    (company, ann) = (new_company(), add_person("ann", "courier"))
    for round in 1..=4 {
      (soup, pie) = (company.add_order("soup {round}"), company.add_order("pie {round}"))
      routes = [[pickup(soup, 1), pickup(pie, 2)], [pickup(pie, 2), pickup(soup, 1)]]
      trips = List.filled_by(3, i => company.offer(ann, routes[i % 2]))
      expect tasks.map_index(3, i => trips[i].accept(1).status()).sorted() == [204, 409, 409]
      expect company.payroll.get("/statements/2027-03-01").int_at("totals.open_stop_cents")
        == 3 * round
    }
  })
}

test "whichever way a second acceptance and a cancellation race, the order is paid once" {
  with_server(() => {
    (company, ann) = (new_company(), add_person("ann", "courier"))
    for head_start in [0ms, 1ms, 2ms, 4ms, 8ms, 16ms] {
      // The acceptance settles the other order first, which gives the cancellation time to pass it.
      orders = ["pie", "soup"].map(name => company.add_order("{name} {head_start}"))
      first = company.start(ann, [pickup(orders[1], 300)])
      second = company.offer(ann, orders.map(order => pickup(order, 300)))
      statuses = tasks.map_index(2, i => {
        if i == 0 { return second.accept(1).status() }
        wait(head_start)
        company.cancel(orders[1]).status()
      })

      expect statuses is [204 | 409, 204] and first.lines() == "cancellation 150"
      expect second.lines() == if statuses[0] == 204 { "cancellation 0" } else { "" }
    }
  })
}

test "trips that an older build doubled can be revised, but can't open a stop again" {
  with_server(() => {
    (company, ann) = (new_company(), add_person("ann", "courier"))
    order = company.add_order("soup")
    first = company.start(ann, route([order]))
    second = company.offer(ann, route([order]))
    with db.Pool = db.new_pool(), db.Db = test_db.of_scene() {
      statements: List<Sql> = [
        "update offer set accepted_at = now() where trip_id = {second.id}",
        "update trip set accepted_at = now() where id = {second.id}",
        """
          update stop set status = 'promised', version = 1,
            promised_cents = (select cents from promise where stop_id = stop.id)
          where trip_id = {second.id}
          """,
      ]
      db.transaction(tx => {
        for statement in statements { tx.execute(db.unchecked(statement)) }
      })
    }

    company.agree(second, [pickup(order, 350), dropoff(order, 500)])
    company.agree(first, [dropoff(order, 400)])
    _ = company.revise(first, [pickup(order, 300), dropoff(order, 400)])
    expect first.accept(3).text_at("error").contains("trip {second.id}.")
    expect first.statuses() == "removed, promised" and second.statuses() == "promised, promised"
  })
}
