import keys
import server/scenarios
import ./scene { add_person, dropoff, new_company, pickup, route, with_server }

with scenarios
with Keys, KeyChecks = scene.test_keys()

test "a trip shows each stop beside the version that it was matched to" {
  with_server(() => {
    (company, ann) = (new_company(), add_person("ann", "courier"))
    (soup, pie) = (company.add_order("soup"), company.add_order("pie"))
    trip = company.start(ann, route([soup]))
    _ = company.report(trip, soup, "picked_up")
    company.agree(trip, [pickup(pie, 100)])
    _ = company.revise(trip, [pickup(pie, 50), dropoff(pie, 200)])

    expect trip.statuses() == "completed, removed, promised, not_accepted"
    shown = trip.get()
    expect shown.int_at("versions.size") == 3
    expect shown.json_at("stops.0.settlement")
      == `{"status":"completed","version":1,"promised_cents":300,"earned_cents":300}`
    expect shown.json_at("stops.2.settlement")
      == `{"status":"promised","version":2,"promised_cents":100,"earned_cents":0}`
  })
}

test "staff see every trip, and a courier only their own" {
  with_server(() => {
    (company, ann, bo) = (new_company(), add_person("ann", "courier"), add_person("bo", "courier"))
    trip = company.offer(ann, [pickup(company.add_order("soup"), 300)])
    for client in [ann.client, company.dispatch, company.payroll] {
      expect client.get("/trips").int_at("items.0.id") == trip.id
      expect client.get("/trips?courier_id={bo.id}").int_at("items.size") == 0
    }

    expect bo.client.get("/trips?courier_id={ann.id}").int_at("items.size") == 0
    expect bo.client.get("/trips/{trip.id}").status() == 404
  })
}

test "a courier's trips are paged newest first, and another's payment may have the same reference" {
  with_server(() => {
    company = new_company()
    (ann, bob) = (add_person("ann", "courier"), add_person("bob", "courier"))
    var ids = List<Int>()
    for n, courier in [ann, ann, ann, bob] {
      order = company.add_order("soup {n}")
      trip = company.start(courier, route([order]))
      company.deliver(trip, order)
      ids.push(trip.id)
    }

    first = ann.client.get("/trips?limit=2")
    expect first.int_at("items.size") == 2
    expect first.int_at("items.0.id") == ids[2] and first.int_at("items.1.id") == ids[1]
    last = ann.client.get("/trips?limit=2&after={first.text_at("next")}")
    expect last.int_at("items.size") == 1 and last.int_at("items.0.id") == ids[0]
    expect not last.contains("next")

    expect company.pay(ann, "2027-03-01", 2400, "transfer").status() == 201
    expect company.pay(bob, "2027-03-01", 800, "transfer").status() == 201
  })
}
