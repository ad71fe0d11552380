import keys
import server/scenarios
import ./scene { add_person, dropoff, new_company, pickup, route, with_server }

with scenarios
with Keys, KeyChecks = scene.test_keys()

test "a trip shows each stop beside the version that it was matched to" {
  with_server(() => {
    (company, ann) = (new_company(), add_person("ann", "courier"))
    (soup, pie) = (company.add_order("soup"), company.add_order("pie"))
    trip = company.start(ann, route([soup]))
    _ = company.report(trip, soup, "picked_up")
    company.agree(trip, [pickup(pie, 100)])
    _ = company.revise(trip, [pickup(pie, 50), dropoff(pie, 200)])

    expect trip.statuses() == "completed, removed, promised, not_accepted"
    shown = trip.get()
    expect shown.int_at("versions.size") == 3
    expect shown.json_at("stops.0.settlement")
      == `{"status":"completed","version":1,"promised_cents":300,"earned_cents":300}`
    expect shown.json_at("stops.2.settlement")
      == `{"status":"promised","version":2,"promised_cents":100,"earned_cents":0}`
  })
}

test "staff see every trip, and a courier only their own" {
  with_server(() => {
    (company, ann, bo) = (new_company(), add_person("ann", "courier"), add_person("bo", "courier"))
    trip = company.offer(ann, [pickup(company.add_order("soup"), 300)])
    for client in [ann.client, company.dispatch, company.payroll] {
      expect client.get("/trips").int_at("items.0.id") == trip.id
      expect client.get("/trips?courier_id={bo.id}").int_at("items.size") == 0
    }

    expect bo.client.get("/trips?courier_id={ann.id}").int_at("items.size") == 0
    expect bo.client.get("/trips/{trip.id}").status() == 404
  })
}
