import keys
import time
import server/scenarios { day, kill, start, wait }
import ./scene { add_person, amounts, dropoff, new_company, pickup, route, with_server }

with scenarios
with Keys, KeyChecks = scene.test_keys()

// Time passes quickest while the server is off.
fn skip_to(timestamp: Str) {
  kill()
  wait((time.parse(timestamp) else panic("a bad time")) - Clock.now())
  start([])
}

test "every kind of promise is carried forward until it's settled" {
  with_server(() => {
    (company, ann) = (new_company(), add_person("ann", "courier"))
    order = company.add_order("soup")
    trip = company.start(ann, route([order]))
    _ = company.offer(add_person("bo", "courier"), [pickup(order, 999)])
    _ = company.tip(order, "a", 70)
    _ = company.report(trip, order, "picked_up")
    challenge = ann.challenge(ann.client.get("/lines").int_at("items.0.id"), 40).int_at("id")

    skip_to("2027-04-05T09:00:00Z")
    company.agree(trip, [dropoff(order, 550)])
    expect amounts(company.payroll.get("/statements/2027-02-22/items")) == ""
    for week in ["2027-03-01", "2027-04-05", "9999-12-27"] {
      expect amounts(company.payroll.get("/statements/{week}/items"))
        == "held_tip 70, open_challenge 40, open_stop 550, unpaid_line 300"
    }

    statement = company.payroll.get("/statements/2027-04-05")
    expect statement.int_at("totals.items") == 4 and statement.int_at("held_tip_cents") == 70
    expect statement.int_at("couriers.items.size") == 1
    expect statement.json_at("couriers.items.0.totals")
      == `{"items":3,"due_cents":300,"recovery_cents":0,"open_stop_cents":550,"open_minimum_cents":0,"challenged_cents":40}`

    _ = company.report(trip, order, "dropped_off")
    _ = company.decide(challenge, 40)
    expect company.pay(ann, "2027-04-05", 960).status() == 201
    expect company.payroll.get("/statements/2027-04-05").int_at("totals.items") == 0
  })
}

test "a week ends at midnight on Sunday, and paying it leaves the next week's lines" {
  with_server(() => {
    (company, ann) = (new_company(), add_person("ann", "courier"))
    order = company.add_order("soup")
    trip = company.start(ann, route([order]))
    skip_to("2027-03-07T23:59:30Z")
    _ = company.report(trip, order, "picked_up")
    wait(31s)
    _ = company.report(trip, order, "dropped_off")

    expect company.payroll.get("/statements/2027-03-01").int_at("totals.due_cents") == 300
    expect company.payroll.get("/statements/2027-03-08").int_at("totals.due_cents") == 800
    expect company.pay(ann, "2027-03-01", 300).status() == 201
    expect amounts(company.payroll.get("/statements/2027-03-08/items")) == "unpaid_line 500"
  })
}

test "a statement is only for payroll, and can be paged and filtered" {
  with_server(() => {
    (company, ann, bo) = (new_company(), add_person("ann", "courier"), add_person("bo", "courier"))
    order = company.add_order("soup")
    _ = company.start(ann, [pickup(order, 1), dropoff(order, 2)])
    _ = company.start(bo, [pickup(order, 3)])
    _ = company.tip(order, "a", 4)

    items = "/statements/2027-03-01/items"
    first = company.payroll.get("{items}?limit=2")
    expect amounts(first) == "held_tip 4, open_stop 1"
    expect amounts(company.payroll.get("{items}?after={first.text_at("next")}"))
      == "open_stop 2, open_stop 3"
    expect not company.payroll.get("{items}?limit=4").contains("next")
    for bad in ["open_stop", "open_stop.", "open_stop.x", "trip.1"] {
      expect company.payroll.get("{items}?after={bad}").status() == 400
    }

    expect amounts(company.payroll.get("{items}?courier_id={bo.id}")) == "open_stop 3"
    expect amounts(company.payroll.get("{items}?kind=held_tip")) == "held_tip 4"

    next = company.payroll.get("/statements/2027-03-01?limit=1").text_at("couriers.next")
    expect company.payroll.get("/statements/2027-03-01?after={next}")
        .text_at("couriers.items.0.name")
      == "bo"

    expect company.payroll.get("/statements/2027-03-02").status() == 404
    for client in [ann.client, company.dispatch, scene.admin()] {
      expect client.get(items).status() == 403
        and client.get("/statements/2027-03-01").status() == 403
    }
  })
}
