// Tests of the whole server. Each feature's own are beside its module.
import keys
import server/access_test { Customer }
import server/request_search
import server/scenarios { anonymous }
import server/two_worlds
import ./scene { Company, Person, add_person, dropoff, new_company, pickup, route, with_server }

with scenarios
with Keys, KeyChecks = scene.test_keys()

// Takes a new courier through every kind of record, and leaves some of each open.
fn work_a_shift(company: Company, name: Str) -> Person {
  courier = add_person(name, "courier")
  (soup, pie) = (company.add_order("{name}'s soup"), company.add_order("{name}'s pie"))
  trip = company.start(courier, route([soup]), minimum: 1000)
  _ = company.tip(soup, name, 70)
  company.deliver(trip, soup)
  _ = company.pay(courier, "2027-03-01", 1070, name)

  lines = courier.client.get("/lines?trip_id={trip.id}")
  _ = company.decide(courier.challenge(lines.int_at("items.0.id"), 40).int_at("id"), 40)
  _ = courier.challenge(lines.int_at("items.1.id"), 40)
  _ = company.revise(trip, [pickup(pie, 100)])
  tip = company.tip(pie, name, 30).int_at("id")
  _ = company.cancel(pie)
  _ = company.payroll.post("/tips/{tip}/refund", "")
  _ = company.pay(courier, "2027-03-01", 40, "{name} again")
  courier
}

fn set_up_courier(name: Str) -> Customer {
  company = new_company()
  courier = work_a_shift(company, name)
  tea = company.add_order("{name}'s tea")
  first = company.start(courier, [pickup(tea, 200), dropoff(tea, 100)])
  _ = company.report(first, tea, "picked_up")
  second = company.start(courier, [pickup(tea, 200)])
  _ = company.hand_over(tea, first, second)
  company.agree(second, [pickup(tea, 200), dropoff(tea, 100)])

  now = Clock.now()
  for minutes in [4, 3, 2, 1] { _ = company.correct(first, 0, now - 1m * minutes, now - 1m) }

  // The request search repeats these with other ids and texts, but can't work out what's due or
  // which stop is next. So leave the courier owed what they were last paid, and some stops open.
  expect company.pay(courier, "2027-03-01", 510, "{name} once more").status() == 201
  rice = company.add_order("{name}'s rice")
  stops = [pickup(rice, 510), pickup(tea, 0), dropoff(rice, 0)]
  spare = company.start(courier, copy stops)
  _ = company.report(spare, tea, "turned_away")
  _ = company.report(spare, rice, "picked_up")

  // Only one trip can have a stop open, so these are just offered theirs.
  for _ in 0..2 {
    trip = company.offer(courier, copy stops)
    company.agree(trip, [])
    _ = company.revise(trip, copy stops)
  }

  _ = company.start(courier, stops[..2])

  for list in ["/trips", "/lines", "/challenges", "/payments", "/overpayments"] {
    _ = courier.client.get("{list}?after={courier.client.get("{list}?limit=1").text_at("next")}")
  }

  for path in ["", "/items"] { _ = company.payroll.get("/statements/2027-03-01{path}") }
  items = "/statements/2027-03-01/items"
  _ = company.payroll.get("{items}?after={company.payroll.get("{items}?limit=1").text_at("next")}")
  overpayment = courier.client.get("/overpayments").int_at("items.0.id")
  _ = company.decide_overpayment(overpayment, "approved")
  Customer {
    people: [courier.client],
    staff: [company.dispatch, company.payroll, scene.admin()],
    staff_only: [
      "/accounts/*",
      "/orders/*",
      "/tips/*",
      "/statements/*",
      "POST /trips",
      "POST /trips/:id/offers",
      "POST /trips/:id/visits",
      "POST /trips/:id/corrections",
      "POST /challenges/:id/decision",
      "POST /overpayments/:id/decision",
      "POST /payments",
    ],
    // Those who promise money can't pay it, and the admin can do neither. This can't try
    // dispatch on payments or decisions, or payroll on visits, so their own modules' tests do.
    refused: [
      (
        company.dispatch,
        "/* except /orders/* /trips/* /healthz /payments /challenges/:id/decision",
      ),
      (company.dispatch, "POST /trips/:id/offers/:version/accept"),
      (company.dispatch, "GET /payments"),
      (
        company.payroll,
        "POST /* except /payments /tips/:id/refund /challenges/:id/decision /overpayments/:id/decision /trips/:id/visits",
      ),
      (scene.admin(), "/* except /accounts/* /healthz"),
    ],
  }
}

// This finds each route by itself, and fails if one courier can see or change another's data.
test "each route keeps couriers apart" {
  set_time_limit(5m)
  access_test.run(with_server, set_up_courier, [
    :shared_input("POST /trips/:id/offers/:version/accept", "version"),  // Each trip has a 1.
  ])
}

// The access test looks for another's data in a reply. This also notices a count or a refusal that
// depends on it. Ids count everyone's rows, so Bo's are added first.
test "a courier can't tell what another has been offered, has earned or has challenged" {
  set_time_limit(5m)
  two_worlds.run(with_server, worlds => {
    (company, ann, bo) = (new_company(), add_person("ann", "courier"), add_person("bo", "courier"))
    (soup, pie) = (company.add_order("soup"), company.add_order("pie"))
    _ = company.report(company.start(bo, [pickup(soup, 100), pickup(pie, 100)]), soup, "picked_up")
    _ = bo.challenge(1, 10)

    _ = worlds.secretly(owner: ann.client, outsiders: [bo.client, anonymous()], () => {
      trip = company.start(ann, route([pie]))
      _ = company.tip(pie, "a", 70)
      _ = company.report(trip, pie, "picked_up")
      _ = company.pay(ann, "2027-03-01", 300)
      now = Clock.now()
      for minutes in [9, 1] { _ = company.correct(trip, 0, now - 1m * minutes, now) }
      _ = company.revise(trip, [dropoff(pie, 600)])
      ann.challenge(2, 40)
    })

    expect bo.challenge(2, 40).status() == 404
    expect bo.client.post("/trips/2/offers/2/accept", "").status() == 404
    worlds.also_get([
      "/trips?courier_id={ann.id}",
      "/trips/2/offers/2",
      "/lines?trip_id=2",
      "/lines?payment_id=1",
      "/payments?courier_id={ann.id}",
      "/challenges?status=open&limit=1",
      "/overpayments?courier_id={ann.id}",
    ])
  })
}

test "no request panics, or breaks one of the database's rules" (seed: request_search.Seed) {
  set_time_limit(5m)
  request_search.run(with_server, seed, set_up_courier, requests: 250)
}

fn with_idempotency_key(company: Company, key: Str) -> Company {
  Company { ..copy company, dispatch: company.dispatch.with_header("idempotency-key", key) }
}

test "a write that's repeated under one key gets its first reply, unless that was a refusal" {
  with_server(() => {
    (company, ann) = (new_company(), add_person("ann", "courier"))
    order = company.add_order("soup")
    offering = with_idempotency_key(company, "offer")
    offers = List.filled_by(2, _ => offering.try_offer(ann.id, route([order])))
    trip = scene.Trip { id: offers[0].int_at("id"), courier: ann }
    expect offers.all(reply => reply.status() == 201 and reply.int_at("id") == trip.id)
    expect ann.client.get("/trips").int_at("items.size") == 1

    (reporting, at) = (with_idempotency_key(company, "pickup"), Clock.now() + 30s)
    refusal = reporting.pick_up_at(trip, order, at)
    expect refusal.status() == 409 and refusal.text_at("code") == "not_accepted"
    expect trip.accept(1).status() == 204
    visits = List.filled_by(2, _ => reporting.pick_up_at(trip, order, at))
    expect visits.all(reply => reply.status() == 201)
    expect visits[0].int_at("id") == visits[1].int_at("id") and trip.lines() == "base 300"
  })
}

test "whatever fails, a retried delivery and payment each count once" {
  set_time_limit(5m)
  with_server(() => {
    (company, ann) = (new_company(), add_person("ann", "courier"))
    order = company.add_order("soup")
    trip = company.start(ann, route([order]))
    _ = company.tip(order, "a", 70)
    _ = company.report(trip, order, "picked_up")

    simulate(() => {
      _ = company.report(trip, order, "dropped_off")
      _ = company.pay(ann, "2027-03-01", 870)
    })

    _ = company.report(trip, order, "dropped_off")
    _ = company.pay(ann, "2027-03-01", 870)
    expect trip.lines() == "base 300, base 500, tip 70"
    expect ann.client.get("/payments").int_at("items.size") == 1
    expect company.payroll.get("/statements/2027-03-01").int_at("totals.items") == 0
  })
}

test "whatever fails, a retried correction, approval and recovery each count once" {
  set_time_limit(5m)
  with_server(() => {
    (company, ann) = (new_company(), add_person("ann", "courier"))
    now = Clock.now()
    trip = company.wait_for(ann, "soup", now - 10h, now)

    simulate(() => mend_a_wait(company, trip, now))
    mend_a_wait(company, trip, now)
    expect trip.lines() == "base 300, waiting 12000, recovery -11880"
    expect ann.overpayments() == "recovered 11880 of 11880"
    expect trip.get().int_at("stops.0.corrections.size") == 1
    expect ann.client.get("/payments").int_at("items.size") == 1
  })
}

fn mend_a_wait(company: Company, trip: scene.Trip, left_at: Moment) {
  _ = company.correct_stop(trip.id, 1, left_at - 6m, left_at)
  listed = company.payroll.get("/overpayments")
  if listed.end is not :status(200) or listed.int_at("items.size") == 0 { return }
  _ = company.decide_overpayment(listed.int_at("items.0.id"), "approved")
  _ = company.pay(trip.courier, "2027-03-01", 420)
}
