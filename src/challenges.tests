import keys
import tasks
import server/scenarios
import ./scene { Company, Trip, add_person, new_company, pickup, with_server }

with scenarios
with Keys, KeyChecks = scene.test_keys()

// Returns a trip with one line, of 300 cents, and that line's id.
fn trip_with_a_line(company: Company) -> (Trip, Int) {
  (ann, order) = (add_person("ann", "courier"), company.add_order("soup"))
  trip = company.start(ann, [pickup(order, 300)])
  _ = company.report(trip, order, "picked_up")
  (trip, ann.client.get("/lines").int_at("items.0.id"))
}

test "a courier challenges only their own line, and only payroll decides" {
  with_server(() => {
    (company, bo) = (new_company(), add_person("bo", "courier"))
    (trip, line) = trip_with_a_line(company)
    ann = trip.courier
    expect bo.challenge(line, 100).status() == 404
    id = ann.challenge(line, 100).int_at("id")
    expect ann.challenge(line, 100).text_at("code") == "duplicate"
    expect bo.client.get("/challenges/{id}").status() == 404
    expect company.payroll.get("/challenges?status=open").int_at("items.size") == 1

    for client in [ann.client, company.dispatch] {
      expect Company { ..copy company, payroll: client }.decide(id, 100).status() == 403
    }

    expect company.decide(id, -1).status() == 400
    expect company.decide(id, 80).status() == 204
    expect ann.client.get("/challenges/{id}").text_at("status") == "upheld"
    expect company.payroll.get("/challenges?status=open").int_at("items.size") == 0
    expect trip.lines() == "base 300, adjustment 80"
  })
}

test "a rejected challenge changes no line, and can be raised again" {
  with_server(() => {
    company = new_company()
    (trip, line) = trip_with_a_line(company)
    id = trip.courier.challenge(line, 100).int_at("id")
    expect company.decide(id, 0).status() == 204
    expect trip.courier.client.get("/challenges/{id}").text_at("status") == "rejected"
    expect trip.lines() == "base 300"
    expect trip.courier.challenge(line, 100).status() == 201
  })
}

test "an award above the claim is refused, and leaves the challenge open" {
  with_server(() => {
    company = new_company()
    (trip, line) = trip_with_a_line(company)
    id = trip.courier.challenge(line, 200).int_at("id")
    for cents in [2_000_000, 201] {
      refusal = company.decide(id, cents)
      expect refusal.status() == 409 and refusal.text_at("code") == "over_claim"
    }

    expect trip.courier.client.get("/challenges/{id}").text_at("status") == "open"
    expect trip.lines() == "base 300"
    expect company.decide(id, 200).status() == 204
    refusal = company.decide(id, 201)
    expect refusal.status() == 409 and refusal.text_at("code") == "decided"
    expect trip.lines() == "base 300, adjustment 200"
  })
}

test "a challenge that several staff decide at once is awarded once" {
  with_server(() => {
    company = new_company()
    (trip, line) = trip_with_a_line(company)
    id = trip.courier.challenge(line, 100).int_at("id")
    expect tasks.map_index(3, _ => company.decide(id, 100).status()).sorted() == [204, 409, 409]
    expect trip.lines() == "base 300, adjustment 100"
  })
}
