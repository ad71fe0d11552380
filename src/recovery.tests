import keys
import tasks
import time
import server/scenarios { move_clock, wait }
import ./scene { Company, Person, Trip, add_person, new_company, with_server }

with scenarios
with Keys, KeyChecks = scene.test_keys()

const week: Str = "2027-03-01"

// Reports a trip that has just ended, with a wait of that many minutes at 20 cents each.
fn work(company: Company, courier: Person, reference: Str, minutes: Int, tip: Int) -> Trip {
  now = Clock.now()
  trip = company.wait_for(courier, reference, now - 1m * minutes, now)
  order = trip.get().int_at("stops.0.order_id")
  expect company.report(trip, order, "dropped_off").status() == 201
  expect company.tip(order, "a", tip).status() == 201
  trip
}

fn correct_wait(company: Company, trip: Trip, length: Duration) {
  left = time.parse(trip.get().text_at("stops.0.left_at")) else panic("a bad time")
  expect company.correct(trip, 0, left - length, left).status() == 201
}

fn due_and_recovery(company: Company, monday: Str = week, totals: Str = "totals") -> (Int, Int) {
  statement = company.payroll.get("/statements/{monday}")
  (statement.int_at("{totals}.due_cents"), statement.int_at("{totals}.recovery_cents"))
}

test "a mistyped wait is recovered from its own pay, once payroll approves" {
  with_server(() => {
    (company, ann) = (new_company(), add_person("ann", "courier"))
    trip = work(company, ann, "soup", 600, 250)
    expect due_and_recovery(company) == (13_050, 0)
    correct_wait(company, trip, 6m)
    expect company.statement_items().starts_with("open_overpayment 11880, unpaid_line")
    expect due_and_recovery(company) == (13_050, 0)

    _ = company.decide_overpayment(1, "approved")
    expect due_and_recovery(company) == (1170, 11_880)
    expect company.pay(ann, week, 13_050).text_at("code") == "wrong_amount"
    lines = ann.client.get("/lines?payment_id={company.pay(ann, week, 1170).int_at("id")}")
    expect scene.amounts(lines) == "base 300, waiting 12000, base 500, tip 250, recovery -11880"
    for field in ["trip_id", "order_id", "overpayment_id"] {
      expect lines.int_at("items.4.{field}") == 1
    }

    expect ann.client.get("/payments").int_at("items.0.cents") == 1170
    expect ann.overpayments() == "recovered 11880 of 11880" and company.statement_items() == ""
    for status in ["approved", "waived"] {
      expect company.decide_overpayment(1, status).text_at("code") == "decided"
    }

    // A recovery can be challenged like any line.
    challenge = ann.challenge(lines.int_at("items.4.id"), 200).int_at("id")
    expect company.statement_items() == "open_challenge 200"
    _ = company.decide(challenge, 200)
    expect due_and_recovery(company) == (200, 0)
  })
}

test "Monday's correction mends last week's pay" {
  with_server(() => {
    (company, ann) = (new_company(), add_person("ann", "courier"))
    move_clock(24h * 6)
    trip = work(company, ann, "soup", 600, 250)
    move_clock(24h)
    correct_wait(company, trip, 6m)
    _ = company.decide_overpayment(1, "approved")
    expect due_and_recovery(company) == (1170, 11_880)
    expect company.pay(ann, week, 1170).status() == 201
    expect ann.overpayments() == "recovered 11880 of 11880"
    expect company.statement_items("2027-03-08") == ""
  })
}

test "an overpayment isn't recovered from a week before its visit was reported" {
  with_server(() => {
    (company, ann) = (new_company(), add_person("ann", "courier"))
    _ = work(company, ann, "soup", 10, 100)
    move_clock(24h * 6 + 16h)

    // This wait began and ended on Sunday.
    trip = company.wait_for(ann, "pie", Clock.now() - 3h, Clock.now() - 2h)
    correct_wait(company, trip, 0s)
    _ = company.decide_overpayment(1, "approved")
    expect due_and_recovery(company) == (1100, 0)
    expect company.pay(ann, week, 1100).status() == 201
    expect due_and_recovery(company, "2027-03-08") == (300, 1200)
  })
}

test "waiting that was paid is recovered from later waits, until payroll waives the rest" {
  with_server(() => {
    (company, ann) = (new_company(), add_person("ann", "courier"))
    trip = work(company, ann, "soup", 600, 250)
    _ = company.pay(ann, week, 13_050, "first")
    correct_wait(company, trip, 6m)
    _ = company.decide_overpayment(1, "approved")
    expect company.pay(ann, week, 0).text_at("code") == "nothing_due"

    wait(1h)
    _ = work(company, ann, "pie", 10, 100)
    expect company.pay(ann, week, 900, "second").status() == 201
    expect trip.lines().ends_with("tip 250, recovery -200")
    expect company.statement_items() == "approved_overpayment 11680"

    expect company.decide_overpayment(1, "waived").status() == 204
    expect company.statement_items() == "" and ann.overpayments() == "waived 200 of 11880"
    wait(1h)
    _ = work(company, ann, "tea", 10, 100)
    expect company.pay(ann, week, 1100, "third").status() == 201
  })
}

test "a payment of nothing recovers overpayments in order, and only from their own courier" {
  with_server(() => {
    (company, ann, bob) =
      (new_company(), add_person("ann", "courier"), add_person("bob", "courier"))
    trips = ["soup", "pie", "tea"].map(name => {
      wait(2h)
      work(company, ann, name, 60, 100)
    })

    _ = company.pay(ann, week, 3 * 2100, "all")
    for i, length in [52m + 30s, 10m, 70m] { correct_wait(company, trips[i], length) }
    for id in [2, 1] { _ = company.decide_overpayment(id, "approved") }
    _ = company.wait_for(bob, "rice", Clock.now() - 10m, Clock.now())
    expect bob.overpayments() == ""
    expect due_and_recovery(company) == (500, 200)
    expect due_and_recovery(company, totals: "couriers.items.0.totals") == (0, 200)
    expect due_and_recovery(company, totals: "couriers.items.1.totals") == (500, 0)

    id = company.pay(ann, week, 0).int_at("id")
    expect scene.amounts(ann.client.get("/lines?payment_id={id}"))
      == "waiting 200, recovery -150, recovery -50"
    expect ann.overpayments() == "recovered 150 of 150, approved 50 of 1000"
    expect company.statement_items().contains("approved_overpayment 950")
    expect company.pay(ann, week, 0, "again").text_at("code") == "nothing_due"
  })
}

test "an award for a wait isn't recovered from" {
  with_server(() => {
    (company, ann) = (new_company(), add_person("ann", "courier"))
    trip = work(company, ann, "soup", 10, 100)
    _ = company.pay(ann, week, 1100, "first")
    correct_wait(company, trip, 0s)
    _ = company.decide_overpayment(1, "approved")
    challenge = ann.challenge(2, 70).int_at("id")
    expect due_and_recovery(company) == (0, 0)
    _ = company.decide(challenge, 70)
    expect due_and_recovery(company) == (70, 0)
    expect company.pay(ann, week, 70).status() == 201
    expect ann.overpayments() == "approved 0 of 200"
  })
}

test "when payments race a waiver, an overpayment is recovered once or not at all" {
  with_server(() => {
    company = new_company()
    for round, head_start in [-8, -4, -2, -1, 0, 1, 2, 4] {
      ann = add_person("ann", "courier")
      correct_wait(company, work(company, ann, "soup {round}", 10, 100), 0s)
      _ = company.decide_overpayment(round + 1, "approved")
      statuses = tasks.map_index(3, i => {
        wait(1ms * if i < 2 { 8 } else { 8 + head_start })
        if i < 2 { return company.pay(ann, week, 900, "transfer {i}").status() }
        company.decide_overpayment(round + 1, "waived").status()
      })

      if statuses[2] == 204 {
        expect statuses == [409, 409, 204] and ann.overpayments() == "waived 0 of 200"
      } else {
        expect statuses.sorted() == [201, 409, 409] and ann.overpayments() == "recovered 200 of 200"
      }
    }
  })
}
