import keys
import tasks
import time
import server/scenarios { wait }
import ./scene { Company, add_person, new_company, route, with_server }

with scenarios
with Keys, KeyChecks = scene.test_keys()

test "a wait that's corrected upward gets a second line, and no overpayment" {
  with_server(() => {
    (company, ann) = (new_company(), add_person("ann", "courier"))
    now = Clock.now()
    trip = company.wait_for(ann, "soup", now - 6m, now)
    id = company.correct(trip, 0, now - 16m, now).int_at("id")
    expect trip.lines() == "base 300, waiting 120, waiting 200"
    lines = ann.client.get("/lines")
    expect lines.int_at("items.2.correction_id") == id and lines.int_at("items.2.stop_id") == 1
    expect ann.overpayments() == ""
  })
}

test "an award for a wait isn't set against a correction of it" {
  with_server(() => {
    (company, ann) = (new_company(), add_person("ann", "courier"))
    order = company.add_order("soup")
    trip = company.start(ann, route([order]))
    now = Clock.now()
    _ = company.report_at(trip, order, "picked_up", now - 6m, now)
    _ = company.report(trip, order, "dropped_off")
    waiting_line = ann.client.get("/lines").int_at("items.1.id")
    expect company.decide(ann.challenge(waiting_line, 200).int_at("id"), 200).status() == 204

    expect company.correct(trip, 0, now - 16m, now).status() == 201
    expect trip.lines() == "base 300, waiting 120, base 500, adjustment 200, waiting 200"
    expect ann.overpayments() == ""
  })
}

test "an overpayment is what the courier's waits lose in all, and later ones use the new times" {
  with_server(() => {
    (company, ann, bob) =
      (new_company(), add_person("ann", "courier"), add_person("bob", "courier"))
    noon = Clock.now()
    first = company.wait_for(ann, "soup", noon - 10h, noon)
    second = company.wait_for(ann, "pie", noon - 1h, noon - 55m, rate: 30)
    expect second.lines() == "base 300, waiting 50"

    expect company.correct(first, 0, noon - 6m, noon).status() == 201
    expect first.lines() == "base 300, waiting 12000" and second.lines() == "base 300, waiting 50"
    expect ann.overpayments() == "open 0 of 11780"
    expect company.wait_for(ann, "tea", noon - 2h, noon - 110m).lines() == "base 300, waiting 200"

    shown = company.payroll.get("/overpayments?courier_id={ann.id}&status=open")
    expect shown.int_at("items.0.courier_id") == ann.id
    expect shown.int_at("items.0.trip_id") == first.id and shown.int_at("items.0.order_id") == 1
    expect shown.text_at("items.0.reason") == "It was mistyped."
    for filter in ["courier_id={bob.id}", "status=approved"] {
      expect company.payroll.get("/overpayments?{filter}").int_at("items.size") == 0
    }

    expect bob.client.get("/overpayments?courier_id={ann.id}").int_at("items.size") == 0
    expect company.dispatch.get("/overpayments").status() == 403
  })
}

test "only a correction that changes the courier's total waiting pay writes anything" {
  with_server(() => {
    (company, ann) = (new_company(), add_person("ann", "courier"))
    now = Clock.now()
    first = company.wait_for(ann, "soup", now - 10m, now)
    second = company.wait_for(ann, "pie", now - 10m, now)
    _ = company.report(first, 1, "dropped_off")

    // The other wait still covers that time, and nobody waits at a drop-off.
    expect company.correct(first, 0, now, now).status() == 201
    expect company.correct(second, 0, now - 20h, now - 20h + 10m).status() == 201
    expect company.correct(first, 1, now - 1h, Clock.now()).status() == 201
    expect first.lines() == "base 300, waiting 200, base 500"
    expect second.lines() == "base 300, waiting 0" and ann.overpayments() == ""
  })
}

test "a visit that took no time keeps its turn among the waits, and each is rounded up" {
  with_server(() => {
    (company, ann) = (new_company(), add_person("ann", "courier"))
    start = Clock.now().round_down(1s) - 1m
    first = company.wait_for(ann, "soup", start, start)
    for n in 0..3 {
      _ = company.wait_for(ann, "pie {n}", start + 1s * n, start + 1s * (n + 1))
    }

    // Three seconds are worth one cent, and were paid one each.
    expect company.correct(first, 0, start, start + 3s).status() == 201
    expect ann.overpayments() == "open 0 of 2"
  })
}

test "a correction's price depends on waits that only overlap it through another" {
  with_server(() => {
    (company, ann) = (new_company(), add_person("ann", "courier"))
    start = Clock.now().round_down(1s) - 1m
    trips = [(0s, 1s), (5s, 7s), (0s, 7s)].map(((arrived, left)) => {
      company.wait_for(ann, "{arrived} {left}", start + arrived, start + left)
    })

    // The third wait adds 4 seconds with the second, and 6 without it. Either is 2 cents.
    expect ann.net_waiting_cents() == 1 + 1 + 2
    expect company.correct(trips[1], 0, start, start).status() == 201
    expect ann.overpayments() == "open 0 of 1"
  })
}

test "a courier who was turned away has their wait corrected too, to any time" {
  with_server(() => {
    company = new_company()
    order = company.add_order("soup")
    [ann, bob] = company.start_each(["ann", "bob"], order) else panic("two")
    _ = company.report(bob, order, "picked_up")
    now = Clock.now()
    _ = company.report_at(ann, order, "turned_away", now - 10m, now)
    expect company.correct(ann, 0, now - 61m, now - 1h).status() == 201
    expect ann.courier.overpayments() == "open 0 of 180"
  })
}

test "corrections and reports that arrive together price each second once" {
  with_server(() => {
    (company, ann) = (new_company(), add_person("ann", "courier"))
    for round in 1..=6 {
      left = Clock.now() - 2h * round
      trips = List.filled_by(2, i => company.wait_for(ann, "{round} {i}", left - 1h, left))
      stop_ids = trips.map(trip => trip.get().int_at("stops.0.id"))
      order = company.add_order("{round}")
      last = company.start(ann, route([order]))
      statuses = tasks.map_index(5, i => {
        if i == 4 {
          return company.report_at(last, order, "picked_up", left - 10m, left).status()
        }

        company.correct_stop(trips[i % 2].id, stop_ids[i % 2], left - 6m, left).status()
      })

      expect statuses.sorted() == [201, 201, 201, 409, 409]
      expect ann.net_waiting_cents() == 200 * round
    }
  })
}

test "an overpayment is in the statement until payroll waives it, and that's final" {
  with_server(() => {
    (company, ann) = (new_company(), add_person("ann", "courier"))
    now = Clock.now()
    trip = company.wait_for(ann, "soup", now - 10m, now)
    _ = company.report(trip, 1, "dropped_off")
    _ = company.pay(ann, "2027-03-01", 1000)
    _ = company.correct(trip, 0, now - 1m, now)
    expect company.statement_items() == "open_overpayment 180"
    expect company.statement_items("2027-02-22") == ""
    expect ann.client.get("/overpayments").json_at("items.0.notes") == "[]"

    for client in [ann.client, company.dispatch, scene.admin()] {
      expect Company { ..copy company, payroll: client }.decide_overpayment(1, "waived").status()
        == 403
    }

    for bad in ["open", "recovered"] { expect company.decide_overpayment(1, bad).status() == 400 }
    expect company.decide_overpayment(2, "waived").status() == 404

    is_approved_first = each(true, false)
    if is_approved_first {
      expect company.decide_overpayment(1, "approved").status() == 204
      expect company.statement_items() == "approved_overpayment 180"
      expect company.decide_overpayment(1, "approved").text_at("code") == "decided"
    }

    expect company.decide_overpayment(1, "waived").status() == 204
    expect company.statement_items() == "" and ann.overpayments() == "waived 0 of 180"
    expect ann.client.get("/overpayments").json_at("items.0.notes")
      == if is_approved_first { `["It's approved.","It's waived."]` } else { `["It's waived."]` }
    for status in ["approved", "waived"] {
      refusal = company.decide_overpayment(1, status)
      expect refusal.status() == 409 and refusal.text_at("code") == "decided"
    }

    // It was a gift, so it isn't set against a rise.
    _ = company.correct(trip, 0, now - 10m, now)
    expect company.pay(ann, "2027-03-01", 180, "again").status() == 201
  })
}

test "an overpayment that several staff decide at once is decided once" {
  with_server(() => {
    (company, ann) = (new_company(), add_person("ann", "courier"))
    now = Clock.now()
    _ = company.correct(company.wait_for(ann, "soup", now - 10m, now), 0, now, now)
    for status in ["approved", "waived"] {
      expect tasks.map_index(3, _ => company.decide_overpayment(1, status).status()).sorted()
        == [204, 409, 409]
    }
  })
}

// The first build kept no `reported_at`. These two reports raced last week, and the longer wait was
// priced first though its id is the later.
const old_rows: Sql = """
  insert into orders (reference) values ('soup'), ('pie');
  insert into trip values (default, 2, 20, 50, '2027-02-24 11:00Z');
  insert into offer values (1, 1, '2027-02-24 11:00Z', '2027-02-24 11:00Z');
  insert into stop (trip_id, order_id, kind, status, version, promised_cents, earned_cents)
    values (1, 1, 'pickup', 'completed', 1, 300, 300), (1, 2, 'pickup', 'completed', 1, 300, 300);
  insert into promise values (1, 1, 0, 1, 'Noodle Bar', 300), (1, 1, 1, 2, 'Noodle Bar', 300);
  insert into visit (stop_id, trip_id, order_id, courier_id, action, arrived_at, left_at)
    values (1, 1, 1, 2, 'picked_up', '2027-02-24 12:00:00Z', '2027-02-24 12:00:01Z'),
      (2, 1, 2, 2, 'picked_up', '2027-02-24 12:00:00Z', '2027-02-24 12:10:00Z');
  insert into line (courier_id, trip_id, order_id, stop_id, kind, cents, created_at)
    values (2, 1, 1, 1, 'base', 300, '2027-02-24 13:00Z'), (2, 1, 2, 2, 'base', 300, '2027-02-24 13:00Z'),
      (2, 1, 2, 2, 'waiting', 200, '2027-02-24 13:00Z'), (2, 1, 1, 1, 'waiting', 0, '2027-02-24 13:00Z')
  """

test "visits that the first build stored can be corrected, and mend their own week's pay" {
  scene.with_first_build_rows(old_rows, (company, ann) => {
    noon = time.parse("2027-02-24T12:00:00Z") else panic("a bad time")
    expect company.correct_stop(1, 2, noon + 9m, noon + 10m).status() == 201
    expect ann.overpayments() == "open 0 of 179" and ann.net_waiting_cents() == 21
    expect company.decide_overpayment(1, "approved").status() == 204
    expect company.pay(ann, "2027-02-22", 621).status() == 201
    expect ann.client.get("/trips/1").int_at("minimum_cents") == 0
  })
}
