import keys
import time
import server/scenarios { wait }
import ./scene { Company, add_person, dropoff, new_company, pickup, route, with_server }

with scenarios
with Keys, KeyChecks = scene.test_keys()

test "a correction tops a stop up, and correcting it back takes nothing away" {
  with_server(() => {
    (company, ann) = (new_company(), add_person("ann", "courier"))
    order = company.add_order("soup")
    trip = company.start(ann, route([order]))
    between = Clock.now()
    company.agree(trip, [pickup(order, 100), dropoff(order, 500)])
    after = Clock.now()
    _ = company.pick_up_at(trip, order, after)
    expect trip.lines() == "base 100"

    expect company.correct(trip, 0, between, between).status() == 201
    expect trip.lines() == "base 100, base 200"
    expect company.correct(trip, 0, after, after).status() == 201
    expect trip.lines() == "base 100, base 200"
    expect trip.get().int_at("stops.0.settlement.earned_cents") == 300
  })
}

test "a correction can't change who carried an order first, even by a tie" {
  with_server(() => {
    company = new_company()
    order = company.add_order("soup")
    [ann, bob] = company.start_each(["ann", "bob"], order) else panic("two")
    noon = Clock.now()
    wait(1h)
    _ = company.pick_up_at(ann, order, noon)
    _ = company.pick_up_at(bob, order, noon + 10m, ann.id)
    _ = company.report_at(bob, order, "dropped_off", noon + 30m, noon + 30m)
    _ = company.tip(order, "a", 301)

    for (stop, at) in [(0, noon - 1m), (0, noon + 31m), (1, noon + 9m)] {
      refusal = company.correct(bob, stop, at, at)
      expect refusal.status() == 409 and refusal.text_at("code") == "out_of_order"
    }

    expect company.correct(bob, 0, noon, noon).status() == 201
    expect ann.lines() == "base 300, handover 250, tip 151"
    expect bob.lines() == "base 300, base 500, tip 150"
    _ = company.tip(order, "b", 101)
    expect ann.lines().ends_with("tip 51") and bob.lines().ends_with("tip 50")
  })
}

test "a pickup that was reported late keeps its place in a tie, and a later report follows both" {
  with_server(() => {
    company = new_company()
    order = company.add_order("soup")
    [ann, bob, cy] = company.start_each(["ann", "bob", "cy"], order) else panic("three")
    _ = company.tip(order, "a", 302)
    noon = Clock.now()
    wait(1h)
    _ = company.pick_up_at(bob, order, noon + 10m)
    _ = company.pick_up_at(ann, order, noon)

    (moved, tie) = each((0, noon + 10m), (1, noon))
    expect company.correct([ann, bob][moved], 0, tie, tie).status() == 201
    expect bob.statuses() == "completed, promised"
    expect company.pick_up_at(cy, order, tie, ann.id).text_at("code") == "wrong_carrier"
    expect company.pick_up_at(cy, order, tie, bob.id).status() == 201
    expect company.report(cy, order, "dropped_off").status() == 201
    for trip in [ann, bob] { expect trip.lines() == "base 300, handover 250, tip 101" }
    expect cy.lines() == "base 300, base 500, tip 100"
  })
}

test "a late pickup from a fast clock limits a correction of the next, until it's corrected too" {
  with_server(() => {
    company = new_company()
    order = company.add_order("soup")
    [ann, bob] = company.start_each(["ann", "bob"], order) else panic("two")
    noon = Clock.now()
    wait(1s)
    _ = company.pick_up_at(bob, order, noon + 40s)
    _ = company.report_at(bob, order, "dropped_off", noon + 50s, noon + 50s)
    expect company.pick_up_at(ann, order, noon + 20s).status() == 201

    refusal = company.correct(bob, 0, noon, noon)
    expect refusal.status() == 409 and refusal.text_at("code") == "out_of_order"
    for trip in [ann, bob] { expect company.correct(trip, 0, noon, noon).status() == 201 }
    expect ann.lines() == "handover 0, handover 0, base 300, handover 250"
    expect bob.lines() == "base 300, base 500"
  })
}

test "a handover that's corrected to after it was reported tops up the courier who gave it" {
  with_server(() => {
    company = new_company()
    order = company.add_order("soup")
    [ann, bob] = company.start_each(["ann", "bob"], order) else panic("two")
    _ = company.report(ann, order, "picked_up")
    _ = company.hand_over(order, ann, bob)
    company.agree(ann, [pickup(order, 300), dropoff(order, 700)])
    expect ann.lines() == "base 300, handover 250"

    // It counts as done now, and so before the next raise.
    ahead = Clock.now() + 30s
    expect company.correct(bob, 0, ahead, ahead).status() == 201
    company.agree(ann, [pickup(order, 300), dropoff(order, 900)])
    expect ann.lines() == "base 300, handover 250, handover 100"
    expect company.report(bob, order, "dropped_off").status() == 201
  })
}

test "correcting only the arrival of a report from a fast clock doesn't move its end" {
  with_server(() => {
    company = new_company()
    order = company.add_order("soup")
    [ann, bob] = company.start_each(["ann", "bob"], order) else panic("two")
    _ = company.report(ann, order, "picked_up")
    ahead = Clock.now() + 30s
    _ = company.pick_up_at(bob, order, ahead, ann.id)
    company.agree(ann, [pickup(order, 300), dropoff(order, 700)])
    _ = company.report(bob, order, "dropped_off")
    wait(1h)

    expect company.correct(bob, 0, ahead - 1m, ahead).status() == 201
    expect bob.lines() == "base 300, base 500, waiting 20"
    expect ann.lines() == "base 300, handover 250"
  })
}

test "a correction that can't be true is refused, and a trip shows the others" {
  with_server(() => {
    (company, ann) = (new_company(), add_person("ann", "courier"))
    order = company.add_order("soup")
    trip = company.start(ann, route([order]))
    other = company.offer(ann, [pickup(order, 300)])
    (now, earliest) = (Clock.now(), trip.offered_at(1) - 24h)
    _ = company.report_at(trip, order, "picked_up", now - 6m, now)
    expect company.correct(trip, 0, now - 16m, now).status() == 201

    for (stop, arrived, left, status, code) in [
      (0, now - 16m, now, 409, "unchanged"),
      (0, now - 25h, now, 400, "bad_times"),
      (0, now, now - 1s, 400, "bad_times"),
      (0, now, now + 2m, 400, "bad_times"),
      (0, earliest - 1us, earliest, 400, "bad_times"),
      (1, now, now, 409, "not_reported"),
    ] {
      refusal = company.correct(trip, stop, arrived, left)
      expect refusal.status() == status and refusal.text_at("code") == code
    }

    for (trip_id, stop_id) in [(other.id, 1), (trip.id, 3), (trip.id, 99), (99, 1)] {
      expect company.correct_stop(trip_id, stop_id, now, now).status() == 404
    }

    for client in [ann.client, company.payroll, scene.admin()] {
      expect Company { ..copy company, dispatch: client }.correct(trip, 0, now, now).status() == 403
    }

    shown = trip.get()
    expect shown.int_at("stops.0.corrections.size") == 1
    expect shown.int_at("stops.1.corrections.size") == 0
    for (field, at) in [
      ("arrived_at", now - 16m),
      ("left_at", now),
      ("corrections.0.old_arrived_at", now - 6m),
      ("corrections.0.old_left_at", now),
      ("corrections.0.arrived_at", now - 16m),
      ("corrections.0.left_at", now),
    ] {
      expect time.parse(shown.text_at("stops.0.{field}")) == some(at)
    }

    expect shown.text_at("stops.0.corrections.0.reason") == "It was mistyped."
    expect shown.int_at("stops.0.corrections.0.corrected_by") == 2
    expect time.parse(shown.text_at("stops.0.corrections.0.created_at")) is some(made_at)
      and now <= made_at <= Clock.now()
  })
}

test "each visit can be corrected 20 times" {
  with_server(() => {
    (company, ann) = (new_company(), add_person("ann", "courier"))
    order = company.add_order("soup")
    trip = company.start(ann, route([order]))
    now = Clock.now()
    company.deliver(trip, order)
    for n in 1..=20 {
      expect company.correct(trip, 0, now - 1s * n, now - 1s * n).status() == 201
    }

    refusal = company.correct(trip, 0, now, now)
    expect refusal.status() == 409 and refusal.text_at("code") == "too_many_corrections"
    expect company.correct(trip, 1, now - 1s, now).status() == 201
    expect trip.lines() == "base 300, base 500"
  })
}

test "a correction with several faults is refused for the first of them" {
  with_server(() => {
    (company, ann) = (new_company(), add_person("ann", "courier"))
    order = company.add_order("soup")
    trip = company.start(ann, route([order]))
    now = Clock.now()
    unreported = company.correct(trip, 1, now, now - 1s)
    expect unreported.status() == 400 and unreported.text_at("code") == "bad_times"

    company.deliver(trip, order)
    for n in 1..=20 {
      expect company.correct(trip, 0, now - 1ms * n, now - 1ms * n).status() == 201
    }

    wait(1m)
    for (at, code) in [
      (now - 20ms, "unchanged"),
      (Clock.now(), "out_of_order"),
      (now, "too_many_corrections"),
    ] {
      refusal = company.correct(trip, 0, at, at)
      expect refusal.status() == 409 and refusal.text_at("code") == code
    }
  })
}
