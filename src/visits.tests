import keys
import tasks
import server/scenarios { wait }
import ./scene { add_person, dropoff, new_company, pickup, route, with_server }

with scenarios
with Keys, KeyChecks = scene.test_keys()

test "a cut that the courier never accepted doesn't reduce their pay" {
  with_server(() => {
    (company, ann) = (new_company(), add_person("ann", "courier"))
    order = company.add_order("soup")
    trip = company.start(ann, route([order]))
    _ = company.revise(trip, [pickup(order, 1)])
    company.deliver(trip, order)
    expect trip.lines() == "base 300, base 500"
  })
}

test "an accepted change can cut the stops ahead, and only raise those that are done" {
  with_server(() => {
    (company, ann) = (new_company(), add_person("ann", "courier"))
    order = company.add_order("soup")
    trip = company.start(ann, route([order]))
    expect company.report(trip, order, "picked_up").status() == 201
    company.agree(trip, [pickup(order, 100), dropoff(order, 400)])
    expect company.report(trip, order, "dropped_off").status() == 201
    expect trip.lines() == "base 300, base 400"

    company.agree(trip, [pickup(order, 350), dropoff(order, 0)])
    expect trip.lines() == "base 300, base 400, base 50"
  })
}

test "a stop that's reported late is matched to what was agreed when it was done" {
  with_server(() => {
    (company, ann) = (new_company(), add_person("ann", "courier"))
    order = company.add_order("soup")
    trip = company.start(ann, route([order]))
    done_at = Clock.now()
    company.agree(trip, [pickup(order, 100), dropoff(order, 500)])
    expect company.report_at(trip, order, "picked_up", done_at, done_at).status() == 201
    expect trip.lines() == "base 300"
  })
}

test "a stop that's reported by a fast clock is done before whatever is accepted next" {
  with_server(() => {
    (company, ann) = (new_company(), add_person("ann", "courier"))
    order = company.add_order("soup")
    trip = company.offer(ann, [pickup(order, 30_000), dropoff(order, 500)])
    company.agree(trip, route([order]))
    ahead = Clock.now() + 30s
    expect company.report_at(trip, order, "picked_up", ahead, ahead).status() == 201

    company.agree(trip, [dropoff(order, 500)])
    expect trip.lines() == "base 300"
    expect trip.get().int_at("stops.0.settlement.version") == 2
    expect company.report(trip, order, "dropped_off").status() == 201
  })
}

test "an added order is paid even if the courier never accepted it" {
  with_server(() => {
    (company, ann) = (new_company(), add_person("ann", "courier"))
    (soup, pie) = (company.add_order("soup"), company.add_order("pie"))
    trip = company.start(ann, route([soup]))
    _ = company.revise(trip, [pickup(soup, 200), pickup(pie, 50), dropoff(pie, 250)])
    company.deliver(trip, pie)
    company.deliver(trip, soup)
    expect trip.lines() == "base 50, base 250, base 300, base 500"
  })
}

test "a typo that was withdrawn before its visit was reported isn't paid" {
  with_server(() => {
    (company, ann) = (new_company(), add_person("ann", "courier"))
    order = company.add_order("soup")
    before_the_offer = Clock.now() - 1m
    trip = company.offer(ann, [pickup(order, 30_000)])
    wait(1m)
    _ = company.revise(trip, [pickup(order, 300)])
    before_the_acceptance = Clock.now() + 1s
    wait(1m)
    _ = trip.accept(2)
    expect company.pick_up_at(trip, order, each(before_the_offer, before_the_acceptance)).status()
      == 201
    expect trip.lines() == "base 300"
  })
}

test "an added stop keeps its offer if it was made under it, or if no cut was accepted" {
  with_server(() => {
    (company, ann) = (new_company(), add_person("ann", "courier"))
    (soup, pie) = (company.add_order("soup"), company.add_order("pie"))
    trip = company.start(ann, [pickup(soup, 300)])
    _ = company.revise(trip, [pickup(soup, 300), pickup(pie, 500)])
    var done_at = Clock.now() + 1s
    wait(1m)
    _ = company.revise(trip, [pickup(soup, 300), pickup(pie, 100)])
    wait(1m)
    if each(true, false) { _ = trip.accept(3) } else { done_at = Clock.now() }
    expect company.pick_up_at(trip, pie, done_at).status() == 201
    expect trip.lines() == "base 500"
  })
}

test "a withdrawn typo is only paid for a visit that ended before the next version was offered" {
  with_server(() => {
    (company, ann) = (new_company(), add_person("ann", "courier"))
    order = company.add_order("soup")
    trip = company.offer(ann, [pickup(order, 30_000)])
    wait(1s)
    _ = company.revise(trip, [])
    company.agree(trip, [pickup(order, 300)])
    (early, cents) = each((0us, 300), (1us, 30_000))
    expect company.pick_up_at(trip, order, trip.offered_at(2) - early).status() == 201
    expect trip.lines() == "base {cents}"
  })
}

test "a typo that's paid before it's withdrawn stays paid" {
  with_server(() => {
    (company, ann) = (new_company(), add_person("ann", "courier"))
    (soup, pie) = (company.add_order("soup"), company.add_order("pie"))
    trip = company.start(ann, [pickup(soup, 300)])
    for cents in [30_000, 300] { _ = company.revise(trip, [pickup(pie, cents)]) }
    wait(1s)
    _ = company.report(trip, pie, "picked_up")
    wait(1s)
    expect trip.accept(3).status() == 204
    expect trip.lines() == "base 30000"
  })
}

test "an amount that's offered after a visit was reported only counts once it's accepted" {
  with_server(() => {
    (company, ann) = (new_company(), add_person("ann", "courier"))
    (soup, pie) = (company.add_order("soup"), company.add_order("pie"))
    trip = company.start(ann, route([soup]))
    _ = company.revise(trip, route([soup]) + [pickup(pie, 300)])
    _ = company.report(trip, pie, "picked_up")
    wait(1s)
    if each(true, false) { expect trip.accept(2).status() == 204 }

    _ = company.revise(trip, route([soup]) + [pickup(pie, 30_000)])
    expect trip.lines() == "base 300"
    wait(1s)
    expect company.correct(trip, 2, Clock.now(), Clock.now()).status() == 201
    _ = company.revise(trip, route([soup]) + [pickup(pie, 350)])
    expect trip.lines() == "base 300"
    expect trip.accept(4).status() == 204
    expect trip.lines() == "base 300, base 50"
  })
}

test "an amount that's offered between a visit and its report counts, as does one that it's corrected to" {
  with_server(() => {
    (company, ann) = (new_company(), add_person("ann", "courier"))
    order = company.add_order("soup")
    before_the_offer = Clock.now() - 1m
    trip = company.offer(ann, [pickup(order, 900)])
    company.agree(trip, [pickup(order, 300)])
    _ = company.revise(trip, [pickup(order, 400)])
    _ = company.pick_up_at(trip, order, before_the_offer)
    expect trip.lines() == "base 400"

    expect company.correct(trip, 0, trip.offered_at(1), trip.offered_at(1)).status() == 201
    expect trip.lines() == "base 400, base 500"
  })
}

// The first build kept neither a visit's `reported_at` nor its `newest_version`. Version 2 cut
// Ann's pickup from 900 to 300. She made it after that, and then accepted the cut.
const old_rows: Sql = """
  insert into orders (reference) values ('soup');
  insert into trip values (default, 2, 20, 50, '2027-02-24 12:30Z');
  insert into offer values (1, 1, '2027-02-24 11:00Z', null), (1, 2, '2027-02-24 11:30Z', '2027-02-24 12:30Z');
  insert into stop (trip_id, order_id, kind, status, version, promised_cents, earned_cents)
    values (1, 1, 'pickup', 'completed', 2, 300, 300);
  insert into promise values (1, 1, 0, 1, 'Noodle Bar', 900), (1, 2, 0, 1, 'Noodle Bar', 300);
  insert into visit (stop_id, trip_id, order_id, courier_id, action, arrived_at, left_at)
    values (1, 1, 1, 2, 'picked_up', '2027-02-24 12:00Z', '2027-02-24 12:00Z');
  insert into line (courier_id, trip_id, order_id, stop_id, kind, cents, version, created_at)
    values (2, 1, 1, 1, 'base', 300, 2, '2027-02-24 13:00Z')
  """

test "a visit that the first build stored earns an offer from before its report, and none from after" {
  scene.with_first_build_rows(old_rows, (company, ann) => {
    trip = scene.Trip { id: 1, courier: ann }
    expect company.revise(trip, [pickup(1, 30_000)]).status() == 201
    expect trip.lines() == "base 300"

    expect company.correct(trip, 0, trip.offered_at(1), trip.offered_at(1)).status() == 201
    expect company.revise(trip, [pickup(1, 30_000)]).status() == 201
    expect trip.lines() == "base 300, base 600"
  })
}

test "whichever way a report and a new offer race, the offer adds nothing to what the report paid" {
  with_server(() => {
    (company, ann) = (new_company(), add_person("ann", "courier"))
    was_offered = each(true, false)
    for head_start in [0ms, 1ms, 2ms, 4ms, 8ms, 16ms, 32ms] {
      // The revision lists other orders first, which gives the report time to pass it.
      orders = ["pie", "tea", "soup"].map(name => company.add_order("{name} {head_start}"))
      trip = company.start(ann, [pickup(orders[0], 300)])
      if was_offered { _ = company.revise(trip, [pickup(orders[2], 300)]) }
      statuses = tasks.map_index(2, i => {
        if i == 0 {
          return company.revise(trip, orders.map(order => pickup(order, 900))).status()
        }

        wait(head_start)
        company.report(trip, orders[2], "picked_up").status()
      })

      lines = trip.lines()
      report_first = if was_offered { ([201, 201], "base 300") } else { ([201, 409], "") }
      expect (statuses == report_first.0 and lines == report_first.1)
        or (statuses == [201, 201] and lines == "base 900")
    }
  })
}

test "a report that can't be true is refused, and pays nothing" {
  with_server(() => {
    (company, ann) = (new_company(), add_person("ann", "courier"))
    (soup, pie) = (company.add_order("soup"), company.add_order("pie"))
    trip = company.offer(ann, route([soup]))
    expect company.report(trip, soup, "picked_up").text_at("code") == "not_accepted"
    _ = trip.accept(1)
    expect company.report(trip, pie, "picked_up").text_at("code") == "not_offered"
    expect company.report(trip, soup, "dropped_off").text_at("code") == "wrong_carrier"

    now = Clock.now()
    for (arrived, left) in [(now, now - 1s), (now, now + 2m), (now - 25h, now)] {
      expect company.report_at(trip, soup, "picked_up", arrived, left).text_at("code")
        == "bad_times"
    }

    expect trip.lines() == ""
    wait(1m)
    _ = company.report(trip, soup, "picked_up")
    expect company.report_at(trip, soup, "dropped_off", now, now).text_at("code") == "out_of_order"
  })
}

test "only a pickup can name a trip that it's from, and bad times are refused before that" {
  with_server(() => {
    company = new_company()
    order = company.add_order("soup")
    ann = company.start(add_person("ann", "courier"), route([order]))
    bob = company.offer(add_person("bob", "courier"), route([order]))
    _ = company.report(ann, order, "picked_up")

    for (trip, action, ahead, code) in [
      (ann, "dropped_off", 0s, "bad_handover"),
      (bob, "turned_away", 0s, "bad_handover"),
      (ann, "dropped_off", 2m, "bad_times"),
    ] {
      at = Clock.now() + ahead
      visit = scene.Visit {
        order_id: order,
        action,
        from_trip_id: ann.id,
        arrived_at: at,
        left_at: at,
      }

      refusal = company.send(trip, visit)
      expect refusal.status() == 400 and refusal.text_at("code") == code
    }

    expect ann.lines() == "base 300"
  })
}

test "a visit that's dated more than a day before its trip was offered is refused" {
  with_server(() => {
    (company, ann) = (new_company(), add_person("ann", "courier"))
    order = company.add_order("soup")
    trip = company.start(ann, route([order]))
    refusal = company.pick_up_at(trip, order, trip.offered_at(1) - 25h)
    expect refusal.status() == 400 and refusal.text_at("code") == "bad_times"
    expect trip.lines() == ""
    expect company.pick_up_at(trip, order, trip.offered_at(1) - 23h).status() == 201
    expect trip.lines() == "base 300"
  })
}

test "any visit may arrive up to a day before its trip's first offer, and no sooner" {
  with_server(() => {
    (company, ann) = (new_company(), add_person("ann", "courier"))
    for action in ["picked_up", "turned_away", "dropped_off"] {
      order = company.add_order(action)
      trip = company.offer(ann, route([order]))
      earliest = trip.offered_at(1) - 24h

      // Neither a revision nor the acceptance moves the limit.
      scenarios.move_clock(48h)
      company.agree(trip, route([order]))
      if action == "turned_away" { _ = company.cancel(order) }
      if action == "dropped_off" { _ = company.pick_up_at(trip, order, earliest) }

      lines = trip.lines()
      for too_early in [1us, 1h, 24h * 365, 24h * 365 * 100] {
        for length in [0s, 1h, 24h] {
          arrived = earliest - too_early
          refusal = company.report_at(trip, order, action, arrived, arrived + length)
          expect refusal.status() == 400 and refusal.text_at("code") == "bad_times"
        }
      }

      expect trip.lines() == lines
      expect company.report_at(trip, order, action, earliest, earliest + 1h).status() == 201
    }
  })
}

test "reports that arrive together pay for one pickup of an order" {
  with_server(() => {
    (company, ann, bo) = (new_company(), add_person("ann", "courier"), add_person("bo", "courier"))
    order = company.add_order("soup")
    trips = [ann, bo].map(courier => company.start(courier, [pickup(order, 300)]))
    statuses = tasks.map_index(4, i => company.report(trips[i % 2], order, "picked_up").status())
    expect statuses.sorted() == [201, 409, 409, 409]
    expect trips[0].lines() + trips[1].lines() == "base 300"
  })
}

test "only dispatch reports a visit" {
  with_server(() => {
    (company, ann) = (new_company(), add_person("ann", "courier"))
    order = company.add_order("soup")
    trip = company.start(ann, [pickup(order, 300)])
    for client in [ann.client, company.payroll, scene.admin()] {
      expect scene.Company { ..copy company, dispatch: client }.report(trip, order, "picked_up")
          .status()
        == 403
    }

    expect company.report(trip, order, "picked_up").status() == 201
  })
}
