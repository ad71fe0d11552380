import keys
import tasks
import server/scenarios { wait }
import ./scene { add_person, new_company, pickup, with_server }

fn minutes(start: Int, end: Int, rate: Rate) -> Wait {
  Wait { start: start * 60, end: end * 60, rate }
}

expect extra([], minutes(0, 10, 20)) == Extra { seconds: 600, cents: 200 }
expect extra([], minutes(5, 5, 20)) == Extra { seconds: 0, cents: 0 }
expect extra([], Wait { start: 0, end: 1, rate: 20 }) == Extra { seconds: 1, cents: 1 }
expect extra([minutes(0, 10, 20)], minutes(10, 11, 20)) == Extra { seconds: 60, cents: 20 }
expect extra([minutes(6, 8, 20), minutes(1, 2, 20)], minutes(0, 10, 20)).cents == 140

// The better rate is owed for the shared time, whichever wait is reported first.
expect extra([minutes(0, 10, 20)], minutes(0, 10, 50)) == Extra { seconds: 0, cents: 300 }
expect extra([minutes(0, 10, 50)], minutes(0, 10, 20)) == Extra { seconds: 0, cents: 0 }

type Minute = Int where 0 <= it <= 8

test "in any order, waits add up to the best rate for each minute" (
  spans: [(Minute, Minute, Rate)],
) {
  waits = spans.map(((a, b, rate)) => minutes(min(a, b), max(a, b), rate))
  var best = [0; 8]
  for (a, b, rate) in spans {
    for minute in min(a, b)..max(a, b) { best[minute] = max(best[minute], rate) }
  }

  expect List.filled_by(waits.size, i => extra(waits[..i], waits[i]).cents).sum() == best.sum()
}

fn seconds(start: Int, end: Int) -> Wait { Wait { start, end, rate: 20 } }

expect total([]) == 0 and total([minutes(5, 5, 20)]) == 0
expect total([minutes(120, 720, 20), minutes(660, 665, 30)]) == 12_050

// Each wait is rounded up, so their order matters.
expect total([seconds(0, 3), seconds(0, 1), seconds(1, 2)]) == 1
expect total([seconds(0, 1), seconds(1, 2), seconds(0, 3)]) == 3
expect added_between([], seconds(0, 3), [seconds(0, 1), seconds(1, 2)]) == -1

type Second = Int where -20 <= it <= 20

test "the total of any waits is what their reports were paid" (spans: [(Second, Second, Rate)]) {
  waits = spans.map(((a, b, rate)) => Wait { start: min(a, b), end: max(a, b), rate })
  expect total(waits) == List.filled_by(waits.size, i => extra(waits[..i], waits[i]).cents).sum()
}

test "waiting at one restaurant for two orders counts once"
    with scenarios, Keys, KeyChecks = scene.test_keys() {
  with_server(() => {
    (company, ann) = (new_company(), add_person("ann", "courier"))
    (soup, pie) = (company.add_order("soup"), company.add_order("pie"))
    trip = company.start(ann, [pickup(soup, 300), pickup(pie, 100)])
    arrived = Clock.now()
    wait(15m)
    _ = company.report_at(trip, soup, "picked_up", arrived, arrived + 10m)
    _ = company.report_at(trip, pie, "picked_up", arrived, arrived + 15m)
    expect trip.lines() == "base 300, waiting 200, base 100, waiting 100"
    expect ann.client.get("/lines").int_at("items.3.waited_seconds") == 300
  })
}

test "a wait counts once across a courier's trips, even if they're reported together"
    with scenarios, Keys, KeyChecks = scene.test_keys() {
  with_server(() => {
    (company, ann, bo) = (new_company(), add_person("ann", "courier"), add_person("bo", "courier"))
    couriers = [ann, ann, bo]

    // One round doesn't always make the reports overlap.
    for round in 0..6 {
      orders = List.filled_by(3, i => company.add_order("order {round} {i}"))
      trips = List.filled_by(3, i => company.start(couriers[i], [pickup(orders[i], 300)]))
      left = Clock.now() - 1h * round
      _ = tasks.map_index(
        3,
        i => company.report_at(trips[i], orders[i], "picked_up", left - 10m, left),
      )
      expect trips[..2].map(trip => trip.lines()).sorted().join("; ")
        == "base 300, waiting 0; base 300, waiting 200"
      expect trips[2].lines() == "base 300, waiting 200"
    }
  })
}

// The database works each wait out again, so it has to cut times to whole seconds in the same way.
test "a wait is paid for each second that ends during it, even before 1970"
    with scenarios, Keys, KeyChecks = scene.test_keys() {
  with_server(() => {
    (company, ann) = (new_company(), add_person("ann", "courier"))
    for start in [Clock.now().round_down(1s) - 1h, Moment.epoch() - 10s] {
      scenarios.move_clock(start + 1h - Clock.now())
      spans = [(100ms, 900ms), (999ms, 6001ms), (6999ms, 7000ms), (500ms, 12500ms)]
      orders = List.filled_by(4, i => company.add_order("order {start} {i}"))
      trip = company.start(ann, orders.map(order => pickup(order, 0)))
      for i, (arrived, left) in spans {
        _ = company.report_at(trip, orders[i], "picked_up", start + arrived, start + left)
      }

      expect trip.lines().replace("base 0, ", "") == "waiting 0, waiting 2, waiting 1, waiting 2"
    }
  })
}
