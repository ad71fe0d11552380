// Runs generated shifts on the server and on a plain model, and compares their statements. The
// model follows events as they happen, and shares no code with the server, which works from times.
import keys
import random
import server/scenarios { wait }
import ./scene { Stop, add_person, dropoff, new_company, pickup, with_server }

data ModelStop {
  offered: Int? = none,
  agreed: Int? = none,
  best_offer: Int = 0,
  earned: Int = 0,
  is_done: Bool = false,
  was_extra: Bool = false,
  is_lost: Bool = false,
}

fn ModelStop.offer(edit self, cents: Int?) {
  @offered = cents
  @best_offer = max(@best_offer, cents else 0)
  if @was_extra { @earned = max(@earned, @best_offer) }
}

fn ModelStop.accept(edit self) {
  @agreed = @offered
  if @is_done { @earned = max(@earned, @agreed else 0) }
}

fn ModelStop.complete(edit self) {
  @is_done = true
  @was_extra = @agreed is none
  @earned = max(@earned, @agreed else @best_offer)
}

// The scenes' trips pay half for a lost stop.
fn ModelStop.lose(edit self, is_paid: Bool) {
  if is_paid and not @is_done and not @is_lost { @earned = ((@agreed else 0) + 1) / 2 }
  @is_lost = true
}

fn ModelStop.open_cents(self) -> Int {
  if @is_done or @is_lost { 0 } else { @agreed else 0 }
}

// Each courier has one trip. Its stops are each order's pickup, and then its drop-off.
data ModelCourier { stops: List<ModelStop>, version: Int = 1, tips: Int = 0, paid: Int = 0 }

fn ModelCourier.due(self) -> Int { @stops.sum(stop => stop.earned) + @tips - @paid }

fn ModelCourier.route(self, order_ids: [Int]) -> List<Stop> {
  var route = List<Stop>()
  for at, stop in @stops {
    cents = stop.offered else continue
    order_id = order_ids[at / 2]
    route.push(if at % 2 == 0 { pickup(order_id, cents) } else { dropoff(order_id, cents) })
  }

  route
}

data ModelOrder {
  carriers: List<Int> = [],
  held_tips: List<Int> = [],
  dealt_tips: List<Int> = [],
  is_delivered: Bool = false,
  is_canceled: Bool = false,
}

// Deals each tip out a cent at a time.
fn ModelOrder.deal_tips(edit self, edit couriers: List<ModelCourier>) {
  if @carriers.is_empty() or not (@is_delivered or @is_canceled) { return }
  for tip in replace(edit @held_tips, []) {
    for cent in 0..tip { couriers[@carriers[cent % @carriers.size]].tips += 1 }
    @dealt_tips.push(tip)
  }
}

type Event = revise | accept | pick_up | drop_off | cancel | tip | pay

const events: List<Event> = [
  :revise,
  :revise,
  :accept,
  :pick_up,
  :pick_up,
  :pick_up,
  :drop_off,
  :drop_off,
  :cancel,
  :tip,
  :tip,
  :pay,
]

test "the server's statements agree with a plain model" (seed: u32)
    with scenarios, Keys, KeyChecks = scene.test_keys() {
  set_time_limit(5m)
  with_server(() => {
    var rng = random.new(seed)
    company = new_company()
    order_ids = ["soup", "pie", "tea"].map(name => company.add_order(name))
    var orders = List.filled(3, ModelOrder {})
    var couriers = List.filled(3, ModelCourier { stops: List.filled(6, ModelStop {}) })
    for edit courier in couriers {
      for edit stop in courier.stops {
        stop.offer(rng.below(500))
        stop.accept()
      }
    }

    trips = List.filled_by(3, i => {
      company.start(add_person("courier {i}", "courier"), couriers[i].route(order_ids))
    })

    for step in 0..40 {
      wait(1s)
      (who, which) = (rng.below(3), rng.below(3))
      (trip, order_id) = (trips[who], order_ids[which])
      edit order = orders[which]
      match events[rng.below(events.size)] {
        :revise => {
          for edit stop in couriers[who].stops {
            stop.offer(if rng.below(3) == 0 { none } else { rng.below(500) })
          }

          couriers[who].version =
            company.revise(trip, couriers[who].route(order_ids)).int_at("version")
        }
        :accept => {
          expect trip.accept(couriers[who].version).status() == 204
          for edit stop in couriers[who].stops { stop.accept() }
        }
        :pick_up => {
          reply = match order.carriers.last() {
            some(holder) => company.hand_over(order_id, trips[holder], trip)
            none => company.report(trip, order_id, "picked_up")
          }

          is_possible = not order.is_delivered and not order.carriers.has(who)
          expect reply.status() == if is_possible { 201 } else { 409 }
          if is_possible {
            if order.carriers.last() is some(holder) {
              couriers[holder].stops[which * 2 + 1].lose(true)
            }

            couriers[who].stops[which * 2].complete()
            order.carriers.push(who)
            couriers[who].tips += order.dealt_tips.sum(tip => tip / order.carriers.size)
          }
        }
        :drop_off => {
          is_possible = not order.is_delivered and order.carriers.last() == some(who)
          expect company.report(trip, order_id, "dropped_off").status()
            == if is_possible { 201 } else { 409 }
          if is_possible {
            couriers[who].stops[which * 2 + 1].complete()
            order.is_delivered = true
            for edit courier in couriers {
              for at in 0..2 { courier.stops[which * 2 + at].lose(false) }
            }
          }
        }
        :cancel => {
          expect company.cancel(order_id).status() == if order.is_delivered { 409 } else { 204 }
          if not order.is_delivered {
            order.is_canceled = true
            for edit courier in couriers {
              for at in 0..2 { courier.stops[which * 2 + at].lose(true) }
            }
          }
        }
        :tip => {
          cents = 1 + rng.below(200)
          expect company.tip(order_id, "charge {step}", cents).status() == 201
          order.held_tips.push(cents)
        }
        :pay => {
          due = couriers[who].due()
          reply = company.pay(trip.courier, "2027-03-01", due, "transfer {step}")
          expect reply.status() == if due > 0 { 201 } else { 409 }
          couriers[who].paid += due
        }
      }

      order.deal_tips(edit couriers)

      statement = company.payroll.get("/statements/2027-03-01")
      expect statement.int_at("held_tip_cents") == orders.sum(one => one.held_tips.sum())
      var shown = List.filled(3, (0, 0))
      for i in 0..statement.int_at("couriers.items.size") {
        row = "couriers.items.{i}"
        at = trips.find_where(one => one.courier.id == statement.int_at("{row}.courier_id"))
          else panic("an unknown courier")
        shown[at] = (
          statement.int_at("{row}.totals.due_cents"),
          statement.int_at("{row}.totals.open_stop_cents"),
        )
      }

      expect shown == couriers.map(one => (one.due(), one.stops.sum(stop => stop.open_cents())))
    }
  })
}
