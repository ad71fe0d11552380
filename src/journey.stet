// Where an order has been, and what can happen to it next.
import json { Json }
import sql { Row }
import ./values { StopKind }

// What a courier did at a stop.
pub table Action | stop_kind: StopKind {
  picked_up      | :pickup
  turned_away    | :pickup  // They got there, but the order was canceled or gone.
  dropped_off    | :dropoff
}

pub Action is Json
pub Action is Row

// Where one trip began to carry an order. `left_at` is as reported or corrected. If that came from
// a fast clock, the visit counts as done sooner, at `done_at`.
pub data Pickup { trip_id: Int, courier_id: Int, done_at: Moment, left_at: Moment }

// The pickups are in the order that they happened, so the last one's trip has the order or
// delivered it.
pub data Journey {
  pickups: List<Pickup> = [],
  delivered_at: Moment? = none,
  canceled_at: Moment? = none,
}

pub fn Journey.has_ended(self) -> Bool { @delivered_at is not none or @canceled_at is not none }

// Returns where a pickup that ended at that time goes, which is after each that was done by then.
// But nobody follows the trip that delivered the order.
fn Journey.place_at(self, at: Moment) -> Int {
  last = @pickups.find_last_where(pickup => pickup.done_at <= at) else return 0
  if @delivered_at is not none and last == @pickups.size - 1 { last } else { last + 1 }
}

// Has the order been delivered, by a trip that had picked it up by then?
spec fn Journey.was_with_delivering_trip(self, at: Moment) -> Bool {
  @delivered_at is not none and @pickups.last() is some(last) and last.done_at <= at
}

// Adds the pickup that was reported next. It's placed by its report's `left_at`, as `refusal`
// placed it, so a handover from a fast clock always follows the pickup that it named.
pub fn Journey.add_pickup(edit self, pickup: Pickup) {
  // No carrier is lost or moved. The new one comes just before those who took it later, or else
  // just before the one who delivered the order.
  claim any at in 0..@pickups.size {
    @pickups == (old @pickups)[..at] + [pickup] + (old @pickups)[at..]
      and if (old self).was_with_delivering_trip(pickup.left_at) {
        at == (old @pickups).size - 1
      } else {
        (at == 0 or (old @pickups)[at - 1].done_at <= pickup.left_at)
          and every later in at..(old @pickups).size {
            pickup.left_at < (old @pickups)[later].done_at
          }
      }
  }

  @pickups.insert(@place_at(pickup.left_at), pickup)
}

// A handover is a pickup from another trip, which it has to name.
pub data Report { trip_id: Int, action: Action, from_trip_id: Int?, left_at: Moment }

pub type Refusal = delivered | wrong_carrier | out_of_order | still_available

// Did that trip have the order at that time? With no trip, was it still at its restaurant?
spec fn Journey.was_with(self, holder: Int?, at: Moment) -> Bool {
  if holder is none {
    return every pickup in @pickups { at < pickup.done_at }
  }

  any own in 0..@pickups.size {
    holder == some(@pickups[own].trip_id)
      and @pickups[own].done_at <= at
      and every later in own + 1..@pickups.size { at < @pickups[later].done_at }
  }
}

// Returns why this can't be a step in the order's history, or none if it can. A cancellation
// refuses nothing, since the courier may have done the work before they heard of it.
pub fn Journey.refusal(self, report: Report) -> Refusal? {
  spec is_before_last_pickup = @pickups.last() is some(pickup) and report.left_at < pickup.done_at

  // An order is delivered once, by the trip that has it, and not before its last pickup.
  claim if report.action is :dropped_off {
    (result is none)
      == (@delivered_at is none
        and @pickups.last()?.trip_id == some(report.trip_id)
        and not is_before_last_pickup)
  }

  // It's picked up from whoever had it then. If that would be the trip that delivered it, the
  // pickup has to be dated no later than that trip's, and be from the carrier before it.
  claim if report.action is :picked_up {
    (result is none)
      == if @was_with_delivering_trip(report.left_at) {
        report.left_at <= @pickups[@pickups.size - 1].left_at
          and report.from_trip_id == @pickups[..@pickups.size - 1].last()?.trip_id
      } else {
        @was_with(report.from_trip_id, report.left_at)
          and (@delivered_at is none or is_before_last_pickup)
      }
  }

  // Nobody is turned away from an order that's still waiting for them.
  claim if report.action is :turned_away {
    (result is none) == (@pickups.size > 0 or @canceled_at is not none)
  }

  match report.action {
    :picked_up => @pickup_refusal(report.from_trip_id, report.left_at)
    :turned_away => if @pickups.is_empty() and @canceled_at is none {
      :still_available
    } else {
      none
    }
    :dropped_off => @dropoff_refusal(report.trip_id, report.left_at)
  }
}

// Late or not, a pickup has to name the carrier before its place, or nobody if it comes first.
fn Journey.pickup_refusal(self, from_trip_id: Int?, left_at: Moment) -> Refusal? {
  names_its_giver = from_trip_id == @pickups[..@place_at(left_at)].last()?.trip_id
  if @delivered_at is not none {
    is_in_time =
      @pickups.last() is some(last) and (left_at < last.done_at or left_at <= last.left_at)
    return if names_its_giver and is_in_time { none } else { :delivered }
  }

  if names_its_giver { return none }
  if from_trip_id == @pickups.last()?.trip_id { :out_of_order } else { :wrong_carrier }
}

fn Journey.dropoff_refusal(self, trip_id: Int, left_at: Moment) -> Refusal? {
  if @delivered_at is not none { return :delivered }
  last = @pickups.last() else return :wrong_carrier
  if last.trip_id != trip_id { return :wrong_carrier }
  if left_at < last.done_at { :out_of_order } else { none }
}

// However late it's reported, a pickup that ended no later than the delivering trip's has a place.
pub proof fn late_carrier_is_never_shut_out(journey: Journey, trip_id: Int, left_at: Moment) {
  require journey.delivered_at is not none
  require journey.pickups.last() is some(last) and left_at <= last.left_at

  claim any from_trip_id: Int? {
    journey.refusal(Report { trip_id, action: :picked_up, from_trip_id, left_at }) is none
  }

  // It has to name the carrier before that place.
  spec giver = journey.pickups[..journey.place_at(left_at)].last()?.trip_id
  prove journey.refusal(Report { trip_id, action: :picked_up, from_trip_id: giver, left_at })
    is none
}

spec fn Journey.is_in_time_order(self) -> Bool {
  every later in 0..@pickups.size {
    (every earlier in 0..later { @pickups[earlier].done_at <= @pickups[later].done_at })
      and if @delivered_at is some(delivered_at) { @pickups[later].done_at <= delivered_at }
  }
}

// Would the trip's step still fit its place if it were corrected to end at that time? A tie fits.
pub fn Journey.keeps_its_place(self, trip_id: Int, action: Action, left_at: Moment) -> Bool {
  require action is :turned_away or @pickups.any(pickup => pickup.trip_id == trip_id)

  // A history that's in order stays so, and there's no other reason to refuse.
  claim every own in 0..@pickups.size {
    if action is :picked_up
        and @is_in_time_order()
        and @pickups[own].trip_id == trip_id
        and every earlier in 0..own { @pickups[earlier].trip_id != trip_id } {
      result
        == ((every earlier in 0..own { @pickups[earlier].done_at <= left_at })
          and (every later in own + 1..@pickups.size { left_at <= @pickups[later].done_at })
          and if @delivered_at is some(delivered_at) { left_at <= delivered_at })
    }
  }

  claim if action is :dropped_off and @is_in_time_order() {
    result == every pickup in @pickups { pickup.done_at <= left_at }
  }

  claim if action is :turned_away { result }

  match action {
    :turned_away => true
    :dropped_off => is_between(@pickups.last()?.done_at, left_at, none)
    :picked_up => {
      own = @pickups.find_where(pickup => pickup.trip_id == trip_id)
        else panic("it carried the order")
      next = @pickups.get(own + 1)?.done_at else @delivered_at
      is_between(@pickups[..own].last()?.done_at, left_at, next)
    }
  }
}

fn is_between(previous: Moment?, at: Moment, next: Moment?) -> Bool {
  (previous else at) <= at <= (next else at)
}

// Why a trip can no longer make the stops that it has left for an order, and since when.
pub data Loss { cause: Cause, at: Moment }

pub type Cause =
  | canceled
  | handed_over  // It carried the order, and another trip took over.
  | reassigned   // It never carried the order, and another trip delivered it.

// Did this happen to the trip? A trip picks an order up once, so only its first pickup counts.
spec fn Journey.befell(self, trip_id: Int, cause: Cause, at: Moment) -> Bool {
  match cause {
    :canceled => @canceled_at == some(at)
    :handed_over => any next in 1..@pickups.size {
      @pickups[next].done_at == at
        and @pickups[next - 1].trip_id == trip_id
        and every earlier in 0..next - 1 { @pickups[earlier].trip_id != trip_id }
    }
    :reassigned => @delivered_at == some(at)
      and every pickup in @pickups { pickup.trip_id != trip_id }
  }
}

// If a trip has lost an order in several ways, the first to happen counts.
pub fn Journey.loss(self, trip_id: Int) -> Loss? {
  // Once an order has ended, every trip but the one that delivered it has lost it.
  claim if @canceled_at is not none
      or (@delivered_at is not none and @pickups.last()?.trip_id != some(trip_id)) {
    result is not none
  }

  // The loss really happened, by that cause and at that time, and no other came before it.
  claim if result is some(loss) { @befell(trip_id, loss.cause, loss.at) }
  claim every cause: Cause {
    every at: Moment {
      if @befell(trip_id, cause, at) { result is some(loss) and loss.at <= at }
    }
  }

  // While an order is under way, only a trip that has passed it on has lost it.
  claim if @delivered_at is none and @canceled_at is none {
    (result is not none) == any at in 0..@pickups.size - 1 { @pickups[at].trip_id == trip_id }
  }

  // A courier who carried the order is never treated as one who didn't turn up.
  claim if @pickups.any(pickup => pickup.trip_id == trip_id) { result?.cause != some(:reassigned) }

  var losses = List<Loss>()
  if @pickups.find_where(pickup => pickup.trip_id == trip_id) is some(own) {
    if @pickups.get(own + 1) is some(next) {
      losses.push(Loss { cause: :handed_over, at: next.done_at })
    }
  } else if @delivered_at is some(at) {
    losses.push(Loss { cause: :reassigned, at })
  }

  if @canceled_at is some(at) { losses.push(Loss { cause: :canceled, at }) }
  losses.min_by(loss => loss.at)
}
