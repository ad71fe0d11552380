// Works out what a finished trip lacks of its minimum.
import ./settlement { Settlement }
import ./values { Cents }

// A stop is completed just if it has a reported visit, of any action.
spec fn is_finished(stops: [Settlement]) -> Bool {
  (any stop in stops { stop.status is :completed })
    and every stop in stops { stop.status is not :promised }
}

// Returns the amount of the trip's `minimum` line, if it gets one now. `stops` has each stop that
// any version lists. Tips, waiting and awards aren't among their earnings, so they don't count.
pub fn top_up(minimum_cents: Cents, stops: [Settlement], was_topped_up: Bool) -> Int? {
  spec pay = stops.sum(stop => Int(stop.earned_cents))

  // A finished trip isn't left short.
  claim if is_finished(stops) and not was_topped_up { pay + (result else 0) >= minimum_cents }

  // It's topped up once, when it's finished, and by just what it lacks.
  claim if result is some(cents) {
    is_finished(stops) and not was_topped_up and cents > 0 and pay + cents == minimum_cents
  }

  // Whatever the stops say, the line takes nothing from the courier, and never passes the promise.
  claim 0 <= (result else 0) <= minimum_cents

  has_visit = stops.any(stop => stop.status is :completed)
  if was_topped_up or not has_visit or stops.any(stop => stop.status is :promised) { return none }

  lacking = minimum_cents - stops.sum(stop => Int(stop.earned_cents))
  if lacking > 0 { lacking } else { none }
}
