// Compares what was promised for one stop with what happened, and works out what it has earned.
import json { Json }
import sql { Row }
import ./journey { Cause, Loss }
import ./promises { Newest, Promise }
import ./values { Cents, LineKind, Percent }

// A status that has a `line` is an outcome, which is written to the courier's lines.
pub table Status | line: LineKind? {
  not_accepted   | none
  promised       | none
  removed        | none  // The courier accepted a version without it.
  completed      | :base
  canceled       | :cancellation
  handed_over    | :handover
  reassigned     | :handover
}

pub Status is Json
pub Status is Row

// Tips and waiting aren't among these, so they can't offset a stop's pay.
pub data Facts {
  promises: List<Promise>,
  done_at: Moment?,
  newest: Newest,  // This only matters if the stop is done.
  loss: Loss?,
  was_turned_away: Bool,  // From this order's pickup, on this trip.
  lost_stop_percent: Percent,
}

// `version` is that of the promise that the stop was matched to.
pub data Settlement is Json, Row {
  status: Status = :not_accepted,
  version: Int? = none,
  promised_cents: Cents = 0,
  earned_cents: Cents = 0,
}

fn matched(status: Status, promise: Promise, earned_cents: Cents) -> Settlement {
  Settlement { status, version: promise.version, promised_cents: promise.cents, earned_cents }
}

table status_after(cause: Cause) -> Status {
  :canceled    => :canceled
  :handed_over => :handed_over
  :reassigned  => :reassigned
}

// Returns how the stop stands on these facts alone.
fn assess(facts: Facts) -> Settlement {
  if facts.done_at is some(done_at) {
    promise = promises.for_completed(facts.promises, done_at, facts.newest)
      else panic("a stop is only reported once a version lists it")
    return matched(:completed, promise, promise.cents)
  }

  standing = facts.promises.first_where(promise => promise.is_standing())
  if facts.loss is some(loss) {
    status = status_after(loss.cause)

    // A courier who never carried the order may just not have turned up, unless they were turned
    // away.
    is_absent = loss.cause is :reassigned and not facts.was_turned_away
    percent = if is_absent { 0 } else { facts.lost_stop_percent }
    var agreed = promises.in_force(facts.promises, loss.at)
    if agreed is none and loss.cause is :handed_over {
      // The trip may have been arranged by phone, and entered afterward.
      agreed = promises.first_accepted_after(facts.promises, loss.at)
    }

    if agreed is some(promise) {
      return matched(status, promise, (promise.cents * percent).ceil_div(100))
    }

    // The courier only accepted the stop once it was lost.
    if standing is some(promise) { return matched(status, promise, 0) }
  }

  if standing is some(promise) { return matched(:promised, promise, 0) }
  was_accepted = facts.promises.any(promise => promise.accepted_at is not none)
  Settlement { status: if was_accepted { :removed } else { :not_accepted } }
}

spec fn Facts.was_lost(self, cause: Cause) -> Bool {
  @done_at is none and @loss is some(loss) and loss.cause == cause
}

spec fn Facts.was_accepted(self) -> Bool {
  any promise in @promises { promise.accepted_at is not none }
}

// The courier handed the order over before they first accepted this stop, and that was this
// promise.
spec fn Facts.was_first_after_handover(self, promise: Promise) -> Bool {
  @loss is some(loss)
    and loss.cause is :handed_over
    and promise.accepted_at is some(accepted_at)
    and loss.at < accepted_at
    and every other in @promises { accepted_at <= (other.accepted_at else accepted_at) }
}

spec fn Facts.still_counts(self, promise: Promise) -> Bool {
  promises.still_counts(promise, @promises, @newest)
}

spec fn is_still_agreed(promise: Promise) -> Bool {
  promise.accepted_at is not none and promise.replaced_at is none
}

// Returns how the stop stands now, given how it stood before the latest event.
pub fn settle(before: Settlement, facts: Facts) -> Settlement {
  // ## A completed stop

  // A completed stop earns all that the courier accepted for it, and hadn't agreed to change.
  claim every promise in facts.promises {
    if facts.done_at is some(done_at) and promises.is_owed(promise, done_at) {
      result.earned_cents >= promise.cents
    }
  }

  // A completed stop earns more only by a promise that's owed, so a raise that was never accepted
  // isn't paid. Extra work, which no promise was in force for, earns its best offer that still
  // counts, so a typo that was withdrawn isn't paid.
  claim if facts.done_at is some(done_at) {
    if facts.promises.any(promise => promise.is_in_force(done_at)) {
      result.earned_cents == before.earned_cents or any promise in facts.promises {
        promises.is_owed(promise, done_at) and result.earned_cents == promise.cents
      }
    } else {
      (result.earned_cents == before.earned_cents or any promise in facts.promises {
        facts.still_counts(promise) and result.earned_cents == promise.cents
      })
        and every promise in facts.promises {
          if facts.still_counts(promise) { result.earned_cents >= promise.cents }
        }
    }
  }

  // Once a visit has been reported, a later offer only adds to its pay if the courier accepts it.
  claim if facts.done_at is not none and result.earned_cents != before.earned_cents {
    any promise in facts.promises {
      result.earned_cents == promise.cents
        and (promise.accepted_at is not none or promise.version <= facts.newest.when_reported)
    }
  }

  // ## A stop that wasn't done

  // A stop that's canceled or handed over earns the agreed share of its promise at the time. So
  // does one that's reassigned, if the courier was turned away.
  claim every promise in facts.promises {
    if facts.done_at is none
        and facts.loss is some(loss)
        and (loss.cause is not :reassigned or facts.was_turned_away)
        and promise.is_in_force(loss.at) {
      result.earned_cents * 100 >= promise.cents * facts.lost_stop_percent
    }
  }

  // One that was handed over before it was first accepted earns that share of its first amount.
  claim if facts.done_at is none
      and any promise in facts.promises { facts.was_first_after_handover(promise) } {
    any promise in facts.promises {
      facts.was_first_after_handover(promise)
        and result.earned_cents * 100 >= promise.cents * facts.lost_stop_percent
    }
  }

  // So whenever they accept it, a courier who hands an order over gets a share of something that
  // they accepted, unless they had agreed to a change by then.
  claim if facts.was_lost(:handed_over)
      and facts.was_accepted()
      and facts.loss is some(loss)
      and every promise in facts.promises { (promise.replaced_at else loss.at) >= loss.at } {
    any promise in facts.promises {
      promise.accepted_at is not none
        and result.earned_cents * 100 >= promise.cents * facts.lost_stop_percent
    }
  }

  // A stop that wasn't done earns more only in those ways, and then no more than the agreed share,
  // rounded up. So one that's open or removed earns nothing, nor does a courier who didn't turn up.
  claim if facts.done_at is none and result.earned_cents != before.earned_cents {
    facts.loss is some(loss)
      and (loss.cause is not :reassigned or facts.was_turned_away)
      and any promise in facts.promises {
        (promise.is_in_force(loss.at) or facts.was_first_after_handover(promise))
          and result.earned_cents * 100 < promise.cents * facts.lost_stop_percent + 100
      }
  }

  // ## Any stop's earnings and lines

  // Nothing is taken back.
  claim result.earned_cents >= before.earned_cents

  // Each cent that's earned gets a line.
  claim result.earned_cents - before.earned_cents
    == if line_between(before, result) is some((_, cents)) { cents } else { 0 }

  // That line is a stop's own pay, and never a tip, a wait or an award.
  claim if line_between(before, result) is some((kind, _)) {
    (kind is :base) == (facts.done_at is not none) and kind is :base | :cancellation | :handover
  }

  // ## Its status and its promise

  // The status says what happened.
  claim match result.status {
    :completed => facts.done_at is not none
    :canceled => facts.was_lost(:canceled)
    :handed_over => facts.was_lost(:handed_over)
    :reassigned => facts.was_lost(:reassigned)
    :promised => facts.done_at is none and facts.loss is none
    :removed => facts.done_at is none and facts.was_accepted()
    :not_accepted => facts.done_at is none and not facts.was_accepted()
  }

  // It shows a real promise's version and amount. An open stop's is the last that was accepted,
  // which is what a statement says is still to be settled.
  claim if result.status is not :not_accepted | :removed {
    any promise in facts.promises {
      result.version == some(promise.version)
        and result.promised_cents == promise.cents
        and if result.status is :promised { is_still_agreed(promise) }
    }
  }

  // A promise stays open until the stop is done or lost, and then it has an outcome.
  claim if any promise in facts.promises { is_still_agreed(promise) } {
    if facts.done_at is none and facts.loss is none {
      result.status is :promised
    } else {
      result.status.line is not none
    }
  }

  now = assess(facts)
  Settlement { ..now, earned_cents: max(now.earned_cents, before.earned_cents) }
}

// Returns the line that takes the stop from `before` to `after`. A new outcome gets one even if it
// pays nothing, so that the courier has something to challenge.
pub fn line_between(before: Settlement, after: Settlement) -> (LineKind, Int)? {
  claim if after.status != before.status
      and after.status is not :not_accepted | :promised | :removed {
    result is not none
  }

  cents = after.earned_cents - before.earned_cents
  if cents == 0 and after.status == before.status { return none }
  (try after.status.line, cents)
}

// Did an acceptance open the stop? A loss that's dated after the acceptance may get the order's
// lock first. The stop was then open in between, and so it goes straight to being paid as lost. One
// that was handed over before it was accepted is paid too, but was never open.
pub fn was_opened(before: Settlement, after: Settlement, facts: Facts) -> Bool {
  match after.status {
    :promised => before.status is not :promised
    :canceled | :handed_over | :reassigned => before.status is :not_accepted | :removed
      and after.earned_cents > before.earned_cents
      and facts.loss is some(loss)
      and facts.promises.any(promise => promise.is_in_force(loss.at))
    :not_accepted | :removed | :completed => false
  }
}

// The ledger settles a stop again after each event on its trip or order. If nothing has happened to
// the stop itself, that changes nothing and writes no line.
pub proof fn settling_again_pays_nothing(before: Settlement, facts: Facts) {
  // A stop is only reported once a version lists it.
  require any promise in facts.promises {
    facts.done_at is none or promise.version <= facts.newest.when_reported
  }

  spec once = settle(before, facts)
  claim settle(once, facts) == once and line_between(once, settle(once, facts)) is none
}
