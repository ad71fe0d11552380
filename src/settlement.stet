// Compares what was promised for one stop with what happened, and works out what it has earned.
import json { Json }
import sql { Row }
import ./promises { Promise }
import ./values { Cents, LineKind }

// A status that has a `line` is an outcome, which is written to the courier's lines.
pub table Status | line: LineKind? {
  not_accepted   | none
  promised       | none
  removed        | none  // The courier accepted a version without it.
  completed      | :base
}

pub Status is Json
pub Status is Row

// Tips and waiting aren't among these, so they can't offset a stop's pay.
pub data Facts { promises: List<Promise>, done_at: Moment? }

// `version` is that of the promise that the stop was matched to.
pub data Settlement is Json, Row {
  status: Status = :not_accepted,
  version: Int? = none,
  promised_cents: Cents = 0,
  earned_cents: Cents = 0,
}

fn matched(status: Status, promise: Promise, earned_cents: Cents) -> Settlement {
  Settlement { status, version: promise.version, promised_cents: promise.cents, earned_cents }
}

// Returns how the stop stands on these facts alone.
fn assess(facts: Facts) -> Settlement {
  if facts.done_at is some(done_at) {
    promise = promises.for_completed(facts.promises, done_at)
      else panic("a stop is only added with a promise")
    return matched(:completed, promise, promise.cents)
  }

  if facts.promises.first_where(promise => promise.is_standing()) is some(promise) {
    return matched(:promised, promise, 0)
  }

  was_accepted = facts.promises.any(promise => promise.accepted_at is not none)
  Settlement { status: if was_accepted { :removed } else { :not_accepted } }
}

// Returns how the stop stands now, given how it stood before the latest event.
pub fn settle(before: Settlement, facts: Facts) -> Settlement {
  // Nothing is taken back.
  claim result.earned_cents >= before.earned_cents

  // A completed stop earns all that the courier accepted for it, and hadn't agreed to change.
  claim every promise in facts.promises {
    if facts.done_at is some(done_at) and promises.is_owed(promise, done_at) {
      result.earned_cents >= promise.cents
    }
  }

  // Nothing is earned twice: whatever the events, the total never passes a promise.
  claim result.earned_cents == before.earned_cents
    or facts.promises.any(promise => result.earned_cents <= promise.cents)

  // Each cent that's earned gets a line.
  claim result.earned_cents - before.earned_cents
    == if line_between(before, result) is some((_, cents)) { cents } else { 0 }

  // A promise stays open until it has an outcome.
  claim if facts.promises.any(promise => promise.is_standing()) {
    result.status is :promised or result.status.line is not none
  }

  now = assess(facts)
  Settlement { ..now, earned_cents: max(now.earned_cents, before.earned_cents) }
}

// Returns the line that takes the stop from `before` to `after`. A new outcome gets one even if it
// pays nothing, so that the courier has something to challenge.
pub fn line_between(before: Settlement, after: Settlement) -> (LineKind, Int)? {
  cents = after.earned_cents - before.earned_cents
  if cents == 0 and after.status == before.status { return none }
  (try after.status.line, cents)
}
