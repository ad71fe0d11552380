// Matches a stop to the version of its offer that says what it pays.
import sql { Row }
import ./values { Cents }

// What one version of an offer says that one stop pays. `replaced_at` is when the courier accepted
// a later version, so a change that they never accepted replaces nothing.
pub data Promise is Row { version: Int, cents: Cents, accepted_at: Moment?, replaced_at: Moment? }

// Is it in the latest version that the courier has accepted?
pub fn Promise.is_standing(self) -> Bool { @accepted_at is not none and @replaced_at is none }

fn Promise.binds_from(self, at: Moment) -> Bool {
  @accepted_at is not none and (@replaced_at else at) >= at
}

// At the very moment of an acceptance, both the old version and the new are in force.
pub fn Promise.is_in_force(self, at: Moment) -> Bool {
  claim result
    == (@accepted_at is some(accepted)
      and accepted <= at
      and not (@replaced_at is some(replaced) and replaced < at))

  @accepted_at is some(accepted) and accepted <= at and @binds_from(at)
}

// Of equal amounts, this prefers one that was accepted, and then the earliest.
fn best(promises: [Promise]) -> Promise? {
  claim (result is none) == promises.is_empty()
  claim if result is some(chosen) {
    promises.has(chosen) and every promise in promises { promise.cents <= chosen.cents }
  }

  promises.max_by(promise => (promise.cents, promise.accepted_at is not none))
}

// Returns the promise that the courier was working under at that time, if any.
pub fn in_force(promises: [Promise], at: Moment) -> Promise? {
  claim (result is none) == every promise in promises { not promise.is_in_force(at) }
  claim if result is some(chosen) { promises.has(chosen) and chosen.is_in_force(at) }
  claim every promise in promises {
    if promise.is_in_force(at) { result is some(chosen) and chosen.cents >= promise.cents }
  }

  best(promises.filter(promise => promise.is_in_force(at)))
}

// Returns the first promise that the courier ever accepted, if that was after this time.
pub fn first_accepted_after(promises: [Promise], at: Moment) -> Promise? {
  accepted = promises.filter(promise => promise.accepted_at is not none)
  first = try accepted.min_by(promise => promise.accepted_at else panic("it was accepted"))
  if first.accepted_at is some(accepted_at) and at < accepted_at { first } else { none }
}

// The courier accepted it, and hadn't agreed to any change by the time that the stop was done.
pub spec fn is_owed(promise: Promise, done_at: Moment) -> Bool {
  promise.accepted_at is not none
    and not (promise.replaced_at is some(replaced) and replaced < done_at)
}

// The trip's newest versions when a visit ended, if it had one then, and when that visit was first
// reported. They needn't list the stop.
pub data Newest { when_done: Int?, when_reported: Int }

// An amount that the courier never accepted only counts if it was offered before the visit was
// reported. It's withdrawn when they accept a later version that lists the stop. The one exception
// to that is the version that was newest when the stop was done.
pub spec fn still_counts(promise: Promise, promises: [Promise], newest: Newest) -> Bool {
  promise.accepted_at is not none
    or (promise.version <= newest.when_reported
      and (newest.when_done == some(promise.version) or every later in promises {
        later.version <= promise.version or later.accepted_at is none
      }))
}

fn still_counting(promises: [Promise], newest: Newest) -> List<Promise> {
  claim every promise in result { promises.has(promise) }
  claim every promise in promises {
    result.has(promise) == still_counts(promise, promises, newest)
  }

  accepted = promises.filter(promise => promise.accepted_at is not none)
  last_accepted = accepted.max_by(promise => promise.version)
  promises.filter(promise => {
    is_withdrawn = last_accepted is some(last)
      and promise.version < last.version
      and newest.when_done != some(promise.version)
    promise.accepted_at is not none
      or (promise.version <= newest.when_reported and not is_withdrawn)
  })
}

// Returns the promise that pays for a stop that was done at `done_at`. That's the one that was then
// in force, or a better one that the courier has accepted since. If none was in force, the stop was
// extra work, and gets the most that still counts.
pub fn for_completed(promises: [Promise], done_at: Moment, newest: Newest) -> Promise? {
  claim (result is none) == every promise in promises {
    promise.accepted_at is none and promise.version > newest.when_reported
  }

  claim if result is some(chosen) {
    promises.has(chosen)
      and if promises.any(promise => promise.is_in_force(done_at)) {
        is_owed(chosen, done_at)
      } else {
        still_counts(chosen, promises, newest) and every promise in promises {
          if still_counts(promise, promises, newest) { promise.cents <= chosen.cents }
        }
      }
  }

  // Nobody gets less than they accepted, unless they agreed to that before they did the work.
  claim every promise in promises {
    if is_owed(promise, done_at) { result is some(chosen) and chosen.cents >= promise.cents }
  }

  if not promises.any(promise => promise.is_in_force(done_at)) {
    return best(still_counting(promises, newest))
  }

  best(promises.filter(promise => promise.binds_from(done_at)))
}

// Whatever a new version says, offering it never lowers what a completed stop pays.
pub proof fn unaccepted_change_never_lowers_pay(
  before: [Promise],
  after: [Promise],
  done_at: Moment,
  newest_before: Newest,
  newest_after: Newest,
) {
  require every promise in before { after.has(promise) }
  require every promise in after { before.has(promise) or promise.accepted_at is none }

  // If it's offered before the stop is done, it follows the version that was the newest of all.
  require newest_after.when_done == newest_before.when_done or every promise in before {
    newest_before.when_done is some(newest) and promise.version <= newest
  }

  require newest_after.when_reported >= newest_before.when_reported

  claim if for_completed(before, done_at, newest_before) is some(was) {
    for_completed(after, done_at, newest_after) is some(now) and now.cents >= was.cents
  }
}
