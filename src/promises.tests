fn minute(n: Int) -> Moment { Moment.epoch() + 1m * n }

fn promise(version: Int, cents: Cents, accepted: Int? = none, replaced: Int? = none) -> Promise {
  Promise {
    version,
    cents,
    accepted_at: accepted.map(n => minute(n)),
    replaced_at: replaced.map(n => minute(n)),
  }
}

fn version_that_pays(
  promises: [Promise],
  done: Int,
  newest: Int? = none,
  reported: Int = 100,
) -> Int? {
  for_completed(promises, minute(done), Newest {
    when_done: newest,
    when_reported: reported,
  })?.version
}

test "a change that wasn't accepted neither lowers nor raises an agreed stop's pay" {
  expect version_that_pays([promise(1, 500, 0), promise(2, each(0, 499, 500, 900))], 10) == 1
}

test "an accepted cut only applies to a stop that's done after it" {
  promises = [promise(1, 500, 0, 10), promise(2, 300, 10)]
  expect version_that_pays(promises, 9) == 1
  expect version_that_pays(promises, 10) == 1
  expect version_that_pays(promises, 11) == 2
  expect version_that_pays(promises.reversed(), 11) == 2
}

test "an accepted raise applies even to a stop that's already done" {
  expect version_that_pays([promise(1, 500, 0, 10), promise(2, 700, 10)], 5) == 2
}

test "a stop that was done without being agreed gets its best offer" {
  expect version_that_pays([promise(2, 400), promise(3, 100)], 5) == 2
  expect version_that_pays([promise(2, 400), promise(3, 100, 10)], 5, newest: 2) == 2
  expect version_that_pays([promise(1, 400, 0, 3)], 5) == 1
  expect version_that_pays([], 5) is none
}

test "accepting a later version only ends the amounts that were never accepted" {
  withdrawn = [promise(1, 900), promise(2, 500), promise(3, 100, 10)]
  expect version_that_pays(withdrawn, 5) == 3
  expect version_that_pays(withdrawn.reversed(), 5, newest: 3) == 3
  expect version_that_pays(withdrawn, 5, newest: 2) == 2
  expect version_that_pays(withdrawn + [promise(4, 200)], 5) == 4
  expect version_that_pays([promise(1, 400, 0, 3), promise(3, 100, 10)], 5, newest: 2) == 1
}

test "a version that's offered after the report only counts if it's accepted" {
  (first, newest) = (promise(2, 300, each(none, some(10))), each(2, 3))
  expect version_that_pays([first, promise(3, 900)], 5, newest, reported: 2) == 2
  expect version_that_pays([first, promise(3, 900)], 5, newest, reported: 3) == 3
  expect version_that_pays([first, promise(3, 900, 20)], 5, newest, reported: 2) == 3
}

test "of equal amounts, the first that was accepted is the match" {
  promises = [promise(1, 400), promise(2, 400, 10, 20), promise(3, 400, 20)]
  expect version_that_pays(promises, 5) == 2
}
