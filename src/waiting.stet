// Pay for waiting. A courier's waits may overlap, as when two orders come from one restaurant. Each
// second is paid once, at the best rate of the waits that include it.

// Cents for each minute, which is also sixtieths of a cent for each second.
pub type Rate = Int where 0 <= it <= 10_000

// Times are in seconds since 1970. A wait includes the second `start`, but not `end`.
pub data Wait { start: Int, end: Int, rate: Rate }

fn Wait.includes(self, second: Int) -> Bool { @start <= second < @end }

// What a wait adds to those that have been paid. `seconds` are those that no other wait includes.
pub data Extra { seconds: Int, cents: Int }

// What one second of waiting is worth, in sixtieths of a cent.
spec fn worth_of_second(waits: [Wait], second: Int) -> Int {
  claim result >= 0
  claim every wait in waits {
    if wait.start <= second < wait.end { wait.rate <= result }
  }

  claim result == 0 or any wait in waits { wait.start <= second < wait.end and wait.rate == result }

  last = waits.last() else return 0
  earlier = worth_of_second(waits[..waits.size - 1], second)
  if last.start <= second < last.end { max(earlier, last.rate) } else { earlier }
}

// What the waiting between two times is worth, in sixtieths of a cent.
spec fn worth(waits: [Wait], start: Int, end: Int) -> Int {
  decreases end - start

  if end <= start {
    0
  } else {
    worth(waits, start, end - 1) + worth_of_second(waits, end - 1)
  }
}

// How many of the seconds between two times are in none of the waits.
spec fn seconds_outside(waits: [Wait], start: Int, end: Int) -> Int {
  decreases end - start

  if end <= start { return 0 }
  is_inside = any wait in waits { wait.start < end <= wait.end }
  seconds_outside(waits, start, end - 1) + if is_inside { 0 } else { 1 }
}

// Returns none if no wait includes that second.
fn best_rate(waits: [Wait], second: Int) -> Rate? {
  claim (result else 0) == worth_of_second(waits, second)
  claim (result is none) == every wait in waits { not (wait.start <= second < wait.end) }

  var best: Rate? = none
  for wait in waits {
    if wait.includes(second) { best = max(best else 0, wait.rate) }
  }

  best
}

// Returns what `wait` adds to the courier's `paid` waits, rounded up to a cent.
pub fn extra(paid: [Wait], wait: Wait) -> Extra {
  spec added = worth(paid + [wait], wait.start, wait.end) - worth(paid, wait.start, wait.end)
  claim added <= result.cents * 60 < added + 60
  claim result.seconds == seconds_outside(paid, wait.start, wait.end)

  // Waiting for a second order, within a wait that's been paid as well, earns nothing more.
  claim every other in paid {
    if other.start <= wait.start and wait.end <= other.end and wait.rate <= other.rate {
      result.cents == 0 and result.seconds == 0
    }
  }

  var seconds = 0, sixtieths = 0
  for second in wait.start..wait.end {
    invariant sixtieths
      == worth(paid + [wait], wait.start, second) - worth(paid, wait.start, second)

    rate = best_rate(paid, second)
    if rate is none { seconds += 1 }
    sixtieths += max(wait.rate - (rate else 0), 0)
  }

  Extra { seconds, cents: sixtieths.ceil_div(60) }
}

// What a report of `wait` is paid, after the `earlier` ones.
spec fn price(earlier: [Wait], wait: Wait) -> Int {
  added = worth(earlier + [wait], wait.start, wait.end) - worth(earlier, wait.start, wait.end)
  added.ceil_div(60)
}

spec fn price_of_all(waits: [Wait]) -> Int {
  last = waits.last() else return 0
  price_of_all(waits[..waits.size - 1]) + price(waits[..waits.size - 1], last)
}

// Returns what the waits are paid if they're reported in this order. It keeps a rate for each
// second from the first to the last, so they have to be near each other.
pub fn total(waits: [Wait]) -> Int {
  require waits.all(wait => wait.start <= wait.end)
  claim result == price_of_all(waits)

  start = waits.map(wait => wait.start).min() else return 0
  end = waits.map(wait => wait.end).max() else return 0
  var paid_rates = List.filled(end - start, 0), cents = 0
  for at, wait in waits {
    // The waits so far are priced, and each second has the best of their rates.
    invariant cents == price_of_all(waits[..at])
    invariant every i in 0..end - start { paid_rates[i] == worth_of_second(waits[..at], start + i) }

    spec earlier = waits[..at]
    var sixtieths = 0
    for second in wait.start..wait.end {
      invariant sixtieths
        == worth(earlier + [wait], wait.start, second) - worth(earlier, wait.start, second)

      paid = paid_rates[second - start]
      sixtieths += max(wait.rate - paid, 0)
      paid_rates[second - start] = max(wait.rate, paid)
    }

    cents += sixtieths.ceil_div(60)
  }

  cents
}

// Returns how much more the waits are paid with `wait` among them than without it. That can be less
// than 0, since it may save later ones from being rounded up.
pub fn added_between(earlier: [Wait], wait: Wait, later: [Wait]) -> Int {
  claim result == price_of_all(earlier + [wait] + later) - price_of_all(earlier + later)

  total(earlier + [wait] + later) - total(earlier + later)
}

// A report's line keeps the courier's waiting pay at the total that a correction starts from.
pub proof fn a_report_is_paid_its_price(earlier: [Wait], wait: Wait) {
  claim price_of_all(earlier + [wait]) == price_of_all(earlier) + extra(earlier, wait).cents
}
