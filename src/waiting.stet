// Pay for waiting. A courier's waits may overlap, as when two orders come from one restaurant. Each
// second is paid once, at the best rate of the waits that include it.

// Cents for each minute, which is also sixtieths of a cent for each second.
pub type Rate = Int where 0 <= it <= 10_000

// Times are in seconds since 1970. A wait includes the second `start`, but not `end`.
pub data Wait { start: Int, end: Int, rate: Rate }

fn Wait.includes(self, second: Int) -> Bool { @start <= second < @end }

// What a wait adds to those that have been paid. `seconds` are those that no other wait includes.
pub data Extra { seconds: Int, cents: Int }

// What one second of waiting is worth, in sixtieths of a cent.
spec fn worth_of_second(waits: [Wait], second: Int) -> Int {
  claim result >= 0
  claim every wait in waits {
    if wait.start <= second < wait.end { wait.rate <= result }
  }

  claim result == 0 or any wait in waits { wait.start <= second < wait.end and wait.rate == result }

  last = waits.last() else return 0
  earlier = worth_of_second(waits[..waits.size - 1], second)
  if last.start <= second < last.end { max(earlier, last.rate) } else { earlier }
}

// What the waiting between two times is worth, in sixtieths of a cent.
spec fn worth(waits: [Wait], start: Int, end: Int) -> Int {
  decreases end - start

  if end <= start {
    0
  } else {
    worth(waits, start, end - 1) + worth_of_second(waits, end - 1)
  }
}

// How many of the seconds between two times are in none of the waits.
spec fn seconds_outside(waits: [Wait], start: Int, end: Int) -> Int {
  decreases end - start

  if end <= start { return 0 }
  is_inside = any wait in waits { wait.start < end <= wait.end }
  seconds_outside(waits, start, end - 1) + if is_inside { 0 } else { 1 }
}

// Returns none if no wait includes that second.
fn best_rate(waits: [Wait], second: Int) -> Rate? {
  claim (result else 0) == worth_of_second(waits, second)
  claim (result is none) == every wait in waits { not (wait.start <= second < wait.end) }

  var best: Rate? = none
  for wait in waits {
    if wait.includes(second) { best = max(best else 0, wait.rate) }
  }

  best
}

// Returns what `wait` adds to the courier's `paid` waits, rounded up to a cent.
pub fn extra(paid: [Wait], wait: Wait) -> Extra {
  spec added = worth(paid + [wait], wait.start, wait.end) - worth(paid, wait.start, wait.end)
  claim added <= result.cents * 60 < added + 60
  claim result.seconds == seconds_outside(paid, wait.start, wait.end)

  // Waiting for a second order, within a wait that's been paid as well, earns nothing more.
  claim every other in paid {
    if other.start <= wait.start and wait.end <= other.end and wait.rate <= other.rate {
      result.cents == 0 and result.seconds == 0
    }
  }

  var seconds = 0, sixtieths = 0
  for second in wait.start..wait.end {
    invariant sixtieths
      == worth(paid + [wait], wait.start, second) - worth(paid, wait.start, second)

    rate = best_rate(paid, second)
    if rate is none { seconds += 1 }
    sixtieths += max(wait.rate - (rate else 0), 0)
  }

  Extra { seconds, cents: sixtieths.ceil_div(60) }
}
