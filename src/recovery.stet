// Works out what a payment takes back of a courier's approved overpayments.
import sql { Row }
import ./values { LineKind }

// A line that the payment settles.
pub data Unpaid is Row { id: Int, kind: LineKind, cents: Int }

// What's left of an approved overpayment.
pub data Owed is Row { id: Int, cents: Int }

// Returns how much is recovered of each overpayment. They're in the order that they were opened.
pub fn amounts(lines: [Unpaid], owed: [Owed]) -> List<Int> {
  require lines.all(line => line.cents >= 0) and owed.all(one => one.cents >= 0)

  spec waiting_cents = lines.sum(line => if line.kind is :waiting { line.cents } else { 0 })

  // It takes all that it can from waiting, and no more of an overpayment than is left of it.
  claim result.sum() == min(waiting_cents, owed.sum(one => one.cents))
  claim result.size == owed.size and every i in 0..owed.size { 0 <= result[i] <= owed[i].cents }

  // Each is recovered in full before any of the next is.
  claim every i in 0..owed.size {
    every earlier in 0..i { result[i] == 0 or result[earlier] == owed[earlier].cents }
  }

  // The courier is still paid for every stop, tip and award.
  claim lines.sum(line => line.cents) - result.sum()
    >= lines.sum(line => if line.kind is :waiting { 0 } else { line.cents })

  var room = lines.filter(line => line.kind is :waiting).sum(line => line.cents)
  var recovered = List<Int>()
  for one in owed {
    cents = min(one.cents, room)
    recovered.push(cents)
    room -= cents
  }

  recovered
}
