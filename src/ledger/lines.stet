// Writes a line. Every other part goes through this.
part of ledger

// Whose a line is, and the trip and the order that it's for.
data Payee is Row { courier_id: Int, trip_id: Int, order_id: Int }

// Each kind of line names its own source, which is a stop, a tip, a challenge or an overpayment.
// A minimum's source is just its trip.
data NewLine is Row {
  payee: Payee,
  kind: LineKind,
  cents: Int,
  stop_id: Int? = none,
  version: Int? = none,
  waited_seconds: Int? = none,
  correction_id: Int? = none,
  tip_id: Int? = none,
  challenge_id: Int? = none,
  overpayment_id: Int? = none,
}

fn write_line(edit tx: Tx, line: NewLine) { tx.insert(access.lines_for_ledger(), line) }
