// Writes the lines that come from payroll's decisions: awards and recoveries.
part of ledger

// Pays what a challenge to a line has won.
pub fn award(edit tx: Tx, challenge_id: Int, line_id: Int, cents: Cents) {
  payee =
    row.required(tx.one<Payee>("select * from {access.lines_for_ledger()} where id = {line_id}"))
  write_line(edit tx, NewLine { payee, kind: :adjustment, cents, challenge_id })
}

// Takes back some of an approved overpayment. The line has to be put in a payment before the
// commit.
pub fn recover(edit tx: Tx, overpayment_id: Int, cents: Int) {
  payee = row.required(tx.execute_one<Payee>("""
    update {access.overpayments_for_ledger()}
    set recovered_cents = recovered_cents + {cents},
      status = case when recovered_cents + {cents} = cents then 'recovered' else status end
    where id = {overpayment_id} returning *
    """))
  write_line(edit tx, NewLine { payee, kind: :recovery, cents: -cents, overpayment_id })
}
