// Writes the lines that come from payroll's decisions: awards and recoveries.
part of ledger

data Line is Row { id: Int, courier_id: Int, trip_id: Int, order_id: Int }

// Pays what a challenge to a line has won.
pub fn award(edit tx: Tx, challenge_id: Int, line_id: Int, cents: Cents) {
  line = row.required(tx.find<Line>(access.lines_for_ledger(), line_id))
  tx.execute("""
    insert into {access.lines_for_ledger()} (courier_id, trip_id, order_id, kind, cents, challenge_id)
    values ({line.courier_id}, {line.trip_id}, {line.order_id}, 'adjustment', {cents}, {challenge_id})
    """)
}

data Overpayment is Row { courier_id: Int, trip_id: Int, order_id: Int }

// Takes back some of an approved overpayment. Returns the line's id, which has to go into a
// payment.
pub fn recover(edit tx: Tx, overpayment_id: Int, cents: Int) -> Int {
  from = row.required(tx.execute_one<Overpayment>("""
    update {access.overpayments_for_ledger()}
    set recovered_cents = recovered_cents + {cents},
      status = case when recovered_cents + {cents} = cents then 'recovered' else status end
    where id = {overpayment_id} returning *
    """))
  row.required(tx.execute_one<Int>("""
    insert into {access.lines_for_ledger()} (courier_id, trip_id, order_id, kind, cents, overpayment_id)
    values ({from.courier_id}, {from.trip_id}, {from.order_id}, 'recovery', {-cents}, {overpayment_id})
    returning id
    """))
}
