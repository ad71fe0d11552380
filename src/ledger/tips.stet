// Pays tips to the couriers who carried their orders.
part of ledger

data Tip is Row { id: Int, cents: Cents }

// Gives out the order's held tips, if it has ended and so its carriers are known.
pub fn share_tips(edit tx: Tx, order_id: Int, journey: Journey) {
  if not journey.has_ended() or journey.pickups.is_empty() { return }

  tips = tx.execute_all<Tip>(
    "update tip set status = 'shared' where order_id = {order_id} and status = 'held' returning id, cents"
  )
  for tip in tips {
    for share in tip_shares.divide(tip.cents, journey.pickups) {
      pay_share(edit tx, order_id, tip.id, :tip, share)
    }
  }
}

// Call this after a courier's pickup is added to an order that has ended. Its tips may have been
// shared or refunded by then. Nothing is taken back, so the company pays that courier's shares.
pub fn pay_late_carrier(edit tx: Tx, order_id: Int, courier_id: Int) {
  journey = lock_order(edit tx, order_id)
  missed = tx.all<Tip>("""
    select id, cents from tip
    where order_id = {order_id} and status <> 'held' and not exists (
      select 1 from {access.lines_for_ledger()} line
      where line.tip_id = tip.id and line.courier_id = {courier_id})
    order by id
    """)
  for tip in missed {
    share = tip_shares.share_of(courier_id, tip.cents, journey.pickups)
    pay_share(edit tx, order_id, tip.id, :late_tip, share)
  }
}

fn pay_share(edit tx: Tx, order_id: Int, tip_id: Int, kind: LineKind, share: Share) {
  payee = Payee { courier_id: share.courier_id, trip_id: share.trip_id, order_id }
  write_line(edit tx, NewLine { payee, kind, cents: share.cents, tip_id })
}
