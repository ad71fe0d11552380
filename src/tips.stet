// Dispatch records customers' tips. The ledger holds each until its order has ended.
import error
import json { Json }
import server/db { Tx }
import server/http { Created }
import server/row
import server/verbs { Verbs }
import ./access { Dispatch, Payroll }
import ./ledger
import ./values { Added, Label, PositiveCents }

pub fn add_routes(edit router: http.Router<Text>) {
  router.change("POST /orders/:id/tips", add_tip)
  router.change("POST /tips/:id/refund", refund)
}

const max_tips_per_order = 100

// `reference` names the customer's charge, so that it can't be recorded twice.
data NewTip is Json { reference: Label, cents: PositiveCents }

fn add_tip(_: Dispatch, edit tx: Tx, id: Int, new: NewTip) -> Created<Added> {
  journey = ledger.lock_order(edit tx, id)
  if row.required(tx.one<Int>("select count(*) from tip where order_id = {id}"))
      >= max_tips_per_order {
    fail error.conflict("This order has too many tips.", code: "too_many_tips")
  }

  added = tx.execute_one<Added>("""
    insert into tip (order_id, reference, cents) values ({id}, {new.reference}, {new.cents})
    on conflict (order_id, reference) do nothing returning id
    """)
    else fail error.conflict("That tip has been recorded already.", code: "duplicate")
  ledger.share_tips(edit tx, id, journey)
  Created(added)
}

// Records that a tip went back to the customer. That's only for an order that nobody carried.
fn refund(_: Payroll, edit tx: Tx, id: Int) {
  order_id = error.found(tx.one<Int>("select order_id from tip where id = {id}"))
  journey = ledger.lock_order(edit tx, order_id)
  if tx.one<Int>("select id from tip where id = {id} and status = 'refunded'") is not none {
    return
  }

  if journey.canceled_at is none or not journey.pickups.is_empty() {
    fail error.conflict("That order was carried, or still may be.", code: "owed_to_couriers")
  }

  tx.execute("update tip set status = 'refunded' where id = {id}")
}
