// Dispatch registers the orders that trips carry, and cancels them.
import error
import json { Json }
import server/db { Tx }
import server/http { Created }
import server/verbs { Verbs }
import ./access { Dispatch }
import ./ledger
import ./values { Added, Label }

pub fn add_routes(edit router: http.Router<Text>) {
  router.change("POST /orders", add_order)
  router.change("POST /orders/:id/cancel", cancel)
}

// `reference` is the company's own name for the order.
data NewOrder is Json { reference: Label }

fn add_order(_: Dispatch, edit tx: Tx, new: NewOrder) -> Created<Added> {
  added = tx.execute_one<Added>("""
    insert into orders (reference) values ({new.reference})
    on conflict (reference) do nothing returning id
    """)
  Created(added else fail error.conflict("An order has that reference.", code: "duplicate"))
}

fn cancel(_: Dispatch, edit tx: Tx, id: Int) {
  journey = ledger.lock_order(edit tx, id)
  if journey.delivered_at is not none {
    fail error.conflict("That order has been delivered.", code: "delivered")
  }

  if journey.canceled_at is not none { return }
  tx.execute("update orders set canceled_at = now() where id = {id}")
  ledger.settle_order(edit tx, id)
}
