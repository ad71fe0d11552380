// Dispatch registers the orders that trips carry.
import error
import json { Json }
import server/db { Tx }
import server/http { Created }
import server/verbs { Verbs }
import ./access { Dispatch }
import ./values { Added, Label }

pub fn add_routes(edit router: http.Router<Text>) { router.change("POST /orders", add_order) }

// `reference` is the company's own name for the order.
data NewOrder is Json { reference: Label }

fn add_order(_: Dispatch, edit tx: Tx, new: NewOrder) -> Created<Added> {
  added = tx.execute_one<Added>("""
    insert into orders (reference) values ({new.reference})
    on conflict (reference) do nothing returning id
    """)
  Created(added else fail error.conflict("An order has that reference.", code: "duplicate"))
}
