// Dispatch corrects a visit's times. The visit then has the new ones, so every rule reads those,
// and the correction keeps the old.
import error
import json { Json }
import sql { Row }
import server/db { Tx }
import server/http { Created }
import server/row
import server/verbs { Verbs }
import ./access { Dispatch }
import ./journey { Action }
import ./ledger
import ./values { Added, Explanation }
import ./visits

pub fn add_routes(edit router: http.Router<Text>) {
  router.change("POST /trips/:id/corrections", correct)
}

const max_corrections_per_visit = 20

data NewCorrection is Json {
  stop_id: Int,
  arrived_at: Moment,
  left_at: Moment,
  reason: Explanation,
}

data Visit is Row { id: Int, action: Action, arrived_at: Moment, left_at: Moment }

fn correct(dispatch: Dispatch, edit tx: Tx, id: Int, new: NewCorrection) -> Created<Added> {
  _ = error.found(tx.find<Added>(dispatch.trips(), id))
  order_id = error.found(
    tx.one<Int>("select order_id from stop where id = {new.stop_id} and trip_id = {id}")
  )
  visits.check_times(edit tx, id, new.arrived_at, new.left_at)

  journey = ledger.lock_order(edit tx, order_id)
  visit = tx.one<Visit>("select * from visit where stop_id = {new.stop_id}")
    else fail error.conflict("That stop hasn't been reported.", code: "not_reported")
  if (new.arrived_at, new.left_at) == (visit.arrived_at, visit.left_at) {
    fail error.conflict("That visit has those times already.", code: "unchanged")
  }

  // A `left_at` from a fast clock may be after the next step. If it isn't corrected, the visit
  // still counts as done when that was reported.
  has_new_end = new.left_at != visit.left_at
  if has_new_end and not journey.keeps_its_place(id, visit.action, new.left_at) {
    fail error.conflict("That would change the order's sequence of steps.", code: "out_of_order")
  }

  if row.required(tx.one<Int>("select count(*) from correction where stop_id = {new.stop_id}"))
      >= max_corrections_per_visit {
    fail error.conflict("That visit has too many corrections.", code: "too_many_corrections")
  }

  correction = row.required(tx.execute_one<Added>("""
    insert into correction (stop_id, trip_id, order_id, old_arrived_at, old_left_at, arrived_at,
      left_at, reason, corrected_by)
    values ({new.stop_id}, {id}, {order_id}, {visit.arrived_at}, {visit.left_at}, {new.arrived_at},
      {new.left_at}, {new.reason}, {dispatch.id})
    returning id
    """))
  tx.execute("""
    update visit set arrived_at = {new.arrived_at}, left_at = {new.left_at},
      end_corrected_at = case when {has_new_end} then now() else end_corrected_at end
    where id = {visit.id}
    """)
  if has_new_end and visit.action is :picked_up { ledger.pin_pickups(edit tx, order_id, journey) }
  ledger.settle_order(edit tx, order_id)
  if visit.action.stop_kind is :pickup {
    ledger.reprice_waiting(edit tx, visit.id, correction.id, visit.arrived_at, visit.left_at)
  }

  Created(correction)
}
