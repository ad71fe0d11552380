// An overpayment is waiting that a correction shows wasn't owed. The ledger opens it, and payroll
// decides whether it's to be recovered. The lines that paid it stay as they are.
import error
import json { Json }
import sql { Row }
import server/db { Page, Tx }
import server/http
import server/row
import server/verbs { Verbs }
import ./access { PayViewer, Payroll }
import ./values { Explanation, Paging }

pub fn add_routes(edit router: http.Router<Text>) {
  router.read("GET /overpayments", list_overpayments)
  router.change("POST /overpayments/:id/decision", decide)
}

pub type Status = open | approved | waived | recovered
pub Status is Json
pub Status is Row

data Overpayment is Json, Row {
  id: Int,
  courier_id: Int,
  trip_id: Int,
  order_id: Int,
  correction_id: Int,
  cents: Int,
  recovered_cents: Int,
  status: Status,
  reason: Text,
  notes: List<Text>,  // One for each decision, in order.
}

data Filter is http.Query { courier_id: Int? = none, status: Status? = none }

fn list_overpayments(viewer: PayViewer, filter: Filter, paging: Paging) -> Page<Overpayment> {
  var rows: sql.Rows<Overpayment> = """
    select overpayment.*, correction.reason,
      array_remove(array[overpayment.approval_note, overpayment.waiver_note], null) as notes
    from {viewer.overpayments()} overpayment
    join correction on correction.id = overpayment.correction_id
    """
  if filter.courier_id is some(id) { rows = rows.where("courier_id = {id}") }
  if filter.status is some(status) { rows = rows.where("status = {status}") }
  db.page<Overpayment>(rows, "id", paging.page())
}

type Verdict = approved | waived
Verdict is Json

table can_decide(status: Status, verdict: Verdict) -> Bool {
  :open     | _       => true
  :approved | :waived => true
  _         | _       => false
}

data Decision is Json { status: Verdict, note: Explanation }

fn status_of(payroll: Payroll, edit tx: Tx, courier_id: Int, id: Int) -> Status {
  row.required(
    tx.one<Status>(
      "select status from {payroll.overpayments()} where courier_id = {courier_id} and id = {id}"
    )
  )
}

// The courier's lock keeps a payment from recovering what's being waived.
fn decide(payroll: Payroll, edit tx: Tx, id: Int, decision: Decision) {
  courier_id =
    error.found(tx.one<Int>("select courier_id from {payroll.overpayments()} where id = {id}"))
  access.lock_courier(edit tx, courier_id)
  if not can_decide(status_of(payroll, edit tx, courier_id, id), decision.status) {
    fail error.conflict("That overpayment has been decided.", code: "decided")
  }

  match decision.status {
    :approved => tx.execute("""
      update {payroll.overpayments()}
      set status = 'approved', approval_note = {decision.note}, approved_by = {payroll.id}, approved_at = now()
      where id = {id}
      """)
    :waived => tx.execute("""
      update {payroll.overpayments()}
      set status = 'waived', waiver_note = {decision.note}, waived_by = {payroll.id}, waived_at = now()
      where id = {id}
      """)
  }
}
