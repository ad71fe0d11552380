// An overpayment is waiting that a correction shows wasn't owed. The ledger opens it, and its lines
// stay as they are.
import json { Json }
import sql { Row }
import server/db { Page }
import server/http
import server/verbs { Verbs }
import ./access { PayViewer }
import ./values { Paging }

pub fn add_routes(edit router: http.Router<Text>) {
  router.read("GET /overpayments", list_overpayments)
}

type Status = open | approved | waived | recovered
Status is Json
Status is Row

data Overpayment is Json, Row {
  id: Int,
  courier_id: Int,
  trip_id: Int,
  order_id: Int,
  correction_id: Int,
  cents: Int,
  recovered_cents: Int,
  status: Status,
  reason: Text,
}

data Filter is http.Query { courier_id: Int? = none, status: Status? = none }

fn list_overpayments(viewer: PayViewer, filter: Filter, paging: Paging) -> Page<Overpayment> {
  var rows: sql.Rows<Overpayment> = """
    select overpayment.*, correction.reason
    from {viewer.overpayments()} overpayment
    join correction on correction.id = overpayment.correction_id
    """
  if filter.courier_id is some(id) { rows = rows.where("courier_id = {id}") }
  if filter.status is some(status) { rows = rows.where("status = {status}") }
  db.page<Overpayment>(rows, "id", paging.page())
}
