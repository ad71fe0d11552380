// Couriers and payroll read the lines that the ledger has written.
import json { Json }
import sql { Row }
import server/db { Page }
import server/http
import server/verbs { Verbs }
import ./access { PayViewer }
import ./values { LineKind, Paging }

pub fn add_routes(edit router: http.Router<Text>) { router.read("GET /lines", list_lines) }

data Line is Json, Row {
  id: Int,
  courier_id: Int,
  trip_id: Int,
  order_id: Int,
  kind: LineKind,
  cents: Int,
  created_at: Moment,
  stop_id: Int?,
  version: Int?,
  waited_seconds: Int?,
  tip_id: Int?,
  challenge_id: Int?,
  correction_id: Int?,
  overpayment_id: Int?,
  payment_id: Int?,
}

data Filter is http.Query { courier_id: Int? = none, trip_id: Int? = none, payment_id: Int? = none }

fn list_lines(viewer: PayViewer, filter: Filter, paging: Paging) -> Page<Line> {
  var rows = viewer.lines()
  if filter.courier_id is some(id) { rows = rows.where("courier_id = {id}") }
  if filter.trip_id is some(id) { rows = rows.where("trip_id = {id}") }
  if filter.payment_id is some(id) { rows = rows.where("payment_id = {id}") }
  db.page<Line>(rows, "id", paging.page())
}
