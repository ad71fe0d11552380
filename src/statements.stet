// The weekly statement: everything that arose by the end of a week, and still isn't settled. It's
// worked out on each request, so nothing can be left behind in a week that nobody looked at.
import json { Json }
import sql { Row }
import time { Date }
import server/db { Page, Tx }
import server/http
import server/row
import server/verbs { Verbs }
import ./access { Payroll }
import ./values { LineKind, Paging, Week }

pub fn add_routes(edit router: http.Router<Text>) {
  router.query("GET /statements/:week", show_statement)
  router.read("GET /statements/:week/items", list_items)
}

type ItemKind =
  | unpaid_line
  | open_stop  // It was accepted, and has no outcome yet.
  | open_challenge
  | held_tip  // It has no courier until it's shared.

ItemKind is Json
ItemKind is Row

// `id` is that of the line, stop, challenge or tip.
data Item is Json, Row {
  kind: ItemKind,
  id: Int,
  line_kind: LineKind?,
  courier_id: Int?,
  trip_id: Int?,
  order_id: Int,
  cents: Int,
  since: Moment,
}

// An open stop dates from its trip's first acceptance, so that a revision can't make it look new.
fn unsettled(payroll: Payroll, week: Week) -> sql.Rows<Item> {
  items: sql.Rows<Item> = """
    select 'unpaid_line' as kind, id, kind as line_kind, courier_id, trip_id, order_id, cents,
      created_at as since
    from {payroll.lines()} where payment_id is null and cents > 0
    union all
    select 'open_stop', stop.id, null, trip.courier_id, trip.id, stop.order_id, stop.promised_cents,
      trip.accepted_at
    from stop join {payroll.trips()} trip on trip.id = stop.trip_id
    where stop.status = 'promised' and trip.accepted_at is not null
    union all
    select 'open_challenge', challenge.id, line.kind, line.courier_id, line.trip_id, line.order_id,
      challenge.claimed_cents, challenge.created_at
    from {payroll.challenges()} challenge join {payroll.lines()} line on line.id = challenge.line_id
    where challenge.status = 'open'
    union all
    select 'held_tip', id, null, null, null, order_id, cents, created_at
    from tip where status = 'held'
    """
  items.where("since < {values.end_of(week)}")
}

data Filter is http.Query { courier_id: Int? = none, kind: ItemKind? = none }

fn list_items(payroll: Payroll, week: Week, filter: Filter, paging: Paging) -> Page<Item> {
  var rows = unsettled(payroll, week)
  if filter.courier_id is some(id) { rows = rows.where("courier_id = {id}") }
  if filter.kind is some(kind) { rows = rows.where("kind = {kind}") }
  db.page<Item>(rows, "kind, id", paging.page())
}

// `due_cents` is what a payment for this week has to be.
data Totals is Json, Row { items: Int, due_cents: Int, open_stop_cents: Int, challenged_cents: Int }

const totals: Sql = """
  count(*) as items,
  coalesce(sum(cents) filter (where kind = 'unpaid_line'), 0)::bigint as due_cents,
  coalesce(sum(cents) filter (where kind = 'open_stop'), 0)::bigint as open_stop_cents,
  coalesce(sum(cents) filter (where kind = 'open_challenge'), 0)::bigint as challenged_cents
  """

data CourierTotals is Json, Row { courier_id: Int, name: Text, totals: Totals }

data Statement is Json {
  week: Date,
  totals: Totals,
  held_tip_cents: Int,
  couriers: Page<CourierTotals>,
}

fn show_statement(payroll: Payroll, edit tx: Tx, week: Week, paging: Paging) -> Statement {
  items = unsettled(payroll, week)
  couriers: sql.Rows<CourierTotals> = """
    select account.id as courier_id, account.name, {totals}
    from {items} item join {payroll.accounts()} account on account.id = item.courier_id
    group by account.id, account.name
    """
  Statement {
    week,
    totals: row.required(tx.one<Totals>("select {totals} from {items} item")),
    held_tip_cents: row.required(
      tx.one<Int>(
        "select coalesce(sum(cents), 0)::bigint from {items} item where kind = 'held_tip'"
      )
    ),
    couriers: tx.page<CourierTotals>(couriers, "courier_id", paging.page()),
  }
}
