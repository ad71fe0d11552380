// The weekly statement: everything that arose by the end of a week, and still isn't settled. It's
// worked out on each request, so nothing can be left behind in a week that nobody looked at.
import error
import json { Json }
import sql { Row }
import time { Date }
import server/db { Page, Tx }
import server/http
import server/row
import server/verbs { Verbs }
import ./access { Payroll }
import ./overpayments
import ./values { LineKind, Paging, Week }

pub fn add_routes(edit router: http.Router<Text>) {
  router.query("GET /statements/:week", show_statement)
  router.query("GET /statements/:week/items", list_items)
}

// Items are listed in this order. Lines come last, since the others turn into lines, and may do so
// between two pages.
type ItemKind =
  | held_tip  // It has no courier until it's shared.
  | open_challenge
  | open_stop     // It was accepted, and has no outcome yet.
  | open_minimum  // What a trip would be topped up by, if it made its open stops.
  | open_overpayment
  | approved_overpayment
  | unpaid_line

ItemKind is Json
ItemKind is Row

// `id` is that of the line, stop, trip, challenge, tip or overpayment.
data Item is Json, Row {
  kind: ItemKind,
  id: Int,
  line_kind: LineKind?,
  courier_id: Int?,
  trip_id: Int?,
  order_id: Int?,
  cents: Int,
  since: Moment,
}

// Each has what's left of it, and dates from its visit's first report.
fn overpayments_in(payroll: Payroll, status: overpayments.Status) -> sql.Rows<Item> {
  """
    select status || '_overpayment' as kind, id, null::text as line_kind, courier_id, trip_id,
      order_id, cents - recovered_cents as cents, reported_at as since
    from {payroll.overpayments()} where status = {status}
    """
}

// This finds the open trips first, so that it doesn't read the lines of finished ones.
fn open_minimums(payroll: Payroll, after_id: Int?) -> sql.Rows<Item> {
  items: sql.Rows<Item> = """
    select 'open_minimum' as kind, open.id, null::text as line_kind, open.courier_id, open.trip_id,
      null::bigint as order_id, (open.uncovered - earned.cents)::bigint as cents,
      open.accepted_at as since
    from (
      select trip.id, stop.trip_id, trip.courier_id, trip.accepted_at,
        trip.minimum_cents - sum(stop.promised_cents) as uncovered
      from stop join {payroll.trips()} trip on trip.id = stop.trip_id
      where stop.status = 'promised' and trip.accepted_at is not null and trip.minimum_cents > 0
      group by trip.id, stop.trip_id, trip.courier_id, trip.accepted_at, trip.minimum_cents) open
    cross join lateral (
      select coalesce(sum(cents) filter (where kind in ('base', 'cancellation', 'handover')), 0) as cents
      from {payroll.lines()} line where line.trip_id = open.id
      having count(*) filter (where kind = 'minimum') = 0) earned
    where open.uncovered > earned.cents
    """

  // `trip_id` equals `id`, but Postgres needs a bound on each to skip the earlier pages' stops.
  if after_id is some(id) { items.where("trip_id > {id}") } else { items }
}

// For a page, `after_id` leaves out the items up to that one. An open stop or minimum dates from
// its trip's first acceptance, so that a revision can't make it look new.
fn unsettled_of_kind(
  payroll: Payroll,
  week: Week,
  kind: ItemKind,
  after_id: Int? = none,
) -> sql.Rows<Item> {
  items: sql.Rows<Item> = match kind {
    :held_tip => """
      select 'held_tip' as kind, id, null::text as line_kind, null::bigint as courier_id,
        null::bigint as trip_id, order_id, cents, created_at as since
      from tip where status = 'held'
      """
    :open_challenge => """
      select 'open_challenge' as kind, challenge.id, line.kind as line_kind, line.courier_id,
        line.trip_id, line.order_id, challenge.claimed_cents as cents, challenge.created_at as since
      from {payroll.challenges()} challenge
      join {payroll.lines()} line on line.id = challenge.line_id
      where challenge.status = 'open'
      """
    :open_stop => """
      select 'open_stop' as kind, stop.id, null::text as line_kind, trip.courier_id, stop.trip_id,
        stop.order_id, stop.promised_cents as cents, trip.accepted_at as since
      from stop join {payroll.trips()} trip on trip.id = stop.trip_id
      where stop.status = 'promised' and trip.accepted_at is not null
      """
    :open_minimum => open_minimums(payroll, after_id)
    :open_overpayment => overpayments_in(payroll, :open)
    :approved_overpayment => overpayments_in(payroll, :approved)
    :unpaid_line => """
      select 'unpaid_line' as kind, id, kind as line_kind, courier_id, trip_id, order_id, cents,
        created_at as since
      from {payroll.lines()} where payment_id is null and cents > 0
      """
  }

  by_then = items.where("since < {values.end_of(week)}")
  if after_id is some(id) { by_then.where("id > {id}") } else { by_then }
}

fn unsettled(payroll: Payroll, week: Week) -> sql.Rows<Item> {
  var items = unsettled_of_kind(payroll, week, ItemKind.all[0])
  for kind in ItemKind.all[1..] {
    items = """
      select * from {items} item
      union all select * from {unsettled_of_kind(payroll, week, kind)} item
      """
  }

  items
}

// A page's `next` names its last item, as in "open_stop.12".
fn Item.cursor(self) -> Text { "{@kind.name}.{@id}" }

fn parse_cursor(cursor: Str) -> (ItemKind, Int)? {
  (kind, id) = cursor.cut('.')
  (try ItemKind.from_name(kind), try (try id).to_int())
}

data Filter is http.Query { courier_id: Int? = none, kind: ItemKind? = none }

// This reads one kind at a time, by id. To page their union, Postgres would sort all of it for
// every page.
fn list_items(
  payroll: Payroll,
  edit tx: Tx,
  week: Week,
  filter: Filter,
  paging: Paging,
) -> Page<Item> {
  wanted = paging.page()
  (first_kind, after_id) = match wanted.after {
    none => (ItemKind.all[0], 0)
    some(cursor) =>
      parse_cursor(cursor) else fail error.bad_request("`after` isn't a page's `next`.")
  }

  // One item more than the limit shows that there's another page.
  var items = List<Item>()
  for kind in ItemKind.all[Int(first_kind)..] {
    room = wanted.limit + 1 - items.size
    if room == 0 { break }
    if filter.kind is some(only) and kind != only { continue }

    after: Int? = if kind == first_kind { after_id } else { none }
    var rows = unsettled_of_kind(payroll, week, kind, after)
    if filter.courier_id is some(id) { rows = rows.where("courier_id = {id}") }
    items.append(tx.all<Item>("select * from {rows} item order by id limit {room}"))
  }

  next: Text? = if items.size > wanted.limit { items[wanted.limit - 1].cursor() } else { none }
  items.truncate(wanted.limit)
  Page { items, next }
}

// `due_cents` is what a payment for this week has to be, once it has recovered `recovery_cents`.
data Totals is Json, Row {
  items: Int,
  due_cents: Int,
  recovery_cents: Int,
  open_stop_cents: Int,
  open_minimum_cents: Int,
  challenged_cents: Int,
}

// What the items of one courier would recover. It's the sum of `recovery.amounts`.
const recoverable: Sql = """
  least(
    coalesce(sum(cents) filter (where kind = 'approved_overpayment'), 0),
    coalesce(sum(cents) filter (where kind = 'unpaid_line' and line_kind = 'waiting'), 0))
  """

// Held tips have no courier.
data Subtotals is Row { account_id: Int?, totals: Totals }

fn totals_by_courier(items: sql.Rows<Item>) -> sql.Rows<Subtotals> {
  """
    select courier_id as account_id, count(*) as items,
      (coalesce(sum(cents) filter (where kind = 'unpaid_line'), 0) - {recoverable})::bigint as due_cents,
      {recoverable}::bigint as recovery_cents,
      coalesce(sum(cents) filter (where kind = 'open_stop'), 0)::bigint as open_stop_cents,
      coalesce(sum(cents) filter (where kind = 'open_minimum'), 0)::bigint as open_minimum_cents,
      coalesce(sum(cents) filter (where kind = 'open_challenge'), 0)::bigint as challenged_cents
    from {items} item group by courier_id
    """
}

// Recoveries are limited for each courier, so this can't add up the items themselves.
fn grand_totals(edit tx: Tx, subtotals: sql.Rows<Subtotals>) -> Totals {
  row.required(tx.one<Totals>("""
    select coalesce(sum(items), 0)::bigint as items,
      coalesce(sum(due_cents), 0)::bigint as due_cents,
      coalesce(sum(recovery_cents), 0)::bigint as recovery_cents,
      coalesce(sum(open_stop_cents), 0)::bigint as open_stop_cents,
      coalesce(sum(open_minimum_cents), 0)::bigint as open_minimum_cents,
      coalesce(sum(challenged_cents), 0)::bigint as challenged_cents
    from {subtotals} subtotals
    """))
}

data CourierTotals is Json, Row { courier_id: Int, name: Text, totals: Totals }

data Statement is Json {
  week: Date,
  totals: Totals,
  held_tip_cents: Int,
  couriers: Page<CourierTotals>,
}

fn show_statement(payroll: Payroll, edit tx: Tx, week: Week, paging: Paging) -> Statement {
  subtotals = totals_by_courier(unsettled(payroll, week))
  held_tips = unsettled_of_kind(payroll, week, :held_tip)
  couriers: sql.Rows<CourierTotals> = """
    select account.id as courier_id, account.name, subtotals.* from {subtotals} subtotals
    join {payroll.accounts()} account on account.id = subtotals.account_id
    """
  Statement {
    week,
    totals: grand_totals(edit tx, subtotals),
    held_tip_cents: row.required(
      tx.one<Int>("select coalesce(sum(cents), 0)::bigint from {held_tips} item")
    ),
    couriers: tx.page<CourierTotals>(couriers, "courier_id", paging.page()),
  }
}
