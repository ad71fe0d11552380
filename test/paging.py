#!/usr/bin/env python3
"""Pages through long lists on the built server, and counts the rows that Postgres reads for that.

A page has to cost about its own size, however long its list is.
"""
import sys
import time

from harness import add_account, all_items, running_server, sql

PAYROLL_ID = 2
COURIER_ID = 3
SIZE = 10_000
MAX_READS_PER_ITEM = 20

# These are just the rows that the lists read, so the database's rules are off while it loads them.
# Each table has SIZE rows that are settled, and then SIZE that aren't.
TABLES = ["orders", "trip", "stop", "tip", "payment", "line", "challenge", "visit", "correction", "overpayment"]
ROWS = f"""
  set client_min_messages = error;
  begin;
  {"".join(f"alter table {table} disable trigger user;" for table in TABLES)}
  create temp view each as
    select n::bigint, n > {SIZE} as is_open from generate_series(1, {2 * SIZE}) n;

  insert into account (id, name, role) values ({COURIER_ID}, 'Ann', 'courier');
  insert into orders (id, reference) select n, n::text from each;
  insert into trip select n, {COURIER_ID}, 20, 50, now(), 1000 from each;
  insert into stop
    select n, n, n, 'pickup', case when is_open then 'promised' else 'completed' end, 1, 300, 300 from each;
  insert into tip select n, n, 'tip', 70, case when is_open then 'held' else 'shared' end from each;
  insert into payment select n, {COURIER_ID}, '2027-01-04', 300, n::text, {PAYROLL_ID} from each;
  insert into line (id, courier_id, trip_id, order_id, kind, cents, stop_id, payment_id)
    select n, {COURIER_ID}, n, n, 'base', 300, n, case when not is_open then 1 end from each;
  insert into challenge (id, line_id, courier_id, claimed_cents, reason, status, awarded_cents)
    select n, n, {COURIER_ID}, 40, 'Why?', case when is_open then 'open' else 'rejected' end,
      case when not is_open then 0 end
    from each;
  insert into visit select n, n, n, n, {COURIER_ID}, 'picked_up', now(), now() from each;
  insert into correction select n, n, n, n, now(), now(), now(), now(), 'Typo.', {PAYROLL_ID} from each;
  insert into overpayment (id, correction_id, courier_id, trip_id, order_id, cents, reported_at, status, approved_by, waived_by)
    select n, n, {COURIER_ID}, n, n, 20, now(),
      case when not is_open then 'waived' when n % 2 = 0 then 'open' else 'approved' end,
      case when n % 2 = 1 then {PAYROLL_ID} end, case when not is_open then {PAYROLL_ID} end
    from each;

  {"".join(f"alter table {table} enable trigger user;" for table in TABLES)}
  commit;
  analyze;
"""

# Each list, and how many items it has. A statement's page of couriers isn't here, since it comes
# with the totals of the whole statement.
ITEMS = "/statements/9999-12-27/items"
LISTS = [
    (f"{ITEMS}?", 6 * SIZE),
    (f"{ITEMS}?courier_id={COURIER_ID}", 5 * SIZE),
    *[(f"{ITEMS}?kind={kind}", SIZE) for kind in ("held_tip", "open_challenge", "open_stop", "open_minimum", "unpaid_line")],
    *[(f"{ITEMS}?kind={status}_overpayment", SIZE // 2) for status in ("open", "approved")],
    *[(f"{path}?", 2 * SIZE) for path in ("/trips", "/lines", "/challenges", "/payments", "/overpayments")],
    *[(f"{path}?courier_id={COURIER_ID}", 2 * SIZE) for path in ("/trips", "/lines", "/payments", "/overpayments")],
    ("/lines?payment_id=1", SIZE),
    ("/challenges?status=open", SIZE),
    ("/overpayments?status=open", SIZE // 2),
]


def rows_read():
    """Call this while the server is stopped. A session's counts are only sure once it has ended."""
    others = """select count(*) from pg_stat_activity
      where datname = current_database() and usename = current_user and pid <> pg_backend_pid()"""
    while sql(others) != "0":
        time.sleep(0.05)
    return int(sql("""select (select sum(seq_tup_read) from pg_stat_user_tables)
      + (select sum(idx_tup_read) from pg_stat_user_indexes)"""))


with running_server():
    payroll = add_account("payroll")
assert payroll.id == PAYROLL_ID
sql(ROWS)

too_costly = []
for path, size in LISTS:
    before = rows_read()
    with running_server():
        items = [(item.get("kind"), item["id"]) for item in all_items(payroll.token, path)]
    assert len(items) == len(set(items)) == size, (path, len(items))
    reads = (rows_read() - before) / size
    print(f"{path} {reads:.1f} rows read for each item")
    if not 1 <= reads <= MAX_READS_PER_ITEM:
        too_costly.append(path)
if too_costly:
    sys.exit(f"these read too many rows: {too_costly}")
