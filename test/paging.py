#!/usr/bin/env python3
"""Pages through long lists on the built server, and counts the rows that Postgres reads for that.

A page has to cost about its own size, however long its list is.
"""
import contextlib
import json
import os
import subprocess
import sys
import time
import urllib.request

URL = os.environ["URL"]
ADMIN = "the-admin-token-for-this-script"
PAYROLL_ID = 2
SIZE = 20_000
MAX_READS_PER_ITEM = 20

# These are just the rows that the lists read, so the database's rules are off while it loads them.
ROWS = f"""
  set client_min_messages = error;
  begin;
  alter table trip disable trigger user;
  alter table stop disable trigger user;
  alter table line disable trigger user;
  create temp view each as select n::bigint from generate_series(1, {SIZE}) n;

  insert into account (id, name, role) values (3, 'Ann', 'courier');
  insert into orders (id, reference) select n, n::text from each;
  insert into trip select n, 3, 20, 50, now() from each;
  insert into stop select n, n, n, 'pickup', 'completed', 1, 300, 300 from each;
  insert into line (id, courier_id, trip_id, order_id, kind, cents, stop_id)
    select n, 3, n, n, 'base', 300, n from each;

  alter table trip enable trigger user;
  alter table stop enable trigger user;
  alter table line enable trigger user;
  commit;
  analyze;
"""

# Each list, and how many items it has.
LISTS = [("/statements/9999-12-27/items?", SIZE)]


def sql(statement):
    command = ["psql", "-XqAt", "-v", "ON_ERROR_STOP=1", "-c", statement, os.environ["DATABASE_URL"]]
    return subprocess.run(command, check=True, stdout=subprocess.PIPE, text=True).stdout.strip()


def call(token, path, body=None):
    data = None if body is None else json.dumps(body).encode()
    headers = {"authorization": f"Bearer {token}", "content-type": "application/json"}
    return json.load(urllib.request.urlopen(urllib.request.Request(URL + path, data, headers), timeout=60))


@contextlib.contextmanager
def running_server():
    with open("server.log", "a") as log:
        environment = {**os.environ, "ADMIN_TOKEN": ADMIN}
        server = subprocess.Popen([os.environ["PROGRAM"]], env=environment, stdout=log, stderr=log)
    try:
        while True:
            assert server.poll() is None, "the server stopped as it started"
            with contextlib.suppress(OSError):
                urllib.request.urlopen(URL + "/healthz", timeout=5)
                break
            time.sleep(0.05)
        yield
    finally:
        server.terminate()
        server.wait()


def rows_read():
    """Call this while the server is stopped. A session's counts are only sure once it has ended."""
    others = """select count(*) from pg_stat_activity
      where datname = current_database() and usename = current_user and pid <> pg_backend_pid()"""
    while sql(others) != "0":
        time.sleep(0.05)
    return int(sql("""select (select sum(seq_tup_read) from pg_stat_user_tables)
      + (select sum(idx_tup_read) from pg_stat_user_indexes)"""))


def all_items(token, path):
    items, page = [], {"next": ""}
    while "next" in page:
        page = call(token, f"{path}&after={page['next']}")
        items += [(item.get("kind"), item["id"]) for item in page["items"]]
    return items


with running_server():
    assert call(ADMIN, "/accounts", {"name": "Pat", "role": "payroll"})["id"] == PAYROLL_ID
    payroll = call(ADMIN, f"/accounts/{PAYROLL_ID}/token", {})["token"]
sql(ROWS)

too_costly = []
for path, size in LISTS:
    before = rows_read()
    with running_server():
        items = all_items(payroll, path)
    assert len(items) == len(set(items)) == size, (path, len(items))
    reads = (rows_read() - before) / size
    print(f"{path} {reads:.1f} rows read for each item")
    if not 1 <= reads <= MAX_READS_PER_ITEM:
        too_costly.append(path)
if too_costly:
    sys.exit(f"these read too many rows: {too_costly}")
