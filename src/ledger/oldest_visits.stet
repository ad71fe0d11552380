// Allows for the oldest visits, which were stored with no `reported_at` or no `newest_version`.
// Every report has written a base line, so a stop's first one gives both.
part of ledger

data FirstReport is Row { stop_id: Int, reported_at: Moment, newest_version: Int? }

// Pick one out by its `stop_id`, so that Postgres only reads that stop's lines.
fn first_reports() -> sql.Rows<FirstReport> {
  """
    select stop_id, created_at as reported_at,
      (select max(offer.version) from offer
        where offer.trip_id = line.trip_id
          and (offer.offered_at <= line.created_at or offer.version = line.version)) as newest_version
    from (
      select distinct on (stop_id) stop_id, trip_id, version, created_at
      from {access.lines_for_ledger()} where kind = 'base' order by stop_id, id) line
    """
}

fn first_reported_at(edit tx: Tx, stop_id: Int) -> Moment {
  row.required(
    tx.one<Moment>("select reported_at from {first_reports()} report where stop_id = {stop_id}")
  )
}
