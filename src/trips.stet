// Shows what a courier accepted beside what happened.
import error
import format { Flat }
import json { Json }
import sql { Row }
import server/db { Page, Tx }
import server/http
import server/verbs { Verbs }
import ./access { Viewer }
import ./offers { Version }
import ./settlement { Settlement }
import ./values { Paging, StopKind }

pub fn add_routes(edit router: http.Router<Text>) {
  router.read("GET /trips", list_trips)
  router.query("GET /trips/:id", show_trip)
}

data Trip is Json, Row {
  id: Int,
  courier_id: Int,
  wait_cents_per_minute: Int,
  lost_stop_percent: Int,
  minimum_cents: Int,
  accepted_at: Moment?,
}

data Filter is http.Query { courier_id: Int? = none }

// The newest are first.
fn list_trips(viewer: Viewer, filter: Filter, paging: Paging) -> Page<Trip> {
  var rows = viewer.trips()
  if filter.courier_id is some(id) { rows = rows.where("courier_id = {id}") }
  db.page<Trip>(rows, "id desc", paging.page())
}

data Stop is Json, Row {
  id: Int,
  order_id: Int,
  kind: StopKind,
  settlement: Settlement,
  arrived_at: Moment?,
  left_at: Moment?,
}

data Correction is Json, Row {
  id: Int,
  stop_id: Int,
  old_arrived_at: Moment,
  old_left_at: Moment,
  arrived_at: Moment,
  left_at: Moment,
  reason: Text,
  corrected_by: Int,
  created_at: Moment,
}

data CorrectedStop is Json { stop: Flat<Stop>, corrections: List<Correction> }
data Comparison is Json { trip: Flat<Trip>, versions: List<Version>, stops: List<CorrectedStop> }

// This has every stop that any version has listed.
fn show_trip(viewer: Viewer, edit tx: Tx, id: Int) -> Comparison {
  trip = error.found(tx.find<Trip>(viewer.trips(), id))
  stops = tx.all<Stop>("""
    select stop.*, arrived_at, left_at from stop left join visit on visit.stop_id = stop.id
    where stop.trip_id = {id} order by stop.id
    """)
  corrections = tx.all<Correction>("select * from correction where trip_id = {id} order by id")
  Comparison {
    trip: Flat(trip),
    versions: tx.all<Version>("select * from offer where trip_id = {id} order by version"),
    stops: stops.map(stop => CorrectedStop {
      stop: Flat(stop),
      corrections: corrections.filter(correction => correction.stop_id == stop.id),
    }),
  }
}
