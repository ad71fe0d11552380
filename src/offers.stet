// Dispatch offers a trip and revises it, and the courier accepts each version or doesn't.
import error
import format
import json { Json }
import sql { Row }
import server/db { Tx }
import server/http { Created }
import server/row
import server/verbs { Verbs }
import ./access { Courier, Dispatch, Viewer }
import ./ledger
import ./values { Added, Cents, Label, Percent, StopKind }
import ./waiting { Rate }

pub fn add_routes(edit router: http.Router<Text>) {
  router.change("POST /trips", offer_trip)
  router.change("POST /trips/:id/offers", revise)
  router.query("GET /trips/:id/offers/:version", show_offer)
  router.change("POST /trips/:id/offers/:version/accept", accept)
}

// Quotas for one trip. A stop that several versions list counts once.
const max_stops = 100
const max_versions = 100

data OfferedStop is Json, Row { order_id: Int, kind: StopKind, place: Label, cents: Cents }
type Route = List<OfferedStop> where it.size <= max_stops

// The terms are fixed for the whole trip, so no revision can lower them.
data NewTrip is Json {
  courier_id: Int,
  wait_cents_per_minute: Rate,
  lost_stop_percent: Percent,
  minimum_cents: Cents = 0,
  stops: Route,
}

fn offer_trip(dispatch: Dispatch, edit tx: Tx, new: NewTrip) -> Created<Added> {
  if not access.is_courier(edit tx, new.courier_id) {
    fail error.bad_request("There's no such courier.", code: "unknown_courier")
  }

  if new.stops.is_empty() {
    fail error.bad_request("A trip needs a stop.", code: "no_stops")
  }

  trip = row.required(tx.execute_one<Added>("""
    insert into {dispatch.trips()} (courier_id, wait_cents_per_minute, lost_stop_percent, minimum_cents)
    values ({new.courier_id}, {new.wait_cents_per_minute}, {new.lost_stop_percent}, {new.minimum_cents})
    returning id
    """))
  add_version(edit tx, trip.id, 1, new.stops)
  Created(trip)
}

// A version lists the whole route, so a stop that it leaves out is one that it would remove.
data Revision is Json { stops: Route }
data Revised is Json { version: Int }

fn revise(dispatch: Dispatch, edit tx: Tx, id: Int, revision: Revision) -> Created<Revised> {
  lock_trip(edit tx, dispatch.trips(), id)
  version = newest_version(edit tx, id) + 1
  if version > max_versions {
    fail error.conflict("This trip has too many versions.", code: "too_many_versions")
  }

  add_version(edit tx, id, version, revision.stops)
  ledger.settle_trip(edit tx, id)
  Created(Revised { version })
}

// Makes a trip's revisions and acceptances take turns. Fails with 404 if it isn't among `trips`.
fn lock_trip(edit tx: Tx, trips: sql.Writable<access.Trips, sql.Everyone>, id: Int) {
  _ = error.found(tx.one<Int>("select id from {trips} where id = {id} for no key update"))
}

fn newest_version(edit tx: Tx, trip_id: Int) -> Int {
  row.required(
    tx.one<Int>("select version from offer where trip_id = {trip_id} order by version desc limit 1")
  )
}

// Each order has at most one pickup and one drop-off, in that order. Either may be another trip's.
fn is_in_order(stops: [OfferedStop]) -> Bool {
  for at, stop in stops {
    for earlier in stops[..at] {
      if earlier.order_id != stop.order_id { continue }
      if (earlier.kind, stop.kind) is not (:pickup, :dropoff) { return false }
    }
  }

  true
}

fn add_version(edit tx: Tx, trip_id: Int, version: Int, stops: [OfferedStop]) {
  if not is_in_order(stops) {
    fail error.bad_request(
      "A stop is listed twice, or a drop-off comes before its pickup.",
      code: "bad_route",
    )
  }

  order_ids = stops.map(stop => stop.order_id)
  known = tx.all<Int>("select id from orders where id = any({order_ids})")
  if not order_ids.all(id => known.has(id)) {
    fail error.bad_request("A stop names an order that doesn't exist.", code: "unknown_order")
  }

  tx.execute("insert into offer (trip_id, version) values ({trip_id}, {version})")
  for position, stop in stops {
    tx.execute("""
      insert into stop (trip_id, order_id, kind) values ({trip_id}, {stop.order_id}, {stop.kind})
      on conflict (trip_id, order_id, kind) do nothing
      """)
    tx.execute("""
      insert into promise (trip_id, version, position, stop_id, place, cents)
      select trip_id, {version}, {position}, id, {stop.place}, {stop.cents} from stop
      where trip_id = {trip_id} and order_id = {stop.order_id} and kind = {stop.kind}
      """)
  }

  if row.required(tx.one<Int>("select count(*) from stop where trip_id = {trip_id}")) > max_stops {
    fail error.conflict("This trip has too many stops.", code: "too_many_stops")
  }
}

// `replaced_at` is when the courier accepted a later version.
pub data Version is Json, Row {
  version: Int,
  offered_at: Moment,
  accepted_at: Moment?,
  replaced_at: Moment?,
}

fn find_version(edit tx: Tx, trip_id: Int, version: Int) -> Version {
  error.found(
    tx.one<Version>("select * from offer where trip_id = {trip_id} and version = {version}")
  )
}

data Terms is Row { id: Int, minimum_cents: Int }

data Offer is Json {
  version: format.Flat<Version>,
  promised_cents: Int,
  minimum_cents: Int,
  stops: List<OfferedStop>,
}

fn show_offer(viewer: Viewer, edit tx: Tx, id: Int, version: Int) -> Offer {
  terms = error.found(tx.find<Terms>(viewer.trips(), id))
  found = find_version(edit tx, id, version)
  stops = tx.all<OfferedStop>("""
    select order_id, kind, place, cents from promise join stop on stop.id = promise.stop_id
    where promise.trip_id = {id} and promise.version = {version} order by position
    """)
  Offer {
    version: format.Flat(found),
    promised_cents: stops.sum(stop => Int(stop.cents)),
    minimum_cents: terms.minimum_cents,
    stops,
  }
}

// The path names the version, so a courier can't accept a change that they haven't seen.
fn accept(courier: Courier, edit tx: Tx, id: Int, version: Int) {
  lock_trip(edit tx, courier.trips(), id)
  if find_version(edit tx, id, version).accepted_at is not none { return }
  if version != newest_version(edit tx, id) {
    fail error.conflict("There's a newer version of this offer.", code: "superseded")
  }

  tx.execute("""
    update offer set replaced_at = now()
    where trip_id = {id} and accepted_at is not null and replaced_at is null
    """)
  tx.execute("update offer set accepted_at = now() where trip_id = {id} and version = {version}")
  tx.execute(
    "update {courier.trips()} set accepted_at = now() where id = {id} and accepted_at is null"
  )
  ledger.settle_trip(edit tx, id)
}
