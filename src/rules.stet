// The rules that the database checks at each commit, by subject. Every one here is in force. Its
// constraints and unique indexes are with the tables, in database.stet.
//
// Each rule is one of the migrations that database.stet lists, so never edit one that has shipped.
// To change one, add its replacement under a new name, add a step that drops the old one, and put
// that one's definition in dropped_rules.stet.
//
// In a rule, tie every table to the same key, such as the trip, even where an id would find the row
// alone. Writers take turns by that key, and with none they all wait for each other.
import server/db_rules

// ## Trips and offers

// A trip's courier and terms can't be revised.
pub const trip_is_final = db_rules.on_update(
  "trip_is_final",
  "trip",
  """
    (new.courier_id, new.wait_cents_per_minute, new.lost_stop_percent)
      = (old.courier_id, old.wait_cents_per_minute, old.lost_stop_percent)
    """,
)

pub const trip_keeps_its_minimum =
  db_rules.on_update("trip_keeps_its_minimum", "trip", "new.minimum_cents = old.minimum_cents")

// A trip is accepted when the first of its versions is.
pub const trip_is_accepted_with_offer = db_rules.always(
  "trip_is_accepted_with_offer",
  "trip",
  """
    accepted_at is not distinct from (
      select offer.accepted_at from offer
      where offer.trip_id = trip.id and offer.accepted_at is not null
      order by offer.version limit 1)
    """,
)

// What was offered and accepted, and when, can't be rewritten.
pub const offer_begins_unaccepted =
  db_rules.on_insert("offer_begins_unaccepted", "offer", "new.accepted_at is null")

pub const offer_is_final = db_rules.on_update(
  "offer_is_final",
  "offer",
  """
    (new.trip_id, new.version, new.offered_at) = (old.trip_id, old.version, old.offered_at)
      and (new.accepted_at is not distinct from old.accepted_at
        or (old.accepted_at is null and old.replaced_at is null and new.accepted_at = now()))
      and (old.replaced_at is null or new.replaced_at = old.replaced_at)
    """,
)

pub const offer_is_kept = db_rules.on_delete("offer_is_kept", "offer", "false")

// A version that was accepted is replaced just when a later one is accepted.
pub const replaced_by_acceptance = db_rules.always(
  "replaced_by_acceptance",
  "offer",
  """
    replaced_at is not distinct from (
      select later.accepted_at from offer later
      where later.trip_id = offer.trip_id and later.version > offer.version
        and later.accepted_at is not null and offer.accepted_at is not null
      order by later.version limit 1)
    """,
)

// A version's promises are fixed before it's accepted.
pub const promise_precedes_acceptance = db_rules.on_insert(
  "promise_precedes_acceptance",
  "promise",
  """
    exists (
      select 1 from offer
      where offer.trip_id = new.trip_id and offer.version = new.version
        and offer.accepted_at is null)
    """,
)

pub const promise_is_final = db_rules.on_update("promise_is_final", "promise", "false")

pub const promise_is_kept = db_rules.on_delete("promise_is_kept", "promise", "false")

// ## Stops

pub const stop_begins_unaccepted =
  db_rules.on_insert("stop_begins_unaccepted", "stop", "new.status = 'not_accepted'")

// A stop keeps its trip, order and kind, and stays completed once it is.
pub const stop_is_final = db_rules.on_update(
  "stop_is_final",
  "stop",
  """
    (new.trip_id, new.order_id, new.kind) = (old.trip_id, old.order_id, old.kind)
      and (old.status <> 'completed' or new.status = 'completed')
    """,
)

// What a stop has earned is the sum of its lines, apart from waiting.
pub const stop_adds_up = db_rules.always(
  "stop_adds_up",
  "stop",
  """
    earned_cents = (
      select coalesce(sum(cents), 0) from line where stop_id = stop.id and line.kind <> 'waiting')
    """,
)

// It never earns more than its best offer.
pub const stop_is_paid_once = db_rules.on_update(
  "stop_is_paid_once",
  "stop",
  """
    exists (
      select 1 from promise where promise.stop_id = new.id and promise.cents >= new.earned_cents)
    """,
)

// A completed stop earns each promise that's owed for it. This and the next two compare it with the
// promises and visits themselves, and not with its own copies. There's one for each event, since an
// `always` would run again for every promise in a revision.
pub const visit_earns_its_promise = db_rules.on_insert(
  "visit_earns_its_promise",
  "visit",
  """
    exists (
      select 1 from stop
      where stop.trip_id = new.trip_id and stop.id = new.stop_id and stop.status = 'completed'
        and not exists (
          select 1 from promise
          join offer on offer.trip_id = promise.trip_id and offer.version = promise.version
          where promise.trip_id = new.trip_id and promise.stop_id = new.stop_id
            and promise.cents > stop.earned_cents and offer.accepted_at is not null
            and (offer.replaced_at is null or offer.replaced_at >= new.left_at)))
    """,
)

pub const correction_earns_its_promise = db_rules.on_insert(
  "correction_earns_its_promise",
  "correction",
  """
    exists (
      select 1 from stop
      where stop.trip_id = new.trip_id and stop.id = new.stop_id
        and not exists (
          select 1 from promise
          join offer on offer.trip_id = promise.trip_id and offer.version = promise.version
          where promise.trip_id = new.trip_id and promise.stop_id = new.stop_id
            and promise.cents > stop.earned_cents and offer.accepted_at is not null
            and (offer.replaced_at is null or offer.replaced_at >= new.left_at)))
    """,
)

// An acceptance also opens each of its other stops at the new amount, unless that one is lost.
pub const acceptance_is_honored = db_rules.on_update(
  "acceptance_is_honored",
  "offer",
  """
    new.accepted_at is null or new.replaced_at is not null or not exists (
      select 1 from promise
      join stop on stop.trip_id = promise.trip_id and stop.id = promise.stop_id
      where promise.trip_id = new.trip_id and promise.version = new.version
        and not case stop.status
          when 'completed' then stop.earned_cents >= promise.cents
          when 'promised' then stop.promised_cents = promise.cents
          else stop.status in ('canceled', 'handed_over', 'reassigned')
        end)
    """,
)

// A statement lists the stops that are 'promised'. One that's agreed stays so, at the agreed
// amount, until it has an outcome.
pub const agreed_stop_stays_open = db_rules.on_update(
  "agreed_stop_stays_open",
  "stop",
  """
    new.status in ('completed', 'canceled', 'handed_over', 'reassigned') or not exists (
      select 1 from offer
      join promise on promise.trip_id = offer.trip_id and promise.version = offer.version
      where offer.trip_id = new.trip_id and promise.stop_id = new.id
        and offer.accepted_at is not null and offer.replaced_at is null
        and (new.status <> 'promised' or new.promised_cents <> promise.cents))
    """,
)

// An outcome needs its cause: a visit, a cancellation, a handover or a delivery. A trip has handed
// an order over if it picked it up, and another trip then delivered it or picked it up. Two pickups
// are compared by `position` if both have one. Otherwise the one that was reported second comes
// later, unless its `left_at` is before the other counted as done.
pub const outcome_fits_its_journey = db_rules.on_update(
  "outcome_fits_its_journey",
  "stop",
  """
    case new.status
      when 'completed' then exists (
        select 1 from visit where visit.order_id = new.order_id and visit.stop_id = new.id)
      when 'canceled' then exists (
        select 1 from orders where orders.id = new.order_id and orders.canceled_at is not null)
      when 'handed_over' then exists (
        select 1 from visit own join visit later on later.order_id = own.order_id
        where own.order_id = new.order_id and own.trip_id = new.trip_id and own.action = 'picked_up'
          and ((later.action = 'dropped_off' and later.trip_id <> own.trip_id)
            or (later.action = 'picked_up' and coalesce(later.position > own.position,
              (later.id > own.id
                and later.left_at >= least(own.left_at, coalesce(own.end_corrected_at, own.reported_at)))
              or (later.id < own.id
                and least(later.left_at, coalesce(later.end_corrected_at, later.reported_at)) > own.left_at)))))
      when 'reassigned' then exists (
        select 1 from visit
        where visit.order_id = new.order_id and visit.action = 'dropped_off')
      else true
    end
    """,
)

// ## Visits, corrections and cancellations

// A visit begins no more than 24 hours before its trip's first offer, as reported or corrected.
pub const visit_is_dated_near_its_trip = db_rules.on_insert(
  "visit_is_dated_near_its_trip",
  "visit",
  """
    exists (
      select 1 from offer
      where offer.trip_id = new.trip_id and offer.offered_at <= new.arrived_at + interval '24 hours')
    """,
)

pub const correction_is_dated_near_its_trip = db_rules.on_insert(
  "correction_is_dated_near_its_trip",
  "correction",
  """
    exists (
      select 1 from offer
      where offer.trip_id = new.trip_id and offer.offered_at <= new.arrived_at + interval '24 hours')
    """,
)

// A visit only changes in a transaction that corrects one of its order's visits. Its times then
// change just as the correction says, and it keeps its stop, its action and when it was reported.
pub const visit_changes_by_correction = db_rules.on_update(
  "visit_changes_by_correction",
  "visit",
  """
    (new.id, new.stop_id, new.trip_id, new.order_id, new.courier_id, new.action, new.reported_at)
        is not distinct from
        (old.id, old.stop_id, old.trip_id, old.order_id, old.courier_id, old.action, old.reported_at)
      and new.end_corrected_at is not distinct from
        case when new.left_at = old.left_at then old.end_corrected_at else now() end
      and exists (
        select 1 from correction
        where correction.order_id = new.order_id and correction.created_at = now()
          and ((new.arrived_at, new.left_at) = (old.arrived_at, old.left_at)
            or (correction.stop_id, correction.old_arrived_at, correction.old_left_at,
                correction.arrived_at, correction.left_at)
              = (new.stop_id, old.arrived_at, old.left_at, new.arrived_at, new.left_at)))
    """,
)

// A correction's times become its visit's.
pub const correction_reaches_its_visit = db_rules.on_insert(
  "correction_reaches_its_visit",
  "correction",
  """
    exists (
      select 1 from visit
      where visit.stop_id = new.stop_id
        and (visit.arrived_at, visit.left_at) = (new.arrived_at, new.left_at))
    """,
)

pub const visit_keeps_its_version = db_rules.on_update(
  "visit_keeps_its_version",
  "visit",
  "new.newest_version is not distinct from old.newest_version",
)

pub const visit_is_kept = db_rules.on_delete("visit_is_kept", "visit", "false")

pub const correction_is_final = db_rules.on_update("correction_is_final", "correction", "false")

pub const correction_is_kept = db_rules.on_delete("correction_is_kept", "correction", "false")

pub const cancellation_is_final =
  db_rules.on_update("cancellation_is_final", "orders", "old.canceled_at is null")
