// The rules that the database checks at each commit, by subject. Every one here is in force. Its
// constraints and unique indexes are with the tables, in database.stet.
//
// Each rule is one of the migrations that database.stet lists, so never edit one that has shipped.
// To change one, add its replacement under a new name, add a step that drops the old one, and put
// that one's definition in dropped_rules.stet.
//
// In a rule, tie every table to the same key, such as the trip, even where an id would find the row
// alone. Writers take turns by that key, and with none they all wait for each other.
import server/db_rules

// ## Trips and offers

// A trip's courier and terms can't be revised.
pub const trip_is_final = db_rules.on_update(
  "trip_is_final",
  "trip",
  """
    (new.courier_id, new.wait_cents_per_minute, new.lost_stop_percent)
      = (old.courier_id, old.wait_cents_per_minute, old.lost_stop_percent)
    """,
)

pub const trip_keeps_its_minimum =
  db_rules.on_update("trip_keeps_its_minimum", "trip", "new.minimum_cents = old.minimum_cents")

// A trip is accepted when the first of its versions is.
pub const trip_is_accepted_with_offer = db_rules.always(
  "trip_is_accepted_with_offer",
  "trip",
  """
    accepted_at is not distinct from (
      select offer.accepted_at from offer
      where offer.trip_id = trip.id and offer.accepted_at is not null
      order by offer.version limit 1)
    """,
)

// What was offered and accepted, and when, can't be rewritten.
pub const offer_begins_unaccepted =
  db_rules.on_insert("offer_begins_unaccepted", "offer", "new.accepted_at is null")

pub const offer_is_final = db_rules.on_update(
  "offer_is_final",
  "offer",
  """
    (new.trip_id, new.version, new.offered_at) = (old.trip_id, old.version, old.offered_at)
      and (new.accepted_at is not distinct from old.accepted_at
        or (old.accepted_at is null and old.replaced_at is null and new.accepted_at = now()))
      and (old.replaced_at is null or new.replaced_at = old.replaced_at)
    """,
)

pub const offer_is_kept = db_rules.on_delete("offer_is_kept", "offer", "false")

// A version that was accepted is replaced just when a later one is accepted.
pub const replaced_by_acceptance = db_rules.always(
  "replaced_by_acceptance",
  "offer",
  """
    replaced_at is not distinct from (
      select later.accepted_at from offer later
      where later.trip_id = offer.trip_id and later.version > offer.version
        and later.accepted_at is not null and offer.accepted_at is not null
      order by later.version limit 1)
    """,
)

// A version's promises are fixed before it's accepted.
pub const promise_precedes_acceptance = db_rules.on_insert(
  "promise_precedes_acceptance",
  "promise",
  """
    exists (
      select 1 from offer
      where offer.trip_id = new.trip_id and offer.version = new.version
        and offer.accepted_at is null)
    """,
)

pub const promise_is_final = db_rules.on_update("promise_is_final", "promise", "false")

pub const promise_is_kept = db_rules.on_delete("promise_is_kept", "promise", "false")

// ## Stops

pub const stop_begins_unaccepted =
  db_rules.on_insert("stop_begins_unaccepted", "stop", "new.status = 'not_accepted'")

// A stop keeps its trip, order and kind, and stays completed once it is.
pub const stop_is_final = db_rules.on_update(
  "stop_is_final",
  "stop",
  """
    (new.trip_id, new.order_id, new.kind) = (old.trip_id, old.order_id, old.kind)
      and (old.status <> 'completed' or new.status = 'completed')
    """,
)

// What a stop has earned is the sum of its lines, apart from waiting.
pub const stop_adds_up = db_rules.always(
  "stop_adds_up",
  "stop",
  """
    earned_cents = (
      select coalesce(sum(cents), 0) from line where stop_id = stop.id and line.kind <> 'waiting')
    """,
)

// It never earns more than its best offer.
pub const stop_is_paid_once = db_rules.on_update(
  "stop_is_paid_once",
  "stop",
  """
    exists (
      select 1 from promise where promise.stop_id = new.id and promise.cents >= new.earned_cents)
    """,
)

// A completed stop earns each promise that's owed for it. This and the next two compare it with the
// promises and visits themselves, and not with its own copies. There's one for each event, since an
// `always` would run again for every promise in a revision.
pub const visit_earns_its_promise = db_rules.on_insert(
  "visit_earns_its_promise",
  "visit",
  """
    exists (
      select 1 from stop
      where stop.trip_id = new.trip_id and stop.id = new.stop_id and stop.status = 'completed'
        and not exists (
          select 1 from promise
          join offer on offer.trip_id = promise.trip_id and offer.version = promise.version
          where promise.trip_id = new.trip_id and promise.stop_id = new.stop_id
            and promise.cents > stop.earned_cents and offer.accepted_at is not null
            and (offer.replaced_at is null or offer.replaced_at >= new.left_at)))
    """,
)

pub const correction_earns_its_promise = db_rules.on_insert(
  "correction_earns_its_promise",
  "correction",
  """
    exists (
      select 1 from stop
      where stop.trip_id = new.trip_id and stop.id = new.stop_id
        and not exists (
          select 1 from promise
          join offer on offer.trip_id = promise.trip_id and offer.version = promise.version
          where promise.trip_id = new.trip_id and promise.stop_id = new.stop_id
            and promise.cents > stop.earned_cents and offer.accepted_at is not null
            and (offer.replaced_at is null or offer.replaced_at >= new.left_at)))
    """,
)

// An acceptance also opens each of its other stops at the new amount, unless that one is lost.
pub const acceptance_is_honored = db_rules.on_update(
  "acceptance_is_honored",
  "offer",
  """
    new.accepted_at is null or new.replaced_at is not null or not exists (
      select 1 from promise
      join stop on stop.trip_id = promise.trip_id and stop.id = promise.stop_id
      where promise.trip_id = new.trip_id and promise.version = new.version
        and not case stop.status
          when 'completed' then stop.earned_cents >= promise.cents
          when 'promised' then stop.promised_cents = promise.cents
          else stop.status in ('canceled', 'handed_over', 'reassigned')
        end)
    """,
)

// A statement lists the stops that are 'promised'. One that's agreed stays so, at the agreed
// amount, until it has an outcome.
pub const agreed_stop_stays_open = db_rules.on_update(
  "agreed_stop_stays_open",
  "stop",
  """
    new.status in ('completed', 'canceled', 'handed_over', 'reassigned') or not exists (
      select 1 from offer
      join promise on promise.trip_id = offer.trip_id and promise.version = offer.version
      where offer.trip_id = new.trip_id and promise.stop_id = new.id
        and offer.accepted_at is not null and offer.replaced_at is null
        and (new.status <> 'promised' or new.promised_cents <> promise.cents))
    """,
)

// An outcome needs its cause: a visit, a cancellation, a handover or a delivery. A trip has handed
// an order over if it picked it up, and another trip then delivered it or picked it up. Two pickups
// are compared by `position` if both have one. Otherwise the one that was reported second comes
// later, unless its `left_at` is before the other counted as done.
pub const outcome_fits_its_journey = db_rules.on_update(
  "outcome_fits_its_journey",
  "stop",
  """
    case new.status
      when 'completed' then exists (
        select 1 from visit where visit.order_id = new.order_id and visit.stop_id = new.id)
      when 'canceled' then exists (
        select 1 from orders where orders.id = new.order_id and orders.canceled_at is not null)
      when 'handed_over' then exists (
        select 1 from visit own join visit later on later.order_id = own.order_id
        where own.order_id = new.order_id and own.trip_id = new.trip_id and own.action = 'picked_up'
          and ((later.action = 'dropped_off' and later.trip_id <> own.trip_id)
            or (later.action = 'picked_up' and coalesce(later.position > own.position,
              (later.id > own.id
                and later.left_at >= least(own.left_at, coalesce(own.end_corrected_at, own.reported_at)))
              or (later.id < own.id
                and least(later.left_at, coalesce(later.end_corrected_at, later.reported_at)) > own.left_at)))))
      when 'reassigned' then exists (
        select 1 from visit
        where visit.order_id = new.order_id and visit.action = 'dropped_off')
      else true
    end
    """,
)

// ## Visits, corrections and cancellations

// A visit begins no more than 24 hours before its trip's first offer, as reported or corrected.
pub const visit_is_dated_near_its_trip = db_rules.on_insert(
  "visit_is_dated_near_its_trip",
  "visit",
  """
    exists (
      select 1 from offer
      where offer.trip_id = new.trip_id and offer.offered_at <= new.arrived_at + interval '24 hours')
    """,
)

pub const correction_is_dated_near_its_trip = db_rules.on_insert(
  "correction_is_dated_near_its_trip",
  "correction",
  """
    exists (
      select 1 from offer
      where offer.trip_id = new.trip_id and offer.offered_at <= new.arrived_at + interval '24 hours')
    """,
)

// A visit only changes in a transaction that corrects one of its order's visits. Its times then
// change just as the correction says, and it keeps its stop, its action and when it was reported.
pub const visit_changes_by_correction = db_rules.on_update(
  "visit_changes_by_correction",
  "visit",
  """
    (new.id, new.stop_id, new.trip_id, new.order_id, new.courier_id, new.action, new.reported_at)
        is not distinct from
        (old.id, old.stop_id, old.trip_id, old.order_id, old.courier_id, old.action, old.reported_at)
      and new.end_corrected_at is not distinct from
        case when new.left_at = old.left_at then old.end_corrected_at else now() end
      and exists (
        select 1 from correction
        where correction.order_id = new.order_id and correction.created_at = now()
          and ((new.arrived_at, new.left_at) = (old.arrived_at, old.left_at)
            or (correction.stop_id, correction.old_arrived_at, correction.old_left_at,
                correction.arrived_at, correction.left_at)
              = (new.stop_id, old.arrived_at, old.left_at, new.arrived_at, new.left_at)))
    """,
)

// A correction's times become its visit's.
pub const correction_reaches_its_visit = db_rules.on_insert(
  "correction_reaches_its_visit",
  "correction",
  """
    exists (
      select 1 from visit
      where visit.stop_id = new.stop_id
        and (visit.arrived_at, visit.left_at) = (new.arrived_at, new.left_at))
    """,
)

pub const visit_keeps_its_version = db_rules.on_update(
  "visit_keeps_its_version",
  "visit",
  "new.newest_version is not distinct from old.newest_version",
)

pub const visit_is_kept = db_rules.on_delete("visit_is_kept", "visit", "false")

pub const correction_is_final = db_rules.on_update("correction_is_final", "correction", "false")

pub const correction_is_kept = db_rules.on_delete("correction_is_kept", "correction", "false")

pub const cancellation_is_final =
  db_rules.on_update("cancellation_is_final", "orders", "old.canceled_at is null")

// ## Lines and payments

// A line is dated now, and is unpaid at first.
pub const line_begins_due =
  db_rules.on_insert("line_begins_due", "line", "new.created_at = now() and new.payment_id is null")

// Being put in one payment is the only change to a line, so it can't be moved out of a statement's
// week. The next four keep its other columns.
pub const line_is_paid_once =
  db_rules.on_update("line_is_paid_once", "line", "old.payment_id is null")

pub const line_is_final = db_rules.on_update(
  "line_is_final",
  "line",
  "(new.courier_id, new.kind, new.cents) = (old.courier_id, old.kind, old.cents)",
)

pub const line_keeps_its_facts = db_rules.on_update(
  "line_keeps_its_facts",
  "line",
  """
    (new.id, new.trip_id, new.order_id, new.created_at, new.stop_id, new.version,
        new.waited_seconds, new.tip_id, new.challenge_id)
      is not distinct from (old.id, old.trip_id, old.order_id, old.created_at, old.stop_id,
        old.version, old.waited_seconds, old.tip_id, old.challenge_id)
    """,
)

pub const line_keeps_its_correction = db_rules.on_update(
  "line_keeps_its_correction",
  "line",
  "new.correction_id is not distinct from old.correction_id",
)

pub const line_keeps_its_overpayment = db_rules.on_update(
  "line_keeps_its_overpayment",
  "line",
  "new.overpayment_id is not distinct from old.overpayment_id",
)

pub const line_is_kept = db_rules.on_delete("line_is_kept", "line", "false")

// A payment is the sum of its lines.
pub const payment_adds_up = db_rules.always(
  "payment_adds_up",
  "payment",
  "cents = (select coalesce(sum(line.cents), 0) from line where payment_id = payment.id)",
)

pub const payment_is_final = db_rules.on_update("payment_is_final", "payment", "false")

// ## Waiting

// A report of a pickup that took time writes a waiting line.
pub const wait_has_its_line = db_rules.on_insert(
  "wait_has_its_line",
  "visit",
  """
    new.action = 'dropped_off' or new.arrived_at = new.left_at
      or exists (select 1 from line where line.stop_id = new.stop_id and line.kind = 'waiting')
    """,
)

// That line pays just what the wait adds to the courier's others. This works it out again, and not
// in the way that `waiting.extra` does. It cuts the visit wherever another of the courier's waits
// begins or ends, and prices each piece.
pub const reported_wait_counts_once = db_rules.on_insert(
  "reported_wait_counts_once",
  "line",
  """
    new.kind <> 'waiting' or new.correction_id is not null or exists (
      with wait as (
        select other.id = own.id as is_own, trip.wait_cents_per_minute as rate,
          floor(extract(epoch from greatest(other.arrived_at, own.arrived_at))) as began,
          floor(extract(epoch from least(other.left_at, own.left_at))) as ended
        from visit own
        join visit other on other.courier_id = own.courier_id
        join trip on trip.courier_id = other.courier_id and trip.id = other.trip_id
        where own.courier_id = new.courier_id and own.stop_id = new.stop_id
          and own.reported_at = now()
          and own.action <> 'dropped_off' and other.action <> 'dropped_off'
          and other.left_at > own.arrived_at and other.arrived_at < own.left_at),
      cut as (select wait.began as second from wait union select wait.ended from wait),
      piece as (
        select lead(cut.second) over (order by cut.second) - cut.second as seconds,
          max(wait.rate) as rate, max(wait.rate) filter (where not wait.is_own) as paid_rate
        from cut join wait on wait.began <= cut.second and (wait.is_own or cut.second < wait.ended)
        group by cut.second)
      select 1 from piece
      having count(*) > 0
        and new.waited_seconds = coalesce(sum(piece.seconds) filter (where piece.paid_rate is null), 0)
        and new.cents = ceil(
          coalesce(sum(piece.seconds * (piece.rate - coalesce(piece.paid_rate, 0))), 0) / 60))
    """,
)

// A correction writes one waiting line or one overpayment, as it's made, or else neither. No rule
// checks the amount.
pub const rise_comes_with_its_correction = db_rules.on_insert(
  "rise_comes_with_its_correction",
  "line",
  """
    new.correction_id is null or exists (
      select 1 from correction
      where correction.id = new.correction_id and correction.created_at = now()
        and not exists (select 1 from overpayment where overpayment.correction_id = new.correction_id))
    """,
)

pub const fall_comes_with_its_correction = db_rules.on_insert(
  "fall_comes_with_its_correction",
  "overpayment",
  """
    new.status = 'open' and new.recovered_cents = 0 and exists (
      select 1 from correction
      where correction.id = new.correction_id and correction.created_at = now())
    """,
)

// ## Overpayments and recoveries

// An overpayment keeps its amount, its week and its approval, and is final once it's waived or
// recovered.
pub const overpayment_is_decided_once = db_rules.on_update(
  "overpayment_is_decided_once",
  "overpayment",
  """
    (new.id, new.correction_id, new.courier_id, new.cents, new.reported_at)
        = (old.id, old.correction_id, old.courier_id, old.cents, old.reported_at)
      and (old.status = 'open'
        or (old.status = 'approved'
          and (new.approval_note, new.approved_by, new.approved_at)
            = (old.approval_note, old.approved_by, old.approved_at)))
    """,
)

pub const overpayment_is_kept = db_rules.on_delete("overpayment_is_kept", "overpayment", "false")

// It's only recovered while it's approved.
pub const recovery_follows_approval = db_rules.on_update(
  "recovery_follows_approval",
  "overpayment",
  "old.status = 'approved' or new.recovered_cents = old.recovered_cents",
)

// What has been recovered is the sum of its lines, which are all in payments.
pub const overpayment_adds_up = db_rules.always(
  "overpayment_adds_up",
  "overpayment",
  """
    recovered_cents = (
      select coalesce(-sum(line.cents), 0) from line where line.overpayment_id = overpayment.id
      having count(*) = count(line.payment_id))
    """,
)

// A payment settles something, and recovers no more than its waiting lines.
pub const recovery_comes_from_waiting = db_rules.always(
  "recovery_comes_from_waiting",
  "payment",
  """
    exists (
      select 1 from line where line.payment_id = payment.id
      having max(line.cents) > 0
        and coalesce(sum(line.cents) filter (where line.kind in ('waiting', 'recovery')), 0) >= 0)
    """,
)

// ## Minimums

// A finished trip whose stops have earned less than its minimum has a minimum line. Only a change
// to one of its stops can finish a trip.
pub const finished_trip_has_its_minimum = db_rules.on_update(
  "finished_trip_has_its_minimum",
  "stop",
  """
    not exists (
      select 1 from trip
      where trip.id = new.trip_id and trip.minimum_cents > 0
        and not exists (select 1 from line where line.trip_id = new.trip_id and line.kind = 'minimum')
        and trip.minimum_cents > (
          select sum(stop.earned_cents) from stop where stop.trip_id = new.trip_id
          having bool_or(stop.status = 'completed') and bool_and(stop.status <> 'promised')))
    """,
)

// That line is only written for a finished trip, and for just what it lacks.
pub const minimum_is_what_was_lacking = db_rules.on_insert(
  "minimum_is_what_was_lacking",
  "line",
  """
    new.kind <> 'minimum' or exists (
      select 1 from trip join stop on stop.trip_id = trip.id
      where trip.id = new.trip_id and new.cents > 0
      group by trip.minimum_cents
      having bool_or(stop.status = 'completed') and bool_and(stop.status <> 'promised')
        and sum(stop.earned_cents) + new.cents = trip.minimum_cents)
    """,
)

// ## Tips

pub const tip_begins_held = db_rules.on_insert("tip_begins_held", "tip", "new.status = 'held'")

// A tip only changes once, when it's shared or refunded.
pub const tip_is_final = db_rules.on_update(
  "tip_is_final",
  "tip",
  """
    old.status = 'held'
      and (new.order_id, new.reference, new.cents, new.created_at)
        = (old.order_id, old.reference, old.cents, old.created_at)
    """,
)

pub const tip_is_kept = db_rules.on_delete("tip_is_kept", "tip", "false")

// A tip is held until its order has ended, and after that only if nobody has carried it.
pub const tip_is_held_until_the_end = db_rules.always(
  "tip_is_held_until_the_end",
  "tip",
  """
    case
      when exists (
        select 1 from visit where visit.order_id = tip.order_id and visit.action = 'dropped_off')
        then status <> 'held'
      when exists (
        select 1 from orders where orders.id = tip.order_id and orders.canceled_at is not null)
        then status <> 'held' or not exists (
          select 1 from visit where visit.order_id = tip.order_id and visit.action = 'picked_up')
      else status = 'held'
    end
    """,
)

// A shared tip's lines add up to it. A late_tip line names its tip, but isn't paid out of it.
pub const tip_is_shared_in_full = db_rules.always(
  "tip_is_shared_in_full",
  "tip",
  """
    (case when status = 'shared' then cents else 0 end) = (
      select coalesce(sum(line.cents), 0) from line where tip_id = tip.id and line.kind = 'tip')
    """,
)

// Each carrier has a share, whichever of the tip and the carrier comes last. This and the next
// aren't one `always`, since an older build may have left a late carrier without one.
pub const tip_reaches_each_carrier = db_rules.on_update(
  "tip_reaches_each_carrier",
  "tip",
  """
    new.status = 'held' or not exists (
      select 1 from visit
      where visit.order_id = new.order_id and visit.action = 'picked_up' and not exists (
        select 1 from line
        where line.order_id = new.order_id and line.tip_id = new.id
          and line.courier_id = visit.courier_id and line.kind = 'tip'))
    """,
)

pub const carrier_gets_each_tip = db_rules.on_insert(
  "carrier_gets_each_tip",
  "visit",
  """
    new.action <> 'picked_up' or not exists (
      select 1 from tip
      where tip.order_id = new.order_id and tip.status <> 'held' and not exists (
        select 1 from line
        where line.order_id = new.order_id and line.tip_id = tip.id
          and line.courier_id = new.courier_id))
    """,
)

// A share only goes to a carrier, and is within a cent of an equal one among those known then.
pub const equal_share_for_carrier = db_rules.on_insert(
  "equal_share_for_carrier",
  "line",
  """
    new.tip_id is null or exists (
      select 1 from tip join visit on visit.order_id = tip.order_id
      where tip.id = new.tip_id and tip.order_id = new.order_id and tip.status <> 'held'
        and visit.action = 'picked_up'
      group by tip.cents
      having bool_or(visit.courier_id = new.courier_id)
        and abs(new.cents * count(distinct visit.courier_id) - tip.cents)
          < count(distinct visit.courier_id))
    """,
)

// ## Challenges

// A challenge keeps what the courier sent, and is final once it's decided.
pub const challenge_is_decided_once = db_rules.on_update(
  "challenge_is_decided_once",
  "challenge",
  """
    old.status = 'open'
      and (new.line_id, new.courier_id, new.claimed_cents, new.reason, new.created_at)
        = (old.line_id, old.courier_id, old.claimed_cents, old.reason, old.created_at)
    """,
)

pub const challenge_is_kept = db_rules.on_delete("challenge_is_kept", "challenge", "false")

// An upheld challenge has a line for its award, and no other challenge has any.
pub const award_has_its_line = db_rules.always(
  "award_has_its_line",
  "challenge",
  """
    case when status = 'upheld' then exists (
      select 1 from line
      where line.challenge_id = challenge.id and line.cents = challenge.awarded_cents
        and line.courier_id = challenge.courier_id)
    else not exists (select 1 from line where line.challenge_id = challenge.id) end
    """,
)

// This isn't a constraint, since an older build may have awarded more.
pub const award_is_within_its_claim = db_rules.on_update(
  "award_is_within_its_claim",
  "challenge",
  "new.awarded_cents is null or new.awarded_cents <= new.claimed_cents",
)
