// None of these rules is in force. Each was a migration that has shipped, so it has to stay as it
// is, and a later step in database.stet drops it.
import server/db_rules

// Replaced by tip_is_shared_in_full, since a late_tip line names its tip but isn't paid out of it.
pub const tip_adds_up = db_rules.always(
  "tip_adds_up",
  "tip",
  """
    (case when status = 'shared' then cents else 0 end)
      = (select coalesce(sum(line.cents), 0) from line where tip_id = tip.id)
    """,
)

// Replaced by equal_share_for_carrier, which asks more, and doesn't make every writer of lines take
// turns.
pub const tip_goes_to_carrier = db_rules.on_insert(
  "tip_goes_to_carrier",
  "line",
  """
    new.tip_id is null or exists (
      select 1 from tip join visit on visit.order_id = tip.order_id
      where tip.id = new.tip_id and visit.courier_id = new.courier_id
        and visit.action = 'picked_up')
    """,
)

// Replaced by visit_changes_by_correction.
pub const visit_is_final = db_rules.on_update("visit_is_final", "visit", "false")

// Replaced by reported_wait_counts_once, since a correction writes waiting lines too.
pub const wait_counts_once = db_rules.on_insert(
  "wait_counts_once",
  "line",
  """
    new.kind <> 'waiting' or exists (
      with wait as (
        select other.id = own.id as is_own, trip.wait_cents_per_minute as rate,
          floor(extract(epoch from greatest(other.arrived_at, own.arrived_at))) as began,
          floor(extract(epoch from least(other.left_at, own.left_at))) as ended
        from visit own
        join visit other on other.courier_id = own.courier_id
        join trip on trip.courier_id = other.courier_id and trip.id = other.trip_id
        where own.courier_id = new.courier_id and own.stop_id = new.stop_id
          and own.action <> 'dropped_off' and other.action <> 'dropped_off'
          and other.left_at > own.arrived_at and other.arrived_at < own.left_at),
      cut as (select wait.began as second from wait union select wait.ended from wait),
      piece as (
        select lead(cut.second) over (order by cut.second) - cut.second as seconds,
          max(wait.rate) as rate, max(wait.rate) filter (where not wait.is_own) as paid_rate
        from cut join wait on wait.began <= cut.second and (wait.is_own or cut.second < wait.ended)
        group by cut.second)
      select 1 from piece
      having count(*) > 0
        and new.waited_seconds = coalesce(sum(piece.seconds) filter (where piece.paid_rate is null), 0)
        and new.cents = ceil(
          coalesce(sum(piece.seconds * (piece.rate - coalesce(piece.paid_rate, 0))), 0) / 60))
    """,
)

// Replaced by outcome_follows_its_cause, since a pickup may be reported after the next one.
pub const outcome_has_its_cause = db_rules.on_update(
  "outcome_has_its_cause",
  "stop",
  """
    case new.status
      when 'completed' then exists (
        select 1 from visit where visit.order_id = new.order_id and visit.stop_id = new.id)
      when 'canceled' then exists (
        select 1 from orders where orders.id = new.order_id and orders.canceled_at is not null)
      when 'handed_over' then exists (
        select 1 from visit own join visit later on later.order_id = own.order_id
        where own.order_id = new.order_id and own.trip_id = new.trip_id and later.id > own.id
          and own.action = 'picked_up' and later.action = 'picked_up')
      when 'reassigned' then exists (
        select 1 from visit
        where visit.order_id = new.order_id and visit.action = 'dropped_off')
      else true
    end
    """,
)

// Replaced by outcome_fits_its_history, since a pickup's end may be corrected.
pub const outcome_follows_its_cause = db_rules.on_update(
  "outcome_follows_its_cause",
  "stop",
  """
    case new.status
      when 'completed' then exists (
        select 1 from visit where visit.order_id = new.order_id and visit.stop_id = new.id)
      when 'canceled' then exists (
        select 1 from orders where orders.id = new.order_id and orders.canceled_at is not null)
      when 'handed_over' then exists (
        select 1 from visit own join visit later on later.order_id = own.order_id
        where own.order_id = new.order_id and own.trip_id = new.trip_id
          and own.action = 'picked_up' and later.action = 'picked_up'
          and ((later.id > own.id and later.left_at >= least(own.left_at, own.reported_at))
            or (later.id < own.id and least(later.left_at, later.reported_at) > own.left_at)))
      when 'reassigned' then exists (
        select 1 from visit
        where visit.order_id = new.order_id and visit.action = 'dropped_off')
      else true
    end
    """,
)

// Replaced by outcome_fits_its_journey, since a late pickup may tie with the delivering trip's.
pub const outcome_fits_its_history = db_rules.on_update(
  "outcome_fits_its_history",
  "stop",
  """
    case new.status
      when 'completed' then exists (
        select 1 from visit where visit.order_id = new.order_id and visit.stop_id = new.id)
      when 'canceled' then exists (
        select 1 from orders where orders.id = new.order_id and orders.canceled_at is not null)
      when 'handed_over' then exists (
        select 1 from visit own join visit later on later.order_id = own.order_id
        where own.order_id = new.order_id and own.trip_id = new.trip_id
          and own.action = 'picked_up' and later.action = 'picked_up'
          and coalesce(later.position > own.position,
            (later.id > own.id
              and later.left_at >= least(own.left_at, coalesce(own.end_corrected_at, own.reported_at)))
            or (later.id < own.id
              and least(later.left_at, coalesce(later.end_corrected_at, later.reported_at)) > own.left_at)))
      when 'reassigned' then exists (
        select 1 from visit
        where visit.order_id = new.order_id and visit.action = 'dropped_off')
      else true
    end
    """,
)
