// The tables. `stet test` checks every statement in the program against them.
import server/db
import server/db_rules
import server/idempotency_sql
import ./dropped_rules
import ./rules

pub type Migrations {}

// At startup the server runs any of these that it hasn't run before. To change a table, add a step
// at the end, and never edit one that has run.
pub Migrations is db.Schema {
  steps = [
    db.app_id("0de63f489bae5da8"),
    idempotency_sql.create_table,
    db.step(
      "create_account",
      """
        create table account (
          id bigserial primary key,
          name text not null,
          role text not null,
          token_hash bytea unique);
        insert into account (name, role) values ('admin', 'admin')
        """,
    ),
    db.step(
      "create_orders",
      """
        create table orders (
          id bigserial primary key,
          reference text not null unique,
          canceled_at timestamptz)
        """,
    ),
    // A stop belongs to a trip, and a promise is what one version of its offer says about a stop.
    db.step(
      "create_trip",
      """
        create table trip (
          id bigserial primary key,
          courier_id bigint not null references account,
          wait_cents_per_minute bigint not null,
          lost_stop_percent bigint not null,
          accepted_at timestamptz);
        create index trip_by_courier on trip (courier_id, id);

        create table offer (
          trip_id bigint not null references trip,
          version bigint not null,
          offered_at timestamptz not null default now(),
          accepted_at timestamptz,
          replaced_at timestamptz,
          primary key (trip_id, version));

        create table stop (
          id bigserial primary key,
          trip_id bigint not null references trip,
          order_id bigint not null references orders,
          kind text not null,
          unique (trip_id, order_id, kind));
        create index stop_by_order on stop (order_id);

        create table promise (
          trip_id bigint not null,
          version bigint not null,
          position bigint not null,
          stop_id bigint not null references stop,
          place text not null,
          cents bigint not null check (cents >= 0),
          primary key (trip_id, version, position),
          unique (stop_id, version),
          foreign key (trip_id, version) references offer)
        """,
    ),
    rules.promise_is_final,
    rules.promise_is_kept,
    // A visit is what happened at a stop. The stop's new columns are a `settlement.Settlement`.
    db.step(
      "create_visit_and_line",
      """
        alter table stop
          add status text not null default 'not_accepted',
          add version bigint,
          add promised_cents bigint not null default 0,
          add earned_cents bigint not null default 0,
          add constraint completed_is_paid
            check (status <> 'completed' or earned_cents >= promised_cents);

        create table visit (
          id bigserial primary key,
          stop_id bigint not null unique references stop,
          trip_id bigint not null references trip,
          order_id bigint not null references orders,
          courier_id bigint not null references account,
          action text not null,
          arrived_at timestamptz not null,
          left_at timestamptz not null check (left_at >= arrived_at));
        create index visit_by_order on visit (order_id);
        create index visit_by_courier on visit (courier_id, left_at);

        create table line (
          id bigserial primary key,
          courier_id bigint not null references account,
          trip_id bigint not null references trip,
          order_id bigint not null references orders,
          kind text not null,
          cents bigint not null check (cents >= 0),
          created_at timestamptz not null default now(),
          stop_id bigint references stop,
          version bigint,
          waited_seconds bigint);
        create index line_by_courier on line (courier_id, id);
        create index line_by_trip on line (trip_id, id);
        create index line_by_stop on line (stop_id)
        """,
    ),
    db_rules.on_update(
      "line_is_final",
      "line",
      "(new.courier_id, new.kind, new.cents) = (old.courier_id, old.kind, old.cents)",
    ),
    db_rules.on_delete("line_is_kept", "line", "false"),
    rules.stop_adds_up,
    db.step(
      "create_tip",
      """
        create table tip (
          id bigserial primary key,
          order_id bigint not null references orders,
          reference text not null,
          cents bigint not null check (cents > 0),
          status text not null default 'held' check (status in ('held', 'shared', 'refunded')),
          created_at timestamptz not null default now(),
          unique (order_id, reference));

        alter table line
          add tip_id bigint references tip,
          add constraint tip_stands_alone
            check ((kind = 'tip') = (tip_id is not null) and (tip_id is null or stop_id is null));
        create index line_by_tip on line (tip_id)
        """,
    ),
    dropped_rules.tip_adds_up,
    dropped_rules.tip_goes_to_carrier,
    db.step(
      "create_challenge",
      """
        create table challenge (
          id bigserial primary key,
          line_id bigint not null references line,
          courier_id bigint not null references account,
          claimed_cents bigint not null,
          reason text not null,
          created_at timestamptz not null default now(),
          status text not null default 'open',
          awarded_cents bigint,
          note text,
          decided_by bigint references account,
          decided_at timestamptz);
        create unique index one_open_challenge on challenge (line_id) where status = 'open';
        create index challenge_by_courier on challenge (courier_id, id);
        create index challenge_by_status on challenge (status, id);

        alter table line add challenge_id bigint unique references challenge
        """,
    ),
    db.step(
      "create_payment",
      """
        create table payment (
          id bigserial primary key,
          courier_id bigint not null references account,
          week date not null,
          cents bigint not null check (cents > 0),
          reference text not null,
          paid_by bigint not null references account,
          created_at timestamptz not null default now(),
          unique (courier_id, reference),
          unique (courier_id, id));

        alter table line
          add payment_id bigint,
          add foreign key (courier_id, payment_id) references payment (courier_id, id);
        create index line_by_payment on line (payment_id, id) where payment_id is not null;
        create index unpaid_line on line (courier_id, id) where payment_id is null
        """,
    ),
    db_rules.on_update("line_is_paid_once", "line", "old.payment_id is null"),
    db_rules.always(
      "payment_adds_up",
      "payment",
      "cents = (select coalesce(sum(line.cents), 0) from line where payment_id = payment.id)",
    ),
    db.step(
      "index_unsettled",
      """
        create index open_stop on stop (trip_id) where status = 'promised';
        create index held_tip on tip (order_id) where status = 'held'
        """,
    ),
    rules.trip_is_final,
    rules.offer_begins_unaccepted,
    rules.offer_is_final,
    rules.offer_is_kept,
    rules.replaced_by_acceptance,
    rules.trip_is_accepted_with_offer,
    rules.promise_precedes_acceptance,
    // What happened can't be rewritten either, and each copy of an id agrees with its source.
    db.step(
      "tie_rows_to_their_trips",
      """
        alter table trip add unique (id, courier_id);
        alter table stop add unique (id, trip_id), add unique (id, trip_id, order_id);
        alter table promise
          add constraint promise_is_of_its_stop
            foreign key (stop_id, trip_id) references stop (id, trip_id);
        alter table visit
          add constraint visit_is_of_its_stop
            foreign key (stop_id, trip_id, order_id) references stop (id, trip_id, order_id),
          add constraint visit_is_by_its_courier
            foreign key (trip_id, courier_id) references trip (id, courier_id)
        """,
    ),
    dropped_rules.visit_is_final,
    rules.visit_is_kept,
    rules.cancellation_is_final,
    rules.stop_begins_unaccepted,
    rules.stop_is_final,
    rules.visit_earns_its_promise,
    rules.acceptance_is_honored,
    rules.stop_is_paid_once,
    rules.agreed_stop_stays_open,
    dropped_rules.outcome_has_its_cause,
    db.step(
      "one_wait_for_each_stop",
      "create unique index one_wait_for_each_stop on line (stop_id) where kind = 'waiting'",
    ),
    db_rules.on_insert(
      "wait_has_its_line",
      "visit",
      """
        new.action = 'dropped_off' or new.arrived_at = new.left_at
          or exists (select 1 from line where line.stop_id = new.stop_id and line.kind = 'waiting')
        """,
    ),
    dropped_rules.wait_counts_once,
    // A late_tip line names its tip, but isn't paid out of it. An older build can't read one.
    db_rules.always(
      "tip_is_shared_in_full",
      "tip",
      """
        (case when status = 'shared' then cents else 0 end) = (
          select coalesce(sum(line.cents), 0) from line where tip_id = tip.id and line.kind = 'tip')
        """,
    ),
    db_rules.drop("tip_adds_up"),
    db.step(
      "allow_late_tips",
      """
        alter table line
          drop constraint tip_stands_alone,
          add constraint tip_stands_alone check (
            (kind in ('tip', 'late_tip')) = (tip_id is not null)
              and (tip_id is null or stop_id is null));
        create unique index one_share_for_each_carrier on line (tip_id, courier_id)
          where tip_id is not null;
        drop index line_by_tip
        """,
    ).block_rollback(),
    db_rules.on_insert("tip_begins_held", "tip", "new.status = 'held'"),
    db_rules.on_update(
      "tip_is_final",
      "tip",
      """
        old.status = 'held'
          and (new.order_id, new.reference, new.cents, new.created_at)
            = (old.order_id, old.reference, old.cents, old.created_at)
        """,
    ),
    db_rules.on_delete("tip_is_kept", "tip", "false"),
    // A tip is held until its order has ended, and after that only if nobody has carried it.
    db_rules.always(
      "tip_is_held_until_the_end",
      "tip",
      """
        case
          when exists (
            select 1 from visit where visit.order_id = tip.order_id and visit.action = 'dropped_off')
            then status <> 'held'
          when exists (
            select 1 from orders where orders.id = tip.order_id and orders.canceled_at is not null)
            then status <> 'held' or not exists (
              select 1 from visit where visit.order_id = tip.order_id and visit.action = 'picked_up')
          else status = 'held'
        end
        """,
    ),
    // Each carrier has a share, whichever of the tip and the carrier comes last. This isn't one
    // `always`, since an older build may have left a late carrier without one.
    db_rules.on_update(
      "tip_reaches_each_carrier",
      "tip",
      """
        new.status = 'held' or not exists (
          select 1 from visit
          where visit.order_id = new.order_id and visit.action = 'picked_up' and not exists (
            select 1 from line
            where line.order_id = new.order_id and line.tip_id = new.id
              and line.courier_id = visit.courier_id and line.kind = 'tip'))
        """,
    ),
    db_rules.on_insert(
      "carrier_gets_each_tip",
      "visit",
      """
        new.action <> 'picked_up' or not exists (
          select 1 from tip
          where tip.order_id = new.order_id and tip.status <> 'held' and not exists (
            select 1 from line
            where line.order_id = new.order_id and line.tip_id = tip.id
              and line.courier_id = new.courier_id))
        """,
    ),
    // This asks all that tip_goes_to_carrier did, without making every writer of lines take turns.
    db_rules.on_insert(
      "equal_share_for_carrier",
      "line",
      """
        new.tip_id is null or exists (
          select 1 from tip join visit on visit.order_id = tip.order_id
          where tip.id = new.tip_id and tip.order_id = new.order_id and tip.status <> 'held'
            and visit.action = 'picked_up'
          group by tip.cents
          having bool_or(visit.courier_id = new.courier_id)
            and abs(new.cents * count(distinct visit.courier_id) - tip.cents)
              < count(distinct visit.courier_id))
        """,
    ),
    db_rules.drop("tip_goes_to_carrier"),
    // Paying a line is the only change to it, so it can't be moved out of a statement's week.
    db_rules.on_update(
      "line_keeps_its_facts",
      "line",
      """
        (new.id, new.trip_id, new.order_id, new.created_at, new.stop_id, new.version,
            new.waited_seconds, new.tip_id, new.challenge_id)
          is not distinct from (old.id, old.trip_id, old.order_id, old.created_at, old.stop_id,
            old.version, old.waited_seconds, old.tip_id, old.challenge_id)
        """,
    ),
    db_rules.on_insert(
      "line_begins_due",
      "line",
      "new.created_at = now() and new.payment_id is null",
    ),
    // Each line has one source, whose own rules say what it may pay.
    db.step(
      "tie_lines_to_their_sources",
      """
        alter table line
          add constraint line_has_its_source check (
            (kind in ('base', 'cancellation', 'handover', 'waiting')) = (stop_id is not null)
              and (kind = 'adjustment') = (challenge_id is not null)
              and num_nonnulls(stop_id, tip_id, challenge_id) = 1),
          add constraint line_is_of_its_stop
            foreign key (stop_id, trip_id, order_id) references stop (id, trip_id, order_id),
          add constraint line_is_for_its_courier
            foreign key (trip_id, courier_id) references trip (id, courier_id);
        alter table line add unique (courier_id, id);
        drop index line_by_courier;
        alter table challenge
          add constraint challenge_is_of_own_line
            foreign key (courier_id, line_id) references line (courier_id, id),
          add constraint status_follows_award check (
            status = case
              when awarded_cents is null then 'open'
              when awarded_cents = 0 then 'rejected'
              else 'upheld'
            end)
        """,
    ),
    db_rules.always(
      "award_has_its_line",
      "challenge",
      """
        case when status = 'upheld' then exists (
          select 1 from line
          where line.challenge_id = challenge.id and line.cents = challenge.awarded_cents
            and line.courier_id = challenge.courier_id)
        else not exists (select 1 from line where line.challenge_id = challenge.id) end
        """,
    ),
    db_rules.on_update(
      "challenge_is_decided_once",
      "challenge",
      """
        old.status = 'open'
          and (new.line_id, new.courier_id, new.claimed_cents, new.reason, new.created_at)
            = (old.line_id, old.courier_id, old.claimed_cents, old.reason, old.created_at)
        """,
    ),
    db_rules.on_delete("challenge_is_kept", "challenge", "false"),
    db_rules.on_update("payment_is_final", "payment", "false"),
    // It's null for the visits that came before this step.
    db.step(
      "add_visit_reported_at",
      """
        alter table visit add reported_at timestamptz;
        alter table visit alter reported_at set default now()
        """,
    ).ignorable(),
    // The first admin's token is ADMIN_TOKEN, and a stored one would outlast a change to that.
    db.step(
      "first_admin_has_no_stored_token",
      """
        update account set token_hash = null where id = 1;
        alter table account
          add constraint first_admin_has_no_stored_token check (id <> 1 or token_hash is null)
        """,
    ).ignorable(),
    // A statement pages each kind of item by its id.
    db.step(
      "index_unpaid_line_by_id",
      "create index concurrently if not exists unpaid_line_by_id on line (id) where payment_id is null",
    ),
    db.step(
      "index_open_stop_by_id",
      "create index concurrently if not exists open_stop_by_id on stop (id) where status = 'promised'",
    ),
    db.step(
      "index_held_tip_by_id",
      "create index concurrently if not exists held_tip_by_id on tip (id) where status = 'held'",
    ),
    // An older build would take the courier of a late pickup for the one who has the order.
    dropped_rules.outcome_follows_its_cause.block_rollback(),
    db_rules.drop("outcome_has_its_cause"),
    rules.visit_is_dated_near_its_trip,
    // A visit has its latest times. `end_corrected_at` is when its `left_at` last changed, and
    // `position` is set by `ledger.pin_pickups`. An older build would read neither.
    db.step(
      "create_correction",
      """
        alter table visit add end_corrected_at timestamptz, add position bigint;

        create table correction (
          id bigserial primary key,
          stop_id bigint not null references visit (stop_id),
          trip_id bigint not null,
          order_id bigint not null,
          old_arrived_at timestamptz not null,
          old_left_at timestamptz not null,
          arrived_at timestamptz not null,
          left_at timestamptz not null,
          reason text not null,
          corrected_by bigint not null references account,
          created_at timestamptz not null default now(),
          constraint correction_is_of_its_stop
            foreign key (stop_id, trip_id, order_id) references stop (id, trip_id, order_id));
        create index correction_by_stop on correction (stop_id);
        create index correction_by_trip on correction (trip_id, id);
        create index correction_by_order on correction (order_id, created_at)
        """,
    ).block_rollback(),
    rules.correction_is_final,
    rules.correction_is_kept,
    rules.visit_changes_by_correction,
    db_rules.drop("visit_is_final"),
    rules.correction_is_dated_near_its_trip,
    rules.correction_earns_its_promise,
    rules.correction_reaches_its_visit,
    dropped_rules.outcome_fits_its_history,
    db_rules.drop("outcome_follows_its_cause"),
    // An overpayment's `reported_at` is when its visit was first reported, which gives its week.
    db.step(
      "create_overpayment",
      """
        alter table correction add unique (id, stop_id), add unique (id, trip_id, order_id);

        create table overpayment (
          id bigserial primary key,
          correction_id bigint not null unique,
          courier_id bigint not null references account,
          trip_id bigint not null,
          order_id bigint not null,
          cents bigint not null check (cents > 0),
          reported_at timestamptz not null,
          status text not null default 'open',
          recovered_cents bigint not null default 0,
          constraint overpayment_is_of_its_correction
            foreign key (correction_id, trip_id, order_id) references correction (id, trip_id, order_id),
          constraint overpayment_is_for_its_courier
            foreign key (trip_id, courier_id) references trip (id, courier_id));
        create index overpayment_by_courier on overpayment (courier_id, id);
        create index overpayment_by_status on overpayment (status, id);

        alter table line
          add correction_id bigint,
          add constraint line_is_of_its_correction
            foreign key (correction_id, stop_id) references correction (id, stop_id),
          add constraint correction_pays_waiting check (correction_id is null or kind = 'waiting');
        create unique index one_line_for_each_correction on line (correction_id)
          where correction_id is not null;
        drop index one_wait_for_each_stop;
        create unique index one_wait_for_each_stop on line (stop_id)
          where kind = 'waiting' and correction_id is null
        """,
    ),
    db_rules.on_update(
      "line_keeps_its_correction",
      "line",
      "new.correction_id is not distinct from old.correction_id",
    ),
    db_rules.on_delete("overpayment_is_kept", "overpayment", "false"),
    // A correction writes one line or one overpayment, as it's made, or else neither.
    db_rules.on_insert(
      "rise_comes_with_its_correction",
      "line",
      """
        new.correction_id is null or exists (
          select 1 from correction
          where correction.id = new.correction_id and correction.created_at = now()
            and not exists (select 1 from overpayment where overpayment.correction_id = new.correction_id))
        """,
    ),
    db_rules.on_insert(
      "fall_comes_with_its_correction",
      "overpayment",
      """
        new.status = 'open' and new.recovered_cents = 0 and exists (
          select 1 from correction
          where correction.id = new.correction_id and correction.created_at = now())
        """,
    ),
    // This is wait_counts_once, for the line that a report writes.
    db_rules.on_insert(
      "reported_wait_counts_once",
      "line",
      """
        new.kind <> 'waiting' or new.correction_id is not null or exists (
          with wait as (
            select other.id = own.id as is_own, trip.wait_cents_per_minute as rate,
              floor(extract(epoch from greatest(other.arrived_at, own.arrived_at))) as began,
              floor(extract(epoch from least(other.left_at, own.left_at))) as ended
            from visit own
            join visit other on other.courier_id = own.courier_id
            join trip on trip.courier_id = other.courier_id and trip.id = other.trip_id
            where own.courier_id = new.courier_id and own.stop_id = new.stop_id
              and own.reported_at = now()
              and own.action <> 'dropped_off' and other.action <> 'dropped_off'
              and other.left_at > own.arrived_at and other.arrived_at < own.left_at),
          cut as (select wait.began as second from wait union select wait.ended from wait),
          piece as (
            select lead(cut.second) over (order by cut.second) - cut.second as seconds,
              max(wait.rate) as rate, max(wait.rate) filter (where not wait.is_own) as paid_rate
            from cut join wait on wait.began <= cut.second and (wait.is_own or cut.second < wait.ended)
            group by cut.second)
          select 1 from piece
          having count(*) > 0
            and new.waited_seconds = coalesce(sum(piece.seconds) filter (where piece.paid_rate is null), 0)
            and new.cents = ceil(
              coalesce(sum(piece.seconds * (piece.rate - coalesce(piece.paid_rate, 0))), 0) / 60))
        """,
    ),
    db_rules.drop("wait_counts_once"),
    db.step(
      "add_overpayment_decisions",
      """
        alter table overpayment
          add approval_note text,
          add approved_by bigint references account,
          add approved_at timestamptz,
          add waiver_note text,
          add waived_by bigint references account,
          add waived_at timestamptz,
          add constraint status_follows_decisions check (
            status = case
              when waived_by is not null then 'waived'
              when approved_by is null then 'open'
              when recovered_cents < cents then 'approved'
              else 'recovered'
            end)
        """,
    ),
    db_rules.on_update(
      "overpayment_is_decided_once",
      "overpayment",
      """
        (new.id, new.correction_id, new.courier_id, new.cents, new.reported_at)
            = (old.id, old.correction_id, old.courier_id, old.cents, old.reported_at)
          and (old.status = 'open'
            or (old.status = 'approved'
              and (new.approval_note, new.approved_by, new.approved_at)
                = (old.approval_note, old.approved_by, old.approved_at)))
        """,
    ),
    // An older build can't read a recovery line.
    db.step(
      "allow_recoveries",
      """
        alter table overpayment
          add unique (id, trip_id, order_id),
          add constraint recovered_at_most_once check (recovered_cents between 0 and cents);

        alter table line
          add overpayment_id bigint,
          add constraint line_is_of_its_overpayment
            foreign key (overpayment_id, trip_id, order_id) references overpayment (id, trip_id, order_id),
          drop constraint line_cents_check,
          add constraint line_cents_check check ((cents < 0) = (kind = 'recovery')),
          drop constraint line_has_its_source,
          add constraint line_has_its_source check (
            (kind in ('base', 'cancellation', 'handover', 'waiting')) = (stop_id is not null)
              and (kind = 'adjustment') = (challenge_id is not null)
              and (kind = 'recovery') = (overpayment_id is not null)
              and num_nonnulls(stop_id, tip_id, challenge_id, overpayment_id) = 1);
        create index line_by_overpayment on line (overpayment_id) where overpayment_id is not null;

        alter table payment
          drop constraint payment_cents_check,
          add constraint payment_cents_check check (cents >= 0)
        """,
    ).block_rollback(),
    db_rules.on_update(
      "line_keeps_its_overpayment",
      "line",
      "new.overpayment_id is not distinct from old.overpayment_id",
    ),
    db_rules.on_update(
      "recovery_follows_approval",
      "overpayment",
      "old.status = 'approved' or new.recovered_cents = old.recovered_cents",
    ),
    // What has been recovered is the sum of its lines, which are all in payments.
    db_rules.always(
      "overpayment_adds_up",
      "overpayment",
      """
        recovered_cents = (
          select coalesce(-sum(line.cents), 0) from line where line.overpayment_id = overpayment.id
          having count(*) = count(line.payment_id))
        """,
    ),
    // A payment settles something, and recovers no more than its waiting lines.
    db_rules.always(
      "recovery_comes_from_waiting",
      "payment",
      """
        exists (
          select 1 from line where line.payment_id = payment.id
          having max(line.cents) > 0
            and coalesce(sum(line.cents) filter (where line.kind in ('waiting', 'recovery')), 0) >= 0)
        """,
    ),
    db.step("add_trip_minimum", "alter table trip add minimum_cents bigint not null default 0"),
    rules.trip_keeps_its_minimum,
    // A minimum line's source is its trip. An older build can't read one, and wouldn't write one.
    db.step(
      "allow_minimum_lines",
      """
        alter table line
          drop constraint line_has_its_source,
          add constraint line_has_its_source check (
            (kind in ('base', 'cancellation', 'handover', 'waiting')) = (stop_id is not null)
              and (kind = 'adjustment') = (challenge_id is not null)
              and (kind = 'recovery') = (overpayment_id is not null)
              and num_nonnulls(stop_id, tip_id, challenge_id, overpayment_id)
                = case when kind = 'minimum' then 0 else 1 end);
        create unique index one_minimum_for_each_trip on line (trip_id) where kind = 'minimum'
        """,
    ).block_rollback(),
    // Only a change to one of its stops can finish a trip.
    db_rules.on_update(
      "finished_trip_has_its_minimum",
      "stop",
      """
        not exists (
          select 1 from trip
          where trip.id = new.trip_id and trip.minimum_cents > 0
            and not exists (select 1 from line where line.trip_id = new.trip_id and line.kind = 'minimum')
            and trip.minimum_cents > (
              select sum(stop.earned_cents) from stop where stop.trip_id = new.trip_id
              having bool_or(stop.status = 'completed') and bool_and(stop.status <> 'promised')))
        """,
    ),
    db_rules.on_insert(
      "minimum_is_what_was_lacking",
      "line",
      """
        new.kind <> 'minimum' or exists (
          select 1 from trip join stop on stop.trip_id = trip.id
          where trip.id = new.trip_id and new.cents > 0
          group by trip.minimum_cents
          having bool_or(stop.status = 'completed') and bool_and(stop.status <> 'promised')
            and sum(stop.earned_cents) + new.cents = trip.minimum_cents)
        """,
    ),
    rules.outcome_fits_its_journey.block_rollback(),
    db_rules.drop("outcome_fits_its_history"),
    // The trip's newest version when the visit was reported. Their times can't say which came first
    // if the two raced. It's null for the visits that came before this step.
    db.step("add_visit_newest_version", "alter table visit add newest_version bigint"),
    rules.visit_keeps_its_version,
    // This isn't a constraint, since an older build may have awarded more.
    db_rules.on_update(
      "award_is_within_its_claim",
      "challenge",
      "new.awarded_cents is null or new.awarded_cents <= new.claimed_cents",
    ),
  ]
}
