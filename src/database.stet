// The migrations, in the order that they run. `stet test` checks every statement in the program
// against them.
//
// The tables and their constraints are written out here. To see which rules are in force, read
// rules.stet. Those that have been dropped are in dropped_rules.stet.
import server/db
import server/db_rules
import server/idempotency_sql
import ./dropped_rules
import ./rules

pub type Migrations {}

// At startup the server runs any of these that it hasn't run before. To change a table, add a step
// at the end, and never edit one that has run.
pub Migrations is db.Schema {
  steps = [
    db.app_id("0de63f489bae5da8"),
    idempotency_sql.create_table,
    db.step(
      "create_account",
      """
        create table account (
          id bigserial primary key,
          name text not null,
          role text not null,
          token_hash bytea unique);
        insert into account (name, role) values ('admin', 'admin')
        """,
    ),
    db.step(
      "create_orders",
      """
        create table orders (
          id bigserial primary key,
          reference text not null unique,
          canceled_at timestamptz)
        """,
    ),
    // A stop belongs to a trip, and a promise is what one version of its offer says about a stop.
    db.step(
      "create_trip",
      """
        create table trip (
          id bigserial primary key,
          courier_id bigint not null references account,
          wait_cents_per_minute bigint not null,
          lost_stop_percent bigint not null,
          accepted_at timestamptz);
        create index trip_by_courier on trip (courier_id, id);

        create table offer (
          trip_id bigint not null references trip,
          version bigint not null,
          offered_at timestamptz not null default now(),
          accepted_at timestamptz,
          replaced_at timestamptz,
          primary key (trip_id, version));

        create table stop (
          id bigserial primary key,
          trip_id bigint not null references trip,
          order_id bigint not null references orders,
          kind text not null,
          unique (trip_id, order_id, kind));
        create index stop_by_order on stop (order_id);

        create table promise (
          trip_id bigint not null,
          version bigint not null,
          position bigint not null,
          stop_id bigint not null references stop,
          place text not null,
          cents bigint not null check (cents >= 0),
          primary key (trip_id, version, position),
          unique (stop_id, version),
          foreign key (trip_id, version) references offer)
        """,
    ),
    rules.promise_is_final,
    rules.promise_is_kept,
    // A visit is what happened at a stop. The stop's new columns are a `settlement.Settlement`.
    // allow_recoveries replaces the check on a line's cents.
    db.step(
      "create_visit_and_line",
      """
        alter table stop
          add status text not null default 'not_accepted',
          add version bigint,
          add promised_cents bigint not null default 0,
          add earned_cents bigint not null default 0,
          add constraint completed_is_paid
            check (status <> 'completed' or earned_cents >= promised_cents);

        create table visit (
          id bigserial primary key,
          stop_id bigint not null unique references stop,
          trip_id bigint not null references trip,
          order_id bigint not null references orders,
          courier_id bigint not null references account,
          action text not null,
          arrived_at timestamptz not null,
          left_at timestamptz not null check (left_at >= arrived_at));
        create index visit_by_order on visit (order_id);
        create index visit_by_courier on visit (courier_id, left_at);

        create table line (
          id bigserial primary key,
          courier_id bigint not null references account,
          trip_id bigint not null references trip,
          order_id bigint not null references orders,
          kind text not null,
          cents bigint not null check (cents >= 0),
          created_at timestamptz not null default now(),
          stop_id bigint references stop,
          version bigint,
          waited_seconds bigint);
        create index line_by_courier on line (courier_id, id);
        create index line_by_trip on line (trip_id, id);
        create index line_by_stop on line (stop_id)
        """,
    ),
    rules.line_is_final,
    rules.line_is_kept,
    rules.stop_adds_up,
    // allow_late_tips replaces tip_stands_alone.
    db.step(
      "create_tip",
      """
        create table tip (
          id bigserial primary key,
          order_id bigint not null references orders,
          reference text not null,
          cents bigint not null check (cents > 0),
          status text not null default 'held' check (status in ('held', 'shared', 'refunded')),
          created_at timestamptz not null default now(),
          unique (order_id, reference));

        alter table line
          add tip_id bigint references tip,
          add constraint tip_stands_alone
            check ((kind = 'tip') = (tip_id is not null) and (tip_id is null or stop_id is null));
        create index line_by_tip on line (tip_id)
        """,
    ),
    dropped_rules.tip_adds_up,
    dropped_rules.tip_goes_to_carrier,
    db.step(
      "create_challenge",
      """
        create table challenge (
          id bigserial primary key,
          line_id bigint not null references line,
          courier_id bigint not null references account,
          claimed_cents bigint not null,
          reason text not null,
          created_at timestamptz not null default now(),
          status text not null default 'open',
          awarded_cents bigint,
          note text,
          decided_by bigint references account,
          decided_at timestamptz);
        create unique index one_open_challenge on challenge (line_id) where status = 'open';
        create index challenge_by_courier on challenge (courier_id, id);
        create index challenge_by_status on challenge (status, id);

        alter table line add challenge_id bigint unique references challenge
        """,
    ),
    // allow_recoveries replaces the check on a payment's cents.
    db.step(
      "create_payment",
      """
        create table payment (
          id bigserial primary key,
          courier_id bigint not null references account,
          week date not null,
          cents bigint not null check (cents > 0),
          reference text not null,
          paid_by bigint not null references account,
          created_at timestamptz not null default now(),
          unique (courier_id, reference),
          unique (courier_id, id));

        alter table line
          add payment_id bigint,
          add foreign key (courier_id, payment_id) references payment (courier_id, id);
        create index line_by_payment on line (payment_id, id) where payment_id is not null;
        create index unpaid_line on line (courier_id, id) where payment_id is null
        """,
    ),
    rules.line_is_paid_once,
    rules.payment_adds_up,
    db.step(
      "index_unsettled",
      """
        create index open_stop on stop (trip_id) where status = 'promised';
        create index held_tip on tip (order_id) where status = 'held'
        """,
    ),
    rules.trip_is_final,
    rules.offer_begins_unaccepted,
    rules.offer_is_final,
    rules.offer_is_kept,
    rules.replaced_by_acceptance,
    rules.trip_is_accepted_with_offer,
    rules.promise_precedes_acceptance,
    // Each copy of an id agrees with its source.
    db.step(
      "tie_rows_to_their_trips",
      """
        alter table trip add unique (id, courier_id);
        alter table stop add unique (id, trip_id), add unique (id, trip_id, order_id);
        alter table promise
          add constraint promise_is_of_its_stop
            foreign key (stop_id, trip_id) references stop (id, trip_id);
        alter table visit
          add constraint visit_is_of_its_stop
            foreign key (stop_id, trip_id, order_id) references stop (id, trip_id, order_id),
          add constraint visit_is_by_its_courier
            foreign key (trip_id, courier_id) references trip (id, courier_id)
        """,
    ),
    dropped_rules.visit_is_final,
    rules.visit_is_kept,
    rules.cancellation_is_final,
    rules.stop_begins_unaccepted,
    rules.stop_is_final,
    rules.visit_earns_its_promise,
    rules.acceptance_is_honored,
    rules.stop_is_paid_once,
    rules.agreed_stop_stays_open,
    dropped_rules.outcome_has_its_cause,
    // create_overpayment replaces this with an index that leaves out the lines of corrections.
    db.step(
      "one_wait_for_each_stop",
      "create unique index one_wait_for_each_stop on line (stop_id) where kind = 'waiting'",
    ),
    rules.wait_has_its_line,
    dropped_rules.wait_counts_once,
    rules.tip_is_shared_in_full,
    db_rules.drop("tip_adds_up"),
    // An older build can't read a late_tip line.
    db.step(
      "allow_late_tips",
      """
        alter table line
          drop constraint tip_stands_alone,
          add constraint tip_stands_alone check (
            (kind in ('tip', 'late_tip')) = (tip_id is not null)
              and (tip_id is null or stop_id is null));
        create unique index one_share_for_each_carrier on line (tip_id, courier_id)
          where tip_id is not null;
        drop index line_by_tip
        """,
    ).block_rollback(),
    rules.tip_begins_held,
    rules.tip_is_final,
    rules.tip_is_kept,
    rules.tip_is_held_until_the_end,
    rules.tip_reaches_each_carrier,
    rules.carrier_gets_each_tip,
    rules.equal_share_for_carrier,
    db_rules.drop("tip_goes_to_carrier"),
    rules.line_keeps_its_facts,
    rules.line_begins_due,
    // Each line has one source, whose own rules say what it may pay.
    // The line_has_its_source that's in force is the one in allow_minimum_lines.
    db.step(
      "tie_lines_to_their_sources",
      """
        alter table line
          add constraint line_has_its_source check (
            (kind in ('base', 'cancellation', 'handover', 'waiting')) = (stop_id is not null)
              and (kind = 'adjustment') = (challenge_id is not null)
              and num_nonnulls(stop_id, tip_id, challenge_id) = 1),
          add constraint line_is_of_its_stop
            foreign key (stop_id, trip_id, order_id) references stop (id, trip_id, order_id),
          add constraint line_is_for_its_courier
            foreign key (trip_id, courier_id) references trip (id, courier_id);
        alter table line add unique (courier_id, id);
        drop index line_by_courier;
        alter table challenge
          add constraint challenge_is_of_own_line
            foreign key (courier_id, line_id) references line (courier_id, id),
          add constraint status_follows_award check (
            status = case
              when awarded_cents is null then 'open'
              when awarded_cents = 0 then 'rejected'
              else 'upheld'
            end)
        """,
    ),
    rules.award_has_its_line,
    rules.challenge_is_decided_once,
    rules.challenge_is_kept,
    rules.payment_is_final,
    // It's null for the visits that came before this step.
    db.step(
      "add_visit_reported_at",
      """
        alter table visit add reported_at timestamptz;
        alter table visit alter reported_at set default now()
        """,
    ).ignorable(),
    // The first admin's token is ADMIN_TOKEN, and a stored one would outlast a change to that.
    db.step(
      "first_admin_has_no_stored_token",
      """
        update account set token_hash = null where id = 1;
        alter table account
          add constraint first_admin_has_no_stored_token check (id <> 1 or token_hash is null)
        """,
    ).ignorable(),
    // A statement pages each kind of item by its id.
    db.step(
      "index_unpaid_line_by_id",
      "create index concurrently if not exists unpaid_line_by_id on line (id) where payment_id is null",
    ),
    db.step(
      "index_open_stop_by_id",
      "create index concurrently if not exists open_stop_by_id on stop (id) where status = 'promised'",
    ),
    db.step(
      "index_held_tip_by_id",
      "create index concurrently if not exists held_tip_by_id on tip (id) where status = 'held'",
    ),
    // An older build would take the courier of a late pickup for the one who has the order.
    dropped_rules.outcome_follows_its_cause.block_rollback(),
    db_rules.drop("outcome_has_its_cause"),
    rules.visit_is_dated_near_its_trip,
    // A visit has its latest times. `end_corrected_at` is when its `left_at` last changed, and
    // `position` is set by `ledger.pin_pickups`. An older build would read neither.
    db.step(
      "create_correction",
      """
        alter table visit add end_corrected_at timestamptz, add position bigint;

        create table correction (
          id bigserial primary key,
          stop_id bigint not null references visit (stop_id),
          trip_id bigint not null,
          order_id bigint not null,
          old_arrived_at timestamptz not null,
          old_left_at timestamptz not null,
          arrived_at timestamptz not null,
          left_at timestamptz not null,
          reason text not null,
          corrected_by bigint not null references account,
          created_at timestamptz not null default now(),
          constraint correction_is_of_its_stop
            foreign key (stop_id, trip_id, order_id) references stop (id, trip_id, order_id));
        create index correction_by_stop on correction (stop_id);
        create index correction_by_trip on correction (trip_id, id);
        create index correction_by_order on correction (order_id, created_at)
        """,
    ).block_rollback(),
    rules.correction_is_final,
    rules.correction_is_kept,
    rules.visit_changes_by_correction,
    db_rules.drop("visit_is_final"),
    rules.correction_is_dated_near_its_trip,
    rules.correction_earns_its_promise,
    rules.correction_reaches_its_visit,
    dropped_rules.outcome_fits_its_history,
    db_rules.drop("outcome_follows_its_cause"),
    // An overpayment's `reported_at` is when its visit was first reported, which gives its week.
    db.step(
      "create_overpayment",
      """
        alter table correction add unique (id, stop_id), add unique (id, trip_id, order_id);

        create table overpayment (
          id bigserial primary key,
          correction_id bigint not null unique,
          courier_id bigint not null references account,
          trip_id bigint not null,
          order_id bigint not null,
          cents bigint not null check (cents > 0),
          reported_at timestamptz not null,
          status text not null default 'open',
          recovered_cents bigint not null default 0,
          constraint overpayment_is_of_its_correction
            foreign key (correction_id, trip_id, order_id) references correction (id, trip_id, order_id),
          constraint overpayment_is_for_its_courier
            foreign key (trip_id, courier_id) references trip (id, courier_id));
        create index overpayment_by_courier on overpayment (courier_id, id);
        create index overpayment_by_status on overpayment (status, id);

        alter table line
          add correction_id bigint,
          add constraint line_is_of_its_correction
            foreign key (correction_id, stop_id) references correction (id, stop_id),
          add constraint correction_pays_waiting check (correction_id is null or kind = 'waiting');
        create unique index one_line_for_each_correction on line (correction_id)
          where correction_id is not null;
        drop index one_wait_for_each_stop;
        create unique index one_wait_for_each_stop on line (stop_id)
          where kind = 'waiting' and correction_id is null
        """,
    ),
    rules.line_keeps_its_correction,
    rules.overpayment_is_kept,
    rules.rise_comes_with_its_correction,
    rules.fall_comes_with_its_correction,
    rules.reported_wait_counts_once,
    db_rules.drop("wait_counts_once"),
    db.step(
      "add_overpayment_decisions",
      """
        alter table overpayment
          add approval_note text,
          add approved_by bigint references account,
          add approved_at timestamptz,
          add waiver_note text,
          add waived_by bigint references account,
          add waived_at timestamptz,
          add constraint status_follows_decisions check (
            status = case
              when waived_by is not null then 'waived'
              when approved_by is null then 'open'
              when recovered_cents < cents then 'approved'
              else 'recovered'
            end)
        """,
    ),
    rules.overpayment_is_decided_once,
    // An older build can't read a recovery line.
    // allow_minimum_lines replaces line_has_its_source.
    db.step(
      "allow_recoveries",
      """
        alter table overpayment
          add unique (id, trip_id, order_id),
          add constraint recovered_at_most_once check (recovered_cents between 0 and cents);

        alter table line
          add overpayment_id bigint,
          add constraint line_is_of_its_overpayment
            foreign key (overpayment_id, trip_id, order_id) references overpayment (id, trip_id, order_id),
          drop constraint line_cents_check,
          add constraint line_cents_check check ((cents < 0) = (kind = 'recovery')),
          drop constraint line_has_its_source,
          add constraint line_has_its_source check (
            (kind in ('base', 'cancellation', 'handover', 'waiting')) = (stop_id is not null)
              and (kind = 'adjustment') = (challenge_id is not null)
              and (kind = 'recovery') = (overpayment_id is not null)
              and num_nonnulls(stop_id, tip_id, challenge_id, overpayment_id) = 1);
        create index line_by_overpayment on line (overpayment_id) where overpayment_id is not null;

        alter table payment
          drop constraint payment_cents_check,
          add constraint payment_cents_check check (cents >= 0)
        """,
    ).block_rollback(),
    rules.line_keeps_its_overpayment,
    rules.recovery_follows_approval,
    rules.overpayment_adds_up,
    rules.recovery_comes_from_waiting,
    db.step("add_trip_minimum", "alter table trip add minimum_cents bigint not null default 0"),
    rules.trip_keeps_its_minimum,
    // A minimum line's source is its trip. An older build can't read one, and wouldn't write one.
    db.step(
      "allow_minimum_lines",
      """
        alter table line
          drop constraint line_has_its_source,
          add constraint line_has_its_source check (
            (kind in ('base', 'cancellation', 'handover', 'waiting')) = (stop_id is not null)
              and (kind = 'adjustment') = (challenge_id is not null)
              and (kind = 'recovery') = (overpayment_id is not null)
              and num_nonnulls(stop_id, tip_id, challenge_id, overpayment_id)
                = case when kind = 'minimum' then 0 else 1 end);
        create unique index one_minimum_for_each_trip on line (trip_id) where kind = 'minimum'
        """,
    ).block_rollback(),
    rules.finished_trip_has_its_minimum,
    rules.minimum_is_what_was_lacking,
    // An older build would put a late pickup that ties with the delivering trip's after it.
    rules.outcome_fits_its_journey.block_rollback(),
    db_rules.drop("outcome_fits_its_history"),
    // The trip's newest version when the visit was reported. Their times can't say which came first
    // if the two raced. It's null for the visits that came before this step.
    db.step("add_visit_newest_version", "alter table visit add newest_version bigint"),
    rules.visit_keeps_its_version,
    rules.award_is_within_its_claim,
  ]
}
