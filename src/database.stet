// The tables. `stet test` checks every statement in the program against them.
import server/db
import server/db_rules
import server/idempotency_sql

pub type Migrations {}

// At startup the server runs any of these that it hasn't run before. To change a table, add a step
// at the end, and never edit one that has run.
pub Migrations is db.Schema {
  steps = [
    db.app_id("0de63f489bae5da8"),
    idempotency_sql.create_table,
    db.step(
      "create_account",
      """
        create table account (
          id bigserial primary key,
          name text not null,
          role text not null,
          token_hash bytea unique);
        insert into account (name, role) values ('admin', 'admin')
        """,
    ),
    db.step(
      "create_orders",
      """
        create table orders (
          id bigserial primary key,
          reference text not null unique,
          canceled_at timestamptz)
        """,
    ),
    // A stop belongs to a trip, and a promise is what one version of its offer says about a stop.
    db.step(
      "create_trip",
      """
        create table trip (
          id bigserial primary key,
          courier_id bigint not null references account,
          wait_cents_per_minute bigint not null,
          lost_stop_percent bigint not null,
          accepted_at timestamptz);
        create index trip_by_courier on trip (courier_id, id);

        create table offer (
          trip_id bigint not null references trip,
          version bigint not null,
          offered_at timestamptz not null default now(),
          accepted_at timestamptz,
          replaced_at timestamptz,
          primary key (trip_id, version));

        create table stop (
          id bigserial primary key,
          trip_id bigint not null references trip,
          order_id bigint not null references orders,
          kind text not null,
          unique (trip_id, order_id, kind));
        create index stop_by_order on stop (order_id);

        create table promise (
          trip_id bigint not null,
          version bigint not null,
          position bigint not null,
          stop_id bigint not null references stop,
          place text not null,
          cents bigint not null check (cents >= 0),
          primary key (trip_id, version, position),
          unique (stop_id, version),
          foreign key (trip_id, version) references offer)
        """,
    ),
    db_rules.on_update("promise_is_final", "promise", "false"),
    db_rules.on_delete("promise_is_kept", "promise", "false"),
    // A visit is what happened at a stop. The stop's new columns are a `settlement.Settlement`.
    db.step(
      "create_visit_and_line",
      """
        alter table stop
          add status text not null default 'not_accepted',
          add version bigint,
          add promised_cents bigint not null default 0,
          add earned_cents bigint not null default 0,
          add constraint completed_is_paid
            check (status <> 'completed' or earned_cents >= promised_cents);

        create table visit (
          id bigserial primary key,
          stop_id bigint not null unique references stop,
          trip_id bigint not null references trip,
          order_id bigint not null references orders,
          courier_id bigint not null references account,
          action text not null,
          arrived_at timestamptz not null,
          left_at timestamptz not null check (left_at >= arrived_at));
        create index visit_by_order on visit (order_id);
        create index visit_by_courier on visit (courier_id, left_at);

        create table line (
          id bigserial primary key,
          courier_id bigint not null references account,
          trip_id bigint not null references trip,
          order_id bigint not null references orders,
          kind text not null,
          cents bigint not null check (cents >= 0),
          created_at timestamptz not null default now(),
          stop_id bigint references stop,
          version bigint,
          waited_seconds bigint);
        create index line_by_courier on line (courier_id, id);
        create index line_by_trip on line (trip_id, id);
        create index line_by_stop on line (stop_id)
        """,
    ),
    db_rules.on_update(
      "line_is_final",
      "line",
      "(new.courier_id, new.kind, new.cents) = (old.courier_id, old.kind, old.cents)",
    ),
    db_rules.on_delete("line_is_kept", "line", "false"),
    db_rules.always(
      "stop_adds_up",
      "stop",
      """
        earned_cents = (
          select coalesce(sum(cents), 0) from line where stop_id = stop.id and line.kind <> 'waiting')
        """,
    ),
    db.step(
      "create_tip",
      """
        create table tip (
          id bigserial primary key,
          order_id bigint not null references orders,
          reference text not null,
          cents bigint not null check (cents > 0),
          status text not null default 'held' check (status in ('held', 'shared', 'refunded')),
          created_at timestamptz not null default now(),
          unique (order_id, reference));

        alter table line
          add tip_id bigint references tip,
          add constraint tip_stands_alone
            check ((kind = 'tip') = (tip_id is not null) and (tip_id is null or stop_id is null));
        create index line_by_tip on line (tip_id)
        """,
    ),
    db_rules.always(
      "tip_adds_up",
      "tip",
      """
        (case when status = 'shared' then cents else 0 end)
          = (select coalesce(sum(line.cents), 0) from line where tip_id = tip.id)
        """,
    ),
    db_rules.on_insert(
      "tip_goes_to_carrier",
      "line",
      """
        new.tip_id is null or exists (
          select 1 from tip join visit on visit.order_id = tip.order_id
          where tip.id = new.tip_id and visit.courier_id = new.courier_id
            and visit.action = 'picked_up')
        """,
    ),
    db.step(
      "create_challenge",
      """
        create table challenge (
          id bigserial primary key,
          line_id bigint not null references line,
          courier_id bigint not null references account,
          claimed_cents bigint not null,
          reason text not null,
          created_at timestamptz not null default now(),
          status text not null default 'open',
          awarded_cents bigint,
          note text,
          decided_by bigint references account,
          decided_at timestamptz);
        create unique index one_open_challenge on challenge (line_id) where status = 'open';
        create index challenge_by_courier on challenge (courier_id, id);
        create index challenge_by_status on challenge (status, id);

        alter table line add challenge_id bigint unique references challenge
        """,
    ),
    db.step(
      "create_payment",
      """
        create table payment (
          id bigserial primary key,
          courier_id bigint not null references account,
          week date not null,
          cents bigint not null check (cents > 0),
          reference text not null,
          paid_by bigint not null references account,
          created_at timestamptz not null default now(),
          unique (courier_id, reference),
          unique (courier_id, id));

        alter table line
          add payment_id bigint,
          add foreign key (courier_id, payment_id) references payment (courier_id, id);
        create index line_by_payment on line (payment_id, id) where payment_id is not null;
        create index unpaid_line on line (courier_id, id) where payment_id is null
        """,
    ),
    db_rules.on_update("line_is_paid_once", "line", "old.payment_id is null"),
    db_rules.always(
      "payment_adds_up",
      "payment",
      "cents = (select coalesce(sum(line.cents), 0) from line where payment_id = payment.id)",
    ),
    db.step(
      "index_unsettled",
      """
        create index open_stop on stop (trip_id) where status = 'promised';
        create index held_tip on tip (order_id) where status = 'held'
        """,
    ),
    // What was offered and accepted, and when, can't be rewritten.
    db_rules.on_update(
      "trip_is_final",
      "trip",
      """
        (new.courier_id, new.wait_cents_per_minute, new.lost_stop_percent)
          = (old.courier_id, old.wait_cents_per_minute, old.lost_stop_percent)
        """,
    ),
    db_rules.on_insert("offer_begins_unaccepted", "offer", "new.accepted_at is null"),
    db_rules.on_update(
      "offer_is_final",
      "offer",
      """
        (new.trip_id, new.version, new.offered_at) = (old.trip_id, old.version, old.offered_at)
          and (new.accepted_at is not distinct from old.accepted_at
            or (old.accepted_at is null and old.replaced_at is null and new.accepted_at = now()))
          and (old.replaced_at is null or new.replaced_at = old.replaced_at)
        """,
    ),
    db_rules.on_delete("offer_is_kept", "offer", "false"),
    db_rules.always(
      "replaced_by_acceptance",
      "offer",
      """
        replaced_at is not distinct from (
          select later.accepted_at from offer later
          where later.trip_id = offer.trip_id and later.version > offer.version
            and later.accepted_at is not null and offer.accepted_at is not null
          order by later.version limit 1)
        """,
    ),
    db_rules.always(
      "trip_is_accepted_with_offer",
      "trip",
      """
        accepted_at is not distinct from (
          select offer.accepted_at from offer
          where offer.trip_id = trip.id and offer.accepted_at is not null
          order by offer.version limit 1)
        """,
    ),
    db_rules.on_insert(
      "promise_precedes_acceptance",
      "promise",
      """
        exists (
          select 1 from offer
          where offer.trip_id = new.trip_id and offer.version = new.version
            and offer.accepted_at is null)
        """,
    ),
  ]
}
