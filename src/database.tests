// No route makes these writes, so this sends them to the database itself.
import keys
import sql
import server/db
import server/scenarios
import server/test_db
import ./scene { Person, Trip, add_person, dropoff, new_company, pickup, route, with_server }

with scenarios
with Keys, KeyChecks = scene.test_keys()

// Sends these statements as one transaction, and returns the rule or constraint that refused it.
fn refusal_of(statements: [Sql]) -> Text? {
  with db.Pool = db.new_pool(), db.Db = test_db.of_scene() {
    db.transaction(tx => {
      for statement in statements { tx.execute(db.unchecked(statement)) }
    }) catch e {
      why = match e.cause {
        :constraint(name) | :foreign_key(name) | :duplicate(name) => name
        else => "{e}"
      }

      return copy why.trim_prefix("it broke the rule ")
    }
  }

  none
}

fn expect_refused(rule: Str, statements: [Sql]) { expect refusal_of(statements) == some(rule) }

// The write is committed, so what follows in the scene sees it.
fn expect_allowed(statements: [Sql]) { expect refusal_of(statements) is none }

test "the database refuses a write that would break a rule" {
  with_server(() => {
    (company, ann) = (new_company(), add_person("ann", "courier"))
    order = company.add_order("soup")
    company.deliver(company.start(ann, route([order])), order)
    _ = company.pay(ann, "2027-03-01", 800)
    _ = company.tip(order, "a", 70)
    bo = add_person("bo", "courier")
    bos_trip = company.offer(bo, [pickup(order, 300)])

    expect_refused("promise_is_final", ["update promise set cents = 1"])
    expect_refused("promise_is_kept", ["delete from promise"])
    expect_refused("completed_is_paid", ["update stop set earned_cents = 1"])
    expect_refused("stop_adds_up", ["update stop set earned_cents = 999"])
    expect_refused("tip_is_shared_in_full", ["update tip set cents = 71"])
    expect_refused("line_is_paid_once", ["update line set payment_id = null where kind = 'base'"])
    expect_refused("payment_adds_up", ["update line set payment_id = 1 where kind = 'tip'"])
    expect_refused("line_is_kept", ["delete from line where kind = 'tip'"])
    expect_refused("equal_share_for_carrier", [tip_line(bos_trip, 1, "tip", 0)])
    expect_refused("line_cents_check", [adjustment_line(ann, -70, none)])
  })
}

test "what a courier accepted, and when, can't be rewritten" {
  with_server(() => {
    (company, ann) = (new_company(), add_person("ann", "courier"))
    order = company.add_order("soup")
    trip = company.start(ann, route([order]))
    company.agree(trip, [pickup(order, 400)])
    _ = company.revise(trip, [])

    expect_refused("trip_is_final", ["update trip set lost_stop_percent = 0"])
    expect_refused("trip_is_final", ["update trip set wait_cents_per_minute = 0"])
    expect_refused("trip_is_final", ["update trip set courier_id = 1"])
    expect_refused("trip_keeps_its_minimum", ["update trip set minimum_cents = 1"])
    expect_refused("trip_is_accepted_with_offer", ["update trip set accepted_at = null"])
    expect_refused("offer_is_final", ["update offer set accepted_at = null where version = 2"])
    expect_refused("offer_is_final", ["update offer set accepted_at = now() where version = 2"])
    expect_refused("offer_is_final", [
      "update offer set replaced_at = accepted_at where version = 1",
    ])
    expect_refused("offer_is_kept", ["delete from offer where version = 3"])
    expect_refused("offer_begins_unaccepted", ["insert into offer values (1, 4, now(), now())"])
    expect_refused("promise_precedes_acceptance", [
      "insert into promise values (1, 2, 1, 2, 'Elm Street', 0)",
    ])

    // A version is replaced when a later one is accepted, and at no other time.
    expect_refused("replaced_by_acceptance", [
      "update offer set replaced_at = now() where version = 2",
    ])
    expect_refused("replaced_by_acceptance", [
      "update offer set accepted_at = now() where version = 3",
    ])
    expect_refused("offer_is_final", [
      "update offer set replaced_at = accepted_at where version = 2",
      "update offer set accepted_at = (select max(accepted_at) from offer) where version = 3",
    ])
  })
}

test "a completed stop is held to its promise, and its visit can't be rewritten" {
  with_server(() => {
    (company, ann) = (new_company(), add_person("ann", "courier"))
    order = company.add_order("soup")
    trip = company.start(ann, route([order]))
    _ = company.report(trip, order, "picked_up")
    _ = company.revise(trip, [pickup(order, 350), dropoff(order, 0)])
    _ = company.cancel(company.add_order("pie"))

    expect_refused("visit_changes_by_correction", ["update visit set left_at = now()"])
    expect_refused("visit_is_kept", ["delete from visit"])
    expect_refused("cancellation_is_final", ["update orders set canceled_at = null where id = 2"])
    expect_refused("stop_is_final", ["update stop set order_id = 2 where id = 2"])
    expect_refused("stop_is_final", ["update stop set status = 'promised' where id = 1"])
    expect_refused("stop_begins_unaccepted", [
      "insert into stop values (9, 1, 2, 'pickup', 'canceled')",
    ])
    expect_refused("promise_is_of_its_stop", [
      "insert into trip values (9, {ann.id}, 0, 0)",
      "insert into offer values (9, 9)",
      "insert into promise values (9, 9, 0, 1, 'Noodle Bar', 0)",
    ])
    expect_refused("visit_is_of_its_stop", [
      "insert into visit values (9, 2, 1, 2, {ann.id}, 'dropped_off', now(), now())",
    ])
    expect_refused("visit_is_by_its_courier", [
      "insert into visit values (9, 2, 1, 1, 1, 'dropped_off', now(), now())",
    ])

    expect_refused("visit_is_dated_near_its_trip", [
      "insert into visit values (9, 2, 1, 1, {ann.id}, 'dropped_off', {Clock.now() - 25h}, now())",
      "update stop set status = 'completed', earned_cents = 500 where id = 2",
      """
        insert into line (courier_id, trip_id, order_id, kind, cents, stop_id)
        values ({ann.id}, 1, 1, 'base', 500, 2)
        """,
    ])

    // The drop-off is matched to a cut that Ann never accepted.
    expect_refused("visit_earns_its_promise", [
      "insert into visit values (9, 2, 1, 1, {ann.id}, 'dropped_off', now(), now())",
      "update stop set status = 'completed', version = 2, promised_cents = 0 where id = 2",
    ])

    // She accepts a raise, and the pickup isn't topped up.
    expect_refused("acceptance_is_honored", [
      "update offer set replaced_at = now() where version = 1",
      "update offer set accepted_at = now() where version = 2",
      "update stop set promised_cents = 0 where id = 2",
    ])

    expect_refused("stop_is_paid_once", [
      "update stop set earned_cents = 600 where id = 1",
      """
        insert into line (courier_id, trip_id, order_id, kind, cents, stop_id)
        values ({ann.id}, 1, 1, 'base', 300, 1)
        """,
    ])
  })
}

test "an open stop can't leave the statement until it has an outcome" {
  with_server(() => {
    (company, ann) = (new_company(), add_person("ann", "courier"))
    order = company.add_order("soup")
    _ = company.report(company.start(ann, route([order])), order, "picked_up")

    expect_refused("agreed_stop_stays_open", ["update stop set promised_cents = 1 where id = 2"])
    _ = company.offer(ann, [pickup(order, 300)])
    expect_refused("acceptance_is_honored", [
      "update offer set accepted_at = now() where trip_id = 2",
      "update trip set accepted_at = now() where id = 2",
    ])

    for (status, rule) in [
      ("removed", "agreed_stop_stays_open"),
      ("not_accepted", "agreed_stop_stays_open"),
      ("canceled", "outcome_fits_its_journey"),
      ("handed_over", "outcome_fits_its_journey"),
      ("reassigned", "outcome_fits_its_journey"),
      ("completed", "outcome_fits_its_journey"),
    ] {
      expect_refused(rule, ["update stop set status = {status}, promised_cents = 0 where id = 2"])
    }
  })
}

test "the courier who has an order hasn't handed it to one who is reported late" {
  with_server(() => {
    company = new_company()
    order = company.add_order("soup")
    trips = company.start_each(["ann", "bo"], order)
    _ = company.report(trips[0], order, "picked_up")
    earlier = Clock.now() - 1m
    expect company.pick_up_at(trips[1], order, earlier).status() == 201
    if each(false, true) {
      expect company.correct(trips[0], 0, earlier, earlier).status() == 201
    }

    expect_refused("outcome_fits_its_journey", [
      "update stop set status = 'handed_over' where id = 2",
    ])

    // Nor is a courier who never carried it taken to have handed it to the one who delivered it.
    _ = company.report(trips[0], order, "dropped_off")
    absent = company.start_each(["cy"], order)[0]
    expect_refused("outcome_fits_its_journey", [
      "update stop set status = 'handed_over' where trip_id = {absent.id}",
    ])
  })
}

// Records that the first visit's times are changing to this moment.
fn correction_to(at: Moment) -> Sql {
  """
    insert into correction (stop_id, trip_id, order_id, old_arrived_at, old_left_at, arrived_at,
      left_at, reason, corrected_by)
    select stop_id, trip_id, order_id, arrived_at, left_at, {at}, {at}, 'Typo.', 2 from visit
    where id = 1
    """
}

fn move_visit_to(at: Moment) -> Sql {
  "update visit set arrived_at = {at}, left_at = {at}, end_corrected_at = now() where id = 1"
}

test "a visit only changes as a correction says, and that's held to a report's rules" {
  with_server(() => {
    (company, ann) = (new_company(), add_person("ann", "courier"))
    order = company.add_order("soup")
    trip = company.start(ann, [pickup(order, 300)])
    before_the_cut = Clock.now()
    company.agree(trip, [pickup(order, 100)])
    at = Clock.now() - 1ms
    _ = company.report(trip, order, "picked_up")

    expect_refused("correction_reaches_its_visit", [correction_to(at)])
    expect_refused("visit_changes_by_correction", [move_visit_to(at)])
    expect_refused("visit_changes_by_correction", ["update visit set position = 1"])
    expect_refused("correction_earns_its_promise", [
      correction_to(before_the_cut),
      move_visit_to(before_the_cut),
    ])
    changes: List<Sql> = [
      "update visit set action = 'turned_away'",
      "update visit set reported_at = null",
      "update visit set end_corrected_at = null",
    ]
    for change in changes {
      expect_refused("visit_changes_by_correction", [correction_to(at), move_visit_to(at), change])
    }

    expect_refused("visit_keeps_its_version", [
      correction_to(at),
      move_visit_to(at),
      "update visit set newest_version = 3",
    ])
    expect_allowed([correction_to(at), move_visit_to(at)])
    expect_refused("correction_is_final", ["update correction set reason = ''"])
    expect_refused("correction_is_kept", ["delete from correction"])

    _ = company.correct(trip, 0, before_the_cut, before_the_cut)
    expect_refused("correction_is_dated_near_its_trip", [
      correction_to(at - 25h),
      move_visit_to(at - 25h),
    ])
  })
}

fn waiting_line(courier: Person, stop_id: Int, seconds: Int, cents: Int) -> Sql {
  """
    insert into line (courier_id, trip_id, order_id, kind, cents, stop_id, waited_seconds)
    select {courier.id}, trip_id, order_id, 'waiting', {cents}, id, {seconds} from stop
    where id = {stop_id}
    """
}

test "a wait has one line, for just what it adds to the courier's other waits" {
  with_server(() => {
    (company, ann) = (new_company(), add_person("ann", "courier"))
    (soup, pie) = (company.add_order("soup"), company.add_order("pie"))
    trip = company.start(ann, [pickup(soup, 0), pickup(pie, 0)])
    now = Clock.now()
    _ = company.report_at(trip, soup, "picked_up", now - 10m, now)

    expect_refused("one_wait_for_each_stop", [waiting_line(ann, 1, 600, 200)])
    expect_refused("reported_wait_counts_once", [waiting_line(ann, 2, 0, 0)])

    // The second order's wait began five minutes before the first's.
    visit: Sql = """
      insert into visit values (9, 2, 1, {pie}, {ann.id}, 'picked_up', {now - 15m}, {now - 1m})
      """
    complete: Sql = "update stop set status = 'completed' where id = 2"
    expect_refused("wait_has_its_line", [copy visit, copy complete])
    for (seconds, cents) in [(840, 280), (300, 101), (300, 99), (301, 100), (0, 0)] {
      line = waiting_line(ann, 2, seconds, cents)
      expect_refused("reported_wait_counts_once", [copy visit, copy complete, line])
    }

    expect_allowed([visit, complete, waiting_line(ann, 2, 300, 100)])
  })
}

fn rise_of(correction_id: Int, kind: Str) -> Sql {
  """
    insert into line (courier_id, trip_id, order_id, kind, cents, stop_id, correction_id)
    select courier_id, trip_id, order_id, {kind}, 5, stop_id, {correction_id} from visit where id = 1
    """
}

fn fall_of(correction_id: Int) -> Sql {
  """
    insert into overpayment (correction_id, courier_id, trip_id, order_id, cents, reported_at)
    select {correction_id}, courier_id, trip_id, order_id, 5, reported_at from visit
    where id = 1
    """
}

test "a correction has one waiting line or one overpayment, written as it's made" {
  with_server(() => {
    (company, ann) = (new_company(), add_person("ann", "courier"))
    now = Clock.now()
    trip = company.wait_for(ann, "soup", now, now)
    for arrived in [now - 10m, now - 5m] { _ = company.correct(trip, 0, arrived, now) }

    expect_refused("reported_wait_counts_once", [waiting_line(ann, 1, 300, 100)])
    expect_refused("one_line_for_each_correction", [rise_of(1, "waiting")])
    expect_refused("correction_pays_waiting", [rise_of(2, "base")])
    expect_refused("rise_comes_with_its_correction", [rise_of(2, "waiting")])
    expect_refused("fall_comes_with_its_correction", [fall_of(1)])
    expect_refused("overpayment_correction_id_key", [fall_of(2)])
    expect_refused("overpayment_is_kept", ["delete from overpayment"])
    expect_refused("line_keeps_its_correction", ["update line set correction_id = 2 where id = 2"])
    expect_refused("rise_comes_with_its_correction", [
      correction_to(now - 1m),
      move_visit_to(now - 1m),
      rise_of(3, "waiting"),
      fall_of(3),
    ])
  })
}

test "an overpayment keeps its amount, its week and its decisions" {
  with_server(() => {
    (company, ann) = (new_company(), add_person("ann", "courier"))
    now = Clock.now()
    _ = company.correct(company.wait_for(ann, "soup", now - 10m, now), 0, now, now)
    expect_refused("status_follows_decisions", ["update overpayment set status = 'approved'"])
    expect_refused("overpayment_is_decided_once", ["update overpayment set cents = 999"])
    expect_refused("overpayment_is_decided_once", ["update overpayment set reported_at = now()"])

    _ = company.decide_overpayment(1, "approved")
    expect_refused("overpayment_is_decided_once", ["update overpayment set approval_note = ''"])
    _ = company.decide_overpayment(1, "waived")
    expect_refused("overpayment_is_decided_once", [
      "update overpayment set status = 'approved', waived_by = null",
    ])
  })
}

// Pays Ann's 500 cents of lines, less a recovery of the first overpayment.
fn payment_recovering(courier: Person, cents: Int) -> List<Sql> {
  [
    "update overpayment set recovered_cents = {cents} where id = 1",
    """
      insert into line (courier_id, trip_id, order_id, kind, cents, overpayment_id)
      values ({courier.id}, 1, 1, 'recovery', {-cents}, 1)
      """,
    "insert into payment values (9, {courier.id}, '2027-03-01', {500 - cents}, 'second', 3)",
    "update line set payment_id = 9 where payment_id is null",
  ]
}

test "a recovery needs an approval, is in a payment, and only comes out of its waiting" {
  with_server(() => {
    (company, ann) = (new_company(), add_person("ann", "courier"))
    now = Clock.now()
    trip = company.wait_for(ann, "soup", now - 20m, now)
    _ = company.pay(ann, "2027-03-01", 700)
    _ = company.correct(trip, 0, now, now)
    expect_refused("recovery_comes_from_waiting", [
      "insert into payment values (9, {ann.id}, '2027-03-01', 0, 'empty', 3)",
    ])

    _ = company.wait_for(ann, "pie", now - 10m, now)
    expect_refused("recovery_follows_approval", payment_recovering(ann, 200))
    _ = company.decide_overpayment(1, "approved")
    expect_refused("recovery_comes_from_waiting", payment_recovering(ann, 201))
    expect_refused("recovered_at_most_once", payment_recovering(ann, 401))
    expect_refused("line_cents_check", payment_recovering(ann, 0))
    for (from, to) in [(0, 1), (0, 2), (1, 4)] {
      expect_refused("overpayment_adds_up", payment_recovering(ann, 200)[from..to])
    }

    expect_allowed(payment_recovering(ann, 200))
  })
}

fn tip_line(trip: Trip, tip_id: Int, kind: Str, cents: Int) -> Sql {
  """
    insert into line (courier_id, trip_id, order_id, kind, cents, tip_id)
    select {trip.courier.id}, {trip.id}, order_id, {kind}, {cents}, id from tip where id = {tip_id}
    """
}

test "a tip can't be kept from any of its carriers, or shared unequally" {
  with_server(() => {
    company = new_company()
    order = company.add_order("soup")
    trips = ["ann", "bo", "cy"].map(name => {
      company.start(add_person(name, "courier"), [pickup(order, 0)])
    })

    _ = company.tip(order, "a", 100)
    _ = company.report(trips[0], order, "picked_up")
    _ = company.hand_over(order, trips[0], trips[1])

    expect_refused("tip_is_kept", ["delete from tip"])
    expect_refused("tip_is_final", ["update tip set cents = 1"])
    expect_refused("tip_begins_held", ["insert into tip values (9, 1, 'b', 5, 'refunded')"])
    expect_refused("equal_share_for_carrier", [tip_line(trips[0], 1, "late_tip", 50)])

    cancel: Sql = "update orders set canceled_at = now()"
    share: Sql = "update tip set status = 'shared'"
    (half, other_half) = (tip_line(trips[0], 1, "tip", 50), tip_line(trips[1], 1, "tip", 50))
    expect_refused("tip_is_held_until_the_end", [cancel])
    expect_refused("tip_is_held_until_the_end", [share, half, other_half])
    expect_refused("tip_reaches_each_carrier", [cancel, "update tip set status = 'refunded'"])
    expect_refused("one_share_for_each_carrier", [cancel, share, half, half])
    expect_refused("equal_share_for_carrier", [
      cancel,
      share,
      tip_line(trips[0], 1, "tip", 51),
      tip_line(trips[1], 1, "tip", 49),
    ])
    expect_allowed([cancel, share, half, other_half])

    expect_refused("tip_is_final", [share])
    expect_refused("equal_share_for_carrier", [tip_line(trips[2], 1, "late_tip", 50)])
    expect_refused("carrier_gets_each_tip", [
      "insert into visit values (9, 3, 3, 1, {trips[2].courier.id}, 'picked_up', now(), now())",
      "update stop set status = 'completed' where id = 3",
    ])
  })
}

fn adjustment_line(courier: Person, cents: Int, challenge_id: Int?) -> Sql {
  """
    insert into line (courier_id, trip_id, order_id, kind, cents, challenge_id)
    values ({courier.id}, 1, 1, 'adjustment', {cents}, {challenge_id})
    """
}

test "an adjustment is just the award of an upheld challenge, which is decided once" {
  with_server(() => {
    (company, ann, bo) = (new_company(), add_person("ann", "courier"), add_person("bo", "courier"))
    order = company.add_order("soup")
    company.deliver(company.start(ann, route([order])), order)
    _ = company.decide(ann.challenge(1, 40).int_at("id"), 0)
    open = ann.challenge(1, 40).int_at("id")

    uphold: Sql = "update challenge set status = 'upheld', awarded_cents = 30 where id = {open}"
    expect_refused("line_has_its_source", [adjustment_line(ann, 30, none)])
    expect_refused("award_has_its_line", [adjustment_line(ann, 30, open)])
    expect_refused("award_has_its_line", [uphold])
    expect_refused("award_has_its_line", [uphold, adjustment_line(ann, 40, open)])
    expect_refused("line_is_for_its_courier", [uphold, adjustment_line(bo, 30, open)])
    expect_refused("award_is_within_its_claim", [
      "update challenge set status = 'upheld', awarded_cents = 41 where id = {open}",
      adjustment_line(ann, 41, open),
    ])
    expect_refused("status_follows_award", ["update challenge set status = 'rejected'"])
    expect_refused("challenge_is_kept", ["delete from challenge"])
    expect_refused("challenge_is_decided_once", ["update challenge set note = '' where id = 1"])
    expect_refused("challenge_is_decided_once", [
      "update challenge set claimed_cents = 1 where id = {open}",
    ])
    expect_refused("challenge_is_of_own_line", [
      "insert into challenge values (9, 2, {bo.id}, 40, 'Mine.')",
    ])
    expect_allowed([uphold, adjustment_line(ann, 30, open)])
  })
}

fn minimum_line(trip: Trip, cents: Int) -> Sql {
  """
    insert into line (courier_id, trip_id, order_id, kind, cents)
    values ({trip.courier.id}, {trip.id}, 1, 'minimum', {cents})
    """
}

test "a trip is topped up as it's finished, once, and by just what it lacks" {
  with_server(() => {
    (company, ann) = (new_company(), add_person("ann", "courier"))
    order = company.add_order("soup")
    trip = company.start(ann, route([order]), minimum: 1000)
    _ = company.report(trip, order, "picked_up")
    expect_refused("minimum_is_what_was_lacking", [minimum_line(trip, 700)])

    finish: List<Sql> = [
      "update orders set canceled_at = now()",
      "update stop set status = 'canceled' where id = 2",
    ]
    expect_refused("finished_trip_has_its_minimum", finish)
    for cents in [699, 701] {
      expect_refused("minimum_is_what_was_lacking", finish + [minimum_line(trip, cents)])
    }

    expect_allowed(finish + [minimum_line(trip, 700)])
    expect_refused("one_minimum_for_each_trip", [minimum_line(trip, 700)])

    // This one has no open stop, and has earned nothing. It first has no visit, and then enough.
    bos = company.start(add_person("bo", "courier"), [pickup(order, 300)], minimum: 300)
    expect_refused("minimum_is_what_was_lacking", [minimum_line(bos, 300)])
    _ = company.report(bos, order, "turned_away")
    expect_refused("minimum_is_what_was_lacking", [minimum_line(bos, 0)])
  })
}

test "a line keeps its date, its trip and its order, and a payment is final" {
  with_server(() => {
    (company, ann) = (new_company(), add_person("ann", "courier"))
    (soup, pie) = (company.add_order("soup"), company.add_order("pie"))
    company.deliver(company.start(ann, route([soup])), soup)
    other = company.start(ann, [pickup(pie, 100)])
    _ = company.pay(ann, "2027-03-01", 800)
    _ = company.tip(soup, "a", 70)

    next_week = Clock.now() + 24h * 7
    expect_refused("line_keeps_its_facts", [
      "update line set created_at = {next_week} where id = 3",
    ])
    expect_refused("line_keeps_its_facts", ["update line set trip_id = {other.id} where id = 3"])
    expect_refused("line_keeps_its_facts", ["update line set order_id = {pie} where id = 3"])
    expect_refused("line_is_final", ["update line set cents = 0 where id = 3"])
    expect_refused("payment_is_final", ["update payment set reference = 'another'"])
    expect_refused("line_begins_due", [
      """
        insert into line (courier_id, trip_id, order_id, kind, cents, stop_id, created_at)
        values ({ann.id}, 1, {soup}, 'base', 0, 1, {next_week})
        """,
    ])
    expect_refused("line_is_of_its_stop", [
      """
        insert into line (courier_id, trip_id, order_id, kind, cents, stop_id)
        values ({ann.id}, {other.id}, {soup}, 'base', 0, 1)
        """,
    ])
  })
}

test "the first admin can't be given a token beside ADMIN_TOKEN" {
  with_server(() => {
    expect_refused("first_admin_has_no_stored_token", ["update account set token_hash = 'a'"])
  })
}
