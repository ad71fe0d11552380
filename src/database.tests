// No route makes these writes, so this sends them to the database itself.
import error
import keys
import sql
import server/db { Tx }
import server/scenarios
import server/test_db
import ./access
import ./scene { add_person, dropoff, new_company, pickup, with_server }

with scenarios
with Keys, KeyChecks = scene.test_keys()

// Returns why the database refused the change.
fn refusal(change: fn(edit Tx) fails error.Error) -> Text {
  db.transaction(tx => change(edit tx)) catch e {
    return if e.cause is :constraint(name) { name } else { "{e}" }
  }

  "none"
}

// Expects the database to refuse these statements, as one transaction, by the rule with that name.
fn expect_refused(rule: Str, statements: [Sql]) {
  with db.Pool = db.new_pool(), db.Db = test_db.of_scene() {
    why = refusal(tx => {
      for statement in statements { tx.execute(db.unchecked(statement)) }
    })

    expect why.trim_prefix("it broke the rule ") == rule
  }
}

test "the database refuses a write that would break a rule" {
  with_server(() => {
    (company, ann) = (new_company(), add_person("ann", "courier"))
    order = company.add_order("soup")
    company.deliver(company.start(ann, [pickup(order, 300), dropoff(order, 500)]), order)
    _ = company.pay(ann, "2027-03-01", 800)
    _ = company.tip(order, "a", 70)
    bo = add_person("bo", "courier")

    lines = access.lines_for_ledger()
    with db.Pool = db.new_pool(), db.Db = test_db.of_scene() {
      expect refusal(tx => tx.execute("update promise set cents = 1")).contains("promise_is_final")
      expect refusal(tx => tx.execute("delete from promise")).contains("promise_is_kept")
      expect refusal(tx => tx.execute("update stop set earned_cents = 1"))
        .contains("completed_is_paid")
      expect refusal(tx => tx.execute("update stop set earned_cents = 999"))
        .contains("stop_adds_up")
      expect refusal(tx => tx.execute("update tip set cents = 71")).contains("tip_adds_up")
      expect refusal(tx => tx.execute("update {lines} set payment_id = null where kind = 'base'"))
        .contains("line_is_paid_once")
      expect refusal(tx => tx.execute("update {lines} set payment_id = 1 where kind = 'tip'"))
        .contains("payment_adds_up")
      expect refusal(tx => tx.execute("delete from {lines} where kind = 'tip'"))
        .contains("line_is_kept")
      expect refusal(tx => tx.execute("""
        insert into {lines} (courier_id, trip_id, order_id, kind, cents, tip_id)
        values ({bo.id}, 1, {order}, 'tip', 0, 1)
        """))
        .contains("tip_goes_to_carrier")
      expect refusal(tx => tx.execute("""
        insert into {lines} (courier_id, trip_id, order_id, kind, cents)
        values ({ann.id}, 1, {order}, 'adjustment', -70)
        """))
        .contains("line_cents_check")
    }
  })
}

test "what a courier accepted, and when, can't be rewritten" {
  with_server(() => {
    (company, ann) = (new_company(), add_person("ann", "courier"))
    order = company.add_order("soup")
    trip = company.start(ann, [pickup(order, 300), dropoff(order, 500)])
    company.agree(trip, [pickup(order, 400)])
    _ = company.revise(trip, [])

    expect_refused("trip_is_final", ["update trip set lost_stop_percent = 0"])
    expect_refused("trip_is_final", ["update trip set wait_cents_per_minute = 0"])
    expect_refused("trip_is_final", ["update trip set courier_id = 1"])
    expect_refused("trip_is_accepted_with_offer", ["update trip set accepted_at = null"])
    expect_refused("offer_is_final", ["update offer set accepted_at = null where version = 2"])
    expect_refused("offer_is_final", ["update offer set accepted_at = now() where version = 2"])
    expect_refused("offer_is_final", [
      "update offer set replaced_at = accepted_at where version = 1",
    ])
    expect_refused("offer_is_kept", ["delete from offer where version = 3"])
    expect_refused("offer_begins_unaccepted", ["insert into offer values (1, 4, now(), now())"])
    expect_refused("promise_precedes_acceptance", [
      "insert into promise values (1, 2, 1, 2, 'Elm Street', 0)",
    ])

    // A version is replaced when a later one is accepted, and at no other time.
    expect_refused("replaced_by_acceptance", [
      "update offer set replaced_at = now() where version = 2",
    ])
    expect_refused("replaced_by_acceptance", [
      "update offer set accepted_at = now() where version = 3",
    ])
    expect_refused("offer_is_final", [
      "update offer set replaced_at = accepted_at where version = 2",
      "update offer set accepted_at = (select max(accepted_at) from offer) where version = 3",
    ])
  })
}
