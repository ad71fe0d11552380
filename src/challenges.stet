// A courier challenges one of their lines, and payroll decides. The line itself stays as it is, and
// is paid as usual, so a challenge can never cost the courier anything.
import error
import json { Json }
import sql { Row }
import server/db { Page, Tx }
import server/http { Created }
import server/verbs { Verbs }
import ./access { Courier, PayViewer, Payroll }
import ./ledger
import ./values { Added, Cents, Explanation, Paging, PositiveCents }

pub fn add_routes(edit router: http.Router<Text>) {
  router.change("POST /lines/:id/challenges", challenge)
  router.read("GET /challenges", list_challenges)
  router.query("GET /challenges/:id", show_challenge)
  router.change("POST /challenges/:id/decision", decide)
}

// `claimed_cents` is what the courier asks for on top of the line.
data NewChallenge is Json { claimed_cents: PositiveCents, reason: Explanation }

fn challenge(courier: Courier, edit tx: Tx, id: Int, new: NewChallenge) -> Created<Added> {
  _ = error.found(tx.find<Added>(courier.lines(), id))
  added = tx.execute_one<Added>("""
    insert into {courier.challenges()} (line_id, courier_id, claimed_cents, reason)
    values ({id}, {courier.id}, {new.claimed_cents}, {new.reason})
    on conflict (line_id) where status = 'open' do nothing returning id
    """)
  Created(added else fail error.conflict("That line has an open challenge.", code: "duplicate"))
}

type Status = open | upheld | rejected
Status is Json
Status is Row

data Challenge is Json, Row {
  id: Int,
  line_id: Int,
  courier_id: Int,
  claimed_cents: Int,
  reason: Text,
  created_at: Moment,
  status: Status,
  awarded_cents: Int?,
  note: Text?,
  decided_by: Int?,
  decided_at: Moment?,
}

data Filter is http.Query { status: Status? = none }

fn list_challenges(viewer: PayViewer, filter: Filter, paging: Paging) -> Page<Challenge> {
  var rows = viewer.challenges()
  if filter.status is some(status) { rows = rows.where("status = {status}") }
  db.page<Challenge>(rows, "id", paging.page())
}

fn show_challenge(viewer: PayViewer, edit tx: Tx, id: Int) -> Challenge {
  error.found(tx.find<Challenge>(viewer.challenges(), id))
}

// An award of nothing rejects the challenge.
data Decision is Json { awarded_cents: Cents, note: Explanation }

fn decide(payroll: Payroll, edit tx: Tx, id: Int, decision: Decision) {
  found = error.found(tx.find_for_update<Challenge>(payroll.challenges(), id))
  if found.status is not :open {
    fail error.conflict("That challenge has been decided.", code: "decided")
  }

  if decision.awarded_cents > found.claimed_cents {
    fail error.conflict("That's more than the courier claimed.", code: "over_claim")
  }

  status: Status = if decision.awarded_cents > 0 { :upheld } else { :rejected }
  tx.must_change("""
    update {payroll.challenges()}
    set status = {status}, awarded_cents = {decision.awarded_cents}, note = {decision.note},
      decided_by = {payroll.id}, decided_at = now()
    where id = {id}
    """)
  if status is :upheld {
    ledger.award(edit tx, id, found.line_id, decision.awarded_cents)
  }
}
