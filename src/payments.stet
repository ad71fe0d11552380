// Payroll records that it has paid a courier, which settles their lines. No money moves here.
import error
import json { Json }
import sql { Row }
import time { Date }
import server/db { Page, Tx }
import server/http { Created }
import server/row
import server/verbs { Verbs }
import ./access { PayViewer, Payroll }
import ./ledger
import ./recovery { Owed, Unpaid }
import ./values { Added, Label, Paging, Week }

pub fn add_routes(edit router: http.Router<Text>) {
  router.change("POST /payments", pay)
  router.read("GET /payments", list_payments)
}

// `reference` names the transfer, so that it can't be recorded twice. `cents` is what payroll saw
// in the statement, so that a line that has come since isn't settled unseen.
data NewPayment is Json { courier_id: Int, week: Week, cents: Int, reference: Label }

fn unpaid_lines(payroll: Payroll, edit tx: Tx, courier_id: Int, week: Week) -> List<Unpaid> {
  tx.all<Unpaid>("""
    select id, kind, cents from {payroll.lines()}
    where courier_id = {courier_id} and payment_id is null and created_at < {values.end_of(week)}
    """)
}

fn approved_overpayments(payroll: Payroll, edit tx: Tx, courier_id: Int, week: Week) -> List<Owed> {
  tx.all<Owed>("""
    select id, cents - recovered_cents as cents from {payroll.overpayments()}
    where courier_id = {courier_id} and status = 'approved' and reported_at < {values.end_of(week)}
    order by id
    """)
}

// Settles all of the courier's lines up to the end of that week, including earlier weeks', less
// what it can recover of their overpayments.
fn pay(payroll: Payroll, edit tx: Tx, new: NewPayment) -> Created<Added> {
  access.lock_courier(edit tx, new.courier_id)
  if tx.one<Int>("""
    select id from {payroll.payments()}
    where courier_id = {new.courier_id} and reference = {new.reference}
    """)
      is not none {
    fail error.conflict("That payment has been recorded already.", code: "duplicate")
  }

  lines = unpaid_lines(payroll, edit tx, new.courier_id, new.week)
  earned = lines.sum(line => line.cents)
  if earned == 0 { fail error.conflict("Nothing is due.", code: "nothing_due") }

  owed = approved_overpayments(payroll, edit tx, new.courier_id, new.week)
  recovered = recovery.amounts(lines, owed)
  due = earned - recovered.sum()
  if due != new.cents {
    fail error.conflict("That isn't what is due.", code: "wrong_amount")
  }

  payment = row.required(tx.execute_one<Added>("""
    insert into {payroll.payments()} (courier_id, week, cents, reference, paid_by)
    values ({new.courier_id}, {new.week}, {due}, {new.reference}, {payroll.id}) returning id
    """))
  line_ids = lines.map(line => line.id)
  tx.execute("update {payroll.lines()} set payment_id = {payment.id} where id = any({line_ids})")
  if due < earned {
    for i, cents in recovered {
      if cents > 0 { ledger.recover(edit tx, owed[i].id, cents) }
    }

    // Every earlier recovery is in a payment already, so these are the ones just written.
    tx.execute("""
      update {payroll.lines()} set payment_id = {payment.id}
      where courier_id = {new.courier_id} and kind = 'recovery' and payment_id is null
      """)
  }

  Created(payment)
}

data Payment is Json, Row {
  id: Int,
  courier_id: Int,
  week: Date,
  cents: Int,
  reference: Text,
  paid_by: Int,
  created_at: Moment,
}

data Filter is http.Query { courier_id: Int? = none }

fn list_payments(viewer: PayViewer, filter: Filter, paging: Paging) -> Page<Payment> {
  var rows = viewer.payments()
  if filter.courier_id is some(id) { rows = rows.where("courier_id = {id}") }
  db.page<Payment>(rows, "id", paging.page())
}
