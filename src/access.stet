// Who is calling, and which rows they may reach. A statement can't name a table that's declared
// here, and has to take its rows from one of these functions.

import error
import json { Json }
import keys
import sql { Row }
import server/auth
import server/db { Tx }
import server/http { SignedIn }
import server/tables
import server/verbs { NoDatabase }

// ## Callers

// Roles aren't ranked. Those who promise money can't pay it, and the admin can do neither.
pub type Role = courier | dispatch | payroll | admin
pub Role is Json
pub Role is Row

// The first migration adds this account.
pub const admin_id = 1

data TokenOwner is Row { id: Int, role: Role }

// The admin's token is a setting. Every other is stored, as its hash.
pub fn sign_in(request: http.SignInRequest, admin_token: keys.Key) -> auth.SignIn<Text> {
  proof = auth.verify_key("ADMIN_TOKEN", request.bearer(), admin_token) catch e {
    return auth.key_unavailable(e)
  }

  if proof is not none {
    return auth.by_proof_lookup(proof, _ => :found("{admin_id}", Int(Role.admin)))
  }

  auth.by_hash(request.bearer(), hash => {
    owner = Accounts.whole().find_by_token<TokenOwner>("token_hash", hash) else return :unknown
    :found("{owner.id}", Int(owner.role))
  })
}

// Returns the id of the caller's account, or fails with 403 unless they have one of these roles.
fn admit_roles(by: SignedIn<Text>, allowed: [Role]) -> Int {
  if not allowed.any(role => Int(role) == by.role) { fail error.forbidden() }
  by.id.to_int() else panic("sign_in only gives numbers as ids")
}

pub check Admin {}

pub Admin is verbs.Caller<Text> {
  checks = ["not courier", "not dispatch", "not payroll"]
  fn admit(take by: SignedIn<Text>, _given: (), edit _tx: NoDatabase) -> Admin {
    _ = admit_roles(by, [:admin])
    Admin {}
  }
}

pub check Courier { pub readonly id: Int }

pub Courier is verbs.Caller<Text> {
  checks = ["not dispatch", "not payroll", "not admin"]
  fn admit(take by: SignedIn<Text>, _given: (), edit _tx: NoDatabase) -> Courier {
    Courier { id: admit_roles(by, [:courier]) }
  }
}

pub check Dispatch { pub readonly id: Int }

pub Dispatch is verbs.Caller<Text> {
  checks = ["not courier", "not payroll", "not admin"]
  fn admit(take by: SignedIn<Text>, _given: (), edit _tx: NoDatabase) -> Dispatch {
    Dispatch { id: admit_roles(by, [:dispatch]) }
  }
}

pub check Payroll { pub readonly id: Int }

pub Payroll is verbs.Caller<Text> {
  checks = ["not courier", "not dispatch", "not admin"]
  fn admit(take by: SignedIn<Text>, _given: (), edit _tx: NoDatabase) -> Payroll {
    Payroll { id: admit_roles(by, [:payroll]) }
  }
}

// Someone who looks at trips: a courier at their own, or dispatch or payroll at everyone's.
pub check Viewer { only_courier: Int? }

pub Viewer is verbs.Caller<Text> {
  checks = ["not admin"]
  fn admit(take by: SignedIn<Text>, _given: (), edit _tx: NoDatabase) -> Viewer {
    id = admit_roles(by, [:courier, :dispatch, :payroll])
    Viewer { only_courier: if by.role == Int(Role.courier) { id } else { none } }
  }
}

// Someone who looks at pay: a courier at their own, or payroll at everyone's.
pub check PayViewer { only_courier: Int? }

pub PayViewer is verbs.Caller<Text> {
  checks = ["not dispatch", "not admin"]
  fn admit(take by: SignedIn<Text>, _given: (), edit _tx: NoDatabase) -> PayViewer {
    id = admit_roles(by, [:courier, :payroll])
    PayViewer { only_courier: if by.role == Int(Role.courier) { id } else { none } }
  }
}

// ## Tables
// The tables below a trip, such as its offers and stops, aren't declared. A handler first finds the
// trip among the caller's, and then reads them by its id.

pub type Accounts {}

Accounts is tables.Shared {
  name = "account"
  fixed = ["role"]
}

pub fn Admin.accounts(self) -> sql.Writable<Accounts, sql.Everyone> { Accounts.rows() }

pub fn Payroll.accounts(self) -> sql.Rows<Accounts> { Accounts.rows().read_only() }

pub fn is_courier(edit tx: Tx, id: Int) -> Bool {
  tx.one<Role>("select role from {Accounts.rows()} where id = {id}") is some(:courier)
}

// Makes changes to one courier's minimums, waits and payments take turns.
pub fn lock_courier(edit tx: Tx, id: Int) {
  _ = tx.one<Int>("select id from {Accounts.rows()} where id = {id} for no key update")
}

// Takes the same lock for each of these couriers, in order of id.
pub fn lock_couriers(edit tx: Tx, ids: [Int]) {
  _ = tx.all<Int>(
    "select id from {Accounts.rows()} where id = any({ids}) order by id for no key update"
  )
}

pub type Trips {}

Trips is tables.Shared {
  name = "trip"
  fixed = ["courier_id"]
}

pub fn Dispatch.trips(self) -> sql.Writable<Trips, sql.Everyone> { Trips.rows() }

pub fn Payroll.trips(self) -> sql.Rows<Trips> { Trips.rows().read_only() }

pub fn Courier.trips(self) -> sql.Writable<Trips, sql.Everyone> {
  Trips.rows().where("courier_id = {@id}")
}

pub fn Viewer.trips(self) -> sql.Rows<Trips> {
  id = @only_courier else return Trips.rows().read_only()
  Trips.rows().where("courier_id = {id}").read_only()
}

pub type Lines {}

Lines is tables.Shared {
  name = "line"
  fixed = ["courier_id", "kind", "cents"]
}

pub fn Payroll.lines(self) -> sql.Writable<Lines, sql.Everyone> { Lines.rows() }

pub fn PayViewer.lines(self) -> sql.Rows<Lines> {
  id = @only_courier else return Lines.rows().read_only()
  Lines.rows().where("courier_id = {id}").read_only()
}

pub fn Courier.lines(self) -> sql.Rows<Lines> {
  Lines.rows().where("courier_id = {@id}").read_only()
}

pub type Challenges {}

Challenges is tables.Shared {
  name = "challenge"
  fixed = ["line_id", "courier_id"]
}

pub fn Payroll.challenges(self) -> sql.Writable<Challenges, sql.Everyone> { Challenges.rows() }

pub fn Courier.challenges(self) -> sql.Writable<Challenges, sql.Everyone> {
  Challenges.rows().restrict_to("courier_id = {@id}")
}

pub fn PayViewer.challenges(self) -> sql.Rows<Challenges> {
  id = @only_courier else return Challenges.rows().read_only()
  Challenges.rows().where("courier_id = {id}").read_only()
}

pub type Payments {}
Payments is tables.Shared { name = "payment" }

pub fn Payroll.payments(self) -> sql.Writable<Payments, sql.Everyone> { Payments.rows() }

pub fn PayViewer.payments(self) -> sql.Rows<Payments> {
  id = @only_courier else return Payments.rows().read_only()
  Payments.rows().where("courier_id = {id}").read_only()
}

pub type Overpayments {}

Overpayments is tables.Shared {
  name = "overpayment"
  fixed = ["courier_id", "cents"]
}

pub fn Payroll.overpayments(self) -> sql.Writable<Overpayments, sql.Everyone> {
  Overpayments.rows()
}

pub fn PayViewer.overpayments(self) -> sql.Rows<Overpayments> {
  id = @only_courier else return Overpayments.rows().read_only()
  Overpayments.rows().where("courier_id = {id}").read_only()
}

// Everyone's, with no caller. package.stet lets only the ledger call these.
pub fn trips_for_ledger() -> sql.Rows<Trips> { Trips.rows().read_only() }
pub fn lines_for_ledger() -> sql.Writable<Lines, sql.Everyone> { Lines.rows() }
pub fn overpayments_for_ledger() -> sql.Writable<Overpayments, sql.Everyone> { Overpayments.rows() }
