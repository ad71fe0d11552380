// Helpers for scenes, which run the real server beside an empty database, on a simulated network
// and clock. The clock starts on Monday 2027-03-01, just after 09:00 UTC.
import json { Json }
import keys { FakeKeys }
import sql
import time
import server/db { Schema }
import server/scenarios { Reply, TestClient, as_user, wait }
import server/test_db
import ./database
import ./main as server

const admin_token: Str = "the admin's token for tests"

// The test database accepts any client, so its password is empty.
pub fn test_keys() -> FakeKeys {
  FakeKeys.with_keys([("DATABASE_URL", "".bytes), ("ADMIN_TOKEN", admin_token.bytes)])
}

pub fn with_server(scene: fn()) { test_db.run(server.main, database.Migrations.steps, scene) }

pub fn with_token(name: Str, token: Str) -> TestClient {
  as_user(name).with_header("authorization", "Bearer {token}")
}

pub fn admin() -> TestClient { with_token("admin", admin_token) }

pub data Person { id: Int, client: TestClient }

fn sign_in(name: Str, id: Int) -> Person {
  Person { id, client: with_token(name, admin().post("/accounts/{id}/token", "").text_at("token")) }
}

pub fn add_person(name: Str, role: Str) -> Person {
  body = json.object().put("name", name).put("role", role).finish()
  sign_in(name, admin().post("/accounts", body).int_at("id"))
}

pub data Company { dispatch: TestClient, payroll: TestClient }

pub fn new_company() -> Company {
  Company {
    dispatch: add_person("dispatch", "dispatch").client,
    payroll: add_person("payroll", "payroll").client,
  }
}

// How many migrations the first build had. The next is add_visit_reported_at.
const first_build_steps = 58

// Runs a scene on rows that the first build stored, which the server then migrates. They're Ann's,
// whose account is 2. The database's rules are off while they're loaded.
pub fn with_first_build_rows(rows: Sql, scene: fn(Company, Person)) {
  inserts: List<Sql> = [
    """
      alter table trip disable trigger user; alter table offer disable trigger user;
      alter table promise disable trigger user; alter table stop disable trigger user;
      alter table visit disable trigger user; alter table line disable trigger user;
      insert into account (name, role) values ('ann', 'courier')
      """,
    copy rows,
    """
      alter table trip enable trigger user; alter table offer enable trigger user;
      alter table promise enable trigger user; alter table stop enable trigger user;
      alter table visit enable trigger user; alter table line enable trigger user
      """,
  ]
  steps = database.Migrations.steps[..first_build_steps]
  test_db.run(server.main, steps, inserts: inserts, () => scene(new_company(), sign_in("ann", 2)))
}

pub fn Company.add_order(self, reference: Str) -> Int {
  @dispatch.post("/orders", json.object().put("reference", reference).finish()).int_at("id")
}

pub fn Company.cancel(self, order_id: Int) -> Reply {
  @dispatch.post("/orders/{order_id}/cancel", "")
}

pub fn Company.tip(self, order_id: Int, reference: Str, cents: Int) -> Reply {
  body = json.object().put("reference", reference).put("cents", cents).finish()
  @dispatch.post("/orders/{order_id}/tips", body)
}

pub data Stop is Json { order_id: Int, kind: Text, place: Text, cents: Int }

pub fn pickup(order_id: Int, cents: Int) -> Stop {
  Stop { order_id, kind: "pickup", place: "Noodle Bar", cents }
}

pub fn dropoff(order_id: Int, cents: Int) -> Stop {
  Stop { order_id, kind: "dropoff", place: "12 Elm Street", cents }
}

// The usual route: a pickup of 300 and a drop-off of 500 for each order.
pub fn route(orders: [Int]) -> List<Stop> {
  orders.flat_map(order => [pickup(order, 300), dropoff(order, 500)])
}

pub data Trip { id: Int, courier: Person }

pub fn Company.try_offer(
  self,
  courier_id: Int,
  take stops: List<Stop>,
  rate: Int = 20,
  percent: Int = 50,
  minimum: Int? = none,
) -> Reply {
  var body = json.object()
    .put("courier_id", courier_id)
    .put("wait_cents_per_minute", rate)
    .put("lost_stop_percent", percent)
    .put("stops", stops)
  if minimum is some(cents) { body = body.put("minimum_cents", cents) }
  @dispatch.post("/trips", body.finish())
}

pub fn Company.offer(self, courier: Person, take stops: List<Stop>, minimum: Int? = none) -> Trip {
  Trip { id: @try_offer(courier.id, stops, minimum: minimum).int_at("id"), courier }
}

pub fn Company.revise(self, trip: Trip, take stops: List<Stop>) -> Reply {
  @dispatch.post("/trips/{trip.id}/offers", json.object().put("stops", stops).finish())
}

pub fn Trip.accept(self, version: Int) -> Reply {
  @courier.client.post("/trips/{@id}/offers/{version}/accept", "")
}

pub fn Trip.get(self, path: Str = "") -> Reply { @courier.client.get("/trips/{@id}{path}") }

pub fn Trip.offered_at(self, version: Int) -> Moment {
  time.parse(@get("/offers/{version}").text_at("offered_at")) else panic("a bad time")
}

// Offers a trip, which the courier accepts.
pub fn Company.start(self, courier: Person, take stops: List<Stop>, minimum: Int? = none) -> Trip {
  trip = @offer(courier, stops, minimum)
  expect trip.accept(1).status() == 204
  wait(1s)
  trip
}

// Revises a trip, and has the courier accept that, with a second to spare on each side.
pub fn Company.agree(self, trip: Trip, take stops: List<Stop>) {
  wait(1s)
  expect trip.accept(@revise(trip, stops).int_at("version")).status() == 204
  wait(1s)
}

pub data Visit is Json {
  order_id: Int,
  action: Text,
  from_trip_id: Int? = none,
  arrived_at: Moment,
  left_at: Moment,
}

pub fn Company.send(self, trip: Trip, visit: Visit) -> Reply {
  @dispatch.post("/trips/{trip.id}/visits", json.encode(visit))
}

pub fn Company.report_at(
  self,
  trip: Trip,
  order_id: Int,
  action: Str,
  arrived_at: Moment,
  left_at: Moment,
) -> Reply {
  @send(trip, Visit { order_id, action, arrived_at, left_at })
}

// Reports a visit that has just happened, and took no time.
pub fn Company.report(self, trip: Trip, order_id: Int, action: Str) -> Reply {
  now = Clock.now()
  @report_at(trip, order_id, action, now, now)
}

// Reports a pickup that took no time.
pub fn Company.pick_up_at(
  self,
  trip: Trip,
  order_id: Int,
  at: Moment,
  from_trip_id: Int? = none,
) -> Reply {
  @send(trip, Visit { order_id, action: "picked_up", from_trip_id, arrived_at: at, left_at: at })
}

pub fn Company.hand_over(self, order_id: Int, giver: Trip, taker: Trip) -> Reply {
  @pick_up_at(taker, order_id, Clock.now(), giver.id)
}

pub fn Company.correct_stop(
  self,
  trip_id: Int,
  stop_id: Int,
  arrived_at: Moment,
  left_at: Moment,
) -> Reply {
  body = json.object()
    .put("stop_id", stop_id)
    .put("arrived_at", arrived_at)
    .put("left_at", left_at)
    .put("reason", "It was mistyped.")
  @dispatch.post("/trips/{trip_id}/corrections", body.finish())
}

// `stop` is a position among the trip's stops.
pub fn Company.correct(self, trip: Trip, stop: Int, arrived_at: Moment, left_at: Moment) -> Reply {
  @correct_stop(trip.id, trip.get().int_at("stops.{stop}.id"), arrived_at, left_at)
}

// Gives each of these new couriers an accepted trip, with the usual route.
pub fn Company.start_each(self, names: [Str], order_id: Int) -> List<Trip> {
  names.map(name => @start(add_person(name, "courier"), route([order_id])))
}

pub fn Company.deliver(self, trip: Trip, order_id: Int) {
  expect @report(trip, order_id, "picked_up").status() == 201
  expect @report(trip, order_id, "dropped_off").status() == 201
}

// Starts a trip for a new order, with the usual route, and reports its pickup.
pub fn Company.wait_for(
  self,
  courier: Person,
  reference: Str,
  arrived_at: Moment,
  left_at: Moment,
  rate: Int = 20,
) -> Trip {
  order = @add_order(reference)
  id = @try_offer(courier.id, route([order]), rate).int_at("id")
  trip = Trip { id, courier }
  expect trip.accept(1).status() == 204
  expect @report_at(trip, order, "picked_up", arrived_at, left_at).status() == 201
  trip
}

data Amount is Json { kind: Text = "", status: Text = "", cents: Int, recovered_cents: Int = 0 }
data Amounts is Json { items: List<Amount> }

fn Person.list(self, path: Str) -> List<Amount> {
  json.decode<Amounts>(@client.get("{path}?limit=100").body).items
}

// Describes each by its status and how much has been recovered, as in "approved 200 of 1000".
pub fn Person.overpayments(self) -> Text {
  @list("/overpayments").map(one => "{one.status} {one.recovered_cents} of {one.cents}").join(", ")
}

// The courier's waiting lines, less all of their overpayments.
pub fn Person.net_waiting_cents(self) -> Int {
  @list("/lines").filter(line => line.kind == "waiting").sum(line => line.cents)
    - @list("/overpayments").sum(overpayment => overpayment.cents)
}

// Describes each of a list's `items` by its kind and cents, as in "base 300, tip 50".
pub fn amounts(reply: Reply) -> Text {
  List
    .filled_by(reply.int_at("items.size"), i => {
      "{reply.text_at("items.{i}.kind")} {reply.int_at("items.{i}.cents")}"
    })
    .join(", ")
}

pub fn Trip.lines(self) -> Text { amounts(@courier.client.get("/lines?trip_id={@id}")) }

pub fn Trip.statuses(self) -> Text {
  shown = @get()
  List
    .filled_by(shown.int_at("stops.size"), i => shown.text_at("stops.{i}.settlement.status"))
    .join(", ")
}

pub fn Person.challenge(self, line_id: Int, cents: Int) -> Reply {
  body = json.object().put("claimed_cents", cents).put("reason", "It was further than that.")
  @client.post("/lines/{line_id}/challenges", body.finish())
}

pub fn Company.decide(self, challenge_id: Int, cents: Int) -> Reply {
  body = json.object().put("awarded_cents", cents).put("note", "Checked on the map.")
  @payroll.post("/challenges/{challenge_id}/decision", body.finish())
}

pub fn Company.decide_overpayment(self, id: Int, status: Str) -> Reply {
  body = json.object().put("status", status).put("note", "It's {status}.")
  @payroll.post("/overpayments/{id}/decision", body.finish())
}

pub fn Company.statement_items(self, week: Str = "2027-03-01") -> Text {
  amounts(@payroll.get("/statements/{week}/items"))
}

pub fn Company.pay(
  self,
  courier: Person,
  week: Str,
  cents: Int,
  reference: Str = "transfer",
) -> Reply {
  body = json.object()
    .put("courier_id", courier.id)
    .put("week", week)
    .put("cents", cents)
    .put("reference", reference)
  @payroll.post("/payments", body.finish())
}
