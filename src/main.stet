// Courier offers and earnings: compares the trips that couriers accepted with what happened, and
// settles them line by line. Any number of copies can share the database.
//
// What must never happen, and what stops it. NOTES.md has these rules in a courier's words, and
// rules.stet has what the database refuses.
// - Someone acts outside their role. Each handler takes a caller that only access.stet can make.
// - A change that the courier never accepted reduces a completed stop's pay. `settlement.settle`
//   claims that it doesn't. The database refuses to alter a promise or an acceptance, and refuses a
//   completed stop that has earned less than it's owed.
// - A typo is paid after it was withdrawn, or is offered after the visit was reported and paid
//   unaccepted. `settlement.settle` claims that neither happens.
// - A courier who handed an order over gets nothing for it, since they accepted afterward.
//   `settlement.settle` claims that they get their share whenever they accept.
// - Earnings are taken back, or a stop is paid twice. The database refuses a second visit to a
//   stop, an altered line, a negative one that isn't a recovery, and a stop whose lines don't add
//   up or pass its best offer.
// - An acceptance gives a courier a second open promise for a stop. `ledger.settle_trip` refuses
//   it, under the order's lock.
// - A visit is paid though it's dated over a day before its trip. The database refuses it.
// - A correction reorders an order's carriers. `Journey.keeps_its_place` claims that it only allows
//   times that fit, and `ledger.pin_pickups` settles ties.
// - A visit's times change with no record. The database only lets a correction change them.
// - A wait is paid twice. `waiting.extra` claims that it only pays what a wait adds to the others,
//   and the database works each wait out again.
// - Corrections leave waiting pay above or below what the latest times are worth. `waiting.total`
//   claims to price waits as their reports are, and `ledger.reprice_waiting` writes the difference.
// - A finished trip pays less than its minimum, or is topped up twice or by too much.
//   `minimum.top_up` claims that it gives just what's lacking, once. The database refuses to finish
//   a trip that's short with no line, and refuses a second line or one of another amount.
// - A cent of a tip goes astray. `tip_shares.divide` claims that none does. The database refuses
//   shares that don't add up, miss a carrier or go to someone else, and a tip that's held too long.
// - A carrier who is reported after the delivery is refused, though their pickup ended no later
//   than the delivering trip's. `journey.late_carrier_is_never_shut_out` claims that it has a
//   place.
// - A tip offsets promised pay. `settlement.settle` and `minimum.top_up` aren't told of tips, and
//   the database doesn't count them toward a stop or a minimum.
// - A line is paid twice. The database refuses to move it to another payment, and refuses a payment
//   that isn't the sum of its lines.
// - An overpayment is recovered without approval, or twice. The database only lets an approved
//   one's `recovered_cents` rise, up to its amount, and ties that to its lines.
// - A recovery comes out of pay for stops, minimums, tips or awards. `recovery.amounts` claims that
//   it doesn't, and the database refuses a payment that recovers more than its waiting lines.
// - An award is lost, paid twice or above its claim. The database ties each to one adjustment line,
//   and refuses more than was claimed.
// - An unsettled promise is missing from a statement. Statements are read from the rows each time,
//   with no earliest date, and include what's left of an open trip's minimum. The database refuses
//   to close a stop with no cause, to redate a line, or to delete a line, a tip or a challenge.
// - Two writes act on the same stale rows. The claims below say that each takes its lock first.

import cores
import keys
import settings
import system
import server/config
import server/db { Db }
import server/http
import ./access
import ./accounts
import ./challenges
import ./corrections
import ./database
import ./ledger
import ./lines
import ./offers
import ./orders
import ./overpayments
import ./payments
import ./statements
import ./tips
import ./trips
import ./visits

// Transactions are read committed, so each of these has to follow its lock, in the same
// transaction. That holds for routes that are added later too.
claim before ledger.facts_of(_, _, journey) inside db.change {
  last ledger.lock_order(_, _) returned locked and locked == journey
}

claim before ledger.settle_stop(_, stop, facts) inside db.change {
  last ledger.facts_of(_, stop, _) returned found and found == facts
}

claim before ledger.share_tips(_, order_id, journey) inside db.change {
  last ledger.lock_order(_, order_id) returned locked and locked == journey
}

claim before ledger.pin_pickups(_, order_id, journey) inside db.change {
  last ledger.lock_order(_, order_id) returned locked and locked == journey
}

claim before ledger.pay_minimum(_, courier_id, _, _) inside db.change {
  any access.lock_couriers(_, ids) returned _ { ids.has(courier_id) }
}

claim before ledger.overlapping_pickups(_, visit) inside db.change {
  access.lock_courier(_, visit.courier_id) returned _
}

claim before ledger.cents_added_by(_, visit) inside db.change {
  access.lock_courier(_, visit.courier_id) returned _
}

claim before payments.unpaid_lines(_, _, courier_id, _) inside db.change {
  access.lock_courier(_, courier_id) returned _
}

claim before payments.approved_overpayments(_, _, courier_id, _) inside db.change {
  access.lock_courier(_, courier_id) returned _
}

claim before overpayments.status_of(_, _, courier_id, _) inside db.change {
  access.lock_courier(_, courier_id) returned _
}

claim before ledger.settle_trip(_, trip_id) inside db.change {
  offers.lock_trip(_, _, trip_id) returned _
}

fn add_routes(edit router: http.Router<Text>) {
  accounts.add_routes(edit router)
  offers.add_routes(edit router)
  orders.add_routes(edit router)
  lines.add_routes(edit router)
  visits.add_routes(edit router)
  corrections.add_routes(edit router)
  trips.add_routes(edit router)
  tips.add_routes(edit router)
  challenges.add_routes(edit router)
  overpayments.add_routes(edit router)
  payments.add_routes(edit router)
  statements.add_routes(edit router)
  router.health("/healthz", () => true)
}

// HOSTS lists the names that the server answers to, and DATABASE_URL names the database.
pub fn main() {
  system.private_file_modes()  // so that this machine's other users can't read what it saves
  host = settings.host("HOST") else "127.0.0.1"
  port = settings.port("PORT") else 8080
  admin_token = Keys.get("ADMIN_TOKEN") else fail config.invalid("ADMIN_TOKEN", "it isn't set")
  if not keys.has_min_size(admin_token, 16) {
    fail config.invalid("ADMIN_TOKEN", "it's under 16 bytes, so it could be guessed")
  }

  http_config = http.Config { max_body: 262_144 }

  // Check the settings first, since a migration can't be undone.
  http_config.validate(host)

  // Serializable transactions conflicted over unrelated trips, and gave 503s in a rush. So each
  // write locks what it reads first, in the order that ledger.stet gives.
  var opened = db.open_from_settings(db.all_read_committed())
  opened.migrate<database.Migrations>()

  // Up to four cores serve requests. They share what's created above, and the database's
  // connections.
  cores.each(config.core_count(port), _ => {
    with Db = opened {
      http.serve(
        host,
        port,
        http_config,
        request => access.sign_in(request, admin_token),
        http.json_errors,
        add_routes,
      )
    }
  })
}
