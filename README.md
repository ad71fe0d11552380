# Courier Offers and Earnings

An HTTP service on Postgres that compares the trips couriers accepted with what really happened, and settles them line by line.

Dispatch offers a trip, with pay for each pickup and drop-off, and may revise it. The courier accepts versions of it. Dispatch then reports visits, handovers, cancellations and tips, and each writes lines of pay. A trip may promise a minimum, and is topped up to that when it's finished. Waiting, awards and tips are paid on top. Dispatch can correct a visit's times, which tops pay up or opens an overpayment of waiting. Couriers challenge lines. Payroll decides challenges and overpayments, reads the weekly statement and records payments. No money moves here. NOTES.md has the rules that were decided where SPEC.md is silent.

## Running it
Build it with `stet release`. It needs Postgres 14 or later, and creates its own tables. It listens on 127.0.0.1:8080, unless you set HOST or PORT.

    export ADMIN_TOKEN=$(openssl rand -hex 16)
    DATABASE_URL=postgres://localhost/couriers out/main &

To upgrade from a build whose statements have no `open_minimum`, stop that build first. It won't start again once the new one has migrated.

This delivers one order on a new database, with curl, jq and GNU date:

```sh
call() { curl -s "127.0.0.1:8080$2" -H "Authorization: Bearer $1" ${3:+--json "$3"}; }
account() {
  id=$(call $ADMIN_TOKEN /accounts "{\"name\": \"$1\", \"role\": \"$2\"}" | jq .id)
  call $ADMIN_TOKEN /accounts/$id/token {} | jq -r .token
}
at() { date -u -d "$1" +%FT%TZ; }
ann=$(account Ann courier); dispatch=$(account Dee dispatch); payroll=$(account Pat payroll)

call $dispatch /orders '{"reference": "A-1001"}'
call $dispatch /trips '{"courier_id": 2, "wait_cents_per_minute": 20, "lost_stop_percent": 50, "stops": [
  {"order_id": 1, "kind": "pickup", "place": "Noodle Bar", "cents": 300},
  {"order_id": 1, "kind": "dropoff", "place": "12 Elm Street", "cents": 500}]}'
call $ann /trips/1/offers/1/accept {}

# A cut that Ann never accepts.
call $dispatch /trips/1/offers '{"stops": [{"order_id": 1, "kind": "dropoff", "place": "12 Elm Street", "cents": 100}]}'

sleep 1; now=$(at now)
call $dispatch /trips/1/visits "{\"order_id\": 1, \"action\": \"picked_up\", \"arrived_at\": \"$(at "$now 10 minutes ago")\", \"left_at\": \"$now\"}"
call $dispatch /trips/1/visits "{\"order_id\": 1, \"action\": \"dropped_off\", \"arrived_at\": \"$now\", \"left_at\": \"$now\"}"
call $dispatch /orders/1/tips '{"reference": "charge-77", "cents": 250}'
call $ann /lines | jq -c '.items[] | [.kind, .cents]'   # base 300, waiting 200, base 500, tip 250

monday=$(date -u -d "$(date -u +%u) days ago + 1 day" +%F)
call $payroll /statements/$monday | jq .totals.due_cents   # 1250
call $payroll /payments "{\"courier_id\": 2, \"week\": \"$monday\", \"cents\": 1250, \"reference\": \"transfer-1\"}"
```

## Routes
Amounts are whole cents, times are RFC 3339, and a week is the date of its Monday. A list takes `limit` (up to 100) and `after`, which is the last page's `next`. A refusal has an `error`, and often a `code`. A write that's repeated within a day with the same `Idempotency-Key` header gets its first reply, except that a new token is always new. A courier only reaches their own rows. An admin can take a token for any account but the first, and so can act as anyone.

| Route | Who | What it takes or shows |
|-|-|-|
| `POST /accounts` | admin | `name`, and a `role` of `courier`, `dispatch`, `payroll` or `admin` |
| `POST /accounts/:id/token` | admin | Gives a new token, and ends the last. It refuses account 1, whose token is ADMIN_TOKEN: change that and restart |
| `POST /orders` | dispatch | A unique `reference` |
| `POST /orders/:id/cancel` | dispatch | |
| `POST /orders/:id/tips` | dispatch | `cents`, and the charge's `reference` |
| `POST /trips` | dispatch | `courier_id`, `wait_cents_per_minute`, `lost_stop_percent`, `stops` and an optional `minimum_cents`. This is version 1 |
| `POST /trips/:id/offers` | dispatch | All of the `stops` of a new version |
| `POST /trips/:id/offers/:version/accept` | courier | Refuses with `already_agreed` to open a stop that the courier has open on another trip |
| `POST /trips/:id/visits` | dispatch | `order_id`, `arrived_at`, `left_at`, and an `action` of `picked_up`, `turned_away` or `dropped_off`. A handover is the second trip's `picked_up`, with a `from_trip_id` |
| `POST /trips/:id/corrections` | dispatch | A visit's `stop_id`, its right `arrived_at` and `left_at`, and a `reason` |
| `GET /trips` | courier, dispatch, payroll | Each with its terms, including `minimum_cents`. Filter by `courier_id` |
| `GET /trips/:id` | the same | Its terms, each version, and each stop's status, matched version, promise, earnings, latest times and `corrections`, oldest first. Each of those has `old_arrived_at`, `old_left_at`, `arrived_at`, `left_at`, `reason`, `corrected_by` and `created_at` |
| `GET /trips/:id/offers/:version` | the same | That version's route, its stops' `promised_cents`, and the trip's `minimum_cents` |
| `GET /lines` | courier, payroll | Lines of kind `base`, `waiting`, `cancellation`, `handover`, `minimum`, `tip`, `late_tip`, `adjustment` and `recovery`. Filter by `courier_id`, `trip_id` or `payment_id` |
| `POST /lines/:id/challenges` | courier | A `reason`, and `claimed_cents` on top of the line |
| `GET /challenges`, `GET /challenges/:id` | courier, payroll | Filter by a `status` of `open`, `upheld` or `rejected` |
| `POST /challenges/:id/decision` | payroll | A `note` and `awarded_cents`, where 0 rejects it. More than `claimed_cents` is refused with `over_claim`, and the challenge stays open |
| `GET /overpayments` | courier, payroll | Each with its `cents`, `recovered_cents`, the correction's `reason` and a list of payroll's `notes`. Filter by `courier_id`, or a `status` of `open`, `approved`, `waived` or `recovered` |
| `POST /overpayments/:id/decision` | payroll | A `note`, and a `status` of `approved` or `waived` |
| `GET /statements/:week` | payroll | Totals of all that's unsettled from that week or before, and a page of them by courier. `due_cents` is net of `recovery_cents`. `open_stop_cents` and `open_minimum_cents` are promised, and not yet due |
| `GET /statements/:week/items` | payroll | Each `unpaid_line`, `open_stop`, `open_minimum`, `open_challenge`, `held_tip`, `open_overpayment` and `approved_overpayment`. Filter by `courier_id` or `kind` |
| `POST /payments` | payroll | `courier_id`, `week`, the transfer's `reference`, and `cents`, which has to be the courier's `due_cents` |
| `GET /payments` | courier, payroll | Filter by `courier_id` |
| `POST /tips/:id/refund` | payroll | Records the refund of a tip on a canceled order that nobody carried |
| `GET /healthz` | anyone | |

## Limits
A trip has up to 100 stops and 100 versions, a visit up to 20 corrections, and an order up to 100 tips. An amount that's promised, tipped or awarded is at most $1,000,000, and waiting pays at most $100 a minute.

A revision doesn't undo every mistyped offer. A stop that wasn't agreed when it was made is paid the typo if its visit is reported before the courier accepts the revision, and keeps it. It's also paid the typo if that version was the newest when the visit ended, or if the courier accepted it. That goes for a corrected end too, and correcting it again takes nothing back. But a typo that's offered after the visit was first reported is only paid if the courier accepts it.

**Payroll should read the trip's `corrections` before waiving an overpayment.** They're under each stop in `GET /trips/:id`. An overpayment isn't changed or marked when a later correction undoes its cause. That correction pays the wait again in a new `waiting` line, so waiving the overpayment would pay it twice.

Dispatch and payroll should also know these:
- **A courier who takes an order back needs a new trip.** If the drop-off is reported on their old one, the carrier in between can't be recorded, and can only challenge.
- **A pickup that's typed too early can put the carriers in the wrong order, for good.** A correction can't reorder them.
- **An award and a correction can both pay one wait,** so payroll should use only one.
- **Payroll should record a payment before sending it.** What's due can change in between, as when an overpayment is approved, and a payment of any other amount is refused.

## How far it's checked
**Proved,** of the calculations, for any input. The proofs can't see what SQL does, so they assume that each calculation is run when it should be, is given the right facts, and has its answer saved. Finding those facts isn't proved: the promises, visits, times and carriers, the versions that were newest when a visit ended and when it was reported, a trip's earlier top-up, the waits that overlap and their order, and a week's approved overpayments. The two lists after this one say how that's checked.

Pay for stops:
- A completed stop earns at least what the courier accepted for it, unless they accepted a change before they finished it. An offer alone never lowers a completed stop's pay.
- A stop that was agreed when it was made earns a raise only if the courier accepts it.
- An amount that's offered after a visit was first reported adds to its pay only if the courier accepts it.
- A stop that wasn't agreed when it was made earns the best offer that still counts. An earlier amount that the courier never accepted stops counting once they accept a later version that lists the stop, unless its version was the newest when the visit ended. So a cut that they never accepted can lower this stop's pay, once they accept a later version.
- A stop that's canceled or handed over earns the trip's `lost_stop_percent` of what was agreed at the time, rounded up. So does one whose order another trip delivered, if this courier was turned away. One that was handed over before it was first accepted earns that share of the first amount accepted. No other stop earns anything without a visit.
- A stop that's still agreed stays open, at the agreed amount, until it's done or its trip loses the order.
- A stop's earnings never fall, and never pass the most that was offered for it. Each rise gets a line of that amount, and working the stop out again adds none.

Minimums, waiting, recoveries and tips:
- A trip with a completed stop and no open one is topped up by just what its stops' earnings lack of its minimum, unless it was topped up before. No other trip is. Which order the line names is only tested.
- A wait is paid just what it adds to the courier's other waits, counting each second once at its best rate, and rounded up to a cent.
- A correction prices a list of waits just as their reports would be paid, one after another. That it then pays the right difference, or opens the right overpayment, is only tested.
- A payment recovers as much of the approved overpayments as its waiting lines cover, and nothing from its other lines. It takes each in full before the next, and never more than is left of one.
- A tip's shares add up to the tip. Each carrier gets one share, within a cent of the others, and nobody else gets any. A carrier who is reported late gets the share that they'd have if it were divided then. Who gets the odd cents is only tested.

An order's history. A report that it allows may still be refused for another reason, such as bad times:
- Apart from the next rule, it allows a pickup or handover just if that comes from whoever had the order then. The new pickup goes just before those that count as ending later, and no other carrier is lost or moved.
- Nobody follows the trip that delivered an order. A pickup that would is allowed just if its `left_at` is no later than that trip's, and it names the carrier before that trip. It then goes between them. So a pickup that's dated no later than the delivering trip's always has a place.
- It allows a drop-off just if the order is undelivered, that trip has it, and the drop-off isn't dated before the last pickup.
- It allows a courier to be turned away just if the order has been canceled or picked up, whatever time the report gives.
- If its steps are in order of time, it allows a correction to a pickup's or a drop-off's end just if they stay in order.
- A trip loses an order when it's canceled, handed over or delivered by another trip, whichever comes first, and in no other way. A courier who carried it is never counted as one who didn't turn up.

Locks. On every route, these steps come after a call that takes the lock. It isn't proved that the call really locks, or that a stop is settled under the lock of its own order:
- Settling stops and sharing tips, after an order's lock.
- Settling a revised or accepted trip, after that trip's.
- Working out a top-up, pricing waits, reading what a payment settles and recovers, and deciding an overpayment, after that courier's.

**Checked by the database at each commit,** and not proved. A write that would break one of these fails:
- Promises, a trip's terms, acceptances, corrections, cancellations, decisions and payments can't be rewritten, and a visit only changes by a correction, which can't change its trip, order or action. A version is replaced just when the next is accepted.
- A completed stop's own lines cover each promise that's owed for it, without tips or waiting, and never pass its best offer.
- An agreed stop stays open, at the agreed amount, until it has a visit or its order is canceled, handed over or delivered.
- A finished trip whose stops have earned less than its minimum has a `minimum` line. A trip has at most one, which is written when it's finished, for just what it lacks then.
- A new or corrected visit begins no more than 24 hours before its trip's first offer.
- A report of a pickup that took time has one waiting line, which the database works out again from the courier's other visits. A correction has at most one waiting line or one overpayment, whose amount the database doesn't check.
- An overpayment is only recovered while it's approved, and never for more than its amount. Each recovery line is in a payment, and a payment recovers no more than its waiting lines.
- A tip is held until its order ends, and after that only if nobody carried it. A shared tip's lines add up to it. Each carrier has one share, within a cent of an equal one among those known then, and nobody else has any.
- An upheld challenge has one adjustment, which is its award, and there are no others. A new award is no more than was claimed.
- Only a recovery line is negative. A line only changes by being put in one payment, which is the sum of its lines.

**Only tested:**
- That the ledger gives the calculations the right facts, so that a lost stop gets its share and a completed one no more than it should, and that a statement lists all that's unsettled. Generated shifts, with waits, late reports, fast clocks, minimums, corrections, recoveries, challenges, refunds and several weeks, are compared item by item with a plain model. Others check that a trip which ends as agreed earns just what the statement had shown for it.
- That a courier's waiting lines, less their overpayments, come to what the latest times would have paid, that a corrected pickup keeps its place in a tie, and that a statement's `recovery_cents` is what a payment recovers.
- That an acceptance never opens a stop which the courier has open on another trip, even if it races another acceptance or a cancellation.
- That a late carrier keeps their place when the order's history is read again, and that an offer which races a report counts as wholly before it or wholly after.
- Who may see and do what. Each route is tried as another courier, and a courier's replies are compared with and without another's work. Ids count everyone's rows, so a courier can tell roughly how many there are.
- Requests that race, crash or are retried. test/largest.py also runs the built server on the largest trip, with 100 couriers at once, and with events that race on shared orders. test/corrections.py runs it on 2,000 corrections of one trip, and on corrections that race reports, decisions and payments. test/minimums.py, which needs psql, runs it on events that race to finish trips, checks that none deadlocks, and tops up 100 trips in one report. test/afterward.py runs it on 99 racing pickups that tie with the delivering trip's, and on 98 typos that follow a trip's reports.
- That a page costs the same however long its list is. test/paging.py, which needs psql, counts the rows that Postgres reads. The exception is `GET /statements/:week`, which adds up the whole statement for each page of couriers. A page of `open_minimum` items also reads the trips that it passes over.
