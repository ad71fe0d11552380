# Courier Offers and Earnings

This is an HTTP service for a delivery company. It compares the trips that couriers accepted with what really happened, and works out their pay line by line. It keeps its data in Postgres, and no money moves through it.

Dispatch offers a trip, with pay for each pickup and drop-off, and may revise it. The courier accepts versions of it. Dispatch then reports visits, handovers, cancellations and tips, and each writes lines of pay. A trip may promise a minimum, and is topped up to that when it's finished. Waiting, awards and tips are paid on top. Dispatch can correct a visit's times, which tops pay up or opens an overpayment of waiting. Couriers challenge lines. Payroll decides challenges and overpayments, reads the weekly statement and records payments. NOTES.md has the rules that were decided where SPEC.md is silent.

## Running it
The server needs Postgres 14 or later, and creates its own tables. It listens on 127.0.0.1:8080, unless you set HOST or PORT. These commands build it and start it on a new database:

```sh
stet release
createdb couriers
export ADMIN_TOKEN=$(openssl rand -hex 16)
DATABASE_URL=postgres://localhost/couriers out/main &
```

To upgrade from a build whose statements have no `open_minimum`, stop that build first. It won't start again once the new one has migrated.

The next example delivers one order, and pays its courier. Run it in the same shell, once the server has started. It needs curl 7.82 or later, jq and GNU date.

```sh
call() { curl -s "127.0.0.1:8080$2" -H "Authorization: Bearer $1" ${3:+--json "$3"}; }
account() {
  id=$(call $ADMIN_TOKEN /accounts "{\"name\": \"$1\", \"role\": \"$2\"}" | jq .id)
  call $ADMIN_TOKEN /accounts/$id/token {} | jq -r .token
}
at() { date -u -d "$1" +%FT%TZ; }
ann=$(account Ann courier); dispatch=$(account Dee dispatch); payroll=$(account Pat payroll)

call $dispatch /orders '{"reference": "A-1001"}'
call $dispatch /trips '{"courier_id": 2, "wait_cents_per_minute": 20, "lost_stop_percent": 50, "stops": [
  {"order_id": 1, "kind": "pickup", "place": "Noodle Bar", "cents": 300},
  {"order_id": 1, "kind": "dropoff", "place": "12 Elm Street", "cents": 500}]}'
call $ann /trips/1/offers/1/accept {}

# A cut that Ann never accepts.
call $dispatch /trips/1/offers '{"stops": [{"order_id": 1, "kind": "dropoff", "place": "12 Elm Street", "cents": 100}]}'

sleep 1; now=$(at now)
call $dispatch /trips/1/visits "{\"order_id\": 1, \"action\": \"picked_up\", \"arrived_at\": \"$(at "$now 10 minutes ago")\", \"left_at\": \"$now\"}"
call $dispatch /trips/1/visits "{\"order_id\": 1, \"action\": \"dropped_off\", \"arrived_at\": \"$now\", \"left_at\": \"$now\"}"
call $dispatch /orders/1/tips '{"reference": "charge-77", "cents": 250}'
call $ann /lines | jq -c '.items[] | [.kind, .cents]'   # base 300, waiting 200, base 500, tip 250

monday=$(date -u -d "$(date -u +%u) days ago + 1 day" +%F)
call $payroll /statements/$monday | jq .totals.due_cents   # 1250
call $payroll /payments "{\"courier_id\": 2, \"week\": \"$monday\", \"cents\": 1250, \"reference\": \"transfer-1\"}"
```

## Routes
Amounts are whole cents, times are RFC 3339, and a week is the date of its Monday. A list takes `limit` (up to 100) and `after`, which is the last page's `next`. A refusal has an `error`, and often a `code`. A write that's repeated within a day with the same `Idempotency-Key` header gets its first reply. A refusal isn't kept, so a write that was refused is tried afresh, and a request for a token always gets a new one. A courier only reaches their own rows. An admin can take a token for any account but the first, and so can act as anyone.

| Route | Who | What it takes or shows |
|-|-|-|
| `POST /accounts` | admin | `name`, and a `role` of `courier`, `dispatch`, `payroll` or `admin` |
| `POST /accounts/:id/token` | admin | Gives a new token, and ends the last. It refuses account 1, whose token is ADMIN_TOKEN: change that and restart |
| `POST /orders` | dispatch | A unique `reference` |
| `POST /orders/:id/cancel` | dispatch | |
| `POST /orders/:id/tips` | dispatch | `cents`, and the charge's `reference` |
| `POST /trips` | dispatch | `courier_id`, `wait_cents_per_minute`, `lost_stop_percent`, `stops` and an optional `minimum_cents`. This is version 1 |
| `POST /trips/:id/offers` | dispatch | All of the `stops` of a new version |
| `POST /trips/:id/offers/:version/accept` | courier | Refuses with `already_agreed` to open a stop that the courier has open on another trip |
| `POST /trips/:id/visits` | dispatch | `order_id`, `arrived_at`, `left_at`, and an `action` of `picked_up`, `turned_away` or `dropped_off`. A handover is the second trip's `picked_up`, with a `from_trip_id` |
| `POST /trips/:id/corrections` | dispatch | A visit's `stop_id`, its right `arrived_at` and `left_at`, and a `reason` |
| `GET /trips` | courier, dispatch, payroll | Each with its terms, including `minimum_cents`. Filter by `courier_id` |
| `GET /trips/:id` | the same | Its terms, each version, and each stop's status, matched version, promise, earnings, latest times and `corrections`, oldest first. Each of those has `old_arrived_at`, `old_left_at`, `arrived_at`, `left_at`, `reason`, `corrected_by` and `created_at` |
| `GET /trips/:id/offers/:version` | the same | That version's route, its stops' `promised_cents`, and the trip's `minimum_cents` |
| `GET /lines` | courier, payroll | Lines of kind `base`, `waiting`, `cancellation`, `handover`, `minimum`, `tip`, `late_tip`, `adjustment` and `recovery`. Filter by `courier_id`, `trip_id` or `payment_id` |
| `POST /lines/:id/challenges` | courier | A `reason`, and `claimed_cents` on top of the line |
| `GET /challenges`, `GET /challenges/:id` | courier, payroll | Filter by a `status` of `open`, `upheld` or `rejected` |
| `POST /challenges/:id/decision` | payroll | A `note` and `awarded_cents`, where 0 rejects it. More than `claimed_cents` is refused with `over_claim`, and the challenge stays open |
| `GET /overpayments` | courier, payroll | Each with its `cents`, `recovered_cents`, the correction's `reason` and a list of payroll's `notes`. Filter by `courier_id`, or a `status` of `open`, `approved`, `waived` or `recovered` |
| `POST /overpayments/:id/decision` | payroll | A `note`, and a `status` of `approved` or `waived` |
| `GET /statements/:week` | payroll | Totals of all that's unsettled from that week or before, and a page of them by courier. `due_cents` is net of `recovery_cents`. `open_stop_cents` and `open_minimum_cents` are promised, and not yet due |
| `GET /statements/:week/items` | payroll | Each `unpaid_line`, `open_stop`, `open_minimum`, `open_challenge`, `held_tip`, `open_overpayment` and `approved_overpayment`. Filter by `courier_id` or `kind` |
| `POST /payments` | payroll | `courier_id`, `week`, the transfer's `reference`, and `cents`, which has to be the courier's `due_cents` |
| `GET /payments` | courier, payroll | Filter by `courier_id` |
| `POST /tips/:id/refund` | payroll | Records the refund of a tip on a canceled order that nobody carried |
| `GET /healthz` | anyone | |

## Limits
A trip has up to 100 stops and 100 versions, a visit up to 20 corrections, and an order up to 100 tips. An amount that's promised, tipped or awarded is at most $1,000,000, and waiting pays at most $100 a minute.

A revision doesn't undo every mistyped offer. A stop that wasn't agreed when it was made is paid the typo if its visit is reported before the courier accepts the revision, and keeps it. It's also paid the typo if that version was the newest when the visit ended, or if the courier accepted it. That goes for a corrected end too, and correcting it again takes nothing back. But a typo that's offered after the visit was first reported is only paid if the courier accepts it.

**Payroll should read the trip's `corrections` before waiving an overpayment.** They're under each stop in `GET /trips/:id`. An overpayment isn't changed or marked when a later correction undoes its cause. That correction pays the wait again in a new `waiting` line, so waiving the overpayment would pay it twice.

Dispatch and payroll should also know these:
- **A courier who takes an order back needs a new trip.** If the drop-off is reported on their old one, the carrier in between can't be recorded, and can only challenge.
- **A pickup that's typed too early can put the carriers in the wrong order, for good.** A correction can't reorder them.
- **An award and a correction can both pay one wait,** so payroll should use only one.
- **Payroll should record a payment before sending it.** What's due can change in between, as when an overpayment is approved, and a payment of any other amount is refused.

## How far it's checked
To check a change, run `stet prove --thorough` and then `stet test --thorough --scripts`. The scripts in test/ need Python 3 and psql.

### What is proved
The calculations are proved for any input. `stet prove --list-claims` prints exactly what each claim says. In short:
- A completed stop earns at least what the courier accepted for it, unless they accepted a change before they finished it. An offer that's made after its visit was reported only adds to that if they accept it.
- A stop that's canceled or handed over earns the trip's share of what was agreed at the time. A stop's earnings never fall or pass its best offer, and working them out again pays nothing more.
- A finished trip is topped up by just what it lacks of its minimum, unless it was topped up before.
- A wait is paid just what it adds to the courier's other waits, rounded up to a cent.
- A tip's shares add up to the tip, and each carrier gets one, within a cent of the others.
- A payment recovers no more than its waiting lines, and no more than is left of an overpayment.
- Adding a pickup to an order's history loses no carrier and moves none. One that's dated no later than the delivering trip's always has a place.

The proofs can't see what SQL does. They assume that each calculation is run when it should be, is given the right facts, and has its answer saved. It's also proved that every route calls for a lock before it settles a stop, shares a held tip, works out a top-up, prices a wait or reads what a payment settles. It isn't proved that those calls really lock, or that a stop is settled under its own order's lock.

### What the database checks
The database checks its own rules at each commit, and a write that would break one fails. They keep promises, acceptances, lines and payments from being rewritten, and they check the pay for completed stops, minimums, reported waits, tips, awards and recoveries against the stored rows. They don't check the exact amount of a lost stop's share, or of a correction's waiting line or overpayment. src/rules.stet explains each rule.

### What is only tested
- The ledger finds the right facts for each calculation, and a statement lists all that's unsettled. Generated shifts are compared with a plain model, item by item.
- A correction pays the right difference or opens the right overpayment, and doesn't reorder an order's carriers. A tip's odd cents go to the first carriers.
- An acceptance never gives a courier a second open promise for a stop.
- Each caller can see and do only what their role allows. Ids count everyone's rows, so a courier can tell roughly how many there are.
- Requests that race, crash or are retried keep the rules. The scripts also run the built server on races, and on the largest inputs that the limits allow.
- A page costs the same however long its list is. There are two exceptions: `GET /statements/:week` adds up the whole statement for each page of couriers, and a page of `open_minimum` items reads the trips that it passes over.
