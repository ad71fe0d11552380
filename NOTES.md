# Notes

## Rules that must always hold
1. A stop that I completed never earns less than I accepted for it, unless I accepted a cut before I finished it. A change that I never accepted can't reduce that pay.
2. My time waiting counts once, however many orders I waited for.
3. Every cent of a tip reaches the couriers who carried that order. If I carried it, I get a share, however late and in whatever order its pickups were reported. If it's been delivered, my pickup has to have ended no later than the delivering trip's.
4. A tip never takes the place of pay that I was promised.
5. What I've earned is never paid twice, and never taken back, except for waiting that a correction shows was overpaid.
6. Every promise that isn't settled is in payroll's weekly statement, however old it is. All that's still promised for an open trip is there, once.
7. No other courier can see my trips or my pay, accept my offers or challenge my lines.
8. Accepting a trip never gives me a second open promise for the same stop, even if I accept two at once.
9. Nothing is recovered from me unless payroll approved it, and never twice, even when requests race.
10. A recovery never comes out of my pay for stops, my minimums, my tips or my awards.
11. However often my visits are corrected, my waiting lines, less all of my overpayments, come to what the latest times would have paid.
12. A trip that I finish never pays me less than its minimum, even when the events that finish it race. It's topped up once at most, and by just what it lacked.
13. Once my visit is reported, a new offer changes its pay only if I accept it.

## Other rules

### Offers
- Only the newest version of an offer can be accepted. There's no declining: a version that isn't accepted changes nothing. One with no stops asks the courier to give the trip up.
- A trip's rate, `lost_stop_percent` and minimum are set in its first offer, and can't be revised.
- `already_agreed` is for a stop of the same order and kind, and its error names the other trip. A stop that's already open on this trip doesn't count. Different couriers may accept the same order.
- A cut that the courier accepts applies only to stops done after that. A raise that they accept also applies to stops already done.
- A stop that wasn't agreed when it was made earns the most that still counts. That covers an added stop, one that the courier agreed to drop and then made, and a visit dated before they accepted. An amount that they never accepted is withdrawn once they accept a later version that lists the stop, and README.md's limits say when such a typo is paid even so. The trip then shows the later version and its promise, beside the higher `earned_cents`. A version is the newest from the very moment that it's offered.

### Visits
- A stop can be reported once, on a trip that has been accepted, and only if some version lists it. A report may be late, and its trip, order and action are final.
- A visit may begin up to 24 hours before its trip's first offer, lasts up to 24 hours, and may end up to a minute ahead of the server's clock. It then counts as done when it was reported, and its wait is paid as reported.
- A drop-off has to be reported after its trip's pickup. So a trip that takes an order over has to list a pickup for it, even one of 0 cents.
- A pickup takes its place among the order's recorded pickups by time, after any that ended at the same moment, even once the order is delivered or canceled. Its courier handed the order over at the next one.
  - Nobody follows the delivering trip. Once an order is delivered, a pickup is taken if its `left_at` is no later than that of the delivering trip's pickup, both as reported or corrected. If a tie or a fast clock would put it after that pickup, it goes just before it. It keeps its own time, which then limits a correction of the pickups on either side.
  - Its `from_trip_id` names the carrier before that place, even if the order was remade, and is absent if there's none. One that names the wrong trip gets `delivered` if the order is, `out_of_order` if that trip has the order now, and otherwise `wrong_carrier`.
- A courier who gets to a pickup and is turned away has completed that stop, and is paid for the wait. Dispatch has to cancel the order, or report who took it, first, but the visit needn't be dated after that.
- Waiting is paid at pickups, from arrival and by the second, and each line is rounded up to a cent. A courier's overlapping waits count once even across trips and restaurants, at the better rate.

### Lost stops
A share is the trip's `lost_stop_percent` of a stop's amount, rounded up.
- A canceled order's remaining stops each earn a share of what was agreed at that time, even for a courier who never set out. One that was only accepted after the cancellation earns nothing. A stop that's reported anyway is topped up to its full pay.
- A courier who hands an order over earns a share of what was then agreed for its drop-off. If they hadn't yet accepted that drop-off at all, it's a share of the first amount that they ever accept for it. One who had accepted giving it up gets no share.
- If a courier is turned away and another trip delivers the order, their drop-off earns a share of what was agreed at the delivery, whichever is reported first. Its line is a `handover`, and its status is `reassigned`.
- If the order was canceled before that handover or delivery, the stop is paid as canceled instead.
- A courier who never carried an order that another delivered, and wasn't turned away, earns nothing for it, since they may not have turned up, but gets lines of 0 cents to challenge.
- To take an order over after being turned away, a courier needs a new trip, as they do to take it back. If the old trip's drop-off is still open, they first have to accept a version without it.
- A loss goes by the trip, even if the same courier delivers the order on another. So they can earn the share as well as the drop-off.
- If an older build paid no share where these rules give one, it's only paid once the trip is revised or accepted again, or its order gets another visit or a correction.

### Tips and challenges
- A tip is held until its order is delivered or canceled, and then shared equally among those known to have carried it, however far each went. Odd cents go to those who carried it first.
- The company pays a carrier who is only reported once a tip has been shared or refunded, in a `late_tip` line that their report writes. It's the share that they'd get if the tip were divided then, and nobody gives anything back.
- A tip's `reference` is only unique within its order. So one charge may tip two orders, since a refusal would keep the tip from the right courier.
- Any line can be challenged at any time, even once it's paid, but has one open challenge at a time. A challenge doesn't hold up the line's payment. An award is a new line, on top of whatever the stop earns.
- A reason or a note has 1 to 4,000 characters.

### Corrections and overpayments
- A correction's times are checked as a new report's are, and replace the old ones in every rule. A new `left_at` that's ahead of the server's clock counts as the moment of the correction. If only `arrived_at` changes, the moment at which the visit counts as done doesn't move.
- A correction can't make a `picked_up` or `dropped_off` end before the order's previous such step, or after its next. On a tie it keeps its place. Its refusals come in this order: 404, `bad_times`, `not_reported`, `unchanged`, `out_of_order` and `too_many_corrections`.
- A correction settles the order's stops again. Any that now earns more is topped up, for good. None earns less, and tips don't move.
- A correction prices all of the courier's waits in the order that they were first reported, with the old times and with the new. A rise is a `waiting` line on the corrected stop, which has a `correction_id` and no `waited_seconds`. A fall is an `open` overpayment.
- Payroll approves or waives an open overpayment, and can waive what's left of an approved one. A waived amount is a gift, and isn't set against later pay.
- An overpayment belongs to the week in which its visit was first reported. A payment recovers the courier's approved overpayments from its week or before, in the order that they were opened, up to the total of the `waiting` lines that it settles. The rest waits for later payments, and one with nothing left is `recovered`.
- Each amount recovered is a negative `recovery` line in that payment. A payment's `cents` is net of those, and may be 0 if it recovers something.

### Minimums
- A trip is finished once it has a reported visit, of any action, and no open stop. A stop that's only been offered isn't open. Any event may finish it, even another trip's report, or the courier's acceptance of a version that gives up the rest.
- Only `base`, `cancellation` and `handover` lines count toward the minimum, including those of the event that finishes the trip. If they come to less, that event writes a `minimum` line for the difference. It has no stop, and its order is that of the visit that was reported first, whatever the visits' times are.
- Whatever the trip earns afterward is paid in full, on top, even if it's a late report of earlier work.

### Statements
- A week runs in UTC. A line belongs to the week in which it was written, even if its report was late. Payroll may pay before the week has ended.
- A statement is a live view, and not a snapshot: an old week's shows what is still unsettled from then. It leaves out lines of 0 cents, and offers that weren't accepted.
- It lists what's left of each open or approved overpayment, as a positive amount. Its `recovery_cents` is what paying that week would recover.
- It lists an `open_minimum` for each trip that has an open stop and no `minimum` line. That's the minimum, less the lines that count toward it, paid or not, and less the open stops, and is left out unless it's above 0. Its `id` is the trip's, it has no order, and it dates from the trip's first acceptance.
