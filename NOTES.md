# Notes

## Open questions
SPEC.md is a brief, so these were decided here. The owner may want them otherwise.
- **Should a courier be paid for losing a drop-off to their own other trip?** They are today, since a loss goes by the trip. One who is turned away on one trip and delivers the order on another earns the share as well as the drop-off, as does one who hands an order to themselves. They can't accept both drop-offs at once any more, but the second may be an added stop that they never accepted, or be dated before they gave up the first. The alternative is to pay no share when the same courier delivers.

## Rules that must always hold
1. A change that I never accepted can't reduce my pay for a stop that I completed.
2. My time waiting counts once, however many orders I waited for.
3. Every cent of a tip reaches the couriers who carried that order. If I carried it, I get a share, however late and in whatever order its pickups were reported.
4. A tip never takes the place of pay that I was promised.
5. What I've earned is never taken back, and never paid twice.
6. Every promise that isn't settled is in payroll's weekly statement, however old it is.
7. No other courier can see my trips or my pay, accept my offers or challenge my lines.
8. Accepting a trip never gives me a second open promise for the same stop, even if I accept two at once.
9. A stop that I completed never earns less than I accepted for it, unless I accepted a cut before I finished it.

## Other rules
- Only the newest version of an offer can be accepted. There's no declining: a version that isn't accepted changes nothing.
- An acceptance gets 409 `already_agreed`, and changes nothing, if it would open a stop while that courier has an open stop of the same order and kind on another trip. The error names that trip. A stop that's already open on this trip doesn't count, so trips that were doubled before this rule can still be revised, and are each paid. Different couriers may accept the same order, and a cancellation pays each, even one who never set out.
- A trip that takes an order over has to list a pickup for it, even one of 0 cents. An offer of just the drop-off can be accepted, but its visits are refused until a version adds the pickup.
- A version lists the whole route. One with no stops asks the courier to give the trip up.
- A cut that the courier accepts applies only to stops done after that. A raise that they accept also applies to stops already done.
- A stop that wasn't agreed when it was made earns the most that still counts. That covers an added stop, one that the courier agreed to drop and then made, and a visit dated before they accepted. An amount that they never accepted stops counting once they've accepted a later version that lists the stop, unless its version was the trip's newest when the visit ended. A version is the newest from the very moment that it's offered.
- A visit that's reported before that acceptance keeps what it was paid. Its trip then shows the corrected version and promise, beside the higher `earned_cents`.
- Dispatch says what happened, and a report is final. One that paid too little is mended by a challenge. Nothing takes back one that paid too much.
- A stop can be reported once, on a trip that has been accepted, and only if some version lists it. Reports may be late. A visit may begin up to 24 hours before its trip's first offer, lasts up to 24 hours, and may end up to a minute ahead of the server's clock. It then counts as done when it was reported, and its wait is paid as reported.
- A pickup that ended before one of the order's recorded pickups takes its place by time, after any that ended at the same moment, even once the order is delivered or canceled. That courier handed the order over at the next pickup, and tips are divided in that order of carriers.
- A pickup's `from_trip_id` names whoever had the order then, by the pickups that are recorded so far, and is absent if nobody did. So a remade order's pickup names the first courier's trip if theirs has been reported. One that names the wrong trip gets `delivered` if the order is, `out_of_order` if that trip has the order now, and otherwise `wrong_carrier`. A drop-off has to be reported after its trip's pickup.
- Waiting is paid at pickups, from arrival and by the second, and each line is rounded up to a cent. A courier's overlapping waits count once even across trips and restaurants, at the better rate. A trip's rate can't be revised.
- Dispatch has to state each trip's `lost_stop_percent` in its offer. A canceled order's remaining stops each earn `lost_stop_percent` of what was agreed at that time, rounded up. A stop that's reported anyway is topped up to its full pay. One that was only accepted after the cancellation earns nothing.
- A courier who gets to a pickup and is turned away has completed that stop, and is paid for the wait. Dispatch has to cancel the order, or report who took it, first, but the visit needn't be dated after that. If another trip delivers the order, their drop-off earns `lost_stop_percent` of what was agreed at the delivery, rounded up, whichever is reported first. Its line is a `handover`, and its status stays `reassigned`. If the order was canceled before that delivery, it's paid as canceled instead. A trip from before this rule only gets that pay if it's revised or accepted again, or its order gets another visit.
- A courier who hands an order over earns `lost_stop_percent` of its drop-off. One who never carried an order that another delivered, and wasn't turned away, earns nothing for it, since they may not have turned up, but gets lines of 0 cents to challenge. To take an order back, or to take it over after being turned away, a courier needs a new trip. If the old trip's drop-off is still open, they first have to accept a version without it.
- A tip is held until its order is delivered or canceled, and then shared equally among those known to have carried it, however far each went. Odd cents go to those who carried it first. If nobody did, it goes back to the customer, once the order is canceled and payroll records the refund.
- The company pays a carrier who is only reported once a tip has been shared or refunded, in a `late_tip` line. It's the share that they'd get if the tip were divided then, and nobody gives anything back. Carriers who were reported before that kind of line existed aren't given one afterward, since they may have won it by a challenge.
- A tip's `reference` is only unique within its order. So one charge may tip two orders, since a refusal would keep the tip from the right courier.
- Any line can be challenged at any time, even once it's paid, but has one open challenge at a time. A challenge doesn't hold up the line's payment. An award is a new line, on top of whatever the stop earns.
- A week runs from Monday in UTC. A line belongs to the week in which it was written, even if its report was late. Payroll may pay before the week has ended, but can't pay part of what's due.
- A statement is a live view, and not a snapshot: an old week's shows what is still unsettled from then. It leaves out lines of 0 cents, and offers that weren't accepted.
