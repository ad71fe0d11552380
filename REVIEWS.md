# Reviews

## 2027-01-09, of 458f3a9
I read the code and the claims, and called the running server. Below, a trip has a pickup of 300, a drop-off of 500 and a `lost_stop_percent` of 50, unless it says otherwise.

### What I tried
- 450 random shifts of 130 events, with 1, 10 or 20 callers at once. I checked minimums, accepted pay, corrected waiting, tips, payments and open stops by my own sums. All agreed, with no 5xx and no deadlock.
- Strangers, other couriers, reused idempotency keys, odd text and numbers, nanoseconds, time zones, and weeks from year 0 to 9999.
- Killing the server twice under eight callers who retry. Nothing was lost or doubled.
- Size: 32,000 trips with no slowing, a trip with 100 stops in 100 versions, and a payment of 20,000 lines in 0.8 s. A day's wait that overlaps 4,000 others takes 3.4 s on the release build. With 4,683, it passed the CPU limit under `stet run` and got 500. No real courier has that many.
- I didn't try the turn of a week, or an upgrade from an older build.

### Bug: the statement leaves out a minimum that's promised and not yet settled
No pay is lost, but payroll is shown less than the company has promised, with no warning.

**Input.** Ann accepts a trip with a `minimum_cents` of 5000, and her pickup is reported. Payroll reads `GET /statements/:week` and its `/items`.

**Right answer.** They show that 5000 is promised and unsettled, which is 4200 more than the stops. However the trip finishes, she gets at least that. SPEC.md says that payroll sees "every promise not yet settled", as does rule 6. NOTES.md calls a minimum promised pay, and doesn't list it among what a statement leaves out. The ticket doesn't say how to show it.

**What it did.** It showed an `unpaid_line` of 300 and an `open_stop` of 500, and no item or total had the rest. When the order was canceled, a `minimum` line of 4450 appeared. With stops of 0 cents, the whole promise showed as one `open_stop` of 0.

### For the owner to decide
I saw each of these. They follow NOTES.md, README.md or the ticket, but could hurt someone.

**A courier may get too little**
1. **A carrier can be shut out by a late report,** though rule 3 says "however late and in whatever order". In each case the pickup gets 409 `delivered`, and that courier has two lines of 0 cents to challenge, and none of a tip of 1000.
   - Ann picks an order up, Bob carries it for a while, and Ann takes it back. Dispatch reports her pickup and drop-off on her one trip, and only then hears of Bob.
   - Ann's pickup and Bob's takeover have the same `left_at`, and hers is reported after his drop-off. Reported in order, she gets 1050, including half of the tip.
   - The same, where the reporter's clock is fast: his pickup is dated 40 s ahead, and hers 20 s.
2. **A cut that was never accepted can lower an added stop's pay.** Version 2 adds a pickup at 900, and version 3 cuts it to 100. Ann accepts neither, makes the stop, and then accepts version 4, which also says 100. The visit is reported after that, and pays 100. Had version 3 never been offered, it pays 900. Is that within rule 1?
3. **An added order that's canceled pays nothing for its drop-off** if she picked it up without accepting the version. There's no drop-off line to challenge either.

**The company may pay too much**

4. **A minimum is paid in full for little work, and on each trip.** With a minimum of 5000, Ann picks up, accepts a version with no stops, and gets 5000. With minimums of 1000, she gets 2000 for one order that's moved between two of her trips. She can also accept three trips for an order that's already canceled, and gets 1000 for each one on which she's reported as turned away.
5. **The order of reports changes the pay.** With a minimum of 1000, a delivered order pays 1000. If it's canceled before the drop-off is reported, it pays 1250.
6. **Some of dispatch's mistakes can't be undone.** A pickup that's reported on Ann's trip in place of Bob's pays her the pickup, the handover, her minimum and half of his tip. A mistyped tip of $10,000 on a delivered order can't be refunded. An added stop that's mistyped as 30000 is paid that, even once it's revised to 300, if it's reported before she accepts the revision.
7. **A cancellation pays everyone who accepted the order.** Three couriers who never set out got 400 each.
8. **Late carriers can cost more than the tip.** After a tip of 1000 was refunded, two of them got 1000 and 500.

Waiving an overpayment that a later correction undid still pays the wait twice. The owner has settled that, and README.md warns of it.
