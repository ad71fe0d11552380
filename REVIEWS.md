# Reviews

## 2027-01-09, of 458f3a9
I read the code and the claims, and called the running server. Below, a trip has a pickup of 300, a drop-off of 500 and a `lost_stop_percent` of 50, unless it says otherwise.

### What I tried
- 450 random shifts of 130 events, with 1, 10 or 20 callers at once. I checked minimums, accepted pay, corrected waiting, tips, payments and open stops by my own sums. All agreed, with no 5xx and no deadlock.
- Strangers, other couriers, reused idempotency keys, odd text and numbers, nanoseconds, time zones, and weeks from year 0 to 9999.
- Killing the server twice under eight callers who retry. Nothing was lost or doubled.
- Size: 32,000 trips with no slowing, a trip with 100 stops in 100 versions, and a payment of 20,000 lines in 0.8 s. A day's wait that overlaps 4,000 others takes 3.4 s on the release build. With 4,683, it passed the CPU limit under `stet run` and got 500. No real courier has that many.
- I didn't try the turn of a week, or an upgrade from an older build.

### Bug: the statement leaves out a minimum that's promised and not yet settled
No pay is lost, but payroll is shown less than the company has promised, with no warning.

**Input.** Ann accepts a trip with a `minimum_cents` of 5000, and her pickup is reported. Payroll reads `GET /statements/:week` and its `/items`.

**Right answer.** They show that 5000 is promised and unsettled, which is 4200 more than the stops. However the trip finishes, she gets at least that. SPEC.md says that payroll sees "every promise not yet settled", as does rule 6. NOTES.md calls a minimum promised pay, and doesn't list it among what a statement leaves out. The ticket doesn't say how to show it.

**What it did.** It showed an `unpaid_line` of 300 and an `open_stop` of 500, and no item or total had the rest. When the order was canceled, a `minimum` line of 4450 appeared. With stops of 0 cents, the whole promise showed as one `open_stop` of 0.

### For the owner to decide
I saw each of these. They follow NOTES.md, README.md or the ticket, but could hurt someone.

**A courier may get too little**
1. **A carrier can be shut out by a late report,** though rule 3 says "however late and in whatever order". In each case the pickup gets 409 `delivered`, and that courier has two lines of 0 cents to challenge, and none of a tip of 1000.
   - Ann picks an order up, Bob carries it for a while, and Ann takes it back. Dispatch reports her pickup and drop-off on her one trip, and only then hears of Bob.
   - Ann's pickup and Bob's takeover have the same `left_at`, and hers is reported after his drop-off. Reported in order, she gets 1050, including half of the tip.
   - The same, where the reporter's clock is fast: his pickup is dated 40 s ahead, and hers 20 s.
2. **A cut that was never accepted can lower an added stop's pay.** Version 2 adds a pickup at 900, and version 3 cuts it to 100. Ann accepts neither, makes the stop, and then accepts version 4, which also says 100. The visit is reported after that, and pays 100. Had version 3 never been offered, it pays 900. Is that within rule 1?
3. **An added order that's canceled pays nothing for its drop-off** if she picked it up without accepting the version. There's no drop-off line to challenge either.

**The company may pay too much**

4. **A minimum is paid in full for little work, and on each trip.** With a minimum of 5000, Ann picks up, accepts a version with no stops, and gets 5000. With minimums of 1000, she gets 2000 for one order that's moved between two of her trips. She can also accept three trips for an order that's already canceled, and gets 1000 for each one on which she's reported as turned away.
5. **The order of reports changes the pay.** With a minimum of 1000, a delivered order pays 1000. If it's canceled before the drop-off is reported, it pays 1250.
6. **Some of dispatch's mistakes can't be undone.** A pickup that's reported on Ann's trip in place of Bob's pays her the pickup, the handover, her minimum and half of his tip. A mistyped tip of $10,000 on a delivered order can't be refunded. An added stop that's mistyped as 30000 is paid that, even once it's revised to 300, if it's reported before she accepts the revision.
7. **A cancellation pays everyone who accepted the order.** Three couriers who never set out got 400 each.
8. **Late carriers can cost more than the tip.** After a tip of 1000 was refunded, two of them got 1000 and 500.

Waiving an overpayment that a later correction undid still pays the wait twice. The owner has settled that, and README.md warns of it.

## 2027-01-09, second review, of d601d6d
I found no new bug. The code hasn't changed since the review above, so its bug still stands. I looked where it didn't, and used the same default trip, with waiting at 20 cents a minute.

### What I tried
- **Upgrades,** from each of five older builds and through all of them in turn, partway through 240 random shifts. No stored line changed, there was no 5xx, and corrected waiting, minimums and payments agreed with my own sums. The build before minimums wouldn't start afterward, as README.md says.
- **The turn of a week,** with the database's `now()` set back: a trip that spans midnight, Monday's correction of Sunday's wait, and eight callers who deliver and pay across midnight. Each line and recovery was in the right week.
- **Two copies on one database,** with every write sent to both under one key, while I cut busy connections and froze one copy three times. None of 1,158 trips or their payments was lost or doubled. A statement's totals matched its couriers in all of 20,000 reads, and a replaced token ended on both.
- **Size:** 5,000 couriers and 2 million lines. The upgrade from the first build took 13 s, and paging through a statement of 395,000 items took 12 s by courier and 6 s by item. A trip with 2,000 corrections, each with the longest reason, loads in 0.1 s.
- README.md's example, bad page cursors, visits dated in years 1 and 9999, and corrections that differ by nanoseconds.

README.md says that a repeated write gets its first reply, but a refusal isn't kept. A visit that got 409 `not_accepted` got 201 under the same key once the trip was accepted. That seems the more useful answer.

### For the owner to decide
I saw each of these. They follow NOTES.md, README.md or a ticket, but could hurt someone. The numbers go on from the list above.

**A courier may get too little**

9. **A mistyped time can give an order to the wrong courier, and can't be corrected.** Ann picks an order up and has a flat tire. Bob's pickup of the remade order is typed an hour early, with no `from_trip_id`, and gets 201. He's taken to have handed it to her, so his drop-off gets 409 `wrong_carrier`, and correcting his time gets 409 `out_of_order`. He has 550 in place of 800, her drop-off stays open, and the tip stays held. Delivering it on a second trip gets past that, but then pays him 1350, besides his share of the tip.
10. **A handover that's entered afterward pays nothing for the drop-off.** Ann picks up at 12:00 by a phone arrangement, hands over at 12:10, and accepts the trip at 12:20. She gets 300 and a `handover` line of 0, in place of 250. That fits README.md's "what was agreed at the time". But NOTES.md says that a courier who hands an order over earns the share, and only makes this exception for a cancellation.

**The company may pay too much**

11. **A wait can be paid by both a challenge and a correction.** Ann challenges a wait of 6 minutes that was really 16, and is awarded 200. Dispatch then corrects the times, and she gets another 200, with no warning or overpayment.
12. **A mistyped award is final, and can pass the claim.** On a claim of 200, an award of 2000000 got 204.
13. **A typo in a later offer is paid at once, for a stop that's already been paid.** Ann makes an added pickup of 300, and then accepts that version. The next one mistypes it as 30000, and she gets a `base` line of 29700 without accepting it. Revising it again takes nothing back. This is like case 6, but she had already agreed to 300.

**Payroll and dispatch can get stuck**

14. **A transfer that has been sent may not be recordable, even for a week that has ended.** Last week's statement has 12300 due. If an overpayment of 11880 is approved before that transfer is recorded, it gets 409 `wrong_amount`. Only 420 can be recorded, which says that the 11880 was recovered. README.md could tell payroll to record a payment before sending it.
15. **No route shows an order's or a tip's `reference`.** Payroll sees a held tip only by its ids and amount, so it can't tell from this service which charge to refund. If dispatch loses the reply to a `POST /orders` that had no idempotency key, the retry gets 409 `duplicate` without the order's id.
