# Notes

## Open questions
None.

## Rules that must always hold
1. We never recognize more than a pool's expected breakage.
2. We never recognize value that's owed to the state. No call gives a pool an excess or adds to one, so unless a pool was saved with one, its revenue fits in what's neither redeemed nor owed to the state, after every entry.
3. A pool's entries add up to its exact target at its current totals and rate, rounded down to the cent, however large it is and however its redemptions were split into days.
4. Once redemptions reach the expected total, all expected breakage has been recognized.
5. Recognized revenue only falls by a reversal, and a reversal is only posted for a lowered estimate: less expected breakage, either in all or for each dollar that's expected to be redeemed.
6. Every line of a day is counted once, in its own pool, and nothing else changes the value redeemed, sold or owed. A call that's refused changes nothing.
7. A closing report accounts for every cent that was sold, and a closed pool never changes again.
8. A saved ledger reads back as it was, even with an excess. One that no calls could have made, in this version or an earlier one, is refused, except that a raised rate is only checked in part.
9. No entry or closing is dated before a day that was already posted.
10. After a day that amends a pool in its month of issue, it has the same rate and revenue as if it had been registered with those totals and the rate that staff gave, and had all its redemptions that day.
11. A pool expires whole or not at all, and no other pool changes.
12. An expiry's one entry is exactly the change in the pool's revenue, and its report shows the revenue after it.
13. A pool only expires on the last posted day.
14. After any day that amends a pool, it has the rate that staff gave, unless that would leave an excess.
15. Expiring never lowers a pool's revenue, unless it has a saved excess.

## Other rules
- *Owed* is the state's whole share, paid or not, in a pool and in its closing report. Payments are never posted, and less owed is only for a share that was overstated. The package can't tell the two apart, so it can't refuse a payment.
- The state's share comes wholly out of the value that's expected to go unredeemed, so expected breakage is `sold × (1 − rate) − owed to the state`, or zero if that's negative.
- A closed pool's remainder is the value that was neither redeemed, recognized nor owed to the state. The report also gives the expected breakage that was never recognized. Plain closing posts no revenue.
- An expiry is a revision to the pool's actual rate, rounded up, and then a closing on the same date. The revision is to the pool's own rate instead if nothing was redeemed, or if the actual rate is above its own and it has no saved excess.
- The owner has decided that an expiry may not recognize more than the expected breakage, so rules 1 and 3 get no exception. If the actual rate was rounded up, or nothing was redeemed, the report gives the rest of what lapsed as its remainder, which is booked by hand.
- An expired pool is saved like any closed one, so the ledger doesn't show which way it was closed.
- A catch-up at too low a rate, which would take the state's share or value that's been spent, is refused. The pool's actual rate isn't used in its place.
- Calls don't take today's date. The caller checks that no date is in the future.
- Any line for a closed pool refuses the whole day, even if it's for zero.
- No line undoes a redemption, since revenue may only fall for a lowered estimate. A mistyped one is corrected from the ledger that was saved before its day, as README.md says.
- Saved ledgers aren't edited by hand, so they have no checksum.
- The owner has decided that it's enough to check a raised rate only in part when a ledger is read. The totals that raised it aren't saved, so a hand edit of `raised_from` or the rate can get past, if the pool's other figures and dates agree with it.
- A rate of zero isn't allowed, since all of a pool's breakage would be due before anything had been redeemed.
- A pool can't owe the state more than was sold, or have more redeemed than was sold. So a refund that would leave less sold than is owed is refused, unless the same day lowers what's owed.
- Customers may redeem into the state's share. If less is left at closing than is owed, the report gives the state all that's left.
- One bad line refuses the whole day, which can then be corrected and posted again. If it has several faults, the refusal names just one. Lines that arrive after their day was posted go in a later day.
- Nothing on a pool can be dated before its month of issue, its latest entry or the last posted day, and the refusal names the latest of those. A pool that's unregistered or closed is refused as such, whatever the date.
- An expiry is only refused for a day that isn't posted if its pool is registered and open, and its date isn't too early.
- A month can be registered after later days have been posted.
- A pool that's past its expected total keeps its rate as long as that leaves no excess, as when it has no breakage. So the rate that it ends up with can depend on how its redemptions were split into days.
- A day amends a pool if it has a sale, a refund or a change in what's owed for it, even for zero, or lines that cancel out. Only the pool's totals at the end of the day count.
- An amended pool starts from the rate that staff gave if the day is in its month of issue, or if that rate leaves no excess on the day's final totals. Otherwise it starts from its current rate. If the rate that it starts from would leave an excess, it takes its actual rate, rounded up.
- An amended pool's first entry is a reversal only if it's negative. So one of zero is a catch-up, even if the estimate fell, where a revision's would be a reversal.
- Only registering, or a revision or an expiry that's accepted, sets the rate that staff gave. A pool that an earlier version saved without it has its current rate as that one.
- An entry is returned even if its amount is zero. A pool that a day doesn't name gets none.
- A revision that leaves the expected breakage the same is a catch-up of zero.
- An amount or a rate in text may have a plus sign or an exponent, as in `1e3`, but no spaces or separators.
- A closed pool's month can't be registered again.
