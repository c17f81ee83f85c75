# Notes

## Open questions
None.

## Rules that must always hold
1. We never recognize more than a pool's expected breakage, and once redemptions reach the expected total, we've recognized all of it.
2. We never recognize value that's owed to the state. No call gives a pool an excess or adds to one, so unless a pool was saved with one, its revenue fits in what's neither redeemed nor owed to the state, after every entry.
3. A pool's entries add up to its exact target at its current totals and rate, rounded down to the cent, however large it is and however its redemptions were split into days.
4. Recognized revenue only falls by a reversal, and a reversal is only posted for a lowered estimate: less expected breakage, either in all or for each dollar that's expected to be redeemed.
5. Every line of a day is counted once, in its own pool, and nothing else changes the value redeemed, sold or owed. A call that's refused changes nothing.
6. No entry or closing is dated before a day that was already posted.
7. After a day that amends a pool, it has the rate that staff gave, unless that would leave an excess. If the day is in its month of issue, it has the same rate and revenue as if it had been registered with those totals and that rate, and had all its redemptions that day.
8. A closing report accounts for every cent that was sold, and a closed pool never changes again.
9. A pool only expires on the last posted day. It expires whole or not at all, and no other pool changes. Its one entry is exactly the change in its revenue, which only falls if it has a saved excess, and its report shows the revenue after that entry. The owner has decided that an expiry is no exception to rules 1 and 3, even if that leaves a remainder.
10. A saved ledger reads back as it was, even with an excess. One that no calls could have made, in this version or an earlier one, is refused, except that the owner has decided that a raised rate is only checked in part.

## Other rules
- A month can be registered after later days have been posted, but only once, even if its pool has been closed. It's refused if it owes the state more than was sold.
- One bad line refuses the whole day, which can then be corrected and posted again. Any line for a closed pool is bad, even if it's for zero. Lines that arrive after their day was posted go in a later day.
- If a day has several faults, its refusal names just one, from the first pool named that has any. But if a pool's redemptions add up to more than the largest amount, `post_day` reports that ahead of any other fault in the lines, even if the pool isn't registered.
- Nothing on a pool can be dated before its month of issue, its latest entry or the last posted day, and the refusal names the latest of those. A pool that's unregistered or closed is refused as such, whatever the date. An expiry is only told to wait for its day to be posted if none of those applies.
- A pool that's past its expected total keeps its rate as long as that leaves no excess, as when it has no breakage. So the rate that it ends up with can depend on how its redemptions were split into days.
- An entry is returned even if its amount is zero, as for a revision that leaves the expected breakage the same.
- An expired pool is saved like any closed one, so the ledger doesn't show which way it was closed.
- An amount or a rate in text may have a plus sign or an exponent, as in `1e3`, but no spaces or separators.
