# breakage
A Stet package that recognizes the value of gift cards that's expected never to be redeemed (breakage) as revenue, in step with actual redemptions. For each month's pool of cards:

    expected redemptions = sold × rate
    expected breakage    = sold − expected redemptions − owed to the state, or else zero
    target               = expected breakage × redeemed ÷ expected redemptions, at most the expected breakage

The arithmetic is exact, and only the target is rounded, down to the cent. Each entry is the change in that rounded target. The package reads no clock and no files.

## Using it
Add it to your project with `stet add PATH/TO/THIS/FOLDER finance/breakage`.

```stet
import time { Date, YearMonth }

import finance/breakage { Ledger, Redemption, Terms }

fn main() {
  january = YearMonth { year: 2027, month: 1 }
  today = Date { year: 2027, month: 2, day: 1 }

  var ledger = Ledger.new()
  ledger.register(january, Terms { sold: 1000, rate: 0.8, owed_to_state: 50 })

  for entry in ledger.post_day(today, [Redemption { pool: january, amount: 400 }]) {
    Console.print("{entry.kind} {entry.amount}")  // recognition 75.00
  }

  revision = ledger.revise(january, today, 0.9)
  Console.print("{revision.kind} {revision.amount}")  // reversal -52.78

  Console.print("remainder {ledger.close(january, today).remainder}")  // remainder 527.78
}
```

| Call | What it does |
|-|-|
| `register(month, terms)` | Adds the pool of cards that were issued in a month. |
| `post_day(date, redemptions)` | Posts one whole day, and returns a recognition for each pool that it names, after a reversal if the pool's estimate was overtaken. Each day has to be later than the last. |
| `revise(month, date, rate)` | Changes the expected rate, and returns a catch-up, or a reversal if the expected breakage fell. A catch-up is refused if it would take the state's share or value that's been spent, which only a rate below `actual_rate()` can do. |
| `close(month, date)` | Closes a pool for good, and reports the value that was neither redeemed, recognized nor owed to the state. It posts no revenue. |
| `pools[month]` | A pool's `terms`, `redeemed`, `recognized`, `excess()` and `actual_rate()`. This panics for a month that isn't registered, where `pools.get(month)` returns none. |

A revision or a closing can be dated on the last posted day, but not before it, since those days may have been reported.

A call that's refused fails with a `Refusal` that says why. An `Amount` is from 0 to 92,233,720,368,547,758.07, and a `Rate` is above 0 and at most 1, with six decimal places. Read them from text with `read_amount` and `read_rate`, which return none for anything else. To keep a ledger between runs, use `json.encode(ledger)` and `json.decode<Ledger>(text)`.

**Check that no date is in the future before you pass it.** The package doesn't know today's date, and no call can undo one that's mistyped. A day that's posted as 2072 blocks every day, revision and closing before then, for every pool. A revision with that date blocks its pool, and every day that names it, and a closing keeps its date for good. The only way back is an earlier saved ledger.

**If customers redeem more than was expected,** the package lowers the estimate by itself. Revenue that doesn't fit in what's neither redeemed nor owed to the state is an *excess*. If a day would leave a pool with one, the pool is first revised, on that date, to the actual rate that it will have after the day, rounded up. It gets two entries in a row: that reversal, even if it's zero, and then the recognition. So book every entry, and don't expect one for each pool. The new rate stays until the next revision. demo/main.stet shows it (`stet run demo/main.stet`).

A ledger that an earlier version saved with an excess still reads as it was. That pool shows its `excess()`, and won't close, until a day names it, even for zero, or a revision reverses it, as one to its `actual_rate()` does.

## What's proved
For pools of any size, and any sequence of calls on a ledger that's new or was read back:
- A pool's entries add up to its exact target, rounded down to the cent.
- Recognized revenue never exceeds the expected breakage, and once redemptions reach the expected total, it's all of it, rounded down to the cent.
- No call gives a pool an excess or adds to one. Unless a pool was saved with one, its revenue fits in what's neither redeemed nor owed to the state, after every entry. If it was, a revision's entry reports exactly what's left of it as `excess`, and a day that names the pool leaves none.
- No call adds revenue out of the state's share or out of value that's been spent.
- A day changes a pool's rate exactly when it names the pool and keeping the rate would leave an excess. The new rate is its actual rate after that day, rounded up.
- Only a reversal is negative, and a revision is a reversal exactly when the expected breakage fell. No call takes revenue back unless the pool's rate rose.
- A day's redemptions are each counted once, in their own pool, and a day that's been posted can never be posted again.
- A day gives one recognition for each pool that it names, in the order first named, and changes no other pool. If it changes a pool's rate, one reversal comes just before that, and brings the earlier redemptions to their target at the new rate. Each entry has the call's date, and its pool's cumulative amount.
- No entry or closing is dated before a day that was already posted. A call that's refused as backdated names the earliest date that the pool would take.
- A pool is open from the first day of its month until it's closed, and its `as_of` is that day or the date of its latest entry or closing. A closed pool never changes again.
- Valid calls are accepted. A call that's refused changes nothing, and its reason is true, including the pool, date or amount that it names.
- A closing report adds up to the value sold. It only gives the state less than was registered if there's no revenue and no remainder. Any open pool can be closed on any date that it takes, after revising it to its actual rate if it has redemptions.
- A ledger that's saved as JSON reads back equal.
- The package never overflows or panics.

The proofs assume that Stet's own libraries keep their claims, and that memory doesn't run out. They end at what a call returns, so booking each entry once, and saving the ledger along with those entries, is up to the caller.

**Checked at run time:** a ledger that's read from JSON is refused if a pool's figures disagree with each other, if a pool is dated before its month, or if it has redemptions and no day was posted in or after its month. There's no checksum, so don't edit a saved ledger by hand. Reading can't catch an older copy, or an edit that gives another possible ledger, such as moving `last_posted` back to an earlier day that's still in or after those months. Either would let a day be posted again, or an entry be dated before it. A missing `owed_to_state` is read as zero, so a pool with no redemptions yet can lose the state's share that way. `json.decode_strict` catches that field if it's misspelled, but not if it's deleted.

**Only tested:** the wording of each refusal, reading amounts and rates from text, and the JSON's layout. That every ledger that's read could have been made by calls, or has an excess that an earlier version could have saved, is tested on all the cases of a small world of two pools. That a day's two entries equal those of revising by hand and then posting is tested on generated pools. The tests also compare the ledger with a model in big integers.
