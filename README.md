# breakage
A Stet package that recognizes the value of gift cards that's expected never to be redeemed (breakage) as revenue, in step with actual redemptions. For each month's pool of cards:

    expected redemptions = sold × rate
    expected breakage    = sold − expected redemptions − owed to the state, or else zero
    target               = expected breakage × redeemed ÷ expected redemptions, at most the expected breakage

The arithmetic is exact, and only the target is rounded, down to the cent. Each entry is the change in that rounded target. The package reads no clock and no files.

## Using it
Add it to your project with `stet add PATH/TO/THIS/FOLDER finance/breakage`.

```stet
import time { Date, YearMonth }

import finance/breakage { Ledger, Redemption, Terms }

fn main() {
  january = YearMonth { year: 2027, month: 1 }
  today = Date { year: 2027, month: 2, day: 1 }

  var ledger = Ledger.new()
  ledger.register(january, Terms { sold: 1000, rate: 0.8, owed_to_state: 50 })

  for entry in ledger.post_day(today, [Redemption { pool: january, amount: 400 }]) {
    Console.print("{entry.kind} {entry.amount}")  // recognition 75.00
    if entry.excess > 0 { Console.print("pool {entry.pool} needs a higher rate") }
  }

  revision = ledger.revise(january, today, 0.9)
  Console.print("{revision.kind} {revision.amount}")  // reversal -52.78

  Console.print("remainder {ledger.close(january, today).remainder}")  // remainder 527.78
}
```

| Call | What it does |
|-|-|
| `register(month, terms)` | Adds the pool of cards that were issued in a month. |
| `post_day(date, redemptions)` | Posts one whole day, and returns an entry for each pool that it names. Each day has to be later than the last. |
| `revise(month, date, rate)` | Changes the expected rate, and returns a catch-up, or a reversal if the expected breakage fell. A catch-up is refused if it would take the state's share or value that's been spent, which only a rate below `actual_rate()` can do. |
| `close(month, date)` | Closes a pool for good, and reports the value that was neither redeemed, recognized nor owed to the state. It posts no revenue. |
| `pools[month]` | A pool's `terms`, `redeemed`, `recognized`, `excess()` and `actual_rate()`. This panics for a month that isn't registered, where `pools.get(month)` returns none. |

A call that's refused fails with a `Refusal` that says why. An `Amount` is from 0 to 92,233,720,368,547,758.07, and a `Rate` is above 0 and at most 1, with six decimal places. Read them from text with `read_amount` and `read_rate`, which return none for anything else. To keep a ledger between runs, use `json.encode(ledger)` and `json.decode<Ledger>(text)`.

**If customers redeem more than was expected,** they spend value that's already been recognized. Entries then show that revenue as `excess`, and the pool won't close until it's reversed. Revising the pool to its `actual_rate()` does that. demo/main.stet shows how (`stet run demo/main.stet`), and NOTES.md has the open questions.

## What's proved
For pools of any size, and any sequence of calls on a ledger that's new or was read back:
- A pool's entries add up to its exact target, rounded down to the cent.
- Recognized revenue never exceeds the expected breakage, and once redemptions reach the expected total, it's all of it, rounded down to the cent.
- Recognized revenue always leaves the state's share of the value sold. While redemptions are within the expected total, and once a pool is closed, it also fits in what's unredeemed after that share. In between, each entry reports exactly the revenue that doesn't fit as its `excess`.
- No call adds revenue out of the state's share or out of value that's been spent, except for a day whose redemptions take a pool past its expected total.
- Only a reversal is negative, and a revision is a reversal exactly when the expected breakage fell. No call takes revenue back unless the pool's rate rose.
- A day's redemptions are each counted once, in their own pool, and a day that's been posted can never be posted again.
- A day gives one entry for each pool that it names, in the order first named, and changes no other pool. Each entry has the call's date, and its pool's cumulative amount.
- A pool is open from the first day of its month until it's closed, and its `as_of` is that day or the date of its latest entry or closing. A closed pool never changes again.
- Valid calls are accepted. A call that's refused changes nothing, and its reason is true, including the pool, date or amount that it names.
- A closing report adds up to the value sold. It only gives the state less than was registered if there's no revenue and no remainder. Any open pool can be closed, after revising it to its actual rate if it has redemptions.
- A ledger that's saved as JSON reads back equal.
- The package never overflows or panics.

The proofs assume that Stet's own libraries keep their claims, and that memory doesn't run out. They end at what a call returns, so booking each entry once, and saving the ledger along with those entries, is up to the caller.

**Checked at run time:** a ledger that's read from JSON is refused if a pool's figures disagree with each other, if a pool is dated before its month, or if it has redemptions and no day was posted in or after its month. That can't catch an older copy, or an edit that gives another possible ledger, such as moving `last_posted` back to an earlier day that's still in or after those months. Either would let a day be posted again. A missing `owed_to_state` is read as zero, so a pool with no redemptions yet can lose the state's share that way. `json.decode_strict` catches that field if it's misspelled, but not if it's deleted.

**Only tested:** the wording of each refusal, reading amounts and rates from text, and the JSON's layout. That every ledger that's read could have been made by calls is tested on all the cases of a small world of two pools. The tests also compare the ledger with a model in big integers.
