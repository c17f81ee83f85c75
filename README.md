# breakage
A Stet package that recognizes the value of gift cards that's expected never to be redeemed (breakage) as revenue, in step with actual redemptions. For each month's pool of cards:

    expected redemptions = sold × rate
    expected breakage    = sold − expected redemptions − owed to the state, or else zero
    target               = expected breakage × redeemed ÷ expected redemptions, at most the expected breakage

*Owed* always means the state's whole share, paid or not. The arithmetic is exact, and only the target is rounded, down to the cent. Each entry is the change in that rounded target. The package reads no clock and no files.

## Using it
Add it to your project with `stet add PATH/TO/THIS/FOLDER finance/breakage`.

```stet
import time { Date, YearMonth }

import finance/breakage { Ledger, Redemption, Terms }

fn main() {
  january = YearMonth { year: 2027, month: 1 }
  today = Date { year: 2027, month: 2, day: 1 }

  var ledger = Ledger.new()
  ledger.register(january, Terms { sold: 1000, rate: 0.8, owed_to_state: 50 })

  for entry in ledger.post_day(today, [Redemption { pool: january, amount: 400 }]) {
    Console.print("{entry.kind} {entry.amount}")  // recognition 75.00
  }

  revision = ledger.revise(january, today, 0.9)
  Console.print("{revision.kind} {revision.amount}")  // reversal -52.78

  Console.print("remainder {ledger.close(january, today).remainder}")  // remainder 527.78
}
```

To feed in a month daily, register it with nothing sold, and give each day's lines to `post_lines`:

```stet
import time { Date, YearMonth }

import finance/breakage { Ledger, Line, Terms }

fn main() {
  january = YearMonth { year: 2027, month: 1 }

  var ledger = Ledger.new()
  ledger.register(january, Terms { sold: 0, rate: 0.8 })

  monday = [
    Line { pool: january, kind: :sale, amount: 600 },
    Line { pool: january, kind: :more_owed, amount: 30 },
    Line { pool: january, kind: :redemption, amount: 100 },
  ]
  for entry in ledger.post_lines(Date { year: 2027, month: 1, day: 4 }, monday) {
    Console.print("{entry.kind} {entry.amount}")  // catch_up 0.00, then recognition 18.75
  }

  tuesday = [
    Line { pool: january, kind: :sale, amount: 450 },
    Line { pool: january, kind: :refund, amount: 50 },
    Line { pool: january, kind: :more_owed, amount: 20 },
    Line { pool: january, kind: :redemption, amount: 300 },
  ]
  for entry in ledger.post_lines(Date { year: 2027, month: 1, day: 5 }, tuesday) {
    Console.print("{entry.kind} {entry.amount}")  // catch_up 0.00, then recognition 56.25
  }
}
```

| Call | What it does |
|-|-|
| `register(month, terms)` | Adds the pool of cards that were issued in a month. |
| `post_day(date, redemptions)` | Posts one whole day that only has redemptions, and returns a recognition for each pool that it names, after a reversal if the pool's estimate was overtaken. Each day has to be later than the last. |
| `post_lines(date, lines)` | Posts one whole day, whose lines are each a `:redemption`, `:sale`, `:refund`, `:more_owed` or `:less_owed`. A reload is a sale in its card's pool. `:less_owed` is only for a share that was overstated, and never for a payment. A day is posted once, by this call or by `post_day`, so put its redemptions in the same list. |
| `revise(month, date, rate)` | Changes the expected rate, and returns a catch-up, or a reversal if the expected breakage fell. A catch-up is refused if it would take the state's share or value that's been spent, which only a rate below `actual_rate()` can do. |
| `close(month, date)` | For cards that never expire. Closes a pool for good, and reports the value that was neither redeemed, recognized nor owed to the state. It posts no revenue. The report's `owed_to_state` is the state's whole share, paid or not, or all that's unredeemed if that's less. |
| `expire(month, date)` | For cards that have expired, once that day is posted. Books what lapsed and closes the pool. It returns an `Expiry`, with that `entry` and the `closing` report. |
| `pools[month]` | A pool's `terms`, `redeemed`, `recognized`, `excess()`, `actual_rate()` and `given_rate()`, which is the rate that staff last gave by registering, revising or expiring. This panics for a month that isn't registered, where `pools.get(month)` returns none. |

A revision or a closing can be dated on or after the last posted day, but not before it, since those days may have been reported. **An expiry has to be dated on the last posted day,** so that it counts that day's redemptions. Post that day first, even if it has no lines. If some of the pool's lines are still to arrive, wait and expire it on the day that posts them, since an expired pool takes no more.

A call that's refused fails with a `Refusal` that says why. An `Amount` is from 0 to 92,233,720,368,547,758.07, and a `Rate` is above 0 and at most 1, with six decimal places. Read them from text with `read_amount` and `read_rate`, which return none for anything else. To keep a ledger between runs, use `json.encode(ledger)` and `json.decode<Ledger>(text)`.

**Check that no date is in the future before you pass it.** The package doesn't know today's date, and no call can undo one that's mistyped. A day that's posted as 2072 blocks every day, revision, closing and expiry before then, for every pool. A revision with that date blocks its pool, and every day that names it, and a closing keeps its date for good. The only way back is an earlier saved ledger, as for a mistyped redemption.

**Check each redemption before you post it, since no call undoes one.** There's no line for that, because revenue may only fall for a lowered estimate. Take a pool of 1,000.00 at 0.8, with 50.00 owed and 400.00 redeemed. If a redemption of 50.00 is typed as 500.00, it has 50.00 recognized, where 84.37 is right. Don't offset that with a sale, which leaves both totals wrong. The only way back is to:
1. Take the ledger that was saved before that day.
2. Repeat every call since, in order and for every pool, with the redemption corrected.
3. Replace the entries and reports that those calls gave with the new ones. Booking both would count revenue twice.

So keep each day's saved ledger, and a record of the calls that were made.

**Never post a payment to the state.** What's owed is the state's whole share, paid or not, and `:less_owed` is only for a share that was overstated. The package can't tell a payment from such a correction, so it would turn the state's money into revenue. Take a pool of 1,000.00, with 50.00 owed and 400.00 redeemed. If paying the 50.00 is posted as `:less_owed`, expiring the pool recognizes 600.00, though only 550.00 is ours. Keep payments in your own books, and take them off a closing's or an expiry's `owed_to_state` to find what's left to pay.

**If customers redeem more than was expected,** the package lowers the estimate by itself. Revenue that doesn't fit in what's neither redeemed nor owed to the state is an *excess*. If a day would leave a pool with one, the pool is first revised, on that date, to the actual rate that it will have after the day, rounded up. It gets two entries in a row: that reversal, even if it's zero, and then the recognition. So book every entry, and don't expect one for each pool. The new rate stays until it's overtaken too, or the pool is revised, or an amendment lowers it as described below. demo/main.stet shows it (`stet run demo/main.stet`).

**A pool is *amended* on a day that has any line for it but a redemption,** even for zero. Only its totals at the end of the day count. It goes back to `given_rate()` if that leaves no excess, so late sales undo a rate that was raised for want of them. Otherwise, in its month of issue, it takes its actual rate. After that month it keeps its current rate, and only takes its actual rate if the current one would leave an excess too. It gets exactly two entries, even if they're zero. The first brings its earlier redemptions to their target at the new totals and rate, and is a reversal if it's negative, and otherwise a catch-up. The second is the recognition. So revenue can fall while the rate doesn't rise. The day is refused if a pool would refund more than is left, owe less than zero, hold more than the largest amount, or have more redeemed or owed than was sold.

**After its month, a raised rate goes all the way back or doesn't fall at all.** If late sales still leave a pool past what staff expected, it can stay well above its actual rate, and earn too little until staff revise it. Take a pool at 0.8 that sold and redeemed 100.00, so that its rate is 1. A late sale of 25.00 brings back 0.8, and 25.00 of revenue. One of 20.00 leaves it at 1, with no revenue, until it's revised to its `actual_rate()`.

**Expire a pool once its cards can't be redeemed any more, and close it if they never expire.** Both are final, so choose first: a closed pool can't be expired. What *lapses* is all that was neither redeemed nor owed to the state. An expiring pool takes its actual rate. It keeps its own instead if nothing was redeemed, or if the actual rate is higher and it has no saved excess. Either way, that becomes its `given_rate()`. It gets exactly one entry, even if it's zero, which is a reversal if it was saved with an excess and still has it, and otherwise a catch-up. For a pool of 100,000.00 at 0.9, with 2,000.00 owed and 85,000.00 redeemed:

```stet
_ = ledger.post_day(today, [])  // Or today's lines, if it has any.
expiry = ledger.expire(january, today)
Console.print("{expiry.entry.kind} {expiry.entry.amount}")  // catch_up 5444.45
Console.print("recognized {expiry.closing.recognized}")  // recognized 13000.00
Console.print("remainder {expiry.closing.remainder}")  // remainder 0.00
```

**Check an expiry's `remainder`, and book it by hand.** Revenue never passes its target, even when a pool expires, and in two cases that can be less than what lapsed.
- The actual rate is rounded up to six places, as most are. Had that pool redeemed 85,000.01, it would have 0.11 left. This grows with the pool, and is larger if very little of it was redeemed.
- If nothing was redeemed, nothing is recognized, and all that lapsed is left.

A pool that was saved without a `given_rate()` has its current rate as that one. A version from before that rate was saved can read today's ledgers too, but forgets it. A pool that an earlier version left at a raised rate, despite late sales, stays there until it's next amended, even by a sale of 0.00, or revised. A ledger that was saved with an excess still reads as it was. That pool shows its `excess()`, and won't close, until a day names it, even for zero, or a revision reverses it, as one to its `actual_rate()` does. It can be expired as it is, and that entry reverses the excess.

## What's proved
These hold for pools of any size, and any sequence of calls on a ledger that's new or was read back.

**Revenue**
- A pool's entries add up to its exact target, rounded down to the cent.
- Revenue never exceeds the expected breakage. Once redemptions reach the expected total, all of it is recognized, rounded down to the cent.
- No call adds revenue out of the state's share, or out of value that's been spent.
- No call gives a pool an excess or adds to one. So after every entry, its revenue fits in what's neither redeemed nor owed to the state, unless an earlier version saved it with an excess.
- If a pool was saved with an excess, a day that names it leaves none, and a revision's entry reports exactly how much is left.
- Only a reversal is negative. A revision or an expiry is a reversal exactly when the expected breakage fell.
- Revenue only falls if the pool expects less breakage, either in all or for each dollar that's expected to be redeemed. Unless the pool is amended, that takes a higher rate.

**Days**
- Each line is counted once, in its own pool, and nothing else changes the value sold or owed. A day can't be posted twice.
- A day gives one recognition for each pool that it names, in the order first named, and changes no other pool.
- If a day amends a pool or changes its rate, one other entry comes just before the recognition. It brings the earlier redemptions to their target at the new totals and rate. For an amended pool it's a catch-up unless it's negative, and for any other it's a reversal.
- A pool that's amended in any month goes back to the rate that staff gave, if that leaves no excess. So if it has redeemed no more than staff expected, it has all the revenue that their rate gives it.
- Any other pool that a day names keeps the rate that it starts from, unless that would leave an excess. Then it takes its actual rate after that day, rounded up.
- It starts from its current rate, unless it's amended in its month of issue, when it starts from the rate that staff gave. Then it ends with the same rate and revenue as if it had been registered with that rate and its new totals, and had all its redemptions that day.
- Only registering, revising and expiring set the rate that staff gave.

**Closing and expiring**
- An open pool can be closed as it is, on any date that it takes, unless it was saved with an excess and still has it. Revising that pool to its actual rate lets it close.
- A closing report adds up to the value sold. It only gives the state less than it's owed if there's no revenue and no remainder.
- A pool only expires on the last posted day. Any open pool can be expired then, even with an excess, unless its `as_of` is later. It expires whole or not at all, and no other pool changes. It's closed at its actual rate, or at its own if it has no actual rate, or if that's higher and it has no excess.
- Expiring never lowers a pool's revenue, and is never a reversal, unless the pool has a saved excess.
- An expiry's entry is exactly the change in the pool's revenue, and its report shows the revenue after that.
- **An expiry doesn't always book all that lapsed.** It's proved to when the share that was redeemed fits exactly in a six-place rate, or is above the rate that the pool keeps. If the rate was rounded, the remainder is less than 0.01 + sold ÷ (1,000,000 × rate), which is small unless very little was redeemed. That limit doesn't apply to a pool with no redemptions, which books nothing.
- A pool is open from the first day of its month until it's closed. After that it never changes.

**Dates, refusals and saving**
- Each entry has the call's date, and its pool's cumulative amount. A pool's `as_of` is the date of its latest entry or closing, or else the first day of its month.
- No entry or closing is dated before a day that was already posted. A call that's refused as backdated names the earliest date that the pool would take, though an expiry may still have to wait for that day to be posted.
- Valid calls are accepted. A call that's refused changes nothing, and its reason is true, including the pool, date or amount that it names.
- A ledger that's saved as JSON reads back equal.
- The package's calls never overflow or panic. Your own code still panics if it makes an `Amount` or a `Rate` that's out of range, or asks for `pools[month]` of a month that isn't registered.

The proofs assume that Stet's own libraries keep their claims, and that memory doesn't run out. They end at what a call returns, so booking each entry once, and saving the ledger along with those entries, is up to the caller. So is posting the right lines: the state's share is only protected as it was posted.

**Checked at run time:** a ledger that's read from JSON is refused if a pool's figures disagree with each other, if a pool is dated before its month, or if it has redemptions and no day was posted in or after its month. A pool whose rate is above the one that staff gave also has to have redemptions, no excess, and dates that allow that rate.

There's no checksum, so don't edit a saved ledger by hand. Reading can't catch:
- An older copy, or an edit that gives another possible ledger. Moving `last_posted` back, or deleting it before anything is redeemed, can let a day be posted again, or an entry be dated before it.
- A raised rate that was never the pool's actual rate, since its earlier totals aren't saved.
- A missing `owed_to_state`, if the other figures still agree, as they do before anything is redeemed. It's read as zero, so the state's share is lost.
- A missing `raised_from`, which makes the current rate the one that staff gave.

`json.decode_strict` catches those fields if they're misspelled, but not if they're deleted.

**Only tested:** the wording of each refusal, reading amounts and rates from text, the JSON's layout, and reading what earlier versions saved. That every ledger that's read could have been made by calls, or has an excess or a raised rate that an earlier version could have saved, is tested on all the cases of a small world of two pools. That an overtaken pool's two entries equal those of revising by hand and then posting is tested on generated pools. The tests also compare the ledger with a model in big integers.
