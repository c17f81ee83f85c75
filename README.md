# breakage
A retailer that sells gift cards expects part of their value never to be redeemed. That part is called *breakage*, and it may be recognized as revenue, but only in step with actual redemptions. This Stet package works out those revenue entries.

You keep a *ledger*, which has one *pool* for the cards that were issued in each month. A pool has the value sold, the share of it that staff expect to be redeemed (its *rate*), and the value that's *owed* to the state as unclaimed property. Its revenue is always its *target*:

    expected redemptions = sold × rate
    expected breakage    = sold − expected redemptions − owed, or else zero
    target               = expected breakage × redeemed ÷ expected redemptions, at most the expected breakage

The arithmetic is exact, and only the target is rounded, down to the cent. Each entry is the change in that rounded target. The package reads no clock and no files.

## An example
Add the package to your project with `stet add PATH/TO/THIS/FOLDER finance/breakage`. Put this in src/main.stet, and run it with `stet run src/main.stet`.

```stet
import json
import time { Date, YearMonth }

import finance/breakage { Entry, Ledger, Line, Terms }

const january = YearMonth { year: 2027, month: 1 }

// A real program would write the entry to its general ledger here.
fn book(entry: Entry) { Console.print("{entry.date} {entry.kind} {entry.amount}") }

fn main() {
  // Register the month with nothing sold, since its sales will arrive as daily lines.
  var ledger = Ledger.new()
  ledger.register(january, Terms { sold: 0, rate: 0.8 })

  // Post all of a day's lines at once, and book every entry that comes back.
  first_day = Date { year: 2027, month: 1, day: 4 }
  first_lines = [
    Line { pool: january, kind: :sale, amount: 1000 },
    Line { pool: january, kind: :more_owed, amount: 50 },
    Line { pool: january, kind: :redemption, amount: 400 },
  ]
  for entry in ledger.post_lines(first_day, first_lines) { book(entry) }

  // Save this text along with the day's entries, and read it back on the next run.
  saved = json.encode(ledger)
  var restored = json.decode<Ledger>(saved)

  // When the cards expire, post their last day, and then expire the pool on that day.
  last_day = Date { year: 2027, month: 12, day: 31 }
  last_lines = [Line { pool: january, kind: :redemption, amount: 100 }]
  for entry in restored.post_lines(last_day, last_lines) { book(entry) }

  expiry = restored.expire(january, last_day)
  book(expiry.entry)
  Console.print("recognized {expiry.closing.recognized}, remainder {expiry.closing.remainder}")
}
```

It prints this:

```text
2027-01-04 catch_up 0.00
2027-01-04 recognition 75.00
2027-12-31 recognition 18.75
2027-12-31 catch_up 356.25
recognized 450.00, remainder 0.00
```

A *recognition* is the revenue for a day's redemptions. When a pool's rate or totals change, a *catch-up* adds revenue for its earlier redemptions, or a *reversal* takes some back. To see a revision, a reversal and a closing, run `stet run demo/main.stet` in this folder.

## The calls
| Call | What it does |
|-|-|
| `register(month, terms)` | It adds the pool of cards that were issued in a month. |
| `post_lines(date, lines)` | It posts one whole day, and returns the entries of the pools that the day names. Each line is a `:redemption`, `:sale`, `:refund`, `:more_owed` or `:less_owed`. A reload is a sale in its card's pool. |
| `post_day(date, redemptions)` | It does the same for a day that only has redemptions. |
| `revise(month, date, rate)` | It changes a pool's rate, and returns a catch-up, or a reversal if the expected breakage fell. A catch-up is refused if it would take the state's share or value that's been spent. |
| `close(month, date)` | It closes a pool whose cards never expire, posts no revenue, and returns a report. |
| `expire(month, date)` | It books the last of a pool's revenue and closes it, and returns that `entry` and the `closing` report. |

A day is posted once, by either call, and has to be later than the last. A revision or a closing can't be dated before the last posted day, since earlier days may have been reported. A call that's refused fails with a `Refusal` that says why.

`pools[month]` has a pool's `terms`, `redeemed` and `recognized`. It panics for a month that isn't registered, where `pools.get(month)` returns none.

An `Amount` is from 0 to 92,233,720,368,547,758.07. A `Rate` is above 0 and at most 1, with six decimal places. Making one that's out of range panics, so read them from text with `read_amount` and `read_rate`, which return none for anything else.

## How a day changes a pool's rate
A pool's `given_rate()` is the one that staff last gave it, by registering, revising or expiring. Its *actual rate*, `actual_rate()`, is the share of the value sold that's been redeemed, rounded up. A revision can only be refused as too low if it's below that.

Revenue has to fit in the value that's neither redeemed nor owed, and any that didn't would be an *excess*. If customers redeem so much that a day would leave one, they have *overtaken* the estimate. The pool then takes the actual rate that it will have after that day, and gets a reversal, even if it's zero, just before its recognition. It keeps that rate until it's overtaken again, revised or amended.

A pool is *amended* on a day that has any line for it but a redemption, even for zero. Only its totals at the end of the day count.
- It goes back to its given rate if that leaves no excess, so late sales undo a rate that was raised for want of them.
- Otherwise, in its month of issue, it takes its actual rate.
- After that month it keeps its current rate, and only takes its actual rate if the current one would leave an excess too.

An amended pool gets exactly two entries, even if they're zero. The first brings its earlier redemptions to their target at the new totals and rate. It's a reversal if it's negative, and otherwise a catch-up, so revenue can fall while the rate doesn't rise. The second is the recognition.

A day is refused if a pool would refund more than is left, owe less than zero, hold more than the largest amount, or have more redeemed or owed than was sold.

## Closing and expiring
Expire a pool once its cards can't be redeemed any more, and close it if they never expire. **Both are final,** so choose first. A closed pool can't be expired.

The report's `remainder` is the value that was neither redeemed, recognized nor owed, and `unrecognized_breakage` is the part of that which was expected breakage. Its `owed_to_state` is the state's whole share, or all that's unredeemed if customers have spent some of that share.

What *lapses* when cards expire is all that was neither redeemed nor owed. To book it, the pool takes its actual rate, unless nothing was redeemed or that rate is higher than its own. Either way, the rate that it ends with becomes its given rate, and it gets one catch-up, even if that's zero.

**An expiry has to be dated on the last posted day,** so that it counts that day's redemptions. Post that day first, even if it has no lines. If some of the pool's lines are still to arrive, wait and expire it on the day that posts them, since an expired pool takes no more.

## Warnings
**Book every entry.** A pool can get two in a day, so don't expect one for each pool.

**Never post a payment to the state.** What's owed is the state's whole share, paid or not, and `:less_owed` is only for a share that was overstated. The package can't tell a payment from such a correction, so it would turn the state's money into revenue. Take a pool of 1,000.00 at 0.8, with 50.00 owed and 400.00 redeemed. If paying the 50.00 is posted, expiring the pool recognizes 600.00, though only 550.00 is ours. Keep payments in your own books, and take them off a report's `owed_to_state` to find what's left to pay.

**Check each redemption before you post it.** No call undoes one, because revenue may only fall for a lowered estimate. If that same pool has a redemption of 50.00 typed as 500.00, it has 50.00 recognized, where 84.37 is right. Don't offset that with a sale, which leaves both totals wrong.

**Check that no date is in the future.** The package doesn't know today's date, and no call undoes one that's mistyped. A day that's posted as 2072 blocks every day, revision, closing and expiry before then, for every pool. A revision with that date blocks its pool and every day that names it, and a closing keeps its date for good.

**Keep each day's saved ledger, and a record of your calls.** They're the only way back from a wrong redemption or date:
1. Take the ledger that was saved before the mistake.
2. Repeat every call since, in order and for every pool, with the mistake corrected.
3. Replace the entries and reports that those calls gave with the new ones. Booking both would count revenue twice.

**After its month, a raised rate goes all the way back or doesn't fall at all.** If late sales still leave a pool past what staff expected, it can earn too little until they revise it. Take a pool at 0.8 that sold and redeemed 100.00, so that its rate is 1. A late sale of 25.00 brings back 0.8, and 25.00 of revenue. One of 20.00 leaves it at 1, with no revenue, until it's revised to its actual rate.

**Check an expiry's `remainder`, and book it by hand.** Revenue never passes its target, and in two cases that can be less than what lapsed.
- The actual rate is rounded up, as most are. A pool of 100,000.00 at 0.9, with 2,000.00 owed and 85,000.01 redeemed, has 0.11 left. This grows with the pool, and is larger if very little of it was redeemed.
- If nothing was redeemed, nothing is recognized, and all that lapsed is left.

**Don't edit a saved ledger by hand.** It has no checksum, and reading it can't catch these:
- An older copy is read, and so is an edit that gives another possible ledger. Moving `last_posted` back, or deleting it before anything is redeemed, can let a day be posted again, or an entry be dated before it.
- A raised rate may never have been the pool's actual rate, since its earlier totals aren't saved.
- A missing `owed_to_state` is read as zero if the other figures still agree, as they do before anything is redeemed. The state's share is then lost.
- A missing `raised_from` makes the current rate the given one.

`json.decode_strict` catches those fields if they're misspelled, but not if they're deleted.

**Use `must only panic explicitly`, and not `must not panic`.** Stet won't release a program that says `must not panic` if it posts a day, revises, closes, expires or reads a ledger, even though those calls are proved here not to panic.

## What's proved
These hold for pools of any size, and for any sequence of calls on a ledger that's new or was read back. A pool that was saved with an excess has a few exceptions, which are under "Earlier versions".

**Revenue**
- A pool's entries add up to its exact target, rounded down to the cent.
- Revenue never exceeds the expected breakage. Once redemptions reach the expected total, all of it is recognized, rounded down to the cent.
- No call adds revenue out of the state's share or value that's been spent, and no entry leaves an excess.
- Only a reversal is negative, and a revision is a reversal exactly when the expected breakage fell.
- Revenue only falls if the pool expects less breakage, either in all or for each dollar that's expected to be redeemed. Unless the pool is amended, that takes a higher rate.

**Days**
- Each line is counted once, in its own pool, and nothing else changes the value sold or owed. A day can't be posted twice.
- A day gives one recognition for each pool that it names, in the order first named, and changes no other pool.
- Each of those pools gets the rate and the entries that are described above. Only registering, revising and expiring set its given rate.
- An amended pool that has redeemed no more than staff expected has all the revenue that their rate gives it.
- A pool that's amended in its month of issue has the same rate and revenue as if it had been registered with its given rate and its new totals, and had all its redemptions that day.

**Closing and expiring**
- A pool is open from the first day of its month until it's closed, and after that it never changes.
- An open pool can be closed on any date that isn't too early. Its report adds up to the value sold, and only gives the state less than it's owed if there's no revenue and no remainder.
- A pool can be expired exactly when it's open and the date is the last posted day, unless its `as_of` is later. It expires whole or not at all, at the rate described above, and no other pool changes.
- An expiry never lowers revenue. Its entry is exactly the change in the pool's revenue, and its report shows the revenue after that.
- An expiry books all that lapsed if the share that was redeemed fits exactly in a six-place rate, or is above the rate that the pool keeps. Otherwise, if anything was redeemed, the remainder is less than 0.01 + sold ÷ (1,000,000 × rate).

**Dates, refusals and saving**
- Each entry has the call's date and its pool's cumulative amount. A pool's `as_of` is the date of its latest entry or closing, or else the first day of its month.
- No entry or closing is dated before a day that was already posted. A call that's refused as backdated names the earliest date that the pool would take, though an expiry may still have to wait for that day to be posted.
- Valid calls are accepted. A call that's refused changes nothing, and its reason is true, including the pool, date or amount that it names.
- A ledger that's saved as JSON reads back equal.
- The package's calls never overflow or panic.

The proofs assume that Stet's own libraries keep their claims, and that memory doesn't run out. They end at what a call returns, so it's up to you to post the right lines, book each entry once, and save the ledger along with those entries. The state's share is only protected as it was posted.

## What's checked on reading, and what's only tested
Reading a ledger fails if a pool's figures disagree with each other, if it's dated before its month, or if it has redemptions and no day was posted in or after its month. A pool that's above its given rate also has to have redemptions, no excess, and dates that allow that rate.

These are only tested:
- Tests check the wording of each refusal, which fault is named if a day has several, reading amounts and rates from text, the JSON's layout, reading what earlier versions saved, and the example above.
- Every ledger that's read could have been made by calls, in this version or an earlier one. That's tested on all the cases of a small world of two pools.
- An overtaken pool's two entries equal those of revising by hand and then posting. That's tested on generated pools.
- The ledger agrees with a separate model in big integers, on generated calls.

To check it all, run `stet prove --thorough` and `stet test --thorough --scripts` in this folder.

## Earlier versions
Skip this unless you've used an earlier version of the package. The ledgers that it saved still read as they were.

**If you upgrade from before daily lines,** Stet stops your next release, saying that some saved values "may not pass as today's". They do, so give `stet accept` the `:same` answer that it offers for each type.

**A pool may have been saved with an excess,** which its `excess()` shows. No call adds to one, and these rules for it are proved too:
- A day that names the pool, even for zero, leaves no excess.
- A revision's entry reports exactly how much is left, and a revision to the actual rate leaves none.
- The pool can't be closed while it has the excess, but it can be expired. It then takes its actual rate, even though that's higher, and its entry is a reversal that leaves no excess.

**A pool may have been left at a raised rate, despite late sales.** It stays there until it's next revised or amended, even by a sale of 0.00.

**A pool that was saved without a given rate** has its current rate as that one. A version from before that rate was saved can read today's ledgers too, but forgets it.
