# Reviews

## 2027-01-07, after expiry was added (bb3aa32)
**No bug was found,** but expiry falls short of its ticket. That's the first item for the owner, below.

### What was tried
All of it went through a separate program that imports the package.
- 420,000 random calls, against a model in exact fractions that was written from the spec, the tickets and the notes. They had pools from nothing to the largest amount, edge rates, repeated and early dates, and saving and reading in between. Every entry, report and refusal agreed. For a day with a bad line, only the fact of its refusal was compared.
- Ledgers saved by five earlier versions and read by this one, and the reverse. All were read. A saved excess was put through each call.
- A saved ledger cut short at every byte, doubled, or given a repeated pool or field, a third decimal place or February 30. All were refused.
- About 50 odd amounts and rates in text, the years 0 and 9999, and README.md's two programs.
- Size: 360 pools posted daily for 30 years took 4 s. A day of two million lines, and posting and expiring 120,000 pools, each took under 1 s.

### For the owner to decide
1. **Expiring usually leaves a remainder to book by hand, though the ticket says that it leaves none.** This is the open question in NOTES.md. It isn't counted as a bug, since at the pool's six-place rate SPEC.md rules out the ticket's answer. The call succeeds and is final, and only the report's remainder shows the shortfall. The last row is the oddest: revenue already equaled what lapsed, so plain closing leaves 0.00, but expiring takes 1.25 back.

   | Sold | Rate | Owed | Redeemed | Lapsed | Revenue before | Revenue after expiring | Remainder |
   |-|-|-|-|-|-|-|-|
   | 100,000.00 | 0.9 | 2,000.00 | 85,000.01 | 12,999.99 | 7,555.55 | 12,999.88 | 0.11 |
   | 50,000,000.00 | 0.9 | 0.00 | 42,500,000.01 | 7,499,999.99 | 4,722,222.22 | 7,499,941.17 | 58.82 |
   | 1,000,000.00 | 0.8 | 0.00 | 0.01 | 999,999.99 | 0.00 | 9,999.99 | 990,000.00 |
   | 1,000.00 | 0.8 | 50.00 | 0.00 | 950.00 | 0.00 | 0.00 | 950.00 |
   | 1,000,000.01 | 0.8 | 0.00 | 800,000.01 | 200,000.00 | 200,000.00 | 199,998.75 | 1.25 |

2. **Correcting a mistaken line doesn't undo the rate that it raised,** once the pool's month has ended. January's pool sold 1,000.00 at 0.8, owes 50.00, and has 400.00 redeemed and 75.00 recognized. A refund of 590.00 on February 2 reverses the 75.00. A sale of 590.00 on February 3 restores the totals, but the rate stays at 0.975610 and the revenue at 0.00, until staff revise it. That follows the rules. Should it?
3. **An expiry that's dated ahead closes the pool at once.** Expire that pool, with its 75.00, as of December 31 when February 1 is the last posted day. It books 475.00, and February 2 is then refused whole if it redeems anything from the pool. You've decided that callers check for future dates, but an expiry date is known in advance, so this one is easy to enter early.

These gaps are already decided, and are as README.md says. A day that's mistyped as 2072 blocks every later call with a true date. Deleting `owed_to_state` or `last_posted` from a saved ledger with no redemptions goes unnoticed, and loses the state's share or lets a day's sales be posted twice.

## 2027-01-07, a second look at the same code (8f822d0)
**No bug was found.** There are four new items for the owner, and the first could put the state's money in revenue.

### What was tried
This review looked where the one above didn't. It used programs that add the package by `stet add`.
- 300,000 targets that were built from a known answer: on a whole cent, just either side of one, and at the expected total, up to the largest pool. All were right, in a release build and a development one.
- 300 retailers, simulated card by card for 150 days, across a year's end and a leap day. The entries and closing reports added up to what was left on the cards. Shuffling or splitting lines, leaving out other pools' lines, and saving and reading daily changed no pool's entries.
- A saved ledger that was rewritten by Python or jq, given a byte-order mark, or kept with its entries in a caller's own record. Each was read. A pool that was repeated under another spelling was refused. Of 2,755 one-bit changes, 138 were read as a different ledger, which README.md warns of.
- Ten ways for a caller to change a ledger without its public calls. None compiles.
- The package's release, its tests as JavaScript and as Wasm, and its proofs from inside a caller. All pass.
- Size: saving and reading 120,000 pools took under 1 s, and doing so daily for 360 pools over 10 years took 1.5 s.

### For the owner to decide
Pool A is January's. It sold 1,000.00 at 0.8, owes 50.00, and has 400.00 redeemed and 75.00 recognized.

1. **There's no line for paying the state, and the obvious one turns the payment into revenue.** Staff pay A's 50.00, and post it as `:less_owed`, since they no longer owe it. That gives a catch-up of 25.00. Expiring A then leaves 600.00 recognized, though only 550.00 is ours. Adding a refund of 50.00 still gives the catch-up. The figures are right if the payment is never posted, but neither README.md nor NOTES.md says that "owed" has to include what's been paid. Should they, or should a payment have its own line?
2. **A redemption can never be corrected.** A's 50.00 on February 2 is mistyped as 500.00. Its revenue falls to 50.00, where it should have risen to 84.37. No line lowers what's redeemed, a revision back to 0.8 is refused, and so is a day that redeems over 100.00, though the cards still hold 550.00. Expiring leaves 50.00 recognized, and not 500.00. An offsetting sale of 450.00 and that revision give 186.20, which is too much. The only way back is an earlier saved ledger, and README.md only warns of that for dates.
3. **Sales that arrive after their month has ended don't reset an overtaken rate,** though NOTES.md says to put late lines in a later day. January's pool is at 0.8, and has posted 100.00 sold and 100.00 redeemed by January 31. Its other 9,900.00 of sales are posted on February 1, and 3,900.00 is redeemed on February 2. Its rate stays at 1 and its revenue at 0.00, until staff revise it. With those sales on January 31, it has 1,000.00. This is the same rule as item 2 of the last review, but it needs no mistake.
4. **A program that says `must not panic` can't be released if it calls `post_day` or reads a ledger,** though README.md says that the calls never panic. Stet refuses it with "`post_day` may panic", even after `stet prove deps`. No panic was seen, and `must only panic explicitly` is accepted. Do callers need the stricter line?

A caller that recorded its saved types before daily lines were added is also stopped at its next release, with "Some `Ledger` values that were saved may not pass as today's". The last review found that those ledgers do read, so `:same` is the right answer to give `stet accept`. README.md doesn't mention it.
