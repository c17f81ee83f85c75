# Reviews

## 2027-01-07, after expiry was added (bb3aa32)
**No bug was found,** but expiry falls short of its ticket. That's the first item for the owner, below.

### What was tried
All of it went through a separate program that imports the package.
- 420,000 random calls, against a model in exact fractions that was written from the spec, the tickets and the notes. They had pools from nothing to the largest amount, edge rates, repeated and early dates, and saving and reading in between. Every entry, report and refusal agreed. For a day with a bad line, only the fact of its refusal was compared.
- Ledgers saved by five earlier versions and read by this one, and the reverse. All were read. A saved excess was put through each call.
- A saved ledger cut short at every byte, doubled, or given a repeated pool or field, a third decimal place or February 30. All were refused.
- About 50 odd amounts and rates in text, the years 0 and 9999, and README.md's two programs.
- Size: 360 pools posted daily for 30 years took 4 s. A day of two million lines, and posting and expiring 120,000 pools, each took under 1 s.

### For the owner to decide
1. **Expiring usually leaves a remainder to book by hand, though the ticket says that it leaves none.** This is the open question in NOTES.md. It isn't counted as a bug, since at the pool's six-place rate SPEC.md rules out the ticket's answer. The call succeeds and is final, and only the report's remainder shows the shortfall. The last row is the oddest: revenue already equaled what lapsed, so plain closing leaves 0.00, but expiring takes 1.25 back.

   | Sold | Rate | Owed | Redeemed | Lapsed | Revenue before | Revenue after expiring | Remainder |
   |-|-|-|-|-|-|-|-|
   | 100,000.00 | 0.9 | 2,000.00 | 85,000.01 | 12,999.99 | 7,555.55 | 12,999.88 | 0.11 |
   | 50,000,000.00 | 0.9 | 0.00 | 42,500,000.01 | 7,499,999.99 | 4,722,222.22 | 7,499,941.17 | 58.82 |
   | 1,000,000.00 | 0.8 | 0.00 | 0.01 | 999,999.99 | 0.00 | 9,999.99 | 990,000.00 |
   | 1,000.00 | 0.8 | 50.00 | 0.00 | 950.00 | 0.00 | 0.00 | 950.00 |
   | 1,000,000.01 | 0.8 | 0.00 | 800,000.01 | 200,000.00 | 200,000.00 | 199,998.75 | 1.25 |

2. **Correcting a mistaken line doesn't undo the rate that it raised,** once the pool's month has ended. January's pool sold 1,000.00 at 0.8, owes 50.00, and has 400.00 redeemed and 75.00 recognized. A refund of 590.00 on February 2 reverses the 75.00. A sale of 590.00 on February 3 restores the totals, but the rate stays at 0.975610 and the revenue at 0.00, until staff revise it. That follows the rules. Should it?
3. **An expiry that's dated ahead closes the pool at once.** Expire that pool, with its 75.00, as of December 31 when February 1 is the last posted day. It books 475.00, and February 2 is then refused whole if it redeems anything from the pool. You've decided that callers check for future dates, but an expiry date is known in advance, so this one is easy to enter early.

These gaps are already decided, and are as README.md says. A day that's mistyped as 2072 blocks every later call with a true date. Deleting `owed_to_state` or `last_posted` from a saved ledger with no redemptions goes unnoticed, and loses the state's share or lets a day's sales be posted twice.
