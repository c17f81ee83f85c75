// A day's lines, and what they add up to for each pool.

import time { YearMonth }

import ./terms { Amount }

pub type LineKind =
  | redemption
  | sale       // Adds to the value sold. A reload is a sale in its card's pool.
  | refund     // Takes from the value sold, and isn't a redemption.
  | more_owed  // Adds to what's owed to the state.
  | less_owed  // Takes from it.

// Something that happened to the cards issued in one month.
pub data Line { pool: YearMonth, kind: LineKind, amount: Amount }

// What one day adds to a pool, in cents. Only the totals at the end of the day count, so these are
// wide enough for any number of lines, even if they pass the largest amount on the way.
pub data Totals {
  redeemed: Spent = 0,
  sold: Cents = 0,  // Sales, less refunds.
  owed: Cents = 0,
  is_amended: Bool = false,  // Whether there's any line but a redemption, even for zero.
}

// A list has at most 2^56 lines, and each is below 2^63.
pub type Cents = i128 where -(1 << 119) <= it <= 1 << 119
pub type Spent = Cents where it >= 0

// Adds up each pool's lines. The pools are in the order first named.
internal fn totals_of(lines: [Line]) -> Map<YearMonth, Totals> {
  var totals = Map<YearMonth, Totals>()
  for line in lines {
    edit total = totals.get_or_insert(line.pool, Totals {})
    cents = line.amount.units
    match line.kind {
      :redemption => total.redeemed += cents
      :sale => total.sold += cents
      :refund => total.sold -= cents
      :more_owed => total.owed += cents
      :less_owed => total.owed -= cents
    }

    if line.kind != :redemption { total.is_amended = true }
  }

  totals
}
