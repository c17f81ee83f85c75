// A day's lines, and what they add up to for each pool.

// What one day adds to a pool, in cents. Only the totals at the end of the day count, so these are
// wide enough for any number of lines, even if they pass the largest amount on the way.
pub data Totals {
  redeemed: Cents = 0,
  sold: Cents = 0,  // Sales, less refunds.
  owed: Cents = 0,
  is_amended: Bool = false,  // Whether there's any line but a redemption, even for zero.
}

// A list has at most 2^56 lines, and each is below 2^63.
pub type Cents = i128 where -(1 << 119) <= it <= 1 << 119
