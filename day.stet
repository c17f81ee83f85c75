// A day's lines, and what they add up to for each pool.

import time { YearMonth }

import ./refusal { Refusal }
import ./terms { Amount }

pub type LineKind =
  | redemption  // No line undoes one. README.md gives the way back from one that's mistyped.
  | sale  // Adds to the value sold. A reload is a sale in its card's pool.
  | refund  // Takes from the value sold, and isn't a redemption.
  | more_owed  // Adds to what's owed to the state, which is its whole share, paid or not.
  | less_owed  // Only corrects a share that was overstated. Payments to the state are never posted.

// Something that happened to the cards issued in one month.
pub data Line { pool: YearMonth, kind: LineKind, amount: Amount }

// What one day adds to a pool, in cents. Only the totals at the end of the day count, so these are
// wide enough for any number of lines, even if they pass the largest amount on the way.
pub data Totals {
  redeemed: Spent = 0,
  sold: Cents = 0,  // Sales, less refunds.
  owed: Cents = 0,
  is_amended: Bool = false,  // Whether there's any line but a redemption, even for zero.
} where is_amended or (sold == 0 and owed == 0)

// A list has at most 2^56 lines, and each is below 2^63.
pub type Cents = i128 where -(1 << 119) <= it <= 1 << 119
pub type Spent = Cents where it >= 0

// Adds up each pool's lines. It takes them from any list, so that a day of redemptions needn't be
// copied. With `stops_at_largest`, it refuses the first line that takes a pool's redemptions past
// the largest amount, since no pool can have sold that much.
internal fn totals_of<T>(
  items: [T],
  line_of: pure fn(T) -> Line,
  stops_at_largest: Bool,
) -> Map<YearMonth, Totals> fails Refusal {
  spec lines = items.map(line_of)
  claim if succeeds { are_totals_of(result, lines) }
  claim if fails reason { stops_at_largest and redeems_past_largest(lines, reason) }

  var totals = Map<YearMonth, Totals>()
  for at, item in items {
    invariant every month: YearMonth { totals.has(month) == (first_line_for(month, lines) < at) }
    invariant every month: YearMonth {
      (totals.get(month) else Totals {}).exact() == change_to(month, lines[..at])
    }

    invariant every i in 1..totals.size {
      first_line_for(totals.entry_list()[i - 1].key, lines)
        < first_line_for(totals.entry_list()[i].key, lines)
    }

    invariant every _, total in totals {
      most = at * Int.max_value()
      total.redeemed <= most and -most <= total.sold <= most and -most <= total.owed <= most
    }

    line = line_of(item)
    prove line == lines[at]
    edit total = totals.get_or_insert(line.pool, Totals {})
    if line.kind != :redemption { total.is_amended = true }
    cents = line.amount.units
    match line.kind {
      :redemption => total.redeemed += cents
      :sale => total.sold += cents
      :refund => total.sold -= cents
      :more_owed => total.owed += cents
      :less_owed => total.owed -= cents
    }

    if stops_at_largest and total.redeemed > Int.max_value() {
      fail :redeemed_more_than_sold(line.pool)
    }
  }

  totals
}

// The claims are written in terms of these definitions. Their amounts are in cents.

// The same as Totals, with no limit.
pub spec data Change { redeemed: Int, sold: Int, owed: Int, is_amended: Bool }

pub spec fn Totals.exact(self) -> Change {
  Change { redeemed: @redeemed, sold: @sold, owed: @owed, is_amended: @is_amended }
}

// Whether these are the totals of each pool that some lines name, in the order first named.
pub spec fn are_totals_of(totals: Map<YearMonth, Totals>, lines: [Line]) -> Bool {
  (every month: YearMonth { totals.has(month) == has_line_for(month, lines) })
    and (every month: YearMonth {
      (totals.get(month) else Totals {}).exact() == change_to(month, lines)
    })
    and every i in 1..totals.size {
      first_line_for(totals.entry_list()[i - 1].key, lines)
        < first_line_for(totals.entry_list()[i].key, lines)
    }
}

// Whether `reason` names a month whose redemptions add up to more than the largest amount.
pub spec fn redeems_past_largest(lines: [Line], reason: Refusal) -> Bool {
  reason is :redeemed_more_than_sold(month)
    and has_line_for(month, lines)
    and total_of(:redemption, month, lines) > Int.max_value()
}

pub spec fn change_to(month: YearMonth, lines: [Line]) -> Change {
  Change {
    redeemed: total_of(:redemption, month, lines),
    sold: total_of(:sale, month, lines) - total_of(:refund, month, lines),
    owed: total_of(:more_owed, month, lines) - total_of(:less_owed, month, lines),
    is_amended: lines.any(line => line.pool == month and line.kind != :redemption),
  }
}

pub spec fn total_of(kind: LineKind, month: YearMonth, lines: [Line]) -> Int {
  lines.sum(line => if line.kind == kind and line.pool == month { line.amount.units } else { 0 })
}

pub spec fn has_line_for(month: YearMonth, lines: [Line]) -> Bool {
  lines.any(line => line.pool == month)
}

// The index of the first line that names a month, or the number of lines if none does.
pub spec fn first_line_for(month: YearMonth, lines: [Line]) -> Int {
  lines.find_where(line => line.pool == month) else lines.size
}
