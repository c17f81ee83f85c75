// The gift cards that were issued in one month, and the revenue that's been recognized for them.

import time { Date, YearMonth }

import ./refusal { Refusal }
import ./terms { Amount, Money, Rate, Terms }

pub type Pool {
  pub readonly month: YearMonth,
  pub readonly terms: Terms,
  pub readonly redeemed: Amount,
  pub readonly recognized: Amount,
  pub readonly as_of: Date,  // The date of the latest entry, or else the first day of the month.
}
  claim @redeemed <= @terms.sold and @terms.owed_to_state <= @terms.sold
  claim @recognized == @terms.target(@redeemed)

pub type EntryKind =
  | recognition  // For a day's redemptions. Its amount is zero or more.
  | catch_up     // For a revised rate that didn't lower the expected breakage. Zero or more.
  | reversal     // For a revised rate that lowered the expected breakage. Zero or less.

// One posting of breakage revenue.
pub data Entry {
  pool: YearMonth,
  date: Date,
  kind: EntryKind,
  amount: Money,
  cumulative: Amount,  // All that the pool has recognized, including this entry.
}

internal fn open_pool(month: YearMonth, terms: Terms) -> Pool fails Refusal {
  claim fails == (terms.owed_to_state > terms.sold)
  claim if succeeds { result.month == month and result.terms == terms }
  claim if succeeds { result.redeemed == 0 and result.recognized == 0 }

  if terms.owed_to_state > terms.sold { fail :owed_more_than_sold(month) }
  Pool { month, terms, redeemed: 0, recognized: 0, as_of: month.first_day() }
}

internal fn Pool.redeem(edit self, date: Date, amount: Amount) -> Entry fails Refusal {
  claim succeeds == ((old self).accepts(date) and old @redeemed + amount <= old @terms.sold)
  claim if fails { self == old self }
  claim if succeeds {
    @redeemed == old @redeemed + amount
      and @terms == old @terms
      and result.records(old self, self)
      and result.date == date
  }

  // Redemptions never take revenue back.
  claim if succeeds { result.kind == :recognition and result.amount >= 0 }

  @check_accepts(date)
  if amount > @terms.sold - @redeemed { fail :redeemed_more_than_sold(@month) }
  proof terms.target_rises_with_redemptions(@terms, @redeemed, @redeemed + amount)
  @post(date, :recognition, @terms, @redeemed + amount)
}

internal fn Pool.revise(edit self, date: Date, rate: Rate) -> Entry fails Refusal {
  claim succeeds == (old self).accepts(date)
  claim if fails { self == old self }
  claim if succeeds {
    result.records_revision(old self, self, rate) and result.date == date
  }

  @check_accepts(date)
  revised = Terms { ..@terms, rate }
  if revised.expects_less_than(@terms) {
    proof terms.target_follows_the_estimate(revised, @terms, @redeemed)
    @post(date, :reversal, revised, @redeemed)
  } else {
    proof terms.target_follows_the_estimate(@terms, revised, @redeemed)
    @post(date, :catch_up, revised, @redeemed)
  }
}

fn Pool.check_accepts(self, date: Date) fails Refusal {
  if date < @as_of { fail :backdated(@month, @as_of) }
}

// Every entry is the difference between two rounded targets, and is never rounded itself. That's
// what keeps entries from drifting.
fn Pool.post(edit self, date: Date, kind: EntryKind, new_terms: Terms, redeemed: Amount) -> Entry {
  proved require redeemed <= new_terms.sold and new_terms.owed_to_state <= new_terms.sold

  recognized = new_terms.target(redeemed)
  amount: Money = recognized - @recognized
  self = Pool { ..self, terms: new_terms, redeemed, recognized, as_of: date }
  Entry { pool: @month, date, kind, amount, cumulative: recognized }
}

pub spec fn Pool.accepts(self, date: Date) -> Bool { date >= @as_of }

// Whether this entry posts exactly the change in a pool's recognized revenue.
pub spec fn Entry.records(self, before: Pool, after: Pool) -> Bool {
  @pool == before.month
    and @pool == after.month
    and @date == after.as_of
    and @amount == after.recognized - before.recognized
    and @cumulative == after.recognized
}

// Whether this entry posts a change of rate and nothing else, with the right kind and sign.
pub spec fn Entry.records_revision(self, before: Pool, after: Pool, rate: Rate) -> Bool {
  @records(before, after)
    and after.terms == Terms { ..before.terms, rate }
    and after.redeemed == before.redeemed
    and if after.terms.exact_breakage() < before.terms.exact_breakage() {
      @kind == :reversal and @amount <= 0
    } else {
      @kind == :catch_up and @amount >= 0
    }
}
