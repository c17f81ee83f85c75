// Recognizes the value of gift cards that's expected never to be redeemed (breakage) as revenue, in
// step with actual redemptions.
//
// This file has the ledger and its calls. The spec functions that their claims use are in
// ledger_spec.stet, and the loop that posts a day is in posting.stet.

pub module

must be proved
must not panic

import json { Json }
import time { Date, YearMonth }

import ./day {
  Totals, are_totals_of, change_to, first_line_for, has_line_for, redeems_past_largest, totals_of,
}
import ./pool { are_days_entries, open_pool }
import ./refusal
import ./terms

part ledger_spec, posting

pub type Money = terms.Money
pub type Amount = terms.Amount
pub type Fraction = terms.Fraction
pub type Rate = terms.Rate
pub type Terms = terms.Terms
pub type Line = day.Line
pub type LineKind = day.LineKind
pub type Pool = pool.Pool
pub type Entry = pool.Entry
pub type EntryKind = pool.EntryKind
pub type Closing = pool.Closing
pub type Expiry = pool.Expiry
pub type Refusal = refusal.Refusal

// Reads an amount such as "12.50". It's none if it's negative or isn't a whole number of cents.
pub fn read_amount(text: Str) -> Amount? { Amount.of(try Money.read(text)) }

// Reads a rate such as "0.925". It's none if it's out of range or needs more than six places.
pub fn read_rate(text: Str) -> Rate? { Rate.of(try Fraction.read(text)) }

// What a day's lines add to one pool. It's only used in claims.
pub type Change = day.Change

// Value that was redeemed from the cards issued in one month. Stet knows a saved type by its
// module, so moving this next to Line would stop the release of any caller that saves one.
pub data Redemption { pool: YearMonth, amount: Amount }

// All of a retailer's pools, by month of issue.
pub type Ledger {
  pub readonly pools: Map<YearMonth, Pool>,
  pub readonly last_posted: Date?,  // The latest day that `post_day` or `post_lines` accepted.
}
  claim every month, each in @pools { each.month == month }
  // Value is only redeemed by posting a day, which can't be before the pool's month of issue.
  claim every month, each in @pools {
    each.redeemed == 0 or (@last_posted is some(last) and last >= month.first_day())
  }
  claim every _, each in @pools { each.has_possible_rate(@last_posted) }
  // These also bind any method that's added later.
  claim every method { @follows(old self) }
  // Revenue is only taken back for a lowered estimate.
  claim every method {
    every month, before in old @pools {
      @pools.get(month) is some(now)
        and (now.recognized >= before.recognized or now.terms.is_lower_estimate_than(before.terms))
    }
  }
  // Only a day's lines change the value sold or owed. Without them, revenue is only taken back when
  // more is expected to be redeemed.
  claim every method except [post_lines, post_totals] {
    every month, before in old @pools {
      @pools.get(month) is some(now)
        and now.terms == Terms { ..before.terms, rate: now.terms.rate }
        and (now.recognized >= before.recognized or now.terms.rate > before.terms.rate)
    }
  }
  // New revenue never comes out of the state's share, or out of what customers have spent.
  claim every method {
    every month, before in old @pools {
      @pools.get(month) is some(now)
        and if now.recognized > before.recognized {
          now.recognized + now.terms.owed_to_state + now.redeemed <= now.terms.sold
        }
    }
  }
  // Nor is earlier revenue left there. No call gives a pool an excess, or adds to one.
  claim every method {
    every month, now in @pools { now.excess().units <= (old self).excess_in(month) }
  }
  // Days that are posted may have been reported, so no change to a pool is dated before one.
  claim every method {
    every month, before in old @pools {
      @pools.get(month) is some(now) and (now == before or not (old self).is_posted_past(now.as_of))
    }
  }
  // Revenue that's booked for good has to count all that customers spent. So only plain closing,
  // which books none, can close a pool on any day but the last posted one.
  claim every method except [close] {
    every month, before in old @pools {
      @pools.get(month) is some(now)
        and if now.is_closed and not before.is_closed { @last_posted == now.as_of }
    }
  }
  // Revenue that fits in what lapsed is ours, so a call that closes a pool takes none of it back,
  // unless the pool was saved with an excess.
  claim every method {
    every month, before in old @pools {
      @pools.get(month) is some(now)
        and if now.is_closed and before.excess() == 0 { now.recognized >= before.recognized }
    }
  }

// A ledger lasts for years, so its caller has to keep it between runs. Reading one back tests the
// claims on Ledger and Pool, and fails if they don't hold.
pub Ledger is Json { is_saved = true }

pub fn Ledger.new() -> Ledger {
  claim result.pools.is_empty() and result.last_posted is none

  Ledger { pools: Map(), last_posted: none }
}

// Adds the pool of cards that were issued in a month.
pub fn Ledger.register(edit self, month: YearMonth, terms: Terms) fails Refusal {
  claim fails == ((old @pools).has(month) or terms.owed_to_state > terms.sold)
  claim if fails reason {
    reason
      == if (old @pools).has(month) {
        :already_registered(month)
      } else {
        :owed_more_than_sold(month)
      }
  }

  claim if fails { identical(self, old self) }
  claim if succeeds {
    @pools.get(month) is some(added) and added.is_new(month, terms)
  }

  claim @changes_only(month, old self)

  if @pools.has(month) { fail :already_registered(month) }
  @pools[month] = open_pool(month, terms)
}

// Posts a day that only has redemptions, and returns a recognition for each pool that they name, in
// the order that they first name it. A pool that they'd leave with an excess is first revised to
// the actual rate that it will have, and that reversal comes just before its recognition. Each day
// has to be later than the last, so none is counted twice. No call undoes a redemption.
pub fn Ledger.post_day(edit self, date: Date, redemptions: [Redemption]) -> List<Entry>
    fails Refusal {
  spec lines = redemptions.map(as_line)
  claim succeeds == (old self).accepts_day(date, lines)
  claim if succeeds { @has_posted(date, lines, old self) }
  claim if succeeds { records_day(result, lines, old self, self) }
  claim if fails { identical(self, old self) }

  // It differs from `post_lines` in two ways. It amends no pool, so it posts no catch-up. And
  // redemptions that pass the largest amount can be refused as such, even if they have no pool.
  claim if succeeds {
    every entry in result { entry.kind != :catch_up }
  }

  claim if fails reason {
    (old self).refuses_day(date, lines, reason) or redeems_past_largest(lines, reason)
  }

  @check_is_new_day(date)
  totals = totals_of(redemptions, as_line, stops_at_largest: true)
  @post_totals(date, totals, proof_only(lines))
}

// Posts all of one day's lines, of any kind, in place of `post_day`. Only each pool's totals count,
// and pools come in the order first named. One that only has redemptions is posted as by
// `post_day`. Any other is amended, and gets a catch-up or a reversal and then its recognition.
// Never post a payment to the state. `:less_owed` is only for a share that was overstated, and
// would turn the payment into revenue.
pub fn Ledger.post_lines(edit self, date: Date, lines: [Line]) -> List<Entry> fails Refusal {
  claim succeeds == (old self).accepts_day(date, lines)
  claim if succeeds { @has_posted(date, lines, old self) }
  claim if succeeds { records_day(result, lines, old self, self) }
  claim if fails { identical(self, old self) }
  claim if fails reason { (old self).refuses_day(date, lines, reason) }

  @check_is_new_day(date)
  totals = totals_of(lines, line => line, stops_at_largest: false)
  @post_totals(date, totals, proof_only(lines))
}

// Changes a pool's expected redemption rate, and returns the entry that brings it to its new
// target. That is a reversal if the expected breakage fell, which takes a higher rate. A catch-up
// is refused if it would take the state's share, or value that's been spent.
pub fn Ledger.revise(edit self, month: YearMonth, date: Date, rate: Rate) -> Entry fails Refusal {
  claim succeeds
    == ((old self).accepts(month, date) and (old @pools)[month].covers_catch_up_to(rate))
  claim if fails reason {
    if (old self).accepts(month, date) and (old @pools).get(month) is some(before) {
      before.actual_rate() is some(actual)
        and reason == :rate_too_low(month, actual)
        and rate < min(actual, before.terms.rate)
    } else {
      (old self).refuses(month, date, reason)
    }
  }

  claim if fails { identical(self, old self) }
  claim if succeeds {
    result.records_revision((old @pools)[month], @pools[month], rate) and result.date == date
  }

  claim @changes_only(month, old self)

  @check_not_posted_past(month, date)
  edit found = @pools.get(month) else fail :unknown_pool(month)
  found.revise(date, rate)
}

// Closes a pool for good, and reports what remains of it. This posts no revenue. The report's
// amount owed is the state's whole share, paid or not.
pub fn Ledger.close(edit self, month: YearMonth, date: Date) -> Closing fails Refusal {
  claim succeeds == ((old self).accepts(month, date) and (old @pools)[month].excess() == 0)
  claim if fails reason {
    if (old self).accepts(month, date) {
      reason == :overrecognized(month, (old @pools)[month].excess())
    } else {
      (old self).refuses(month, date, reason)
    }
  }

  claim if fails { identical(self, old self) }
  claim if succeeds {
    result.reports((old @pools)[month], @pools[month]) and result.date == date
  }

  // The state is only left short if customers spent its share, and then we keep nothing.
  claim if succeeds and result.owed_to_state < (old @pools)[month].terms.owed_to_state {
    result.recognized == 0 and result.remainder == 0
  }

  claim if succeeds { result.unrecognized_breakage <= result.remainder }

  claim @changes_only(month, old self)

  @check_not_posted_past(month, date)
  edit found = @pools.get(month) else fail :unknown_pool(month)
  found.close(date)
}

// Closes a pool whose cards have expired, after one entry that brings it to its actual rate. It
// keeps its own if it has no actual rate, or if that's higher and it has no excess. That books what
// lapsed, but never more than the pool's target. So if the rate had to be rounded, or nothing was
// redeemed, the report can still have a remainder. The date has to be the last posted day, so post
// the cards' last day first, even if it has no lines.
pub fn Ledger.expire(edit self, month: YearMonth, date: Date) -> Expiry fails Refusal {
  claim succeeds == ((old self).accepts(month, date) and old @last_posted == date)
  claim if fails reason {
    if (old self).accepts(month, date) {
      reason == :expiry_not_posted(month, date) and (old self).is_new_day(date)
    } else {
      (old self).refuses(month, date, reason)
    }
  }

  claim if fails { identical(self, old self) }
  claim if succeeds {
    result.entry.records_expiry((old @pools)[month], @pools[month]) and result.entry.date == date
  }

  claim if succeeds { result.closing.reports(@pools[month], @pools[month]) }
  claim if succeeds {
    result.closing.leaves_only_rounding_at(@pools[month].terms.rate)
  }

  claim @changes_only(month, old self)

  @check_not_posted_past(month, date)
  edit found = @pools.get(month) else fail :unknown_pool(month)

  // `Pool.expire` checks this too, but it has to come first. Otherwise staff would be told to post
  // a day, when the pool is closed or the date is too early, and posting it wouldn't help.
  found.check_accepts(date)
  if @last_posted != date { fail :expiry_not_posted(month, date) }
  found.expire(date)
}

// Days that are posted may have been reported, so nothing can be dated before the last one. A pool
// that's unregistered or closed is left to be refused as such.
fn Ledger.check_not_posted_past(self, month: YearMonth, date: Date) fails Refusal {
  last = @last_posted else return
  if date < last and @pools.get(month) is some(found) and not found.is_closed {
    fail :backdated(month, max(last, found.as_of))
  }
}
