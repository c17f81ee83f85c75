// The gift cards that were issued in one month, and the revenue that's been recognized for them.
// The spec functions that its claims use are in pool_spec.stet.

import json { Json }
import time { Date, YearMonth }

import ./day { Change, Totals }
import ./refusal { Refusal }
import ./terms { Amount, Money, Rate, Terms }

part pool_spec

pub type Pool {
  pub readonly month: YearMonth,
  pub readonly terms: Terms,
  pub readonly redeemed: Amount,
  pub readonly recognized: Amount,
  pub readonly as_of: Date,  // Of its closing or latest entry, or else the first day of the month.
  pub readonly is_closed: Bool,
  pub readonly raised_from: Rate? = none,  // The rate that staff gave, if it's not the current one.
}
  claim @redeemed <= @terms.sold and @terms.owed_to_state <= @terms.sold
  claim @recognized == @terms.target(@redeemed)
  claim if @is_closed {
    @recognized <= max(@terms.sold - @redeemed - @terms.owed_to_state, 0)
  }
  claim @as_of >= @month.first_day()
  claim if @raised_from is some(given) { given < @terms.rate }

pub Pool is Json

pub type EntryKind =
  | recognition  // For a day's redemptions. Its amount is zero or more.
  | catch_up     // For a revision, expiry or amendment that isn't a reversal. Zero or more.
  | reversal     // For a rate that lowered the expected breakage, or an amendment that's negative.

// One posting of breakage revenue.
pub data Entry {
  pool: YearMonth,
  date: Date,
  kind: EntryKind,
  amount: Money,
  cumulative: Amount,  // All that the pool has recognized, including this entry.
  excess: Amount = 0,  // See `Pool.excess`. Only a revision of a pool that had one can show any.
}

// Where a closed pool's value went. The four amounts after `sold` add up to it.
pub data Closing {
  pool: YearMonth,
  date: Date,
  sold: Amount,
  redeemed: Amount,
  recognized: Amount,
  // The state's whole share, paid or not, or all that's unredeemed if that's less. Payments are
  // never posted, so this isn't what's left to pay.
  owed_to_state: Amount,
  remainder: Amount,
  unrecognized_breakage: Amount,  // The part of the remainder that was expected breakage.
}

// The last entry of a pool whose cards have expired, and its report after that entry.
pub data Expiry { entry: Entry, closing: Closing }

// The rate that staff last gave, by registering, revising or expiring. The pool's own is higher if
// customers have overtaken it.
pub fn Pool.given_rate(self) -> Rate { @raised_from else @terms.rate }

// The recognized revenue that the unredeemed value no longer covers, once the state's share is set
// aside. No call makes any, so there's only some in a pool that an earlier version saved with it.
pub fn Pool.excess(self) -> Amount {
  claim result == max(@recognized - @unspoken_for(), 0)

  max(@recognized - @available(), 0)
}

// The share of the value sold that's been redeemed, rounded up, or none if nothing has been.
// Revising the pool to this rate reverses any excess.
pub fn Pool.actual_rate(self) -> Rate? {
  claim (result is none) == (@redeemed == 0)
  claim if result is some(rate) {
    (rate.units - 1) * @terms.sold.units
      < @redeemed.units * 1_000_000
      <= rate.units * @terms.sold.units
  }

  if @redeemed == 0 { return none }
  terms.rate_covering(@redeemed, @terms.sold)
}

// Whether the days up to `last_posted` could have left this pool above the rate that staff gave, if
// it is. A day only raises it as far as its actual rate, and leaves no excess. It only stays above
// that after a sale in a later month. A revision would have given it a new rate, so only a closing
// can have come after the last day.
internal fn Pool.has_possible_rate(self, last_posted: Date?) -> Bool {
  if @raised_from is none { return true }
  last = last_posted else return false
  actual = @actual_rate() else return false
  @excess() == 0
    and (@is_closed or @as_of <= last)
    and (@terms.rate <= actual or (@as_of.year_month() > @month and last.year_month() > @month))
}

// A card that's been redeemed isn't unclaimed property, so the state is never owed more than is
// left.
fn Pool.state_share(self) -> Amount { min(@terms.owed_to_state, @terms.sold - @redeemed) }

// The unredeemed value that isn't the state's, which is all that revenue can come from.
fn Pool.available(self) -> Money { @terms.sold - @redeemed - @state_share() }

internal fn open_pool(month: YearMonth, terms: Terms) -> Pool fails Refusal {
  claim fails == (terms.owed_to_state > terms.sold)
  claim if succeeds { result.is_new(month, terms) }

  if terms.owed_to_state > terms.sold { fail :owed_more_than_sold(month) }
  Pool { month, terms, redeemed: 0, recognized: 0, as_of: month.first_day(), is_closed: false }
}

// Posts what one day adds to this pool, and returns its recognition. If the pool is amended or its
// rate is raised, an entry that brings the earlier redemptions to their new target comes first.
internal fn Pool.post_totals(edit self, date: Date, totals: Totals) -> List<Entry> fails Refusal {
  spec change = totals.exact()
  claim succeeds == ((old self).accepts(date) and (old self).has_room_for(change))
  claim if fails reason {
    self == old self and (old self).refuses(date, change, reason)
  }

  claim if succeeds { @has_posted(date, change, old self) }
  claim if succeeds and (old self).has_possible_rate(date) { @has_possible_rate(date) }
  claim if succeeds {
    are_days_entries(result, @month, change.is_amended or @terms != old @terms)
  }

  claim if succeeds {
    every entry in result { entry.records_change(change, old self, self) }
  }

  claim if succeeds {
    result.sum(entry => entry.amount.units) == @recognized.units - (old @recognized).units
  }

  // `after_adding` would refuse this too, but only once the pool had accepted the date. `post_day`
  // refuses it before it looks at the pool, and this has `post_lines` give the same reason.
  if not totals.is_amended and totals.redeemed > Int.max_value() {
    fail :redeemed_more_than_sold(@month)
  }

  @check_accepts(date)
  (updated, redeemed) = @after_adding(totals)
  start = if totals.is_amended { @restarted(date, updated, redeemed) } else { updated }
  fitted = start.fitted_to(redeemed)

  // The recognition can't be negative, because more redemptions never lower the target.
  proof terms.target_rises_with_redemptions(fitted, @redeemed, redeemed)
  if not totals.is_amended and fitted == @terms {
    return [@post(date, :recognition, fitted, @given_rate(), redeemed)]
  }

  // A raised rate is always a lowered estimate, so its entry is a reversal even if it's zero. An
  // amendment can go either way, so its entry is only a reversal if it's negative.
  is_reversal = not totals.is_amended or fitted.target(@redeemed) < @recognized
  if not totals.is_amended {
    proof terms.target_follows_the_estimate(fitted, @terms, @redeemed)
  }

  proof terms.target_only_falls_for_a_lower_estimate(fitted, @terms, @redeemed)
  kind: EntryKind = if is_reversal { :reversal } else { :catch_up }
  first = @post(date, kind, fitted, @given_rate(), @redeemed)
  [first, @post(date, :recognition, fitted, @given_rate(), redeemed)]
}

// This pool's terms, at its current rate, and all that it has redeemed, once a day's totals are
// added. It fails if they're out of range.
fn Pool.after_adding(self, totals: Totals) -> (Terms, Amount) fails Refusal {
  sold = totals.sold + @terms.sold.units
  owed = totals.owed + @terms.owed_to_state.units
  redeemed = totals.redeemed + @redeemed.units

  // Too large a refund also leaves more redeemed than sold, so it has to be tested for first.
  if sold < @redeemed.units { fail :refunded_more_than_left(@month) }
  if owed < 0 { fail :owed_less_than_zero(@month) }
  if sold > Int.max_value() { fail :sold_more_than_largest(@month) }
  if redeemed > sold { fail :redeemed_more_than_sold(@month) }
  if owed > sold { fail :owed_more_than_sold(@month) }

  updated = Terms { ..@terms, sold: Money.units(Int(sold)), owed_to_state: Money.units(Int(owed)) }
  (updated, Money.units(Int(redeemed)))
}

// An amended pool's terms, at the rate that it starts from. A few early redemptions, or sales that
// are posted late, can overtake its estimate, and mustn't set its rate for good. So it goes back to
// the rate that staff gave in its month of issue, and after that if it leaves no excess.
fn Pool.restarted(self, date: Date, updated: Terms, redeemed: Amount) -> Terms {
  proved require redeemed <= updated.sold and updated.owed_to_state <= updated.sold

  as_given = Terms { ..updated, rate: @given_rate() }
  if date.year_month() == @month or as_given.fits(redeemed) { as_given } else { updated }
}

internal fn Pool.revise(edit self, date: Date, rate: Rate) -> Entry fails Refusal {
  claim succeeds == ((old self).accepts(date) and (old self).covers_catch_up_to(rate))
  claim if fails { self == old self }
  claim if succeeds {
    result.records_revision(old self, self, rate) and result.date == date
  }

  @check_accepts(date)
  revised = Terms { ..@terms, rate }
  if revised.expects_less_than(@terms) {
    // A lower estimate never has a higher target, so the reversal can't be positive.
    proof terms.target_follows_the_estimate(revised, @terms, @redeemed)
    @post(date, :reversal, revised, rate, @redeemed)
  } else {
    // A rate below the actual one counts value that's already been spent as breakage.
    if revised.target(@redeemed) > max(@recognized, @available()) {
      fail :rate_too_low(@month, terms.rate_covering(@redeemed, @terms.sold))
    }

    proof terms.target_follows_the_estimate(@terms, revised, @redeemed)
    @post(date, :catch_up, revised, rate, @redeemed)
  }
}

internal fn Pool.close(edit self, date: Date) -> Closing fails Refusal {
  claim succeeds == ((old self).accepts(date) and (old self).excess() == 0)
  claim if fails { self == old self }
  claim if succeeds { result.reports(old self, self) and result.date == date }

  @check_accepts(date)

  // A closed pool can't be revised, so an excess would stay recognized for good.
  if @excess() > 0 { fail :overrecognized(@month, @excess()) }

  self = Pool { ..self, as_of: date, is_closed: true }
  Closing {
    pool: @month,
    date,
    sold: @terms.sold,
    redeemed: @redeemed,
    recognized: @recognized,
    owed_to_state: @state_share(),
    remainder: @available() - @recognized,
    unrecognized_breakage: @terms.expected_breakage() - @recognized,
  }
}

internal fn Pool.expire(edit self, date: Date) -> Expiry fails Refusal {
  claim succeeds == (old self).accepts(date)
  claim if fails { self == old self }
  claim if succeeds {
    result.entry.records_expiry(old self, self) and result.entry.date == date
  }

  claim if succeeds { result.closing.reports(self, self) }
  claim if succeeds { result.closing.leaves_only_rounding_at(@terms.rate) }

  // With no excess, all of the revenue is ours, and a higher rate could only take some back.
  actual = @actual_rate() else @terms.rate
  rate = if @excess() > 0 { actual } else { min(actual, @terms.rate) }

  // Only the date or a closed pool can refuse this revision. It leaves no excess, so the closing
  // can't be refused after it.
  entry = @revise(date, rate)
  if @redeemed > 0 and rate == actual {
    proof terms.target_nears_what_is_left(@terms, @redeemed)
  }

  Expiry { entry, closing: @close(date) }
}

internal fn Pool.check_accepts(self, date: Date) fails Refusal {
  if @is_closed { fail :closed(@month) }
  if date < @as_of { fail :backdated(@month, @as_of) }
}

// Every entry is the difference between two rounded targets, and is never rounded itself. That's
// what keeps entries from drifting.
fn Pool.post(
  edit self,
  date: Date,
  kind: EntryKind,
  new_terms: Terms,
  given_rate: Rate,
  redeemed: Amount,
) -> Entry {
  proved require @accepts(date) and given_rate <= new_terms.rate
  proved require redeemed <= new_terms.sold and new_terms.owed_to_state <= new_terms.sold

  recognized = new_terms.target(redeemed)
  amount: Money = recognized - @recognized
  raised_from = if given_rate < new_terms.rate { some(given_rate) } else { none }
  self = Pool { ..self, terms: new_terms, redeemed, recognized, as_of: date, raised_from }
  Entry { pool: @month, date, kind, amount, cumulative: recognized, excess: @excess() }
}
