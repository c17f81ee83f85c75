// The gift cards that were issued in one month, and the revenue that's been recognized for them.

import json { Json }
import time { Date, YearMonth }

import ./day { Change, Totals }
import ./refusal { Refusal }
import ./terms { Amount, Money, Rate, Terms }

pub type Pool {
  pub readonly month: YearMonth,
  pub readonly terms: Terms,
  pub readonly redeemed: Amount,
  pub readonly recognized: Amount,
  pub readonly as_of: Date,  // Of its closing or latest entry, or else the first day of the month.
  pub readonly is_closed: Bool,
  pub readonly raised_from: Rate? = none,  // The rate that staff gave, if it's not the current one.
}
  claim @redeemed <= @terms.sold and @terms.owed_to_state <= @terms.sold
  claim @recognized == @terms.target(@redeemed)
  claim if @is_closed {
    @recognized <= max(@terms.sold - @redeemed - @terms.owed_to_state, 0)
  }
  claim @as_of >= @month.first_day()
  claim if @raised_from is some(given) { given < @terms.rate }

pub Pool is Json

pub type EntryKind =
  | recognition  // For a day's redemptions. Its amount is zero or more.
  | catch_up     // For any other revision or amendment. Zero or more.
  | reversal     // For a rate that lowered the expected breakage, or an amendment that's negative.

// One posting of breakage revenue.
pub data Entry {
  pool: YearMonth,
  date: Date,
  kind: EntryKind,
  amount: Money,
  cumulative: Amount,  // All that the pool has recognized, including this entry.
  excess: Amount = 0,  // See `Pool.excess`. Only a revision of a pool that had one can show any.
}

// Where a closed pool's value went. The four amounts after `sold` add up to it.
pub data Closing {
  pool: YearMonth,
  date: Date,
  sold: Amount,
  redeemed: Amount,
  recognized: Amount,
  // The state's whole share, paid or not, or all that's unredeemed if that's less. Payments are
  // never posted, so this isn't what's left to pay.
  owed_to_state: Amount,
  remainder: Amount,
  unrecognized_breakage: Amount,  // The part of the remainder that was expected breakage.
}

// The last entry of a pool whose cards have expired, and its report after that entry.
pub data Expiry { entry: Entry, closing: Closing }

// The rate that staff last gave, by registering, revising or expiring. The pool's own is higher if
// customers have overtaken it.
pub fn Pool.given_rate(self) -> Rate { @raised_from else @terms.rate }

// The recognized revenue that the unredeemed value no longer covers, once the state's share is set
// aside. No call makes any, so there's only some in a pool that an earlier version saved with it.
pub fn Pool.excess(self) -> Amount {
  claim result == max(@recognized - max(@terms.sold - @redeemed - @terms.owed_to_state, 0), 0)

  max(@recognized - @available(), 0)
}

// The share of the value sold that's been redeemed, rounded up, or none if nothing has been.
// Revising the pool to this rate reverses any excess.
pub fn Pool.actual_rate(self) -> Rate? {
  claim (result is none) == (@redeemed == 0)
  claim if result is some(rate) {
    (rate.units - 1) * @terms.sold.units
      < @redeemed.units * 1_000_000
      <= rate.units * @terms.sold.units
  }

  if @redeemed == 0 { return none }
  terms.rate_covering(@redeemed, @terms.sold)
}

// Whether the days up to `last_posted` could have left this pool above the rate that staff gave, if
// it is. A day only raises it as far as its actual rate, and leaves no excess. It only stays above
// that after a sale in a later month. A revision would have given it a new rate, so only a closing
// can have come after the last day.
internal fn Pool.has_possible_rate(self, last_posted: Date?) -> Bool {
  if @raised_from is none { return true }
  last = last_posted else return false
  actual = @actual_rate() else return false
  @excess() == 0
    and (@is_closed or @as_of <= last)
    and (@terms.rate <= actual or (@as_of.year_month() > @month and last.year_month() > @month))
}

// A card that's been redeemed isn't unclaimed property, so the state is never owed more than is
// left.
fn Pool.state_share(self) -> Amount { min(@terms.owed_to_state, @terms.sold - @redeemed) }

// The unredeemed value that isn't the state's, which is all that revenue can come from.
fn Pool.available(self) -> Money { @terms.sold - @redeemed - @state_share() }

internal fn open_pool(month: YearMonth, terms: Terms) -> Pool fails Refusal {
  claim fails == (terms.owed_to_state > terms.sold)
  claim if succeeds { result.is_new(month, terms) }

  if terms.owed_to_state > terms.sold { fail :owed_more_than_sold(month) }
  Pool { month, terms, redeemed: 0, recognized: 0, as_of: month.first_day(), is_closed: false }
}

internal fn Pool.post_totals(edit self, date: Date, totals: Totals) -> List<Entry> fails Refusal {
  spec change = totals.exact()
  claim succeeds == ((old self).accepts(date) and (old self).has_room_for(change))
  claim if fails reason { (old self).refuses(date, change, reason) }
  claim if succeeds { @has_posted(date, change, old self) }
  claim if succeeds and (old self).has_possible_rate(date) { @has_possible_rate(date) }
  claim if succeeds {
    are_days_entries(result, @month, change.is_amended or @terms != old @terms)
  }

  claim if succeeds {
    every entry in result { entry.records_change(change, old self, self) }
  }

  claim if succeeds {
    result.sum(entry => entry.amount.units) == @recognized.units - (old @recognized).units
  }

  if totals.is_amended { return @amend(date, totals) }
  if totals.redeemed > Int.max_value() { fail :redeemed_more_than_sold(@month) }
  @redeem(date, Money.units(Int(totals.redeemed)))
}

// Returns the recognition, after a reversal if the estimate had to be lowered first.
internal fn Pool.redeem(edit self, date: Date, amount: Amount) -> List<Entry> fails Refusal {
  claim succeeds == ((old self).accepts(date) and old @redeemed + amount <= old @terms.sold)
  claim if fails { self == old self }
  claim if succeeds { @has_redeemed(amount.units, old self) and @as_of == date }
  claim if succeeds { are_days_entries(result, @month, @terms != old @terms) }
  claim if succeeds {
    every entry in result { entry.records_day(old self, self) }
  }

  claim if succeeds {
    result.sum(entry => entry.amount.units) == @recognized.units - (old @recognized).units
  }

  @check_accepts(date)
  if amount > @terms.sold - @redeemed { fail :redeemed_more_than_sold(@month) }

  redeemed: Amount = @redeemed + amount
  fitted = @terms.fitted_to(redeemed)
  var entries = List<Entry>()
  if fitted != @terms {
    proof terms.target_follows_the_estimate(fitted, @terms, @redeemed)
    entries.push(@post(date, :reversal, fitted, @given_rate(), @redeemed))
  }

  // The entry can't be negative, because more redemptions never lower the target.
  proof terms.target_rises_with_redemptions(@terms, @redeemed, redeemed)
  entries.push(@post(date, :recognition, @terms, @given_rate(), redeemed))
  entries
}

// Changes the value sold and owed, and then redeems. Returns the entry that brings the earlier
// redemptions to their new target, and then the recognition.
internal fn Pool.amend(edit self, date: Date, totals: Totals) -> List<Entry> fails Refusal {
  spec change = totals.exact()
  claim succeeds == ((old self).accepts(date) and (old self).has_room_for(change))
  claim if fails reason { (old self).refuses(date, change, reason) }
  claim if succeeds { @has_amended(date, change, old self) and @as_of == date }
  claim if succeeds { are_days_entries(result, @month, true) }
  claim if succeeds {
    every entry in result { entry.records_amendment(old self, self) }
  }

  claim if succeeds {
    result.sum(entry => entry.amount.units) == @recognized.units - (old @recognized).units
  }

  @check_accepts(date)
  sold = totals.sold + @terms.sold.units
  owed = totals.owed + @terms.owed_to_state.units
  spent = totals.redeemed + @redeemed.units

  // Too large a refund also leaves more redeemed than sold, so it has to be tested for first.
  if sold < @redeemed.units { fail :refunded_more_than_left(@month) }
  if owed < 0 { fail :owed_less_than_zero(@month) }
  if sold > Int.max_value() { fail :sold_more_than_largest(@month) }
  if spent > sold { fail :redeemed_more_than_sold(@month) }
  if owed > sold { fail :owed_more_than_sold(@month) }

  redeemed: Amount = Money.units(Int(spent))
  as_given = Terms {
    sold: Money.units(Int(sold)),
    rate: @given_rate(),
    owed_to_state: Money.units(Int(owed)),
  }

  // A few early redemptions, or sales that are posted late, can overtake a pool's estimate, and
  // mustn't set its rate for good.
  starts_again = date.year_month() == @month or as_given.fits(redeemed)
  amended = if starts_again { as_given } else { Terms { ..as_given, rate: @terms.rate } }
  fitted = amended.fitted_to(redeemed)

  kind: EntryKind = if fitted.target(@redeemed) < @recognized { :reversal } else { :catch_up }
  proof terms.target_rises_with_redemptions(fitted, @redeemed, redeemed)
  proof terms.target_only_falls_for_a_lower_estimate(fitted, @terms, @redeemed)
  first = @post(date, kind, fitted, @given_rate(), @redeemed)
  [first, @post(date, :recognition, fitted, @given_rate(), redeemed)]
}

internal fn Pool.revise(edit self, date: Date, rate: Rate) -> Entry fails Refusal {
  claim succeeds == ((old self).accepts(date) and (old self).covers_catch_up_to(rate))
  claim if fails { self == old self }
  claim if succeeds {
    result.records_revision(old self, self, rate) and result.date == date
  }

  @check_accepts(date)
  revised = Terms { ..@terms, rate }
  if revised.expects_less_than(@terms) {
    proof terms.target_follows_the_estimate(revised, @terms, @redeemed)
    @post(date, :reversal, revised, rate, @redeemed)
  } else {
    // A rate below the actual one counts value that's already been spent as breakage.
    if revised.target(@redeemed) > max(@recognized, @available()) {
      fail :rate_too_low(@month, terms.rate_covering(@redeemed, @terms.sold))
    }

    proof terms.target_follows_the_estimate(@terms, revised, @redeemed)
    @post(date, :catch_up, revised, rate, @redeemed)
  }
}

internal fn Pool.close(edit self, date: Date) -> Closing fails Refusal {
  claim succeeds == ((old self).accepts(date) and (old self).excess() == 0)
  claim if fails { self == old self }
  claim if succeeds { result.reports(old self, self) and result.date == date }

  @check_accepts(date)

  // A closed pool can't be revised, so an excess would stay recognized for good.
  if @excess() > 0 { fail :overrecognized(@month, @excess()) }

  self = Pool { ..self, as_of: date, is_closed: true }
  Closing {
    pool: @month,
    date,
    sold: @terms.sold,
    redeemed: @redeemed,
    recognized: @recognized,
    owed_to_state: @state_share(),
    remainder: @available() - @recognized,
    unrecognized_breakage: @terms.expected_breakage() - @recognized,
  }
}

internal fn Pool.expire(edit self, date: Date) -> Expiry fails Refusal {
  claim succeeds == (old self).accepts(date)
  claim if fails { self == old self }
  claim if succeeds {
    result.entry.records_expiry(old self, self) and result.entry.date == date
  }

  claim if succeeds { result.closing.reports(self, self) }
  claim if succeeds { result.closing.leaves_only_rounding_at(@terms.rate) }

  // With no excess, all of the revenue is ours, and a higher rate could only take some back.
  actual = @actual_rate() else @terms.rate
  rate = if @excess() > 0 { actual } else { min(actual, @terms.rate) }

  // Only the date or a closed pool can refuse this revision. It leaves no excess, so the closing
  // can't be refused after it.
  entry = @revise(date, rate)
  if @redeemed > 0 and rate == actual {
    proof terms.target_nears_what_is_left(@terms, @redeemed)
  }

  Expiry { entry, closing: @close(date) }
}

internal fn Pool.check_accepts(self, date: Date) fails Refusal {
  if @is_closed { fail :closed(@month) }
  if date < @as_of { fail :backdated(@month, @as_of) }
}

// Every entry is the difference between two rounded targets, and is never rounded itself. That's
// what keeps entries from drifting.
fn Pool.post(
  edit self,
  date: Date,
  kind: EntryKind,
  new_terms: Terms,
  given_rate: Rate,
  redeemed: Amount,
) -> Entry {
  proved require @accepts(date) and given_rate <= new_terms.rate
  proved require redeemed <= new_terms.sold and new_terms.owed_to_state <= new_terms.sold

  recognized = new_terms.target(redeemed)
  amount: Money = recognized - @recognized
  raised_from = if given_rate < new_terms.rate { some(given_rate) } else { none }
  self = Pool { ..self, terms: new_terms, redeemed, recognized, as_of: date, raised_from }
  Entry { pool: @month, date, kind, amount, cumulative: recognized, excess: @excess() }
}

pub spec fn Pool.accepts(self, date: Date) -> Bool { not @is_closed and date >= @as_of }

// Whether a change to this rate adds no revenue, or else the revenue still fits in what's neither
// redeemed nor owed to the state.
pub spec fn Pool.covers_catch_up_to(self, rate: Rate) -> Bool {
  target = Terms { ..@terms, rate }.target(@redeemed)
  target <= @recognized or target + @terms.owed_to_state + @redeemed <= @terms.sold
}

// Whether this pool is open from the first day of its month, and nothing has been posted to it.
pub spec fn Pool.is_new(self, month: YearMonth, terms: Terms) -> Bool {
  @month == month
    and @terms == terms
    and @given_rate() == terms.rate
    and @redeemed == 0
    and @recognized == 0
    and @as_of == Date { year: month.year, month: month.month, day: 1 }
    and not @is_closed
}

// Whether this pool has only moved forward since it was `earlier`. A closed one can't move at all.
pub spec fn Pool.follows(self, earlier: Pool) -> Bool {
  @redeemed >= earlier.redeemed
    and @as_of >= earlier.as_of
    and if earlier.is_closed { self == earlier }
}

// Whether this pool is `earlier` after redeeming some more cents, which leave it with no excess.
pub spec fn Pool.has_redeemed(self, cents: Int, earlier: Pool) -> Bool {
  @redeemed.units == earlier.redeemed.units + cents
    and @excess() == 0
    and @given_rate() == earlier.given_rate()
    and @terms == Terms { ..earlier.terms, rate: @terms.rate }
    and (@terms.rate > earlier.terms.rate
      or (@terms == earlier.terms and @recognized >= earlier.recognized))
    and @has_rate_due_after(earlier)
}

// Whether this pool has its actual rate, if `earlier`'s would leave it with an excess, and
// otherwise has kept that one.
pub spec fn Pool.has_rate_due_after(self, earlier: Pool) -> Bool {
  opaque
  if earlier.terms.target(@redeemed) > max(@terms.sold - @redeemed - @terms.owed_to_state, 0) {
    @actual_rate() == @terms.rate and @terms != earlier.terms
  } else {
    @terms == earlier.terms
  }
}

// Whether this pool's totals would all be in range after a day's change.
pub spec fn Pool.has_room_for(self, change: Change) -> Bool {
  sold = @terms.sold.units + change.sold
  @redeemed.units + change.redeemed <= sold
    and 0 <= @terms.owed_to_state.units + change.owed <= sold <= Int.max_value()
}

// Whether `reason` is a true one for this pool to refuse a day's change.
pub spec fn Pool.refuses(self, date: Date, change: Change, reason: Refusal) -> Bool {
  sold = @terms.sold.units + change.sold
  owed = @terms.owed_to_state.units + change.owed
  match reason {
    :closed(month) => month == @month and @is_closed
    :backdated(month, earliest) =>
      month == @month and not @is_closed and earliest == @as_of and date < earliest
    :refunded_more_than_left(month) => month == @month and sold < @redeemed.units
    :redeemed_more_than_sold(month) =>
      month == @month and @redeemed.units <= sold < @redeemed.units + change.redeemed
    :owed_less_than_zero(month) => month == @month and owed < 0
    :owed_more_than_sold(month) => month == @month and owed > sold
    :sold_more_than_largest(month) => month == @month and sold > Int.max_value()
    else => false
  }
}

// Whether this pool is `earlier` after a day's change.
pub spec fn Pool.has_posted(self, date: Date, change: Change, earlier: Pool) -> Bool {
  @month == earlier.month
    and @as_of == date
    and not @is_closed
    and (@recognized >= earlier.recognized or @terms.is_lower_estimate_than(earlier.terms))
    and if change.is_amended {
      @has_amended(date, change, earlier)
    } else {
      @has_redeemed(change.redeemed, earlier)
    }
}

// Whether this pool is `earlier` after a day that amended it, which leaves it with no excess.
pub spec fn Pool.has_amended(self, date: Date, change: Change, earlier: Pool) -> Bool {
  @terms.sold.units == earlier.terms.sold.units + change.sold
    and @terms.owed_to_state.units == earlier.terms.owed_to_state.units + change.owed
    and @redeemed.units == earlier.redeemed.units + change.redeemed
    and @excess() == 0
    and @given_rate() == earlier.given_rate()
    and @has_rate_due_from(
      if (date.year == @month.year and date.month == @month.month)
          or not @would_have_excess_at(earlier.given_rate()) {
        earlier.given_rate()
      } else {
        earlier.terms.rate
      }
    )
}

// Whether this pool has its actual rate, if `start` would leave it with an excess, and otherwise
// has that one.
pub spec fn Pool.has_rate_due_from(self, start: Rate) -> Bool {
  opaque
  if @would_have_excess_at(start) { @actual_rate() == @terms.rate } else { @terms.rate == start }
}

pub spec fn Pool.would_have_excess_at(self, rate: Rate) -> Bool {
  Terms { ..@terms, rate }.target(@redeemed)
    > max(@terms.sold - @redeemed - @terms.owed_to_state, 0)
}

// Whether this is one of the entries that a day's change gave a pool.
pub spec fn Entry.records_change(self, change: Change, before: Pool, after: Pool) -> Bool {
  if change.is_amended { @records_amendment(before, after) } else { @records_day(before, after) }
}

// Whether this is one of the two entries that a day gave a pool that it amended.
pub spec fn Entry.records_amendment(self, before: Pool, after: Pool) -> Bool {
  @pool == after.month
    and @date == after.as_of
    and @excess == 0
    and @cumulative <= after.recognized
    and @has_amended_amounts(before, after)
    and (@kind == :reversal) == (@amount < 0)
}

// The first brings the earlier redemptions to their target at the new totals and rate, and the
// recognition goes on from there.
pub spec fn Entry.has_amended_amounts(self, before: Pool, after: Pool) -> Bool {
  opaque
  midway = after.terms.target(before.redeemed)
  if @kind == :recognition {
    @cumulative == after.recognized and @amount == after.recognized - midway
  } else {
    @cumulative == midway
      and @amount == midway - before.recognized
      and if @kind == :reversal { after.terms.is_lower_estimate_than(before.terms) }
  }
}

// Whether these are one pool's recognition, after one other entry if it was restated.
pub spec fn are_days_entries(entries: [Entry], month: YearMonth, is_restated: Bool) -> Bool {
  entries.size == (if is_restated { 2 } else { 1 })
    and entries[entries.size - 1].kind == :recognition
    and (if is_restated { entries[0].kind != :recognition })
    and every entry in entries { entry.pool == month }
}

// Whether this is one of the entries that a day gave a pool, which it left open.
pub spec fn Entry.records_day(self, before: Pool, after: Pool) -> Bool {
  @pool == after.month
    and @date == after.as_of
    and not after.is_closed
    and @excess == 0
    and @has_days_amounts(before, after)
    and match @kind {
      :reversal => @amount <= 0 and @cumulative <= after.recognized
      :recognition => @amount >= 0 and @cumulative == after.recognized
      :catch_up => false
    }
}

// A day's reversal brings the earlier redemptions to a lower estimate, and its recognition goes on
// from there.
pub spec fn Entry.has_days_amounts(self, before: Pool, after: Pool) -> Bool {
  opaque
  midway = after.terms.target(before.redeemed)
  if @kind == :reversal {
    after.terms.exact_breakage() < before.terms.exact_breakage()
      and @cumulative == midway
      and @amount == midway - before.recognized
  } else {
    @amount == after.recognized - midway
  }
}

// Whether this entry posts exactly the change in a pool's recognized revenue.
pub spec fn Entry.records(self, before: Pool, after: Pool) -> Bool {
  @pool == before.month
    and @pool == after.month
    and @date == after.as_of
    and @amount == after.recognized - before.recognized
    and @cumulative == after.recognized
    and @excess == after.excess()
    and not after.is_closed
}

// Whether this entry posts a change of rate and nothing else, with the right kind and sign.
pub spec fn Entry.records_revision(self, before: Pool, after: Pool, rate: Rate) -> Bool {
  @records(before, after)
    and after.terms == Terms { ..before.terms, rate }
    and after.given_rate() == rate
    and after.redeemed == before.redeemed
    and if after.terms.exact_breakage() < before.terms.exact_breakage() {
      @kind == :reversal and @amount <= 0
    } else {
      @kind == :catch_up and @amount >= 0
    }
}

// The rate that this pool would expire at. That's its actual rate, unless it has none, or that's
// above its own and it has no excess.
pub spec fn Pool.expiry_rate(self) -> Rate {
  if @actual_rate() is some(actual) and (actual <= @terms.rate or @excess() > 0) {
    actual
  } else {
    @terms.rate
  }
}

// Whether this entry posts exactly the change in the revenue of a pool that took its expiry rate,
// and was then closed. It's a reversal exactly when there was an excess.
pub spec fn Entry.records_expiry(self, before: Pool, after: Pool) -> Bool {
  after.is_closed
    and after.terms == Terms { ..before.terms, rate: before.expiry_rate() }
    and after.given_rate() == after.terms.rate
    and after.redeemed == before.redeemed
    and @pool == before.month
    and @date == after.as_of
    and @amount == after.recognized - before.recognized
    and @cumulative == after.recognized
    and @excess == 0
    and (@kind == :reversal) == (before.excess() > 0)
    and if after.terms.exact_breakage() < before.terms.exact_breakage() {
      @kind == :reversal and @amount <= 0
    } else {
      @kind == :catch_up and @amount >= 0
    }
}

// Whether this report has no remainder, if `rate` is no more than the share that was redeemed, and
// otherwise has less than a cent plus sold ÷ (1,000,000 × rate). That doesn't limit a pool with no
// redemptions.
pub spec fn Closing.leaves_only_rounding_at(self, rate: Rate) -> Bool {
  opaque
  if @redeemed.units * 1_000_000 >= @sold.units * rate.units {
    @remainder == 0
  } else {
    @redeemed == 0 or (@remainder.units - 1) * rate.units < @sold.units
  }
}

// Whether this report accounts for all of a pool's value, and closing it moved none.
pub spec fn Closing.reports(self, before: Pool, after: Pool) -> Bool {
  after.is_closed
    and after.as_of == @date
    and after.terms == before.terms
    and after.given_rate() == before.given_rate()
    and after.redeemed == before.redeemed
    and @pool == before.month
    and @pool == after.month
    and @sold == before.terms.sold
    and @redeemed == before.redeemed
    and @recognized == before.recognized
    and @owed_to_state == min(before.terms.owed_to_state, @sold - @redeemed)
    and @redeemed + @recognized + @owed_to_state + @remainder == @sold
    and @recognized + @unrecognized_breakage == before.terms.expected_breakage()
}
