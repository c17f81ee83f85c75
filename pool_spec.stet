// The definitions that a pool's claims are written in.

part of pool

// These are about any pool.

// Whether this pool is open from the first day of its month, and nothing has been posted to it.
pub spec fn Pool.is_new(self, month: YearMonth, terms: Terms) -> Bool {
  @month == month
    and @terms == terms
    and @given_rate() == terms.rate
    and @redeemed == 0
    and @recognized == 0
    and @as_of == Date { year: month.year, month: month.month, day: 1 }
    and not @is_closed
}

// Whether this pool has only moved forward since it was `earlier`. A closed one can't move at all.
pub spec fn Pool.follows(self, earlier: Pool) -> Bool {
  @redeemed >= earlier.redeemed
    and @as_of >= earlier.as_of
    and if earlier.is_closed { self == earlier }
}

pub spec fn Pool.accepts(self, date: Date) -> Bool { not @is_closed and date >= @as_of }

// The value that's neither redeemed nor owed to the state, which is all that revenue can come from.
pub spec fn Pool.unspoken_for(self) -> Amount {
  max(@terms.sold - @redeemed - @terms.owed_to_state, 0)
}

pub spec fn Pool.would_have_excess_at(self, rate: Rate) -> Bool {
  Terms { ..@terms, rate }.target(@redeemed) > @unspoken_for()
}

// These are about a pool's day.

// Whether this pool's totals would all be in range after a day's change.
pub spec fn Pool.has_room_for(self, change: Change) -> Bool {
  sold = @terms.sold.units + change.sold
  @redeemed.units + change.redeemed <= sold
    and 0 <= @terms.owed_to_state.units + change.owed <= sold <= Int.max_value()
}

// Whether `reason` is a true one for this pool to refuse a day's change.
pub spec fn Pool.refuses(self, date: Date, change: Change, reason: Refusal) -> Bool {
  sold = @terms.sold.units + change.sold
  owed = @terms.owed_to_state.units + change.owed
  match reason {
    :closed(month) => month == @month and @is_closed
    :backdated(month, earliest) =>
      month == @month and not @is_closed and earliest == @as_of and date < earliest
    :refunded_more_than_left(month) => month == @month and sold < @redeemed.units
    :redeemed_more_than_sold(month) =>
      month == @month and @redeemed.units <= sold < @redeemed.units + change.redeemed
    :owed_less_than_zero(month) => month == @month and owed < 0
    :owed_more_than_sold(month) => month == @month and owed > sold
    :sold_more_than_largest(month) => month == @month and sold > Int.max_value()
    else => false
  }
}

// Whether this pool is `earlier` after a day's change, which leaves it with no excess. Unless it's
// amended, its rate can't fall, and its revenue only falls if its rate rises.
pub spec fn Pool.has_posted(self, date: Date, change: Change, earlier: Pool) -> Bool {
  @month == earlier.month
    and @as_of == date
    and not @is_closed
    and @terms.sold.units == earlier.terms.sold.units + change.sold
    and @terms.owed_to_state.units == earlier.terms.owed_to_state.units + change.owed
    and @redeemed.units == earlier.redeemed.units + change.redeemed
    and @excess() == 0
    and @given_rate() == earlier.given_rate()
    and @has_rate_due_from(@starting_rate(date, change, earlier))
    and (@recognized >= earlier.recognized or @terms.is_lower_estimate_than(earlier.terms))
    and if not change.is_amended {
      @terms.rate > earlier.terms.rate
        or (@terms == earlier.terms and @recognized >= earlier.recognized)
    }
}

// The rate that this pool had to start from, on a day that it began as `earlier`.
pub spec fn Pool.starting_rate(self, date: Date, change: Change, earlier: Pool) -> Rate {
  is_in_its_month = date.year == @month.year and date.month == @month.month
  if change.is_amended and (is_in_its_month or not @would_have_excess_at(earlier.given_rate())) {
    earlier.given_rate()
  } else {
    earlier.terms.rate
  }
}

// Whether this pool has its actual rate, if `start` would leave it with an excess, and otherwise
// has that one.
pub spec fn Pool.has_rate_due_from(self, start: Rate) -> Bool {
  opaque
  if @would_have_excess_at(start) { @actual_rate() == @terms.rate } else { @terms.rate == start }
}

// Whether these are one pool's recognition, after one other entry if it was restated.
pub spec fn are_days_entries(entries: [Entry], month: YearMonth, is_restated: Bool) -> Bool {
  entries.size == (if is_restated { 2 } else { 1 })
    and entries[entries.size - 1].kind == :recognition
    and (if is_restated { entries[0].kind != :recognition })
    and every entry in entries { entry.pool == month }
}

// Whether this is one of the entries that a day's change gave a pool. The first entry of a pool
// that wasn't amended is a reversal even if it's zero, where an amended pool's is then a catch-up.
pub spec fn Entry.records_change(self, change: Change, before: Pool, after: Pool) -> Bool {
  @pool == after.month
    and @date == after.as_of
    and @excess == 0
    and @cumulative <= after.recognized
    and @has_days_amounts(change, before, after)
    and match @kind {
      :recognition => @amount >= 0 and @cumulative == after.recognized
      :catch_up => @amount >= 0 and change.is_amended
      :reversal => if change.is_amended { @amount < 0 } else { @amount <= 0 }
    }
}

// A first entry brings the earlier redemptions to their target at the new totals and rate, and the
// recognition goes on from there. A reversal takes a lower estimate.
pub spec fn Entry.has_days_amounts(self, change: Change, before: Pool, after: Pool) -> Bool {
  opaque
  midway = after.terms.target(before.redeemed)
  if @kind == :recognition { return @amount == after.recognized - midway }
  @cumulative == midway
    and @amount == midway - before.recognized
    and if @kind == :reversal {
      if change.is_amended {
        after.terms.is_lower_estimate_than(before.terms)
      } else {
        after.terms.exact_breakage() < before.terms.exact_breakage()
      }
    }
}

// These are about revising, closing and expiring.

// Whether a change to this rate adds no revenue, or else leaves no excess.
pub spec fn Pool.covers_catch_up_to(self, rate: Rate) -> Bool {
  Terms { ..@terms, rate }.target(@redeemed) <= @recognized or not @would_have_excess_at(rate)
}

// The rate that this pool would expire at. That's its actual rate, unless it has none, or that's
// above its own and it has no excess.
pub spec fn Pool.expiry_rate(self) -> Rate {
  if @actual_rate() is some(actual) and (actual <= @terms.rate or @excess() > 0) {
    actual
  } else {
    @terms.rate
  }
}

// Whether this entry posts exactly the change in revenue when a pool is given a rate and nothing
// else changes, with the right kind and sign.
pub spec fn Entry.records_new_rate(self, before: Pool, after: Pool, rate: Rate) -> Bool {
  after.terms == Terms { ..before.terms, rate }
    and after.given_rate() == rate
    and after.redeemed == before.redeemed
    and @pool == before.month
    and @pool == after.month
    and @date == after.as_of
    and @amount == after.recognized - before.recognized
    and @cumulative == after.recognized
    and @excess == after.excess()
    and if after.terms.exact_breakage() < before.terms.exact_breakage() {
      @kind == :reversal and @amount <= 0
    } else {
      @kind == :catch_up and @amount >= 0
    }
}

pub spec fn Entry.records_revision(self, before: Pool, after: Pool, rate: Rate) -> Bool {
  @records_new_rate(before, after, rate) and not after.is_closed
}

// An expiry's entry is a reversal exactly when there was an excess, and it leaves none.
pub spec fn Entry.records_expiry(self, before: Pool, after: Pool) -> Bool {
  @records_new_rate(before, after, before.expiry_rate())
    and after.is_closed
    and @excess == 0
    and (@kind == :reversal) == (before.excess() > 0)
}

// Whether this report accounts for all of a pool's value, and closing it moved none.
pub spec fn Closing.reports(self, before: Pool, after: Pool) -> Bool {
  after.is_closed
    and after.as_of == @date
    and after.terms == before.terms
    and after.given_rate() == before.given_rate()
    and after.redeemed == before.redeemed
    and @pool == before.month
    and @pool == after.month
    and @sold == before.terms.sold
    and @redeemed == before.redeemed
    and @recognized == before.recognized
    and @owed_to_state == min(before.terms.owed_to_state, @sold - @redeemed)
    and @redeemed + @recognized + @owed_to_state + @remainder == @sold
    and @recognized + @unrecognized_breakage == before.terms.expected_breakage()
}

// Whether this report has no remainder, if `rate` is no more than the share that was redeemed, and
// otherwise has less than a cent plus sold ÷ (1,000,000 × rate). That doesn't limit a pool with no
// redemptions.
pub spec fn Closing.leaves_only_rounding_at(self, rate: Rate) -> Bool {
  opaque
  if @redeemed.units * 1_000_000 >= @sold.units * rate.units {
    @remainder == 0
  } else {
    @redeemed == 0 or (@remainder.units - 1) * rate.units < @sold.units
  }
}
