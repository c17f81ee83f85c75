// The definitions that the ledger's claims are written in. Their amounts are in cents.

part of breakage

// The index of the first line that names a month, or the number of lines if none does.
pub spec fn first_line(redemptions: [Redemption], month: YearMonth) -> Int {
  redemptions.find_where(line => line.pool == month) else redemptions.size
}

pub spec fn names(redemptions: [Redemption], month: YearMonth) -> Bool {
  redemptions.any(line => line.pool == month)
}

pub spec fn redeemed_from(month: YearMonth, redemptions: [Redemption]) -> Int {
  redemptions.sum(line => if line.pool == month { line.amount.units } else { 0 })
}

pub spec fn posted_to(month: YearMonth, entries: [Entry]) -> Int {
  entries.sum(entry => if entry.pool == month { entry.amount.units } else { 0 })
}

// Whether a day's entries are in the order that it first names their pools, with each reversal
// followed by its pool's recognition.
pub spec fn is_in_order(entries: [Entry], redemptions: [Redemption]) -> Bool {
  opaque
  every i in 1..entries.size {
    if entries[i - 1].kind == :reversal {
      entries[i].kind == :recognition and entries[i].pool == entries[i - 1].pool
    } else {
      first_line(redemptions, entries[i - 1].pool) < first_line(redemptions, entries[i].pool)
    }
  }
}

// The same, for lines of any kind, where a catch-up is followed by its pool's recognition too.
pub spec fn is_in_line_order(entries: [Entry], lines: [Line]) -> Bool {
  opaque
  every i in 1..entries.size {
    if entries[i - 1].kind != :recognition {
      entries[i].kind == :recognition and entries[i].pool == entries[i - 1].pool
    } else {
      first_line_for(entries[i - 1].pool, lines) < first_line_for(entries[i].pool, lines)
    }
  }
}

// The same, for the order of a day's totals.
spec fn is_in_order_of(entries: [Entry], totals: Map<YearMonth, Totals>) -> Bool {
  opaque
  every i in 1..entries.size {
    if entries[i - 1].kind != :recognition {
      entries[i].kind == :recognition and entries[i].pool == entries[i - 1].pool
    } else {
      are_neighbors(totals, entries[i - 1].pool, entries[i].pool)
    }
  }
}

spec fn are_neighbors(totals: Map<YearMonth, Totals>, first: YearMonth, next: YearMonth) -> Bool {
  opaque
  any i in 1..totals.size {
    totals.entry_list()[i - 1].key == first and totals.entry_list()[i].key == next
  }
}

pub spec fn count_of(kind: EntryKind, month: YearMonth, entries: [Entry]) -> Int {
  entries.count(entry => entry.kind == kind and entry.pool == month)
}

pub spec fn Ledger.is_new_day(self, date: Date) -> Bool {
  if @last_posted is some(last) { date > last }
}

pub spec fn Ledger.is_posted_past(self, date: Date) -> Bool {
  @last_posted is some(last) and last > date
}

// Whether a month's pool is open, and a date isn't too early for a revision, closing or expiry.
pub spec fn Ledger.accepts(self, month: YearMonth, date: Date) -> Bool {
  @pools.get(month) is some(found) and found.accepts(date) and not @is_posted_past(date)
}

pub spec fn Ledger.accepts_day(self, date: Date, redemptions: [Redemption]) -> Bool {
  @is_new_day(date) and every line in redemptions {
    @pools.get(line.pool) is some(found)
      and found.accepts(date)
      and found.redeemed.units + redeemed_from(line.pool, redemptions) <= found.terms.sold.units
  }
}

pub spec fn Ledger.accepts_change(self, month: YearMonth, date: Date, change: Change) -> Bool {
  @pools.get(month) is some(found) and found.accepts(date) and found.has_room_for(change)
}

pub spec fn Ledger.refuses_change(
  self,
  month: YearMonth,
  date: Date,
  change: Change,
  reason: Refusal,
) -> Bool {
  found = @pools.get(month) else return reason == :unknown_pool(month)
  found.refuses(date, change, reason)
}

// Whether `reason` is a true one for a month's pool to take nothing on a date.
pub spec fn Ledger.refuses(self, month: YearMonth, date: Date, reason: Refusal) -> Bool {
  found = @pools.get(month) else return reason == :unknown_pool(month)
  if found.is_closed { return reason == :closed(month) }
  earliest = if @last_posted is some(last) and last > found.as_of { last } else { found.as_of }
  date < earliest and reason == :backdated(month, earliest)
}

// Whether `reason` is true of a day. If several of its pools are at fault, it may name any of them.
pub spec fn Ledger.refuses_day(
  self,
  date: Date,
  redemptions: [Redemption],
  reason: Refusal,
) -> Bool {
  match reason {
    :day_not_after(last) => @last_posted == last and date <= last
    :unknown_pool(month) | :closed(month) | :backdated(month, _) =>
      names(redemptions, month) and @refuses(month, date, reason)
    :redeemed_more_than_sold(month) => redeemed_from(month, redemptions) > @most_left_in(month)
    :already_registered(_)
      | :owed_more_than_sold(_)
      | :overrecognized(_, _)
      | :rate_too_low(_, _)
      | :refunded_more_than_left(_)
      | :owed_less_than_zero(_)
      | :sold_more_than_largest(_)
      | :expiry_not_posted(_, _) => false
  }
}

// The most that could be left to redeem from a month's cards. If it has no pool, that's any amount.
pub spec fn Ledger.most_left_in(self, month: YearMonth) -> Int {
  found = @pools.get(month) else return Int.max_value()
  found.terms.sold.units - found.redeemed.units
}

pub spec fn Ledger.recognized_by(self, month: YearMonth) -> Int {
  if @pools.get(month) is some(found) { found.recognized.units } else { 0 }
}

pub spec fn Ledger.excess_in(self, month: YearMonth) -> Int {
  if @pools.get(month) is some(found) { found.excess().units } else { 0 }
}

// Whether nothing that `earlier` had on record has been undone. No day is reopened, no pool is
// dropped, and each only moves forward.
pub spec fn Ledger.follows(self, earlier: Ledger) -> Bool {
  (if earlier.last_posted is some(was) { @last_posted is some(last) and last >= was })
    and every month, before in earlier.pools {
      @pools.get(month) is some(now) and now.follows(before)
    }
}

pub spec fn Ledger.changes_only(self, month: YearMonth, before: Ledger) -> Bool {
  @last_posted == before.last_posted and every other: YearMonth {
    other == month or @pools.get(other) == before.pools.get(other)
  }
}
