// The definitions that the ledger's claims are written in. Their amounts are in cents.

part of breakage

// These are about any call.

// Whether nothing that `earlier` had on record has been undone. No day is reopened, no pool is
// dropped, and each only moves forward.
pub spec fn Ledger.follows(self, earlier: Ledger) -> Bool {
  (if earlier.last_posted is some(was) { @last_posted is some(last) and last >= was })
    and every month, before in earlier.pools {
      @pools.get(month) is some(now) and now.follows(before)
    }
}

pub spec fn Ledger.is_posted_past(self, date: Date) -> Bool {
  @last_posted is some(last) and last > date
}

pub spec fn Ledger.recognized_by(self, month: YearMonth) -> Int {
  if @pools.get(month) is some(found) { found.recognized.units } else { 0 }
}

pub spec fn Ledger.excess_in(self, month: YearMonth) -> Int {
  if @pools.get(month) is some(found) { found.excess().units } else { 0 }
}

pub spec fn posted_to(month: YearMonth, entries: [Entry]) -> Int {
  entries.sum(entry => if entry.pool == month { entry.amount.units } else { 0 })
}

// These are about a day, by either call.

pub spec fn Ledger.is_new_day(self, date: Date) -> Bool {
  if @last_posted is some(last) { date > last }
}

pub spec fn Ledger.accepts_day(self, date: Date, lines: [Line]) -> Bool {
  @is_new_day(date) and every line in lines {
    @pools.get(line.pool) is some(found)
      and found.accepts(date)
      and found.has_room_for(change_to(line.pool, lines))
  }
}

// Whether `reason` is true of a day. If several of its pools are at fault, it may name any of them.
pub spec fn Ledger.refuses_day(self, date: Date, lines: [Line], reason: Refusal) -> Bool {
  if not @is_new_day(date) {
    return @last_posted is some(last) and reason == :day_not_after(last)
  }

  any line in lines {
    if @pools.get(line.pool) is some(found) {
      found.refuses(date, change_to(line.pool, lines), reason)
    } else {
      reason == :unknown_pool(line.pool)
    }
  }
}

// Whether this ledger is `earlier` after a day. Each line is counted once, in its own pool, and any
// other pool is left alone.
pub spec fn Ledger.has_posted(self, date: Date, lines: [Line], earlier: Ledger) -> Bool {
  @last_posted == date
    and (every month: YearMonth { @pools.has(month) == earlier.pools.has(month) })
    and every month, before in earlier.pools {
      @pools.get(month) is some(now)
        and if has_line_for(month, lines) {
          now.has_posted(date, change_to(month, lines), before)
        } else {
          now == before
        }
    }
}

// Whether these are the entries of a day that took a ledger from `before` to `after`. They add up
// to the change in each pool's revenue, and every figure in one is its pool's.
pub spec fn records_day(entries: [Entry], lines: [Line], before: Ledger, after: Ledger) -> Bool {
  is_in_order(entries, lines)
    and has_entries_due(entries, lines, before, after)
    and (every month: YearMonth {
      after.recognized_by(month) == before.recognized_by(month) + posted_to(month, entries)
    })
    and every entry in entries {
      has_line_for(entry.pool, lines)
        and before.pools.get(entry.pool) is some(was)
        and after.pools.get(entry.pool) is some(now)
        and entry.records_change(change_to(entry.pool, lines), was, now)
    }
}

// Whether a day's entries are in the order that it first names their pools, with each catch-up or
// reversal followed by its pool's recognition.
pub spec fn is_in_order(entries: [Entry], lines: [Line]) -> Bool {
  opaque
  every i in 1..entries.size {
    if entries[i - 1].kind != :recognition {
      entries[i].kind == :recognition and entries[i].pool == entries[i - 1].pool
    } else {
      first_line_for(entries[i - 1].pool, lines) < first_line_for(entries[i].pool, lines)
    }
  }
}

// Whether each pool has a recognition exactly when the day names it, and one other entry exactly
// when it's amended or its rate changes.
pub spec fn has_entries_due(
  entries: [Entry],
  lines: [Line],
  before: Ledger,
  after: Ledger,
) -> Bool {
  (every month: YearMonth {
    count_of(:recognition, month, entries) == if has_line_for(month, lines) { 1 } else { 0 }
  })
    and every month, was in before.pools {
      after.pools.get(month) is some(now)
        and count_of(:catch_up, month, entries) + count_of(:reversal, month, entries)
          == if change_to(month, lines).is_amended or now.terms != was.terms { 1 } else { 0 }
    }
}

pub spec fn count_of(kind: EntryKind, month: YearMonth, entries: [Entry]) -> Int {
  entries.count(entry => entry.kind == kind and entry.pool == month)
}

// These are about a call that names one pool.

// Whether a month's pool is open, and a date isn't too early for a revision, closing or expiry.
pub spec fn Ledger.accepts(self, month: YearMonth, date: Date) -> Bool {
  @pools.get(month) is some(found) and found.accepts(date) and not @is_posted_past(date)
}

// Whether `reason` is a true one for a month's pool to take nothing on a date.
pub spec fn Ledger.refuses(self, month: YearMonth, date: Date, reason: Refusal) -> Bool {
  found = @pools.get(month) else return reason == :unknown_pool(month)
  if found.is_closed { return reason == :closed(month) }
  earliest = if @last_posted is some(last) and last > found.as_of { last } else { found.as_of }
  date < earliest and reason == :backdated(month, earliest)
}

pub spec fn Ledger.changes_only(self, month: YearMonth, before: Ledger) -> Bool {
  @last_posted == before.last_posted and every other: YearMonth {
    other == month or @pools.get(other) == before.pools.get(other)
  }
}
