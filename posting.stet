// Posts a day's totals to its pools, for both `post_day` and `post_lines`.

part of breakage

internal fn as_line(redemption: Redemption) -> Line {
  Line { pool: redemption.pool, kind: :redemption, amount: redemption.amount }
}

fn Ledger.check_is_new_day(self, date: Date) fails Refusal {
  if @last_posted is some(last) and date <= last { fail :day_not_after(last) }
}

// Posts each pool's totals in turn. The claims are about the lines that they're the totals of.
fn Ledger.post_totals(
  edit self,
  date: Date,
  totals: Map<YearMonth, Totals>,
  lines: ProofOnly<List<Line>>,
) -> List<Entry> fails Refusal {
  proved require @is_new_day(date) and are_totals_of(totals, lines)
  claim succeeds == (old self).accepts_day(date, lines)
  claim if succeeds { @has_posted(date, lines, old self) }
  claim if succeeds { records_day(result, lines, old self, self) }
  claim if fails { identical(self, old self) }
  claim if fails reason { (old self).refuses_day(date, lines, reason) }

  // The work is done on a copy, so that one bad line leaves the whole day unposted.
  var pools = copy @pools, entries = List<Entry>()
  spec var done = 0
  for month, total in totals {
    invariant every key, _ in totals { _rest.has(key) or @pools.has(key) }
    invariant every key: YearMonth { pools.has(key) == @pools.has(key) }
    invariant every key, before in @pools {
      pools.get(key) is some(now)
        and if totals.has(key) and not _rest.has(key) {
          before.accepts(date)
            and before.has_room_for(totals[key].exact())
            and now.has_posted(date, totals[key].exact(), before)
        } else {
          now == before
        }
    }

    invariant every _, now in pools { now.has_possible_rate(date) }
    invariant every entry in entries {
      totals.has(entry.pool)
        and not _rest.has(entry.pool)
        and entry.records_change(totals[entry.pool].exact(), @pools[entry.pool], pools[entry.pool])
    }

    invariant every key: YearMonth {
      count_of(:recognition, key, entries)
        == if totals.has(key) and not _rest.has(key) { 1 } else { 0 }
    }

    invariant every key, before in @pools {
      count_of(:catch_up, key, entries) + count_of(:reversal, key, entries)
        == if totals.has(key)
            and not _rest.has(key)
            and (totals[key].is_amended or pools[key].terms != before.terms) {
              1
            } else {
              0
            }
    }

    invariant done + _rest.size() == totals.size and done >= 0
    invariant if entries.size > 0 {
      entries[entries.size - 1].kind == :recognition
        and done > 0
        and entries[entries.size - 1].pool == totals.entry_list()[done - 1].key
    }

    invariant is_in_order(entries, lines)

    edit found = pools.get(month) else fail :unknown_pool(month)
    added = found.post_totals(date, total)
    prove month == totals.entry_list()[done].key
    proof adding_a_pool(
      entries,
      added,
      month,
      total.is_amended or found.terms != @pools[month].terms,
      lines,
    )
    entries.extend(added)
    spec done += 1
  }

  self = Ledger { pools, last_posted: date }
  entries
}

// What one more pool's entries add to a day's.
proof fn adding_a_pool(
  entries: [Entry],
  added: [Entry],
  month: YearMonth,
  is_restated: Bool,
  lines: [Line],
) {
  require are_days_entries(added, month, is_restated) and is_in_order(entries, lines)
  require if entries.size > 0 {
    entries[entries.size - 1].kind == :recognition
      and first_line_for(entries[entries.size - 1].pool, lines) < first_line_for(month, lines)
  }

  claim is_in_order(entries + added, lines)
  claim every key: YearMonth {
    count_of(:recognition, key, entries + added)
      == count_of(:recognition, key, entries) + if key == month { 1 } else { 0 }
  }

  claim every key: YearMonth {
    count_of(:catch_up, key, entries + added) + count_of(:reversal, key, entries + added)
      == count_of(:catch_up, key, entries)
        + count_of(:reversal, key, entries)
        + if key == month and is_restated { 1 } else { 0 }
  }

  claim every key: YearMonth {
    posted_to(key, entries + added)
      == posted_to(key, entries)
        + if key == month { added.sum(entry => entry.amount.units) } else { 0 }
  }
}
