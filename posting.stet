// Posts a day's totals to its pools, for both `post_day` and `post_lines`.

part of breakage

fn Ledger.check_is_new_day(self, date: Date) fails Refusal {
  if @last_posted is some(last) and date <= last { fail :day_not_after(last) }
}

fn Ledger.post_totals(edit self, date: Date, totals: Map<YearMonth, Totals>) -> List<Entry>
    fails Refusal {
  proved require @is_new_day(date)
  claim if fails { identical(self, old self) }
  claim succeeds
    == every month, total in totals { (old self).accepts_change(month, date, total.exact()) }
  claim if fails reason {
    any month, total in totals {
      (old self).refuses_change(month, date, total.exact(), reason)
    }
  }

  claim if succeeds { @last_posted == date }
  claim every month: YearMonth { @pools.has(month) == (old @pools).has(month) }
  claim every month: YearMonth {
    totals.has(month) or @pools.get(month) == (old @pools).get(month)
  }

  claim if succeeds {
    every month, before in old @pools {
      if totals.has(month) {
        @pools[month].has_posted(date, totals[month].exact(), before)
      }
    }
  }

  claim if succeeds {
    every month: YearMonth {
      @recognized_by(month) == (old self).recognized_by(month) + posted_to(month, result)
    }
  }

  claim if succeeds {
    every entry in result {
      totals.has(entry.pool)
        and (old @pools).get(entry.pool) is some(before)
        and entry.records_change(totals[entry.pool].exact(), before, @pools[entry.pool])
    }
  }

  claim if succeeds {
    every month: YearMonth {
      count_of(:recognition, month, result) == if totals.has(month) { 1 } else { 0 }
    }
  }

  claim if succeeds {
    every month, before in old @pools {
      is_amended = totals.has(month) and totals[month].is_amended
      count_of(:catch_up, month, result) + count_of(:reversal, month, result)
        == if is_amended or @pools[month].terms != before.terms { 1 } else { 0 }
    }
  }

  claim if succeeds { is_in_order_of(result, totals) }

  // The work is done on a copy, so that one bad line leaves the whole day unposted.
  var pools = copy @pools, entries = List<Entry>()
  spec var done = 0
  for month, total in totals {
    invariant every key, _ in totals { _rest.has(key) or @pools.has(key) }
    invariant every key: YearMonth { pools.has(key) == @pools.has(key) }
    invariant every key, before in @pools {
      pools.get(key) is some(now)
        and if totals.has(key) and not _rest.has(key) {
          before.accepts(date)
            and before.has_room_for(totals[key].exact())
            and now.has_posted(date, totals[key].exact(), before)
        } else {
          now == before
        }
    }

    invariant every _, now in pools { now.has_possible_rate(date) }
    invariant every entry in entries {
      totals.has(entry.pool)
        and not _rest.has(entry.pool)
        and entry.records_change(totals[entry.pool].exact(), @pools[entry.pool], pools[entry.pool])
    }

    invariant every key: YearMonth {
      count_of(:recognition, key, entries)
        == if totals.has(key) and not _rest.has(key) { 1 } else { 0 }
    }

    invariant every key, before in @pools {
      count_of(:catch_up, key, entries) + count_of(:reversal, key, entries)
        == if totals.has(key)
            and not _rest.has(key)
            and (totals[key].is_amended or pools[key].terms != before.terms) {
              1
            } else {
              0
            }
    }

    invariant done + _rest.size() == totals.size and done >= 0
    invariant if entries.size > 0 {
      entries[entries.size - 1].kind == :recognition
        and done > 0
        and entries[entries.size - 1].pool == totals.entry_list()[done - 1].key
    }

    invariant is_in_order_of(entries, totals)

    edit found = pools.get(month) else fail :unknown_pool(month)
    added = found.post_totals(date, total)
    prove month == totals.entry_list()[done].key
    proof adding_a_pool(
      entries,
      added,
      month,
      total.is_amended or found.terms != @pools[month].terms,
      totals,
    )
    entries.extend(added)
    spec done += 1
  }

  self = Ledger { pools, last_posted: date }
  entries
}

fn totals_by_pool(redemptions: [Redemption]) -> Map<YearMonth, Totals> fails Refusal {
  claim if succeeds {
    every month: YearMonth {
      (result.get(month) else Totals {}).redeemed == redeemed_from(month, redemptions)
    }
  }

  claim if succeeds {
    every _, total in result { not total.is_amended }
  }

  claim if succeeds {
    every month: YearMonth { result.has(month) == names(redemptions, month) }
  }

  claim if fails reason {
    reason is :redeemed_more_than_sold(month)
      and names(redemptions, month)
      and redeemed_from(month, redemptions) > Int.max_value()
  }

  claim if succeeds {
    every i in 1..result.size {
      first_line(redemptions, result.entry_list()[i - 1].key)
        < first_line(redemptions, result.entry_list()[i].key)
    }
  }

  var totals = Map<YearMonth, Totals>()
  for at, line in redemptions {
    invariant every month: YearMonth { totals.has(month) == (first_line(redemptions, month) < at) }

    invariant every month: YearMonth {
      (totals.get(month) else Totals {}).redeemed == redeemed_from(month, redemptions[..at])
    }

    invariant every _, total in totals {
      total.redeemed <= Int.max_value() and not total.is_amended
    }

    edit total = totals.get_or_insert(line.pool, Totals {})
    total.redeemed += line.amount.units

    // No pool can have sold more than the largest amount.
    if total.redeemed > Int.max_value() { fail :redeemed_more_than_sold(line.pool) }
  }

  totals
}

// What one more pool's entries add to a day's.
proof fn adding_a_pool(
  entries: [Entry],
  added: [Entry],
  month: YearMonth,
  is_restated: Bool,
  totals: Map<YearMonth, Totals>,
) {
  require are_days_entries(added, month, is_restated) and is_in_order_of(entries, totals)
  require if entries.size > 0 {
    entries[entries.size - 1].kind == :recognition
      and are_neighbors(totals, entries[entries.size - 1].pool, month)
  }

  claim is_in_order_of(entries + added, totals)
  claim every key: YearMonth {
    count_of(:recognition, key, entries + added)
      == count_of(:recognition, key, entries) + if key == month { 1 } else { 0 }
  }

  claim every key: YearMonth {
    count_of(:catch_up, key, entries + added) + count_of(:reversal, key, entries + added)
      == count_of(:catch_up, key, entries)
        + count_of(:reversal, key, entries)
        + if key == month and is_restated { 1 } else { 0 }
  }

  claim every key: YearMonth {
    posted_to(key, entries + added)
      == posted_to(key, entries)
        + if key == month { added.sum(entry => entry.amount.units) } else { 0 }
  }
}
