// The rules that hold for every pool, and across any number of calls. This file is only here for
// its proofs, and the package's users can't import it. `journal_of` takes any steps, and each other
// public function is named for the rule that it proves.

must be proved

import json
import time { Date, YearMonth }

import ./breakage { Entry, Ledger, Line, Pool, Rate, Redemption, Terms, as_line, posted_to }
import ./day { Change, change_to }

pub type Step =
  | register(YearMonth, Terms)
  | post_day(Date, List<Redemption>)
  | post_lines(Date, List<Line>)
  | revise(YearMonth, Date, Rate)
  | close(YearMonth, Date)
  | expire(YearMonth, Date)

// Takes any steps, skips those that are refused, and returns every entry that was posted. The
// ledger may be new, or one that was read back.
pub fn journal_of(edit ledger: Ledger, steps: [Step]) -> List<Entry> {
  spec start = old ledger

  // Entries never drift: each pool's bring it to its exact target, rounded down.
  claim every month, pool in ledger.pools {
    pool.terms.is_target(pool.redeemed.units, start.recognized_by(month) + posted_to(month, result))
  }

  claim ledger.follows(start)

  // Only lines change the value sold or owed.
  claim steps.any(step => step is :post_lines(_, _)) or keeps_totals(ledger, start)

  claim every entry in result {
    if start.pools.get(entry.pool) is some(pool) { not pool.is_closed }
  }

  // No entry is dated before a day that was already posted.
  claim every entry in result { not start.is_posted_past(entry.date) }

  // Only a reversal takes revenue back.
  claim every entry in result { entry.amount >= 0 or entry.kind == :reversal }

  // Unless a pool came with an excess, its revenue fits in what's neither redeemed nor owed to the
  // state, at the end and after every entry.
  claim every month, pool in ledger.pools {
    start.excess_in(month) > 0
      or pool.recognized == 0
      or pool.recognized + pool.terms.owed_to_state + pool.redeemed <= pool.terms.sold
  }

  claim every entry in result { entry.excess.units <= start.excess_in(entry.pool) }

  var journal = List<Entry>()
  for step in steps {
    invariant every month: YearMonth {
      start.recognized_by(month) + posted_to(month, journal) == ledger.recognized_by(month)
    }

    invariant ledger.follows(start)
    invariant every month: YearMonth { ledger.excess_in(month) <= start.excess_in(month) }

    match step {
      :register(month, terms) => ledger.register(month, terms) catch _ { continue }
      :post_day(date, lines) => journal.extend(ledger.post_day(date, lines) catch _ { continue })
      :post_lines(date, lines) =>
        journal.extend(ledger.post_lines(date, lines) catch _ { continue })
      :revise(month, date, rate) =>
        journal.push(ledger.revise(month, date, rate) catch _ { continue })
      :close(month, date) => _ = ledger.close(month, date) catch _ { continue }
      :expire(month, date) => {
        expiry = ledger.expire(month, date) catch _ { continue }
        journal.push(expiry.entry)
      }
    }
  }

  journal
}

spec fn keeps_totals(ledger: Ledger, start: Ledger) -> Bool {
  every month, before in start.pools {
    ledger.pools.get(month) is some(now)
      and now.terms == Terms { ..before.terms, rate: now.terms.rate }
  }
}

// A day, for one or the other of the calls that post one.
pub type Day = redemptions(List<Redemption>) | lines(List<Line>)

fn post(edit ledger: Ledger, date: Date, day: Day) {
  match day {
    :redemptions(redemptions) => _ = ledger.post_day(date, redemptions)
    :lines(lines) => _ = ledger.post_lines(date, lines)
  }
}

// Once either call has posted a day, both refuse it from then on, whatever is done in between.
pub fn a_day_is_posted_once(
  edit ledger: Ledger,
  date: Date,
  first: Day,
  between: [Step],
  second: Day,
) -> Bool {
  claim if succeeds { result and not ledger.is_new_day(date) }

  post(edit ledger, date, first)
  _ = journal_of(edit ledger, between)
  post(edit ledger, date, second) catch reason { return reason is :day_not_after(_) }
  false
}

// In any month, a day that amends a pool doesn't leave it at a raised rate that it has no need of.
pub fn amending_restores_the_given_rate(
  edit ledger: Ledger,
  month: YearMonth,
  date: Date,
  lines: [Line],
) -> Pool {
  proved require ledger.pools.has(month)
  proved require lines.any(line => line.pool == month and line.kind != :redemption)
  spec given = (old ledger).pools[month].given_rate()

  // It has the rate that staff gave, unless that would leave an excess.
  claim if succeeds and result.terms.rate != given {
    Terms { ..result.terms, rate: given }.target(result.redeemed) > result.unspoken_for()
  }

  // So if customers have redeemed no more than staff expected, it's missing no revenue.
  claim if succeeds and result.redeemed.units * 1_000_000 <= result.terms.sold.units * given.units {
    Terms { ..result.terms, rate: given }.is_target(result.redeemed.units, result.recognized.units)
  }

  _ = ledger.post_lines(date, lines)
  prove change_to(month, lines).is_amended
  ledger.pools[month]
}

// A pool that's amended in its month of issue doesn't depend on its history. This posts such a day,
// and returns a pool that was instead registered with the same totals and the rate that staff gave,
// and had all of its redemptions on that day.
pub fn a_young_pool_forgets_its_history(
  edit ledger: Ledger,
  month: YearMonth,
  date: Date,
  lines: [Line],
) -> Pool? {
  proved require date.year_month() == month
  proved require lines.any(line => line.pool == month and line.kind != :redemption)
  claim if succeeds {
    result is some(fresh)
      and ledger.pools.get(month) is some(amended)
      and fresh.terms == amended.terms
      and fresh.recognized == amended.recognized
  }

  _ = ledger.post_lines(date, lines)
  amended = ledger.pools[month]
  prove change_to(month, lines).is_amended
  var other = Ledger.new()
  other.register(month, Terms { ..amended.terms, rate: amended.given_rate() }) catch _ {
    return none
  }

  all_at_once = [Redemption { pool: month, amount: amended.redeemed }]
  spec change = change_to(month, all_at_once.map(as_line))
  prove change == Change { redeemed: amended.redeemed.units, sold: 0, owed: 0, is_amended: false }
  spec registered = other.pools[month]
  _ = other.post_day(date, all_at_once) catch _ { return none }

  prove other.pools[month].has_posted(date, change, registered)
  proof history_is_forgotten(amended, other.pools[month])
  other.pools[month]
}

proof fn history_is_forgotten(amended: Pool, fresh: Pool) {
  require amended.has_rate_due_from(amended.given_rate())
  require fresh.has_rate_due_from(amended.given_rate())
  require fresh.terms == Terms { ..amended.terms, rate: fresh.terms.rate }
  require fresh.redeemed == amended.redeemed

  claim fresh.terms == amended.terms and fresh.recognized == amended.recognized
}

// Once a pool is closed, it gets no entry and its report stays true, whatever is done afterwards.
pub fn a_closed_pool_never_changes(
  edit ledger: Ledger,
  month: YearMonth,
  date: Date,
  later: [Step],
) -> Bool {
  claim if succeeds { result }

  closing = ledger.close(month, date)
  journal = journal_of(edit ledger, later)
  pool = ledger.pools[month]
  journal.all(entry => entry.pool != month)
    and pool.is_closed
    and pool.terms.sold == closing.sold
    and pool.redeemed == closing.redeemed
    and pool.recognized == closing.recognized
}

pub proof fn breakage_is_capped_and_reached(pool: Pool) {
  claim pool.recognized.units * 1_000_000 <= pool.terms.exact_breakage()
  claim if pool.redeemed.units * 1_000_000 >= pool.terms.exact_redemptions() {
    pool.recognized == pool.terms.expected_breakage()
  }
}

// These are about the harm, and don't use the formula. `journal_of` proves that revenue fits in
// what's neither redeemed nor owed, but leaves out a pool that an earlier version saved with an
// excess. These hold for that pool too. Its revenue and the state's share still fit in what was
// sold, and it can only have the excess while it's open and past its expected total.
pub proof fn the_state_keeps_its_share(pool: Pool) {
  claim pool.recognized + pool.terms.owed_to_state <= pool.terms.sold
  claim if pool.is_closed
      or pool.redeemed.units * 1_000_000 <= pool.terms.sold.units * pool.terms.rate.units {
    pool.recognized == 0
      or pool.recognized + pool.terms.owed_to_state + pool.redeemed <= pool.terms.sold
  }
}

// The refusal to close a pool tells staff to raise its rate, and there's always a higher one.
pub proof fn an_excess_calls_for_a_higher_rate(pool: Pool) {
  claim if pool.excess() > 0 { pool.actual_rate() is some(rate) and rate > pool.terms.rate }
}

pub proof fn a_saved_ledger_reads_back(ledger: Ledger) {
  claim json.try_decode<Ledger>(json.encode(ledger)) == ledger
}

// No pool is ever stuck open, since revising it to its actual rate lets it close.
pub fn no_pool_is_stuck_open(edit ledger: Ledger, month: YearMonth, date: Date) {
  proved require ledger.accepts(month, date)
  claim succeeds and ledger.pools[month].is_closed

  if ledger.pools[month].actual_rate() is some(rate) { _ = ledger.revise(month, date, rate) }
  _ = ledger.close(month, date)
}
