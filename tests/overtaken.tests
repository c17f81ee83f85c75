// When customers overtake a pool's estimate, the day that would leave an excess first lowers it.

import json
import time { Date, YearMonth }

import breakage { Amount, Closing, Entry, EntryKind, Ledger, Money, Rate, Redemption, Terms }

const january = YearMonth { year: 2027, month: 1 }
const february = YearMonth { year: 2027, month: 2 }
const march = YearMonth { year: 2027, month: 3 }
const usual = Terms { sold: 1000, rate: 0.8, owed_to_state: 50 }

// An earlier version saved this, after days of 400 and 420.
const saved_with_excess = `{"pools":{"2027-01":{"month":"2027-01","terms":{"sold":1000.00,"rate":0.800000,"owed_to_state":50.00},"redeemed":820.00,"recognized":150.00,"as_of":"2027-02-02","is_closed":false}},"last_posted":"2027-02-02"}`

fn day(n: Int) -> Date { Date.of(2027, 2, n) else panic("that's a date") }

fn line(month: YearMonth, amount: Amount) -> Redemption { Redemption { pool: month, amount } }

// One of January's entries, with no excess.
fn entry(n: Int, kind: EntryKind, amount: Money, cumulative: Amount) -> Entry {
  Entry { pool: january, date: day(n), kind, amount, cumulative }
}

fn one_pool(terms: Terms) -> Ledger {
  var ledger = Ledger.new()
  ledger.register(january, terms)
  ledger
}

test "a day's redemptions never leave the state's money recognized" {
  var ledger = one_pool(usual)
  expect ledger.post_day(day(1), [line(january, 400)]) == [entry(1, :recognition, 75, 75)]

  // 180 is left on the cards, and 50 of that is the state's.
  expect ledger.post_day(day(2), [line(january, 420)])
    == [entry(2, :reversal, -11.59, 63.41), entry(2, :recognition, 66.59, 130)]
  expect ledger.pools[january].terms.rate == 0.82

  expect ledger.post_day(day(3), [line(january, 160)])
    == [entry(3, :reversal, -130, 0), entry(3, :recognition, 0, 0)]
  expect ledger.pools[january].terms.rate == 0.98
  expect ledger.close(january, day(3)) == Closing {
    pool: january,
    date: day(3),
    sold: 1000,
    redeemed: 980,
    recognized: 0,
    owed_to_state: 20,
    remainder: 0,
    unrecognized_breakage: 0,
  }
}

test "reaching the expected total keeps the rate, and a cent more raises it" {
  var ledger = one_pool(usual)
  expect ledger.post_day(day(1), [line(january, 800)]) == [entry(1, :recognition, 150, 150)]
  expect ledger.pools[january].terms.rate == 0.8
  expect ledger.post_day(day(2), [line(january, 0.01)])
    == [entry(2, :reversal, -0.02, 149.98), entry(2, :recognition, 0.01, 149.99)]
  expect ledger.pools[january].terms.rate == 0.80001
}

test "the new rate is rounded up, and later days use it" {
  var ledger = one_pool(Terms { sold: 1_000_000, rate: 0.8 })
  expect ledger.post_day(day(1), [line(january, 800_000.01)])
    == [entry(1, :reversal, 0, 0), entry(1, :recognition, 199_998.75, 199_998.75)]
  expect ledger.pools[january].terms.rate == 0.800001
  expect ledger.post_day(day(2), [line(january, 0.99)]) == [entry(2, :recognition, 0.25, 199_999)]
  expect ledger.pools[january].terms.rate == 0.800001
}

test "a refused day changes no rate, and a pool with no breakage keeps its own" {
  var ledger = one_pool(usual)
  ledger.register(february, Terms { sold: 1000, rate: 0.8, owed_to_state: 200 })
  lines = [line(january, 500), line(february, 900), line(january, 400), line(march, 1)]
  expect ledger.post_day(day(1), lines) fails :unknown_pool(march)
  expect ledger.pools[january].terms.rate == 0.8

  expect ledger.post_day(day(1), lines[..3]) == [
    entry(1, :reversal, 0, 0),
    entry(1, :recognition, 50, 50),
    Entry { pool: february, date: day(1), kind: :recognition, amount: 0, cumulative: 0 },
  ]
  expect ledger.pools[january].terms.rate == 0.9 and ledger.pools[february].terms.rate == 0.8
}

test "a pool keeps the rate that staff last gave, however often its own is raised" {
  var ledger = one_pool(usual)
  expect ledger.pools[january].given_rate() == 0.8
  _ = ledger.post_day(day(1), [line(january, 820)])
  _ = ledger.post_day(day(2), [line(january, 20)])
  expect ledger.revise(january, day(2), 0.5) fails :rate_too_low(january, 0.84)
  expect ledger.pools[january].terms.rate == 0.84 and ledger.pools[january].given_rate() == 0.8

  rate: Rate = each(0.84, 0.9)
  _ = ledger.revise(january, day(2), rate)
  _ = ledger.post_day(day(3), [line(january, 80)])
  _ = ledger.close(january, day(3))
  expect ledger.pools[january].terms.rate == 0.92 and ledger.pools[january].given_rate() == rate
}

test "a saved excess stays until a day names its pool, even for zero" {
  var ledger = json.decode<Ledger>(saved_with_excess)
  expect json.encode(ledger) == saved_with_excess
  expect ledger.pools[january].recognized == 150 and ledger.pools[january].excess() == 20
  expect ledger.close(january, day(2)) fails :overrecognized(january, 20)

  var unnamed = copy ledger
  expect unnamed.post_day(day(3), []) == [] and unnamed.pools == ledger.pools

  expect ledger.post_day(day(3), [line(january, 0)])
    == [entry(3, :reversal, -20, 130), entry(3, :recognition, 0, 130)]
  closing = ledger.close(january, day(3))
  expect closing.recognized == 130 and closing.owed_to_state == 50 and closing.remainder == 0
}

test "the two entries are what revising and then posting would give" (
  sold: Amount,
  rate: Rate,
  owed: u8,
  shares: List<u8>,
) {
  owed_to_state = Money.units(sold.units / 1024 * owed)
  var ledger = one_pool(Terms { sold, rate, owed_to_state })
  for at, share in shares {
    date = day(1).plus_days(at) else panic("that's a date")
    left = sold - ledger.pools[january].redeemed
    lines = [line(january, Money.units(Int(i128(left.units) * share / 255)))]

    var by_hand = copy ledger, expected = List<Entry>()
    entries = ledger.post_day(date, lines)
    pool = ledger.pools[january]
    if pool.terms != by_hand.pools[january].terms and pool.actual_rate() is some(actual) {
      expected.push(by_hand.revise(january, date, actual))
    }

    [recognition] = by_hand.post_day(date, lines) else panic("the rate needs no more raising")
    expected.push(recognition)
    expect entries == expected and pool.given_rate() == rate

    // The ledgers differ only in the rate that staff gave, so one more revision makes them equal.
    var confirmed = copy ledger
    expect confirmed.revise(january, date, pool.terms.rate).amount == 0
    expect by_hand.revise(january, date, pool.terms.rate).amount == 0
    expect confirmed == by_hand
  }
}
