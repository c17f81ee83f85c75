// When customers overtake a pool's estimate, the day that would leave an excess first lowers it.

import json

import breakage { Amount, Closing, Entry, Ledger, Money, Rate, Terms }
import ./helpers {
  days_after, entry, feb, february, january, march, redemption, registered, saved_with_excess,
  usual,
}

test "a day's redemptions never leave the state's money recognized" {
  var ledger = registered(usual)
  expect ledger.post_day(feb(1), [redemption(january, 400)])
    == [entry(feb(1), :recognition, 75, 75)]

  // 180 is left on the cards, and 50 of that is the state's.
  expect ledger.post_day(feb(2), [redemption(january, 420)])
    == [entry(feb(2), :reversal, -11.59, 63.41), entry(feb(2), :recognition, 66.59, 130)]
  expect ledger.pools[january].terms.rate == 0.82

  expect ledger.post_day(feb(3), [redemption(january, 160)])
    == [entry(feb(3), :reversal, -130, 0), entry(feb(3), :recognition, 0, 0)]
  expect ledger.pools[january].terms.rate == 0.98
  expect ledger.close(january, feb(3)) == Closing {
    pool: january,
    date: feb(3),
    sold: 1000,
    redeemed: 980,
    recognized: 0,
    owed_to_state: 20,
    remainder: 0,
    unrecognized_breakage: 0,
  }
}

test "reaching the expected total keeps the rate, and a cent more raises it" {
  var ledger = registered(usual)
  expect ledger.post_day(feb(1), [redemption(january, 800)])
    == [entry(feb(1), :recognition, 150, 150)]
  expect ledger.pools[january].terms.rate == 0.8
  expect ledger.post_day(feb(2), [redemption(january, 0.01)])
    == [entry(feb(2), :reversal, -0.02, 149.98), entry(feb(2), :recognition, 0.01, 149.99)]
  expect ledger.pools[january].terms.rate == 0.80001
}

test "the new rate is rounded up, and later days use it" {
  var ledger = registered(Terms { sold: 1_000_000, rate: 0.8 })
  expect ledger.post_day(feb(1), [redemption(january, 800_000.01)])
    == [entry(feb(1), :reversal, 0, 0), entry(feb(1), :recognition, 199_998.75, 199_998.75)]
  expect ledger.pools[january].terms.rate == 0.800001
  expect ledger.post_day(feb(2), [redemption(january, 0.99)])
    == [entry(feb(2), :recognition, 0.25, 199_999)]
  expect ledger.pools[january].terms.rate == 0.800001
}

test "a refused day changes no rate, and a pool with no breakage keeps its own" {
  var ledger = registered(usual)
  ledger.register(february, Terms { sold: 1000, rate: 0.8, owed_to_state: 200 })
  lines = [
    redemption(january, 500),
    redemption(february, 900),
    redemption(january, 400),
    redemption(march, 1),
  ]
  expect ledger.post_day(feb(1), lines) fails :unknown_pool(march)
  expect ledger.pools[january].terms.rate == 0.8

  expect ledger.post_day(feb(1), lines[..3]) == [
    entry(feb(1), :reversal, 0, 0),
    entry(feb(1), :recognition, 50, 50),
    Entry { pool: february, date: feb(1), kind: :recognition, amount: 0, cumulative: 0 },
  ]
  expect ledger.pools[january].terms.rate == 0.9 and ledger.pools[february].terms.rate == 0.8
}

test "a pool keeps the rate that staff last gave, however often its own is raised" {
  var ledger = registered(usual)
  expect ledger.pools[january].given_rate() == 0.8
  _ = ledger.post_day(feb(1), [redemption(january, 820)])
  _ = ledger.post_day(feb(2), [redemption(january, 20)])
  expect ledger.revise(january, feb(2), 0.5) fails :rate_too_low(january, 0.84)
  expect ledger.pools[january].terms.rate == 0.84 and ledger.pools[january].given_rate() == 0.8

  rate: Rate = each(0.84, 0.9)
  _ = ledger.revise(january, feb(2), rate)
  _ = ledger.post_day(feb(3), [redemption(january, 80)])
  _ = ledger.close(january, feb(3))
  expect ledger.pools[january].terms.rate == 0.92 and ledger.pools[january].given_rate() == rate
}

test "a saved excess stays until a day names its pool, even for zero" {
  var ledger = json.decode<Ledger>(saved_with_excess)
  expect json.encode(ledger) == saved_with_excess
  expect ledger.pools[january].recognized == 150 and ledger.pools[january].excess() == 20
  expect ledger.close(january, feb(2)) fails :overrecognized(january, 20)

  var unnamed = copy ledger
  expect unnamed.post_day(feb(3), []) == [] and unnamed.pools == ledger.pools

  expect ledger.post_day(feb(3), [redemption(january, 0)])
    == [entry(feb(3), :reversal, -20, 130), entry(feb(3), :recognition, 0, 130)]
  closing = ledger.close(january, feb(3))
  expect closing.recognized == 130 and closing.owed_to_state == 50 and closing.remainder == 0
}

test "the two entries are what revising and then posting would give" (
  sold: Amount,
  rate: Rate,
  owed: u8,
  shares: List<u8>,
) {
  owed_to_state = Money.units(sold.units / 1024 * owed)
  var ledger = registered(Terms { sold, rate, owed_to_state })
  for at, share in shares {
    date = days_after(feb(1), at)
    left = sold - ledger.pools[january].redeemed
    lines = [redemption(january, Money.units(Int(i128(left.units) * share / 255)))]

    var by_hand = copy ledger, expected = List<Entry>()
    entries = ledger.post_day(date, lines)
    pool = ledger.pools[january]
    if pool.terms != by_hand.pools[january].terms and pool.actual_rate() is some(actual) {
      expected.push(by_hand.revise(january, date, actual))
    }

    [recognition] = by_hand.post_day(date, lines) else panic("the rate needs no more raising")
    expected.push(recognition)
    expect entries == expected and pool.given_rate() == rate

    // The ledgers differ only in the rate that staff gave, so one more revision makes them equal.
    var confirmed = copy ledger
    expect confirmed.revise(january, date, pool.terms.rate).amount == 0
    expect by_hand.revise(january, date, pool.terms.rate).amount == 0
    expect confirmed == by_hand
  }
}
