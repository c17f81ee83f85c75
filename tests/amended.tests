// A day can have sales, refunds and changes in what's owed to the state, which amend their pools.

import json
import time { Date, YearMonth }

import breakage { Amount, Closing, Entry, EntryKind, Ledger, Line, LineKind, Money, Rate, Terms }
import ./helpers {
  date_of, entry, feb, february, jan, january, largest, line, march, redeemed, redemption,
  refusal_of, registered, saved_with_excess, usual,
}

const nothing_sold = Terms { sold: 0, rate: 0.8 }

// January's entries for a day that amends it, and has no redemptions.
fn restated(date: Date, kind: EntryKind, amount: Money, cumulative: Amount) -> List<Entry> {
  [entry(date, kind, amount, cumulative), entry(date, :recognition, 0, cumulative)]
}

fn Ledger.rate(self) -> Rate { @pools[january].terms.rate }

test "a month is fed in daily, and only each day's totals count" {
  var ledger = registered(nothing_sold)
  expect ledger.post_lines(jan(4), [line(:redemption, 100), line(:sale, 600), line(:more_owed, 30)])
    == [entry(jan(4), :catch_up, 0, 0), entry(jan(4), :recognition, 18.75, 18.75)]

  lines = [line(:sale, 450), line(:refund, 50), line(:more_owed, 20), line(:redemption, 300)]
  expect ledger.post_lines(jan(5), lines)
    == [entry(jan(5), :catch_up, 0, 18.75), entry(jan(5), :recognition, 56.25, 75)]
  expect ledger.post_lines(jan(6), [line(:redemption, 80)]) == [entry(jan(6), :recognition, 15, 90)]
}

test "early redemptions don't set a young pool's rate for good" {
  var first = registered(nothing_sold)
  expect first.post_lines(jan(1), [line(:sale, 100), line(:redemption, 95)])
    == [entry(jan(1), :catch_up, 0, 0), entry(jan(1), :recognition, 5, 5)]
  expect first.rate() == 0.95 and first.pools[january].given_rate() == 0.8

  var ledger = json.decode<Ledger>(json.encode(first))
  expect ledger.post_lines(jan(2), [line(:sale, 10)]) == restated(jan(2), :catch_up, 9.99, 14.99)
  expect ledger.rate() == 0.863637
  expect ledger.post_lines(jan(3), [line(:sale, 890)]) == restated(jan(3), :catch_up, 8.76, 23.75)
  expect ledger.rate() == 0.8
  expect ledger.revise(january, jan(3), 0.9) == entry(jan(3), :reversal, -13.20, 10.55)
  expect ledger.post_lines(jan(31), [line(:sale, 1000)]) == restated(jan(31), :catch_up, 0, 10.55)
  expect ledger.rate() == 0.9
}

test "sales that arrive after their month bring back the rate that staff gave" {
  var ledger = registered(nothing_sold)
  _ = ledger.post_lines(jan(31), [line(:sale, 100), line(:redemption, 100)])
  expect ledger.pools[january].recognized == 0 and ledger.rate() == 1

  expect ledger.post_lines(feb(1), [line(:sale, 9900)]) == restated(feb(1), :catch_up, 25, 25)
  expect ledger.rate() == 0.8
  expect ledger.post_lines(feb(2), [line(:redemption, 3900)])
    == [entry(feb(2), :recognition, 975, 1000)]
}

test "undoing a mistaken refund brings back the rate that staff gave" {
  var first = redeemed(usual, 400)
  expect first.post_lines(feb(2), [line(:refund, 590)]) == restated(feb(2), :reversal, -75, 0)
  expect first.rate() == 0.97561

  var ledger = json.decode<Ledger>(json.encode(first))
  expect ledger.post_lines(feb(3), [line(:sale, 590)]) == restated(feb(3), :catch_up, 75, 75)
  expect ledger.rate() == 0.8
}

test "after its month, a pool starts from its current rate if the given one would leave an excess" {
  var ledger = redeemed(usual, 400)
  _ = ledger.post_day(feb(2), [redemption(january, 420)])
  expect ledger.pools[january].recognized == 130 and ledger.rate() == 0.82

  (lines, entries, rate): (List<Line>, List<Entry>, Rate) = each(
    ([line(:sale, 24.98)], restated(feb(3), :catch_up, 1.21, 131.21), 0.82),
    ([line(:sale, 24.99)], restated(feb(3), :catch_up, 24.99, 154.99), 0.8),
    ([line(:sale, 100)], restated(feb(3), :catch_up, 28.40, 158.40), 0.8),
    (
      [line(:sale, 100), line(:redemption, 70)],
      [entry(feb(3), :catch_up, 4.54, 134.54), entry(feb(3), :recognition, 11.49, 146.03)],
      0.82,
    ),
  )
  expect ledger.post_lines(feb(3), lines) == entries and ledger.rate() == rate
  expect json.decode<Ledger>(json.encode(ledger)) == ledger
}

// README.md gives this limit.
test "late sales that fall short leave a raised rate as it is, until staff revise it" {
  var ledger = registered(nothing_sold)
  _ = ledger.post_lines(jan(31), [line(:sale, 100), line(:redemption, 100)])
  var enough = copy ledger
  expect enough.post_lines(feb(1), [line(:sale, 25)]) == restated(feb(1), :catch_up, 25, 25)

  expect ledger.post_lines(feb(1), [line(:sale, 20)]) == restated(feb(1), :catch_up, 0, 0)
  expect ledger.rate() == 1 and ledger.pools[january].actual_rate() == 0.833334
  expect ledger.revise(january, feb(1), 0.833334).cumulative == 19.99
}

test "a leap day is in February's month of issue" {
  pool = YearMonth { year: 2028, month: 2 }
  var ledger = Ledger.new()
  ledger.register(pool, Terms { sold: 100, rate: 0.8 })
  _ = ledger.post_day(date_of(2028, 2, 28), [redemption(pool, 100)])
  expect ledger.pools[pool].recognized == 0 and ledger.pools[pool].terms.rate == 1

  (date, revenue, rate): (Date, Amount, Rate) =
    each((date_of(2028, 2, 29), 19.99, 0.833334), (date_of(2028, 3, 1), 0, 1))
  expect ledger.post_lines(date, [Line { pool, kind: :sale, amount: 20 }]) == [
    Entry { pool, date, kind: :catch_up, amount: revenue, cumulative: revenue },
    Entry { pool, date, kind: :recognition, amount: 0, cumulative: revenue },
  ]
  expect ledger.pools[pool].terms.rate == rate
}

test "a pool that an earlier version left at a raised rate keeps it until it's amended" {
  saved = `{"pools":{"2027-01":{"month":"2027-01","terms":{"sold":10000.00,"rate":1.000000,"owed_to_state":0.00},"redeemed":4000.00,"recognized":0.00,"as_of":"2027-02-02","is_closed":false,"raised_from":0.800000}},"last_posted":"2027-02-02"}`
  var ledger = json.decode<Ledger>(saved)
  expect json.encode(ledger) == saved

  expect ledger.post_lines(feb(3), [line(:redemption, 400)]) == [entry(feb(3), :recognition, 0, 0)]
  expect ledger.rate() == 1
  expect ledger.post_lines(feb(4), [line(:sale, 0)]) == restated(feb(4), :catch_up, 1100, 1100)
  expect ledger.rate() == 0.8
}

test "revenue can fall while the expected breakage rises" {
  var ledger = redeemed(usual, 400)
  expect ledger.post_lines(feb(2), [line(:sale, 1000), line(:more_owed, 150)])
    == restated(feb(2), :reversal, -25, 50)
  expect ledger.pools[january].terms.expected_breakage() == 200 and ledger.rate() == 0.8
  expect ledger.post_lines(feb(3), [line(:less_owed, 200)]) == restated(feb(3), :catch_up, 50, 100)
  expect ledger.rate() == 0.8
}

test "pools come in the order first named, and close with their latest totals" {
  var ledger = redeemed(usual, 400)
  ledger.register(february, Terms { sold: 0, rate: 0.9 })
  expect ledger.post_lines(feb(2), [
    Line { pool: february, kind: :sale, amount: 200 },
    line(:refund, 520),
    Line { pool: february, kind: :redemption, amount: 45 },
  ])
    == [
      Entry { pool: february, date: feb(2), kind: :catch_up, amount: 0, cumulative: 0 },
      Entry { pool: february, date: feb(2), kind: :recognition, amount: 5, cumulative: 5 },
      entry(feb(2), :reversal, -45.01, 29.99),
      entry(feb(2), :recognition, 0, 29.99),
    ]
  expect ledger.rate() == 0.833334

  expect ledger.close(january, feb(2)) == Closing {
    pool: january,
    date: feb(2),
    sold: 480,
    redeemed: 400,
    recognized: 29.99,
    owed_to_state: 50,
    remainder: 0.01,
    unrecognized_breakage: 0,
  }

  expect refusal_of(ledger, (edit it) => _ = it.post_lines(feb(3), [line(:sale, 1)]))
    == "pool 2027-01 is closed"
}

test "a day that's refused says why, and changes nothing" {
  (lines, wording): (List<Line>, Str) = each(
    ([line(:refund, 600.01)], "pool 2027-01 can't refund more than is left"),
    (
      [line(:refund, 600), line(:redemption, 0.01)],
      "pool 2027-01 can't have more redeemed than was sold",
    ),
    ([line(:less_owed, 50.01)], "pool 2027-01 can't owe the state less than zero"),
    ([line(:more_owed, 950.01)], "pool 2027-01 can't owe the state more than was sold"),
    ([line(:sale, largest)], "pool 2027-01 can't hold more than the largest amount"),
    (
      [line(:sale, 5), Line { pool: february, kind: :sale, amount: 5 }],
      "pool 2027-02 isn't registered",
    ),
    (
      [line(:redemption, largest), line(:redemption, largest)],
      "pool 2027-01 can't have more redeemed than was sold",
    ),
  )
  expect refusal_of(redeemed(usual, 400), (edit it) => _ = it.post_lines(feb(2), lines)) == wording
}

test "a day's lines may pass the largest amount on the way to their totals" {
  var ledger = redeemed(usual, 400)
  expect ledger.post_lines(feb(2), [line(:sale, largest), line(:refund, largest)])
    == restated(feb(2), :catch_up, 0, 75)

  kinds: List<LineKind> = [:refund, :more_owed, :sale, :less_owed]
  lines = kinds.flat_map(kind => List.filled(3, line(kind, largest)))
  expect ledger.post_lines(feb(3), lines) == restated(feb(3), :catch_up, 0, 75)
}

test "a line for zero amends its pool" {
  var ledger = redeemed(usual, 400)
  kind: LineKind = each(:sale, :refund, :more_owed, :less_owed)
  expect ledger.post_lines(feb(2), [line(kind, 0)]) == restated(feb(2), :catch_up, 0, 75)
}

test "a day is posted once, by either call, and not before a pool's month" {
  var ledger = redeemed(usual, 400)
  ledger.register(march, Terms { sold: 0, rate: 0.8 })
  early = Line { pool: march, kind: :sale, amount: 5 }
  expect refusal_of(ledger, (edit it) => _ = it.post_lines(feb(28), [early]))
    == "pool 2027-03 can't take anything dated before 2027-03-01"

  expect ledger.post_lines(feb(1), [line(:sale, 5)]) fails :day_not_after(feb(1))
  expect ledger.post_lines(feb(2), []) == []
  expect ledger.post_day(feb(2), []) fails :day_not_after(feb(2))
}

test "a pool that an earlier version saved starts again from the rate that it had" {
  var ledger = json.decode<Ledger>(
    `{"pools":{"2027-01":{"month":"2027-01","terms":{"sold":100.00,"rate":0.950000,"owed_to_state":0.00},"redeemed":95.00,"recognized":5.00,"as_of":"2027-01-01","is_closed":false}},"last_posted":"2027-01-01"}`
  )
  expect ledger.pools[january].given_rate() == 0.95
  expect ledger.post_lines(jan(2), [line(:sale, 900)]) == restated(jan(2), :catch_up, 0, 5)
  expect ledger.rate() == 0.95
}

test "a pool that was saved with an excess has none once it's amended" {
  var ledger = json.decode<Ledger>(saved_with_excess)
  expect ledger.pools[january].excess() == 20
  expect ledger.post_lines(feb(3), [line(:less_owed, 20)]) == restated(feb(3), :catch_up, 0, 150)
  expect ledger.rate() == 0.82 and ledger.pools[january].excess() == 0
}
