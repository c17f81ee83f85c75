const january = YearMonth { year: 2027, month: 1 }
const february = YearMonth { year: 2027, month: 2 }
const march = YearMonth { year: 2027, month: 3 }

fn day(n: Int) -> Date {
  february.first_day().plus_days(n - 1) else panic("that's a date")
}

fn line(month: YearMonth, amount: Amount) -> Redemption { Redemption { pool: month, amount } }

// January expects 150 of breakage and February 200.
fn two_pools() -> Ledger {
  var ledger = Ledger.new()
  ledger.register(january, Terms { sold: 1000, rate: 0.8, owed_to_state: 50 })
  ledger.register(february, Terms { sold: 2000, rate: 0.9 })
  ledger
}

test "a day gives one entry for each pool that it names" {
  var ledger = two_pools()
  expect ledger.post_day(day(1), [line(february, 40), line(january, 400), line(february, 50)]) == [
    Entry { pool: february, date: day(1), kind: :recognition, amount: 10, cumulative: 10 },
    Entry { pool: january, date: day(1), kind: :recognition, amount: 75, cumulative: 75 },
  ]
  expect ledger.post_day(day(2), []) == []
  expect ledger.pools[february].redeemed == 90
}

test "a month is registered once" {
  var ledger = two_pools()
  expect ledger.register(january, Terms { sold: 5, rate: 0.5 }) fails :already_registered(january)
  expect ledger == two_pools()
}

test "a day can't be posted twice, or after a later one" {
  var ledger = two_pools()
  _ = ledger.post_day(day(2), [line(january, 400)])
  expect ledger.post_day(day(each(1, 2)), [line(february, 400)]) fails :day_not_after(day(2))
}

test "one bad line leaves the whole day unposted" {
  var ledger = two_pools()
  good = line(january, 400)
  most = line(february, Money.units(Int.max_value()))
  expect ledger.post_day(day(1), [good, line(march, 1)]) fails :unknown_pool(march)
  expect ledger.post_day(day(0), [good, line(february, 1)]) fails :backdated(february, day(1))
  expect ledger.post_day(day(1), [
    good,
    line(february, 2000),
    line(february, 0.01),
  ]) fails :redeemed_more_than_sold(february)
  expect ledger.post_day(day(1), [good, most, most]) fails :redeemed_more_than_sold(february)
  expect ledger == two_pools()
  expect ledger.post_day(day(1), [good])[0].amount == 75
}
