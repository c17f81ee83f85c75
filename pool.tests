const january = YearMonth { year: 2027, month: 1 }
const usual = Terms { sold: 1000, rate: 0.8, owed_to_state: 50 }

fn day(n: Int) -> Date {
  january.first_day().plus_days(n - 1) else panic("that's a date")
}

test "a redemption recognizes its share of the breakage" {
  var pool = open_pool(january, usual)
  _ = pool.redeem(day(1), 400)
  expect pool.redeem(day(2), 80)
    == [Entry { pool: january, date: day(2), kind: :recognition, amount: 15, cumulative: 90 }]
  expect pool.redeemed == 480 and pool.recognized == 90
}

test "fractions of a cent add up, and aren't lost" {
  var pool = open_pool(january, Terms { sold: 1, rate: 0.75 })
  var amounts = List<Money>()
  for n in 1..=75 { amounts.push(pool.redeem(day(n), 0.01)[0].amount) }
  expect amounts[..6] == [0, 0, 0.01, 0, 0, 0.01]
  expect amounts.sum() == 0.25
}

test "redemptions beyond the expected total recognize nothing more" {
  // The expected total is 7.5 cents, and the breakage of 2.5 rounds down to what's left after 8.
  var pool = open_pool(january, Terms { sold: 0.10, rate: 0.75 })
  expect pool.redeem(day(1), 0.08).map(entry => entry.amount) == [0.02] and pool.terms.rate == 0.75
  expect pool.redeem(day(2), 0.02).map(entry => entry.amount) == [-0.02, 0] and pool.terms.rate == 1
  expect pool.redeem(day(3), 0.01) fails :redeemed_more_than_sold(january)
}

test "a pool's entries are in order of date, from its month of issue" {
  var pool = open_pool(january, usual)
  expect pool.redeem(day(0), 1) fails :backdated(january, day(1))
  _ = pool.redeem(day(5), 1)
  expect pool.redeem(day(4), 1) fails :backdated(january, day(5))
}

test "the state can't be owed more than was sold" {
  expect open_pool(january, Terms { ..usual, owed_to_state: 1000.01 }) fails :owed_more_than_sold(
    january
  )
}

test "the actual rate is rounded up" {
  var pool = open_pool(january, Terms { sold: 3, rate: 0.5 })
  expect pool.actual_rate() is none
  _ = pool.redeem(day(1), 1)
  expect pool.actual_rate() == 0.333334
  _ = pool.redeem(day(2), 2)
  expect pool.actual_rate() == 1
}
