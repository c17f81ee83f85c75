import ./tests/helpers { date_of, days_after, feb, jan, january, usual }

fn Pool.redeem(edit self, date: Date, amount: Amount) -> List<Entry> {
  @post_totals(date, Totals { redeemed: amount.units })
}

test "a redemption recognizes its share of the breakage" {
  var pool = open_pool(january, usual)
  _ = pool.redeem(jan(1), 400)
  expect pool.redeem(jan(2), 80)
    == [Entry { pool: january, date: jan(2), kind: :recognition, amount: 15, cumulative: 90 }]
  expect pool.redeemed == 480 and pool.recognized == 90
}

test "fractions of a cent add up, and aren't lost" {
  var pool = open_pool(january, Terms { sold: 1, rate: 0.75 })
  var amounts = List<Money>()
  for n in 0..75 {
    amounts.push(pool.redeem(days_after(jan(1), n), 0.01)[0].amount)
  }

  expect amounts[..6] == [0, 0, 0.01, 0, 0, 0.01]
  expect amounts.sum() == 0.25
}

test "redemptions beyond the expected total recognize nothing more" {
  // The expected total is 7.5 cents, and the breakage of 2.5 rounds down to what's left after 8.
  var pool = open_pool(january, Terms { sold: 0.10, rate: 0.75 })
  expect pool.redeem(jan(1), 0.08).map(entry => entry.amount) == [0.02] and pool.terms.rate == 0.75
  expect pool.redeem(jan(2), 0.02).map(entry => entry.amount) == [-0.02, 0] and pool.terms.rate == 1
  expect pool.redeem(jan(3), 0.01) fails :redeemed_more_than_sold(january)
}

test "a pool's entries are in order of date, from its month of issue" {
  var pool = open_pool(january, usual)
  expect pool.redeem(date_of(2026, 12, 31), 1) fails :backdated(january, jan(1))
  _ = pool.redeem(jan(5), 1)
  expect pool.redeem(jan(4), 1) fails :backdated(january, jan(5))
}

test "the state can't be owed more than was sold" {
  expect open_pool(january, Terms { ..usual, owed_to_state: 1000.01 }) fails :owed_more_than_sold(
    january
  )
}

test "the actual rate is rounded up" {
  var pool = open_pool(january, Terms { sold: 3, rate: 0.5 })
  expect pool.actual_rate() is none
  _ = pool.redeem(jan(1), 1)
  expect pool.actual_rate() == 0.333334
  _ = pool.redeem(jan(2), 2)
  expect pool.actual_rate() == 1
}

const amended = Totals { is_amended: true }

fn amounts_of(entries: [Entry]) -> List<(EntryKind, Money)> {
  entries.map(entry => (entry.kind, entry.amount))
}

test "an amendment restates the earlier redemptions, and then recognizes the day's" {
  var pool = open_pool(january, usual)
  _ = pool.redeem(jan(1), 400)
  expect amounts_of(pool.post_totals(jan(2), Totals { ..amended, redeemed: 80_00, owed: -50_00 }))
    == [(:catch_up, 25), (:recognition, 20)]
  expect amounts_of(pool.post_totals(jan(3), Totals { ..amended, sold: 1000_00, owed: 200_00 }))
    == [(:reversal, -60), (:recognition, 0)]
  expect pool.terms == Terms { sold: 2000, rate: 0.8, owed_to_state: 200 } and pool.redeemed == 480
}

test "an amendment that moves no revenue is a catch-up, even if the estimate fell" {
  var pool = open_pool(january, usual)
  expect amounts_of(pool.post_totals(jan(1), Totals { ..amended, owed: 100_00 }))
    == [(:catch_up, 0), (:recognition, 0)]
}

test "an amended pool goes back to the given rate in any month, if that leaves no excess" {
  var pool = open_pool(january, usual)
  _ = pool.redeem(jan(1), 900)
  _ = pool.post_totals(each(jan(31), feb(1), date_of(2028, 1, 1)), Totals {
    ..amended,
    sold: 1000_00,
  })

  expect pool.terms.rate == 0.8 and pool.given_rate() == 0.8
}

test "a pool that's still overtaken only starts again from the given rate in its month of issue" {
  var pool = open_pool(january, usual)
  _ = pool.redeem(jan(1), 900)
  (date, rate): (Date, Rate) = each((jan(31), 0.818182), (feb(1), 0.9), (date_of(2028, 1, 1), 0.9))
  _ = pool.post_totals(date, Totals { ..amended, sold: 100_00 })
  expect pool.terms.rate == rate and pool.given_rate() == 0.8
}

test "a pool can be refunded down to nothing" {
  var pool = open_pool(january, usual)
  expect pool.post_totals(jan(1), Totals { ..amended, sold: -1000_00 }) fails :owed_more_than_sold(
    january
  )
  _ = pool.post_totals(jan(1), Totals { ..amended, sold: -1000_00, owed: -50_00 })
  expect pool.terms == Terms { sold: 0, rate: 0.8 }
}
