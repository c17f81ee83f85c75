import ./tests/helpers {
  feb, february, jan, january, largest, march, redemption, registered, usual,
}

// January expects 150 of breakage and February 200.
fn two_pools() -> Ledger {
  var ledger = registered(usual)
  ledger.register(february, Terms { sold: 2000, rate: 0.9 })
  ledger
}

// An earlier version let January redeem 900 on February 1, and saved it with an excess of 100.
fn with_excess_of_100() -> Ledger {
  json.decode<Ledger>(
    `{"pools":{"2027-01":{"month":"2027-01","terms":{"sold":1000.00,"rate":0.800000,"owed_to_state":50.00},"redeemed":900.00,"recognized":150.00,"as_of":"2027-02-01","is_closed":false}},"last_posted":"2027-02-01"}`
  )
}

test "a day gives one entry for each pool that it names" {
  var ledger = two_pools()
  expect ledger.post_day(feb(1), [
    redemption(february, 40),
    redemption(january, 400),
    redemption(february, 50),
  ])
    == [
      Entry { pool: february, date: feb(1), kind: :recognition, amount: 10, cumulative: 10 },
      Entry { pool: january, date: feb(1), kind: :recognition, amount: 75, cumulative: 75 },
    ]
  expect ledger.post_day(feb(2), []) == []
  expect ledger.pools[february].redeemed == 90
}

test "a day dates the pools that it names, and no others" {
  var ledger = two_pools()
  _ = ledger.post_day(feb(5), [redemption(january, 0)])
  expect ledger.pools[january].as_of == feb(5) and not ledger.pools[january].is_closed
  expect ledger.pools[february].as_of == feb(1) and not ledger.pools[february].is_closed
}

test "a month is registered once" {
  var ledger = two_pools()
  expect ledger.register(january, Terms { sold: 5, rate: 0.5 }) fails :already_registered(january)
  expect ledger == two_pools()
}

test "a day can't be posted twice, or after a later one" {
  var ledger = two_pools()
  _ = ledger.post_day(feb(2), [redemption(january, 400)])
  expect ledger.post_day(feb(each(1, 2)), [redemption(february, 400)]) fails :day_not_after(feb(2))
}

test "one bad line leaves the whole day unposted" {
  var ledger = two_pools()
  good = redemption(january, 400)
  most = redemption(february, largest)
  expect ledger.post_day(feb(1), [good, redemption(march, 1)]) fails :unknown_pool(march)
  expect ledger.post_day(jan(31), [good, redemption(february, 1)]) fails :backdated(
    february,
    feb(1),
  )
  expect ledger.post_day(feb(1), [
    good,
    redemption(february, 2000),
    redemption(february, 0.01),
  ]) fails :redeemed_more_than_sold(february)
  expect ledger.post_day(feb(1), [good, most, most]) fails :redeemed_more_than_sold(february)
  expect ledger == two_pools()
  expect ledger.post_day(feb(1), [good])[0].amount == 75
}

test "a lower rate posts a catch-up, and later days use it" {
  var ledger = two_pools()
  _ = ledger.post_day(feb(1), [redemption(january, 400)])
  expect ledger.revise(january, feb(1), 0.5)
    == Entry { pool: january, date: feb(1), kind: :catch_up, amount: 285, cumulative: 360 }
  expect ledger.post_day(feb(2), [redemption(january, 100)])[0].amount == 90
  expect ledger.pools[february] == two_pools().pools[february]
}

test "a higher rate posts a reversal" {
  var ledger = two_pools()
  _ = ledger.post_day(feb(1), [redemption(january, 400)])
  expect ledger.revise(january, feb(2), 0.9)
    == Entry { pool: january, date: feb(2), kind: :reversal, amount: -52.78, cumulative: 22.22 }

  // The state is now owed more than is expected to go unredeemed.
  expect ledger.revise(january, feb(3), 0.96).cumulative == 0
}

test "a revision that moves no revenue still gives an entry" {
  var ledger = two_pools()
  (rate, kind): (Rate, EntryKind) = each((0.7, :catch_up), (0.8, :catch_up), (0.9, :reversal))
  entry = ledger.revise(january, feb(1), rate)
  expect entry.kind == kind and entry.amount == 0
}

test "a catch-up never takes the state's share, or value that's been spent" {
  var ledger = two_pools()
  _ = ledger.post_day(feb(1), [redemption(january, 400)])

  // 600 is left on the cards, and 50 of that is the state's.
  expect ledger.revise(january, feb(2), each(0.39999, 0.35, 0.08)) fails :rate_too_low(january, 0.4)
  expect ledger.pools[january].recognized == 75 and ledger.pools[january].terms.rate == 0.8
  expect ledger.revise(january, feb(2), each(0.4, 0.399999)).cumulative == 550
}

test "a revision can keep an excess or reverse part of it, but can't add to it" {
  var ledger = with_excess_of_100()
  expect ledger.pools[january].excess() == 100
  expect ledger.revise(january, feb(2), 0.79) fails :rate_too_low(january, 0.9)
  expect ledger.revise(january, feb(2), 0.8).excess == 100
  expect ledger.revise(january, feb(2), 0.85).excess == 50
}

test "a revision needs a pool, and can't be backdated" {
  var ledger = two_pools()
  _ = ledger.post_day(feb(2), [redemption(january, 400)])
  expect ledger.revise(march, feb(2), 0.5) fails :unknown_pool(march)
  expect ledger.revise(january, feb(1), 0.5) fails :backdated(january, feb(2))
}

test "closing reports the remainder, and recognizes none of it" {
  var ledger = two_pools()
  _ = ledger.post_day(feb(1), [redemption(january, 720)])
  expect ledger.close(january, feb(9)) == Closing {
    pool: january,
    date: feb(9),
    sold: 1000,
    redeemed: 720,
    recognized: 135,
    owed_to_state: 50,
    remainder: 95,
    unrecognized_breakage: 15,
  }
}

test "a closing needs a pool, and can't be backdated" {
  var ledger = two_pools()
  _ = ledger.post_day(feb(2), [redemption(january, 400)])
  expect ledger.close(march, feb(2)) fails :unknown_pool(march)
  expect ledger.close(january, feb(1)) fails :backdated(january, feb(2))
}

test "neither a revision nor a closing can be dated before the last posted day" {
  august_31 = Date { year: 2027, month: 8, day: 31 }
  august_30 = Date { ..august_31, day: 30 }
  september_10 = Date { year: 2027, month: 9, day: 10 }
  var ledger = two_pools()
  _ = ledger.post_day(feb(1), [redemption(january, 400)])
  _ = ledger.post_day(august_31, [])

  before = copy ledger
  expect ledger.revise(january, feb(28), 0.75) fails :backdated(january, august_31)
  expect ledger.close(january, august_30) fails :backdated(january, august_31)
  expect ledger == before

  catch_up = Entry {
    pool: january,
    date: august_31,
    kind: :catch_up,
    amount: 31.66,
    cumulative: 106.66,
  }

  expect ledger.revise(january, august_31, 0.75) == catch_up
  expect ledger.revise(january, september_10, 0.75)
    == Entry { ..catch_up, date: september_10, amount: 0 }
  expect ledger.close(january, august_30) fails :backdated(january, september_10)
  expect ledger.close(february, august_31).date == august_31
}

test "an unregistered or closed pool is refused as such, whatever the date" {
  var ledger = two_pools()
  _ = ledger.close(january, feb(1))
  _ = ledger.post_day(feb(9), [])
  expect ledger.revise(march, feb(2), 0.5) fails :unknown_pool(march)
  expect ledger.close(march, feb(2)) fails :unknown_pool(march)
  expect ledger.revise(january, feb(2), 0.5) fails :closed(january)
  expect ledger.close(january, feb(2)) fails :closed(january)
}

test "an earlier month can be registered, but takes nothing before the last posted day" {
  var ledger = Ledger.new()
  _ = ledger.post_day(feb(9), [])
  ledger.register(january, Terms { sold: 1000, rate: 0.8 })
  expect ledger.revise(january, feb(8), 0.5) fails :backdated(january, feb(9))
  expect ledger.close(january, feb(8)) fails :backdated(january, feb(9))
  expect ledger.revise(january, feb(9), 0.5).date == feb(9)
}

test "a closed pool takes nothing more" {
  var ledger = two_pools()
  _ = ledger.close(january, feb(1))
  expect ledger.post_day(feb(2), [redemption(january, 1)]) fails :closed(january)
  expect ledger.revise(january, feb(2), 0.5) fails :closed(january)
  expect ledger.close(january, feb(2)) fails :closed(january)
  expect ledger.register(january, Terms { sold: 5, rate: 0.5 }) fails :already_registered(january)
  expect ledger.post_day(feb(2), [redemption(february, 90)])[0].amount == 10
}

test "a pool that outran its estimate closes only once the excess is reversed" {
  var ledger = with_excess_of_100()
  expect ledger.pools[january].recognized == 150 and ledger.pools[january].excess() == 100
  expect ledger.close(january, feb(2)) fails :overrecognized(january, 100)

  expect ledger.pools[january].actual_rate() == 0.9
  reversal = ledger.revise(january, feb(2), 0.9)
  expect reversal.amount == -100 and reversal.excess == 0
  closing = ledger.close(january, feb(2))
  expect closing.recognized == 50 and closing.owed_to_state == 50 and closing.remainder == 0
}

test "if less is left than the state was owed, it gets all of that" {
  var ledger = two_pools()
  _ = ledger.post_day(feb(1), [redemption(january, 980)])
  closing = ledger.close(january, feb(2))
  expect closing.recognized == 0 and closing.owed_to_state == 20 and closing.remainder == 0
}

test "amounts and rates are read exactly, or not at all" {
  expect read_amount("12.5") == 12.50 and read_amount("0") == 0
  expect read_amount("92233720368547758.07")?.units == Int.max_value()
  expect read_amount(each("", "-0.01", "1.005", "92233720368547758.08")) is none
  expect read_rate("0.000001") == 0.000001 and read_rate("1") == 1
  expect read_rate(each("", "0", "1.000001", "0.1234567", "80%")) is none
}

test "an amount or a rate may have a plus sign or an exponent" {
  expect read_amount("+1e3") == 1000 and read_amount("125e-2") == 1.25
  expect read_amount("1e-3") is none
  expect read_rate("8e-1") == 0.8 and read_rate("1e-7") is none
}

test "any amount is read exactly, and never rounded or made positive" (amount: Amount) {
  text = "{amount.units / 100}.{(amount.units % 100).zero_pad(2)}"
  expect read_amount(text) == amount and read_amount("{text}0") == amount
  expect read_amount("{text}{each(1, 5, 9)}") is none
  if amount > 0 { expect read_amount("-{text}") is none }
}

test "any rate is read exactly, and never rounded or made positive" (rate: Rate) {
  text = "{rate.units / 1_000_000}.{(rate.units % 1_000_000).zero_pad(6)}"
  expect read_rate(text) == rate and read_rate("{text}0") == rate
  expect read_rate("{text}{each(1, 5, 9)}") is none
  expect read_rate("-{text}") is none
}

// In some countries, each of these is another number than it seems here.
test "text with a separator is refused, and not guessed at" {
  expect read_amount(each("1,000", "1,000.00", "12,50", "1.000,00", "1 000")) is none
  expect read_rate(each("0,8", "1,000")) is none
}
