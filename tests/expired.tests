// A pool whose cards expire gets one last entry, for what lapsed, and is then closed.

import json
import time { Date }

import breakage { Amount, Closing, Entry, Expiry, Ledger, Line, Money, Rate, Terms }
import ./helpers {
  entry, feb, february, jan, january, line, redeemed, redemption, refusal_of, registered,
  saved_with_excess, usual,
}

const march_1 = Date { year: 2027, month: 3, day: 1 }
const december_31 = Date { year: 2027, month: 12, day: 31 }

fn figures_of(closing: Closing) -> List<Amount> {
  [closing.sold, closing.redeemed, closing.recognized, closing.owed_to_state, closing.remainder]
}

// January's rate, and the one that staff gave.
fn Ledger.rates(self) -> (Rate, Rate) { (@pools[january].terms.rate, @pools[january].given_rate()) }

fn Ledger.redeem(edit self, date: Date, amount: Amount) {
  _ = @post_day(date, [redemption(january, amount)])
}

// Posts a day with no lines, and then expires January on it.
fn Ledger.post_and_expire(edit self, date: Date) -> Expiry {
  _ = @post_day(date, [])
  @expire(january, date)
}

test "expiring books what lapsed, where closing only reports it" {
  var ledger = redeemed(Terms { sold: 100_000, rate: 0.9, owed_to_state: 2_000 }, 85_000)
  var closed = copy ledger
  expect figures_of(closed.close(january, march_1)) == [100_000, 85_000, 7_555.55, 2_000, 5_444.45]

  expiry = ledger.post_and_expire(march_1)
  expect expiry.entry == entry(march_1, :catch_up, 5_444.45, 13_000)
  expect figures_of(expiry.closing) == [100_000, 85_000, 13_000, 2_000, 0]
  expect expiry.closing.pool == january and expiry.closing.date == march_1
  expect ledger.rates() == (0.85, 0.85)
}

test "an overtaken pool's rate becomes the one that staff gave" {
  var ledger = redeemed(usual, 400)
  ledger.redeem(feb(2), 420)
  expect ledger.pools[january].recognized == 130 and ledger.rates() == (0.82, 0.8)

  expiry = ledger.expire(january, feb(2))
  expect expiry.entry == entry(feb(2), :catch_up, 0, 130)
  expect figures_of(expiry.closing) == [1000, 820, 130, 50, 0]
  expect ledger.rates() == (0.82, 0.82)
}

test "nothing lapses if customers spent some of the state's share" {
  var ledger = redeemed(usual, 400)
  ledger.redeem(feb(2), 580)
  expiry = ledger.post_and_expire(feb(3))
  expect expiry.entry == entry(feb(3), :catch_up, 0, 0)
  expect figures_of(expiry.closing) == [1000, 980, 0, 20, 0]
}

// README.md warns of this, since the package can't tell a payment from a correction.
test "the state's share only stays out of revenue if paying it isn't posted" {
  var ledger = redeemed(usual, 400)
  var misposted = copy ledger
  expect figures_of(ledger.post_and_expire(feb(2)).closing) == [1000, 400, 550, 50, 0]

  _ = misposted.post_lines(feb(2), [line(:less_owed, 50)])
  expect figures_of(misposted.expire(january, feb(2)).closing) == [1000, 400, 600, 0, 0]
}

test "an amended pool expires at its new totals, and other pools carry on" {
  var first = redeemed(usual, 400)
  first.register(february, Terms { sold: 500, rate: 0.9 })
  _ = first.post_lines(feb(2), [
    line(:sale, 300),
    line(:refund, 50),
    line(:more_owed, 25),
    line(:redemption, 350),
    Line { pool: february, kind: :redemption, amount: 90 },
  ])

  expiry = first.post_and_expire(feb(28))
  expect expiry.entry == entry(feb(28), :catch_up, 293.75, 425) and first.rates() == (0.6, 0.6)
  expect figures_of(expiry.closing) == [1250, 750, 425, 75, 0]

  var ledger = json.decode<Ledger>(json.encode(first))
  expect refusal_of(ledger, (edit it) => it.redeem(march_1, 1)) == "pool 2027-01 is closed"
  expect ledger.post_day(march_1, [redemption(february, 90)])
    == [Entry { pool: february, date: march_1, kind: :recognition, amount: 10, cumulative: 20 }]
}

test "an expired pool is saved as closed, and even a line for zero then refuses the day" {
  var ledger = redeemed(usual, 400)
  expect ledger.expire(january, feb(1)).entry == entry(feb(1), :catch_up, 475, 550)
  expect json.encode(ledger)
    == `{"pools":{"2027-01":{"month":"2027-01","terms":{"sold":1000.00,"rate":0.400000,"owed_to_state":50.00},"redeemed":400.00,"recognized":550.00,"as_of":"2027-02-01","is_closed":true}},"last_posted":"2027-02-01"}`

  ledger.register(february, Terms { sold: 2000, rate: 0.9 })
  lines = [Line { pool: february, kind: :redemption, amount: 90 }, line(:sale, 0)]
  expect refusal_of(ledger, (edit it) => _ = it.post_lines(feb(2), lines))
    == "pool 2027-01 is closed"
  expect ledger.post_lines(feb(2), lines[..1])
    == [Entry { pool: february, date: feb(2), kind: :recognition, amount: 10, cumulative: 10 }]
}

test "expiring is refused in the same words as closing, and changes nothing" {
  var ledger = redeemed(usual, 400)
  expect refusal_of(ledger, (edit it) => _ = it.expire(january, jan(31)))
    == "pool 2027-01 can't take anything dated before 2027-02-01"
  expect refusal_of(ledger, (edit it) => _ = it.expire(february, feb(2)))
    == "pool 2027-02 isn't registered"

  _ = ledger.close(january, feb(2))
  expect refusal_of(ledger, (edit it) => _ = it.expire(january, feb(3))) == "pool 2027-01 is closed"
  expect ledger.rates() == (0.8, 0.8) and ledger.pools[january].recognized == 75
}

test "a pool can't expire before the last posted day, or twice" {
  var ledger = redeemed(usual, 400)
  _ = ledger.post_day(feb(9), [])
  expect ledger.expire(january, feb(8)) fails :backdated(january, feb(9))
  _ = ledger.expire(january, feb(9))
  expect ledger.expire(january, feb(each(8, 9, 10))) fails :closed(january)
}

test "a pool can't expire until its last day is posted" {
  var ledger = redeemed(usual, 400)
  expect refusal_of(ledger, (edit it) => _ = it.expire(january, feb(2)))
    == "pool 2027-01 can't expire until 2027-02-02 is posted"
  expect refusal_of(ledger, (edit it) => _ = it.expire(january, december_31))
    == "pool 2027-01 can't expire until 2027-12-31 is posted"
  expect not ledger.pools[january].is_closed
  expect ledger.pools[january].recognized == 75 and ledger.rates() == (0.8, 0.8)

  expect ledger.post_day(feb(2), [redemption(january, 100)])
    == [entry(feb(2), :recognition, 18.75, 93.75)]
  expiry = ledger.expire(january, feb(2))
  expect expiry.entry == entry(feb(2), :catch_up, 356.25, 450)
  expect figures_of(expiry.closing) == [1000, 500, 450, 50, 0]
}

test "a pool can't expire before any day is posted, but a day with no lines will do" {
  var ledger = registered(Terms { sold: 0, rate: 0.8 })
  expect refusal_of(ledger, (edit it) => _ = it.expire(january, jan(1)))
    == "pool 2027-01 can't expire until 2027-01-01 is posted"

  _ = ledger.post_day(jan(1), [])
  expect ledger.expire(january, jan(1)).entry == entry(jan(1), :catch_up, 0, 0)
}

test "an expiry's other refusals come first, and revising and closing don't wait for their day" {
  var ledger = redeemed(usual, 400)
  expect ledger.revise(january, feb(10), 0.8) == entry(feb(10), :catch_up, 0, 75)
  expect refusal_of(ledger, (edit it) => _ = it.expire(january, feb(5)))
    == "pool 2027-01 can't take anything dated before 2027-02-10"
  expect refusal_of(ledger, (edit it) => _ = it.expire(february, december_31))
    == "pool 2027-02 isn't registered"

  expect figures_of(ledger.close(january, december_31)) == [1000, 400, 75, 50, 475]
  expect refusal_of(ledger, (edit it) => _ = it.expire(january, december_31))
    == "pool 2027-01 is closed"
}

test "an empty pool keeps its rate, and still gets an entry" {
  var ledger = registered(Terms { sold: 0, rate: 0.8 })
  expiry = ledger.post_and_expire(jan(1))
  expect expiry.entry == entry(jan(1), :catch_up, 0, 0)
  expect figures_of(expiry.closing) == [0, 0, 0, 0, 0] and expiry.closing.unrecognized_breakage == 0
  expect ledger.rates() == (0.8, 0.8)
}

test "a very large pool expires exactly" {
  sold: Amount = 92_233_720_368_547_758
  half: Amount = 46_116_860_184_273_879
  var ledger = redeemed(Terms { sold, rate: 0.8 }, half)
  expiry = ledger.expire(january, feb(1))
  expect expiry.entry == entry(feb(1), :catch_up, 34_587_645_138_205_409.25, half)
  expect figures_of(expiry.closing) == [sold, half, half, 0, 0] and ledger.rates() == (0.5, 0.5)
}

test "a pool that's past its expected total keeps its rate and its revenue" {
  var ledger = redeemed(Terms { sold: 1_000_000.01, rate: 0.8 }, 800_000.01)
  expiry = ledger.expire(january, feb(1))
  expect expiry.entry == entry(feb(1), :catch_up, 0, 200_000) and ledger.rates() == (0.8, 0.8)
  expect figures_of(expiry.closing) == [1_000_000.01, 800_000.01, 200_000, 0, 0]
}

test "rounding the actual rate up doesn't take back a cent" {
  var ledger = redeemed(Terms { sold: 3, rate: 0.333333 }, 1)
  expiry = ledger.expire(january, feb(1))
  expect expiry.entry == entry(feb(1), :catch_up, 0, 2)
  expect figures_of(expiry.closing) == [3, 1, 2, 0, 0]
}

// Drawn redemptions would seldom land on the one cent where rounding puts the actual rate above a
// pool's own, and yet leaves it no excess.
test "expiring keeps all of a pool's revenue near its expected total" (
  sold: Amount,
  rate: Rate,
  owed: u8,
) {
  expected = i128(sold.units) * rate.units / 1_000_000
  cents = expected + each(-1, 0, 1, 2)
  if not 0 <= cents <= sold.units { return }

  terms = Terms { sold, rate, owed_to_state: Money.units(sold.units / 1024 * owed) }
  var ledger = redeemed(terms, Money.units(Int(cents)))
  before = ledger.pools[january].recognized
  expiry = ledger.expire(january, feb(1))
  expect expiry.entry.kind == :catch_up and expiry.closing.recognized >= before
}

test "a pool with no breakage keeps its rate, however far it was overtaken" {
  var ledger = redeemed(Terms { sold: 1000, rate: 0.8, owed_to_state: 200 }, 900)
  expiry = ledger.expire(january, feb(1))
  expect expiry.entry == entry(feb(1), :catch_up, 0, 0) and ledger.rates() == (0.8, 0.8)
  expect figures_of(expiry.closing) == [1000, 900, 0, 100, 0]
}

test "a raised rate that's kept becomes the one that staff gave" {
  var ledger = redeemed(usual, 960)
  ledger.redeem(feb(2), 20)
  expect ledger.rates() == (0.96, 0.8)
  expect ledger.expire(january, feb(2)).entry == entry(feb(2), :catch_up, 0, 0)
  expect ledger.rates() == (0.96, 0.96)
}

test "expiring reverses an excess that was saved" {
  var ledger = json.decode<Ledger>(saved_with_excess)
  expect json.encode(ledger) == saved_with_excess and ledger.pools[january].excess() == 20

  date = feb(each(2, 3))
  if date == feb(3) { _ = ledger.post_day(date, []) }
  expiry = ledger.expire(january, date)
  expect expiry.entry == entry(date, :reversal, -20, 130) and ledger.pools[january].excess() == 0
  expect figures_of(expiry.closing) == [1000, 820, 130, 50, 0] and ledger.rates() == (0.82, 0.82)
}

// In the rest, booking all that lapsed would pass the expected breakage. The remainder is booked
// by hand.

test "a rate that's rounded up leaves a remainder" {
  var ledger = redeemed(Terms { sold: 100_000, rate: 0.9, owed_to_state: 2_000 }, 85_000.01)
  expiry = ledger.post_and_expire(march_1)
  expect expiry.entry == entry(march_1, :catch_up, 5_444.33, 12_999.88)
  expect figures_of(expiry.closing) == [100_000, 85_000.01, 12_999.88, 2_000, 0.11]
  expect ledger.rates() == (0.850001, 0.850001)
  expect ledger.pools[january].terms.expected_breakage() == 12_999.90
}

test "a pool with no redemptions recognizes nothing, and reports all that lapsed" {
  var ledger = registered(usual)
  expiry = ledger.post_and_expire(feb(1))
  expect expiry.entry == entry(feb(1), :catch_up, 0, 0)
  expect figures_of(expiry.closing) == [1000, 0, 0, 50, 950]
  expect ledger.rates() == (0.8, 0.8) and ledger.pools[january].is_closed
}
