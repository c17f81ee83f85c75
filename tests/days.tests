// The two calls that post a day give the same answers, and name the same fault if it has several.

import json
import time { Date }

import breakage { Entry, Ledger, Line, Redemption, Terms }
import ./helpers {
  entry, feb, february, january, largest, line, march, redeemed, redemption, refusal_of, registered,
  usual,
}

fn as_lines(redemptions: [Redemption]) -> List<Line> {
  redemptions.map(each => Line { pool: each.pool, kind: :redemption, amount: each.amount })
}

// Why `post_day` refuses some redemptions, and why `post_lines` does.
fn refusals_of(ledger: Ledger, date: Date, redemptions: [Redemption]) -> (Text, Text) {
  (
    refusal_of(ledger, (edit it) => _ = it.post_day(date, redemptions)),
    refusal_of(ledger, (edit it) => _ = it.post_lines(date, as_lines(redemptions))),
  )
}

const unregistered = "pool 2027-03 isn't registered"
const overspent = "pool 2027-01 can't have more redeemed than was sold"

test "either call gives the same entries, and leaves the same ledger" {
  var by_day = redeemed(usual, 400)
  by_day.register(february, Terms { sold: 2000, rate: 0.9 })
  var by_lines = copy by_day

  redemptions = [redemption(february, 45), redemption(january, 450), redemption(february, 45)]
  entries = [
    Entry { pool: february, date: feb(2), kind: :recognition, amount: 10, cumulative: 10 },
    entry(feb(2), :reversal, -27.95, 47.05),
    entry(feb(2), :recognition, 52.95, 100),
  ]
  expect by_day.post_day(feb(2), redemptions) == entries
  expect by_lines.post_lines(feb(2), as_lines(redemptions)) == entries
  expect by_day.pools[january].terms.rate == 0.85 and by_day.pools[january].given_rate() == 0.8
  expect json.encode(by_day) == json.encode(by_lines)
}

test "a first entry of zero is a catch-up if the pool is amended, and otherwise a reversal" {
  var plain = registered(usual), amended = registered(usual)
  expect plain.post_lines(feb(1), [line(:redemption, 900)])
    == [entry(feb(1), :reversal, 0, 0), entry(feb(1), :recognition, 50, 50)]
  expect amended.post_lines(feb(1), [line(:redemption, 900), line(:sale, 0)])
    == [entry(feb(1), :catch_up, 0, 0), entry(feb(1), :recognition, 50, 50)]
  expect plain.pools[january].terms.rate == 0.9 and amended.pools[january].terms.rate == 0.9
}

test "a pool that was revised ahead only blocks the days that name it" {
  var ledger = redeemed(usual, 400)
  _ = ledger.revise(january, feb(10), 0.8)
  early = "pool 2027-01 can't take anything dated before 2027-02-10"
  expect refusals_of(ledger, feb(5), [redemption(january, 80)]) == (early, early)
  expect ledger.post_day(feb(5), []) == []
  expect ledger.post_day(feb(10), [redemption(january, 80)])
    == [entry(feb(10), :recognition, 15, 90)]
}

test "a day is refused for the first pool that it names with a fault" {
  ledger = redeemed(usual, 400)
  unknown = redemption(march, 1)
  too_much = redemption(january, 600.01)
  expect refusals_of(ledger, feb(2), [unknown, too_much]) == (unregistered, unregistered)
  expect refusals_of(ledger, feb(2), [too_much, unknown]) == (overspent, overspent)
}

test "a pool with several faults is refused for the same one, whatever the order of its lines" {
  (lines, wording): (List<Line>, Str) = each(
    (
      [line(:less_owed, 50.01), line(:refund, 600.01)],
      "pool 2027-01 can't refund more than is left",
    ),
    (
      [line(:redemption, 600.01), line(:less_owed, 50.01)],
      "pool 2027-01 can't owe the state less than zero",
    ),
    ([line(:more_owed, 950.01), line(:redemption, 600.01)], overspent),
  )
  ordered = each(lines, lines.reversed())
  expect refusal_of(redeemed(usual, 400), (edit it) => _ = it.post_lines(feb(2), ordered))
    == wording
}

test "only post_day stops at the first line that takes a pool past the largest amount" {
  ledger = redeemed(usual, 400)
  huge = redemption(march, largest)
  too_large = "pool 2027-03 can't have more redeemed than was sold"
  expect refusals_of(ledger, feb(2), [huge, huge]) == (too_large, unregistered)

  around = [redemption(january, largest), huge, huge, redemption(january, largest)]
  expect refusals_of(ledger, feb(2), around) == (too_large, overspent)

  repeated = "redemptions are already posted through 2027-02-01"
  expect refusals_of(ledger, feb(1), [huge, huge]) == (repeated, repeated)
}

test "redemptions past the largest amount are named ahead of a closed pool, unless it's amended" {
  var ledger = redeemed(usual, 400)
  _ = ledger.close(january, feb(1))
  huge = redemption(january, largest)
  closed = "pool 2027-01 is closed"
  expect refusals_of(ledger, feb(2), [huge]) == (closed, closed)
  expect refusals_of(ledger, feb(2), [huge, huge]) == (overspent, overspent)

  amending = as_lines([huge, huge]) + [line(:sale, 0)]
  expect refusal_of(ledger, (edit it) => _ = it.post_lines(feb(2), amending)) == closed
}
