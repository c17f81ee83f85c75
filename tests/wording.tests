// Finance staff read these messages, so each is checked word for word, from a call that causes it.

import json
import time { Date }

import breakage { Amount, Ledger, LineKind, Terms }
import ./helpers {
  date_of, february, january, largest, line, march, redemption, refusal_of, registered, usual,
}

fn april(day: Int) -> Date { date_of(2027, 4, day) }

// An earlier version saved January on April 10, with an excess of 99.75.
const saved = `{"pools":{"2027-01":{"month":"2027-01","terms":{"sold":1000.00,"rate":0.800000,"owed_to_state":50.00},"redeemed":899.75,"recognized":150.00,"as_of":"2027-04-10","is_closed":false}},"last_posted":"2027-04-10"}`

// February is closed, and March isn't registered.
fn in_april() -> Ledger {
  var ledger = json.decode<Ledger>(saved)
  ledger.register(february, Terms { sold: 2000, rate: 0.9 })
  _ = ledger.close(february, april(10))
  ledger
}

test "why a pool can't be registered" {
  expect refusal_of(in_april(), (edit it) => it.register(january, Terms { sold: 5, rate: 0.5 }))
    == "pool 2027-01 is already registered"

  owing = Terms { sold: 5, rate: 0.5, owed_to_state: 5.01 }
  expect refusal_of(in_april(), (edit it) => it.register(march, owing))
    == "pool 2027-03 can't owe the state more than was sold"
}

test "why a day can't be posted" {
  expect refusal_of(in_april(), (edit it) => _ = it.post_day(april(9), []))
    == "redemptions are already posted through 2027-04-10"

  too_much = [redemption(january, 100.26)]
  expect refusal_of(in_april(), (edit it) => _ = it.post_day(april(11), too_much))
    == "pool 2027-01 can't have more redeemed than was sold"
}

test "why a pool can't be amended" {
  (kind, amount, wording): (LineKind, Amount, Str) = each(
    (:refund, 100.26, "pool 2027-01 can't refund more than is left"),
    (:less_owed, 50.01, "pool 2027-01 can't owe the state less than zero"),
    (:sale, largest, "pool 2027-01 can't hold more than the largest amount"),
  )
  lines = [line(kind, amount)]
  expect refusal_of(in_april(), (edit it) => _ = it.post_lines(april(11), lines)) == wording
}

test "why a pool can't be revised" {
  expect refusal_of(in_april(), (edit it) => _ = it.revise(march, april(11), 0.5))
    == "pool 2027-03 isn't registered"
  expect refusal_of(in_april(), (edit it) => _ = it.revise(february, april(11), 0.5))
    == "pool 2027-02 is closed"
  expect refusal_of(in_april(), (edit it) => _ = it.revise(january, april(9), 0.5))
    == "pool 2027-01 can't take anything dated before 2027-04-10"
  expect refusal_of(in_april(), (edit it) => _ = it.revise(january, april(11), 0.5))
    == "pool 2027-01 can't catch up to a rate below its actual rate of 0.899750"
}

test "why a date is too early for a pool that later days didn't name" {
  var ledger = registered(usual)
  _ = ledger.post_day(date_of(2027, 8, 31), [])
  expect refusal_of(ledger, (edit it) => _ = it.close(january, april(11)))
    == "pool 2027-01 can't take anything dated before 2027-08-31"
}

test "why a pool can't be closed" {
  expect refusal_of(in_april(), (edit it) => _ = it.close(january, april(11)))
    == "pool 2027-01 can't close until a higher rate reverses 99.75 of revenue"
}

test "why a pool can't expire" {
  expect refusal_of(in_april(), (edit it) => _ = it.expire(january, april(11)))
    == "pool 2027-01 can't expire until 2027-04-11 is posted"
}
