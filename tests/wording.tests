// Finance staff read these messages, so each is checked word for word, from a call that causes it.

import json
import time { Date, YearMonth }

import breakage { Ledger, Redemption, Terms }

const january = YearMonth { year: 2027, month: 1 }
const february = YearMonth { year: 2027, month: 2 }
const march = YearMonth { year: 2027, month: 3 }

fn april(day: Int) -> Date { Date.of(2027, 4, day) else panic("that's a date") }

// An earlier version saved January on April 10, with an excess of 99.75.
const saved = `{"pools":{"2027-01":{"month":"2027-01","terms":{"sold":1000.00,"rate":0.800000,"owed_to_state":50.00},"redeemed":899.75,"recognized":150.00,"as_of":"2027-04-10","is_closed":false}},"last_posted":"2027-04-10"}`

// February is closed, and March isn't registered.
fn wording_of<E: Shown>(call: fn(edit Ledger) fails E) -> Text {
  var ledger = json.decode<Ledger>(saved)
  ledger.register(february, Terms { sold: 2000, rate: 0.9 })
  _ = ledger.close(february, april(10))

  call(edit ledger) catch refusal { return "{refusal}" }
  "accepted"
}

test "why a pool can't be registered" {
  expect wording_of((edit ledger) => ledger.register(january, Terms { sold: 5, rate: 0.5 }))
    == "pool 2027-01 is already registered"

  owing = Terms { sold: 5, rate: 0.5, owed_to_state: 5.01 }
  expect wording_of((edit ledger) => ledger.register(march, owing))
    == "pool 2027-03 can't owe the state more than was sold"
}

test "why a day can't be posted" {
  expect wording_of((edit ledger) => _ = ledger.post_day(april(9), []))
    == "redemptions are already posted through 2027-04-10"

  too_much = [Redemption { pool: january, amount: 100.26 }]
  expect wording_of((edit ledger) => _ = ledger.post_day(april(11), too_much))
    == "pool 2027-01 can't have more redeemed than was sold"
}

test "why a pool can't be revised" {
  expect wording_of((edit ledger) => _ = ledger.revise(march, april(11), 0.5))
    == "pool 2027-03 isn't registered"
  expect wording_of((edit ledger) => _ = ledger.revise(february, april(11), 0.5))
    == "pool 2027-02 is closed"
  expect wording_of((edit ledger) => _ = ledger.revise(january, april(9), 0.5))
    == "pool 2027-01 can't take anything dated before 2027-04-10"
  expect wording_of((edit ledger) => _ = ledger.revise(january, april(11), 0.5))
    == "pool 2027-01 can't catch up to a rate below its actual rate of 0.899750"
}

test "why a date is too early for a pool that later days didn't name" {
  var ledger = Ledger.new()
  ledger.register(january, Terms { sold: 1000, rate: 0.8, owed_to_state: 50 })
  _ = ledger.post_day(Date { year: 2027, month: 8, day: 31 }, [])
  _ = ledger.close(january, april(11)) catch refusal {
    expect "{refusal}" == "pool 2027-01 can't take anything dated before 2027-08-31"
    return
  }

  panic("the closing was accepted")
}

test "why a pool can't be closed" {
  expect wording_of((edit ledger) => _ = ledger.close(january, april(11)))
    == "pool 2027-01 can't close until a higher rate reverses 99.75 of revenue"
}
