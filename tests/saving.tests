import json

import breakage { Ledger, Terms }
import ./helpers { jan, january, redemption, registered, usual }

// Callers keep this text for years, so later versions have to go on reading it.
const saved = `{"pools":{"2027-01":{"month":"2027-01","terms":{"sold":1000.00,"rate":0.800000,"owed_to_state":50.00},"redeemed":400.00,"recognized":75.00,"as_of":"2027-01-04","is_closed":false}},"last_posted":"2027-01-04"}`

fn complaint_about(text: Str) -> Text {
  _ = json.decode<Ledger>(text) catch e { return "{e}" }
  "none"
}

test "a saved ledger carries on where it left off" {
  var ledger = registered(usual)
  _ = ledger.post_day(jan(4), [redemption(january, 400)])
  expect json.encode(ledger) == saved

  var restored = json.decode<Ledger>(saved)
  expect restored.post_day(jan(4), []) fails :day_not_after(jan(4))
  expect restored.post_day(jan(5), [redemption(january, 80)])[0].cumulative == 90
}

// README.md gives this as the only way back.
test "a mistyped redemption is corrected by repeating the calls from an earlier saved ledger" {
  var mistyped = json.decode<Ledger>(saved)
  _ = mistyped.post_day(jan(5), [redemption(january, 500)])
  expect mistyped.pools[january].recognized == 50

  corrected = [redemption(january, 50)]
  expect mistyped.post_day(jan(5), corrected) fails :day_not_after(jan(5))
  expect mistyped.revise(january, jan(5), 0.8) fails :rate_too_low(january, 0.9)

  var restored = json.decode<Ledger>(saved)
  expect restored.post_day(jan(5), corrected).map(entry => entry.amount) == [9.37]
  expect restored.pools[january].recognized == 84.37
}

// The same pool, had it redeemed 820 that day.
const saved_raised = `{"pools":{"2027-01":{"month":"2027-01","terms":{"sold":1000.00,"rate":0.820000,"owed_to_state":50.00},"redeemed":820.00,"recognized":130.00,"as_of":"2027-01-04","is_closed":false,"raised_from":0.800000}},"last_posted":"2027-01-04"}`

test "the rate that staff gave is saved, and is the current one if it wasn't" {
  var ledger = registered(usual)
  _ = ledger.post_day(jan(4), [redemption(january, 820)])
  expect json.encode(ledger) == saved_raised
  expect json.decode<Ledger>(saved_raised).pools[january].given_rate() == 0.8

  earlier = saved_raised.replace(`,"raised_from":0.800000`, "")
  expect json.decode<Ledger>(earlier).pools[january].given_rate() == 0.82
}

test "a saved rate can only have been raised from a lower one" {
  lowered = saved_raised.replace("0.800000", each("0.820000", "0.900000"))
  expect complaint_about(lowered) == `"pools.*": breaks a rule on "terms" and "raised_from"`
}

test "a saved pool whose rate was raised can't have an excess" {
  overtaken = saved_raised.replace(`"redeemed":820.00`, `"redeemed":900.00`)
  expect complaint_about(overtaken) == `breaks a rule on "pools" and "last_posted"`
  expect complaint_about(overtaken.replace(`,"raised_from":0.800000`, "")) == "none"
}

test "a saved ledger that breaks a rule is refused" {
  (good, bad) = each(
    (`"recognized":75.00`, `"recognized":75.01`),
    (`"redeemed":400.00`, `"redeemed":-400.00`),
    (`400.00,"recognized":75.00`, `1000.01,"recognized":150.00`),
    (
      `400.00,"recognized":75.00,"as_of":"2027-01-04","is_closed":false`,
      `900.00,"recognized":150.00,"as_of":"2027-01-04","is_closed":true`,
    ),
    (`"rate":0.800000`, `"rate":0`),
    (`"month":"2027-01"`, `"month":"2026-12"`),
  )
  expect json.decode<Ledger>(saved.replace(good, bad)) fails json.Error { .. }
}

test "a saved ledger can't have redemptions without a day that posted them" {
  forgetful = saved.replace(
    `,"last_posted":"2027-01-04"`,
    each(`,"last_posted":null`, `,"last_posted":"2026-12-31"`, ""),
  )
  expect complaint_about(forgetful) == `breaks a rule on "pools" and "last_posted"`
}

test "a saved pool can't be dated before its month of issue" {
  early =
    saved.replace(`"as_of":"2027-01-04"`, each(`"as_of":"2020-01-04"`, `"as_of":"2026-12-31"`))
  expect complaint_about(early) == `"pools.*": breaks a rule on "month" and "as_of"`
}

test "a pool of any size reads back exactly" (terms: Terms) {
  var ledger = registered(Terms { ..terms, owed_to_state: min(terms.owed_to_state, terms.sold) })
  _ = ledger.post_day(jan(4), [redemption(january, terms.sold.div(3, :down))])
  expect json.decode<Ledger>(json.encode(ledger)).pools == ledger.pools
}
