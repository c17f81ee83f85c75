// What the test files share. Dates are in 2027, and most tests follow January's pool.

import time { Date, YearMonth }

import breakage { Amount, Entry, EntryKind, Ledger, Line, LineKind, Money, Redemption, Terms }

pub const january = YearMonth { year: 2027, month: 1 }
pub const february = YearMonth { year: 2027, month: 2 }
pub const march = YearMonth { year: 2027, month: 3 }

pub const largest: Amount = 92_233_720_368_547_758.07

// These expect 150 of breakage, so redeeming 400 recognizes 75.
pub const usual = Terms { sold: 1000, rate: 0.8, owed_to_state: 50 }

// An earlier version saved January with an excess of 20, after days of 400 and 420.
pub const saved_with_excess = `{"pools":{"2027-01":{"month":"2027-01","terms":{"sold":1000.00,"rate":0.800000,"owed_to_state":50.00},"redeemed":820.00,"recognized":150.00,"as_of":"2027-02-02","is_closed":false}},"last_posted":"2027-02-02"}`

pub fn date_of(year: Int, month: Int, day: Int) -> Date {
  Date.of(year, month, day) else panic("that's a date")
}

pub fn jan(day: Int) -> Date { date_of(2027, 1, day) }

pub fn feb(day: Int) -> Date { date_of(2027, 2, day) }

pub fn days_after(date: Date, days: Int) -> Date {
  date.plus_days(days) else panic("that's a date")
}

pub fn redemption(pool: YearMonth, amount: Amount) -> Redemption { Redemption { pool, amount } }

// One of January's lines.
pub fn line(kind: LineKind, amount: Amount) -> Line { Line { pool: january, kind, amount } }

// One of January's entries, with no excess.
pub fn entry(date: Date, kind: EntryKind, amount: Money, cumulative: Amount) -> Entry {
  Entry { pool: january, date, kind, amount, cumulative }
}

// A ledger that only has January's pool.
pub fn registered(terms: Terms) -> Ledger {
  var ledger = Ledger.new()
  ledger.register(january, terms)
  ledger
}

// The same, after redeeming an amount on February 1.
pub fn redeemed(terms: Terms, amount: Amount) -> Ledger {
  var ledger = registered(terms)
  _ = ledger.post_day(feb(1), [redemption(january, amount)])
  ledger
}

// The words of a call's refusal, which has to leave the ledger as it was.
pub fn refusal_of<E: Shown>(ledger: Ledger, call: fn(edit Ledger) fails E) -> Text {
  var after = copy ledger
  call(edit after) catch refusal {
    expect after == ledger
    return "{refusal}"
  }

  "accepted"
}
