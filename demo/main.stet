// Follows two pools of gift cards from issue to closing. Customers redeem less of January's than
// was expected, and more of February's, so the package lowers February's estimate by itself.

import time { Date, YearMonth }

import breakage { Closing, Entry, Ledger, Redemption, Terms }

const january = YearMonth { year: 2027, month: 1 }
const february = YearMonth { year: 2027, month: 2 }

fn on(text: Str) -> Date { Date.parse(text) else panic("the demo's dates are valid") }

// A real program would write the entry to its general ledger here.
fn book(entry: Entry) {
  kind = entry.kind.name.pad_end(11)
  amount = entry.amount.text().pad_start(9)
  Console.print("{entry.date} pool {entry.pool} {kind} {amount}, to date {entry.cumulative}")
}

fn report(closing: Closing) {
  Console.print("{closing.date} pool {closing.pool} closed with a remainder of {closing.remainder}")
  Console.print(
    "  sold {closing.sold}, redeemed {closing.redeemed}, recognized {closing.recognized}, owed to the state {closing.owed_to_state}"
  )
}

fn main() {
  var ledger = Ledger.new()
  ledger.register(january, Terms { sold: 100_000, rate: 0.9, owed_to_state: 2_000 })
  ledger.register(february, Terms { sold: 50_000, rate: 0.8 })

  spring = [
    Redemption { pool: january, amount: 30_000 },
    Redemption { pool: february, amount: 20_000 },
  ]
  for entry in ledger.post_day(on("2027-03-01"), spring) { book(entry) }

  book(ledger.revise(january, on("2027-06-30"), 0.85))

  winter = [
    Redemption { pool: january, amount: 50_000 },
    Redemption { pool: february, amount: 22_000 },
  ]
  for entry in ledger.post_day(on("2027-12-24"), winter) { book(entry) }

  for month in [january, february] { report(ledger.close(month, on("2027-12-31"))) }
}
