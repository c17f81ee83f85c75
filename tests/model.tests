// Compares the package with a slow model that's written from the spec, in integers of any size.

import big { Nat }
import time { Date, YearMonth }

import breakage { Amount, Entry, Ledger, Money, Rate, Redemption, Terms }

// There are only two pools, so that steps often name the same one. An amount is drawn as
// thousandths of a pool's value, so that a few days can take a pool of any size past its expected
// total.
type PoolIndex = Int where 0 <= it <= 1
type Thousandths = Int where 0 <= it <= 1000
type Opening { sold: Amount, rate: Rate, owed: Thousandths }

type Step =
  | redeem(PoolIndex, Thousandths)
  | redeem_both(Thousandths)
  | revise(PoolIndex, Rate)
  | close(PoolIndex)

// Amounts are in cents, and the rate is in millionths. `posted` adds up the package's entries.
type Model {
  sold: Int,
  rate: Int,
  owed: Int,
  redeemed: Int = 0,
  posted: Int = 0,
  is_closed: Bool = false,
}

fn nat(n: Int) -> Nat { Nat.from_u64(u64(n)) }

// In millionths of a cent.
fn Model.breakage(self) -> Nat {
  nat(@sold).mul(nat(1_000_000 - @rate)).checked_sub(nat(@owed).mul(nat(1_000_000))) else Nat.zero()
}

fn Model.target(self) -> Int {
  if @sold == 0 { return 0 }
  expected = nat(@sold).mul(nat(@rate))
  redeemed = nat(@redeemed).mul(nat(1_000_000))
  counted = if redeemed.compare(expected) < 0 { redeemed } else { expected }
  cents = @breakage().mul(counted).div_rem(expected.mul(nat(1_000_000)))?.quotient.to_u64()
  Int(cents else panic("the target fits"))
}

fn Model.unspoken_for(self) -> Int { max(@sold - @redeemed - @owed, 0) }

fn Model.book(edit self, entry: Entry) {
  @posted += entry.amount.units
  expect @posted == @target() and entry.cumulative.units == @posted
  expect entry.excess.units == max(@posted - @unspoken_for(), 0)
}

fn part_of(cents: Int, thousandths: Thousandths) -> Int { Int(i128(cents) * thousandths / 1000) }

fn month_of(index: Int) -> YearMonth { YearMonth { year: 2026, month: index + 1 } }

fn redeem(
  edit ledger: Ledger,
  edit models: List<Model>,
  date: Date,
  indexes: [Int],
  share: Thousandths,
) {
  lines = indexes.map(i => Redemption {
    pool: month_of(i),
    amount: Money.units(part_of(models[i].sold, share)),
  })

  if indexes.any(
    i => models[i].is_closed or part_of(models[i].sold, share) > models[i].sold - models[i].redeemed
  ) {
    expect ledger.post_day(date, lines) fails :closed(_) | :redeemed_more_than_sold(_)
    return
  }

  entries = ledger.post_day(date, lines)
  expect entries.map(entry => entry.pool) == indexes.map(i => month_of(i))
  for at, i in indexes {
    models[i].redeemed += lines[at].amount.units
    models[i].book(entries[at])
    expect entries[at].kind == :recognition and entries[at].amount >= 0
  }
}

fn revise(edit ledger: Ledger, edit model: Model, month: YearMonth, date: Date, rate: Rate) {
  if model.is_closed {
    expect ledger.revise(month, date, rate) fails :closed(_)
    return
  }

  if Model { ..model, rate: rate.units }.target() > max(model.posted, model.unspoken_for()) {
    expect ledger.revise(month, date, rate) fails :rate_too_low(_, _)
    return
  }

  before = model.breakage()
  model.rate = rate.units
  entry = ledger.revise(month, date, rate)
  model.book(entry)
  if model.breakage().compare(before) < 0 {
    expect entry.kind == :reversal and entry.amount <= 0
  } else {
    expect entry.kind == :catch_up and entry.amount >= 0
  }
}

fn close(edit ledger: Ledger, edit model: Model, month: YearMonth, date: Date) {
  if model.is_closed {
    expect ledger.close(month, date) fails :closed(_)
  } else if model.posted > model.unspoken_for() {
    expect ledger.close(month, date) fails :overrecognized(_, _)
  } else {
    expect ledger.close(month, date).remainder.units == model.unspoken_for() - model.posted
    model.is_closed = true
  }
}

test "the ledger agrees with the model" (openings: [Opening; 2], steps: List<Step>) {
  var ledger = Ledger.new(), models = List<Model>()
  for i, opening in openings {
    owed = part_of(opening.sold.units, opening.owed)
    ledger.register(month_of(i), Terms {
      sold: opening.sold,
      rate: opening.rate,
      owed_to_state: Money.units(owed),
    })

    models.push(Model { sold: opening.sold.units, rate: opening.rate.units, owed })
  }

  for at, step in steps {
    date = month_of(1).first_day().plus_days(at) else panic("that's a date")
    match step {
      :redeem(i, share) => redeem(edit ledger, edit models, date, [i], share)
      :redeem_both(share) => redeem(edit ledger, edit models, date, [1, 0], share)
      :revise(i, rate) => revise(edit ledger, edit models[i], month_of(i), date, rate)
      :close(i) => close(edit ledger, edit models[i], month_of(i), date)
    }

    for i, model in models {
      pool = ledger.pools[month_of(i)]
      expect pool.redeemed.units == model.redeemed and pool.recognized.units == model.posted
    }
  }
}

test "the largest pool doesn't drift in ten years of days" {
  var ledger = Ledger.new()
  var models: List<Model> = [Model { sold: Int.max_value(), rate: 876_543, owed: 123_456_789 }]
  ledger.register(month_of(0), Terms {
    sold: Money.units(Int.max_value()),
    rate: 0.876543,
    owed_to_state: 1_234_567.89,
  })

  for n in 0..3653 {
    date = month_of(0).first_day().plus_days(n) else panic("that's a date")
    cents = 2_300_000_000_000_000 + n * 7919
    models[0].redeemed += cents
    models[0].book(
      ledger.post_day(date, [Redemption { pool: month_of(0), amount: Money.units(cents) }])[0]
    )
  }

  expect models[0].posted == ledger.pools[month_of(0)].terms.expected_breakage().units
}
