// Compares the package with a slow model that's written from the spec, in integers of any size.

import big { Nat }
import json
import time { Date, YearMonth }

import breakage { Amount, Entry, Ledger, Line, LineKind, Money, Rate, Redemption, Terms }
import ./helpers { days_after }

// There are only two pools, so that steps often name the same one. An amount is drawn as
// thousandths of a pool's value, so that a few days can take a pool of any size past its expected
// total.
type PoolIndex = Int where 0 <= it <= 1
type Thousandths = Int where 0 <= it <= 1000
type DaysBack = Int where 0 <= it <= 2

// A pool is either registered, or was saved with some redemptions, which may have left an excess.
type Opening { sold: Amount, rate: Rate, owed: Thousandths, saved: Thousandths? }

type Step =
  | redeem(PoolIndex, Thousandths)
  | redeem_both(Thousandths)
  | post_lines(List<(PoolIndex, LineKind, Thousandths)>)
  | revise(PoolIndex, Rate, DaysBack)
  | close(PoolIndex, DaysBack)
  | expire(PoolIndex, DaysBack)
  | post_and_expire(PoolIndex)

// Amounts are in cents, and rates are in millionths. `posted` adds up the package's entries, and
// `earliest` is the date of the latest entry or `last_posted`, whichever is later.
type Model {
  sold: Int,
  rate: Int,
  given_rate: Int,
  owed: Int,
  redeemed: Int = 0,
  posted: Int = 0,
  earliest: Date,
  last_posted: Date? = none,
  is_closed: Bool = false,
}

fn nat(n: Int) -> Nat { Nat.from_u64(u64(n)) }

// In millionths of a cent.
fn Model.breakage(self) -> Nat {
  nat(@sold).mul(nat(1_000_000 - @rate)).checked_sub(nat(@owed).mul(nat(1_000_000))) else Nat.zero()
}

fn Model.target(self) -> Int {
  if @sold == 0 { return 0 }
  expected = nat(@sold).mul(nat(@rate))
  redeemed = nat(@redeemed).mul(nat(1_000_000))
  counted = if redeemed.compare(expected) < 0 { redeemed } else { expected }
  cents = @breakage().mul(counted).div_rem(expected.mul(nat(1_000_000)))?.quotient.to_u64()
  Int(cents else panic("the target fits"))
}

fn Model.unspoken_for(self) -> Int { max(@sold - @redeemed - @owed, 0) }

fn Model.book(edit self, entry: Entry) {
  expect entry.date >= @earliest
  @earliest = entry.date
  @posted += entry.amount.units
  expect @posted == @target() and entry.cumulative.units == @posted
  expect entry.excess.units == max(@posted - @unspoken_for(), 0)
}

fn Model.end_day(edit self, date: Date) {
  @earliest = date
  @last_posted = date
}

// In millionths, rounded up.
fn Model.actual_rate(self) -> Int { Int((i128(@redeemed) * 1_000_000 + @sold - 1) / @sold) }

// Books the entries that a day's redemptions should give this pool, from the front of `entries`.
fn Model.redeem(edit self, month: YearMonth, cents: Int, edit entries: List<Entry>) {
  after = Model { ..self, redeemed: @redeemed + cents }
  if after.target() > after.unspoken_for() {
    @rate = after.actual_rate()
    reversal = entries.remove(0)
    @book(reversal)
    expect reversal.pool == month and reversal.kind == :reversal and reversal.amount <= 0
    expect reversal.excess == 0
  }

  @redeemed += cents
  recognition = entries.remove(0)
  @book(recognition)
  expect recognition.pool == month and recognition.kind == :recognition and recognition.amount >= 0
  expect recognition.excess == 0
}

fn total_of(kind: LineKind, lines: [Line]) -> i128 {
  lines.sum(line => if line.kind == kind { i128(line.amount.units) } else { 0 })
}

// This pool with its totals after its lines for a day, or none if it has to refuse them.
fn Model.after(self, lines: [Line]) -> Model? {
  sold = total_of(:sale, lines) - total_of(:refund, lines) + @sold
  owed = total_of(:more_owed, lines) - total_of(:less_owed, lines) + @owed
  redeemed = total_of(:redemption, lines) + @redeemed
  if @is_closed or redeemed > sold or not 0 <= owed <= sold <= Int.max_value() { return none }
  Model { ..self, sold: Int(sold), owed: Int(owed), redeemed: Int(redeemed) }
}

// Books the two entries of a day that amends this pool, from the front of `entries`.
fn Model.amend(
  edit self,
  month: YearMonth,
  date: Date,
  take after: Model,
  edit entries: List<Entry>,
) {
  as_given = Model { ..after, rate: @given_rate }
  if date <= month.last_day() or as_given.target() <= as_given.unspoken_for() {
    after.rate = @given_rate
  }

  if after.target() > after.unspoken_for() { after.rate = after.actual_rate() }

  self = Model { ..after, redeemed: @redeemed }
  first = entries.remove(0)
  @book(first)
  expect first.pool == month and first.excess == 0
  expect first.kind == if first.amount < 0 { :reversal } else { :catch_up }

  @redeemed = after.redeemed
  recognition = entries.remove(0)
  @book(recognition)
  expect recognition.pool == month and recognition.kind == :recognition and recognition.amount >= 0
  expect recognition.excess == 0
}

fn Model.terms(self) -> Terms {
  Terms { sold: Money.units(@sold), rate: Rate.units(@rate), owed_to_state: Money.units(@owed) }
}

fn Model.saved_text(self, month: YearMonth) -> Text {
  "\"{month}\":\{\"month\":\"{month}\""
    + ",\"terms\":\{\"sold\":{Money.units(@sold)},\"rate\":{Rate.units(@rate)}"
    + ",\"owed_to_state\":{Money.units(@owed)}\}"
    + ",\"redeemed\":{Money.units(@redeemed)},\"recognized\":{Money.units(@posted)}"
    + ",\"as_of\":\"{month.first_day()}\",\"is_closed\":false\}"
}

fn part_of(cents: Int, thousandths: Thousandths) -> Int { Int(i128(cents) * thousandths / 1000) }

fn month_of(index: Int) -> YearMonth { YearMonth { year: 2026, month: index + 1 } }

// The first day on which both pools are open.
const start = Date { year: 2026, month: 2, day: 1 }

fn redeem(
  edit ledger: Ledger,
  edit models: List<Model>,
  date: Date,
  indexes: [Int],
  share: Thousandths,
) {
  lines = indexes.map(i => Redemption {
    pool: month_of(i),
    amount: Money.units(part_of(models[i].sold, share)),
  })

  if indexes.any(
    i => models[i].is_closed or part_of(models[i].sold, share) > models[i].sold - models[i].redeemed
  ) {
    expect ledger.post_day(date, lines) fails :closed(_) | :redeemed_more_than_sold(_)
    return
  }

  var entries = ledger.post_day(date, lines)
  for at, i in indexes {
    models[i].redeem(month_of(i), lines[at].amount.units, edit entries)
  }

  expect entries.is_empty()
  for edit model in models { model.end_day(date) }
}

fn post_lines(edit ledger: Ledger, edit models: List<Model>, date: Date, lines: [Line]) {
  var months = List<YearMonth>()
  for line in lines { months.push_unique(line.pool) }
  own_lines = months.map(month => lines.filter(line => line.pool == month))

  for at, month in months {
    if models[month.month - 1].after(own_lines[at]) is none {
      expect ledger.post_lines(date, lines) fails :closed(_)
        | :redeemed_more_than_sold(_)
        | :owed_more_than_sold(_)
        | :refunded_more_than_left(_)
        | :owed_less_than_zero(_)
        | :sold_more_than_largest(_)
      return
    }
  }

  var entries = ledger.post_lines(date, lines)
  for at, month in months {
    edit model = models[month.month - 1]
    after = model.after(own_lines[at]) else panic("the day was valid")
    if own_lines[at].all(line => line.kind == :redemption) {
      model.redeem(month, after.redeemed - model.redeemed, edit entries)
    } else {
      model.amend(month, date, after, edit entries)
    }
  }

  expect entries.is_empty()
  for edit model in models { model.end_day(date) }
}

fn revise(edit ledger: Ledger, edit model: Model, month: YearMonth, date: Date, rate: Rate) {
  if model.is_closed {
    expect ledger.revise(month, date, rate) fails :closed(_)
    return
  }

  if date < model.earliest {
    expect ledger.revise(month, date, rate) fails :backdated(month, model.earliest)
    return
  }

  if Model { ..model, rate: rate.units }.target() > max(model.posted, model.unspoken_for()) {
    expect ledger.revise(month, date, rate) fails :rate_too_low(_, _)
    return
  }

  before = model.breakage()
  model.rate = rate.units
  model.given_rate = rate.units
  entry = ledger.revise(month, date, rate)
  model.book(entry)
  if model.breakage().compare(before) < 0 {
    expect entry.kind == :reversal and entry.amount <= 0
  } else {
    expect entry.kind == :catch_up and entry.amount >= 0
  }
}

fn close(edit ledger: Ledger, edit model: Model, month: YearMonth, date: Date) {
  if model.is_closed {
    expect ledger.close(month, date) fails :closed(_)
  } else if date < model.earliest {
    expect ledger.close(month, date) fails :backdated(month, model.earliest)
  } else if model.posted > model.unspoken_for() {
    expect ledger.close(month, date) fails :overrecognized(_, _)
  } else {
    expect ledger.close(month, date).remainder.units == model.unspoken_for() - model.posted
    model.is_closed = true
  }
}

fn expire(edit ledger: Ledger, edit model: Model, month: YearMonth, date: Date) {
  if model.is_closed {
    expect ledger.expire(month, date) fails :closed(_)
    return
  }

  if date < model.earliest {
    expect ledger.expire(month, date) fails :backdated(month, model.earliest)
    return
  }

  if model.last_posted != date {
    expect ledger.expire(month, date) fails :expiry_not_posted(month, date)
    return
  }

  before = model.breakage()
  if model.redeemed > 0 {
    keeps_own = model.actual_rate() > model.rate and model.posted <= model.unspoken_for()
    if not keeps_own { model.rate = model.actual_rate() }
  }

  model.given_rate = model.rate
  model.is_closed = true

  expiry = ledger.expire(month, date)
  model.book(expiry.entry)
  expect expiry.entry.kind
    == if model.breakage().compare(before) < 0 { :reversal } else { :catch_up }
  expect expiry.closing.recognized.units == model.posted
  expect expiry.closing.remainder.units == model.unspoken_for() - model.posted

  // All that lapsed is booked, unless the rate had to be rounded or nothing was redeemed.
  if i128(model.redeemed) * 1_000_000 >= i128(model.sold) * model.rate {
    expect model.posted == model.unspoken_for()
  }
}

fn ledger_of(openings: [Opening], edit models: List<Model>) -> Ledger {
  var saved = List<Text>()
  for i, opening in openings {
    sold = opening.sold.units
    var model = Model {
      sold,
      rate: opening.rate.units,
      given_rate: opening.rate.units,
      owed: part_of(sold, opening.owed),
      earliest: start,
      last_posted: start,
    }

    if opening.saved is some(share) {
      model.redeemed = part_of(sold, share)
      model.posted = model.target()
      saved.push(model.saved_text(month_of(i)))
    }

    models.push(model)
  }

  pools = saved.join(",")
  var ledger = json.decode<Ledger>("\{\"pools\":\{{pools}\},\"last_posted\":\"{start}\"\}")
  for i, opening in openings {
    if opening.saved is none { ledger.register(month_of(i), models[i].terms()) }
  }

  ledger
}

test "the ledger agrees with the model" (openings: [Opening; 2], steps: List<Step>) {
  var models = List<Model>()
  var ledger = ledger_of(openings, edit models)
  for at, step in steps {
    date = days_after(start, at + 1)
    match step {
      :redeem(i, share) => redeem(edit ledger, edit models, date, [i], share)
      :redeem_both(share) => redeem(edit ledger, edit models, date, [1, 0], share)
      :post_lines(drawn) => {
        lines = drawn.map(((i, kind, share)) => Line {
          pool: month_of(i),
          kind,
          amount: Money.units(part_of(openings[i].sold.units, share)),
        })

        post_lines(edit ledger, edit models, date, lines)
      }
      :revise(i, rate, back) =>
        revise(edit ledger, edit models[i], month_of(i), days_after(date, -back), rate)
      :close(i, back) => close(edit ledger, edit models[i], month_of(i), days_after(date, -back))
      :expire(i, back) => expire(edit ledger, edit models[i], month_of(i), days_after(date, -back))
      :post_and_expire(i) => {
        post_lines(edit ledger, edit models, date, [])
        expire(edit ledger, edit models[i], month_of(i), date)
      }
    }

    for i, model in models {
      pool = ledger.pools[month_of(i)]
      expect pool.redeemed.units == model.redeemed and pool.recognized.units == model.posted
      expect pool.terms == model.terms() and pool.given_rate().units == model.given_rate
      expect pool.is_closed == model.is_closed
    }

    expect json.decode<Ledger>(json.encode(ledger)) == ledger
  }
}

// Many of the days of lines above are refused. Here each day's amounts are
// drawn from what the pool can take, so its rate is often raised, and its month ends after three
// days.
test "a pool that's fed in daily agrees with the model" (
  rate: Rate,
  days: List<(u32, Thousandths, Thousandths, Thousandths)>,
) {
  pool = month_of(1)
  var ledger = Ledger.new()
  ledger.register(pool, Terms { sold: 0, rate })
  unused = Model { sold: 0, rate: rate.units, given_rate: rate.units, owed: 0, earliest: start }
  var models: List<Model> = [unused, unused]
  for at, (sales, refunded, redeemed, owed) in days {
    model = models[1]
    left = model.sold + sales - model.redeemed
    refunds = part_of(left, refunded)
    amounts: List<(LineKind, Int)> = [
      (:redemption, part_of(left - refunds, redeemed)),
      (:less_owed, model.owed),
      (:refund, refunds),
      (:more_owed, part_of(model.sold + sales - refunds, owed) / 10),
      (:sale, Int(sales)),
    ]

    lines = amounts.map(((kind, cents)) => Line { pool, kind, amount: Money.units(cents) })
    date = days_after(start, 25 + at)
    post_lines(edit ledger, edit models, date, lines)
    expect ledger.last_posted == date and ledger.pools[pool].terms == models[1].terms()
    expect json.decode<Ledger>(json.encode(ledger)) == ledger
  }

  last = days_after(start, 25 + days.size)
  post_lines(edit ledger, edit models, last, [])
  expire(edit ledger, edit models[1], pool, last)
  expect ledger.pools[pool].is_closed
}

test "the largest pool doesn't drift in ten years of days" {
  var ledger = Ledger.new()
  var models: List<Model> = [
    Model {
      sold: Int.max_value(),
      rate: 876_543,
      given_rate: 876_543,
      owed: 123_456_789,
      earliest: start,
    },
  ]
  ledger.register(month_of(0), Terms {
    sold: Money.units(Int.max_value()),
    rate: 0.876543,
    owed_to_state: 1_234_567.89,
  })

  // In its last year it outruns its estimate, and one more day then reaches the new expected total.
  for n in 0..=3653 {
    to_go = Int((i128(models[0].sold) * models[0].rate + 999_999) / 1_000_000) - models[0].redeemed
    cents = if n < 3653 { 2_300_000_000_000_000 + n * 7919 } else { to_go }
    var entries = ledger.post_day(days_after(start, n), [
      Redemption { pool: month_of(0), amount: Money.units(cents) },
    ])
    models[0].redeem(month_of(0), cents, edit entries)
    expect entries.is_empty()
  }

  expect models[0].rate > 876_543
  expect models[0].posted == ledger.pools[month_of(0)].terms.expected_breakage().units
}
