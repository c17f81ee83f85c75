// The claims in proved.stet would also hold if its functions took no steps, so these see that they
// do.

const january = YearMonth { year: 2027, month: 1 }

fn day(n: Int) -> Date { Date.of(2027, 1, n) else panic("that's a date") }

fn lines() -> List<Redemption> { [Redemption { pool: january, amount: 400 }] }

fn one_pool() -> Ledger {
  var ledger = Ledger.new()
  _ = journal_of(edit ledger, [:register(january, Terms { sold: 1000, rate: 0.8 })])
  ledger
}

test "the journal takes every kind of step, and carries on after a refusal" {
  var ledger = one_pool()
  journal = journal_of(edit ledger, [
    :post_day(day(1), lines()),
    :post_day(day(1), lines()),
    :post_lines(day(2), [Line { pool: january, kind: :more_owed, amount: 50 }]),
    :revise(january, day(2), 1),
    :close(january, day(3)),
  ])
  expect journal.map(entry => entry.amount) == [100, -25, 0, -75]
  expect ledger.pools[january].is_closed
}

test "the journal has an expiry's entry" {
  var ledger = one_pool()
  journal = journal_of(edit ledger, [:post_day(day(1), lines()), :expire(january, day(1))])
  expect journal.map(entry => entry.amount) == [100, 500]
  expect ledger.pools[january].is_closed
}

test "neither a revision nor a closing reopens a day" {
  var ledger = one_pool()
  between: List<Step> = [:revise(january, day(1), 0.5), :close(january, day(1))]
  expect post_twice(edit ledger, day(1), lines(), between, [])
  expect ledger.pools[january].is_closed
}

test "a day of lines isn't reopened either" {
  var ledger = one_pool()
  sale = [Line { pool: january, kind: :sale, amount: 1 }]
  expect post_lines_twice(edit ledger, day(1), sale, [:revise(january, day(1), 0.5)], sale)
  expect ledger.pools[january].terms == Terms { sold: 1001, rate: 0.5 }
}

test "a young pool that was overtaken is like one that never was" {
  var ledger = one_pool()
  _ = ledger.post_day(day(1), [Redemption { pool: january, amount: 950 }])
  sale = [Line { pool: january, kind: :sale, amount: 1000 }]
  expect amend_young_pool(edit ledger, january, day(2), sale)?.recognized == 237.50
  expect ledger.pools[january].recognized == 237.50
}

test "an older pool that was overtaken goes back to the rate that staff gave" {
  var ledger = one_pool()
  _ = ledger.post_day(day(1), [Redemption { pool: january, amount: 950 }])
  sale = [Line { pool: january, kind: :sale, amount: 1000 }]
  next_year = Date { year: 2028, month: 1, day: 1 }
  expect amend_pool(edit ledger, january, next_year, sale).recognized == 237.50
}

test "a closed pool gets no entry from later steps" {
  var ledger = one_pool()
  later: List<Step> = [:post_day(day(2), lines()), :post_day(day(2), [])]
  expect close_for_good(edit ledger, january, day(1), later)
  expect ledger.last_posted == day(2)
}
