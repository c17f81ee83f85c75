// The claims in proved.stet would also hold if its functions took no steps, so these see that they
// do.

import ./tests/helpers { jan, january, line, redemption, registered }

const terms = Terms { sold: 1000, rate: 0.8 }

fn lines() -> List<Redemption> { [redemption(january, 400)] }

test "the journal takes every kind of step, and carries on after a refusal" {
  var ledger = Ledger.new()
  journal = journal_of(edit ledger, [
    :register(january, terms),
    :post_day(jan(1), lines()),
    :post_day(jan(1), lines()),
    :post_lines(jan(2), [line(:more_owed, 50)]),
    :revise(january, jan(2), 1),
    :close(january, jan(3)),
  ])
  expect journal.map(entry => entry.amount) == [100, -25, 0, -75]
  expect ledger.pools[january].is_closed
}

test "the journal has an expiry's entry" {
  var ledger = registered(terms)
  journal = journal_of(edit ledger, [:post_day(jan(1), lines()), :expire(january, jan(1))])
  expect journal.map(entry => entry.amount) == [100, 500]
  expect ledger.pools[january].is_closed
}

test "neither a revision nor a closing reopens a day" {
  var ledger = registered(terms)
  between: List<Step> = [:revise(january, jan(1), 0.5), :close(january, jan(1))]
  again: Day = each(:redemptions([]), :lines([]))
  expect a_day_is_posted_once(edit ledger, jan(1), :redemptions(lines()), between, again)
  expect ledger.pools[january].is_closed
}

test "a day of lines isn't reopened either" {
  var ledger = registered(terms)
  sale: Day = :lines([line(:sale, 1)])
  again: Day = each(sale, :redemptions(lines()))
  expect a_day_is_posted_once(edit ledger, jan(1), sale, [:revise(january, jan(1), 0.5)], again)
  expect ledger.pools[january].terms == Terms { sold: 1001, rate: 0.5 }
}

test "a young pool that was overtaken is like one that never was" {
  var ledger = registered(terms)
  _ = ledger.post_day(jan(1), [redemption(january, 950)])
  sale = [line(:sale, 1000)]
  expect a_young_pool_forgets_its_history(edit ledger, january, jan(2), sale)?.recognized == 237.50
  expect ledger.pools[january].recognized == 237.50
}

test "an older pool that was overtaken goes back to the rate that staff gave" {
  var ledger = registered(terms)
  _ = ledger.post_day(jan(1), [redemption(january, 950)])
  sale = [line(:sale, 1000)]
  next_year = Date { year: 2028, month: 1, day: 1 }
  expect amending_restores_the_given_rate(edit ledger, january, next_year, sale).recognized
    == 237.50
}

test "a closed pool gets no entry from later steps" {
  var ledger = registered(terms)
  later: List<Step> = [:post_day(jan(2), lines()), :post_day(jan(2), [])]
  expect a_closed_pool_never_changes(edit ledger, january, jan(1), later)
  expect ledger.last_posted == jan(2)
}
