// In a world that's small enough to try everything, a saved ledger is read exactly when some calls
// could have made it, in this version or an earlier one.

import json
import time { Date, YearMonth }

import breakage { Amount, Ledger, Line, Rate, Terms }
import ./helpers { february, january }

// Redeeming half of a pool recognizes the other half, and redeeming it all raises its rate to 1.
const terms = Terms { sold: 2, rate: 0.5 }
const amounts: List<Amount> = [0, 1, 2]
const rates: List<Rate> = [0.5, 1]

// The days on either side of each month's start, and one more.
const dates: List<Date> = [
  Date { year: 2026, month: 12, day: 31 },
  Date { year: 2027, month: 1, day: 1 },
  Date { year: 2027, month: 1, day: 31 },
  Date { year: 2027, month: 2, day: 1 },
  Date { year: 2027, month: 2, day: 2 },
]

type Call = post_lines(List<Line>) | revise(YearMonth, Rate) | close(YearMonth) | expire(YearMonth)

// The lines that a day can have for one pool. A refund of half lets the other half overtake its
// estimate, and a sale brings it back to its full value.
fn lines_for(pool: YearMonth) -> List<List<Line>> {
  redemption = Line { pool, kind: :redemption, amount: 1 }
  [
    [],
    [redemption],
    [redemption, redemption],
    [redemption, Line { pool, kind: :refund, amount: 1 }],
    [Line { pool, kind: :sale, amount: 1 }],
  ]
}

fn all_calls() -> List<Call> {
  var calls: List<Call> = [:close(january), :close(february), :expire(january), :expire(february)]
  for rate in rates {
    calls.extend([:revise(january, rate), :revise(february, rate)])
  }

  for first in lines_for(january) {
    for second in lines_for(february) { calls.push(:post_lines(first + second)) }
  }

  calls
}

fn make_call(edit ledger: Ledger, call: Call, date: Date) {
  match call {
    :post_lines(lines) => _ = ledger.post_lines(date, lines)
    :revise(month, rate) => _ = ledger.revise(month, date, rate)
    :close(month) => _ = ledger.close(month, date)
    :expire(month) => _ = ledger.expire(month, date)
  }
}

fn saved_by_any_calls() -> Set<Text> {
  var start = Ledger.new()
  start.register(january, terms)
  start.register(february, terms)

  calls = all_calls()
  var seen = Set.of([json.encode(start)]), waiting: List<Ledger> = [start]
  while waiting.pop() is some(ledger) {
    for date in dates {
      for call in calls {
        var next = copy ledger
        make_call(edit next, call, date) catch _ { continue }
        if next.pools.any((_, pool) => pool.terms.sold > terms.sold) { continue }
        if seen.add(json.encode(next)) { waiting.push(next) }
        if call is :post_lines(_) {
          older = with_old_rates(ledger, next)
          if seen.add(json.encode(older)) { waiting.push(older) }
        }
      }
    }
  }

  // The others were only steps on the way, since `pool_text` always has the full value sold.
  seen.retain(text => text.count(`"sold":2.00`) == 2)
  seen
}

// Earlier versions kept a raised rate when a pool had a sale after its month. This is what they
// made of a day that took a ledger from `before` to `after`.
fn with_old_rates(before: Ledger, after: Ledger) -> Ledger {
  var text = json.encode(after)
  for month, pool in after.pools {
    if pool.terms.rate < before.pools[month].terms.rate and pool.as_of > month.last_day() {
      lowered = pool_text(month, 0.5, none, 1, 1, pool.as_of, false)
      kept = pool_text(month, 1, 0.5, 1, 0, pool.as_of, false)
      text = text.replace(lowered, kept)
    }
  }

  json.decode<Ledger>(text)
}

// Earlier versions kept the rate of an open pool that was wholly redeemed, and so saved an excess.
fn with_old_excesses(take texts: Set<Text>) -> Set<Text> {
  for month in [january, february] {
    for as_of in dates {
      raised = pool_text(month, 1, 0.5, 2, 0, as_of, false)
      revised = pool_text(month, 1, none, 2, 0, as_of, false)
      kept = pool_text(month, 0.5, none, 2, 1, as_of, false)
      for text in texts.keys() { texts.add(text.replace(raised, kept).replace(revised, kept)) }
    }
  }

  texts
}

fn pool_text(
  month: YearMonth,
  rate: Rate,
  raised_from: Rate?,
  redeemed: Amount,
  recognized: Amount,
  as_of: Date,
  is_closed: Bool,
) -> Text {
  given = if raised_from is some(lower) { ",\"raised_from\":{lower}" } else { "" }
  "\"{month}\":\{\"month\":\"{month}\","
    + "\"terms\":\{\"sold\":2.00,\"rate\":{rate},\"owed_to_state\":0.00\}"
    + ",\"redeemed\":{redeemed},\"recognized\":{recognized}"
    + ",\"as_of\":\"{as_of}\",\"is_closed\":{is_closed}{given}\}"
}

// Every way to write a pool in this world, whether or not it makes sense.
fn pool_texts(month: YearMonth) -> List<Text> {
  var texts = List<Text>()
  for redeemed in amounts {
    for recognized in amounts[..2] {
      for as_of in dates {
        for is_closed in [false, true] {
          texts.extend(
            rates.map(rate => pool_text(month, rate, none, redeemed, recognized, as_of, is_closed))
          )
          texts.push(pool_text(month, 1, 0.5, redeemed, recognized, as_of, is_closed))
        }
      }
    }
  }

  texts
}

test "a saved ledger is read exactly when calls could have made it" {
  possible = with_old_excesses(saved_by_any_calls())
  endings = [""] + dates.map(date => ",\"last_posted\":\"{date}\"")
  februaries = pool_texts(february)
  var read_count = 0
  for first in pool_texts(january) {
    for second in februaries {
      for ending in endings {
        text = "\{\"pools\":\{{first},{second}\}{ending}\}"
        is_read = json.try_decode<Ledger>(text) is not none
        expect (text, is_read) == (text, possible.has(text))
        if is_read { read_count += 1 }
      }
    }
  }

  expect read_count == possible.size
}
