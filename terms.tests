import ./tests/helpers { usual }

test "the target keeps step with redemptions, up to the expected breakage" {
  expect usual.expected_breakage() == 150
  expect usual.target(0) == 0
  expect usual.target(400) == 75
  expect usual.target(799.99) == 149.99
  expect usual.target(800) == 150
  expect usual.target(1000) == 150
}

test "only the final answer is rounded" {
  // The expected breakage is 1.9 cents, of which 17/17.1 is 1.89. Rounding it first would give 0.
  terms = Terms { sold: 0.19, rate: 0.9 }
  expect terms.expected_breakage() == 0.01
  expect terms.target(0.08) == 0
  expect terms.target(0.09) == 0.01
  expect terms.target(0.17) == 0.01
}

test "there's no breakage if the rest is all redeemed or owed to the state" {
  terms = each(
    Terms { sold: 100, rate: 1 },
    Terms { sold: 100, rate: 0.9, owed_to_state: 10 },
    Terms { sold: 100, rate: 0.9, owed_to_state: 100 },
    Terms { sold: 0, rate: 0.5 },
  )
  expect terms.expected_breakage() == 0
  expect terms.target(each(0, 50, 100)) == 0
}

// These answers were worked out with Python's fractions.
test "the largest pool is exact, though its product needs more than 128 bits" {
  terms = Terms { sold: 92_233_720_368_547_758.07, rate: 0.654321, owed_to_state: 1_234_567.89 }
  expect terms.expected_breakage() == 31_883_260_222_044_652.57
  expect terms.target(60_000_000_000_000_000.01) == 31_698_111_476_166_724.42
}

test "the target agrees with one plain division" (sold: u32, owed: u32, redeemed: u32, rate: Rate) {
  terms = Terms { sold: Money.units(sold), rate, owed_to_state: Money.units(owed) }
  expected = i128(sold) * rate.units
  breakage = max((i128(sold) - owed) * 1_000_000 - expected, 0)
  counted = min(i128(redeemed) * 1_000_000, expected)
  cents = if expected == 0 { 0 } else { breakage * counted / (expected * 1_000_000) }
  expect terms.target(Money.units(redeemed)).units == cents
}
