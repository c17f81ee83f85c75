// The terms of a pool of gift cards, and the exact arithmetic of its recognition target.
//
// A rate is a whole number of millionths, so the expected values are whole millionths of a cent.
// They're kept that way, in 128 bits, and only the final answer is rounded.

import u128 { U128 }

// An amount of money in whole cents. It's signed, because a reversal is negative.
pub type Money = Decimal(2)
pub type Amount = Money where it >= 0

// The share of the value sold that's expected to be redeemed. It can't be zero, since all of a
// pool's breakage would then be due before anything had been redeemed.
pub type Rate = Fraction where 0 < it <= 1
pub type Fraction = Decimal(6)

const million = 1_000_000

// What's owed to the state is its whole share, paid or not. That can't be more than the value sold,
// and the ledger refuses terms where it is.
pub data Terms { sold: Amount, rate: Rate, owed_to_state: Amount = 0 }

// The value that's expected to be neither redeemed nor owed to the state, rounded down to the cent.
pub fn Terms.expected_breakage(self) -> Amount {
  claim is_rounded_down(result.units, @exact_breakage(), million)

  to_cents(@wide_breakage(), million)
}

// The breakage to have recognized once `redeemed` has been redeemed. That's the expected breakage
// times redeemed value over expected redeemed value, capped at the expected breakage and rounded
// down to the cent.
pub fn Terms.target(self, redeemed: Amount) -> Amount {
  claim @is_target(redeemed.units, result.units)
  claim result <= @expected_breakage()
  claim if redeemed == 0 { result == 0 }

  if @is_reached_by(redeemed) { return @expected_breakage() }

  // The expected redeemed value is sold × rate. Dividing by one and then the other, and rounding
  // down each time, gives the same answer as dividing by their product.
  scaled = share_of(@wide_breakage(), u64(redeemed.units), u64(@sold.units))
  prove @exact_breakage() * redeemed.units <= @sold.units * million * redeemed.units
  to_cents(scaled, u64(@rate.units))
}

// These terms, at the actual rate if their own would leave an excess once `redeemed` is redeemed.
internal fn Terms.fitted_to(self, redeemed: Amount) -> Terms {
  proved require redeemed <= @sold and @owed_to_state <= @sold

  if @fits(redeemed) { return self }
  Terms { ..self, rate: rate_covering(redeemed, @sold) }
}

// Whether these terms leave no excess once `redeemed` is redeemed.
internal fn Terms.fits(self, redeemed: Amount) -> Bool {
  proved require redeemed <= @sold and @owed_to_state <= @sold

  // If the expected breakage won't fit in what's left, customers have overtaken the estimate. All
  // of it would be recognized, so some would be the state's or already spent.
  @expected_breakage() <= max(@sold - redeemed - @owed_to_state, 0)
}

// The lowest rate at which `redeemed` is no more than was expected.
internal fn rate_covering(redeemed: Amount, sold: Amount) -> Rate {
  proved require 0 < redeemed <= sold
  claim (result.units - 1) * sold.units < redeemed.units * million <= result.units * sold.units

  (millionths, left_over) = divide(u128.mul_wide(u64(redeemed.units), million), u64(sold.units))
  Rate.units(Int(millionths.low) + if left_over == u128.zero { 0 } else { 1 })
}

// Whether these terms expect less breakage than `other` does, even by a fraction of a cent.
internal fn Terms.expects_less_than(self, other: Terms) -> Bool {
  claim result == (@exact_breakage() < other.exact_breakage())

  @wide_breakage() < other.wide_breakage()
}

fn Terms.is_reached_by(self, redeemed: Amount) -> Bool {
  claim result == (redeemed.units * million >= @exact_redemptions())

  expected = u128.mul_wide(u64(@sold.units), u64(@rate.units))
  u128.mul_wide(u64(redeemed.units), million) >= expected
}

// The expected breakage in millionths of a cent.
fn Terms.wide_breakage(self) -> U128 {
  claim result.value() == @exact_breakage()

  unredeemed = u128.mul_wide(u64(@sold.units), u64(million - @rate.units))
  owed = u128.mul_wide(u64(@owed_to_state.units), million)

  // If the state is owed all that's expected to go unredeemed, there's no breakage.
  unredeemed.checked_sub(owed) else u128.zero
}

// Returns value × part / whole, rounded down. The plain product can need 146 bits, so the value is
// split into a multiple of `whole` and what's left over, whose products both fit in 128.
fn share_of(value: U128, part: u64, whole: u64) -> U128 {
  proved require part < whole
  claim is_rounded_down(result.value(), value.value() * part, whole)

  (multiple, left_over) = divide(value, whole)
  (left_over_share, _) = divide(u128.mul_wide(left_over.low, part), whole)
  prove left_over.low == left_over.value()
  prove multiple.value() * part <= multiple.value() * whole
  prove left_over_share.value() * whole <= left_over.value() * whole
  multiple.checked_mul(U128 { low: part })?.checked_add(left_over_share)
    else panic("a share is no more than the value")
}

fn to_cents(numerator: U128, denominator: u64) -> Amount {
  proved require denominator > 0 and numerator.value() <= Int.max_value() * denominator
  claim is_rounded_down(result.units, numerator.value(), denominator)

  (cents, _) = divide(numerator, denominator)
  Money.units(Int(cents.low))
}

// Returns the quotient and the remainder.
fn divide(value: U128, divisor: u64) -> (U128, U128) {
  proved require divisor > 0
  claim result.0.value() * divisor + result.1.value() == value.value()
    and result.1.value() < divisor

  value.divmod(U128 { low: divisor }) else panic("the divisor isn't zero")
}

pub proof fn target_rises_with_redemptions(terms: Terms, less: Amount, more: Amount) {
  require less <= more

  claim terms.target(less) <= terms.target(more)
}

pub proof fn target_follows_the_estimate(low: Terms, high: Terms, redeemed: Amount) {
  require low.sold == high.sold and low.owed_to_state == high.owed_to_state
  require low.exact_breakage() <= high.exact_breakage()

  claim low.target(redeemed) <= high.target(redeemed)
}

pub proof fn target_only_falls_for_a_lower_estimate(now: Terms, before: Terms, redeemed: Amount) {
  claim if now.target(redeemed) < before.target(redeemed) { now.is_lower_estimate_than(before) }
}

// At the actual rate, the target is all that's neither redeemed nor owed, but for the rounding.
pub proof fn target_nears_what_is_left(terms: Terms, redeemed: Amount) {
  require 0 < redeemed <= terms.sold and terms.owed_to_state <= terms.sold
  require terms.rate == rate_covering(redeemed, terms.sold)

  spec sold = terms.sold.units
  spec rate = terms.rate.units
  spec ours = sold - terms.owed_to_state.units
  spec target = terms.target(redeemed).units

  claim (ours - redeemed.units - target - 1) * rate < sold
  claim if redeemed.units * 1_000_000 == sold * rate { target == max(ours - redeemed.units, 0) }

  if redeemed.units * 1_000_000 < sold * rate {
    prove (ours * 1_000_000 - sold * rate) * redeemed.units < (target + 1) * sold * rate
  }
}

// The claims are written in terms of these definitions, whose arithmetic is unbounded.

// The expected redeemed value, in millionths of a cent.
pub spec fn Terms.exact_redemptions(self) -> Int { @sold.units * @rate.units }

// The expected breakage, in millionths of a cent.
pub spec fn Terms.exact_breakage(self) -> Int {
  max((@sold.units - @owed_to_state.units) * 1_000_000 - @exact_redemptions(), 0)
}

// Whether these terms expect less breakage than `other` does, either in all or for each dollar
// that's expected to be redeemed.
pub spec fn Terms.is_lower_estimate_than(self, other: Terms) -> Bool {
  opaque
  @exact_breakage() < other.exact_breakage()
    or @exact_breakage() * other.exact_redemptions() < other.exact_breakage() * @exact_redemptions()
}

// Whether `cents` is the exact target, rounded down, after `redeemed` cents of redemptions.
pub spec fn Terms.is_target(self, redeemed: Int, cents: Int) -> Bool {
  if redeemed * 1_000_000 >= @exact_redemptions() {
    is_rounded_down(cents, @exact_breakage(), 1_000_000)
  } else {
    is_rounded_down(cents, @exact_breakage() * redeemed, @exact_redemptions())
  }
}

pub spec fn is_rounded_down(whole: Int, numerator: Int, denominator: Int) -> Bool {
  whole * denominator <= numerator < (whole + 1) * denominator
}
