// Fractions of any size, and how they compare.
//
// The spec functions are inline, since the prover is slow to match products across their calls.

// A denominator is meant to be positive, and each lemma that relies on that requires it.
pub spec data Fraction { numerator: Int, denominator: Int }

// `a + b`, multiplied by both denominators, which leaves its sign as it is.
pub inline spec fn scaled_sum(a: Fraction, b: Fraction) -> Int {
  a.numerator * b.denominator + b.numerator * a.denominator
}

// The same for `a - b`.
pub inline spec fn scaled_difference(a: Fraction, b: Fraction) -> Int {
  a.numerator * b.denominator - b.numerator * a.denominator
}

// How far `whole` is above this fraction.
pub inline spec fn Fraction.excess(self, whole: Int) -> Fraction {
  Fraction { numerator: whole * @denominator - @numerator, denominator: @denominator }
}

pub inline spec fn Fraction.rounds_up_to(self, whole: Int) -> Bool {
  @denominator >= 1 and (whole - 1) * @denominator < @numerator <= whole * @denominator
}

// This is the rule that exact.stet compares by. Each excess is at least 0 and below 1.
pub proof fn rounding_decides_sign(a: Fraction, a_up: Int, b: Fraction, b_up: Int) {
  require a.rounds_up_to(a_up), b.rounds_up_to(b_up)

  spec a_excess = a.excess(a_up)
  spec b_excess = b.excess(b_up)
  spec one = a.denominator * b.denominator

  claim if a_up > b_up { scaled_difference(a, b) > 0 }
  claim if a_up < b_up { scaled_difference(a, b) < 0 }
  claim if a_up == b_up {
    scaled_difference(a, b) == scaled_difference(b_excess, a_excess)
  }

  claim if a_up + b_up < 0 { scaled_sum(a, b) < 0 }
  claim if a_up + b_up > 1 { scaled_sum(a, b) >= 0 }
  claim if a_up + b_up == 0 {
    (scaled_sum(a, b) < 0) == (a_excess.numerator > 0 or b_excess.numerator > 0)
  }

  claim if a_up + b_up == 1 {
    (scaled_sum(a, b) < 0) == (scaled_sum(a_excess, b_excess) > one)
  }
}

// If `a <= b <= c`, then `a <= c`, and those are only equal if all three are.
pub proof fn order_is_transitive(a: Fraction, b: Fraction, c: Fraction) {
  require a.denominator >= 1, b.denominator >= 1, c.denominator >= 1
  require scaled_difference(a, b) <= 0, scaled_difference(b, c) <= 0

  claim scaled_difference(a, c) <= 0
  claim if scaled_difference(a, c) == 0 {
    scaled_difference(a, b) == 0 and scaled_difference(b, c) == 0
  }
}

pub inline spec fn Fraction.divided_by(self, divisor: Int) -> Fraction {
  Fraction { numerator: @numerator, denominator: @denominator * divisor }
}

pub proof fn common_divisor_keeps_order(a: Fraction, b: Fraction, divisor: Int) {
  require divisor >= 1

  spec difference = scaled_difference(a.divided_by(divisor), b.divided_by(divisor))

  claim if scaled_difference(a, b) < 0 { difference < 0 }
  claim if scaled_difference(a, b) == 0 { difference == 0 }
}

// If `a + b` isn't negative, then nor is the sum of two fractions that are equal to them.
pub proof fn equal_sum_is_not_negative(
  a: Fraction,
  b: Fraction,
  same_a: Fraction,
  same_b: Fraction,
) {
  require a.denominator >= 1, b.denominator >= 1, same_a.denominator >= 1, same_b.denominator >= 1
  require scaled_difference(a, same_a) == 0, scaled_difference(b, same_b) == 0
  require scaled_sum(a, b) >= 0

  claim scaled_sum(same_a, same_b) >= 0
}
