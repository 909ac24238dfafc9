// A table's value before it's rounded, and how two such values compare.
//
// An exact value's numerator can need 192 bits, so it's never worked out. The value is its rounded
// one minus an excess, which is at least 0 and below 1. So the rounded values settle a comparison,
// unless they're equal or, for the sign of a sum, add up to 0 or 1. Only then are the excesses
// compared, since finding them takes as long again. `rounding_decides_sign` lists the cases.
import u128 { U128 }
import ./axis_math { Position }
import ./bilinear { Corners }
import ./fraction_lemmas { Fraction, rounding_decides_sign, scaled_difference, scaled_sum }
import ./wide

must not panic

// The four entries around a query, in femtoseconds, and where the query falls among them.
pub data Patch { corners: Corners, row: Position, column: Position }

// The exact bilinear value is `numerator() / denominator()`.
pub spec fn Patch.numerator(self) -> Int { @corners.weighted_sum(@row, @column) }
pub spec fn Patch.denominator(self) -> Int { @row.span * @column.span }

// This is inline for the same reason as fraction_lemmas.stet's functions are.
pub inline spec fn Patch.fraction(self) -> Fraction {
  Fraction { numerator: @numerator(), denominator: @denominator() }
}

// Returns the exact value, rounded up.
pub fn Patch.value(self) -> Int {
  claim (result - 1) * @denominator() < @numerator() <= result * @denominator()

  @corners.interpolate(@row, @column)
}

// The exact value is `value() - excess() / denominator()`.
fn Patch.excess(self) -> U128 {
  claim wide.value(result) == @value() * @denominator() - @numerator()

  @corners.excess(@row, @column)
}

fn Patch.wide_denominator(self) -> U128 {
  claim wide.value(result) == @denominator()

  wide.mul_add(u64(@row.span), u64(@column.span))
}

// True if `a > b`. This has to be exact, since two values that round to the same femtosecond
// needn't be a tie.
pub fn exceeds(a: Patch, b: Patch) -> Bool {
  claim result == (scaled_difference(a.fraction(), b.fraction()) > 0)

  (a_up, b_up) = (a.value(), b.value())
  proof rounding_decides_sign(a.fraction(), a_up, b.fraction(), b_up)
  if a_up != b_up { return a_up > b_up }

  // The larger one was rounded up by less.
  (a_excess, b_excess) = (a.excess(), b.excess())
  (a_denominator, b_denominator) = (a.wide_denominator(), b.wide_denominator())
  wide.product_is_less(a_excess, b_denominator, b_excess, a_denominator)
}

// True if `a + b < 0`. This has to be exact. If rounding hid a sum that's just below zero at the
// corners, the window could still be inverted between them.
pub fn adds_below_zero(a: Patch, b: Patch) -> Bool {
  claim result == (scaled_sum(a.fraction(), b.fraction()) < 0)

  (a_up, b_up) = (a.value(), b.value())
  proof rounding_decides_sign(a.fraction(), a_up, b.fraction(), b_up)
  rounded = i128(a_up) + b_up
  if rounded < 0 { return true }
  if rounded > 1 { return false }

  // The sum is negative if the two were rounded up by more than `rounded` in all.
  if rounded == 0 { return a.excess() != u128.zero or b.excess() != u128.zero }

  adds_above_one(a.excess(), a.wide_denominator(), b.excess(), b.wide_denominator())
}

// True if `a / a_denominator + b / b_denominator > 1`.
fn adds_above_one(a: U128, a_denominator: U128, b: U128, b_denominator: U128) -> Bool {
  proved require wide.value(b) <= wide.value(b_denominator)

  claim result
    == (wide.value(a) * wide.value(b_denominator) + wide.value(b) * wide.value(a_denominator)
      > wide.value(a_denominator) * wide.value(b_denominator))

  wide.product_is_less(b_denominator.checked_sub(b) else never, a_denominator, a, b_denominator)
}
