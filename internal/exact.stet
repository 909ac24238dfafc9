// A table's value before it's rounded, and how two such values compare.

part exact_lemmas

import u128 { U128 }
import ./axis_math { Position }
import ./bilinear { Corners }
import ./wide

must not panic

// The four entries around a query, in femtoseconds, and where the query falls among them.
pub data Patch { corners: Corners, row: Position, column: Position }

// The exact bilinear value is `numerator() / denominator()`.
pub spec fn Patch.numerator(self) -> Int { @corners.weighted_sum(@row, @column) }
pub spec fn Patch.denominator(self) -> Int { @row.span * @column.span }

pub fn Patch.value(self) -> Int {
  claim (result - 1) * @denominator() < @numerator() <= result * @denominator()

  @corners.interpolate(@row, @column)
}

// The exact value is `value() - excess() / denominator()`. This takes as long again to work out, so
// try the rounded value first.
fn Patch.excess(self) -> U128 {
  claim wide.value(result) == @value() * @denominator() - @numerator()

  @corners.excess(@row, @column)
}

fn Patch.wide_denominator(self) -> U128 {
  claim wide.value(result) == @denominator()

  wide.mul_add(u64(@row.span), u64(@column.span))
}

pub spec fn sum_is_negative(a: Patch, b: Patch) -> Bool {
  a.numerator() * b.denominator() + b.numerator() * a.denominator() < 0
}

// The exact `a - b`, multiplied by both denominators.
pub spec fn scaled_difference(a: Patch, b: Patch) -> Int {
  a.numerator() * b.denominator() - b.numerator() * a.denominator()
}

// This has to be exact, since two values that round to the same femtosecond needn't be a tie.
pub fn exceeds(a: Patch, b: Patch) -> Bool {
  claim result == (scaled_difference(a, b) > 0)

  // Whichever is larger when rounded is larger exactly, so only equal ones need the slow test.
  proof rounding_keeps_order(a, b)
  proof rounding_keeps_order(b, a)
  (a_up, b_up) = (a.value(), b.value())
  if a_up != b_up { return a_up > b_up }

  // The larger one was rounded up by less.
  (a_excess, b_excess) = (a.excess(), b.excess())
  (a_unit, b_unit) = (a.wide_denominator(), b.wide_denominator())
  proof excess_decides_order(a, a_excess, a_unit, b, b_excess, b_unit, a_up)
  wide.product_is_less(a_excess, b_unit, b_excess, a_unit)
}

// This has to be exact. If rounding hid a sum that's just below zero at the corners, the window
// could still be inverted between them.
pub fn adds_below_zero(a: Patch, b: Patch) -> Bool {
  claim result == sum_is_negative(a, b)

  // Rounding adds less than 1 to each, so only a sum of 0 or 1 needs the slow, exact test.
  (a_up, b_up) = (a.value(), b.value())
  proof rounded_sum_is_near(
    a.numerator(),
    a.denominator(),
    a_up,
    b.numerator(),
    b.denominator(),
    b_up,
  )
  rounded = i128(a_up) + b_up
  if rounded < 0 { return true }
  if rounded > 1 { return false }

  proof excess_decides_sign(
    a.numerator(),
    a.denominator(),
    a_up,
    b.numerator(),
    b.denominator(),
    b_up,
  )
  if rounded == 0 { return a.excess() != u128.zero or b.excess() != u128.zero }

  adds_above_one(a.excess(), a.wide_denominator(), b.excess(), b.wide_denominator())
}

// True if `a / a_unit + b / b_unit > 1`.
fn adds_above_one(a: U128, a_unit: U128, b: U128, b_unit: U128) -> Bool {
  proved require wide.value(b) <= wide.value(b_unit)

  claim result
    == (wide.value(a) * wide.value(b_unit) + wide.value(b) * wide.value(a_unit)
      > wide.value(a_unit) * wide.value(b_unit))

  wide.product_is_less(b_unit.checked_sub(b) else never, a_unit, a, b_unit)
}
