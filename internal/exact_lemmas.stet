// Why rounded values and excesses decide how exact values compare.

part of exact

// `a_up` and `b_up` are the fractions `a / a_unit` and `b / b_unit`, rounded up.
pub proof fn rounded_sum_is_near(a: Int, a_unit: Int, a_up: Int, b: Int, b_unit: Int, b_up: Int) {
  require a_unit >= 1, (a_up - 1) * a_unit < a <= a_up * a_unit
  require b_unit >= 1, (b_up - 1) * b_unit < b <= b_up * b_unit

  claim if a_up + b_up < 0 { a * b_unit + b * a_unit < 0 }
  claim if a_up + b_up > 1 { a * b_unit + b * a_unit >= 0 }
}

// The exact sum is negative if rounding added more than the rounded sum.
proof fn excess_decides_sign(a: Int, a_unit: Int, a_up: Int, b: Int, b_unit: Int, b_up: Int) {
  require a_unit >= 1, a <= a_up * a_unit
  require b_unit >= 1, b <= b_up * b_unit

  spec a_excess = a_up * a_unit - a
  spec b_excess = b_up * b_unit - b
  spec is_negative = a * b_unit + b * a_unit < 0

  claim if a_up + b_up == 0 { is_negative == (a_excess > 0 or b_excess > 0) }
  claim if a_up + b_up == 1 {
    is_negative == (a_excess * b_unit + b_excess * a_unit > a_unit * b_unit)
  }
}

pub proof fn rounding_keeps_order(a: Patch, b: Patch) {
  claim if a.value() > b.value() { scaled_difference(a, b) > 0 }

  ceilings_keep_order(
    a.numerator(),
    a.denominator(),
    a.value(),
    b.numerator(),
    b.denominator(),
    b.value(),
  )
}

// `a_up` and `b_up` are the fractions `a / a_unit` and `b / b_unit`, rounded up.
proof fn ceilings_keep_order(a: Int, a_unit: Int, a_up: Int, b: Int, b_unit: Int, b_up: Int) {
  require a_unit >= 1, (a_up - 1) * a_unit < a
  require b_unit >= 1, b <= b_up * b_unit

  claim if a_up > b_up { a * b_unit - b * a_unit > 0 }
}

// Of two fractions that are both rounded to `up`, the larger had less added to it.
proof fn excess_decides_order(
  a: Patch,
  a_excess: U128,
  a_unit: U128,
  b: Patch,
  b_excess: U128,
  b_unit: U128,
  up: Int,
) {
  require wide.value(a_unit) == a.denominator(), wide.value(b_unit) == b.denominator()
  require wide.value(a_excess) == up * a.denominator() - a.numerator()
  require wide.value(b_excess) == up * b.denominator() - b.numerator()

  claim scaled_difference(a, b)
    == wide.value(b_excess) * wide.value(a_unit) - wide.value(a_excess) * wide.value(b_unit)
}
