// Exact products of unsigned 128-bit numbers. `big` would do this too, but it's recursive, so a
// caller that reached it couldn't claim that it never panics.
import u128 { U128 }

must not panic

pub spec fn value(n: U128) -> Int { n.high * (1 << 64) + n.low }

// Returns `a * b + c + d`, which always fits.
pub fn mul_add(a: u64, b: u64, c: u64 = 0, d: u64 = 0) -> U128 {
  claim value(result) == a * b + c + d

  partial = u128.mul_wide(a, b).checked_add(U128 { low: c }) else never
  partial.checked_add(U128 { low: d }) else never
}

data U256 { high: U128, low: U128 }

// Long multiplication, with digits of 64 bits.
fn product(a: U128, b: U128) -> U256 {
  claim value(result.high) * (1 << 128) + value(result.low) == value(a) * value(b)

  low = mul_add(a.low, b.low)
  first_cross = mul_add(a.high, b.low, low.high)
  second_cross = mul_add(a.low, b.high, first_cross.low)
  U256 {
    high: mul_add(a.high, b.high, first_cross.high, second_cross.high),
    low: U128 { high: second_cross.low, low: low.low },
  }
}

// True if `a * b < c * d`.
pub fn product_is_less(a: U128, b: U128, c: U128, d: U128) -> Bool {
  claim result == (value(a) * value(b) < value(c) * value(d))

  (left, right) = (product(a, b), product(c, d))
  left.high.less(right.high) or (left.high == right.high and left.low.less(right.low))
}
