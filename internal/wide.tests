import big

const largest_digit: u64 = 0xffff_ffff_ffff_ffff

fn big_product(a: U128, b: U128) -> big.Nat {
  big.Nat.from_limbs([a.low, a.high]).mul(big.Nat.from_limbs([b.low, b.high]))
}

fn expect_product(a: U128, b: U128) {
  U256 { high, low } = product(a, b)
  expect big.Nat.from_limbs([low.low, low.high, high.low, high.high]) == big_product(a, b)
}

test "a product agrees with big's" (a: U128, b: U128) { expect_product(a, b) }

test "every carry is kept" {
  a = U128 { high: each(0, 1, largest_digit), low: each(0, 1, largest_digit) }
  b = U128 { high: each(0, 1, largest_digit), low: each(0, 1, largest_digit) }
  expect_product(a, b)
}

test "products are compared as big compares them" (a: U128, b: U128, c: U128, d: U128) {
  expect product_is_less(a, b, c, d) == (big_product(a, b).compare(big_product(c, d)) < 0)
  expect not product_is_less(a, b, b, a)
}

test "the largest products are told apart by their last bit" {
  // (n - 1) * (n + 1) is n * n - 1.
  n = U128 { high: largest_digit, low: largest_digit - 1 }
  below = U128 { ..n, low: largest_digit - 2 }
  expect product_is_less(below, u128.max_value, n, n)
  expect not product_is_less(n, n, below, u128.max_value)
}
