import big

fn at(offset: axis_math.Distance, span: axis_math.Distance) -> Position {
  Position { low: 0, high: 1, offset, span }
}

test "each corner is weighted by how near it is" {
  corners = Corners { top_left: 100, top_right: 20, bottom_left: 300, bottom_right: 140 }
  expect corners.interpolate(at(0, 4), at(0, 4)) == 100
  expect corners.interpolate(at(0, 4), at(1, 4)) == 80
  expect corners.interpolate(at(1, 4), at(0, 4)) == 150
  expect corners.interpolate(at(1, 4), at(1, 4)) == 125
}

test "a value is rounded up, whatever its sign" {
  corners = Corners { top_left: 0, top_right: 10, bottom_left: -10, bottom_right: 0 }
  expect corners.interpolate(at(0, 1), at(1, 3)) == 4
  expect corners.interpolate(at(1, 3), at(0, 1)) == -3
}

test "a value is rounded once, and not along each axis" {
  corners = Corners { top_left: 0, top_right: 10, bottom_left: 0, bottom_right: 20 }
  expect corners.interpolate(at(1, 2), at(1, 3)) == 5
}

fn product(value: Int, height: i128, width: i128) -> big.Integer {
  big.Integer.from_i128(height).mul(big.Integer.from_i128(width)).mul_int(value)
}

test "it agrees with the textbook formula" (corners: Corners, row: Position, column: Position) {
  (above, below) = (row.offset, row.span - row.offset)
  (left, right) = (column.offset, column.span - column.offset)
  sum = product(corners.top_left, below, right)
    .add(product(corners.top_right, below, left))
    .add(product(corners.bottom_left, above, right))
    .add(product(corners.bottom_right, above, left))

  expected = try sum.div_rounded(product(1, row.span, column.span), :ceiling)
  value = corners.interpolate(row, column)
  expect value == expected.to_int()

  excess = corners.excess(row, column)
  expect big.Nat.from_limbs([excess.low, excess.high]).to_integer()
    == product(value, row.span, column.span).sub(sum)
}
