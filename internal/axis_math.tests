import /tests/samples { earliest, latest }

const slews: List<Time> = [0.01, 0.5, 1.5]

test "a slew inside the axis falls between its two neighbors" {
  expect locate(slews, 0.75) == Position { low: 1, high: 2, offset: 250_000, span: 1_000_000 }
  expect locate(slews, 0.5) == Position { low: 1, high: 2, offset: 0, span: 1_000_000 }
  expect locate(slews, 0.499999) == Position { low: 0, high: 1, offset: 489_999, span: 490_000 }
}

test "a slew at or beyond an end is at that end" {
  expect locate(slews, each(-1, 0, 0.01)) == Position { low: 0, high: 0, offset: 0, span: 1 }
  expect locate(slews, each(1.5, 99)) == Position { low: 2, high: 2, offset: 0, span: 1 }
}

test "an axis of one point has only that position" (slew: Time) {
  expect locate([0.5], slew) == Position { low: 0, high: 0, offset: 0, span: 1 }
}

test "an axis can span every Time" {
  position = locate([earliest, latest], 0)
  expect position.offset == 0x8000_0000_0000_0000 and position.span == 0xffff_ffff_ffff_ffff
}

test "a point that repeats or falls is out of order" {
  expect first_out_of_order(slews) is none
  expect first_out_of_order([0.1, 0.1]) == 1
  expect first_out_of_order([0.1, 0.3, 0.2, 0.1]) == 2
}

test "a range is clamped if any of it is beyond an end, and an end isn't beyond itself" {
  expect not clamps(slews, Range { low: 0.01, high: 1.5 })
  expect clamps(slews, Range { low: 0.009999, high: each(0.009999, 1.5) })
  expect clamps(slews, Range { low: each(0.01, 1.500001), high: 1.500001 })
  expect not clamps([0.5], Range { low: 0, high: 1 })
}
