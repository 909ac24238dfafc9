// Bilinear interpolation between four integers, with no overflow and only one rounding.
import u128 { U128 }
import ./axis_math { Distance, Position }
import ./wide

must not panic

// The four table entries around a query. "Top" is the low row, and "left" is the low column.
pub data Corners { top_left: Int, top_right: Int, bottom_left: Int, bottom_right: Int }

pub spec fn Corners.smallest(self) -> Int {
  min(min(@top_left, @top_right), min(@bottom_left, @bottom_right))
}

pub spec fn Corners.largest(self) -> Int {
  max(max(@top_left, @top_right), max(@bottom_left, @bottom_right))
}

// The exact bilinear value is this, divided by `row.span * column.span`.
pub spec fn Corners.weighted_sum(self, row: Position, column: Position) -> Int {
  weighted(
    weighted(@top_left, @top_right, column),
    weighted(@bottom_left, @bottom_right, column),
    row,
  )
}

// The exact linear value is this, divided by `at.span`.
pub spec fn weighted(low: Int, high: Int, at: Position) -> Int {
  low * (at.span - at.offset) + high * at.offset
}

// Returns the exact bilinear value, rounded up.
pub fn Corners.interpolate(self, row: Position, column: Position) -> Int {
  spec area = row.span * column.span

  claim (result - 1) * area < @weighted_sum(row, column) <= result * area
  claim @smallest() <= result <= @largest()

  top = blend(@top_left, @top_right, column)
  bottom = blend(@bottom_left, @bottom_right, column)

  // The whole parts and the fractions are weighed apart, since together they can need 192 bits.
  wholes = weigh(top.whole, bottom.whole, row)
  rests = weigh(top.rest, bottom.rest, row)
  fractions = ceil_div(rests, column.span)
  prove wholes * column.span + rests == @weighted_sum(row, column)
  proof sum_is_within_corners(self, row, column)
  proof ceiling_is_within(
    @weighted_sum(row, column),
    column.span,
    wholes + fractions,
    @smallest() * row.span,
    @largest() * row.span,
  )
  value = ceil_div(wholes + fractions, row.span)
  proof ceiling_is_within(wholes + fractions, row.span, value, @smallest(), @largest())
  proof ceilings_compose(
    @weighted_sum(row, column),
    column.span,
    wholes + fractions,
    row.span,
    value,
  )
  Int(value)
}

// Returns how far `interpolate` rounds up, multiplied by both spans. That fits in 128 bits,
// although the sum doesn't.
pub fn Corners.excess(self, row: Position, column: Position) -> U128 {
  claim wide.value(result)
    == @interpolate(row, column) * (row.span * column.span) - @weighted_sum(row, column)

  // These are `interpolate`'s steps. Sharing them in a helper slows an importer's proofs down.
  top = blend(@top_left, @top_right, column)
  bottom = blend(@bottom_left, @bottom_right, column)
  wholes = weigh(top.whole, bottom.whole, row)
  rests = weigh(top.rest, bottom.rest, row)
  fractions = ceil_div(rests, column.span)

  // The parts make up the sum, so `wholes + fractions` is within the corners, and can't overflow.
  prove wholes * column.span + rests == @weighted_sum(row, column)
  proof sum_is_within_corners(self, row, column)
  proof ceiling_is_within(
    @weighted_sum(row, column),
    column.span,
    wholes + fractions,
    @smallest() * row.span,
    @largest() * row.span,
  )

  // Each of its two divisions rounds up by less than its divisor.
  row_excess = ceil_excess(wholes + fractions, row.span)
  wide.mul_add(row_excess, u64(column.span), ceil_excess(rests, column.span))
}

// The number `whole + rest / span`, for some Position's span.
data MixedNumber { whole: Int, rest: Int }

// Interpolates linearly, with no rounding. `whole` is the nearest integer so that `rest`, which is
// then at most half of the span, fits in an Int.
fn blend(low: Int, high: Int, at: Position) -> MixedNumber {
  claim result.whole * at.span + result.rest == weighted(low, high, at)

  sum = weigh(low, high, at)
  whole = sum.div_round(at.span, :half_up) else never
  MixedNumber { whole: Int(whole), rest: Int(sum - whole * at.span) }
}

fn weigh(low: Int, high: Int, at: Position) -> i128 {
  claim result == weighted(low, high, at)
  claim min(low, high) * at.span <= result <= max(low, high) * at.span

  proof weighted_is_within(low, high, at, min(low, high), max(low, high))
  (at.span - at.offset) * low + at.offset * high
}

fn ceil_div(dividend: i128, divisor: i128) -> i128 {
  proved require divisor >= 1

  claim (result - 1) * divisor < dividend <= result * divisor

  dividend.div_round(divisor, :ceiling) else never
}

// Returns what `ceil_div` adds to the dividend, to make it a multiple of the divisor.
fn ceil_excess(dividend: i128, divisor: Distance) -> u64 {
  proved require divisor >= 1

  claim result == ceil_div(dividend, divisor) * divisor - dividend

  rest = dividend % divisor
  u64(if rest > 0 { divisor - rest } else { -rest })
}

proof fn weighted_is_within(low: Int, high: Int, at: Position, least: Int, most: Int) {
  require least <= low <= most, least <= high <= most

  claim least * at.span <= weighted(low, high, at) <= most * at.span
}

proof fn sum_is_within_corners(corners: Corners, row: Position, column: Position) {
  spec least = corners.smallest()
  spec most = corners.largest()

  claim least * row.span * column.span
    <= corners.weighted_sum(row, column)
    <= most * row.span * column.span

  // Each row's value is within the bounds.
  weighted_is_within(corners.top_left, corners.top_right, column, least, most)
  weighted_is_within(corners.bottom_left, corners.bottom_right, column, least, most)

  // So is any value between the two.
  top = weighted(corners.top_left, corners.top_right, column)
  bottom = weighted(corners.bottom_left, corners.bottom_right, column)
  weighted_is_within(top, bottom, row, least * column.span, most * column.span)
}

proof fn ceiling_is_within(dividend: Int, divisor: Int, ceiling: Int, least: Int, most: Int) {
  require divisor >= 1, (ceiling - 1) * divisor < dividend <= ceiling * divisor
  require least * divisor <= dividend <= most * divisor

  claim least <= ceiling <= most
}

// Dividing twice and rounding up each time is the same as dividing by the product once.
proof fn ceilings_compose(dividend: Int, first: Int, partial: Int, second: Int, ceiling: Int) {
  require first >= 1, (partial - 1) * first < dividend <= partial * first
  require second >= 1, (ceiling - 1) * second < partial <= ceiling * second

  claim (ceiling - 1) * (second * first) < dividend <= ceiling * (second * first)
}
