// One axis of a timing table, and where a slew falls on it.
import ./axis { Range, Time }

must not panic

// True if a Time can hold this many femtoseconds.
pub spec fn fits(femtoseconds: Int) -> Bool { Int.min_value() <= femtoseconds <= Int.max_value() }

pub spec fn is_in(time: Time, range: Range) -> Bool { range.low <= time <= range.high }

// A number of femtoseconds between two Times, which can be too large for an Int.
pub type Distance = i128 where 0 <= it <= 0xffff_ffff_ffff_ffff

// A place that's `offset / span` of the way from the point at index `low` to the one at `high`.
// At or beyond an end of the axis, both indexes are that end's.
pub data Position { low: Size, high: Size, offset: Distance, span: Distance } where offset < span

pub spec fn is_axis(points: [Time]) -> Bool {
  points.size > 0 and every i in 1..points.size { points[i - 1] < points[i] }
}

pub spec fn stops_increasing_at(points: [Time], index: Int) -> Bool {
  1 <= index < points.size
    and points[index - 1] >= points[index]
    and every i in 1..index { points[i - 1] < points[i] }
}

// Returns the index of the first point that isn't above the one before it.
pub fn first_out_of_order(points: [Time]) -> Size? {
  claim (result is none) == every i in 1..points.size { points[i - 1] < points[i] }
  claim if result is some(i) { stops_increasing_at(points, i) }

  for i in 1..points.size {
    if points[i - 1] >= points[i] { return i }
  }

  none
}

pub spec fn is_position_of(position: Position, points: [Time], slew: Time) -> Bool {
  Position { low, high, offset, span } = position
  last = points.size - 1
  if high > last or low > high { return false }
  if slew <= points[0] { return low == 0 and high == 0 and offset == 0 and span == 1 }
  if slew >= points[last] {
    return low == last and high == last and offset == 0 and span == 1
  }

  high == low + 1
    and points[low] <= slew < points[high]
    and offset == slew.units - points[low].units
    and span == points[high].units - points[low].units
}

pub fn locate(points: [Time], slew: Time) -> Position {
  proved require is_axis(points)

  claim is_position_of(result, points, slew)

  last = points.size - 1
  if slew <= points[0] { return at_end(0) }
  if slew >= points[last] { return at_end(last) }

  high = points.partition_point(point => point <= slew)
  low = high - 1
  Position {
    low,
    high,
    offset: i128(slew.units) - points[low].units,
    span: i128(points[high].units) - points[low].units,
  }
}

fn at_end(index: Size) -> Position { Position { low: index, high: index, offset: 0, span: 1 } }

// A table doesn't vary along an axis of one point, so nothing is beyond that.
spec fn is_beyond(points: [Time], slew: Time) -> Bool {
  points.size > 1 and (slew < points[0] or slew > points[points.size - 1])
}

pub spec fn reaches_beyond(points: [Time], range: Range) -> Bool {
  any slew: Time { is_in(slew, range) and is_beyond(points, slew) }
}

// True if any of the range is beyond an end of the axis.
pub fn clamps(points: [Time], range: Range) -> Bool {
  proved require is_axis(points), range.low <= range.high

  claim result == reaches_beyond(points, range)

  prove is_in(range.low, range) and is_in(range.high, range)
  points.size > 1 and (range.low < points[0] or range.high > points[points.size - 1])
}
