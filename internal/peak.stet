// Finds the slews, within two ranges, at which a table's exact value is largest.

part peak_lemmas

import ./axis { Range, Time }
import ./axis_math { is_in }
import ./exact
import ./fraction_lemmas { Fraction, scaled_difference }
import ./grid { Slews, Table }
import ./grid_math { comes_before, exact_value_at }
import ./polyline_lemmas
import ./section_lemmas
import ./shift

must not panic

// True if these slews are in the ranges, and no others there beat them.
pub spec fn is_peak(table: Table, data_range: Range, clock_range: Range, slews: Slews) -> Bool {
  require grid_math.is_well_formed(table)

  is_in(slews.data, data_range) and is_in(slews.clock, clock_range) and every other: Slews {
    if is_in(other.data, data_range) and is_in(other.clock, clock_range) {
      not beats(table, other, slews)
    }
  }
}

// True if the exact value is larger at `a` than at `b`, or it's the same and `a` comes first.
spec fn beats(table: Table, a: Slews, b: Slews) -> Bool {
  require grid_math.is_well_formed(table)

  lead = scaled_difference(exact_value_at(table, a), exact_value_at(table, b))
  lead > 0 or (lead == 0 and comes_before(a, b))
}

spec fn is_cut(slew: Time, points: [Time], range: Range) -> Bool {
  is_in(slew, range) and (slew == range.low or slew == range.high or points.has(slew))
}

// The table's axes cut the ranges into rectangles. In each, the value is bilinear, and so is
// largest at a corner. That makes the corners the only slews to try.
pub fn find(table: Table, data_range: Range, clock_range: Range) -> Slews {
  proved require grid_math.is_well_formed(table)
  proved require data_range.low <= data_range.high, clock_range.low <= clock_range.high

  claim is_peak(table, data_range, clock_range, result)

  data_slews = cuts(table.data_slews, data_range)
  clock_slews = cuts(table.clock_slews, clock_range)
  var best = Slews { data: data_range.low, clock: clock_range.low }
  var best_patch = grid_math.patch_at(table, best)
  for row, data in data_slews {
    // The best is a corner that's been tried, and its patch is kept beside it.
    invariant best_patch == grid_math.patch_at(table, best)
    invariant is_in(best.data, data_range) and is_in(best.clock, clock_range)
    invariant (row == 0 and best == Slews { data: data_range.low, clock: clock_range.low })
      or (row > 0 and best.data <= data_slews[row - 1])

    // No corner in an earlier row beats the best.
    invariant every x in data_slews[..row] {
      every y in clock_slews { not beats(table, Slews { data: x, clock: y }, best) }
    }

    for column, clock in clock_slews {
      invariant best_patch == grid_math.patch_at(table, best)
      invariant is_in(best.data, data_range) and is_in(best.clock, clock_range)
      invariant best.data < data
        or (best.data == data and best.clock <= clock_slews[max(column - 1, 0)])
      invariant every x in data_slews[..row] {
        every y in clock_slews { not beats(table, Slews { data: x, clock: y }, best) }
      }

      // Nor does an earlier one in this row.
      invariant every y in clock_slews[..column] {
        not beats(table, Slews { data, clock: y }, best)
      }

      // The corners come in order, so a tie stays with the smaller slews.
      slews = Slews { data, clock }
      patch = grid_math.patch_at(table, slews)
      if exact.exceeds(patch, best_patch) {
        proof winner_takes_over(table, slews, best)
        best = slews
        best_patch = patch
      }
    }
  }

  proof corners_are_enough(table, data_range, clock_range, data_slews, clock_slews, best)
  best
}

// Returns the range's ends and the axis's points between them, in order. It doesn't scan the axis,
// since a query's time mustn't grow with the entries that it doesn't cover.
fn cuts(points: [Time], range: Range) -> List<Time> {
  proved require axis_math.is_axis(points), range.low <= range.high

  claim axis_math.is_axis(result) and result[0] == range.low
  claim every slew in result { is_in(slew, range) }
  claim every slew: Time {
    if is_cut(slew, points, range) { result.has(slew) }
  }

  if range.low == range.high { return [range.low] }

  first = points.partition_point(point => point <= range.low)
  end = points.partition_point(point => point < range.high)
  [range.low] + points[first..end] + [range.high]
}
