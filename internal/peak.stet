// Finds the slews, within two ranges, at which a table's exact value is largest.

import ./axis { Range, Time }
import ./grid { Patch, Slews, Table }

must not panic

// The table's axes cut the ranges into rectangles. In each, the value is bilinear, and so is
// largest at a corner. That makes the corners the only slews to try.
pub fn find(table: Table, data_range: Range, clock_range: Range) -> Slews {
  proved require grid.is_well_formed(table)
  proved require data_range.low <= data_range.high, clock_range.low <= clock_range.high

  data_slews = cuts(table.data_slews, data_range)
  clock_slews = cuts(table.clock_slews, clock_range)
  var best = Slews { data: data_range.low, clock: clock_range.low }
  var best_patch = grid.patch_at(table, best)
  for data in data_slews {
    for clock in clock_slews {
      // The corners come in order, so a tie stays with the smaller slews.
      slews = Slews { data, clock }
      patch = grid.patch_at(table, slews)
      if exceeds(patch, best_patch) {
        best = slews
        best_patch = patch
      }
    }
  }

  best
}

// Returns the range's ends and the axis's points between them, in order. It doesn't scan the axis,
// since a query's time mustn't grow with the entries that it doesn't cover.
fn cuts(points: [Time], range: Range) -> List<Time> {
  proved require axis.is_axis(points), range.low <= range.high

  if range.low == range.high { return [range.low] }

  first = points.partition_point(point => point <= range.low)
  end = points.partition_point(point => point < range.high)
  [range.low] + points[first..end] + [range.high]
}

// This has to be exact, since two values that round to the same femtosecond needn't be a tie.
fn exceeds(a: Patch, b: Patch) -> Bool {
  (a_up, b_up) = (a.value(), b.value())
  if a_up != b_up { return a_up > b_up }
  a.big_numerator().mul(b.big_denominator()).compare(b.big_numerator().mul(a.big_denominator())) > 0
}
