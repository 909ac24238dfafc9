// Finds slews at which a pin's window would end before it starts.

part inversion_lemmas

import ./axis { Time }
import ./axis_math
import ./exact
import ./fraction_lemmas { scaled_sum }
import ./grid { Slews, Table }
import ./grid_math { comes_before, exact_value_at }
import ./polyline_lemmas
import ./section_lemmas

must not panic

// True if setup + hold is below zero at these slews, before any rounding.
pub spec fn is_inverted(setup: Table, hold: Table, slews: Slews) -> Bool {
  require grid_math.is_well_formed(setup), grid_math.is_well_formed(hold)

  scaled_sum(exact_value_at(setup, slews), exact_value_at(hold, slews)) < 0
}

pub spec fn is_never_inverted(setup: Table, hold: Table) -> Bool {
  require grid_math.is_well_formed(setup), grid_math.is_well_formed(hold)

  every slews: Slews { not is_inverted(setup, hold, slews) }
}

// True if the window is inverted at this corner, and at none with a smaller data slew, or with the
// same one and a smaller clock slew.
pub spec fn is_first_inverted(setup: Table, hold: Table, slews: Slews) -> Bool {
  require grid_math.is_well_formed(setup), grid_math.is_well_formed(hold)

  is_corner(setup, hold, slews)
    and is_inverted(setup, hold, slews)
    and is_sound_before(setup, hold, slews)
}

spec fn is_sound_before(setup: Table, hold: Table, slews: Slews) -> Bool {
  require grid_math.is_well_formed(setup), grid_math.is_well_formed(hold)

  every other: Slews {
    if is_corner(setup, hold, other) and comes_before(other, slews) {
      not is_inverted(setup, hold, other)
    }
  }
}

// True if each slew is a point on that axis of either table.
spec fn is_corner(setup: Table, hold: Table, slews: Slews) -> Bool {
  (setup.data_slews.has(slews.data) or hold.data_slews.has(slews.data))
    and (setup.clock_slews.has(slews.clock) or hold.clock_slews.has(slews.clock))
}

// The two tables' axes cut the plane into rectangles. In each, setup + hold is bilinear, and so is
// smallest at a corner. That makes the corners the only slews to try.
pub fn find(setup: Table, hold: Table) -> Slews? {
  proved require grid_math.is_well_formed(setup), grid_math.is_well_formed(hold)

  claim if result is some(slews) { is_first_inverted(setup, hold, slews) }
  claim if result is none { is_never_inverted(setup, hold) }

  data_slews = merged(setup.data_slews, hold.data_slews)
  clock_slews = merged(setup.clock_slews, hold.clock_slews)
  for row, data in data_slews {
    // No corner in an earlier row is inverted.
    invariant every x in data_slews[..row] {
      every y in clock_slews { not is_inverted(setup, hold, Slews { data: x, clock: y }) }
    }

    for column, clock in clock_slews {
      // Nor is an earlier one in this row.
      invariant every y in clock_slews[..column] {
        not is_inverted(setup, hold, Slews { data, clock: y })
      }

      slews = Slews { data, clock }
      if exact.adds_below_zero(grid_math.patch_at(setup, slews), grid_math.patch_at(hold, slews)) {
        proof earlier_corners_were_tried(setup, hold, data_slews, clock_slews, row, column)
        return slews
      }
    }
  }

  prove every slews: Slews { not is_inverted(setup, hold, slews) } by {
    corners_are_enough(setup, hold, data_slews, clock_slews, slews)
  }

  none
}

fn merged(a: [Time], b: [Time]) -> List<Time> {
  claim every point in a { result.has(point) }
  claim every point in b { result.has(point) }
  claim every point in result { a.has(point) or b.has(point) }
  claim result.is_sorted()

  var points = a + b
  points.sort()
  points.dedup()
  points
}
