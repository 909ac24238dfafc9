// Adds a margin to every entry of a table.

part shift_lemmas

import ./axis { Time }
import ./axis_math { Position, fits }
import ./bilinear { Corners }
import ./grid { Slews, Table }
import ./grid_math
import ./inversion

must not panic

// True if a Time can hold every entry plus `amount`.
pub spec fn can_shift(table: Table, amount: Time) -> Bool {
  every row in table.values { can_shift_row(row, amount) }
}

spec fn can_shift_row(row: [Time], amount: Time) -> Bool {
  every entry in row { fits(entry.units + amount.units) }
}

// True if `after` has the same axes as `before`, and each of its entries is larger by `amount`.
pub spec fn is_shifted(before: Table, amount: Time, after: Table) -> Bool {
  after.data_slews == before.data_slews
    and after.clock_slews == before.clock_slews
    and after.values.size == before.values.size
    and every i in 0..before.values.size {
      is_shifted_row(before.values[i], amount, after.values[i])
    }
}

spec fn is_shifted_row(before: [Time], amount: Time, after: [Time]) -> Bool {
  after.size == before.size
    and every j in 0..before.size { after[j].units == before[j].units + amount.units }
}

// Adds `amount` to every entry. Returns none if a Time can't hold one of the sums.
pub fn shifted(table: Table, amount: Time) -> Table? {
  proved require grid_math.is_well_formed(table)

  claim (result is not none) == can_shift(table, amount)
  claim if result is some(after) {
    is_shifted(table, amount, after) and grid_math.is_well_formed(after)
  }

  var values = List<List<Time>>()
  for row in table.values { values.push(try shifted_row(row, amount)) }
  Table { data_slews: table.data_slews, clock_slews: table.clock_slews, values }
}

fn shifted_row(row: [Time], amount: Time) -> List<Time>? {
  claim (result is not none) == can_shift_row(row, amount)
  claim if result is some(after) { is_shifted_row(row, amount, after) }

  var sums = List<Time>()
  for entry in row { sums.push(try entry.checked_add(amount)) }
  sums
}
