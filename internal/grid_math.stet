// Checks and interpolates a table of times by data slew and clock slew.
import ./axis { Time }
import ./axis_math
import ./bilinear { Corners }
import ./exact { Patch }
import ./fraction_lemmas { Fraction }
import ./grid { AxisName, Flaw, Slews, Table }

must not panic

pub spec fn comes_before(a: Slews, b: Slews) -> Bool {
  a.data < b.data or (a.data == b.data and a.clock < b.clock)
}

pub spec fn is_well_formed(table: Table) -> Bool {
  axis_math.is_axis(table.data_slews)
    and axis_math.is_axis(table.clock_slews)
    and table.values.size == table.data_slews.size
    and every row in table.values { row.size == table.clock_slews.size }
}

// True if the table really has this flaw, and none that comes before it. The order is the data slew
// axis, the clock slew axis, the number of rows, and then each row.
pub spec fn is_first_flaw(flaw: Flaw, table: Table) -> Bool {
  Table { data_slews, clock_slews, values } = table
  has_axes = axis_math.is_axis(data_slews) and axis_math.is_axis(clock_slews)
  match flaw {
    :empty_axis(:data_slew) => data_slews.size == 0
    :not_increasing(:data_slew, index) => axis_math.stops_increasing_at(data_slews, index)
    :empty_axis(:clock_slew) => axis_math.is_axis(data_slews) and clock_slews.size == 0
    :not_increasing(:clock_slew, index) =>
      axis_math.is_axis(data_slews) and axis_math.stops_increasing_at(clock_slews, index)
    :wrong_row_count(expected, found) =>
      has_axes and expected == data_slews.size and found == values.size and found != expected
    :wrong_row_size(row, expected, found) => has_axes
      and row < values.size == data_slews.size
      and expected == clock_slews.size
      and found == values[row].size
      and found != expected
      and every i in 0..row { values[i].size == expected }
  }
}

pub fn first_flaw(table: Table) -> Flaw? {
  claim (result is none) == is_well_formed(table)
  claim if result is some(flaw) { is_first_flaw(flaw, table) }

  if axis_flaw(:data_slew, table.data_slews) is some(flaw) { return flaw }
  if axis_flaw(:clock_slew, table.clock_slews) is some(flaw) { return flaw }
  if table.values.size != table.data_slews.size {
    return :wrong_row_count(expected: table.data_slews.size, found: table.values.size)
  }

  row = try table.values.find_where(values => values.size != table.clock_slews.size)
  :wrong_row_size(row, expected: table.clock_slews.size, found: table.values[row].size)
}

fn axis_flaw(name: AxisName, points: [Time]) -> Flaw? {
  if points.is_empty() { return :empty_axis(name) }
  :not_increasing(name, try axis_math.first_out_of_order(points))
}

pub fn patch_at(table: Table, slews: Slews) -> Patch {
  proved require is_well_formed(table)

  claim axis_math.is_position_of(result.row, table.data_slews, slews.data)
  claim axis_math.is_position_of(result.column, table.clock_slews, slews.clock)

  row = axis_math.locate(table.data_slews, slews.data)
  column = axis_math.locate(table.clock_slews, slews.clock)
  corners = Corners {
    top_left: table.values[row.low][column.low].units,
    top_right: table.values[row.low][column.high].units,
    bottom_left: table.values[row.high][column.low].units,
    bottom_right: table.values[row.high][column.high].units,
  }

  Patch { corners, row, column }
}

pub inline spec fn exact_value_at(table: Table, slews: Slews) -> Fraction {
  require is_well_formed(table)

  patch_at(table, slews).fraction()
}

// Interpolates bilinearly, and rounds up to a whole femtosecond. A larger setup or hold widens the
// window, so rounding never hides a violation.
pub fn value_at(table: Table, slews: Slews) -> Time {
  proved require is_well_formed(table)

  // This never copies the table, which would make it slow without changing its answer.
  claim never allocates

  Time.units(patch_at(table, slews).value())
}
