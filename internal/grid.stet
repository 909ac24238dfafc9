// A table of times by data slew and clock slew.
import ./axis { Position, Time }
import ./bilinear { Corners }

must not panic

// The transition times of the data and clock signals.
pub data Slews { data: Time, clock: Time }

// `values` has a row for each data slew, and each row has an entry for each clock slew.
pub data Table { data_slews: List<Time>, clock_slews: List<Time>, values: List<List<Time>> }

pub table AxisName | label: Str {
  data_slew        | "data slew"
  clock_slew       | "clock slew"
}

// What's wrong with a table's axes or shape. Indexes count from 0.
pub type Flaw =
  | empty_axis(AxisName)
  | not_increasing(axis: AxisName, index: Size)
  | wrong_row_count(expected: Size, found: Size)
  | wrong_row_size(row: Size, expected: Size, found: Size)

pub Flaw is Shown {
  fn text(self) -> Text {
    match self {
      :empty_axis(name) => "the {name.label} axis is empty"
      :not_increasing(name, index) =>
        "the {name.label} axis doesn't strictly increase at index {index}"
      :wrong_row_count(expected, found) => "it has {found.with_noun("row", "rows")} for {expected.with_noun("data slew", "data slews")}"
      :wrong_row_size(row, expected, found) => "row {row} has {found.with_noun("value", "values")} for {expected.with_noun("clock slew", "clock slews")}"
    }
  }
}

pub spec fn Table.is_well_formed(self) -> Bool {
  axis.is_axis(@data_slews)
    and axis.is_axis(@clock_slews)
    and @values.size == @data_slews.size
    and every row in @values { row.size == @clock_slews.size }
}

pub fn Table.first_flaw(self) -> Flaw? {
  claim (result is none) == @is_well_formed()

  if axis_flaw(:data_slew, @data_slews) is some(flaw) { return flaw }
  if axis_flaw(:clock_slew, @clock_slews) is some(flaw) { return flaw }
  if @values.size != @data_slews.size {
    return :wrong_row_count(expected: @data_slews.size, found: @values.size)
  }

  row = try @values.find_where(values => values.size != @clock_slews.size)
  :wrong_row_size(row, expected: @clock_slews.size, found: @values[row].size)
}

fn axis_flaw(name: AxisName, points: [Time]) -> Flaw? {
  if points.is_empty() { return :empty_axis(name) }
  :not_increasing(name, try axis.first_out_of_order(points))
}

// The four entries around a query, in femtoseconds, and where the query falls among them.
pub data Patch { corners: Corners, row: Position, column: Position }

pub fn Table.patch_at(self, slews: Slews) -> Patch {
  proved require @is_well_formed()

  claim axis.is_position_of(result.row, @data_slews, slews.data)
  claim axis.is_position_of(result.column, @clock_slews, slews.clock)

  row = axis.locate(@data_slews, slews.data)
  column = axis.locate(@clock_slews, slews.clock)
  corners = Corners {
    top_left: @values[row.low][column.low].units,
    top_right: @values[row.low][column.high].units,
    bottom_left: @values[row.high][column.low].units,
    bottom_right: @values[row.high][column.high].units,
  }

  Patch { corners, row, column }
}

// Interpolates bilinearly, and rounds up to a whole femtosecond. A larger setup or hold widens the
// window, so rounding never hides a violation.
pub fn Table.value_at(self, slews: Slews) -> Time {
  proved require @is_well_formed()

  Patch { corners, row, column } = @patch_at(slews)
  Time.units(corners.interpolate(row, column))
}
