// Types that setuphold.stet offers to callers. grid_math.stet works on them.
// axis.stet says why this is a pub module, and why the types can't move.

pub module

import json { Json }
import ./axis { Time }

// The transition times of the data and clock signals.
pub data Slews { data: Time, clock: Time }

// `values` has a row for each data slew, and each row has an entry for each clock slew.
pub data Table { data_slews: List<Time>, clock_slews: List<Time>, values: List<List<Time>> }

pub table AxisName | label: Str {
  data_slew        | "data slew"
  clock_slew       | "clock slew"
}

// What's wrong with a table's axes or shape. Indexes count from 0.
pub type Flaw =
  | empty_axis(AxisName)
  | not_increasing(axis: AxisName, index: Size)
  | wrong_row_count(expected: Size, found: Size)
  | wrong_row_size(row: Size, expected: Size, found: Size)

pub Flaw is Json

pub Flaw is Shown {
  fn text(self) -> Text {
    match self {
      :empty_axis(name) => "the {name.label} axis is empty"
      :not_increasing(name, index) =>
        "the {name.label} axis doesn't strictly increase at index {index}"
      :wrong_row_count(expected, found) => "it has {found.with_noun("row", "rows")} for {expected.with_noun("data slew", "data slews")}"
      :wrong_row_size(row, expected, found) => "row {row} has {found.with_noun("value", "values")} for {expected.with_noun("clock slew", "clock slews")}"
    }
  }
}
