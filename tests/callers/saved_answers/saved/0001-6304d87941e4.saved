// `stet accept` wrote this. Don't edit it (stet doc SCHEMAS).
stet 55
program src/main.stet

type ./src/main.Kept in json by std/format.Coded<std/jsonwalk.Format>
  sum -	e722cb6652a6c9845d86f2a965dc2b0d read
  step 1 0e70261f	-	b237446e498a57b1	new

copy from_deps/chip_setuphold/internal/axis.stet	Time
  pub type Time = Decimal(6)

copy from_deps/chip_setuphold/internal/axis.stet	Range
  pub data Range { low: Time, high: Time }

copy from_deps/chip_setuphold/internal/grid.stet	import
  import json { Json }
  import ./axis { Time }

copy from_deps/chip_setuphold/internal/grid.stet	Slews
  pub data Slews { data: Time, clock: Time }

copy from_deps/chip_setuphold/internal/grid.stet	Table
  pub data Table { data_slews: List<Time>, clock_slews: List<Time>, values: List<List<Time>> }

copy from_deps/chip_setuphold/internal/grid.stet	AxisName
  pub table AxisName | label: Str {
    data_slew        | "data slew"
    clock_slew       | "clock slew"
  }

copy from_deps/chip_setuphold/internal/grid.stet	Flaw
  pub type Flaw =
    | empty_axis(AxisName)
    | not_increasing(axis: AxisName, index: Size)
    | wrong_row_count(expected: Size, found: Size)
    | wrong_row_size(row: Size, expected: Size, found: Size)

copy from_deps/chip_setuphold/internal/grid.stet	Flaw is Json
  pub Flaw is Json

copy from_deps/chip_setuphold/internal/grid.stet	Flaw is Shown
  pub Flaw is Shown {
    fn text(self) -> Text {
      match self {
        :empty_axis(name) => "the {name.label} axis is empty"
        :not_increasing(name, index) =>
          "the {name.label} axis doesn't strictly increase at index {index}"
        :wrong_row_count(expected, found) => "it has {found.with_noun("row", "rows")} for {expected.with_noun("data slew", "data slews")}"
        :wrong_row_size(row, expected, found) => "row {row} has {found.with_noun("value", "values")} for {expected.with_noun("clock slew", "clock slews")}"
      }
    }
  }

copy from_deps/chip_setuphold/setuphold.stet	import
  import json { Json }
  import ./internal/axis
  import ./internal/grid

copy from_deps/chip_setuphold/setuphold.stet	Time
  pub type Time = axis.Time

copy from_deps/chip_setuphold/setuphold.stet	Range
  pub type Range = axis.Range

copy from_deps/chip_setuphold/setuphold.stet	Slews
  pub type Slews = grid.Slews

copy from_deps/chip_setuphold/setuphold.stet	Table
  pub type Table = grid.Table

copy from_deps/chip_setuphold/setuphold.stet	Flaw
  pub type Flaw = grid.Flaw

copy from_deps/chip_setuphold/setuphold.stet	Pin
  pub data Pin { cell: Text, name: Text }

copy from_deps/chip_setuphold/setuphold.stet	Pin is Json
  pub Pin is Json

copy from_deps/chip_setuphold/setuphold.stet	Pin is Shown
  pub Pin is Shown {
    fn text(self) -> Text { "{@cell}/{@name}" }
  }

copy from_deps/chip_setuphold/setuphold.stet	PinTables
  pub data PinTables { setup: Table, hold: Table }

copy from_deps/chip_setuphold/setuphold.stet	Problem
  pub type Problem =
    | no_tables
    | bad_setup_table(Flaw)
    | bad_hold_table(Flaw)
    | ends_before_start(Slews)

copy from_deps/chip_setuphold/setuphold.stet	Rejected
  pub data Rejected { pin: Pin, problem: Problem }

copy from_deps/chip_setuphold/setuphold.stet	Rejected is Json
  pub Rejected is Json

copy from_deps/chip_setuphold/setuphold.stet	Rejected is Shown
  pub Rejected is Shown {
    fn text(self) -> Text {
      match @problem {
        :no_tables => "pin {@pin} has no setup and hold tables"
        :bad_setup_table(flaw) => "pin {@pin} has a bad setup table: {flaw}"
        :bad_hold_table(flaw) => "pin {@pin} has a bad hold table: {flaw}"
        :ends_before_start(slews) => {
          place = "data slew {slews.data} ns and clock slew {slews.clock} ns"
          "pin {@pin} has a window that would end before it starts, at {place}"
        }
      }
    }
  }

copy from_deps/chip_setuphold/setuphold.stet	OutOfRange
  pub data OutOfRange { pin: Pin, edge: Time }

copy from_deps/chip_setuphold/setuphold.stet	OutOfRange is Json
  pub OutOfRange is Json

copy from_deps/chip_setuphold/setuphold.stet	OutOfRange is Shown
  pub OutOfRange is Shown {
    fn text(self) -> Text {
      "pin {@pin}'s window at {@edge} ns is beyond the range of a Time"
    }
  }

copy from_deps/chip_setuphold/setuphold.stet	Window
  pub data Window { start: Time, end: Time, setup: Time, hold: Time }

copy from_deps/chip_setuphold/setuphold.stet	Ranges
  pub data Ranges { data_slew: Range, clock_slew: Range, edge: Range }

copy from_deps/chip_setuphold/setuphold.stet	RangeName
  pub table RangeName | label: Str {
    data_slew         | "data slew"
    clock_slew        | "clock slew"
    edge              | "edge"
  }

copy from_deps/chip_setuphold/setuphold.stet	Reason
  pub type Reason = reversed_range(RangeName) | out_of_range

copy from_deps/chip_setuphold/setuphold.stet	Refused
  pub data Refused { pin: Pin, reason: Reason }

copy from_deps/chip_setuphold/setuphold.stet	Refused is Json
  pub Refused is Json

copy from_deps/chip_setuphold/setuphold.stet	Refused is Shown
  pub Refused is Shown {
    fn text(self) -> Text {
      match @reason {
        :reversed_range(name) => "pin {@pin}'s {name.label} range has its low end above its high end"
        :out_of_range => "pin {@pin}'s worst window or slack is beyond the range of a Time"
      }
    }
  }

copy from_deps/chip_setuphold/setuphold.stet	WorstWindow
  pub data WorstWindow {
    start: Time,
    end: Time,
    setup: Time,
    hold: Time,
    setup_slews: Slews,
    hold_slews: Slews,
    is_data_slew_clamped: Bool,
    is_clock_slew_clamped: Bool,
  }

copy from_deps/chip_setuphold/setuphold.stet	Violated
  pub type Violated = neither | setup | hold | both

copy from_deps/chip_setuphold/setuphold.stet	Check
  pub data Check { window: WorstWindow, setup_slack: Time, hold_slack: Time, violated: Violated }

copy from_deps/chip_setuphold/setuphold.stet	MarginProblem
  pub type MarginProblem = setup_out_of_range | hold_out_of_range | ends_before_start(Slews)

copy from_deps/chip_setuphold/setuphold.stet	MarginsRefused
  pub data MarginsRefused { pin: Pin, problem: MarginProblem }

copy from_deps/chip_setuphold/setuphold.stet	MarginsRefused is Json
  pub MarginsRefused is Json

copy from_deps/chip_setuphold/setuphold.stet	MarginsRefused is Shown
  pub MarginsRefused is Shown {
    fn text(self) -> Text {
      match @problem {
        :setup_out_of_range =>
          "pin {@pin}'s setup table would be beyond the range of a Time with its margin"
        :hold_out_of_range =>
          "pin {@pin}'s hold table would be beyond the range of a Time with its margin"
        :ends_before_start(slews) => {
          place = "data slew {slews.data} ns and clock slew {slews.clock} ns"
          "pin {@pin}'s margins would make its window end before it starts, at {place}"
        }
      }
    }
  }

copy src/main.stet	import
  import json { Json }
  import ../from_deps/chip_setuphold/setuphold { Check, MarginsRefused, OutOfRange, Pin, PinTables, Ranges, Refused, Rejected, Slews, Window }

copy src/main.stet	Kept
  data Kept {
    pin: Pin,
    tables: PinTables,
    slews: Slews,
    window: Window,
    ranges: Ranges,
    check: Check,
    rejected: Rejected,
    out_of_range: OutOfRange,
    refused: Refused,
    margins_refused: MarginsRefused,
  }

copy src/main.stet	Kept is Json
  Kept is Json { is_saved = true }
