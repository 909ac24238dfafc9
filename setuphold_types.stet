// What the five calls take and return.
//
// A caller's saved data knows each public type by the module that declares it. So a type can move
// between this module's parts, but not to another module, and the aliases can't be reworded.

part of setuphold

// A time in nanoseconds, exact to the femtosecond.
pub type Time = axis.Time
pub type Range = axis.Range
pub type Slews = grid.Slews
pub type Table = grid.Table
pub type Flaw = grid.Flaw
pub type AxisName = grid.AxisName

// A pin of a library cell, such as D of DFF_X1.
pub data Pin { cell: Text, name: Text }

// A type that's Shown needs this line, or a caller couldn't put it in JSON.
pub Pin is Json

pub Pin is Shown {
  fn text(self) -> Text { "{@cell}/{@name}" }
}

// The two tables needn't have the same axes.
pub data PinTables { setup: Table, hold: Table }

// The data has to be stable from `start` to `end`. Neither has to be on its usual side of the edge,
// since `setup` and `hold` can be negative.
pub data Window { start: Time, end: Time, setup: Time, hold: Time }

// What a worst window covers. `edge` is when the clock's edge may arrive.
pub data Ranges { data_slew: Range, clock_slew: Range, edge: Range }

// `setup` and `hold` are each the largest in the ranges, so they may come from different slews. A
// slew is clamped if any of its range is beyond that axis of either table.
pub data WorstWindow {
  start: Time,
  end: Time,
  setup: Time,
  hold: Time,
  setup_slews: Slews,
  hold_slews: Slews,
  is_data_slew_clamped: Bool,
  is_clock_slew_clamped: Bool,
}

// Which of setup and hold has a negative slack. A slack of zero passes.
pub type Violated = neither | setup | hold | both

// A slack is how much time the data has to spare, on that side of the window.
pub data Check { window: WorstWindow, setup_slack: Time, hold_slack: Time, violated: Violated }
