// The pin and the values that the tests share. The scripts in test/ copy this into their callers,
// which is why it isn't a .tests file.
import setuphold { Pin, PinTables, PinTiming, Range, Ranges, Slews, Table, Time }

pub const earliest = Time.units(Int.min_value())
pub const latest = Time.units(Int.max_value())

pub const d_pin = Pin { cell: "DFF_X1", name: "D" }

// Setup + hold is smallest at (0.5, 1.0), where it's 0.08.
pub const dff = PinTables {
  setup: Table {
    data_slews: [0.1, 0.3, 0.5],
    clock_slews: [0.2, 0.6, 1.0],
    values: [[0.10, 0.08, 0.06], [0.14, 0.20, 0.10], [0.16, 0.12, 0.08]],
  },
  hold: Table {
    data_slews: [0.1, 0.5],
    clock_slews: [0.2, 0.4, 0.8],
    values: [[0.02, 0.06, 0.03], [-0.02, 0.01, 0.00]],
  },
}

// A table with more rows than columns, and a negative entry.
pub const tall = Table {
  data_slews: [0.1, 0.5, 1.5],
  clock_slews: [0.2, 1.0],
  values: [[0.10, 0.02], [0.30, 0.14], [0.50, -0.40]],
}

pub const mid_slews = Slews { data: 0.2, clock: 0.4 }

// With `dff`, their worst window is 9.78 to 10.0675.
pub const usual = ranges_of((0.2, 0.4), (0.3, 0.8), (9.98, 10.02))

pub fn ranges_of(data: (Time, Time), clock: (Time, Time), edge: (Time, Time)) -> Ranges {
  Ranges {
    data_slew: Range { low: data.0, high: data.1 },
    clock_slew: Range { low: clock.0, high: clock.1 },
    edge: Range { low: edge.0, high: edge.1 },
  }
}

// A table that gives this value at any slews.
pub fn scalar(value: Time) -> Table {
  Table { data_slews: [0], clock_slews: [0], values: [[value]] }
}

pub fn timing_of(tables: PinTables) -> PinTiming { setuphold.load(d_pin, _ => tables) }

pub fn constant_timing(setup: Time, hold: Time) -> PinTiming {
  timing_of(PinTables { setup: scalar(setup), hold: scalar(hold) })
}
