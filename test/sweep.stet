// Sweeps margins over pins whose two tables have long axes that cross, in an optimized build.
import setuphold { Pin, PinTables, Slews, Table, Time, Window }

data WrongWindow { window: Window }
data TooSlow { pairs_done: Int }

fn flat(rows: Size, columns: Size, value: Time) -> Table {
  Table {
    data_slews: List.filled_by(rows, i => Time(0.001) * i),
    clock_slews: List.filled_by(columns, i => Time(0.001) * i),
    values: List.filled(rows, List.filled(columns, value)),
  }
}

// Each table has a few thousand entries, and together they have 4,000,000 corners. This takes about
// a second, and trying every corner for each pair would take ten minutes.
fn expect_quick_sweep(rows: Size, columns: Size) {
  tables = PinTables { setup: flat(rows, columns, 0.1), hold: flat(columns, rows, 0.05) }
  deadline = Clock.monotonic() + 10s
  timing = setuphold.load(Pin { cell: "DFF_X2", name: "D" }, _ => tables)
  for pairs_done in 0..1000 {
    (hold, end): (Time, Time) = if pairs_done % 2 == 0 { (0.005, 10.055) } else { (-0.02, 10.03) }
    window = timing.with_margins(setup: 0.02, hold).window(Slews { data: 1, clock: 1 }, edge: 10)
    if window.start != 9.88 or window.end != end { fail WrongWindow { window } }
    if Clock.monotonic() > deadline { fail TooSlow { pairs_done } }
  }
}

fn main() {
  expect_quick_sweep(rows: 2000, columns: 1)
  expect_quick_sweep(rows: 1, columns: 2000)
  expect_quick_sweep(rows: 2000, columns: 3)
}
