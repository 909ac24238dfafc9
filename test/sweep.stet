// Sweeps margins over a pin whose two tables have long axes that cross, in an optimized build.
import setuphold { Pin, PinTables, Slews, Table, Time, Window }

data WrongWindow { window: Window }
data TooSlow { pairs_done: Int }

// Each table has 2,000 entries, and together they have 4,000,000 corners.
fn crossed_tables() -> PinTables {
  slews = List.filled_by(2000, i => Time(0.001) * i)
  PinTables {
    setup: Table { data_slews: slews, clock_slews: [0], values: slews.map(_ => [Time(0.1)]) },
    hold: Table { data_slews: [0], clock_slews: slews, values: [slews.map(_ => Time(0.05))] },
  }
}

// This takes about a second. Trying every corner for each pair would take ten minutes.
fn main() {
  deadline = Clock.monotonic() + 10s
  timing = setuphold.load(Pin { cell: "DFF_X2", name: "D" }, _ => crossed_tables())
  for pairs_done in 0..1000 {
    (hold, end): (Time, Time) = if pairs_done % 2 == 0 { (0.005, 10.055) } else { (-0.02, 10.03) }
    window = timing.with_margins(setup: 0.02, hold).window(Slews { data: 1, clock: 1 }, edge: 10)
    if window.start != 9.88 or window.end != end { fail WrongWindow { window } }
    if Clock.monotonic() > deadline { fail TooSlow { pairs_done } }
  }
}
