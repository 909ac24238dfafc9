// Prints the windows of a small cell library's pins, around a clock edge at 10 ns.
import setuphold { Pin, PinTables, Rejected, Slews, Table, Time }

// A row for each data slew, and a column for each clock slew, all in nanoseconds.
fn two_by_two(take values: List<List<Time>>) -> Table {
  Table { data_slews: [0.1, 0.5], clock_slews: [0.2, 1.0], values }
}

fn cell_library() -> Map<Pin, PinTables> {
  var library = Map<Pin, PinTables>()
  library[Pin { cell: "DFF_X1", name: "D" }] = PinTables {
    setup: two_by_two([[0.10, 0.02], [0.30, 0.14]]),
    hold: two_by_two([[0.04, 0.08], [-0.02, 0.02]]),
  }

  // A pulsed flip-flop has a negative setup, so its window comes after the edge.
  library[Pin { cell: "PULSED_X1", name: "D" }] = PinTables {
    setup: two_by_two([[-0.04, -0.08], [-0.02, -0.06]]),
    hold: two_by_two([[0.12, 0.20], [0.08, 0.16]]),
  }

  // This pin's setup + hold is negative in one corner.
  library[Pin { cell: "BROKEN_X1", name: "D" }] = PinTables {
    setup: two_by_two([[0.10, 0.02], [0.30, 0.14]]),
    hold: two_by_two([[0.04, 0.08], [-0.02, -0.15]]),
  }

  library
}

fn main() {
  library = cell_library()
  for pin in library.keys() {
    timing = setuphold.load(pin, wanted => library.get(wanted)) catch Rejected(rejected) {
      Console.print("rejected: {rejected}")
      continue
    }

    // The second query is beyond both axes.
    for slews in [Slews { data: 0.2, clock: 0.4 }, Slews { data: 3, clock: 0 }] {
      window = timing.window(slews, edge: 10)
      Console.print("{pin} at {slews.data}, {slews.clock}: {window.start} to {window.end} ns")
    }
  }
}
