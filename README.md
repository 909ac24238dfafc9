# setuphold

A Stet package that computes the window around a clock edge in which a flip-flop's data must be stable. You supply a lookup for a pin's setup and hold tables, each indexed by data slew and clock slew. The package interpolates both bilinearly, clamps a slew that's beyond an axis to that axis's end, and returns the window from edge − setup to edge + hold. Given ranges of slew and clock arrival, it also finds the worst window, and checks your data against it. You can add setup and hold margins to a pin without loading it again.

Add it to your program with `stet add PATH/TO/THIS/FOLDER chip/setuphold`. Your first `stet prove` or `stet release` proves some of the package's claims again, which takes about 25 seconds.

```stet
import chip/setuphold { Pin, PinTables, Range, Ranges, Slews, Table }

fn main() {
  pin = Pin { cell: "DFF_X1", name: "D" }
  var library = Map<Pin, PinTables>()
  library[pin] = PinTables {
    // There's a row for each data slew, and a column for each clock slew.
    setup: Table {
      data_slews: [0.1, 0.5],
      clock_slews: [0.2, 1.0],
      values: [[0.10, 0.02], [0.30, 0.14]],
    },
    hold: Table { data_slews: [0.1, 0.5], clock_slews: [0.2], values: [[0.05], [-0.01]] },
  }

  timing = setuphold.load(pin, wanted => library.get(wanted))
  window = timing.window(Slews { data: 0.2, clock: 0.4 }, edge: 10)
  Console.print("{window.start} to {window.end} ns")  // 9.875000 to 10.035000 ns

  ranges = Ranges {
    data_slew: Range { low: 0.2, high: 0.4 },
    clock_slew: Range { low: 0.3, high: 0.8 },
    edge: Range { low: 9.98, high: 10.02 },
  }

  check = timing.check(ranges, settles: 9.8, next_change: 10.1)
  Console.print("{check.window.start} to {check.window.end} ns")  // 9.747500 to 10.055000 ns
  Console.print("slacks {check.setup_slack}, {check.hold_slack}")  // slacks -0.052500, 0.045000
  Console.print("violated: {check.violated.name}")  // violated: setup

  // This is a new pin, and `timing` stays as it was.
  aged = timing.with_margins(setup: 0.02, hold: -0.005)
  moved = aged.window(Slews { data: 0.2, clock: 0.4 }, edge: 10)
  Console.print("{moved.start} to {moved.end} ns")  // 9.855000 to 10.030000 ns
}
```

demo/main.stet is a longer example, with a negative setup and a pin that's rejected.

## Calls
| Call | What it does |
|-|-|
| `load(pin, lookup)` | Calls your lookup once, checks the tables and returns a `PinTiming`. It fails with `Rejected { pin, problem }`, or with your lookup's own failure. |
| `timing.window(slews, edge)` | Returns a `Window { start, end, setup, hold }`. It fails with `OutOfRange` only if an end is beyond what a `Time` can hold. |
| `timing.worst_window(ranges)` | Returns the `WorstWindow` over all slews and edges in your ranges. It fails with `Refused { pin, reason }`. |
| `timing.check(ranges, settles, next_change)` | Returns a `Check { window, setup_slack, hold_slack, violated }`. It fails with `Refused` too. |
| `timing.with_margins(setup, hold)` | Returns a new `PinTiming` for the same pin, with those margins added. It fails with `MarginsRefused { pin, problem }`. |

Load each pin once, and keep its `PinTiming`. With 7 × 7 tables, a load takes about 10 to 100 µs, and a window about 0.15 µs. A load tries every data slew of either table with every clock slew of either. So a 4,000 × 1 setup table with a 1 × 4,000 hold table takes 2 to 7 seconds.

- **The lookup is a `readonly fn`.** One that edits your library or writes a file doesn't compile. The exception is a web page, where Stet lets `readonly` code edit the page's vars, so a library that's kept in one isn't protected.
- **A `Time` is in nanoseconds,** with six exact decimal places, and reaches about 2.5 hours either side of 0. "Floats", below, says how to convert a float.
- **Setup and hold are rounded up** to the femtosecond, so a window is never narrower than the exact one.
- **Both are signed.** A negative setup puts the whole window after the edge, and a negative hold puts it before.
- **The two tables can have different axes.** A table doesn't vary along an axis that has only one point.

A rejection prints as, for example, `pin DFF_X1/D has a bad setup table: the clock slew axis doesn't strictly increase at index 1`. Its `problem` is one of these.

| Problem | When |
|-|-|
| `no_tables` | The lookup returned none. |
| `bad_setup_table(flaw)`, `bad_hold_table(flaw)` | An axis is empty or doesn't strictly increase, or the values don't match the axes. |
| `ends_before_start(slews)` | The exact setup + hold is negative at those slews, whether or not you'd ever ask about them. A sum of zero is allowed. |

## Worst windows and checks
A `Range` includes both of its ends. A table can peak inside one, so trying only the ends can miss a violation. A `WorstWindow` has these fields.

| Fields | What they are |
|-|-|
| `start`, `end` | The earliest edge − setup, and the latest edge + hold. |
| `setup`, `hold` | The largest of each that `window` gives at any slews in the ranges. |
| `setup_slews`, `hold_slews` | Where each is largest, before rounding. A tie goes to the smallest data slew, and then the smallest clock slew. |
| `is_data_slew_clamped`, `is_clock_slew_clamped` | Whether any of that range is beyond that axis of either table. An axis with one point never counts. |

For a check, `settles` is the latest time at which your data settles, and `next_change` is the earliest at which it changes again. The setup slack is `start − settles`, and the hold slack is `next_change − end`. `violated` is `neither`, `setup`, `hold` or `both`, by which slacks are negative, so zero passes.

| Reason for a refusal | When |
|-|-|
| `reversed_range(name)` | That range's low end is above its high end. It's the first such of `data_slew`, `clock_slew` and `edge`. |
| `out_of_range` | An end of the worst window, or a slack, is beyond what a `Time` can hold. |

A query's time grows with the number of table entries that your ranges cover, and not with their width. With 7 × 7 tables, it takes from about 1 µs, for ranges of no width, to 15 to 45 µs for ones that cover every entry.

## Margins
A positive margin moves its own end of every window outward, and a negative one moves it inward. The new pin answers every call above, and reports the same worst slews and clamping as the old one. Its `tables` have the margins added to each entry, so any further margins add up. Your lookup isn't called again.

A refusal's `problem` is the first of these that applies.

| Problem | When |
|-|-|
| `setup_out_of_range` | An entry of the setup table plus its margin is beyond what a `Time` can hold. |
| `hold_out_of_range` | The same, for the hold table. |
| `ends_before_start(slews)` | With the margins, the exact setup + hold would be negative at those slews, so `load` would reject such tables too. This only happens if the two margins add up to less than zero. |

Adding margins copies the tables. If the two add up to zero or more, that's all, so the time grows only with the number of entries. Otherwise it checks the tables' sum again, and takes about as long as a load. Queries on the new pin do no extra work.

## Floats
Round a float toward a violation, so that rounding it can't hide one. Each call returns none if the float isn't finite or doesn't fit.

| The float | Round it | With |
|-|-|-|
| A table entry, a margin, the settling time or a range's high end | up | `Time.from_float(x, :ceiling)` |
| The next change or a range's low end | down | `Time.from_float(x, :floor)` |
| Anything else, such as a point on an axis, since it has no safe direction | to the nearest | `Time.from_float(x, :half_even)` |

The limit is that this can report a violation that's only rounding. The float `9.38 + 0.4` is a little above 9.78, so data that settles then violates setup by a femtosecond, for a window that starts at 9.78.

## JSON
A record of yours that `is Json` can hold any of the package's types but `PinTiming`. A pin and a refusal are written as their parts, and not as their messages, as in `{"pin":{"cell":"DFF_X1","name":"D"},"reason":{"reversed_range":"edge"}}`. To keep a loaded pin, write its `pin` and `tables`, and load them again.

## In your own library
Your `export fn`s can take, return and fail with any of the package's types but `PinTiming`, as if you'd declared them, and be released for Python, Rust, Go, C or JavaScript. So have an export take the pin and its tables, and load them.

## What's proved
For all tables, slews, edges, ranges and margins:
- Setup and hold are the exact bilinear values, rounded up to the femtosecond. A query on a table's grid gives that entry.
- Each lies between the smallest and largest of the four entries around the query.
- A query beyond an axis gives the same value as one at that axis's end.
- The window runs from edge − setup to edge + hold, and never ends before it starts. It's refused exactly when an end doesn't fit in a `Time`, and the refusal has the pin and the edge that you asked about.
- `load` calls the lookup once, for your pin. If the lookup fails, that failure is passed on, and if it returns none, the pin is rejected with `no_tables`.
- Tables are accepted, and kept unchanged, exactly when their axes are non-empty and strictly increase, their values match the axes, and setup + hold, before rounding, isn't negative at any slews.
- A rejection has your pin and its first problem, in the order that NOTES.md gives, with the right axis, index, row, counts or slews.
- The worst window contains every window for slews and an edge in your ranges. It starts at the earliest of their starts and ends at the latest of their ends, and its setup and hold are the largest of theirs.
- The worst window's slews are in your ranges, and are where the exact values are largest. Ties and clamping are reported as "Worst windows and checks" says.
- A check returns that worst window, with the right slacks and violations. Unless it's refused, it passes exactly when your data is stable through every window in your ranges.
- A worst window is refused exactly when a range is reversed, or a window in your ranges doesn't fit in a `Time`. A check is refused exactly when its worst window is, or a slack doesn't fit. The refusal has your pin and the right reason.
- Margins give a pin with the same cell and name. At any slews, its setup and hold are the old pin's plus their margins. So each end of a window moves by exactly its own margin, and the window is refused only if a `Time` can't hold the result.
- If the old pin and the new one both give a worst window, each end differs by exactly its own margin, and the slews and clamping are the same. All that's proved above of windows and checks holds for the new pin too.
- Margins are refused exactly when an entry plus its margin doesn't fit in a `Time`, or the exact setup + hold plus both margins is negative at some slews. The refusal has your pin and the first problem.
- Margins that add up to zero or more are added without interpolating at any slews. That their time grows only with the entries is only tested.
- The package's own code never panics, and none of the five calls reaches a recursion, so they meet a plain `claim never panics` if your lookup does.
- `window`, `worst_window`, `check` and `with_margins` always end, and so does `load` if your lookup does.

**Where the proofs stop.**
- Nothing is proved about your lookup's code. `load` is proved with two stand-ins for it, in proved.stet: one reads a Map, and the other may return anything or fail.
- The proofs rely on the claims of Stet's standard library, and don't cover running out of memory.

## What's checked in other ways
- **The compiler** refuses a lookup that changes your library, except in a web page, and code that builds or edits a `PinTiming` by hand, or reads one from JSON. test/misuse.sh checks that it still does, and that a lookup which only reads is accepted. The compiler also checks that interpolating a value never allocates, and that `with_margins` only reads the old pin. A `PinTiming` doesn't keep your lookup, so nothing can call it again.
- **Only tested:** the wording of messages, including the pin's name in them; that a `PinTiming` doesn't see later changes to the library; and that a program which imports the package can be proved and released. For that, test/readme.sh releases and runs the example above, and test/importer.sh proves a caller that relies on all five calls, each in a new project. The package is also compared with a slow model on 2,000 random pairs of small tables, and so are the queries over ranges, where the model tries every femtosecond. Margins are compared with it on 1,000 pairs. How a query's time grows is only tested too: test/large.stet runs the widest ranges on a million entries, and 100,000 narrow checks on an axis of a million points. It adds margins to those tables too.
- **Also only tested,** each in a new project:
  - test/never_panics.sh releases a program that claims never to panic in any of the five calls.
  - test/exports.sh releases a library for Python, Rust and Go, and calls it from Python.
  - test/plain_types.sh exports every type but `PinTiming`, and reads drawn values of each back from JSON.
  - test/floats.sh follows "Floats", and checks in up to 10,000 random cases that rounding never adds to a slack. Its axes need no rounding.
  - test/saved_types.sh releases a caller that saved the package's types under an older version.
- **Measured by hand:** the times for a load, a window, a check and margins. No test checks them, except that test/sweep.stet has 10 seconds for a load and 1,000 pairs of margins, on each of three shapes of long crossed axes.

No rule is left to a check at run time. To run everything, use `stet prove --thorough` and then `stet test --thorough --scripts`.
