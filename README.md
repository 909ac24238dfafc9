# setuphold

A flip-flop only captures its data reliably if the data is stable for a short time around the clock's edge. This Stet package works out that window from the tables in your cell library, and checks your data against it. It's for people who write chip timing tools.

- **Slew** is how long a signal takes to switch, and the data and the clock each have one.
- **Setup** is how long before the edge the data has to be stable.
- **Hold** is how long after the edge the data has to stay stable.
- **Slack** is how much time the data has to spare, so a negative slack is a violation.

A pin has a setup table and a hold table, each indexed by data slew and clock slew. The package interpolates both bilinearly, and treats a slew that's beyond an axis as that axis's end. The window runs from edge − setup to edge + hold. A negative setup puts all of it after the edge, and a negative hold puts all of it before.

## An example
Add the package with `stet add PATH/TO/THIS/FOLDER chip/setuphold`, put this in src/main.stet, and run `stet run src/main.stet`. All times are in nanoseconds.

```stet
import chip/setuphold { Pin, PinTables, Range, Ranges, Slews, Table }

fn main() {
  pin = Pin { cell: "DFF_X1", name: "D" }
  var library = Map<Pin, PinTables>()
  library[pin] = PinTables {
    // There's a row for each data slew, and a column for each clock slew.
    setup: Table {
      data_slews: [0.1, 0.5],
      clock_slews: [0.2, 1.0],
      values: [[0.10, 0.02], [0.30, 0.14]],
    },
    hold: Table { data_slews: [0.1, 0.5], clock_slews: [0.2], values: [[0.05], [-0.01]] },
  }

  // Load the pin once, by giving `load` a function that looks its tables up.
  timing = setuphold.load(pin, wanted => library.get(wanted))
  window = timing.window(Slews { data: 0.2, clock: 0.4 }, edge: 10)
  Console.print("{window.start} to {window.end} ns")  // 9.875000 to 10.035000 ns

  // Check data against every window that these ranges allow.
  ranges = Ranges {
    data_slew: Range { low: 0.2, high: 0.4 },
    clock_slew: Range { low: 0.3, high: 0.8 },
    edge: Range { low: 9.98, high: 10.02 },
  }

  check = timing.check(ranges, settles: 9.8, next_change: 10.1)
  Console.print("{check.window.start} to {check.window.end} ns")  // 9.747500 to 10.055000 ns
  Console.print("slacks {check.setup_slack}, {check.hold_slack}")  // slacks -0.052500, 0.045000
  Console.print("violated: {check.violated.name}")  // violated: setup

  // Margins make a new pin, and `timing` stays as it was.
  aged = timing.with_margins(setup: 0.02, hold: -0.005)
  moved = aged.window(Slews { data: 0.2, clock: 0.4 }, edge: 10)
  Console.print("{moved.start} to {moved.end} ns")  // 9.855000 to 10.030000 ns
}
```

The data settles at 9.8, but the window can start as early as 9.7475, so setup is violated. demo/main.stet is a longer example, with a negative setup and a pin that's rejected.

## The five calls
**`load(pin, lookup)`** calls your lookup once, checks the tables, and returns a `PinTiming` that has its own copy of them. Keep that for the other calls. The two tables can have different axes. The load fails with `Rejected` if there are no tables, an axis is empty or doesn't strictly increase, the values don't match the axes, or the window would end before it starts at any slews. If your lookup fails, its failure is passed on.

The lookup may only read, from a Map or a file for example. It can't fetch over HTTP or query Postgres, so fetch the tables first, and pass `_ => tables` as the lookup.

**`timing.window(slews, edge)`** returns the window's start and end, with its setup and hold. Those two are rounded up to a femtosecond, so a window is never narrower than the exact one. It fails with `OutOfRange` if a `Time` can't hold an end.

**`timing.worst_window(ranges)`** returns the narrowest window that covers all the slews and edges in your ranges, which include both of their ends. It also says at which slews setup and hold are largest, and whether each slew's range goes beyond an axis. It fails with `Refused` if a range's low end is above its high end, or a `Time` can't hold the result.

**`timing.check(ranges, settles, next_change)`** compares your data with that worst window. Give it the latest time at which the data settles, and the earliest at which it changes again. The setup slack is `start − settles`, the hold slack is `next_change − end`, and a slack of zero passes. It fails as `worst_window` does, or if a `Time` can't hold a slack.

**`timing.with_margins(setup, hold)`** returns a new `PinTiming` with each margin added to every entry of its table, so further margins add up. A positive margin moves its end of every window outward, and a negative one moves it inward. It fails with `MarginsRefused` if a `Time` can't hold an entry, or a window would end before it starts.

Each of those four failures names the pin, and prints as a message such as `pin DFF_X1/D has no setup and hold tables`. `stet doc chip/setuphold` lists every type's fields, and NOTES.md has the finer rules, such as how ties are broken.

## Floats
Round a float toward a violation, so that rounding it can't hide one. Each call returns none if the float isn't finite or doesn't fit.

| The float | Round it | With |
|-|-|-|
| A table entry, a margin, the settling time or a range's high end | up | `Time.from_float(x, :ceiling)` |
| The next change or a range's low end | down | `Time.from_float(x, :floor)` |
| Anything else, such as a point on an axis, since it has no safe direction | to the nearest | `Time.from_float(x, :half_even)` |

The limit is that this can report a violation that's only rounding. The float `9.38 + 0.4` is a little above 9.78, so data that settles then violates setup by a femtosecond, for a window that starts at 9.78.

## JSON and other languages
A record of yours that `is Json` can hold any of the package's types but `PinTiming`. A pin and a failure are written as their parts, and not as their messages. Your `export fn`s can use the same types, and be released for Python, Rust, Go, C or JavaScript. To keep a loaded pin or pass it on, use its `pin` and `tables`, and load them again.

## Limits
- A `Time` has six exact decimal places, and reaches about 2.5 hours either side of 0. Tables have no size limit.
- With 7 × 7 tables, a load takes about 10 to 100 µs, a window about 0.15 µs, and a worst window or a check 1 to 45 µs. The time for those last two grows with the number of entries that your ranges cover, and not with their width.
- A load tries every data slew of either table with every clock slew of either. So a 4,000 × 1 setup table with a 1 × 4,000 hold table takes 2 to 7 seconds.
- Margins that add up to zero or more only copy the tables. Others take about as long as a load. Queries on the new pin do no extra work.
- In a web page, Stet lets a lookup edit the page's vars, so a cell library that's kept in one isn't protected from it.
- Your first `stet prove` or `stet release` proves some of the package's claims again, which takes about 25 seconds.

## What's proved
These hold for all tables, slews, edges, ranges and margins.

- Setup and hold are the exact bilinear values, rounded up. Each lies between the smallest and largest of the four entries around the query, and a query beyond an axis gives the same value as one at its end.
- A window runs from edge − setup to edge + hold, and never ends before it starts.
- `load` calls the lookup once, for your pin, and keeps the tables unchanged.
- The worst window contains every window in your ranges, and is no wider than that needs. It reports the right slews and clamping.
- A check has the right slacks. Unless it's refused, it passes exactly when your data is stable through every window in your ranges.
- A margin moves its own end of every window by exactly that much, and changes neither the worst slews nor the clamping.
- Each call fails in just the cases that are given above. Unless the failure is your lookup's own, it has your pin and the first problem.
- Every call ends and never panics, provided that the same is true of your lookup.

Nothing is proved about your lookup, and `load` is proved with two stand-ins for it. The proofs rely on the claims of Stet's standard library, and don't cover running out of memory.

The compiler also refuses a lookup that changes your library, except in a web page, and code that builds or edits a `PinTiming` by hand or reads one from JSON.

## What's only tested
- The wording of the messages is only tested, and so is the JSON.
- Tests show that a `PinTiming` doesn't see later changes to your library.
- The rule for floats is tried on up to 10,000 random cases, whose axes need no rounding.
- Scripts prove or release callers in new projects. Those include the example above, one that claims never to panic, and two that saved the package's types under older versions. Libraries are released for all five languages, but only called from Python.
- How the time for a check or for margins grows is tested on tables of up to a million entries. The times under "Limits" were measured by hand.

The tests also compare the package with a slow model, on thousands of small random tables. To run everything, use `stet prove --thorough` and then `stet test --thorough --scripts`. AGENTS.md says where the code and the tests are.
