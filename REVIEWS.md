# Reviews
These have since been mended or settled: the second review's items 1 and 3 and the JSON in its item 5, and the first review's items 1 and 2 and the widening margins in its item 4. The rest stay as they are.

## 2027-01-07, a second look, at how callers use the package
**No bug found.** The four items in the earlier review, below, are still open.

### What was tried
That review compared the answers with a model, so this one tried what's around them. Each was a caller in a new project.
- **Real lookups,** from JSON files and from `shared_state`. A file that's cut short or is a folder gives the lookup's own failure, and a missing or unsound one is rejected with the pin named. Programs whose lookups may panic or recurse were released.
- **Two ways to the same answer,** on libraries of up to 100,000 random pins, half of them full of ties. Swapping the axes, adding rows halfway between others and splitting a range all gave the same worst window. A check's slacks, used as margins, passed, and a femtosecond more failed on both sides. Loading the 100,000 pins from one Map took 1.8 s.
- **Callers at the same time.** 100,000 margins and checks agreed across `parallel.map` and `cores.map`, and 1,000 across tasks. A server with `PinTables` in its stored type was released, and gave the right slack for each of 200 checks from eight callers.
- **Forging a `PinTiming`,** by JSON or as a test's generated value. Both are refused.

### For the owner to decide
1. **A library that imports the package can't export its times, tables or windows to Python, Rust or Go.** With `export fn f(t: setuphold.Time) -> setuphold.Time { t }`, `stet release --lib python` fails with "has Time, which isn't pub, or is in a private module". So do `Slews`, `Ranges`, `PinTables`, `Window` and `Rejected`. `Pin` can be exported, and releases for C and JavaScript pass. The caller has to declare its own types and convert them. NOTES.md's rule 7 says that the package never stops a release, but nothing promises other languages, so this isn't counted as a bug.
2. **A lookup can't read from Postgres or over HTTP.** One that calls `db.one` with a `select`, or `web.get_json`, doesn't compile (`effect-not-allowed`). README.md only says that of a lookup which edits or writes. The caller has to fetch the tables first, and pass `_ => tables`.
3. **README.md's `Time.from_float(x, :ceiling)` isn't the safe direction for every time.** Take the ticket's DFF_X1/D and case 4's ranges, whose worst window is 9.78 to 10.0675. A next change at 10.0674999 is rounded up and passes, though it's inside the window. Data that settles at the float `9.38 + 0.4` becomes 9.780001, and violates setup. Neither is off by more than a femtosecond.
4. **There's no stated way to check only hold.** On that pin, the smallest time as `settles` gets "worst window or slack is beyond the range of a Time", as NOTES.md says it will. The caller has to make up a less extreme time.
5. **Two smaller things don't compile.** A record that holds a `Pin` or a `Refused` can't be `Json`, and the caller can't add the line that the compiler asks for. And if a lookup can fail with `Rejected`, as one that loads another pin can, `catch Rejected(e)` on that `load` is refused until the call is moved into a function of its own.

## 2027-01-07, after margins were added
**No bug found.**

### What was tried
Each was a caller in a new project that imports the package.
- **An exact model,** written apart from the project's own, on 30,000 random pins and about 212,000 windows, checks and chained margins. The input had ties, one-point and unequal axes, malformed tables, sums and slacks within a femtosecond of zero, and the largest and smallest times. Every answer and message agreed, in native, JavaScript and Wasm builds.
- **Margins in a row.** After 100,000 margins of a femtosecond and one that takes them back, the tables equal the first ones.
- **Size and time,** from 7 × 7 to 1,000 × 1,000, with and without ties. The slowest load of a 1,000 × 1,000 pair took 2.4 s, and a check over all of it 1.1 s.
- **Importers.** README.md's example runs as shown. A tool under `must not panic`, a library and a web page were released, and a server was proved.
- **Misuse.** Eight more ways to build or edit a `PinTiming` by hand don't compile. Odd pin names and a lookup that loads another pin did no harm.

### For the owner to decide
1. **Some negative margins are refused, though the ticket allows them.** This is NOTES.md's open question. On the ticket's DFF_X1/D, a setup margin of -0.1 with a hold margin of 0 is refused because of slews (0.1, 1.0). Yet at (0.2, 0.4) and edge 10, the window would be a sound 9.97 to 10.0475. So an engineer can't take back that much pessimism, even if the design never reaches the bad corner. Order matters too: a hold margin of 0.1 and then that setup margin is accepted, and the reverse isn't.
2. **A caller that says `claim never panics` can't be released,** if that function calls `load`, `worst_window`, `check` or `with_margins`. `stet release` fails with "it may run out of stack", in Stet's `big` library. It passes with `claim never panics except ["deep recursion"]`, or with `must not panic`, and no run overflowed the stack. NOTES.md's rule 7 says that the package never stops a release, and names no exception. Either the rule or the package should change.
3. **In a web page, a lookup can change the cell library,** as README.md warns. With `wanted => @library.swap_remove(wanted)`, the page is released with no error. The first load empties the library, and the second says that the pin has no tables.
4. **Long crossed axes are slow to load, and each pair of margins costs that again,** as README.md warns. A 4,000 × 1 setup table with a 1 × 4,000 hold table took 3 to 9 s. At 20,000 points, the load took 78 s, and so did margins that only widen the window, which can never invert it. Real cell tables are far smaller.
