# Reviews

## 2027-01-07, after margins were added
**No bug found.**

### What was tried
Each was a caller in a new project that imports the package.
- **An exact model,** written apart from the project's own, on 30,000 random pins and about 212,000 windows, checks and chained margins. The input had ties, one-point and unequal axes, malformed tables, sums and slacks within a femtosecond of zero, and the largest and smallest times. Every answer and message agreed, in native, JavaScript and Wasm builds.
- **Margins in a row.** After 100,000 margins of a femtosecond and one that takes them back, the tables equal the first ones.
- **Size and time,** from 7 × 7 to 1,000 × 1,000, with and without ties. The slowest load of a 1,000 × 1,000 pair took 2.4 s, and a check over all of it 1.1 s.
- **Importers.** README.md's example runs as shown. A tool under `must not panic`, a library and a web page were released, and a server was proved.
- **Misuse.** Eight more ways to build or edit a `PinTiming` by hand don't compile. Odd pin names and a lookup that loads another pin did no harm.

### For the owner to decide
1. **Some negative margins are refused, though the ticket allows them.** This is NOTES.md's open question. On the ticket's DFF_X1/D, a setup margin of -0.1 with a hold margin of 0 is refused because of slews (0.1, 1.0). Yet at (0.2, 0.4) and edge 10, the window would be a sound 9.97 to 10.0475. So an engineer can't take back that much pessimism, even if the design never reaches the bad corner. Order matters too: a hold margin of 0.1 and then that setup margin is accepted, and the reverse isn't.
2. **A caller that says `claim never panics` can't be released,** if that function calls `load`, `worst_window`, `check` or `with_margins`. `stet release` fails with "it may run out of stack", in Stet's `big` library. It passes with `claim never panics except ["deep recursion"]`, or with `must not panic`, and no run overflowed the stack. NOTES.md's rule 7 says that the package never stops a release, and names no exception. Either the rule or the package should change.
3. **In a web page, a lookup can change the cell library,** as README.md warns. With `wanted => @library.swap_remove(wanted)`, the page is released with no error. The first load empties the library, and the second says that the pin has no tables.
4. **Long crossed axes are slow to load, and each pair of margins costs that again,** as README.md warns. A 4,000 × 1 setup table with a 1 × 4,000 hold table took 3 to 9 s. At 20,000 points, the load took 78 s, and so did margins that only widen the window, which can never invert it. Real cell tables are far smaller.
