# Notes

## Open questions about the spec
- **Which sign puts the window after the edge?** SPEC.md's opening says a negative *hold* does, and its body says a negative *setup* does. By its formula, edge − setup to edge + hold, only a negative setup can, and a negative hold can put the window *before* the edge. The package follows the formula.
- **Does one bad corner reject the whole pin?** SPEC.md rejects "a table whose window would end before it starts". That's taken to mean at any slews at all, and not only at those being asked about. A library with setup + hold < 0 in a corner that a design never reaches is still rejected for that pin.
- **How fine is a time?** SPEC.md gives no unit or precision. Times are nanoseconds with six exact decimal places, so a caller has to round anything finer than a femtosecond.
- **Does the library have to be protected in a web page too?** The lookup is a `readonly fn`, as SPEC.md advises, but in a page Stet lets one edit the page's vars. So `wanted => @library.swap_remove(wanted)` compiles there, and removes the pin. A `pure fn` would refuse that, but it would also refuse a lookup that only reads a page's var, a file or a `readonly` port.
- **How large can a table be?** SPEC.md gives no limit, so there's none. A load's time grows with the number of data slews in the two tables times the number of clock slews, which can be the square of their size. Tables from someone who isn't trusted would need a limit.

## Rules that must always hold
1. My setup and hold are the bilinear interpolation of my tables, and rounding never makes the window narrower than that.
2. An interpolated value lies between the smallest and largest of the four entries around my query.
3. A query beyond an axis gives the same value as one at that axis's end.
4. The window runs from edge − setup to edge + hold, whatever their signs, and never ends before it starts.
5. A table whose axes don't strictly increase, or whose window would end before it starts, is rejected with my pin named. A sound table is never rejected.
6. Looking a pin up never changes my cell library. In a web page, that's up to my lookup (see above).
7. The package never stops my program from being proved and released.

## Other rules
- Only a pin's first problem is reported. The setup table is checked first, then the hold table, and then their sum.
- Within a table, the data slew axis is checked first, then the clock slew axis, then the number of rows, and then each row from the top.
- A window that would end before it starts is reported at a data slew and a clock slew from the two tables' axes. It's the smallest such data slew, and then the smallest clock slew.
- Indexes and rows in messages count from 0.
- A slew can be negative, on an axis or in a query, and is treated like any other number.
- A `PinTiming` has its own copy of the tables, so it doesn't see later changes to the library.
