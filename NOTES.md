# Notes

## Open questions about the spec
None.

## Rules that must always hold
1. My setup and hold are the bilinear interpolation of my tables, and rounding never makes the window narrower than that.
2. An interpolated value lies between the smallest and largest of the four entries around my query.
3. A query beyond an axis gives the same value as one at that axis's end.
4. The window runs from edge − setup to edge + hold, whatever their signs, and never ends before it starts.
5. A table whose axes don't strictly increase, or whose window would end before it starts, is rejected with my pin named. A sound table is never rejected.
6. Looking a pin up never changes my cell library. In a web page, that's up to my lookup.
7. The package never stops my program or library from being proved and released, even if I claim that it never panics.
8. The worst window contains every window that my pin gives for slews and an edge in my ranges, and is no wider than that needs: one of them starts where it starts, and one ends where it ends.
9. A check passes exactly when my data is stable through every one of those windows: it settles by each one's start, and doesn't change before its end.
10. A margin moves its own end of every window by exactly that much, and leaves the other end where it was.
11. Adding margins never changes the pin that I started from.
12. The only way to get a loaded pin is to load it, or to add margins to one.

## Other rules
- The formula decides the signs. A negative setup puts the window after the edge and a negative hold puts it before, although SPEC.md's opening says "after" of a negative hold.
- One bad corner rejects the whole pin, even at slews that a design never reaches.
- Times are nanoseconds, to the femtosecond, so a caller has to round anything finer. README.md says which way.
- Tables have no size limit.
- Only a pin's first problem is reported. The setup table is checked first, then the hold table, and then their sum.
- Within a table, the data slew axis is checked first, then the clock slew axis, then the number of rows, and then each row from the top.
- A window that would end before it starts is reported at a data slew and a clock slew from the two tables' axes. It's the smallest such data slew, and then the smallest clock slew.
- Indexes and rows in messages count from 0.
- A slew can be negative, on an axis or in a query, and is treated like any other number.
- A `PinTiming` has its own copy of the tables, so it doesn't see later changes to the library.
- A range includes both of its ends, which may be equal or negative.
- The worst setup and the worst hold are found apart. Each comes with the slews, within the ranges, at which its exact value is largest before rounding. A tie goes to the smallest data slew, and then the smallest clock slew.
- A slew's range is clamped if any of it is beyond that axis of either table. An axis's end isn't beyond it, and an axis with one point never counts.
- A worst window's time may grow with the number of table entries that the ranges cover, but not with their width.
- The setup slack is the worst window's start minus the settling time, and the hold slack is the next change minus its end. Only a negative slack is a violation.
- Data that next changes before it settles isn't refused, and its slacks are worked out as usual.
- A range whose low end is above its high end is refused. Only the first is reported, in the order data slew, clock slew, edge.
- Otherwise a worst window or a check is refused only if an end of the worst window, or a slack, is beyond what a time can hold. Every refusal names the pin.
- Margins give a new pin with the same cell and name, without calling the lookup. Each may be positive, zero or negative, and is added to every entry of its table, so later margins add to earlier ones.
- A pin with margins reports the same worst slews and clamping as the pin that it came from.
- Margins are refused if an entry plus its margin is beyond what a time can hold, or if a window would end before it starts. The refusal names the pin, and only the first reason: the setup table, then the hold table, and then their sum, at the slews that a load would report.
- One corner is enough to refuse margins, even at slews that a design never reaches.
- Margins that add up to zero or more take time that grows only with the number of entries. Others may take as long as a load.
- Each pair of margins is judged when it's added, so a pair is refused even if a later one would make up for it.
- A new version of the package needs no change to a caller, or to the record in its saved/ folder. So the public types stay in the files that declare them, and their aliases keep their wording.
