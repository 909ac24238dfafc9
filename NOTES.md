# Notes

## Open questions about the spec
None.

## Rules that must always hold
1. My setup and hold are the bilinear interpolation of my tables, and rounding never makes the window narrower than that.
2. An interpolated value lies between the smallest and largest of the four entries around my query.
3. A query beyond an axis gives the same value as one at that axis's end.
4. The window runs from edge − setup to edge + hold, whatever their signs, and never ends before it starts.
5. A table whose axes don't strictly increase, or whose window would end before it starts, is rejected with my pin named. A sound table is never rejected.
6. Looking a pin up never changes my cell library. In a web page, that's up to my lookup.
7. The package never stops my program or library from being proved and released, even if I claim that it never panics.
8. The worst window contains every window that my pin gives for slews and an edge in my ranges, and is no wider than that needs: one of them starts where it starts, and one ends where it ends.
9. A check passes exactly when my data is stable through every one of those windows: it settles by each one's start, and doesn't change before its end.
10. A margin moves its own end of every window by exactly that much, and leaves the other end where it was.
11. Adding margins never changes the pin that I started from.
12. The only way to get a loaded pin is to load it, or to add margins to one.
13. A new version of the package needs no change to my code, or to the record in my saved/ folder.

## Other rules
- The formula decides the signs, so a negative hold puts the window before the edge, although SPEC.md's opening says "after".
- One bad corner is enough to reject a pin or refuse its margins, even at slews that a design never reaches. A corner is bad if its setup + hold is below zero before rounding, so a window of no width is allowed. It's reported at a data slew and a clock slew from the two tables' axes: the smallest such data slew, and then the smallest clock slew.
- Only the first problem is reported. A load or a pair of margins checks the setup table, then the hold table, and then their sum. Within a table, the order is the data slew axis, the clock slew axis, the number of rows, and then each row from the top. A query checks its data slew, clock slew and edge ranges in that order, before whether its answer fits.
- Indexes and rows in messages count from 0.
- A slew can be negative, on an axis or in a query, and a range's ends can be negative or equal.
- The worst setup and the worst hold are found apart. Each comes with the slews, within the ranges, at which its exact value is largest before rounding. A tie goes to the smallest data slew, and then the smallest clock slew.
- A slew's range is clamped if any of it is beyond that axis of either table. An axis's end isn't beyond it. A table doesn't vary along an axis of one point, so that never counts.
- Data that next changes before it settles isn't refused, and its slacks are worked out as usual.
- Margins give a pin with the same cell and name, without calling the lookup. Each pair is judged when it's added, so it's refused even if a later one would make up for it.
