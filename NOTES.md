# Notes

## Open questions about the spec
None.

## Rules that must always hold
1. The motion that's shown for a copy lands every corner and every hole exactly on its representative.
2. No motion does what the options forbid. Without flipping, a piece and its mirror image stay separate,
   unless turning alone matches them or, with `--within`, brings them that near.
3. Two outlines that an allowed motion matches are never listed as different pieces. An outline's starting
   corner, its direction, its needless corners and the order of its holes never affect its group.
4. Every polygon in the drawing is counted exactly once, or stops the run, unless its line begins with `#`
   and a space or tab.
5. The symmetries that are shown for a piece are real, and none is missing.
6. An allowed motion brings every corner of a near copy, holes included, within its shown gap of its partner
   on the representative, and that gap is never more than the N of `--within`.
7. With `--within`, no listed representative is near an earlier one.
8. Each of the three warnings is given just when README.md's rule for it applies, for coordinates of any
   size, however the outline is exactly turned or flipped, and wherever its rings start. Nor does scaling
   change the two about holes.
9. A warning never changes the parts list or the exit code.

## Other rules
- A line ends with LF, CR LF or a CR by itself. Spaces of any kind and invisible marks at its start are
  ignored.
- A name is whatever comes before the line's first colon. Names may repeat. A line with a polygon before
  that colon is refused, since no outline may be lost in a name.
- In a name or after a `#`, a polygon begins at `POLYGON ((` in any case, whatever spaces or invisible marks
  come between.
- The space after a `#` may be any of Unicode's white space, such as a no-break space. An invisible mark,
  such as a zero-width space, doesn't count.
- The N of `--within` is written as a coordinate is, so `+2` and `02` are both 2.
- A corner where the line doubles back is real even if the ring merely runs on past its start. The tip of a
  slit is almost straight if it's less than 1.5 from the slit's mouth.
- A hole that only repeats the outline gets no warning.
- If several allowed motions fit a copy, the one shown has no flip if that's possible, then the smallest
  turn, and then the counterclockwise one.
- A tiny clockwise turn keeps its sign, as "about -0.00°".
- Gaps are rounded up before they're compared, so two that round to the same hundredth are a tie.
