# Notes

## Open questions about the spec
None.

## Rules that must always hold
1. The motion that's shown for a copy lands every corner and every hole exactly on its
   representative.
2. No motion does what I forbade. Without flipping, a piece and its mirror image stay separate,
   unless turning alone matches them or, with `--within`, brings them that near.
3. Two outlines that an allowed motion matches are never listed as different pieces.
4. The corner that an outline starts at never affects its group. Nor do its direction, its needless
   corners or the order of its holes.
5. Every outline is counted exactly once.
6. The symmetries that are shown for a piece are real, and none is missing.
7. A polygon in the drawing is counted, or stops the run, unless its line begins with `#` and a space
   or tab.
8. An outline is warned of just when a hole has a real corner outside it, however it's turned, flipped
   or scaled, and wherever its rings start.
9. A warning never changes the parts list or the exit code.
10. An allowed motion brings every corner of a near copy, holes included, within its shown gap of its
    partner on the representative, and that gap is never more than the N of `--within`.
11. With `--within`, no listed representative is near an earlier one.
12. With `--within`, a piece is warned of just when its representative has an almost straight corner,
    however it's exactly turned or flipped, wherever its rings start, and for coordinates of any size.
13. In the same way, and with any options, an outline is warned of just when two of its holes have the same
    real corners in order.

## Other rules
- A ring may run in either direction, and needn't repeat its first point at the end.
- A needless corner is a repeated point, or one where the line goes straight on. A corner where the
  line doubles back is real, whether it's the tip of a slit or the ring merely runs on past its start.
- Rings that cross are accepted, and matched as drawn. Crossing alone gets no warning.
- A hole that's written twice counts as two holes. One that only repeats the outline gets no warning.
- The tip of a slit is almost straight if it's less than 1.5 from the slit's mouth.
- A ring whose points are all on one line is refused.
- The first mistake in a drawing stops the run, and no parts list is printed.
- A line ends with LF, CR LF or a CR by itself. Spaces of any kind and invisible marks at its start
  are ignored.
- A name is whatever comes before the line's first colon. Names may repeat. A line with a polygon
  before that colon is refused, since no outline may be lost in a name.
- In a name or after a `#`, a polygon begins at `POLYGON ((` in any case, whatever spaces or invisible
  marks come between.
- The space after a `#` may be any of Unicode's white space, such as a no-break space. An invisible
  mark, such as a zero-width space, doesn't count.
- If several allowed motions fit a copy, the one shown has no flip if that's possible, then the
  smallest turn, and then the counterclockwise one.
- A tiny clockwise turn keeps its sign, as "about -0.00°".
- Pieces are listed in the order of their first outlines, and grouped by those, whichever are shown.
- A piece's representative is its outline with the most exact symmetries, or the earliest on a tie. Each
  turn and each mirror line counts as one. Without `--within` that's always its first outline.
- Rules 10 and 11 win over the most symmetric outline. README.md says which is shown instead.
- A piece's symmetries include its holes, and are listed whatever the options allow.
- The N of `--within` is written as a coordinate is, so `+2` and `02` are both 2.
- A piece joins the first outline that has the least gap of any allowed fit, flipped or not. A near copy's
  row is measured from the representative and prefers a fit without a flip, so it may show another gap.
- Gaps are rounded up before they're compared, so two that round to the same hundredth are a tie.
- A piece can only join an earlier one, so a near copy stays where it is even if a later piece, or
  another piece's representative, is nearer.
