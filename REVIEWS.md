# Reviews

## 2027-01-07, at d691e3b

One small bug, in which outline represents a piece. I found no wrong quantity, motion or gap, and no panic.

### What I tried
- About 41,000 generated drawings against a model of my own, with every choice of options. Pieces,
  quantities, formulas, numbers of symmetries, gaps, and rules 10 and 11 all agreed. About 7,700 pieces
  in them were shown by a later outline.
- Odd numbers, names, comments, line ends and options, other kinds of WKT, joined files, a folder, closed
  input and output, a full disk, and the program piped into itself.
- Large drawings with `--within`: 12,000 discs, washers or flanges, 30,000 rectangles, 50,000 triangles,
  and plates with 20,000 holes. On 18 runs against the build before the last ticket, the worst took 40%
  longer.

### Bug: the earlier piece gives way, and says `none`, although the later one could have
With `--within 2`:

    a1: POLYGON ((0 0, 100 0, 101 40, 0 40))
    a2: POLYGON ((0 0, 103 0, 103 40, 0 40))
    b1: POLYGON ((0 0, 105 0, 106 40, 0 40))
    b2: POLYGON ((0 0, 106 0, 106 40, 0 40))
    b3: POLYGON ((0 0, 108 0, 108 40, 0 40))

**Right:** the pieces are shown by a2 and b3, each with "half turn, 2 mirror lines". a2 and b2 are near each
other, and README.md says "If either piece could give way, the later one does so first." The later one can,
at no loss: b3 is as symmetric as b2, is within 2 of b1 and b2, and isn't near a2. Without the line b2, the
program itself shows a2 and b3.

**Seen:** the later piece keeps b2, and the earlier plate says `none`, which is what the ticket set out to end.

    Piece  Quantity  Near  Representative  Corners  Holes  Symmetry
        1         2     1  a1 (line 1)           4      0  none
        2         3     2  b2 (line 4)           4      0  half turn, 2 mirror lines

The steps that NOTES.md gives for a clash lead to this answer too, so it and README.md disagree. It takes
two plates whose sizes differ by little more than N.

### For the owner to decide
These are known gaps that could hurt a user. I tried each.

1. **A plate can say `none` although it has a symmetric copy, with no hint of that.** This is the open
   question in NOTES.md, and the ticket allows no exception. With `--within 2`, these three are shown by a,
   as `none`, since c is too far from the rectangle b:

       a: POLYGON ((0 0, 100 0, 101 40, 0 40))
       b: POLYGON ((0 0, 98 0, 98 40, 0 40))
       c: POLYGON ((0 0, 102 0, 103 40, 0 40))

   On 20 sheets of 600 turned rectangles, where each of 40 plates had one upright copy, 3 of 786 pieces
   said `none` with `--within 2`, and 2 of 748 with `--within 3`.
2. **One of README.md's slow cases takes eight minutes at the size that should take about 20 s.** I drew 400
   washers, each of two 75-corner circles of radius 20,000 and 19,000, that differ only in how the hole is
   twisted. 12,000 turned copies took 494 s with `--within 2`, and the count of pieces was right. README.md
   gives only the time for 600. It was as slow before the last ticket, and such a drawing seems unlikely.
3. **A small round hole splits one plate into many pieces, with no warning.** 600 turned copies of a plate
   with a 32-corner hole of radius 50 were listed as 36 pieces with `--within 3`. That's README.md's limit
   on rings whose corners differ in number, but a hole like that is ordinary.
4. **Joining two files can lose an outline.** If the first ends in a comment such as `# end` with no line
   end, `cat` puts the second's first outline in that comment, and it's left out without a word. Rule 7
   allows this.
