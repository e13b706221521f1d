# Reviews

## 2027-01-07, at d691e3b

One small bug, in which outline represents a piece. I found no wrong quantity, motion or gap, and no panic.

### What I tried
- About 41,000 generated drawings against a model of my own, with every choice of options. Pieces,
  quantities, formulas, numbers of symmetries, gaps, and rules 10 and 11 all agreed. About 7,700 pieces
  in them were shown by a later outline.
- Odd numbers, names, comments, line ends and options, other kinds of WKT, joined files, a folder, closed
  input and output, a full disk, and the program piped into itself.
- Large drawings with `--within`: 12,000 discs, washers or flanges, 30,000 rectangles, 50,000 triangles,
  and plates with 20,000 holes. On 18 runs against the build before the last ticket, the worst took 40%
  longer.

### Bug: the earlier piece gives way, and says `none`, although the later one could have
With `--within 2`:

    a1: POLYGON ((0 0, 100 0, 101 40, 0 40))
    a2: POLYGON ((0 0, 103 0, 103 40, 0 40))
    b1: POLYGON ((0 0, 105 0, 106 40, 0 40))
    b2: POLYGON ((0 0, 106 0, 106 40, 0 40))
    b3: POLYGON ((0 0, 108 0, 108 40, 0 40))

**Right:** the pieces are shown by a2 and b3, each with "half turn, 2 mirror lines". a2 and b2 are near each
other, and README.md says "If either piece could give way, the later one does so first." The later one can,
at no loss: b3 is as symmetric as b2, is within 2 of b1 and b2, and isn't near a2. Without the line b2, the
program itself shows a2 and b3.

**Seen:** the later piece keeps b2, and the earlier plate says `none`, which is what the ticket set out to end.

    Piece  Quantity  Near  Representative  Corners  Holes  Symmetry
        1         2     1  a1 (line 1)           4      0  none
        2         3     2  b2 (line 4)           4      0  half turn, 2 mirror lines

The steps that NOTES.md gives for a clash lead to this answer too, so it and README.md disagree. It takes
two plates whose sizes differ by little more than N.

### For the owner to decide
These are known gaps that could hurt a user. I tried each.

1. **A plate can say `none` although it has a symmetric copy, with no hint of that.** This is the open
   question in NOTES.md, and the ticket allows no exception. With `--within 2`, these three are shown by a,
   as `none`, since c is too far from the rectangle b:

       a: POLYGON ((0 0, 100 0, 101 40, 0 40))
       b: POLYGON ((0 0, 98 0, 98 40, 0 40))
       c: POLYGON ((0 0, 102 0, 103 40, 0 40))

   On 20 sheets of 600 turned rectangles, where each of 40 plates had one upright copy, 3 of 786 pieces
   said `none` with `--within 2`, and 2 of 748 with `--within 3`.
2. **One of README.md's slow cases takes eight minutes at the size that should take about 20 s.** I drew 400
   washers, each of two 75-corner circles of radius 20,000 and 19,000, that differ only in how the hole is
   twisted. 12,000 turned copies took 494 s with `--within 2`, and the count of pieces was right. README.md
   gives only the time for 600. It was as slow before the last ticket, and such a drawing seems unlikely.
3. **A small round hole splits one plate into many pieces, with no warning.** 600 turned copies of a plate
   with a 32-corner hole of radius 50 were listed as 36 pieces with `--within 3`. That's README.md's limit
   on rings whose corners differ in number, but a hole like that is ordinary.
4. **Joining two files can lose an outline.** If the first ends in a comment such as `# end` with no line
   end, `cat` puts the second's first outline in that comment, and it's left out without a word. Rule 7
   allows this.

## 2027-01-07, second review, at 84516d1

One small bug: `--within` is slow on perforated sheets. I found no wrong quantity, motion, gap or warning,
and no panic. The first review's bug is still there.

### What I tried
- About 14,000 generated drawings against an exact model of my own, with slits, rings that cross or are
  traced twice, slanting mirror lines, and up to eight overlapping holes. Sizes and offsets were around
  2^31, 2^53, 2^64 and 2^256. Pieces, gaps, warnings, the choice among motions, and every worded step,
  center and mirror line agreed.
- A file cut short at every byte, links, a named pipe, slow non-blocking input and output, output added to
  the input file, odd file names, and repeated options.
- Times with `--within` for eleven kinds of plate, such as keyways, bolt circles and ratchets, at 600 and
  12,000 outlines. Also circles of up to 5,000 corners, encoder discs, sieves and 300,000 rectangles.

### Bug: six perforated sheets take two minutes with `--within`
This draws six turned copies of a 1 m by 2 m sheet, in hundredths of a millimeter. It has 80,000 square
holes of 3 mm, at a pitch of 5 mm.

    import cmath
    boxes = [(0, 0, 100200, 200200)]
    boxes += [(200 + 500 * i, 200 + 500 * j, 300, 300) for i in range(200) for j in range(400)]
    for copy in range(6):
        def ring(x, y, w, h):
            corners = [(x, y), (x + w, y), (x + w, y + h), (x, y + h)]
            turned = (complex(*corner) * cmath.rect(1, copy / 2) for corner in corners)
            return "(" + ", ".join(f"{round(z.real)} {round(z.imag)}" for z in turned) + ")"
        print("POLYGON (" + ", ".join(ring(*box) for box in boxes) + ")")

**Right:** one piece, within seconds. The drawing has about as many corners as 12,000 outlines of 150, which
take 3 to 12 s, and it takes 3 s without `--within`. None of README.md's slow cases covers it.

**Seen:** with `--within 2` the list is right, but it takes 122 s. With 20,000 holes it takes 7 s, and with
40,000, 33 s. Even one sheet alone, with nothing to compare it to, takes 9 s instead of 1 s. No ticket sets
a time for `--within` on so many holes.

### For the owner to decide
These are known gaps that could hurt a user, beside the first review's four. I tried each.

1. **Points along straight edges split one plate into several pieces, with no warning.** 600 turned and
   rounded copies of a 1000 by 400 rectangle, drawn with the middle of each side, were listed as 8 pieces
   with `--within 3`, and with `--within 100`. With just one such point they were 2. It's the same limit as
   the first review's third gap, but it needs no curve.
2. **A hole that's written twice makes a different piece, with no warning.** So does a ring inside a hole,
   as when a small part is nested in a washer. Each of b and c is listed apart from a, with 2 holes:

       a: POLYGON ((0 0, 6 0, 6 6, 0 6), (1 1, 5 1, 5 5, 1 5))
       b: POLYGON ((0 0, 6 0, 6 6, 0 6), (1 1, 5 1, 5 5, 1 5), (1 1, 5 1, 5 5, 1 5))
       c: POLYGON ((0 0, 6 0, 6 6, 0 6), (1 1, 5 1, 5 5, 1 5), (2 2, 4 2, 4 4, 2 4))

3. **A part whose name begins with `#` is still lost if its polygon is also miswritten.**
   `#10 washer: POLYGON (0 0, 4 0, 0 3)`, with single parentheses, is skipped as a comment, and so is one
   with `POLYGON Z ((`. That follows the ticket's rule for where a polygon begins.
4. **Too small an N is slow.** 12,000 turned and mirrored round plates, each with one slot, took 54 s with
   `--flip --within 1`, and were listed as 8,123 pieces. With `--within 2` they took 7 s, and were 201.
   README.md's first slow case covers this, and it advises starting with 2 or 3.
