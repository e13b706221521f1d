# Matching Shape Finder

`match-shapes` groups the polygons in a drawing that are the same piece turned, flipped or scaled.
It prints a parts list with quantities, each piece's symmetries, and the motion that takes every copy
onto its representative. Coordinates are whole numbers of any size, and there is no tolerance unless
you ask for one.

## Running it

    stet release -o out/match-shapes
    out/match-shapes --flip --scale examples/shelf.txt

```
7 outlines, 2 different pieces (any turn, flipping, scaling)

Piece  Quantity  Representative    Corners  Holes  Symmetry
    1         4  bracket (line 2)        6      0  none
    2         3  plate (line 6)          4      1  half turn, 2 mirror lines

Piece 1: bracket (line 2)
  upright (line 3)   turn -90°, move by (0, 30)             (x, y) -> (y, -x + 30)
  tilted (line 4)    turn about -53.13°, move by (-24, 32)  (x, y) -> ((3x + 4y - 120)/5, (-4x + 3y + 160)/5)
  mirrored (line 5)  flip, move by (70, 0)                  (x, y) -> (-x + 70, y)

Piece 2: plate (line 6)
  symmetry        turn 180° around (4, 23)         (x, y) -> (-x + 8, -y + 46)
  symmetry        mirror in the line x = 4         (x, y) -> (-x + 8, y)
  symmetry        mirror in the line y = 23        (x, y) -> (x, -y + 46)
  spare (line 7)  turn 90°, move by (28, 10)       (x, y) -> (-y + 28, x + 10)
  large (line 8)  scale by 1/2, move by (-10, 10)  (x, y) -> ((x - 20)/2, (y + 20)/2)
```

| Option | What counts as the same piece |
|-|-|
| `--turns no`, `half`, `quarter` or `any` | Copies that are turned that way. The default is `any`. |
| `--flip` | Mirror images too. |
| `--scale` | Larger and smaller copies too. |
| `--within N` | Near copies too, whose corners are off by N or less. It can't be used with `--scale`. |

A flip is left to right, so a top-to-bottom mirror image needs half turns too: `--flip --turns no`
doesn't match it.

With no file, or with `-`, it reads standard input. Each line holds a polygon in well-known text
(WKT): the outline, and then any holes. A name and a colon may come first. Blank lines are skipped, and
so are comments, which begin with `#`. To leave an outline out, put `#` and a space or a tab before it.
Without that space, as in `#10 washer: POLYGON ((...))`, the line is a mistake, so a name can't begin
with `#`. The text has to be UTF-8, even in comments.

    echo 'washer: POLYGON ((0 0, 6 0, 6 6, 0 6), (2 2, 4 2, 4 4, 2 4))' | out/match-shapes

A copy's steps are done in the order shown. A flip swaps left and right (x becomes -x), turning and
scaling are around (0, 0), and a positive turn is counterclockwise when y points up. Only an angle
marked "about" is rounded. The formula beside it is always exact.

After the list, each outline that has a hole with a real corner outside it gets a warning on standard
error. One cause is a hole that was written before its outline.

    match-shapes: warning: line 2: a hole reaches outside its outline

A corner on the outline isn't outside. Any other is outside if a ray from it crosses the outline an even
number of times. Only corners are checked, so there's no warning for a hole whose edge passes outside
between two corners, as across a notch.

A hole that's written twice counts as two, so its outline isn't the same piece as one that has it once. Each
outline in which two holes have the same real corners in order, from any start and in either direction, gets
a warning. Holes that only overlap, or lie inside each other, get none.

    match-shapes: warning: line 2: a hole is written twice

`--within` has a third warning, which is described below. Warnings are in the drawing's order, and for one
line they're in the order in which they're given here.

It exits with 0 on success, even with warnings, 1 for a mistake in the drawing, 2 for a wrong option or
a file that can't be read, and 3 if the output couldn't be written. A closed pipe ends it quietly with
141.

## Near copies

A copy that was turned by 30° has its corners rounded to the grid, so it matches nothing exactly.
`--within N` counts it anyway. N is a whole number, 1 or more, in the drawing's units. Two copies that
were both rounded are often more than 1 apart, so start with 2 or 3.

    out/match-shapes --flip --within 2 examples/rounded.txt

```
4 outlines, 1 piece (any turn, flipping, no scaling, within 2)

Piece  Quantity  Near  Representative    Corners  Holes  Symmetry
    1         4     2  bracket (line 2)        6      0  none

Piece 1: bracket (line 2)
  turned (line 3)    near copy          off by up to 0.43
  moved (line 4)     move by (0, -200)  (x, y) -> (x, y - 200)
  mirrored (line 5)  flipped near copy  off by up to 0.04
```

To fit one outline to another, it's flipped or not, as `--flip` allows, and the real corners of
the two outer rings are paired in order. The averages of those corners are put together, and it's turned
around that point: in each way that `--turns` allows or, for `any`, so that the sum of squared distances
is least. Then the holes are paired, without moving it again. The fit's *gap* is the greatest distance
between paired corners, rounded up to hundredths, and the outline is *near* if some gap is N or less.

The exact pieces are taken in order. If a piece's first outline is near the first outline of an earlier
piece that's still listed, all of its outlines join the one with the least gap, or the earliest on a
tie. Being near any other outline counts for nothing. Pieces stay in the order of their first outlines.

Then each piece's *representative* is its outline with the most exact symmetries, or the earliest on a
tie. Holes are included, whatever the options allow, and each turn and each mirror line counts as one.
(Without `--within`, all of a piece's outlines have as many, so it's the first.) There are two
exceptions, where the next best outline is shown:
- **No gap is ever more than N,** so an outline is passed over if another of its piece isn't near it.
- **No two representatives are near each other,** so an outline is passed over if it's near another
  piece's. If two pieces are in each other's way, the earlier gets its best outline for which the later has
  any that keeps both rules. The later then gets the best of those, even if it loses symmetries.

Both are most likely when N is barely large enough. So if a plate says `none` although it has a symmetric
copy, a larger N may help.

These steps settle a clash among any number of pieces, using only outlines that keep the first rule:
1. Each piece starts with its best outline.
2. In order, a piece whose outline is near an earlier piece's goes back to its first outline, and so does any
   whose outline is then near one that went back.
3. The pieces take turns, in order, until none can do better. Each takes its best outline for which all that
   are in the way are later pieces, and can give way. Those do so in order, each to its best outline that's
   near no other piece's.

An outline that an allowed motion lands exactly on the representative shows that motion, and any other
is a near copy. Quantity includes the near copies, and Near counts them. A near copy's row has no motion,
since none is exact. It shows the least gap from the representative without a flip, or if no such fit is
within N, the least with one.

**Rings with different numbers of real corners are never near.** Rounding can add or remove a real
corner, as on a finely divided arc, or at a point along a straight edge. Such a copy is listed as a
different piece, however large N is. So with `--within`, each piece whose representative has an almost
straight corner, holes included, gets a warning:

    match-shapes: warning: line 2: a corner is almost straight, so rounded copies may be listed as other pieces

A real corner is *almost straight* if it's less than 1.5 from the nearest point of the edge that would join
the real corners on either side of it, whatever N is. **This is only a hint.** A piece that's warned of may
be counted rightly, and one that isn't may still be split, as when N is too small.

## How it works

Each ring loses its needless corners (src/shape.stet). An outline is then described by its cycle of
squared edge lengths and exact turns, read from the corner where that's least, and its holes are
measured from that edge (src/signature.stet). Shapes are looked up by that signature, and by whatever
the options don't let a motion change (src/rules.stet, src/parts.stet), so they're never compared in
pairs. Six hundred outlines take about 0.03 s, and 100,000 take about 2 s.

With `--within`, each piece is tried against the listed ones that have rings of the same sizes
(src/near.stet). Floats rule out the fits that can't be near enough, allowing for their own rounding
(src/sketch.stet, src/pose.stet), and the rest are measured in whole numbers (src/fit.stet,
src/placement.stet). If a piece is then shown by a later outline, its others are measured again from
that (src/representative.stet, src/family.stet). Six hundred outlines of 150 corners take 0.1 to 0.5 s,
and 12,000 from 400 plates 3 to 12 s. Holes are looked up by their centers (src/locator.stet), so six
turned copies of a sheet with 80,000 holes take about 5 s. These take longer:
- Many thousands of pieces that stay listed and have as many corners: 36 s for 50,000 triangles.
- Round plates that differ only in how a round hole is twisted: 2.5 s for 600, but minutes for 12,000
  from 400 plates.
- Two pieces with hundreds of different rounded copies each, where every symmetric copy of the earlier is
  near every copy of the later: 14 s for 600, and four times as long for twice as many.
- Plates with dozens of holes, and an N that's larger than the plates: 6 s for 600.
- Round plates that are 10^12 or more across, where floats can't choose among the turns: 20 s for 600.

To check the holes, an outline is halved again and again, and each half is only tried against the
corners that are near it (src/containment.stet, src/bounds.stet). A round plate of 5,000 corners with
20,000 square holes takes about 0.4 s in all. It's slower if much of the outline surrounds each hole: at
that size, a spiral of 50 turns takes about 3 s, and a scribble that crosses itself everywhere 13 s.

## What's proved, checked and tested

The proofs run from a ring's list of points to the pieces, their exact motions and their gaps, and to
what an outline could be warned of, for coordinates of any size. Reading the text before that, and printing
after it, are only tested. src/similarity.stet says what it means to land, src/placement.stet what it
means to be within a gap, and src/ray.stet what it means to be outside. The longer arguments are in
src/proofs/.

The proofs are about rings as they're drawn, and not the area that they enclose. A real corner is one
where the line turns or doubles back, and two rings match if their real corners do, in order. Nothing
checks that a ring doesn't cross or retrace itself, or that a hole's edges stay inside its outline.

**Proved**
- A ring has all of the real corners that were drawn, in their order, and no others. It's refused just
  when those are all on one line (`Ring.through`).
- A ring's starting corner, its direction, a repeated point, a point along an edge and the order of the
  holes make no difference to the pieces or their motions (src/shape.stet).
- Each exact copy's motion is one that the options allow. That motion, and each symmetry, lands every
  corner and every hole exactly on the representative's, one for one (`parts.group`, `near.group`).
- Two outlines that an allowed motion matches are always in the same piece, and none of a
  representative's symmetries is missed (`parts.group`, `near.group`).
- Every outline is in exactly one piece, once, and the quantities add up to the number of outlines
  (`parts.group`, `near.group`).
- A near copy is never further off than its gap says, and no gap is more than N. That is, a motion that
  the options allow brings each of its corners, holes included, that close to its partner on the
  representative (`near.group`). That the gap is no larger than it need be, and that no near copy is
  missed, are only tested.
- Choosing the representatives moves no outline to another piece, and no piece to another place in the
  list (`near.as_pieces`). Which outline is chosen is only tested.
- An exact motion never mirrors a piece without `--flip`, never changes a distance without `--scale`, and
  only turns a piece as `--turns` permits (src/rules.stet).
- An outline is found to have a stray hole just when a hole has a real corner outside it
  (`containment.has_stray_hole`). A ray in any direction gives the same answer (`ray.any_ray_will_do`),
  and so does any copy, however it's turned, flipped or scaled, and wherever its rings start
  (`containment.copies_agree`).
- An outline is found to have a hole that's written twice just when two of its holes have the same real
  corners in order, from any start and in either direction (`Shape.has_repeated_hole`).
- An outline is found to have an almost straight corner just when one of its rings has a real corner that's
  less than 1.5 from some point of the edge between its neighbors (src/straightness.stet).
- No drawing reaches a panic in the code that finds the exact pieces, and no index in this program is out of range.

The proofs rely on the claims of Stet's libraries, such as its big-number arithmetic. They don't rule
out a panic inside a library, or running out of memory or time.

**Also checked on every run**
- Each exact motion is applied to every corner and compared with the representative before it's listed.
  That check is proved never to fail.
- Each square root behind a gap is checked, since the library's isn't proved. A wrong one would stop the
  run.

**Only tested**
- Reading the drawing and the options. For generated files, src/drawing.tests checks that just the
  outlines that were written are read, that a line with two polygons is refused, and that only a `#`
  and a space or a tab leave a polygon out.
- That each warning is printed just for the outlines that it applies to, once, in order and after the list,
  and that this changes neither the list nor the exit code. Also that an exactly turned or flipped copy has
  an almost straight corner just when its original does.
- What's printed. For generated drawings, src/report.tests reads back every count and formula, and
  carries out every step, turn around a center and mirror line as it's worded. Each has to agree with
  a slow model that tries every way of laying one outline on another (src/model.tests).
  test/large.py applies each copy's formula to large drawings and large coordinates.
- That printing never reaches one of the panics in src/wording.stet.
- Against the same model: which of several fitting motions is shown, which outline is the
  representative, the order of the pieces, and that each symmetry is printed once, apart from the one
  that does nothing.
- That `--within` centers and turns as described above, finds the least gap, joins the right pieces and
  chooses their representatives as described, so that none is near an earlier one. These rely on the
  floats never ruling out too much. The list is compared with slow models that try every pairing, on
  small drawings (src/near_model.tests) and at sizes up to 10^320 (test/near_exact.py). On crowded
  drawings, src/near.tests also checks that only the two exceptions ever keep a better outline from
  being shown, and that no piece could do better if a later one gave way. test/near_large.py and
  test/near_holes.py check the pieces and the time on large drawings.
- That with `--within`, an exact copy of the representative shows its motion, and isn't counted as near.
- That `--within` never reaches one of the panics in src/family.stet, src/sketch.stet or
  src/pose.stet.
- That a ring's real corners are on one line only when all of its drawn points are.
