# Matching Shape Finder

`match-shapes` groups the polygons in a drawing that are the same piece turned, flipped or scaled.
It prints a parts list with quantities, each piece's symmetries, and the motion that takes every copy
onto its representative. Coordinates are whole numbers of any size, and there is no tolerance.

## Running it

    stet release -o out/match-shapes
    out/match-shapes --flip --scale examples/shelf.txt

```
7 outlines, 2 different pieces (any turn, flipping, scaling)

Piece  Quantity  Representative    Corners  Holes  Symmetry
    1         4  bracket (line 2)        6      0  none
    2         3  plate (line 6)          4      1  half turn, 2 mirror lines

Piece 1: bracket (line 2)
  upright (line 3)   turn -90°, move by (0, 30)             (x, y) -> (y, -x + 30)
  tilted (line 4)    turn about -53.13°, move by (-24, 32)  (x, y) -> ((3x + 4y - 120)/5, (-4x + 3y + 160)/5)
  mirrored (line 5)  flip, move by (70, 0)                  (x, y) -> (-x + 70, y)

Piece 2: plate (line 6)
  symmetry        turn 180° around (4, 23)         (x, y) -> (-x + 8, -y + 46)
  symmetry        mirror in the line x = 4         (x, y) -> (-x + 8, y)
  symmetry        mirror in the line y = 23        (x, y) -> (x, -y + 46)
  spare (line 7)  turn 90°, move by (28, 10)       (x, y) -> (-y + 28, x + 10)
  large (line 8)  scale by 1/2, move by (-10, 10)  (x, y) -> ((x - 20)/2, (y + 20)/2)
```

| Option | What counts as the same piece |
|-|-|
| `--turns no`, `half`, `quarter` or `any` | Copies that are turned that way. The default is `any`. |
| `--flip` | Mirror images too. |
| `--scale` | Larger and smaller copies too. |

A flip is left to right, so a top-to-bottom mirror image needs half turns too: `--flip --turns no`
doesn't match it.

With no file, or with `-`, it reads standard input. Each line holds a polygon in well-known text
(WKT): the outline, and then any holes. A name and a colon may come first. Blank lines are skipped, and
so are comments, which begin with `#`. To leave an outline out, put `#` and a space or a tab before it.
Without that space, as in `#10 washer: POLYGON ((...))`, the line is a mistake, so a name can't begin
with `#`. The text has to be UTF-8, even in comments.

    echo 'washer: POLYGON ((0 0, 6 0, 6 6, 0 6), (2 2, 4 2, 4 4, 2 4))' | out/match-shapes

A copy's steps are done in the order shown. A flip swaps left and right (x becomes -x), turning and
scaling are around (0, 0), and a positive turn is counterclockwise when y points up. Only an angle
marked "about" is rounded. The formula beside it is always exact.

After the list, each outline that has a hole with a real corner outside it gets a warning on standard
error. One cause is a hole that was written before its outline.

    match-shapes: warning: line 2: a hole reaches outside its outline

A corner on the outline isn't outside. Any other is outside if a ray from it crosses the outline an even
number of times. Only corners are checked, so there's no warning for a hole whose edge passes outside
between two corners, as across a notch.

It exits with 0 on success, even with warnings, 1 for a mistake in the drawing, 2 for a wrong option or
a file that can't be read, and 3 if the output couldn't be written. A closed pipe ends it quietly with
141.

## How it works

Each ring loses its needless corners (src/shape.stet). An outline is then described by its cycle of
squared edge lengths and exact turns, read from the corner where that's least, and its holes are
measured from that edge (src/signature.stet). Shapes are looked up by that signature, and by whatever
the options don't let a motion change (src/rules.stet, src/parts.stet), so they're never compared in
pairs. Six hundred outlines take about 0.03 s, and 100,000 take about 2 s.

To check the holes, an outline is halved again and again, and each half is only tried against the
corners that are near it (src/containment.stet, src/bounds.stet). A round plate of 5,000 corners with
20,000 square holes takes about 0.4 s in all. It's slower if much of the outline surrounds each hole: at
that size, a spiral of 50 turns takes about 3 s, and a scribble that crosses itself everywhere 13 s.

## What's proved, checked and tested

The proofs run from a ring's list of points to the pieces and their exact motions, and to which
outlines have a stray hole, for coordinates of any size. Reading the text before that, and printing
after it, are only tested. src/similarity.stet says what it means to land, src/ray.stet says what it
means to be outside, and the longer arguments are in src/proofs/.

The proofs are about rings as they're drawn, and not the area that they enclose. A real corner is one
where the line turns or doubles back, and two rings match if their real corners do, in order. Nothing
checks that a ring doesn't cross or retrace itself, or that a hole's edges stay inside its outline.

**Proved**
- A ring has all of the real corners that were drawn, in their order, and no others. It's refused just
  when those are all on one line (`Ring.through`).
- A ring's starting corner, its direction, a repeated point, a point along an edge and the order of the
  holes make no difference to the form that's stored. That form is all that the grouping is given
  (src/shape.stet).
- Each copy's motion is one that the options allow. It, and each symmetry, lands the outline on the
  representative's outline corner for corner, and the holes on its holes one for one (`parts.group`).
- Two outlines that an allowed motion matches are always in the same piece, and every motion that
  lands a representative on itself is among its symmetries (`parts.group`).
- Every outline is in exactly one piece, once, and the quantities add up to the number of outlines.
- Without `--flip`, an allowed motion never mirrors or flattens a triangle. Without `--scale`, it never
  changes a distance. It only leaves an upright edge pointing in a way that `--turns` permits
  (src/rules.stet).
- An outline is found to have a stray hole just when a hole has a real corner outside it
  (`containment.has_stray_hole`). A ray in any direction gives the same answer (`ray.any_ray_will_do`),
  and so does any copy, however it's turned, flipped or scaled, and wherever its rings start
  (`containment.copies_agree`).
- No drawing reaches a panic in the grouping's own code, and no index in this program is out of range.

The proofs rely on the claims of Stet's libraries, such as its big-number arithmetic. They don't rule
out a panic inside a library, or running out of memory or time.

**Also checked on every run**
- Each motion is applied to every corner and compared with the representative before it's listed.
  That check is proved never to fail.

**Only tested**
- Reading the drawing and the options. For generated files, src/drawing.tests checks that just the
  outlines that were written are read, that a line with two polygons is refused, and that only a `#`
  and a space or a tab leave a polygon out.
- That each outline with a stray hole is warned of once, in order and after the list, and that this
  changes neither the list nor the exit code.
- What's printed. For generated drawings, src/report.tests reads back every count and formula, and
  carries out every step, turn around a center and mirror line as it's worded. Each has to agree with
  a slow model that tries every way of laying one outline on another (src/model.tests).
  test/large.py applies each copy's formula to large drawings and large coordinates.
- That printing never reaches one of the panics in src/wording.stet.
- Against the same model: which of several fitting motions is shown, which outline is the
  representative, the order of the pieces, and that each symmetry is printed once, apart from the one
  that does nothing.
- That a ring's real corners are on one line only when all of its drawn points are.
