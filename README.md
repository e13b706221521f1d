# Matching Shape Finder

`match-shapes` groups the polygons in a drawing that are the same piece turned, flipped or scaled.
It prints a parts list with quantities, each piece's symmetries, and the motion that takes every copy
onto its representative. Coordinates are whole numbers of any size, and there is no tolerance.

## Running it

    stet release -o out/match-shapes
    out/match-shapes --flip --scale examples/shelf.txt

```
7 outlines, 2 different pieces (any turn, flipping, scaling)

Piece  Quantity  Representative    Corners  Holes  Symmetry
    1         4  bracket (line 2)        6      0  none
    2         3  plate (line 6)          4      1  half turn, 2 mirror lines

Piece 1: bracket (line 2)
  upright (line 3)   turn -90°, move by (0, 30)             (x, y) -> (y, -x + 30)
  tilted (line 4)    turn about -53.13°, move by (-24, 32)  (x, y) -> ((3x + 4y - 120)/5, (-4x + 3y + 160)/5)
  mirrored (line 5)  flip, move by (70, 0)                  (x, y) -> (-x + 70, y)

Piece 2: plate (line 6)
  symmetry        turn 180° around (4, 23)         (x, y) -> (-x + 8, -y + 46)
  symmetry        mirror in the line x = 4         (x, y) -> (-x + 8, y)
  symmetry        mirror in the line y = 23        (x, y) -> (x, -y + 46)
  spare (line 7)  turn 90°, move by (28, 10)       (x, y) -> (-y + 28, x + 10)
  large (line 8)  scale by 1/2, move by (-10, 10)  (x, y) -> ((x - 20)/2, (y + 20)/2)
```

| Option | What counts as the same piece |
|-|-|
| `--turns no`, `half`, `quarter` or `any` | Copies that are turned that way. The default is `any`. |
| `--flip` | Mirror images too. |
| `--scale` | Larger and smaller copies too. |

With no file, or with `-`, it reads standard input. Each line holds a polygon in well-known text
(WKT): the outline, and then any holes. A name and a colon may come first. Blank lines, and lines that
begin with `#`, are skipped.

    echo 'washer: POLYGON ((0 0, 6 0, 6 6, 0 6), (2 2, 4 2, 4 4, 2 4))' | out/match-shapes

A copy's steps are done in the order shown. A flip swaps left and right (x becomes -x), turning and
scaling are around (0, 0), and a positive turn is counterclockwise when y points up. Only an angle
marked "about" is rounded. The formula beside it is always exact.

It exits with 0 on success, 1 for a mistake in the drawing, 2 for a wrong option or a file that can't
be read, and 3 if the output couldn't be written.

## How it works

Each ring loses its needless corners (src/shape.stet). An outline is then described by its cycle of
squared edge lengths and exact turns, read from the corner where that's least, and its holes are
measured from that edge (src/signature.stet). Shapes are looked up by that signature, and by whatever
the options don't let a motion change (src/rules.stet, src/parts.stet), so they're never compared in
pairs. Six hundred outlines take about 0.03 s, and 100,000 take about 2 s.

## What's proved, checked and tested

**Proved**
- The corner that a ring starts at, and whether it's repeated at the end, make no difference to the
  form that's stored. That form is all that the grouping is given.
- Every outline is in exactly one piece, once, and the quantities add up to the number of outlines.
- A motion that the options allow never mirrors a part without `--flip`, never changes a distance
  without `--scale`, and only leaves an upright edge pointing in a way that `--turns` permits.

**Checked on every run**
- Each copy's motion is one that the options allow. It, and each symmetry, lands the outline on the
  representative's outline and the holes on its holes, corner for corner. The check is proved to pass
  nothing else, and no motion is listed without it. If it ever failed, the program would stop and
  print no list.

**Only tested**
- That no match and no symmetry is missed, and that a ring's direction, its needless corners and the
  order of the holes don't matter. Generated drawings are compared with a slow model that tries every
  way of laying one outline on another (src/model.tests).
- That only needless corners are dropped.
- Reading the drawing and writing the report. test/large.py applies each copy's printed formula to
  large drawings.
