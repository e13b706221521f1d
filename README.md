# Matching Shape Finder

A parts drawing may have six hundred outlines but only forty different pieces. `match-shapes` finds the
outlines that are the same piece, although they're turned, flipped or scaled. It prints a parts list with
the quantity of each piece, its symmetries, and the motion that takes each copy onto it.

## Making a parts list

A drawing is a text file with one polygon on each line, in well-known text (WKT). A name and a colon may
come first. Then comes the outline, and then any holes. Coordinates are whole numbers of any size.

    plate: POLYGON ((0 20, 8 20, 8 26, 0 26), (2 22, 6 22, 6 24, 2 24))

Build the program, and run it on the sample drawing. With no file, or with `-`, it reads standard input.

    stet release -o out/match-shapes
    out/match-shapes --flip --scale examples/shelf.txt

```
7 outlines, 2 different pieces (any turn, flipping, scaling)

Piece  Quantity  Representative    Corners  Holes  Symmetry
    1         4  bracket (line 2)        6      0  none
    2         3  plate (line 6)          4      1  half turn, 2 mirror lines

Piece 1: bracket (line 2)
  upright (line 3)   turn -90°, move by (0, 30)             (x, y) -> (y, -x + 30)
  tilted (line 4)    turn about -53.13°, move by (-24, 32)  (x, y) -> ((3x + 4y - 120)/5, (-4x + 3y + 160)/5)
  mirrored (line 5)  flip, move by (70, 0)                  (x, y) -> (-x + 70, y)

Piece 2: plate (line 6)
  symmetry        turn 180° around (4, 23)         (x, y) -> (-x + 8, -y + 46)
  symmetry        mirror in the line x = 4         (x, y) -> (-x + 8, y)
  symmetry        mirror in the line y = 23        (x, y) -> (x, -y + 46)
  spare (line 7)  turn 90°, move by (28, 10)       (x, y) -> (-y + 28, x + 10)
  large (line 8)  scale by 1/2, move by (-10, 10)  (x, y) -> ((x - 20)/2, (y + 20)/2)
```

The table has a row for each piece. One outline of each piece is its *representative*, and the corners,
holes and symmetries in the row are that outline's.

Below the table, each piece lists its symmetries and its other copies. A copy's row says how to move it onto
the representative, first in steps and then as a formula. So `upright` lands on `bracket` if you turn it a
quarter clockwise and then move it up by 30.

The options say what counts as the same piece.

| Option | What it matches |
|-|-|
| `--turns no`, `half`, `quarter` or `any` | It matches copies that are turned that way. The default is `any`. |
| `--flip` | It matches mirror images too. |
| `--scale` | It matches larger and smaller copies too. |
| `--within N` | It matches near copies too, whose corners are off by N or less. It can't be used with `--scale`. |

### When to use `--within`

Use `--within N` if the drawing's corners were rounded. For example, a copy that was turned by 30° and
rounded to the grid matches nothing exactly, so it would be listed as another piece. N is a whole number,
1 or more, in the drawing's units. Two rounded copies are often more than 1 apart, so start with 2 or 3.

    out/match-shapes --flip --within 2 examples/rounded.txt

```
4 outlines, 1 piece (any turn, flipping, no scaling, within 2)

Piece  Quantity  Near  Representative    Corners  Holes  Symmetry
    1         4     2  bracket (line 2)        6      0  none

Piece 1: bracket (line 2)
  turned (line 3)    near copy          off by up to 0.43
  moved (line 4)     move by (0, -200)  (x, y) -> (x, y - 200)
  mirrored (line 5)  flipped near copy  off by up to 0.04
```

Quantity includes the near copies, and Near counts them. No motion lands a near copy exactly, so its row
shows its *gap*, which is how far its corners are off. An exact copy of the representative still shows its
motion.

## The finer rules

### Reading the drawing

The text has to be UTF-8, even in comments. Blank lines are skipped, and so are comments, which begin with
`#`. To leave an outline out, put `#` and a space or a tab before it. Without that space, as in
`#10 washer: POLYGON ((...))`, the line is a mistake, so a name can't begin with `#`.

The outline and each hole are *rings*. A ring may start anywhere and run either way, and it needn't repeat
its first point. Only its *real corners* count, which are those where the line turns or doubles back. Two
rings match if their real corners do, in order. A ring whose points are all on one line is a mistake.

The first mistake stops the run, and no list is printed. The exit code is 0 on success, 1 for a mistake in
the drawing, 2 for a wrong option or a file that can't be read, and 3 if the output couldn't be written. A
closed pipe ends the program quietly with 141.

### Motions and symmetries

A copy's steps are done in the order shown. Turning and scaling are around (0, 0), and a positive turn is
counterclockwise when y points up. Only an angle marked "about" is rounded, and the formula is always exact.

A flip swaps left and right, so x becomes -x. A top-to-bottom mirror image needs a half turn as well, so
`--flip --turns no` doesn't match it.

A piece's symmetries take its holes into account, and they're listed whatever the options allow.

### What counts as near

To fit one outline to another, the program flips it or not, as `--flip` allows, and pairs the real corners
of the two outer rings in order. It puts the averages of those corners together, and turns the outline
around that point in each way that `--turns` allows. For `any`, it takes the turn that makes the sum of
squared distances least. Then it pairs the holes, without moving the outline again.

The fit's gap is the greatest distance between paired corners, rounded up to hundredths. The outline is
*near* the other if some fit has a gap of N or less. A near copy's row shows its least gap from the
representative without a flip. If no such fit is within N, it shows the least with a flip.

The exact pieces are found first, and taken in order. If a piece's first outline is near the first outline
of an earlier piece that's still listed, all of its outlines join that piece. Where there's a choice, they
join the one with the least gap, flipped or not, or the earliest on a tie. Being near any other outline
counts for nothing.

### Which outline represents a piece

Pieces are listed in the order of their first outlines. A piece's representative is its best outline, which
is the one with the most exact symmetries, or the earliest on a tie. Each turn and each mirror line counts
as one. Without `--within`, that's always the first outline. With it, two rules can pass an outline over for
the next best:

- **No gap is ever more than N.** An outline is passed over if another of its piece isn't near it.
- **No two representatives are near each other.** If two pieces are in each other's way, the earlier gets
  its best outline for which the later has any that keeps both rules. The later then gets the best of
  those, even if it loses symmetries.

Three steps settle such a clash among any number of pieces. They use only outlines that keep the first rule.

1. Each piece starts with its best outline.
2. In order, a piece whose outline is near an earlier piece's goes back to its first outline. So does any
   piece whose outline is then near one that went back.
3. The pieces take turns, in order, until none can do better. Each takes its best outline for which all that
   are in the way are later pieces, and can give way. Those do so in order, each to its best outline that's
   near no other piece's.

### Warnings

Warnings go to standard error after the list, and they change neither the list nor the exit code. They're
in the drawing's order, and one line's warnings are in this order:

    match-shapes: warning: line 2: a hole reaches outside its outline
    match-shapes: warning: line 2: a hole is written twice
    match-shapes: warning: line 2: a corner is almost straight, so rounded copies may be listed as other pieces

1. **A hole reaches outside** if one of its real corners is outside the outline. One cause is a hole that
   was written before its outline. A corner on the outline isn't outside. Any other is outside if a ray from
   it crosses the outline an even number of times.
2. **A hole is written twice** if two holes have the same real corners in order, from any start and in
   either direction. They count as two holes, so the outline won't match one that has the hole once.
3. **A corner is almost straight** if it's a real corner that's less than 1.5 from the edge that would join
   the real corners on either side of it, whatever N is. This warning is only given with `--within`, for a
   representative or its holes. It's only a hint: a piece that's warned of may be counted rightly, and one
   that isn't may still be split, as when N is too small.

## Known limits

- **Rounding can split one piece into several.** Rings with different numbers of real corners are never
  near, however large N is. Rounding can add or remove a real corner on a finely divided arc, such as a
  small round hole, or at a point along a straight edge. The third warning is there for this.
- **A piece can say `none` although it has a symmetric copy,** because that copy was passed over. There's no
  warning. It's most likely when N is barely large enough, so a larger N may help.
- **Rings are matched as they're drawn,** and not by the area that they enclose. There's no warning for a
  ring that crosses or retraces itself, for holes that only overlap, or for a hole whose edge passes outside
  between two corners. A ring inside a hole counts as one more hole, also with no warning.
- **A comment can hide an outline.** If you join two files, and the first ends in a comment such as `# end`
  with no line end, the second's first line becomes part of that comment. A line that begins with `#` is
  also skipped if its polygon is miswritten, as in `#10 washer: POLYGON (0 0, 4 0, 0 3)`.

Most drawings are quick: 100,000 outlines take about 2 s. With `--within`, 600 outlines of 150 corners take
up to 0.5 s, and 12,000 take 3 to 12 s. It's slower in these cases:

- Thousands of pieces stay listed and have as many corners, as when N is too small. 50,000 triangles take 36 s.
- Round plates differ only in how a round hole is twisted. 12,000 take about eight minutes.
- Two pieces have hundreds of different rounded copies, and every symmetric copy of the earlier is near every
  copy of the later. 600 take 14 s, and twice as many take four times as long.
- Plates have dozens of holes and are smaller than N, or are round and 10^12 across. 600 take 6 to 20 s.

With any options, an outline that winds around 20,000 holes, such as a spiral or a scribble, takes 3 to 13 s.

## What's proved, and what's only tested

The proofs run from a ring's list of points to the pieces, their motions and their gaps, for coordinates of
any size. They rely on the claims of Stet's libraries, such as its big-number arithmetic. They don't rule
out a panic inside a library, or running out of memory or time.

### Proved

- A ring keeps all of the real corners that were drawn, in their order, and no others. It's refused just
  when those are all on one line (`Ring.through`).
- A ring's starting corner, its direction, a repeated point, a point along an edge and the order of the
  holes make no difference to the pieces or their motions (src/shape.stet).
- Every outline is in exactly one piece, once, and the quantities add up to the number of outlines. Two
  outlines that an allowed motion matches are always in the same piece (`parts.group`, `near.group`).
- Each exact copy's motion is one that the options allow. That motion, and each symmetry, lands every corner
  and every hole exactly on the representative's. No symmetry is missed (`parts.group`, `near.group`).
- An exact motion never mirrors a piece without `--flip`, never changes a distance without `--scale`, and
  only turns a piece as `--turns` permits (src/rules.stet).
- An allowed motion brings every corner of a near copy, holes included, within its gap of its partner on the
  representative. No gap is more than N (`near.group`).
- Choosing the representatives moves no outline to another piece, and no piece to another place in the list
  (`near.as_pieces`).
- A hole that reaches outside, a hole that's written twice and an almost straight corner are each found just
  when an outline has one (`containment.has_stray_hole`, `Shape.has_repeated_hole`, src/straightness.stet).
  Whether a hole reaches outside is the same for a ray in any direction (`ray.any_ray_will_do`), and for any
  exact copy (`containment.copies_agree`).
- No drawing reaches a panic in the code that finds the exact pieces, and no index in this program is out of
  range.

Two things are also checked on every run. Each exact motion is applied to every corner before it's listed,
and that check is proved never to fail. Each square root behind a gap is checked, since the library's isn't
proved, and a wrong one would stop the run.

### Only tested

- Reading the drawing and the options is only tested. So is the rule that a ring's real corners are on one
  line only when all of its drawn points are.
- Printing is only tested. src/report.tests reads back every count and formula, carries out every step as
  it's worded, and compares them with a slow model (src/model.tests). That also checks which motion is
  shown, the order of the pieces, and that each symmetry is printed once.
- It's only tested that `--within` fits outlines as described, finds the least gap, misses no near copy,
  joins the right pieces and never counts an exact copy of the representative as near. The list is compared
  with slow models that try every pairing (src/near_model.tests, test/near_exact.py).
- Which outline represents a piece is only tested, and so is the rule that no two representatives are near
  each other (src/representative.tests).
- It's only tested that each warning is printed for just the right lines, in order, and changes nothing else
  (src/warnings.tests), and that exact copies agree on an almost straight corner.
- It's only tested that no drawing reaches a panic in src/wording.stet, src/family.stet, src/sketch.stet or
  src/pose.stet.
- The scripts in test/ check the pieces, the formulas and the time on large drawings.

To check all of this, run `stet prove --thorough` and then `stet test --thorough --scripts`. AGENTS.md has a
map of the code.
