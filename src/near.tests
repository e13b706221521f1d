import ./helpers { polygon }
import ./model
import ./near_model
import ./rules { Turns }

const turning = Rules { turns: :any, may_flip: false, may_scale: false }
const flipping = Rules { ..turning, may_flip: true }

// Each representative, with the index, the flip and the gap of each of its near copies.
type Listing = List<(Int, List<(Int, Bool, Whole)>)>

fn listing(shapes: [Shape], rules: Rules, within: Int) -> Listing {
  group(shapes, rules, Whole(within)).map(piece => {
    near = piece.near_copies.map(member => {
      (Int(member.index), member.fit.placement.flips, member.fit.gap)
    })

    (Int(piece.representative), near.sorted())
  })
}

fn plates(lengths: [Int]) -> List<Shape> {
  lengths.map(length => polygon("0 0, {length} 0, {length} 40, 0 40"))
}

test "the pieces and their near copies agree with the model" (
  seed: u64,
  turns: Turns,
  may_flip: Bool,
) {
  within = [1, 2, 4, 100][Int(seed % 4)]
  rules = Rules { turns, may_flip, may_scale: false }
  expect_as_in_model(near_model.random_drawing(seed), rules, within)
}

test "the representatives of a crowded drawing agree with the model" (
  seed: u64,
  turns: Turns,
  may_flip: Bool,
) {
  rules = Rules { turns, may_flip, may_scale: false }
  expect_as_in_model(near_model.crowded_drawing(seed), rules, 1 + Int(seed % 2))
}

fn expect_as_in_model(drawn: [model.Polygon], rules: Rules, within: Int) {
  expected = near_model.expected_pieces(drawn, rules, within).map(joined => {
    near = joined.near_copies.map(((index, flips, gap)) => (index, flips, Whole(gap)))
    (joined.piece.representative, near)
  })

  expect listing(drawn.map(model.shape_of), rules, within) == expected
}

test "being near a near copy counts for nothing" {
  expect listing(plates([100, 102, 104]), turning, 1) == [(0, [(1, false, Whole(100))]), (2, [])]
}

test "a piece joins the nearest representative, and the earliest on a tie" {
  expect listing(plates([100, 108, 105, 104]), turning, 3)
    == [(0, [(3, false, Whole(200))]), (1, [(2, false, Whole(150))])]
}

test "a near copy stays where it is when a nearer representative comes later" {
  expect listing(plates([100, 106, 107]), turning, 3) == [(0, [(1, false, Whole(300))]), (2, [])]
}

test "a mirror image needs a flip unless turning alone brings it near" {
  shapes = [
    polygon("0 0, 100 0, 52 80"),
    polygon("0 0, 100 0, 48 80"),
    polygon("0 0, 100 0, 47 80"),
  ]
  expect listing(shapes[..2], turning, 1) == [(0, []), (1, [])]
  expect listing(shapes[..2], turning, 2) == [(0, [(1, false, Whole(144))])]
  expect listing([shapes[0], shapes[2]], flipping, 1) == [(0, [(1, true, Whole(36))])]
  expect listing([shapes[0], shapes[2]], flipping, 3) == [(0, [(1, false, Whole(180))])]
}

// A plate whose top right corner is pushed out, so that it has no symmetry.
fn skewed(length: Int) -> Shape { polygon("0 0, {length} 0, {length + 1} 40, 0 40") }

fn representatives(shapes: [Shape], within: Int) -> List<Int> {
  listing(shapes, turning, within).map(piece => piece.0)
}

test "an outline is passed over for the next best if another isn't near it" {
  expect representatives([skewed(100)] + plates([103, 100]), 2) == [1]
  expect representatives([skewed(100)] + plates([103, 100, 98]), 2) == [2]
}

test "a piece keeps its first outline if the others aren't all near a better one" {
  expect representatives([skewed(100)] + plates([103, 98]), 2) == [0]
}

test "an outline is chosen if the farthest from it is just N away" {
  expect listing([skewed(100)] + plates([102, 98]), turning, 2)[0].1.last()
    == (2, false, Whole(200))
}
