import ./helpers { polygon, turning }
import ./model
import ./near_model
import ./random_drawings
import ./rules { Turns }

const flipping = Rules { ..turning, may_flip: true }

// Each representative, with the index, the flip and the gap of each of its near copies.
pub type Listing = List<(Int, List<(Int, Bool, Whole)>)>

pub fn listing(shapes: [Shape], rules: Rules, within: Int) -> Listing {
  group(shapes, rules, Whole(within)).map(piece => {
    near = piece.near_copies.map(member => {
      (Int(member.index), member.fit.placement.flips, member.fit.gap)
    })

    (Int(piece.representative), near.sorted())
  })
}

pub fn plates(lengths: [Int]) -> List<Shape> {
  lengths.map(length => polygon("0 0, {length} 0, {length} 40, 0 40"))
}

test "the pieces and their near copies agree with the model" (
  seed: u64,
  turns: Turns,
  may_flip: Bool,
) {
  within = [1, 2, 4, 100][Int(seed % 4)]
  rules = Rules { turns, may_flip, may_scale: false }
  expect_as_in_model(random_drawings.rough(seed), rules, within)
}

pub fn expect_as_in_model(drawn: [model.Polygon], rules: Rules, within: Int) {
  expected = near_model.expected_pieces(drawn, rules, within).map(joined => {
    near = joined.near_copies.map(((index, flips, gap)) => (index, flips, Whole(gap)))
    (joined.piece.representative, near)
  })

  expect listing(drawn.map(model.shape_of), rules, within) == expected
}

test "being near a near copy counts for nothing" {
  expect listing(plates([100, 102, 104]), turning, 1) == [(0, [(1, false, Whole(100))]), (2, [])]
}

test "a piece joins the nearest representative, and the earliest on a tie" {
  expect listing(plates([100, 108, 105, 104]), turning, 3)
    == [(0, [(3, false, Whole(200))]), (1, [(2, false, Whole(150))])]
}

test "a near copy stays where it is when a nearer representative comes later" {
  expect listing(plates([100, 106, 107]), turning, 3) == [(0, [(1, false, Whole(300))]), (2, [])]
}

test "a mirror image needs a flip unless turning alone brings it near" {
  shapes = [
    polygon("0 0, 100 0, 52 80"),
    polygon("0 0, 100 0, 48 80"),
    polygon("0 0, 100 0, 47 80"),
  ]
  expect listing(shapes[..2], turning, 1) == [(0, []), (1, [])]
  expect listing(shapes[..2], turning, 2) == [(0, [(1, false, Whole(144))])]
  expect listing([shapes[0], shapes[2]], flipping, 1) == [(0, [(1, true, Whole(36))])]
  expect listing([shapes[0], shapes[2]], flipping, 3) == [(0, [(1, false, Whole(180))])]
}
