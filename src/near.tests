import ./helpers { polygon, turning }
import ./model
import ./near_model
import ./random_drawings
import ./representative { representatives, skewed }
import ./rules { Turns }

const flipping = Rules { ..turning, may_flip: true }

// Each representative, with the index, the flip and the gap of each of its near copies.
pub type Listing = List<(Int, List<(Int, Bool, Whole)>)>

pub fn listing(shapes: [Shape], rules: Rules, within: Int) -> Listing {
  group(shapes, rules, Whole(within)).map(piece => {
    near = piece.near_copies.map(member => {
      (Int(member.index), member.fit.placement.flips, member.fit.gap)
    })

    (Int(piece.representative), near.sorted())
  })
}

pub fn plates(lengths: [Int]) -> List<Shape> {
  lengths.map(length => polygon("0 0, {length} 0, {length} 40, 0 40"))
}

test "the pieces and their near copies agree with the model" (
  seed: u64,
  turns: Turns,
  may_flip: Bool,
) {
  within = [1, 2, 4, 100][Int(seed % 4)]
  rules = Rules { turns, may_flip, may_scale: false }
  expect_as_in_model(random_drawings.rough(seed), rules, within)
}

test "the representatives of a crowded drawing agree with the model" (
  seed: u64,
  turns: Turns,
  may_flip: Bool,
) {
  rules = Rules { turns, may_flip, may_scale: false }
  expect_as_in_model(random_drawings.crowded(seed), rules, 1 + Int(seed % 2))
}

fn expect_as_in_model(drawn: [model.Polygon], rules: Rules, within: Int) {
  expected = near_model.expected_pieces(drawn, rules, within).map(joined => {
    near = joined.near_copies.map(((index, flips, gap)) => (index, flips, Whole(gap)))
    (joined.piece.representative, near)
  })

  expect listing(drawn.map(model.shape_of), rules, within) == expected
}

test "being near a near copy counts for nothing" {
  expect listing(plates([100, 102, 104]), turning, 1) == [(0, [(1, false, Whole(100))]), (2, [])]
}

test "a piece joins the nearest representative, and the earliest on a tie" {
  expect listing(plates([100, 108, 105, 104]), turning, 3)
    == [(0, [(3, false, Whole(200))]), (1, [(2, false, Whole(150))])]
}

test "a near copy stays where it is when a nearer representative comes later" {
  expect listing(plates([100, 106, 107]), turning, 3) == [(0, [(1, false, Whole(300))]), (2, [])]
}

test "a mirror image needs a flip unless turning alone brings it near" {
  shapes = [
    polygon("0 0, 100 0, 52 80"),
    polygon("0 0, 100 0, 48 80"),
    polygon("0 0, 100 0, 47 80"),
  ]
  expect listing(shapes[..2], turning, 1) == [(0, []), (1, [])]
  expect listing(shapes[..2], turning, 2) == [(0, [(1, false, Whole(144))])]
  expect listing([shapes[0], shapes[2]], flipping, 1) == [(0, [(1, true, Whole(36))])]
  expect listing([shapes[0], shapes[2]], flipping, 3) == [(0, [(1, false, Whole(180))])]
}

test "an outline is passed over if it's near another piece's representative" {
  expect representatives([skewed(100)] + plates([105, 102]), 2) == [0, 1]
  expect representatives([skewed(100)] + plates([105, 102, 100]), 2) == [3, 1]
  expect representatives(plates([100]) + [skewed(106)] + plates([104]), 2) == [0, 1]
}

test "where two new representatives would be near, the earlier piece has its way" {
  expect representatives([skewed(100), skewed(108)] + plates([102, 106]), 2) == [2, 1]
  expect representatives([skewed(100), skewed(108)] + plates([102, 106, 108]), 2) == [2, 4]
}

test "the later piece may give way to an outline that's worse than its first" {
  expect representatives([skewed(100)] + plates([103, 106]) + [skewed(108)], 2) == [1, 3]
}

const unturned = Rules { ..turning, turns: :no }

// Each plate is a width, a height, and how far its top right corner is pushed out.
fn shown_among(sizes: [(Int, Int, Int)]) -> List<Int> {
  shapes = sizes.map(((x, y, skew)) => polygon("0 0, {x} 0, {x + skew} {y}, 0 {y}"))
  listing(shapes, unturned, 2).map(piece => piece.0)
}

test "being near an outline that's no longer shown is no clash" {
  first = (101, 44, 1)
  second = (102, 40, 1)
  for_first = (104, 43, 0)
  for_second = (100, 41, 0)
  expect shown_among([first, second, for_first]) == [0, 1]
  expect shown_among([first, second, for_second]) == [0, 1]
  expect shown_among([first, second, for_second, for_first]) == [3, 2]
}

test "a piece that goes back to its first outline can send another back too" {
  expect shown_among([(105, 40, 1), (109, 43, 1), (103, 43, 0), (104, 40, 0), (107, 43, 0)])
    == [0, 1, 2]
}

test "a piece can do better once a later one has made room" {
  expect shown_among([(107, 40, 1), (105, 41, 0), (102, 41, 1), (105, 40, 0), (101, 41, 0)])
    == [3, 4]
}

// This knows nothing of how a clash is settled.
test "no representative is near another, and only a rule keeps a better one from being shown" (
  seed: u64,
  turns: Turns,
  may_flip: Bool,
) {
  (rules, within) = (Rules { turns, may_flip, may_scale: false }, 1 + Int(seed % 2))
  drawn = random_drawings.crowded(seed)
  groups = near_model.expected_groups(drawn, rules, within)
  ranked = groups.map(outlines => near_model.by_symmetry(outlines, drawn, rules))
  shown = listing(drawn.map(model.shape_of), rules, within).map(piece => piece.0)
  expect keeps_rules(shown, groups, drawn, rules, within)

  asked = ranked.map(outlines => outlines[0])
  if keeps_rules(asked, groups, drawn, rules, within) { expect shown == asked }
  for at, outlines in ranked {
    place = outlines.find(shown[at]) else panic("a piece is shown by one of its own")
    for better in outlines[..place] {
      expect not keeps_rules(shown[..at] + [better] + shown[at + 1..], groups, drawn, rules, within)
    }
  }
}

// Nor does this. It tries every other way of showing each two pieces.
test "no piece could have a better outline if a later one gave way" (
  seed: u64,
  turns: Turns,
  may_flip: Bool,
) {
  (rules, within) = (Rules { turns, may_flip, may_scale: false }, 1 + Int(seed % 2))
  drawn = random_drawings.crowded(seed)
  groups = near_model.expected_groups(drawn, rules, within)
  shown = listing(drawn.map(model.shape_of), rules, within).map(piece => piece.0)
  for earlier, outlines in groups {
    for better in near_model.by_symmetry(outlines, drawn, rules) {
      if better == shown[earlier] { break }
      for later in earlier + 1..groups.size {
        for instead in groups[later] {
          var changed = copy shown
          changed[earlier] = better
          changed[later] = instead
          expect not keeps_rules(changed, groups, drawn, rules, within)
        }
      }
    }
  }
}

fn keeps_rules(
  shown: [Int],
  groups: [List<Int>],
  drawn: [model.Polygon],
  rules: Rules,
  within: Int,
) -> Bool {
  shown.size == groups.size and every at in 0..shown.size {
    groups[at].all(index => near_model.is_near(drawn[index], drawn[shown[at]], rules, within))
      and not shown[..at].any(
        index => near_model.is_near(drawn[shown[at]], drawn[index], rules, within)
      )
  }
}
