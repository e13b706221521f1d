import ./helpers { polygon, turning }
import ./model
import ./near_model
import ./random_drawings

fn gap_between(from: Str, to: Str, max_gap: Int) -> Whole? {
  Figure(polygon(from)).best_fit(Figure(polygon(to)), turning, Whole(max_gap)).map(fit => fit.gap)
}

test "the best fit agrees with the model" (seed: u64, turns: Turns, may_flip: Bool) {
  within = [1, 2, 4, 100][Int(seed % 4)]
  rules = Rules { turns, may_flip, may_scale: false }
  drawn = random_drawings.rough(seed).map(rings => rings.map(model.needed_corners))
  target = Figure(model.shape_of(drawn[0]))
  for rings in drawn {
    figure = Figure(model.shape_of(rings))
    expected = [false, may_flip].filter_map(flips => {
      near_model.least_gap(rings, drawn[0], flips, turns, within).map(gap => (gap, flips))
    })

    expect figure.best_fit(target, rules, Whole(100 * within))
        .map(fit => (fit.gap, fit.placement.flips))
      == expected.min().map(((gap, flips)) => (Whole(gap), flips))
  }
}

test "a hole gives up its nearest partner if that makes the gap less" {
  plate = "0 0, 90 0, 0 70"
  ours = "{plate} / 10 1, 30 1, 10 9 / 13 1, 33 1, 13 9"
  theirs = "{plate} / 12 1, 32 1, 12 9 / 15 1, 35 1, 15 9"
  expect gap_between(ours, theirs, each(200, 1000)) == Whole(200)
  expect gap_between(ours, theirs, 199) is none
}

test "two holes can't share a partner" {
  (plate, left, right) = ("0 0, 90 0, 0 70", "1 1, 5 1, 1 5", "41 1, 45 1, 41 5")
  expect gap_between("{plate} / {left} / {left}", "{plate} / {left} / {right}", 3999) is none
}

test "the holes choose among a square's turns" {
  square = "0 0, 40 0, 40 40, 0 40"
  hole = each("5 5, 9 5, 5 8", "35 5, 35 9, 32 5", "35 35, 31 35, 35 32", "5 35, 5 31, 8 35")
  expect gap_between("{square} / {hole}", "{square} / 6 5, 10 5, 6 8", 10_000) == Whole(100)
}

test "holes are paired exactly where floats can't tell them apart" {
  far = Int.max_value()
  plate = "0 0, {far} 0, 0 {far / 2}"
  ours = "{plate} / 10 1, 30 1, 10 9 / 13 1, 33 1, 13 9 / 10 20, 30 20, 10 28"
  theirs = "{plate} / 12 1, 32 1, 12 9 / 15 1, 35 1, 15 9 / 9 20, 29 20, 9 28"
  expect gap_between(ours, theirs, each(200, 100_000)) == Whole(200)
  expect gap_between(ours, theirs, 199) is none
}
