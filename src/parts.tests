import ./helpers { edge_motion, polygon, turning }

const bracket = "0 0, 15 0, 15 5, 5 5, 5 10, 0 10"
const mirrored_bracket = "0 0, -15 0, -15 5, -5 5, -5 10, 0 10"

// The indexes of each piece's shapes.
fn groups(texts: [Str], rules: Rules) -> List<List<Int>> {
  group(texts.map(text => polygon(text)), rules).map(piece => {
    var indexes: List<Int> = [piece.representative]
    for member in piece.copies { indexes.push(member.index) }
    indexes
  })
}

fn motion_of_copy(original: Str, copied: Str, rules: Rules) -> Motion {
  group([polygon(original), polygon(copied)], rules)[0].copies[0].motion
}

test "a piece and its mirror image stay separate unless flipping is allowed" {
  expect groups([bracket, mirrored_bracket], turning) == [[0], [1]]
  expect groups([bracket, mirrored_bracket], Rules { ..turning, may_flip: true }) == [[0, 1]]
}

test "a mirror image that turning alone matches needs no flip" {
  (even, mirrored) = ("0 0, 2 0, 2 1, 1 1, 1 2, 0 2", "0 0, -2 0, -2 1, -1 1, -1 2, 0 2")
  motion = motion_of_copy(even, mirrored, Rules { ..turning, may_flip: each(false, true) })
  expect motion == edge_motion("0 0, 0 1", "0 0, 1 0")
}

test "a hole can make a symmetric outline differ from its mirror image" {
  plate = "0 0, 9 0, 9 6, 0 6"
  expect groups(["{plate} / 1 1, 2 1, 1 2", "{plate} / 8 1, 7 1, 8 2"], turning) == [[0], [1]]
}

test "each choice of turns joins more copies" {
  drawn = [
    bracket,
    "1 1, 16 1, 16 6, 6 6, 6 11, 1 11",
    "0 0, -15 0, -15 -5, -5 -5, -5 -10, 0 -10",
    "0 0, 0 15, -5 15, -5 5, -10 5, -10 0",
    "0 0, 9 12, 5 15, -1 7, -5 10, -8 6",
  ]
  expect groups(drawn, Rules { ..turning, turns: :no }) == [[0, 1], [2], [3], [4]]
  expect groups(drawn, Rules { ..turning, turns: :half }) == [[0, 1, 2], [3], [4]]
  expect groups(drawn, Rules { ..turning, turns: :quarter }) == [[0, 1, 2, 3], [4]]
  expect groups(drawn, turning) == [[0, 1, 2, 3, 4]]
}

test "scaling may be irrational" {
  squares = ["0 0, 1 0, 1 1, 0 1", "0 0, 3 0, 3 3, 0 3", "1 0, 0 1, -1 0, 0 -1"]
  expect groups(squares, turning) == [[0], [1], [2]]
  expect groups(squares, Rules { ..turning, may_scale: true }) == [[0, 1, 2]]
  expect groups(squares, Rules { ..turning, turns: :quarter, may_scale: true }) == [[0, 1], [2]]
}

test "the smallest turn is chosen, and counterclockwise wins a tie" {
  expect motion_of_copy("0 0, 5 0, 5 5, 0 5", "0 0, 3 4, -1 7, -4 3", turning).factor
    == Vector(4, 3)
  expect motion_of_copy("0 0, 2 0, 2 1, 0 1", "0 0, 1 0, 1 2, 0 2", turning).factor == Vector(0, 1)
  expect motion_of_copy("0 0, 10 0, 10 5, 0 5", "0 0, 6 8, 2 11, -4 3", turning).factor
    == Vector(3, -4)
}

test "one unit tells apart shapes that are too large for floats" {
  (low, high) = (Int.min_value(), Int.max_value())
  drawn = [
    "{low} {low}, {high} {low}, {low} 0",
    "{high} {high}, {low} {high}, {high} -1",
    "{high} {high}, {low} {high}, {high} 0",
  ]
  expect groups(drawn, Rules { turns: :any, may_flip: true, may_scale: true }) == [[0, 1], [2]]
}

expect group([], turning).is_empty()
