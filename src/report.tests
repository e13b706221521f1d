// Reads a printed parts list as its user would, and checks all that it says against the slow model.
import ./main { list_for }
import ./model { Matrix, ModelPiece, Point, Polygon }
import ./near_model
import ./random_drawings
import ./rules { Turns }

fn cells(row: Str) -> List<Text> {
  row.split_text("  ").map(cell => copy cell.trim()).filter(cell => not cell.is_empty())
}

fn number(text: Str) -> Int { text.to_int() else panic("a whole number is printed here") }

// Reads 3, -3/5 or sqrt(1/2).
fn amount(text: Str) -> F64 {
  if text.strip_prefix("sqrt") is some(squared) { return amount(unwrapped(squared)).sqrt() }
  (top, bottom) = text.cut('/')
  F64(number(top)) / F64(number(bottom else "1"))
}

fn unwrapped(text: Str) -> Str {
  expect text.starts_with("(") and text.ends_with(")")
  text[1..text.size - 1]
}

fn sides(text: Str, separator: Str) -> (Text, Text) {
  (left, some(right)) = text.cut_text(separator) else panic("the separator is printed here")
  (left, right)
}

// Reads the coefficients of 3x - y + 1.
fn coefficients(text: Str) -> [Int; 3] {
  var found = [0; 3]
  for term in text.replace(" - ", " + -").split_text(" + ") {
    digits = term.trim_suffix("x").trim_suffix("y")
    slot = if term.ends_with("x") { 0 } else if term.ends_with("y") { 1 } else { 2 }
    found[slot] += if digits == "" { 1 } else if digits == "-" { -1 } else { number(digits) }
  }

  found
}

// Reads 3x - y + 1 or (3x - y + 1)/5, as coefficients and a divisor.
fn coordinate(text: Str) -> ([Int; 3], Int) {
  (top, some(bottom)) = text.cut('/') else return (coefficients(text), 1)
  (coefficients(unwrapped(top)), number(bottom))
}

fn read_formula(text: Str) -> Matrix {
  (new_x, new_y) = sides(unwrapped(sides(text, "(x, y) -> ").1), ", ")
  (x, x_divisor) = coordinate(new_x)
  (y, y_divisor) = coordinate(new_y)
  Matrix {
    xx: x[0] * y_divisor,
    xy: x[1] * y_divisor,
    dx: x[2] * y_divisor,
    yx: y[0] * x_divisor,
    yy: y[1] * x_divisor,
    dy: y[2] * x_divisor,
    divisor: x_divisor * y_divisor,
  }.in_lowest_terms()
}

// A point that's being moved by hand. `slack` is how far off a rounded angle may have put it.
type Pin { x: F64, y: F64, slack: F64 = 0.0 }

fn Pin.follow(edit self, step: Str) {
  if step == "flip" {
    @x = -@x
  } else if step.strip_prefix("turn ") is some(turn) {
    (angle, center) = turn.cut_text(" around ")
    @move(center else "(0, 0)", times: -1.0)
    @turn(angle)
    @move(center else "(0, 0)")
  } else if step.strip_prefix("scale by ") is some(text) {
    scale = amount(text)
    self = Pin { x: @x * scale, y: @y * scale, slack: @slack * scale }
  } else if step.strip_prefix("move by ") is some(shift) {
    @move(shift)
  } else if step.strip_prefix("mirror in the line ") is some(line) {
    @mirror(line)
  } else {
    expect step == "already in place"
  }
}

fn Pin.move(edit self, shift: Str, times: F64 = 1.0) {
  (x, y) = sides(unwrapped(shift), ", ")
  @x += times * amount(x)
  @y += times * amount(y)
}

fn Pin.turn(edit self, angle: Str) {
  degrees = angle.trim_prefix("about ").trim_suffix("°").to_float() else panic("it's a number")
  (cosine, sine) = (degrees.to_radians().cos(), degrees.to_radians().sin())
  (@x, @y) = (cosine * @x - sine * @y, sine * @x + cosine * @y)
  if angle.starts_with("about ") { @slack += @x.hypot(@y) * 0.005.to_radians() }
}

fn Pin.mirror(edit self, line: Str) {
  (left, right) = sides(line, " = ")
  terms = coefficients(left).map(coefficient => F64(coefficient))
  (a, b) = (terms[0], terms[1])
  beyond = (a * @x + b * @y + terms[2] - amount(right)) / (a * a + b * b)
  (@x, @y) = (@x - 2.0 * beyond * a, @y - 2.0 * beyond * b)
}

// Splits at each comma that isn't in parentheses.
fn steps_in(words: Str) -> List<Text> {
  var steps = List<Text>()
  for phrase in words.split_text(", ") {
    ends_a_point = phrase.count(")") > phrase.count("(")
    if ends_a_point { steps[steps.size - 1].add(", {phrase}") } else { steps.push(phrase) }
  }

  steps
}

// A motion is settled by where it takes three points that aren't in line.
const pins: List<Point> = [(0, 0), (100, 0), (0, 100)]

fn expect_words_do(words: Str, matrix: Matrix) {
  for point in pins {
    var pin = Pin { x: F64(point.0), y: F64(point.1) }
    for step in steps_in(words) { pin.follow(step) }
    (x, y) = matrix.image(point)
    divisor = F64(matrix.divisor)
    expect (pin.x - F64(x) / divisor).hypot(pin.y - F64(y) / divisor) <= pin.slack + 1e-9
  }
}

fn expect_summary(row: Str, piece_number: Int, piece: ModelPiece) {
  mirrors = piece.symmetries.count(matrix => matrix.determinant() < 0)
  symmetry = match (piece.symmetries.size - mirrors, mirrors) {
    (1, 0) => "none"
    (1, 1) => "1 mirror line"
    (2, 0) => "half turn"
    (2, 2) => "half turn, 2 mirror lines"
    (4, 0) => "quarter turns"
    (4, 4) => "quarter turns, 4 mirror lines"
    else => panic("the grid has no other kind of symmetry")
  }

  expect cells(row) == [
    "{piece_number}",
    "{piece.copies.size + 1}",
    "line {piece.representative + 1}",
    "{piece.polygon[0].size}",
    "{piece.polygon.size - 1}",
    symmetry,
  ]
}

fn expect_details(section: Str, piece_number: Int, piece: ModelPiece) {
  rows = section.lines()
  expect rows[0] == "Piece {piece_number}: line {piece.representative + 1}"

  // The symmetry that does nothing isn't printed.
  var symmetries: List<Matrix> = [model.similarity(1, 0, false)], copies = List<(Int, Matrix)>()
  for row in rows[1..] {
    [title, words, formula] = cells(row) else panic("a row has three cells")
    matrix = read_formula(formula)
    expect_words_do(words, matrix)
    if title == "symmetry" {
      symmetries.push(matrix)
    } else {
      copies.push((number(title.trim_prefix("line ")) - 1, matrix))
    }
  }

  expect copies == piece.copies
  expect symmetries.size == piece.symmetries.size and Set.of(symmetries) == piece.symmetries
}

test "every printed step, center, mirror line and formula is the model's motion" (
  seed: u64,
  rules: Rules,
) {
  drawn = model.random_drawing(seed)
  pieces = model.expected_pieces(drawn, rules)
  var sections = list_for(drawn, rules).split_text("\n\n").list()
  expect sections.remove(0).starts_with("{drawn.size} outlines, {pieces.size} ")

  rows = sections.remove(0).lines()
  expect rows.size == pieces.size + 1
  for at, piece in pieces {
    expect_summary(rows[at + 1], at + 1, piece)
    has_details = piece.symmetries.size > 1 or not piece.copies.is_empty()
    if has_details { expect_details(sections.remove(0), at + 1, piece) }
  }

  expect sections.is_empty()
}

test "every printed count, near copy and gap is the model's" (
  seed: u64,
  turns: Turns,
  may_flip: Bool,
) {
  rules = Rules { turns, may_flip, may_scale: false }
  drawn = random_drawings.rough(seed)
  listed = near_model.expected_pieces(drawn, rules, 2)
  var sections = list_for(drawn, rules, Whole(2)).split_text("\n\n").list()
  expect sections.remove(0).starts_with("{drawn.size} outlines, {listed.size} ")

  rows = sections.remove(0).lines()
  expect rows.size == listed.size + 1
  for at, joined in listed {
    (piece, near_count) = (joined.piece, joined.near_copies.size)
    quantity = 1 + piece.copies.size + near_count
    expect cells(rows[at + 1])[1..4]
      == ["{quantity}", "{near_count}", "line {piece.representative + 1}"]
    if quantity == 1 and piece.symmetries.size == 1 { continue }

    details = sections.remove(0).lines()
    expect details.filter_map(row => cells(row)[0].strip_prefix("line ").map(number)).is_sorted()
    expect_details(details.filter(row => not row.contains("near")).join("\n"), at + 1, piece)
    expect details.filter(row => row.contains("near")).map(cells)
      == joined.near_copies.map(near_cells)
  }

  expect sections.is_empty()
}

fn near_cells(near: (Int, Bool, Int)) -> List<Text> {
  (index, flips, gap) = near
  kind = if flips { "flipped near copy" } else { "near copy" }
  ["line {index + 1}", kind, "off by up to {gap / 100}.{(gap % 100).zero_pad(2)}"]
}
