// Reads a drawing. Each line has an optional name, and a polygon in well-known text (WKT):
//
//     washer: POLYGON ((0 0, 6 0, 6 6, 0 6), (2 2, 4 2, 4 4, 2 4))
import scan { Scanner }
import unicode
import ./shape { Ring, Shape }
import ./vector { Vector }
import ./whole { Whole }

// The name is empty if the line gave none.
pub data Outline { name: Text, line: Int, shape: Shape }

pub data Mistake { line: Int, column: Int, message: Text }

const letters = ascii_set_where(byte => byte.is_letter())
const number_ends = ascii_set(" \t,()")

pub fn parse(input: [u8]) -> List<Outline> {
  var outlines = List<Outline>()
  without_mark = input.strip_prefix("\u{feff}") else input
  for index, bytes in lines(without_mark) {
    line = index + 1
    text = bytes.utf8() else fail Mistake { line, column: 1, message: "the line isn't UTF-8" }
    var scanner = scan.new(text.trim_end())
    _ = scanner.eat_chars_while(is_invisible)
    if scanner.is_at_end() or is_comment(scanner.rest) { continue }
    outline = parse_outline(edit scanner, line) catch e {
      fail Mistake { line, column: e.column, message: e.message }
    }

    outlines.push(outline)
  }

  outlines
}

// A line ends at a LF, along with any CRs just before it, or at a CR by itself.
fn lines(input: [u8]) -> List<[u8]> {
  input.split('\n').list().flat_map(part => part.trim_end_chars("\r").split('\r').list())
}

// Any kind of space, or a mark such as the one that begins a file from Windows.
fn is_invisible(char: Char) -> Bool { char.is_space() or unicode.is_default_ignorable(char) }

// It takes a space after the # to leave a polygon out, since "#10 washer" may be meant as a name.
fn is_comment(text: Str) -> Bool {
  remark = text.strip_prefix("#") else return false
  (remark.chars.first() is some(next) and next.is_space()) or not has_polygon(remark)
}

fn has_polygon(text: Str) -> Bool {
  unicode.split_where(text, is_invisible).join("").lower_ascii().contains("polygon((")
}

fn parse_outline(edit scanner: Scanner, line: Int) -> Outline {
  if scanner.rest.starts_with("#") {
    fail scanner.error(
      "put a space after the # to leave this outline out, or begin its name with something else"
    )
  }

  name = if has_name(scanner.rest) { parse_name(edit scanner) } else { "" }
  shape = parse_polygon(edit scanner)
  scanner.expect_end()
  Outline { name, line, shape }
}

// What comes before a colon is a name, unless a polygon begins there, which would be lost in it.
fn has_name(text: Str) -> Bool {
  (name, some(_)) = text.cut(':') else return false
  not has_polygon(name)
}

fn parse_name(edit scanner: Scanner) -> Text {
  name = copy scanner.eat_until(':').trim()
  scanner.expect_token(":")
  name
}

fn parse_polygon(edit scanner: Scanner) -> Shape {
  start = next_offset(edit scanner)
  if not scanner.eat_word(letters).equals_no_case_ascii("POLYGON") {
    fail scanner.error_at(start, "expected POLYGON, or a name and a colon before it")
  }

  scanner.expect_token("(")
  outline = parse_ring(edit scanner)
  var holes = List<Ring>()
  while has_more(edit scanner) { holes.push(parse_ring(edit scanner)) }
  Shape(outline, holes)
}

fn parse_ring(edit scanner: Scanner) -> Ring {
  start = next_offset(edit scanner)
  scanner.expect_token("(")
  var points: List<Vector> = [parse_point(edit scanner)]
  while has_more(edit scanner) { points.push(parse_point(edit scanner)) }
  Ring.through(points) else fail scanner.error_at(start, "the ring's points are all on one line")
}

// Reads the comma after an item, or the parenthesis that ends the list.
fn has_more(edit scanner: Scanner) -> Bool {
  if scanner.eat_token(",") { return true }
  if scanner.eat_token(")") { return false }
  fail scanner.error("expected a comma or a closing parenthesis")
}

fn parse_point(edit scanner: Scanner) -> Vector {
  x = parse_coordinate(edit scanner)
  y = parse_coordinate(edit scanner)
  Vector { x, y }
}

fn parse_coordinate(edit scanner: Scanner) -> Whole {
  start = next_offset(edit scanner)
  number = Whole.parse(scanner.eat_until_one_of(number_ends))
  number else fail scanner.error_at(start, "expected a whole number")
}

fn next_offset(edit scanner: Scanner) -> Size {
  _ = scanner.skip_to_token()
  scanner.offset()
}
