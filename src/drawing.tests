import server/scenarios { CommandResult, run_command }
import ./helpers { polygon }
import ./main { triangle, with_tool }

test "reads names and holes, and skips comments and blank lines" {
  drawing = """
    # A comment: with a colon

     left plate : POLYGON ((0 0, 9 0, 0 9, 0 0), (1 1, 2 1, 1 2, 1 1))
    polygon((-1 -1,+1 -1,0 5))
    """
  expect parse(drawing) == [
    Outline { name: "left plate", line: 3, shape: polygon("0 0, 9 0, 0 9 / 1 1, 2 1, 1 2") },
    Outline { name: "", line: 4, shape: polygon("-1 -1, 1 -1, 0 5") },
  ]
}

test "reads a file that was saved on Windows" {
  expect parse("\u{feff}a: POLYGON ((0 0, 1 0, 0 1))\r\n\r\n")
    == [Outline { name: "a", line: 1, shape: polygon("0 0, 1 0, 0 1") }]
}

test "reads two files from Windows that were joined" {
  first = "\u{feff}a: POLYGON ((0 0, 1 0, 0 1))\r\n"
  second = "\u{feff}# dropped: POLYGON ((0 0, 2 0, 0 2))\r\n"
  expect parse(first + second).map(outline => outline.name) == ["a"]
}

test "a comment ends at a carriage return" {
  expect parse("# shelf\ra: POLYGON ((0 0, 1 0, 0 1))\r")
    == [Outline { name: "a", line: 2, shape: polygon("0 0, 1 0, 0 1") }]
}

test "one drawing may mix its line ends, and repeat a name" with scenarios {
  input = "\u{feff}a: POLYGON ((0 0, 4 0, 0 3))\r\n\r\n"
    + "b: polygon((10 3, 14 0, 12 0, 10 0, 10 3))\ra: POLYGON ((0 0, 4 0, 0 3))"
  stdout = """
    3 outlines, 1 piece (any turn, no flipping, no scaling)

    Piece  Quantity  Representative  Corners  Holes  Symmetry
        1         3  a (line 1)            3      0  none

    Piece 1: a (line 1)
      b (line 3)  move by (-10, 0)  (x, y) -> (x - 10, y)
      a (line 4)  already in place  (x, y) -> (x, y)

    """
  with_tool(() => {
    expect run_command("-", input: input) == CommandResult { stdout }
  })
}

// A triangle's line gives an outline with that name, and the other lines give none.
table Line | text: Str                        | triangle: Str? {
  named    | "a: POLYGON ((0 0, 1 0, 0 1))"   | "a"
  unnamed  | "POLYGON ((0 0, 1 0, 0 1))"      | ""
  blank    | " "                              | none
  remark   | "# shelf"                        | none
  left_out | "# a: POLYGON ((0 0, 1 0, 0 1))" | none
}

table Ending      | text: Str {
  unix            | "\n"
  windows         | "\r\n"
  converted_twice | "\r\r\n"
  old_mac         | "\r"
}

// Nobody who looks at the file can tell these from spaces, or from nothing.
table Indent       | text: Str {
  nothing          | ""
  spaces           | " \t"
  byte_order_mark  | "\u{feff}"
  no_break_space   | "\u{a0}"
  wide_space       | "\u{3000}"
  zero_width_space | "\u{200b}"
  direction_mark   | "\u{200e}"
}

test "the outlines that are read are just those that were written, each at its line" (
  lines: List<(Indent, Indent, Line, Ending)>,
) {
  var drawing = "", written = List<Outline>()
  for index, (outer, inner, line, ending) in lines {
    drawing.add("{outer.text}{inner.text}{line.text}{ending.text}")
    if line.triangle is some(name) {
      written.push(Outline { name, line: index + 1, shape: polygon("0 0, 1 0, 0 1") })
    }
  }

  expect parse(drawing) == written
  expect parse(drawing.trim_end()) == written
}

test "every blank character is invisible" {
  for code in 0..=0x10ffff {
    if Char.of(u32(code)) is some(char) and "{char}".is_blank() { expect is_invisible(char) }
  }
}

fn mistake(drawing: [u8]) -> Text {
  _ = parse(drawing) catch e { return "{e.line}:{e.column} {e.message}" }
  "no mistake"
}

test "a mistake is reported with its place" {
  expect mistake("\nLINESTRING (0 0, 1 1)")
    == "2:1 expected POLYGON, or a name and a colon before it"
  expect mistake("POLYGON ((0 0, 1.5 0, 0 1))") == "1:16 expected a whole number"
  expect mistake("POLYGON ((0 0, 1, 0 1))") == "1:17 expected a whole number"
  expect mistake("POLYGON ((0 0 0, 1 0 0))") == "1:15 expected a comma or a closing parenthesis"
  expect mistake("POLYGON ((0 0, 1 0, 0 1)") == "1:25 expected a comma or a closing parenthesis"
  expect mistake("POLYGON ((0 0, 1 1, 2 2))") == "1:10 the ring's points are all on one line"
  expect mistake("POLYGON ((0 0, 9 0, 0 9), (1 1))") == "1:27 the ring's points are all on one line"
  expect mistake([0xff]) == "1:1 the line isn't UTF-8"
}

test "a mistake in the drawing exits with 1, and prints no list" with scenarios {
  with_tool(() => {
    expect run_command("", input: triangle + "POLYGON ((0 0, 0.5 0, 0 1))") == CommandResult {
      exit_code: 1,
      stderr: "match-shapes: line 2, column 16: expected a whole number\n",
    }
  })
}

test "a flat hole stops the run" with scenarios {
  input = "a: {triangle}b: POLYGON ((0 0, 9 0, 0 9), (1 1, 2 2, 3 3))\n"
  with_tool(() => {
    expect run_command("", input: input) == CommandResult {
      exit_code: 1,
      stderr: "match-shapes: line 2, column 30: the ring's points are all on one line\n",
    }
  })
}

test "a second polygon on a line isn't silently lost" {
  expect parse("POLYGON ((0 0, 1 0, 0 1)) POLYGON ((0 0, 2 0, 0 2))") fails Mistake {
    column: 27,
    ..,
  }
}

test "a polygon before a colon isn't taken for a name" {
  expect mistake("POLYGON ((0 0, 1 0, 0 1))b: POLYGON ((0 0, 2 0, 0 2))") == "1:26 expected the end"
  expect mistake("POLYGON ((0 0, 1 0, 0 1)) # was: POLYGON ((0 0, 2 0, 0 2))")
    == "1:27 expected the end"
  expect parse(
    "POLYGON{each(Indent.all).text}((0 0, 1 0, 0 1)): POLYGON ((0 0, 2 0, 0 2))"
  ) fails Mistake { .. }
}

fn on_one_line(text: Str) -> Text { text.replace("\n", " ").replace("\r", " ") }

const spellings: List<Text> = [
  "POLYGON ((0 0, 1 0, 0 1))",
  "polygon((0 0,9 0,0 9),(1 1,2 1,1 2))",
  "Polygon\t( ( -1 0 , 1 0 , 0 1 ) )",
]

test "a line with two polygons is refused, whatever is around them" (filler: Text) {
  words = on_one_line(filler)
  before = each("", "a: ", "a{words}", "a{words}: ")
  between = each("", " ", ": ", words, "{words}: ")
  expect parse("{before}{each(spellings)}{between}{spellings[0]}") fails Mistake { line: 1, .. }
}

// What may come near the start of a line. An invisible mark is not a space.
table Symbol       | text: Str  | is_space: Bool {
  space            | " "        | true
  tab              | "\t"       | true
  no_break_space   | "\u{a0}"   | true
  wide_space       | "\u{3000}" | true
  digit            | "1"        | false
  letter           | "é"        | false
  hash             | "#"        | false
  colon            | ":"        | false
  zero_width_space | "\u{200b}" | false
  byte_order_mark  | "\u{feff}" | false
}

test "a polygon after a # is left out by a space, and otherwise refused at the #" (
  indent: Indent,
  filler: Text,
) {
  next = each(Symbol.all)
  drawing = "\n{indent.text}#{next.text}{on_one_line(filler)}{each(spellings)}"
  if next.is_space {
    expect parse(drawing) == []
  } else {
    expect mistake(drawing).starts_with("2:{indent.text.char_count() + 1} put a space")
  }
}

test "a polygon is counted or refused, unless its line begins with # and a space" {
  start = [each(Symbol.all), each(Symbol.all), each(Symbol.all)]
  line = start.map(char => char.text).join("") + each("", "a: ") + spellings[0]
  first_visible = start.find_where(char => char is :digit | :letter | :hash | :colon)
  is_left_out =
    first_visible is some(at) and start[at] is :hash and start.get(at + 1)?.is_space == true
  is_counted_or_refused = (parse(line).size == 1) catch _ { true }
  expect is_counted_or_refused != is_left_out
}

test "a polygon after a # is noticed however its beginning is spaced" {
  (first, second) = (each(Indent.all).text, each(Indent.all).text)
  expect mistake("  #polygon{first}({second}(0 0, 4 0, 0 3))").starts_with("1:3 put a space")
}

test "a comment with no polygon needs no space" {
  expect parse(each("#", "#title", "####", "#1 polygon (large): see over", "#((0 0))")) == []
}

test "comments are skipped, and a # inside a name is kept" with scenarios {
  input = """
    #title
    #1 polygon (large): see over
    # #10 washer: POLYGON ((0 0, 6 0, 6 6, 0 6), (2 2, 4 2, 4 4, 2 4))
    #\tPOLYGON ((0 0, 2 0, 0 1))
    #
    a #10: POLYGON ((0 0, 4 0, 0 3))
    """
  stdout = """
    1 outline, 1 piece (any turn, no flipping, no scaling)

    Piece  Quantity  Representative  Corners  Holes  Symmetry
        1         1  a #10 (line 6)        3      0  none

    """
  with_tool(() => {
    expect run_command("", input: input) == CommandResult { stdout }
  })
}

test "a part whose name begins with # stops the run" with scenarios {
  washer = "#10 washer: POLYGON ((0 0, 6 0, 6 6, 0 6), (2 2, 4 2, 4 4, 2 4))\n"
  with_tool(() => {
    expect run_command("", input: "a: {triangle}{washer}") == CommandResult {
      exit_code: 1,
      stderr: "match-shapes: line 2, column 1: put a space after the # to leave this outline out, "
        + "or begin its name with something else\n",
    }
  })
}

test "a name that only resembles a polygon is kept" {
  name = each("POLYGON", "polygon (large)", "plate ((rev 2))", "(0 0, 1 0, 0 1)", "washer #10")
  expect parse("{name}: {each(spellings)}").map(outline => outline.name) == [name]
}

test "damaged input is read or refused, and never panics" (position: u16, new_byte: u8?) {
  var input = copy "# é\né: POLYGON ((0 0, 9 0, -1 9), (1 1, 2 1, 1 2))\n".bytes
  index = Int(position) % input.size
  if new_byte is some(byte) { input[index] = byte } else { input.truncate(index) }
  _ = mistake(input)
}
