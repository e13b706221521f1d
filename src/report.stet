// The parts list, as it's printed.
import printf
import unicode
import ./drawing { Outline }
import ./parts { Piece }
import ./rules { Rules, Turns }
import ./wording

pub fn parts_list(outlines: [Outline], rules: Rules) -> Text {
  pieces = parts.group(outlines.map(outline => outline.shape), rules)
  var text = heading(outlines.size, pieces.size, rules)
  if not pieces.is_empty() { text.add("\n{summary(pieces, outlines)}") }
  for at, piece in pieces { text.add(details(at + 1, piece, outlines)) }
  text
}

fn heading(outline_count: Int, piece_count: Int, rules: Rules) -> Text {
  outlines = outline_count.with_noun("outline", "outlines")
  pieces = piece_count.with_noun("piece", "different pieces")
  flipping = if rules.may_flip { "flipping" } else { "no flipping" }
  scaling = if rules.may_scale { "scaling" } else { "no scaling" }
  "{outlines}, {pieces} ({turning(rules.turns)}, {flipping}, {scaling})\n"
}

table turning(turns: Turns) -> Str {
  :no      => "no turning"
  :half    => "half turns"
  :quarter => "quarter turns"
  :any     => "any turn"
}

fn summary(pieces: [Piece], outlines: [Outline]) -> Text {
  proved require every piece in pieces { piece.fits(outlines.size) }

  titles: List<Text> = ["Piece", "Quantity", "Representative", "Corners", "Holes", "Symmetry"]
  var rows: List<List<Text>> = [titles]
  for at, piece in pieces {
    outline = outlines[piece.representative]
    rows.push([
      "{at + 1}",
      "{piece.quantity()}",
      label(outline),
      "{outline.shape.outline.corners.size}",
      "{outline.shape.holes.size}",
      wording.symmetry_summary(piece.symmetries),
    ])
  }

  unicode.format_table(rows, [:right, :right, :left, :right, :right])
}

// This is empty if the summary has said all that there is to say.
fn details(number: Int, piece: Piece, outlines: [Outline]) -> Text {
  proved require piece.fits(outlines.size)

  var rows = List<List<Text>>()
  for motion in piece.symmetries[1..] {
    rows.push(["  symmetry", wording.symmetry(motion), wording.formula(motion)])
  }

  for member in piece.copies {
    title = "  {label(outlines[member.index])}"
    rows.push([title, wording.steps(member.motion), wording.formula(member.motion)])
  }

  if rows.is_empty() { return "" }
  "\nPiece {number}: {label(outlines[piece.representative])}\n{unicode.format_table(rows, [])}"
}

// Names may repeat or be missing, so the line is always given.
fn label(outline: Outline) -> Text {
  if outline.name.is_empty() { return "line {outline.line}" }
  "{printf.replace_control_chars(outline.name)} (line {outline.line})"
}
