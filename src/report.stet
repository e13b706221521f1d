// The parts list, as it's printed.
import printf
import unicode
import ./drawing { Outline }
import ./parts { Piece }
import ./rules { Rules, Turns }
import ./whole { Whole }
import ./wording

pub fn parts_list(outlines: [Outline], pieces: [Piece], rules: Rules, within: Whole?) -> Text {
  proved require every piece in pieces { piece.is_well_formed(outlines.size) }

  var text = heading(outlines.size, pieces.size, rules, within)
  if not pieces.is_empty() {
    text.add("\n{summary(pieces, outlines, within is not none)}")
  }

  for at, piece in pieces { text.add(details(at + 1, piece, outlines)) }
  text
}

fn heading(outline_count: Int, piece_count: Int, rules: Rules, within: Whole?) -> Text {
  outlines = outline_count.with_noun("outline", "outlines")
  pieces = piece_count.with_noun("piece", "different pieces")
  flipping = if rules.may_flip { "flipping" } else { "no flipping" }
  scaling = if rules.may_scale { "scaling" } else { "no scaling" }
  tolerance = if within is some(units) { ", within {units}" } else { "" }
  "{outlines}, {pieces} ({turning(rules.turns)}, {flipping}, {scaling}{tolerance})\n"
}

table turning(turns: Turns) -> Str {
  :no      => "no turning"
  :half    => "half turns"
  :quarter => "quarter turns"
  :any     => "any turn"
}

const near_column = 2

fn summary(pieces: [Piece], outlines: [Outline], uses_within: Bool) -> Text {
  proved require every piece in pieces { piece.is_well_formed(outlines.size) }

  var titles: List<Text> = ["Piece", "Quantity", "Representative", "Corners", "Holes", "Symmetry"]
  var alignments: List<unicode.Align> = [:right, :right, :left, :right, :right]
  if uses_within {
    titles.insert(near_column, "Near")
    alignments.insert(near_column, :right)
  }

  var rows: List<List<Text>> = [titles]
  for at, piece in pieces {
    outline = outlines[piece.representative]
    var row: List<Text> = [
      "{at + 1}",
      "{piece.quantity()}",
      label(outline),
      "{outline.shape.outline.corners.size}",
      "{outline.shape.holes.size}",
      wording.symmetry_summary(piece.symmetries),
    ]
    if uses_within { row.insert(near_column, "{piece.near_copies.size}") }
    rows.push(row)
  }

  unicode.format_table(rows, alignments)
}

// This is empty if the summary has said all that there is to say.
fn details(number: Int, piece: Piece, outlines: [Outline]) -> Text {
  proved require piece.is_well_formed(outlines.size)

  var rows = List<List<Text>>()
  for motion in piece.symmetries[1..] {
    rows.push(["  symmetry", wording.symmetry(motion), wording.formula(motion)])
  }

  var copies = List<(Size, List<Text>)>()
  for member in piece.copies {
    title = "  {label(outlines[member.index])}"
    copies.push(
      (member.index, [title, wording.steps(member.motion), wording.formula(member.motion)])
    )
  }

  for member in piece.near_copies {
    title = "  {label(outlines[member.index])}"
    kind = if member.fit.placement.flips { "flipped near copy" } else { "near copy" }
    copies.push((member.index, [title, kind, "off by up to {wording.hundredths(member.fit.gap)}"]))
  }

  copies.sort_by_int(((index, _)) => index)
  for (_, row) in take copies { rows.push(row) }

  if rows.is_empty() { return "" }
  "\nPiece {number}: {label(outlines[piece.representative])}\n{unicode.format_table(rows, [])}"
}

// Names may repeat or be missing, so the line is always given.
fn label(outline: Outline) -> Text {
  if outline.name.is_empty() { return "line {outline.line}" }
  "{printf.replace_control_chars(outline.name)} (line {outline.line})"
}
