// What the user is warned of after the parts list.
import ./containment
import ./drawing { Outline }
import ./parts { Piece }
import ./straightness

pub table Concern | message: Str {
  stray_hole      | "a hole reaches outside its outline"
  repeated_hole   | "a hole is written twice"
  almost_straight | "a corner is almost straight, so rounded copies may be listed as other pieces"
}

pub data Warning { line: Int, concern: Concern }

// Returns the warnings in the order in which they're printed.
pub fn find(outlines: [Outline], pieces: [Piece], uses_within: Bool) -> List<Warning> {
  representatives = Set.of(pieces.map(piece => piece.representative))
  var found = List<Warning>()
  for index, outline in outlines {
    Outline { line, shape, .. } = outline
    if containment.has_stray_hole(shape) { found.push(Warning { line, concern: :stray_hole }) }
    if shape.has_repeated_hole() { found.push(Warning { line, concern: :repeated_hole }) }
    if uses_within
        and representatives.has(index)
        and straightness.has_almost_straight_corner(shape) {
      found.push(Warning { line, concern: :almost_straight })
    }
  }

  found
}
