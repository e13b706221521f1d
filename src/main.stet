// match-shapes: reads a drawing, and prints its parts list.
must only panic explicitly

import cli
import io
import system
import ./drawing { Outline }
import ./near
import ./parts { Piece }
import ./report
import ./rules { Rules, Turns }
import ./warnings
import ./whole { Whole }

// Groups the polygons in FILE, or in standard input, that are the same piece.
//
// Each line holds one polygon on whole numbers, with an optional name and any holes:
//   washer: POLYGON ((0 0, 6 0, 6 6, 0 6), (2 2, 4 2, 4 4, 2 4))
data Options {
  file: cli.FileOrDash?,
  turns: Turns = :any,  // how far a copy may be turned
  flip: Bool,           // match mirror images
  scale: Bool,          // match larger and smaller copies
  within: Tolerance?,   // also count copies whose corners are off by N or less
} where within is none or not scale, "--within can't be used with --scale"

Options is cli.Cli {
  file as "FILE", turns as "--turns TURNS", within as "--within N"
}

type Tolerance { units: Whole }

Tolerance is Shown {
  fn text(self) -> Text { "{@units}" }
}

Tolerance is FromText {
  misfit = "must be a whole number, 1 or more"

  fn read(text: Str) -> Tolerance? {
    units = try Whole.parse(text)
    if units.sign() > 0 { Tolerance { units } } else { none }
  }
}

fn read_input(file: cli.FileOrDash?) -> List<u8> {
  reader = io.reader_or_stdin(file?.path())
  reader.read_all()
}

fn find_pieces(outlines: [Outline], rules: Rules, within: Whole?) -> List<Piece> {
  claim every piece in result { piece.is_well_formed(outlines.size) }

  shapes = outlines.map(outline => outline.shape)
  match within {
    some(units) => near.group(shapes, rules, units)
    none => parts.group(shapes, rules)
  }
}

fn main() -> u8 {
  options = cli.read<Options>("match-shapes") catch e { return cli.report(e) }
  input = read_input(options.file) catch e { return io.report(2, "match-shapes: {e}") }
  outlines = drawing.parse(input) catch e {
    message = system.unquoted_line(e.message)
    return io.report(1, "match-shapes: line {e.line}, column {e.column}: {message}")
  }

  rules = Rules { turns: options.turns, may_flip: options.flip, may_scale: options.scale }
  within = options.within?.units
  pieces = find_pieces(outlines, rules, within)
  list = report.parts_list(outlines, pieces, rules, within)
  io.with_stdout(add => add(list)) catch e {
    return io.report(3, "match-shapes: the output is incomplete: {e}")
  }

  for warning in warnings.find(outlines, pieces, within is not none) {
    io.print_error("match-shapes: warning: line {warning.line}: {warning.concern.message}")
  }

  0
}
