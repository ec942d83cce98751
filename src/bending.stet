// Bends each letter's outline into its line's band, and subdivides it at the mask's resolution.
import ./geometry { Curve, Edge, Transform }
import ./layout { Layout, Line }
import ./title { Letter, Title }

// `line` counts from 0.
pub data BentLetter { character: Char, line: Size, distortion: F64, edges: List<BentEdge> }

// An edge in pixels, no further than `error` from the true outline. It's what became of the font's
// `curve`, between `from` and `to`.
pub data BentEdge { edge: Edge, error: F64, curve: Curve, from: F64, to: F64 }

// It's on the line that has the piece with the title's letter at this index.
pub spec fn BentLetter.is_with_its_piece(self, index: Int, text: Title, chosen: Layout) -> Bool {
  chosen.lines.get(@line) is some(line)
    and text.is_letter_in(index, line.first_piece, line.end_piece)
}

pub fn bend(text: Title, chosen: Layout, to_pixels: Transform) -> List<BentLetter> {
  proved require text.has_each_letter() and chosen.is_true(text)
  claim result.map(letter => letter.character) == text.letters.map(letter => letter.character)
  claim every i, letter in result {
    letter.is_with_its_piece(i, text, chosen) and letter.distortion <= chosen.worst
  }

  claim every i, letter in result {
    identical(letter.edges, bent_edges(text.letters[i], chosen.lines[letter.line], to_pixels))
  }

  line_ends = chosen.lines.map(line => text.pieces[line.end_piece - 1].end)
  var bent = List<BentLetter>()
  for index, letter in text.letters {
    number = line_ends.partition_point(end => end <= index)
    line = chosen.lines[number]
    bent.push(BentLetter {
      character: letter.character,
      line: number,
      distortion: line.band.distortion(line.bounds, letter.bounds),
      edges: bent_edges(letter, line, to_pixels),
    })
  }

  bent
}

fn bent_edges(letter: Letter, line: Line, to_pixels: Transform) -> List<BentEdge> {
  // A guide can wiggle once in each span, so a wide curve starts out in pieces that are narrower.
  pieces_per_unit = 4.0 * F64(line.band.upper.heights.spans()) / line.bounds.width()
  var edges = List<BentEdge>()
  for curve in letter.outline {
    pieces = (curve.bounds().width() * pieces_per_unit).ceil().to_int_clamped(1)
    steps =
      geometry.flatten(pieces, t => to_pixels.apply(line.band.place(line.bounds, curve.at(t))))

    for step in steps {
      edges.push(BentEdge {
        edge: step.edge,
        error: step.error,
        curve,
        from: step.from,
        to: step.to,
      })
    }
  }

  edges
}
