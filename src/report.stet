// Says what was poured, and where the strokes are thinnest.
import parallel
import unicode
import ./page
import ./png { Dpi }
import ./pouring { Poured }
import ./strokes
import ./title

const strokes_listed = 5
const points_per_inch = 72.0

pub fn describe(poured: Poured, dpi: Dpi) -> Text {
  (width, height) = (poured.ink.width, poured.ink.height)
  size = "{in_mm(F64(width), dpi).to_fixed(1)} x {in_mm(F64(height), dpi).to_fixed(1)} mm"
  worst = poured.letters.max_by(letter => letter.distortion) else panic("a title has letters")
  sections = [
    "Mask: {width} x {height} pixels, {size} at {dpi} dpi\n"
      + "Worst letter: {worst.character} on line {worst.line + 1}, "
      + "with a distortion of {worst.distortion.to_fixed(2)}\n"
      + "Bands: {poured.bands_tried} tried, {poured.bands_crossed} rejected as their guides cross\n",
    line_table(poured),
    "Thinnest strokes:\n" + stroke_table(poured, dpi),
  ]

  sections.join("\n")
}

fn in_mm(pixels: F64, dpi: Dpi) -> F64 { pixels / page.pixels_per_mm(dpi) }

fn line_table(poured: Poured) -> Text {
  var rows: List<List<Text>> = [["line", "distortion", "words"]]
  for number, line in poured.layout.lines {
    var worst = 0.0
    for letter in poured.letters {
      if letter.line == number { worst = max(worst, letter.distortion) }
    }

    words = title.spell(poured.text.letters_in(line.first_piece, line.end_piece))
    rows.push(["{number + 1}", worst.to_fixed(2), words])
  }

  unicode.format_table(rows, [:right, :right, :left])
}

// Each letter is listed once at most, so that one hairline doesn't fill the table.
fn stroke_table(poured: Poured, dpi: Dpi) -> Text {
  var found = List<(Int, strokes.Stroke)>()
  for index, thinnest in parallel.map(poured.letters, letter => strokes.thinnest(letter.edges)) {
    if thinnest is some(stroke) { found.push((index, stroke)) }
  }

  found.sort_by(((_, stroke)) => stroke.width)

  var rows: List<List<Text>> = [["mm", "points", "pixels", "letter", "line", "x mm", "y mm"]]
  for (index, stroke) in found.first_items(strokes_listed) {
    letter = poured.letters[index]
    rows.push([
      in_mm(stroke.width, dpi).to_fixed(2),
      (stroke.width / F64(dpi) * points_per_inch).to_fixed(2),
      stroke.width.to_fixed(1),
      "{letter.character}",
      "{letter.line + 1}",
      in_mm(stroke.middle.x, dpi).to_fixed(1),
      in_mm(stroke.middle.y, dpi).to_fixed(1),
    ])
  }

  unicode.format_table(rows, List.filled(rows[0].size, unicode.Align.right))
}
