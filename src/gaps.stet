// Closes the hairline gaps in a silhouette, by adding patches to it.
//
// Scanlines look for paper that's narrow between two walls. They run across the page, then down it,
// and then across again. Each pass sees the earlier patches, so it can finish where gaps meet.
import parallel
import ./geometry { Curve, Edge, Point, Transform, point, tolerance, touching }
import ./mask { Side }
import ./raster { FillRule, Polygon, Scanner, Source, rows_per_strip, scanlines_per_row }

// A gap under 0.05 mm has to be closed, and one of 0.1 mm left open. Where two of the first cross,
// the hole is 0.07 mm across. Any more, and the patches in a round hole of 0.1 mm would meet.
const limit_mm = 0.07

// The cosine of just over 45 degrees. A gap that leans further is better measured the other way.
const most_lean = 0.7

// The cosine of just under 90 degrees. Walls that open wider than that make a bend, and no notch.
const widest_notch = 0.05

const scanline_step = 1.0 / F64(scanlines_per_row)

// The pass down the page looks this much closer, to meet any pinhole that could dim a pixel.
const closer = 4

// The limit for a gap, and how far two edges can stray from their curves, in a pass's own pixels.
data Gauge { limit: F64, slack: F64 }

// A shape, in pixels. Each piece is flat enough to be drawn as the edge between its ends.
pub data Outline { pieces: List<Curve>, rule: FillRule, is_patch: Bool = false }

// A piece that has paper on one side of it, from its upper end to its lower.
data Wall { piece: Curve, is_patch: Bool }

// The paper between two walls.
data Gap { left: Wall, right: Wall }

// The heights of the first and last scanlines on which a gap is narrow.
data Narrows { gap: Gap, top: F64, bottom: F64 }

// Returns the shapes, and patches for their gaps.
pub fn closed(
  take shapes: List<Outline>,
  width: Side,
  height: Side,
  pixels_per_mm: F64,
) -> List<Polygon> {
  gauge = Gauge { limit: limit_mm * pixels_per_mm, slack: 2.0 * tolerance }
  shapes.push(patches_across(shapes, height, gauge))

  down = patches_down(shapes, width, gauge)
  if not down.pieces.is_empty() {
    shapes.push(down)
    shapes.push(patches_across(shapes, height, gauge))
  }

  shapes.map(shape => shape.polygon())
}

fn Outline.polygon(self) -> Polygon {
  Polygon { edges: @pieces.map(piece => Edge { start: piece.start, end: piece.end }), rule: @rule }
}

// Swaps x and y, and scales both.
fn Outline.transposed(self, zoom: F64) -> Outline {
  flip = Transform { right: point(0.0, zoom), down: point(zoom, 0.0) }
  Outline { ..self, pieces: @pieces.map(piece => piece.transformed(flip)) }
}

fn patches_down(outlines: [Outline], width: Side, gauge: Gauge) -> Outline {
  zoom = F64(closer)
  zoomed = Gauge { limit: gauge.limit * zoom, slack: gauge.slack * zoom }
  patches_across(outlines.map(outline => outline.transposed(zoom)), width * closer, zoomed)
    .transposed(1.0 / zoom)
}

fn patches_across(outlines: [Outline], height: Size, gauge: Gauge) -> Outline {
  scanner = Scanner(outlines.map(outline => outline.polygon()), height)
  strips = parallel.filled_by(height.ceil_div(rows_per_strip), strip => {
    top = strip * rows_per_strip
    find_narrows(outlines, scanner, top, min(top + rows_per_strip, height), gauge)
      .flat_map(narrows => narrows.patch(gauge))
  })

  Outline { pieces: strips.flat_map(pieces => pieces), rule: :nonzero, is_patch: true }
}

fn find_narrows(
  outlines: [Outline],
  scanner: Scanner,
  top: Int,
  end: Int,
  gauge: Gauge,
) -> List<Narrows> {
  widest = (gauge.limit + gauge.slack) / most_lean
  var found = List<Narrows>(), latest = Map<(Source, Source), Int>()
  scanner.scan(top, end, (line, spans) => {
    y = (F64(line) + 0.5) * scanline_step
    var previous: raster.Span? = none
    for span in spans {
      if span.right - span.left < touching { continue }  // A line has no area, so it's no wall.

      before = replace(edit previous, span) else continue
      if not touching <= span.left - before.right < widest { continue }

      gap = Gap { left: wall_at(before.exit, outlines), right: wall_at(span.entry, outlines) }
      if not gap.is_narrow(y, gauge) { continue }

      walls = (before.exit, span.entry)
      if latest.get(walls) is some(i) and found[i].bottom == y - scanline_step {
        found[i].bottom = y
      } else {
        latest[walls] = found.size
        found.push(Narrows { gap, top: y, bottom: y })
      }
    }
  })

  found
}

fn wall_at(source: Source, outlines: [Outline]) -> Wall {
  outline = outlines[source.polygon]
  piece = outline.pieces[source.edge]
  Wall {
    piece: if piece.start.y < piece.end.y { piece } else { piece.reversed() },
    is_patch: outline.is_patch,
  }
}

fn Wall.fraction_at(self, y: F64) -> F64 { (y - @piece.start.y) / (@piece.end.y - @piece.start.y) }
fn Wall.at(self, y: F64) -> Point { point(@piece.start.mix(@piece.end, @fraction_at(y)).x, y) }

// The point on the true curve that the edge stands for at this height, and its direction there.
fn Wall.true_course(self, y: F64) -> (Point, Point) {
  direction = @piece.direction(@fraction_at(y))
  (@piece.at(@fraction_at(y)), direction / direction.length())
}

// It's measured between the true curves, since at a low resolution the edges stray from those by
// more than the limit.
fn Gap.is_narrow(self, y: F64, gauge: Gauge) -> Bool {
  width = @right.at(y).x - @left.at(y).x
  if width < 0.0 { return false }

  ((left, left_way), (right, right_way)) = (@left.true_course(y), @right.true_course(y))
  along = (left_way + right_way) / (left_way + right_way).length()
  across = (right - left).cross(along)

  // A patch's end is only where a pass left off, so it faces any wall. It has no true curve, so a
  // speck beside it may be all stray.
  if @left.is_patch or @right.is_patch {
    return width < gauge.slack or across < gauge.limit * along.y
  }

  left_way.dot(right_way) > widest_notch and across < gauge.limit * min(along.y / most_lean, 1.0)
}

// It overlaps its walls by a hair, so that rounding leaves no seam.
fn Narrows.patch(self, gauge: Gauge) -> List<Curve> {
  (left, right) = (@gap.left, @gap.right)
  almost_step = scanline_step - touching
  highest = max(@top - almost_step, max(left.piece.start.y, right.piece.start.y))
  lowest = min(@bottom + almost_step, min(left.piece.end.y, right.piece.end.y))
  (top, bottom) =
    (@gap.narrow_until(@top, highest, gauge), @gap.narrow_until(@bottom, lowest, gauge))
  hair = point(touching, 0.0)
  corners = [
    left.at(top) - hair,
    right.at(top) + hair,
    right.at(bottom) + hair,
    left.at(bottom) - hair,
  ]

  List.filled_by(4, i => Curve.line(corners[i], corners[(i + 1) % 4]))
}

// Starts at a height where it's narrow, and returns how near to `goal` it stays so.
fn Gap.narrow_until(self, start: F64, goal: F64, gauge: Gauge) -> F64 {
  if @is_narrow(goal, gauge) { return goal }

  var narrow = start, wide = goal
  while (wide - narrow).abs() > touching {
    middle = (narrow + wide) / 2.0
    if @is_narrow(middle, gauge) { narrow = middle } else { wide = middle }
  }

  narrow
}
