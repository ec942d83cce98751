// Draws a silhouette at the size and resolution that it will be printed, with its gaps closed.
import ./gaps { Outline }
import ./geometry { Curve, Transform }
import ./mask { Mask, Side }
import ./png { Dpi }
import ./raster
import ./svg { Silhouette }

const mm_per_inch = 25.4

// Past this many pixels from the page, a float is too coarse to subdivide a curve with.
const max_reach = 1e9

pub table BadSize | message: Str {
  no_pixels       | "the mask would be less than a pixel across, so raise --width or --dpi"
  too_many_pixels | "the mask would be over 65,535 pixels across, so lower --width or --dpi"
  too_far         | "a shape reaches too far outside the page"
}

pub fn pixels_per_mm(dpi: Dpi) -> F64 { F64(dpi) / mm_per_inch }

pub fn draw(silhouette: Silhouette, width_mm: F64, dpi: Dpi) -> Mask {
  width = side(width_mm * pixels_per_mm(dpi))
  scale = F64(width) / silhouette.page.width()
  height = side(silhouette.page.height() * scale)
  to_pixels = Transform.scaling(scale, scale).after(Transform { origin: -silhouette.page.low })

  var outlines = List<Outline>(), followed = Set<Course>()
  for shape in silhouette.shapes {
    var pieces = List<Curve>()
    for drawn in shape.outline {
      curve = drawn.transformed(to_pixels)
      controls = [curve.start, curve.leaving, curve.arriving, curve.end]
      if not controls.all(control => control.length() <= max_reach) { fail BadSize.too_far }
      pieces.append(pieces_of(curve, edit followed))
    }

    outlines.push(Outline { pieces, rule: shape.rule })
  }

  raster.fill(gaps.closed(outlines, width, height, pixels_per_mm(dpi)), width, height)
}

// A curve's control points, rounded enough to hide the error in working them out.
type Course = List<Int>

const steps_per_pixel = 64.0

fn course_of(curve: Curve) -> Course {
  [curve.start, curve.leaving, curve.arriving, curve.end].flat_map(control => {
    [control.x, control.y].map(pixels => (pixels * steps_per_pixel).round().to_int_clamped())
  })
}

// Shapes that fit together share a curve, which has to be cut into the same edges for both, or
// slivers would open between them. So it's always followed in the direction that it first had.
fn pieces_of(curve: Curve, edit followed: Set<Course>) -> List<Curve> {
  back = curve.reversed()
  if followed.has(course_of(back)) { return flat_pieces(back).map(piece => piece.reversed()) }

  followed.add(course_of(curve))
  flat_pieces(curve)
}

fn flat_pieces(curve: Curve) -> List<Curve> {
  geometry.flatten(1, t => curve.at(t)).map(step => curve.part(step.from, step.to))
}

fn side(pixels: F64) -> Side {
  if pixels < 0.5 { fail BadSize.no_pixels }
  pixels.round().to_int(1, mask.max_side) else fail BadSize.too_many_pixels
}
