// Draws a silhouette at the size and resolution that it will be printed.
import ./geometry { Edge, Transform }
import ./mask { Mask, Side }
import ./png { Dpi }
import ./raster { Polygon }
import ./svg { Silhouette }

const mm_per_inch = 25.4

// Past this many pixels from the page, a float is too coarse to subdivide a curve with.
const max_reach = 1e9

pub table BadSize | message: Str {
  no_pixels       | "the mask would be less than a pixel across, so raise --width or --dpi"
  too_many_pixels | "the mask would be over 65,535 pixels across, so lower --width or --dpi"
  too_far         | "a shape reaches too far outside the page"
}

pub fn pixels_per_mm(dpi: Dpi) -> F64 { F64(dpi) / mm_per_inch }

pub fn draw(silhouette: Silhouette, width_mm: F64, dpi: Dpi) -> Mask {
  width = side(width_mm * pixels_per_mm(dpi))
  scale = F64(width) / silhouette.page.width()
  height = side(silhouette.page.height() * scale)
  to_pixels = Transform.scaling(scale, scale).after(Transform { origin: -silhouette.page.low })

  var polygons = List<Polygon>()
  for shape in silhouette.shapes {
    var edges = List<Edge>()
    for drawn in shape.outline {
      curve = drawn.transformed(to_pixels)
      controls = [curve.start, curve.leaving, curve.arriving, curve.end]
      if not controls.all(control => control.length() <= max_reach) { fail BadSize.too_far }
      for step in geometry.flatten(1, t => curve.at(t)) { edges.push(step.edge) }
    }

    polygons.push(Polygon { edges, rule: shape.rule })
  }

  raster.fill(polygons, width, height)
}

fn side(pixels: F64) -> Side {
  if pixels < 0.5 { fail BadSize.no_pixels }
  pixels.round().to_int(1, mask.max_side) else fail BadSize.too_many_pixels
}
