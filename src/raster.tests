import ./geometry { Point, point }
import ./helpers { contour, rectangle }

test "a border covers its share of a pixel" {
  filled = fill([Polygon { edges: rectangle(0.5, 0.0, 2.25, 1.5) }], 3, 2)
  expect filled.pixels == [128, 255, 64, 64, 128, 32]
}

test "the fill rule decides whether a contour inside another is a hole" {
  edges = rectangle(0.0, 0.0, 3.0, 1.0) + rectangle(1.0, 0.0, 2.0, 1.0)
  expect fill([Polygon { edges, rule: :nonzero }], 3, 1).pixels == [255, 255, 255]
  expect fill([Polygon { edges, rule: :even_odd }], 3, 1).pixels == [255, 0, 255]
}

test "polygons that touch leave no seam, whichever way they turn" {
  left = Polygon { edges: rectangle(0.0, 0.0, 1.3, 1.0) }
  right = Polygon { edges: rectangle(3.0, 0.0, 1.3, 1.0) }
  expect fill([left, right], 3, 1).pixels == [255, 255, 255]
}

data Corner { x: u8, y: u8 }
type Corners = List<Corner> where it.size <= 7
data Sketch { corners: Corners, rule: FillRule }
type Sketches = List<Sketch> where it.size <= 3

// Some corners are off each side of a 5 by 40 mask, which has two strips.
fn Sketch.polygon(self) -> Polygon {
  corners = @corners.map(corner => point(F64(corner.x) / 31.0 - 1.5, F64(corner.y) / 5.3 - 3.0))
  Polygon { edges: contour(corners), rule: @rule }
}

fn holds(polygon: Polygon, p: Point) -> Bool {
  var winding = 0
  for edge in polygon.edges {
    side = (edge.end - edge.start).cross(p - edge.start)
    if edge.start.y <= p.y < edge.end.y and side > 0.0 { winding += 1 }
    if edge.end.y <= p.y < edge.start.y and side < 0.0 { winding -= 1 }
  }

  if polygon.rule is :nonzero { winding != 0 } else { winding % 2 != 0 }
}

test "each pixel agrees with a count of the points in it that are inside" (
  sketches: Sketches,
  row: u8,
) {
  polygons = sketches.map(sketch => sketch.polygon())
  y = Int(row) % 40
  filled = fill(polygons, 5, 40)
  for x, pixel in filled.row(y) {
    var inside = 0
    for i in 0..16 * 255 {
      p = point(F64(x) + (F64(i / 16) + 0.5) / 255.0, F64(y) + (F64(i % 16) + 0.5) / 16.0)
      if polygons.any(polygon => holds(polygon, p)) { inside += 1 }
    }

    // The count can be out by half a level at each border that a scanline meets.
    expect (inside / 16 - pixel).abs() <= 3
  }
}
