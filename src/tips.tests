import ./geometry { point }
import ./helpers { contour, rectangle, unbent }

// A shape that's the same on both sides of x = 0, from the corners of its right half, top first.
fn mirrored(half: [(F64, F64)]) -> List<Edge> {
  contour(half.map(((x, y)) => point(x, y)) + half.reversed().map(((x, y)) => point(-x, y)))
}

// Asks about the ink between the places that are `x` to each side, at the height `y`.
fn is_tip_at(outline: [Edge], x: F64, y: F64) -> Bool {
  edges = unbent(outline)
  [left, right] = [point(-x, y), point(x, y)].map(at => {
    BorderPoint {
      at,
      on: edges.first_where(on => on.edge.distance_to(at) < 1e-9) else panic("it's off"),
    }
  }) else panic("there are two")

  answer = is_tip(edges, left, right)
  expect is_tip(edges, right, left) == answer
  answer
}

test "a wedge is a tip, whether its end is pointed, cut off or notched" {
  end = each<List<(F64, F64)>>([(0.0, 0.0)], [(5.0, 10.0)], [(0.0, 14.0), (5.0, 10.0)])
  expect is_tip_at(mirrored(end + [(50.0, 100.0)]), 25.0, 50.0)
}

test "a bar isn't a tip, though its point is" {
  pencil = mirrored([(0.0, 0.0), (10.0, 20.0), (12.0, 100.0)])
  expect not is_tip_at(pencil, 11.0, 60.0)
  expect is_tip_at(pencil, 5.0, 10.0)
}

test "a wedge that ends in a needle isn't a tip" {
  expect not is_tip_at(mirrored([(0.0, 0.0), (1.0, 20.0), (41.0, 100.0)]), 21.0, 60.0)
}

test "a waist isn't a tip, however little the ink widens before it ends" {
  arrow = mirrored([(0.0, 0.0), (each(5.01, 20.0), 10.0), (5.0, 10.5), (45.0, 90.5)])
  expect not is_tip_at(arrow, 25.0, 50.5)
}

test "a wedge whose point is buried in other ink isn't a tip" {
  wedge = mirrored([(0.0, 0.0), (50.0, 100.0)])
  expect not is_tip_at(wedge + rectangle(-30.0, -10.0, 30.0, 10.0), 25.0, 50.0)
}

test "a tip can run on from one contour to another, which overlaps or touches it" {
  top = mirrored(each<List<(F64, F64)>>([(0.0, -20.0), (8.0, 20.0)], [(0.0, -9.0), (5.0, 10.0)]))
  expect is_tip_at(mirrored([(5.0, 10.0), (50.0, 100.0)]) + top, 25.0, 50.0)
}
