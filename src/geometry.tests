import ./helpers { distance_to }

data Spot { x: u8, y: u8 }

fn Spot.scaled(self) -> Point { point(F64(@x), F64(@y)) * 8.0 }

fn edges_of(curve: Curve) -> List<Edge> { flatten(1, t => curve.at(t)).map(step => step.edge) }

test "edges join end to end, and stay within the tolerance of their curve" (spots: [Spot; 4]) {
  curve = Curve {
    start: spots[0].scaled(),
    leaving: spots[1].scaled(),
    arriving: spots[2].scaled(),
    end: spots[3].scaled(),
  }

  edges = edges_of(curve)

  expect edges[0].start == curve.start and edges[edges.size - 1].end == curve.end
  for i in 1..edges.size { expect edges[i].start == edges[i - 1].end }
  for i in 0..=200 {
    on_curve = curve.at(F64(i) / 200.0)
    expect edges.any(edge => distance_to(edge, on_curve) <= tolerance)
  }
}

test "a straight line is one edge" {
  line = Curve.line(point(1.0, 2.0), point(900.0, 500.0))
  expect edges_of(line) == [Edge { start: line.start, end: line.end }]
}

test "a quadratic curve reaches halfway to its control point" {
  arch = Curve.quadratic(point(0.0, 0.0), point(3.0, 6.0), point(6.0, 0.0))
  expect arch.at(0.5) == point(3.0, 3.0)
  expect bounds_of([arch]) == Bounds { low: point(0.0, 0.0), high: point(6.0, 3.0) }
}

test "bounds hold all of a curve, and it touches each of their sides" (spots: [Spot; 4]) {
  [start, leaving, arriving, end] = spots.map(spot => spot.scaled()) else panic("it has four")
  curve = each(Curve { start, leaving, arriving, end }, Curve.quadratic(start, leaving, end))
  var seen = Bounds.empty()
  for i in 0..=1000 { seen = seen.including(curve.at(F64(i) / 1000.0)) }

  bounds = bounds_of([curve])
  for spare in [seen.low - bounds.low, bounds.high - seen.high] {
    expect -1e-9 <= spare.x <= 0.01 and -1e-9 <= spare.y <= 0.01
  }
}

test "transforms apply from right to left" {
  shift = Transform { origin: point(1.0, 0.0) }
  double = Transform.scaling(2.0, 2.0)
  expect double.after(shift).apply(point(1.0, 1.0)) == point(4.0, 2.0)
  expect shift.after(double).apply(point(1.0, 1.0)) == point(3.0, 2.0)
}

test "a curve that doubles back along a line is followed to its turn" {
  curve = Curve.quadratic(point(8.0, 0.0), point(4.0, 0.0), point(40.0, 0.0))
  edges = edges_of(curve)
  expect edges.any(edge => distance_to(edge, curve.at(0.1)) <= tolerance)
}

test "each step says which part of the curve it stands for, and how closely" (spots: [Spot; 3]) {
  curve = Curve.quadratic(spots[0].scaled(), spots[1].scaled(), spots[2].scaled())
  for step in flatten(3, t => curve.at(t)) {
    expect step.edge == Edge { start: curve.at(step.from), end: curve.at(step.to) }
    for i in 0..=10 {
      on_curve = curve.at(step.from + (step.to - step.from) * F64(i) / 10.0)
      expect distance_to(step.edge, on_curve) - 1e-9 <= step.error <= tolerance
    }
  }
}

test "a curve has a direction even where its control point is on an end" {
  (start, end) = (point(1.0, 1.0), point(31.0, 41.0))
  direction = Curve.quadratic(start, each(start, end), end).direction(each(0.0, 0.5, 1.0))
  expect (direction / direction.length() - point(0.6, 0.8)).length() < 1e-6
}
