// Points, curves and outlines, and how a curve becomes straight edges. Everywhere in this program,
// x runs to the right and y runs down.

pub data Point { x: F64, y: F64 }
pub Point is vector

pub fn point(x: F64, y: F64) -> Point { Point { x, y } }
pub fn Point.dot(self, other: Point) -> F64 { @x * other.x + @y * other.y }
pub fn Point.length(self) -> F64 { @dot(self).sqrt() }

// Positive if `other` points clockwise from this, as down does from right.
pub fn Point.cross(self, other: Point) -> F64 { @x * other.y - @y * other.x }

// How far `other` points clockwise from this, in radians from -π to π.
pub fn Point.angle_to(self, other: Point) -> F64 { @cross(other).atan2(@dot(other)) }

// The point that's the fraction `t` of the way to `other`.
pub fn Point.mix(self, other: Point, t: F64) -> Point { self + (other - self) * t }

pub data Bounds { low: Point, high: Point }

// Bounds around nothing, which the first `join` replaces.
pub fn Bounds.empty() -> Bounds {
  far = point(F64.infinity(), F64.infinity())
  Bounds { low: far, high: -far }
}

pub fn Bounds.width(self) -> F64 { @high.x - @low.x }
pub fn Bounds.height(self) -> F64 { @high.y - @low.y }
pub fn Bounds.has_area(self) -> Bool { @width() > 0.0 and @height() > 0.0 }
pub fn Bounds.including(self, p: Point) -> Bounds { @join(Bounds { low: p, high: p }) }

pub fn Bounds.join(self, other: Bounds) -> Bounds {
  Bounds {
    low: point(min(@low.x, other.low.x), min(@low.y, other.low.y)),
    high: point(max(@high.x, other.high.x), max(@high.y, other.high.y)),
  }
}

// An affine map, given by where it takes the two unit steps and the origin.
pub data Transform {
  right: Point = Point { x: 1.0, y: 0.0 },
  down: Point = Point { x: 0.0, y: 1.0 },
  origin: Point = Point { x: 0.0, y: 0.0 },
}

pub fn Transform.scaling(x: F64, y: F64) -> Transform {
  Transform { right: point(x, 0.0), down: point(0.0, y) }
}

pub fn Transform.turning(radians: F64) -> Transform {
  right = point(radians.cos(), radians.sin())
  Transform { right, down: point(-right.y, right.x) }
}

pub fn Transform.apply(self, p: Point) -> Point { @apply_to_step(p) + @origin }
pub fn Transform.apply_to_step(self, step: Point) -> Point { @right * step.x + @down * step.y }

// The map that applies `first`, and then this one.
pub fn Transform.after(self, first: Transform) -> Transform {
  Transform {
    right: @apply_to_step(first.right),
    down: @apply_to_step(first.down),
    origin: @apply(first.origin),
  }
}

// A cubic Bézier curve. Lines are kept as curves too, since a band bends them.
pub data Curve { start: Point, leaving: Point, arriving: Point, end: Point }

pub fn Curve.line(start: Point, end: Point) -> Curve {
  Curve { start, leaving: start.mix(end, 1.0 / 3.0), arriving: start.mix(end, 2.0 / 3.0), end }
}

pub fn Curve.quadratic(start: Point, control: Point, end: Point) -> Curve {
  pull = 2.0 / 3.0
  Curve { start, leaving: start.mix(control, pull), arriving: end.mix(control, pull), end }
}

pub fn Curve.at(self, t: F64) -> Point {
  s = 1.0 - t
  @start * (s * s * s) + (@leaving * s + @arriving * t) * (3.0 * s * t) + @end * (t * t * t)
}

// Which way it's heading, at no particular length. A control point may lie on an end, which leaves
// no heading there, so this keeps just inside the ends.
pub fn Curve.direction(self, t: F64) -> Point {
  inside = t.clamp(1e-6, 1.0 - 1e-6)
  middle = @arriving - @leaving
  (@leaving - @start).mix(middle, inside).mix(middle.mix(@end - @arriving, inside), inside)
}

pub fn Curve.bounds(self) -> Bounds {
  (first, middle, last) = (@leaving - @start, @arriving - @leaving, @end - @arriving)
  var bounds = Bounds { low: @start, high: @start }.including(@end)
  for t in turns(first.x, middle.x, last.x) + turns(first.y, middle.y, last.y) {
    bounds = bounds.including(@at(t))
  }

  bounds
}

// Where a curve turns back along one axis, given the three steps between its control points. Its
// speed is a quadratic, and this form of the roots still works when that's really a line.
fn turns(first: F64, middle: F64, last: F64) -> List<F64> {
  (a, half_b) = (first - 2.0 * middle + last, middle - first)
  squared = half_b * half_b - a * first
  if squared < 0.0 { return [] }

  q = -half_b + if half_b < 0.0 { squared.sqrt() } else { -squared.sqrt() }
  [q / a, first / q].filter(t => 0.0 < t < 1.0)
}

pub fn Curve.part(self, from: F64, to: F64) -> Curve {
  (start, end) = (@at(from), @at(to))
  Curve {
    start,
    leaving: start + @direction(from) * (to - from),
    arriving: end - @direction(to) * (to - from),
    end,
  }
}

pub fn Curve.reversed(self) -> Curve {
  Curve { start: @end, leaving: @arriving, arriving: @leaving, end: @start }
}

pub fn Curve.transformed(self, by: Transform) -> Curve {
  Curve {
    start: by.apply(@start),
    leaving: by.apply(@leaving),
    arriving: by.apply(@arriving),
    end: by.apply(@end),
  }
}

// An outline is a list of curves that join up into closed contours.
pub fn bounds_of(outline: [Curve]) -> Bounds {
  var bounds = Bounds.empty()
  for curve in outline { bounds = bounds.join(curve.bounds()) }
  bounds
}

pub data Edge { start: Point, end: Point }

// In pixels. Points that are this near only differ by rounding.
pub const touching = 1e-6

pub fn Edge.step(self) -> Point { @end - @start }
pub fn Edge.nearest_to(self, p: Point) -> Point { @start.mix(@end, @fraction_at(p)) }
pub fn Edge.distance_to(self, p: Point) -> F64 { (p - @nearest_to(p)).length() }

// A quick test that it touches nothing between these two values of x.
pub fn Edge.is_clear_of(self, left: F64, right: F64) -> Bool {
  (low, high) = (left - touching, right + touching)
  (@start.x < low and @end.x < low) or (@start.x > high and @end.x > high)
}

// How far along the edge its nearest point to `p` is, from 0 to 1.
pub fn Edge.fraction_at(self, p: Point) -> F64 {
  squared = @step().dot(@step())
  if squared > 0.0 { ((p - @start).dot(@step()) / squared).clamp(0.0, 1.0) } else { 0.0 }
}

// Where the other edge crosses this one, or ends on it.
pub fn Edge.crossing(self, other: Edge) -> Point? {
  (from, to) = (other.step().cross(@start - other.start), other.step().cross(@end - other.start))
  if (from < 0.0) == (to < 0.0) { return none }

  at = @start.mix(@end, from / (from - to))
  if other.distance_to(at) < touching { at } else { none }
}

// How far an edge may be from the curve that it stands for, in pixels.
pub const tolerance = 0.05

// An edge that stands for a path between `from` and `to`, and is no further from it than `error`.
pub data Step { edge: Edge, from: F64, to: F64, error: F64 }

// Follows `path` from 0 to 1. It starts with `pieces` equal steps, and halves each until it's flat.
// Only five points of a step are tried, so none should have more than one wiggle.
pub fn flatten(pieces: Int, path: fn(F64) -> Point) -> List<Step> {
  require pieces > 0

  var steps = List<Step>(), from = 0.0, start = path(0.0)
  for piece in 1..=pieces {
    piece_end = F64(piece) / F64(pieces)
    var step = piece_end - from
    while from < piece_end {
      to = if from + 1.01 * step < piece_end { from + step } else { piece_end }
      edge = Edge { start, end: path(to) }

      // Comparing points that are equally far along also catches a curve that doubles back. The
      // factor allows for a bulge between the points that are tried. The outer two catch a sudden
      // turn near an end, where a band's guides go from one span to the next.
      var error = 0.0
      for part in [0.125, 0.25, 0.5, 0.75, 0.875] {
        stray = (path(from + part * (to - from)) - start.mix(edge.end, part)).length()
        error = max(error, stray / 0.8)
      }

      if error > tolerance {
        step = (to - from) / 2.0
        continue
      }

      steps.push(Step { edge, from, to, error })
      (from, start) = (to, edge.end)
      step *= 1.5
    }
  }

  steps
}
