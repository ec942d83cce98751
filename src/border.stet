// Finds the border of a bent letter's ink, without what's buried where contours overlap or touch.
import ./bending { BentEdge }
import ./geometry { Curve, Edge, Point, point, touching }
import ./tips { BorderPoint }

// In pixels. A point this far from an edge is clearly on one side of it.
const beside = 10.0 * touching

// `border` has the edges that part ink from paper. They only meet at their ends.
pub type Ink { edges: List<BentEdge>, pub readonly border: List<BentEdge> }

pub fn Ink.new(outline: [BentEdge]) -> Ink {
  edges = outline.flat_map(side => cut(side, outline.filter_map(corner => way_past(side, corner))))
  pieces = edges.flat_map(side => {
    cut(side, edges.filter_map(other => side.edge.crossing(other.edge)))
  })

  Ink { border: pieces.filter(piece => is_on_border(edges, piece.edge)), edges }
}

pub fn Ink.covers(self, p: Point) -> Bool { is_inside(@edges, p) }

// An edge strays a little from its curve, so it can pass a corner on the wrong side, and open a
// crack that the font doesn't have. If it does that at the start of `corner`, this returns a point
// for it to go through instead. It's just past the corner, or on it if the font has them touch.
fn way_past(side: BentEdge, corner: BentEdge) -> Point? {
  at = corner.edge.start
  if side.edge.is_clear_of(at.x - side.error, at.x + side.error) { return none }
  if side.edge.distance_to(at) > side.error + touching { return none }
  if not 0.0 < side.edge.fraction_at(at) < 1.0 { return none }

  drawn =
    offset(side.curve, corner.curve.at(corner.from), BorderPoint { at, on: side }.along_curve())
  if drawn.abs() < touching { return at }

  to_corner = clockwise(side.edge) * (drawn / drawn.abs())
  if to_corner.dot(at - side.edge.start) > 0.0 { none } else { at - to_corner * (10.0 * beside) }
}

// A step of one pixel, square to the edge.
fn clockwise(edge: Edge) -> Point { point(-edge.step().y, edge.step().x) / edge.step().length() }

// How far `p` is clockwise from the curve, which comes nearest to it at about `guess`.
fn offset(curve: Curve, p: Point, guess: F64) -> F64 {
  var t = guess
  for _ in 0..4 {
    velocity = curve.direction(t) * 3.0
    t = (t + velocity.dot(p - curve.at(t)) / velocity.dot(velocity)).clamp(0.0, 1.0)
  }

  curve.direction(t).cross(p - curve.at(t)) / curve.direction(t).length()
}

// The pieces of an edge that's led through these points. Each has some length.
fn cut(whole: BentEdge, points: [Point]) -> List<BentEdge> {
  inner = points.filter(at => (at - whole.edge.end).length() >= touching)
  var pieces = List<BentEdge>(), start = whole.edge.start, from = whole.from
  for end in inner.sorted_by(at => whole.edge.fraction_at(at)) + [whole.edge.end] {
    if (end - start).length() < touching { continue }

    to = BorderPoint { at: end, on: whole }.along_curve()
    pieces.push(BentEdge { ..whole, edge: Edge { start, end }, from, to })
    (start, from) = (end, to)
  }

  pieces
}

fn is_on_border(edges: [BentEdge], piece: Edge) -> Bool {
  middle = piece.start.mix(piece.end, 0.5)
  aside = clockwise(piece) * beside
  is_inside(edges, middle + aside) != is_inside(edges, middle - aside)
}

fn is_inside(edges: [BentEdge], p: Point) -> Bool {
  var winding = 0
  for bent in edges {
    (start, end) = (bent.edge.start, bent.edge.end)
    if (start.y <= p.y) == (end.y <= p.y) { continue }

    if start.mix(end, (p.y - start.y) / (end.y - start.y)).x > p.x {
      winding += if start.y < end.y { 1 } else { -1 }
    }
  }

  winding != 0
}
