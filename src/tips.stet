// Tells a tip from a stroke, since bending can squeeze a corner until its sides face each other.
//
// It follows the two sides of the ink together, to see whether they meet before they draw apart.
import math { pi }
import ./bending { BentEdge }
import ./geometry { Edge, Point, touching }

// A point that the font draws sharper than this is a stroke.
const needle_degrees = 20.0

// A point on the border of the ink, and the edge that it's on.
pub data BorderPoint { at: Point, on: BentEdge }

// Where the font draws it, and which way the outline runs there.
pub fn BorderPoint.drawn_at(self) -> Point { @on.curve.at(@along_curve()) }
pub fn BorderPoint.drawn_direction(self) -> Point { @on.curve.direction(@along_curve()) }

pub fn BorderPoint.along_curve(self) -> F64 {
  @on.from + (@on.to - @on.from) * @on.edge.fraction_at(@at)
}

// A walk along one side of the ink. `ahead` runs from where it has got to, along the edge `on`.
// `sense` is 1 if that's the way that the edge runs, and `paper` is 1 if the paper is clockwise
// from it. Otherwise they're -1.
data Walk { ahead: Edge, on: BentEdge, sense: F64, paper: F64 }

// Whether the ink between two places, on opposite sides of it, is part of a tip.
pub fn is_tip(edges: [BentEdge], first: BorderPoint, second: BorderPoint) -> Bool {
  across = second.at - first.at
  [1.0, -1.0].any(paper => {
    one = set_out(edges, first, across, paper)
    other = set_out(edges, second, -across, -paper)
    is_drawn_blunt(edges, one, other) and narrows_to_blunt_end(edges, one, other)
  })
}

fn is_drawn_blunt(edges: [BentEdge], one: Walk, other: Walk) -> Bool {
  (firsts, seconds) = (one.drawn_headings(edges), other.drawn_headings(edges))
  firsts.any(a => seconds.any(b => a.angle_to(b).abs().to_degrees() > needle_degrees))
}

fn narrows_to_blunt_end(edges: [BentEdge], first: Walk, second: Walk) -> Bool {
  var one = first, other = second, narrowest = F64.infinity()

  // Only a ring of even width could use up these steps.
  for _ in 0..2 * edges.size {
    // Edges are a little off their curves, so a change within their error isn't a widening.
    error = one.on.error + other.on.error + touching
    width_here = min(other.gap_to(one.ahead.start), one.gap_to(other.ahead.start))
    narrowest = min(narrowest, width_here + error)

    // Both sides go on, until one comes to the end of its edge. From here on, that's `one`.
    if one.gap_to(other.ahead.end) < other.gap_to(one.ahead.end) { swap(edit one, edit other) }
    one.ahead.start = one.ahead.end
    other.ahead.start = other.ahead.nearest_to(one.ahead.end)

    width = (other.ahead.start - one.ahead.start).length()
    if width < touching { return is_drawn_blunt(edges, one, other) }
    if width - error > narrowest { return false }
    narrowest = min(narrowest, width + error)
    one = one.turn(edges) else return false
  }

  false
}

// Starts a walk from a place that has ink in the direction `inward`.
fn set_out(edges: [BentEdge], spot: BorderPoint, inward: Point, paper: F64) -> Walk {
  sense = if spot.on.edge.step().cross(inward) * paper < 0.0 { 1.0 } else { -1.0 }
  Walk.along(spot, sense, paper).up_to_crossing(edges)
}

fn Walk.along(spot: BorderPoint, sense: F64, paper: F64) -> Walk {
  end = if sense > 0.0 { spot.on.edge.end } else { spot.on.edge.start }
  Walk { ahead: Edge { start: spot.at, end }, on: spot.on, sense, paper }
}

fn Walk.heading(self) -> Point { @on.edge.step() * @sense }
fn Walk.gap_to(self, p: Point) -> F64 { @ahead.distance_to(p) }

// Its heading in the font, at the place that it has got to. Where edges run together, a buried one
// may have strayed outside the real side, so this gives the heading of each.
fn Walk.drawn_headings(self, edges: [BentEdge]) -> List<Point> {
  at = @ahead.start
  edges.filter_map(on => {
    is_near = on.edge.distance_to(at) < on.error + @on.error + touching
    if not is_near or on.edge.step().length() < touching { return none }

    direction = BorderPoint { at, on }.drawn_direction()
    if on.edge.step().dot(@heading()) > 0.0 { direction } else { -direction }
  })
}

// Goes on by the edge that turns furthest toward the paper. Where contours overlap or touch, that
// keeps to the border of the ink, and off the edges that are buried in it. Returns none at the end
// of a line that has no ink.
fn Walk.turn(self, edges: [BentEdge]) -> Walk? {
  at = @ahead.end
  var best: Walk? = none, furthest = -pi
  for on in edges {
    if on.edge.is_clear_of(at.x, at.x) or on.edge.distance_to(at) >= touching { continue }

    for sense in [1.0, -1.0] {
      next = Walk.along(BorderPoint { at, on }, sense, @paper)
      angle = @heading().angle_to(next.heading()) * @paper
      is_way_back = angle.abs() > pi - 1e-6
      if next.ahead.step().length() >= touching and not is_way_back and angle > furthest {
        (best, furthest) = (next, angle)
      }
    }
  }

  (try best).up_to_crossing(edges)
}

// Cuts short what's ahead, at the first edge that meets it.
fn Walk.up_to_crossing(self, edges: [BentEdge]) -> Walk {
  var ahead = @ahead
  (left, right) = (min(ahead.start.x, ahead.end.x), max(ahead.start.x, ahead.end.x))
  for other in edges {
    if other.edge.is_clear_of(left, right) { continue }

    crossing = ahead.crossing(other.edge) else continue
    if (crossing - ahead.start).length() >= touching { ahead.end = crossing }
  }

  Walk { ..self, ahead }
}
