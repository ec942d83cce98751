// Finds the thinnest stroke of a letter, after it's been bent.
//
// A stroke is ink between two sides that face each other. Probes look straight across the ink
// from every piece of the outline, however short. A tip isn't a stroke, even where its sides face.
import parallel
import ./bending { BentEdge }
import ./geometry { Edge, Point, point, touching }
import ./tips { Place }

// `middle` is halfway across the stroke.
pub data Stroke { width: F64, middle: Point }

// How far a probe keeps from the end of its piece, if there's room. Any nearer, and the edges'
// error would make a stroke's square end look like a tip.
const clear_of_corner = 2.1 * geometry.tolerance

// In pixels. A probe that passes this near to a corner meets the side that leaves it.
const beside_corner = 1e-3

// Sides face each other if they're within 20 degrees of parallel. This is its cosine.
const facing = 0.94

// The sine of an angle that's too small to tell from none, on a curve.
const grazing = 0.01

// Where a probe's line meets an edge.
data Hit { distance: F64, place: Place, winding: Int, is_facing: Bool }

// Ink between two sides that face each other. It's a stroke, unless it's on a tip.
data Span { stroke: Stroke, near: Place, far: Place }

// Returns none for a letter that has no stroke, such as a triangle.
pub fn thinnest(edges: [BentEdge]) -> Stroke? {
  crossed = crossings(edges)
  corners = edges.map(bent => bent.edge.start) + crossed
  straight = thinnest_of(edges.flat_map(bent => spans_from(bent.edge, edges, corners)), edges)

  // A side is smooth until its curve ends, or another crosses it.
  sharp = edges.filter(bent => bent.from == 0.0).map(bent => bent.edge.start) + crossed
  thinnest_of(slanted_spans(edges, sharp, straight?.width else F64.infinity()), edges) else straight
}

fn thinnest_of(take spans: List<Span>, edges: [BentEdge]) -> Stroke? {
  spans.sort_by(span => span.stroke.width)
  first = try parallel.find_where(spans, span => not tips.is_tip(edges, span.near, span.far))
  spans[first].stroke
}

fn crossings(edges: [BentEdge]) -> List<Point> {
  var found = List<Point>()
  for i, bent in edges {
    for other in edges[..i] {
      is_next = other.edge.end == bent.edge.start
      if not is_next and bent.edge.crossing(other.edge) is some(at) { found.push(at) }
    }
  }

  found
}

// Cuts the edge wherever a corner is straight across from it. All the probes from one piece would
// meet the same edges in the same order, so the ink is thinnest at one end of the piece or the
// other.
fn spans_from(edge: Edge, edges: [BentEdge], corners: [Point]) -> List<Span> {
  length = edge.step().length()
  if length < touching { return [] }

  along = edge.step() / length
  across = point(-along.y, along.x)
  opposite = edges.filter(other => {
    (from, to) = (along.dot(other.edge.start - edge.start), along.dot(other.edge.end - edge.start))
    (from > 0.0 or to > 0.0) and (from < length or to < length)
  })

  var cuts: List<F64> = [0.0, length]
  for corner in corners {
    cut = along.dot(corner - edge.start)
    if 0.0 < cut < length { cuts.push(cut) }
  }

  cuts.sort_by(cut => cut)

  var spans = List<Span>(), hits = List<Hit>()
  for i in 1..cuts.size {
    if cuts[i] - cuts[i - 1] < touching { continue }

    inset = min(clear_of_corner, (cuts[i] - cuts[i - 1]) / 2.0)
    for distance in [cuts[i - 1] + inset, cuts[i] - inset] {
      start = edge.start + along * distance
      find_hits(edit hits, opposite, start, across)
      (near, far) = sides_at_start(hits) else continue
      stroke = Stroke { width: far.distance.abs(), middle: start + across * (far.distance / 2.0) }
      spans.push(Span { stroke, near: near.place, far: far.place })
    }
  }

  spans
}

// A short join that leans may have no place where one side is straight across from the other. It's
// then thinnest between two corners. This lists the joins like that which are under the limit.
fn slanted_spans(edges: [BentEdge], corners: [Point], limit: F64) -> List<Span> {
  var spans = List<Span>()
  for i, one in corners {
    for other in corners[..i] {
      if touching <= (other - one).length() < limit - touching
          and waist_between(one, other, edges) is some(span) {
        spans.push(span)
      }
    }
  }

  spans
}

// The ink has to be wider on both sides of the line between the corners, and a side that leaves one
// of them has to face a side that leaves the other.
fn waist_between(one: Point, other: Point, edges: [BentEdge]) -> Span? {
  width = (other - one).length()
  across = (other - one) / width
  aside = point(-across.y, across.x) * beside_corner
  left = try ink_over(edges, one - aside, across, width)
  right = try ink_over(edges, one + aside, across, width)
  for (near, far) in [(left.0.place, right.1.place), (right.0.place, left.1.place)] {
    (first, second) = (near.on.edge, far.on.edge)
    if first.distance_to(one) < touching
        and second.distance_to(other) < touching
        and are_facing(first.step(), second.step()) {
      return Span { stroke: Stroke { width, middle: one.mix(other, 0.5) }, near, far }
    }
  }

  none
}

fn are_facing(one: Point, other: Point) -> Bool {
  one.dot(other).abs() >= facing * one.length() * other.length()
}

// The ends of the stretch of ink that covers a probe for the whole of this width.
fn ink_over(edges: [BentEdge], start: Point, across: Point, width: F64) -> (Hit, Hit)? {
  var hits = List<Hit>()
  find_hits(edit hits, edges, start, across)
  find_ink(hits, (first, last) => first.distance <= 0.0 and last.distance >= width)
}

// Lists the hits along the whole line, in both directions, in order.
fn find_hits(edit hits: List<Hit>, edges: [BentEdge], start: Point, across: Point) {
  hits.clear()
  for bent in edges {
    edge = bent.edge
    (from, to) = (across.cross(edge.start - start), across.cross(edge.end - start))
    if (from < 0.0) == (to < 0.0) { continue }

    at = edge.start.mix(edge.end, from / (from - to))
    hits.push(Hit {
      distance: across.dot(at - start),
      place: Place { at, on: bent },
      winding: if from < 0.0 { 1 } else { -1 },
      is_facing: (to - from).abs() >= facing * edge.step().length(),
    })
  }

  hits.sort_by(hit => hit.distance)
}

// Returns the near and far ends of the stretch of ink that begins or ends at 0, if they face.
fn sides_at_start(hits: [Hit]) -> (Hit, Hit)? {
  (first, last) = try find_ink(hits, (first, last) => {
    first.is_facing
      and last.is_facing
      and last.distance - first.distance >= touching
      and min(first.distance.abs(), last.distance.abs()) < touching
  })

  if first.distance.abs() < touching { (first, last) } else { (last, first) }
}

// Returns the ends of the first stretch of ink that's wanted. It follows the winding number, since
// contours may overlap, and an edge that's buried in ink isn't a side.
fn find_ink(hits: [Hit], is_wanted: fn(Hit, Hit) -> Bool) -> (Hit, Hit)? {
  var winding = 0, entry = 0
  for i, hit in hits {
    winding += hit.winding
    if winding != 0 { continue }

    if hits.get(i + 1) is some(next) and not is_paper_between(hit, next) { continue }
    if is_wanted(hits[entry], hit) { return (hits[entry], hit) }
    entry = i + 1
  }

  none
}

// Contours that overlap or touch leave no gap. But edges stray a little from their curves, which
// can open one, so a narrow gap only counts if the font has it too.
fn is_paper_between(leaving: Hit, entering: Hit) -> Bool {
  (left, entered) = (leaving.place.on.edge, entering.place.on.edge)
  if left.distance_to(entering.place.at) > 2.0 * geometry.tolerance { return true }
  if entering.distance - leaving.distance < touching { return false }
  if leaving.winding == entering.winding { return false }
  if not are_facing(left.step(), entered.step()) { return true }  // It's a notch, and no seam.

  drawn_gap = entering.place.drawn_at() - leaving.place.drawn_at()
  drawn_gap.angle_to(leaving.place.drawn_direction()).sin() * F64(leaving.winding) > grazing
}
