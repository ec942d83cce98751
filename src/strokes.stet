// Finds the thinnest stroke of a letter, after it's been bent.
//
// A stroke is ink between two sides that face each other. From points all around the outline, it
// looks straight across the ink to the far side. A tip isn't a stroke, even where its sides face.
import ./bending { BentEdge }
import ./geometry { Point, point, touching }
import ./tips { Place }

// `middle` is halfway across the stroke.
pub data Stroke { width: F64, middle: Point }

const probes = 400

// Sides face each other if they're within 20 degrees of parallel. This is its cosine.
const facing = 0.94

// The sine of an angle that's too small to tell from none, on a curve.
const grazing = 0.01

// Where a probe's line meets an edge.
data Hit { distance: F64, place: Place, winding: Int, is_facing: Bool }

// Returns none for a letter that has no stroke, such as a triangle.
pub fn thinnest(edges: [BentEdge]) -> Stroke? {
  spacing = edges.sum(bent => bent.edge.step().length()) / F64(probes)
  var spans = List<(Stroke, Place, Place)>(), hits = List<Hit>(), next = spacing / 2.0
  for bent in edges {
    edge = bent.edge
    length = edge.step().length()
    while next < length {
      along = edge.step() / length
      start = edge.start + along * next
      across = point(-along.y, along.x)
      find_hits(edit hits, edges, start, across)
      if sides_at_start(hits) is some((near, far)) {
        stroke = Stroke { width: far.distance.abs(), middle: start + across * (far.distance / 2.0) }
        spans.push((stroke, near.place, far.place))
      }

      next += spacing
    }

    next -= length
  }

  spans.sort_by(((stroke, _, _)) => stroke.width)
  (stroke, _, _) = try spans.first_where(((_, near, far)) => not tips.is_tip(edges, near, far))
  stroke
}

// Lists the hits along the whole line, in both directions, in order.
fn find_hits(edit hits: List<Hit>, edges: [BentEdge], start: Point, across: Point) {
  hits.clear()
  for bent in edges {
    edge = bent.edge
    (from, to) = (across.cross(edge.start - start), across.cross(edge.end - start))
    if (from < 0.0) == (to < 0.0) { continue }

    at = edge.start.mix(edge.end, from / (from - to))
    hits.push(Hit {
      distance: across.dot(at - start),
      place: Place { at, on: bent },
      winding: if from < 0.0 { 1 } else { -1 },
      is_facing: (to - from).abs() >= facing * edge.step().length(),
    })
  }

  hits.sort_by(hit => hit.distance)
}

// Follows the winding number, since contours may overlap, and an edge that's buried in ink isn't a
// side. Returns the near and far ends of the stretch of ink that begins or ends at 0.
fn sides_at_start(hits: [Hit]) -> (Hit, Hit)? {
  var winding = 0, entry = 0
  for i, hit in hits {
    winding += hit.winding
    if winding != 0 { continue }

    if hits.get(i + 1) is some(next) and not is_paper_between(hit, next) { continue }

    first = hits[entry]
    entry = i + 1
    if not first.is_facing or not hit.is_facing { continue }
    if hit.distance - first.distance < touching { continue }
    if first.distance.abs() < touching { return (first, hit) }
    if hit.distance.abs() < touching { return (hit, first) }
  }

  none
}

// Contours that overlap or touch leave no gap. But edges stray a little from their curves, which
// can open one, so a narrow gap only counts if the font has it too.
fn is_paper_between(leaving: Hit, entering: Hit) -> Bool {
  gap = entering.distance - leaving.distance
  if gap > 2.0 * geometry.tolerance { return true }
  if gap < touching or leaving.winding == entering.winding { return false }

  drawn_gap = entering.place.drawn_at() - leaving.place.drawn_at()
  drawn_gap.angle_to(leaving.place.drawn_direction()).sin() * F64(leaving.winding) > grazing
}
