// Finds the thinnest stroke of a letter, after it's been bent.
//
// A stroke is ink between two sides that face each other. From points all around the outline, it
// looks straight across the ink to the far side. The sides of a corner don't face each other, so a
// corner doesn't count as a stroke of no width.
import ./bending { BentEdge }
import ./geometry { Point, point }

// `middle` is halfway across the stroke.
pub data Stroke { width: F64, middle: Point }

const probes = 400

// Sides face each other if they're within 20 degrees of parallel. This is its cosine.
const facing = 0.94

// In pixels. A hit that's this near to where a probe starts is on the probe's own edge.
const touching = 1e-6

// Where a probe's line meets an edge.
data Hit { distance: F64, winding: Int, is_facing: Bool }

// Returns none for a letter that has no facing sides, such as a triangle.
pub fn thinnest(edges: [BentEdge]) -> Stroke? {
  spacing = edges.sum(bent => (bent.edge.end - bent.edge.start).length()) / F64(probes)
  var best: Stroke? = none, hits = List<Hit>(), next = spacing / 2.0
  for bent in edges {
    edge = bent.edge
    length = (edge.end - edge.start).length()
    while next < length {
      along = (edge.end - edge.start) / length
      start = edge.start + along * next
      across = point(-along.y, along.x)
      find_hits(edit hits, edges, start, across)
      if far_side(hits) is some(distance) and distance.abs() < (best?.width else F64.infinity()) {
        best = Stroke { width: distance.abs(), middle: start + across * (distance / 2.0) }
      }

      next += spacing
    }

    next -= length
  }

  best
}

// Lists the hits along the whole line, in both directions, in order.
fn find_hits(edit hits: List<Hit>, edges: [BentEdge], start: Point, across: Point) {
  hits.clear()
  for bent in edges {
    edge = bent.edge
    (from, to) = (across.cross(edge.start - start), across.cross(edge.end - start))
    if (from < 0.0) == (to < 0.0) { continue }

    hits.push(Hit {
      distance: across.dot(edge.start.mix(edge.end, from / (from - to)) - start),
      winding: if from < 0.0 { 1 } else { -1 },
      is_facing: (to - from).abs() >= facing * (edge.end - edge.start).length(),
    })
  }

  hits.sort_by(hit => hit.distance)
}

// Follows the winding number, since contours may overlap, and an edge that's buried in ink isn't a
// side. Returns how far off the other end is, of the stretch of ink that begins or ends at 0.
fn far_side(hits: [Hit]) -> F64? {
  var winding = 0, entry = 0
  for i, hit in hits {
    winding += hit.winding
    if winding != 0 { continue }

    // Contours that only touch leave no gap.
    if hits.get(i + 1) is some(next) and next.distance - hit.distance < touching { continue }

    first = hits[entry]
    entry = i + 1
    if not first.is_facing or not hit.is_facing { continue }
    if hit.distance - first.distance < touching { continue }
    if first.distance.abs() < touching { return hit.distance }
    if hit.distance.abs() < touching { return first.distance }
  }

  none
}
