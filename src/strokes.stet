// Finds the thinnest stroke of a letter, after it's been bent.
//
// A stroke is ink between two sides that face each other, or a waist at any angle. For the first,
// probes look straight across the ink from every piece of the outline, however short. A tip isn't a
// stroke, even where its sides face.
import parallel
import ./bending { BentEdge }
import ./border { Ink }
import ./geometry { Edge, Point, point, touching }
import ./tips { BorderPoint }

// `middle` is halfway across the stroke.
pub data Stroke { width: F64, middle: Point }

// How far a probe keeps from the end of its piece, if there's room. Any nearer, and the edges'
// error would make a stroke's square end look like a tip.
const clear_of_corner = 2.1 * geometry.tolerance

// Sides face each other if they're within 20 degrees of parallel. This is its cosine.
const facing = 0.94

// The sine of an angle that's too small to tell from none, on a curve.
const grazing = 0.01

// Where a probe's line meets an edge.
data Hit { distance: F64, spot: BorderPoint, winding: Int, is_facing: Bool }

// A line across the ink, at a waist or between sides that face. It's a stroke, unless it's on a
// tip.
data Chord { stroke: Stroke, near: BorderPoint, far: BorderPoint }

// Returns none for a letter that has no stroke, such as a triangle.
pub fn thinnest(edges: [BentEdge]) -> Stroke? {
  straight = thinnest_facing(edges)
  ink = Ink(edges)
  thinnest_of(waists(ink, straight?.width else F64.infinity()), ink.border) else straight
}

fn thinnest_facing(edges: [BentEdge]) -> Stroke? {
  corners = edges.map(bent => bent.edge.start) + crossings(edges)
  thinnest_of(edges.flat_map(bent => chords_from(bent.edge, edges, corners)), edges)
}

fn thinnest_of(take chords: List<Chord>, edges: [BentEdge]) -> Stroke? {
  chords.sort_by(chord => chord.stroke.width)
  first = try parallel.find_where(chords, chord => not tips.is_tip(edges, chord.near, chord.far))
  chords[first].stroke
}

fn crossings(edges: [BentEdge]) -> List<Point> {
  var found = List<Point>()
  for i, bent in edges {
    for other in edges[..i] {
      is_next = other.edge.end == bent.edge.start
      if not is_next and bent.edge.crossing(other.edge) is some(at) { found.push(at) }
    }
  }

  found
}

// Cuts the edge wherever a corner is straight across from it. All the probes from one piece would
// meet the same edges in the same order, so the ink is thinnest at one end of the piece or the
// other.
fn chords_from(edge: Edge, edges: [BentEdge], corners: [Point]) -> List<Chord> {
  length = edge.step().length()
  if length < touching { return [] }

  along = edge.step() / length
  across = point(-along.y, along.x)
  opposite = edges.filter(other => {
    (from, to) = (along.dot(other.edge.start - edge.start), along.dot(other.edge.end - edge.start))
    (from > 0.0 or to > 0.0) and (from < length or to < length)
  })

  var cuts: List<F64> = [0.0, length]
  for corner in corners {
    cut = along.dot(corner - edge.start)
    if 0.0 < cut < length { cuts.push(cut) }
  }

  cuts.sort_by(cut => cut)

  var chords = List<Chord>(), hits = List<Hit>()
  for i in 1..cuts.size {
    if cuts[i] - cuts[i - 1] < touching { continue }

    inset = min(clear_of_corner, (cuts[i] - cuts[i - 1]) / 2.0)
    for distance in [cuts[i - 1] + inset, cuts[i] - inset] {
      start = edge.start + along * distance
      find_hits(edit hits, opposite, start, across)
      (near, far) = sides_at_start(hits) else continue
      stroke = Stroke { width: far.distance.abs(), middle: start + across * (far.distance / 2.0) }
      chords.push(Chord { stroke, near: near.spot, far: far.spot })
    }
  }

  chords
}

// Lists the waists that are under the limit. A waist is a line across the ink that gets no shorter,
// whichever way its ends slide along the border. Edges are straight, so one end can be a corner.
fn waists(ink: Ink, limit: F64) -> List<Chord> {
  // Contours that touch may run opposite ways, so a corner needn't be the start of any edge.
  var corners = ink.border.flat_map(bent => [bent.edge.start, bent.edge.end])
  corners.dedup()

  var chords = List<Chord>()
  for corner in corners {
    at_corner = edges_at(corner, ink.border)
    for side in ink.border {
      line = Edge { start: corner, end: side.edge.nearest_to(corner) }
      width = line.step().length()
      if not touching <= width < limit - touching { continue }

      near = waist_end(line.start, line.end, at_corner) else continue
      far = waist_end(line.end, line.start, edges_at(line.end, ink.border)) else continue
      middle = line.start.mix(line.end, 0.5)
      if ink.covers(middle) and not ink.border.any(bent => is_in_the_way(bent.edge, line)) {
        chords.push(Chord { stroke: Stroke { width, middle }, near, far })
      }
    }
  }

  chords
}

fn edges_at(p: Point, edges: [BentEdge]) -> List<BentEdge> {
  edges.filter(bent => not bent.edge.is_clear_of(p.x, p.x) and bent.edge.distance_to(p) < touching)
}

// Returns none if one of the edges that meet at this end leads nearer to the other end. The place
// is on the edge that leans away least, since a notch can fold the other one over to the same side.
fn waist_end(at: Point, other_end: Point, meeting: [BentEdge]) -> BorderPoint? {
  across = other_end - at
  if meeting.any(on => on.edge.distance_to(other_end) < across.length() - touching) { return none }

  on = try meeting.min_by(on => across.angle_to(on.edge.start.mix(on.edge.end, 0.5) - at).abs())
  BorderPoint { at, on }
}

fn is_in_the_way(edge: Edge, line: Edge) -> Bool {
  line.crossing(edge) is some(at)
    and min((at - line.start).length(), (at - line.end).length()) >= touching
}

fn are_facing(one: Point, other: Point) -> Bool {
  one.dot(other).abs() >= facing * one.length() * other.length()
}

// Lists the hits along the whole line, in both directions, in order.
fn find_hits(edit hits: List<Hit>, edges: [BentEdge], start: Point, across: Point) {
  hits.clear()
  for bent in edges {
    edge = bent.edge
    (from, to) = (across.cross(edge.start - start), across.cross(edge.end - start))
    if (from < 0.0) == (to < 0.0) { continue }

    at = edge.start.mix(edge.end, from / (from - to))
    hits.push(Hit {
      distance: across.dot(at - start),
      spot: BorderPoint { at, on: bent },
      winding: if from < 0.0 { 1 } else { -1 },
      is_facing: (to - from).abs() >= facing * edge.step().length(),
    })
  }

  hits.sort_by(hit => hit.distance)
}

// Returns the near and far ends of the stretch of ink that begins or ends at 0, if they face.
fn sides_at_start(hits: [Hit]) -> (Hit, Hit)? {
  (first, last) = try find_ink(hits, (first, last) => {
    first.is_facing
      and last.is_facing
      and last.distance - first.distance >= touching
      and min(first.distance.abs(), last.distance.abs()) < touching
  })

  if first.distance.abs() < touching { (first, last) } else { (last, first) }
}

// Returns the ends of the first stretch of ink that's wanted. It follows the winding number, since
// contours may overlap, and an edge that's buried in ink isn't a side.
fn find_ink(hits: [Hit], is_wanted: fn(Hit, Hit) -> Bool) -> (Hit, Hit)? {
  var winding = 0, entry = 0
  for i, hit in hits {
    winding += hit.winding
    if winding != 0 { continue }

    if hits.get(i + 1) is some(next) and not is_paper_between(hit, next) { continue }
    if is_wanted(hits[entry], hit) { return (hits[entry], hit) }
    entry = i + 1
  }

  none
}

// Contours that overlap or touch leave no gap. But edges stray a little from their curves, which
// can open one, so a narrow gap only counts if the font has it too.
fn is_paper_between(leaving: Hit, entering: Hit) -> Bool {
  (left, entered) = (leaving.spot.on.edge, entering.spot.on.edge)
  if left.distance_to(entering.spot.at) > 2.0 * geometry.tolerance { return true }
  if entering.distance - leaving.distance < touching { return false }
  if leaving.winding == entering.winding { return false }
  if not are_facing(left.step(), entered.step()) { return true }  // It's a notch, and no seam.

  drawn_gap = entering.spot.drawn_at() - leaving.spot.drawn_at()
  drawn_gap.angle_to(leaving.spot.drawn_direction()).sin() * F64(leaving.winding) > grazing
}
