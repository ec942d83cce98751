// Helpers that several modules' tests share.
import ./geometry { Edge, Point }

pub fn distance_to(edge: Edge, p: Point) -> F64 {
  along = edge.end - edge.start
  squared = along.dot(along)
  nearest = if squared > 0.0 {
    ((p - edge.start).dot(along) / squared).clamp(0.0, 1.0)
  } else {
    0.0
  }

  (p - edge.start.mix(edge.end, nearest)).length()
}
