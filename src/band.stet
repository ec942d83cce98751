// A band is the place for one line: the space between an upper and a lower guide.
//
// A rung joins the points that are equally far along the two guides, and each vertical line in a
// letter becomes a rung. The guides may start and end at different places, which makes rungs lean.
import ./geometry { Bounds, Point, point }
import ./spline { Spline }

pub data Guide { left: F64, right: F64, heights: Spline }

pub fn Guide.at(self, s: F64) -> Point { point(@left + (@right - @left) * s, @heights.at(s)) }
pub fn Guide.height_at(self, x: F64) -> F64 { @heights.at((x - @left) / (@right - @left)) }
fn Guide.direction(self, s: F64) -> Point { point(@right - @left, @heights.slope(s)) }

// One span as a Bézier curve, which stays inside the triangle of these points.
fn Guide.hull(self, span: Int) -> [Point; 3] {
  spans = F64(@heights.spans())
  start = @at(F64(span) / spans)
  end = @at(F64(span + 1) / spans)
  [start, point((start.x + end.x) / 2.0, @heights.controls[span + 1]), end]
}

// The one way to make a Band is `Band.between`, and nothing is drawn without one.
//
// `pace` says how far along the guides each part of the line goes. It slows where the band is
// low, so that letters there get narrower as well as shorter.
//
// `rough_area` is an average over the stations, which can be well off where the band flares. The
// standards were tuned to it, so giving them `area` would change which layouts win.
pub type Band {
  pub readonly upper: Guide,
  pub readonly lower: Guide,
  pub readonly area: F64,
  pub readonly rough_area: F64,
  pace: Spline,
  stations: List<Station>,
}
  claim are_apart(@upper, @lower)

// Both guides run to the right, and in each span, the three rungs between the hulls point clockwise
// from both legs of both. This is kept apart from `guides_cross`, so that it checks that.
spec fn are_apart(upper: Guide, lower: Guide) -> Bool {
  upper.heights.controls.size == lower.heights.controls.size
    and upper.left < upper.right
    and lower.left < lower.right
    and every span in 0..upper.heights.controls.size - 2 {
      hulls_are_apart(upper.hull(span), lower.hull(span))
    }
}

spec fn hulls_are_apart(top: [Point; 3], bottom: [Point; 3]) -> Bool {
  every k in 0..3 {
    is_clockwise(bottom[k] - top[k], top) and is_clockwise(bottom[k] - top[k], bottom)
  }
}

spec fn is_clockwise(rung: Point, hull: [Point; 3]) -> Bool {
  (first, second) = (hull[1] - hull[0], hull[2] - hull[1])
  first.x * rung.y - first.y * rung.x > 0.0 and second.x * rung.y - second.y * rung.x > 0.0
}

// `are_apart` shares the hulls with the code, so this says what follows for the guides themselves.
pub proof fn never_meet(band: Band, span: Int) {
  require 0 <= span < band.upper.heights.spans()

  spec spans = F64(band.upper.heights.spans())
  claim band.upper.at(F64(span) / spans) != band.lower.at(F64(span) / spans)
  claim band.upper.at(F64(span + 1) / spans) != band.lower.at(F64(span + 1) / spans)

  (top, bottom) = (band.upper.hull(span), band.lower.hull(span))
  have_a_gap(top[0], bottom[0], top)
  have_a_gap(top[2], bottom[2], top)
}

proof fn have_a_gap(top: Point, bottom: Point, hull: [Point; 3]) {
  require is_clockwise(bottom - top, hull)
  claim top != bottom
}

// How a line's box, 1 by 1, is stretched at the top and the bottom of one rung: the squared lengths
// of its steps along and down, and the area between those.
data Station { along: [F64; 2], down: F64, area: [F64; 2] }

const pace_steps = 64
const min_stations = 48
const stations_per_span = 4

pub fn Band.between(take upper: Guide, take lower: Guide) -> Band? {
  require upper.heights.spans() == lower.heights.spans()
  claim (result is not none) == are_apart(upper, lower)
  claim if result is some(band) {
    identical(band.upper, upper) and identical(band.lower, lower)
  }

  if guides_cross(upper, lower) { return none }
  pace = even_pace(upper, lower)
  stations = measure(upper, lower, pace)
  rough_area = stations.sum(station => station.area.sum() / 2.0) / F64(stations.size)
  area = area_between(upper, lower)
  Band { upper, lower, area, rough_area, pace, stations }
}

// Going around the border, each side adds or takes away the area that's straight above it.
fn area_between(upper: Guide, lower: Guide) -> F64 {
  (lower.right - lower.left) * lower.heights.mean()
    + (upper.right - lower.right) * (upper.heights.at(1.0) + lower.heights.at(1.0)) / 2.0
    + (upper.left - upper.right) * upper.heights.mean()
    + (lower.left - upper.left) * (upper.heights.at(0.0) + lower.heights.at(0.0)) / 2.0
}

// Whether the guides may cross or touch anywhere, or a rung may cross another.
//
// They can't if both run to the right, and every rung points clockwise from both. In a span, each
// rung and each direction is a blend of those of the two hulls, so it's enough to try those.
fn guides_cross(upper: Guide, lower: Guide) -> Bool {
  require upper.heights.spans() == lower.heights.spans()
  claim result == not are_apart(upper, lower)

  if not (upper.left < upper.right and lower.left < lower.right) { return true }
  for span in 0..upper.heights.spans() {
    (top, bottom) = (upper.hull(span), lower.hull(span))
    directions = [top[1] - top[0], top[2] - top[1], bottom[1] - bottom[0], bottom[2] - bottom[1]]
    for k in 0..3 {
      if not directions.all(along => along.cross(bottom[k] - top[k]) > 0.0) { return true }
    }
  }

  false
}

// Measures the band in rung lengths, and spreads the line evenly by that measure.
fn even_pace(upper: Guide, lower: Guide) -> Spline {
  var reached = [0.0; pace_steps + 1]
  for step in 0..pace_steps {
    s = (F64(step) + 0.5) / F64(pace_steps)
    along = upper.direction(s) + lower.direction(s)
    reached[step + 1] = reached[step] + along.length() / (lower.at(s) - upper.at(s)).length()
  }

  Spline.near(upper.heights.spans(), part => {
    goal = part * reached[pace_steps]
    step = reached[1..pace_steps].partition_point(so_far => so_far <= goal)
    (F64(step) + (goal - reached[step]) / (reached[step + 1] - reached[step])) / F64(pace_steps)
  })
}

fn measure(upper: Guide, lower: Guide, pace: Spline) -> List<Station> {
  count = max(min_stations, stations_per_span * pace.spans())
  List.filled_by(count + 1, index => {
    part = F64(index) / F64(count)
    (s, speed) = (pace.at(part), pace.slope(part))
    (top, bottom) = (upper.direction(s) * speed, lower.direction(s) * speed)
    rung = lower.at(s) - upper.at(s)
    Station {
      along: [top.dot(top), bottom.dot(bottom)],
      down: rung.dot(rung),
      area: [top.cross(rung), bottom.cross(rung)],
    }
  })
}

// Whether a reader would come to this band before the next.
pub fn Band.reads_before(self, next: Band) -> Bool {
  claim if result {
    @is_above(next) returns _ and @is_above(next) and @is_near_enough_to(next)
  }

  not @steps_far_left_to(next) and @is_above(next)
}

// The next one's middle has to be lower than the nearest part of this one's bottom, or else this
// one's middle has to be straight over it.
pub fn Band.is_above(self, next: Band) -> Bool {
  (own, its) = (@middle(), next.middle())
  its.y > @lower.height_at(its.x.clamp(@lower.left, @lower.right))
    or (next.upper.left <= own.x <= next.upper.right and own.y < next.upper.height_at(own.x))
}

// A reader would come first to a band that's far to the left, even though it's lower.
fn Band.steps_far_left_to(self, next: Band) -> Bool {
  narrower = min(@width(), next.width())
  next.left() < @left()
    and next.right() < @right()
    and not (3.0 * (next.right() - @left()) >= 2.0 * narrower)
}

// If the next band both starts and ends further left, it's under this one for at least two thirds
// of the narrower one's width. This is kept apart from `steps_far_left_to`, so that it checks that.
pub spec fn Band.is_near_enough_to(self, next: Band) -> Bool {
  shared = min(@right(), next.right()) - max(@left(), next.left())
  narrower = min(@right() - @left(), next.right() - next.left())
  if next.left() < @left() and next.right() < @right() {
    3.0 * shared >= 2.0 * narrower
  } else {
    true
  }
}

pub fn Band.width(self) -> F64 { @right() - @left() }
fn Band.left(self) -> F64 { min(@upper.left, @lower.left) }
fn Band.right(self) -> F64 { max(@upper.right, @lower.right) }
fn Band.middle(self) -> Point { @upper.at(0.5).mix(@lower.at(0.5), 0.5) }

// Where a point goes, when the line that has these bounds fills the band.
pub fn Band.place(self, line: Bounds, p: Point) -> Point {
  s = @pace.at((p.x - line.low.x) / line.width())
  @upper.at(s).mix(@lower.at(s), (p.y - line.low.y) / line.height())
}

// The most that a letter's slot is stretched, in any direction, divided by the least. The slot has
// the letter's width and the line's height, and is measured at the stations that span it.
pub fn Band.distortion(self, line: Bounds, letter: Bounds) -> F64 {
  last = @stations.size - 1
  stations_per_unit = F64(last) / line.width()
  first = ((letter.low.x - line.low.x) * stations_per_unit).to_int_clamped(0, last)
  end = ((letter.high.x - line.low.x) * stations_per_unit).ceil().to_int_clamped(first, last) + 1
  squeeze = line.height() / line.width()

  var most = 0.0, least = F64.infinity()
  for station in @stations[first..end] {
    for side in 0..2 {
      // These give the sum and the difference of the two singular values.
      squares = station.along[side] * (squeeze * squeeze) + station.down
      twice_area = 2.0 * squeeze * station.area[side]
      greater = (squares + twice_area).sqrt() + max(squares - twice_area, 0.0).sqrt()
      most = max(most, greater)
      least = min(least, 2.0 * twice_area / greater)
    }
  }

  most / least
}
