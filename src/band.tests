import ./helpers

fn straight(left: F64, right: F64, left_y: F64, right_y: F64) -> Guide {
  Guide { left, right, heights: Spline.near(4, s => left_y + (right_y - left_y) * s) }
}

fn band_between(upper: Guide, lower: Guide) -> Band {
  Band.between(upper, lower) else panic("these guides don't cross")
}

fn box(left: F64, right: F64) -> Bounds {
  Bounds { low: point(left, -1.0), high: point(right, 0.0) }
}

test "a line's corners go to the ends of the guides" {
  leaning = band_between(straight(2.0, 8.0, 1.0, 0.0), straight(0.0, 9.0, 3.0, 5.0))
  line = box(10.0, 14.0)
  expect (leaning.place(line, line.low) - point(2.0, 1.0)).length() < 1e-9
  expect (leaning.place(line, line.high) - point(9.0, 5.0)).length() < 1e-9
}

test "resizing is no distortion, but stretching, squeezing and slanting are" {
  flat = band_between(straight(0.0, 40.0, 0.0, 0.0), straight(0.0, 40.0, 10.0, 10.0))
  expect flat.area.is_near(400.0, 1e-6)
  expect flat.distortion(box(0.0, 4.0), box(1.0, 2.0)).is_near(1.0, 1e-6)
  expect flat.distortion(box(0.0, 2.0), box(1.0, 2.0)).is_near(2.0, 1e-6)
  expect flat.distortion(box(0.0, 12.0), box(1.0, 2.0)).is_near(3.0, 1e-6)

  // A slant of 45 degrees stretches by the golden ratio, and squeezes by as much.
  slanted = band_between(straight(10.0, 50.0, 0.0, 0.0), straight(0.0, 40.0, 10.0, 10.0))
  expect slanted.distortion(box(0.0, 4.0), box(1.0, 2.0)).is_near(2.618, 1e-3)
}

test "letters get narrower where the band gets lower" {
  wedge = band_between(straight(0.0, 100.0, -10.0, -5.0), straight(0.0, 100.0, 10.0, 5.0))
  line = box(0.0, 7.0)
  first_width = wedge.place(line, point(1.0, 0.0)).x
  last_width = 100.0 - wedge.place(line, point(6.0, 0.0)).x
  expect first_width > 1.6 * last_width
}

test "guides that cross, touch, swap places or run backward make no band" {
  upper = straight(0.0, 10.0, 0.0, 0.0)
  lower = each(
    straight(0.0, 10.0, 1.0, -1.0),
    straight(0.0, 10.0, 1.0, 0.0),
    straight(0.0, 10.0, -1.0, -1.0),
    straight(10.0, 0.0, 1.0, 1.0),
    straight(0.0, 10.0, 1.0, F64.nan()),
    Guide { left: 0.0, right: 10.0, heights: Spline { controls: [5.0, 5.0, -3.0, 5.0, 5.0, 5.0] } },
  )

  expect Band.between(upper, lower) is none
}

data Sketch { left: u8, width: u8, heights: [u8; 5] }

fn Sketch.guide(self, drop: F64) -> Guide {
  left = F64(@left)
  heights = Spline { controls: @heights.map(height => F64(height) + drop) }
  Guide { left, right: left + 500.0 + F64(@width), heights }
}

test "in any band, the upper guide is above the lower one at every x" (
  a: Sketch,
  b: Sketch,
  drop: u8,
) {
  (upper, lower) = (a.guide(0.0), b.guide(F64(drop)))
  if Band.between(upper, lower) is none { return }

  for step in 0..=300 {
    top = upper.at(F64(step) / 300.0)
    s = (top.x - lower.left) / (lower.right - lower.left)
    if 0.0 <= s <= 1.0 { expect top.y < lower.at(s).y }
  }
}

test "distortion is what short steps in every direction show" (a: Sketch, b: Sketch) {
  wavy = Band.between(a.guide(0.0), b.guide(500.0)) else return
  line = box(0.0, 3.0)
  var lengths = List<F64>()
  for station in 16..=32 {
    for degrees in 0..180 {
      step = point(F64(degrees).to_radians().cos(), F64(degrees).to_radians().sin()) * 1e-6
      for p in [point(F64(station) / 16.0, -1.0), point(F64(station) / 16.0, 0.0)] {
        lengths.push((wavy.place(line, p + step) - wavy.place(line, p - step)).length())
      }
    }
  }

  lengths.sort_by(length => length)
  measured = lengths[lengths.size - 1] / lengths[0]
  expect wavy.distortion(line, box(1.0, 2.0)).is_near(measured, 0.01 * measured)
}

// Raises the lower guide as far as a band can still be made, which is where a slip would show.
fn tightest_band(a: Sketch, b: Sketch) -> Band {
  var refused = -300.0, accepted = 10_000.0
  for _ in 0..40 {
    drop = (refused + accepted) / 2.0
    if Band.between(a.guide(0.0), b.guide(drop)) is none { refused = drop } else { accepted = drop }
  }

  band_between(a.guide(0.0), b.guide(accepted))
}

test "in the tightest band, the guides don't cross, and a line is never folded or mirrored" (
  a: Sketch,
  b: Sketch,
) {
  tight = tightest_band(a, b)
  line = box(0.0, 1.0)
  for step in 0..300 {
    top = tight.upper.at(F64(step) / 299.0)
    if tight.lower.left <= top.x <= tight.lower.right {
      expect top.y < tight.lower.height_at(top.x) + 1e-9
    }

    for y in [-1.0, 0.0] {
      x = F64(step) / 300.0
      here = tight.place(line, point(x, y))
      onward = tight.place(line, point(x + 1e-7, y)) - here
      down = tight.place(line, point(x, 0.0)) - tight.place(line, point(x, -1.0))
      expect onward.x > 0.0 and onward.cross(down) / onward.length() > -1e-3
    }
  }
}

test "guides with the same ends make a band however near they are, if one stays under the other" (
  a: Sketch,
  gaps: [u8; 5],
) {
  upper = a.guide(0.0)
  controls = List.filled_by(5, k => upper.heights.controls[k] + F64(gaps[k]) + 1e-6)
  expect Band.between(upper, Guide { ..upper, heights: Spline { controls } }) is not none
}

// The proof about crossing takes the hulls as they come.
test "each span of a guide is the Bézier curve of its hull" (a: Sketch, at: u8) {
  (guide, t) = (a.guide(0.0), F64(at) / 255.0)
  for span in 0..3 {
    [start, control, end] = guide.hull(span)
    on_curve = start.mix(control, t).mix(control.mix(end, t), t)
    expect (guide.at((F64(span) + t) / 3.0) - on_curve).length() < 1e-9
  }
}

test "a band reads before one that's under it, but not one that's beside it or higher" {
  (left, right, left_y, right_y, is_next) = each(
    (40.0, 60.0, 11.0, 11.0, true),
    (0.0, 30.0, 11.0, 11.0, false),
    (70.0, 90.0, 11.0, 11.0, true),
    (40.0, 200.0, 20.0, -60.0, true),
    (0.0, 30.0, 2.0, 2.0, false),
    (70.0, 90.0, 2.0, 2.0, false),
    (70.0, 90.0, -20.0, -20.0, false),
    (40.0, 60.0, -11.0, -11.0, false),
  )

  first = band_between(straight(40.0, 60.0, 0.0, 0.0), straight(40.0, 60.0, 10.0, 10.0))
  bottom = straight(left, right, left_y + 10.0, right_y + 10.0)
  expect first.reads_before(band_between(straight(left, right, left_y, right_y), bottom)) == is_next
}

test "a band that's further left has to be under two thirds of the narrower one" {
  (left, right, is_next) = each(
    (0.0, 50.0, true),
    (0.0, 49.9, false),
    (25.0, 40.0, true),
    (24.9, 39.9, false),
    (30.0, 31.0, true),
    (-900.0, 60.0, true),
  )

  first = band_between(straight(30.0, 60.0, 0.0, 0.0), straight(30.0, 60.0, 10.0, 10.0))
  next = band_between(straight(left, right, 11.0, 11.0), straight(left, right, 20.0, 20.0))
  expect first.reads_before(next) == is_next
}

test "a band that leans starts and ends at its outer corners" {
  first = band_between(straight(40.0, 60.0, 0.0, 0.0), straight(30.0, 50.0, 10.0, 10.0))
  (right, is_next) = each((50.0, true), (49.9, false))
  next = band_between(straight(0.0, 40.0, 11.0, 11.0), straight(10.0, right, 20.0, 20.0))
  expect first.reads_before(next) == is_next
}

test "a band's area is that of a fine polygon around it" (a: Sketch, b: Sketch) {
  wavy = tightest_band(a, b)
  top = List.filled_by(1001, step => wavy.upper.at(F64(step) / 1000.0))
  bottom = List.filled_by(1001, step => wavy.lower.at(1.0 - F64(step) / 1000.0))
  area = helpers.contour(top + bottom).sum(edge => edge.start.cross(edge.end)) / 2.0
  expect wavy.area.is_near(area, 1.0)
}
