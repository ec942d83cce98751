import math { tau }
import random
import ./band { Band, Guide }
import ./bending
import ./geometry { Bounds, Curve, Transform }
import ./helpers { contour, distance_to, rectangle, unbent }
import ./layout { Layout, Line }
import ./spline { Spline }
import ./marks
import ./title { Letter, Title }

fn width_of(edges: [BentEdge]) -> F64 { thinnest(edges)?.width else panic("it has a stroke") }

fn circle(x: F64, radius: F64, direction: F64) -> List<Edge> {
  contour(List.filled_by(360, i => {
    point(x, 0.0) + Transform.turning(direction * tau * F64(i) / 360.0).right * radius
  }))
}

test "a bar is as thick at any angle, and whichever way it's drawn" (
  degrees: u8,
  is_mirrored: Bool,
) {
  mirror = Transform.scaling(if is_mirrored { -1.0 } else { 1.0 }, 1.0)
  turn = Transform.turning(F64(degrees).to_radians()).after(mirror)
  bar = rectangle(0.0, 0.0, 50.0, 3.0).map(edge => {
    Edge { start: turn.apply(edge.start), end: turn.apply(edge.end) }
  })

  expect width_of(unbent(bar)).is_near(3.0, 1e-6)
}

test "a ring is thinnest where its hole is off center" {
  ring = circle(0.0, 50.0, 1.0) + circle(6.0, 40.0, -1.0)
  stroke = thinnest(unbent(ring)) else panic("it has one")
  expect stroke.width.is_near(4.0, 0.02)
  expect (stroke.middle - point(48.0, 0.0)).length() < 2.0
}

test "a narrow gap isn't a stroke" {
  expect width_of(unbent(rectangle(0.0, 0.0, 5.0, 50.0) + rectangle(6.0, 0.0, 13.0, 50.0)))
    .is_near(5.0, 1e-6)
}

test "contours that overlap or touch make one stroke" {
  second = rectangle(each(2.0, 3.0), 0.0, 8.0, 50.0)
  expect width_of(unbent(rectangle(0.0, 0.0, 3.0, 50.0) + second)).is_near(8.0, 1e-6)
}

test "a corner isn't a stroke" {
  expect thinnest(unbent(contour([point(0.0, 0.0), point(10.0, 0.0), point(5.0, 8.0)]))) is none
}

// Bends a letter with straight sides so that it fills a band, whose units are pixels.
fn bent(drawn: [Edge], into: Band) -> bending.BentLetter {
  outline = drawn.map(edge => Curve.line(edge.start, edge.end))
  bounds = geometry.bounds_of(outline)
  bent_letter(Title([Letter { character: 'A', place: marks.Place {}, outline, bounds }]), into)
}

fn any_letter(edit rng: random.Rng) -> Title {
  c = Char(u8(33 + rng.below(94)))
  helpers.title_of(if c is '^' | '|' | '_' | '\\' { "\\{c}" } else { "{c}" })
}

fn bent_letter(text: Title, into: Band) -> bending.BentLetter {
  line = Line { first_piece: 0, end_piece: 1, bounds: text.pieces[0].bounds, band: into }
  bending.bend(text, Layout { lines: [line], worst: 1.0 }, Transform {})[0]
}

fn band_of(width: F64, top: fn(F64) -> F64, bottom: fn(F64) -> F64) -> Band {
  upper = Guide { left: 0.0, right: width, heights: Spline.near(8, top) }
  lower = Guide { ..upper, heights: Spline.near(8, bottom) }
  Band.between(upper, lower) else panic("the guides are apart")
}

fn box(width: F64, height: F64) -> Band { band_of(width, _ => 0.0, _ => height) }

fn between(edit rng: random.Rng, low: F64, high: F64) -> F64 { low + (high - low) * rng.float() }

// From 2 to 2,000 pixels each way, and sloped and arched. Its height is even, so it pinches
// nothing.
fn any_band(edit rng: random.Rng) -> Band {
  width = 2.0 * F64(1000.0).pow(rng.float())
  height = 2.0 * F64(1000.0).pow(rng.float())
  rise = between(edit rng, -2.0, 2.0) * width
  sag = between(edit rng, -0.3, 0.3) * width
  band_of(width, s => (rise + sag * (1.0 - s)) * s, s => (rise + sag * (1.0 - s)) * s + height)
}

// It's between half and twice that size each way, and it curves, and gets taller or lower.
fn tapered_band(edit rng: random.Rng, size: F64) -> Band {
  (width, height) = (size * between(edit rng, 0.5, 2.0), size * between(edit rng, 0.5, 2.0))
  (rise, growth) = (between(edit rng, -0.6, 0.6) * width, between(edit rng, -0.5, 1.0))
  band_of(width, s => rise * s * s, s => rise * s * s + height * (1.0 + growth * s))
}

// Its angles are all over 20 degrees, and the smallest is often only just over.
fn blunt_triangle(edit rng: random.Rng) -> List<Point> {
  first = (20.01 + 40.0 * rng.float().powi(3)).to_radians()
  second = between(edit rng, 20.01, 159.99 - first.to_degrees()).to_radians()
  turn = between(edit rng, 0.0, tau)
  [
    point(0.0, 0.0),
    Transform.turning(turn).right * (500.0 * (first + second).sin()),
    Transform.turning(turn + first).right * (500.0 * second.sin()),
  ]
}

// It's drawn both ways round, with doubled points, and as contours that overlap or only touch.
fn strokes_of_blunt_triangle(seed: u16) -> List<Stroke> {
  var rng = random.new(seed)
  [a, b, c] = blunt_triangle(edit rng) else panic("it has three corners")
  into = any_band(edit rng)
  (near, far) = (b.mix(c, 0.3), b.mix(c, 0.7))
  drawings = [
    contour([a, b, c]),
    contour([c, b, a]),
    contour([a, a, b, b, c, c]),
    contour([a, b, c]) + contour([a, b, c]),
    contour([a, b, c]) + contour([a, near.mix(a, 0.2), far.mix(a, 0.2)]),
    contour([a, b, near]) + contour([a, near, c]),
  ]

  drawings.filter_map(drawn => thinnest(bent(drawn, into).edges))
}

test "a triangle with no point under 20 degrees has no stroke, however it's bent or drawn" (
  seed: u16,
) {
  set_time_limit(120s)
  expect strokes_of_blunt_triangle(seed) == []
}

test "a corner is no stroke where it's so thin that a buried edge strays out of it" {
  expect strokes_of_blunt_triangle(each<u16>(94, 2376, 3154, 4395)) == []
}

test "a point that's drawn sharper than 20 degrees is a stroke, if it stays sharp" {
  half_base = 100.0 * (each(1.0, 10.0, 19.99) / 2.0).to_radians().tan()
  needle = contour([point(-half_base, 100.0), point(0.0, 0.0), point(half_base, 100.0)])
  expect width_of(bent(needle, box(each(5.0, 100.0), 1000.0)).edges) < 0.5
  expect thinnest(bent(needle, box(1000.0, 1000.0)).edges) is none
}

// Each shape is 100 units wide, and its sides slope too steeply to face each other in the font.
test "a waist or a join is found at its width, however thin it's squeezed" (seed: u16) {
  var rng = random.new(seed)
  half = between(edit rng, 0.5, 25.0)
  width = 0.01 * F64(10_000.0).pow(rng.float())
  (left, right) = (point(-50.0, 0.0), point(50.0, 0.0))
  (waist_left, waist_right) = (point(-half, 60.0), point(half, 60.0))
  hourglass =
    contour([left, right, waist_right, point(50.0, 120.0), point(-50.0, 120.0), waist_left])

  // This wedge's point is buried in a slab, which it enters at the width of the waist.
  wedge = contour([left, right, point(0.0, 60.0 * 50.0 / (50.0 - half))])
  for drawn in [hourglass, wedge + rectangle(-50.0, 60.0, 50.0, 120.0)] {
    found = width_of(bent(drawn, box(width, 1000.0)).edges) / width * 100.0

    // A probe is square to one side, so it crosses the waist at a slight slant.
    expect 2.0 * half - 0.01 <= found <= 2.0 * half + 0.25
  }
}

test "a waist that the band pinches into a triangle is a stroke" {
  triangle = contour([point(0.0, 100.0), point(100.0, 0.0), point(100.0, 100.0)])
  pinched = band_of(1000.0, _ => 0.0, s => 5.0 + 300.0 * (s - 0.75).abs())
  line = Bounds { low: point(0.0, 0.0), high: point(100.0, 100.0) }
  heights = List.filled_by(101, x => {
    pinched.place(line, point(F64(x), 100.0)).y - pinched.place(line, point(F64(x), F64(100 - x))).y
  })

  waist = heights[40..].min() else panic("there are heights")
  expect waist < 0.9 * (heights[..40].max() else 0.0)
  expect width_of(bent(triangle, pinched).edges).is_near(waist, 0.05 * waist)
}

test "a seam doesn't split a bent stroke, and a narrow gap does" {
  arch = band_of(300.0, s => 90.0 * s * s, s => 90.0 * s * s + 20.0)
  whole = width_of(bent(rectangle(0.0, 0.0, 100.0, 20.0), arch).edges)
  upper = rectangle(0.0, 0.0, 100.0, 5.0)
  halves = rectangle(0.0, 5.0, 37.0, 20.0) + rectangle(37.0, 5.0, 100.0, 20.0)
  expect width_of(bent(upper + halves, arch).edges).is_near(whole, 0.2)
  expect width_of(unbent(upper + rectangle(0.0, 5.01, 100.0, 20.0))).is_near(5.0, 1e-6)
}

// Two blocks, 60 by 120, and a bridge between them. It's drawn as one contour, and as three that
// touch or overlap.
fn bridged_blocks(length: F64, top: F64, bottom: F64) -> List<List<Edge>> {
  (left, right) = (60.0, 60.0 + length)
  blocks = rectangle(0.0, 0.0, left, 120.0) + rectangle(right, 0.0, right + 60.0, 120.0)
  whole = contour([
    point(0.0, 0.0),
    point(left, 0.0),
    point(left, top),
    point(right, top),
    point(right, 0.0),
    point(right + 60.0, 0.0),
    point(right + 60.0, 120.0),
    point(right, 120.0),
    point(right, bottom),
    point(left, bottom),
    point(left, 120.0),
    point(0.0, 120.0),
  ])

  [whole, blocks + rectangle(left, top, right, bottom), blocks + rectangle(9.0, top, 99.0, bottom)]
}

test "a bridge is found at its width and its place, however short and thin it is" (seed: u16) {
  var rng = random.new(seed)
  length = 0.001 * F64(10_000.0).pow(rng.float())
  (top, width) = (between(edit rng, 1.0, 100.0), 0.001 * F64(10_000.0).pow(rng.float()))
  for drawn in bridged_blocks(length, top, top + width) {
    stroke = thinnest(unbent(drawn)) else panic("it has a stroke")
    expect stroke.width.is_near(width, 1e-6)
    expect 60.0 <= stroke.middle.x <= 60.0 + length
    expect stroke.middle.y.is_near(top + width / 2.0, 1e-6)
  }
}

test "a bridge is found where it leans too far for one side to be across from the other" (
  seed: u16,
) {
  var rng = random.new(seed)
  (length, width) = (between(edit rng, 0.1, 1.0), between(edit rng, 4.0, 10.0))
  slope = between(edit rng, 0.3, 1.0)
  lean = Transform { down: point(each(slope, -slope), 1.0) }
  for drawn in bridged_blocks(length, 50.0, 50.0 + width) {
    edges = drawn.map(edge => Edge { start: lean.apply(edge.start), end: lean.apply(edge.end) })
    expect width_of(unbent(edges)).is_near((slope * width - length).hypot(width), 1e-6)
  }
}

// From the nearest of these points to the line that's drawn through the others.
fn distance_between(points: [Point], path: [Point]) -> F64 {
  edges = List.filled_by(path.size - 1, i => Edge { start: path[i], end: path[i + 1] })
  points.flat_map(p => edges.map(edge => distance_to(edge, p))).min() else panic("there are points")
}

test "a short bridge is found in any band, at the distance between its sides" (seed: u16) {
  var rng = random.new(seed)
  (length, top) = (between(edit rng, 0.1, 3.0), between(edit rng, 20.0, 100.0))
  bottom = top + between(edit rng, 0.1, 5.0)
  into = tapered_band(edit rng, between(edit rng, 100.0, 1000.0))
  line = Bounds { low: point(0.0, 0.0), high: point(120.0 + length, 120.0) }
  [upper, lower] = [top, bottom].map(y => {
    List.filled_by(17, i => into.place(line, point(60.0 + length * F64(i) / 16.0, y)))
  }) else panic("it has two sides")

  distance = min(distance_between(upper, lower), distance_between(lower, upper))
  for drawn in bridged_blocks(length, top, bottom) {
    expect width_of(bent(drawn, into).edges).is_near(distance, 2.0 * geometry.tolerance)
  }
}

test "a stub that leans as far isn't a join, since no ink lies beyond it" {
  stub = contour([point(40.0, 50.0), point(46.0, 50.0), point(48.0, 52.0), point(42.0, 52.0)])
  expect width_of(unbent(rectangle(0.0, 0.0, 50.0, 50.0) + stub)).is_near(50.0, 1e-6)
}

// The plain way to search, with probes all around the outline that are a short step apart.
fn thinnest_at_every_step(edges: [BentEdge], step: F64) -> F64 {
  var least = F64.infinity(), hits = List<Hit>()
  for bent in edges {
    count = (bent.edge.step().length() / step).ceil().to_int_clamped(0)
    for i in 0..count {
      along = bent.edge.step() / bent.edge.step().length()
      start = bent.edge.start.mix(bent.edge.end, (F64(i) + 0.5) / F64(count))
      find_hits(edit hits, edges, start, point(-along.y, along.x))
      (near, far) = sides_at_start(hits) else continue
      if far.distance.abs() < least and not tips.is_tip(edges, near.spot, far.spot) {
        least = far.distance.abs()
      }
    }
  }

  least
}

test "probing at every step finds no thinner stroke in a bent letter" (seed: u16) {
  var rng = random.new(seed)
  text = any_letter(edit rng)
  edges = bent_letter(text, tapered_band(edit rng, 40.0)).edges
  found = thinnest(edges)?.width else F64.infinity()
  expect found <= thinnest_at_every_step(edges, 0.25) + geometry.tolerance
}

test "sides face each other up to 20 degrees from parallel, and no further" {
  (degrees, is_stroke) = each((19.5, true), (20.5, false))
  half_base = 100.0 * (degrees / 2.0).to_radians().tan()
  needle = contour([point(-1.0, 100.0), point(0.0, 0.0), point(1.0, 100.0)])
  expect (thinnest(bent(needle, box(2.0 * half_base, 100.0)).edges) is not none) == is_stroke
}

// From 4 to 12 corners around the origin, which is inside it. Most have several dents.
fn star(edit rng: random.Rng) -> List<Point> {
  count = 4 + rng.below(9)
  List.filled_by(count, i => {
    turn = tau * (F64(i) + 0.9 * rng.float()) / F64(count)
    Transform.turning(turn).right * between(edit rng, 5.0, 100.0)
  })
}

// The points on an outline that are a tiny step from `p`, and `p` itself.
fn nudged(outline: [Edge], p: Point) -> List<Point> {
  outline
    .filter(edge => distance_to(edge, p) < 1e-9)
    .flat_map(edge => [edge.start, p, edge.end].map(to => p.mix(to, 1e-6)))
}

fn are_apart(ones: [Point], others: [Point], width: F64) -> Bool {
  ones.all(one => others.all(other => (other - one).length() > width - 1e-12))
}

fn is_across_ink(outline: [Edge], line: Edge) -> Bool {
  inner = Edge { start: line.start.mix(line.end, 1e-6), end: line.end.mix(line.start, 1e-6) }
  middle = line.start.mix(line.end, 0.5)
  outline.all(edge => inner.crossing(edge) is none)
    and outline.sum(edge => (edge.start - middle).angle_to(edge.end - middle)).abs() > 1.0
}

// The plain way to find the waists of one contour: the lines across its ink that get no shorter,
// whichever way their ends slide along it.
fn plain_waists(outline: [Edge]) -> List<Stroke> {
  var found = List<Stroke>()
  for one in outline.map(edge => edge.start) {
    near_one = nudged(outline, one)
    for other in outline.map(edge => edge.nearest_to(one)) {
      width = (other - one).length()
      if width > 1e-9
          and are_apart(near_one, [other], width)
          and are_apart(near_one, nudged(outline, other), width)
          and is_across_ink(outline, Edge { start: one, end: other }) {
        found.push(Stroke { width, middle: one.mix(other, 0.5) })
      }
    }
  }

  found
}

fn expect_row_of_star(seed: u16) {
  var rng = random.new(seed)
  outline = contour(star(edit rng))
  edges = unbent(if rng.below(2) == 0 { outline } else { reversed(outline) })
  straight = thinnest_facing(edges)
  if plain_waists(outline).min_by(waist => waist.width) is some(waist)
      and waist.width < (straight?.width else F64.infinity()) - touching {
    stroke = thinnest(edges) else panic("it has a waist")
    expect stroke.width.is_near(waist.width, 1e-6)
    expect (stroke.middle - waist.middle).length() < 1e-3
  } else {
    expect thinnest(edges) == straight
  }
}

test "a letter's row is the thinner of its waists, at any angle, and its other strokes" (
  seed: u16,
) {
  expect_row_of_star(seed)
}

test "sides that only just face each other can still be thinner than every waist" {
  expect_row_of_star(each<u16>(25_800, 59_395))
}

fn reversed(outline: [Edge]) -> List<Edge> { contour(outline.map(edge => edge.start).reversed()) }

// A block, and a wedge that comes down on it. Their join is from `left` to `right`.
fn wedge_on_block(left: Point, right: Point, top: Edge) -> List<List<Edge>> {
  block = rectangle(-100.0, 0.0, 100.0, 100.0)
  whole = contour(
    [top.start, top.end, right] + block[1..].map(edge => edge.start) + [block[0].start, left]
  )

  wedges = [1.0, 1.001, 1.02].map(reach => {
    contour([top.start, top.end, top.end.mix(right, reach), top.start.mix(left, reach)])
  })

  [whole, block + reversed(wedges[0])] + wedges.map(wedge => block + wedge)
}

test "a blunt join is found in any band, whether its contours are one, touch or overlap" (
  seed: u16,
) {
  var rng = random.new(seed)
  left = point(between(edit rng, -30.0, 20.0), 0.0)
  right = left + point(between(edit rng, 6.0, 12.0), 0.0)
  height = between(edit rng, 40.0, 80.0)
  top = Edge { start: point(-100.0, -height), end: point(100.0, -height) }
  into = gentle_band(edit rng)
  line = Bounds { low: top.start, high: point(100.0, 100.0) }
  join = Edge { start: into.place(line, left), end: into.place(line, right) }
  for drawn in wedge_on_block(left, right, top) {
    stroke = thinnest(bent(drawn, into).edges) else panic("it has a waist")
    expect stroke.width.is_near(join.step().length(), 0.3)
  }
}

// It curves, but leaves angles much as they were.
fn gentle_band(edit rng: random.Rng) -> Band {
  (size, bend) = (between(edit rng, 100.0, 2000.0), between(edit rng, -0.2, 0.2))
  band_of(size, s => bend * size * s * s, s => bend * size * s * s + size)
}

// A triangle is cut in three, and two of the parts have a corner on the side of the other.
test "contours that only touch make no waist, however their seam is bent" (seed: u16) {
  var rng = random.new(seed)
  [a, b, c] = [point(0.0, 0.0), point(100.0, 10.0), point(40.0, 90.0)]
  (cut, inner) = (b.mix(c, between(edit rng, 0.3, 0.7)), between(edit rng, 0.3, 0.7))
  parts =
    contour([a, b, cut]) + contour([a.mix(cut, inner), cut, c]) + contour([a, a.mix(cut, inner), c])
  expect thinnest(bent(parts, gentle_band(edit rng)).edges) is none
}

test "a bump or a kink in one side isn't a waist" {
  bump = each<List<Point>>(
    [point(48.0, 0.0), point(50.0, -2.0), point(52.0, 0.0)],
    [point(47.0, 0.0), point(49.0, -1.0), point(51.0, -1.0), point(53.0, 0.0)],
    [point(50.0, 0.0), point(50.0, -1.0), point(52.0, 0.0)],
  )

  block = [point(100.0, 0.0), point(100.0, 60.0), point(0.0, 60.0), point(0.0, 0.0)]
  expect width_of(unbent(contour(bump + block))).is_near(60.0, 1e-6)
}

test "two corners that only touch are tips" {
  drawn = [-50.0, 50.0].flat_map(y => contour([point(0.0, 0.0), point(-y, y), point(y, y)]))
  expect thinnest(unbent(drawn)) is none
}

test "no waist in a bent letter is thinner than its row" (seed: u16) {
  var rng = random.new(seed)
  text = any_letter(edit rng)
  edges = bent_letter(text, tapered_band(edit rng, 200.0)).edges
  found = thinnest(edges)?.width else F64.infinity()
  for waist in plain_waists(edges.map(bent => bent.edge)) {
    expect found <= waist.width + 2.0 * geometry.tolerance
  }
}
