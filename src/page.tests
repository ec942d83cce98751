import math { pi, tau }
import random
import ./geometry { Bounds, Edge, Point, point }
import ./helpers { contour, distance_to }
import ./raster { Polygon }
import ./svg { Shape }

fn drawn(body: Str, width_mm: F64, dpi: Dpi) -> Mask {
  draw(svg.parse("<svg viewBox='10 10 4 2'>{body}</svg>"), width_mm, dpi)
}

const disk = "<circle cx='11' cy='11' r='1'/>"

test "the viewBox is scaled to the width" {
  expect drawn("<rect x='11' y='10' width='2' height='1'/>", 25.4, 4)
    == Mask { width: 4, height: 2, pixels: [0, 255, 255, 0, 0, 0, 0, 0] }
}

test "a circle has its area, to within the tolerance along its rim" {
  area = F64(drawn(disk, 25.4, 400).pixels.sum(pixel => Int(pixel))) / 255.0
  expect area.is_near(pi * 100.0 * 100.0, 2.0 * pi * 100.0 * geometry.tolerance)
}

test "impossible sizes are refused" {
  expect drawn(disk, 0.01, 300) fails BadSize.no_pixels
  expect drawn(disk, 1e300, 300) fails BadSize.too_many_pixels
  expect drawn("<path d='M0 0Q1e12 0 1 1'/>", 10.0, 300) fails BadSize.too_far
}

test "a page that's stretched beyond any mask is refused" {
  root = "<svg viewBox='10 10 4 2' preserveAspectRatio='none'"
  tall = svg.parse("{root} width='1e-300' height='1e300'>{disk}</svg>")
  flat = svg.parse("{root} width='1e300' height='1e-300'>{disk}</svg>")
  expect draw(tall, 150.0, 300) fails BadSize.too_many_pixels
  expect draw(flat, 150.0, 300) fails BadSize.no_pixels
}

test "two halves that share a curved side fill the page between them" {
  halves = "<path d='M10 10h2c1 .6-1 1.4 0 2h-2z'/><path d='M14 10v2h-2c-1-.6 1-1.4 0-2z'/>"
  expect drawn(halves, 25.4, 400).pixels.count(pixel => pixel != 255) == 0
}

// The page is cut from top to bottom, and each half draws the cut in its own direction.
test "shapes that fit together leave no seam, whatever curve they share" (seed: u16) {
  var rng = random.new(seed)
  [top, bottom, x1, x2] = List.filled_by(4, _ => 11.0 + 2.0 * rng.float()) else panic("it has four")
  [y1, y2] = List.filled_by(2, _ => 10.0 + 2.0 * rng.float()) else panic("it has two")
  radius = 2.0 + 3.0 * rng.float()
  (down, up) = each(
    ("C{x1} {y1} {x2} {y2}", "C{x2} {y2} {x1} {y1}"),
    ("Q{x1} {y1}", "Q{x1} {y1}"),
    ("A{radius} {radius} 0 0 1", "A{radius} {radius} 0 0 0"),
    ("L", "L"),
  )

  left = "<path d='M9 9H{top}V10{down} {bottom} 12V13H9Z'/>"
  right = "<path d='M15 9V13H{bottom}V12{up} {top} 10V9Z'/>"
  expect drawn(left + right, 25.4, 4 + 2 * rng.below(200)).pixels.all(pixel => pixel == 255)
}

// The pages below are this many pixels each way, and their shapes are given in pixels.
const size = 60.0
const center = point(30.0, 30.0)

// From 1 to 10,000 dpi, where 0.1 mm is 39 pixels.
fn any_dpi(edit rng: random.Rng) -> Dpi { F64(10_000.0).pow(rng.float()).to_int_clamped(1, 10_000) }

fn any_turn(edit rng: random.Rng) -> Transform {
  radians = if rng.below(3) == 0 { F64(rng.below(8)) * tau / 8.0 } else { rng.float() * tau }
  Transform { ..Transform.turning(radians), origin: center + point(rng.float(), rng.float()) }
}

fn polygon(corners: [Point]) -> List<Curve> {
  contour(corners).map(edge => Curve.line(edge.start, edge.end))
}

fn ring(radius: F64) -> List<Curve> {
  svg.parse("<svg><circle r='{radius}'/></svg>").shapes[0].outline
}

fn shapes_of(outlines: [List<Curve>], turn: Transform) -> List<Shape> {
  outlines.map(outline => {
    Shape { outline: outline.map(curve => curve.transformed(turn)), rule: :even_odd }
  })
}

fn printed(shapes: [Shape], dpi: Dpi) -> Mask {
  view = Bounds { low: point(0.0, 0.0), high: point(size, size) }
  draw(Silhouette { shapes, page: view }, size / pixels_per_mm(dpi), dpi)
}

// The shapes alone, with no gap closed.
fn as_drawn(shapes: [Shape]) -> Mask {
  polygons = shapes.map(shape => {
    steps = shape.outline.flat_map(curve => geometry.flatten(1, t => curve.at(t)))
    Polygon { edges: steps.map(step => step.edge), rule: shape.rule }
  })

  raster.fill(polygons, 60, 60)
}

fn is_whole(picture: Mask) -> Bool { picture.pixels.all(pixel => pixel == 255) }

const beyond = [point(-99.0, -99.0), point(99.0, -99.0), point(99.0, 99.0), point(-99.0, 99.0)]

fn expect_whole_pie(seed: u16) {
  var rng = random.new(seed)
  dpi = any_dpi(edit rng)
  half = 0.0245 * pixels_per_mm(dpi) * rng.float().pow(0.2)

  // The page is cut like a pie, into two, three or four slices.
  count = 2 + rng.below(3)
  slices = List.filled_by(count, i => {
    [first, middle, last] = [0.0, 0.5, 1.0].map(part => {
      Transform.turning(tau * (F64(i) + part) / F64(count)).right
    }) else panic("there are three")

    tip = middle * (half / first.cross(middle))
    polygon([tip, tip + first * 200.0, tip + middle * 200.0, tip + last * 200.0])
  })

  outlines = if rng.below(2) == 0 { slices } else { [slices.flat_map(slice => slice)] }
  expect is_whole(printed(shapes_of(outlines, any_turn(edit rng)), dpi))
}

test "gaps under 0.05 mm are closed where they run and where they meet, at any angle or dpi" (
  seed: u16,
) {
  expect_whole_pie(seed)
}

fn split(curve: Curve, t: F64) -> List<Curve> { [curve.part(0.0, t), curve.part(t, 1.0)] }

fn expect_plugged(seed: u16) {
  var rng = random.new(seed)
  dpi = any_dpi(edit rng)
  corners = List.filled_by(3 + rng.below(4), _ => point(rng.float(), rng.float()) * 24.0)
  hole = if rng.below(2) == 0 { ring(2.0 + 25.0 * rng.float()) } else { polygon(corners) }
  slip = if rng.below(3) == 0 { 0.0 } else { 0.049 * pixels_per_mm(dpi) * rng.float() }
  moved = Transform { origin: Transform.turning(rng.float() * tau).right * slip }
  plug = hole.flat_map(curve => split(curve.transformed(moved), 0.1 + 0.8 * rng.float()))
  expect is_whole(printed(shapes_of([polygon(beyond) + hole, plug], any_turn(edit rng)), dpi))
}

test "a plug that's within 0.05 mm of its hole fills it, however their border is cut" (seed: u16) {
  expect_plugged(seed)
}

fn expect_no_pinhole(seed: u16) {
  var rng = random.new(seed)
  dpi = any_dpi(edit rng)
  radius = 0.0245 * pixels_per_mm(dpi)
  turns = List.filled_by(3 + rng.below(9), _ => rng.float() * tau).sorted_by(turn => turn)
  hole = polygon(turns.map(turn => Transform.turning(turn).right * radius))
  outline = polygon(beyond) + if rng.below(4) == 0 { ring(radius) } else { hole }
  expect is_whole(printed(shapes_of([outline], any_turn(edit rng)), dpi))
}

test "a pinhole under 0.05 mm is closed, whatever its shape" (seed: u16) { expect_no_pinhole(seed) }

fn expect_as_drawn(seed: u16) {
  var rng = random.new(seed)
  dpi = any_dpi(edit rng)
  gap = 0.1001 * pixels_per_mm(dpi)
  radius = 3.0 + 20.0 * rng.float()
  slot = polygon([point(0.0, -radius), point(gap, -radius), point(gap, gap), point(0.0, gap)])

  // A line has no area, so it isn't a side of a gap.
  line = polygon([point(-radius, gap / 4.0), point(radius, gap / 4.0)])
  drawings: List<List<List<Curve>>> = [
    [polygon(beyond) + slot],
    [polygon(beyond) + ring(radius + gap), ring(radius)],
    [polygon(beyond) + ring(radius + gap)],
    [polygon(beyond) + ring(gap / 2.0)],
    [ring(radius)],
    [polygon([point(-radius, 0.0), point(radius, 0.0), point(0.0, -radius)]), line],
  ]

  turn = any_turn(edit rng)
  for outlines in drawings {
    shapes = shapes_of(outlines, turn)
    expect printed(shapes, dpi) == as_drawn(shapes)
  }
}

test "a gap of 0.1 mm, a smooth border and a square corner are left exactly as drawn" (seed: u16) {
  expect_as_drawn(seed)
}

test "gaps that cross at a slight tilt leave no sliver" { expect_whole_pie(each<u16>(2550, 3757)) }
test "a pinhole between scanlines is closed" { expect_no_pinhole(each<u16>(70, 6111, 23_627)) }

test "a gap is judged by its true curves, where their edges stray by more than the limit" {
  expect_plugged(each<u16>(13, 159, 7333))
  expect_as_drawn(377)
}

// Here 0.1 mm is 10 pixels, and the polygons have many notches and gaps of about that size.
test "in any silhouette, nothing is lost, and nothing is added where there's 0.1 mm of room" (
  seed: u16,
) {
  var rng = random.new(seed)
  outlines = List.filled_by(1 + rng.below(3), _ => {
    polygon(List.filled_by(3 + rng.below(4), _ => point(rng.float(), rng.float()) * size))
  })

  shapes = shapes_of(outlines, Transform {})
  edges = outlines.flat_map(outline => outline.map(c => Edge { start: c.start, end: c.end }))
  (before, after) = (as_drawn(shapes), printed(shapes, 2540))
  for i, pixel in after.pixels {
    middle = point(F64(i % 60) + 0.5, F64(i / 60) + 0.5)
    expect pixel >= before.pixels[i]
    expect pixel == before.pixels[i] or edges.any(edge => distance_to(edge, middle) < 5.0)
  }
}

// How many of each there are to the inch.
const units: List<(Text, F64)> = [
  ("", 96.0),
  ("px", 96.0),
  ("pt", 72.0),
  ("pc", 6.0),
  ("mm", 25.4),
  ("cm", 2.54),
  ("in", 1.0),
]

fn in_any_unit(inches: F64, edit rng: random.Rng) -> Text {
  (unit, per_inch) = units[rng.below(units.size)]
  "{inches * per_inch}{unit}"
}

test "in any viewBox and units, a shape is drawn where a viewer would stretch it to" (seed: u16) {
  var rng = random.new(seed)
  (across, down) = (10 + rng.below(70), 10 + rng.below(70))
  low = point(rng.float() - 0.5, rng.float() - 0.5) * 200.0
  view = point(5.0 + 50.0 * rng.float(), 5.0 + 50.0 * rng.float())
  middle = low + point(view.x * rng.float(), view.y * rng.float())
  radius = 0.6 * min(view.x, view.y)
  width = in_any_unit(F64(across) / 7.0, edit rng)
  height = in_any_unit(F64(down) / 7.0, edit rng)
  file = "<svg width='{width}' height='{height}' viewBox='{low.x} {low.y} {view.x} {view.y}'"
    + " preserveAspectRatio='none'><g transform='translate({middle.x} {middle.y}) rotate(30)'>"
    + "<circle r='{radius}'/></g></svg>"

  picture = draw(svg.parse(file), 25.4, across)
  expect (picture.width, picture.height) == (across, down)

  pixel = point(view.x / F64(across), view.y / F64(down))
  for y in 0..down {
    for x in 0..across {
      seen = low + point((F64(x) + 0.5) * pixel.x, (F64(y) + 0.5) * pixel.y)
      outside = (seen - middle).length() - radius
      if outside > 0.0 { expect picture.row(y)[x] < 255 }
      if outside < -pixel.length() { expect picture.row(y)[x] == 255 }
    }
  }
}
