import math { pi }
import random

fn drawn(body: Str, width_mm: F64, dpi: Dpi) -> Mask {
  draw(svg.parse("<svg viewBox='10 10 4 2'>{body}</svg>"), width_mm, dpi)
}

const disk = "<circle cx='11' cy='11' r='1'/>"

test "the viewBox is scaled to the width" {
  expect drawn("<rect x='11' y='10' width='2' height='1'/>", 25.4, 4)
    == Mask { width: 4, height: 2, pixels: [0, 255, 255, 0, 0, 0, 0, 0] }
}

test "a circle has its area, to within the tolerance along its rim" {
  area = F64(drawn(disk, 25.4, 400).pixels.sum(pixel => Int(pixel))) / 255.0
  expect area.is_near(pi * 100.0 * 100.0, 2.0 * pi * 100.0 * geometry.tolerance)
}

test "impossible sizes are refused" {
  expect drawn(disk, 0.01, 300) fails BadSize.no_pixels
  expect drawn(disk, 1e300, 300) fails BadSize.too_many_pixels
  expect drawn("<path d='M0 0Q1e12 0 1 1'/>", 10.0, 300) fails BadSize.too_far
}

test "two halves that share a curved side fill the page between them" {
  halves = "<path d='M10 10h2c1 .6-1 1.4 0 2h-2z'/><path d='M14 10v2h-2c-1-.6 1-1.4 0-2z'/>"
  expect drawn(halves, 25.4, 400).pixels.count(pixel => pixel != 255) == 0
}

// The page is cut from top to bottom, and each half draws the cut in its own direction.
test "shapes that fit together leave no seam, whatever curve they share" (seed: u16) {
  var rng = random.new(seed)
  [top, bottom, x1, x2] = List.filled_by(4, _ => 11.0 + 2.0 * rng.float()) else panic("it has four")
  [y1, y2] = List.filled_by(2, _ => 10.0 + 2.0 * rng.float()) else panic("it has two")
  radius = 2.0 + 3.0 * rng.float()
  (down, up) = each(
    ("C{x1} {y1} {x2} {y2}", "C{x2} {y2} {x1} {y1}"),
    ("Q{x1} {y1}", "Q{x1} {y1}"),
    ("A{radius} {radius} 0 0 1", "A{radius} {radius} 0 0 0"),
    ("L", "L"),
  )

  left = "<path d='M9 9H{top}V10{down} {bottom} 12V13H9Z'/>"
  right = "<path d='M15 9V13H{bottom}V12{up} {top} 10V9Z'/>"
  expect drawn(left + right, 25.4, 4 + 2 * rng.below(200)).pixels.all(pixel => pixel == 255)
}
