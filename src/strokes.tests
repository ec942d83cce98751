import math { tau }
import ./geometry { Transform }
import ./helpers { contour, rectangle }

fn width_of(edges: [Edge]) -> F64 { thinnest(edges)?.width else panic("it has a stroke") }

fn circle(x: F64, radius: F64, direction: F64) -> List<Edge> {
  contour(List.filled_by(360, i => {
    point(x, 0.0) + Transform.turning(direction * tau * F64(i) / 360.0).right * radius
  }))
}

test "a bar is as thick at any angle, and whichever way it's drawn" (
  degrees: u8,
  is_mirrored: Bool,
) {
  mirror = Transform.scaling(if is_mirrored { -1.0 } else { 1.0 }, 1.0)
  turn = Transform.turning(F64(degrees).to_radians()).after(mirror)
  bar = rectangle(0.0, 0.0, 50.0, 3.0).map(edge => {
    Edge { start: turn.apply(edge.start), end: turn.apply(edge.end) }
  })

  expect width_of(bar).is_near(3.0, 1e-6)
}

test "a ring is thinnest where its hole is off center" {
  stroke = thinnest(circle(0.0, 50.0, 1.0) + circle(6.0, 40.0, -1.0)) else panic("it has one")
  expect stroke.width.is_near(4.0, 0.02)
  expect (stroke.middle - point(48.0, 0.0)).length() < 2.0
}

test "a narrow gap isn't a stroke" {
  expect width_of(rectangle(0.0, 0.0, 5.0, 50.0) + rectangle(6.0, 0.0, 13.0, 50.0))
    .is_near(5.0, 1e-6)
}

test "contours that overlap or touch make one stroke" {
  second = rectangle(each(2.0, 3.0), 0.0, 8.0, 50.0)
  expect width_of(rectangle(0.0, 0.0, 3.0, 50.0) + second).is_near(8.0, 1e-6)
}

test "a corner isn't a stroke" {
  expect thinnest(contour([point(0.0, 0.0), point(10.0, 0.0), point(5.0, 8.0)])) is none
}
