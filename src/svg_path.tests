fn is_near(a: Point, b: Point) -> Bool { (a - b).length() < 1e-5 }

expect parse_numbers("1.5.5-2, +3e1 4.") == [1.5, 0.5, -2.0, 30.0, 4.0]

test "relative, repeated and short commands draw the same as the long ones" {
  expect parse_path("m1 1 2 0v2h-2z") == parse_path("M1 1 L3 1 L3 3 L1 3 L1 1")
  expect parse_path("M1 1c0 1 1 2 2 2s2 1 2 2") == parse_path("M1 1C1 2 2 3 3 3C4 3 5 4 5 5")
  expect parse_path("M1 1q1 1 2 0t2 0") == parse_path("M1 1Q2 2 3 1Q4 0 5 1")
  expect parse_path("M0 0Q1 1 2 0S3 1 4 0") == parse_path("M0 0Q1 1 2 0C2 0 3 1 4 0")
  expect parse_path("M1 1h1v1zm2 2h1") == parse_path("M1 1H2V2Z M3 3H4")
}

test "a contour that's left open is closed" {
  ends = parse_path("M0 0H2V2 M5 5H6").map(curve => (curve.end.x, curve.end.y))
  expect ends == [(2.0, 0.0), (2.0, 2.0), (0.0, 0.0), (6.0, 5.0), (5.0, 5.0)]
}

test "an arc's flags choose its circle and its direction" {
  (flags, center, is_clockwise) = each(
    ("01", point(0.0, 1.0), true),
    ("00", point(1.0, 0.0), false),
    ("11", point(1.0, 0.0), true),
    ("10", point(0.0, 1.0), false),
  )

  curves = parse_path("M0 0A1 1 0 {flags}1 1")
  for curve in curves[..curves.size - 1] {
    expect (curve.at(0.3) - center).length().is_near(1.0, 1e-6)
    expect ((curve.start - center).cross(curve.end - center) > 0.0) == is_clockwise
  }
}

test "an arc's ellipse is turned, and grows until it fits" {
  curves = parse_path("M0 0A2 1 90 0 1 0 8")
  expect curves.any(curve => is_near(curve.end, point(2.0, 4.0)))
}

test "transforms" {
  (text, expected) = each(
    ("translate(1) scale(2)", point(3.0, 4.0)),
    ("scale(2,3),translate(1 1)", point(4.0, 9.0)),
    ("rotate(90)", point(-2.0, 1.0)),
    ("rotate(90 1 1)", point(0.0, 1.0)),
    ("skewX(45)", point(3.0, 2.0)),
    ("skewY(45)", point(1.0, 3.0)),
    ("matrix(1 2 3 4 5 6)", point(12.0, 16.0)),
  )

  expect is_near(parse_transform(text).apply(point(1.0, 2.0)), expected)
}

test "mistakes are refused" {
  path = each("1 2", "M1", "M0 0Z 1", "M0 0X", "M1e999 0", "M0 0A1 1 0 2 0 1 1", "M0 0é")
  expect parse_path(path) fails scan.ParseError { .. }
  expect parse_transform(each("spin(1)", "scale(1", "scale()")) fails scan.ParseError { .. }
}
