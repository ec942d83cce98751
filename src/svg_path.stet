// Reads the small languages in SVG's attributes: paths, transforms and lists of numbers.
import math { pi, tau }
import scan
import ./geometry { Curve, Point, Transform, point }

const separators = ascii_set(" \t\r\n,")
const digits = ascii_set("0123456789")
const letters = ascii_set_where(c => c.is_letter())

// Draws an outline. Every contour is closed, as it is when SVG fills it.
pub type Pen {
  curves: List<Curve> = [],
  start: Point = point(0.0, 0.0),
  at: Point = point(0.0, 0.0),
}

pub fn Pen.new() -> Pen { Pen {} }

pub fn Pen.move_to(edit self, to: Point) {
  @close()
  (@start, @at) = (to, to)
}

pub fn Pen.line_to(edit self, to: Point) { @add(Curve.line(@at, to)) }

pub fn Pen.finish(take self) -> List<Curve> {
  @close()
  @curves
}

fn Pen.close(edit self) {
  if @at != @start { @line_to(@start) }
}

fn Pen.add(edit self, curve: Curve) {
  @curves.push(curve)
  @at = curve.end
}

pub data Arc { radii: Point, degrees: F64 = 0.0, is_large: Bool = false, is_clockwise: Bool = true }

// Works where the ellipse is a unit circle, and draws a curve for each sixteenth of a turn.
pub fn Pen.arc_to(edit self, to: Point, arc: Arc) {
  (x_radius, y_radius) = (arc.radii.x.abs(), arc.radii.y.abs())
  if to == @at { return }
  if x_radius == 0.0 or y_radius == 0.0 { return @line_to(to) }

  tilt = arc.degrees.to_radians()
  to_circle = Transform.scaling(1.0 / x_radius, 1.0 / y_radius).after(Transform.turning(-tilt))
  half_chord = to_circle.apply(to - @at) / 2.0
  growth = max(half_chord.length(), 1.0)  // Radii that are too small grow until the arc fits.
  half = half_chord / growth
  side = if arc.is_large == arc.is_clockwise { -1.0 } else { 1.0 }
  center = point(-half.y, half.x) * (side * max(1.0 / half.dot(half) - 1.0, 0.0).sqrt())
  from_circle = Transform { origin: @at.mix(to, 0.5) }
    .after(Transform.turning(tilt))
    .after(Transform.scaling(x_radius * growth, y_radius * growth))

  short_way = 2.0 * min(half.length(), 1.0).asin()
  angle = if arc.is_large { tau - short_way } else { short_way }
  pieces = (angle / (pi / 8.0)).ceil().to_int_clamped(1, 16)
  step = (if arc.is_clockwise { angle } else { -angle }) / F64(pieces)
  handle = 4.0 / 3.0 * (step / 4.0).tan()
  var spoke = -half - center
  for piece in 1..=pieces {
    next = Transform.turning(step).apply(spoke)
    @add(Curve {
      start: @at,
      leaving: from_circle.apply(center + spoke + point(-spoke.y, spoke.x) * handle),
      arriving: from_circle.apply(center + next - point(-next.y, next.x) * handle),
      end: if piece == pieces { to } else { from_circle.apply(center + next) },
    })

    spoke = next
  }
}

pub fn parse_path(text: Str) -> List<Curve> {
  var input = scan.new(text), pen = Pen(), command: u8 = ' '

  // The control points that S and T reflect, if the last command left one.
  var cubic_control: Point? = none, quadratic_control: Point? = none
  while next_byte(edit input) is some(next) {
    if next.is_letter() {
      command = next
      _ = input.next()
    } else if command is ' ' | 'Z' | 'z' {
      fail input.error("expected a path command")
    }

    start = pen.at
    base = if command is 'a'..='z' { start } else { point(0.0, 0.0) }
    (last_cubic, last_quadratic) = (cubic_control.take(), quadratic_control.take())
    match command {
      'M' | 'm' => {
        pen.move_to(base + read_point(edit input))
        command = if command == 'M' { 'L' } else { 'l' }
      }
      'L' | 'l' => pen.line_to(base + read_point(edit input))
      'H' | 'h' => pen.line_to(point(base.x + read_number(edit input), start.y))
      'V' | 'v' => pen.line_to(point(start.x, base.y + read_number(edit input)))
      'C' | 'c' | 'S' | 's' => {
        is_smooth = command is 'S' | 's'
        leaving = if is_smooth { reflect(last_cubic, start) } else { base + read_point(edit input) }
        arriving = base + read_point(edit input)
        pen.add(Curve { start, leaving, arriving, end: base + read_point(edit input) })
        cubic_control = arriving
      }
      'Q' | 'q' | 'T' | 't' => {
        is_smooth = command is 'T' | 't'
        control = if is_smooth {
          reflect(last_quadratic, start)
        } else {
          base + read_point(edit input)
        }

        pen.add(Curve.quadratic(start, control, base + read_point(edit input)))
        quadratic_control = control
      }
      'A' | 'a' => {
        arc = read_arc(edit input)
        pen.arc_to(base + read_point(edit input), arc)
      }
      'Z' | 'z' => pen.close()
      else => fail input.error("{Char(command)} isn't a path command")
    }
  }

  pen.finish()
}

fn reflect(control: Point?, around: Point) -> Point { around * 2.0 - (control else around) }

pub fn parse_transform(text: Str) -> Transform {
  var input = scan.new(text), total = Transform {}
  while next_byte(edit input) is not none {
    name = input.eat_while(letters)
    input.expect_token("(")
    numbers = parse_numbers(input.eat_until(')'))
    input.expect_token(")")
    step = named_transform(name, numbers) else fail input.error("that isn't a transform")
    total = total.after(step)
  }

  total
}

fn named_transform(name: Str, numbers: [F64]) -> Transform? {
  match (name, numbers) {
    ("matrix", [a, b, c, d, e, f]) => Transform {
      right: point(a, b),
      down: point(c, d),
      origin: point(e, f),
    }
    ("translate", [x]) => Transform { origin: point(x, 0.0) }
    ("translate", [x, y]) => Transform { origin: point(x, y) }
    ("scale", [both]) => Transform.scaling(both, both)
    ("scale", [x, y]) => Transform.scaling(x, y)
    ("rotate", [degrees]) => Transform.turning(degrees.to_radians())
    ("rotate", [degrees, x, y]) => {
      turn = Transform { ..Transform.turning(degrees.to_radians()), origin: point(x, y) }
      turn.after(Transform { origin: point(-x, -y) })
    }
    ("skewX", [degrees]) => Transform { down: point(degrees.to_radians().tan(), 1.0) }
    ("skewY", [degrees]) => Transform { right: point(1.0, degrees.to_radians().tan()) }
    else => none
  }
}

pub fn parse_numbers(text: Str) -> List<F64> {
  var input = scan.new(text), numbers = List<F64>()
  while next_byte(edit input) is not none { numbers.push(read_number(edit input)) }
  numbers
}

fn next_byte(edit input: scan.Scanner) -> u8? {
  input.skip_while(separators)
  input.peek_byte()
}

// Numbers need nothing between them where it's clear, as in "1.5.5-2".
fn read_number(edit input: scan.Scanner) -> F64 {
  input.skip_while(separators)
  start = input.offset()
  _ = input.eat("-") or input.eat("+")
  input.skip_while(digits)
  if input.eat(".") { input.skip_while(digits) }
  if input.eat("e") or input.eat("E") {
    _ = input.eat("-") or input.eat("+")
    input.skip_while(digits)
  }

  if input.text_since(start).to_float() is some(number) and number.is_finite() { return number }
  fail input.error_at(start, "expected a number")
}

fn read_point(edit input: scan.Scanner) -> Point {
  x = read_number(edit input)
  point(x, read_number(edit input))
}

fn read_arc(edit input: scan.Scanner) -> Arc {
  radii = read_point(edit input)
  degrees = read_number(edit input)
  is_large = read_flag(edit input)
  Arc { radii, degrees, is_large, is_clockwise: read_flag(edit input) }
}

fn read_flag(edit input: scan.Scanner) -> Bool {
  input.skip_while(separators)
  if input.eat("1") { return true }
  if input.eat("0") { return false }
  fail input.error("expected 0 or 1")
}
