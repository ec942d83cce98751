// A smooth function from 0 to 1: a quadratic B-spline with equal spans.

// Span k is a blend of the controls k, k + 1 and k + 2.
pub data Spline { controls: List<F64> } where controls.size >= 3

// Takes each control from `value`, at the middle of the control's span. The two outer ones are set
// so that the spline starts and ends exactly as `value` does.
pub fn Spline.near(spans: Int, value: fn(F64) -> F64) -> Spline {
  require spans > 0

  var controls = List.filled(spans + 2, 0.0)
  for k in 1..=spans { controls[k] = value((F64(k) - 0.5) / F64(spans)) }
  controls[0] = 2.0 * value(0.0) - controls[1]
  controls[spans + 1] = 2.0 * value(1.0) - controls[spans]
  Spline { controls }
}

pub fn Spline.spans(self) -> Int { @controls.size - 2 }

// Returns the span that `s` is in, and how far through it.
fn Spline.locate(self, s: F64) -> (Int, F64) {
  scaled = s * F64(@spans())
  span = scaled.to_int_clamped(0, @spans() - 1)
  (span, scaled - F64(span))
}

fn weights(t: F64) -> [F64; 3] { [0.5 * (1.0 - t) * (1.0 - t), 0.5 + t - t * t, 0.5 * t * t] }

pub fn Spline.at(self, s: F64) -> F64 {
  (span, t) = @locate(s)
  [a, b, c] = weights(t)
  a * @controls[span] + b * @controls[span + 1] + c * @controls[span + 2]
}

pub fn Spline.slope(self, s: F64) -> F64 {
  (span, t) = @locate(s)
  before = @controls[span + 1] - @controls[span]
  after = @controls[span + 2] - @controls[span + 1]
  (before + (after - before) * t) * F64(@spans())
}

pub fn Spline.mean(self) -> F64 {
  var total = 0.0
  for span in 0..@spans() {
    total += @controls[span] + 4.0 * @controls[span + 1] + @controls[span + 2]
  }

  total / (6.0 * F64(@spans()))
}

// Raises the spline until it's at or over each floor. The floors are evenly spaced from 0 to 1.
//
// Where it's short, each control is asked for the least that would make that up between them. No
// control ever falls, so granting each its largest request leaves nothing short. Granting part of
// it first overshoots less.
pub fn Spline.raise_over(edit self, floors: [F64]) {
  require floors.size >= 2

  spacing = 1.0 / F64(floors.size - 1)
  var requests = List.filled(@controls.size, 0.0)
  for granted in [0.5, 0.5, 1.0] {
    for i, floor in floors {
      shortfall = floor - @at(F64(i) * spacing)
      if shortfall <= 0.0 { continue }

      (span, t) = @locate(F64(i) * spacing)
      shares = weights(t)
      per_share = shortfall / shares.sum(share => share * share)
      for k in 0..3 {
        requests[span + k] = max(requests[span + k], shares[k] * per_share)
      }
    }

    for k, request in requests { @controls[k] += granted * request }
    requests.fill(0.0)
  }
}

test "a raised spline clears every floor" (controls: [u8; 5], floors: [u8; 12]) {
  var wavy = Spline { controls: controls.map(control => F64(control)) }
  wavy.raise_over(floors.map(floor => F64(floor)))
  for i, floor in floors { expect wavy.at(F64(i) / 11.0) >= F64(floor) - 1e-9 }
}

test "a straight line is kept exactly" (spans: u8, at: u8) {
  line = Spline.near(Int(spans) + 1, s => 3.0 - 2.0 * s)
  s = F64(at) / 255.0
  expect line.at(s).is_near(3.0 - 2.0 * s, 1e-9) and line.slope(s).is_near(-2.0, 1e-9)
}

test "the slope is the rate of change, even where spans meet" (controls: [u8; 5], at: u8) {
  wavy = Spline { controls: controls.map(control => F64(control)) }
  s = F64(at) / 255.0
  expect wavy.slope(s).is_near((wavy.at(s + 1e-6) - wavy.at(s - 1e-6)) / 2e-6, 0.01)
}
