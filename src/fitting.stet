// Fits a pair of smooth guides into one slice of the room, to fill as much of it as letters can.
//
// First it finds the corridor: one run from each column, joined side to side. Then it picks a
// corner for each end of each guide, and smooths the corridor's ceiling and floor between those,
// always inward. A corridor has no holes, so a band whose border is inside it is wholly inside it.
import ./band { Band, Guide }
import ./room { Room, Run }
import ./spline { Spline }

// These are in proportion to the corridor's typical height.
const least_height = 0.5  // A band ends where it would be any lower.
const corner_reach = 0.5  // A corner is within this distance of there.
const span_width = 0.6

// In cells. A guide is only tested once in each column, so it mustn't wiggle faster than that.
const narrowest_span = 4.0

// These are slopes.
const steepest_guide = 0.6
const steepest_lean = 0.35

pub type Fit = fitted(Band) | guides_cross | no_room

// `runs[0]` is in the room's column `first`. Below, a column is an index into `runs`.
data Corridor { first: Int, runs: List<Run> }

// The columns at which the two guides stop on one side. `inward` is 1 on the left and -1 on the
// right.
data End { upper: Int, lower: Int, inward: Int }

// `slice` gives the part of each column that the band may use.
pub fn fit(space: Room, slice: fn(Int) -> Run) -> Fit {
  corridor = largest_corridor(space, slice)
  runs = corridor.runs[..]
  if runs.size < 2 { return :no_room }

  height = runs.sum(run => run.height() * run.height()) / runs.sum(run => run.height())
  (first, last) = tall_columns(runs, least_height * height)
  reach = min(corner_reach * height, F64(last - first) / 6.0).to_int_clamped()
  var left = choose_end(runs, first, 1, reach, height)
  var right = choose_end(runs, last, -1, reach, height)
  spans = (F64(last - first) / max(span_width * height, narrowest_span)).ceil().to_int_clamped(2)

  // Smoothing moves the corners, which may swing an end's rung out of the corridor. Each time that
  // it does, that end is stood more upright, and an upright one is always inside.
  loop {
    if left.upper >= right.upper or left.lower >= right.lower { return :no_room }

    upper = corridor.guide(left.upper, right.upper, spans, 1.0, run => run.top)
    lower = corridor.guide(left.lower, right.lower, spans, -1.0, run => run.bottom)
    new_left = corridor.straighten(left, upper, lower)
    new_right = corridor.straighten(right, upper, lower)
    if new_left == left and new_right == right {
      return :fitted(Band.between(upper, lower) else return :guides_cross)
    }

    (left, right) = (new_left, new_right)
  }
}

fn largest_corridor(space: Room, slice: fn(Int) -> Run) -> Corridor {
  var best = Corridor { first: 0, runs: [] }, best_area = 0.0, x = 0
  while x < space.columns.size {
    var corridor = Corridor { first: x, runs: [] }, area = 0.0
    while x < space.columns.size
        and tallest_run(space.columns[x], slice(x), corridor.runs.last()) is some(run) {
      corridor.runs.push(run)
      area += run.height()
      x += 1
    }

    if corridor.runs.is_empty() { x += 1 }
    if area > best_area { (best, best_area) = (corridor, area) }
  }

  best
}

// Of the runs that the slice cuts from a column, returns the tallest that touches `neighbor`.
fn tallest_run(column: [Run], slice: Run, neighbor: Run?) -> Run? {
  var tallest: Run? = none, height = 0.0
  for whole in column {
    run = whole.overlap(slice)
    if run.height() > height and run.overlap(neighbor else run).height() > 0.0 {
      (tallest, height) = (run, run.height())
    }
  }

  tallest
}

// Returns the first and last column of the largest stretch whose runs are all this tall.
fn tall_columns(runs: [Run], height: F64) -> (Int, Int) {
  var best = (0, 0), best_area = 0.0, first = 0, area = 0.0
  for x, run in runs {
    if run.height() < height {
      (first, area) = (x + 1, 0.0)
    } else {
      area += run.height()
      if area > best_area { (best, best_area) = ((first, x), area) }
    }
  }

  best
}

// A corner is where the ceiling or the floor gets too steep for a guide, and becomes the side.
fn choose_end(runs: [Run], around: Int, inward: Int, reach: Int, height: F64) -> End {
  first = max(around - reach, 0)
  nearby = runs[first..min(around + reach + 1, runs.size)]
  var end = End {
    upper: first + corner(nearby, inward, run => run.top),
    lower: first + corner(nearby, inward, run => -run.bottom),
    inward,
  }

  while F64((end.upper - end.lower).abs()) > steepest_lean * height + 1.0 {
    toward_upper = (end.upper - end.lower).sign()
    end.upper -= toward_upper
    end.lower += toward_upper
  }

  while runs[end.lower].bottom - runs[end.upper].top < least_height * height
      and min((end.upper - around) * inward, (end.lower - around) * inward) < 0 {
    if (end.upper - around) * inward < reach { end.upper += inward }
    if (end.lower - around) * inward < reach { end.lower += inward }
  }

  end
}

// Returns the first run that a line of the steepest slope would touch, coming from outside.
fn corner(runs: [Run], inward: Int, depth: fn(Run) -> F64) -> Int {
  var best = 0, least = F64.infinity()
  for x, run in runs {
    distance = depth(run) + steepest_guide * F64(x * inward)
    if distance < least { (best, least) = (x, distance) }
  }

  best
}

fn Corridor.middle_of(self, column: Int) -> F64 { F64(@first + column) + 0.5 }

// Smooths the ceiling, where `inward` is 1, or the floor, where it's -1.
fn Corridor.guide(
  self,
  first: Int,
  last: Int,
  spans: Int,
  inward: F64,
  side: fn(Run) -> F64,
) -> Guide {
  var depths = @runs[first..last + 1].map(run => inward * side(run))
  for x in 1..depths.size { depths[x] = max(depths[x], depths[x - 1] - steepest_guide) }
  for x in reverse 1..depths.size {
    depths[x - 1] = max(depths[x - 1], depths[x] - steepest_guide)
  }

  var heights = Spline.near(spans, s => depths[(s * F64(last - first) + 0.5).to_int_clamped()])
  heights.raise_over(depths)
  for edit control in heights.controls { control *= inward }
  Guide { left: @middle_of(first), right: @middle_of(last), heights }
}

// Draws the end's outer corner in along its guide, until the rung there is inside the corridor.
fn Corridor.straighten(self, start: End, upper: Guide, lower: Guide) -> End {
  var end = start
  while not @holds_rung(end, upper, lower) {
    if (end.upper - end.lower) * end.inward < 0 {
      end.upper += end.inward
    } else {
      end.lower += end.inward
    }
  }

  end
}

fn Corridor.holds_rung(self, end: End, upper: Guide, lower: Guide) -> Bool {
  if end.upper == end.lower { return true }

  top = upper.height_at(@middle_of(end.upper))
  bottom = lower.height_at(@middle_of(end.lower))
  for x in min(end.upper, end.lower)..=max(end.upper, end.lower) {
    y = top + (bottom - top) * F64(x - end.upper) / F64(end.lower - end.upper)
    if not (@runs[x].top - 1e-6 <= y <= @runs[x].bottom + 1e-6) { return false }
  }

  true
}
