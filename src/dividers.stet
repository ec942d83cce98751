// Divides the room into slices of equal area, along curves that echo its top and its bottom. A line
// of the title gets some number of neighboring slices.
import ./room { Room, Run }
import ./spline { Spline }

// How much of the silhouette's own curve the dividers follow, near the top and near the bottom.
pub data Bend { top: F64, bottom: F64 }

// Each divider is some fraction of the way through `course`, which has a run for each column.
pub type Dividers { course: List<Run>, fractions: List<F64> }

const trend_spans = 8

// How far a trend looks to each side, as a share of the room's width.
const trend_reach = 0.12

// The course keeps this share of its average height, so that dividers never meet.
const least_height = 0.1

pub fn Dividers.new(space: Room, bend: Bend, slices: Int) -> Dividers {
  require slices > 0, space.area() > 0.0

  (top, mean_top) = trend(space, run => run.top)
  (bottom, mean_bottom) = trend(space, run => run.bottom)
  course = List.filled_by(space.columns.size, x => {
    s = (F64(x) + 0.5) / F64(space.columns.size)
    high = mean_top + bend.top * (top.at(s) - mean_top)
    low = mean_bottom + bend.bottom * (bottom.at(s) - mean_bottom)
    half = max(low - high, least_height * (mean_bottom - mean_top)) / 2.0
    Run { top: (high + low) / 2.0 - half, bottom: (high + low) / 2.0 + half }
  })

  area = space.area()
  fractions = List.filled_by(slices + 1, level => {
    if level == 0 { return -F64.infinity() }
    if level == slices { return F64.infinity() }
    fraction_below(space, course, area * F64(level) / F64(slices))
  })

  Dividers { course, fractions }
}

// The part of column x between two dividers. The first and the last are infinitely far out.
pub fn Dividers.between(self, upper: Int, lower: Int, x: Int) -> Run {
  run = @course[x]
  Run {
    top: run.top + @fractions[upper] * run.height(),
    bottom: run.top + @fractions[lower] * run.height(),
  }
}

// Returns a smooth version of one side of the room, and its mean. Tall runs count for the most, so
// a tail or a stem hardly pulls on it.
fn trend(space: Room, side: fn(Run) -> F64) -> (Spline, F64) {
  var samples = List<Sample>()
  for x, runs in space.columns {
    if runs.max_by(run => run.height()) is some(run) {
      s = (F64(x) + 0.5) / F64(space.columns.size)
      samples.push(Sample { s, y: side(run), weight: run.height() * run.height() })
    }
  }

  mean = samples.sum(sample => sample.y * sample.weight) / samples.sum(sample => sample.weight)
  (Spline.near(trend_spans, s => fit_line_at(samples, s)), mean)
}

data Sample { s: F64, y: F64, weight: F64 }

// Fits a straight line to the samples around `s`, and returns its height there.
fn fit_line_at(samples: [Sample], s: F64) -> F64 {
  var total = 0.0, sum_x = 0.0, sum_y = 0.0, sum_xx = 0.0, sum_xy = 0.0
  for sample in samples {
    x = (sample.s - s) / trend_reach
    weight = sample.weight * (-0.5 * x * x).exp()
    total += weight
    sum_x += weight * x
    sum_y += weight * sample.y
    sum_xx += weight * x * x
    sum_xy += weight * x * sample.y
  }

  // The small extra variance levels a line that would rest on a single column.
  (mean_x, mean_y) = (sum_x / total, sum_y / total)
  slope = (sum_xy / total - mean_x * mean_y) / (sum_xx / total - mean_x * mean_x + 0.01)
  mean_y - slope * mean_x
}

// Finds the divider that has this much of the room above it, by bisection.
fn fraction_below(space: Room, course: [Run], area: F64) -> F64 {
  var low = F64.infinity(), high = -F64.infinity()
  for x, runs in space.columns {
    for run in runs {
      low = min(low, (run.top - course[x].top) / course[x].height())
      high = max(high, (run.bottom - course[x].top) / course[x].height())
    }
  }

  for _ in 0..20 {
    middle = (low + high) / 2.0
    var above = 0.0
    for x, runs in space.columns {
      y = course[x].top + middle * course[x].height()
      for run in runs { above += (y - run.top).clamp(0.0, run.height()) }
    }

    if above < area { low = middle } else { high = middle }
  }

  high
}
