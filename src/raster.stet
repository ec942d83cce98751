// Fills polygons, with smooth borders.
//
// Each row of pixels is crossed by 16 scanlines. Along one, the fill rules give the exact spans
// that are inside, so contours may overlap or touch without leaving a seam. A span only records a
// step in coverage at each of its ends, and a running sum then gives the row.
import ./geometry { Edge }
import ./mask { Mask, Side }

pub type FillRule = nonzero | even_odd
pub data Polygon { edges: List<Edge>, rule: FillRule = :nonzero }

pub const scanlines_per_row = 16
const steps_per_pixel = 256
const full_coverage = scanlines_per_row * steps_per_pixel

// Each strip is a job for one core.
pub const rows_per_strip = 32

// An edge, by the position of its polygon and its own position in that.
pub data Source { polygon: Int, edge: Int }

// An edge, as the scanlines `first..end` meet it. It's at `x` on the first of them.
data Slope { first: Int, end: Int, x: F64, x_per_scanline: F64, winding: Int, source: Source }

data Crossing { x: F64, slope: Slope }

// Where a scanline is inside any of the polygons, and the edges at which it enters and leaves.
pub data Span { left: F64, right: F64, entry: Source, exit: Source }

pub type Scanner { slopes: List<Slope>, rules: List<FillRule> }

// Fills whatever is inside any of the polygons, whose points are in pixels.
pub fn fill(polygons: [Polygon], width: Side, height: Side) -> Mask {
  scanner = Scanner(polygons, height)
  var pixels = List.filled(width * height, u8(0))
  pixels.parallel_chunks(width * rows_per_strip, (start, edit strip) => {
    fill_strip(edit strip, start / width, width, scanner)
  })

  Mask { width, height, pixels }
}

pub fn Scanner.new(polygons: [Polygon], height: Size) -> Scanner {
  Scanner {
    slopes: slopes_of(polygons, height * scanlines_per_row),
    rules: polygons.map(polygon => polygon.rule),
  }
}

// Returns the edges that meet a scanline, from the top down.
fn slopes_of(polygons: [Polygon], scanlines: Size) -> List<Slope> {
  var slopes = List<Slope>()
  for index, polygon in polygons {
    for number, edge in polygon.edges {
      goes_down = edge.start.y < edge.end.y
      (top, bottom) = if goes_down { (edge.start, edge.end) } else { (edge.end, edge.start) }
      top_line = top.y * F64(scanlines_per_row) - 0.5
      bottom_line = bottom.y * F64(scanlines_per_row) - 0.5
      first = top_line.ceil().to_int_clamped(0, scanlines)
      end = bottom_line.ceil().to_int_clamped(0, scanlines)
      if first >= end { continue }

      x_per_scanline = (bottom.x - top.x) / (bottom_line - top_line)
      x = top.x + (F64(first) - top_line) * x_per_scanline
      winding = if goes_down { 1 } else { -1 }
      source = Source { polygon: index, edge: number }
      slopes.push(Slope { first, end, x, x_per_scanline, winding, source })
    }
  }

  slopes.sort_by_int(slope => slope.first)
  slopes
}

fn fill_strip(edit strip: [u8], top: Int, width: Side, scanner: Scanner) {
  var steps = List.filled(width + 2, i32(0))
  scanner.scan(top, top + strip.size / width, (line, spans) => {
    for span in spans {
      add_step(edit steps, span.left, 1)
      add_step(edit steps, span.right, -1)
    }

    is_row_done = (line + 1) % scanlines_per_row == 0
    if is_row_done and (not spans.is_empty() or steps.any(step => step != 0)) {
      row = line / scanlines_per_row - top
      sum_steps(edit strip[row * width..(row + 1) * width], steps)
      steps.fill(0)
    }
  })
}

// Passes on each scanline of the rows `top..end`, with its spans from left to right.
pub fn Scanner.scan(self, top: Int, end: Int, visit: fn(Int, [Span])) {
  var crossings = List<Crossing>(), next = 0
  var windings = List.filled(@rules.size, 0), spans = List<Span>()
  for line in top * scanlines_per_row..end * scanlines_per_row {
    while next < @slopes.size and @slopes[next].first <= line {
      if @slopes[next].end > line { crossings.push(Crossing { x: 0.0, slope: @slopes[next] }) }
      next += 1
    }

    move_to_scanline(edit crossings, line)
    find_spans(edit spans, edit windings, crossings, @rules)
    visit(line, spans)
  }
}

// Leaves the crossings of this scanline, from left to right.
fn move_to_scanline(edit crossings: List<Crossing>, line: Int) {
  crossings.retain(crossing => crossing.slope.end > line)

  var is_sorted = true, previous = -F64.infinity()
  for edit crossing in crossings {
    crossing.x = crossing.slope.x + F64(line - crossing.slope.first) * crossing.slope.x_per_scanline
    if crossing.x < previous { is_sorted = false }
    previous = crossing.x
  }

  if not is_sorted { crossings.sort_by(crossing => crossing.x) }
}

// The contours are closed, so each polygon's winding number ends at 0, as it starts.
fn find_spans(
  edit spans: List<Span>,
  edit windings: [Int],
  crossings: [Crossing],
  rules: [FillRule],
) {
  spans.clear()

  var covering = 0, first = 0
  for i, crossing in crossings {
    source = crossing.slope.source
    edit winding = windings[source.polygon]
    covering -= Int(rules[source.polygon].is_inside(winding))
    winding += crossing.slope.winding
    covering += Int(rules[source.polygon].is_inside(winding))
    if covering > 0 { continue }

    entry = crossings[first]
    spans.push(Span { left: entry.x, right: crossing.x, entry: entry.slope.source, exit: source })
    first = i + 1
  }
}

fn add_step(edit steps: [i32], x: F64, sign: Int) {
  require steps.size >= 2

  at = (x * F64(steps_per_pixel) + 0.5).to_int_clamped(0, (steps.size - 2) * steps_per_pixel)
  steps[at / steps_per_pixel] += i32(sign * (steps_per_pixel - at % steps_per_pixel))
  steps[at / steps_per_pixel + 1] += i32(sign * (at % steps_per_pixel))
}

fn FillRule.is_inside(self, winding: Int) -> Bool {
  match self {
    :nonzero => winding != 0
    :even_odd => winding % 2 != 0
  }
}

// Most of a row is long runs of one value, so each run is found and then filled at once.
fn sum_steps(edit row: [u8], steps: [i32]) {
  require row.size <= steps.size

  var coverage = 0, x: Size = 0
  while x < row.size {
    coverage += steps[x]
    run = 1 + (steps[x + 1..row.size].find_where(step => step != 0) else (row.size - x - 1))
    row[x..x + run].fill(u8((coverage * mask.solid + full_coverage / 2) / full_coverage))
    x += run
  }
}
