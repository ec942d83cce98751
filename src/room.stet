// The room is the part of a silhouette that letters may use, as columns of a coarse grid.
//
// Layout works in the grid's cells, so it takes as long at any resolution. The room always errs
// inward: a cell counts only if every pixel that it touches is wholly inside the silhouette.
import parallel
import ./geometry { Bounds, Transform, point }
import ./mask { Mask, solid }

pub data Run { top: F64, bottom: F64 }

pub fn Run.height(self) -> F64 { @bottom - @top }

// If they don't overlap, the result's height is 0 or less.
pub fn Run.overlap(self, other: Run) -> Run {
  Run { top: max(@top, other.top), bottom: min(@bottom, other.bottom) }
}

// Each column's runs go from top to bottom.
pub data Room { columns: List<List<Run>>, to_pixels: Transform }

// Guides are only tested at the middle of each column, so they need this many cells to spare.
const clearance = 1.0

// The grid has `cells` along the silhouette's longer side. The margin is in pixels.
pub fn Room.inside(silhouette: Mask, margin: F64, cells: Int) -> Room {
  require margin >= 0.0, cells > 0

  bounds = solid_bounds(silhouette)
  if not bounds.has_area() { return Room { columns: [], to_pixels: Transform {} } }

  cell = max(bounds.width(), bounds.height()) / F64(cells)
  across = pixel_ranges(bounds.low.x, bounds.high.x, cell)
  down = pixel_ranges(bounds.low.y, bounds.high.y, cell)
  rows = parallel.map(down, ((top, end)) => solid_cells(silhouette, top, end, across))
  columns = List.filled_by(across.size, x => runs_in_column(rows, x))
  Room {
    columns: parallel.filled_by(columns.size, x => shrink(columns, x, margin / cell + clearance)),
    to_pixels: Transform { ..Transform.scaling(cell, cell), origin: bounds.low },
  }
}

pub fn Room.area(self) -> F64 { @columns.sum(runs => runs.sum(run => run.height())) }

// Returns what's left when each column is cut down to its slice.
pub fn Room.cut(self, slice: fn(Int) -> Run) -> Room {
  Room {
    ..self,
    columns: List.filled_by(@columns.size, x => common_runs(@columns[x], [slice(x)], 0.0)),
  }
}

fn solid_bounds(silhouette: Mask) -> Bounds {
  var bounds = Bounds.empty()
  for y in 0..silhouette.height {
    row = silhouette.row(y)
    if row.find(solid) is some(first) and row.find_last(solid) is some(last) {
      bounds =
        bounds.including(point(F64(first), F64(y))).including(point(F64(last + 1), F64(y + 1)))
    }
  }

  bounds
}

// For each whole cell between two pixel borders, the start and end of the pixels that it touches.
fn pixel_ranges(low: F64, high: F64, cell: F64) -> List<(Int, Int)> {
  List.filled_by(((high - low) / cell).to_int_clamped(0), index => {
    start = low + F64(index) * cell
    (start.to_int_clamped(), min(start + cell, high).ceil().to_int_clamped())
  })
}

fn solid_cells(silhouette: Mask, top: Int, end: Int, across: [(Int, Int)]) -> List<Bool> {
  var least = List.filled(silhouette.width, solid)
  for y in top..end { keep_least(edit least, silhouette.row(y)) }
  across.map(((left, right)) => least[left..right].all(pixel => pixel == solid))
}

simd fn keep_least(edit least: [u8], row: [u8]) {
  require least.size == row.size

  for x in 0..row.size { least[x] = min(least[x], row[x]) }
}

fn runs_in_column(rows: [List<Bool>], x: Int) -> List<Run> {
  var runs = List<Run>()
  for y, row in rows {
    if not row[x] { continue }
    if y == 0 or not rows[y - 1][x] { runs.push(Run { top: F64(y), bottom: F64(y) }) }
    runs[runs.size - 1].bottom += 1.0
  }

  runs
}

// Returns the parts of column x that are at least `radius` from everything outside the runs.
fn shrink(columns: [List<Run>], x: Int, radius: F64) -> List<Run> {
  reach = radius.ceil().to_int_clamped(0, columns.size)
  if x < reach or x + reach >= columns.size { return [] }

  var kept = copy columns[x]
  for other in x - reach..=x + reach {
    sideways = F64(max((other - x).abs() - 1, 0))
    inset = (radius * radius - sideways * sideways).sqrt()
    kept = common_runs(kept, columns[other], inset)
  }

  kept
}

// Returns what `runs` have in common with `others`, once each of those loses `inset` at both ends.
fn common_runs(runs: [Run], others: [Run], inset: F64) -> List<Run> {
  var common = List<Run>(), i = 0, j = 0
  while i < runs.size and j < others.size {
    other = Run { top: others[j].top + inset, bottom: others[j].bottom - inset }
    both = runs[i].overlap(other)
    if both.height() > 0.0 { common.push(both) }
    if runs[i].bottom < other.bottom { i += 1 } else { j += 1 }
  }

  common
}
