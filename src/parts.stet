// Finds good parts of a room, for a title that has no layout in the whole of it. It looks through
// windows of every size and in every place, for those that show the largest band.
//
// The title has no say in this, so forcing a winner's breaks leaves the same parts to choose from.
import parallel
import ./band { Band }
import ./fitting
import ./room { Room, Run }

// A part is good if its band has this share of the largest one's area.
const least_share = 0.5

// A window's width or height is this much of the next size up, and at least a few cells.
const size_step = 0.7
const least_size = 4.0

pub data Parts { rooms: List<Room>, largest_band_area: F64 }

// In cells.
data Interval { start: F64, size: F64 }
data Window { across: Interval, down: Interval }

// What the window shows of column x.
fn Window.slice(self, x: Int) -> Run {
  is_inside = @across.start <= F64(x) < @across.start + @across.size
  Run { top: @down.start, bottom: @down.start + if is_inside { @down.size } else { 0.0 } }
}

// A window, with the area and the proportions of the one band that fills it.
data View { window: Window, area: F64, slenderness: Int }

// Returns the largest part of each slenderness, so that there's one to suit a short word and one to
// suit a long one. A part's band has `least_area` or more.
pub fn find(space: Room, least_area: F64) -> Parts {
  var views = parallel
    .map(windows(space, least_area), window => view_through(window, space))
    .filter_map(view => view)
  views.sort_by(view => -view.area)
  largest_band_area = views.first()?.area else 0.0

  var rooms = List<Room>(), taken = Set<Int>()
  for view in views {
    if view.area < max(least_share * largest_band_area, least_area) { break }
    if taken.has(view.slenderness) { continue }

    taken.add(view.slenderness)
    rooms.push(space.cut(x => view.window.slice(x)))
  }

  Parts { rooms, largest_band_area }
}

fn view_through(window: Window, space: Room) -> View? {
  :fitted(found) = fitting.fit(space, x => window.slice(x)) else return none
  View { window, area: found.area, slenderness: slenderness_of(found) }
}

// It goes up by 2 each time that a band's width doubles in proportion to its height.
fn slenderness_of(found: Band) -> Int {
  (2.0 * (found.width() * found.width() / found.area).log2()).floor().to_int_clamped()
}

fn windows(space: Room, least_area: F64) -> List<Window> {
  var height = 0.0
  for runs in space.columns {
    for run in runs { height = max(height, run.bottom) }
  }

  downs = intervals(height)
  intervals(F64(space.columns.size)).flat_map(across => {
    downs.filter(down => across.size * down.size >= least_area).map(down => Window { across, down })
  })
}

// Covers a length with intervals of each size. Neighbors overlap by half or more.
fn intervals(length: F64) -> List<Interval> {
  var found: List<Interval> = [Interval { start: 0.0, size: length }], size = length * size_step
  while size >= least_size {
    steps = (2.0 * (length - size) / size).ceil().to_int_clamped()
    for step in 0..=steps {
      found.push(Interval { start: (length - size) * F64(step) / F64(steps), size })
    }

    size *= size_step
  }

  found
}
