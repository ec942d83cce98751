// Fits every band that a search may give to a line: one between each pair of dividers, for each way
// to bend those.
import parallel
import ./breaks { Choice }
import ./dividers { Bend, Dividers }
import ./fitting { Fit }
import ./geometry { Bounds }
import ./layout
import ./parts
import ./room { Room, Run }

// None is quite straight, so that the lines always echo the silhouette.
pub const bend_amounts = [0.25, 0.55, 0.9]

const bends: List<Bend> =
  bend_amounts.flat_map(top => bend_amounts.map(bottom => Bend { top, bottom }))

// The gap between lines, in proportion to the height of a typical line.
const line_gap = 0.07

// Whether the lines share out the whole room, or just one of its good parts.
pub type Scope = whole | part

// The band between each pair of one set of dividers. Item j of row i is for the slices from i to
// i + j.
//
// The standards go by `area_to_fill`. That's the room's area, or for a part, that of the largest
// band in any part. So a smaller part meets them less well.
pub data BandTable { rows: List<List<Fit>>, area_to_fill: F64 }

pub fn BandTable.slices(self) -> Size { @rows.size }

fn BandTable.between(self, upper: Size, lower: Size) -> read Fit { @rows[upper][lower - upper - 1] }
pub fn BandTable.at(self, choice: Choice) -> read Fit { @between(choice.upper, choice.lower) }

pub fn BandTable.read_on(self, above: Size, upper: Size, lower: Size) -> Bool {
  @between(above, upper) is :fitted(first)
    and @between(upper, lower) is :fitted(next)
    and first.reads_before(next)
}

pub fn BandTable.count(self, test: fn(Fit) -> Bool) -> Int { @rows.sum(row => row.count(test)) }

// Returns a table for each way to bend the dividers, in the room or in each of its good parts.
pub fn fit(title_bounds: Bounds, space: Room, slices: Size, scope: Scope) -> List<BandTable> {
  match scope {
    :whole => fit_in_each([space], space.area(), title_bounds, slices)
    :part => {
      // In a smaller part, some line would be a speck.
      found = parts.find(space, space.area() / layout.speck_ratio)
      fit_in_each(found.rooms, found.largest_band_area, title_bounds, slices)
    }
  }
}

fn fit_in_each(
  rooms: [Room],
  area_to_fill: F64,
  title_bounds: Bounds,
  slices: Size,
) -> List<BandTable> {
  inset = half_gap(title_bounds, area_to_fill)
  parallel.filled_by(rooms.size * bends.size, i => {
    rows = fit_bands(rooms[i / bends.size], bends[i % bends.size], slices, inset)
    BandTable { rows, area_to_fill }
  })
}

pub fn fit_bands(space: Room, bend: Bend, slices: Size, inset: F64) -> List<List<Fit>> {
  cuts = Dividers(space, bend, slices)
  parallel.filled_by(slices, upper => List.filled_by(slices - upper, extra => {
    fitting.fit(space, x => {
      run = cuts.between(upper, upper + extra + 1, x)
      Run { top: run.top + inset, bottom: run.bottom - inset }
    })
  }))
}

// A typical line is as tall as the whole title would be, in one line with the area to fill.
fn half_gap(title_bounds: Bounds, area_to_fill: F64) -> F64 {
  line_gap * (area_to_fill * title_bounds.height() / title_bounds.width()).sqrt() / 2.0
}
