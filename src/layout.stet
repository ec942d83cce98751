// Lays a title out in a room: tries each way to bend the dividers, and keeps the best.
import parallel
import ./band { Band }
import ./breaks { Choice }
import ./dividers { Bend, Dividers }
import ./fitting { Fit }
import ./geometry { Bounds }
import ./parts { Parts }
import ./room { Room, Run }
import ./title { Letter, Title, Piece }

// None is quite straight, so that the lines always echo the silhouette.
const bend_amounts = [0.25, 0.55, 0.9]

const bends: List<Bend> =
  bend_amounts.flat_map(top => bend_amounts.map(bottom => Bend { top, bottom }))

// The gap between lines, in proportion to the height of a typical line.
const line_gap = 0.07

// What a line has to meet for its layout to be tried. Otherwise the least distorted place for a
// word could be a sliver in a whale's tail, with the back left empty.
// - `least_fill` is how much of its slices its band covers.
// - `size_range` is how far its share of the room may be from its share of the title, as a factor.
//
// Each standard allows all that the one above does. The search stops at the first whose best layout
// is good enough.
table Standard | least_fill: F64 | size_range: F64 | good_enough: F64 {
  snug         | 0.75            | 2.5             | 3.5
  fair         | 0.65            | 3.0             | 4.5
  loose        | 0.5             | 4.0             | 1e300
  anything     | 0.0             | 1e300           | 1e300
}

// A low ceiling on distortion rules out most lines at their first letter, so the search raises it
// in steps. This only saves time, and doesn't change which layout wins.
const ceilings = [2.5, 3.5, 4.5, 6.0, 9.0, 15.0, 1e300]

// By any standard, a band has at least its due divided by this.
const speck_ratio = 20.0

// The first and last lines may leave this much more of the room empty, for a stem or a tip.
const tip_allowance = 0.02

// The pieces `first_piece..end_piece`, whose bounds in the title are mapped onto the band.
pub data Line { first_piece: Size, end_piece: Size, bounds: Bounds, band: Band }

// `worst` is the distortion of the worst letter.
pub data Layout { lines: List<Line>, worst: F64 }

// A line's due is the room's area, times its share of the title's length. That's the whole room,
// even if the layout takes just a part of it, and the whole title on one line.
pub data Totals { room_area: F64, title_length: F64 }

pub fn Totals.new(text: Title, space: Room) -> Totals {
  Totals { room_area: space.area(), title_length: text.bounds().width() }
}

// The rules that hold for every layout, by any standard.
pub spec fn Layout.keeps_rules(self, text: Title, totals: Totals) -> Bool {
  @is_true(text)
    and @breaks_as_allowed(text)
    and @reads_downward()
    and @never_steps_far_left()
    and @has_no_speck(totals)
}

// Each line has some pieces, and starts where the one before it ended, so each of the title's
// pieces is on one line, in order.
pub spec fn Layout.has_each_piece(self, pieces: Int) -> Bool {
  @lines.size > 0
    and @lines[0].first_piece == 0
    and @lines[@lines.size - 1].end_piece == pieces
    and (every line in @lines { line.first_piece < line.end_piece <= pieces })
    and every i in 1..@lines.size { @lines[i].first_piece == @lines[i - 1].end_piece }
}

// It sets the whole title, and no letter is more distorted than it says.
pub spec fn Layout.is_true(self, text: Title) -> Bool {
  @has_each_piece(text.pieces.size) and every line in @lines {
    every i, letter in text.letters {
      if text.is_letter_in(i, line.first_piece, line.end_piece) {
        is_letter_within(letter, line.band, line.bounds, @worst)
      }
    }
  }
}

pub spec fn Layout.breaks_as_allowed(self, text: Title) -> Bool {
  every line in @lines {
    text.can_be_line(line.first_piece, line.end_piece) returns _
      and text.can_be_line(line.first_piece, line.end_piece)
  }
}

pub spec fn Layout.reads_downward(self) -> Bool {
  every i in 1..@lines.size {
    @lines[i - 1].band.is_above(@lines[i].band) returns _
      and @lines[i - 1].band.is_above(@lines[i].band)
  }
}

pub spec fn Layout.never_steps_far_left(self) -> Bool {
  every i in 1..@lines.size { @lines[i - 1].band.is_near_enough_to(@lines[i].band) }
}

// Each band has a twentieth of its due.
pub spec fn Layout.has_no_speck(self, totals: Totals) -> Bool {
  every line in @lines {
    line.band.area >= totals.room_area * (line.bounds.width() / totals.title_length) / 20.0
  }
}

pub data Search { best: Layout?, bands_tried: Int, bands_crossed: Int }

// Whether the lines share out the whole room, or just one of its good parts.
pub type Scope = whole | part

pub fn search(text: Title, space: Room, slices: Size, scope: Scope = :whole) -> Search {
  require not text.pieces.is_empty(), slices > 0
  claim if result.best is some(best) { best.keeps_rules(text, Totals(text, space)) }

  claim if space.area() > 0.0 {
    is_winner(result.best, text, piece_spans(text.pieces), fit_tables(text, space, slices, scope))
  }

  if space.area() <= 0.0 {
    return Search { best: none, bands_tried: 0, bands_crossed: 0 }
  }

  tables = fit_tables(text, space, slices, scope)
  Search {
    best: best_of_all(text, piece_spans(text.pieces), tables),
    bands_tried: tables.sum(bands => bands.count(fit => fit is not :no_room)),
    bands_crossed: tables.sum(bands => bands.count(fit => fit is :guides_cross)),
  }
}

// With some set of dividers, a layout meets the standard and has no letter over the bound.
spec fn can_meet(
  standard: Standard,
  bound: F64,
  text: Title,
  spans: [List<Bounds>],
  tables: [Bands],
) -> Bool {
  any bands in tables { Trial { text, spans, bands, standard }.has_layout(bound) }
}

// No layout meets the standard and is good enough for it.
spec fn is_out_of_reach(
  standard: Standard,
  text: Title,
  spans: [List<Bounds>],
  tables: [Bands],
) -> Bool {
  every bound: F64 {
    if bound <= standard.good_enough { not can_meet(standard, bound, text, spans, tables) }
  }
}

// The winner has the least distortion that's possible under the first standard that's in reach.
// There's only no winner if none is.
spec fn is_winner(found: Layout?, text: Title, spans: [List<Bounds>], tables: [Bands]) -> Bool {
  best = found
    else return every standard in Standard.all { is_out_of_reach(standard, text, spans, tables) }
  any rank, standard in Standard.all {
    (every stricter in Standard.all[..rank] { is_out_of_reach(stricter, text, spans, tables) })
      and best.worst <= standard.good_enough
      and can_meet(standard, best.worst, text, spans, tables)
      and every bound: F64 {
        if bound < best.worst { not can_meet(standard, bound, text, spans, tables) }
      }
  }
}

fn best_of_all(text: Title, spans: [List<Bounds>], tables: [Bands]) -> Layout? {
  claim if result is some(best) {
    any bands in tables { best.keeps_rules(text, bands.totals) }
  }

  claim is_winner(result, text, spans, tables)

  for rank, standard in Standard.all {
    invariant every stricter in Standard.all[..rank] {
      is_out_of_reach(stricter, text, spans, tables)
    }

    for step, ceiling in ceilings {
      invariant step == 0 or every bound: F64 {
        if bound <= min(ceilings[step - 1], standard.good_enough) {
          not can_meet(standard, bound, text, spans, tables)
        }
      }

      if best_under(min(ceiling, standard.good_enough), standard, text, spans, tables)
          is some(best) {
        return best
      }

      if ceiling >= standard.good_enough { break }
    }
  }

  none
}

fn best_under(
  ceiling: F64,
  standard: Standard,
  text: Title,
  spans: [List<Bounds>],
  tables: [Bands],
) -> Layout? {
  claim if result is some(best) {
    (any bands in tables { best.keeps_rules(text, bands.totals) })
      and best.worst <= ceiling
      and can_meet(standard, best.worst, text, spans, tables)
  }

  claim every bound: F64 {
    if bound <= ceiling and can_meet(standard, bound, text, spans, tables) {
      result is some(best) and best.worst <= bound
    }
  }

  layouts =
    parallel.map(tables, bands => Trial { text, spans, bands, standard }.best_layout(ceiling))
  least_distorted(layouts.filter_map(layout => layout))
}

fn least_distorted(layouts: [Layout]) -> Layout? {
  claim (result is none) == layouts.is_empty()
  claim if result is some(best) {
    (any layout in layouts { identical(layout, best) })
      and every layout in layouts { not (layout.worst < best.worst) }
  }

  if layouts.is_empty() { return none }
  var best = 0
  for i, layout in layouts {
    if layout.worst < layouts[best].worst { best = i }
  }

  layouts[best]
}

// One part of the search: the layouts of a title that use one set of dividers and meet one
// standard.
data Trial { text: read Title, spans: [List<Bounds>], bands: read Bands, standard: Standard }

Trial is breaks.Judge {
  spec fn is_within(self, choice: Choice, bound: F64) -> Bool {
    opaque
    if not (@bands.at(choice) returns _) { return false }
    :fitted(band) = @bands.at(choice) else return false
    if not (span_of(@spans, choice) returns _) { return false }
    line = span_of(@spans, choice)
    if not (@allows(choice, band, line) returns _) { return false }
    @allows(choice, band, line) and every i, letter in @text.letters {
      if @text.is_letter_in(i, choice.first_piece, choice.end_piece) {
        is_letter_within(letter, band, line, bound)
      }
    }
  }

  fn distortion(self, choice: Choice, limit: F64) -> F64 {
    :fitted(band) = @bands.at(choice) else return F64.infinity()
    line = span_of(@spans, choice)
    if not @allows(choice, band, line) { return F64.infinity() }

    // The worst letter is usually at one end or the other.
    letters = @text.letters_in(choice.first_piece, choice.end_piece)
    var worst = band.distortion(line, letters[letters.size - 1].bounds)
    for i, letter in letters[..letters.size - 1] {
      invariant every bound: F64 {
        (worst <= bound)
          == (is_letter_within(letters[letters.size - 1], band, line, bound)
            and every k in 0..i { is_letter_within(letters[k], band, line, bound) })
      }

      if worst > limit { break }
      worst = max(worst, band.distortion(line, letter.bounds))
    }

    worst
  }

  spec fn is_in_order(self, above: Int, upper: Int, lower: Int) -> Bool {
    opaque
    if not (0 <= above < upper < lower <= @bands.rows.size) { return false }
    @bands.read_on(above, upper, lower) returns _ and @bands.read_on(above, upper, lower)
  }

  fn reads_on(self, above: Size, upper: Size, lower: Size) -> Bool {
    above < upper < lower <= @bands.slices() and @bands.read_on(above, upper, lower)
  }

  fn cuts_word(self, piece: Size) -> Bool {
    piece > 0 and not @text.letters[@text.pieces[piece].first].place.is_spaced
  }
}

spec fn is_letter_within(letter: Letter, band: Band, line: Bounds, bound: F64) -> Bool {
  band.distortion(line, letter.bounds) returns _ and band.distortion(line, letter.bounds) <= bound
}

fn Trial.allows(self, choice: Choice, band: Band, line: Bounds) -> Bool {
  share_of_title = line.width() / @bands.totals.title_length
  @standard.allows(choice, @bands.slices(), band.rough_area / @bands.room_area, share_of_title)
    and band.area >= @bands.totals.room_area * share_of_title / speck_ratio
    and @text.can_be_line(choice.first_piece, choice.end_piece)
}

// Some way to share out the pieces and the slices has no letter over the bound.
spec fn Trial.has_layout(self, bound: F64) -> Bool {
  any plan: breaks.Plan {
    identical(plan.worst, bound) and plan.is_true(@text.pieces.size, @bands.rows.size, self)
  }
}

fn Trial.best_layout(self, ceiling: F64) -> Layout? {
  require 0.0 <= ceiling < F64.infinity()
  claim if result is some(layout) {
    layout.keeps_rules(@text, @bands.totals)
      and layout.worst <= ceiling
      and @has_layout(layout.worst)
  }

  claim every bound: F64 {
    if bound <= ceiling and @has_layout(bound) { result is some(layout) and layout.worst <= bound }
  }

  plan = try breaks.choose(@text.pieces.size, @bands.slices(), ceiling, self)
  @layout_of(plan)
}

fn Trial.layout_of(self, plan: breaks.Plan) -> Layout {
  proved require not @text.pieces.is_empty()
    and plan.is_true(@text.pieces.size, @bands.rows.size, self)
  claim result.keeps_rules(@text, @bands.totals) and identical(result.worst, plan.worst)

  lines = plan.choices.map(choice => {
    :fitted(band) = @bands.at(choice) else panic("a plan only uses fitted bands")
    Line {
      first_piece: choice.first_piece,
      end_piece: choice.end_piece,
      bounds: span_of(@spans, choice),
      band,
    }
  })

  prove every i in 1..lines.size {
    lines[i - 1].band.reads_before(lines[i].band) returns _
      and lines[i - 1].band.reads_before(lines[i].band)
  }

  Layout { lines, worst: plan.worst }
}

fn Standard.allows(
  self,
  choice: Choice,
  slices: Size,
  share_of_room: F64,
  share_of_title: F64,
) -> Bool {
  tips = Int(choice.upper == 0) + Int(choice.lower == slices)
  offered = F64(choice.lower - choice.upper) / F64(slices) - F64(tips) * tip_allowance
  share_of_room >= @least_fill * offered
    and share_of_title / @size_range <= share_of_room <= share_of_title * @size_range
}

// Item j of row i has the bounds of the pieces from i to i + j.
fn piece_spans(pieces: [Piece]) -> List<List<Bounds>> {
  List.filled_by(pieces.size, first => {
    var bounds = Bounds.empty(), row = List<Bounds>()
    for piece in pieces[first..] {
      bounds = bounds.join(piece.bounds)
      row.push(bounds)
    }

    row
  })
}

fn span_of(spans: [List<Bounds>], choice: Choice) -> Bounds {
  spans[choice.first_piece][choice.end_piece - choice.first_piece - 1]
}

// The band between each pair of dividers. Item j of row i is for the slices from i to i + j.
//
// The standards go by `room_area`. For all parts it's the same, so a smaller part meets them less
// well.
data Bands { rows: List<List<Fit>>, room_area: F64, totals: Totals }

fn Bands.slices(self) -> Size { @rows.size }

fn Bands.between(self, upper: Size, lower: Size) -> read Fit { @rows[upper][lower - upper - 1] }
fn Bands.at(self, choice: Choice) -> read Fit { @between(choice.upper, choice.lower) }

fn Bands.read_on(self, above: Size, upper: Size, lower: Size) -> Bool {
  @between(above, upper) is :fitted(first)
    and @between(upper, lower) is :fitted(next)
    and first.reads_before(next)
}

fn Bands.count(self, test: fn(Fit) -> Bool) -> Int { @rows.sum(row => row.count(test)) }

// Returns a table for each way to bend the dividers, in the room or in each of its good parts.
fn fit_tables(text: Title, space: Room, slices: Size, scope: Scope = :whole) -> List<Bands> {
  totals = Totals(text, space)
  Parts { rooms, area } = match scope {
    :whole => Parts { rooms: [space], area: totals.room_area }
    :part => parts.find(space, totals.room_area / speck_ratio)
  }

  inset = half_gap(text.bounds(), area)
  parallel.filled_by(rooms.size * bends.size, i => {
    rows = fit_bands(rooms[i / bends.size], bends[i % bends.size], slices, inset)
    Bands { rows, room_area: area, totals }
  })
}

fn fit_bands(space: Room, bend: Bend, slices: Size, inset: F64) -> List<List<Fit>> {
  cuts = Dividers(space, bend, slices)
  parallel.filled_by(slices, upper => List.filled_by(slices - upper, extra => {
    fitting.fit(space, x => {
      run = cuts.between(upper, upper + extra + 1, x)
      Run { top: run.top + inset, bottom: run.bottom - inset }
    })
  }))
}

// A typical line is as tall as the whole title would be, in one line with the room's area.
fn half_gap(title_bounds: Bounds, area: F64) -> F64 {
  line_gap * (area * title_bounds.height() / title_bounds.width()).sqrt() / 2.0
}
