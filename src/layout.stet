// Lays a title out in a room: tries each way to bend the dividers, and keeps the best.
import parallel
import ./band { Band }
import ./band_tables { BandTable, Scope }
import ./breaks { Choice }
import ./geometry { Bounds }
import ./room { Room }
import ./standards { Standard }
import ./title { Letter, Title, Piece }

// A low ceiling on distortion rules out most lines at their first letter, so the search raises it
// in steps. This only saves time, and doesn't change which layout wins.
const ceilings = [2.5, 3.5, 4.5, 6.0, 9.0, 15.0, 1e300]

// By any standard, a band has at least its due divided by this.
pub const speck_ratio = 20.0

// The pieces `first_piece..end_piece`, whose bounds in the title are mapped onto the band.
pub data Line { first_piece: Size, end_piece: Size, bounds: Bounds, band: Band }

// `worst` is the distortion of the worst letter.
pub data Layout { lines: List<Line>, worst: F64 }

// A line's due is the room's area, times its share of the title's length. That's the whole room,
// even if the layout takes just a part of it, and the whole title on one line.
pub data Totals { room_area: F64, title_length: F64 }

pub fn Totals.new(text: Title, space: Room) -> Totals {
  Totals { room_area: space.area(), title_length: text.bounds().width() }
}

// The rules that hold for every layout, by any standard.
pub spec fn Layout.keeps_rules(self, text: Title, totals: Totals) -> Bool {
  @is_true(text)
    and @breaks_as_allowed(text)
    and @reads_downward()
    and @never_steps_far_left()
    and @has_no_speck(totals)
}

// Each line has some pieces, and starts where the one before it ended, so each of the title's
// pieces is on one line, in order.
pub spec fn Layout.has_each_piece(self, pieces: Int) -> Bool {
  @lines.size > 0
    and @lines[0].first_piece == 0
    and @lines[@lines.size - 1].end_piece == pieces
    and (every line in @lines { line.first_piece < line.end_piece <= pieces })
    and every i in 1..@lines.size { @lines[i].first_piece == @lines[i - 1].end_piece }
}

// It sets the whole title, and no letter is more distorted than it says.
pub spec fn Layout.is_true(self, text: Title) -> Bool {
  @has_each_piece(text.pieces.size) and every line in @lines {
    every i, letter in text.letters {
      if text.is_letter_in(i, line.first_piece, line.end_piece) {
        is_letter_within(letter, line.band, line.bounds, @worst)
      }
    }
  }
}

pub spec fn Layout.breaks_as_allowed(self, text: Title) -> Bool {
  every line in @lines {
    text.can_be_line(line.first_piece, line.end_piece) returns _
      and text.can_be_line(line.first_piece, line.end_piece)
  }
}

pub spec fn Layout.reads_downward(self) -> Bool {
  every i in 1..@lines.size {
    @lines[i - 1].band.is_above(@lines[i].band) returns _
      and @lines[i - 1].band.is_above(@lines[i].band)
  }
}

pub spec fn Layout.never_steps_far_left(self) -> Bool {
  every i in 1..@lines.size { @lines[i - 1].band.is_near_enough_to(@lines[i].band) }
}

// Each band has a twentieth of its due.
pub spec fn Layout.has_no_speck(self, totals: Totals) -> Bool {
  every line in @lines {
    line.band.area >= totals.room_area * (line.bounds.width() / totals.title_length) / 20.0
  }
}

pub data Search { best: Layout?, bands_tried: Int, bands_crossed: Int }

pub fn search(text: Title, space: Room, slices: Size, scope: Scope = :whole) -> Search {
  require not text.pieces.is_empty(), slices > 0
  claim if result.best is some(best) { best.keeps_rules(text, Totals(text, space)) }
  claim if space.area() > 0.0 { Contest(text, space, slices, scope).is_winner(result.best) }

  if space.area() <= 0.0 {
    return Search { best: none, bands_tried: 0, bands_crossed: 0 }
  }

  contest = Contest(text, space, slices, scope)
  Search {
    best: contest.winner(),
    bands_tried: contest.tables.sum(bands => bands.count(fit => fit is not :no_room)),
    bands_crossed: contest.tables.sum(bands => bands.count(fit => fit is :guides_cross)),
  }
}

// All that a search chooses from: the lines that a title could have, and the bands for them.
data Contest { text: read Title, line_bounds: LineBounds, totals: Totals, tables: List<BandTable> }

fn Contest.new(text: Title, space: Room, slices: Size, scope: Scope) -> Contest {
  Contest {
    text,
    line_bounds: LineBounds(text.pieces),
    totals: Totals(text, space),
    tables: band_tables.fit(text.bounds(), space, slices, scope),
  }
}

fn Contest.trial(self, bands: BandTable, standard: Standard) -> Trial {
  Trial { text: @text, line_bounds: @line_bounds, totals: @totals, bands, standard }
}

// With some set of dividers, a layout meets the standard and has no letter over the bound.
spec fn Contest.can_meet(self, standard: Standard, bound: F64) -> Bool {
  any bands in @tables { @trial(bands, standard).has_layout(bound) }
}

// No layout meets the standard and is good enough for it.
spec fn Contest.is_out_of_reach(self, standard: Standard) -> Bool {
  every bound: F64 {
    if bound <= standard.good_enough { not @can_meet(standard, bound) }
  }
}

// The winner has the least distortion that's possible under the first standard that's in reach.
// There's only no winner if none is.
spec fn Contest.is_winner(self, found: Layout?) -> Bool {
  best = found else return every standard in Standard.all { @is_out_of_reach(standard) }
  any rank, standard in Standard.all {
    (every stricter in Standard.all[..rank] { @is_out_of_reach(stricter) })
      and best.worst <= standard.good_enough
      and @can_meet(standard, best.worst)
      and every bound: F64 {
        if bound < best.worst { not @can_meet(standard, bound) }
      }
  }
}

fn Contest.winner(self) -> Layout? {
  claim if result is some(best) { best.keeps_rules(@text, @totals) }
  claim @is_winner(result)

  for rank, standard in Standard.all {
    invariant every stricter in Standard.all[..rank] { @is_out_of_reach(stricter) }

    for step, ceiling in ceilings {
      invariant step == 0 or every bound: F64 {
        if bound <= min(ceilings[step - 1], standard.good_enough) { not @can_meet(standard, bound) }
      }

      if @best_under(min(ceiling, standard.good_enough), standard) is some(best) { return best }
      if ceiling >= standard.good_enough { break }
    }
  }

  none
}

fn Contest.best_under(self, ceiling: F64, standard: Standard) -> Layout? {
  claim if result is some(best) {
    best.keeps_rules(@text, @totals) and best.worst <= ceiling and @can_meet(standard, best.worst)
  }

  claim every bound: F64 {
    if bound <= ceiling and @can_meet(standard, bound) {
      result is some(best) and best.worst <= bound
    }
  }

  layouts = parallel.map(@tables, bands => @trial(bands, standard).best_layout(ceiling))
  least_distorted(layouts.filter_map(layout => layout))
}

fn least_distorted(layouts: [Layout]) -> Layout? {
  claim (result is none) == layouts.is_empty()
  claim if result is some(best) {
    (any layout in layouts { identical(layout, best) })
      and every layout in layouts { not (layout.worst < best.worst) }
  }

  if layouts.is_empty() { return none }
  var best = 0
  for i, layout in layouts {
    if layout.worst < layouts[best].worst { best = i }
  }

  layouts[best]
}

// One part of the search: the layouts of a title that use one set of dividers and meet one
// standard.
data Trial {
  text: read Title,
  line_bounds: read LineBounds,
  totals: Totals,
  bands: read BandTable,
  standard: Standard,
}

Trial is breaks.Judge {
  spec fn is_within(self, choice: Choice, bound: F64) -> Bool {
    opaque
    if not (@bands.at(choice) returns _) { return false }
    :fitted(band) = @bands.at(choice) else return false
    if not (@line_bounds.at(choice) returns _) { return false }
    line = @line_bounds.at(choice)
    if not (@allows(choice, band, line) returns _) { return false }
    @allows(choice, band, line) and every i, letter in @text.letters {
      if @text.is_letter_in(i, choice.first_piece, choice.end_piece) {
        is_letter_within(letter, band, line, bound)
      }
    }
  }

  fn distortion(self, choice: Choice, limit: F64) -> F64 {
    :fitted(band) = @bands.at(choice) else return F64.infinity()
    line = @line_bounds.at(choice)
    if not @allows(choice, band, line) { return F64.infinity() }

    // The worst letter is usually at one end or the other.
    letters = @text.letters_in(choice.first_piece, choice.end_piece)
    var worst = band.distortion(line, letters[letters.size - 1].bounds)
    for i, letter in letters[..letters.size - 1] {
      invariant every bound: F64 {
        (worst <= bound)
          == (is_letter_within(letters[letters.size - 1], band, line, bound)
            and every k in 0..i { is_letter_within(letters[k], band, line, bound) })
      }

      if worst > limit { break }
      worst = max(worst, band.distortion(line, letter.bounds))
    }

    worst
  }

  spec fn is_in_order(self, above: Int, upper: Int, lower: Int) -> Bool {
    opaque
    if not (0 <= above < upper < lower <= @bands.rows.size) { return false }
    @bands.read_on(above, upper, lower) returns _ and @bands.read_on(above, upper, lower)
  }

  fn reads_on(self, above: Size, upper: Size, lower: Size) -> Bool {
    above < upper < lower <= @bands.slices() and @bands.read_on(above, upper, lower)
  }

  fn cuts_word(self, piece: Size) -> Bool {
    piece > 0 and not @text.letters[@text.pieces[piece].first].place.is_spaced
  }
}

spec fn is_letter_within(letter: Letter, band: Band, line: Bounds, bound: F64) -> Bool {
  band.distortion(line, letter.bounds) returns _ and band.distortion(line, letter.bounds) <= bound
}

fn Trial.allows(self, choice: Choice, band: Band, line: Bounds) -> Bool {
  share_of_title = line.width() / @totals.title_length
  @standard.allows(choice, @bands.slices(), band.rough_area / @bands.area_to_fill, share_of_title)
    and band.area >= @totals.room_area * share_of_title / speck_ratio
    and @text.can_be_line(choice.first_piece, choice.end_piece)
}

// Some way to share out the pieces and the slices has no letter over the bound.
spec fn Trial.has_layout(self, bound: F64) -> Bool {
  any plan: breaks.Plan {
    identical(plan.worst, bound) and plan.is_true(@text.pieces.size, @bands.rows.size, self)
  }
}

fn Trial.best_layout(self, ceiling: F64) -> Layout? {
  require 0.0 <= ceiling < F64.infinity()
  claim if result is some(layout) {
    layout.keeps_rules(@text, @totals) and layout.worst <= ceiling and @has_layout(layout.worst)
  }

  claim every bound: F64 {
    if bound <= ceiling and @has_layout(bound) { result is some(layout) and layout.worst <= bound }
  }

  plan = try breaks.choose(@text.pieces.size, @bands.slices(), ceiling, self)
  @layout_of(plan)
}

fn Trial.layout_of(self, plan: breaks.Plan) -> Layout {
  proved require not @text.pieces.is_empty()
    and plan.is_true(@text.pieces.size, @bands.rows.size, self)
  claim result.keeps_rules(@text, @totals) and identical(result.worst, plan.worst)

  lines = plan.choices.map(choice => {
    :fitted(band) = @bands.at(choice) else panic("a plan only uses fitted bands")
    Line {
      first_piece: choice.first_piece,
      end_piece: choice.end_piece,
      bounds: @line_bounds.at(choice),
      band,
    }
  })

  prove every i in 1..lines.size {
    lines[i - 1].band.reads_before(lines[i].band) returns _
      and lines[i - 1].band.reads_before(lines[i].band)
  }

  Layout { lines, worst: plan.worst }
}

// The bounds of every line that a title could have. Item j of row i is for the pieces from i to
// i + j.
data LineBounds { rows: List<List<Bounds>> }

fn LineBounds.new(pieces: [Piece]) -> LineBounds {
  rows = List.filled_by(pieces.size, first => {
    var bounds = Bounds.empty(), row = List<Bounds>()
    for piece in pieces[first..] {
      bounds = bounds.join(piece.bounds)
      row.push(bounds)
    }

    row
  })

  LineBounds { rows }
}

fn LineBounds.at(self, choice: Choice) -> Bounds {
  @rows[choice.first_piece][choice.end_piece - choice.first_piece - 1]
}
