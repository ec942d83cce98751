// One step of a search: judges the layouts of a title that use one table of bands and meet one
// standard, and finds the least distorted of them.
import ./band { Band }
import ./band_tables { BandTable }
import ./breaks { Choice }
import ./geometry { Bounds }
import ./layout { Layout, Line, Totals, is_letter_within, speck_ratio }
import ./standards { Standard }
import ./title { Piece, Title }

pub data Trial {
  text: read Title,
  line_bounds: read LineBounds,
  totals: Totals,
  bands: read BandTable,
  standard: Standard,
}

pub Trial is breaks.Judge {
  spec fn is_within(self, choice: Choice, bound: F64) -> Bool {
    opaque
    if not (@bands.at(choice) returns _) { return false }
    :fitted(band) = @bands.at(choice) else return false
    if not (@line_bounds.at(choice) returns _) { return false }
    line = @line_bounds.at(choice)
    if not (@allows(choice, band, line) returns _) { return false }
    @allows(choice, band, line) and every i, letter in @text.letters {
      if @text.is_letter_in(i, choice.first_piece, choice.end_piece) {
        is_letter_within(letter, band, line, bound)
      }
    }
  }

  fn distortion(self, choice: Choice, limit: F64) -> F64 {
    :fitted(band) = @bands.at(choice) else return F64.infinity()
    line = @line_bounds.at(choice)
    if not @allows(choice, band, line) { return F64.infinity() }

    // The worst letter is usually at one end or the other.
    letters = @text.letters_in(choice.first_piece, choice.end_piece)
    var worst = band.distortion(line, letters[letters.size - 1].bounds)
    for i, letter in letters[..letters.size - 1] {
      invariant every bound: F64 {
        (worst <= bound)
          == (is_letter_within(letters[letters.size - 1], band, line, bound)
            and every k in 0..i { is_letter_within(letters[k], band, line, bound) })
      }

      if worst > limit { break }
      worst = max(worst, band.distortion(line, letter.bounds))
    }

    worst
  }

  spec fn is_in_order(self, above: Int, upper: Int, lower: Int) -> Bool {
    opaque
    if not (0 <= above < upper < lower <= @bands.rows.size) { return false }
    @bands.read_on(above, upper, lower) returns _ and @bands.read_on(above, upper, lower)
  }

  fn reads_on(self, above: Size, upper: Size, lower: Size) -> Bool {
    above < upper < lower <= @bands.slices() and @bands.read_on(above, upper, lower)
  }

  fn cuts_word(self, piece: Size) -> Bool {
    piece > 0 and not @text.letters[@text.pieces[piece].first].place.is_spaced
  }
}

fn Trial.allows(self, choice: Choice, band: Band, line: Bounds) -> Bool {
  share_of_title = line.width() / @totals.title_length
  @standard.allows(choice, @bands.slices(), band.rough_area / @bands.area_to_fill, share_of_title)
    and band.area >= @totals.room_area * share_of_title / speck_ratio
    and @text.can_be_line(choice.first_piece, choice.end_piece)
}

// Some way to share out the pieces and the slices has no letter over the bound.
pub spec fn Trial.has_layout(self, bound: F64) -> Bool {
  any plan: breaks.Plan {
    identical(plan.worst, bound) and plan.is_true(@text.pieces.size, @bands.rows.size, self)
  }
}

pub fn Trial.best_layout(self, ceiling: F64) -> Layout? {
  require 0.0 <= ceiling < F64.infinity()
  claim if result is some(layout) {
    layout.keeps_rules(@text, @totals) and layout.worst <= ceiling and @has_layout(layout.worst)
  }

  claim every bound: F64 {
    if bound <= ceiling and @has_layout(bound) { result is some(layout) and layout.worst <= bound }
  }

  plan = try breaks.choose(@text.pieces.size, @bands.slices(), ceiling, self)
  @layout_of(plan)
}

fn Trial.layout_of(self, plan: breaks.Plan) -> Layout {
  proved require not @text.pieces.is_empty()
    and plan.is_true(@text.pieces.size, @bands.rows.size, self)
  claim result.keeps_rules(@text, @totals) and identical(result.worst, plan.worst)

  lines = plan.choices.map(choice => {
    :fitted(band) = @bands.at(choice) else panic("a plan only uses fitted bands")
    Line {
      first_piece: choice.first_piece,
      end_piece: choice.end_piece,
      bounds: @line_bounds.at(choice),
      band,
    }
  })

  prove every i in 1..lines.size {
    lines[i - 1].band.reads_before(lines[i].band) returns _
      and lines[i - 1].band.reads_before(lines[i].band)
  }

  Layout { lines, worst: plan.worst }
}

// The bounds of every line that a title could have. Item j of row i is for the pieces from i to
// i + j.
pub type LineBounds { rows: List<List<Bounds>> }

pub fn LineBounds.new(pieces: [Piece]) -> LineBounds {
  rows = List.filled_by(pieces.size, first => {
    var bounds = Bounds.empty(), row = List<Bounds>()
    for piece in pieces[first..] {
      bounds = bounds.join(piece.bounds)
      row.push(bounds)
    }

    row
  })

  LineBounds { rows }
}

fn LineBounds.at(self, choice: Choice) -> Bounds {
  @rows[choice.first_piece][choice.end_piece - choice.first_piece - 1]
}
