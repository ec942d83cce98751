// A layout gives each line of a title a band. These are the rules that it keeps.
import ./band { Band }
import ./geometry { Bounds }
import ./room { Room }
import ./title { Letter, Title }

// The search cuts a room into this many slices, and each line takes at least one.
pub const most_lines = 48

// By any standard, a band has at least its due divided by this.
pub const speck_ratio = 20.0

// The pieces `first_piece..end_piece`, whose bounds in the title are mapped onto the band.
pub data Line { first_piece: Size, end_piece: Size, bounds: Bounds, band: Band }

// `worst` is the distortion of the worst letter.
pub data Layout { lines: List<Line>, worst: F64 }

// A line's due is the room's area, times its share of the title's length. That's the whole room,
// even if the layout takes just a part of it, and the whole title on one line.
pub data Totals { room_area: F64, title_length: F64 }

pub fn Totals.new(text: Title, space: Room) -> Totals {
  Totals { room_area: space.area(), title_length: text.bounds().width() }
}

// The rules that hold for every layout, by any standard.
pub spec fn Layout.keeps_rules(self, text: Title, totals: Totals) -> Bool {
  @is_true(text)
    and @breaks_as_allowed(text)
    and @reads_downward()
    and @never_steps_far_left()
    and @has_no_speck(totals)
}

// Each line has some pieces, and starts where the one before it ended, so each of the title's
// pieces is on one line, in order.
pub spec fn Layout.has_each_piece(self, pieces: Int) -> Bool {
  @lines.size > 0
    and @lines[0].first_piece == 0
    and @lines[@lines.size - 1].end_piece == pieces
    and (every line in @lines { line.first_piece < line.end_piece <= pieces })
    and every i in 1..@lines.size { @lines[i].first_piece == @lines[i - 1].end_piece }
}

// It sets the whole title, and no letter is more distorted than it says.
pub spec fn Layout.is_true(self, text: Title) -> Bool {
  @has_each_piece(text.pieces.size) and every line in @lines {
    every i, letter in text.letters {
      if text.is_letter_in(i, line.first_piece, line.end_piece) {
        is_letter_within(letter, line.band, line.bounds, @worst)
      }
    }
  }
}

pub spec fn is_letter_within(letter: Letter, band: Band, line: Bounds, bound: F64) -> Bool {
  band.distortion(line, letter.bounds) returns _ and band.distortion(line, letter.bounds) <= bound
}

pub spec fn Layout.breaks_as_allowed(self, text: Title) -> Bool {
  every line in @lines {
    text.can_be_line(line.first_piece, line.end_piece) returns _
      and text.can_be_line(line.first_piece, line.end_piece)
  }
}

pub spec fn Layout.reads_downward(self) -> Bool {
  every i in 1..@lines.size {
    @lines[i - 1].band.is_above(@lines[i].band) returns _
      and @lines[i - 1].band.is_above(@lines[i].band)
  }
}

pub spec fn Layout.never_steps_far_left(self) -> Bool {
  every i in 1..@lines.size { @lines[i - 1].band.is_near_enough_to(@lines[i].band) }
}

// Each band has a twentieth of its due. This doesn't use `speck_ratio`, so that it checks that.
pub spec fn Layout.has_no_speck(self, totals: Totals) -> Bool {
  every line in @lines {
    line.band.area >= totals.room_area * (line.bounds.width() / totals.title_length) / 20.0
  }
}
