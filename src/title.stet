// Sets a title's letters along one straight baseline, in the font's units. A line of the title is
// then just a stretch of that.
import unicode
import ./font { Font, GlyphId }
import ./geometry { Bounds, Curve, Transform, point }
import ./glyph
import ./marks { Place, Symbol }
import ./splits { Least, Splits }

// Thousandths of an em to add after each letter and each space.
pub type Tracking = Int where -500 <= it <= 1000

// `place` is the one before it. `is_pulled_back` says that tracking has taken it as far back as the
// letter before it, so the two would be out of order on one line.
pub data Letter {
  character: Char,
  place: Place,
  is_pulled_back: Bool = false,
  outline: List<Curve>,
  bounds: Bounds,
}

fn Letter.must_start_line(self) -> Bool { @place.rule is :forced or @is_pulled_back }

// The letters `first..end`, from one place where a line can break to the next. A line that starts
// with them has to end between `least_end` and `most_end`.
pub data Piece { first: Size, end: Size, least_end: Size, most_end: Size, bounds: Bounds }

pub data Title { letters: List<Letter>, pieces: List<Piece> }

pub fn Title.new(take letters: List<Letter>, extra: Splits = Splits()) -> Title {
  require not letters.is_empty()
  claim identical(result.letters, old letters) and result.has_each_letter()
  claim result.has_each_break(extra)

  var pieces = List<Piece>()
  for i, letter in letters {
    if i == 0 or letter.place.rule.can_break or extra.has(i) {
      pieces.push(Piece {
        first: i,
        end: i,
        least_end: extra.get(i) else i + 1,
        most_end: next_forced(letters, i),
        bounds: letter.bounds,
      })
    }

    edit piece = pieces[pieces.size - 1]
    piece.end = i + 1
    piece.bounds = piece.bounds.join(letter.bounds)
  }

  Title { letters, pieces }
}

pub fn Title.with_splits(self, least: Least) -> Title {
  claim identical(result.letters, @letters) and result.has_each_letter()
  claim result.has_each_break(splits.find(@letters, least))

  Title(@letters, splits.find(@letters, least))
}

// Returns the index of the next letter that has to start a line, or else the title's end.
fn next_forced(letters: [Letter], first: Size) -> Size {
  proved require first < letters.size
  claim is_next_forced(letters, first, result)

  for i in first + 1..letters.size {
    if letters[i].must_start_line() { return i }
  }

  letters.size
}

pub fn Title.can_be_line(self, first_piece: Size, end_piece: Size) -> Bool {
  @pieces[first_piece].least_end <= @pieces[end_piece - 1].end <= @pieces[first_piece].most_end
}

// Those of the whole title on one line.
pub fn Title.bounds(self) -> Bounds {
  var whole = Bounds.empty()
  for piece in @pieces { whole = whole.join(piece.bounds) }
  whole
}

pub fn Title.forced_breaks(self) -> Int {
  @letters[1..].count(letter => letter.place.rule is :forced)
}

// Counts the breaks that only tracking forces. A letter that it pulls back has to start a line,
// which adds a break unless there's already a `|` before that letter.
pub fn Title.tracking_breaks(self) -> Int {
  @letters[1..].count(letter => letter.is_pulled_back and letter.place.rule is not :forced)
}

// Returns a piece that can't be on any line, as tracking has put its own letters out of order.
pub fn Title.jumbled_piece(self) -> Piece? {
  @pieces.first_where(piece => piece.most_end < piece.end)
}

// Each piece has some letters, and starts where the one before it ended, so each letter is in one
// piece, in order.
pub spec fn Title.has_each_letter(self) -> Bool {
  divide(@pieces, @letters.size) and @pieces.size > 0
}

spec fn divide(pieces: [Piece], letters: Int) -> Bool {
  last = pieces.last() else return letters == 0
  pieces[0].first == 0
    and last.end == letters
    and (every piece in pieces { piece.first < piece.end <= letters })
    and every i in 1..pieces.size { pieces[i].first == pieces[i - 1].end }
}

// A piece starts at each place where a line can, and nowhere else.
pub spec fn Title.has_each_break(self, extra: Splits) -> Bool {
  every piece in @pieces { piece.is_between_breaks(@letters, extra) }
}

spec fn Piece.is_between_breaks(self, letters: [Letter], extra: Splits) -> Bool {
  can_start_line(letters, extra, @first)
    and (every i in @first + 1..@end { not can_start_line(letters, extra, i) })
    and @least_end == (extra.get(@first) else @first + 1)
    and is_next_forced(letters, @first, @most_end)
}

spec fn can_start_line(letters: [Letter], extra: Splits, at: Int) -> Bool {
  0 <= at < letters.size
    and (at == 0 or letters[at].place.rule is :after_hyphen | :optional | :forced or extra.has(at))
}

spec fn is_next_forced(letters: [Letter], first: Int, next: Int) -> Bool {
  0 <= first < next <= letters.size
    and (next == letters.size or not can_follow(letters[next]))
    and every i in first + 1..next { can_follow(letters[i]) }
}

spec fn can_follow(letter: Letter) -> Bool {
  letter.place.rule is not :forced and not letter.is_pulled_back
}

// The letters `first..end` start where a line can, have no forced break or step backward inside,
// and aren't too few to follow a split.
pub spec fn is_line(letters: [Letter], extra: Splits, first: Int, end: Int) -> Bool {
  can_start_line(letters, extra, first)
    and first < end <= letters.size
    and (every i in first + 1..end { can_follow(letters[i]) })
    and end >= (extra.get(first) else first)
}

// The search is offered every line that the rules allow, and no other.
pub proof fn offers_each_line(text: Title, extra: Splits, first_piece: Size, end_piece: Size) {
  require text.has_each_letter() and text.has_each_break(extra)
  require first_piece < end_piece <= text.pieces.size
  claim text.can_be_line(first_piece, end_piece)
    == is_line(text.letters, extra, text.pieces[first_piece].first, text.pieces[end_piece - 1].end)
}

pub spec fn Title.is_letter_in(self, index: Int, first_piece: Int, end_piece: Int) -> Bool {
  0 <= first_piece < end_piece <= @pieces.size
    and @pieces[first_piece].first <= index < @pieces[end_piece - 1].end
}

pub fn Title.letters_in(self, first_piece: Size, end_piece: Size) -> [Letter] {
  require first_piece < end_piece <= @pieces.size

  @letters[@pieces[first_piece].first..@pieces[end_piece - 1].end]
}

// Returns the letters as they read on one line.
pub fn spell(letters: [Letter]) -> Text {
  var text = ""
  for i, letter in letters {
    if i > 0 and letter.place.is_spaced { text.push(' ') }
    text.push_char(letter.character)
  }

  text
}

pub type BadTitle = empty | missing(Char) | needs_shaping(Char)

pub BadTitle is Shown {
  fn text(self) -> Text {
    match self {
      :empty => "the title has no letters"
      :missing(c) => "the font has no outline for {describe(c)}"
      :needs_shaping(c) => "{describe(c)} is in a script that isn't simply set from left to right"
    }
  }
}

fn describe(c: Char) -> Text { "{c} (U+{Int(c).hex(4).upper_ascii()})" }

pub fn set(text: Str, source: Font, tracking: Tracking = 0) -> Title {
  claim if succeeds {
    result.letters.map(letter => letter.character) == marks.drawn(unicode.nfc(text).char_list())
  }

  claim if succeeds { result.has_each_letter() and result.has_each_break(Splits()) }

  symbols = marks.parse(unicode.nfc(text).char_list())
  if symbols.is_empty() { fail BadTitle.empty }
  Title(typeset(symbols, source, tracking))
}

// Whether its script runs from right to left, or reorders its letters as Devanagari does. One glyph
// after another would be out of reading order there.
fn needs_shaping(c: Char) -> Bool {
  Int(c) is 0x590..=0xdff | 0x1000..=0x109f | 0x1780..=0x17ff | 0x1a00..=0x1c4f | 0xa900..=0xaa5f
    | 0xaae0..=0xaaff | 0xfb1d..=0xfdff | 0xfe70..=0xfefe | 0x10800..=0x11fff | 0x1e800..=0x1efff
}

fn typeset(symbols: [Symbol], source: Font, tracking: Tracking) -> List<Letter> {
  claim if succeeds {
    result.map(letter => letter.character) == symbols.map(symbol => symbol.character)
  }

  space = space_width(source)
  track = F64(tracking * source.units_per_em) / 1000.0
  var letters = List<Letter>(), x = 0.0, previous: GlyphId? = none, last: Stand? = none
  for symbol in symbols {
    c = symbol.character
    if needs_shaping(c) { fail BadTitle.needs_shaping(c) }
    id = source.glyph_for(c) else fail BadTitle.missing(c)
    if symbol.place.is_spaced {
      x += space
    } else if previous is some(left) {
      x += source.kerning.between(left, id)
    }

    times = times_tracked(symbol)
    added = if letters.is_empty() { 0.0 } else { track * F64(times) }
    x += added

    shift = Transform { origin: point(x, 0.0) }
    outline = glyph.outline(source, id).map(curve => curve.transformed(shift))
    bounds = geometry.bounds_of(outline)
    if not bounds.has_area() { fail BadTitle.missing(c) }

    stand = Stand { origin: x, middle: (bounds.low.x + bounds.high.x) / 2.0 }
    is_pulled_back = last is some(before) and stand.is_pulled_back(before, added)
    if times > 0 or last is none { last = stand }  // An accent goes with its letter.

    letters.push(Letter { character: c, place: symbol.place, is_pulled_back, outline, bounds })
    x += F64(source.advance(id))
    previous = id
  }

  letters
}

// How often the tracking comes between a symbol and the one before it. A letter's own comes after
// its accents.
fn times_tracked(symbol: Symbol) -> Int {
  if symbol.place.is_spaced { 2 } else if marks.is_accent(symbol.character) { 0 } else { 1 }
}

// Where a letter is along the baseline: its origin, and the middle of its ink.
data Stand { origin: F64, middle: F64 }

// Whether it would be ahead of the letter before it but for the tracking that was added.
fn Stand.is_pulled_back(self, before: Stand, added: F64) -> Bool {
  [@origin - before.origin, @middle - before.middle].any(lead => added < lead <= 0.0)
}

fn space_width(source: Font) -> F64 {
  id = source.glyph_for(' ') else return F64(source.units_per_em) / 4.0
  F64(source.advance(id))
}
