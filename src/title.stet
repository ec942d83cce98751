// Sets a title's letters along one straight baseline, in the font's units. A line of the title is
// then just a stretch of that.
import unicode
import ./font { Font, GlyphId }
import ./geometry { Bounds, Curve, Transform, point }
import ./glyph

pub data Letter { character: Char, outline: List<Curve>, bounds: Bounds }

// The letters `first..end`, from one place where a line can break to the next.
pub data Piece { first: Size, end: Size, text: Text, bounds: Bounds }

pub data Title { letters: List<Letter>, pieces: List<Piece> }

// Each piece has some letters, and starts where the one before it ended, so each letter is in one
// piece, in order.
pub spec fn Title.has_each_letter(self) -> Bool {
  divide(@pieces, @letters.size) and @pieces.size > 0
}

spec fn divide(pieces: [Piece], letters: Int) -> Bool {
  last = pieces.last() else return letters == 0
  pieces[0].first == 0
    and last.end == letters
    and (every piece in pieces { piece.first < piece.end <= letters })
    and every i in 1..pieces.size { pieces[i].first == pieces[i - 1].end }
}

pub spec fn Title.is_letter_in(self, index: Int, first_piece: Int, end_piece: Int) -> Bool {
  0 <= first_piece < end_piece <= @pieces.size
    and @pieces[first_piece].first <= index < @pieces[end_piece - 1].end
}

pub fn Title.letters_in(self, first_piece: Size, end_piece: Size) -> [Letter] {
  require first_piece < end_piece <= @pieces.size

  @letters[@pieces[first_piece].first..@pieces[end_piece - 1].end]
}

pub type BadTitle = empty | missing(Char) | needs_shaping(Char)

pub BadTitle is Shown {
  fn text(self) -> Text {
    match self {
      :empty => "the title has no letters"
      :missing(c) => "the font has no outline for {describe(c)}"
      :needs_shaping(c) => "{describe(c)} is in a script that isn't simply set from left to right"
    }
  }
}

fn describe(c: Char) -> Text { "{c} (U+{Int(c).hex(4).upper_ascii()})" }

// The characters that a reader expects to see, written out from Unicode's lists of those that are
// white space, and those that are ignored by default.
pub spec fn is_visible(c: Char) -> Bool {
  Int(c) is not 0x9..=0xd | 0x20 | 0x85 | 0xa0 | 0x1680 | 0x2000..=0x200a | 0x2028 | 0x2029 | 0x202f
      | 0x205f | 0x3000
    and Int(c) is not 0xad | 0x34f | 0x61c | 0x115f | 0x1160 | 0x17b4 | 0x17b5 | 0x180b..=0x180f
      | 0x200b..=0x200f | 0x202a..=0x202e | 0x2060..=0x206f | 0x3164 | 0xfe00..=0xfe0f | 0xfeff
      | 0xffa0 | 0xfff0..=0xfff8 | 0x1bca0..=0x1bca3 | 0x1d173..=0x1d17a | 0xe0000..=0xe0fff
}

pub fn set(text: Str, source: Font) -> Title {
  claim if succeeds {
    result.letters.map(letter => letter.character)
      == unicode.nfc(text).char_list().filter(c => is_visible(c))
  }

  claim if succeeds { result.has_each_letter() }

  typeset(unicode.nfc(text).char_list(), source)
}

// Every character is a letter, apart from spaces and invisible ones such as a soft hyphen.
fn is_drawn(c: Char) -> Bool {
  claim result == is_visible(c)

  not c.is_space() and not unicode.is_default_ignorable(c)
}

fn allows_break(c: Char) -> Bool { c.is_space() and Int(c) is not 0xa0 | 0x2007 | 0x202f }

// Whether its script runs from right to left, or reorders its letters as Devanagari does. One glyph
// after another would be out of reading order there.
fn needs_shaping(c: Char) -> Bool {
  Int(c) is 0x590..=0xdff | 0x1000..=0x109f | 0x1780..=0x17ff | 0x1a00..=0x1c4f | 0xa900..=0xaa5f
    | 0xaae0..=0xaaff | 0xfb1d..=0xfdff | 0xfe70..=0xfefe | 0x10800..=0x11fff | 0x1e800..=0x1efff
}

fn typeset(characters: [Char], source: Font) -> Title {
  claim if succeeds {
    result.letters.map(letter => letter.character) == characters.filter(c => is_visible(c))
  }

  claim if succeeds { result.has_each_letter() }

  space = space_width(source)
  var letters = List<Letter>(), pieces = List<Piece>(), x = 0.0, previous: GlyphId? = none

  // What has come since the last letter.
  var is_spaced = false, starts_piece = true
  for c in characters {
    invariant divide(pieces, letters.size)

    if not is_drawn(c) {
      if c.is_space() { is_spaced = true }
      if allows_break(c) { starts_piece = true }
      continue
    }

    if needs_shaping(c) { fail BadTitle.needs_shaping(c) }
    id = source.glyph_for(c) else fail BadTitle.missing(c)
    if is_spaced {
      x += space
    } else if previous is some(left) {
      x += source.kerning.between(left, id)
    }

    shift = Transform { origin: point(x, 0.0) }
    outline = glyph.outline(source, id).map(curve => curve.transformed(shift))
    bounds = geometry.bounds_of(outline)
    if not bounds.has_area() { fail BadTitle.missing(c) }

    if starts_piece {
      pieces.push(Piece { first: letters.size, end: 0, text: "", bounds })
    }

    letters.push(Letter { character: c, outline, bounds })
    edit piece = pieces[pieces.size - 1]
    if is_spaced and not starts_piece { piece.text.push(' ') }
    piece.text.push_char(c)
    piece.end = letters.size
    piece.bounds = piece.bounds.join(bounds)

    x += F64(source.advance(id))
    previous = id
    (is_spaced, starts_piece) = (false, false)
  }

  if letters.is_empty() { fail BadTitle.empty }
  Title { letters, pieces }
}

fn space_width(source: Font) -> F64 {
  id = source.glyph_for(' ') else return F64(source.units_per_em) / 4.0
  F64(source.advance(id))
}
