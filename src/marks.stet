// Reads a title as it was typed: which characters are drawn, and where its lines can break.
import unicode

// What a line does at a place, and why.
pub table Rule | can_break: Bool {
  joined       | false
  after_hyphen | true
  optional     | true
}

// All that was typed between two drawn characters.
pub data Place { is_spaced: Bool = false, rule: Rule = :joined }

// A character to draw, and the place before it.
pub data Symbol { character: Char, place: Place }

// The characters that a reader expects to see, written out from Unicode's lists of those that are
// white space, and those that are ignored by default.
pub spec fn is_visible(c: Char) -> Bool {
  Int(c) is not 0x9..=0xd | 0x20 | 0x85 | 0xa0 | 0x1680 | 0x2000..=0x200a | 0x2028 | 0x2029 | 0x202f
      | 0x205f | 0x3000
    and Int(c) is not 0xad | 0x34f | 0x61c | 0x115f | 0x1160 | 0x17b4 | 0x17b5 | 0x180b..=0x180f
      | 0x200b..=0x200f | 0x202a..=0x202e | 0x2060..=0x206f | 0x3164 | 0xfe00..=0xfe0f | 0xfeff
      | 0xffa0 | 0xfff0..=0xfff8 | 0x1bca0..=0x1bca3 | 0x1d173..=0x1d17a | 0xe0000..=0xe0fff
}

pub fn parse(typed: [Char]) -> List<Symbol> {
  claim result.map(symbol => symbol.character) == typed.filter(c => is_visible(c))

  var symbols = List<Symbol>(), place = Place {}
  for c in typed {
    if not is_drawn(c) {
      if c.is_space() { place.is_spaced = true }
      if allows_break(c) { place.rule = :optional }
      continue
    }

    if place == Place {} and is_letter_or_digit(c) and ends_with_hyphen(symbols) {
      place.rule = :after_hyphen
    }

    symbols.push(Symbol { character: c, place })
    place = Place {}
  }

  symbols
}

// Every character is drawn, apart from spaces and invisible ones such as a soft hyphen.
fn is_drawn(c: Char) -> Bool {
  claim result == is_visible(c)

  not c.is_space() and not unicode.is_default_ignorable(c)
}

fn allows_break(c: Char) -> Bool { c.is_space() and Int(c) is not 0xa0 | 0x2007 | 0x202f }

fn is_accent(c: Char) -> Bool {
  unicode.category(c) is :nonspacing_mark | :spacing_mark | :enclosing_mark
}

fn is_letter_or_digit(c: Char) -> Bool { unicode.is_letter(c) or unicode.is_digit(c) }

// Whether the last symbol is a hyphen or a dash that comes straight after a letter or a digit, or
// after the accents of one.
fn ends_with_hyphen(symbols: [Symbol]) -> Bool {
  last = symbols.last() else return false
  if last.character is not '-' | '\u{2010}' | '–' | '—' or last.place.is_spaced { return false }

  earlier = symbols[..symbols.size - 1]
  earlier.last_where(symbol => symbol.place.is_spaced or not is_accent(symbol.character))
      is some(base)
    and is_letter_or_digit(base.character)
}
