// Reads a title as it was typed: which characters are drawn, and where its lines can break.
import unicode

// What a line does at a place, and why. Each outranks those above it.
pub table Rule | can_break: Bool {
  joined       | false
  after_hyphen | true
  optional     | true
  tied         | false
  forced       | true
}

// All that was typed between two drawn characters.
pub data Place { is_spaced: Bool = false, rule: Rule = :joined }

fn Place.add(edit self, c: Char) {
  if c.is_space() or c == '_' { @is_spaced = true }
  if Int(rule_of(c)) > Int(@rule) { @rule = rule_of(c) }
}

fn rule_of(c: Char) -> Rule {
  match c {
    '|' => :forced
    '_' => :tied
    '^' | '\u{ad}' => :optional
    '\u{a0}' | '\u{2007}' | '\u{202f}' => :joined
    else => if c.is_space() { :optional } else { :joined }
  }
}

// A character to draw, and the place before it.
pub data Symbol { character: Char, place: Place, is_escaped: Bool }

pub table BadMark | message: Str {
  backslash       | `a backslash in the title has to be followed by ^, |, _, - or another backslash`
  before_accent   | "a mark in the title can't come just before a combining accent"
}

// The characters that a reader expects to see, written out from Unicode's lists of those that are
// white space, and those that are ignored by default.
pub spec fn is_visible(c: Char) -> Bool {
  Int(c) is not 0x9..=0xd | 0x20 | 0x85 | 0xa0 | 0x1680 | 0x2000..=0x200a | 0x2028 | 0x2029 | 0x202f
      | 0x205f | 0x3000
    and Int(c) is not 0xad | 0x34f | 0x61c | 0x115f | 0x1160 | 0x17b4 | 0x17b5 | 0x180b..=0x180f
      | 0x200b..=0x200f | 0x202a..=0x202e | 0x2060..=0x206f | 0x3164 | 0xfe00..=0xfe0f | 0xfeff
      | 0xffa0 | 0xfff0..=0xfff8 | 0x1bca0..=0x1bca3 | 0x1d173..=0x1d17a | 0xe0000..=0xe0fff
}

// The visible characters, without the marks and the backslashes that escape another.
pub spec fn drawn(typed: [Char]) -> [Char] {
  last = typed.last() else return []
  before = typed[..typed.size - 1]
  is_kept = ends_in_escape(before) or (is_visible(last) and last is not '^' | '|' | '_' | '\\')
  if is_kept { drawn(before) + [last] } else { drawn(before) }
}

spec fn ends_in_escape(typed: [Char]) -> Bool {
  typed.last() == '\\' and not ends_in_escape(typed[..typed.size - 1])
}

pub fn parse(typed: [Char]) -> List<Symbol> {
  claim if succeeds { result.map(symbol => symbol.character) == drawn(typed) }

  var symbols = List<Symbol>(), place = Place {}, is_escaped = false, follows_mark = false
  for i, c in typed {
    invariant is_escaped == ends_in_escape(typed[..i])

    if is_escaped {
      if c is not '^' | '|' | '_' | '\\' | '-' { fail BadMark.backslash }
    } else if c == '\\' {
      is_escaped = true
      continue
    } else if is_mark(c) or is_blank(c) {
      place.add(c)
      follows_mark = is_mark(c) or (follows_mark and not c.is_space())
      continue
    }

    if follows_mark and is_accent(c) { fail BadMark.before_accent }
    if place == Place {} and is_letter_or_digit(c) and ends_with_hyphen(symbols) {
      place.rule = :after_hyphen
    }

    symbols.push(Symbol { character: c, place, is_escaped })
    (place, is_escaped, follows_mark) = (Place {}, false, false)
  }

  if is_escaped { fail BadMark.backslash }
  symbols
}

fn is_mark(c: Char) -> Bool { c is '^' | '\u{ad}' | '|' | '_' }

// Spaces, and invisible characters such as a joiner.
fn is_blank(c: Char) -> Bool {
  claim result == not is_visible(c)

  c.is_space() or unicode.is_default_ignorable(c)
}

pub fn is_accent(c: Char) -> Bool {
  unicode.category(c) is :nonspacing_mark | :spacing_mark | :enclosing_mark
}

fn is_letter_or_digit(c: Char) -> Bool { unicode.is_letter(c) or unicode.is_digit(c) }

// Whether the last symbol is an unescaped hyphen or dash that comes straight after a letter or a
// digit, or after the accents of one.
fn ends_with_hyphen(symbols: [Symbol]) -> Bool {
  last = symbols.last() else return false
  if last.character is not '-' | '\u{2010}' | '–' | '—' { return false }
  if last.is_escaped or last.place.is_spaced { return false }

  earlier = symbols[..symbols.size - 1]
  earlier.last_where(symbol => symbol.place.is_spaced or not is_accent(symbol.character))
      is some(base)
    and is_letter_or_digit(base.character)
}
