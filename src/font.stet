// Finds a character's glyph in a TrueType font, and how wide it is.
must not panic

import ./font_bytes { BadFont, Uint16, between, from, u16_at, u32_at }
import ./kerning { Kerning }

pub type GlyphId = Uint16

// Each slice is a table of the font, or a part of one.
pub type Font {
  pub readonly units_per_em: Uint16,
  pub readonly kerning: Kerning,
  characters: [u8],
  metrics: [u8],
  metric_count: Uint16,
  locations: [u8],
  has_long_locations: Bool,
  glyphs: [u8],
}

pub fn parse(file: [u8]) -> Font {
  if file.starts_with("OTTO") { fail BadFont.postscript }
  if file.be32(0) != 0x10000 and not file.starts_with("true") { fail BadFont.not_truetype }

  head = required_table(file, "head")
  Font {
    units_per_em: u16_at(head, 18),
    kerning: kerning.parse(find_table(file, "GPOS") else [], find_table(file, "kern") else []),
    characters: unicode_map(required_table(file, "cmap")),
    metrics: required_table(file, "hmtx"),
    metric_count: u16_at(required_table(file, "hhea"), 34),
    locations: required_table(file, "loca"),
    has_long_locations: u16_at(head, 50) != 0,
    glyphs: required_table(file, "glyf"),
  }
}

fn find_table(file: [u8], tag: Str) -> [u8]? {
  for index in 0..u16_at(file, 4) {
    record = from(file, 12 + 16 * index)
    if record.starts_with(tag) {
      start = u32_at(record, 8)
      return between(file, start, start + u32_at(record, 12))
    }
  }

  none
}

fn required_table(file: [u8], tag: Str) -> [u8] { find_table(file, tag) else fail BadFont.damaged }

// Format 12 has every character, and format 4 only the first 65,536.
fn unicode_map(cmap: [u8]) -> [u8] {
  for format in [12, 4] {
    for index in 0..u16_at(cmap, 2) {
      record = from(cmap, 4 + 8 * index)
      (platform, encoding) = (u16_at(record, 0), u16_at(record, 2))
      is_unicode = platform == 0 or (platform == 3 and (encoding == 1 or encoding == 10))
      map = from(cmap, u32_at(record, 4))
      if is_unicode and u16_at(map, 0) == format { return map }
    }
  }

  fail BadFont.no_unicode
}

pub fn Font.glyph_for(self, character: Char) -> GlyphId? {
  id = if u16_at(@characters, 0) == 12 {
    search_groups(@characters, character)
  } else {
    search_segments(@characters, character)
  }

  if id == 0 { none } else { id }  // Glyph 0 is the box that stands for a missing character.
}

fn search_groups(map: [u8], character: Char) -> GlyphId {
  code = Int(character)
  for index in 0..u32_at(map, 12) {
    group = from(map, 16 + 12 * index)
    first = u32_at(group, 0)
    if first <= code <= u32_at(group, 4) {
      return GlyphId.of(u32_at(group, 8) + code - first) else fail BadFont.damaged
    }
  }

  0
}

// The map has four columns: each segment's last character, its first, a delta and an offset.
fn search_segments(map: [u8], character: Char) -> GlyphId {
  code = Int(character)
  column_size = u16_at(map, 6)
  for row in 0..column_size by 2 {
    first = u16_at(map, 16 + column_size + row)
    if not (first <= code <= u16_at(map, 14 + row)) { continue }

    delta = u16_at(map, 16 + 2 * column_size + row)
    offset_at = 16 + 3 * column_size + row
    offset = u16_at(map, offset_at)
    if offset == 0 { return (code + delta) % 65_536 }

    listed = u16_at(map, offset_at + offset + 2 * (code - first))
    return if listed == 0 { 0 } else { (listed + delta) % 65_536 }
  }

  0
}

// The glyphs after the last one with metrics share its advance.
pub fn Font.advance(self, id: GlyphId) -> Uint16 {
  u16_at(@metrics, 4 * min(id, @metric_count - 1))
}

// Returns the bytes that describe a glyph's outline. A space has none.
pub fn Font.glyph_record(self, id: GlyphId) -> [u8] {
  if @has_long_locations {
    between(@glyphs, u32_at(@locations, 4 * id), u32_at(@locations, 4 * id + 4))
  } else {
    between(@glyphs, 2 * u16_at(@locations, 2 * id), 2 * u16_at(@locations, 2 * id + 2))
  }
}
