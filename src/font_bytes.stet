// Reads the numbers in a font's tables, at offsets that come from the font and can't be trusted.
must not panic

pub table BadFont | message: Str {
  not_truetype    | "it isn't a TrueType font"
  postscript      | "it has PostScript outlines, so use a TrueType (.ttf) version of the font"
  no_unicode      | "it has no table of Unicode characters"
  anchored        | "a glyph places its parts by matching points, which isn't supported"
  damaged         | "the font is damaged"
}

// These are Ints, so that offsets can be worked out from them without converting.
pub type Uint16 = Int where 0 <= it < 1 << 16
pub type Uint32 = Int where 0 <= it < 1 << 32

pub fn u16_at(bytes: [u8], at: Int) -> Uint16 { Int(bytes.be16(at) else fail BadFont.damaged) }

pub fn u32_at(bytes: [u8], at: Int) -> Uint32 { Int(bytes.be32(at) else fail BadFont.damaged) }

pub fn i16_at(bytes: [u8], at: Int) -> i16 { i16.wrap(u16_at(bytes, at)) }

pub fn between(bytes: [u8], start: Int, end: Int) -> [u8] {
  bytes.slice(start, end) else fail BadFont.damaged
}

pub fn from(bytes: [u8], start: Int) -> [u8] { between(bytes, start, bytes.size) }
