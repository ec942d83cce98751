import ./helpers { font_words, sample_font }

test "the sample font's characters and widths" {
  sample = parse(sample_font)
  expect sample.units_per_em == 2048
  expect sample.glyph_for('A') == 34 and sample.advance(34) == 1585
  expect sample.glyph_for('é') == 169
  expect sample.glyph_for('Ω') is none and sample.glyph_for('🐳') is none
  expect sample.glyph_for(' ') == 1 and sample.glyph_record(1).is_empty()
}

test "a segment can list its glyphs" {
  map = font_words([4, 0, 0, 4, 0, 0, 0, 67, 65_535, 0, 65, 65_535, 10, 1, 4, 0, 7, 0, 9])
  expect "@ABCD".char_list().map(c => search_segments(map, c)) == [0, 17, 0, 19, 0]
}

test "groups reach past the first 65,536 characters" {
  map = font_words([12, 0, 0, 0, 0, 0, 0, 1, 1, 0xf430, 1, 0xf433, 0, 50])
  expect search_groups(map, '🐳') == 53 and search_groups(map, 'A') == 0
}

test "long locations, and glyphs that share the last advance" {
  locations = font_words([0, 1, 0, 3])
  long = Font { ..parse(sample_font), locations, has_long_locations: true, glyphs: "abcd" }
  expect long.glyph_record(0) == "bc".bytes
  expect Font { ..long, metric_count: 35 }.advance(100) == 1585
}

test "other files are refused" {
  expect parse("<svg/>") fails :not_truetype
  expect parse("OTTO") fails :postscript
  expect parse(sample_font[..2000]) fails :damaged
}
