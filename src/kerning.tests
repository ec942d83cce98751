import ./helpers { font_words }

// After glyph 5, glyph 6 is 30 nearer. The value has a placement before its advance.
const by_glyph: List<Int> = [1, 12, 5, 0, 1, 18] + [1, 1, 5] + [1, 6, 99, -30]

// After glyphs 5 and 6, glyphs 6 and 7 are 10 nearer after the first and 20 after the second.
const by_class: List<Int> =
  [2, 24, 4, 0, 34, 42, 2, 2, 0, -10, 0, -20] + [2, 1, 5, 6, 0] + [1, 6, 1, 1] + [2, 1, 6, 7, 1]

// A GPOS table whose kern feature has one lookup.
fn gpos_with(lookup: [Int]) -> List<u8> {
  font_words([1, 0, 0, 10, 24] + [1, 0x6b65, 0x726e, 8, 0, 1, 0] + [1, 4]) + font_words(lookup)
}

test "the first subtable that knows a pair decides" {
  gpos = gpos_with([pair_lookup, 0, 2, 10, 10 + 2 * by_glyph.size] + by_glyph + by_class)
  pairs = parse(gpos, [])
  expect pairs.between(5, 6) == -30.0 and pairs.between(5, 7) == -10.0
  expect pairs.between(6, 7) == -20.0
  expect pairs.between(6, 8) == 0.0 and pairs.between(7, 6) == 0.0
}

test "an extension lookup leads to its subtable" {
  gpos = gpos_with([extension_lookup, 0, 1, 8] + [1, pair_lookup, 0, 8] + by_glyph)
  expect parse(gpos, []).between(5, 6) == -30.0
}

test "the kern table is used if there are no lookups" {
  kern = font_words([0, 1, 0, 20, 1, 1, 6, 0, 0, 5, 6, -40])
  expect parse([], kern).between(5, 6) == -40.0 and parse([], kern).between(6, 5) == 0.0
  expect parse([], []).between(5, 6) == 0.0
}

// Each of the features has all the lookups, which are one lookup with this many subtables.
fn tangled_gpos(features: Int, lookups: Int, subtables: Int) -> List<u8> {
  feature_list = [features]
    + List.filled(features, [0x6b65, 0x726e, 2 + 6 * features]).flat_map(record => record)
    + [0, lookups]
    + List.filled_by(lookups, index => index)
  lookup_list = [lookups] + List.filled(lookups, 2 + 2 * lookups)
  lookup = [pair_lookup, 0, subtables] + List.filled(subtables, 6 + 2 * subtables) + by_glyph
  font_words([1, 0, 0, 10, 10 + 2 * feature_list.size] + feature_list + lookup_list + lookup)
}

test "a small table that lists a million subtables is refused" {
  expect parse(tangled_gpos(1, 3, 3), []).between(5, 6) == -90.0
  expect parse(tangled_gpos(1, 1000, 1000), []) fails :damaged
}
