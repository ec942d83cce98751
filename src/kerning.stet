// Looks up how much nearer a font sets one glyph to the next, as in AV.
must not panic

import ./font_bytes { BadFont, Uint16, from, i16_at, u16_at, u32_at }

// Newer fonts have lookups in their GPOS table, and older ones a kern table. Each lookup is a list
// of subtables, of which the first that knows a pair decides.
pub type Kerning { lookups: List<List<[u8]>>, old_table: [u8] }

const pair_lookup = 2
const extension_lookup = 9

// Which fields a GPOS value has.
const has_placement: u16 = 0x3
const has_advance: u16 = 0x4

// A table that the font doesn't have is empty.
pub fn parse(gpos: [u8], kern: [u8]) -> Kerning {
  // However its parts overlap, a table can't make this keep more subtables than it has bytes.
  claim if succeeds { result.lookups.sum(subtables => subtables.size) <= gpos.size }

  var lookups = List<List<[u8]>>()
  if not gpos.is_empty() {
    list = follow(gpos, 8)
    var allowance: Size = gpos.size
    for index in kerning_lookups(follow(gpos, 6)) {
      invariant lookups.sum(subtables => subtables.size) + allowance == gpos.size

      found = pair_subtables(follow(list, 2 + 2 * index))
      allowance = Size.of(allowance - found.size) else fail BadFont.damaged
      lookups.push(found)
    }
  }

  Kerning { lookups, old_table: kern }
}

// In the font's units, and negative if the glyphs are set nearer.
pub fn Kerning.between(self, left: Uint16, right: Uint16) -> F64 {
  if @lookups.is_empty() { return F64(old_pair(@old_table, left, right) else 0) }

  var total = 0.0
  for subtables in @lookups {
    for subtable in subtables {
      total += F64(pair(subtable, left, right) else continue)
      break
    }
  }

  total
}

// Returns the part of a table that the offset at `at` points to.
fn follow(bytes: [u8], at: Int) -> [u8] { from(bytes, u16_at(bytes, at)) }

// The features of every script are taken together, since each only knows its own glyphs.
fn kerning_lookups(features: [u8]) -> Set<Uint16> {
  var indexes = Set<Uint16>()
  for i in 0..u16_at(features, 0) {
    if not from(features, 2 + 6 * i).starts_with("kern") { continue }

    feature = follow(features, 6 + 6 * i)
    for j in 0..u16_at(feature, 2) { indexes.add(u16_at(feature, 4 + 2 * j)) }
  }

  indexes
}

fn pair_subtables(lookup: [u8]) -> List<[u8]> {
  var subtables = List<[u8]>()
  kind = u16_at(lookup, 0)
  for i in 0..u16_at(lookup, 4) {
    subtable = follow(lookup, 6 + 2 * i)
    if kind == pair_lookup { subtables.push(subtable) }
    if kind == extension_lookup and u16_at(subtable, 2) == pair_lookup {
      subtables.push(from(subtable, u32_at(subtable, 4)))
    }
  }

  subtables
}

// A subtable lists either pairs of glyphs, or a value for every pair of classes.
fn pair(subtable: [u8], left: Uint16, right: Uint16) -> i16? {
  covered = try coverage_index(follow(subtable, 2), left)
  fields = u16(u16_at(subtable, 4))
  size = 2 * (fields.count_ones() + u16(u16_at(subtable, 6)).count_ones())
  if u16_at(subtable, 0) == 1 {
    partners = follow(subtable, 10 + 2 * covered)
    for i in 0..u16_at(partners, 0) {
      at = 2 + i * (2 + size)
      if u16_at(partners, at) == right { return advance(from(partners, at + 2), fields) }
    }

    return none
  }

  row = class_of(follow(subtable, 8), left)
  column = class_of(follow(subtable, 10), right)
  advance(from(subtable, 16 + (row * u16_at(subtable, 14) + column) * size), fields)
}

fn advance(value: [u8], fields: u16) -> i16 {
  if (fields & has_advance) == 0 { return 0 }
  i16_at(value, 2 * (fields & has_placement).count_ones())
}

fn coverage_index(coverage: [u8], glyph: Uint16) -> Uint16? {
  if u16_at(coverage, 0) != 1 {
    range = try find_range(coverage, glyph)
    return Uint16.of(u16_at(range, 4) + glyph - u16_at(range, 0)) else fail BadFont.damaged
  }

  for i in 0..u16_at(coverage, 2) {
    if u16_at(coverage, 4 + 2 * i) == glyph { return i }
  }

  none
}

// A glyph that isn't listed is in class 0.
fn class_of(classes: [u8], glyph: Uint16) -> Uint16 {
  if u16_at(classes, 0) != 1 { return u16_at(find_range(classes, glyph) else return 0, 4) }

  index = glyph - u16_at(classes, 2)
  if 0 <= index < u16_at(classes, 4) { u16_at(classes, 6 + 2 * index) } else { 0 }
}

// A range is its first glyph, its last and a number.
fn find_range(ranges: [u8], glyph: Uint16) -> [u8]? {
  for i in 0..u16_at(ranges, 2) {
    range = from(ranges, 4 + 6 * i)
    if u16_at(range, 0) <= glyph <= u16_at(range, 2) { return range }
  }

  none
}

// Reads the first subtable, if it's the usual list of horizontal pairs.
fn old_pair(kern: [u8], left: Uint16, right: Uint16) -> i16? {
  if kern.be16(0) != 0 or kern.be16(8) != 1 { return none }

  for i in 0..u16_at(kern, 10) {
    at = 18 + 6 * i
    if u16_at(kern, at) == left and u16_at(kern, at + 2) == right { return i16_at(kern, at + 4) }
  }

  none
}
