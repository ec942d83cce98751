// Tiny TrueType fonts whose letters have straight sides, so angles and widths are easy to work out.
import ./font
import ./glyph
import ./helpers { font_words, sample_font }

type Letters = List<(Char, List<(Int, Int)>)>

// A triangle, two blocks with a short bridge, an hourglass, and a bar with a waist and a slanted
// top. Here y runs up.
const narrow_letters: Letters = [
  ('A', [(0, 0), (30, 120), (60, 0)]),
  (
    'B',
    [(0, 0), (0, 120), (60, 120), (60, 61), (61, 61), (61, 120)]
      + [(121, 120), (121, 0), (61, 0), (61, 60), (60, 60), (60, 0)],
  ),
  ('H', [(0, 0), (14, 60), (0, 120), (40, 120), (26, 60), (40, 0)]),
  ('X', [(0, 0), (8, 59), (8, 61), (0, 120), (36, 90), (32, 61), (32, 59), (40, 0)]),
]

// A triangle, and three letters that each have one blunt waist: from a corner to a level side, from
// a corner to a corner, and from a corner to a slanted side.
const blunt_letters: Letters = [
  ('A', [(0, 0), (30, 120), (60, 0)]),
  ('M', [(0, 0), (0, 80), (60, 20), (120, 80), (120, 0)]),
  ('X', [(20, 0), (50, 60), (0, 90), (0, 127), (120, 127), (120, 90), (70, 60), (100, 0)]),
  ('Z', [(0, 0), (0, 110), (50, 60), (85, 120), (120, 120), (120, 60)]),
]

// Nothing but triangles, which have no strokes to report.
const triangle_letters: Letters = [
  ('-', [(5, 30), (30, 60), (55, 30)]),
  ('7', [(0, 100), (60, 100), (20, 0)]),
  ('A', [(0, 0), (30, 100), (60, 0)]),
  ('V', [(0, 100), (60, 100), (30, 0)]),
  ('_', [(5, 0), (30, 30), (55, 0)]),
  ('|', [(10, 0), (10, 100), (55, 0)]),
  ('\u{301}', [(-50, 105), (-20, 120), (-30, 105)]),
]

// Two triangles, and an accent that's drawn to the left of its origin.
const accented_letters: Letters = [
  ('A', [(0, 0), (30, 100), (60, 0)]),
  ('V', [(0, 100), (60, 100), (30, 0)]),
  ('\u{301}', [(-44, 104), (-24, 124), (-20, 104)]),
]

// Two triangles that are well above the baseline.
const raised_letters: Letters = [
  ('A', [(0, 40), (30, 110), (60, 40)]),
  ('V', [(0, 110), (60, 110), (30, 40)]),
]

// Two triangles, a thin one, and an M that has one waist.
const mixed_letters: Letters = [
  ('A', [(0, 0), (30, 100), (60, 0)]),
  ('I', [(0, 0), (10, 100), (20, 0)]),
  ('M', [(0, 0), (0, 100), (30, 20), (60, 100), (60, 0)]),
  ('V', [(0, 100), (60, 100), (30, 0)]),
]

const units_per_em = 120

pub fn narrow() -> List<u8> { file(narrow_letters, advance: 64) }
pub fn blunt() -> List<u8> { file(blunt_letters, advance: 127) }
pub fn triangles() -> List<u8> { file(triangle_letters, advance: 64) }
pub fn half_em() -> List<u8> { file(triangle_letters, advance: units_per_em / 2) }
pub fn raised() -> List<u8> { file(raised_letters, advance: 64) }
pub fn mixed() -> List<u8> { file(mixed_letters, advance: 64) }
pub fn accented() -> List<u8> { file(accented_letters, advance: 64, last_advance: 0) }

// The same as `raised`, but each letter has a second contour that's just a line.
pub fn with_strays() -> List<u8> {
  strays: List<Stray> = [
    Stray { points: [(0, 0), (30, 20)] },
    Stray { points: [(70, 60), (95, 90), (120, 120)] },
  ]

  file(raised_letters, advance: 64, strays: strays)
}

// A contour to add to a letter. `controls` has the indexes of the points that are off the curve.
pub data Stray { points: List<(Int, Int)>, controls: List<Int> = [] }

// The sample font, with a contour added to its E. That takes the room of its F and its G.
pub fn sample_with(stray: Stray) -> List<u8> {
  source = font.parse(sample_font)
  id = Int(source.glyph_for('E') else panic("it has an E"))
  corners = glyph.outline(source, u16(id)).map(curve => {
    (curve.start.x.to_int_clamped(), -curve.start.y.to_int_clamped())
  })

  words = glyph_words(corners, stray)
  entry = table_start("loca") + 2 * id
  start = Int(sample_font.be16(entry) else panic("it has an entry"))
  at = table_start("glyf") + 2 * start
  var changed = copy sample_font
  changed[at..at + 2 * words.size].copy_from(font_words(words))
  changed[entry + 2..entry + 4].copy_from(font_words([start + words.size]))
  changed
}

fn table_start(tag: Str) -> Int {
  entry = sample_font.find_bytes(tag) else panic("it has the table")
  Int(sample_font.be32(entry + 8) else panic("the entry is whole"))
}

fn file(
  letters: Letters,
  advance: Int,
  last_advance: Int? = none,
  strays: [Stray] = [],
) -> List<u8> {
  advances = List.filled(letters.size, advance) + [last_advance else advance]
  var cmap: List<Int> = [0, 1, 3, 10, 0, 12, 12, 0, 0, 0, 0, 0, 0, letters.size]
  var glyf = List<Int>(), loca: List<Int> = [0, 0]
  for i, (character, corners) in letters {
    cmap.extend([0, Int(character), 0, Int(character), 0, i + 1])
    glyf.append(glyph_words(corners, strays.get(i) else Stray { points: [] }))
    loca.push(glyf.size)
  }

  tables: List<(Text, List<Int>)> = [
    ("cmap", cmap),
    ("glyf", glyf),
    ("head", List.filled(9, 0) + [units_per_em] + List.filled(17, 0)),
    ("hhea", List.filled(17, 0) + [advances.size]),
    ("hmtx", advances.flat_map(width => [width, 0])),
    ("loca", loca),
  ]

  var directory = font_words([1, 0, tables.size, 0, 0, 0]), contents = List<u8>()
  for (tag, words) in tables {
    start = 12 + 16 * tables.size + contents.size
    directory.extend(tag)
    directory.append(font_words([0, 0, 0, start, 0, 2 * words.size]))
    contents.append(font_words(words))
  }

  directory + contents
}

fn glyph_words(corners: [(Int, Int)], stray: Stray) -> List<Int> {
  points = corners + stray.points
  var ends: List<Int> = [corners.size - 1]
  ends.push_unique(points.size - 1)
  var words: List<Int> = [ends.size, 0, 0, 0, 0] + ends + [0]

  // Each flag is repeated no more times, just to fill a word.
  for i in 0..points.size {
    words.push(if stray.controls.has(i - corners.size) { 0x0800 } else { 0x0900 })
  }

  for i, (x, _) in points {
    words.push(if i == 0 { x } else { x - points[i - 1].0 })
  }

  for i, (_, y) in points {
    words.push(if i == 0 { y } else { y - points[i - 1].1 })
  }

  words
}
