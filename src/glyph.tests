import random
import ./geometry { Bounds }
import ./helpers { font_words, sample_font }
import ./tiny_font { Stray }

fn outline_in(file: [u8], character: Char) -> List<Curve> {
  source = font.parse(file)
  outline(source, source.glyph_for(character) else 0)
}

test "an I is a rectangle that stands on the baseline" {
  curves = outline_in(sample_font, 'I')
  expect curves.size == 4
  expect geometry.bounds_of(curves)
    == Bounds { low: point(188.0, -1493.0), high: point(573.0, 0.0) }
}

test "every glyph is closed, and has the bounds that the font states" {
  sample = font.parse(sample_font)
  for id in 0..=199 {
    curves = outline(sample, id)
    if curves.is_empty() { continue }

    for curve in curves {
      expect curves.count(other => other.start == curve.end)
        == curves.count(other => other.end == curve.end)
    }

    // The font's bounds hold its control points, which a curve stays a little inside.
    record = sample.glyph_record(id)
    bounds = geometry.bounds_of(curves)
    for i, side in [bounds.low.x, -bounds.high.y, bounds.high.x, -bounds.low.y] {
      expect side.is_near(F64(i16_at(record, 2 + 2 * i)), 10.0)
    }
  }
}

test "a part is moved and scaled" {
  (numbers, expected) = each<(List<Int>, Point)>(
    ([0x02, 7, 0x01ff], point(5.0, 7.0)),
    ([0x0b, 7, 300, 0, 0x2000], point(302.0, 4.0)),
    ([0x80b, 7, 300, 0, 0x2000], point(152.0, 4.0)),
    ([0x42, 7, 0, -0x4000, 0x2000], point(-4.0, 4.0)),
    ([0x82, 7, 0, 0, 0x4000, -0x4000, 0], point(-8.0, 4.0)),
  )

  bytes = font_words(numbers)
  var parts = List<Part>(), input = cursor.new(bytes)
  add_parts(edit parts, edit input, Transform {})
  expect parts.map(part => (part.id, part.placement.apply(point(4.0, 8.0)))) == [(7, expected)]
}

test "a glyph that contains itself is refused" {
  record = font.parse(sample_font).glyph_record(169)
  at = sample_font.find_bytes(record) else panic("the record is part of the file")
  var file = copy sample_font
  file[at + header_size + 2..at + header_size + 4].copy_from(font_words([169]))
  expect outline_in(file, 'é') fails :damaged
}

// Points on a line at any angle, in any order. Some may coincide, and any may be off the curve.
fn any_stray(seed: u16) -> Stray {
  var rng = random.new(seed)
  (x, y) = (rng.below(4000) - 2000, rng.below(4000) - 2000)
  (right, up) = (rng.below(7) - 3, rng.below(7) - 3)
  steps = List.filled_by(1 + rng.below(6), _ => 77 * rng.below(6))
  Stray {
    points: steps.map(step => (x + step * right, y + step * up)),
    controls: List.filled_by(rng.below(8), _ => rng.below(steps.size)),
  }
}

// All else that the program knows of a letter's shape comes from its outline.
test "a contour whose points are on one line leaves the outline as it was" (seed: u16) {
  expect outline_in(tiny_font.sample_with(any_stray(seed)), 'E') == outline_in(sample_font, 'E')
}

test "such a contour is left out of a part too, however that's turned and scaled" (seed: u16) {
  var rng = random.new(seed)
  placement = Transform.turning(7.0 * rng.float()).after(Transform.scaling(rng.float(), 2.0))
  nodes = any_stray(seed).points.map(((x, y)) => {
    Node { at: placement.apply(point(F64(x), F64(y))), is_on_curve: true }
  })

  var curves = List<Curve>()
  add_contour(edit curves, nodes)
  expect curves.is_empty()
}

test "a contour that's off a line by the least amount is kept" {
  stray = each(
    Stray { points: [(0, 0), (16_000, 15_999), (15_999, 15_998)] },
    Stray { points: [(0, 0), (0, 0), (900, 0), (400, 0), (1, 1)] },
    Stray { points: [(0, 0), (1, 1), (900, 0)], controls: [1] },
  )

  expect outline_in(tiny_font.sample_with(stray), 'E').size > outline_in(sample_font, 'E').size
}
