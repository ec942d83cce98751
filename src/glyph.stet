// Decodes the outline of a TrueType glyph.
must not panic

import cursor
import ./font { Font, GlyphId }
import ./font_bytes { BadFont, from, i16_at }
import ./geometry { Curve, Point, Transform, point }

// A font counts a glyph's points and its parts in 16 bits. One with more may contain itself.
const max_count = 65_535
const header_size = 10

// The flags of a point. Those for y are those for x, shifted left by one.
const on_curve: u8 = 0x01
const short_x: u8 = 0x02
const repeats: u8 = 0x08
const same_x: u8 = 0x10

// The flags of a part.
const wide_offset: u16 = 0x01
const has_offset: u16 = 0x02
const has_scale: u16 = 0x08
const has_more: u16 = 0x20
const has_two_scales: u16 = 0x40
const has_matrix: u16 = 0x80
const scales_offset: u16 = 0x800

data Part { id: GlyphId, placement: Transform }
data Node { at: Point, is_on_curve: Bool }

// Returns the outline in the font's units, with the baseline at 0 and y running down.
pub fn outline(source: Font, id: GlyphId) -> List<Curve> fails BadFont {
  var curves = List<Curve>()
  var parts: List<Part> = [Part { id, placement: Transform.scaling(1.0, -1.0) }]
  for next in 0..max_count {
    part = parts.get(next) else return curves
    record = source.glyph_record(part.id)
    if record.is_empty() { continue }

    contour_count = i16_at(record, 0)
    var input = cursor.new(from(record, header_size))
    _ = {
      if contour_count < 0 {
        add_parts(edit parts, edit input, part.placement)
      } else {
        add_contours(edit curves, edit input, contour_count, part.placement)
      }
    } catch cursor.Error(_) {
      fail BadFont.damaged
    }

    if curves.size > max_count or parts.size > max_count { break }
  }

  fail BadFont.damaged
}

fn add_parts(edit parts: List<Part>, edit input: cursor.Cursor, outer: Transform) {
  loop {
    flags = input.be16()
    id = input.be16()
    if (flags & has_offset) == 0 { fail BadFont.anchored }

    x = read_offset(edit input, flags)
    offset = point(x, read_offset(edit input, flags))
    var inner = read_scale(edit input, flags)
    inner.origin = if (flags & scales_offset) != 0 { inner.apply_to_step(offset) } else { offset }
    parts.push(Part { id, placement: outer.after(inner) })
    if (flags & has_more) == 0 { return }
  }
}

fn read_offset(edit input: cursor.Cursor, flags: u16) -> F64 {
  if (flags & wide_offset) != 0 { F64(i16.wrap(input.be16())) } else { F64(i8.wrap(input.u8())) }
}

fn read_scale(edit input: cursor.Cursor, flags: u16) -> Transform {
  if (flags & (has_scale | has_two_scales | has_matrix)) == 0 { return Transform {} }

  first = read_fraction(edit input)
  if (flags & has_scale) != 0 { return Transform.scaling(first, first) }

  second = read_fraction(edit input)
  if (flags & has_two_scales) != 0 { return Transform.scaling(first, second) }

  third = read_fraction(edit input)
  Transform { right: point(first, second), down: point(third, read_fraction(edit input)) }
}

fn read_fraction(edit input: cursor.Cursor) -> F64 { F64(i16.wrap(input.be16())) / 16_384.0 }

fn add_contours(
  edit curves: List<Curve>,
  edit input: cursor.Cursor,
  count: Int,
  placement: Transform,
) {
  var ends = List<Int>()
  for _ in 0..count { ends.push(Int(input.be16()) + 1) }
  point_count = ends.last() else return
  _ = input.bytes(input.be16())  // These are hints for screens.

  var flags = List<u8>()
  while flags.size < point_count {
    flag = input.u8()
    flags.grow_by(if (flag & repeats) != 0 { Int(input.u8()) + 1 } else { 1 }, flag)
  }

  if flags.size > point_count { fail BadFont.damaged }

  var nodes = List<Node>(), x = 0.0, y = 0.0
  var steps_across = List<(u8, F64)>()
  for flag in flags { steps_across.push((flag, read_step(edit input, flag))) }
  for (flag, step) in steps_across {
    x += step
    y += read_step(edit input, flag >> 1)
    nodes.push(Node { at: placement.apply(point(x, y)), is_on_curve: (flag & on_curve) != 0 })
  }

  var start = 0
  for end in ends {
    add_contour(edit curves, nodes.slice(start, end) else fail BadFont.damaged)
    start = end
  }
}

// For a short step, the `same` flag is its sign.
fn read_step(edit input: cursor.Cursor, flag: u8) -> F64 {
  match ((flag & short_x) != 0, (flag & same_x) != 0) {
    (true, true) => F64(input.u8())
    (true, false) => -F64(input.u8())
    (false, true) => 0.0
    (false, false) => F64(i16.wrap(input.be16()))
  }
}

// Halfway between two control points there's a point on the curve, which the font leaves out.
fn add_contour(edit curves: List<Curve>, nodes: [Node]) {
  if are_on_one_line(nodes) { return }  // It has no ink, and is only an anchor or a stray.

  for i, node in nodes {
    before = nodes[if i == 0 { nodes.size - 1 } else { i - 1 }]
    after = nodes[if i == nodes.size - 1 { 0 } else { i + 1 }]
    if not node.is_on_curve {
      start = if before.is_on_curve { before.at } else { before.at.mix(node.at, 0.5) }
      end = if after.is_on_curve { after.at } else { node.at.mix(after.at, 0.5) }
      curves.push(Curve.quadratic(start, node.at, end))
    } else if after.is_on_curve {
      curves.push(Curve.line(node.at, after.at))
    }
  }
}

// A font's points are whole units, so a cross product this small comes from rounding in a part.
const flat = 1e-6

fn are_on_one_line(nodes: [Node]) -> Bool {
  first = nodes.first() else return true
  other = nodes.first_where(node => node.at != first.at) else return true
  nodes.all(node => (other.at - first.at).cross(node.at - first.at).abs() < flat)
}
