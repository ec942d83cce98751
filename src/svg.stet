// Reads a silhouette from an SVG file: everything that's filled, in any color.
//
// What would change the silhouette but isn't understood here is refused, since guessing could put
// ink outside it.
import scan
import ./geometry { Bounds, Curve, Point, Transform, point }
import ./look { Look }
import ./raster { FillRule }
import ./style { BadStyle, Style }
import ./svg_path { Arc, Pen }
import ./svg_view { BadView }
import ./xml_tags { Tag }

pub data Shape { outline: List<Curve>, rule: FillRule }

// `page` is the part of the drawing that the mask will show.
pub data Silhouette { shapes: List<Shape>, page: Bounds }

fn Silhouette.stretch(edit self, by: Transform) {
  for edit shape in @shapes {
    shape.outline = shape.outline.map(curve => curve.transformed(by))
  }

  @page = Bounds { low: by.apply(@page.low), high: by.apply(@page.high) }
}

pub data BadSvg { message: Text }

const containers: List<Text> = ["svg", "g", "a"]
const figures: List<Text> = ["path", "polygon", "polyline", "rect", "circle", "ellipse"]
const unsupported: List<Text> = ["svg", "use", "text", "image", "switch", "foreignObject"]

const paint_kinds: List<Text> = ["linearGradient", "radialGradient", "pattern"]

// The properties that give a figure its outline.
const dimensions: List<Text> = ["d", "x", "y", "width", "height", "cx", "cy", "r", "rx", "ry"]

const sheet_advice = "a style sheet isn't supported, so export with inline styles"

// What any element may refer to: the ids of the gradients and patterns, and the names of the
// properties that style sheets set.
data Definitions { paints: Set<Text>, in_sheets: Set<Text> }

pub fn parse(text: Str) -> Silhouette {
  tags = xml_tags.parse(text) catch e { fail at_line(e.line, e.message) }
  [root, ..] = tags else fail BadSvg { message: "it isn't an SVG file" }
  if root.name != "svg" { fail BadSvg { message: "it isn't an SVG file" } }

  if text[..root.offset].contains("<?xml-stylesheet") { fail BadSvg { message: sheet_advice } }

  view = reading(text, root, () => svg_view.box_of(root))
  shapes = filled_shapes(text, tags)
  var drawn = Bounds.empty()
  for shape in shapes { drawn = drawn.join(geometry.bounds_of(shape.outline)) }
  if not drawn.has_area() { fail BadSvg { message: "it has no filled shape" } }

  var silhouette = Silhouette { shapes, page: view else drawn }
  if reading(text, root, () => svg_view.stretch_of(root)) is some(by) { silhouette.stretch(by) }
  silhouette
}

fn filled_shapes(text: Str, tags: [Tag]) -> List<Shape> {
  defined = definitions(text, tags)
  var shapes = List<Shape>(), open = List<Look>()
  for index, tag in tags {
    if tag.kind is :closing {
      _ = open.pop()
      continue
    }

    reading(text, tag, () => {
      inner = enter(open.last() else Look {}, tag, index == 0, defined)
      if inner.shows_fill() {
        outline = outline_of(tag).map(curve => curve.transformed(inner.transform))
        if not outline.is_empty() { shapes.push(Shape { outline, rule: inner.rule }) }
      }

      if tag.kind is :opening { open.push(inner) }
    })
  }

  shapes
}

fn at_line(line: Int, message: Str) -> BadSvg { BadSvg { message: "line {line}: {message}" } }

// Says which tag a failure came from.
fn reading<T>(
  text: Str,
  tag: Tag,
  work: fn() -> T fails BadSvg | BadStyle | BadView | scan.ParseError,
) -> T {
  work() catch e {
    message = match e {
      BadSvg(bad) => bad.message
      BadStyle(bad) => bad.message
      BadView(bad) => bad.message
      scan.ParseError(bad) => bad.message
    }

    fail at_line(scan.position(text, tag.offset).line, "<{tag.name}>: {message}")
  }
}

// Selectors aren't matched, so a style sheet may only set what leaves any shape as it is.
fn definitions(text: Str, tags: [Tag]) -> Definitions {
  var paints = Set<Text>(), in_sheets = Set<Text>()
  for tag in tags {
    if paint_kinds.has(tag.name) and tag.attribute("id") is some(id) { paints.add(id) }
  }

  for index, tag in tags {
    if tag.local_name() != "style" or tag.kind is not :opening { continue }

    reading(text, tag, () => {
      for rule in style.of_sheet(text[tag.offset..tags[index + 1].offset]) {
        if not look.is_plain(rule, paints) or dimensions.any(name => rule.values.has(name)) {
          fail BadSvg { message: sheet_advice }
        }

        in_sheets.extend(rule.values.keys())
      }
    })
  }

  Definitions { paints, in_sheets }
}

fn enter(outer: Look, tag: Tag, is_root: Bool, defined: Definitions) -> Look {
  is_supported =
    is_root or (tag.name != "svg" and (containers.has(tag.name) or figures.has(tag.name)))
  kind = tag.local_name()
  can_draw = containers.has(kind) or figures.has(kind) or unsupported.has(kind)
  if not outer.is_drawn or not can_draw { return look.hidden }

  own = style.of_tag(tag)
  for name, value in own.values {
    if defined.in_sheets.has(name)
        and not look.is_plain(Style { values: Map.of_pairs([(name, value)]) }, defined.paints) {
      fail BadSvg { message: "a style sheet may override its {name}, so export with inline styles" }
    }
  }

  if look.is_left_out(own) { return look.hidden }
  if not is_supported {
    fail BadSvg { message: "this isn't supported, so convert it to a path" }
  }

  inner = outer.styled(own, defined.paints)

  // A viewer would turn or scale the root about the middle of its window.
  if is_root and inner.transform != Transform {} {
    fail BadSvg { message: "its transform isn't supported, so put that on a <g>" }
  }

  inner
}

fn outline_of(tag: Tag) -> List<Curve> {
  own = style.of_tag(tag)
  match tag.name {
    "path" => svg_path.parse_path(own.get("d") else "")
    "polygon" | "polyline" => svg_path.parse_path("M" + (tag.attribute("points") else "0 0"))
    "rect" => {
      size = pair(own, "width", "height")
      radii = radii_of(own)
      corner = point(min(radii.x, size.x / 2.0), min(radii.y, size.y / 2.0))
      rounded_box(pair(own, "x", "y"), size, corner)
    }
    "circle" | "ellipse" => {
      radii = if tag.name == "circle" { pair(own, "r", "r") } else { radii_of(own) }
      rounded_box(pair(own, "cx", "cy") - radii, radii * 2.0, radii)
    }
    else => []
  }
}

// If only one radius is given, it stands for both.
fn radii_of(own: Style) -> Point {
  x = length(own, "rx")
  y = length(own, "ry")
  radii = point(x else y else 0.0, y else x else 0.0)
  if radii.x < 0.0 or radii.y < 0.0 { fail BadSvg { message: "a radius can't be negative" } }
  radii
}

fn pair(own: Style, x: Str, y: Str) -> Point {
  point(length(own, x) else 0.0, length(own, y) else 0.0)
}

fn length(own: Style, name: Str) -> F64? {
  text = try own.get(name)
  if text.trim_suffix("px").to_float() is some(number) and number.is_finite() { return number }
  fail BadSvg { message: "{name} has to be a plain number" }
}

fn rounded_box(low: Point, size: Point, radii: Point) -> List<Curve> {
  if size.x <= 0.0 or size.y <= 0.0 { return [] }

  high = low + size
  corner = Arc { radii }
  var pen = Pen()
  pen.move_to(point(low.x + radii.x, low.y))
  pen.line_to(point(high.x - radii.x, low.y))
  pen.arc_to(point(high.x, low.y + radii.y), corner)
  pen.line_to(point(high.x, high.y - radii.y))
  pen.arc_to(point(high.x - radii.x, high.y), corner)
  pen.line_to(point(low.x + radii.x, high.y))
  pen.arc_to(point(low.x, high.y - radii.y), corner)
  pen.line_to(point(low.x, low.y + radii.y))
  pen.arc_to(point(low.x + radii.x, low.y), corner)
  pen.finish()
}
