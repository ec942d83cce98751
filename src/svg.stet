// Reads a silhouette from an SVG file: everything that's filled, in any color.
//
// What would change the silhouette but isn't understood here is refused, since guessing could put
// ink outside it.
import scan
import ./geometry { Bounds, Curve, Point, Transform, point }
import ./raster { FillRule }
import ./svg_path { Arc, Pen }
import ./xml_tags { Tag }

pub data Shape { outline: List<Curve>, rule: FillRule }

// `page` is the part of the drawing that the mask will show.
pub data Silhouette { shapes: List<Shape>, page: Bounds }

pub data BadSvg { message: Text }

// What an element passes on to those inside it.
data Context {
  transform: Transform = Transform {},
  rule: FillRule = :nonzero,
  is_filled: Bool = true,
  is_fill_clear: Bool = false,
  is_visible: Bool = true,
  is_drawn: Bool = true,
}

fn Context.shows_fill(self) -> Bool {
  @is_drawn and @is_visible and @is_filled and not @is_fill_clear
}

const containers: List<Text> = ["svg", "g", "a"]
const figures: List<Text> = ["path", "polygon", "polyline", "rect", "circle", "ellipse"]
const unsupported: List<Text> = ["svg", "use", "text", "image", "switch", "foreignObject"]

// A style sheet is ignored unless it has one of these words, which may change what's filled.
const shaping_words: List<Text> = [
  "none", "transparent", "opacity", "hidden", "evenodd", "clip-path", "mask", "transform",
]

pub fn parse(text: Str) -> Silhouette {
  tags = xml_tags.parse(text) catch e { fail at_line(e.line, e.message) }
  [root, ..] = tags else fail BadSvg { message: "it isn't an SVG file" }
  if root.name != "svg" { fail BadSvg { message: "it isn't an SVG file" } }

  var shapes = List<Shape>(), open = List<Context>(), view: Bounds? = none
  for index, tag in tags {
    if tag.kind is :closing {
      _ = open.pop()
      continue
    }

    _ = {
      if index == 0 { view = view_of(tag) }
      if tag.name == "style" and tag.kind is :opening {
        check_style_sheet(text[tag.offset..tags[index + 1].offset])
      }

      context = enter(open.last() else Context {}, tag, index == 0)
      if context.shows_fill() {
        outline = outline_of(tag).map(curve => curve.transformed(context.transform))
        if not outline.is_empty() { shapes.push(Shape { outline, rule: context.rule }) }
      }

      if tag.kind is :opening { open.push(context) }
    } catch e {
      message = match e {
        BadSvg(bad) => bad.message
        scan.ParseError(bad) => bad.message
      }

      fail at_line(scan.position(text, tag.offset).line, "<{tag.name}>: {message}")
    }
  }

  var drawn = Bounds.empty()
  for shape in shapes { drawn = drawn.join(geometry.bounds_of(shape.outline)) }
  if not drawn.has_area() { fail BadSvg { message: "it has no filled shape" } }
  Silhouette { shapes, page: view else drawn }
}

fn at_line(line: Int, message: Str) -> BadSvg { BadSvg { message: "line {line}: {message}" } }

fn check_style_sheet(sheet: Str) {
  if shaping_words.any(word => sheet.contains(word)) {
    fail BadSvg { message: "a style sheet isn't supported, so export with inline styles" }
  }
}

fn view_of(root: Tag) -> Bounds? {
  box = try root.attribute("viewBox")
  if svg_path.parse_numbers(box) is [x, y, width, height] and width > 0.0 and height > 0.0 {
    return Bounds { low: point(x, y), high: point(x + width, y + height) }
  }

  fail BadSvg { message: "the viewBox isn't a rectangle" }
}

fn enter(outer: Context, tag: Tag, is_root: Bool) -> Context {
  hidden = Context { is_drawn: false }
  if not outer.is_drawn or property(tag, "display") == "none" { return hidden }
  if property(tag, "opacity") is some(opacity) and is_zero(opacity) { return hidden }
  if not is_root and unsupported.has(tag.name) {
    fail BadSvg { message: "this isn't supported, so convert it to a path" }
  }

  if not containers.has(tag.name) and not figures.has(tag.name) { return hidden }
  for name in ["clip-path", "mask", "transform-origin"] {
    if property(tag, name) is some(value) and value != "none" {
      fail BadSvg { message: "{name} isn't supported, so apply it to the shape itself" }
    }
  }

  var context = outer
  if property(tag, "transform") is some(text) and text != "none" {
    context.transform = outer.transform.after(svg_path.parse_transform(text))
  }

  if property(tag, "fill") is some(fill) {
    context.is_filled = fill != "none" and fill != "transparent"
  }

  if property(tag, "fill-opacity") is some(opacity) { context.is_fill_clear = is_zero(opacity) }
  if property(tag, "visibility") is some(word) { context.is_visible = word == "visible" }
  if property(tag, "fill-rule") is some(rule) {
    context.rule = if rule == "evenodd" { :even_odd } else { :nonzero }
  }

  context
}

fn is_zero(opacity: Str) -> Bool { opacity.trim_suffix("%").to_float() == 0.0 }

// The style attribute comes before an attribute of the property's own name.
fn property(tag: Tag, name: Str) -> Str? {
  var found = tag.attribute(name)
  for setting in (tag.attribute("style") else "").split(';') {
    if setting.cut(':') is (key, some(value)) and key.trim() == name { found = value.trim() }
  }

  if found == "inherit" { none } else { found }
}

fn outline_of(tag: Tag) -> List<Curve> {
  match tag.name {
    "path" => svg_path.parse_path(tag.attribute("d") else "")
    "polygon" | "polyline" => svg_path.parse_path("M" + (tag.attribute("points") else "0 0"))
    "rect" => {
      size = pair(tag, "width", "height")
      radii = radii_of(tag)
      corner = point(min(radii.x, size.x / 2.0), min(radii.y, size.y / 2.0))
      rounded_box(pair(tag, "x", "y"), size, corner)
    }
    "circle" | "ellipse" => {
      radii = if tag.name == "circle" { pair(tag, "r", "r") } else { radii_of(tag) }
      rounded_box(pair(tag, "cx", "cy") - radii, radii * 2.0, radii)
    }
    else => []
  }
}

// If only one radius is given, it stands for both.
fn radii_of(tag: Tag) -> Point {
  x = length(tag, "rx")
  y = length(tag, "ry")
  point(x else y else 0.0, y else x else 0.0)
}

fn pair(tag: Tag, x: Str, y: Str) -> Point {
  point(length(tag, x) else 0.0, length(tag, y) else 0.0)
}

fn length(tag: Tag, name: Str) -> F64? {
  text = try tag.attribute(name)
  if text.trim_suffix("px").to_float() is some(number) and number.is_finite() { return number }
  fail BadSvg { message: "{name} has to be a plain number" }
}

fn rounded_box(low: Point, size: Point, radii: Point) -> List<Curve> {
  if size.x <= 0.0 or size.y <= 0.0 { return [] }

  high = low + size
  corner = Arc { radii }
  var pen = Pen()
  pen.move_to(point(low.x + radii.x, low.y))
  pen.line_to(point(high.x - radii.x, low.y))
  pen.arc_to(point(high.x, low.y + radii.y), corner)
  pen.line_to(point(high.x, high.y - radii.y))
  pen.arc_to(point(high.x - radii.x, high.y), corner)
  pen.line_to(point(low.x + radii.x, high.y))
  pen.arc_to(point(low.x, high.y - radii.y), corner)
  pen.line_to(point(low.x, low.y + radii.y))
  pen.arc_to(point(low.x + radii.x, low.y), corner)
  pen.finish()
}
