// Reads how an SVG's root asks to be shown: which part of the drawing, and whether that's
// stretched.
import ./geometry { Bounds, Transform, point }
import ./style { Style }
import ./svg_path
import ./xml_tags { Tag }

pub data BadView { message: Text }

// The units that the root's width and height may have, and how many of each make an inch.
const units: List<(Text, F64)> = [
  ("", 96.0),
  ("px", 96.0),
  ("pt", 72.0),
  ("pc", 6.0),
  ("mm", 25.4),
  ("cm", 2.54),
  ("in", 1.0),
]

pub fn box_of(root: Tag) -> Bounds? {
  box = try root.attribute("viewBox")
  if svg_path.parse_numbers(box) is [x, y, width, height] and width > 0.0 and height > 0.0 {
    return Bounds { low: point(x, y), high: point(x + width, y + height) }
  }

  fail BadView { message: "the viewBox isn't a rectangle" }
}

// How a viewer makes the drawing taller or shorter. It's none if the drawing keeps its proportions.
pub fn stretch_of(root: Tag) -> Transform? {
  view = try box_of(root)
  own = style.of_tag(root)
  if not (try own.get("preserveAspectRatio")).words().has("none") { return none }

  (width, height) = (inches_of(root, own, "width"), inches_of(root, own, "height"))
  factor = (try height) / (try width) * view.width() / view.height()

  // Converting units can leave a hair's difference between proportions that are the same.
  if factor.is_near(1.0, 1e-12) { none } else { Transform.scaling(1.0, factor) }
}

// It's none if the size is left to the viewer. A Style passes over a blank attribute, which is
// refused here.
fn inches_of(root: Tag, own: Style, name: Str) -> F64? {
  text = (try (own.get(name) else root.attribute(name))).lower_ascii()
  if text == "auto" or number_before(text, "%") is not none { return none }

  for (unit, per_inch) in units {
    if number_before(text, unit) is some(number) and number > 0.0 { return number / per_inch }
  }

  fail BadView {
    message: "to stretch the page, {name} has to be over 0, in px, pt, pc, mm, cm or in",
  }
}

fn number_before(text: Str, unit: Str) -> F64? {
  number = try (try text.strip_suffix(unit)).to_float()
  if number.is_finite() { number } else { none }
}
