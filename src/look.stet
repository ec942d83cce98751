// Works out from an SVG element's style whether it's filled, and where. Each value is either
// understood or refused, since to take it for the usual one could put ink outside the silhouette.
import colors
import html/css_syntax
import ./geometry { Transform }
import ./raster { FillRule }
import ./style { BadStyle, Style }
import ./svg_path

// What an element passes on to those inside it.
pub data Look {
  transform: Transform = Transform {},
  rule: FillRule = :nonzero,
  is_filled: Bool = true,
  is_fill_clear: Bool = false,
  is_visible: Bool = true,
  is_drawn: Bool = true,
}

pub const hidden = Look { is_drawn: false }

// These cut a shape, move it, or show it only to some viewers.
const unsupported: List<Text> = [
  "clip-path", "mask", "mask-image", "transform-origin", "transform-box", "translate", "rotate",
  "scale", "offset-path", "all", "systemLanguage", "requiredExtensions",
]

pub fn Look.shows_fill(self) -> Bool {
  @is_drawn and @is_visible and @is_filled and not @is_fill_clear
}

// The look of an element that's inside this one. `paints` has the ids of the file's gradients and
// patterns.
pub fn Look.styled(self, own: Style, paints: Set<Text>) -> Look {
  if is_left_out(own) { return hidden }

  for name in unsupported {
    if own.keyword(name) is some(value) and value != "none" {
      fail BadStyle { message: "{name} isn't supported, so apply it to the shape itself" }
    }
  }

  // As no color is allowed to be clear, `currentColor` is always a fill.
  if own.get("color") is some(color) and is_seen(color) != true { fail unknown("color") }

  var look = self
  if own.get("transform") is some(text) and text != "none" {
    look.transform = @transform.after(svg_path.parse_transform(text))
  }

  if own.get("fill") is some(paint) { look.is_filled = is_fill(paint, paints) }
  if is_clear(own, "fill-opacity") is some(answer) { look.is_fill_clear = answer }
  if own.keyword("visibility") is some(word) {
    look.is_visible = match word {
      "visible" => true
      "hidden" | "collapse" => false
      else => fail unknown("visibility")
    }
  }

  if own.keyword("fill-rule") is some(word) {
    look.rule = match word {
      "nonzero" => :nonzero
      "evenodd" => :even_odd
      else => fail unknown("fill-rule")
    }
  }

  look
}

// Whether the style leaves a shape just as it would be with none.
pub fn is_plain(own: Style, paints: Set<Text>) -> Bool {
  (Look {}.styled(own, paints) == Look {}) catch _ { false }
}

pub fn is_left_out(own: Style) -> Bool {
  display = own.keyword("display") else "inline"
  if not display.bytes.all(c => c is 'a'..='z' | '-' | ' ') { fail unknown("display") }
  display == "none" or is_clear(own, "opacity") == true
}

fn is_clear(own: Style, name: Str) -> Bool? {
  opacity = (try own.get(name)).trim_suffix("%").to_float() else fail unknown(name)
  opacity <= 0.0
}

// What follows the first word is a fallback, or the same color for a printer.
fn is_fill(paint: Str, paints: Set<Text>) -> Bool {
  [first, ..] = css_syntax.split_at_spaces(paint) else fail unknown("fill")
  if first.equals_no_case_ascii("none") { return false }
  if first.cut('(') is (kind, some(link)) and kind.equals_no_case_ascii("url") {
    if link.trim_chars(link_marks).strip_prefix("#") is some(id) and paints.has(id) { return true }
  }

  is_seen(first) else fail unknown("fill")
}

const link_marks = ascii_set(" '\")")

// It's none if that isn't a color.
fn is_seen(color: Str) -> Bool? {
  color.equals_no_case_ascii("currentcolor") or (try colors.parse(color)).alpha() > 0
}

fn unknown(name: Str) -> BadStyle { BadStyle { message: "this kind of {name} isn't supported" } }
