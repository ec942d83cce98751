// Finds the properties that an SVG element or a style sheet sets, however they're written.
import html/css_syntax
import ./xml_tags { Tag }

pub data BadStyle { message: Text }

// A name from CSS is in lower case.
pub data Style { values: Map<Text, Text> }

data Declaration { name: Text, value: Text, is_important: Bool }

// Some editors write these where they have no value, and viewers pass over them.
const blanks: List<Text> = ["", "null", "undefined"]

const sheet_punctuation = ascii_set("\{};")

// The style attribute comes before an attribute of the property's own name.
pub fn of_tag(tag: Tag) -> Style {
  var found = Style { values: Map() }
  for (name, value) in tag.attributes {
    found.set(name, (xml_tags.expand(value) else copy value).trim())
  }

  css = plain_css(tag.attribute("style") else "")
  var declarations = List<Declaration>()
  for part in css_syntax.split_outside(css, ";") {
    declarations.push(declaration(part) else continue)
  }

  declarations.sort_by(one => one.is_important)
  for one in declarations { found.set(one.name, one.value) }
  found
}

// Returns a style for each declaration, whichever elements it's meant for.
pub fn of_sheet(sheet: Str) -> List<Style> {
  css = plain_css(sheet)
  if css.lower_ascii().contains("@import") { fail BadStyle { message: "@import isn't supported" } }

  var styles = List<Style>()
  for part in css.split_in(sheet_punctuation) {
    one = declaration(part) else continue
    var found = Style { values: Map() }
    found.set(one.name, one.value)
    styles.push(found)
  }

  styles
}

// It's none if the element leaves the property to its parent.
pub fn Style.get(self, name: Str) -> Str? {
  value = try @values.get(name)
  if value.equals_no_case_ascii("inherit") { none } else { value }
}

pub fn Style.keyword(self, name: Str) -> Text? { (try @get(name)).lower_ascii() }

fn Style.set(edit self, name: Str, value: Str) {
  if not blanks.has(value.lower_ascii()) { @values[name] = value }
}

fn declaration(css: Str) -> Declaration? {
  (name, rest) = css.cut(':')
  if name.has('\\') {
    fail BadStyle { message: "an escape in a name isn't supported" }
  }

  whole = try rest
  (value, mark) = whole.cut_last('!')
  is_important = (mark else "").trim().equals_no_case_ascii("important")
  Declaration {
    name: name.trim().lower_ascii().trim_prefix("-webkit-"),
    value: (if is_important { value } else { whole }).trim(),
    is_important,
  }
}

// An entity that the file defines could stand for any number of properties.
fn plain_css(source: Str) -> Text {
  css = xml_tags.expand(source)
    else fail BadStyle { message: "an entity in a style isn't supported" }
  css_syntax.strip_comments(css)
}
