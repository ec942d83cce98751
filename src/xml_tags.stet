// Finds the tags of an XML file.
import scan

pub type TagKind = opening | closing | empty

// `offset` is where the tag starts in the file.
pub data Tag { name: Str, kind: TagKind, attributes: List<(Str, Str)>, offset: Size }

const name_ends = ascii_set(" \t\r\n=/<>")

pub fn Tag.attribute(self, name: Str) -> Str? {
  for (key, value) in @attributes {
    if key == name { return value.trim() }
  }

  none
}

// Its name without a namespace's prefix.
pub fn Tag.local_name(self) -> Str { @name.cut(':').1 else @name }

// Replaces XML's own entities, such as `&amp;` and `&#10;`. It's none if there's any other.
pub fn expand(text: Str) -> Text? {
  var expanded = "", rest = text
  while rest.cut('&') is (before, some(entity)) {
    (name, after) = entity.cut(';')
    expanded.add(before)
    expanded.push_char(try character_named(name))
    rest = try after
  }

  expanded + rest
}

fn character_named(name: Str) -> Char? {
  match name {
    "quot" => '"'
    "apos" => '\''
    "lt" => '<'
    "gt" => '>'
    "amp" => '&'
    else => {
      number = try name.strip_prefix("#")
      code = if number.strip_prefix("x") is some(hex) {
        hex.parse_digits(16)
      } else {
        number.parse_digits(10)
      }

      Char.of(try u32.of(try code))
    }
  }
}

// Returns the tags in order, and fails unless they nest properly.
pub fn parse(text: Str) -> List<Tag> {
  var input = scan.new(text), tags = List<Tag>(), open = List<Str>()
  loop {
    _ = input.eat_until('<')
    if input.is_at_end() { break }
    if skip_markup(edit input) { continue }

    tag = read_tag(edit input)
    if tag.kind is :opening { open.push(tag.name) }
    if tag.kind is :closing and open.pop() != tag.name {
      fail input.error_at(tag.offset, "</{tag.name}> doesn't close the open element")
    }

    tags.push(tag)
  }

  if open.last() is some(name) { fail input.error("<{name}> is never closed") }
  tags
}

// Skips a comment, a declaration or the like, if one comes next.
fn skip_markup(edit input: scan.Scanner) -> Bool {
  for (start, end) in [("<!--", "-->"), ("<![CDATA[", "]]>"), ("<?", "?>"), ("<!", ">")] {
    if input.eat(start) {
      _ = input.eat_until_text(end)
      input.expect_token(end)
      return true
    }
  }

  false
}

fn read_tag(edit input: scan.Scanner) -> Tag {
  offset = input.offset()
  input.expect_token("<")
  is_closing = input.eat("/")
  name = read_name(edit input)
  var attributes = List<(Str, Str)>()
  loop {
    if input.eat_token(">") {
      return Tag { name, kind: if is_closing { :closing } else { :opening }, attributes, offset }
    }

    if not is_closing and input.eat("/>") { return Tag { name, kind: :empty, attributes, offset } }

    key = read_name(edit input)
    input.expect_token("=")
    quote = if input.eat_token("'") { "'" } else { "\"" }
    if quote != "'" { input.expect_token(quote) }
    attributes.push((key, input.eat_until_text(quote)))
    input.expect_token(quote)
  }
}

fn read_name(edit input: scan.Scanner) -> Str {
  name = input.eat_until_one_of(name_ends)
  if name.is_empty() { fail input.error("expected a name") }
  name
}

test "tags are found among comments and declarations" {
  tags = parse(`<?xml?><!DOCTYPE a><a x = "1>" y='"'><!-- <c> --><b/>text<![CDATA[<d>]]></a >`)
  expect tags.map(tag => "{tag.name} {tag.kind}") == ["a opening", "b empty", "a closing"]
  expect tags[0].attribute("x") == "1>" and tags[0].attribute("y") == "\""
  expect tags[0].attribute("z") is none
}

test "a file that's cut short or badly nested is refused" {
  text = each("<a>", "<a><b></a></b>", "</a>", "<a x=1/>", "<a x='1", "<!-- a", "<>")
  expect parse(text) fails scan.ParseError { .. }
}

test "XML's own entities are expanded, just once" {
  expect expand("&lt;a&#98;&#xe9;&amp;gt;!") == "<abé&gt;!"
  expect expand(each("&st0;", "a & b", "&lt", "&#xd800;")) is none
}
