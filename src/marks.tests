// Shows each space as one, a | where a line must break, and a / where it may.
fn places(typed: Str) -> Text {
  var shown = ""
  for i, symbol in parse(typed.char_list()) {
    if i > 0 and symbol.place.is_spaced { shown.push(' ') }
    if i > 0 and symbol.place.rule.can_break {
      shown.push(if symbol.place.rule is :forced { '|' } else { '/' })
    }

    shown.push_char(symbol.character)
  }

  shown
}

test "a line may break after a hyphen or a dash that's between letters or digits" {
  dash = each("-", "\u{2010}", "–", "—")
  (left, right) = each(("MOBY", "DICK"), ("Catch", "22"), ("1914", "18"), ("V\u{301}", "Ж"))
  expect places("{left}{dash}{right}") == "{left}{dash}/{right}"
}

test "any other hyphen offers no break" {
  typed = each("-A", "A-", "A--B", "A.-B", "A-(B)", "A\u{2011}B", "A−B", "A-\u{301}", ".\u{301}-B")
  expect places(typed) == typed
}

test "a space parts a hyphen from its letter" {
  expect places("A -B") == "A /-B"
  expect places("A \u{301}-B") == "A /\u{301}-B"
  expect places("A-\u{a0}B") == "A- B"
}

test "a line may break at ^ or a soft hyphen, and not at _" {
  expect places("FRAN^KEN\u{ad}STEIN &_SON") == "FRAN/KEN/STEIN /& SON"
}

test "marks and spaces in a row are one place, where _ outranks the rest" {
  expect places(each("A _ B", "A^_B", "A_\u{ad}B", "A__B")) == "A B"
  expect places(each("A ^ B", "A^^ B", "A\u{a0}^B")) == "A /B"
  expect places("A-_B") == "A- B"
  expect places("A_-B") == "A -B"
}

test "a line must break at |, which outranks all else" {
  expect places(each("A|B", "A||B", "A^|^B")) == "A|B"
  expect places(each("A | B", "A_|B", "A|_B", "A| |^B")) == "A |B"
  expect places("A-|B") == "A-|B"
}

test "a mark that takes no room doesn't part a hyphen from its letter" {
  expect places("A^-B") == "A/-/B"
}

test "a backslash draws a mark or itself, or a hyphen that offers no break" {
  expect places(`A\^\|\_\\B\-C`) == `A^|_\B-C`
  expect places(`A\\^B\-^C`) == `A\/B-/C`
  expect places("\\^\u{301}") == "^\u{301}"
}

test "any other backslash is refused" {
  typed = each(`A\B`, `A\`, `A\\\`, `A\ B`, `A\–B`, "A\\\u{ad}B", "A\\\u{200d}^")
  expect places(typed) fails BadMark.backslash
}

test "a mark can't part an accent from its letter" {
  (mark, between, accent) =
    (each("^", "\u{ad}", "|", "_"), each("", "\u{200d}"), each("\u{301}", "\u{20dd}"))
  expect places("V{mark}{between}{accent}") fails BadMark.before_accent
}

test "a mark may come before a space that has an accent" {
  expect places("V^ \u{301}") == "V /\u{301}"
}
