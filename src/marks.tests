// Shows each space as one, and a / wherever a line may break.
fn places(typed: Str) -> Text {
  var shown = ""
  for i, symbol in parse(typed.char_list()) {
    if i > 0 and symbol.place.is_spaced { shown.push(' ') }
    if i > 0 and symbol.place.rule.can_break { shown.push('/') }
    shown.push_char(symbol.character)
  }

  shown
}

test "a line may break after a hyphen or a dash that's between letters or digits" {
  dash = each("-", "\u{2010}", "–", "—")
  (left, right) = each(("MOBY", "DICK"), ("Catch", "22"), ("1914", "18"), ("V\u{301}", "Ж"))
  expect places("{left}{dash}{right}") == "{left}{dash}/{right}"
}

test "any other hyphen offers no break" {
  typed = each("-A", "A-", "A--B", "A.-B", "A-(B)", "A\u{2011}B", "A−B", "A-\u{301}", ".\u{301}-B")
  expect places(typed) == typed
}

test "a space parts a hyphen from its letter" {
  expect places("A -B") == "A /-B"
  expect places("A \u{301}-B") == "A /\u{301}-B"
  expect places("A-\u{a0}B") == "A- B"
}
