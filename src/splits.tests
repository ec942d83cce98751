import ./font
import ./tiny_font
import ./title

// Shows a / at each split.
fn shown(typed: Str, least: Least) -> Text {
  file = tiny_font.triangles()
  letters = title.set(typed, font.parse(file)).letters
  splits = find(letters, least)
  var text = ""
  for i, letter in letters {
    if letter.place.is_spaced { text.push(' ') }
    if splits.has(i) { text.push('/') }
    text.push_char(letter.character)
  }

  text
}

test "a run splits anywhere that leaves enough letters on both sides" {
  expect shown("AVA", 1) == "A/V/A"
  expect shown("AAAAAAA AAAAA AAAAAA", 3) == "AAA/A/AAA AAAAA AAA/AAA"
  expect shown("AAAA", Int.max_value()) == "AAAA"
}

test "a run ends at anything that isn't alphabetic" {
  expect shown(`AAA-AAAA7AAA\-A\|AAA_AAA`, 2) == "AAA-AA/AA7AAA-A|AAA AAA"
  expect shown("7777", 1) == "7777"
}

test "an accent stays with its letter, and isn't counted" {
  expect shown("V\u{301}V\u{301}\u{301}VV\u{301}", 2) == "V\u{301}V\u{301}\u{301}/VV\u{301}"
  expect shown("V\u{301}VV\u{301}", 2) == "V\u{301}VV\u{301}"
}

test "a word with a mark inside it isn't split, even past a hyphen" {
  mark = each("^", "\u{ad}", "|")
  expect shown("AA{mark}AA-AA VV", 1) == "AAAA-AA V/V"
  expect shown("{mark}AA{mark} {mark}VV_{mark}AA{mark}", 1) == "A/A V/V A/A"
}
