import ./helpers { sample_font }

fn sample(text: Str) -> Title { set(text, font.parse(sample_font)) }

test "letters advance by their widths, and any run of spaces is one space" {
  lefts = sample(" II \t\n I ").letters.map(letter => letter.bounds.low.x - 713.0)
  expect lefts == [188.0, 188.0 + 762.0, 188.0 + 762.0 + 762.0 + 713.0]
}

test "words break at spaces, but not at a no-break space" {
  words = sample("Dr.\u{a0}No  re\u{ad}turns").words
  expect words.map(word => "{word.text} {word.first} {word.end}") == ["Dr. No 0 5", "returns 5 12"]
}

test "a word's bounds hold its highest and lowest letters" {
  word = sample("aIj").words[0]
  expect word.bounds.low.y <= -1493.0 and word.bounds.high.y > 400.0
}

test "an accent that was typed separately joins its letter" {
  expect sample("e\u{301}").letters.map(letter => letter.character) == ['é']
}

test "a title that can't be set in full is refused" {
  expect sample(" \n") fails BadTitle.empty
  expect sample("AΩ") fails BadTitle.missing('Ω')
  expect sample("Aא") fails BadTitle.needs_shaping('א')
}

test "Lepcha is refused, since its vowel sign I is typed after its letter and drawn before it" {
  expect sample("\u{1c00}\u{1c27}") fails BadTitle.needs_shaping(_)
}

test "a pair is kerned, but not across a space" {
  expect sample("AV").letters[1].bounds.low.x == 1585.0 - 139.0 + 10.0
  expect sample("A V").letters[1].bounds.low.x == 1585.0 + 713.0 + 10.0
}
