import random
import ./helpers { title_of }
import ./tiny_font

fn triangles(text: Str, tracking: Tracking) -> Title {
  file = tiny_font.triangles()
  set(text, font.parse(file), tracking)
}

fn lefts_of(text: Title) -> List<F64> { text.letters.map(letter => letter.bounds.low.x) }

test "letters advance by their widths, and any run of spaces is one space" {
  lefts = title_of(" II \t\n I ").letters.map(letter => letter.bounds.low.x - 713.0)
  expect lefts == [188.0, 188.0 + 762.0, 188.0 + 762.0 + 762.0 + 713.0]
}

test "words break at spaces, but not at a no-break space" {
  text = title_of("Dr.\u{a0}No  re\u{200b}turns")
  expect text.pieces.map(piece => (piece.first, piece.end)) == [(0, 5), (5, 12)]
  expect spell(text.letters) == "Dr. No returns"
}

test "a word's bounds hold its highest and lowest letters" {
  word = title_of("aIj").pieces[0]
  expect word.bounds.low.y <= -1493.0 and word.bounds.high.y > 400.0
}

test "an accent that was typed separately joins its letter" {
  expect title_of("e\u{301}").letters.map(letter => letter.character) == ['é']
}

test "a title that can't be set in full is refused" {
  expect title_of(" \n") fails BadTitle.empty
  expect title_of("AΩ") fails BadTitle.missing('Ω')
  expect title_of("Aא") fails BadTitle.needs_shaping('א')
}

test "Lepcha is refused, since its vowel sign I is typed after its letter and drawn before it" {
  expect title_of("\u{1c00}\u{1c27}") fails BadTitle.needs_shaping(_)
}

// From Unicode 14, the first character of each script that runs from right to left, or that's a
// vowel drawn before its letter. Tibetan's only such character is an astrological sign.
const out_of_order: List<u32> = [
  0x5be, 0x608, 0x700, 0x780, 0x7c0, 0x800, 0x840, 0x93f, 0x9bf, 0xa3f, 0xabf, 0xb47, 0xbc6, 0xd46,
  0xdd9, 0x1031, 0x17be, 0x1a19, 0x1a55, 0x1b3e, 0x1ba6, 0x1c27, 0xa9ba, 0xaa2f, 0xaaeb, 0x10800,
  0x10840, 0x10860, 0x10880, 0x108e0, 0x10900, 0x10920, 0x10980, 0x109a0, 0x10a00, 0x10a60, 0x10a80,
  0x10ac0, 0x10b00, 0x10b40, 0x10b60, 0x10b80, 0x10c00, 0x10c80, 0x10d00, 0x10e80, 0x10f00, 0x10f30,
  0x10f70, 0x10fb0, 0x10fe0, 0x110b1, 0x1112c, 0x111b4, 0x112e1, 0x11347, 0x11436, 0x114b1, 0x115b0,
  0x116ae, 0x11726, 0x1182d, 0x11935, 0x119d2, 0x11cb1, 0x11ef5, 0x1e800, 0x1e900,
]

test "every script that would come out in the wrong order is refused" {
  character = Char.of(each(out_of_order)) else panic("it's a character")
  expect title_of("A{character}") fails BadTitle.needs_shaping(_)
}

test "a pair is kerned, but not across a space" {
  expect title_of("AV").letters[1].bounds.low.x == 1585.0 - 139.0 + 10.0
  expect title_of("A V").letters[1].bounds.low.x == 1585.0 + 713.0 + 10.0
}

fn outlines(text: Str) -> List<List<Curve>> { title_of(text).letters.map(letter => letter.outline) }

test "^ and | take no room and keep the kerning, and _ is one space" {
  expect outlines(each("A^V", "A|V", "A\u{ad}V", "^A^^V_")) == outlines("AV")
  expect outlines(each("A_V", "A | V", "A _^_ V")) == outlines("A V")
}

test "tracking comes on top of the kerning, and isn't rounded" {
  expect lefts_of(title_of("AV", 125))[1] == 1585.0 - 139.0 + 256.0 + 10.0
  expect lefts_of(title_of("AV", -125))[1] == 1585.0 - 139.0 - 256.0 + 10.0
  expect (lefts_of(title_of("AV", 1))[1] - (1585.0 - 139.0 + 2.048 + 10.0)).abs() < 1e-9
}

// The triangles advance by 64 and a space by 30, and a tracking of 250 is 30 more.
test "any kind of space is tracked too, and several count as one" {
  space = each(" ", "\u{a0}", "_", " \t ", " | ", "_^_")
  expect lefts_of(triangles("A{space}V", 250)) == [0.0, 64.0 + 30.0 + 30.0 + 30.0]
}

test "marks and invisible characters add no tracking" {
  mark = each("", "^", "|", "\u{ad}", "\u{200b}", "\u{fe0f}")
  expect lefts_of(triangles("{mark}A{mark}V{mark}", 250)) == [0.0, 94.0]
}

test "hyphens, digits and punctuation are tracked as letters" {
  expect lefts_of(triangles(`A-7\|A`, 250)) == [0.0, 94.0 + 5.0, 188.0, 282.0 + 10.0, 376.0]
}

test "accents stay on their letter, and are tracked with it as one" {
  typed = each("V\u{301}\u{301}A", "V\u{200d}\u{301}\u{301}A")
  (tracking, added) = each<(Tracking, F64)>((250, 30.0), (-500, -60.0))
  plain = lefts_of(triangles(typed, 0))
  expect lefts_of(triangles(typed, tracking)) == [plain[0], plain[1], plain[2], plain[3] + added]
}

fn pulled_back(text: Title) -> List<Bool> { text.letters.map(letter => letter.is_pulled_back) }

// An I advances by 762, which is 372.07 thousandths of the em.
test "a letter is pulled back once its origin reaches that of the one before" {
  typed = each("II", "IW")
  expect pulled_back(title_of(typed, -372)) == [false, false]
  expect pulled_back(title_of(typed, -373)) == [false, true]
}

test "a narrow letter is pulled back once its middle reaches that of the one before" {
  expect pulled_back(title_of("ij", -250)) == [false, false]
  expect pulled_back(title_of("ij", -300)) == [false, true]
}

test "a letter that lands just on the one before is pulled back" {
  file = tiny_font.half_em()
  expect pulled_back(set("AA", font.parse(file), -499)) == [false, false]
  expect pulled_back(set("AA", font.parse(file), -500)) == [false, true]
}

test "a space can pull a letter back, and an accent is neither pulled back nor passed" {
  expect pulled_back(triangles("V\u{301} A", -391)) == [false, false, false]
  expect pulled_back(triangles("V\u{301}A A", -392)) == [false, false, false, true]
}

test "only tightening pulls a letter back" (seed: u16, tracking: Tracking) {
  var rng = random.new(seed)
  expect not pulled_back(triangles(any_typed(edit rng).text(), tracking.abs())).has(true)
}

test "a letter that's pulled back has to start a line, and offers no break of its own" {
  spaced = triangles("AA VV", -500)
  expect can_break_at(spaced, [2]) and not can_break_at(spaced, [])

  word = title_of("HILL", -400)
  expect not can_break_at(word, []) and not can_break_at(word, [2])
  expect can_break_at(word.with_splits(2), [2])
}

test "tracking forces a break at each letter that it pulls back, unless a | already does" {
  expect title_of("I I|I I H H", -400).tracking_breaks() == 3
  expect title_of("I I|I I H H").tracking_breaks() == 0
}

test "marks alone aren't a title" { expect title_of("^ _|") fails BadTitle.empty }

test "a | at either end forces nothing" {
  text = title_of("| A B |")
  expect text.forced_breaks() == 0 and text.can_be_line(0, 2)
}

// A title as it's typed. Each gap comes before the character at its index.
data Typed { gaps: List<Text>, characters: List<Text> }

const accent = "\u{301}"
const some_characters: List<Text> = ["-", "-", `\-`, `\|`, "7", accent, accent]
const some_gaps: List<Text> = [" ", "\u{a0}", "^", "\u{ad}", "|", "_"]

fn any_typed(edit rng: random.Rng) -> Typed {
  var typed = Typed { gaps: [], characters: [] }
  for _ in 0..1 + rng.below(9) {
    character = if rng.below(3) == 0 { some_characters[rng.below(7)] } else { "V" }
    var gap = ""
    while character != accent and rng.below(5) == 0 { gap.add(some_gaps[rng.below(6)]) }
    typed.gaps.push(gap)
    typed.characters.push(character)
  }

  typed
}

fn Typed.text(self) -> Text {
  List.filled_by(@gaps.size, i => @gaps[i] + @characters[i]).join("")
}

fn Typed.gap_has(self, at: Int, any_of: Str) -> Bool {
  any_of.char_list().any(c => @gaps[at].char_list().has(c))
}

fn Typed.starts_word(self, at: Int) -> Bool { at == 0 or @gap_has(at, " \u{a0}_") }

fn Typed.is_after_hyphen(self, at: Int) -> Bool {
  if @characters[at - 1] != "-" or @starts_word(at - 1) or @starts_word(at) { return false }

  var before = at - 2
  while before > 0 and @characters[before] == accent { before -= 1 }
  @characters[before] is "V" | "7" and @characters[at] is "V" | "7"
}

fn Typed.is_in_marked_word(self, at: Int) -> Bool {
  var first = at, end = at + 1
  while not @starts_word(first) { first -= 1 }
  while end < @gaps.size and not @starts_word(end) { end += 1 }
  @gaps[first + 1..end].any(gap => not gap.is_empty())
}

// Counts the letters on each side of a break, as far as the next break or the end of their run.
fn Typed.shorter_side(self, at: Int, breaks: [Int]) -> Int {
  var before = 0, after = 0
  for i in reverse 0..at {
    if @characters[i] == "V" { before += 1 } else if @characters[i] != accent { break }
    if @starts_word(i) or breaks.has(i) { break }
  }

  for i in at..@characters.size {
    if i > at and (@starts_word(i) or breaks.has(i)) { break }
    if @characters[i] == "V" { after += 1 } else if @characters[i] != accent { break }
  }

  min(before, after)
}

// The rules for breaking lines, written from the README and not from the code.
fn Typed.allows(self, breaks: [Int], split: Int?) -> Bool {
  for at in 1..@gaps.size {
    is_allowed = if @gap_has(at, "|") {
      breaks.has(at)
    } else if not breaks.has(at) {
      true
    } else if @gap_has(at, "_") {
      false
    } else if @gap_has(at, " ^\u{ad}") or @is_after_hyphen(at) {
      true
    } else {
      split is some(least)
        and @characters[at] == "V"
        and not @starts_word(at)
        and not @is_in_marked_word(at)
        and @shorter_side(at, breaks) >= least
    }

    if not is_allowed { return false }
  }

  true
}

fn can_break_at(text: Title, breaks: [Int]) -> Bool {
  var first = 0
  for end in breaks + [text.letters.size] {
    last = text.pieces.find_where(piece => piece.end == end) else return false
    if not text.can_be_line(first, last + 1) { return false }
    first = last + 1
  }

  true
}

test "a title can break at just those sets of places that the rules allow" (seed: u16) {
  var rng = random.new(seed)
  for _ in 0..10 {
    typed = any_typed(edit rng)
    count = typed.gaps.size
    whole = triangles(typed.text(), 0)
    least = 1 + rng.below(3)
    split = whole.with_splits(least)
    for bits in 0..1 << (count - 1) {
      breaks = List.filled_by(count - 1, i => i + 1).filter(at => (bits >> (at - 1)) % 2 == 1)
      expect can_break_at(whole, breaks) == typed.allows(breaks, none)
      expect can_break_at(split, breaks) == typed.allows(breaks, least)
    }
  }
}

// How often the tracking has been added before a character, from the README and not from the code.
fn Typed.tracked_before(self, at: Int) -> Int {
  var count = 0
  for i in 1..=at {
    if @characters[i] != accent { count += 1 }
    if @starts_word(i) { count += 1 }
  }

  count
}

test "tracking moves each outline by the letters and spaces before it, and no more" (
  seed: u16,
  tracking: Tracking,
) {
  var rng = random.new(seed)
  typed = any_typed(edit rng)
  (plain, tracked) = (triangles(typed.text(), 0), triangles(typed.text(), tracking))
  expect tracked.letters.map(letter => letter.place) == plain.letters.map(letter => letter.place)
  for i, letter in tracked.letters {
    moved = point(F64(typed.tracked_before(i) * tracking) * 0.12, 0.0)
    for k, curve in plain.letters[i].outline {
      expect (letter.outline[k].at(0.3) - curve.at(0.3) - moved).length() < 1e-9
    }
  }
}

test "two splits can't leave a short piece between them" {
  text = title_of("ABCDEFG").with_splits(3)
  expect can_break_at(text, [3]) and can_break_at(text, [4]) and not can_break_at(text, [3, 4])
}

test "a title has a jumbled piece just when no breaks can keep its letters in order" (seed: u16) {
  var rng = random.new(seed)
  text = triangles(any_typed(edit rng).text(), -rng.below(2) * 500)
  every_break = text.pieces[1..].map(piece => Int(piece.first))
  expect (text.jumbled_piece() is none) == can_break_at(text, every_break)
}
