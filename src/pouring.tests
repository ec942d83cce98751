import random
import ./geometry { Bounds, Point, Transform, point }
import ./helpers {
  contour, distance_to, odd_silhouette, silhouette_of, slanted_silhouette, title_of,
}
import ./inking { Vanished }
import ./layout { Line }
import ./page
import ./png { Dpi }
import ./report
import ./strokes
import ./svg
import ./title { Letter, Tracking }

type Seed = u16

table Sample | text: Str {
  short      | "I"
  mixed      | "A jolly, Big WHALE"
  marks      | `— « Été » \_ ...`
}

test "in any silhouette, every letter is drawn in order, inside it, and clear of other lines" (
  seed: Seed,
  sample: Sample,
) {
  silhouette = odd_silhouette(seed)
  effort = Effort { cells: 64, slices: 5 }
  poured = pour(title_of(sample.text), silhouette, 0.0, effort) catch _ { return }

  expect poured.letters.map(letter => letter.character)
    == sample.text.replace(" ", "").replace("\\", "").char_list()
  for i, pixel in poured.ink.pixels { expect pixel == 0 or silhouette.pixels[i] == 255 }

  for above in poured.layout.lines[..poured.layout.lines.size - 1] {
    for below in poured.layout.lines.filter(line => line.first_piece >= above.end_piece) {
      for step in 0..=50 {
        p = above.band.lower.at(F64(step) / 50.0)
        next = below.band.upper
        if next.left <= p.x <= next.right { expect p.y < next.height_at(p.x) }
      }
    }
  }
}

fn extent(letters: [BentLetter]) -> Bounds {
  var bounds = Bounds.empty()
  for letter in letters {
    for bent in letter.edges { bounds = bounds.including(bent.edge.start) }
  }

  bounds
}

fn middle(letter: BentLetter) -> Point { extent([letter]).low.mix(extent([letter]).high, 0.5) }

// This goes by where the ink is, and not by the bands.
fn expect_reading_order(poured: Poured) {
  for i in 1..poured.letters.size {
    (before, after) = (poured.letters[i - 1], poured.letters[i])
    if after.line == before.line {
      expect middle(after).x > middle(before).x
      continue
    }

    expect after.line == before.line + 1
    above = extent(poured.letters.filter(letter => letter.line == before.line))
    below = extent(poured.letters.filter(letter => letter.line == after.line))
    expect below.high.y > above.low.y
    if (below.low.x + below.high.x) / 2.0 < above.low.x {
      expect below.low.y + below.high.y > above.low.y + above.high.y
    }
  }
}

const ordered_titles = ["A jolly, Big WHALE", "ONE TWO SIX TEN", "I AM"]

fn pour_oddly(seed: Seed) -> Poured {
  text = title_of(ordered_titles[Int(seed) % ordered_titles.size])
  pour(text, odd_silhouette(seed), 0.0, Effort { cells: 64, slices: 8 })
}

test "in any silhouette, letters run to the right, and no line is above or left of the last" (
  seed: Seed,
) {
  expect_reading_order(pour_oddly(seed) catch _ { return })
}

test "lines stay in order where steep dividers would lift one over the last" {
  expect_reading_order(pour_oddly(each<Seed>(130, 307, 907, 2140, 2226, 2776, 2872)))
}

test "two words aren't swapped to sit side by side in an island" {
  islands = "<circle cx='82' cy='94' r='19'/><circle cx='73' cy='14' r='14'/>"
    + "<circle cx='76' cy='24' r='3'/><polygon points='75 43 75 47 99 33'/>"
  effort = Effort { cells: 128, slices: 48 }
  expect_reading_order(pour(title_of("A jolly, Big WHALE"), silhouette_of(islands), 0.7, effort))
}

test "odd silhouettes still take a title" {
  text = title_of("A Big WHALE")
  var refused = 0
  for seed in 0..40 {
    _ = pour(text, odd_silhouette(u16(seed)), 0.0, Effort { cells: 64, slices: 5 }) catch _ {
      refused += 1
    }
  }

  expect refused == 0
}

const alphabet = "ABCDEFGHIJKLMNOPQRSTUVWXYZabcdefghijklmnopqrstuvwxyz0123456789"

// In the sample font's units. It draws every stroke and join of those letters thicker than this.
const hairline = 100.0

test "in any silhouette, each letter has a stroke, no thinner than bending could make it" (
  seed: Seed,
) {
  var rng = random.new(seed), word = ""
  for _ in 0..8 { word.push_char(Char(alphabet[rng.below(alphabet.size)])) }
  text = title_of(word)
  best = layout.search(text, Room.inside(odd_silhouette(seed), 0.0, 64), 1).best else return
  line = best.lines[0]
  zoom = 10.0
  for i, letter in bending.bend(text, best, Transform.scaling(zoom, zoom)) {
    // No stretch in a letter is less than any other, such as its height's, over its distortion.
    box = text.letters[i].bounds
    top = line.band.place(line.bounds, box.low)
    bottom = line.band.place(line.bounds, point(box.low.x, box.high.y))
    least_stretch = zoom * (bottom - top).length() / box.height() / letter.distortion

    stroke = strokes.thinnest(letter.edges) else panic("{letter.character} has no stroke")
    expect stroke.width >= hairline * least_stretch
  }
}

fn expect_smooth_outlines(seed: Seed) {
  var rng = random.new(seed)
  text = title_of(["S—T", "W", `\_o\_`, "Quiz & 8"][rng.below(4)])
  best = layout.search(text, Room.inside(odd_silhouette(seed), 0.0, 128), 1).best else return
  line = best.lines[0]
  zoom = 0.3 * F64(1000.0).pow(rng.float())
  for i, letter in bending.bend(text, best, Transform.scaling(zoom, zoom)) {
    // Between them, the edges stand for the whole of each curve.
    expect letter.edges.filter(bent => bent.from == 0.0).map(bent => bent.curve)
      == text.letters[i].outline
    for k, bent in letter.edges {
      expect letter.edges[(k + 1) % letter.edges.size].from
        == if bent.to == 1.0 { 0.0 } else { bent.to }
      for step in 0..=10 {
        drawn = bent.curve.at(bent.from + (bent.to - bent.from) * F64(step) / 10.0)
        expect distance_to(bent.edge, line.band.place(line.bounds, drawn) * zoom) <= 0.05
      }
    }
  }
}

test "in any silhouette and at any size, edges are within a twentieth of a pixel of the outline" (
  seed: Seed,
) {
  expect_smooth_outlines(seed)
}

test "an edge doesn't cut off a sudden turn near its end" { expect_smooth_outlines(13_854) }

// Few letters, and half of the time a plain box, so that layouts often tie.
fn any_job(seed: Seed) -> (Text, Mask, Least) {
  var rng = random.new(seed), typed = "H"
  for _ in 0..3 + rng.below(12) {
    if rng.below(4) == 0 { typed.push(" ^^-_|"[rng.below(6)]) }
    typed.push("HHHW"[rng.below(4)])
  }

  box = silhouette_of("<rect width='{15 + rng.below(85)}' height='100'/>")
  (typed, if rng.below(2) == 0 { box } else { odd_silhouette(seed) }, 1 + rng.below(3))
}

const coarse = Effort { cells: 64, slices: 8 }

fn with_forced_breaks(typed: Str, poured: Poured) -> Text {
  var forced = "", i = 0
  for c in typed.chars {
    if c is 'H' | 'W' | '-' {
      if i > 0 and poured.letters[i].line != poured.letters[i - 1].line { forced.push('|') }
      i += 1
    }

    forced.push_char(c)
  }

  forced
}

test "adding a | at each of a winner's breaks, with no splitting, gives the same mask" (
  seed: Seed,
) {
  (typed, silhouette, least) = any_job(seed)
  first = pour(title_of(typed), silhouette, 0.0, coarse, least) catch _ { return }
  again = pour(title_of(with_forced_breaks(typed, first)), silhouette, 0.0, coarse)
  expect again.ink.pixels == first.ink.pixels
}

// The winner of one search, which takes a part only if the whole has no layout.
fn winner_of(text: Title, silhouette: Mask) -> Layout? {
  space = Room.inside(silhouette, 0.0, coarse.cells)
  layout.search(text, space, coarse.slices, :whole).best
    else layout.search(text, space, coarse.slices, :part).best
}

fn expect_split_as_last_resort(typed: Str, silhouette: Mask, least: Least) {
  text = title_of(typed)
  finer = winner_of(text.with_splits(least), silhouette)
  split = pour(text, silhouette, 0.0, coarse, least) catch e {
    if e is NoFit(_) { expect finer is none and winner_of(text, silhouette) is none }
    return
  }

  plain = pour(text, silhouette, 0.0, coarse) catch e {
    if e is NoFit(_) { expect split.layout.worst == finer?.worst }
    return
  }

  if plain.layout.worst > 5.0 and finer is some(best) and best.worst < plain.layout.worst {
    expect split.layout.worst == best.worst
  } else {
    expect split.ink.pixels == plain.ink.pixels
    expect report.describe(split, 100) == report.describe(plain, 100)
  }
}

test "splitting changes nothing, unless there's no layout or it improves on a distortion of over 5" (
  seed: Seed,
) {
  (typed, silhouette, least) = any_job(seed)
  expect_split_as_last_resort(typed, silhouette, least)
}

test "splitting is a last resort where only the splits could fill the whole silhouette" {
  (typed, silhouette, least) = any_job(8207)
  expect_split_as_last_resort(typed, silhouette, least)
}

// Half of them are tight enough to pull some letters back.
fn any_tracking(edit rng: random.Rng) -> Tracking {
  if rng.below(2) == 0 { rng.below(1501) - 500 } else { rng.below(250) - 500 }
}

test "however it's tracked, each line's letters run to the right, and its ink spans its band" (
  seed: Seed,
) {
  var rng = random.new(seed), typed = "H"
  for _ in 0..2 + rng.below(6) {
    if rng.below(2) == 0 { typed.push(" ^_"[rng.below(3)]) }
    typed.push("HWTIij."[rng.below(7)])
  }

  text = title_of(typed, any_tracking(edit rng))
  poured = pour(text, odd_silhouette(seed), 0.0, coarse, 1) catch _ { return }
  for line in poured.layout.lines {
    inks = poured.text.letters_in(line.first_piece, line.end_piece)
      .map(letter => geometry.bounds_of(letter.outline))
    for i in 1..inks.size {
      expect inks[i].low.x + inks[i].high.x > inks[i - 1].low.x + inks[i - 1].high.x
    }

    expect inks.map(ink => ink.low.x).min() == line.bounds.low.x
    expect inks.map(ink => ink.high.x).max() == line.bounds.high.x
  }
}

test "adding a | at each of a tracked winner's breaks gives the same mask" (seed: Seed) {
  var rng = random.new(seed)
  (typed, silhouette, least) = any_job(seed)
  tracking = any_tracking(edit rng)
  first = pour(title_of(typed, tracking), silhouette, 0.0, coarse, least) catch _ { return }
  again = pour(title_of(with_forced_breaks(typed, first), tracking), silhouette, 0.0, coarse)
  expect again.ink.pixels == first.ink.pixels
}

// With the command's default options.
fn pour_as_usual(typed: Str, figures: Str, dpi: Dpi = 300) -> Poured {
  silhouette = page.draw(svg.parse("<svg viewBox='0 0 100 100'>{figures}</svg>"), 150.0, dpi)
  pour(title_of(typed), silhouette, page.pixels_per_mm(dpi))
}

fn line_inks(poured: Poured) -> List<Bounds> {
  poured.letters.chunks_by(letter => letter.line).map(letters => extent(letters))
}

const banner = "<rect y='44' width='100' height='12' transform='rotate(-40 50 50)'/>"
const wings = "<ellipse cx='25' cy='50' rx='23' ry='45'/><ellipse cx='75' cy='50' rx='23' ry='45'/>"

test "words don't run backward along a banner, or hop back to the left wing" {
  (typed, figures) =
    each(("MAN BITES DOG", banner), ("THE CURIOUS CASE OF THE MISSING PEAR", wings))
  inks = line_inks(pour_as_usual(typed, figures))
  for i in 1..inks.size {
    expect inks[i].high.x > inks[i - 1].low.x + inks[i].width() / 2.0
  }
}

// Where the box around a line's ink is bent to, as points around its border.
fn border_of(line: Line) -> List<Point> {
  (low, high) = (line.bounds.low, line.bounds.high)
  top = List.filled_by(201, step => low.mix(point(high.x, low.y), F64(step) / 200.0))
  bottom = List.filled_by(201, step => high.mix(point(low.x, high.y), F64(step) / 200.0))
  (top + bottom).map(p => line.band.place(line.bounds, p))
}

fn reach_of(line: Line) -> Bounds {
  var bounds = Bounds.empty()
  for p in border_of(line) { bounds = bounds.including(p) }
  bounds
}

fn expect_no_long_step_left(poured: Poured) {
  reaches = poured.layout.lines.map(line => reach_of(line))
  for i in 1..reaches.size {
    (before, after) = (reaches[i - 1], reaches[i])
    if after.low.x < before.low.x - 1e-6 and after.high.x < before.high.x - 1e-6 {
      expect after.high.x - before.low.x > min(before.width(), after.width()) * 2.0 / 3.0 - 1e-6
    }
  }
}

const awkward_titles = ["MAN BITES DOG", "I | CLAUDIUS", "DUNE", "A|jolly, Big|WHALE"]

fn awkward_job(seed: Seed) -> (Title, Mask) {
  var rng = random.new(seed)
  text = title_of(awkward_titles[rng.below(awkward_titles.size)])
  match rng.below(4) {
    0 => (text, odd_silhouette(seed))
    1 => {
      (top, bottom, waist) = (10 + rng.below(40), 10 + rng.below(40), 20 + rng.below(60))
      corners = "{50 + bottom} 100 {50 - bottom} 100 47 {waist} {50 - top} 0"
      (text, silhouette_of("<polygon points='{corners} {50 + top} 0 53 {waist}'/>"))
    }
    else => (text, slanted_silhouette(seed))
  }
}

test "in any silhouette, a line that's further left is mostly under the one before it" (
  seed: Seed,
) {
  (text, silhouette) = awkward_job(seed)
  expect_no_long_step_left(pour(text, silhouette, 0.0, coarse) catch _ { return })
}

const hourglass = "<path d='M20 0H80L53 50L80 100H20L47 50Z'/>"

// The hourglass has about 6,900 mm² inside its margin, and most of that is due to CLAUDIUS.
test "a long word isn't squeezed into a corner to leave half of an hourglass to an I" {
  ink = line_inks(pour_as_usual("I | CLAUDIUS", hourglass))[1]
  expect ink.width() * ink.height() > 300.0 * page.pixels_per_mm(300).powi(2)
}

fn length_of(letters: [Letter]) -> F64 {
  geometry.bounds_of(letters.flat_map(letter => letter.outline)).width()
}

// This measures each band by a polygon, which cuts its curves a little short.
fn expect_no_speck(poured: Poured, space: Room) {
  for line in poured.layout.lines {
    area = contour(border_of(line)).sum(edge => edge.start.cross(edge.end)) / 2.0
    letters = poured.text.letters_in(line.first_piece, line.end_piece)
    due = space.area() * length_of(letters) / length_of(poured.text.letters)
    expect area >= 0.999 * due / 20.0
  }
}

// A speck needs thin slices.
const fine = Effort { cells: 64, slices: 24 }

test "in any silhouette, each line has a twentieth of its due" (seed: Seed) {
  (text, silhouette) = awkward_job(seed)
  poured = pour(text, silhouette, 0.0, fine) catch _ { return }
  expect_no_speck(poured, Room.inside(silhouette, 0.0, fine.cells))
}

test "a band is a speck by its real area, though its rungs suggest more" {
  (text, silhouette) = awkward_job(each<Seed>(3489, 59_890, 63_568))
  poured = pour(text, silhouette, 0.0, coarse)
  expect_no_speck(poured, Room.inside(silhouette, 0.0, coarse.cells))
}

const feather = "<ellipse cx='50' cy='50' rx='60' ry='12' transform='rotate(-55 50 50)'/>"

test "DUNE is at least 30 mm wide in an hourglass, a banner and a feather" {
  dpi = each<Dpi>(72, 96, 150, 300, 600, 1200)
  poured = pour_as_usual("DUNE", each(hourglass, banner, feather), dpi)
  expect extent(poured.letters).width() >= 30.0 * page.pixels_per_mm(dpi)
}

// Whether the room holds an upright square, somewhere, with this share of its area. A band runs
// from the middle of one column to that of another, so a single cell is no room at all.
fn has_square(space: Room, share: F64) -> Bool {
  side = (share * space.area()).sqrt().ceil().to_int_clamped(2)
  for left in 0..=space.columns.size - side {
    for top in 0..coarse.cells {
      is_inside = space.columns[left..left + side].all(runs => {
        runs.any(run => run.top <= F64(top) and F64(top + side) <= run.bottom)
      })

      if is_inside { return true }
    }
  }

  false
}

test "a title is never refused by a silhouette that has a twelfth of its room in one square" (
  seed: Seed,
) {
  (text, silhouette) = awkward_job(seed)
  if has_square(Room.inside(silhouette, 0.0, coarse.cells), 1.0 / 12.0) {
    _ = pour(text, silhouette, 0.0, coarse) catch Vanished { .. } {}
  }
}

test "a part of the silhouette is only used if the whole has no layout" (seed: Seed) {
  (text, silhouette) = awkward_job(seed)
  effort = Effort { cells: 64, slices: 1 + Int(seed) % 8 }
  whole = layout.search(text, Room.inside(silhouette, 0.0, 64), effort.slices).best else return
  poured = pour(text, silhouette, 0.0, effort) catch Vanished { .. } { return }
  expect poured.layout.lines.map(line => border_of(line))
    == whole.lines.map(line => border_of(line))
}

// A bar that rises so steeply that few titles have a layout of the whole of it.
fn steep_bar(seed: Seed) -> Mask {
  var rng = random.new(seed)
  turn = "rotate(-{35 + rng.below(30)} 50 50)"
  silhouette_of("<rect y='44' width='100' height='{10 + rng.below(8)}' transform='{turn}'/>")
}

test "in a steep bar, a title keeps the rules, and a | at each of its breaks gives the same mask" (
  seed: Seed,
) {
  (typed, _, least) = any_job(seed)
  silhouette = steep_bar(seed)
  first = pour(title_of(typed), silhouette, 0.0, coarse, least) catch _ { return }
  expect_no_long_step_left(first)
  expect_no_speck(first, Room.inside(silhouette, 0.0, coarse.cells))

  again = pour(title_of(with_forced_breaks(typed, first)), silhouette, 0.0, coarse)
  expect again.ink.pixels == first.ink.pixels
}

test "splitting is a last resort in a steep bar too" (seed: Seed) {
  (typed, _, least) = any_job(seed)
  expect_split_as_last_resort(typed, steep_bar(seed), least)
}

// A steep strip with upright ends. Often a title has no layout of the whole of it unless it's
// split.
fn steep_strip(seed: Seed) -> Mask {
  var rng = random.new(seed)
  (width, depth) = (70 + rng.below(20), 19 + rng.below(10))
  silhouette_of("<path d='M0 0L{width} {100 - depth}V100L0 {depth}Z'/>")
}

fn any_word(seed: Seed) -> Text {
  var rng = random.new(seed)
  List.filled_by(3 + rng.below(8), _ => ["H", "W"][rng.below(2)]).join("")
}

test "in a steep strip, splitting is a last resort, and a | at each break gives the same mask" (
  seed: Seed,
) {
  (typed, silhouette, least) = (any_word(seed), steep_strip(seed), 1 + Int(seed) % 2)
  expect_split_as_last_resort(typed, silhouette, least)

  first = pour(title_of(typed), silhouette, 0.0, coarse, least) catch _ { return }
  again = pour(title_of(with_forced_breaks(typed, first)), silhouette, 0.0, coarse)
  expect again.ink.pixels == first.ink.pixels
}
