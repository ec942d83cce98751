import random
import unicode
import ./geometry { Bounds, Point, Transform, point }
import ./helpers {
  any_box, any_hourglass, banner, contour, distance_to, feather, hourglass, odd_silhouette,
  silhouette_of, slanted_silhouette, steep_bar, steep_strip, title_of, wings,
}
import ./inking { Vanished }
import ./layout { Line }
import ./marks
import ./page
import ./png { Dpi }
import ./report
import ./strokes
import ./svg
import ./title { Letter, Tracking }

type Seed = u16

// Random jobs are searched coarsely, to be quick.
const coarse = Effort { cells: 64, slices: 8 }
const few_slices = Effort { ..coarse, slices: 5 }
const one_line = Effort { ..coarse, slices: 1 }
const thin_slices = Effort { ..coarse, slices: 24 }

// All that `pour` is given.
data Job {
  typed: Text,
  silhouette: Mask,
  tracking: Tracking = 0,
  split: Least? = none,
  margin: F64 = 0.0,
  effort: Effort = coarse,
}

fn Job.title(self) -> Title { title_of(@typed, @tracking) }
fn Job.room(self) -> Room { Room.inside(@silhouette, @margin, @effort.cells) }
fn Job.pour(self) -> Poured { pour(@title(), @silhouette, @margin, @effort, @split) }

// The winner of one search, with none of `pour`'s choices between searches.
fn Job.winner(self, scope: Scope = :whole) -> Layout? {
  text = if @split is some(least) { @title().with_splits(least) } else { @title() }
  searching.search(text, @room(), @effort.slices, scope).best
}

// With the command's default options.
fn usual_job(typed: Str, figures: Str, dpi: Dpi = 300) -> Job {
  silhouette = page.draw(svg.parse("<svg viewBox='0 0 100 100'>{figures}</svg>"), 150.0, dpi)
  Job { typed, silhouette, margin: page.pixels_per_mm(dpi), effort: Effort {} }
}

fn odd_job(typed: Str, seed: Seed, effort: Effort = coarse) -> Job {
  Job { typed, silhouette: odd_silhouette(seed), effort }
}

// Few letters, and half of the time a plain box, so that layouts often tie.
fn any_job(seed: Seed) -> Job {
  var rng = random.new(seed), typed = "H"
  for _ in 0..3 + rng.below(12) {
    if rng.below(4) == 0 { typed.push(" ^^-_|"[rng.below(6)]) }
    typed.push("HHHW"[rng.below(4)])
  }

  box = any_box(edit rng)
  silhouette = if rng.below(2) == 0 { box } else { odd_silhouette(seed) }
  Job { typed, silhouette, split: 1 + rng.below(3) }
}

fn steep_bar_job(seed: Seed) -> Job { Job { ..any_job(seed), silhouette: steep_bar(seed) } }

// One word, which may be split.
fn steep_strip_job(seed: Seed) -> Job {
  var rng = random.new(seed)
  typed = List.filled_by(3 + rng.below(8), _ => ["H", "W"][rng.below(2)]).join("")
  Job { typed, silhouette: steep_strip(seed), split: 1 + Int(seed) % 2 }
}

const awkward_titles = ["MAN BITES DOG", "I | CLAUDIUS", "DUNE", "A|jolly, Big|WHALE"]

// The layouts of these tend to step left, or to have a speck.
fn awkward_job(seed: Seed, effort: Effort = coarse) -> Job {
  var rng = random.new(seed)
  typed = awkward_titles[rng.below(awkward_titles.size)]
  silhouette = match rng.below(4) {
    0 => odd_silhouette(seed)
    1 => any_hourglass(edit rng)
    else => slanted_silhouette(seed)
  }

  Job { typed, silhouette, effort }
}

// Half of them are tight enough to pull some letters back.
fn any_tracking(edit rng: random.Rng) -> Tracking {
  if rng.below(2) == 0 { rng.below(1501) - 500 } else { rng.below(250) - 500 }
}

// Reading order

table SampleTitle | text: Str {
  short           | "I"
  mixed           | "A jolly, Big WHALE"
  marks           | `— « Été » \_ ...`
}

test "in any silhouette, every letter is drawn in order, inside it, and clear of other lines" (
  seed: Seed,
  sample: SampleTitle,
) {
  job = odd_job(sample.text, seed, few_slices)
  poured = job.pour() catch _ { return }

  expect poured.letters.map(letter => letter.character)
    == sample.text.replace(" ", "").replace("\\", "").char_list()
  for i, pixel in poured.ink.pixels { expect pixel == 0 or job.silhouette.pixels[i] == 255 }

  for above in poured.layout.lines[..poured.layout.lines.size - 1] {
    for below in poured.layout.lines.filter(line => line.first_piece >= above.end_piece) {
      for step in 0..=50 {
        p = above.band.lower.at(F64(step) / 50.0)
        next = below.band.upper
        if next.left <= p.x <= next.right { expect p.y < next.height_at(p.x) }
      }
    }
  }
}

fn extent(letters: [BentLetter]) -> Bounds {
  var bounds = Bounds.empty()
  for letter in letters {
    for bent in letter.edges { bounds = bounds.including(bent.edge.start) }
  }

  bounds
}

fn center_of_extent(letter: BentLetter) -> Point {
  bounds = extent([letter])
  bounds.low.mix(bounds.high, 0.5)
}

// This goes by where the ink is, and not by the bands.
fn expect_reading_order(poured: Poured) {
  for i in 1..poured.letters.size {
    (before, after) = (poured.letters[i - 1], poured.letters[i])
    if after.line == before.line {
      expect center_of_extent(after).x > center_of_extent(before).x
      continue
    }

    expect after.line == before.line + 1
    above = extent(poured.letters.filter(letter => letter.line == before.line))
    below = extent(poured.letters.filter(letter => letter.line == after.line))
    expect below.high.y > above.low.y
    if (below.low.x + below.high.x) / 2.0 < above.low.x {
      expect below.low.y + below.high.y > above.low.y + above.high.y
    }
  }
}

const ordered_titles = ["A jolly, Big WHALE", "ONE TWO SIX TEN", "I AM"]

fn pour_oddly(seed: Seed) -> Poured {
  odd_job(ordered_titles[Int(seed) % ordered_titles.size], seed).pour()
}

test "in any silhouette, letters run to the right, and no line is above or left of the last" (
  seed: Seed,
) {
  expect_reading_order(pour_oddly(seed) catch _ { return })
}

test "lines stay in order where steep dividers would lift one over the last" {
  expect_reading_order(pour_oddly(each<Seed>(130, 307, 907, 2140, 2226, 2776, 2872)))
}

test "two words aren't swapped to sit side by side in an island" {
  islands = "<circle cx='82' cy='94' r='19'/><circle cx='73' cy='14' r='14'/>"
    + "<circle cx='76' cy='24' r='3'/><polygon points='75 43 75 47 99 33'/>"
  effort = Effort { cells: 128, slices: 48 }
  job = Job { typed: "A jolly, Big WHALE", silhouette: silhouette_of(islands), margin: 0.7, effort }
  expect_reading_order(job.pour())
}

test "however it's tracked, each line's letters run to the right, and its ink spans its band" (
  seed: Seed,
) {
  var rng = random.new(seed), typed = "H"
  for _ in 0..2 + rng.below(6) {
    if rng.below(2) == 0 { typed.push(" ^_"[rng.below(3)]) }
    typed.push("HWTIij."[rng.below(7)])
  }

  job = Job { ..odd_job(typed, seed), tracking: any_tracking(edit rng), split: 1 }
  poured = job.pour() catch _ { return }
  for line in poured.layout.lines {
    inks = poured.text.letters_in(line.first_piece, line.end_piece)
      .map(letter => geometry.bounds_of(letter.outline))
    for i in 1..inks.size {
      expect inks[i].low.x + inks[i].high.x > inks[i - 1].low.x + inks[i - 1].high.x
    }

    expect inks.map(ink => ink.low.x).min() == line.bounds.low.x
    expect inks.map(ink => ink.high.x).max() == line.bounds.high.x
  }
}

fn line_inks(poured: Poured) -> List<Bounds> {
  poured.letters.chunks_by(letter => letter.line).map(letters => extent(letters))
}

test "words don't run backward along a banner, or hop back to the left wing" {
  (typed, figures) =
    each(("MAN BITES DOG", banner), ("THE CURIOUS CASE OF THE MISSING PEAR", wings))
  inks = line_inks(usual_job(typed, figures).pour())
  for i in 1..inks.size {
    expect inks[i].high.x > inks[i - 1].low.x + inks[i].width() / 2.0
  }
}

// Outlines and strokes

const alphabet = "ABCDEFGHIJKLMNOPQRSTUVWXYZabcdefghijklmnopqrstuvwxyz0123456789"

// In the sample font's units. It draws every stroke and join of those letters thicker than this.
const hairline = 100.0

test "in any silhouette, each letter has a stroke, no thinner than bending could make it" (
  seed: Seed,
) {
  var rng = random.new(seed), word = ""
  for _ in 0..8 { word.push_char(Char(alphabet[rng.below(alphabet.size)])) }
  job = odd_job(word, seed, one_line)
  text = job.title()
  best = job.winner() else return
  line = best.lines[0]
  zoom = 10.0
  for i, letter in bending.bend(text, best, Transform.scaling(zoom, zoom)) {
    // No stretch in a letter is less than any other, such as its height's, over its distortion.
    box = text.letters[i].bounds
    top = line.band.place(line.bounds, box.low)
    bottom = line.band.place(line.bounds, point(box.low.x, box.high.y))
    least_stretch = zoom * (bottom - top).length() / box.height() / letter.distortion

    stroke = strokes.thinnest(letter.edges) else panic("{letter.character} has no stroke")
    expect stroke.width >= hairline * least_stretch
  }
}

fn expect_smooth_outlines(seed: Seed) {
  var rng = random.new(seed)
  typed = ["S—T", "W", `\_o\_`, "Quiz & 8"][rng.below(4)]
  job = odd_job(typed, seed, Effort { ..one_line, cells: 128 })
  text = job.title()
  best = job.winner() else return
  line = best.lines[0]
  zoom = 0.3 * F64(1000.0).pow(rng.float())
  for i, letter in bending.bend(text, best, Transform.scaling(zoom, zoom)) {
    // Between them, the edges stand for the whole of each curve.
    expect letter.edges.filter(bent => bent.from == 0.0).map(bent => bent.curve)
      == text.letters[i].outline
    for k, bent in letter.edges {
      expect letter.edges[(k + 1) % letter.edges.size].from
        == if bent.to == 1.0 { 0.0 } else { bent.to }
      for step in 0..=10 {
        drawn = bent.curve.at(bent.from + (bent.to - bent.from) * F64(step) / 10.0)
        expect distance_to(bent.edge, line.band.place(line.bounds, drawn) * zoom) <= 0.05
      }
    }
  }
}

test "in any silhouette and at any size, edges are within a twentieth of a pixel of the outline" (
  seed: Seed,
) {
  expect_smooth_outlines(seed)
}

test "an edge doesn't cut off a sudden turn near its end" { expect_smooth_outlines(13_854) }

// Steps to the left, and specks

// Where the box around a line's ink is bent to, as points around its border.
fn border_of(line: Line) -> List<Point> {
  (low, high) = (line.bounds.low, line.bounds.high)
  top = List.filled_by(201, step => low.mix(point(high.x, low.y), F64(step) / 200.0))
  bottom = List.filled_by(201, step => high.mix(point(low.x, high.y), F64(step) / 200.0))
  (top + bottom).map(p => line.band.place(line.bounds, p))
}

fn reach_of(line: Line) -> Bounds {
  var bounds = Bounds.empty()
  for p in border_of(line) { bounds = bounds.including(p) }
  bounds
}

fn expect_no_long_step_left(poured: Poured) {
  reaches = poured.layout.lines.map(line => reach_of(line))
  for i in 1..reaches.size {
    (before, after) = (reaches[i - 1], reaches[i])
    if after.low.x < before.low.x - 1e-6 and after.high.x < before.high.x - 1e-6 {
      expect after.high.x - before.low.x > min(before.width(), after.width()) * 2.0 / 3.0 - 1e-6
    }
  }
}

test "in any silhouette, a line that's further left is mostly under the one before it" (
  seed: Seed,
) {
  expect_no_long_step_left(awkward_job(seed).pour() catch _ { return })
}

// The hourglass has about 6,900 mm² inside its margin, and most of that is due to CLAUDIUS.
test "a long word isn't squeezed into a corner to leave half of an hourglass to an I" {
  ink = line_inks(usual_job("I | CLAUDIUS", hourglass).pour())[1]
  expect ink.width() * ink.height() > 300.0 * page.pixels_per_mm(300).powi(2)
}

fn length_of(letters: [Letter]) -> F64 {
  geometry.bounds_of(letters.flat_map(letter => letter.outline)).width()
}

// This measures each band by a polygon, which cuts its curves a little short.
fn expect_no_speck(poured: Poured, space: Room) {
  for line in poured.layout.lines {
    area = contour(border_of(line)).sum(edge => edge.start.cross(edge.end)) / 2.0
    letters = poured.text.letters_in(line.first_piece, line.end_piece)
    due = space.area() * length_of(letters) / length_of(poured.text.letters)
    expect area >= 0.999 * due / 20.0
  }
}

test "in any silhouette, each line has a twentieth of its due" (seed: Seed) {
  job = awkward_job(seed, thin_slices)  // A speck needs thin slices.
  expect_no_speck(job.pour() catch _ { return }, job.room())
}

test "a band is a speck by its real area, though its rungs suggest more" {
  job = awkward_job(each<Seed>(3489, 59_890, 63_568))
  expect_no_speck(job.pour(), job.room())
}

// Finding a place, in the whole silhouette or a part

test "odd silhouettes still take a title" {
  var refused = 0
  for seed in 0..40 {
    _ = odd_job("A Big WHALE", u16(seed), few_slices).pour() catch _ { refused += 1 }
  }

  expect refused == 0
}

test "DUNE is at least 30 mm wide in an hourglass, a banner and a feather" {
  dpi = each<Dpi>(72, 96, 150, 300, 600, 1200)
  poured = usual_job("DUNE", each(hourglass, banner, feather), dpi).pour()
  expect extent(poured.letters).width() >= 30.0 * page.pixels_per_mm(dpi)
}

// Whether the room holds an upright square, somewhere, with this share of its area. A band runs
// from the middle of one column to that of another, so a single cell is no room at all.
fn has_square(space: Room, share: F64) -> Bool {
  side = (share * space.area()).sqrt().ceil().to_int_clamped(2)
  for left in 0..=space.columns.size - side {
    for top in 0..coarse.cells {
      is_inside = space.columns[left..left + side].all(runs => {
        runs.any(run => run.top <= F64(top) and F64(top + side) <= run.bottom)
      })

      if is_inside { return true }
    }
  }

  false
}

test "a title is never refused by a silhouette that has a twelfth of its room in one square" (
  seed: Seed,
) {
  job = awkward_job(seed)
  if has_square(job.room(), 1.0 / 12.0) {
    _ = job.pour() catch Vanished { .. } {}
  }
}

test "a part of the silhouette is only used if the whole has no layout" (seed: Seed) {
  job = awkward_job(seed, Effort { ..coarse, slices: 1 + Int(seed) % 8 })
  whole = job.winner(:whole) else return
  poured = job.pour() catch Vanished { .. } { return }
  expect poured.layout.lines.map(line => border_of(line))
    == whole.lines.map(line => border_of(line))
}

// Forcing a winner's breaks

// Adds a | just before the first letter of each later line, or before the backslash that escapes
// it.
fn with_forced_breaks(typed: Str, poured: Poured) -> Text {
  characters = unicode.nfc(typed).char_list()
  var forced = "", done = 0
  for i, c in characters {
    is_escaped = letters_typed(characters[..i]) is none
    if not is_escaped and letters_typed(characters[..i + 1]) != done {
      if done > 0 and poured.letters[done].line != poured.letters[done - 1].line {
        forced.push('|')
      }

      done += 1
    }

    forced.push_char(c)
  }

  forced
}

// It's none halfway through an escape.
fn letters_typed(characters: [Char]) -> Int? {
  marks.parse(characters).size catch _ { none }
}

// `first` is what the job poured.
fn expect_same_mask_when_forced(job: Job, first: Poured) {
  again = Job { ..job, typed: with_forced_breaks(job.typed, first), split: none }.pour()
  expect again.ink.pixels == first.ink.pixels
}

test "adding a | at each of a winner's breaks, with no splitting, gives the same mask" (
  seed: Seed,
) {
  job = any_job(seed)
  expect_same_mask_when_forced(job, job.pour() catch _ { return })
}

test "adding a | at each of a tracked winner's breaks gives the same mask" (seed: Seed) {
  var rng = random.new(seed)
  job = Job { ..any_job(seed), tracking: any_tracking(edit rng) }
  expect_same_mask_when_forced(job, job.pour() catch _ { return })
}

test "adding a | at each break gives the same mask, whatever the title's letters and marks" {
  job = Job {
    typed: "Re\u{301}" + `^my \|7\-up_& \\o/`,
    silhouette: silhouette_of("<rect width='40' height='100'/>"),
  }

  poured = job.pour()
  expect with_forced_breaks(job.typed, poured) == `Ré^|my |\|7\-up_& |\\o/`
  expect_same_mask_when_forced(job, poured)
}

test "in a steep bar, a title keeps the rules, and a | at each of its breaks gives the same mask" (
  seed: Seed,
) {
  job = steep_bar_job(seed)
  poured = job.pour() catch _ { return }
  expect_no_long_step_left(poured)
  expect_no_speck(poured, job.room())
  expect_same_mask_when_forced(job, poured)
}

// Splitting words

// A search takes a part only if the whole has no layout.
fn widest_winner(job: Job) -> Layout? { job.winner(:whole) else job.winner(:part) }

fn expect_split_as_last_resort(job: Job) {
  unsplit = Job { ..job, split: none }
  finer = widest_winner(job)
  split = job.pour() catch e {
    if e is NoFit(_) { expect finer is none and widest_winner(unsplit) is none }
    return
  }

  plain = unsplit.pour() catch e {
    if e is NoFit(_) { expect split.layout.worst == finer?.worst }
    return
  }

  if plain.layout.worst > 5.0 and finer is some(best) and best.worst < plain.layout.worst {
    expect split.layout.worst == best.worst
  } else {
    expect split.ink.pixels == plain.ink.pixels
    expect report.describe(split, 100) == report.describe(plain, 100)
  }
}

test "splitting changes nothing, unless there's no layout or it improves on a distortion of over 5" (
  seed: Seed,
) {
  expect_split_as_last_resort(any_job(seed))
}

test "splitting is a last resort where only the splits could fill the whole silhouette" {
  expect_split_as_last_resort(any_job(8207))
}

test "splitting is a last resort in a steep bar too" (seed: Seed) {
  expect_split_as_last_resort(steep_bar_job(seed))
}

test "in a steep strip, splitting is a last resort, and a | at each break gives the same mask" (
  seed: Seed,
) {
  job = steep_strip_job(seed)
  expect_split_as_last_resort(job)
  expect_same_mask_when_forced(job, job.pour() catch _ { return })
}
