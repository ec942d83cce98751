// Lays a title out in a room: tries each way to bend the dividers, and keeps the best.
import parallel
import ./band { Band }
import ./breaks { Choice }
import ./dividers { Bend, Dividers }
import ./fitting
import ./geometry { Bounds }
import ./room { Room, Run }
import ./title { Title, Word }

// None is quite straight, so that the lines always echo the silhouette.
const bend_amounts = [0.25, 0.55, 0.9]

// The gap between lines, in proportion to the height of a typical line.
const line_gap = 0.07

// A line's share of the room stays within this factor of its share of the title. Otherwise the
// least distorted place for a word could be a sliver that's too small to read.
const size_range = 3.0

// The words `first_word..end_word`, whose bounds in the title are mapped onto the band.
pub data Line { first_word: Size, end_word: Size, bounds: Bounds, band: Band }

// `worst` is the distortion of the worst letter.
pub data Layout { lines: List<Line>, worst: F64 }

pub data Search { best: Layout?, bands_tried: Int, bands_crossed: Int }

pub fn search(text: Title, space: Room, slices: Size) -> Search {
  require not text.words.is_empty(), slices > 0

  if space.area() <= 0.0 {
    return Search { best: none, bands_tried: 0, bands_crossed: 0 }
  }

  bends = bend_amounts.flat_map(top => bend_amounts.map(bottom => Bend { top, bottom }))
  trials = parallel.map(bends, bend => search_bend(text, space, bend, slices))
  Search {
    best: least_distorted(trials.filter_map(trial => trial.best)),
    bands_tried: trials.sum(trial => trial.bands_tried),
    bands_crossed: trials.sum(trial => trial.bands_crossed),
  }
}

fn least_distorted(layouts: [Layout]) -> Layout? {
  claim (result is none) == layouts.is_empty()
  claim if result is some(best) {
    (any layout in layouts { identical(layout, best) })
      and every layout in layouts { not (layout.worst < best.worst) }
  }

  if layouts.is_empty() { return none }
  var best = 0
  for i, layout in layouts {
    if layout.worst < layouts[best].worst { best = i }
  }

  layouts[best]
}

fn search_bend(text: Title, space: Room, bend: Bend, slices: Size) -> Search {
  spans = word_spans(text.words)
  whole = spans[0][text.words.size - 1]
  bands = fit_bands(space, Dividers(space, bend, slices), slices, half_gap(whole, space))
  plan = breaks.choose(text.words.size, slices, (choice, limit) => {
    :fitted(band) = bands[choice.upper][choice.lower - choice.upper - 1] else return F64.infinity()
    line = spans[choice.first_word][choice.end_word - choice.first_word - 1]
    if not is_fair_share(choice, slices, line.width() / whole.width()) { return F64.infinity() }

    var worst = 0.0
    for letter in text.letters_in(choice.first_word, choice.end_word) {
      worst = max(worst, band.distortion(line, letter.bounds))
      if worst > limit { break }
    }

    worst
  })

  Search {
    best: plan.map(found => Layout {
      lines: found.choices.map(choice => {
        Choice { first_word, end_word, upper, lower } = choice
        :fitted(band) = bands[upper][lower - upper - 1] else panic("a plan only uses fitted bands")
        Line { first_word, end_word, bounds: spans[first_word][end_word - first_word - 1], band }
      }),
      worst: found.worst,
    }),
    bands_tried: bands.sum(row => row.count(fit => fit is not :no_room)),
    bands_crossed: bands.sum(row => row.count(fit => fit is :guides_cross)),
  }
}

// Item j of row i has the bounds of the words from i to i + j.
fn word_spans(words: [Word]) -> List<List<Bounds>> {
  List.filled_by(words.size, first => {
    var bounds = Bounds.empty(), row = List<Bounds>()
    for word in words[first..] {
      bounds = bounds.join(word.bounds)
      row.push(bounds)
    }

    row
  })
}

// Item j of row i is for the slices from i to i + j.
fn fit_bands(space: Room, cuts: Dividers, slices: Size, inset: F64) -> List<List<fitting.Fit>> {
  parallel.filled_by(slices, upper => List.filled_by(slices - upper, extra => {
    fitting.fit(space, x => {
      run = cuts.between(upper, upper + extra + 1, x)
      Run { top: run.top + inset, bottom: run.bottom - inset }
    })
  }))
}

// A typical line is as tall as the whole title would be, in one line with the room's area.
fn half_gap(whole: Bounds, space: Room) -> F64 {
  line_gap * (space.area() * whole.height() / whole.width()).sqrt() / 2.0
}

fn is_fair_share(choice: Choice, slices: Size, share_of_title: F64) -> Bool {
  share_of_room = F64(choice.lower - choice.upper) / F64(slices)
  share_of_title / size_range <= share_of_room <= share_of_title * size_range
}
