// The whole job, from a title and a silhouette to the title mask.
import ./band_tables { Scope }
import ./bending { BentLetter }
import ./inking
import ./layout { Layout, Totals, most_lines }
import ./mask { Mask }
import ./no_fit { NoFit }
import ./room { Room }
import ./searching { Search }
import ./splits { Least, Splits }
import ./title { Title }

// Words aren't split while a layout with no more distortion than this can be had without.
const bearable = 5.0

// How finely to search: the grid's cells along the silhouette, and the slices that lines share.
pub data Effort { cells: Size = 512, slices: Size = most_lines }

// A title in one piece is one line, which takes all the slices.
fn Effort.slices_for(self, text: Title) -> Size {
  if text.pieces.size == 1 { 1 } else { @slices }
}

// `text` is the title in the pieces that the layout was chosen from.
pub data Poured {
  text: Title,
  ink: Mask,
  layout: Layout,
  letters: List<BentLetter>,
  bands_tried: Int,
  bands_crossed: Int,
}

// The margin is in pixels.
pub fn pour(
  text: Title,
  silhouette: Mask,
  margin: F64,
  effort: Effort = Effort {},
  split: Least? = none,
) -> Poured {
  proved require text.has_each_letter() and text.has_each_break(Splits())

  // Every letter of the title is in the mask once, on its piece's line, and inside the silhouette.
  claim if succeeds {
    result.letters.map(letter => letter.character) == text.letters.map(letter => letter.character)
      and result.layout.has_each_piece(result.text.pieces.size)
      and (every i, letter in result.letters {
        letter.is_with_its_piece(i, result.text, result.layout)
      })
      and result.layout.reads_downward()
      and inking.shows(result.ink, result.letters)
      and inking.is_inside(result.ink, silhouette)
  }

  // Lines break at every forced break, and otherwise only where the title or a split allows.
  claim if succeeds {
    identical(result.text.letters, text.letters)
      and (keeps_break_rules(result.layout, result.text, Splits())
        or (split is some(least)
          and keeps_break_rules(result.layout, result.text, splits.find(text.letters, least))))
  }

  // No line steps too far left, and none is a speck.
  spec room = Room.inside(silhouette, margin, effort.cells)
  claim if succeeds {
    result.layout.never_steps_far_left() and result.layout.has_no_speck(Totals {
      room_area: room.area(),
      title_length: result.text.bounds().width(),
    })
  }

  // What's drawn is the search's winner, and no letter is more distorted than its score.
  spec kept = best_attempt(text, split, room, effort)
  spec winner = kept.search.best
  claim (fails NoFit) == (winner is none)
  claim if succeeds {
    identical(some(result.layout), winner)
      and identical(result.letters, bending.bend(kept.text, result.layout, room.to_pixels))
      and every letter in result.letters { letter.distortion <= result.layout.worst }
  }

  space = Room.inside(silhouette, margin, effort.cells)
  Attempt { text: divided, search } = best_attempt(text, split, space, effort)
  best = search.best else fail no_fit.after_search(text, search)
  proof follows_break_rules(best, divided, Splits())
  if split is some(least) {
    proof follows_break_rules(best, divided, splits.find(text.letters, least))
  }

  letters = bending.bend(divided, best, space.to_pixels)
  Poured {
    text: divided,
    ink: inking.draw(letters, silhouette),
    layout: best,
    letters,
    bands_tried: search.bands_tried,
    bands_crossed: search.bands_crossed,
  }
}

// Allowing splits only changes what's poured if that was badly distorted, and then for the better.
pub proof fn splitting_does_no_harm(
  text: Title,
  silhouette: Mask,
  margin: F64,
  effort: Effort,
  least: Least,
) {
  require text.has_each_letter() and text.has_each_break(Splits())
  claim if pour(text, silhouette, margin, effort) returns plain {
    if plain.layout.worst <= 5.0 {
      pour(text, silhouette, margin, effort, least) returns split and identical(split, plain)
    } else if pour(text, silhouette, margin, effort, least) returns split {
      identical(split, plain) or split.layout.worst < plain.layout.worst
    }
  }
}

spec fn keeps_break_rules(chosen: Layout, text: Title, extra: Splits) -> Bool {
  every line in chosen.lines {
    line.first_piece < line.end_piece <= text.pieces.size
      and title.is_line(
        text.letters,
        extra,
        text.pieces[line.first_piece].first,
        text.pieces[line.end_piece - 1].end,
      )
  }
}

proof fn follows_break_rules(chosen: Layout, text: Title, extra: Splits) {
  require text.has_each_letter() and chosen.has_each_piece(text.pieces.size)
  require chosen.breaks_as_allowed(text)
  claim if text.has_each_break(extra) { keeps_break_rules(chosen, text, extra) }

  if text.has_each_break(extra) {
    prove every line in chosen.lines {
      title.is_line(
        text.letters,
        extra,
        text.pieces[line.first_piece].first,
        text.pieces[line.end_piece - 1].end,
      )
    } by {
      title.offers_each_line(text, extra, line.first_piece, line.end_piece)
    }
  }
}

data Attempt { text: Title, search: Search }

fn Attempt.new(take text: Title, space: Room, scope: Scope, effort: Effort) -> Attempt {
  slices = if no_fit.is_hopeless(text) { 1 } else { effort.slices_for(text) }
  search = searching.search(text, space, slices, scope)
  Attempt { text, search }
}

fn Attempt.worst(self) -> F64 { @search.best?.worst else F64.infinity() }

// A part of the room is only used if no layout of the whole keeps the rules.
fn widest_attempt(text: Title, space: Room, effort: Effort) -> Attempt {
  spec first = Attempt(text, space, :whole, effort)
  spec second = Attempt(text, space, :part, effort)
  claim identical(
    result,
    if first.search.best is none and second.search.best is not none { second } else { first },
  )

  everywhere = Attempt(text, space, :whole, effort)
  if everywhere.search.best is not none { return everywhere }

  somewhere = Attempt(text, space, :part, effort)
  if somewhere.search.best is not none { somewhere } else { everywhere }
}

// Splitting words is a last resort, and has to lessen the distortion.
fn best_attempt(text: Title, split: Least?, space: Room, effort: Effort) -> Attempt {
  spec first = widest_attempt(text, space, effort)
  claim if split is some(least) and not (first.worst() <= 5.0) {
    (identical(result, first)
        or (identical(result, widest_attempt(text.with_splits(least), space, effort))
          and result.worst() < first.worst()))
      and not (widest_attempt(text.with_splits(least), space, effort).worst() < result.worst())
  } else {
    identical(result, first)
  }

  unsplit = widest_attempt(text, space, effort)
  least = split else return unsplit
  if unsplit.worst() <= bearable { return unsplit }

  finer = widest_attempt(text.with_splits(least), space, effort)
  if finer.worst() < unsplit.worst() { finer } else { unsplit }
}
