// The whole job, from a title and a silhouette to the title mask.
import ./bending { BentLetter }
import ./inking
import ./layout { Layout }
import ./mask { Mask }
import ./room { Room }
import ./title { Title }

// Each line takes at least one slice.
pub const most_lines = 48

// How finely to search: the grid's cells along the silhouette, and the slices that lines share.
pub data Effort { cells: Size = 512, slices: Size = most_lines }

fn Effort.slices_for(self, text: Title) -> Size {
  if text.pieces.size == 1 { 1 } else { @slices }
}

pub data Poured {
  ink: Mask,
  layout: Layout,
  letters: List<BentLetter>,
  bands_tried: Int,
  bands_crossed: Int,
}

pub data NoFit { bands_tried: Int, bands_crossed: Int }

// The margin is in pixels.
pub fn pour(text: Title, silhouette: Mask, margin: F64, effort: Effort = Effort {}) -> Poured {
  proved require text.has_each_letter()

  // Every letter of the title is in the mask once, on its piece's line, and inside the silhouette.
  claim if succeeds {
    result.letters.map(letter => letter.character) == text.letters.map(letter => letter.character)
      and result.layout.has_each_piece(text.pieces.size)
      and (every i, letter in result.letters { letter.is_with_its_piece(i, text, result.layout) })
      and result.layout.reads_downward()
      and inking.shows(result.ink, result.letters)
      and inking.is_inside(result.ink, silhouette)
  }

  // What's drawn is the search's winner, and no letter is more distorted than its score.
  spec room = Room.inside(silhouette, margin, effort.cells)
  spec winner = layout.search(text, room, effort.slices_for(text)).best
  claim (fails NoFit) == (winner is none)
  claim if succeeds {
    identical(some(result.layout), winner)
      and identical(result.letters, bending.bend(text, result.layout, room.to_pixels))
      and every letter in result.letters { letter.distortion <= result.layout.worst }
  }

  space = Room.inside(silhouette, margin, effort.cells)
  search = layout.search(text, space, effort.slices_for(text))
  best = search.best
    else fail NoFit { bands_tried: search.bands_tried, bands_crossed: search.bands_crossed }
  letters = bending.bend(text, best, space.to_pixels)
  Poured {
    ink: inking.draw(letters, silhouette),
    layout: best,
    letters,
    bands_tried: search.bands_tried,
    bands_crossed: search.bands_crossed,
  }
}
