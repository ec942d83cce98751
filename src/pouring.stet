// The whole job, from a title and a silhouette to the title mask.
import ./bending { BentLetter }
import ./inking
import ./layout { Layout }
import ./mask { Mask }
import ./room { Room }
import ./title { Title }

// How finely to search: the grid's cells along the silhouette, and the slices that lines share.
pub data Effort { cells: Size = 512, slices: Size = 48 }

pub data Poured {
  ink: Mask,
  layout: Layout,
  letters: List<BentLetter>,
  bands_tried: Int,
  bands_crossed: Int,
}

pub data NoFit { bands_crossed: Int }

// The margin is in pixels.
pub fn pour(text: Title, silhouette: Mask, margin: F64, effort: Effort = Effort {}) -> Poured {
  proved require text.has_each_letter()

  space = Room.inside(silhouette, margin, effort.cells)
  search = layout.search(text, space, if text.words.size == 1 { 1 } else { effort.slices })
  best = search.best else fail NoFit { bands_crossed: search.bands_crossed }
  letters = bending.bend(text, best, space.to_pixels)
  Poured {
    ink: inking.draw(letters, silhouette),
    layout: best,
    letters,
    bands_tried: search.bands_tried,
    bands_crossed: search.bands_crossed,
  }
}
