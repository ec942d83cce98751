import random
import ./geometry { Transform, point }
import ./helpers { silhouette_of, title_of }
import ./strokes

type Seed = u16

table Sample | text: Str {
  short      | "I"
  mixed      | "A jolly, Big WHALE"
  marks      | "— « Été » _ ..."
}

// Disks and a polygon, whose overlaps make necks, holes, spikes and islands.
fn odd_silhouette(seed: Seed) -> Mask {
  var rng = random.new(seed), figures = ""
  for _ in 0..1 + rng.below(4) {
    figures += "<circle cx='{rng.below(100)}' cy='{rng.below(100)}' r='{1 + rng.below(40)}'/>"
  }

  points = List.filled_by(2 * (3 + rng.below(6)), _ => "{rng.below(100)}").join(" ")
  silhouette_of(figures + "<polygon points='{points}'/>")
}

test "in any silhouette, every letter is drawn in order, inside it, and clear of other lines" (
  seed: Seed,
  sample: Sample,
) {
  silhouette = odd_silhouette(seed)
  effort = Effort { cells: 64, slices: 5 }
  poured = pour(title_of(sample.text), silhouette, 0.0, effort) catch _ { return }

  expect poured.letters.map(letter => letter.character) == sample.text.replace(" ", "").char_list()
  for i, pixel in poured.ink.pixels { expect pixel == 0 or silhouette.pixels[i] == 255 }

  for above in poured.layout.lines[..poured.layout.lines.size - 1] {
    for below in poured.layout.lines.filter(line => line.first_word >= above.end_word) {
      for step in 0..=50 {
        p = above.band.lower.at(F64(step) / 50.0)
        next = below.band.upper
        if next.left <= p.x <= next.right { expect p.y < next.height_at(p.x) }
      }
    }
  }
}

test "odd silhouettes still take a title" {
  text = title_of("A Big WHALE")
  var refused = 0
  for seed in 0..40 {
    _ = pour(text, odd_silhouette(u16(seed)), 0.0, Effort { cells: 64, slices: 5 }) catch _ {
      refused += 1
    }
  }

  expect refused == 0
}

const alphabet = "ABCDEFGHIJKLMNOPQRSTUVWXYZabcdefghijklmnopqrstuvwxyz0123456789"

// In the sample font's units. It draws every stroke and join of those letters thicker than this.
const hairline = 100.0

test "in any silhouette, each letter has a stroke, no thinner than bending could make it" (
  seed: Seed,
) {
  var rng = random.new(seed), word = ""
  for _ in 0..8 { word.push_char(Char(alphabet[rng.below(alphabet.size)])) }
  text = title_of(word)
  best = layout.search(text, Room.inside(odd_silhouette(seed), 0.0, 64), 1).best else return
  line = best.lines[0]
  zoom = 10.0
  for i, letter in bending.bend(text, best, Transform.scaling(zoom, zoom)) {
    // No stretch in a letter is less than any other, such as its height's, over its distortion.
    box = text.letters[i].bounds
    top = line.band.place(line.bounds, box.low)
    bottom = line.band.place(line.bounds, point(box.low.x, box.high.y))
    least_stretch = zoom * (bottom - top).length() / box.height() / letter.distortion

    stroke = strokes.thinnest(letter.edges) else panic("{letter.character} has no stroke")
    expect stroke.width >= hairline * least_stretch
  }
}
