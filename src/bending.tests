import ./geometry { Point, point }
import ./helpers { disk, distance_to, room_in, title_of }
import ./searching

fn in_disk(text: Title, slices: Size = 6) -> Layout {
  searching.search(text, room_in(disk), slices).best else panic("it fits")
}

fn mean_of_points(letter: BentLetter) -> Point {
  var sum = point(0.0, 0.0)
  for bent in letter.edges { sum += bent.edge.start }
  sum / F64(letter.edges.size)
}

test "letters run from left to right, and lines from top to bottom" {
  text = title_of("HOME IS NOW HERE")
  letters = bend(text, in_disk(text), Transform {})
  expect letters[0].line == 0 and letters[letters.size - 1].line >= 1
  for i in 1..letters.size {
    (before, after) = (letters[i - 1], letters[i])
    if after.line == before.line {
      expect mean_of_points(after).x > mean_of_points(before).x
    } else {
      expect after.line == before.line + 1 and mean_of_points(after).y > mean_of_points(before).y
      expect text.pieces.any(piece => piece.first == i)
    }
  }
}

test "bent outlines are within the tolerance at any resolution, with edges to match" {
  text = title_of("S—T")
  chosen = in_disk(text, slices: 1)
  line = chosen.lines[0]
  var counts = List<Int>()
  for scale in [1.0, 100.0] {
    letters = bend(text, chosen, Transform.scaling(scale, scale))
    counts.push(letters.sum(letter => letter.edges.size))
    for i, letter in text.letters {
      for curve in letter.outline {
        for step in 0..=50 {
          exact = line.band.place(line.bounds, curve.at(F64(step) / 50.0)) * scale
          expect letters[i].edges.any(bent => distance_to(bent.edge, exact) <= geometry.tolerance)
        }
      }
    }
  }

  expect 3 * counts[0] < counts[1] < 15 * counts[0]
}

test "each bent edge says which part of the font's outline it came from" {
  text = title_of("IS")
  chosen = in_disk(text)
  line = chosen.lines[0]
  for i, letter in bend(text, chosen, Transform {}) {
    for bent in letter.edges {
      expect text.letters[i].outline.has(bent.curve)
      expect bent.edge.start == line.band.place(line.bounds, bent.curve.at(bent.from))
      expect bent.edge.end == line.band.place(line.bounds, bent.curve.at(bent.to))
    }
  }
}
