import ./helpers { contour, rectangle, unbent }

fn block(character: Char, left: F64, right: F64) -> BentLetter {
  edges = unbent(rectangle(left, 1.0, right, 1.5))
  BentLetter { character, line: 0, distortion: 1.0, edges }
}

const sheet = Mask { width: 5, height: 2, pixels: List.filled(10, solid) }

test "each letter is filled in its place, and shared pixels add up" {
  ink = draw([block('a', 1.0, 2.5), block('b', 2.5, 4.5)], sheet)
  expect ink.pixels == [0, 0, 0, 0, 0, 0, 128, 128, 128, 64]
}

test "a letter that would leave no ink is refused" {
  expect draw([block('a', 1.0, 2.0), block('.', 3.0, 3.001)], sheet) fails Vanished {
    character: '.',
  }
}

test "the faintest ink on a pixel that isn't wholly inside is stray" {
  expect has_stray_ink([0, 1], [255, 254])
  expect not has_stray_ink([0, 255], [0, 255])
}

test "a preview tells the page, the silhouette and the ink apart" {
  ink = Mask { width: 3, height: 1, pixels: [0, 0, 255] }
  expect preview(ink, Mask { ..ink, pixels: [0, 255, 255] }).pixels == [255, 204, 0]
}

data Corner { x: u8, y: u8 }

// The proof takes each letter's tile as it comes, so this checks where the tiles are cut and
// placed.
test "letters come out as they would if each were filled on a whole page" (
  shapes: [[Corner; 4]; 3],
) {
  paper = Mask { width: 17, height: 17, pixels: List.filled(17 * 17, solid) }

  // An odd scale keeps the edges off the exact ties, which moving a tile may round the other way.
  outlines = shapes.map(shape => contour(shape.map(at => point(F64(at.x), F64(at.y)) / 16.0317)))
  pages = outlines.map(edges => raster.fill([Polygon { edges }], 17, 17))
  shown = outlines.map(edges => BentLetter { ..block('a', 0.0, 0.0), edges: unbent(edges) })
  if pages.any(page => page.pixels.all(pixel => pixel == 0)) {
    expect draw(shown, paper) fails Vanished { .. }
    return
  }

  for i, pixel in draw(shown, paper).pixels {
    expect Int(pixel) == min(pages.sum(page => Int(page.pixels[i])), 255)
  }
}
