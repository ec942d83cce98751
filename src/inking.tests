import ./helpers { rectangle, unbent }

fn block(character: Char, left: F64, right: F64) -> BentLetter {
  edges = unbent(rectangle(left, 1.0, right, 1.5))
  BentLetter { character, line: 0, distortion: 1.0, edges }
}

const sheet = Mask { width: 5, height: 2, pixels: List.filled(10, solid) }

test "each letter is filled in its place, and shared pixels add up" {
  ink = draw([block('a', 1.0, 2.5), block('b', 2.5, 4.5)], sheet)
  expect ink.pixels == [0, 0, 0, 0, 0, 0, 128, 128, 128, 64]
}

test "a letter that would leave no ink is refused" {
  expect draw([block('a', 1.0, 2.0), block('.', 3.0, 3.001)], sheet) fails Vanished {
    character: '.',
  }
}

test "the faintest ink on a pixel that isn't wholly inside is stray" {
  expect has_stray_ink([0, 1], [255, 254])
  expect not has_stray_ink([0, 255], [0, 255])
}

test "a preview tells the page, the silhouette and the ink apart" {
  ink = Mask { width: 3, height: 1, pixels: [0, 0, 255] }
  expect preview(ink, Mask { ..ink, pixels: [0, 255, 255] }).pixels == [255, 204, 0]
}
