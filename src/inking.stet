// Fills the bent letters into the title mask.
import parallel
import ./bending { BentLetter }
import ./geometry { Bounds, Edge, point }
import ./mask { Mask, solid }
import ./raster { Polygon }

// The letter is so small at this resolution that it leaves no ink.
pub data Vanished { character: Char }

// One letter, filled by itself. `left` and `top` are its place in the mask.
data Tile { left: Size, top: Size, ink: Mask }

// How much ink it puts on a pixel of the mask.
spec fn Tile.at(self, x: Int, y: Int) -> Int { @ink.at(x - @left, y - @top) }

spec fn Tile.is_blank(self) -> Bool {
  every pixel in @ink.pixels { pixel == 0 }
}

// Each pixel has the ink of all the tiles, as far as it can hold that, and no other ink.
spec fn is_made_of(ink: Mask, tiles: [Tile]) -> Bool {
  every y in 0..ink.height {
    every x in 0..ink.width { ink.at(x, y) == min(tiles.sum(tile => tile.at(x, y)), 255) }
  }
}

// The ink is that of these letters, and each of them has some.
pub spec fn shows(ink: Mask, letters: [BentLetter]) -> Bool {
  fill_letters(letters) returns _
    and is_made_of(ink, fill_letters(letters))
    and every tile in fill_letters(letters) { not tile.is_blank() }
}

// Any pixel that has ink is wholly inside the silhouette.
pub spec fn is_inside(ink: Mask, silhouette: Mask) -> Bool {
  ink.width == silhouette.width
    and ink.height == silhouette.height
    and every i, pixel in ink.pixels { pixel == 0 or silhouette.pixels[i] == 255 }
}

pub fn draw(letters: [BentLetter], silhouette: Mask) -> Mask fails Vanished {
  claim if succeeds { shows(result, letters) and is_inside(result, silhouette) }
  claim fails == any tile in fill_letters(letters) { tile.is_blank() }

  tiles = fill_letters(letters)
  var ink = Mask.blank(silhouette.width, silhouette.height)
  for i, tile in tiles {
    invariant is_made_of(ink, tiles[..i])

    if tile.ink.pixels.all(pixel => pixel == 0) {
      fail Vanished { character: letters[i].character }
    }

    stamp(edit ink, tile)
  }

  // Stray ink would be a bug in the layout. Cutting it off would hide that, and damage a letter.
  if has_stray_ink(ink.pixels, silhouette.pixels) { panic("ink fell outside the silhouette") }
  ink
}

fn fill_letters(letters: [BentLetter]) -> List<Tile> {
  claim result.size == letters.size
  claim every i, letter in letters { identical(result[i], fill_letter(letter)) }

  parallel.map(letters, letter => fill_letter(letter))
}

fn fill_letter(letter: BentLetter) -> Tile {
  var bounds = Bounds.empty()
  for bent in letter.edges { bounds = bounds.including(bent.edge.start) }

  corner = point(bounds.low.x.floor(), bounds.low.y.floor())
  size = bounds.high - corner
  edges = letter.edges.map(bent => {
    Edge { start: bent.edge.start - corner, end: bent.edge.end - corner }
  })

  ink = raster.fill([Polygon { edges }], pixel_at(size.x) + 1, pixel_at(size.y) + 1)
  Tile { left: pixel_at(corner.x), top: pixel_at(corner.y), ink }
}

fn pixel_at(position: F64) -> Size {
  position.to_int(0, mask.max_side - 1) else panic("a letter is off the page")
}

fn stamp(edit ink: Mask, tile: Tile) {
  claim ink.width == old ink.width and ink.height == old ink.height
  claim every y in 0..ink.height {
    every x in 0..ink.width { ink.at(x, y) == min((old ink).at(x, y) + tile.at(x, y), 255) }
  }

  require tile.left + tile.ink.width <= ink.width, tile.top + tile.ink.height <= ink.height

  for y in 0..tile.ink.height {
    invariant every row in 0..ink.height {
      every x in 0..ink.width {
        ink.at(x, row)
          == min((old ink).at(x, row) + if row < tile.top + y { tile.at(x, row) } else { 0 }, 255)
      }
    }

    start = (tile.top + y) * ink.width + tile.left
    add_ink(edit ink.pixels[start..start + tile.ink.width], tile.ink.row(y))
  }
}

// Letters that touch each cover part of a pixel, so their shares add up.
simd fn add_ink(edit row: [u8], more: [u8]) {
  require row.size == more.size
  claim every x in 0..row.size { row[x] == min((old row)[x] + more[x], 255) }

  for x in 0..row.size { row[x] = row[x].saturating_add(more[x]) }
}

simd fn has_stray_ink(ink: [u8], silhouette: [u8]) -> Bool {
  require ink.size == silhouette.size
  claim result == any i in 0..ink.size { ink[i] != 0 and silhouette[i] != solid }

  for i in 0..ink.size {
    if (ink[i] != 0) & (silhouette[i] != solid) { return true }
  }

  false
}

// Shows black letters in a light gray silhouette, on white.
pub fn preview(ink: Mask, silhouette: Mask) -> Mask {
  require ink.pixels.size == silhouette.pixels.size

  var picture = silhouette
  for i, inked in ink.pixels {
    paper = 255 - Int(silhouette.pixels[i]) / 5
    picture.pixels[i] = u8(paper * (255 - Int(inked)) / 255)
  }

  picture
}
