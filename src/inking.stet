// Fills the bent letters into the title mask.
import parallel
import ./bending { BentLetter }
import ./geometry { Bounds, Edge, point }
import ./mask { Mask, solid }
import ./raster { Polygon }

// The letter is so small at this resolution that it leaves no ink.
pub data Vanished { character: Char }

// One letter, filled by itself. `left` and `top` are its place in the mask.
data Tile { left: Size, top: Size, ink: Mask }

pub fn draw(letters: [BentLetter], silhouette: Mask) -> Mask fails Vanished {
  claim if succeeds {
    result.width == silhouette.width and result.height == silhouette.height
  }

  claim if succeeds {
    every i in 0..result.pixels.size { result.pixels[i] == 0 or silhouette.pixels[i] == solid }
  }

  tiles = parallel.map(letters, letter => fill_letter(letter))
  var ink = Mask.blank(silhouette.width, silhouette.height)
  for tile in tiles { stamp(edit ink, tile) }

  // Stray ink would be a bug in the layout. Cutting it off would hide that, and damage a letter.
  if has_stray_ink(ink.pixels, silhouette.pixels) { panic("ink fell outside the silhouette") }
  ink
}

fn fill_letter(letter: BentLetter) -> Tile {
  var bounds = Bounds.empty()
  for bent in letter.edges { bounds = bounds.including(bent.edge.start) }

  corner = point(bounds.low.x.floor(), bounds.low.y.floor())
  size = bounds.high - corner
  edges = letter.edges.map(bent => {
    Edge { start: bent.edge.start - corner, end: bent.edge.end - corner }
  })

  ink = raster.fill([Polygon { edges }], pixel_at(size.x) + 1, pixel_at(size.y) + 1)
  if ink.pixels.all(pixel => pixel == 0) { fail Vanished { character: letter.character } }
  Tile { left: pixel_at(corner.x), top: pixel_at(corner.y), ink }
}

fn pixel_at(position: F64) -> Size {
  position.to_int(0, mask.max_side - 1) else panic("a letter is off the page")
}

fn stamp(edit ink: Mask, tile: Tile) {
  claim ink.width == old ink.width and ink.height == old ink.height
  require tile.left + tile.ink.width <= ink.width, tile.top + tile.ink.height <= ink.height

  for y in 0..tile.ink.height {
    start = (tile.top + y) * ink.width + tile.left
    add_ink(edit ink.pixels[start..start + tile.ink.width], tile.ink.row(y))
  }
}

// Letters that touch each cover part of a pixel, so their shares add up.
simd fn add_ink(edit row: [u8], more: [u8]) {
  require row.size == more.size

  for x in 0..row.size { row[x] = row[x].saturating_add(more[x]) }
}

simd fn has_stray_ink(ink: [u8], silhouette: [u8]) -> Bool {
  require ink.size == silhouette.size
  claim result == any i in 0..ink.size { ink[i] != 0 and silhouette[i] != solid }

  for i in 0..ink.size {
    if (ink[i] != 0) & (silhouette[i] != solid) { return true }
  }

  false
}

// Shows black letters in a light gray silhouette, on white.
pub fn preview(ink: Mask, silhouette: Mask) -> Mask {
  require ink.pixels.size == silhouette.pixels.size

  var picture = silhouette
  for i, inked in ink.pixels {
    paper = 255 - Int(silhouette.pixels[i]) / 5
    picture.pixels[i] = u8(paper * (255 - Int(inked)) / 255)
  }

  picture
}
