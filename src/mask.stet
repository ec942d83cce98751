// A picture that says how much of each pixel is covered.

pub const solid: u8 = 255

// At 600 dpi, this many pixels are 2.7 m.
pub const max_side = 65_535
pub type Side = Int where 1 <= it <= max_side

// The rows run from top to bottom.
pub data Mask { width: Side, height: Side, pixels: List<u8> } where pixels.size == width * height

pub fn Mask.blank(width: Side, height: Side) -> Mask {
  Mask { width, height, pixels: List.filled(width * height, u8(0)) }
}

pub fn Mask.row(self, y: Int) -> [u8] {
  require 0 <= y < @height

  @pixels[y * @width..(y + 1) * @width]
}

// It's 0 beyond the borders.
pub spec fn Mask.at(self, x: Int, y: Int) -> Int {
  if 0 <= x < @width and 0 <= y < @height { @pixels[y * @width + x] } else { 0 }
}
