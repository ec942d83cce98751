import ./geometry { Bounds, Point, point }
import ./helpers { disk, room_in, silhouette_of, square }

const unit = Bounds { low: point(0.0, 0.0), high: point(1.0, 1.0) }

fn band_in(figures: Str, top: F64, bottom: F64) -> Band {
  :fitted(found) = fit(room_in(figures), _ => Run { top, bottom }) else panic("no band fits")
  found
}

test "a band fills a square's slice from side to side" {
  found = band_in(square, 20.0, 50.0)
  expect (found.place(unit, unit.low) - point(1.5, 20.0)).length() < 1e-6
  expect (found.place(unit, unit.high) - point(98.5, 50.0)).length() < 1e-6
}

test "a band's ends lean with the sides" {
  found = band_in("<path d='M0 100L25 0H75L100 100Z'/>", 40.0, 80.0)
  expect (found.upper.left - found.lower.left).is_near(10.0, 2.0)
  expect (found.lower.right - found.upper.right).is_near(10.0, 2.0)
}

test "a guide follows a dome" {
  found = band_in(disk, 0.0, 30.0)
  expect found.upper.at(0.5).y < 4.0 and found.upper.at(0.0).y > 7.0
}

test "a slice that's in two pieces gets the larger" {
  found = band_in("<path d='M0 0H30V100H0Z M40 0H100V100H40Z'/>", 20.0, 40.0)
  expect found.upper.left > 40.0 and found.upper.right > 95.0
}

test "a slice that misses the room has no band" {
  expect fit(room_in(square), _ => Run { top: 200.0, bottom: 300.0 }) is :no_room
}

test "a steep, thin corridor is rejected, since smoothing makes its guides cross" {
  strip = "<path d='M0 0L50 80V100L0 20Z'/>"
  expect fit(room_in(strip), _ => Run { top: 0.0, bottom: 100.0 }) is :guides_cross
}

test "a hair-thin slice doesn't get a span for each of its heights" {
  expect band_in(square, 20.0, 20.001).upper.heights.spans() == 25
}

data Spot { x: u8, y: u8 }
type Spots = List<Spot> where 3 <= it.size <= 9

test "in any polygon, a band is inside both the polygon and its slice" (
  spots: Spots,
  top: u8,
  height: u8,
) {
  points = spots.map(spot => "{Int(spot.x) * 37 % 101},{Int(spot.y) * 59 % 101}").join(" ")
  silhouette = silhouette_of("<path d='M0 0H1V1Z'/><polygon points='{points}'/>")
  space = Room.inside(silhouette, 0.0, 100)
  slice = Run { top: F64(top % 64), bottom: F64(top % 64) + 100.0 - F64(height % 96) }
  :fitted(found) = fit(space, _ => slice) else return
  for i in 0..=200 {
    for j in 0..=20 {
      p = found.place(unit, point(F64(i) / 200.0, F64(j) / 20.0))
      pixel = space.to_pixels.apply(p)
      expect silhouette.row(pixel.y.to_int_clamped())[pixel.x.to_int_clamped()] == 255
      expect slice.top - 0.25 <= p.y <= slice.bottom + 0.25
    }
  }
}
