import ./helpers { silhouette_of }

test "a rectangle loses its margin and a cell on every side" {
  room = Room.inside(silhouette_of("<rect x='10' y='20' width='80' height='40'/>"), 4.0, 40)
  expect room.to_pixels.apply(point(1.0, 1.0)) == point(12.0, 22.0)
  expect room.columns.size == 40 and room.columns[2].is_empty() and room.columns[37].is_empty()
  expect room.columns[3] == [Run { top: 3.0, bottom: 17.0 }]
  expect room.area() == 34.0 * 14.0
}

test "a pinhole, however faint, splits its column" {
  var silhouette = silhouette_of(helpers.square)
  silhouette.pixels[55 * 100 + 55] = 254
  room = Room.inside(silhouette, 0.0, 10)
  expect room.columns[5] == [Run { top: 1.0, bottom: 4.0 }, Run { top: 7.0, bottom: 9.0 }]
}

test "there's no room in a hairline, or inside too wide a margin" {
  expect Room.inside(silhouette_of("<rect width='90' height='0.5'/>"), 0.0, 40).area() == 0.0
  expect Room.inside(silhouette_of("<rect width='90' height='90'/>"), 1e300, 40).area() == 0.0
}

test "every point of the room keeps the margin from a ring's rims" (margin: u8, cells: u8) {
  ring = silhouette_of("<path d='M2 50a48 48 0 1 0 0-.01Z M40 50a10 10 0 1 0 0-.01Z'/>")
  pixels = F64(margin) / 20.0
  room = Room.inside(ring, pixels, Int(cells) + 20)
  for x, runs in room.columns {
    for run in runs {
      for step in 0..=20 {
        p = room.to_pixels.apply(point(F64(x), run.top + run.height() * F64(step) / 20.0))
        expect 10.0 + pixels <= (p - point(50.0, 50.0)).length() <= 48.0 - pixels
      }
    }
  }
}
