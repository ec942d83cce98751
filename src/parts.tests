import ./helpers { room_in, slanted_silhouette }

test "in any silhouette, a part is inside the room" (seed: u16) {
  space = Room.inside(slanted_silhouette(seed), 0.0, 64)
  for part in find(space, 1.0).rooms {
    expect part.to_pixels == space.to_pixels
    for x, runs in part.columns {
      for run in runs {
        expect space.columns[x].any(whole => whole.top <= run.top < run.bottom <= whole.bottom)
      }
    }
  }
}

// Inside its border, the larger island is 38 cells each way.
const islands = "<rect width='10' height='10'/><rect x='60' y='60' width='40' height='40'/>"

test "the parts are in the larger island, and have half of it or more" {
  found = find(room_in(islands), 1.0)
  expect found.largest_band_area.is_near(37.0 * 38.0, 1.0) and found.rooms.size > 1
  for part in found.rooms {
    expect part.columns[60..].sum(runs => runs.sum(run => run.height()))
      >= found.largest_band_area / 2.0
  }
}

test "there's no part if none is large enough" {
  expect find(room_in(islands), 1500.0).rooms.is_empty()
}
