import ./helpers { disk, room_in, square }

test "the slices have equal areas, and dividers keep their order" {
  space = room_in(each(disk, "<path d='M0 0L100 90V100L0 30Z'/>", "<path d='M0 99L50 0L99 99Z'/>"))
  cuts = Dividers(space, Bend { top: each(0.2, 1.0), bottom: each(0.2, 1.0) }, 5)
  for level in 0..5 {
    var area = 0.0
    for x, runs in space.columns {
      slice = cuts.between(level, level + 1, x)
      expect slice.height() > 0.0
      area += runs.sum(run => max(run.overlap(slice).height(), 0.0))
    }

    expect area.is_near(space.area() / 5.0, 1.0)
  }
}

test "a disk's dividers arch at the top and sag at the bottom, and a square's are straight" {
  bend = Bend { top: 1.0, bottom: 1.0 }
  round = Dividers(room_in(disk), bend, 4)
  expect round.between(1, 3, 50).top < round.between(1, 3, 10).top - 5.0
  expect round.between(1, 3, 50).bottom > round.between(1, 3, 10).bottom + 5.0

  straight = Dividers(room_in(square), bend, 4)
  expect straight.between(1, 3, 50).top.is_near(straight.between(1, 3, 10).top, 1e-6)
}
