// What stays true of the routes while the sweep builds them.
part of breaks

spec fn is_under(cell: Route?, bound: F64) -> Bool { cell is some(route) and route.worst <= bound }

spec fn is_in_range(row: [Route?], ceiling: F64) -> Bool {
  every cell in row {
    if cell is some(route) { 0.0 <= route.worst <= ceiling }
  }
}

// The first level has just the row that the routes start from.
spec fn has_shape(routes: [Level], pieces: Int) -> Bool {
  every lower, level in routes {
    level.size == max(lower, 1) and every row in level { row.size == pieces + 1 }
  }
}

// The pieces and the slices have to run out together.
spec fn is_step(choice: Choice, pieces: Int, slices: Int) -> Bool {
  choice.is_inside(pieces, slices) and (choice.end_piece == pieces) == (choice.lower == slices)
}

spec fn can_follow<J: Judge>(above: Int, upper: Int, lower: Size?, judge: J) -> Bool {
  next = lower else return true
  upper == 0 or judge.is_in_order(above, upper, next)
}

// If the line and a route that it can follow are within the bound, so is the row's route to its
// end.
spec fn was_tried<J: Judge>(
  choice: Choice,
  bound: F64,
  row: [Route?],
  earlier: [Row],
  judge: J,
) -> Bool {
  require choice.end_piece < row.size

  every above, other in earlier {
    if choice.first_piece < other.size
        and is_under(other[choice.first_piece], bound)
        and can_follow(above, choice.upper, choice.lower, judge)
        and judge.is_within(choice, bound) {
      is_under(row[choice.end_piece], bound)
    }
  }
}

// `next_row` has tried every line that comes before this one in its loops.
spec fn were_tried_before<J: Judge>(
  next: Choice,
  row: [Route?],
  earlier: [Row],
  slices: Int,
  ceiling: F64,
  judge: J,
) -> Bool {
  every choice: Choice, bound: F64 {
    if is_step(choice, row.size - 1, slices)
        and choice.upper == next.upper
        and choice.lower == next.lower
        and bound <= ceiling
        and (choice.first_piece < next.first_piece
          or (choice.first_piece == next.first_piece and choice.end_piece < next.end_piece)) {
      was_tried(choice, bound, row, earlier, judge)
    }
  }
}

// Every line between the two dividers has been tried.
spec fn is_complete<J: Judge>(
  row: [Route?],
  earlier: [Row],
  upper: Int,
  lower: Int,
  slices: Int,
  ceiling: F64,
  judge: J,
) -> Bool {
  every choice: Choice, bound: F64 {
    if is_step(choice, row.size - 1, slices)
        and choice.upper == upper
        and choice.lower == lower
        and bound <= ceiling {
      was_tried(choice, bound, row, earlier, judge)
    }
  }
}

spec fn are_complete<J: Judge>(routes: [Level], slices: Int, ceiling: F64, judge: J) -> Bool {
  every lower, level in routes {
    every upper, row in level {
      if upper < lower {
        is_complete(row, routes[upper], upper, lower, slices, ceiling, judge)
      }
    }
  }
}

// Some route ends with the rival's line `i`, and is no worse than the rival.
proof fn is_matched<J: Judge>(
  rival: Plan,
  i: Int,
  routes: [Level],
  pieces: Int,
  slices: Int,
  ceiling: F64,
  judge: J,
) {
  require rival.is_true(pieces, slices, judge) and rival.worst <= ceiling
  require 0 <= i < rival.choices.size and routes.size == slices + 1 and has_shape(routes, pieces)
  require is_under(routes[0][0][0], rival.worst) and are_complete(routes, slices, ceiling, judge)

  spec line = rival.choices[i]
  claim is_under(routes[line.lower][line.upper][line.end_piece], rival.worst)

  if i > 0 {
    is_matched(rival, i - 1, routes, pieces, slices, ceiling, judge)
  }

  above = if i > 0 { rival.choices[i - 1].upper } else { 0 }
  prove is_step(line, pieces, slices)
  prove can_follow(above, line.upper, line.lower, judge)
  prove was_tried(line, rival.worst, routes[line.lower][line.upper], routes[line.upper], judge)
}

// Each route's last line starts where an earlier route ends, and can follow it. Neither of those is
// worse than the route says.
spec fn is_linked_row<J: Judge>(
  row: [Route?],
  earlier: [Row],
  upper: Size,
  lower: Size,
  ceiling: F64,
  judge: J,
) -> Bool {
  is_in_range(row, ceiling) and every count, cell in row {
    if cell is some(route) {
      route.first_piece < count
        and route.above < earlier.size
        and route.first_piece < earlier[route.above].size
        and is_under(earlier[route.above][route.first_piece], route.worst)
        and can_follow(route.above, upper, lower, judge)
        and every choice: Choice, bound: F64 {
          if choice.first_piece == route.first_piece
              and choice.end_piece == count
              and choice.upper == upper
              and choice.lower == lower
              and route.worst <= bound < F64.infinity() {
            judge.is_within(choice, bound)
          }
        }
    }
  }
}

spec fn are_linked<J: Judge>(routes: [Level], ceiling: F64, judge: J) -> Bool {
  every lower, level in routes {
    every upper, row in level {
      if lower == 0 {
        is_in_range(row, ceiling) and every count in 1..row.size { row[count] is none }
      } else {
        upper < lower and is_linked_row(row, routes[upper], upper, lower, ceiling, judge)
      }
    }
  }
}
