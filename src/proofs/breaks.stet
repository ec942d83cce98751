// What stays true of the routes while the sweep builds them.
part of breaks

spec fn is_under(cell: Route?, bound: F64) -> Bool { cell is some(route) and route.worst <= bound }

// The words and the slices have to run out together.
spec fn is_step(choice: Choice, words: Int, slices: Int) -> Bool {
  choice.is_inside(words, slices) and (choice.end_word == words) == (choice.lower == slices)
}

// If the line and a route to its start are within the bound, so is the row's route to its end.
spec fn was_tried<J: Judge>(
  choice: Choice,
  bound: F64,
  routes: [Row],
  row: [Route?],
  judge: J,
) -> Bool {
  require choice.upper < routes.size
    and choice.first_word < routes[choice.upper].size
    and choice.end_word < row.size

  not (is_under(routes[choice.upper][choice.first_word], bound) and judge.is_within(choice, bound))
    or is_under(row[choice.end_word], bound)
}

// The route ends with a line that ends here, and starts where another route ends. Neither of those
// is worse than the route says.
spec fn is_linked<J: Judge>(route: Route, routes: [Row], level: Int, count: Int, judge: J) -> Bool {
  choice = route.last else return level == 0 and count == 0
  choice.end_word == count
    and choice.lower == level
    and choice.is_inside(count, level)
    and choice.upper < routes.size
    and choice.first_word < routes[choice.upper].size
    and is_under(routes[choice.upper][choice.first_word], route.worst)
    and every bound: F64 {
      if route.worst <= bound < F64.infinity() { judge.is_within(choice, bound) }
    }
}

spec fn is_linked_row<J: Judge>(
  row: [Route?],
  routes: [Row],
  level: Int,
  ceiling: F64,
  judge: J,
) -> Bool {
  every count, cell in row {
    if cell is some(route) {
      0.0 <= route.worst <= ceiling and is_linked(route, routes, level, count, judge)
    }
  }
}

spec fn are_linked<J: Judge>(routes: [Row], ceiling: F64, judge: J) -> Bool {
  every level, row in routes { is_linked_row(row, routes, level, ceiling, judge) }
}

// `next_row` has tried every line that comes before this place in its three loops.
spec fn were_tried_before<J: Judge>(
  place: (Int, Int, Int),
  routes: [Row],
  row: [Route?],
  slices: Int,
  ceiling: F64,
  judge: J,
) -> Bool {
  require every earlier in routes { earlier.size == row.size }

  (upper, first_word, end_word) = place
  every choice: Choice, bound: F64 {
    if is_step(choice, row.size - 1, slices)
        and choice.lower == routes.size
        and bound <= ceiling
        and (choice.upper > upper
          or (choice.upper == upper
            and (choice.first_word < first_word
              or (choice.first_word == first_word and choice.end_word < end_word)))) {
      was_tried(choice, bound, routes, row, judge)
    }
  }
}
