// Chooses where lines break and which slices each gets, so that the worst letter is least
// distorted.
//
// Every layout is a path from (no words, no slices) to (all words, all slices), and the best path
// to each point only needs the best paths to earlier ones. So all of them are tried without being
// listed.
part proofs/breaks

// The words `first_word..end_word`, set between two dividers.
pub data Choice { first_word: Size, end_word: Size, upper: Size, lower: Size }

// `worst` is the distortion of the worst letter.
pub data Plan { choices: List<Choice>, worst: F64 }

// `total` adds up the distortion of each line, once for each of its slices.
data Route { worst: F64, total: F64, last: Choice? }

// The lines set the first `words` words in the first `slices` slices. Each has some of both, and
// starts where the one before it ended, so no word is lost, repeated or out of order.
pub spec fn shares_out(choices: [Choice], words: Int, slices: Int) -> Bool {
  last = choices.last() else return words == 0 and slices == 0
  choices[0].first_word == 0
    and choices[0].upper == 0
    and last.end_word == words
    and last.lower == slices
    and (every choice in choices { choice.is_inside(words, slices) })
    and every i in 1..choices.size {
      choices[i].first_word == choices[i - 1].end_word and choices[i].upper == choices[i - 1].lower
    }
}

pub spec fn Choice.is_inside(self, words: Int, slices: Int) -> Bool {
  @first_word < @end_word <= words and @upper < @lower <= slices
}

// Says how distorted a line would be, and which lines can follow which.
pub trait Judge {
  // The line can be set there, and none of its letters is more distorted than the bound.
  spec is_within(self, choice: Choice, bound: F64) -> Bool

  // That of the line's worst letter, or infinity if the line can't be set there. To save time, it
  // may return any other number over the limit in place of one that is.
  distortion(self, choice: Choice, limit: F64) -> F64
    claim every bound: F64 {
      if bound < F64.infinity() and (bound <= limit or result <= limit) {
        (result <= bound) == @is_within(choice, bound)
      }
    }

  // A reader would go from a line between the first two dividers to one between the last two.
  spec is_in_order(self, above: Int, upper: Int, lower: Int) -> Bool

  reads_on(self, above: Size, upper: Size, lower: Size) -> Bool
    claim result == @is_in_order(above, upper, lower)
}

spec fn are_in_order<J: Judge>(choices: [Choice], judge: J) -> Bool {
  every i in 1..choices.size {
    judge.is_in_order(choices[i - 1].upper, choices[i].upper, choices[i].lower)
  }
}

// The plan sets all the words in all the slices, in reading order, and no letter is worse than it
// says.
pub spec fn Plan.is_true<J: Judge>(self, words: Int, slices: Int, judge: J) -> Bool {
  @worst >= 0.0
    and shares_out(@choices, words, slices)
    and are_in_order(@choices, judge)
    and every choice in @choices { judge.is_within(choice, @worst) }
}

// Returns the best plan, unless it has a line that's over the ceiling.
pub fn choose<J: Judge>(words: Size, slices: Size, ceiling: F64, judge: J) -> Plan? {
  require words > 0, slices > 0, 0.0 <= ceiling < F64.infinity()
  claim if result is some(plan) { plan.is_true(words, slices, judge) and plan.worst <= ceiling }
  claim every rival: Plan {
    if rival.is_true(words, slices, judge) and rival.worst <= ceiling {
      result is some(plan) and plan.worst <= rival.worst
    }
  }

  best = try sweep(words, slices, 0.0, ceiling, judge)

  // Many layouts may share the worst line. With that as the floor they tie, and the totals decide.
  sweep(words, slices, best.worst, best.worst, judge)
}

// A line that's under the floor counts as being at it.
fn sweep<J: Judge>(words: Size, slices: Size, floor: F64, ceiling: F64, judge: J) -> Plan? {
  proved require words > 0, slices > 0, 0.0 <= floor <= ceiling < F64.infinity()
  claim if result is some(plan) { plan.is_true(words, slices, judge) and plan.worst <= ceiling }
  claim every rival: Plan {
    if rival.is_true(words, slices, judge) and floor <= rival.worst <= ceiling {
      result is some(plan) and plan.worst <= rival.worst
    }
  }

  // `routes[level][count]` is the best way to set that many words above that divider.
  var routes: List<Row> = [List.filled(words + 1, no_route)]
  routes[0][0] = Route { worst: floor, total: 0.0, last: none }
  for lower in 1..slices + 1 {
    invariant routes.size == lower and are_linked(routes, ceiling, judge)
    invariant every row in routes { row.size == words + 1 }
    invariant is_under(routes[0][0], floor)
    invariant every choice: Choice, bound: F64 {
      if is_step(choice, words, slices) and choice.lower < lower and bound <= ceiling {
        was_tried(choice, bound, routes, routes[choice.lower], judge)
      }
    }

    routes.push(next_row(routes, words, slices, ceiling, judge))
  }

  prove every rival: Plan {
    if rival.is_true(words, slices, judge) and floor <= rival.worst <= ceiling {
      is_under(routes[slices][words], rival.worst)
    }
  } by {
    prove every i in 0..rival.choices.size {
      is_under(routes[rival.choices[i].lower][rival.choices[i].end_word], rival.worst)
    } by {
      prove is_step(rival.choices[i], words, slices)
    }
  }

  route = try routes[slices][words]
  Plan { choices: lines_to(routes, slices, words, proof_only(ceiling), judge), worst: route.worst }
}

type Row = List<Route?>

const no_route: Route? = none

// Returns the best routes to the next divider down.
fn next_row<J: Judge>(routes: [Row], words: Size, slices: Size, ceiling: F64, judge: J) -> Row {
  proved require ceiling < F64.infinity() and are_linked(routes, ceiling, judge)
  proved require every row in routes { row.size == words + 1 }
  claim result.size == words + 1 and is_linked_row(result, routes, routes.size, ceiling, judge)
  claim every choice: Choice, bound: F64 {
    if is_step(choice, words, slices) and choice.lower == routes.size and bound <= ceiling {
      was_tried(choice, bound, routes, result, judge)
    }
  }

  lower = routes.size
  var row = List.filled(words + 1, no_route)

  // Thin bands come first, since in a long title they soon set a limit that rules out the rest.
  for upper in reverse 0..lower {
    for first_word in 0..words {
      before = routes[upper][first_word] else continue

      // The words and the slices have to run out together.
      (least, end) = if lower == slices { (words, words + 1) } else { (first_word + 1, words) }
      for end_word in least..end {
        invariant row.size == words + 1 and is_linked_row(row, routes, lower, ceiling, judge)
        invariant were_tried_before(
          (upper, first_word, end_word),
          routes,
          row,
          slices,
          ceiling,
          judge,
        )

        choice = Choice { first_word, end_word, upper, lower }
        offer(edit row[end_word], before, choice, ceiling, judge)
      }
    }
  }

  row
}

// Extends the route `before` by one line, and keeps that if it beats the best so far.
fn offer<J: Judge>(edit best: Route?, before: Route, choice: Choice, ceiling: F64, judge: J) {
  proved require ceiling < F64.infinity() and before.worst <= ceiling
  proved require best is none or is_under(best, ceiling)
  claim every bound: F64 {
    if is_under(old best, bound)
        or (before.worst <= bound <= ceiling and judge.is_within(choice, bound)) {
      is_under(best, bound)
    }
  }

  claim identical(best, old best)
    or (best is some(route)
      and route.last == choice
      and before.worst <= route.worst <= ceiling
      and every bound: F64 {
        if route.worst <= bound < F64.infinity() { judge.is_within(choice, bound) }
      })

  limit = best?.worst else ceiling
  if before.worst > limit { return }

  line = judge.distortion(choice, limit)
  if not (line <= limit) { return }

  worst = max(before.worst, line)
  total = before.total + line * F64(choice.lower - choice.upper)
  if best is some(rival) and worst == rival.worst and total >= rival.total { return }
  best = Route { worst, total, last: choice }
}

// Lists the lines of the route that sets `count` words above a divider.
fn lines_to<J: Judge>(
  routes: [Row],
  level: Size,
  count: Size,
  ceiling: ProofOnly<F64>,
  judge: J,
) -> List<Choice> {
  proved require are_linked(routes, ceiling, judge)
  proved require level < routes.size and count < routes[level].size
  claim shares_out(result, count, level)
  claim every bound: F64 {
    if is_under(routes[level][count], bound) and bound < F64.infinity() {
      every choice in result { judge.is_within(choice, bound) }
    }
  }

  route = routes[level][count] else panic("a route extends another")
  choice = route.last else return []
  lines_to(routes, choice.upper, choice.first_word, ceiling, judge) + [choice]
}
