// Chooses where lines break and which slices each gets, so that the worst letter is least
// distorted.
//
// Every layout is a path from (no words, no slices) to (all words, all slices), and the best path
// to each point only needs the best paths to earlier ones. So all of them are tried without being
// listed.

// The words `first_word..end_word`, set between two dividers.
pub data Choice { first_word: Size, end_word: Size, upper: Size, lower: Size }

// `worst` is the distortion of the worst letter.
pub data Plan { choices: List<Choice>, worst: F64 }

// `total` adds up the distortion of each line, once for each of its slices.
data Route { worst: F64, total: F64, last: Choice? }

// The lines set the first `words` words in the first `slices` slices. Each has some of both, and
// starts where the one before it ended, so no word is lost, repeated or out of order.
pub spec fn shares_out(choices: [Choice], words: Int, slices: Int) -> Bool {
  last = choices.last() else return words == 0 and slices == 0
  choices[0].first_word == 0
    and choices[0].upper == 0
    and last.end_word == words
    and last.lower == slices
    and (every choice in choices { choice.is_inside(words, slices) })
    and every i in 1..choices.size {
      choices[i].first_word == choices[i - 1].end_word and choices[i].upper == choices[i - 1].lower
    }
}

pub spec fn Choice.is_inside(self, words: Int, slices: Int) -> Bool {
  @first_word < @end_word <= words and @upper < @lower <= slices
}

// Returns the best plan, unless it has a line that's over the ceiling.
//
// `distortion(choice, limit)` gives that of the line's worst letter, or infinity if the line can't
// be set there. To save time, it may return any other number over the limit in place of one that
// is.
pub fn choose(
  words: Size,
  slices: Size,
  ceiling: F64,
  distortion: fn(Choice, F64) -> F64,
) -> Plan? {
  require words > 0, slices > 0, ceiling.is_finite()
  claim if result is some(plan) { shares_out(plan.choices, words, slices) }

  best = try sweep(words, slices, 0.0, ceiling, distortion)

  // Many layouts may share the worst line. With that as the floor they tie, and the totals decide.
  sweep(words, slices, best.worst, best.worst, distortion)
}

// A line that's under the floor counts as being at it.
fn sweep(
  words: Size,
  slices: Size,
  floor: F64,
  ceiling: F64,
  distortion: fn(Choice, F64) -> F64,
) -> Plan? {
  claim if result is some(plan) { shares_out(plan.choices, words, slices) }

  // `routes[level][count]` is the best way to set that many words above that divider.
  var routes: List<Row> = [List.filled(words + 1, no_route)]
  routes[0][0] = Route { worst: floor, total: 0.0, last: none }
  for lower in 1..slices + 1 {
    invariant routes.size == lower and are_linked(routes)

    routes.push(next_row(routes, words, lower == slices, ceiling, distortion))
  }

  route = try routes[slices][words]
  Plan { choices: lines_to(routes, slices, words), worst: route.worst }
}

type Row = List<Route?>

const no_route: Route? = none

// The route ends with a line that ends here, and starts where another route ends.
spec fn is_linked(route: Route, routes: [Row], level: Int, count: Int) -> Bool {
  choice = route.last else return level == 0 and count == 0
  choice.end_word == count
    and choice.lower == level
    and choice.is_inside(count, level)
    and choice.upper < routes.size
    and choice.first_word < routes[choice.upper].size
    and routes[choice.upper][choice.first_word] is not none
}

spec fn is_linked_row(row: [Route?], routes: [Row], level: Int) -> Bool {
  every count, cell in row {
    if cell is some(route) { is_linked(route, routes, level, count) }
  }
}

spec fn are_linked(routes: [Row]) -> Bool {
  every level, row in routes { is_linked_row(row, routes, level) }
}

// Returns the best routes to the next divider down.
fn next_row(
  routes: [Row],
  words: Size,
  is_last: Bool,
  ceiling: F64,
  distortion: fn(Choice, F64) -> F64,
) -> Row {
  claim is_linked_row(result, routes, routes.size)

  lower = routes.size
  var row = List.filled(words + 1, no_route)

  // Thin bands come first, since in a long title they soon set a limit that rules out the rest.
  for upper in reverse 0..lower {
    invariant is_linked_row(row, routes, lower)

    for first_word in 0..words {
      invariant is_linked_row(row, routes, lower)

      before = routes[upper][first_word] else continue

      // The words and the slices have to run out together.
      (least, end) = if is_last { (words, words + 1) } else { (first_word + 1, words) }
      for end_word in least..end {
        invariant is_linked_row(row, routes, lower)

        choice = Choice { first_word, end_word, upper, lower }
        offer(edit row[end_word], before, choice, ceiling, distortion)
      }
    }
  }

  row
}

// Extends the route `before` by one line, and keeps that if it beats the best so far.
fn offer(
  edit best: Route?,
  before: Route,
  choice: Choice,
  ceiling: F64,
  distortion: fn(Choice, F64) -> F64,
) {
  limit = best?.worst else ceiling
  if before.worst > limit { return }

  line = distortion(choice, limit)
  if not (line <= limit) { return }

  worst = max(before.worst, line)
  total = before.total + line * F64(choice.lower - choice.upper)
  if best is some(rival) and worst == rival.worst and total >= rival.total { return }
  best = Route { worst, total, last: choice }
}

// Lists the lines of the route that sets `count` words above a divider.
fn lines_to(routes: [Row], level: Size, count: Size) -> List<Choice> {
  proved require are_linked(routes)
  claim shares_out(result, count, level)

  route = routes[level][count] else panic("a route extends another")
  choice = route.last else return []
  lines_to(routes, choice.upper, choice.first_word) + [choice]
}
