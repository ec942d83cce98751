// Chooses where lines break and which slices each gets, so that the worst letter is least
// distorted.
//
// Every layout is a path from (no pieces, no slices) to (all pieces, all slices), and the best path
// to each point only needs the best paths to earlier ones. So all of them are tried without being
// listed. Steep dividers can leave a line beside or above the one before it, so a path is kept for
// each place that its last line could be in.
part proofs/breaks

// The pieces `first_piece..end_piece`, set between two dividers.
pub data Choice { first_piece: Size, end_piece: Size, upper: Size, lower: Size }

// `worst` is the distortion of the worst letter.
pub data Plan { choices: List<Choice>, worst: F64 }

// `cuts` counts the breaks inside words, and `total` adds up the distortion of each line, once for
// each of its slices. The last line starts with `first_piece`, and the one before it is under the
// divider `above`. Two of these are narrow because the search is slower with a larger Route.
data Route { worst: F64, total: F64, first_piece: Size, above: u32, cuts: u32 }

fn Route.beats(self, rival: Route?) -> Bool {
  other = rival else return true
  if @worst != other.worst { return @worst < other.worst }
  (@cuts, @total) < (other.cuts, other.total)
}

// The lines set the first `pieces` pieces in the first `slices` slices. Each has some of both, and
// starts where the one before it ended, so no piece is lost, repeated or out of order.
pub spec fn shares_out(choices: [Choice], pieces: Int, slices: Int) -> Bool {
  last = choices.last() else return pieces == 0 and slices == 0
  choices[0].first_piece == 0
    and choices[0].upper == 0
    and last.end_piece == pieces
    and last.lower == slices
    and (every choice in choices { choice.is_inside(pieces, slices) })
    and every i in 1..choices.size {
      choices[i].first_piece == choices[i - 1].end_piece
        and choices[i].upper == choices[i - 1].lower
    }
}

pub spec fn Choice.is_inside(self, pieces: Int, slices: Int) -> Bool {
  @first_piece < @end_piece <= pieces and @upper < @lower <= slices
}

// Says how distorted a line would be, and which lines can follow which.
pub trait Judge {
  // The line can be set there, and none of its letters is more distorted than the bound.
  spec is_within(self, choice: Choice, bound: F64) -> Bool

  // That of the line's worst letter, or infinity if the line can't be set there. To save time, it
  // may return any other number over the limit in place of one that is.
  distortion(self, choice: Choice, limit: F64) -> F64
    claim every bound: F64 {
      if bound < F64.infinity() and (bound <= limit or result <= limit) {
        (result <= bound) == @is_within(choice, bound)
      }
    }

  // A reader would go from a line between the first two dividers to one between the last two.
  spec is_in_order(self, above: Int, upper: Int, lower: Int) -> Bool

  reads_on(self, above: Size, upper: Size, lower: Size) -> Bool
    claim result == @is_in_order(above, upper, lower)

  // Whether a break just before this piece would be inside a word.
  cuts_word(self, piece: Size) -> Bool
}

spec fn are_in_order<J: Judge>(choices: [Choice], judge: J) -> Bool {
  every i in 1..choices.size {
    judge.is_in_order(choices[i - 1].upper, choices[i].upper, choices[i].lower)
  }
}

// The plan sets all the pieces in all the slices, in reading order, and no letter is worse than it
// says.
pub spec fn Plan.is_true<J: Judge>(self, pieces: Int, slices: Int, judge: J) -> Bool {
  @worst >= 0.0
    and shares_out(@choices, pieces, slices)
    and are_in_order(@choices, judge)
    and every choice in @choices { judge.is_within(choice, @worst) }
}

// Returns the best plan, unless it has a line that's over the ceiling.
pub fn choose<J: Judge>(pieces: Size, slices: Size, ceiling: F64, judge: J) -> Plan? {
  require pieces > 0, slices > 0, 0.0 <= ceiling < F64.infinity()
  claim if result is some(plan) {
    plan.is_true(pieces, slices, judge) and plan.worst <= ceiling
  }

  claim every rival: Plan {
    if rival.is_true(pieces, slices, judge) and rival.worst <= ceiling {
      result is some(plan) and plan.worst <= rival.worst
    }
  }

  best = try sweep(pieces, slices, 0.0, ceiling, judge)

  // Many layouts may share the worst line. With that as the floor they tie, and the cuts and then
  // the totals decide.
  sweep(pieces, slices, best.worst, best.worst, judge)
}

// A line that's under the floor counts as being at it.
fn sweep<J: Judge>(pieces: Size, slices: Size, floor: F64, ceiling: F64, judge: J) -> Plan? {
  proved require pieces > 0, slices > 0, 0.0 <= floor <= ceiling < F64.infinity()
  claim if result is some(plan) {
    plan.is_true(pieces, slices, judge) and plan.worst <= ceiling
  }

  claim every rival: Plan {
    if rival.is_true(pieces, slices, judge) and floor <= rival.worst <= ceiling {
      result is some(plan) and plan.worst <= rival.worst
    }
  }

  // `routes[lower][upper][count]` is the best way to set that many pieces, with the last line
  // between those dividers.
  var start = List.filled(pieces + 1, no_route)
  start[0] = Route { worst: floor, cuts: 0, total: 0.0, first_piece: 0, above: 0 }
  var routes: List<Level> = [[start]]
  for lower in 1..slices + 1 {
    invariant routes.size == lower and has_shape(routes, pieces)

    // Every route so far is a real one.
    invariant are_linked(routes, ceiling, judge)

    // No better one has been missed.
    invariant are_complete(routes, slices, ceiling, judge)

    routes.push(next_level(routes, pieces, slices, ceiling, judge))
  }

  prove every rival: Plan {
    if rival.is_true(pieces, slices, judge) and floor <= rival.worst <= ceiling {
      is_under(routes[slices][rival.choices[rival.choices.size - 1].upper][pieces], rival.worst)
    }
  } by {
    is_matched(rival, rival.choices.size - 1, routes, pieces, slices, ceiling, judge)
  }

  best = try best_before(routes[slices], pieces, slices, none, judge)
  choices = lines_to(routes, best.above, slices, pieces, proof_only(ceiling), judge)
  Plan { choices, worst: best.worst }
}

type Row = List<Route?>
type Level = List<Row>

const no_route: Route? = none

// Returns the best routes to the next divider down.
fn next_level<J: Judge>(
  routes: [Level],
  pieces: Size,
  slices: Size,
  ceiling: F64,
  judge: J,
) -> Level {
  proved require ceiling < F64.infinity() and routes.size > 0 and has_shape(routes, pieces)
  proved require are_linked(routes, ceiling, judge)
  claim result.size == routes.size
  claim every upper, row in result {
    row.size == pieces + 1
      and is_linked_row(row, routes[upper], upper, routes.size, ceiling, judge)
      and is_complete(row, routes[upper], upper, routes.size, slices, ceiling, judge)
  }

  List.filled_by(routes.size, upper => {
    next_row(routes[upper], upper, routes.size, pieces, slices, ceiling, judge)
  })
}

// Returns the best routes whose last line is between two dividers. `earlier` has the routes to the
// upper one.
fn next_row<J: Judge>(
  earlier: [Row],
  upper: Size,
  lower: Size,
  pieces: Size,
  slices: Size,
  ceiling: F64,
  judge: J,
) -> Row {
  proved require ceiling < F64.infinity()
  proved require every row in earlier { row.size == pieces + 1 and is_in_range(row, ceiling) }
  claim result.size == pieces + 1 and is_linked_row(result, earlier, upper, lower, ceiling, judge)
  claim is_complete(result, earlier, upper, lower, slices, ceiling, judge)

  var row = List.filled(pieces + 1, no_route)
  for first_piece in 0..pieces {
    before = best_before(earlier, first_piece, upper, lower, judge) else continue

    // The pieces and the slices have to run out together.
    (least, end) = if lower == slices { (pieces, pieces + 1) } else { (first_piece + 1, pieces) }
    for end_piece in least..end {
      invariant row.size == pieces + 1 and is_linked_row(row, earlier, upper, lower, ceiling, judge)
      invariant were_tried_before(
        Choice { first_piece, end_piece, upper, lower },
        row,
        earlier,
        slices,
        ceiling,
        judge,
      )

      choice = Choice { first_piece, end_piece, upper, lower }
      offer(edit row[end_piece], before, choice, ceiling, judge)
    }
  }

  row
}

// Of the routes that set `count` pieces above a divider, returns the best that a reader could
// follow with a line down to `lower`, if there's to be one. Its `above` says which row it's from.
fn best_before<J: Judge>(
  earlier: [Row],
  count: Size,
  upper: Size,
  lower: Size?,
  judge: J,
) -> Route? {
  proved require every row in earlier { count < row.size }
  proved require every row in earlier { row[count] is none or is_under(row[count], F64.infinity()) }
  claim if result is some(best) {
    best.above < earlier.size
      and can_follow(best.above, upper, lower, judge)
      and earlier[best.above][count] is some(route)
      and identical(route.worst, best.worst)
  }

  claim every above, row in earlier {
    if row[count] is some(route) and can_follow(above, upper, lower, judge) {
      is_under(result, route.worst)
    }
  }

  var best: Route? = none
  for above in reverse 0..earlier.size {
    route = earlier[above][count] else continue
    if not route.beats(best) { continue }
    if upper > 0 and lower is some(next) and not judge.reads_on(above, upper, next) { continue }
    best = Route { ..route, above: u32(above) }
  }

  best
}

// Extends the route `before` by one line, and keeps that if it beats the best so far.
fn offer<J: Judge>(edit best: Route?, before: Route, choice: Choice, ceiling: F64, judge: J) {
  proved require ceiling < F64.infinity() and before.worst <= ceiling
  proved require best is none or is_under(best, ceiling)
  claim every bound: F64 {
    if is_under(old best, bound)
        or (before.worst <= bound <= ceiling and judge.is_within(choice, bound)) {
      is_under(best, bound)
    }
  }

  claim identical(best, old best)
    or (best is some(route)
      and route.first_piece == choice.first_piece
      and route.above == before.above
      and before.worst <= route.worst <= ceiling
      and every bound: F64 {
        if route.worst <= bound < F64.infinity() { judge.is_within(choice, bound) }
      })

  limit = best?.worst else ceiling
  if before.worst > limit { return }

  line = judge.distortion(choice, limit)
  if not (line <= limit) { return }

  route = Route {
    worst: max(before.worst, line),
    cuts: before.cuts + u32(judge.cuts_word(choice.first_piece)),
    total: before.total + line * F64(choice.lower - choice.upper),
    first_piece: choice.first_piece,
    above: before.above,
  }

  if route.beats(best) { best = route }
}

// Lists the lines of the route that sets `count` pieces, with its last line between two dividers.
fn lines_to<J: Judge>(
  routes: [Level],
  upper: Size,
  lower: Size,
  count: Size,
  ceiling: ProofOnly<F64>,
  judge: J,
) -> List<Choice> {
  proved require are_linked(routes, ceiling, judge)
  proved require lower < routes.size
    and upper < routes[lower].size
    and count < routes[lower][upper].size
  claim shares_out(result, count, lower) and are_in_order(result, judge)
  claim if result.last() is some(last) { last.upper == upper }
  claim every bound: F64 {
    if is_under(routes[lower][upper][count], bound) and bound < F64.infinity() {
      every choice in result { judge.is_within(choice, bound) }
    }
  }

  route = routes[lower][upper][count] else panic("a route extends another")
  if lower == 0 { return [] }

  choice = Choice { first_piece: route.first_piece, end_piece: count, upper, lower }
  lines_to(routes, route.above, upper, route.first_piece, ceiling, judge) + [choice]
}
