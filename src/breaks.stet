// Chooses where lines break and which slices each gets, so that the worst letter is least
// distorted.
//
// Every layout is a path from (no words, no slices) to (all words, all slices), and the best path
// to each point only needs the best paths to earlier ones. So all of them are tried without being
// listed.

// The words `first_word..end_word`, set between two dividers.
pub data Choice { first_word: Size, end_word: Size, upper: Size, lower: Size }

// `worst` is the distortion of the worst letter.
pub data Plan { choices: List<Choice>, worst: F64 }

// `total` adds up the distortion of each line, once for each of its slices.
data Route { worst: F64, total: F64, last: Choice? }

// Returns the best plan, unless it has a line that's over the ceiling.
//
// `distortion(choice, limit)` gives that of the line's worst letter, or infinity if the line can't
// be set there. To save time, it may return any other number over the limit in place of one that
// is.
pub fn choose(
  words: Size,
  slices: Size,
  ceiling: F64,
  distortion: fn(Choice, F64) -> F64,
) -> Plan? {
  require words > 0, slices > 0, ceiling.is_finite()

  best = try sweep(words, slices, 0.0, ceiling, distortion)

  // Many layouts may share the worst line. With that as the floor they tie, and the totals decide.
  sweep(words, slices, best.worst, best.worst, distortion)
}

// A line that's under the floor counts as being at it.
fn sweep(
  words: Size,
  slices: Size,
  floor: F64,
  ceiling: F64,
  distortion: fn(Choice, F64) -> F64,
) -> Plan? {
  // `routes[level][count]` is the best way to set that many words above that divider.
  var routes = List.filled(slices + 1, List.filled(words + 1, no_route))
  routes[0][0] = Route { worst: floor, total: 0.0, last: none }
  for lower in 1..=slices {
    // Thin bands come first, since in a long title they soon set a limit that rules out the rest.
    for upper in reverse 0..lower {
      for first_word in 0..words {
        before = routes[upper][first_word] else continue

        // The words and the slices have to run out together.
        (least, most) = if lower == slices { (words, words) } else { (first_word + 1, words - 1) }
        for end_word in least..=most {
          edit best = routes[lower][end_word]
          limit = best?.worst else ceiling
          if before.worst > limit { continue }

          choice = Choice { first_word, end_word, upper, lower }
          line = distortion(choice, limit)
          if not (line <= limit) { continue }

          worst = max(before.worst, line)
          total = before.total + line * F64(lower - upper)
          if best is some(rival) and worst == rival.worst and total >= rival.total { continue }
          best = Route { worst, total, last: choice }
        }
      }
    }
  }

  var route = try routes[slices][words]
  var plan = Plan { choices: [], worst: route.worst }
  while route.last is some(choice) {
    plan.choices.push(choice)
    route = routes[choice.upper][choice.first_word] else panic("a route extends another")
  }

  plan.choices.reverse()
  plan
}

const no_route: Route? = none
