import random

type Count = Int where 1 <= it <= 5

// A made-up distortion for each line, with many ties, and some lines that can't be set.
fn made_up(seed: u16, choice: Choice) -> F64 {
  index = ((choice.first_piece * 8 + choice.end_piece) * 8 + choice.upper) * 8 + choice.lower
  var rng = random.stream(seed, index)
  if rng.below(4) == 0 { F64.infinity() } else { 1.0 + F64(rng.below(12)) / 2.0 }
}

// A quarter of the pairs of lines are out of order.
fn made_up_order(seed: u16, above: Size, upper: Size, lower: Size) -> Bool {
  var rng = random.stream(seed, 4096 + (above * 8 + upper) * 8 + lower)
  rng.below(4) != 0
}

// Half of the pieces start inside a word.
fn made_up_cut(seed: u16, piece: Size) -> Bool {
  var rng = random.stream(seed, 8192 + piece)
  piece > 0 and rng.below(2) == 0
}

data MadeUp { seed: u16 }

MadeUp is Judge {
  spec fn is_within(self, choice: Choice, bound: F64) -> Bool { made_up(@seed, choice) <= bound }

  fn distortion(self, choice: Choice, limit: F64) -> F64 {
    min(made_up(@seed, choice), limit + 0.1 + limit)
  }

  spec fn is_in_order(self, above: Int, upper: Int, lower: Int) -> Bool {
    made_up_order(@seed, above, upper, lower)
  }

  fn reads_on(self, above: Size, upper: Size, lower: Size) -> Bool {
    made_up_order(@seed, above, upper, lower)
  }

  fn cuts_word(self, piece: Size) -> Bool { made_up_cut(@seed, piece) }
}

// Lists every way to set the remaining pieces in the remaining slices.
fn all_layouts(first_piece: Size, pieces: Size, upper: Size, slices: Size) -> List<List<Choice>> {
  if first_piece == pieces and upper == slices { return [[]] }

  var layouts = List<List<Choice>>()
  for end_piece in first_piece + 1..=pieces {
    for lower in upper + 1..=slices {
      for rest in all_layouts(end_piece, pieces, lower, slices) {
        layouts.push([Choice { first_piece, end_piece, upper, lower }] + rest)
      }
    }
  }

  layouts
}

fn score(seed: u16, layout: [Choice]) -> (F64, Int, F64) {
  var worst = 0.0, total = 0.0
  for choice in layout {
    worst = max(worst, made_up(seed, choice))
    total += made_up(seed, choice) * F64(choice.lower - choice.upper)
  }

  (worst, layout.count(choice => made_up_cut(seed, choice.first_piece)), total)
}

fn is_readable(seed: u16, layout: [Choice]) -> Bool {
  for i in 1..layout.size {
    (first, next) = (layout[i - 1], layout[i])
    if not made_up_order(seed, first.upper, first.lower, next.lower) { return false }
  }

  true
}

test "no layout in reading order is better by its worst line, then its cuts, then its total" (
  pieces: Count,
  slices: Count,
  seed: u16,
  ceiling: Count?,
) {
  highest = if ceiling is some(count) { F64(count) } else { F64.max_value() }
  layouts = all_layouts(0, pieces, 0, slices).filter(layout => {
    is_readable(seed, layout) and score(seed, layout).0 <= highest
  })

  found = choose(pieces, slices, highest, MadeUp { seed })
  expect (found is none) == layouts.is_empty()

  plan = found else return
  expect layouts.has(plan.choices)
  expect plan.worst == score(seed, plan.choices).0
  for layout in layouts { expect score(seed, plan.choices) <= score(seed, layout) }
}

data BySlices {}

BySlices is Judge {
  spec fn is_within(self, choice: Choice, bound: F64) -> Bool { by_slices(choice) <= bound }
  fn distortion(self, choice: Choice, _limit: F64) -> F64 { by_slices(choice) }
  spec fn is_in_order(self, _above: Int, _upper: Int, _lower: Int) -> Bool { true }
  fn reads_on(self, _above: Size, _upper: Size, _lower: Size) -> Bool { true }
  fn cuts_word(self, _piece: Size) -> Bool { false }
}

fn by_slices(choice: Choice) -> F64 {
  match (choice.upper, choice.lower) {
    (0, 1) => 1.0
    (1, 3) => 1.6
    (0, 2) | (2, 3) => 1.5
    else => 9.0
  }
}

test "two fair lines beat a perfect one and a bad one" {
  expect choose(2, 3, 10.0, BySlices {})?.worst == 1.5
}
