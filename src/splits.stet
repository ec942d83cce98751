// Finds where --split lets a line break: in a run of alphabetic letters, far enough from its ends.
import unicode
import ./marks
import ./title { Letter }

// The fewest letters that a run's pieces can have.
pub type Least = Int where it >= 1, "must be 1 or more"

// Each key is a letter that can start a line. Two splits may be too near to use both, so its value
// is the first place where that line can end.
pub type Splits = Map<Size, Size>

pub fn find(letters: [Letter], least: Least) -> Splits {
  var found = Splits(), first = 0
  for end in 1..=letters.size {
    if end < letters.size and not letters[end].place.is_spaced { continue }

    is_marked = letters[first + 1..end].any(letter => letter.place.rule is :optional | :forced)
    if not is_marked { split_word(edit found, letters, first, end, least) }
    first = end
  }

  found
}

fn split_word(edit found: Splits, letters: [Letter], first: Size, end: Size, least: Least) {
  counted = List
    .filled_by(end - first, i => first + i)
    .filter(i => not marks.is_accent(letters[i].character))
  for run in counted.split_where(i => not unicode.is_letter(letters[i].character)) {
    for k in least..=run.size - least { found[run[k]] = run[k + least - 1] + 1 }
  }
}
