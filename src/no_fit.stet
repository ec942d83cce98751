// Works out why a title doesn't fit, and says so.
import ./layout { most_lines }
import ./searching { Search }
import ./title { Title }

pub type NoFit =
  | too_many_forced_lines(Int)
  | no_room
  | no_room_for_forced_breaks
  | jumbled(letters: Text)
  | too_tight
  | forced_breaks_unkept
  | rules_unkept

pub NoFit is Shown {
  fn text(self) -> Text {
    match self {
      :too_many_forced_lines(lines) =>
        "{NoFit.forced_breaks_unkept}, as they make {lines} lines and the most is {most_lines}"
      :no_room => "the silhouette has no room inside the margin"
      :no_room_for_forced_breaks => "{NoFit.forced_breaks_unkept}, as {NoFit.no_room}"
      :jumbled(letters) => "--tracking would put the letters of {letters} out of order"
      :too_tight => "no layout keeps its letters in order with this --tracking"
      :forced_breaks_unkept => "no layout keeps its forced breaks (|)"
      :rules_unkept =>
        "every layout has a band whose guides cross, or a line that's too small or out of order"
    }
  }
}

// What rules a title out, whatever its silhouette and its splits. A search would find no layout for
// it either, but slowly.
pub fn before_search(text: Title) -> NoFit? {
  forced_lines = text.forced_breaks() + 1
  if forced_lines > most_lines { return :too_many_forced_lines(forced_lines) }
  if forced_lines + text.tracking_breaks() > most_lines { return :too_tight }
  none
}

// A title with a jumbled piece has no layout either, but isn't refused yet, as splitting may part
// those letters. Its search only has to show whether there's room, and can be cut short.
pub fn is_hopeless(text: Title) -> Bool { text.jumbled_piece() is not none }

// Explains a search that found no layout. Nothing else would help while there's no room, so that
// comes first. Then it blames the tracking or a `|`, which the user can most easily change.
pub fn after_search(text: Title, search: Search) -> NoFit {
  has_forced_breaks = text.forced_breaks() > 0
  if not search.found_room() {
    return if has_forced_breaks { :no_room_for_forced_breaks } else { :no_room }
  }

  if text.jumbled_piece() is some(piece) {
    return :jumbled(title.spell(text.letters[piece.first..piece.end]))
  }

  if text.tracking_breaks() > 0 { return :too_tight }
  if has_forced_breaks { :forced_breaks_unkept } else { :rules_unkept }
}
