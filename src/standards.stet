// What a line has to meet for its layout to be tried. Otherwise the least distorted place for a
// word could be a sliver in a whale's tail, with the back left empty.
import ./breaks { Choice }

// - `least_fill` is how much of its slices a line's band covers.
// - `size_range` is how far its share of the area to fill may be from its share of the title, as a
//   factor.
//
// Each standard allows all that the one above does. The search stops at the first whose best layout
// is good enough.
pub table Standard | least_fill: F64 | size_range: F64 | good_enough: F64 {
  snug             | 0.75            | 2.5             | 3.5
  fair             | 0.65            | 3.0             | 4.5
  loose            | 0.5             | 4.0             | 1e300
  anything         | 0.0             | 1e300           | 1e300
}

// The first and last lines may leave this much more of the room empty, for a stem or a tip.
const tip_allowance = 0.02

pub fn Standard.allows(
  self,
  choice: Choice,
  slices: Size,
  share_of_area: F64,
  share_of_title: F64,
) -> Bool {
  tips = Int(choice.upper == 0) + Int(choice.lower == slices)
  offered = F64(choice.lower - choice.upper) / F64(slices) - F64(tips) * tip_allowance
  share_of_area >= @least_fill * offered
    and share_of_title / @size_range <= share_of_area <= share_of_title * @size_range
}
