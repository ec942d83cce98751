import random

// The proof only compares the winner with the layouts that meet its own standard.
test "each standard allows all that the one above does" (seed: u16) {
  var rng = random.new(seed)
  for _ in 0..100 {
    upper = rng.below(48)
    choice = Choice {
      first_piece: 0,
      end_piece: 1,
      upper,
      lower: upper + 1 + rng.below(48 - upper),
    }

    (share_of_area, share_of_title) = (rng.float(), rng.float())
    verdicts =
      Standard.all.map(standard => standard.allows(choice, 48, share_of_area, share_of_title))
    expect verdicts.is_sorted()
  }
}
