import ./band { Band }
import ./breaks { Choice }
import ./dividers { Bend }
import ./geometry
import ./helpers { disk, odd_silhouette, room_in, slanted_silhouette, square, title_of }

fn laid_out(text: Str, figures: Str) -> Layout {
  search(title_of(text), room_in(figures), 6).best else panic("the title fits")
}

test "the silhouette's proportions decide the line breaks" {
  (figures, line_ends) = each<(Str, List<Int>)>(
    ("<rect width='100' height='10'/>", [3]),
    ("<rect width='100' height='100'/>", [1, 2, 3]),
  )

  expect laid_out("ONE TWO SIX", figures).lines.map(line => line.end_piece) == line_ends
}

test "a title with the silhouette's own proportions is hardly distorted" {
  expect laid_out("I", "<rect width='28' height='100'/>").worst < 1.05
}

test "a layout's score is that of its worst letter" {
  text = title_of("A Pear of Odd Size")
  layout = laid_out("A Pear of Odd Size", each(disk, square))
  var worst = 0.0
  for line in layout.lines {
    for letter in text.letters_in(line.first_piece, line.end_piece) {
      worst = max(worst, line.band.distortion(line.bounds, letter.bounds))
    }
  }

  expect layout.worst == worst
}

test "nothing fits where there's no room" {
  expect search(title_of("A"), room_in("<rect width='100' height='2'/>"), 6).best is none
}

test "no word is tucked away in a tail" {
  whale = "<ellipse cx='40' cy='55' rx='40' ry='22'/><rect x='78' y='10' width='20' height='9'/>"
  space = room_in(whale)
  found = search(title_of("Twenty Thousand Leagues"), space, 12).best else panic("it fits")
  expect found.lines.all(line => line.band.upper.right < 80.0)
  expect found.lines.sum(line => line.band.area) > 0.65 * space.area()
}

test "a silhouette that can't be filled still gets its title" {
  bars = "<path d='M0 0h20v99H0Z M26 0h20v99H26Z M52 0h20v99H52Z M78 0h20v99H78Z'/>"
  expect laid_out("IN A BAR", bars).worst < 3.0
}

// The least worst distortion of any way to set the remaining words in reading order, with no
// shortcuts.
fn least_worst(
  contest: Contest,
  bands: BandTable,
  standard: Standard,
  first_piece: Size,
  upper: Size,
  previous: Band?,
) -> F64 {
  text = contest.text
  if first_piece == text.pieces.size and upper == bands.slices() { return 1.0 }

  length = geometry.bounds_of(text.letters.flat_map(letter => letter.outline)).width()
  var least = F64.infinity()
  for end_piece in first_piece + 1..=text.pieces.size {
    letters = text.letters_in(first_piece, end_piece)
    if letters[1..].any(letter => letter.place.rule is :forced or letter.is_pulled_back) { break }

    line = geometry.bounds_of(letters.flat_map(letter => letter.outline))
    for lower in upper + 1..=bands.slices() {
      choice = Choice { first_piece, end_piece, upper, lower }
      :fitted(band) = bands.at(choice) else continue
      if previous is some(above) and not above.reads_before(band) { continue }

      due = contest.totals.room_area * line.width() / length
      if band.area < due / 20.0 { continue }

      share = band.rough_area / bands.area_to_fill
      if not standard.allows(choice, bands.slices(), share, line.width() / length) { continue }

      var worst = least_worst(contest, bands, standard, end_piece, lower, band)
      for letter in letters { worst = max(worst, band.distortion(line, letter.bounds)) }
      least = min(least, worst)
    }
  }

  least
}

fn expect_winner(found: Layout?, contest: Contest) {
  for standard in Standard.all {
    var least = F64.infinity()
    for bands in contest.tables {
      least = min(least, least_worst(contest, bands, standard, 0, 0, none))
    }

    expect (found?.worst else F64.infinity()) <= least
    if least <= standard.good_enough {
      expect found?.worst == least
      return
    }
  }

  expect found is none
}

test "the winner is as good as the best of a full list of the layouts tried" {
  text =
    title_of(each("A Tale of Two", "WHALE WATCHING IN", "I I", "A|TALE OF_T^WO", "MOBY-DICK | I"))
  space = room_in(each(disk, "<path d='M0 99L50 0L99 99Z'/>", "<path d='M0 0H99V20L0 50Z'/>"))
  tables = band_tables.bend_amounts.map(top => {
    rows = band_tables.fit_bands(space, Bend { top, bottom: 0.5 }, 6, 0.5)
    BandTable { rows, area_to_fill: space.area() }
  })

  contest = Contest {
    text,
    line_bounds: LineBounds(text.pieces),
    totals: Totals(text, space),
    tables,
  }

  expect_winner(contest.winner() else panic("it fits"), contest)
}

test "the winner for a tracked title is as good as the best of a full list" {
  text = title_of("THE OLD I AM HERE", each<title.Tracking>(-400, -150, 1000))
  space = room_in(each(disk, square))
  expect_winner(search(text, space, 6).best else panic("it fits"), Contest(text, space, 6, :whole))
}

fn expect_winner_in_odd_room(seed: u16) {
  text = title_of("A jolly, Big WHALE")
  space = Room.inside(odd_silhouette(seed), 0.0, 64)
  if space.area() <= 0.0 { return }

  expect_winner(search(text, space, 6).best, Contest(text, space, 6, :whole))
}

test "in any silhouette, the winner is the best layout that's in reading order" (seed: u16) {
  expect_winner_in_odd_room(seed)
}

test "the best layout in reading order wins, though one that's out of order is better" {
  expect_winner_in_odd_room(each<u16>(373, 907, 1045, 1050, 1165, 1284))
}

test "among parts, the winner is as good as the best of a full list" (seed: u16) {
  text = title_of("A jolly WHALE")
  space = Room.inside(slanted_silhouette(seed), 0.0, 64)
  if space.area() <= 0.0 { return }

  expect_winner(search(text, space, 4, :part).best, Contest(text, space, 4, :part))
}
